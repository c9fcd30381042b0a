# Notes

## Open questions about the spec
There are none.

## Rules that must always hold
1. A mention belongs to at most one individual. Only a merge moves it straight to another, and a merge loses no mention.
2. Every transcription, name, title and ruling's entry is kept and shown exactly as it was typed. No merge, ruling, setting, corrected date or upgrade changes one.
3. Nobody appears twice in one census or alive after their burial, whatever the rulings and the censuses' settings and dates are.
4. A person's birth range is exactly the overlap of the ranges that their mentions now allow, and it's never empty. That holds even when rulings, groupings and censuses' settings and dates change at once.
5. A grouping that could be one real person, who's at most 125 at each mention with no age or ruling, is never called a contradiction. So the truthful records of a life of up to 125 years never are, unless a ruling on one is wrong. A grouping that can't be one person changes nothing, and is told which documents clash.
6. A suggested mention is unattached, and would fit. A near miss is kept out by age alone, so it's never also a suggestion.
7. Every page of a census has that census's date, even a page that's added while the date is being corrected. A correction changes no date outside that census, and no grouping.
8. A study that an earlier version saved opens with every grouping and birth range as it was.
9. Only the current ADMIN_TOKEN signs in as account 1.
10. A write that's sent again under the same key is done once, on every route.
11. A change to a census's settings or date doesn't fail because others are writing. Their writes wait and then succeed, and readers don't wait. README.md gives the size and load that this holds for.

## Other rules
These are the ones that neither SPEC.md nor README.md gives.

### Transcribing
- Relatives aren't mentions. A mention is of the person who was counted, baptised or buried, and the others go in its `text`.
- Every document has a full date, and dates are Gregorian, so a volunteer has to convert Old Style ones. 29 February 1700 is refused.
- A baptism needn't be an infant's. For an infant, transcribe the age 0.
- A name, title or place has at most 200 characters, and a mention's text 2,000. An age or its margin is at most 200.
- To correct a transcription, withdraw it and add it again. A document can be withdrawn only while it has no mentions, and a census while it has no pages. Withdrawing an attached mention gets 409 `already_attached`, whoever asks. If it has entries, a volunteer gets 403 once it's detached.

### Grouping
- Names and places never make a clash.
- All the pages of a census count as that one census. Two censuses may share a night, and one person may be in both.
- A document from the day of a burial doesn't clash with it. So burials on one day can be one person's, even in one document, and burials on different days can't. A person may be baptised more than once.
- An individual has from 0 to 200 mentions. To move a mention, detach it first.
- An individual can't be renamed or withdrawn, only merged into another. The survivor keeps their name, and a search doesn't find the one that was absorbed. The other's page redirects to the survivor's with 308, keeping its query, and a change to the other gets 409 `merged`. To undo a merge, detach the mentions and make a new individual.

### Ages and dates
- Ages are compared by year, so one person may be 40 in March 1851 and 39 that December.
- A burial's age is as of the burial. So someone baptised at birth on 31 December 1820, who died on 30 December 1860 and was buried "aged 39" on 2 January, is refused unless that age has a margin or a ruling.
- A ruling that repeats the one in force still adds an entry. `"lift": false` is the same as leaving it out.
- A census's date can be corrected to any that a new census could have. If two censuses are out by the same years, those who are in both may have to be detached from one until both are corrected.

### Suggestions
- Suggestions that share a name with the person or one of their mentions come first, and within each half, those with a stated age. A ruling doesn't count as a stated age.
- Suggestions each fit the person alone, and may clash with one another.
- Suggestions and near misses are ranked afresh for each page. So after changing a person, a ruling, or a census's settings or date, start from the first page again, or some may be skipped.

### Names
- The iota under a Greek letter (U+0345) is an accent, so "ᾳ" matches "α" and not "αι". A search for nothing but accents finds everyone.
- In a census's name or a document's title, space at either end is ignored, and any run of Unicode's white space counts as one space.
- Twin censuses or documents that an earlier version saved keep their name taken until both are withdrawn.

### Accounts
- Changing ADMIN_TOKEN ends no other account's token. After a leak, also replace the token of any account that was added or given one since. No route lists the accounts.
- Nothing limits how much an account stores, or how many searches it runs.
