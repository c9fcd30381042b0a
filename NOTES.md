# Notes

## Open questions about the spec
- **Is the iota under a Greek letter (U+0345) an accent or a matter of case?** It's among the ticket's accents, but ignoring case used to make it the letter ι. It's now an accent, so "ᾳ" matches "α", and no longer "αι".

## Rules that must always hold
1. A mention belongs to at most one individual, and only a merge moves it straight to another.
2. What a volunteer transcribed never changes, and a merge loses no mention.
3. Nobody appears twice in one census.
4. Nobody is alive after their burial, even when a census's date is corrected.
5. A person's birth range is exactly the overlap of the ranges that their mentions now allow, and it's never empty. That holds in an upgraded study too, and when rulings, groupings and censuses' settings and dates change at once.
6. A grouping that could be one real person, who's at most 125 at each mention with no age or ruling, is never called a contradiction. So the truthful records of a life of up to 125 years never are, unless a ruling on one is wrong. A grouping that can't be one person changes nothing, and is told which documents clash.
7. A suggested mention is unattached, and would fit.
8. Only the current ADMIN_TOKEN signs in as account 1.
9. No ruling or setting changes a transcription or an earlier entry, or lets anyone be in one census twice or alive after their burial.
10. A near miss is kept out by age alone, and is never also a suggestion.
11. Every page of a census has that census's date, even a page that's added while the date is being corrected.
12. Correcting a census's date changes no mention's name, age, margin, text or individual, no ruling's entry, and no date outside that census.
13. A write that's sent again under the same key is done once, on every route.
14. Every name and title is kept and shown exactly as it was typed, and a saved study opens with every grouping and birth range as it was.
15. A change to a census's settings or date doesn't fail because others are writing. Their writes wait and then succeed, and readers don't wait. README.md gives the size and load that this holds for.

## Other rules
The owner has decided the first seventeen.
- A corrected date that would leave someone no birth year, or alive after their burial, changes nothing. It gets 409 `would_contradict` with the lowest 50 of their ids. If two censuses are out by the same years, those who are in both may have to be detached from one until both are corrected.
- An individual can't be renamed or withdrawn, only merged into another, and a search doesn't find the name that was absorbed.
- No route lists the accounts.
- Nothing stops a copy of an earlier version that's left running through an upgrade.
- Changing ADMIN_TOKEN ends no other account's token. After a leak, also replace the token of any account that was added or given one since.
- Relatives aren't mentions. A mention is of the person who was counted, baptised or buried, and the others go in its `text`.
- A stated age is exact, unless the volunteer gives it a margin, or a researcher weighs it by its census's settings or a ruling. Ages are compared by year, so one person may be 40 in March 1851 and 39 that December.
- A burial's age is as of the burial, and so is the limit of 125. So someone baptised at birth on 31 December 1820, who died on 30 December 1860 and was buried "aged 39" on 2 January, is refused unless that age has a margin or a ruling.
- Dates are Gregorian, so a volunteer has to convert Old Style ones. 29 February 1700 is refused.
- A baptism needn't be an infant's. For an infant, transcribe the age 0.
- Burials on one day can be one person's, even in one document. Burials on different days can't.
- Only accounts read the study, and their use isn't limited, in what they store or how many searches they run.
- A character that can't be seen, but isn't white space, makes a name new. "East 1851" with a zero-width space (U+200B) in it is another census.
- Saved twin censuses are two censuses, so one person may be in both. Nothing lists the twins or joins them.
- Spacing counts in a person's name. A search for "Ann Quill" misses "Ann  Quill", and a suggestion or a near miss that's spaced that way ranks as another name.
- A ruling doesn't count as a stated age in the order of suggestions. A mention that states no age comes after those that do, even once it's ruled on.
- Withdrawing an attached mention gets 409 `already_attached`, whoever asks. If it has entries, a volunteer gets 403 once it's detached.
- Every document has a full date. A census page takes its census's, and all the pages of a census count as that one census. Two censuses may share a night, and one person may be in both.
- A census's name and a document's title are unique, ignoring case and space at either end, and counting any run of Unicode's white space as one space. The apostrophes ' (U+0027), ‘ (U+2018), ’ (U+2019) and ʼ (U+02BC) count as one character, but accents count. They're kept and shown as typed. Twins that an earlier version saved both stay, as two censuses or documents, and their name is taken until both are withdrawn.
- A document from the day of a burial doesn't clash with it. A person may be baptised more than once.
- Accents are ignored in a search by name, so a search for nothing but accents finds everyone.
- Names and places never make a clash. Suggestions that share a name with the person or one of their mentions come first, and within each half, those with a stated age.
- Suggestions each fit the person alone, and may clash with one another. They and near misses are ranked afresh for each page, so after changing a person, a ruling, or a census's settings or date, start from the first page again, or some may be skipped.
- Nothing that's transcribed can be edited. To correct it, withdraw it and add it again. A mention can be withdrawn only while it's unattached, a document while it has no mentions, and a census while it has no pages.
- A researcher can correct a census's date, to any that a new census could have. Its mentions' ages and rulings are then as of the new date, and the old one isn't kept. A baptism's or a burial's date was transcribed, so it can't be edited.
- A mention allows the ages of its ruling, if one is in force. Otherwise a stated age has the larger of its own margin and its census's, and 4 more years at the top if the census is `rounded_down` and the age is 15, 20, 25 and so on.
- A ruling, a lift or a change of settings that would leave anyone no birth year changes nothing.
- A mention's entries stay with it until it's withdrawn, and once it has any, only a researcher can withdraw it. A ruling that repeats the one in force still adds an entry. `"lift": false` is the same as leaving it out.
- A near miss is an unattached mention whose only clashes with the person are over the birth year. Those that share a name come first, then the fewest years out, then the lowest id.
- To move a mention, detach it first. An individual may have no mentions.
- The survivor of a merge keeps their name. The other's page redirects to theirs with 308, keeping its query, and a change to the other gets 409. To undo a merge, detach the mentions and make a new individual.
- An individual has at most 200 mentions. A name, title or place has at most 200 characters, a mention's text 2,000, and an age or its margin is at most 200.
