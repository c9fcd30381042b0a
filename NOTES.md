# Notes

## Open questions about the spec
- **Are the parents at a baptism, or the spouse at a burial, mentions too?** Not here. A mention is of the person who was counted, baptised or buried. Relatives go in its `text`, and aren't evidence.
- **How far is a stated age trusted?** Exactly, unless the volunteer gives it a margin.
- **Should the day of the year count in comparing ages?** It doesn't. So one person may be 40 in March 1851 and 39 that December, which nobody can be, and an age of 0 on 31 December still allows the year before. Counting days would refuse some groupings that are already saved.
- **Is a burial's age the age at death?** It's taken as of the burial. So someone baptised at birth on 31 December 1820, who died on 30 December 1860 and was buried "aged 39" on 2 January, is refused unless that age has a margin. Allowing for it would widen the range of every burial early in January.
- **What about Old Style dates?** Dates are Gregorian, so a volunteer has to convert them. 29 February 1700 is refused.
- **Does a baptism with no age mean an infant?** No, since adults were baptised too. It allows any age from 0 to 125. For an infant, transcribe the age 0.
- **Can someone be buried twice?** Two records of a burial on one day can be one person's, as with a register and its copy. So can two entries in one burial document, though those are probably two people. Burials on different days can't.
- **Who may read the study?** Anyone with an account, and nobody else.
- **Should one account's use be limited?** It isn't, in what it stores or how many searches it runs. With 300,000 mentions, 40 pages at once from one account held others' writes for about a second.

## Rules that must always hold
1. A mention belongs to at most one individual, and only a merge moves it straight to another.
2. What a volunteer transcribed never changes, and a merge loses no mention.
3. Nobody appears twice in one census.
4. Nobody is alive after their burial.
5. A person's birth range is exactly the overlap of the ranges that their mentions allow, and it's never empty, in an upgraded study too.
6. A grouping that could be one real person is never called a contradiction, so neither are the truthful records of a life of up to 125 years. One that can't be changes nothing, and is told which documents clash.
7. A suggested mention is unattached, and would fit.
8. Only the current ADMIN_TOKEN signs in as account 1.

## Other rules
- Every document has a full date. A census page takes its census's, and all the pages of a census count as that one census. Two censuses may share a night, and one person may be in both.
- A census's name and a document's title are unique, ignoring case and space at either end, and counting any run of Unicode's white space as one space. They're kept and shown as typed. Twins that an earlier version saved both stay, as two censuses or documents, and their name is taken until both are withdrawn.
- A document from the day of a burial doesn't clash with it. A person may be baptised more than once.
- Names and places never make a clash. Suggestions that share a name with the person or one of their mentions come first, and within each half, those with a stated age.
- Suggestions each fit the person alone, and may clash with one another. They're ranked afresh for each page, so after changing a person, start from the first page again, or some may be skipped.
- Nothing that's transcribed can be edited. To correct it, withdraw it and add it again. A mention can be withdrawn only while it's unattached, a document while it has no mentions, and a census while it has no pages.
- To move a mention, detach it first. An individual may have no mentions.
- The survivor of a merge keeps their name. The other's page redirects to theirs with 308, keeping its query, and a change to the other gets 409. To undo a merge, detach the mentions and make a new individual.
- An individual has at most 200 mentions. A name, title or place has at most 200 characters, a mention's text 2,000, and an age or its margin is at most 200.
- Changing ADMIN_TOKEN ends no other account's token. After a leak, also replace the token of any account that was added or given one since.
