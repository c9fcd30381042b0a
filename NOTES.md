# Notes

## Open questions about the spec
- **Are the parents at a baptism, or the spouse at a burial, mentions too?** Not here. A mention is of the person who was counted, baptised or buried. Relatives go in its `text`, and aren't evidence.
- **How far is a stated age trusted?** Exactly, unless the volunteer gives it a margin.
- **Does a baptism with no age mean an infant?** No, since adults were baptised too. It only shows that the person was born by that year, and no longest life is assumed. For an infant, transcribe the age 0.
- **Can someone be buried twice?** Two records of a burial on one day can be one person's, as with a register and its copy. Burials on different days can't.
- **Who may read the study?** Anyone with an account, and nobody else.

## Rules that must always hold
1. A mention belongs to at most one individual.
2. What a volunteer transcribed never changes, and a merge loses no mention.
3. Nobody appears twice in one census.
4. Nobody is alive after their burial.
5. A person's birth range is exactly the overlap of the ranges that their mentions allow, and it's never empty.
6. A grouping that could be one real person is never called a contradiction. One that can't be changes nothing, and is told which documents clash.
7. A suggested mention is unattached, and would fit.
