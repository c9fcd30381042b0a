# Reviews

## 2027-01-07, at 6a6e7a3
One bug, in large studies. I found no wrong answer, lost data or panic.

### Bug: one volunteer at work elsewhere stops a large census's settings or date from being changed
**Input.** A study of 300,000 mentions, on Postgres 15 with `kit/bin/with-database`, filled by SQL and analyzed:
- Six censuses, 1841 to 1891. Each has 12,500 pages of three mentions, all with true ages.
- 37,500 baptisms and 37,500 burials, with one mention each.
- 30,000 individuals, each with a baptism, a burial and a mention in every census.

Add a baptism of 1700-01-01. One client sends `POST /documents/:id/mentions` to it every two seconds, with `{"name": "a", "age": 3}`. Those mentions are in no census, and are never attached. Meanwhile send either of these for the census of 1841:
- `PUT /censuses/1/ages` with a wider margin, such as `{"margin": 5, "rounded_down": true}`
- `PUT /censuses/1/date` with `{"date": "1841-06-07"}`

**The right answer** is 200, since neither rules anyone out and the other writes have nothing to do with that census. README.md says that settings for twice as many people only take longer "if they're being changed meanwhile", and here nobody is. It warns of a 503 only for correcting 100,000 pages and 60,000 people under constant writes.

**What it did.** Each got 503, "it can't be done now", and changed nothing. Sending it again didn't help.

| | Quiet, before and after | With one unrelated write every 2 s |
|-|-|-|
| Settings | 200 in about 4 s | 503 after 23 to 26 s, 5 times out of 5 |
| Date | 200 in about 7 s | 503 after 30 s, 5 times out of 5 |

That's over two such studies, made separately. Both also failed with one write a second to the census itself. With 144,000 mentions and 14,400 people, the input above succeeded in 2 to 6 s.

### For the owner to decide
README.md or NOTES.md names each of these, and I saw each happen.
- **The worse a census's date is, the harder it may be to correct.** Anyone whom the true date rules out gets the correction a 409, though the ticket takes any date. With 8,000 such people, the reply names only 50, so finding the rest means mending those and sending it again, 160 times.
- **Two censuses that are out by the same years block each other.** With someone aged 30 in "1815" and 40 in "1825", both corrections got 409. It worked after detaching one mention, but nothing records whose it was, so the researcher has to keep a list.
- You've already decided the rest, and they still stand. A zero-width space makes a second "East 1851", and one person can be in both. A search for "Ann Quill" misses "Ann  Quill". A true age at death can be refused when the burial is after New Year, and so can a death at 125. One person can be 40 in March and 39 that December. Changing ADMIN_TOKEN ends no other account's token.

### What else I tried
- About 8,400 random attaches, detaches, merges, rulings, lifts, settings, corrections and page views, on two copies, against a model written for this review. Ranges, refusals, suggestions, near misses, their order and their paging all agreed.
- Seven races, 150 times each, on two copies: a correction against new pages, an attach, a merge, another correction and two kinds of withdrawal, and two opposite merges.
- Dates from the year 1 to 9999, malformed dates, numbers and ids, another list's `after`, and odd text, such as NUL, quotes, SQL wildcards and names that grow when their case is folded.
- Strangers, replaced tokens and volunteers on 19 routes, and idempotency keys that were repeated, reused or shared between accounts.
- A person with 200 mentions, each with the longest name, text and reason.
- One new page during a 7 s correction, killing the server during one, and correcting a study that the previous version saved.

## 2027-01-07, at 8ab0c3d
A second look at the same code, where the review above didn't go. I found no new bug.

The bug above is still there. In a study of about 335,000 mentions, with one write to the census every two seconds, correcting its date got 503 after 19 s and changed nothing. Readers weren't held up.

### For the owner to decide
I saw each of these happen. An owner could fairly have wanted each, so I don't count them as bugs.
- **A repeated request for a token is done twice, though README.md says that a write is done once for each `idempotency-key`.** Send `POST /accounts/:id/token` twice with one key, in turn or at once. Both get 201, with different tokens, and one of those then gets 401. The code means it, since a token isn't stored, but README.md gives no exception. An admin whose client retries may hand out the dead one.
- **A curly apostrophe makes a second census.** "St John's 1851" and "St John’s 1851" were both accepted, and one person was then put in both. It's like the zero-width space that you've decided, but a phone's keyboard does it unasked.
- **A search by name misses some ordinary ways of typing the same name,** which matters for a surname that's traced worldwide. "o'neil" misses "O’Neil", "muller" misses "Müller", "παπαδόπουλος" misses "ΠΑΠΑΔΟΠΟΥΛΟΣ", and "işık" misses "IŞIK". README.md warns only of spacing.
- **A mistaken individual can't be renamed or withdrawn,** only merged into another. After "Nan Twill" is merged into "Ann Quill", `GET /individuals?name=twill` finds nobody.
- **No route lists the accounts.** So nobody can look up who an `added_by` or a ruling's `by` is. Nor can an admin see which accounts were added during a leak, whose tokens NOTES.md says to replace.
- **Nothing stops a copy of the earlier version that's left running through an upgrade.** README.md says to stop them first. One that I left (1629fad) showed a person as born from 1819 to 1811. It also let a volunteer withdraw a mention that had been ruled on, which deleted the ruling.

### What I tried
- A study grown from nothing to 63,000 mentions through the routes alone, by eight researchers with no pauses. Twelve of about 140,000 requests got 503 for conflicts, and none failed otherwise.
- Twelve other races, 150 times each, on two copies. They set withdrawals against a ruling, an attach, a transcription or a new page, and merges against a detach, an attach or a ruling. The rest were three merges in a ring, two rulings that only fit alone, two lifts, twin names, and reading a person as they change. Each ended as it would in some order.
- Cutting every database connection 60 times while four clients retried under their keys. Each of 8,701 mentions was saved once. Keys also held when eight repeats came at once, and after a token or ADMIN_TOKEN was replaced.
- Upgrading 320,000 mentions from the first release (581dd4f), killed ten times on the way. Also a refused upgrade, mended as README.md says, four copies starting at once, and a `pg_dump` and restore.
- Six other shapes of study, of 80,000 to 400,000 mentions, with from one mention to a whole census on a page, and from 1% to nearly all attached. No request took over 3 s. Nor did one on a census too new for Postgres's statistics, or on a small census while others wrote.
- Repeating each kind of search 40 times, and following `next` for up to 2,600 pages, in a study of 320,000. None slowed down or repeated an item.
- Malformed and ambiguous JSON, such as repeated fields, bad UTF-8 and a page with its own date. Also odd queries, other methods, names in other scripts, and redirects after two merges.
