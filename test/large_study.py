#!/usr/bin/env python3
"""Counts the rows that the database reads for each kind of request in a large study.

A count is the same on any machine, which a time isn't.
"""
import collections
import time

from support.service import running, sql, succeed

MENTIONS = 30_000
RULED = MENTIONS // 11
ROWS = MENTIONS + MENTIONS // 3 + 2 * (MENTIONS // 5) + 3 * RULED  # in all of the tables that are counted
PAGE = 100
FEW = 20 * PAGE

# Four censuses have half of the documents. Each document has three mentions, and every fifth mention
# is attached to an individual of its own. Every eleventh has two rulings, which widen its age a little.
STUDY = f"""
    insert into census (name, name_key, date)
    select n, n, make_date(1831 + 10 * n, 4, 1) from generate_series(1, 4) n;

    insert into document (kind, title, title_key, place, date, census_id, added_by)
    select case when c.id is not null then 'census' when n % 2 = 0 then 'baptism' else 'burial' end,
      n, n, 'Alderby', coalesce(c.date, date '1800-01-01' + 3 * n), c.id, 1
    from generate_series(1, {MENTIONS // 3}) n left join census c on c.id = n % 8 order by n;

    insert into mention (document_id, name, name_key, age, age_margin, text, added_by)
    select (n + 2) / 3, 'Quill ' || n % 500, 'quill ' || n % 500, nullif(n % 81, 80), 0, 'lacemaker', 1
    from generate_series(1, {MENTIONS}) n;

    insert into individual (name, name_key)
    select 'Quill ' || n % 500, 'quill ' || n % 500 from generate_series(1, {MENTIONS // 5}) n;

    insert into attachment (mention_id, individual_id) select 5 * id, id from individual;

    insert into ruling (mention_id, youngest, oldest, reason, ruled_by, ruled_at)
    select 11 * n, 11 * n % 81, 11 * n % 81 + more, 'A slip', 1, now()
    from generate_series(1, {RULED}) n, generate_series(1, 2) more;

    insert into latest_ruling select mention_id, max(id) from ruling group by mention_id;
    analyze census, document, mention, individual, attachment, ruling, latest_ruling
"""

# How many rows were read, and how many times an index was searched.
Reads = collections.namedtuple("Reads", "rows lookups")


def reads_so_far():
    # Postgres only promises to add a connection's counts when it closes.
    others = """
        select count(*) from pg_stat_activity
        where datname = current_database() and usename = user and pid <> pg_backend_pid()
    """
    while sql(others) != "0":
        time.sleep(0.05)
    totals = sql("""
        select sum(seq_tup_read + idx_tup_fetch), sum(idx_scan) from pg_stat_user_tables
        where relname in ('document', 'mention', 'individual', 'attachment', 'ruling', 'latest_ruling')
    """)
    return Reads(*map(int, totals.split("|")))


def measure(method, path, body=None):
    """Sends one request to a server of its own, and returns the reply and what was read for it."""
    before = reads_so_far()
    with running(copies=1):
        reply = succeed(method, path, body)
    reads = Reads(*(now - then for now, then in zip(reads_so_far(), before)))
    print(method, path, reads)
    return reply, reads


def by_key(method, path, body=None):
    """Most requests only read a few rows for each that they could show, however large the study is."""
    reply, reads = measure(method, path, body)
    if not 0 < reads.rows <= FEW:
        too_costly.append(f"{method} {path}")
    return reply


def search(path):
    """A search may go through the tables once, but mustn't look something up for each of their rows."""
    reply, reads = measure("GET", path)
    if not (0 < reads.rows <= ROWS + FEW and reads.lookups <= FEW):
        too_costly.append(f"GET {path}")
    return reply


def test_lists():
    unattached = by_key("GET", "/mentions?attached=false")
    assert [item["id"] for item in unattached["items"]] == [n for n in range(1, 126) if n % 5]

    for path in ["/documents?", "/documents?census_id=2", "/individuals?", "/mentions?"] + [
        f"/mentions?attached={attached}" for attached in ["true", "false"]
    ]:
        first = by_key("GET", path)
        assert len(by_key("GET", f"{path}&after={first['next']}")["items"]) == PAGE

    for attached in ["", "true", "false"]:
        assert by_key("GET", f"/mentions?document_id=5000&attached={attached}")["items"]

    assert len(by_key("GET", "/mentions/11000/rulings")["items"]) == 2


def test_searches():
    for name in ["quill", "quill+495", "nobody"]:
        search(f"/individuals?name={name}")
        for attached in ["", "true", "false"]:
            search(f"/mentions?name={name}&attached={attached}")

    # They were counted in a census, baptised and buried.
    for person in [3001, 3008, 3003]:
        assert len(search(f"/individuals/{person}")["suggestions"]["items"]) == PAGE
        assert search(f"/individuals/{person}/near_misses?within=1")["items"]
        assert len(search(f"/individuals/{person}/near_misses?within=20")["items"]) == PAGE


def test_changes():
    baptism = {"kind": "baptism", "date": "1850-09-10", "title": "Baptisms, no. 41", "place": "Alderby"}
    document = by_key("POST", "/documents", baptism)["id"]
    mention = by_key("POST", f"/documents/{document}/mentions", {"name": "Ann Quill"})["id"]
    ann = by_key("POST", "/individuals", {"name": "Ann Quill", "mention_ids": [mention]})["id"]
    by_key("POST", f"/individuals/{ann}/merge", {"absorb": 1})
    by_key("POST", f"/mentions/{mention}/rulings", {"youngest": 0, "oldest": 200, "reason": "A slip"})
    by_key("POST", f"/mentions/{mention}/rulings", {"lift": True, "reason": "A slip"})
    for method in ["DELETE", "PUT", "DELETE"]:
        by_key(method, f"/individuals/{ann}/mentions/{mention}")
    by_key("DELETE", f"/mentions/{mention}")
    by_key("DELETE", f"/documents/{document}")


def test_settings():
    """A census's settings have to be tried on each of its people, who are an eighth of them all."""
    _, reads = measure("PUT", "/censuses/1/ages", {"margin": 1, "rounded_down": True})
    if not 0 < reads.rows <= 4 * ROWS:
        too_costly.append("PUT /censuses/1/ages")


def test_correction():
    """A census's date goes to each of its pages, and is tried on each of its people."""
    _, reads = measure("PUT", "/censuses/1/date", {"date": "1814-04-01"})
    assert sql("select distinct date from document where census_id = 1") == "1814-04-01"
    if not 0 < reads.rows <= 4 * ROWS:
        too_costly.append("PUT /censuses/1/date")


with running(copies=1):  # It makes the tables.
    pass
sql(STUDY)
too_costly = []
test_lists()
test_searches()
test_changes()
test_settings()
test_correction()
assert not too_costly, too_costly
