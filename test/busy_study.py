#!/usr/bin/env python3
"""Changes a census while others write and read, through two copies of the built server.

A trigger makes a small census as slow to change as a large one. slow/busy_census.py has a real one.
"""
import itertools

from support.busy import COPIES, census_changes, change_while_busy, transcribing
from support.service import add, running, sql, succeed

SLOW_CHANGES = """
    create function dawdle() returns trigger language plpgsql as 'begin perform pg_sleep(4); return null; end';
    create constraint trigger dawdle after update on census initially deferred
    for each row execute function dawdle()
"""


def test_changes_while_busy():
    census = add("/censuses", name="Eastmarch 1841", date="1841-06-06")
    page = add("/documents", kind="census", census_id=census, title="Folio 1", place="Alderby")
    baptism = add("/documents", kind="baptism", date="1700-01-01", title="Baptisms", place="Alderby")
    add("/individuals", name="Ann Quill", mention_ids=[add(f"/documents/{page}/mentions", name="Ann Quill", age=20)])
    numbers = itertools.count(2)

    def every_kind(copy):
        """Makes each kind of write to the study, most of them in the census that's being changed."""
        title = f"Folio {next(numbers)}"
        folio = add("/documents", copy=copy, kind="census", census_id=census, title=title, place="Alderby")
        counted = add(f"/documents/{folio}/mentions", copy=copy, name="Ann Quill", age=20)
        add(f"/mentions/{counted}/rulings", copy=copy, youngest=20, oldest=24, reason="A slip")
        ann, anne = (add("/individuals", copy=copy, name="Ann Quill") for _ in range(2))
        succeed("PUT", f"/individuals/{anne}/mentions/{counted}", copy=copy)
        succeed("POST", f"/individuals/{ann}/merge", {"absorb": anne}, copy=copy)
        succeed("DELETE", f"/individuals/{ann}/mentions/{counted}", copy=copy)
        spare = add("/censuses", copy=copy, name=title, date="1851-03-30")
        for path in [f"/mentions/{counted}", f"/documents/{folio}", f"/censuses/{spare}"]:
            succeed("DELETE", path, copy=copy)

    # Quick changes that never let up mustn't shut the others out either.
    quick = [one for turn in range(50) for one in census_changes(census, turn, f"1841-06-0{1 + turn % 2}")]
    change_while_busy(quick, [every_kind] * 2, pause=0)

    sql(SLOW_CHANGES)
    change_while_busy(census_changes(census, 5, "1841-06-07"), [transcribing(baptism)], pause=2)
    change_while_busy(census_changes(census, 6, "1841-06-08"), [every_kind] * 2, pause=0)

    # Each copy has more writers waiting than it has connections.
    change_while_busy(census_changes(census, 7, "1841-06-09"), [transcribing(baptism)] * 40, pause=0.2)


with running(COPIES):
    test_changes_while_busy()
