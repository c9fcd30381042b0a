#!/usr/bin/env python3
"""Changes a census of 30,000 people, in a study of 300,000 mentions, while others work.

It takes a few minutes, so the gate doesn't run it. After `stet build`, run

    DATA=$(mktemp -d) PROGRAM=tmp/main PORT=8090 kit/bin/with-database slow/busy_census.py
"""
import itertools
import pathlib
import sys

sys.path.insert(0, str(pathlib.Path(__file__).parent.parent / "test"))
from support.busy import COPIES, census_changes, change_while_busy, transcribing
from support.service import add, running, sql

# Eight series of 37,500 mentions: six censuses, the baptisms and the burials. The nth of each is of
# someone born in 1810 + n % 30, and the first 30,000 of them are individuals.
STUDY = """
    insert into census (name, name_key, date)
    select n, n, make_date(1831 + 10 * n, 6, 6) from generate_series(1, 6) n;

    insert into document (kind, title, title_key, place, date, census_id, added_by)
    select 'census', c.id || '.' || n, c.id || '.' || n, 'Alderby', c.date, c.id, 1
    from census c, generate_series(1, 12500) n order by c.id, n;

    insert into document (kind, title, title_key, place, date, added_by)
    select kind, kind || n, kind || n, 'Alderby', make_date(year + n % 30, 3, 1), 1
    from (values ('baptism', 1810), ('burial', 1892)) kinds (kind, year), generate_series(0, 37499) n
    order by kind, n;

    insert into mention (document_id, name, name_key, age, age_margin, text, added_by)
    select d.id, 'Quill ' || n % 500, 'quill ' || n % 500, date_part('year', d.date) - 1810 - n % 30, 0, '', 1
    from generate_series(0, 7) series, generate_series(0, 37499) n, document d
    where d.id = 1 + case when series < 6 then 12500 * series + n / 3 else 37500 * (series - 4) + n end
    order by series, n;

    insert into individual (name, name_key)
    select 'Quill ' || n % 500, 'quill ' || n % 500 from generate_series(0, 29999) n;
    analyze census, document, mention, individual;

    insert into attachment (mention_id, individual_id)
    select 37500 * series + id, id from individual, generate_series(0, 7) series;
    analyze attachment
"""

days = itertools.count(7)
unattached = itertools.count(30_001)


def next_date(census):
    """Returns a day in that census's year that no census has had yet."""
    return f"{1831 + 10 * census}-06-{next(days):02}"


def grouping(copy):
    n = next(unattached)
    add("/individuals", copy=copy, name="Ann Quill", mention_ids=[37_500 + n, 75_000 + n])


with running(COPIES):
    sql(STUDY)
    baptism = add("/documents", kind="baptism", date="1700-01-01", title="Baptisms", place="Alderby")
    writers = [transcribing(baptism), transcribing(1), grouping]
    for margin, writer in enumerate(writers, 5):
        change_while_busy(census_changes(1, margin, next_date(1)), [writer], pause=2)

    # A writer gets a turn between changes, so it needn't wait for the whole of a run of them.
    run = [one for census in range(2, 7) for one in census_changes(census, 5, next_date(census))]
    change_while_busy(run, writers * 6, pause=0.1)
