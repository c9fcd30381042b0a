#!/usr/bin/env python3
"""Runs two copies of the built server on one database, races them, and sends the largest requests."""
from concurrent.futures import ThreadPoolExecutor
from datetime import datetime

from support.service import add, call, running, succeed

COPIES = 2
MAX_MENTIONS = 200


def census_page(name, title):
    census = add("/censuses", name=name, date="1851-03-30")
    return add("/documents", kind="census", census_id=census, title=title, place=title)


def at_once(*requests):
    """Sends each (method, path, body) through the two copies in turn, and returns their statuses."""
    with ThreadPoolExecutor(len(requests)) as pool:
        calls = [pool.submit(call, *request, copy=at % COPIES) for at, request in enumerate(requests)]
    return [made.result().status for made in calls]


def attaching(person, mention):
    return "PUT", f"/individuals/{person}/mentions/{mention}", None


def race(pairs):
    """Attaches each (individual, mention) at once, through both copies. Exactly one may succeed."""
    statuses = sorted(at_once(*(attaching(*pair) for pair in pairs)))
    assert statuses == [200] + [409] * (len(pairs) - 1), statuses


def test_rival_attachments():
    page = census_page("Eastmarch 1851", "Folio 1")
    for _ in range(10):
        people = [add("/individuals", name="Ann Quill") for _ in range(7)]
        counted = [add(f"/documents/{page}/mentions", name="Ann Quill", age=30) for _ in range(7)]
        race([(people[0], mention) for mention in counted[1:]])
        race([(person, counted[0]) for person in people[1:]])
        held = [len(succeed("GET", f"/individuals/{person}")["mentions"]) for person in people]
        assert held[0] == 1 and sum(held[1:]) == 1, held


def test_attaching_as_an_age_is_weighed():
    """Each mention fits only while its age is weighed, and that's undone as it's attached."""
    baptism = add("/documents", kind="baptism", date="1830-05-01", title="Baptisms", place="Alderby")
    for turn in range(20):
        page = census_page(f"Rounded {turn}", f"Rounded {turn}")
        ages = f"/censuses/{succeed('GET', f'/documents/{page}')['census_id']}/ages"
        baptised = add(f"/documents/{baptism}/mentions", name="Ann Quill", age=2)
        ann = add("/individuals", name="Ann Quill", mention_ids=[baptised])

        counted = add(f"/documents/{page}/mentions", name="Ann Quill", age=20)
        assert call("PUT", ages, {"margin": 0, "rounded_down": True}).status == 200
        statuses = at_once(attaching(ann, counted), ("PUT", ages, {"margin": 0, "rounded_down": False}))
        assert sorted(statuses) == [200, 409], statuses

        again = add(f"/documents/{baptism}/mentions", name="Ann Quill", age=9)
        rulings = f"/mentions/{again}/rulings"
        add(rulings, youngest=2, oldest=9, reason="A slip")
        statuses = at_once(attaching(ann, again), ("POST", rulings, {"lift": True, "reason": "A slip"}))
        assert statuses in ([200, 409], [409, 201]), statuses

        ruling = [("POST", rulings, {"youngest": 0, "oldest": 9 + more, "reason": "A slip"}) for more in range(4)]
        assert at_once(*ruling) == [201] * 4
        entries = succeed("GET", rulings)["items"]
        assert entries[-1] == succeed("GET", f"/mentions/{again}")["ruling"]
        times = [datetime.fromisoformat(entry["at"].replace("Z", "+00:00")) for entry in entries]
        assert times == sorted(times), times


def test_adding_pages_or_a_burial_as_a_date_is_corrected():
    """A census's date is corrected as pages are added to it, and as someone in it is given a burial."""
    burial = add("/documents", kind="burial", date="1860-05-01", title="Burials", place="Alderby")
    for turn in range(20):
        census = add("/censuses", name=f"Misdated {turn}", date="1815-03-30")
        date = f"/censuses/{census}/date"
        adding = [
            ("POST", "/documents", {"kind": "census", "census_id": census, "title": f"{turn}, {at}", "place": "Alderby"})
            for at in range(4)
        ]
        statuses = at_once(*adding[:2], ("PUT", date, {"date": "1851-03-30"}), *adding[2:])
        assert statuses == [201, 201, 200, 201, 201], statuses
        pages = succeed("GET", f"/documents?census_id={census}")["items"]
        assert [page["date"] for page in pages] == ["1851-03-30"] * 4, pages

        counted = add(f"/documents/{pages[0]['id']}/mentions", name="Ann Quill")
        ann = add("/individuals", name="Ann Quill", mention_ids=[counted])
        buried = add(f"/documents/{burial}/mentions", name="Ann Quill")
        statuses = at_once(attaching(ann, buried), ("PUT", date, {"date": "1861-04-07"}))
        assert sorted(statuses) == [200, 409], statuses


def test_attaching_an_age_that_only_fits_the_old_date():
    """A mention fits someone only at its census's old date, which is corrected as it's attached."""
    baptism = add("/documents", kind="baptism", date="1820-09-10", title="Infants", place="Alderby")
    for turn in range(40):
        page = census_page(f"Moved {turn}", f"Moved {turn}")
        date = f"/censuses/{succeed('GET', f'/documents/{page}')['census_id']}/date"
        baptised = add(f"/documents/{baptism}/mentions", name="Ann Quill", age=0)
        ann = add("/individuals", name="Ann Quill", mention_ids=[baptised])
        counted = add(f"/documents/{page}/mentions", name="Ann Quill", age=30)
        statuses = at_once(attaching(ann, counted), ("PUT", date, {"date": "1861-03-30"}))
        assert sorted(statuses) == [200, 409], statuses


def test_largest():
    # Each of these characters takes four bytes, and twelve once it's normalized for comparing.
    def longest(size, start=0):
        return "".join(chr(0x1D160 + (start + at * at) % 5) for at in range(size))

    def transcribe(document, count):
        body = {"name": longest(200), "text": longest(2000), "age": 200, "age_margin": 200}
        added = [add(f"/documents/{document}/mentions", **body) for _ in range(count)]
        for mention in added:
            add(f"/mentions/{mention}/rulings", youngest=100, oldest=200, reason=longest(2000))
        return added

    baptism = add("/documents", kind="baptism", date="1820-09-10", title=longest(200), place=longest(200))
    fitting = transcribe(baptism, MAX_MENTIONS)
    half = MAX_MENTIONS // 2
    survivor = add("/individuals", name=longest(200), mention_ids=fitting[:half])
    absorbed = add("/individuals", name=longest(200), mention_ids=fitting[half:])
    status, merged = call("POST", f"/individuals/{survivor}/merge", {"absorb": absorbed})
    assert status == 200 and len(merged["mentions"]) == MAX_MENTIONS, status

    rulings = f"/mentions/{fitting[0]}/rulings"
    status, refusal = call("POST", rulings, {"youngest": 0, "oldest": 0, "reason": longest(2000)})
    assert status == 409 and refusal["clash_count"] == MAX_MENTIONS - 1, status
    for _ in range(100):
        add(rulings, youngest=0, oldest=200, reason=longest(2000))
    assert len(succeed("GET", rulings)["items"]) == 100

    clashing = transcribe(census_page(longest(200), longest(200, 1)), MAX_MENTIONS)
    status, refusal = call("POST", "/individuals", {"name": "Ann Quill", "mention_ids": clashing})
    assert status == 409 and refusal["clash_count"] == MAX_MENTIONS * (MAX_MENTIONS - 1) // 2, status

    assert call("DELETE", f"/individuals/{survivor}/mentions/{fitting[0]}").status == 200
    status, page = call("GET", f"/individuals/{absorbed}")  # This follows the redirect.
    assert status == 200 and page["id"] == survivor, status
    assert len(page["mentions"]) == MAX_MENTIONS - 1 and len(page["suggestions"]["items"]) == 100
    assert call("PUT", f"/individuals/{survivor}/mentions/{clashing[0]}").status == 200

    assert call("DELETE", f"/individuals/{survivor}/mentions/{clashing[0]}").status == 200
    for mention in clashing[:100]:
        add(f"/mentions/{mention}/rulings", youngest=110, oldest=110, reason=longest(2000))
    status, near = call("GET", f"/individuals/{absorbed}/near_misses?within=20")
    assert status == 200 and [item["id"] for item in near["items"]] == clashing[:100], status


with running(COPIES):
    test_rival_attachments()
    test_attaching_as_an_age_is_weighed()
    test_adding_pages_or_a_burial_as_a_date_is_corrected()
    test_attaching_an_age_that_only_fits_the_old_date()
    test_largest()
