"""Changes a census while others write and read, for test/busy_study.py and slow/busy_census.py."""
import threading
import time
from concurrent.futures import ThreadPoolExecutor

from .service import add, sql, succeed

COPIES = 2  # of the server, which the writers and readers are spread over
LONGEST_READ = 3  # seconds, which is less than a slow change takes


def census_changes(census, margin, date):
    """Returns the (path, body) of a change to a census's settings, and then of one to its date."""
    return [
        (f"/censuses/{census}/ages", {"margin": margin, "rounded_down": True}),
        (f"/censuses/{census}/date", {"date": date}),
    ]


def transcribing(document):
    """Returns a writer who adds a mention to that document, through the copy that they're given."""
    return lambda copy: add(f"/documents/{document}/mentions", copy=copy, name="Ann Quill", age=3)


def reading(copy):
    for path in ["/censuses", "/mentions/1"]:
        succeed("GET", path, copy=copy)


def change_while_busy(changes, writers, pause):
    """Sends each (path, body) in turn, while each writer is run again and again, with that pause.

    Every request has to succeed, and no reader may be kept waiting.
    """
    done = threading.Event()

    def repeat(work, copy, pause):
        times = []
        while not times or not done.wait(pause):
            began = time.monotonic()
            work(copy)
            times.append(time.monotonic() - began)
        return max(times)

    with ThreadPoolExecutor(len(writers) + COPIES) as pool:
        writes = [pool.submit(repeat, writer, at % COPIES, pause) for at, writer in enumerate(writers)]
        reads = [pool.submit(repeat, reading, copy, 0.1) for copy in range(COPIES)]
        try:
            time.sleep(0.5)
            for path, body in changes:
                began = time.monotonic()
                succeed("PUT", path, body)
                print(f"PUT {path} took {time.monotonic() - began:.1f} s", flush=True)
        finally:
            done.set()

    longest_write, longest_read = (max(one.result() for one in kind) for kind in [writes, reads])
    print(f"{len(writers)} writers waited up to {longest_write:.1f} s, and readers {longest_read:.1f} s", flush=True)
    assert longest_read < LONGEST_READ
    assert sql("select count(*) from document d join census c on c.id = d.census_id where d.date <> c.date") == "0"
