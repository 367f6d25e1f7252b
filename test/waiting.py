#!/usr/bin/env python3
"""Times one store's requests while another's uploads wait, at two copies of the server."""
import contextlib, datetime, json, subprocess, time
from concurrent.futures import ThreadPoolExecutor
from service import DATABASE, needs, psql, serving

PLU_LIST = range(1, 5_001)
WEEKS = 156
CROWD = 700  # more than the 512 requests that a server runs at once


@contextlib.contextmanager
def leeds_locked():
    with subprocess.Popen(["psql", "-XAtq", "-d", DATABASE], stdin=subprocess.PIPE, stdout=subprocess.PIPE, text=True) as session:
        print("begin; select id from store where id = 'leeds' for update;", file=session.stdin, flush=True)
        assert session.stdout.readline() == "leeds\n"
        yield


def time_york(server):
    """Returns how long the slower of a layout and an upload took."""
    times = []
    for request in [("GET", "/stores/york/layout"), ("PUT", "/stores/york/range", {"items": [1]})]:
        start = time.monotonic()
        server.must(*request)
        times.append(time.monotonic() - start)
    time.sleep(0.1)
    return max(times)


def check(name, times, uploads):
    print(f"{max(times):6.2f} s  York, during {name}", flush=True)
    assert max(times) < 1, name
    assert {upload.result().status for upload in uploads} == {204}, name


def check_crowd(server):
    with ThreadPoolExecutor(CROWD) as pool:
        with leeds_locked():
            uploads = [pool.submit(server.call, "PUT", "/stores/leeds/range", {"items": [1]}) for _ in range(CROWD)]
            time.sleep(2)
            times = [time_york(server) for _ in range(5)]
            assert not any(upload.done() for upload in uploads)
        check(f"{CROWD} uploads for a locked store", times, uploads)


def check_burst(copies):
    week = json.dumps({"sales": [{"plu": plu, "count": 1} for plu in PLU_LIST]}).encode()
    mondays = [datetime.date(2026, 1, 5) - datetime.timedelta(weeks=at) for at in range(WEEKS)]
    with ThreadPoolExecutor(WEEKS) as pool:
        uploads = [pool.submit(copies[at % 2].call, "PUT", f"/stores/leeds/sales/{mondays[at]}", week) for at in range(WEEKS)]
        times = [time_york(copies[0])]
        while not all(upload.done() for upload in uploads):
            times.append(time_york(copies[len(times) % 2]))
        check(f"{WEEKS} of the largest weeks", times, uploads)
    assert int(psql("select count(*) from sale")) == WEEKS * len(PLU_LIST)


needs("psql")
with serving(0) as first, serving(1) as second:
    first.add_stores("leeds", "york", plu_list=PLU_LIST)
    check_burst([first, second])
    check_crowd(first)
