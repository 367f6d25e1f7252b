#!/usr/bin/env python3
"""Sends the largest menu, range, list and a year of sales to the built server, and then checks its
answers by walking the pages that it returns."""
import datetime, json, os, random, subprocess, time, urllib.request
from concurrent.futures import ThreadPoolExecutor

TOKEN = "the token for this script"
ITEMS, TILES, LEVELS, LISTED = 5_000, 10_000, 20, 100
WEEKS = int(os.environ.get("WEEKS", 53))
rng = random.Random(1)
TAGS = {}  # by path, as last read. The next PUT there sends it back.


def call(method, path, body=None):
    data = None if body is None else json.dumps(body).encode()
    headers = {"authorization": f"Bearer {TOKEN}", "content-type": "application/json"}
    if method == "PUT" and path in TAGS:
        headers["if-match"] = TAGS.pop(path)
    request = urllib.request.Request(os.environ["URL"] + path, data, headers, method=method)
    with urllib.request.urlopen(request, timeout=60) as reply:
        if "etag" in reply.headers:
            TAGS[path] = reply.headers["etag"]
        return json.loads(reply.read() or "null")


def timed(method, path, body=None):
    start = time.monotonic()
    reply = call(method, path, body)
    print(f"{time.monotonic() - start:6.2f} s  {method} {path[:90]}", flush=True)
    return reply


def wait_until_up():
    for _ in range(300):
        try:
            return urllib.request.urlopen(os.environ["URL"] + "/healthz", timeout=5).close()
        except OSError:
            time.sleep(0.2)
    raise SystemExit("the server didn't start")


def largest_menu(plus):
    home = []
    menus = [(home, 1)]
    for count in range(TILES):
        tiles, level = menus[-1] if count < LEVELS else menus[0] if count % 20 == 0 else rng.choice(menus)
        if level < LEVELS and (count < LEVELS or rng.random() < 0.1):
            tile = {"type": "menu", "name": str(count).ljust(100, "m"), "tiles": []}
            menus.append((tile["tiles"], level + 1))
        else:
            tile = {"type": "item", "plu": rng.choice(plus)}
        tiles.append({**tile, "is_pinned": rng.random() < 0.03})
    return home


def routes(screen, page_size, spent=0):
    """Yields an item and its taps, for every tile that's an item."""
    for turns, page in enumerate(screen["pages"]):
        assert len(page) <= page_size
        for tile in page:
            if tile["type"] == "item":
                yield tile["plu"], spent + turns + 1
            elif tile["type"] == "menu":
                yield from routes(tile, page_size, spent + turns + 1)


def shows_items_once(screen):
    shown = set()
    for tile in (tile for page in screen["pages"] for tile in page):
        if tile["type"] == "item":
            if tile["plu"] in shown and not tile["is_pinned"]:
                return False
            shown.add(tile["plu"])
        elif tile["type"] == "menu" and not shows_items_once(tile):
            return False
    return True


def taps_in(reply):
    return dict(sorted(routes(reply["home"], reply["tiles_per_page"]), key=lambda route: -route[1]))


def check_lists(counts, path, proposal):
    """Adopts the proposal, and then asks for others, in place of the longest list of poor sellers."""
    timed("PUT", "/stores/big/shortcuts", {"items": [item["plu"] for item in proposal["shortcuts"]]})
    assert timed("GET", "/stores/big/layout")["home"] == proposal["home"]

    saved = timed("PUT", "/stores/big/shortcuts", {"items": list(counts)[-LISTED:]})
    assert timed("GET", "/stores/big/shortcuts") == saved and len(saved["items"]) == LISTED
    shown = [item["plu"] for item in saved["items"] if item["status"] == "shown"]
    before = taps_in(call("GET", "/stores/big/layout"))
    assert set(before) == set(counts) and all(before[plu] == 1 for plu in shown)

    for keep in [shown[:1], shown]:
        other = timed("GET", f"{path}&keep={','.join(map(str, keep))}")
        after = taps_in(other)
        assert [item["plu"] for item in other["shortcuts"]][:len(keep)] == keep
        assert other["taps_saved"] == sum(WEEKS * counts[plu] * (before[plu] - after[plu]) for plu in counts)

    call("PUT", "/stores/big/shortcuts", {"items": []})


def check():
    plus = [10**15 - 1 - at for at in range(ITEMS)]
    tiles = largest_menu(plus)
    timed("POST", "/items", {"items": [{"plu": plu, "name": str(plu).ljust(100, "i")} for plu in plus]})
    timed("PUT", "/menus/big", {"name": "Produce", "tiles_per_page": 100, "tiles": tiles})
    timed("PUT", "/menus/big", timed("GET", "/menus/big"))
    timed("PUT", "/stores/big", {"name": "Big", "menu": "big"})
    timed("PUT", "/stores/big/range", {"items": plus})
    call("PUT", "/stores/new", {"name": "New", "menu": "big"})
    call("PUT", "/stores/new/range", {"items": plus})
    assert timed("GET", "/stores/big/range")["items"] == sorted(plus)
    timed("PUT", "/stores/big/range", {"items": plus})

    counts = {plu: 1_000_000 // (at + 1) for at, plu in enumerate(plus)}
    week = {"sales": [{"plu": plu, "count": count} for plu, count in counts.items()]}
    mondays = [datetime.date(2026, 1, 5) - datetime.timedelta(weeks=at) for at in range(WEEKS)]
    timed("PUT", f"/stores/big/sales/{mondays[0]}", week)
    with ThreadPoolExecutor(4) as pool:
        list(pool.map(lambda monday: call("PUT", f"/stores/big/sales/{monday}", week), mondays))
    assert len(timed("GET", f"/stores/big/sales/{mondays[0]}")["sales"]) == ITEMS

    for page_size in [100, 12, 1]:
        call("PUT", "/menus/big", {"name": "Produce", "tiles_per_page": page_size, "tiles": tiles})
        layout = timed("GET", "/stores/big/layout")
        path = f"/stores/big/proposal?from={mondays[-1]}&to={mondays[0]}"
        proposal = timed("GET", path)
        assert timed("GET", path.replace("/big/", "/new/") + "&sales_from=big") == proposal
        before, after = taps_in(layout), taps_in(proposal)
        assert set(before) == set(after) == set(plus)
        assert shows_items_once(layout["home"])
        assert {item["plu"]: item["taps"] for item in layout["items"]} == before
        assert proposal["shortcuts"] and proposal["weeks"] == WEEKS
        assert proposal["taps_saved"] == sum(WEEKS * counts[plu] * (before[plu] - after[plu]) for plu in plus)

        pages = proposal["home"]["pages"]
        for slot, tile in enumerate(tiles):
            if tile["is_pinned"] and tile["type"] == "item":
                assert pages[slot // page_size][slot % page_size]["plu"] == tile["plu"]

        check_lists(counts, path, proposal)

    # The longest single menu has each item twice.
    twice = [{"type": "item", "plu": plu} for plu in plus * (TILES // ITEMS)]
    call("PUT", "/menus/big", {"name": "Produce", "tiles_per_page": 100, "tiles": twice})
    pages = timed("GET", "/stores/big/layout")["home"]["pages"]
    assert [tile["plu"] for page in pages for tile in page] == plus

    # The longest "Other" gets every item but the one that fills it.
    other = {"type": "menu", "name": "Other", "tiles": [twice[0]] * (TILES - 1)}
    call("PUT", "/menus/big", {"name": "Produce", "tiles_per_page": 100, "tiles": [other]})
    pages = timed("GET", "/stores/big/layout")["home"]["pages"]
    assert [tile["plu"] for page in pages for tile in page] == plus[:1] + sorted(plus[1:])


server = subprocess.Popen([os.environ["PROGRAM"]], env={**os.environ, "ADMIN_TOKEN": TOKEN})
try:
    wait_until_up()
    check()
finally:
    server.terminate()
    server.wait()
