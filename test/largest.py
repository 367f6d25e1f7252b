#!/usr/bin/env python3
"""Sends the largest menu, range, list and a year of sales to the built server, and then checks its
answers by walking the pages that it returns."""
import datetime, os, random, time
from concurrent.futures import ThreadPoolExecutor
from service import serving

ITEMS, TILES, LEVELS, LISTED = 5_000, 10_000, 20, 100
WEEKS = int(os.environ.get("WEEKS", 53))
PLU_LIST = [10**15 - 1 - at for at in range(ITEMS)]
WEEKLY_COUNTS = {plu: 1_000_000 // (at + 1) for at, plu in enumerate(PLU_LIST)}
MONDAYS = [datetime.date(2026, 1, 5) - datetime.timedelta(weeks=at) for at in range(WEEKS)]
SEASON = f"from={MONDAYS[-1]}&to={MONDAYS[0]}"
rng = random.Random(1)


def timed(server, method, path, body=None, **options):
    start = time.monotonic()
    reply = server.must(method, path, body, **options)
    print(f"{time.monotonic() - start:6.2f} s  {method} {path[:90]}", flush=True)
    return reply


def if_unchanged(server, path):
    return {"if-match": server.call("GET", path).headers["etag"]}


def set_menu(server, tiles, page_size=100):
    timed(server, "PUT", "/menus/big", {"name": "Produce", "tiles_per_page": page_size, "tiles": tiles})


def largest_menu():
    home = []
    menus = [(home, 1)]
    for count in range(TILES):
        tiles, level = menus[-1] if count < LEVELS else menus[0] if count % 20 == 0 else rng.choice(menus)
        if level < LEVELS and (count < LEVELS or rng.random() < 0.1):
            tile = {"type": "menu", "name": str(count).ljust(100, "m"), "tiles": []}
            menus.append((tile["tiles"], level + 1))
        else:
            tile = {"type": "item", "plu": rng.choice(PLU_LIST)}
        tiles.append({**tile, "is_pinned": rng.random() < 0.03})
    return home


def routes(screen, page_size, spent=0):
    """Yields an item and its taps, for every tile that's an item."""
    for turns, page in enumerate(screen["pages"]):
        assert len(page) <= page_size
        for tile in page:
            if tile["type"] == "item":
                yield tile["plu"], spent + turns + 1
            elif tile["type"] == "menu":
                yield from routes(tile, page_size, spent + turns + 1)


def shows_items_once(screen):
    shown = set()
    for tile in (tile for page in screen["pages"] for tile in page):
        if tile["type"] == "item":
            if tile["plu"] in shown and not tile["is_pinned"]:
                return False
            shown.add(tile["plu"])
        elif tile["type"] == "menu" and not shows_items_once(tile):
            return False
    return True


def taps_in(reply):
    return dict(sorted(routes(reply["home"], reply["tiles_per_page"]), key=lambda route: -route[1]))


def taps_saved(before, after):
    return sum(WEEKS * count * (before[plu] - after[plu]) for plu, count in WEEKLY_COUNTS.items())


def shortcuts_in(proposal):
    return [item["plu"] for item in proposal["shortcuts"]]


def set_up(server, tiles):
    """Adds two stores that sell every item. Only the big one has sales."""
    timed(server, "POST", "/items", {"items": [{"plu": plu, "name": str(plu).ljust(100, "i")} for plu in PLU_LIST]})
    set_menu(server, tiles)
    for store in ["big", "new"]:
        timed(server, "PUT", f"/stores/{store}", {"name": store, "menu": "big"})
        timed(server, "PUT", f"/stores/{store}/range", {"items": PLU_LIST})

    week = {"sales": [{"plu": plu, "count": count} for plu, count in WEEKLY_COUNTS.items()]}
    timed(server, "PUT", f"/stores/big/sales/{MONDAYS[0]}", week)
    with ThreadPoolExecutor(4) as pool:
        list(pool.map(lambda monday: server.must("PUT", f"/stores/big/sales/{monday}", week), MONDAYS))


def check_reading_back(server):
    assert timed(server, "GET", "/stores/big/range")["items"] == sorted(PLU_LIST)
    assert len(timed(server, "GET", f"/stores/big/sales/{MONDAYS[0]}")["sales"]) == ITEMS


def check_sending_back_with_tags(server):
    for path, body in [("/menus/big", timed(server, "GET", "/menus/big")), ("/stores/big/range", {"items": PLU_LIST})]:
        timed(server, "PUT", path, body, headers=if_unchanged(server, path))


def check_layout(layout):
    taps = taps_in(layout)
    assert set(taps) == set(PLU_LIST)
    assert shows_items_once(layout["home"])
    assert {item["plu"]: item["taps"] for item in layout["items"]} == taps


def check_saving(layout, proposal):
    after = taps_in(proposal)
    assert set(after) == set(PLU_LIST)
    assert proposal["shortcuts"] and proposal["weeks"] == WEEKS
    assert proposal["taps_saved"] == taps_saved(taps_in(layout), after)


def check_pins(tiles, page_size, proposal):
    pages = proposal["home"]["pages"]
    for slot, tile in enumerate(tiles):
        if tile["is_pinned"] and tile["type"] == "item":
            assert pages[slot // page_size][slot % page_size]["plu"] == tile["plu"]


def check_borrowing(server, proposal):
    assert timed(server, "GET", f"/stores/new/proposal?{SEASON}&sales_from=big") == proposal


def check_adopting(server, proposal):
    timed(server, "PUT", "/stores/big/shortcuts", {"items": shortcuts_in(proposal)})
    assert timed(server, "GET", "/stores/big/layout")["home"] == proposal["home"]


def check_longest_list(server):
    """Saves a list of poor sellers, asks for proposals that keep some of them, and empties it again."""
    path = "/stores/big/shortcuts"
    saved = timed(server, "PUT", path, {"items": PLU_LIST[-LISTED:]})
    assert timed(server, "GET", path) == saved and len(saved["items"]) == LISTED
    shown = [item["plu"] for item in saved["items"] if item["status"] == "shown"]
    before = taps_in(server.must("GET", "/stores/big/layout"))
    assert set(before) == set(PLU_LIST) and all(before[plu] == 1 for plu in shown)

    for keep in [shown[:1], shown]:
        proposal = timed(server, "GET", f"/stores/big/proposal?{SEASON}&keep={','.join(map(str, keep))}")
        assert shortcuts_in(proposal)[:len(keep)] == keep
        assert proposal["taps_saved"] == taps_saved(before, taps_in(proposal))

    server.must("PUT", path, {"items": []}, headers=if_unchanged(server, path))


def home_items(server):
    pages = timed(server, "GET", "/stores/big/layout")["home"]["pages"]
    return [tile["plu"] for page in pages for tile in page]


def check_longest_menu(server):
    """It has each item twice."""
    set_menu(server, [{"type": "item", "plu": plu} for plu in PLU_LIST * (TILES // ITEMS)])
    assert home_items(server) == PLU_LIST


def check_longest_other(server):
    """It gets every item but the one that fills it."""
    filler = {"type": "item", "plu": PLU_LIST[0]}
    set_menu(server, [{"type": "menu", "name": "Other", "tiles": [filler] * (TILES - 1)}])
    assert home_items(server) == PLU_LIST[:1] + sorted(PLU_LIST[1:])


def main():
    with serving(timeout=60) as server:
        tiles = largest_menu()
        set_up(server, tiles)
        check_reading_back(server)
        check_sending_back_with_tags(server)

        for page_size in [100, 12, 1]:
            set_menu(server, tiles, page_size)
            layout = timed(server, "GET", "/stores/big/layout")
            proposal = timed(server, "GET", f"/stores/big/proposal?{SEASON}")
            check_layout(layout)
            check_saving(layout, proposal)
            check_pins(tiles, page_size, proposal)
            check_borrowing(server, proposal)
            check_adopting(server, proposal)
            check_longest_list(server)

        check_longest_menu(server)
        check_longest_other(server)


main()
