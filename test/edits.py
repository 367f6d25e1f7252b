#!/usr/bin/env python3
"""Races edits of a range, a list and a menu, at two copies of the server."""
from concurrent.futures import ThreadPoolExecutor
from service import serving

EDITORS, EDITS = 10, 5
PLU_LIST = range(1, 1 + EDITORS * EDITS)


def body_for(path, plu_list):
    if not path.startswith("/menus/"):
        return {"items": plu_list}
    return {"name": "Produce", "tiles_per_page": 2, "tiles": [{"type": "item", "plu": plu} for plu in plu_list]}


def read(server, path):
    reply = server.call("GET", path)
    entries = reply.body["tiles" if path.startswith("/menus/") else "items"]
    return [entry if isinstance(entry, int) else entry["plu"] for entry in entries], reply.headers["etag"]


def check_one_is_saved(copies, path, condition, saved_status):
    def send(at):
        return copies[at % 2].call("PUT", path, body_for(path, [PLU_LIST[at]]), headers=condition).status

    with ThreadPoolExecutor(EDITORS) as pool:
        statuses = list(pool.map(send, range(EDITORS)))
    assert sorted(statuses) == [saved_status] + [412] * (EDITORS - 1), (path, statuses)
    assert read(copies[0], path)[0] == [PLU_LIST[statuses.index(saved_status)]]


def check_none_is_lost(copies, path, saved_status):
    """Each editor adds an item, and reads again if it's refused, which takes another's success."""
    def add(plu):
        for _ in PLU_LIST:
            plu_list, tag = read(copies[plu % 2], path)
            status = copies[plu // 2 % 2].call("PUT", path, body_for(path, plu_list + [plu]), headers={"if-match": tag}).status
            if status == saved_status:
                return
            assert status == 412

    copies[0].must("PUT", path, body_for(path, []))
    with ThreadPoolExecutor(EDITORS) as pool:
        list(pool.map(add, PLU_LIST))
    assert sorted(read(copies[0], path)[0]) == list(PLU_LIST), path


with serving(0) as first, serving(1) as second:
    first.add_stores("leeds", plu_list=PLU_LIST)
    copies = [first, second]
    check_one_is_saved(copies, "/menus/new", {"if-none-match": "*"}, 204)
    for path, saved_status in [("/stores/leeds/range", 204), ("/stores/leeds/shortcuts", 200), ("/menus/standard", 204)]:
        check_one_is_saved(copies, path, {"if-match": read(first, path)[1]}, saved_status)
        check_none_is_lost(copies, path, saved_status)
