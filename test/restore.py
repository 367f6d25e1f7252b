#!/usr/bin/env python3
"""Backs up and restores the database as README.md says."""
import pathlib, re, subprocess
from service import BANANAS, DATABASE, LIMES, MANGO, needs, psql, serving

README = (pathlib.Path(__file__).resolve().parent.parent / "README.md").read_text()
MARK = re.search(r"<<'SQL'\n(.*?)\n +SQL\n", README, re.DOTALL)[1]
PATHS = ["/items", "/menus/standard", "/stores"] + [
    f"/stores/leeds/{part}" for part in ["range", "shortcuts", "sales/2026-06-01", "layout"]
]


def back_up():
    subprocess.run(["pg_dump", "-Fc", "-f", "taps.dump", DATABASE], check=True)


def restore():
    # A script may not create a database, so it empties its own.
    for table in psql("select tablename from pg_tables where schemaname = current_schema()").split():
        psql(f"drop table {table} cascade")
    subprocess.run(["pg_restore", "--exit-on-error", "-d", DATABASE, "taps.dump"], check=True)
    psql(MARK)


def forget_marking():
    """Leaves the database as a build from before the mark would have."""
    psql("drop table st_origin; delete from st_step where name = 'stet/create_st_origin'")


def everything_else(server):
    return [server.must("GET", path) for path in PATHS]


def statuses(server, *tokens):
    return [server.call("GET", "/stores", token=token).status for token in tokens]


needs("psql", "pg_dump", "pg_restore")
with serving() as server:
    server.add_stores("leeds", "york")
    ann, bob, cy = server.add_manager("leeds", "ann"), server.add_manager("leeds", "bob"), server.add_manager("york", "cy")
    server.must("PUT", "/stores/leeds/range", {"items": [BANANAS, LIMES, MANGO]}, ann)
    server.must("PUT", "/stores/leeds/shortcuts", {"items": [MANGO]}, ann)
    server.must("PUT", "/stores/leeds/sales/2026-06-01", {"sales": [{"plu": MANGO, "count": 5}]}, bob)
    at_backup = everything_else(server)

    back_up()
    server.must("DELETE", "/stores/leeds/managers/ann")
    server.must("PUT", "/stores/leeds/range", {"items": [BANANAS]}, bob)
    lost_tag = server.call("GET", "/stores/leeds/range").headers["etag"]

restore()
with serving() as server:
    assert server.call("PUT", "/stores/leeds/range", {"items": []}, ann).status == 401, "Ann's token works again"
    assert statuses(server, ann, bob, cy) == [401, 401, 401]
    assert server.must("GET", "/stores/leeds/managers")["items"] == []
    assert everything_else(server) == at_backup

    new_bob = server.add_manager("leeds", "bob")
    assert statuses(server, new_bob, bob) == [200, 401]

# Only the first start removes anyone.
with serving() as server:
    assert statuses(server, new_bob, ann, bob) == [200, 401, 401]

# An upgrade removes nobody, but restoring a backup from before it does.
forget_marking()
back_up()
with serving() as server:
    assert statuses(server, new_bob) == [200]

restore()
with serving() as server:
    assert statuses(server, new_bob) == [401]
    assert everything_else(server) == at_backup

    # A tag from the edits that the restore lost isn't given out again for a different range.
    server.must("PUT", "/stores/leeds/range", {"items": [LIMES]})
    assert server.call("PUT", "/stores/leeds/range", {"items": []}, headers={"if-match": lost_tag}).status == 412
