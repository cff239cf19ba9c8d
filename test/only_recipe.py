#!/usr/bin/env python3
"""Hides, shows and deletes a new service's only recipe, which 1,000 cooks have borrowed. Times vary
with the machine, so this counts the rows that Postgres reads."""
import sys

sys.dont_write_bytecode = True
from service import add_cook, admin, repeat_version, rows_read, run_sql, server, timed

RECIPE = {
    "title": "Feast",
    "ingredients": [{"key": f"i{n}", "name": f"spice {n}"} for n in range(99)],
    "steps": [{"key": f"s{n}", "text": f"Stir in the {{i{n % 99}}}."} for n in range(100)],
}
LINES = 200
VERSIONS = 1000

with server():
    run_sql("alter table line set (autovacuum_enabled = false)")
    author, cook = add_cook("Author"), add_cook("Borrower")
    original = "/recipes/%d" % author.call("POST", "/recipes", RECIPE)["id"]
    repeat_version(cook.call("POST", f"{original}/versions", {})["id"], VERSIONS - 1)

    # Postgres does this by itself within a minute or so.
    run_sql("analyze account, recipe, line")
    timed("hide", admin, "PUT", f"{original}/hidden")
    timed("show again", admin, "DELETE", f"{original}/hidden")
    timed("delete", author, "DELETE", original)

per_line = rows_read() / (VERSIONS * LINES)
assert per_line < 50, f"{per_line:.0f} rows were read for each line of each version"
