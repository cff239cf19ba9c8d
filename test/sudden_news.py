#!/usr/bin/env python3
"""Gives 1,000 versions the most news that one edit can, while Postgres still believes that there's
none. A statement whose plan relied on that would run past the time limit."""
import sys

sys.dont_write_bytecode = True
from service import add_cook, repeat_version, run_sql, server, timed


def steps(prefix):
    return [{"key": f"{prefix}{n}".rjust(40, "-"), "text": "Stir."} for n in range(199)]


with server():
    author, cook = add_cook("Author"), add_cook("Borrower")
    new = author.call("POST", "/recipes", {"title": "Soup", "ingredients": [], "steps": steps("a")})
    original = "/recipes/%d" % new["id"]
    version_id = cook.call("POST", f"{original}/versions", {})["id"]

    # These small edits leave no news, and have each connection settle on its plans.
    for turn in range(100):
        for title in ["Stew", "Soup"]:
            author.call("PATCH", original, {"title": title})
        if turn == 0:
            for table in ["recipe", "unread"]:
                run_sql(f"alter table {table} set (autovacuum_enabled = false); analyze {table}")

    repeat_version(version_id, 999)
    patch = {"title": "Stew", "steps": steps("b"), "remove": {"steps": [step["key"] for step in steps("a")]}}
    timed("rewrite every line, under new keys", author, "PATCH", original, patch)
    assert timed("read", cook, "GET", f"/recipes/{version_id}")["borrowed"]["news"] == 399
    assert len(timed("list by news", cook, "GET", "/recipes?has_news=true")["items"]) == 1
