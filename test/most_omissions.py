#!/usr/bin/env python3
"""Has as many omissions as a version may have each hold back all of an original's ingredients, and
sends that through each route. Its one argument is how many versions to have like that."""
import sys

sys.dont_write_bytecode = True
from service import add_cook, admin, repeat_version, server, timed

VERSIONS = int(sys.argv[1]) if len(sys.argv) > 1 else 50


def keys(prefix, count):
    return [f"{prefix}{n:03}".ljust(40, "-") for n in range(count)]


def named(name, some_keys):
    return [{"key": key, "name": name} for key in some_keys]


with server():
    author, cook = add_cook("Author"), add_cook("Borrower")
    omitted, retyped = keys("old", 200), keys("new", 199)
    first, last = omitted[:199], omitted[199:]
    new = author.call("POST", "/recipes", {"title": "Feast", "ingredients": named("é" * 100, first), "steps": []})
    original = "/recipes/%d" % new["id"]
    version_id = timed("borrow", cook, "POST", f"{original}/versions", {"remove": {"ingredients": first}})["id"]
    version = f"/recipes/{version_id}"
    author.call("PATCH", original, {"remove": {"ingredients": first}, "ingredients": named("é" * 100, last)})
    cook.call("PATCH", version, {"remove": {"ingredients": last}})
    repeat_version(version_id, VERSIONS - 1)

    retyping = {"remove": {"ingredients": last}, "ingredients": named("É" * 100, retyped)}
    all_held = [{"key": key, "like": omitted} for key in retyped]

    # Each arrives under another name, and is then removed, so that it can be held back afresh.
    author.call("PATCH", original, retyping)
    timed("let them all in", author, "PATCH", original, {"ingredients": named("ö" * 100, retyped)})
    assert len(cook.call("GET", version)["ingredients"]) == 199
    author.call("PATCH", original, {"remove": {"ingredients": retyped}, "ingredients": named("é" * 100, last)})

    for what, client, method, path, body, held in [
        ("retype the original", author, "PATCH", original, retyping, all_held),
        ("edit a version", cook, "PATCH", version, {}, all_held),
        ("hide", admin, "PUT", f"{original}/hidden", None, []),
        ("show again", admin, "DELETE", f"{original}/hidden", None, all_held),
        ("delete", author, "DELETE", original, None, []),
    ]:
        timed(what, client, method, path, body)
        shown = cook.call("GET", version)
        assert shown["ingredients"] == [] and shown["borrowed"]["held_back_ingredients"] == held
