#!/usr/bin/env python3
"""Piles up copies in a version, far past the 200 lines that a cook may write, and then sends it
through each route. Its one argument is how many versions to have like that."""
import sys

sys.dont_write_bytecode = True
from service import add_cook, admin, repeat_version, server, text_of, timed

VERSIONS = int(sys.argv[1]) if len(sys.argv) > 1 else 3


def steps_and_ingredients(prefix, numbers):
    """Steps that each need 30 ingredients of their own."""
    needs = {f"{prefix}{n}": [f"{prefix}{n}-{i}".ljust(40, "-") for i in range(30)] for n in numbers}
    steps = [{"key": step, "text": "".join(f"{{{key}}}" for key in keys)} for step, keys in needs.items()]
    return steps, [{"key": key, "name": "é" * 100, "amount": "é" * 100} for key in sum(needs.values(), [])]


def removal_of(ingredients):
    return {"remove": {"ingredients": [ingredient["key"] for ingredient in ingredients]}}


with server():
    author, cook = add_cook("Author"), add_cook("Borrower")
    nuts = {"key": "nuts", "name": "walnuts"}
    new = author.call("POST", "/recipes", {"title": "Feast", "ingredients": [nuts], "steps": []})
    original = "/recipes/%d" % new["id"]
    version_id = cook.call("POST", f"{original}/versions", removal_of([nuts]))["id"]
    version = f"/recipes/{version_id}"

    # The borrower's own steps need ingredients that the author then removes.
    for start in range(0, 198, 6):
        steps, ingredients = steps_and_ingredients("own", range(start, start + 6))
        author.call("PATCH", original, {"ingredients": ingredients})
        cook.call("PATCH", version, {"steps": steps})
        author.call("PATCH", original, removal_of(ingredients))

    # The author's steps come to need the nuts, so each old one is kept, and so is all that it needs.
    count = 0
    while room := (198 - count) // 31:
        steps, ingredients = steps_and_ingredients("old", range(count, count + room))
        author.call("PATCH", original, {"ingredients": ingredients, "steps": steps})
        nutty = [dict(step, text="Add {nuts}.") for step in steps]
        author.call("PATCH", original, {"steps": nutty, **removal_of(ingredients)})
        count += room

    before = text_of(timed("read", cook, "GET", version))
    assert len(before) == 1 + (198 + count) * 31 == 11_347

    # A patch finds a place for each line that it sends, even one that stays where it is.
    first = before[1:201]
    resent = [
        {"key": line["key"], "name": line["name"], "amount": line["amount"], "after": earlier.get("key")}
        for earlier, line in zip(before, first)
    ]
    assert text_of(timed("edit a version", cook, "PATCH", version, {"ingredients": resent})) == before

    repeat_version(version_id, VERSIONS - 1)
    for what, client, method, path, body in [
        ("edit the original", author, "PATCH", original, {"ingredients": [dict(nuts, name="pecans")]}),
        ("hide", admin, "PUT", f"{original}/hidden", None),
        ("show again", admin, "DELETE", f"{original}/hidden", None),
        ("delete", author, "DELETE", original, None),
    ]:
        timed(what, client, method, path, body)
        assert text_of(cook.call("GET", version)) == before
        if what == "show again":
            marks = [item["mark"] for item in timed("read the news", cook, "GET", f"{version}/news")["items"]]
            assert len(marks) == 1 + count  # the nuts, and each of the author's steps
            assert timed("mark it read", cook, "POST", f"{version}/news/read", {"marks": marks}) == {"items": []}
