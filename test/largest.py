#!/usr/bin/env python3
"""Sends the largest recipe through each route. Its one argument is how many versions to make."""
import secrets
import sys
from concurrent.futures import ThreadPoolExecutor
from urllib.parse import quote

sys.dont_write_bytecode = True
from service import add_cook, admin, server, text_of, timed

VERSIONS = int(sys.argv[1]) if len(sys.argv) > 1 else 25
MAX_VERSIONS = 1000


def steps(prefix, ending, count):
    """Steps of 2000 bytes, with 30 mentions each. The rest is random, so that it can't be compressed."""
    return [
        {
            "key": f"{prefix}{n}".ljust(40, "-"),
            "text": "{i}" * 30 + secrets.token_urlsafe(1500)[:1909] + ending,
        }
        for n in range(count)
    ]


with server(), ThreadPoolExecutor(4) as pool:
    author = add_cook("Author")
    ingredient = {"key": "i", "name": "é" * 100, "amount": "é" * 100}
    largest = {"title": "é" * 100, "ingredients": [ingredient], "steps": steps("a", "x", 198)}
    original = "/recipes/%d" % timed("create", author, "POST", "/recipes", largest)["id"]
    status, reply = author.send("PATCH", original, {"steps": steps("b", "x", 1)})
    assert (status, reply["code"]) == (409, "too_many_lines")

    # Each version adds as many steps of its own as it may.
    def borrow(n):
        cook = add_cook(f"Cook {n}")
        version = cook.call("POST", f"{original}/versions", {"steps": steps("b", "y", 200)})
        return cook, "/recipes/%d" % version["id"]

    cook, version = list(pool.map(borrow, range(VERSIONS)))[-1]
    if VERSIONS == MAX_VERSIONS:
        status, reply = author.send("POST", f"{original}/versions", {})
        assert (status, reply["code"]) == (409, "too_many_versions")

    # The author takes along every step that a version has added after her last one.
    last, before_last = largest["steps"][-1], largest["steps"][-2]
    for what, after, first_own in [("move the last step first", None, 1), ("move it back", before_last["key"], 198)]:
        timed(what, author, "PATCH", original, {"steps": [dict(last, after=after)]})
        sources = [step["source"] for step in cook.call("GET", version)["steps"]]
        assert sources[first_own : first_own + 200] == ["own"] * 200

    moved = [dict(step, after=None) for step in steps("b", "z", 200)]
    timed("edit a version", cook, "PATCH", version, {"steps": moved})

    def rewrite(what, patch, count):
        timed(what, author, "PATCH", original, patch)
        items = timed("read the news", cook, "GET", f"{version}/news")["items"]
        assert len(items) == count
        return [item["mark"] for item in items]

    def in_place_of(prefix, new_steps):
        return {"steps": new_steps, "remove": {"steps": [step["key"] for step in steps(prefix, "", 198)]}}

    every_line = {"title": "è" * 100, "ingredients": [dict(ingredient, name="è" * 100)], "steps": steps("a", "v", 198)}
    rewrite("rewrite every line", every_line, 200)
    rewrite("undo one line", {"title": largest["title"]}, 199)
    rewrite("undo the rest", largest, 0)
    rewrite("rewrite every line, under new keys", every_line | in_place_of("a", steps("c", "v", 198)), 398)
    marks = rewrite("edit the original", {"steps": steps("c", "w", 198)}, 398)
    timed("list", cook, "GET", "/recipes")
    assert [each["news"] for each in timed("list by news", cook, "GET", "/recipes?has_news=true")["items"]] == [398]
    found = timed("search", cook, "GET", "/recipes?has_news=true&q=" + quote("è" * 100))["items"]
    assert [(each["original_title"], each["news"]) for each in found] == [("è" * 100, 398)]
    assert timed("mark it read", cook, "POST", f"{version}/news/read", {"marks": marks}) == {"items": []}

    before = text_of(timed("read", cook, "GET", version))
    assert len(before) == 400 and before[-1]["text"].endswith("w")

    for what, client, method, path in [
        ("hide", admin, "PUT", f"{original}/hidden"),
        ("show again", admin, "DELETE", f"{original}/hidden"),
        ("delete", author, "DELETE", original),
    ]:
        timed(what, client, method, path)
        assert text_of(cook.call("GET", version)) == before
