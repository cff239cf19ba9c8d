#!/usr/bin/env python3
"""Piles up news far past the 399 items that an author alone can cause. The borrower reads each step's
arrival, but never its removal. Its one argument is how many times the author replaces every step."""
import secrets
import sys

sys.dont_write_bytecode = True
from service import add_cook, server, timed

ROUNDS = int(sys.argv[1]) if len(sys.argv) > 1 else 15

with server():
    author, cook = add_cook("Author"), add_cook("Borrower")
    original = "/recipes/%d" % author.call("POST", "/recipes", {"title": "Feast", "ingredients": [], "steps": []})["id"]
    news = "/recipes/%d/news" % cook.call("POST", f"{original}/versions", {})["id"]

    for turn in range(ROUNDS):
        keys = [f"{turn}-{n}".ljust(40, "-") for n in range(199)]
        author.call("PATCH", original, {"steps": [{"key": key, "text": secrets.token_urlsafe(1500)} for key in keys]})
        arrivals = [item["mark"] for item in cook.call("GET", news)["items"] if "now" in item]
        assert len(cook.call("POST", f"{news}/read", {"marks": arrivals})["items"]) == turn * 199
        author.call("PATCH", original, {"remove": {"steps": keys}})

    marks = [item["mark"] for item in timed("read the news", cook, "GET", news)["items"]]
    assert len(marks) == ROUNDS * 199

    # The rest of the body's room is filled with strings that aren't marks.
    padding = [secrets.token_hex(4) for _ in range((3_000_000 - 36 * len(marks)) // 12)]
    assert timed("mark it read", cook, "POST", f"{news}/read", {"marks": padding + marks}) == {"items": []}
