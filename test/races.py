#!/usr/bin/env python3
"""An author, a moderator and six borrowers work on one recipe at once, through two servers."""
import random
import re
import sys
from concurrent.futures import ThreadPoolExecutor

sys.dont_write_bytecode = True
from service import PORT, add_cook, admin, server, text_of

INGREDIENTS = ["egg", "oil", "rice"]
TURNS = 150


def expect_whole(recipe):
    keys = {ingredient["key"] for ingredient in recipe["ingredients"]}
    for step in recipe["steps"]:
        assert set(re.findall(r"\{(.*?)\}", step["text"])) <= keys, recipe


def write(author, original):
    """Keeps swapping the recipe's only ingredient for another."""
    for turn in range(TURNS):
        old, new = INGREDIENTS[turn % 3], INGREDIENTS[(turn + 1) % 3]
        author.call("PATCH", original, {
            "ingredients": [{"key": new, "name": f"{new} {turn}"}],
            "steps": [{"key": "fry", "text": f"Fry {{{new}}}."}],
            "remove": {"ingredients": [old]},
        })


def moderate(original):
    for _ in range(TURNS // 10):
        admin.call("PUT", f"{original}/hidden")
        admin.call("DELETE", f"{original}/hidden")


def tinker(cook, version, seed):
    """Keeps rewriting a step to use an ingredient that the author may be about to remove."""
    choices, mine = random.Random(seed), None
    for turn in range(TURNS):
        text = f"Taste {{{choices.choice(INGREDIENTS)}}} {turn}."
        status, reply = cook.send("PATCH", version, {"steps": [{"key": "taste", "text": text}]})
        if status == 200:
            mine = text
        else:
            assert status == 409 and reply["code"] == "missing_ingredient", (status, reply)
        shown = cook.call("GET", version)
        expect_whole(shown)
        assert {step["key"]: step["text"] for step in shown["steps"]}.get("taste") == mine, shown


def words_of(recipe):
    return {
        line.get("key"): {field: line[field] for field in ("text", "name", "amount") if field in line}
        for line in text_of(recipe)
    }


def catch_up(cook, version, known):
    """Marks the news read, and checks that each item goes on from words that the cook was told of."""
    items = cook.call("GET", f"{version}/news")["items"]
    cook.call("POST", f"{version}/news/read", {"marks": [item["mark"] for item in items]})
    for item in items:
        key, was, now = item.get("key"), item.get("was"), item.get("now")
        assert was != now and was in known.get(key, [None]), (item, known)
        known[key] = [was, now]  # Its mark came too late if the author had changed the line again.


def keep_up(cook, version, first_words):
    known = {key: [words] for key, words in first_words.items()}
    for _ in range(TURNS):
        catch_up(cook, version, known)


with server(), server(PORT + 1), ThreadPoolExecutor(10) as pool:
    author = add_cook("Author")
    original = "/recipes/%d" % author.call("POST", "/recipes", {
        "title": "Fried things",
        "ingredients": [{"key": "egg", "name": "eggs"}],
        "steps": [{"key": "fry", "text": "Fry {egg}."}],
    })["id"]
    cooks = [add_cook(f"Cook {n}", PORT + n % 2) for n in range(6)]
    versions = ["/recipes/%d" % cook.call("POST", f"{original}/versions", {})["id"] for cook in cooks]

    first_words = words_of(author.call("GET", original))
    jobs = [pool.submit(write, author, original), pool.submit(moderate, original)]
    jobs += [pool.submit(tinker, cooks[n], versions[n], n) for n in range(6)]
    jobs += [pool.submit(keep_up, cooks[n], versions[n], first_words) for n in range(2)]
    for job in jobs:
        job.result()

    before = [text_of(cook.call("GET", version)) for cook, version in zip(cooks, versions)]
    for lines in before:
        assert all(line in lines for line in text_of(author.call("GET", original))), lines
    author.call("DELETE", original)
    assert before == [text_of(cook.call("GET", version)) for cook, version in zip(cooks, versions)]
