#!/usr/bin/env python3
"""Searches the longest titles. Its one argument is how many authors have 10,000 recipes each."""
import sys
from urllib.parse import quote

sys.dont_write_bytecode = True
from service import add_cook, run_sql, server, timed

AUTHORS = int(sys.argv[1]) if len(sys.argv) > 1 else 2
LAST = AUTHORS * 10_000

with server():
    # Each title is its recipe's id, padded to 200 bytes. The cook borrows the last 10,000 recipes.
    cook = add_cook("Borrower")
    run_sql(f"""
        with author as (
          insert into account (name, name_key, role)
          select 'cook ' || n, 'cook ' || n, 'cook' from generate_series(1, {AUTHORS}) n returning id)
        insert into recipe (cook_id) select id from author, generate_series(1, 10000);
        insert into line (recipe_id, part, name, state, text, place, credit_id)
        select id, 'title', '', 'written', lpad(id::text, 200, 'A'), '{{0}}', cook_id from recipe;
        insert into line (recipe_id, part, name, state, text, place, credit_id)
        select id, 'step', 'step' || n, 'written', 'Stir.', array[n], cook_id from recipe, generate_series(1, 10) n;
        insert into recipe (cook_id, is_version, original_id)
        select 2, true, id from recipe where id > {LAST - 10_000} order by id;
        insert into line (recipe_id, part, name, state, text, place, credit_id)
        select id, 'title', '', 'written', lpad(id::text, 200, 'B'), '{{0}}', 2 from recipe where is_version;
        analyze account, recipe, line, unread""")

    def ids(what, query):
        return [entry["id"] for entry in timed(what, cook, "GET", f"/recipes?{query}")["items"]]

    # Postgres may change its plan once a connection has sent a statement five times.
    for turn in range(7):
        assert ids("list", "") == list(range(1, 101))
        assert ids("find the last", "q=" + str(LAST).rjust(200, "a")) == [LAST, LAST + 10_000]
    assert ids("find none", "q=" + quote("é" * 100)) == []
    assert ids("find none with news", "q=a&has_news=true") == []

    found, after = [], ""
    while after is not None:
        page = cook.call("GET", f"/recipes?q=a&cook_id=2&after={after}")
        found += [entry["id"] for entry in page["items"]]
        after = page.get("next")
    assert found == list(range(LAST + 1, LAST + 10_001))
