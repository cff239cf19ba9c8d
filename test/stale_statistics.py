#!/usr/bin/env python3
"""Sends each kind of write that goes through an original's versions, with Postgres's statistics frozen
at each moment in turn. Whatever it believes, it may read only a few rows for each line of a version.
The one argument is how many versions to have."""
import sys

sys.dont_write_bytecode = True
from service import add_cook, admin, repeat_version, rows_read, run_sql, server

VERSIONS = int(sys.argv[1]) if len(sys.argv) > 1 else 100
TABLES = ["account", "recipe", "line", "unread", "familiar", "withheld"]
KEYS = [f"i{n}" for n in range(98)]


def naming(name):
    return {"ingredients": [{"key": key, "name": name} for key in KEYS]}


def play(moment):
    """Pauses at each moment, and gives its name."""
    author, cook = add_cook(f"Author {moment}"), add_cook(f"Borrower {moment}")
    yield "empty"
    new = {"title": "Feast", **naming("walnuts"), "steps": [{"key": key, "text": f"Add {{{key}}}."} for key in KEYS]}
    new["ingredients"] += [{"key": "nuts", "name": "walnuts"}, {"key": "seeds", "name": "sesame"}]
    original = "/recipes/%d" % author.call("POST", "/recipes", new)["id"]
    yield "written"
    version_id = cook.call("POST", f"{original}/versions", {})["id"]
    repeat_version(version_id, VERSIONS - 1)
    yield "borrowed"
    admin.call("PUT", f"{original}/hidden")
    yield "hidden"
    admin.call("DELETE", f"{original}/hidden")
    yield "shown"

    # Each version leaves out two names. One then becomes familiar, and the other is held back.
    run_sql("""
        insert into line (recipe_id, part, name, state, omitted_name)
        select id, 'ingredient', key, 'omitted', name
        from recipe, (values ('nuts', 'walnuts'), ('seeds', 'sesame')) omitted (key, name) where is_version""")
    author.call("PATCH", original, naming("oats"))
    author.call("PATCH", original, naming("sesame"))
    admin.call("PUT", f"{original}/hidden")
    yield "held back"
    admin.call("DELETE", f"{original}/hidden")
    author.call("PATCH", original, naming("walnuts"))
    yield "let in"
    author.call("DELETE", original)


for moment in ["never", "empty", "written", "borrowed", "hidden", "shown", "held back", "let in"]:
    start = rows_read()
    with server():
        for table in TABLES:
            run_sql(f"alter table {table} set (autovacuum_enabled = false)")
        for reached in play(moment):
            if reached == moment:
                run_sql("analyze " + ", ".join(TABLES))

    per_line = (rows_read() - start) / (VERSIONS * 200)
    print(f"analyzed when {moment}: {per_line:.0f} rows read for each line", flush=True)
    assert per_line < 100
    run_sql(f"truncate {', '.join(TABLES[1:])}; delete from account where name like 'cook %'")
