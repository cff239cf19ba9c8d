# Borrowed Recipe Box

An HTTP service on Postgres, where a cook borrows a friend's recipe and changes a few things. The
personal version stores only its differences, and stays whole whatever happens to the original.

| When the original's | The version |
|-|-|
| Line is reworded, added, moved or removed | Follows it, unless the borrower changed that line or left it out |
| Ingredient is removed, and one of the version's steps needs it | Keeps its own copy of the ingredient |
| Step comes to need an ingredient that the borrower left out | Keeps the old step, or goes without a new one, and lists it as held back |
| Author deletes it | Gets its own copy of every line, with the same text, order and credits |
| Moderator hides it | Gets the same copy, and follows it again if it's shown again |

## Run it

Build it with `stet build`, which writes tmp/main. It needs Postgres 14 or later in `DATABASE_URL`,
and listens on `HOST` and `PORT`, or on 127.0.0.1:8080. With no `DATABASE_URL`, this starts the
installed Postgres for it:

```sh
export ADMIN_TOKEN=$(openssl rand -hex 16)
kit/bin/with-database tmp/main &
```

Once it's ready, add two cooks. Ann writes a recipe, and Bo borrows it with pecans:

```sh
api() { token=$1 method=$2 route=$3; shift 3; curl -s -X $method 127.0.0.1:8080$route -H "Authorization: Bearer $token" "$@"; }
token_for() { api $ADMIN_TOKEN POST /accounts --json '{"name": "'$1'", "role": "cook"}' | cut -d'"' -f6; }
ANN=$(token_for Ann) BO=$(token_for Bo)

api $ANN POST /recipes --json '{"title": "Banana bread",
  "ingredients": [{"key": "fruit", "name": "bananas", "amount": "3"}, {"key": "nuts", "name": "walnuts"}],
  "steps": [{"key": "mix", "text": "Mash the {fruit}, and fold in the {nuts}."}]}'
api $BO POST /recipes/1/versions --json '{"ingredients": [{"key": "nuts", "name": "pecans"}]}'

api $ANN PATCH /recipes/1 --json '{"steps": [{"key": "bake", "text": "Bake for an hour."}]}'
api $ANN DELETE /recipes/1
api $BO GET /recipes/2    # It reads "Mash the bananas, and fold in the pecans.", "Bake for an hour."
```

## Routes

All but `GET /healthz` need a bearer token. A change to a recipe may have an `idempotency-key`.

| Route | Who | What it does |
|-|-|-|
| `POST /accounts` | The admin | Takes a `name` and a `role` (`cook`, `moderator` or `admin`), and returns an `id` and a `token` |
| `POST /accounts/:id/token` | The admin | Replaces the account's token |
| `GET /recipes` | Any cook | Lists the recipes that they may see. Takes `cook_id`, `limit`, and the last page's `next` as `after` |
| `POST /recipes` | Any cook | Adds an original, from a `title`, `ingredients` and `steps` |
| `GET /recipes/:id` | Any cook | Returns an original, or a version of their own, complete |
| `POST /recipes/:id/versions` | Any cook | Borrows an original. The body is a patch, or `{}` |
| `PATCH /recipes/:id` | Its cook | Applies a patch, all of it or none |
| `DELETE /recipes/:id` | Its cook | Deletes it |
| `PUT /recipes/:id/hidden` | A moderator | Hides an original. `DELETE` shows it again |

**A patch** has any of these, and names each line at most once:

| Field | What it does |
|-|-|
| `title` | Replaces the title |
| `ingredients: [{key, name, amount?, after?}]` | Adds each, or replaces all of the one with that key |
| `steps: [{key, text, after?}]` | The same for steps. `{key}` in the text refers to an ingredient |
| `remove: {ingredients?, steps?}` | Leaves out the lines with these keys |
| `revert: {title?, ingredients?, steps?}` | Forgets a version's changes to these lines. `title` is `true` |

`after` is the key of the line to follow, or null to go first. Without it, a line stays where it is,
and a new one goes last.

**In a reply,** each line has a `credit`, and a `source` of `own`, `inherited` or `copied`. A step
has its `text` as written, and `reads`, with the ingredients' names filled in. A version has
`borrowed`, which says whether its original is `followed`, `hidden` or `deleted`, which lines it
leaves out, and which steps are `held_back`.

**An error** has an `error` message. A refused edit also has a `code`, such as `missing_ingredient`,
and names the `step` or `ingredient` at fault.

**Limits.** A key has up to 40 of `a-z 0-9 - _`. A title, a name or an amount has up to 200 bytes,
and a step 2,000 bytes and 30 references. A cook may write or leave out 200 lines in a recipe, and
have 10,000 recipes. An original may have 1,000 versions. With all of those at their largest, deleting
or hiding it took about 10 seconds, and its borrowers' edits wait for that.

## What's proved, and what's tested

**Proved,** of the functions in src/recipe.stet and src/edits.stet that decide these things:
- An author's edit leaves each line that the borrower wrote or left out as it was.
- Each of the author's other lines flows through with its credit, and isn't stored again, unless it's
  a step that needs an omitted ingredient. A removed line goes, unless it's an ingredient that a
  step still needs.
- Deleting or hiding an original leaves each line of a version with the same words, place and credit.
- None of those leaves a step without its ingredient.
- Writing a line credits the writer, or whoever was credited with the same words on that line.

**Checked on every call:** a cook's own edit that would leave a step without its ingredient is
refused, and a stored recipe in that state is never shown. That check is proved exact.

**Only tested:** finding the references in a step's text; putting lines in order and writing the
reply; applying a whole patch; loading and saving, and that every version is updated along with its
original; the locks; and who may see and change what. The tests include a model that keeps complete
copies, injected faults, and two real servers racing (test/races.py). slow/most_versions.sh tries the
largest size.
