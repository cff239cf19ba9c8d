# Borrowed Recipe Box

This is an HTTP service for home cooks who like to save a friend's recipe and change a few things. A
cook borrows a recipe, and gets a personal version that stores only their differences. The author's
later edits reach the rest of it, and it stays whole even if the original is hidden or deleted. The
service keeps its data in Postgres.

These words are used throughout:
- An **original** is a recipe that a cook wrote, and that cook is its **author**.
- A **version** is a **borrower**'s private variation of an original.
- A **line** is a recipe's title, one of its ingredients or one of its steps. Each is credited to the
  cook who wrote its words.
- A **key** is a short label that a cook picks for an ingredient or a step, such as `nuts`. It stays
  the same when the words change, which is how a version's lines are matched with the original's. A step
  refers to an ingredient by its key, as in "Fold in the {nuts}".
- An ingredient's **name** is the food, such as "walnuts".
- A line of the author's is **held back** from a version if it clashes with what the borrower left out.
- A version's **news** tells the borrower what the author has changed.

## Run it

You need Stet, and Postgres 14 or later. These commands build the server as tmp/main and start it. They
also start the installed Postgres for it, unless `DATABASE_URL` names a database of your own.

```sh
stet build
export ADMIN_TOKEN=$(openssl rand -hex 16)
kit/bin/with-database tmp/main &
```

It listens on 127.0.0.1:8080, unless you set `HOST` or `PORT`. Run the rest in the same shell, while the
database is still empty. First wait for the server, and add two cooks:

```sh
URL=http://127.0.0.1:${PORT:-8080}
until curl -sf -o /dev/null $URL/healthz; do sleep 1; done

api() {
  token=$1 method=$2 route=$3; shift 3
  curl -s -w '\n' -X $method $URL$route -H "Authorization: Bearer $token" "$@"
}
field() { grep -o "\"$1\":\"[^\"]*\"" | cut -d'"' -f4; }

ANN=$(api $ADMIN_TOKEN POST /accounts --json '{"name": "Ann", "role": "cook"}' | field token)
BO=$(api $ADMIN_TOKEN POST /accounts --json '{"name": "Bo", "role": "cook"}' | field token)
```

Every reply is JSON, and `field` prints just one of its fields. Ann writes a recipe, which gets the id 1.
Bo borrows it with pecans, and his version gets the id 2. What each command prints is shown below it.

```sh
api $ANN POST /recipes --json '{
  "title": "Banana bread",
  "ingredients": [{"key": "fruit", "name": "bananas", "amount": "3"}, {"key": "nuts", "name": "walnuts"}],
  "steps": [{"key": "mix", "text": "Mash the {fruit}, and fold in the {nuts}."}]}' | field reads
# Mash the bananas, and fold in the walnuts.

api $BO POST /recipes/1/versions --json '{"ingredients": [{"key": "nuts", "name": "pecans"}]}' | field reads
# Mash the bananas, and fold in the pecans.
```

Ann then adds a step. It reaches Bo's version, and is news to him until he sends back its mark:

```sh
api $ANN PATCH /recipes/1 --json '{"steps": [{"key": "bake", "text": "Bake for an hour."}]}' | field reads
# Mash the bananas, and fold in the walnuts.
# Bake for an hour.

api $BO GET /recipes/2/news
# {"items":[{"part":"step","key":"bake","now":{"text":"Bake for an hour."},"outcome":"followed","mark":"27fb51f084c1c7ffad9516fa6ccfb7e0"}]}

MARK=$(api $BO GET /recipes/2/news | field mark)
api $BO POST /recipes/2/news/read --json '{"marks": ["'$MARK'"]}'
# {"items":[]}
```

Finally, she deletes her recipe, and his reads as it did:

```sh
api $ANN DELETE /recipes/1 -w '%{http_code}\n'
# 204

api $BO GET /recipes/2 | field reads
# Mash the bananas, and fold in the pecans.
# Bake for an hour.
```

To stop the server and its Postgres, run `kill $!`.

## How a version follows its original

| When | The version |
|-|-|
| The author rewords, adds or removes a line | Does the same, unless the borrower changed that line or left it out |
| The author moves a line | Moves it too, unless the borrower added or moved that line |
| The author removes an ingredient that one of the version's steps needs | Keeps its own copy of the ingredient |
| The author adds or renames an ingredient, giving it the name of one that the borrower left out | Keeps the old ingredient, or goes without a new one, and lists it as held back. But a line follows the author if it has that name, or has had it since the borrower left it out |
| A step of the author's comes to need an ingredient that the version goes without | Keeps the old step, or goes without a new one, and lists it as held back |
| The author deletes the original | Gets its own copy of every line, with the same text, order and credits |
| A moderator hides the original | Gets the same copy, and follows the original again if it's shown again, which counts as the author's edit |

**The service is no allergy check.** It can't know which names mean the same food. Two names match
only if they're the same apart from case and spaces at either end, so leaving out "walnuts" keeps out
"Walnuts", but not "walnut" or "chopped walnuts". An accented letter is the same letter whether it's
typed as one character or two. A substitute doesn't keep a name out: if you put pecans under `nuts`,
walnuts can still arrive under another key. The version's news tells you what has arrived.

### Order

These rules are the same for steps and ingredients. "You" are the borrower, and `after` is the field of
a patch that says where a line goes.
- A line that you reworded but didn't move, or that's kept for you as a copy, stands where the original
  has that key. So does one that you send without `after` under a key that you'd left out.
- Through the author's edits, a line that you added or moved stays right after the line that it
  followed, or first if it was first.
- While that key is missing, the line keeps its place among the others. It goes back when the key
  returns.
- Of the lines that a patch sends, only the fewest that are needed to give the new order count as moved.
  A tie spares those sent without `after`, then those that aren't your `own`, then those that you
  haven't added or moved before, and then those that come first in the new order.

The service doesn't know what a step means, so these rules can't always give the order that you'd want.
A line that you added goes wherever the author takes the one before it, even if it belonged with the one
after. While its key is missing, a new line of hers can land on either side of it. A move is never news.

### News

A version's news has an item for each of the original's lines whose words differ from when you borrowed
it, or last marked that line read. So several edits make one item, and a move or an undone edit makes
none.

An ingredient that was held back is news again when it reaches your version without your sending or
reverting its key, as when you send a substitute for what you left out. Its `was` is then what your
version showed. If those words are the same, or it already has an unread item, nothing is added. Steps
get no such item.

There's no news while the original is hidden. When it's shown again, the unread items return, with what
changed meanwhile. Deleting the original or the version ends its news.

## The API

Every route but `GET /healthz` needs a bearer token. A change to a recipe may have an `idempotency-key`.

| Route | Who | What it does |
|-|-|-|
| `POST /accounts` | The admin | Takes a `name` and a `role` (`cook`, `moderator` or `admin`), and returns an `id` and a `token` |
| `POST /accounts/:id/token` | The admin | Replaces the account's token. Account 1's is `ADMIN_TOKEN`, so to replace that, change the setting and restart |
| `GET /recipes` | Any cook | Lists the recipes that they may see. Takes `cook_id`, `has_news=true` for just their versions that have news, `q` to search by title, `limit`, and the last page's `next` as `after` |
| `POST /recipes` | Any cook | Adds an original, from a `title`, `ingredients` and `steps` |
| `GET /recipes/:id` | Any cook | Returns an original, or a version of their own, complete |
| `POST /recipes/:id/versions` | Any cook | Borrows an original. The body is a patch, or `{}` |
| `PATCH /recipes/:id` | Its cook | Applies a patch, all of it or none |
| `DELETE /recipes/:id` | Its cook | Deletes it |
| `GET /recipes/:id/news` | Its cook | Returns a version's news, as `items`. An original gets 409 `not_a_version` |
| `POST /recipes/:id/news/read` | Its cook | Takes `marks`, clears the items that have them, and returns the news that's left. Other strings are ignored |
| `PUT /recipes/:id/hidden` | A moderator | Hides an original. `DELETE` shows it again |

### A patch

A patch has any of these fields, and names each line at most once.

| Field | What it does |
|-|-|
| `title` | Replaces the title |
| `ingredients: [{key, name, amount?, after?}]` | Adds each, or replaces all of the one with that key |
| `steps: [{key, text, after?}]` | The same for steps. `{key}` in the text refers to an ingredient |
| `remove: {ingredients?, steps?}` | Leaves out the lines with these keys |
| `revert: {title?, ingredients?, steps?}` | Forgets a version's changes to these lines, or takes an ingredient that's held back. `title` is `true` |

`after` is the key of the line to follow, or null to go first. Without it, a line stays where it is,
and a new one goes last. But one under a key that's left out or held back goes where the original has
that key.

### A recipe in a reply

Each line has a `credit`, and a `source` of `own`, `inherited` or `copied`. A step has its `text` as
written, and `reads`, with the ingredients' names filled in.

A version also has `borrowed`, which says whether its original is `followed`, `hidden` or `deleted`,
which lines it leaves out, and which steps are `held_back`. Its `held_back_ingredients`, such as
`[{"key": "walnuts", "like": ["nuts"]}]`, gives each with the omitted keys whose names match. Those
lists are sorted by key, and nothing is held back unless the original is followed.

### A list or a search

In a list, a version has `original_title`, which is its original's title today. It has none once the
original is deleted. Nor has it while that's hidden, unless you're its author or a moderator.

A search, such as `GET /recipes?q=banana`, keeps the entries that have that text in their `title` or
their `original_title`. It works with the other filters and the paging, in the same order, and an empty
`q` filters nothing. Ingredients and steps aren't searched.

**Only the letters A to Z match in either case.** Every other character matches only itself, including
spaces, `%`, `_` and `\`. So "ÉCLAIR" finds "Éclairs", but "éclair" and "eclair" don't, and nor does an
É that's typed as two characters. As in any query, `+` stands for a space, so send a plus as `%2B`.

### News in a reply

The title's item comes first, then those of ingredients, and then those of steps, each sorted by key. A
version's `borrowed`, and its entry in a list, have the number of items as `news`.

| An item's | Is |
|-|-|
| `part`, `key` | `title`, `ingredient` or `step`, and the line's key. The title has none |
| `was`, `now` | The original's `text`, or `name` and `amount`, then and today. Either is left out if there was no such line |
| `outcome` | The first that's true of your version: your `own` line has that key, you `omitted` it, it's `held_back`, the author removed it and it's `copied`, or it `followed` the author |
| `my_steps` | For an ingredient, the sorted keys of your own steps that refer to it |
| `mark` | A string that stands for this version, line, `was` and `now`. A patch to your version doesn't change it |

### An error

An error has an `error` message. A refused edit also has a `code`, such as `missing_ingredient`, and
names the `step` or `ingredient` at fault.

## Limits

| What | Limit |
|-|-|
| A key | 40 characters, from `a-z 0-9 - _` |
| A title, a name or an amount | 200 bytes |
| A step | 2,000 bytes, and 30 references to ingredients |
| The lines that one patch sends, even if they're unchanged | 200 |
| The lines that a cook writes or leaves out in one recipe | 200 |
| A cook's recipes | 10,000 |
| An original's versions | 1,000 |
| A search's `q` | 200 bytes. A longer one gets 400, as does one with an ASCII control character |
| The time for an edit, a hide or a delete | 2 minutes |

Three things have no cap:
- **Copies** don't count toward the 200, so a version can reach about 12,000 lines. Some 600 versions
  like that would take an edit, a hide or a delete of their original past its 2 minutes.
- **News** has no paging either, and each item stores a line's earlier words until it's read. A borrower
  can pile it up, by reading of lines' arrivals and never of their removals. At about 57,000 of the
  longest items, news can't be read (507) or marked (500).
- **Requests** aren't rationed, so the admin has to trust whoever gets an account. Each reply under an
  `idempotency-key` is stored for a day, and 200 empty patches to a large recipe stored 167 MB.

### How long the largest requests take

A write to an original goes through all of its versions. Its borrowers' edits wait for that, and if 16
are waiting, so does everyone else. A search has no index, and reads titles until its page is full.

| Request | Seconds |
|-|-|
| Deleting or hiding an original whose 1,000 versions each have 400 of the longest lines | 15 to 30 |
| Rewriting every line of the largest original, which has 1,000 versions | 21 |
| The same under new keys, which gives each version 398 items of news | 26 |
| An author's move that takes along 200 of the longest lines in each of 1,000 versions | 12 to 18 |
| What each version of 12,000 lines adds to a write to its original | About 0.2 |
| Reading 30,000 of the longest items of news | 0.5 |
| A search that finds nothing among 210,000 recipes | 0.5 |

## Upgrading

**Stop the old servers before an upgrade.** One that's left running goes by its own rules, so its edits
can make no news, and leave a version out of order. The new server updates the tables as it starts.

- A version that was stored before the service kept news starts with none. If its original was hidden
  then, its news starts when that's shown again.
- A version that was stored before today's rules of order opens in the order that it had. Each of the
  borrower's lines in it counts as added or moved, unless it's still at the original's very place. A
  copy goes to the author's place at her next edit.
- An omission that was stored without a name takes the one that the original has under that key, if any.
- For a version that was stored before the service remembered which names it had shown, that starts from
  what it shows at the upgrade.
- An ingredient that the author removed before the service remembered what was held back doesn't count as
  held back if she puts it back.

## What's proved, and what's tested

A rule that's proved holds for every input, and `stet prove` checks that. One that's only tested held in
the cases that `stet test --scripts` tries. In short, the rules for a line's words and credit are
proved. Most of the order of lines, the SQL, the locks and who may see what are only tested.

The proofs share three gaps:
- **The order of lines is only tested,** except where it's named below. That includes which lines count
  as added or moved.
- **Reading text is only tested.** That's a patch's JSON, which ingredients a step refers to, and which
  names match.
- **The SQL is only tested.** The proofs know which calls are made, but not in what order, or which
  rows a statement finds or changes.

### Proved

**Of what happens to a version** (src/recipe/ and src/order/layout.stet):
- An author's edit never changes the words or the credit of a line that the borrower wrote, or brings
  back one that they left out. Their step keeps its `text`, but its `reads` follows the names of its
  ingredients.
- After an author's edit, each of her lines that the borrower didn't add or move has her place for it.
- An author's edit gives no ingredient a name that the borrower left out, unless it had that already,
  or the name is *familiar*, which is to say remembered for that key. The names that are picked out to be
  remembered are just those that a line loses while they're left out. Storing, loading and forgetting
  them is only tested.
- Each of the author's other lines reaches the version with its credit, and isn't stored again. But a
  line is held back if it would bring back such a name, or is a step that needs an ingredient which
  the version goes without. The version then keeps what it had.
- A line that the author removes goes, unless the borrower wrote their own, or it's an ingredient that
  a step still needs.
- Deleting or hiding an original leaves each line of a version with the same words, place and credit.
- None of those leaves a step without its ingredient.
- Whatever a borrower has done, it can't stop the author's edit. Working out the version's new words and
  their order always ends, and neither that nor working out its new rows can crash. The one exception is
  if the numbers that order the lines outgrow 64 bits, and each new place is proved to add at most 1,024
  to them. That the edit fits in its time and memory is only tested (see "Limits").

**Of a cook's patch** (src/edits.stet). A last step may move a line back after a key that has
returned, and is proved to change nothing but the order:
- A line that it doesn't name stays as it was. But one that was copied or held back may become just
  what the original has, which may be no line.
- A line that it sends has those words, and a line that it removes is gone.
- Reverting one of the cook's changes, or an ingredient that's held back, gives what the original has.
- An ingredient that it leaves out is remembered by the name that the version showed, or else the one
  that it already remembered, or else the original's.
- No ingredient gains a name that's still left out, unless it's familiar, or the patch sends or reverts
  that ingredient. That a line stops being held back when it should is only tested.
- A line that it changes becomes the cook's own, unless it's now just the original's. That a line
  which is sent unchanged stays inherited, unless it has to count as moved, is only tested.
- Each line is credited to the cook, or to whoever was credited with the same words on that line.
  That going back to the original's words gives its author the credit again is only tested.
- A valid patch is accepted, or else gets `crowded_spot`, and when it gets that is only tested. To be
  valid, a patch has to:
  - name each line once, and leave each step its ingredients
  - name only lines that are there in `remove`, `revert` and `after`
  - revert only while the original is followed
  - keep within 200, counting the cook's own lines and omissions so far, and each other line that it
    sends or removes.

**Of news** (src/news.stet):
- The news of an edit is just the lines whose words it changed, with their words before and after.
- The ingredients that are picked out as having arrived are just those that were held back, are now
  inherited in other words, and weren't asked for. Neither a hide nor the author's removing one forgets
  that it was held back. Storing all that, and which lines a patch asks for, is only tested.
- A version has no news while its original is hidden, or once it's deleted. Otherwise it has an item for
  each line that's stored as unread, with the original's words today. Which lines are stored as unread
  is only tested, as are the counts and `has_news`.
- Marking picks out just the items whose marks were sent, and returns the rest. A mark is 128 bits of
  a SHA-256, and that different items have different ones is only tested.
- An outcome is `own` or `omitted` just when the cook wrote the line or left it out, and `held_back` if
  it's held back. It's `copied` only if the version has a line that the original lacks, and `followed`
  only if both have the same line or none. `my_steps` and the items' order are only tested.

**Of saving** (src/storage.stet and src/storage/):
- A save asks the database to change just the lines that differ between the old recipe and the new one.
  A row reads back as the line that it was made from, if that line is well formed: its references are
  those in its text, and a step has no amount.
- When an original is edited, hidden, shown again or deleted, that's passed on to every version that
  the database lists for it. But an edit of a hidden one is passed on to none. That each version is
  first loaded as it was before the change is only tested.
- Passing that on may move a line that a borrower wrote, but never loses one, or adds one as theirs.
  What they left out is only forgotten when the original is deleted.
- Each edit of an original is sent to be recorded as news, unless it's been hidden since before the
  service kept news. A patch to a version never is, apart from the ingredients that it lets in.
- The compiler refuses a write to the database from any function that src/main.stet doesn't list.

### Checked as it runs

Every call checks that each step has its ingredients, and that check is proved exact. A cook's own edit
that fails it is refused, and a stored recipe that fails it is never shown.

The saved rows are also checked before the server commits (src/storage/safeguards.stet). A write that
fails one of these checks is rolled back. They don't cover another program's writes.
- After a hide or a delete, each version has the same lines, with the same places, amounts and
  credits, and texts of the same length.
- No step of a new or edited recipe lacks an ingredient. An original's versions are checked too, when
  it's shown again, or an edit removes or renames an ingredient or gives a step new references.

### Only tested

A scene is a test that runs the real server beside a database. They're in src/scenes/.

| What | How |
|-|-|
| Reading a patch, finding a step's references, the SQL that loads, saves and migrates, and the reply | Scenes, injected faults, and a model that keeps complete copies (src/scenes/model.tests) |
| The order of lines | Scenes (src/scenes/order.tests), generated edits that are checked against the rules above (src/order/generated_edits.tests), a search for the fewest lines to move (src/edits.tests), and the same model |
| That every difference and every arrival stays news until it's marked, that marking changes no line and nobody else's news, and that words from only while an original was hidden never appear | Scenes and injected faults (src/scenes/news.tests), and the same model, which keeps a complete copy of what each cook has read |
| `original_title`, what a search finds, that its pages have each match once, and that it changes no recipe or news | Scenes, a race with renames, and generated titles against a plain search (src/scenes/search.tests), and the same model |
| The locks | Each two kinds of write are made to overlap, and have to end as if they hadn't (src/scenes/races.tests). Two real servers race in test/races.py |
| That versions, their news and hidden originals are private | Outsiders call every route with and without the secret, and have to get the same replies (src/scenes/privacy.tests). That leaves out timing, and what NOTES.md says that they can tell |
| Who may change what, including the admin's and the moderators' routes | Scenes, and a test that finds each route by itself |
| The limits | Scenes reach 1,000 versions and 10,000 recipes, test/largest.py sends the largest recipe, test/most_omissions.py a version that holds back every ingredient, and test/most_copies.py one with over 11,000 lines. Only the scripts in slow/ try the first two with 1,000 versions, and the last with 20. test/most_news.py piles up 3,000 items of news, and test/sudden_news.py gives 399 to each of 1,000 versions at once. test/most_recipes.py searches 30,000 recipes |
| That the example above prints what it shows | test/readme_example.py runs it |
| That a write to an original is as quick whatever Postgres believes of the tables | test/only_recipe.py and test/stale_statistics.py count the rows that it reads |
