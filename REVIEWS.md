# Reviews

## 2027-01-07, of 265e5e8

**Tried,** over HTTP on Postgres: odd JSON, text, ids and queries, strangers, and repeats under an
`idempotency-key`. 52,000 random patches, marks, hides and deletes, checked against the rules on own
lines, omissions, ingredients, news and search. 300 rounds of twelve calls racing on one recipe.
Rewriting, hiding and deleting a 200-line original with 1,000 versions, and killing the server during
that delete. None lost a line, showed private words or got a 500.

### Bugs

**1. Sending the steps in their new order scrambles a borrower's version, with no warning.** Ann's
steps are `ice`, `mix`, `bake`, `cool`. Bo borrows them, and rewords `bake` as "Bake longer". Ann puts
the icing last, by sending the whole order:

```json
{"steps": [{"key": "mix", "text": "Mix", "after": null}, {"key": "bake", "text": "Bake", "after": "mix"},
  {"key": "cool", "text": "Cool", "after": "bake"}, {"key": "ice", "text": "Ice", "after": "cool"}]}
```

- Right: Bo has Mix, Bake longer, Cool, Ice. He does if she makes the same move by sending only `ice`.
  NOTES.md says that his line stays in its place, which was between Mix and Cool.
- Seen: Bo has **Mix, Cool, Ice, Bake longer**, and no news. Neither cook ever put baking after cooling.

**2. The same patch from a borrower cuts off the lines that he didn't move.** Bo borrows those four
steps unchanged, and sends the patch above. Ann then rewords `bake` as "Bake at 180".

- Right: Bo has "Bake at 180", as he does if he sends only `ice`. He sent `bake` with the words that it
  had, after the step that it already followed. Rule 4 says that her edit reaches such a line, and
  NOTES.md that sending a line as it already is changes nothing.
- Seen: `mix`, `bake` and `cool` become `own`, and `ice`, which he moved, stays `inherited`. He keeps
  "Bake", though his news does tell him of her edit.

**3. Hiding or deleting a popular original takes a minute if it's the only one.** This is a narrow
case. In a new database, Ann adds one recipe of 200 lines, and 1,000 cooks borrow it with `{}`. Wait 75
seconds, and then hide or delete it.

- Right: about 5 seconds, which the delete takes if she has first added five small recipes. README.md
  gives 15 to 30 for versions that are far larger.
- Seen: the delete took 54 seconds. In another run, with one-sentence steps, a hide took 63, and showing
  it again 47.

### For the owner to decide

README.md or NOTES.md allows each of these. Each was seen, and could hurt a cook.

- **Walnuts can arrive untold.** Bo leaves out "walnuts". Ann adds "chopped walnuts", and a step "Top
  with walnuts." Both reach him, as do plain "walnuts" under a new key if he had put pecans in their
  place. Only news warns him, and if she deletes the original before he looks, the lines stay and the
  news is gone for good. It's gone during a hide too. Should unread news outlast the original?
- **A move is never news, but can leave a version out of order.** Bo has reworded `bake` in Mix, Bake,
  Cool. Ann moves `cool` after `mix` by mistake, and mends that by moving `bake` after `mix`. Hers is as
  it was, but his stays Mix, Cool, Bake. Should a reworded line move with the author's?
- **Two cooks can pick one key for different things.** Bo adds chocolate as `i3`. Ann then adds butter
  as `i3`, and "Grease the tin with {i3}." His version has no butter, and reads "Grease the tin with
  chocolate.", credited to her. That's likely if a client numbers its keys. It's in his news.
- **Hiding doesn't take words back.** Ann edits abuse into her recipe, and a moderator hides it. Her
  borrowers keep the abuse, and no moderator can see or change their versions.
- **One cook can stall everyone.** During a 13-second hide, one borrower sent 20 writes to his version.
  A stranger's read of another recipe then took 11 seconds. Versions with many copies make that
  longer: with 700 of over 11,000 lines, each write to the original took 43 to 57 seconds.
- **One cook can fill the disk.** 200 empty patches to a large recipe, each under its own
  `idempotency-key`, got 192 MB of replies, and README.md says that those are stored for a day.

## 2027-01-07, a second review, of 63e88e4

The code is as it was for the review above, so what that found still stands.

**Tried,** over HTTP on Postgres, where that review hadn't looked:

- Undoing an edit, and 35,000 random actions, checking that what should change nothing doesn't: a
  refused or empty patch, resending a recipe, a hide and a show, and moving one line there and back.
- Upgrading filled databases from the builds before omitted names and before news.
- Two servers, with readers, and with 70 of their transactions cut off and retried under a key. No
  write was lost or done twice, and no read showed half of an edit.
- Names in other scripts, names that are slow to compare, and each route on recipes among 210,000.
  All took under half a second once Postgres had analyzed the tables. Straight after that bulk load
  by SQL, one edit took 83 seconds. Growing a small database by requests gave 5 at worst.

### Bug

**1. Removing steps and putting them back scrambles a borrower's version, with no warning.** Unlike
bug 1 above, nobody moves a line. Ann's steps are `mix`, `bake`, `cool`. Bo borrows them, and rewords
`bake` as "Bake longer". Ann removes two by mistake, and puts them back with a second patch:

```json
{"remove": {"steps": ["mix", "bake"]}}
{"steps": [{"key": "mix", "text": "Mix", "after": null}, {"key": "bake", "text": "Bake", "after": "mix"}]}
```

- Right: Bo has Mix, Bake longer, Cool. Her recipe is exactly as it was, and neither cook ever put
  baking before mixing.
- Seen: Bo has **Bake longer, Mix, Cool**, and no news. It stays so once she deletes the original.
- A step that he added goes astray too. Ann has Heat, Mix, Bake, Cool, and Bo puts "Add nuts" after
  Mix. She removes the first three and puts them back. He has **Add nuts, Heat, Mix, Bake, Cool**.
- So does saving by removing every step and adding them again. If Ann does that to Mix, Bake, Cool,
  with a new first step, Bo has **Heat, Bake longer, Mix, Cool**, and news only of Heat.

### For the owner to decide

Each was seen, and could hurt a cook. The first two follow the rules, but news doesn't warn of them.

- **A substitute lets in walnuts that were held back.** Bo leaves out `nuts` ("walnuts"). Ann adds
  "walnuts" as `top`, with a step. His news says that both are `held_back`, and he marks it read. He
  then puts sunflower seeds under `nuts`. He now has the walnuts and "Top with walnuts", with no news,
  though README.md says that news "tells you what has arrived". Only the recipe itself shows it. Should
  a line that stops being held back be news again?
- **An author's undone slip can stay in a version.** Ann has "sugar" in the batter and for dusting, and
  Bo leaves out the dusting. She renames the batter's to "salt" by mistake, and then back. He keeps
  **150 g of salt**, credited to her. If she instead removes it and the mixing step, and puts both back,
  he loses both. They're listed as held back, but he has no news, so `has_news` doesn't find the
  version. Should a line be let back in under the key and name that it had before?
- **A version can lose its baking step for good.** Bo leaves out the nuts. Ann replaces `bake` with a
  new step, "Top with {nuts}, and bake an hour". He has neither. If she then deletes the original,
  nothing in his version says that a step is missing.
- **A held-back step doesn't move with the author's.** Ann adds nuts to the icing step, and Bo keeps the
  old one. She later moves it from first to last. He still ices before he mixes, and that isn't news.
- **A new step doesn't always go last,** as README.md says that it does. Bo leaves out `s1`, and later
  adds "Serve" as `s1`, with no `after`. It goes where Ann's `s1` is, which is first.
- **Some names that a cook would call the same don't match.** Leaving out "fındık" (Turkish for
  hazelnut) doesn't keep out "FINDIK", nor "İncir" "incir", though they differ only in case. Nor does
  "cow's milk" keep out "cow’s milk", or "pine nuts" the same with a no-break space.
- **A server from before news goes on serving after the upgrade.** An edit through it reached Bo and
  made no news. README.md doesn't say to stop the old ones first.
- **Too much news can't be read.** With 60,000 of the longest items (added by SQL), reading it gets 507
  and marking gets 500. 45,000 works. A borrower would need some 300 full rewrites to get there.
