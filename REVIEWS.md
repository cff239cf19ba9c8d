# Reviews

## 2027-01-07, of 265e5e8

**Tried,** over HTTP on Postgres: odd JSON, text, ids and queries, strangers, and repeats under an
`idempotency-key`. 52,000 random patches, marks, hides and deletes, checked against the rules on own
lines, omissions, ingredients, news and search. 300 rounds of twelve calls racing on one recipe.
Rewriting, hiding and deleting a 200-line original with 1,000 versions, and killing the server during
that delete. None lost a line, showed private words or got a 500.

### Bugs

**1. Sending the steps in their new order scrambles a borrower's version, with no warning.** Ann's
steps are `ice`, `mix`, `bake`, `cool`. Bo borrows them, and rewords `bake` as "Bake longer". Ann puts
the icing last, by sending the whole order:

```json
{"steps": [{"key": "mix", "text": "Mix", "after": null}, {"key": "bake", "text": "Bake", "after": "mix"},
  {"key": "cool", "text": "Cool", "after": "bake"}, {"key": "ice", "text": "Ice", "after": "cool"}]}
```

- Right: Bo has Mix, Bake longer, Cool, Ice. He does if she makes the same move by sending only `ice`.
  NOTES.md says that his line stays in its place, which was between Mix and Cool.
- Seen: Bo has **Mix, Cool, Ice, Bake longer**, and no news. Neither cook ever put baking after cooling.

**2. The same patch from a borrower cuts off the lines that he didn't move.** Bo borrows those four
steps unchanged, and sends the patch above. Ann then rewords `bake` as "Bake at 180".

- Right: Bo has "Bake at 180", as he does if he sends only `ice`. He sent `bake` with the words that it
  had, after the step that it already followed. Rule 4 says that her edit reaches such a line, and
  NOTES.md that sending a line as it already is changes nothing.
- Seen: `mix`, `bake` and `cool` become `own`, and `ice`, which he moved, stays `inherited`. He keeps
  "Bake", though his news does tell him of her edit.

**3. Hiding or deleting a popular original takes a minute if it's the only one.** This is a narrow
case. In a new database, Ann adds one recipe of 200 lines, and 1,000 cooks borrow it with `{}`. Wait 75
seconds, and then hide or delete it.

- Right: about 5 seconds, which the delete takes if she has first added five small recipes. README.md
  gives 15 to 30 for versions that are far larger.
- Seen: the delete took 54 seconds. In another run, with one-sentence steps, a hide took 63, and showing
  it again 47.

### For the owner to decide

README.md or NOTES.md allows each of these. Each was seen, and could hurt a cook.

- **Walnuts can arrive untold.** Bo leaves out "walnuts". Ann adds "chopped walnuts", and a step "Top
  with walnuts." Both reach him, as do plain "walnuts" under a new key if he had put pecans in their
  place. Only news warns him, and if she deletes the original before he looks, the lines stay and the
  news is gone for good. It's gone during a hide too. Should unread news outlast the original?
- **A move is never news, but can leave a version out of order.** Bo has reworded `bake` in Mix, Bake,
  Cool. Ann moves `cool` after `mix` by mistake, and mends that by moving `bake` after `mix`. Hers is as
  it was, but his stays Mix, Cool, Bake. Should a reworded line move with the author's?
- **Two cooks can pick one key for different things.** Bo adds chocolate as `i3`. Ann then adds butter
  as `i3`, and "Grease the tin with {i3}." His version has no butter, and reads "Grease the tin with
  chocolate.", credited to her. That's likely if a client numbers its keys. It's in his news.
- **Hiding doesn't take words back.** Ann edits abuse into her recipe, and a moderator hides it. Her
  borrowers keep the abuse, and no moderator can see or change their versions.
- **One cook can stall everyone.** During a 13-second hide, one borrower sent 20 writes to his version.
  A stranger's read of another recipe then took 11 seconds. Versions with many copies make that
  longer: with 700 of over 11,000 lines, each write to the original took 43 to 57 seconds.
- **One cook can fill the disk.** 200 empty patches to a large recipe, each under its own
  `idempotency-key`, got 192 MB of replies, and README.md says that those are stored for a day.
