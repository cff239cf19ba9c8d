# Notes

## Rules that must always hold
1. An author's edit never overwrites a line that I changed, or brings back one that I left out. An
   ingredient stays out under its key and under its name: no line of my version gains that name
   unless I ask for it, or my version has shown it under that key since I left the name out.
2. When the original is deleted or hidden, the text and order of my version stay exactly as they were.
3. No step ever refers to an ingredient that's missing from its own recipe.
4. While I follow an original, the author's edits reach every line that I haven't changed, unless that
   would break rule 1 or 3. Those of her lines that I didn't add or move are in her order, however she
   arrived at it.
5. Every line is credited to the cook who wrote its words.
6. Nobody else changes my recipes, sees my versions or their news, or can tell what I've read. Other
   cooks can't read or borrow a hidden original, and its title reaches only its author and the
   moderators, even in a list or by a search. News never shows a hidden original, or words that it had
   only while it was hidden. The admin is trusted, and may replace my token, which lets them act as me.
7. While I follow an original, my news has every difference in its words since I last caught up, and
   every ingredient that was held back and has changed my version unasked. Each stays there until I
   send the mark that showed just that difference.
8. Searching, reading news and marking it never change a recipe, or anyone else's news. Only marking
   clears my own.
9. Paging through a search gives each match exactly once, even a version that matches by both titles.

## Other rules

### Accounts and recipes
- No two accounts have the same name, whatever its case.
- A cook has at most one version of each original, and may borrow their own. A version can't be
  borrowed in turn.
- Someone else's recipe gets 403 for a write if the caller may read it, and otherwise 404.
- Others can tell that a private recipe exists, but only by counting: from a gap in the ids, or from
  `too_many_versions`. Neither says whose it is or what's in it.
- An author may still edit or delete a hidden original.
- Each page of a search goes by the titles as they are then. A recipe that's renamed between two pages
  never comes twice, but is missed if it only starts to match once its place has been passed.

### Words and credit
- A step refers to an ingredient only by its key in braces, and can't have any other brace. Prose such
  as "the walnuts" isn't read.
- No text may be blank, or have an ASCII control character such as a tab or a CR. A step may have LFs.
- Whoever sends words gets the credit, unless that line has them now, in their recipe or in the
  original that it follows. No history is kept, so putting back the author's old wording takes it.
- Sending a line as it already is changes nothing, except for some copies (below). Changing it to just
  what the original has, between the lines where the original would put it, makes it inherited again,
  unless that's hidden.
- If the author adds a line under a key that the borrower has used, the borrower's line stands.

### Order
- A borrower's patch moves only the lines that it sends, so a line of theirs may then follow another.
  One that's sent without `after` can count as moved, if fewer lines then do.
- Moving a line makes it the borrower's, so the author's edits stop reaching it, but its credit stays.
  A line that's moved and then moved back still counts as moved, unless it's inherited again.
- If a borrower leaves out the line that one of their own followed, theirs follows the line before,
  through the author's edits. When their patch brings that key back, or any other that was missing, the
  line that followed it goes back too. It doesn't if the patch adds that key as a new line, gives
  either line an `after` or names either in one, or while the original is hidden.
- After hundreds of lines have been put into the same gap, another there is refused as `crowded_spot`.

### Leaving out, holding back and copies
- A key that a borrower removes stays out until they revert it, even if the line was their own, or the
  author removes it and adds it again. Once the original is deleted, omissions are forgotten.
- An omitted ingredient's name is the one that the version showed for it, or the original's if it
  showed none. It lasts as long as the omission, whatever the author does to that key, and even if the
  borrower removes the key again.
- A name has been left out for as long as one omission or another has had it without a break. Once
  none has, what the version showed meanwhile is forgotten. That count includes the borrower's own lines.
- An ingredient is held back until the author removes it or gives it a name that rule 1 lets in, no
  omission with that name is left, or the borrower reverts, sends or removes its key.
- Reverting an ingredient asks for the author's line, even if that has a name that's left out. That
  goes for the borrower's own lines and omissions too, which are never listed as held back. Nothing can
  be reverted while the original is hidden, or after it's deleted.
- While a version follows its original, a copy lasts only as long as it's needed. It gives way when
  the author's line can flow again, and a copy of a removed ingredient goes when no step needs it. But
  a copy becomes the borrower's own line, with the same credit, if they send it in the very patch that
  would make it give way, or while it stands in for an ingredient that's held back.
- A patch's steps may use an ingredient that the same patch frees by ending an omission. But it takes a
  second patch to name that one in `after`, or to remove an ingredient that's needed by a copied step
  which the first makes give way.

### News
- A cook who borrows their own original gets news of their own edits. Like anyone else, they have none
  while it's hidden, and nor does a moderator.
- An ingredient still counts as one that was held back if the author removes it and puts it back.
- If it's the author's own edit that lets in an ingredient which was held back, and that edit is news,
  the item's `was` is the original's earlier words, as for any edit.
- An ingredient that has arrived has two pasts: what the version showed, and what the borrower last read
  of the original. If they differ and the author goes back to one, the item stays, with the other as its
  `was`. So if Bo lets in walnuts that he has read of, and Ann then removes them, his version is as it
  was, but he has an item from walnuts to nothing.
- `has_news=false` filters nothing. An original has no `news` in a list.
- Marking news read ignores an `idempotency-key`, so a retry gets the news as it is by then.
- A mark may be used again: if the very same change comes back, it's listed as news, and the old mark
  clears it.
