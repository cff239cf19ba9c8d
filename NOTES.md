# Notes

## Open questions
SPEC.md is silent on these. Each has the answer that the service gives today.
- **Who sees a personal version?** Only its cook. So a version can't be borrowed in turn, and text
  that a moderator has hidden can't be published again through one.
- **May others tell that a private recipe exists?** Only by counting. Ids come from one counter, so a
  gap shows that some recipe is there, and `too_many_versions` shows that an original has 1,000.
  Neither says whose they are or what's in them.
- **What does hiding do to versions?** They keep their text, as their own copy, and nothing flows
  from the original while it's hidden. If it's shown again, they follow it again.
- **What if the author's new or reworded step needs an ingredient that the borrower left out?** The
  omission wins, since it may be for an allergy. The step is held back, and the borrower is told.
- **How does a step refer to an ingredient?** By its key in braces, as in `Fold in {nuts}`. The
  service doesn't read the prose around that, so a step that just says "the walnuts" refers to
  nothing.
- **Should an omission go by an ingredient's name?** It goes by its key. If I leave out `nuts`, and
  the author puts the same walnuts under the key `walnuts`, they're back in my version, unannounced.
- **May an author's edit change how my own step reads?** Yes, by renaming an ingredient that I
  inherit. The alternative is to keep the name that it had when I wrote the step.
- **Who is credited for words that were on a line earlier?** Whoever sends them, since no history is
  kept. So I get the credit if I put back the author's old wording, if I send their words under
  another key, or if I change a line and change it back while the original is hidden or deleted.
- **May the admin get into a cook's account?** Yes, by replacing its token. That's an exception to
  rule 6, and the cook only sees that their token has stopped working.
- **Should a cook's requests be rationed?** They aren't, so the admin has to trust whoever gets an
  account. Each reply under an `idempotency-key` is stored for a day: 200 empty patches to a large
  recipe took 13 seconds and 167 MB. And a write that waits for an original holds one of the 16
  database connections, so while 20 borrowers waited for a hide, a stranger's read waited 5 s too.
- **Should a version's copies be limited?** They aren't, since that would lose text or refuse an
  author's edit. But at about 0.2 s for each of the largest versions, some 600 of those would take an
  edit, a hide or a delete of their original past its limit of 2 minutes.

## Rules that must always hold
1. An author's edit never overwrites a line that I changed, or brings back one that I left out.
2. When the original is deleted or hidden, the text of my version stays exactly as it was.
3. No step ever refers to an ingredient that's missing from its own recipe.
4. The author's edits reach every line that I haven't changed, unless that would break rule 1 or 3.
5. Every line is credited to the cook who wrote its words.
6. Nobody else changes my recipes or sees my versions, and other cooks can't read or borrow a
   hidden original.

## Other rules
- Only the admin adds accounts. No two have the same name, whatever its case.
- A cook has at most one version of each original, and may borrow their own.
- Someone else's recipe gets 403 for a write if the caller may read it, and otherwise 404.
- Moving a line makes it the borrower's, so the author's edits stop reaching it, but its credit stays.
  A line that the borrower changed or added also stays in its place when the author moves lines.
- Sending a line as it already is changes nothing. Changing it to just what the original has, between
  the lines where the original would put it, makes it inherited again, unless that's hidden.
- If the author adds a line under a key that the borrower has used, the borrower's line stands.
- A key that a borrower removes stays out until they revert it, even if the line was their own, or the
  author removes it and adds it again. Once the original is deleted, omissions are forgotten.
- A borrower's step keeps its `text`, but `reads` with the current names of its ingredients, including
  inherited ones that the author renames.
- While a version follows its original, a copy lasts only as long as it's needed. It gives way when
  the author mends the step or adds the ingredient again, and goes when no step needs it. But if the
  borrower sends a copy in the very patch that would make it give way, it stays, as their own line.
- Nothing can be reverted while the original is hidden, or after it's deleted.
- A patch can't remove an ingredient that a copied step needs, even if the same patch would make that
  copy give way. That takes two patches.
- An author may still edit or delete a hidden original.
- A step can't have a brace that isn't part of a reference.
- No text may be blank, or have an ASCII control character such as a tab or a CR. A step may have LFs.
- After hundreds of lines have been put into the same gap, another there is refused as `crowded_spot`.
