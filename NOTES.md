# Notes

## Open questions
SPEC.md is silent on these. Each has the answer that the service gives today.
- **Who sees a personal version?** Only its cook. So a version can't be borrowed in turn, and text
  that a moderator has hidden can't be published again through one.
- **What does hiding do to versions?** They keep their text, as their own copy, and nothing flows
  from the original while it's hidden. If it's shown again, they follow it again.
- **What if the author's new or reworded step needs an ingredient that the borrower left out?** The
  omission wins, since it may be for an allergy. The step is held back, and the borrower is told.
- **How does a step refer to an ingredient?** By its key in braces, as in `Fold in {nuts}`. The
  service doesn't read the prose around that, so a step that just says "the walnuts" refers to
  nothing.

## Rules that must always hold
1. An author's edit never overwrites a line that I changed, or brings back one that I left out.
2. When the original is deleted or hidden, the text of my version stays exactly as it was.
3. No step ever refers to an ingredient that's missing from its own recipe.
4. The author's edits reach every line that I haven't changed, unless that would break rule 1 or 3.
5. Every line is credited to the cook who wrote its words.
6. Nobody else changes my recipes or sees my versions, and other cooks can't read or borrow a
   hidden original.
