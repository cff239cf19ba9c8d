// Checks of the saved rows, which a write makes before it commits. A proof can't see what a
// statement does, so these read the rows again, in SQL, and share no code with the rules. One that
// fails has found a bug, and the write is rolled back.
//
// They aren't db_rules, which can't tie a version's lines to its original's by one key. All of the
// service's writers would take turns, and hiding the largest recipe would take three times as long.
part of storage

// ## Losing an original changes no version

data Outline is Row { id: Int, digest: Text? }

// A digest of the lines that each of these recipes shows. It has the size of a line's text and not
// the text, which would take several times as long to read.
fn outlines(edit tx: Tx, recipes: sql.Rows<Recipes>) -> List<Outline> {
  all = access.all_lines()
  tx.all<Outline>("""
    select saved.id, (
      select sum(hash_record_extended((part, name, amount, place, credit_id, size), 0))::text
      from (
        select part, name, amount, place, credit_id, octet_length(text) as size from {all} own
        where own.recipe_id = saved.id and own.text is not null
        union all
        select part, name, amount, place, credit_id, octet_length(text) from {all} theirs
        where theirs.recipe_id = original.id and (part, name) not in (
          select own.part, own.name from {all} own where own.recipe_id = saved.id)) shown) as digest
    from {recipes} saved
    left join {access.all_recipes()} original
      on original.id = saved.original_id and not original.is_hidden
    order by saved.id
    """)
}

fn outlines_of_versions(edit tx: Tx, original_id: Int) -> List<Outline> {
  outlines(edit tx, access.all_recipes().where("original_id = {original_id}").read_only())
}

fn check_unchanged(edit tx: Tx, before: [Outline]) {
  if before.is_empty() { return }
  ids = before.map(outline => outline.id)
  if outlines(edit tx, access.all_recipes().where("id = any({ids})").read_only()) != before {
    fail error.other("a version wouldn't read as it did")
  }
}

// ## No step lacks an ingredient

// Whether this edit of an original could leave a version's step without an ingredient. Most only
// change words, and are spared the reading of every version's steps. But an ingredient's name
// decides whether it's held back.
fn endangers_versions(before: Recipe, after: Recipe) -> Bool {
  before.layers.keys().any(
    key => key.part == :ingredient and after.line(key)?.words.text != before.line(key)?.words.text
  )
    or after.layers.keys().any(key => {
      needs = after.line(key)?.words.needs else []
      not needs.is_empty() and before.line(key)?.words.needs != some(needs)
    })
}

// An inherited step has its ingredients in the original, so it's only read if one is left out.
fn check_whole(edit tx: Tx, id: Int, with_versions: Bool = false) {
  (recipes, all) = (access.all_recipes(), access.all_lines())
  broken = tx.one<Int>("""
    select saved.id from {recipes} saved
    left join {recipes} original on original.id = saved.original_id and not original.is_hidden
    where (saved.id = {id} or saved.original_id = {if with_versions { some(id) } else { none }})
      and exists (
        select split_part(unnest((string_to_array(text, '\{'))[2:]), '}', 1) from (
          select text from {all} own where own.recipe_id = saved.id and own.part = 'step'
          union all
          select text from {all} theirs
          where theirs.recipe_id = original.id and theirs.part = 'step'
            and exists (
              select from {all} own
              where own.recipe_id = saved.id and own.part = 'ingredient' and own.text is null)
            and name not in (
              select own.name from {all} own
              where own.recipe_id = saved.id and own.part = 'step')) step
        except (
          select name from {all} own
          where own.recipe_id = saved.id and own.part = 'ingredient' and own.text is not null
          union all
          select name from {all} theirs
          where theirs.recipe_id = original.id and theirs.part = 'ingredient' and name not in (
            select own.name from {all} own
            where own.recipe_id = saved.id and own.part = 'ingredient')))
    limit 1
    """)
  if broken is not none {
    fail error.other("a step would be saved without its ingredient")
  }
}
