// The table `withheld`, which stores `Layers.were_held_back`. It has a row for each ingredient that
// a version held back until its original was hidden, or the author removed it.
part of storage

data WithheldRow { recipe_id: Int, slug: Text }
WithheldRow is Row { slug as "name" }

fn withheld_rows(edit tx: Tx, ids: [Int], offered: Edition) -> List<WithheldRow> {
  slugs =
    offered.lines.value.keys().filter(key => key.part == :ingredient).map(key => copy key.slug)
  tx.all<WithheldRow>(
    "select * from {access.all_withheld()} where recipe_id = any({ids}) and (name = any({slugs})) is true"
  )
}

// Those of a recipe's keys that aren't among the others.
fn withheld_only_in(id: Int, keys: [Key], others: [Key]) -> List<WithheldRow> {
  keys.filter(key => not others.has(key)).map(key => WithheldRow { recipe_id: id, slug: key.slug })
}

fn add_withheld(edit tx: Tx, rows: [WithheldRow]) {
  if rows.is_empty() { return }
  (ids, slugs) = (rows.map(each => each.recipe_id), rows.map(each => copy each.slug))
  tx.execute("""
    insert into {access.all_withheld()} (recipe_id, name)
    select * from unnest({ids}::bigint[], {slugs}::text[])
    """)
}

fn remove_withheld(edit tx: Tx, rows: [WithheldRow]) {
  if rows.is_empty() { return }
  (ids, slugs) = (rows.map(each => each.recipe_id), rows.map(each => copy each.slug))
  tx.execute("""
    delete from {access.all_withheld()} where recipe_id = any({Set.of(ids).keys()})
      and ((recipe_id, name) in (select * from unnest({ids}::bigint[], {slugs}::text[]))) is true
    """)
}

// Nothing can arrive from an original that's deleted.
fn clear_withheld(edit tx: Tx, original: Locked) {
  tx.execute("""
    delete from {access.all_withheld()} where recipe_id = any(array(
      select id from {access.all_recipes()} where original_id = {original.header.id}))
    """)
}
