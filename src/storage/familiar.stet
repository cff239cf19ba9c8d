// The table `familiar`, which stores `Layers.familiar`. It has a row for each name that a version
// leaves out, and each key that has shown it since and then lost it.
part of storage

data FamiliarRow { recipe_id: Int, slug: Text, folded_name: Text }

FamiliarRow is Row {
  slug as "name"
  folded_name as "name_key"
}

fn FamiliarRow.of(recipe_id: Int, naming: Naming) -> FamiliarRow {
  FamiliarRow { recipe_id, slug: naming.key.slug, folded_name: naming.folded_name }
}

fn FamiliarRow.naming(self) -> Naming {
  Naming { key: lines.ingredient_key(@slug), folded_name: @folded_name }
}

// A borrower can pile up any number, so this loads only those that the original is offering.
fn familiar_rows(edit tx: Tx, ids: [Int], offered: Edition) -> List<FamiliarRow> {
  namings = offered.lines.value.filter_map((key, line) => if key.part == :ingredient {
    Naming.of(key, line)
  } else {
    none
  })

  (slugs, folded_names) =
    (namings.map(each => copy each.key.slug), namings.map(each => copy each.folded_name))
  tx.all<FamiliarRow>("""
    select * from {access.all_familiar()} where recipe_id = any({ids})
      and ((name, name_key) in (select * from unnest({slugs}::text[], {folded_names}::text[]))) is true
    """)
}

fn add_familiar(edit tx: Tx, rows: [FamiliarRow]) {
  if rows.is_empty() { return }
  ids = rows.map(each => each.recipe_id)
  (slugs, folded_names) =
    (rows.map(each => copy each.slug), rows.map(each => copy each.folded_name))
  tx.execute("""
    insert into {access.all_familiar()} (recipe_id, name, name_key)
    select * from unnest({ids}::bigint[], {slugs}::text[], {folded_names}::text[])
    on conflict (recipe_id, name, name_key) do nothing
    """)
}

fn remove_familiar(edit tx: Tx, stale: [(Int, Text)]) {
  if stale.is_empty() { return }
  (ids, folded_names) = (stale.map(((id, _)) => id), stale.map(((_, folded)) => copy folded))
  tx.execute("""
    delete from {access.all_familiar()} where recipe_id = any({ids})
      and ((recipe_id, name_key) in (
        select * from unnest({ids}::bigint[], {folded_names}::text[]))) is true
    """)
}
