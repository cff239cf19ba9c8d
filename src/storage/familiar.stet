// Stores the names that are familiar. The table `familiar` has a row for each name that a version
// leaves out, and each key that has shown it since and then lost it.
part of storage

data FamiliarRow is Row { recipe_id: Int, name: Text, name_key: Text }

fn FamiliarRow.of(recipe_id: Int, naming: Naming) -> FamiliarRow {
  FamiliarRow { recipe_id, name: naming.key.name, name_key: naming.name }
}

fn FamiliarRow.naming(self) -> Naming {
  Naming { key: lines.ingredient_key(@name), name: @name_key }
}

// A borrower can pile up any number, so this loads only those that the original is offering.
fn familiar_rows(edit tx: Tx, ids: [Int], offered: Source) -> List<FamiliarRow> {
  namings = offered.lines.value.filter_map((key, line) => if key.part == :ingredient {
    Naming.of(key, line)
  } else {
    none
  })

  (names, name_keys) =
    (namings.map(each => copy each.key.name), namings.map(each => copy each.name))
  tx.all<FamiliarRow>("""
    select * from {access.all_familiar()} where recipe_id = any({ids})
      and ((name, name_key) in (select * from unnest({names}::text[], {name_keys}::text[]))) is true
    """)
}

fn remember_names(edit tx: Tx, rows: [FamiliarRow]) {
  if rows.is_empty() { return }
  ids = rows.map(each => each.recipe_id)
  (names, name_keys) = (rows.map(each => copy each.name), rows.map(each => copy each.name_key))
  tx.execute("""
    insert into {access.all_familiar()} (recipe_id, name, name_key)
    select * from unnest({ids}::bigint[], {names}::text[], {name_keys}::text[])
    on conflict (recipe_id, name, name_key) do nothing
    """)
}

fn forget_names(edit tx: Tx, forgotten: [(Int, Text)]) {
  if forgotten.is_empty() { return }
  (ids, name_keys) = (forgotten.map(((id, _)) => id), forgotten.map(((_, name)) => copy name))
  tx.execute("""
    delete from {access.all_familiar()} where recipe_id = any({ids})
      and ((recipe_id, name_key) in (
        select * from unnest({ids}::bigint[], {name_keys}::text[]))) is true
    """)
}
