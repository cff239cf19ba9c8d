// Reads a recipe from its rows, and those of its original.
part of storage

pub fn load(edit tx: Tx, header: Header) -> Recipe {
  load_over(edit tx, header.id, original_of(edit tx, header))
}

fn original_of(edit tx: Tx, version: Header) -> Original {
  id = version.original_id else return :absent
  if row.required(tx.find<Header>(access.all_recipes(), id)).is_hidden { return :hidden }
  :followed(load_over(edit tx, id, :absent).as_edition())
}

fn load_over(edit tx: Tx, id: Int, take original: Original) -> Recipe {
  stored = stored_for(edit tx, [id], original)
  assemble(original, stored[id])
}

// A recipe's own layers.
data Stored {
  changes: Changes = Map(),
  familiar: Set<Naming> = Set(),
  were_held_back: List<Key> = [],
}

// Loads these recipes' changes, and the familiar names that matter to the `offered` original.
fn stored_for(edit tx: Tx, ids: [Int], offered: Original) -> Map<Int, Stored> {
  claim every id: Int {
    if succeeds { result.has(id) == ids.has(id) }
  }

  var stored = Map.of(ids, id => (id, Stored {})), has_omissions = false
  for each in tx.all<LineRow>("select * from {access.all_lines()} where recipe_id = any({ids})") {
    stored[each.recipe_id].changes.put(each.key(), each.change())
    if each.omitted_name is not none { has_omissions = true }
  }

  if has_omissions and offered is :followed(edition) {
    for each in familiar_rows(edit tx, ids, edition) {
      stored[each.recipe_id].familiar.add(each.naming())
    }
  }

  stored
}

// Loads what it takes to pass an event on to these versions. Only lines that are newly shown can
// have a familiar name, or let in an ingredient that was held back.
fn stored_before(edit tx: Tx, ids: [Int], event: Event) -> Map<Int, Stored> {
  claim every id: Int {
    if succeeds { result.has(id) == ids.has(id) }
  }

  :shown(edition) = event else return stored_for(edit tx, ids, :absent)
  var stored = stored_for(edit tx, ids, :followed(edition))
  for each in withheld_rows(edit tx, ids, edition) {
    stored[each.recipe_id].were_held_back.push(lines.ingredient_key(each.slug))
  }

  stored
}

fn assemble(take original: Original, take stored: Stored) -> Recipe {
  Stored { changes, familiar, were_held_back } = take stored
  Recipe.of(Layers { original, changes, familiar, were_held_back }) catch _ {
    fail error.other("a stored recipe has a step whose ingredient is missing")
  }
}
