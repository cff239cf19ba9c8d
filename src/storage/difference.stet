// Works out which rows a change to some recipes deletes and inserts, and writes those.
part of storage

// The rows to delete and then insert, so that some recipes are stored as they now are. `stale` and
// `fresh` are those of the table `line`, and the other pairs are named for theirs.
type Difference {
  stale: List<(Int, Key)> = [],
  fresh: List<LineRow> = [],
  stale_familiar: List<(Int, Text)> = [],  // These folded names go, under any key.
  fresh_familiar: List<FamiliarRow> = [],
  stale_withheld: List<WithheldRow> = [],
  fresh_withheld: List<WithheldRow> = [],
  arrivals: List<(Int, Arrival)> = [],
}

// Once it's written, a recipe that was stored as `before` is stored as just `after`.
spec fn Difference.turns(self, id: Int, before: Changes, after: Changes) -> Bool {
  (every key: Key {
    @stale.has((id, key)) == (before.has(key) and before.get(key) != after.get(key))
  })
    and (every key, change in after {
      before.get(key) == some(change) or @fresh.has(LineRow.of(id, key, change))
    })
    and every added in @fresh {
      added.recipe_id != id
        or (after.get(added.key()) is some(change)
          and before.get(added.key()) != some(change)
          and added == LineRow.of(id, added.key(), change))
    }
}

spec fn Difference.touches(self, id: Int) -> Bool {
  (any removed in @stale { removed.0 == id }) or any added in @fresh { added.recipe_id == id }
}

// `asked` has the lines that the recipe's cook has just sent or reverted.
fn Difference.of(id: Int, before: Recipe, after: Recipe, asked: [Key] = []) -> Difference {
  claim result.turns(id, before.layers.changes, after.layers.changes)
  claim every other: Int { other == id or not result.touches(other) }

  // A borrower can't stop the author's edit here, where its rows are worked out, either.
  claim never panics

  var difference = Difference {
    stale_familiar: recipe.names_let_in(before.layers, after.layers).map(folded => (id, folded)),
    fresh_familiar: recipe.names_lost(before.layers, after.layers)
      .map(lost => FamiliarRow.of(id, lost)),
    stale_withheld: withheld_only_in(id, before.layers.were_held_back, after.layers.were_held_back),
    fresh_withheld: withheld_only_in(id, after.layers.were_held_back, before.layers.were_held_back),
    arrivals: news.arrivals(before.layers, after.layers, asked).map(arrival => (id, arrival)),
  }

  for key, change in before.layers.changes {
    if after.layers.changes.get(key) != some(change) { difference.stale.push((id, key)) }
  }

  for key, change in after.layers.changes {
    if before.layers.changes.get(key) != some(change) {
      difference.fresh.push(LineRow.of(id, key, change))
    }
  }

  difference
}

spec fn LineRow.is_move_of(self, id: Int, key: Key, line: Line) -> Bool {
  @recipe_id == id
    and @key() == key
    and @state is :written
    and @text == line.words.text
    and @amount == line.words.amount
    and @credit_id == line.credit
}

// What the event does to the rows of one version.
fn Difference.of_version(id: Int, stored: Stored, inherited: Original, event: Event) -> Difference {
  spec changes = stored.changes

  claim if succeeds {
    result.turns(id, changes, event.applied_to(assemble(inherited, stored)).layers.changes)
  }

  claim every other: Int {
    if succeeds { other == id or not result.touches(other) }
  }

  // A row that the borrower wrote is only deleted to be stored in another place.
  claim every key, change in changes {
    if succeeds and change is :written(line) and result.stale.has((id, key)) {
      any added in result.fresh { added.is_move_of(id, key, line) }
    }
  }

  // Nor is an omission deleted, unless the original is.
  claim every key, change in changes {
    if succeeds and change is :omitted(_) and event is not :lost(:deleted) {
      not result.stale.has((id, key))
    }
  }

  // Nothing else is put down as the borrower's own choice.
  claim if succeeds {
    every added in result.fresh {
      added.state is :kept | :held_back
        or (changes.get(added.key()) is some(:written(line))
          and added.is_move_of(id, added.key(), line))
    }
  }

  version = assemble(inherited, stored)
  changed = event.applied_to(version)
  difference = Difference.of(id, version, changed)
  proof rows_keep_choices(difference, id, changes, changed.layers.changes, event)
  difference
}

proof fn rows_keep_choices(
  rows: Difference,
  id: Int,
  before: Changes,
  after: Changes,
  event: Event,
) {
  require rows.turns(id, before, after)
  require every other: Int { other == id or not rows.touches(other) }
  require every key: Key { keeps_choice(before.get(key), after.get(key), event) }

  claim every key, change in before {
    if change is :written(line) and rows.stale.has((id, key)) {
      any added in rows.fresh { added.is_move_of(id, key, line) }
    }
  }

  claim every added in rows.fresh {
    added.state is :kept | :held_back
      or (before.get(added.key()) is some(:written(line))
        and added.is_move_of(id, added.key(), line))
  }

  prove every added in rows.fresh { rows.touches(added.recipe_id) }
}

spec fn Difference.agrees_with(self, other: Difference, id: Int) -> Bool {
  (every key: Key { @stale.has((id, key)) == other.stale.has((id, key)) })
    and (every added in other.fresh { @fresh.has(added) })
    and every added in @fresh { added.recipe_id != id or other.fresh.has(added) }
}

// The same for several versions, by their ids.
fn Difference.of_versions(
  stored: Map<Int, Stored>,
  inherited: Original,
  event: Event,
) -> Difference {
  // No version is left out, and nothing else is written.
  claim every id, version in stored {
    if succeeds {
      result.agrees_with(Difference.of_version(id, version, inherited, event), id)
    }
  }

  claim every id: Int {
    if succeeds { stored.has(id) or not result.touches(id) }
  }

  var all = Difference {}
  for id, version in stored {
    invariant every done, its_rows in stored {
      _rest.has(done)
        or all.agrees_with(Difference.of_version(done, its_rows, inherited, event), done)
    }

    invariant every other: Int {
      not all.touches(other) or (stored.has(other) and not _rest.has(other))
    }

    all.add(Difference.of_version(id, version, inherited, event))
  }

  all
}

fn Difference.add(edit self, take more: Difference) {
  @stale.append(take more.stale)
  @fresh.append(take more.fresh)
  @stale_familiar.append(take more.stale_familiar)
  @fresh_familiar.append(take more.fresh_familiar)
  @stale_withheld.append(take more.stale_withheld)
  @fresh_withheld.append(take more.fresh_withheld)
  @arrivals.append(take more.arrivals)
}

fn Difference.write(self, edit tx: Tx) {
  if not @stale.is_empty() {
    ids = @stale.map(((id, _)) => id)
    parts = @stale.map(((_, key)) => key.part)
    slugs = @stale.map(((_, key)) => copy key.slug)
    tx.execute("""
      delete from {access.all_lines()} where (recipe_id, part, name) in (
        select * from unnest({ids}::bigint[], {parts}::text[], {slugs}::text[]))
      """)
  }

  _ = tx.insert_all(access.all_lines(), @fresh)
  remove_familiar(edit tx, @stale_familiar)
  add_familiar(edit tx, @fresh_familiar)
  remove_withheld(edit tx, @stale_withheld)
  add_withheld(edit tx, @fresh_withheld)
  record_arrivals(edit tx, @arrivals)
}
