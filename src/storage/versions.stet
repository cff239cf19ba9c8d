// Passes what has happened to an original on to each of its versions, a batch at a time.
part of storage

// One version may have thousands of copies, so a batch goes by their rows too.
const versions_per_batch = 20
const rows_per_batch = 8000

// What has happened to an original. It's `shown` as these lines after an edit, or after being
// hidden.
type Event = shown(Edition) | lost(Loss)

// The event may have moved a line that the borrower wrote, but has made no choice for them, and has
// undone none but the omissions from a deleted original.
spec fn keeps_choice(before: Change?, after: Change?, event: Event) -> Bool {
  match before {
    some(:written(was)) =>
      after is some(:written(line)) and line.words == was.words and line.credit == was.credit
    some(:omitted(_)) =>
      after == before or (after is none | some(:copied(_)) and event is :lost(:deleted))
    else => after is none | some(:copied(_)) | some(:vacant)
  }
}

fn Event.applied_to(self, version: Recipe) -> Recipe {
  claim every key: Key {
    keeps_choice(version.layers.changes.get(key), result.layers.changes.get(key), self)
  }

  match self {
    :shown(edition) => layout.after_edit(version, edition)
    :lost(loss) => version.after_loss(loss)
  }
}

// Saves what the event makes of each version of an original, which was `before` until now.
fn update_versions(edit tx: Tx, original: Locked, before: Recipe, event: Event) {
  // Every version that's found is updated, however many batches that takes.
  claim if succeeds {
    any versions_of(_, original_id) returned ids {
      original_id == original.header.id and every id in ids { was_updated(id, event) }
    }
  }

  inherited: Original = if original.header.is_hidden {
    :hidden
  } else {
    :followed(before.as_edition())
  }

  ids = versions_of(edit tx, original.header.id)
  sizes = row_counts(edit tx, ids)
  var done = 0
  while done < ids.size {
    invariant every id in ids[..done] { was_updated(id, event) }

    end = done + batch_size(sizes[done..])
    update_batch(edit tx, ids[done..end], inherited, event)
    done = end
  }
}

// How many versions go in the next batch, when those that are left have this many rows each.
fn batch_size(sizes: [Int]) -> Int {
  require not sizes.is_empty()
  claim 1 <= result <= min(sizes.size, versions_per_batch)
  claim result == 1 or sizes[..result].sum() <= rows_per_batch

  var count = min(sizes.size, versions_per_batch)
  while count > 1 and sizes[..count].sum() > rows_per_batch { count -= 1 }
  count
}

expect batch_size(List.filled(30, 400)) == 20 and batch_size([4000, 4000, 1]) == 2
expect batch_size([12_000, 1]) == 1 and batch_size([1, 12_000]) == 1 and batch_size([0, 0]) == 2

// How many rows each of these recipes has.
fn row_counts(edit tx: Tx, ids: [Int]) -> List<Int> {
  claim if succeeds { result.size == ids.size }

  counts = tx.all<Int>("""
    select (select count(*) from {access.all_lines()} where recipe_id = asked.id)
    from unnest({ids}::bigint[]) with ordinality asked (id, position) order by position
    """)
  if counts.size != ids.size { panic("unnest gives a row for each id") }
  counts
}

spec fn was_updated(id: Int, event: Event) -> Bool {
  any update_batch(_, batch, _, told) returned _ { batch.has(id) and identical(told, event) }
}

fn update_batch(edit tx: Tx, ids: [Int], inherited: Original, event: Event) {
  claim if succeeds {
    any stored_before(_, asked, _) returned stored {
      asked == ids
        and any Difference.write(written, _) returned _ {
          identical(written, Difference.of_versions(stored, inherited, event))
        }
    }
  }

  Difference.of_versions(stored_before(edit tx, ids, event), inherited, event).write(edit tx)
}

fn versions_of(edit tx: Tx, original_id: Int) -> List<Int> {
  tx.all<Int>("select id from {access.all_recipes()} where original_id = {original_id} order by id")
}
