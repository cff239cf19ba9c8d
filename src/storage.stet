// Loads and saves recipes. This file has the four writes to a recipe: `add`, `update`, `set_hidden`
// and `delete`. Its parts in storage/ each do one job for those.

// Reading recipes.
part storage/listing, storage/loading

// The steps of a write.
part storage/difference, storage/locks, storage/safeguards, storage/versions

// One table each.
part storage/familiar, storage/line_rows, storage/unread, storage/withheld

import error
import json { Json }
import sql { Row }
import server/db { Tx }
import server/row
import ./access { Cook, Header, Recipes }
import ./lines { Anchor, Key, Line, Part, Place, Words }
import ./mentions
import ./news { Arrival, Item, Revision, Unread }
import ./order/layout
import ./recipe { Change, Changes, Edition, Layers, Loss, Naming, Original, Recipe }

const max_recipes_per_cook = 10_000

// A change to an original goes through all of its versions in one transaction.
const max_versions = 1000

// Each statement of a write finds its rows by an index. But one write can make a table a thousand
// times larger, and if Postgres last saw all of its rows in one recipe, it would scan them for each
// version. It would also spend longer compiling the safeguards' queries than running them.
fn plan_by_index(edit tx: Tx) {
  tx.execute("select set_config('enable_seqscan', 'off', true), set_config('jit', 'off', true)")
}

pub fn add_original(edit tx: Tx, cook: Cook, new: Recipe) -> Header {
  add(edit tx, cook, none, new)
}

// Saves what `change` makes of an unchanged version of the original, and returns that.
pub fn add_version(
  edit tx: Tx,
  cook: Cook,
  original: Locked,
  change: pure fn(Recipe) -> Recipe fails error.Error,
) -> (Header, Recipe) {
  id = original.header.id
  if tx.one<Int>("select id from {access.own_recipes(cook)} where original_id = {id}") is not none {
    fail error.conflict("You already have a version of that recipe.", code: "already_borrowed")
  }

  if versions_of(edit tx, id).size >= max_versions {
    fail error.conflict("That recipe has too many versions.", code: "too_many_versions")
  }

  new = change(Recipe.blank().following(load(edit tx, original.header).as_edition()))
  (add(edit tx, cook, id, new), new)
}

spec fn has_saved(id: Int, before: Changes, after: Recipe) -> Bool {
  any Difference.write(written, _) returned _ { written.turns(id, before, after.layers.changes) }
}

fn add(edit tx: Tx, cook: Cook, original_id: Int?, new: Recipe) -> Header {
  claim if succeeds { has_saved(result.id, Map(), new) }

  plan_by_index(edit tx)
  access.lock_account(edit tx, cook)  // so that two requests can't both take the last place
  mine = access.own_recipes(cook)
  if row.required(tx.one<Int>("select count(*) from {mine}")) >= max_recipes_per_cook {
    fail error.conflict("You have too many recipes.", code: "too_many_recipes")
  }

  header = row.required(tx.execute_one<Header>("""
    insert into {mine} (cook_id, is_version, original_id)
    values ({access.id_of(cook)}, {original_id is not none}, {original_id}) returning *
    """))
  Difference.of(header.id, Recipe.blank(), new).write(edit tx)
  check_whole(edit tx, header.id)
  header
}

// This original's versions have been given these lines to follow.
spec fn has_passed_on(original: Locked, current: Recipe) -> Bool {
  any update_versions(_, locked, _, event) returned _ {
    locked.header == original.header
      and event is :shown(edition)
      and every key: Key { edition.lines.value.get(key) == current.line(key) }
  }
}

spec fn has_passed_on_loss(original: Locked, loss: Loss) -> Bool {
  any update_versions(_, locked, _, event) returned _ {
    locked.header == original.header and event is :lost(told) and told == loss
  }
}

// Saves what `change` makes of the recipe, and returns that. Its versions follow it. `asked` has
// the lines that the change sends or reverts.
pub fn update(
  edit tx: Tx,
  locked: Locked,
  asked: [Key],
  change: pure fn(Recipe) -> Recipe fails error.Error,
) -> Recipe {
  claim if succeeds {
    any load(_, header) returned loaded {
      header == locked.header and has_saved(header.id, loaded.layers.changes, result)
    }
  }

  claim if succeeds and not locked.header.is_version and not locked.header.is_hidden {
    has_passed_on(locked, result)
  }

  claim if locked.header.is_hidden { update_versions never called }

  // Each edit of an original is recorded as news, even while it's hidden. A version's never is,
  // though it can let an ingredient in, which its Difference tells of.
  claim if succeeds and not locked.header.is_version and locked.header.makes_news {
    any load(_, header) returned loaded {
      header == locked.header and any record_revisions(_, original, changed) returned _ {
        original.header == header and changed == news.revisions(loaded, result)
      }
    }
  }

  claim if locked.header.is_version { record_revisions never called }

  plan_by_index(edit tx)
  before = load(edit tx, locked.header)
  after = change(before)
  Difference.of(locked.header.id, before, after, asked).write(edit tx)
  if locked.header.is_version {
    check_whole(edit tx, locked.header.id)
  } else {
    finish_authors_edit(edit tx, locked, before, after)
  }

  after
}

// Does the rest of an edit to an original, once its own rows are saved.
fn finish_authors_edit(edit tx: Tx, original: Locked, before: Recipe, after: Recipe) {
  if original.header.makes_news {
    record_revisions(edit tx, original, news.revisions(before, after))
  }

  if original.header.is_hidden { return check_whole(edit tx, original.header.id) }

  update_versions(edit tx, original, before, :shown(after.as_edition()))
  check_whole(edit tx, original.header.id, with_versions: endangers_versions(before, after))
}

// While an original is hidden, its versions have their own copies, so its author's edits don't
// reach anyone until a moderator has shown it again.
pub fn set_hidden(edit tx: Tx, original: Locked, is_hidden: Bool) {
  claim if succeeds and is_hidden and not original.header.is_hidden {
    has_passed_on_loss(original, :hidden)
  }

  claim if succeeds and not is_hidden and original.header.is_hidden {
    any load(_, header) returned current {
      header == original.header and has_passed_on(original, current)
    }
  }

  if is_hidden == original.header.is_hidden { return }

  plan_by_index(edit tx)
  current = load(edit tx, original.header)
  to_keep = if is_hidden { outlines_of_versions(edit tx, original.header.id) } else { [] }
  event: Event = if is_hidden { :lost(:hidden) } else { :shown(current.as_edition()) }
  update_versions(edit tx, original, current, event)
  tx.must_change("""
    update {access.all_recipes()} set is_hidden = {is_hidden}, makes_news = true
    where id = {original.header.id}
    """)
  if is_hidden {
    check_unchanged(edit tx, to_keep)
  } else {
    check_whole(edit tx, original.header.id, with_versions: true)
  }
}

// An original's versions get their own copies of its lines first.
pub fn delete(edit tx: Tx, locked: Locked) {
  claim if succeeds and not locked.header.is_version { has_passed_on_loss(locked, :deleted) }

  plan_by_index(edit tx)
  id = locked.header.id
  to_keep = outlines_of_versions(edit tx, id)
  if not locked.header.is_version {
    update_versions(edit tx, locked, load(edit tx, locked.header), :lost(:deleted))
    end_news(edit tx, locked)
    clear_withheld(edit tx, locked)
    tx.execute("update {access.all_recipes()} set original_id = null where original_id = {id}")
  }

  tx.must_change("delete from {access.all_recipes()} where id = {id}")
  check_unchanged(edit tx, to_keep)
}
