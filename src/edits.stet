// What a cook can do to a recipe of their own, whether it's an original or a version.
import ./lines { Anchor, Key, Line, Place, Words }
import ./order/moves { Position }
import ./order/places { Spot }
import ./order/waiting
import ./recipe { Layers, Recipe }

// Adds a line or replaces one. With no spot, a line stays where it is, and a new one goes last.
pub data Put { key: Key, words: Words, spot: Spot? = none }

// These are applied in this order. A line that's reverted is inherited again.
pub data Edits { revert: List<Key> = [], remove: List<Key> = [], put: List<Put> = [] }

pub type Refusal = no_such_line(Key) | no_original | too_many_lines | crowded_spot(Key)

// How many lines a cook may write or leave out in one recipe.
pub const max_choices = 200

// ## Terms for the claims

pub spec fn is_put(puts: [Put], key: Key) -> Bool {
  any put in puts { put.key == key }
}

spec fn names(edits: Edits, key: Key) -> Bool {
  edits.revert.has(key) or edits.remove.has(key) or is_put(edits.put, key)
}

// The words of the last put under this key.
spec fn words_put(puts: [Put], key: Key) -> Words? {
  claim (result is not none) == is_put(puts, key)

  last = try puts.last()
  if last.key == key { last.words } else { words_put(puts[..puts.size - 1], key) }
}

spec fn is_chosen(layers: Layers, key: Key) -> Bool {
  layers.changes.get(key) is some(:written(_)) | some(:omitted(_))
}

// This is a copy or a vacancy in a version that follows its original, so it lasts only as long as
// it has to. That's any line that's held back, and a copy of an ingredient that the author removed.
spec fn may_give_way(layers: Layers, key: Key) -> Bool {
  layers.original is :followed(_) and layers.changes.get(key) is some(:copied(_)) | some(:vacant)
}

// Unlike a step, this can be asked for by reverting it.
spec fn is_held_back_ingredient(layers: Layers, key: Key) -> Bool {
  key.part == :ingredient and may_give_way(layers, key) and layers.original.line(key) is not none
}

spec fn is_revertible(layers: Layers, key: Key) -> Bool {
  is_chosen(layers, key) or is_held_back_ingredient(layers, key)
}

// The line is credited to the cook, or to whoever had the credit for the same words on it.
spec fn is_fairly_credited(before: Layers, key: Key, line: Line, cook: Int) -> Bool {
  line.credit == cook
    or (before.line(key) is some(was) and was.words == line.words and was.credit == line.credit)
    or (before.original.line(key) is some(theirs)
      and theirs.words == line.words
      and theirs.credit == line.credit)
}

spec fn is_known(layers: Layers, key: Key) -> Bool {
  layers.changes.has(key) or layers.original.line(key) is not none
}

spec fn has_no_repeats(keys: [Key]) -> Bool {
  every at, key in keys { not keys[..at].has(key) }
}

spec fn puts_each_once(puts: [Put]) -> Bool {
  every at, put in puts { not is_put(puts[..at], put.key) }
}

spec fn names_each_once(edits: Edits) -> Bool {
  has_no_repeats(edits.revert)
    and has_no_repeats(edits.remove)
    and puts_each_once(edits.put)
    and (every key in edits.revert { not edits.remove.has(key) and not is_put(edits.put, key) })
    and (every key in edits.remove { not is_put(edits.put, key) })
}

// What the cook is asking this line to say.
spec fn words_asked(before: Layers, edits: Edits, key: Key) -> Words? {
  if is_put(edits.put, key) { return words_put(edits.put, key) }
  if edits.remove.has(key) { return none }
  if edits.revert.has(key) and is_revertible(before, key) {
    return before.original.line(key)?.words
  }

  before.line(key)?.words
}

// The name to remember if this line is left out. An omission that has one keeps it.
spec fn name_known(layers: Layers, key: Key) -> Text? {
  if key.part != :ingredient { return none }
  if layers.line(key) is some(seen) { return seen.words.text }
  if layers.changes.get(key) is some(:omitted(some(name))) { return name }
  layers.original.line(key)?.words.text
}

// Each line that's to follow another names one that was there, or has been put by then.
pub spec fn has_its_spots(puts: [Put], was_there: fn(Key) -> Bool) -> Bool {
  every at, put in puts {
    if put.spot is some(:after(earlier)) {
      earlier != put.key
        and earlier.part == put.key.part
        and (was_there(earlier) or is_put(puts[..at], earlier))
    } else {
      true
    }
  }
}

spec fn has_its_ingredients(before: Layers, edits: Edits) -> Bool {
  every key: Key {
    if key.part == :step and words_asked(before, edits, key) is some(words) {
      every slug in words.needs {
        words_asked(before, edits, Key { part: :ingredient, slug }) is not none
      }
    } else {
      true
    }
  }
}

spec fn choices(layers: Layers) -> Int { layers.changes.count((_, change) => change.is_choice()) }

// What a patch has to do to be sure of being accepted. The count takes no credit for the lines that
// the patch itself frees.
spec fn is_valid(before: Layers, edits: Edits) -> Bool {
  without_puts = Edits { revert: edits.revert, remove: edits.remove }
  names_each_once(edits)
    and (edits.revert.is_empty() or before.original is :followed(_))
    and (every key in edits.revert { is_known(before, key) })
    and (every key in edits.remove { is_known(before, key) })
    and has_its_spots(edits.put, key => words_asked(before, without_puts, key) is not none)
    and has_its_ingredients(before, edits)
    and choices(before)
        + edits.remove.count(key => not is_chosen(before, key))
        + edits.put.count(put => not is_chosen(before, put.key))
      <= 200
}

// ## Applying edits

// Makes all of the edits or none. Steps only have to have their ingredients once all are made.
pub fn apply(before: Recipe, edits: Edits, cook: Int) -> Recipe {
  claim if is_valid(before.layers, edits) { succeeds or fails Refusal.crowded_spot(_) }

  // The last step changes only the order, so the claims on words and credit below hold here too.
  claim if succeeds {
    recipe.differs_only_in_order(result.layers, apply_as_sent(before, edits, cook).layers)
  }

  var edited = apply_as_sent(before, edits, cook)
  waiting.after_patch(edit edited, before.layers, edits.put)
  edited
}

// Does all of `apply` but move the lines that the edits don't send.
fn apply_as_sent(before: Recipe, edits: Edits, cook: Int) -> Recipe {
  // A valid patch is accepted, unless it puts a line in a gap that has no room left.
  claim if is_valid(before.layers, edits) { succeeds or fails Refusal.crowded_spot(_) }

  claim if succeeds { identical(result.layers.original, before.layers.original) }

  // A line that isn't named stays as it is. Only one that was copied or held back may give way, and
  // then to just what the original has.
  claim every key: Key {
    if succeeds and not names(edits, key) {
      if may_give_way(before.layers, key) {
        not is_chosen(result.layers, key)
          and (result.line(key) == before.line(key)
            or result.line(key) == before.layers.original.line(key))
      } else {
        result.line(key) == before.line(key)
          and result.layers.changes.get(key) == before.layers.changes.get(key)
      }
    }
  }

  // A line that's put has those words, whatever else the patch does.
  claim every key: Key {
    if succeeds and words_put(edits.put, key) is some(words) { result.line(key)?.words == words }
  }

  // No ingredient gains a name that's still left out, unless the cook puts or reverts that one.
  claim every key: Key {
    if succeeds
        and result.line(key) is some(line)
        and recipe.gains_name(before.layers, key, line)
        and recipe.leaves_out(result.layers, line.words.text) {
      is_put(edits.put, key) or edits.revert.has(key)
    }
  }

  // A line that's removed is gone, and stays out for as long as there's an original.
  claim every key in edits.remove {
    if succeeds and not is_put(edits.put, key) {
      result.line(key) is none
        and (before.layers.original is :absent
          or result.layers.changes.get(key) is some(:omitted(_)))
    }
  }

  // Its omission has the name that the cook knew it by.
  claim every key in edits.remove {
    if succeeds
        and not edits.revert.has(key)
        and result.layers.changes.get(key) is some(:omitted(name)) {
      name == name_known(before.layers, key)
    }
  }

  // Once it's reverted, a line of the cook's or an ingredient that was held back is just what the
  // original has, and isn't stored.
  claim every key in edits.revert {
    if succeeds
        and is_revertible(before.layers, key)
        and not edits.remove.has(key)
        and not is_put(edits.put, key) {
      result.line(key) == before.layers.original.line(key) and not result.layers.changes.has(key)
    }
  }

  // Whatever the cook changes is stored as their own, where no edit of the author's can reach it.
  claim every key: Key {
    if succeeds and result.line(key) is some(line) {
      result.layers.changes.get(key) is some(:written(_))
        or before.line(key) == some(line)
        or before.layers.original.line(key) == some(line)
    }
  }

  claim every key: Key {
    if succeeds and result.line(key) is some(line) {
      is_fairly_credited(before.layers, key, line, cook)
    }
  }

  var layers = copy before.layers
  revert_all(edit layers, edits.revert)
  remove_all(edit layers, edits.remove)
  spec before_puts = layers
  put_all(edit layers, edits.put, cook)
  spec after_puts = layers
  layers.free_ingredients()
  spec freed = layers
  edited = settled(Recipe.of(layers), edits.put)
  prove identical(after_puts.familiar, before.layers.familiar)
  prove every name: Text {
    if recipe.leaves_out(edited.layers, name) {
      recipe.leaves_out(freed, name) and recipe.leaves_out(after_puts, name)
    }
  }

  proof puts_add_one_choice_each(before_puts, edited.layers, edits.put)
  if edited.layers.changes.count((_, change) => change.is_choice()) > max_choices {
    fail Refusal.too_many_lines
  }

  edited
}

proof fn puts_add_one_choice_each(before: Layers, after: Layers, puts: [Put]) {
  require every key: Key {
    if is_chosen(after, key) { is_chosen(before, key) or is_put(puts, key) }
  }

  claim choices(after) <= choices(before) + puts.count(put => not is_chosen(before, put.key))

  was = before.changes.entry_list().filter(entry => entry.value.is_choice())
  now = after.changes.entry_list().filter(entry => entry.value.is_choice())
  new = puts.filter(put => not is_chosen(before, put.key))
  prove was.size == choices(before) and now.size == choices(after)
  prove every key: Key {
    is_chosen(before, key) == was.map(entry => entry.key).has(key)
  }

  prove every entry in now { is_chosen(after, entry.key) }
  pigeonhole(now, entry => entry.key, was.map(entry => entry.key) + new.map(put => put.key))
}

// A cook's edits may have freed a line that was held back, or left a copied ingredient unused. But
// a copy that they've just sent doesn't give way, since they've asked for it.
fn settled(take edited: Recipe, puts: [Put]) -> Recipe {
  spec before = (old edited).layers

  claim identical(result.layers.original, before.original)
  claim every key: Key {
    if not may_give_way(before, key) {
      result.line(key) == before.line(key)
        and result.layers.changes.get(key) == before.changes.get(key)
    } else if is_put(puts, key) and before.line(key) is some(line) {
      result.line(key) == some(line)
    } else {
      not is_chosen(result.layers, key)
        and (result.line(key) == before.line(key) or result.line(key) == before.original.line(key))
    }
  }

  claim every key: Key {
    if result.line(key) is some(line) { not recipe.brings_back(before, key, line) }
  }

  if edited.layers.original is :followed(edition) {
    return edited.following_but_keeping(edition, puts.map(put => put.key))
  }

  edited
}

spec fn is_only_patched(before: Layers, after: Layers) -> Bool {
  identical(after, Layers { ..before, changes: after.changes })
}

fn revert_all(edit layers: Layers, keys: [Key]) {
  claim is_only_patched(old layers, layers)
  claim if succeeds { keys.is_empty() or layers.original is :followed(_) }
  claim if (keys.is_empty() or (old layers).original is :followed(_))
      and has_no_repeats(keys)
      and every key in keys { is_known(old layers, key) } {
    succeeds
  }

  claim choices(layers) <= choices(old layers)
  claim every key: Key {
    if succeeds {
      layers.changes.get(key)
        == if keys.has(key) and is_revertible(old layers, key) {
          none
        } else {
          (old layers).changes.get(key)
        }
    }
  }

  for at, key in keys {
    invariant every other: Key {
      layers.changes.get(other)
        == if keys[..at].has(other) and is_revertible(old layers, other) {
          none
        } else {
          (old layers).changes.get(other)
        }
    }

    revert(edit layers, key)
  }
}

fn revert(edit layers: Layers, key: Key) {
  if layers.original is not :followed(_) { fail Refusal.no_original }
  if not layers.knows(key) { fail Refusal.no_such_line(key) }
  change = layers.changes.get(key) else return
  if change.is_choice() or (key.part == :ingredient and layers.holds_back(key)) {
    layers.changes.swap_remove(key)
  }
}

spec fn is_removed(before: Layers, after: Layers, key: Key) -> Bool {
  if before.original is :absent {
    not after.changes.has(key)
  } else {
    after.changes.get(key) == some(:omitted(name_known(before, key)))
  }
}

fn remove_all(edit layers: Layers, keys: [Key]) {
  claim if has_no_repeats(keys) and every key in keys { is_known(old layers, key) } { succeeds }
  claim if succeeds and has_no_repeats(keys) {
    choices(layers) <= choices(old layers) + keys.count(key => not is_chosen(old layers, key))
  }

  claim is_only_patched(old layers, layers)
  claim every key: Key {
    if succeeds {
      if keys.has(key) {
        is_removed(old layers, layers, key)
      } else {
        layers.changes.get(key) == (old layers).changes.get(key)
      }
    }
  }

  for at, key in keys {
    invariant if has_no_repeats(keys) {
      choices(layers)
        <= choices(old layers) + keys[..at].count(done => not is_chosen(old layers, done))
    }

    invariant every other: Key {
      if keys[..at].has(other) {
        is_removed(old layers, layers, other)
      } else {
        layers.changes.get(other) == (old layers).changes.get(other)
      }
    }

    remove(edit layers, key)
  }
}

fn remove(edit layers: Layers, key: Key) {
  // A version remembers what's left out, so that its original can't bring that back.
  claim if succeeds { layers.line(key) is none }
  claim if succeeds and layers.original is not :absent {
    layers.changes.get(key) is some(:omitted(_))
  }

  if not layers.knows(key) { fail Refusal.no_such_line(key) }
  if layers.original is :absent {
    layers.changes.swap_remove(key)
  } else if key.part != :ingredient {
    layers.changes[key] = :omitted(none)
  } else if layers.changes.get(key) is not some(:omitted(some(_))) {
    name: Text? = copy (layers.line(key) else layers.original.line(key))?.words.text
    layers.changes[key] = :omitted(name)
  }
}

// What has become of this key, once these lines have been put.
spec fn shows_puts(before: Layers, after: Layers, puts: [Put], key: Key, cook: Int) -> Bool {
  if words_put(puts, key) is some(words) {
    after.line(key) is some(line)
      and line.words == words
      and is_fairly_credited(before, key, line, cook)
      and (after.changes.get(key) is none | some(:written(_))
        or after.changes.get(key) == before.changes.get(key))
  } else {
    after.changes.get(key) == before.changes.get(key)
  }
}

fn put_all(edit layers: Layers, puts: [Put], cook: Int) {
  claim if has_its_spots(puts, key => (old layers).line(key) is not none) {
    succeeds or fails Refusal.crowded_spot(_)
  }

  claim is_only_patched(old layers, layers)
  claim every key: Key {
    if succeeds { shows_puts(old layers, layers, puts, key, cook) }
  }

  positions = moves.positions_for(layers, puts)
  for at, put in puts {
    invariant is_only_patched(old layers, layers)
    invariant every key: Key { shows_puts(old layers, layers, puts[..at], key, cook) }

    Position { place, anchor } = positions[put.key]
    write(edit layers, put.key, put.words, place, anchor, cook)
  }
}

fn write(edit layers: Layers, key: Key, words: Words, place: Place, anchor: Anchor, cook: Int) {
  spec seen = (old layers).line(key)
  spec inherited = (old layers).original.line(key)

  claim layers.line(key) is some(line) and line.words == words and line.place == place
  claim every other: Key {
    other == key or layers.changes.get(other) == (old layers).changes.get(other)
  }

  // Moving a line or sending it again takes no credit, and nobody is credited with another's words.
  claim if seen is some(was) and was.words == words { layers.line(key)?.credit == was.credit }
  claim layers.line(key) is some(line)
    and (line.credit == cook
      or (seen is some(was) and was.words == words and was.credit == line.credit)
      or (inherited is some(theirs) and theirs.words == words and theirs.credit == line.credit))

  // A line that has changed is stored as the cook's choice, unless it's now just the original's.
  claim if seen is some(was) and (was.words, was.place, was.anchor) == (words, place, anchor) {
    layers.changes.get(key) == (old layers).changes.get(key)
  } else if layers.line(key) == inherited {
    not layers.changes.has(key)
  } else {
    layers.changes.get(key) is some(:written(_))
  }

  credit =
    credit_for(layers.line(key), words) else credit_for(layers.original.line(key), words) else cook
  line = Line { words, place, credit, anchor }
  if layers.line(key) == some(line) { return }
  if layers.original.line(key) is some(theirs)
      and (theirs.words, theirs.place, theirs.credit) == (words, place, credit) {
    layers.changes.swap_remove(key)
  } else {
    layers.changes[key] = :written(line)
  }
}

fn credit_for(earlier: read Line?, words: Words) -> Int? {
  if earlier is some(line) and line.words == words { line.credit } else { none }
}
