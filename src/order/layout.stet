// Where a version's own lines and copies go when the lines around them change.
import ../lines { Anchor, Key, Line, Part, Place }
import ../recipe { Edition, Layers, Recipe, differs_only_in_order }
import ./adrift
import ./places { Order, Slot }

internal const ordered_parts: List<Part> = [:ingredient, :step]

// Unless the cook added or moved this line, it's at the place that the original has for its key.
spec fn is_in_authors_order(version: Layers, key: Key) -> Bool {
  if version.line(key) is some(line)
      and line.anchor is :original
      and version.original.line(key) is some(theirs) {
    line.place == theirs.place
  } else {
    true
  }
}

// Returns a version as it is once its original has become `edited`.
pub fn after_edit(before: Recipe, edited: Edition) -> Recipe {
  // Whatever a borrower has done, it can't stop the author's edit.
  claim never panics except [places.out_of_numbers]
  claim terminates

  claim differs_only_in_order(result.layers, before.following(edited).layers)
  claim every key: Key { is_in_authors_order(result.layers, key) }

  var version = before.following(edited)
  if is_disturbed(before.layers, version.layers) {
    for part in ordered_parts { lay_out(edit version, part, Order.of(before.layers, part)) }
  }

  take_authors_places(edit version)
  version
}

// Gives the original's place to each stored line that the cook didn't add or move.
internal fn take_authors_places(edit version: Recipe) {
  claim differs_only_in_order(version.layers, (old version).layers)
  claim every key: Key { is_in_authors_order(version.layers, key) }

  keys = version.layers.changes.keys()
  for at, key in keys {
    invariant differs_only_in_order(version.layers, (old version).layers)
    invariant every done in keys[..at] { is_in_authors_order(version.layers, done) }

    if version.line(key)?.anchor == :original
        and version.layers.original.line(key) is some(theirs) {
      version.move(key, copy theirs.place, :original)
    }
  }
}

// Whether a line has come, gone or moved, in a version that stores any. Most edits only change
// words, and an original may have 1,000 versions, so those are spared the sorting.
fn is_disturbed(before: Layers, after: Layers) -> Bool {
  if after.changes.is_empty() { return false }
  var is_changed = before.changes.any((key, _) => has_shifted(before, after, key))
  for original in [before.original, after.original] {
    if original is :followed(edition) and not is_changed {
      is_changed = edition.lines.value.any((key, _) => has_shifted(before, after, key))
    }
  }

  is_changed
}

fn has_shifted(before: Layers, after: Layers, key: Key) -> Bool {
  line = after.line(key) else return before.line(key) is not none
  was = before.line(key) else return true
  line.anchor is :original
    and after.original.line(key) is some(theirs)
    and theirs.place != was.place
}

internal data Move { key: Key, place: Place, anchor: Anchor }

internal fn move_all(edit version: Recipe, moves: [Move]) {
  claim differs_only_in_order(version.layers, (old version).layers)

  for each in moves { version.move(each.key, each.place, each.anchor) }
}

// Moves the lines whose places the original doesn't give: those that the cook added or moved, and
// those whose keys it lacks. They go by the `earlier` order of that part, before it was disturbed.
internal fn lay_out(edit version: Recipe, part: Part, earlier: Order) {
  claim differs_only_in_order(version.layers, (old version).layers)

  loose = loose_lines(version.layers, earlier.keys())
  leaders = adrift.merged(authors_slots(version.layers, part), loose.adrift, earlier)
  move_all(edit version, moves_for(with_followers(leaders, take loose.followers), loose.anchors))
}

// The lines whose places the original doesn't give.
data Loose {
  followers: Map<Key?, Slot> = Map(),  // By the line that each comes right after, or none if first.
  adrift: List<Slot> = [],             // These have nothing to stand by. They're in their order.
  anchors: Map<Key, Anchor> = Map(),   // The new anchor of each, whichever kind it is.
}

// Finds the loose lines among these keys, which are in their earlier order.
fn loose_lines(version: Layers, keys: [Key]) -> Loose {
  var loose = Loose {}
  for at, key in keys {
    line = version.line(key) else continue
    if line.anchor is :original and version.original.line(key) is not none { continue }

    slot = Slot { key, place: line.place, is_fixed: false }
    (standing, anchor) = standing_of(version, key, line, previous: copy keys.get(at - 1))
    loose.anchors[key] = anchor
    match take standing {
      :follows(leader) => loose.followers[leader] = slot
      :adrift => loose.adrift.push(slot)
    }
  }

  loose
}

// A loose line comes right after another, or first, or else is adrift.
type Standing = follows(Key?) | adrift

// Returns where a loose line stands, and its new anchor. `previous` is the line that was before it.
fn standing_of(version: Layers, key: Key, line: Line, take previous: Key?) -> (Standing, Anchor) {
  if line.anchor is :original { return (:adrift, :original) }

  // While the cook leaves out the line that it waits for, it follows the one before.
  if awaited(key, line) is some(leader) and not version.omits(leader) {
    if version.line(leader) is none { return (:adrift, line.anchor) }
    return (:follows(leader), :previous)
  }

  if previous is some(leader) and version.line(leader) is none {
    return (:adrift, :missing(leader.slug))
  }

  (:follows(previous), line.anchor)
}

// The key that this line followed until that went missing.
internal fn awaited(key: Key, line: Line) -> Key? {
  :missing(slug) = line.anchor else return none
  Key { part: key.part, slug }
}

// The lines that stand where the original has them, in its order.
fn authors_slots(version: Layers, part: Part) -> List<Slot> {
  original = Layers { original: version.original, changes: Map() }
  Order.of(original, part).keys().filter(key => version.line(key)?.anchor == :original).map(key => {
    line = original.line(key) else panic("an order has only its recipe's lines")
    Slot { key, place: line.place, is_fixed: true }
  })
}

// The whole new order: the lines that go first, and then each leader with those that follow it.
fn with_followers(leaders: [Slot], take followers: Map<Key?, Slot>) -> List<Slot> {
  var slots = List<Slot>()
  add_followers(edit slots, edit followers, none)
  for slot in leaders {
    slots.push(slot)
    add_followers(edit slots, edit followers, slot.key)
  }

  slots
}

// Takes the line that follows `leader` out of `followers`, then the line that follows that, and so
// on.
fn add_followers(edit slots: List<Slot>, edit followers: Map<Key?, Slot>, take leader: Key?) {
  var last = leader
  while followers.swap_remove(last) is some(slot) {
    decreases followers.size

    last = slot.key
    slots.push(slot)
  }
}

// The moves that put the loose lines, which have these anchors, in this order.
fn moves_for(slots: [Slot], anchors: Map<Key, Anchor>) -> List<Move> {
  var moves = List<Move>()
  for at, place in places.places_for(slots) {
    key = slots[at].key
    if anchors.get(key) is some(anchor) { moves.push(Move { key, place, anchor }) }
  }

  moves
}
