// Where a version's own lines and copies go when the lines around them change.
import ../lines { Anchor, Key, Line, Part, Place }
import ../recipe { Edition, Layers, Recipe, differs_only_in_order }
import ./places { Order, Slot }

internal const ordered_parts: List<Part> = [:ingredient, :step]

// Unless the cook added or moved this line, it's at the place that the original has for its key.
spec fn is_in_authors_order(version: Layers, key: Key) -> Bool {
  if version.line(key) is some(line)
      and line.anchor is :original
      and version.original.line(key) is some(theirs) {
    line.place == theirs.place
  } else {
    true
  }
}

// Returns a version as it is once its original has become `edited`.
pub fn after_edit(before: Recipe, edited: Edition) -> Recipe {
  claim differs_only_in_order(result.layers, before.following(edited).layers)
  claim every key: Key { is_in_authors_order(result.layers, key) }

  var version = before.following(edited)
  if is_disturbed(before.layers, version.layers) {
    for part in ordered_parts { lay_out(edit version, part, Order.of(before.layers, part)) }
  }

  take_authors_places(edit version)
  version
}

// Gives the original's place to each stored line that the cook didn't add or move.
internal fn take_authors_places(edit version: Recipe) {
  claim differs_only_in_order(version.layers, (old version).layers)
  claim every key: Key { is_in_authors_order(version.layers, key) }

  keys = version.layers.changes.keys()
  for at, key in keys {
    invariant differs_only_in_order(version.layers, (old version).layers)
    invariant every done in keys[..at] { is_in_authors_order(version.layers, done) }

    if version.line(key)?.anchor == :original
        and version.layers.original.line(key) is some(theirs) {
      version.move(key, copy theirs.place, :original)
    }
  }
}

// Whether a line has come, gone or moved, in a version that stores any. Most edits only change
// words, and an original may have 1,000 versions, so those are spared the sorting.
fn is_disturbed(before: Layers, after: Layers) -> Bool {
  if after.changes.is_empty() { return false }
  var is_changed = before.changes.any((key, _) => has_shifted(before, after, key))
  for original in [before.original, after.original] {
    if original is :followed(edition) and not is_changed {
      is_changed = edition.lines.value.any((key, _) => has_shifted(before, after, key))
    }
  }

  is_changed
}

fn has_shifted(before: Layers, after: Layers, key: Key) -> Bool {
  line = after.line(key) else return before.line(key) is not none
  was = before.line(key) else return true
  line.anchor is :original
    and after.original.line(key) is some(theirs)
    and theirs.place != was.place
}

internal data Move { key: Key, place: Place, anchor: Anchor }

internal fn move_all(edit version: Recipe, moves: [Move]) {
  claim differs_only_in_order(version.layers, (old version).layers)

  for each in moves { version.move(each.key, each.place, each.anchor) }
}

// Moves the lines whose places the original doesn't give: those that the cook added or moved, and
// those whose keys it lacks. They go by the `earlier` order of that part, before it was disturbed.
internal fn lay_out(edit version: Recipe, part: Part, earlier: Order) {
  claim differs_only_in_order(version.layers, (old version).layers)

  move_all(edit version, moves_for(version.layers, part, earlier))
}

fn line_of(version: Layers, key: Key) -> read Line {
  version.line(key) else panic("only the version's lines are laid out")
}

fn moves_for(version: Layers, part: Part, earlier: Order) -> List<Move> {
  keys = earlier.keys()
  var followers = Map<Key?, Key>(), adrift = List<Key>(), anchors = Map<Key, Anchor>()
  for at, key in keys {
    line = version.line(key) else continue
    if line.anchor is :original {
      if version.original.line(key) is none { adrift.push(key) }
      continue
    }

    // If the cook left out the line that it followed, it follows the one before for now.
    is_waiting = awaited(key, line) is some(missing) and not version.omits(missing)
    leader = if is_waiting { awaited(key, line) } else { copy keys.get(at - 1) }
    if leader is some(missing) and version.line(missing) is none {
      anchors[key] = :missing(missing.slug)
      adrift.push(key)
    } else {
      if is_waiting { anchors[key] = :previous }
      followers[leader] = key
    }
  }

  var slots = List<Slot>()
  add_followers(edit slots, version, followers, none)
  for slot in merged(
    authors_slots(version, part),
    adrift.map(key => loose(version, key)),
    earlier,
  ) {
    slots.push(slot)
    add_followers(edit slots, version, followers, slot.key)
  }

  var moves = List<Move>()
  for at, place in places.places_for(slots) {
    Slot { key, is_fixed, place: _ } = slots[at]
    anchor = copy anchors.get(key) else line_of(version, key).anchor
    if not is_fixed { moves.push(Move { key, place, anchor }) }
  }

  moves
}

internal fn awaited(key: Key, line: Line) -> Key? {
  :missing(slug) = line.anchor else return none
  Key { part: key.part, slug }
}

fn loose(version: Layers, key: Key) -> Slot {
  Slot { key, place: line_of(version, key).place, is_fixed: false }
}

// The lines that stand where the original has them, in its order.
fn authors_slots(version: Layers, part: Part) -> List<Slot> {
  original = Layers { original: version.original, changes: Map() }
  Order.of(original, part)
    .keys()
    .filter(key => version.line(key)?.anchor == :original)
    .map(key => Slot { key, place: line_of(original, key).place, is_fixed: true })
}

// Adds the line that follows `leader`, the line that follows that, and so on.
fn add_followers(
  edit slots: List<Slot>,
  version: Layers,
  followers: Map<Key?, Key>,
  take leader: Key?,
) {
  var last = leader
  while followers.get(last) is some(key) {
    slots.push(loose(version, key))
    last = key
  }
}

// Puts each line that's adrift among the author's, where it changes sides with none that has kept
// its place, and with the fewest others. If several gaps are as good, it gets the nearest to its
// place.
fn merged(authors: [Slot], adrift: [Slot], earlier: Order) -> List<Slot> {
  ranks = authors.map(slot => places.rank(slot.key, slot.place))
  earlier_ranks = earlier.ranks()
  old_ranks = authors.map(slot => copy earlier_ranks.get(slot.key))
  weights =
    List.filled_by(authors.size, at => if old_ranks[at] == ranks[at] { authors.size } else { 1 })

  var all = List<Slot>(), done = 0
  for slot in adrift {
    own_rank = places.rank(slot.key, slot.place)
    usual = ranks.partition_point(rank => rank < own_rank)
    var best = done, least = (0, (done - usual).abs()), crossed = 0
    for at in done..authors.size {
      if old_ranks[at] is some(rank) {
        crossed += if rank < own_rank { -weights[at] } else { weights[at] }
      }

      cost = (crossed, (at + 1 - usual).abs())
      if cost < least {
        best = at + 1
        least = cost
      }
    }

    // A new line of the author's goes where she put it, which is right after the one before.
    best += old_ranks[best..].find_where(rank => rank is not none) else 0
    all.extend(authors[done..best])
    all.push(slot)
    done = best
  }

  all.extend(authors[done..])
  all
}
