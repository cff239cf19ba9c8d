// A borrower's line *waits* for the line that it followed, while that key is missing. This file has
// what the borrower's own patch does about that. What the author's edits do is in layout.stet.
import ../edits { Put }
import ../lines { Key }
import ../recipe { Layers, Recipe, differs_only_in_order }
import ./layout { Move, ordered_parts }
import ./places { Order }

// The last step of a patch that sent these `puts`. If it has left out the line which one of the
// cook's follows, theirs starts to wait. If it has brought back one that's awaited, theirs goes
// back.
pub fn after_patch(edit version: Recipe, before: Layers, puts: [Put]) {
  claim differs_only_in_order(version.layers, (old version).layers)

  if version.layers.original is :absent { return }

  named = named_in_spots(puts)
  Ended { settled, returned } = ended_waits(version.layers, named)
  layout.move_all(edit version, started_waits(before, version.layers, named) + settled)
  if returned.is_empty() { return }

  // These return as if the author had put them back. So they're no part of the earlier order, or a
  // line that one of them has landed in front of would be taken to follow it.
  for part in ordered_parts {
    layout.lay_out(edit version, part, Order.of(version.layers, part).without(returned))
  }

  layout.take_authors_places(edit version)
}

// The lines that a patch gives an `after`, or names in one. They stay where it says that they go.
fn named_in_spots(puts: [Put]) -> Set<Key> {
  var named = Set<Key>()
  for put in puts {
    if put.spot is not none { named.add(put.key) }
    if put.spot is some(:after(earlier)) { named.add(earlier) }
  }

  named
}

// The cook's lines that followed one of the author's, which has just been left out.
fn started_waits(before: Layers, after: Layers, named: Set<Key>) -> List<Move> {
  var moves = List<Move>()
  for part in ordered_parts {
    keys = Order.of(before, part).keys()
    for at in 1..keys.size {
      (earlier, key) = (keys[at - 1], keys[at])
      if after.omits(earlier)
          and before.line(earlier)?.anchor == :original
          and after.line(key) is some(line)
          and line.anchor is :previous
          and not named.has(key) {
        moves.push(Move { key, place: line.place, anchor: :missing(earlier.slug) })
      }
    }
  }

  moves
}

// `returned` has the awaited lines that take their followers back. `settled` has the lines that
// stop waiting where they are, since the cook has placed either them or the line that they waited
// for.
data Ended { settled: List<Move> = [], returned: Set<Key> = Set() }

fn ended_waits(version: Layers, named: Set<Key>) -> Ended {
  var ended = Ended {}
  for key, _ in version.changes {
    line = version.line(key) else continue
    leader = layout.awaited(key, line) else continue
    back = version.line(leader) else continue
    is_authors = back.anchor is :original and version.original.line(leader) is not none
    if is_authors and not named.has(key) and not named.has(leader) {
      ended.returned.add(leader)
    } else {
      ended.settled.push(Move { key, place: line.place, anchor: :previous })
    }
  }

  ended
}
