// The order of a recipe's lines. Each line stores a place, so reading a recipe is only a sort. The
// files in this folder decide those places:
//
// - This one has the arithmetic, and doesn't know whose a line is.
// - moves.stet places the lines that a patch sends. staying.stet picks those that needn't count as
//   moved.
// - layout.stet moves a version's lines when the author's change around them. adrift.stet finds the
//   gap for each that has nothing left to stand by.
// - waiting.stet moves them when a borrower's own patch takes away or brings back a line which
//   one of theirs followed.
//
// A place is a list of numbers, compared from the left, so there's always room between two lines,
// and adding one to an original renumbers none of its others. But it can renumber a borrower's own
// lines and copies, which are laid out again whenever the author's come, go or move.
import ../lines { Key, Part, Place }
import ../recipe { Layers }

// What lines are sorted by. An author and a borrower can pick the same place without seeing each
// other's line, so the slug follows it. No slug has a zero byte, so no two lines have the same
// rank.
pub type Rank = List<Int>

pub fn rank(key: Key, place: [Int]) -> Rank {
  var numbers: Rank = copy place
  numbers.push(0)
  for byte in key.slug.bytes { numbers.push(byte) }
  numbers
}

// The gap that's left for later lines, so that places stay short.
const stride = 1024

spec fn is_within(numbers: [Int], limit: Int) -> Bool {
  every number in numbers { -limit <= number <= limit }
}

// Returns a place that sorts between two ranks, whatever slug follows it. An empty `low` is the
// start of the recipe, and an empty `high` is its end.
fn between(low: [Int], high: [Int]) -> Place {
  claim every limit: Int {
    if limit >= 0 and is_within(low, limit) and is_within(high, limit) {
      is_within(result, limit + stride)
    }
  }

  var same = 0
  while same < low.size and low.get(same) == high.get(same) { same += 1 }

  var place: Place = copy low[..same]
  match (low.get(same), high.get(same)) {
    (none, none) => place.push(0)
    (none, some(above)) => place.push(shifted(above, -stride))
    (some(below), none) => place.push(shifted(below, stride))
    (some(below), some(above)) if gap(below, above) > 1 => place.push(below + gap(below, above) / 2)
    (some(below), some(_)) => {
      place.push(below)
      place.push(if low.get(same + 1) is some(next) { shifted(next, stride) } else { 0 })
    }
  }

  place
}

fn shifted(number: Int, by: Int) -> Int { number.checked_add(by) else out_of_numbers() }
fn gap(below: Int, above: Int) -> Int { above.checked_sub(below) else out_of_numbers() }

// A new place's numbers are at most a stride beyond those of its neighbors, so it would take some
// 2^52 new places to get here.
internal fn out_of_numbers() -> never { panic("a place has outgrown its numbers") }

data Ranked { key: Key, rank: Rank }

// The lines of one part of a recipe, in order.
pub type Order { entries: List<Ranked> }

pub spec fn Order.has(self, key: Key) -> Bool {
  any entry in @entries { entry.key == key }
}

pub fn Order.of(layers: Layers, part: Part) -> Order {
  claim every key: Key {
    result.has(key) == (key.part == part and layers.line(key) is not none)
  }

  var entries = layers.keys().filter_map(key => {
    if key.part != part { return none }
    Ranked { rank: rank(key, (try layers.line(key)).place), key }
  })

  entries.sort_with((a, b) => a.rank < b.rank)
  Order { entries }
}

pub fn Order.keys(self) -> List<Key> {
  claim every key: Key { result.has(key) == @has(key) }

  @entries.map(entry => entry.key)
}

// The same order, apart from these lines.
pub fn Order.without(self, keys: Set<Key>) -> Order {
  Order { entries: @entries.filter(entry => not keys.has(entry.key)) }
}

pub fn Order.ranks(self) -> Map<Key, Rank> { Map.of(@entries, entry => (entry.key, entry.rank)) }

pub type Spot = first | after(Key) | last

// Returns the place that puts a line at `spot`, or none if that's after a line which isn't here. A
// line that's there already stays in its `usual` place, so that it doesn't count as changed.
pub fn Order.place_at(self, spot: Spot, key: Key, usual: Place?) -> Place? {
  claim (result is none) == (spot is :after(earlier) and (earlier == key or not @has(earlier)))

  at = match spot {
    :first => 0
    :after(earlier) if earlier == key => return none
    :after(earlier) => (try @entries.find_where(entry => entry.key == earlier)) + 1
    :last => @entries.size
  }

  low: Rank = @entries[..at].last_where(entry => entry.key != key)?.rank else []
  high: Rank = @entries[at..].first_where(entry => entry.key != key)?.rank else []
  if usual is some(place) and is_between(low, rank(key, place), high) { return place }
  between(low, high)
}

// Records that a line has been added or moved.
pub fn Order.put(edit self, key: Key, place: [Int]) {
  claim every other: Key { @has(other) == (other == key or (old self).has(other)) }

  @entries.retain(entry => entry.key != key)
  new = Ranked { key, rank: rank(key, place) }
  @entries.insert(@entries.partition_point(entry => entry.rank < new.rank), new)
}

// A line in a new order, and the place that it would like. It's sure to get that if it's fixed.
pub data Slot { key: Key, place: Place, is_fixed: Bool }

// Returns places that put these lines in this order. The fixed ones have to be in order already.
pub fn places_for(slots: [Slot]) -> List<Place> {
  claim result.size == slots.size

  var all = List<Place>(), low: Rank = []
  all_runs = runs(slots)
  for at, run in all_runs {
    invariant all.size == end_of(all_runs[..at])

    for done, slot in slots[run.start..run.end] {
      invariant all.size == run.start + done

      wanted = rank(slot.key, slot.place)
      place = if slot.is_fixed or is_between(low, wanted, run.high) {
        copy slot.place
      } else {
        between(low, run.high)
      }

      low = rank(slot.key, place)
      all.push(place)
    }
  }

  all
}

// Some slots up to and including a fixed one, whose rank is `high`. The last run has neither.
internal data Run { start: Int, end: Int, high: Rank }

internal spec fn end_of(some_runs: [Run]) -> Int { some_runs.last()?.end else 0 }

internal fn runs(slots: [Slot]) -> List<Run> {
  // Each slot is in just one.
  claim every at, run in result { end_of(result[..at]) == run.start <= run.end <= slots.size }
  claim end_of(result) == slots.size

  var all = List<Run>(), start = 0
  for at, slot in slots {
    invariant end_of(all) == start <= at

    if not slot.is_fixed { continue }
    all.push(Run { start, end: at + 1, high: rank(slot.key, slot.place) })
    start = at + 1
  }

  all.push(Run { start, end: slots.size, high: [] })
  all
}

internal fn is_between(low: Rank, middle: Rank, high: Rank) -> Bool {
  low < middle and (high.is_empty() or middle < high)
}
