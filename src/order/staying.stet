// Searches for the lines that can stay where they are in a new order, so that the fewest are moved.
import ../lines { Key, Place }
import ./places { Rank, Slot, is_between, rank }

// What it's worth that some lines stay. Each field counts lines, and only breaks a tie in the
// fields before it.
internal data Worth {
  lines: Int = 0,
  without_after: Int = 0,  // The patch didn't say where they go.
  not_own: Int = 0,        // Moving them would stop the author's edits from reaching them.
  never_placed: Int = 0,   // The cook hasn't added or moved them before.
}

Worth is Ordered

fn Worth.plus(self, other: Worth) -> Worth {
  Worth {
    lines: @lines + other.lines,
    without_after: @without_after + other.without_after,
    not_own: @not_own + other.not_own,
    never_placed: @never_placed + other.never_placed,
  }
}

// Returns the places of the fixed slots, and of the others that are worth the most in all and can
// keep theirs in this order. In a tie, the earlier ones do.
internal fn best_in_order(slots: [Slot], worth: fn(Key) -> Worth) -> Map<Key, Place> {
  var kept = Map<Key, Place>(), low: Rank = []
  for run in places.runs(slots) {
    in_run = slots[run.start..run.end]
    fitting = in_run.filter(slot => is_between(low, rank(slot.key, slot.place), run.high))
    for slot in best_rising(fitting, worth) + in_run.filter(slot => slot.is_fixed) {
      kept[slot.key] = slot.place
    }

    low = run.high
  }

  kept
}

// A slot, and the best way to go on from it with ever higher ranks.
data Rise { rank: Rank, total: Worth = Worth {}, next: Int? = none }

// The slots that are worth the most in all, among those whose ranks rise.
fn best_rising(slots: [Slot], worth: fn(Key) -> Worth) -> List<Slot> {
  var rises = slots.map(slot => Rise { rank: rank(slot.key, slot.place) })
  for at in reverse 0..slots.size {
    next = best_rise(rises, at + 1, rises[at].rank)
    rises[at].total = worth(slots[at].key).plus(next.map(later => rises[later].total) else Worth {})
    rises[at].next = next
  }

  var rising = List<Slot>(), next = best_rise(rises, 0, [])
  while next is some(at) {
    rising.push(slots[at])
    next = rises[at].next
  }

  rising
}

// The first of the best ways to go on, from this position or later and from above this rank.
fn best_rise(rises: [Rise], from: Int, above: Rank) -> Int? {
  var best: Int? = none, most = Worth {}
  for at in from..rises.size {
    if rises[at].total > most and rises[at].rank > above {
      best = at
      most = rises[at].total
    }
  }

  best
}
