// A version's line is *adrift* if it has nothing to stand by: the original no longer has its key,
// or the line that it followed is missing. It then keeps its place among the others, as best it
// can.
import ./places { Order, Rank, Slot, rank }

// Returns the author's lines with those that are adrift among them. Both keep their own order.
internal fn merged(authors: [Slot], adrift: [Slot], earlier: Order) -> List<Slot> {
  if adrift.is_empty() { return copy authors }

  earlier_ranks = earlier.ranks()
  landmarks = authors.map(slot => Landmark.of(slot, copy earlier_ranks.get(slot.key)))
  var all = List<Slot>(), done = 0
  for slot in adrift {
    gap = past_new_lines(landmarks, cheapest_gap(landmarks, done, rank(slot.key, slot.place)))
    all.extend(authors[done..gap])
    all.push(slot)
    done = gap
  }

  all.extend(authors[done..])
  all
}

// One of the author's lines. It has no earlier rank if it's new to the version.
data Landmark { rank: Rank, earlier_rank: Rank?, has_moved: Bool }

fn Landmark.of(slot: Slot, take earlier_rank: Rank?) -> Landmark {
  now = rank(slot.key, slot.place)
  Landmark { has_moved: earlier_rank != now, rank: now, earlier_rank }
}

// How bad a gap is for a line that's adrift. Each field only breaks a tie in the fields before it.
// The first two count the author's lines that it would change sides with. They're counted from the
// first gap that's tried, so they may be negative.
data Cost {
  unmoved_crossed: Int = 0,
  moved_crossed: Int = 0,
  distance: Int,  // How many gaps it is from the one that the line's own place falls in.
}

Cost is Ordered

// Returns the earliest of the gaps from `first` on that cost least, for a line that has this rank.
// A gap is numbered by how many of the author's lines come before it.
fn cheapest_gap(landmarks: [Landmark], first: Int, own: Rank) -> Int {
  nearest = landmarks.partition_point(landmark => landmark.rank < own)
  var cost = Cost { distance: (first - nearest).abs() }
  var best = first, lowest = cost
  for at in first..landmarks.size {
    // The next gap is after this landmark, which is only the right side if it was before the line.
    if landmarks[at].earlier_rank is some(was) {
      crossings = if was < own { -1 } else { 1 }
      if landmarks[at].has_moved {
        cost.moved_crossed += crossings
      } else {
        cost.unmoved_crossed += crossings
      }
    }

    cost.distance = (at + 1 - nearest).abs()
    if cost < lowest {
      best = at + 1
      lowest = cost
    }
  }

  best
}

// A new line of the author's goes where she put it, which is right after the one before. So a line
// that's adrift goes after any that are in its gap, unless only new lines are left.
fn past_new_lines(landmarks: [Landmark], gap: Int) -> Int {
  gap + (landmarks[gap..].find_where(landmark => landmark.earlier_rank is not none) else 0)
}
