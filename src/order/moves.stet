// Where the lines that a patch sends go, and which of them count as moved. The same order can be
// asked for in many ways, so that's worked out from the order itself.
import ../edits { Put, Refusal, has_its_spots, is_put }
import ../lines { Anchor, Key, Part, Place }
import ../recipe { Layers }
import ./places { Order, Slot, Spot }
import ./staying { Worth }

// A place only gets this long after hundreds of lines have been put into the same gap.
const max_place_size = 100

pub data Position { place: Place, anchor: Anchor }

pub fn positions_for(layers: Layers, puts: [Put]) -> Map<Key, Position> {
  claim if has_its_spots(puts, key => layers.line(key) is not none) {
    succeeds or fails Refusal.crowded_spot(_)
  }

  // Moving each line in turn gives the new order.
  var orders = Part.all.map(part => Order.of(layers, part)), sent = Map<Key, Sent>()
  for at, put in puts {
    invariant every key: Key {
      if is_put(puts[..at], key) or layers.line(key) is not none { orders[Int(key.part)].has(key) }
    }

    edit in_order = orders[Int(put.key.part)]
    place = place_for(layers, in_order, put)
    in_order.put(put.key, place)
    sent[put.key] = Sent { put, place }
  }

  var positions = Map<Key, Position>()
  for in_order in orders { add_positions(edit positions, layers, in_order.keys(), sent) }
  positions
}

// A line that's sent, and its place if all of them count as moved.
data Sent { put: Put, place: Place }

fn place_for(layers: Layers, in_order: Order, put: Put) -> Place {
  usual = usual_place(layers, put.key)
  if put.spot is none and usual is some(place) { return place }

  spot = put.spot else Spot.last
  in_order.place_at(spot, put.key, usual) else {
    :after(earlier) = spot else panic("there's always a first and a last spot")
    fail Refusal.no_such_line(earlier)
  }
}

fn usual_place(layers: Layers, key: Key) -> Place? {
  copy (layers.line(key) else layers.original.line(key))?.place
}

// `keys` has one part's lines, in their new order.
fn add_positions(
  edit positions: Map<Key, Position>,
  layers: Layers,
  keys: [Key],
  sent: Map<Key, Sent>,
) {
  unmoved = staying_among(layers, keys, sent)
  slots = keys.map(key => {
    if unmoved.get(key) is some(place) and not may_be_inherited_again(layers, key, sent) {
      return Slot { key, place, is_fixed: true }
    }

    // If it can have the original's place and has its words, it'll be inherited again.
    Slot { key, place: layers.original.line(key)?.place else sent[key].place, is_fixed: false }
  })

  for at, place in places.places_for(slots) {
    put = sent.get(keys[at])?.put else continue
    stays = unmoved.has(put.key)
    if not stays and place.size > max_place_size { fail Refusal.crowded_spot(put.key) }
    positions[put.key] = Position { place, anchor: anchor_for(layers, put, stays) }
  }
}

// The lines that don't count as added or moved, and their places.
fn staying_among(layers: Layers, keys: [Key], sent: Map<Key, Sent>) -> Map<Key, Place> {
  slots = keys.filter_map(key => {
    place = try usual_place(layers, key)
    if layers.line(key) is not none { return Slot { key, place, is_fixed: not sent.has(key) } }
    if sent[key].put.spot is none { Slot { key, place, is_fixed: true } } else { none }
  })

  staying.best_in_order(slots, key => worth_of_staying(layers, sent[key].put))
}

fn worth_of_staying(layers: Layers, put: Put) -> Worth {
  seen = layers.line(put.key) else panic("a new line can't stay")
  is_own = layers.changes.get(put.key) is some(:written(_)) or seen.words != put.words
  Worth {
    lines: 1,
    without_after: if put.spot is none { 1 } else { 0 },
    not_own: if is_own { 0 } else { 1 },
    never_placed: if seen.anchor is :original { 1 } else { 0 },
  }
}

// Many places put a line between the same two neighbors. So one that's changed to the original's
// words tries for the original's place, even if it isn't moved.
fn may_be_inherited_again(layers: Layers, key: Key, sent: Map<Key, Sent>) -> Bool {
  sent.get(key) is some(Sent { put, .. })
    and layers.line(key) is some(seen)
    and layers.original.line(key) is some(theirs)
    and seen.words != put.words
    and theirs.words == put.words
    and seen.place != theirs.place
}

// A line that's sent with no spot isn't added if it's under a key that the cook left out, or that
// the original has.
fn anchor_for(layers: Layers, put: Put, stays: Bool) -> Anchor {
  if layers.original is :absent { return :original }
  if layers.line(put.key) is some(seen) {
    return if stays { seen.anchor } else { :previous }
  }

  if put.spot is none and layers.knows(put.key) { :original } else { :previous }
}
