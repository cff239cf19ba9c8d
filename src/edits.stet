// What a cook can do to a recipe of their own, whether it's an original or a version.
import ./lines { Key, Line, Part, Place, Words }
import ./order { Order, Spot }
import ./recipe { Layers, Recipe }

// Adds a line or replaces one. With no spot, a line stays where it is, and a new one goes last.
pub data Put { key: Key, words: Words, spot: Spot? = none }

// These are applied in this order. A line that's reverted is inherited again.
pub data Edits { revert: List<Key> = [], remove: List<Key> = [], put: List<Put> = [] }

pub type Refusal = no_such_line(Key) | no_original | too_many_lines | crowded_spot(Key)

// How many lines a cook may write or leave out in one recipe.
pub const max_choices = 200

// A place only gets this long after hundreds of lines have been put into the same gap.
const max_place_size = 100

// Makes all of the edits or none. Steps only have to have their ingredients once all are made.
pub fn apply(before: Recipe, edits: Edits, cook: Int) -> Recipe {
  var layers = copy before.layers
  for key in edits.revert { revert(edit layers, key) }
  for key in edits.remove { remove(edit layers, key) }

  var orders = Part.all.map(part => Order.of(layers, part))
  for put in edits.put {
    edit in_order = orders[Int(put.key.part)]
    place = as_inherited(layers, in_order, put, place_for(layers, in_order, put))
    in_order.put(put.key, place)
    write(edit layers, put.key, put.words, place, cook)
  }

  if layers.changes.count((_, change) => change.is_choice()) > max_choices {
    fail Refusal.too_many_lines
  }

  // The edits may have freed a step that was held back, or left a kept ingredient unused.
  after = Recipe.of(layers)
  if after.layers.original is :followed(source) { return after.following(source) }
  after
}

fn knows(layers: Layers, key: Key) -> Bool {
  layers.changes.has(key) or layers.original.line(key) is not none
}

fn revert(edit layers: Layers, key: Key) {
  if layers.original is not :followed(_) { fail Refusal.no_original }
  if not knows(layers, key) { fail Refusal.no_such_line(key) }
  if layers.changes.get(key) is some(change) and change.is_choice() {
    layers.changes.swap_remove(key)
  }
}

fn remove(edit layers: Layers, key: Key) {
  // A version remembers what's left out, so that its original can't bring that back.
  claim if succeeds { layers.line(key) is none }
  claim if succeeds and layers.original is not :absent { layers.changes.get(key) is some(:omitted) }

  if not knows(layers, key) { fail Refusal.no_such_line(key) }
  if layers.original is :absent {
    layers.changes.swap_remove(key)
  } else {
    layers.changes[key] = :omitted
  }
}

fn place_for(layers: Layers, in_order: Order, put: Put) -> Place {
  usual: Place? = (layers.line(put.key) else layers.original.line(put.key))?.place
  if put.spot is none and usual is some(place) { return place }

  spot = put.spot else Spot.last
  place = in_order.place_at(spot, put.key, usual) else {
    :after(earlier) = spot else panic("there's always a first and a last spot")
    fail Refusal.no_such_line(earlier)
  }

  if place.size > max_place_size { fail Refusal.crowded_spot(put.key) }
  place
}

// Many places put a line between the same two neighbors. If a line is changed to the original's
// words, and the original's place is one of those, it gets that, so that it's inherited again.
fn as_inherited(layers: Layers, in_order: Order, put: Put, take place: Place) -> Place {
  theirs = layers.original.line(put.key) else return place
  if theirs.words != put.words or theirs.place == place { return place }
  if layers.line(put.key) is some(seen) and seen.words == put.words and seen.place == place {
    return place
  }

  if in_order.has_line_between(put.key, place, theirs.place) { place } else { theirs.place }
}

fn write(edit layers: Layers, key: Key, words: Words, place: Place, cook: Int) {
  spec seen = (old layers).line(key)
  spec inherited = (old layers).original.line(key)

  claim layers.line(key) is some(line) and line.words == words and line.place == place
  claim every other: Key {
    other == key or layers.changes.get(other) == (old layers).changes.get(other)
  }

  // Moving a line or sending it again takes no credit, and nobody is credited with another's words.
  claim if seen is some(was) and was.words == words { layers.line(key)?.credit == was.credit }
  claim layers.line(key) is some(line)
    and (line.credit == cook
      or (seen is some(was) and was.words == words and was.credit == line.credit)
      or (inherited is some(theirs) and theirs.words == words and theirs.credit == line.credit))

  // A line that has changed is stored as the cook's choice, unless it's now just the original's.
  claim if layers.line(key) == seen {
    layers.changes.get(key) == (old layers).changes.get(key)
  } else if layers.line(key) == inherited {
    not layers.changes.has(key)
  } else {
    layers.changes.get(key) is some(:written(_))
  }

  credit =
    credit_for(layers.line(key), words) else credit_for(layers.original.line(key), words) else cook
  line = Line { words, place, credit }
  if layers.line(key) == some(line) { return }
  if layers.original.line(key) == some(line) {
    layers.changes.swap_remove(key)
  } else {
    layers.changes[key] = :written(line)
  }
}

fn credit_for(earlier: read Line?, words: Words) -> Int? {
  if earlier is some(line) and line.words == words { line.credit } else { none }
}
