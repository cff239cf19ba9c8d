// The rules of a version's news: how the original's words differ from what its cook last read.
//
// Two things make news: a Revision by the author, and the Arrival of an ingredient that was held
// back. Either leaves a line Unread, and that's shown to the cook as an Item.
import codec
import json
import sha256
import ./lines { Key, Words }
import ./recipe { Layers, Recipe }

// ## What makes news

// What an author's edit did to one line. Its words are none when there's no such line.
pub data Revision { key: Key, was: Words?, now: Words? }

// The lines whose words an author's edit has changed.
pub fn revisions(before: Recipe, after: Recipe) -> List<Revision> {
  claim every key: Key {
    before.line(key)?.words == after.line(key)?.words
      or result.has(Revision { key, was: before.line(key)?.words, now: after.line(key)?.words })
  }

  claim every revision in result {
    revision.was != revision.now
      and revision.was == before.line(revision.key)?.words
      and revision.now == after.line(revision.key)?.words
  }

  keys = before.layers.keys() + after.layers.keys().filter(key => before.line(key) is none)
  keys
    .map(key => Revision { key, was: before.line(key)?.words, now: after.line(key)?.words })
    .filter(revision => revision.was != revision.now)
}

// An ingredient that has stopped being held back. `shown` is what the version had in its place.
pub data Arrival { key: Key, shown: Words?, now: Words }

// The version now inherits this ingredient, which was held back, and has other words for it.
spec fn has_arrived(before: Layers, after: Layers, key: Key) -> Bool {
  recipe.is_or_was_held_back(before, key)
    and not after.changes.has(key)
    and after.line(key) is some(line)
    and before.line(key)?.words != line.words
}

// The ingredients that arrive when a version changes. The cook needn't be told of those that they
// `asked` for.
pub fn arrivals(before: Layers, after: Layers, asked: [Key]) -> List<Arrival> {
  claim every key: Key {
    if has_arrived(before, after, key) and not asked.has(key) {
      after.line(key) is some(line)
        and result.has(Arrival { key, shown: before.line(key)?.words, now: line.words })
    }
  }

  claim every arrival in result {
    has_arrived(before, after, arrival.key) and not asked.has(arrival.key)
  }

  before.are_or_were_held_back()
    .filter(key => not after.changes.has(key) and not asked.has(key))
    .filter_map(key => {
      now = (try after.line(key)).words
      Arrival { key, shown: before.line(key)?.words, now }
    })
    .filter(arrival => arrival.shown != arrival.now)
}

// ## What's unread

// The earlier words that a line's news is told against. They're none if there was no such line.
//
// Most lines have one past, which is what the cook last read of the original, and stop being news
// if the author goes back to it. An ingredient that has arrived also has what the version showed.
// If those differ, the author can only go back to one, so it stays news. `first` is the one that
// the cook was told of first.
pub type Past = one(Words?) | two(first: Words?, second: Words?)

// A line of the original's that a version's cook has yet to catch up with.
pub data Unread { key: Key, past: Past }

// ## What the cook is shown

// An unread line, with one of its pasts and the original's words today.
pub data Item { key: Key, was: Words?, now: Words? }

// A version's news, in the order that it's shown.
pub fn items(version: Layers, unread: [Unread]) -> List<Item> {
  // Nothing is told of an original that's hidden or deleted, whatever is stored.
  claim version.original is :followed(_) or result.is_empty()

  claim if version.original is :followed(_) {
    result.size == unread.size and every line in unread {
      result.has(line.item(version.original.line(line.key)?.words))
    }
  }

  if version.original is not :followed(_) { return [] }
  unread
    .map(line => line.item(version.original.line(line.key)?.words))
    .sorted_by(item => (Int(item.key.part), item.key.slug[..]))
}

fn Unread.item(self, now: Words?) -> Item {
  claim result.key == @key and result.now == now
  claim match @past {
    :one(only) => result.was == only
    :two(first, second) => result.was == first or (first == now and result.was == second)
  }

  was = match @past {
    :one(only) => only
    :two(first, second) => if first == now { second } else { first }
  }

  Item { key: @key, was, now }
}

// ## Marks

// A mark needn't be secret, since it's only compared with news that its sender may read. Clients
// hold on to marks, so a change to what's hashed would make theirs stop working.
pub fn Item.mark(self, version_id: Int) -> Text {
  meaning: List<Text?> = [
    "{version_id}",
    @key.part.name,
    @key.slug,
    @was?.text,
    @was?.amount,
    @now?.text,
    @now?.amount,
  ]
  codec.hex(sha256.sha256(json.encode(meaning))[..16])
}

pub data Marked { cleared: List<Key>, left: List<Item> }

pub fn marked(all: [Item], version_id: Int, marks: Set<Text>) -> Marked {
  claim every key: Key {
    result.cleared.has(key)
      == any item in all { item.key == key and marks.has(item.mark(version_id)) }
  }

  claim every item in all {
    result.left.has(item) == not marks.has(item.mark(version_id))
  }

  claim every item in result.left { all.has(item) }

  Marked {
    cleared: all.filter(item => marks.has(item.mark(version_id))).map(item => item.key),
    left: all.filter(item => not marks.has(item.mark(version_id))),
  }
}

// ## What an item means for the version

pub type Outcome = own | omitted | held_back | copied | followed

pub fn outcome(version: Layers, key: Key) -> Outcome {
  // A cook is never told that they have the author's line when they haven't.
  claim if result == :followed { version.line(key) == version.original.line(key) }

  claim (result == :own) == (version.changes.get(key) is some(:written(_)))
  claim (result == :omitted) == (version.changes.get(key) is some(:omitted(_)))
  claim if version.holds_back(key) { result == :held_back }
  claim if result == :copied {
    version.line(key) is not none and version.original.line(key) is none
  }

  change = version.changes.get(key) else return :followed
  match change {
    :written(_) => :own
    :omitted(_) => :omitted
    :vacant => :held_back
    :copied(_) => if version.holds_back(key) { :held_back } else { :copied }
  }
}

// The keys of the cook's own steps, by the key of each ingredient that they refer to.
pub fn own_steps_by_ingredient(version: Layers) -> Map<Text, Set<Text>> {
  var steps = Map<Text, Set<Text>>()
  for key, change in version.changes {
    if key.part == :step and change is :written(step) {
      for slug in step.words.needs { steps.get_or_insert(slug, Set()).add(key.slug) }
    }
  }

  steps
}
