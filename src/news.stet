// The rules of a version's news: how the original's words differ from what its cook last read.
import codec
import json
import sha256
import ./lines { Key, Words }
import ./recipe { Layers, Recipe }

// One of an original's lines, at two times. Its words are none when there's no such line.
pub data Item { key: Key, was: Words?, now: Words? }

// The lines whose words an author's edit has changed.
pub fn between(before: Recipe, after: Recipe) -> List<Item> {
  claim every key: Key {
    before.line(key)?.words == after.line(key)?.words
      or result.has(Item { key, was: before.line(key)?.words, now: after.line(key)?.words })
  }

  claim every item in result {
    item.was != item.now
      and item.was == before.line(item.key)?.words
      and item.now == after.line(item.key)?.words
  }

  keys = before.layers.keys() + after.layers.keys().filter(key => before.line(key) is none)
  keys
    .map(key => Item { key, was: before.line(key)?.words, now: after.line(key)?.words })
    .filter(item => item.was != item.now)
}

// The version now inherits this ingredient, which was held back, and has other words for it.
spec fn has_arrived(before: Layers, after: Layers, key: Key) -> Bool {
  recipe.is_or_was_held_back(before, key)
    and not after.changes.has(key)
    and after.line(key) is some(line)
    and before.line(key)?.words != line.words
}

// The ingredients that have stopped being held back, with what the version showed as `was`. The
// cook needn't be told of those that they `asked` for.
pub fn arrivals(before: Layers, after: Layers, asked: [Key]) -> List<Item> {
  claim every key: Key {
    if has_arrived(before, after, key) and not asked.has(key) {
      result.has(Item { key, was: before.line(key)?.words, now: after.line(key)?.words })
    }
  }

  claim every item in result {
    has_arrived(before, after, item.key) and not asked.has(item.key)
  }

  before.are_or_were_held_back()
    .filter(key => not after.changes.has(key) and not asked.has(key))
    .map(key => Item { key, was: before.line(key)?.words, now: after.line(key)?.words })
    .filter(item => item.now is not none and item.was != item.now)
}

// What a line said when the cook last caught up with it. There's one only while that's out of date.
//
// An ingredient that has arrived has two pasts: what the version showed, and what the cook last
// read of the original. If the author goes back to one, it still differs from the other, its
// `fallback`.
pub data Unread { key: Key, was: Words?, fallback: Words?? = none }

// A version's news, in the order that it's shown.
pub fn items(version: Layers, unread: [Unread]) -> List<Item> {
  // Nothing is told of an original that's hidden or deleted, whatever is stored.
  claim version.original is :followed(_) or result.is_empty()

  claim if version.original is :followed(_) {
    result.size == unread.size and every line in unread {
      result.has(line.item(version.original.line(line.key)?.words))
    }
  }

  if version.original is not :followed(_) { return [] }
  unread
    .map(line => line.item(version.original.line(line.key)?.words))
    .sorted_by(item => (Int(item.key.part), item.key.slug[..]))
}

fn Unread.item(self, now: Words?) -> Item {
  claim result.key == @key and result.now == now
  claim result.was == @was or (@was == now and @fallback == some(result.was))

  Item { key: @key, was: if @was == now and @fallback is some(other) { other } else { @was }, now }
}

// ## Marks

// A mark needn't be secret, since it's only compared with news that its sender may read. Clients
// hold on to marks, so a change to what's hashed would make theirs stop working.
pub fn Item.mark(self, version_id: Int) -> Text {
  meaning: List<Text?> = [
    "{version_id}",
    @key.part.name,
    @key.slug,
    @was?.text,
    @was?.amount,
    @now?.text,
    @now?.amount,
  ]
  codec.hex(sha256.sha256(json.encode(meaning))[..16])
}

pub data Marked { cleared: List<Key>, left: List<Item> }

pub fn marked(all: [Item], version_id: Int, marks: Set<Text>) -> Marked {
  claim every key: Key {
    result.cleared.has(key)
      == any item in all { item.key == key and marks.has(item.mark(version_id)) }
  }

  claim every item in all {
    result.left.has(item) == not marks.has(item.mark(version_id))
  }

  claim every item in result.left { all.has(item) }

  Marked {
    cleared: all.filter(item => marks.has(item.mark(version_id))).map(item => item.key),
    left: all.filter(item => not marks.has(item.mark(version_id))),
  }
}

// ## What an item means for the version

pub type Outcome = own | omitted | held_back | copied | followed

pub fn outcome(version: Layers, key: Key) -> Outcome {
  // A cook is never told that they have the author's line when they haven't.
  claim if result == :followed { version.line(key) == version.original.line(key) }

  claim (result == :own) == (version.changes.get(key) is some(:written(_)))
  claim (result == :omitted) == (version.changes.get(key) is some(:omitted(_)))
  claim if version.holds_back(key) { result == :held_back }
  claim if result == :copied {
    version.line(key) is not none and version.original.line(key) is none
  }

  change = version.changes.get(key) else return :followed
  match change {
    :written(_) => :own
    :omitted(_) => :omitted
    :vacant => :held_back
    :copied(_) => if version.holds_back(key) { :held_back } else { :copied }
  }
}

// The keys of the cook's own steps, by the key of each ingredient that they refer to.
pub fn own_steps_by_ingredient(version: Layers) -> Map<Text, Set<Text>> {
  var steps = Map<Text, Set<Text>>()
  for key, change in version.changes {
    if key.part == :step and change is :written(step) {
      for slug in step.words.needs { steps.get_or_insert(slug, Set()).add(key.slug) }
    }
  }

  steps
}
