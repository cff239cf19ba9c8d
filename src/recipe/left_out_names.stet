// An ingredient that a cook leaves out stays out under its name, and not just under its key. The
// exception is a name that's familiar: the version has shown it under that key since it was left
// out.
part of recipe

// An ingredient's key, and a name for it. A name is folded by `unicode.name_key`, so that two which
// match are equal.
pub data Naming { key: Key, folded_name: Text }

pub fn Naming.of(key: Key, line: Line) -> Naming {
  Naming { key, folded_name: unicode.name_key(line.words.text) }
}

// They're the same, apart from case and spaces at either end.
spec fn names_match(a: Str, b: Str) -> Bool { unicode.name_key(a) == unicode.name_key(b) }

pub spec fn leaves_out(layers: Layers, name: Str) -> Bool {
  any _, change in layers.changes {
    change is :omitted(some(left_out)) and names_match(left_out, name)
  }
}

// Showing this line would give an ingredient a name that it hasn't now, and that isn't familiar.
pub spec fn gains_name(layers: Layers, key: Key, line: Line) -> Bool {
  key.part == :ingredient
    and not (layers.line(key) is some(seen) and names_match(seen.words.text, line.words.text))
    and not layers.familiar.has(Naming { key, folded_name: unicode.name_key(line.words.text) })
}

pub spec fn brings_back(layers: Layers, key: Key, line: Line) -> Bool {
  gains_name(layers, key, line) and leaves_out(layers, line.words.text)
}

// The keys of the ingredients that are left out, by the folded name that each had.
pub fn Layers.omissions_by_name(self) -> Map<Text, List<Text>> {
  claim every folded: Text {
    result.has(folded) == any _, change in @changes {
      change is :omitted(some(name)) and unicode.name_key(name) == folded
    }
  }

  var omissions = Map<Text, List<Text>>()
  for key, change in @changes {
    if change is :omitted(some(name)) {
      omissions.get_or_insert(unicode.name_key(name), []).push(key.slug)
    }
  }

  omissions
}

// Those of an original's lines that would bring back what the cook left out.
fn Layers.bringing_back(self, offered: Lines) -> Lines {
  claim every key: Key {
    result.has(key) == (offered.get(key) is some(line) and brings_back(self, key, line))
  }

  omissions = @omissions_by_name()
  offered.filter((key, line) => {
    if key.part != :ingredient or omissions.is_empty() { return false }
    folded_name = unicode.name_key(line.words.text)
    omissions.has(folded_name)
      and not (@line(key) is some(seen) and unicode.name_key(seen.words.text) == folded_name)
      and not @familiar.has(Naming { key, folded_name })
  })
}

// This line has a name that's left out, both before and after, and it has lost that name.
spec fn loses_name(before: Layers, after: Layers, key: Key, seen: Line) -> Bool {
  key.part == :ingredient
    and leaves_out(before, seen.words.text)
    and leaves_out(after, seen.words.text)
    and not (after.line(key) is some(line) and names_match(line.words.text, seen.words.text))
}

// The names that become familiar when a version changes. It needn't store one that it still shows.
pub fn names_lost(before: Layers, after: Layers) -> List<Naming> {
  claim every key: Key {
    if before.line(key) is some(seen) and loses_name(before, after, key, seen) {
      result.has(Naming.of(key, seen))
    }
  }

  claim every lost in result {
    before.line(lost.key) is some(seen)
      and loses_name(before, after, lost.key, seen)
      and lost == Naming.of(lost.key, seen)
  }

  if not before.changes.any((_, change) => change is :omitted(some(_))) { return [] }
  renamed = before.keys().filter(
    key => key.part == :ingredient and before.line(key)?.words.text != after.line(key)?.words.text
  )
  if renamed.is_empty() { return [] }

  (were_out, are_out) = (before.omissions_by_name(), after.omissions_by_name())
  renamed.filter_map(key => {
    lost = Naming.of(key, try before.line(key))
    if after.line(key) is some(line) and Naming.of(key, line) == lost { return none }
    if were_out.has(lost.folded_name) and are_out.has(lost.folded_name) { lost } else { none }
  })
}

// The folded names that are no longer left out, and so stop being familiar.
pub fn names_let_in(before: Layers, after: Layers) -> List<Text> {
  ended = before.changes.filter_map((key, change) => {
    :omitted(some(name)) = change else return none
    if after.changes.get(key) == some(change) { none } else { unicode.name_key(name) }
  })

  if ended.is_empty() { return [] }

  are_out = after.omissions_by_name()
  Set.of(ended).keys().filter(folded_name => not are_out.has(folded_name))
}
