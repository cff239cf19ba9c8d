// The rules of borrowing. A recipe is a cook's changes laid over an original. An original is stored
// the same way, as changes laid over nothing.
//
// This file says what a recipe is made of, and which lines it shows. Its parts in recipe/ say what
// the original does to it.
part recipe/following, recipe/held_back, recipe/left_out_names, recipe/losing

import unicode
import ./lines { Anchor, Key, Line, Lines, Place, ingredient_key }

pub type Original =
  | absent  // It never had one, or that was deleted.
  | hidden  // Nothing is inherited until a moderator shows it again.
  | followed(Edition)

// How one line differs from the original. The first two are the cook's choices. The others are the
// service's, and last only as long as they're needed.
pub type Change =
  | written(Line)   // The cook added this line, or replaced the original's with it.
  | omitted(Text?)  // The cook left the line out. For an ingredient, this is the name it had.
  | copied(Line)    // A copy of a line that can't be inherited any more.
  | vacant          // The original's line is held back, and there's no earlier one to show instead.

pub fn Change.is_choice(self) -> Bool {
  match self {
    :written(_) | :omitted(_) => true
    :copied(_) | :vacant => false
  }
}

pub type Changes = Map<Key, Change>

// `familiar` has names that are left out, and that a line has since shown and lost.
// `were_held_back` has the ingredients that were held back until the original was hidden, or the
// author removed them. Either may be loaded only in part, for the lines that the original has now.
pub data Layers {
  original: Original,
  changes: Changes,
  familiar: Set<Naming> = Set(),
  were_held_back: List<Key> = [],
}

pub fn Original.line(self, key: Key) -> read Line? {
  match self {
    :followed(edition) => edition.lines.value.get(key)
    :absent | :hidden => none
  }
}

// The line that the cook sees under this key.
pub fn Layers.line(self, key: Key) -> read Line? {
  // The other claims are in terms of this function, so these say what it has to mean.
  claim if @changes.get(key) is some(:written(mine)) { result == some(mine) }
  claim if @changes.get(key) is some(:omitted(_)) { result is none }
  claim if not @changes.has(key) {
    if @original is :followed(edition) {
      result == edition.lines.value.get(key)
    } else {
      result is none
    }
  }

  change = @changes.get(key) else return @original.line(key)
  match change {
    :written(line) | :copied(line) => line
    :omitted(_) | :vacant => none
  }
}

// The keys of all the lines that the cook sees, each once.
pub fn Layers.keys(self) -> List<Key> {
  claim every key: Key { result.has(key) == (@line(key) is not none) }

  var keys = @changes.keys()
  if @original is :followed(edition) {
    keys.append(edition.lines.value.keys().filter(key => not @changes.has(key)))
  }

  keys.filter(key => @line(key) is not none)
}

// No step refers to an ingredient that's missing.
pub spec fn is_whole(layers: Layers) -> Bool {
  every key: Key { has_what_it_needs(layers, key) }
}

spec fn has_what_it_needs(layers: Layers, key: Key) -> Bool {
  if key.part == :step and layers.line(key) is some(step) {
    every slug in step.words.needs { layers.line(Key { part: :ingredient, slug }) is not none }
  } else {
    true
  }
}

// If this is a step, returns an ingredient that it needs and the recipe lacks.
fn Layers.missing_from(self, key: Key) -> Text? {
  claim (result is none) == has_what_it_needs(self, key)

  if key.part != :step { return none }
  step = try @line(key)
  copy try step.words.needs.first_where(slug => @line(ingredient_key(slug)) is none)
}

// Only a Recipe can be saved or shown.
pub type Recipe { pub readonly layers: Layers }
  claim is_whole(@layers)

pub data MissingIngredient { step: Text, ingredient: Text }

pub fn Recipe.of(take layers: Layers) -> Recipe {
  claim if succeeds { identical(result.layers, layers) } else { not is_whole(layers) }

  keys = layers.keys()
  for at, key in keys {
    invariant every done in keys[..at] { has_what_it_needs(layers, done) }

    if layers.missing_from(key) is some(ingredient) {
      fail MissingIngredient { step: key.slug, ingredient }
    }
  }

  Recipe { layers }
}

pub fn Recipe.blank() -> Recipe {
  Recipe { layers: Layers { original: :absent, changes: Map() } }
}

pub fn Recipe.line(self, key: Key) -> read Line? { @layers.line(key) }

pub fn Layers.omits(self, key: Key) -> Bool { @changes.get(key) is some(:omitted(_)) }

// Whether this key is the recipe's or its original's, even if the recipe shows no line under it.
pub fn Layers.knows(self, key: Key) -> Bool { @changes.has(key) or @original.line(key) is not none }

// The cook wrote this line or left it out.
spec fn is_chosen(version: Recipe, key: Key) -> Bool {
  version.layers.changes.get(key) is some(:written(_)) | some(:omitted(_))
}

// ## Moving lines

// These are the same, apart from where the cook's lines and the copies stand.
pub spec fn differs_only_in_order(a: Layers, b: Layers) -> Bool {
  identical(a, Layers { ..b, changes: a.changes }) and every key: Key {
    match (a.changes.get(key), b.changes.get(key)) {
      (some(:written(x)), some(:written(y))) | (some(:copied(x)), some(:copied(y))) =>
        x.words == y.words and x.credit == y.credit
      (x, y) => x == y
    }
  }
}

// Moves a line that the recipe stores. An inherited one can't be moved.
pub fn Recipe.move(edit self, key: Key, place: Place, anchor: Anchor) {
  claim differs_only_in_order(@layers, (old self).layers)
  claim every other: Key { other == key or @line(other) == (old self).line(other) }
  claim if @layers.changes.has(key) and @line(key) is some(line) {
    line.place == place and line.anchor == anchor
  }

  if edit @layers.changes.get(key) is some(:written(line)) | some(:copied(line)) {
    line.place = place
    line.anchor = anchor
  }
}

// ## Editions

// An original's lines at one time, as its versions inherit them. They all share one copy.
pub type Edition { pub readonly lines: Frozen<Lines> }
  claim every key, line in @lines.value {
    if key.part == :step {
      every slug in line.words.needs { @lines.value.has(Key { part: :ingredient, slug }) }
    }
  }

pub fn Recipe.as_edition(self) -> Edition {
  claim every key: Key { result.lines.value.get(key) == @line(key) }

  var all = Map<Key, Line>()
  keys = @layers.keys()
  for at, key in keys {
    invariant every any_key: Key {
      all.get(any_key) == if keys[..at].has(any_key) { @line(any_key) } else { none }
    }

    if @line(key) is some(line) { all[key] = line }
  }

  Edition { lines: Frozen.of(all) }
}
