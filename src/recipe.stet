// The rules of borrowing. A recipe is a cook's changes laid over an original. An original is stored
// the same way, as changes laid over nothing.
import ./lines { Key, Line, Lines, ingredient_key }

pub type Original =
  | absent                   // It never had one, or that was deleted.
  | followed(Frozen<Lines>)  // All of an original's versions share its lines.

// How one line differs from the original.
pub type Change =
  | written(Line)  // The cook added this line, or replaced the original's with it.
  | omitted        // The cook left the line out.

pub type Changes = Map<Key, Change>

pub data Layers { original: Original, changes: Changes }

pub fn Original.line(self, key: Key) -> read Line? {
  match self {
    :followed(inherited) => inherited.value.get(key)
    :absent => none
  }
}

// The line that the cook sees under this key.
pub fn Layers.line(self, key: Key) -> read Line? {
  change = @changes.get(key) else return @original.line(key)
  match change {
    :written(line) => line
    :omitted => none
  }
}

// The keys of all the lines that the cook sees, each once.
pub fn Layers.keys(self) -> List<Key> {
  claim every key: Key { result.has(key) == (@line(key) is not none) }

  var keys = @changes.keys()
  if @original is :followed(inherited) {
    keys.append(inherited.value.keys().filter(key => not @changes.has(key)))
  }

  keys.filter(key => @line(key) is not none)
}

// No step refers to an ingredient that's missing.
pub spec fn is_whole(layers: Layers) -> Bool {
  every key: Key { has_what_it_needs(layers, key) }
}

spec fn has_what_it_needs(layers: Layers, key: Key) -> Bool {
  if key.part == :step and layers.line(key) is some(step) {
    every name in step.words.needs { layers.line(Key { part: :ingredient, name }) is not none }
  } else {
    true
  }
}

// If this is a step, returns an ingredient that it needs and the recipe lacks.
fn Layers.missing_from(self, key: Key) -> Text? {
  claim (result is none) == has_what_it_needs(self, key)

  if key.part != :step { return none }
  step = try @line(key)
  copy try step.words.needs.first_where(name => @line(ingredient_key(name)) is none)
}

// Only a Recipe can be saved or shown.
pub type Recipe { pub readonly layers: Layers }
  claim is_whole(@layers)

pub data MissingIngredient { step: Text, ingredient: Text }

pub fn Recipe.of(take layers: Layers) -> Recipe {
  claim if succeeds { identical(result.layers, layers) } else { not is_whole(layers) }

  keys = layers.keys()
  for at, key in keys {
    invariant every done in keys[..at] { has_what_it_needs(layers, done) }

    if layers.missing_from(key) is some(ingredient) {
      fail MissingIngredient { step: key.name, ingredient }
    }
  }

  Recipe { layers }
}

pub fn Recipe.line(self, key: Key) -> read Line? { @layers.line(key) }
