// The rules of borrowing. A recipe is a cook's changes laid over an original. An original is stored
// the same way, as changes laid over nothing.
import unicode
import ./lines { Anchor, Key, Line, Lines, Place, ingredient_key }

pub type Original =
  | absent  // It never had one, or that was deleted.
  | hidden  // Nothing is inherited until a moderator shows it again.
  | followed(Edition)

// How one line differs from the original. The first two are the cook's choices. The others are the
// service's, and last only as long as they're needed.
pub type Change =
  | written(Line)   // The cook added this line, or replaced the original's with it.
  | omitted(Text?)  // The cook left the line out. For an ingredient, this is the name it had.
  | copied(Line)    // A copy of a line that can't be inherited any more.
  | vacant          // The original's line is held back, and there's no earlier one to show instead.

pub fn Change.is_choice(self) -> Bool {
  match self {
    :written(_) | :omitted(_) => true
    :copied(_) | :vacant => false
  }
}

pub type Changes = Map<Key, Change>

// An ingredient's key, and a name for it. A name is folded by `unicode.name_key`, so that two which
// match are equal.
pub data Naming { key: Key, folded_name: Text }

pub fn Naming.of(key: Key, line: Line) -> Naming {
  Naming { key, folded_name: unicode.name_key(line.words.text) }
}

// `familiar` has names that are left out, and that a line has since shown and lost.
// `were_held_back` has the ingredients that were held back until the original was hidden, or the
// author removed them. Either may be loaded only in part, for the lines that the original has now.
pub data Layers {
  original: Original,
  changes: Changes,
  familiar: Set<Naming> = Set(),
  were_held_back: List<Key> = [],
}

pub fn Original.line(self, key: Key) -> read Line? {
  match self {
    :followed(edition) => edition.lines.value.get(key)
    :absent | :hidden => none
  }
}

// The line that the cook sees under this key.
pub fn Layers.line(self, key: Key) -> read Line? {
  // The other claims are in terms of this function, so these say what it has to mean.
  claim if @changes.get(key) is some(:written(mine)) { result == some(mine) }
  claim if @changes.get(key) is some(:omitted(_)) { result is none }
  claim if not @changes.has(key) {
    if @original is :followed(edition) {
      result == edition.lines.value.get(key)
    } else {
      result is none
    }
  }

  change = @changes.get(key) else return @original.line(key)
  match change {
    :written(line) | :copied(line) => line
    :omitted(_) | :vacant => none
  }
}

// The keys of all the lines that the cook sees, each once.
pub fn Layers.keys(self) -> List<Key> {
  claim every key: Key { result.has(key) == (@line(key) is not none) }

  var keys = @changes.keys()
  if @original is :followed(edition) {
    keys.append(edition.lines.value.keys().filter(key => not @changes.has(key)))
  }

  keys.filter(key => @line(key) is not none)
}

// No step refers to an ingredient that's missing.
pub spec fn is_whole(layers: Layers) -> Bool {
  every key: Key { has_what_it_needs(layers, key) }
}

spec fn has_what_it_needs(layers: Layers, key: Key) -> Bool {
  if key.part == :step and layers.line(key) is some(step) {
    every slug in step.words.needs { layers.line(Key { part: :ingredient, slug }) is not none }
  } else {
    true
  }
}

// If this is a step, returns an ingredient that it needs and the recipe lacks.
fn Layers.missing_from(self, key: Key) -> Text? {
  claim (result is none) == has_what_it_needs(self, key)

  if key.part != :step { return none }
  step = try @line(key)
  copy try step.words.needs.first_where(slug => @line(ingredient_key(slug)) is none)
}

// Only a Recipe can be saved or shown.
pub type Recipe { pub readonly layers: Layers }
  claim is_whole(@layers)

pub data MissingIngredient { step: Text, ingredient: Text }

pub fn Recipe.of(take layers: Layers) -> Recipe {
  claim if succeeds { identical(result.layers, layers) } else { not is_whole(layers) }

  keys = layers.keys()
  for at, key in keys {
    invariant every done in keys[..at] { has_what_it_needs(layers, done) }

    if layers.missing_from(key) is some(ingredient) {
      fail MissingIngredient { step: key.slug, ingredient }
    }
  }

  Recipe { layers }
}

pub fn Recipe.blank() -> Recipe {
  Recipe { layers: Layers { original: :absent, changes: Map() } }
}

pub fn Recipe.line(self, key: Key) -> read Line? { @layers.line(key) }

pub fn Layers.omits(self, key: Key) -> Bool { @changes.get(key) is some(:omitted(_)) }

// ## Moving lines

// These are the same, apart from where the cook's lines and the copies stand.
pub spec fn differs_only_in_order(a: Layers, b: Layers) -> Bool {
  identical(a, Layers { ..b, changes: a.changes }) and every key: Key {
    match (a.changes.get(key), b.changes.get(key)) {
      (some(:written(x)), some(:written(y))) | (some(:copied(x)), some(:copied(y))) =>
        x.words == y.words and x.credit == y.credit
      (x, y) => x == y
    }
  }
}

// Moves a line that the recipe stores. An inherited one can't be moved.
pub fn Recipe.move(edit self, key: Key, place: Place, anchor: Anchor) {
  claim differs_only_in_order(@layers, (old self).layers)
  claim every other: Key { other == key or @line(other) == (old self).line(other) }
  claim if @layers.changes.has(key) and @line(key) is some(line) {
    line.place == place and line.anchor == anchor
  }

  if edit @layers.changes.get(key) is some(:written(line)) | some(:copied(line)) {
    line.place = place
    line.anchor = anchor
  }
}

// ## Names that are left out

// They're the same, apart from case and spaces at either end.
spec fn names_match(a: Str, b: Str) -> Bool { unicode.name_key(a) == unicode.name_key(b) }

pub spec fn leaves_out(layers: Layers, name: Str) -> Bool {
  any _, change in layers.changes {
    change is :omitted(some(left_out)) and names_match(left_out, name)
  }
}

// Showing this line would give an ingredient a name that it hasn't now, and that isn't familiar.
pub spec fn gains_name(layers: Layers, key: Key, line: Line) -> Bool {
  key.part == :ingredient
    and not (layers.line(key) is some(seen) and names_match(seen.words.text, line.words.text))
    and not layers.familiar.has(Naming { key, folded_name: unicode.name_key(line.words.text) })
}

pub spec fn brings_back(layers: Layers, key: Key, line: Line) -> Bool {
  gains_name(layers, key, line) and leaves_out(layers, line.words.text)
}

// The keys of the ingredients that are left out, by the folded name that each had.
pub fn Layers.omissions_by_name(self) -> Map<Text, List<Text>> {
  claim every folded: Text {
    result.has(folded) == any _, change in @changes {
      change is :omitted(some(name)) and unicode.name_key(name) == folded
    }
  }

  var omissions = Map<Text, List<Text>>()
  for key, change in @changes {
    if change is :omitted(some(name)) {
      omissions.get_or_insert(unicode.name_key(name), []).push(key.slug)
    }
  }

  omissions
}

// Those of an original's lines that would bring back what the cook left out.
fn Layers.bringing_back(self, offered: Lines) -> Lines {
  claim every key: Key {
    result.has(key) == (offered.get(key) is some(line) and brings_back(self, key, line))
  }

  omissions = @omissions_by_name()
  offered.filter((key, line) => {
    if key.part != :ingredient or omissions.is_empty() { return false }
    folded_name = unicode.name_key(line.words.text)
    omissions.has(folded_name)
      and not (@line(key) is some(seen) and unicode.name_key(seen.words.text) == folded_name)
      and not @familiar.has(Naming { key, folded_name })
  })
}

// This line has a name that's left out, both before and after, and it has lost that name.
spec fn loses_name(before: Layers, after: Layers, key: Key, seen: Line) -> Bool {
  key.part == :ingredient
    and leaves_out(before, seen.words.text)
    and leaves_out(after, seen.words.text)
    and not (after.line(key) is some(line) and names_match(line.words.text, seen.words.text))
}

// The names that become familiar when a version changes. It needn't store one that it still shows.
pub fn names_lost(before: Layers, after: Layers) -> List<Naming> {
  claim every key: Key {
    if before.line(key) is some(seen) and loses_name(before, after, key, seen) {
      result.has(Naming.of(key, seen))
    }
  }

  claim every lost in result {
    before.line(lost.key) is some(seen)
      and loses_name(before, after, lost.key, seen)
      and lost == Naming.of(lost.key, seen)
  }

  if not before.changes.any((_, change) => change is :omitted(some(_))) { return [] }
  renamed = before.keys().filter(
    key => key.part == :ingredient and before.line(key)?.words.text != after.line(key)?.words.text
  )
  if renamed.is_empty() { return [] }

  (were_out, are_out) = (before.omissions_by_name(), after.omissions_by_name())
  renamed.filter_map(key => {
    lost = Naming.of(key, try before.line(key))
    if after.line(key) is some(line) and Naming.of(key, line) == lost { return none }
    if were_out.has(lost.folded_name) and are_out.has(lost.folded_name) { lost } else { none }
  })
}

// The folded names that are no longer left out, and so stop being familiar.
pub fn names_let_in(before: Layers, after: Layers) -> List<Text> {
  ended = before.changes.filter_map((key, change) => {
    :omitted(some(name)) = change else return none
    if after.changes.get(key) == some(change) { none } else { unicode.name_key(name) }
  })

  if ended.is_empty() { return [] }

  are_out = after.omissions_by_name()
  Set.of(ended).keys().filter(folded_name => not are_out.has(folded_name))
}

// Whether the original has a line under this key that the service is keeping from the cook. The
// version shows a copy of what it had there before, or else is vacant.
pub fn Layers.holds_back(self, key: Key) -> Bool {
  @changes.get(key) is some(:copied(_)) | some(:vacant) and @original.line(key) is not none
}

// This ingredient is held back, or was when the version could last have inherited it.
pub spec fn is_or_was_held_back(layers: Layers, key: Key) -> Bool {
  layers.were_held_back.has(key) or (key.part == :ingredient and layers.holds_back(key))
}

pub fn Layers.are_or_were_held_back(self) -> List<Key> {
  claim every key: Key { result.has(key) == is_or_was_held_back(self, key) }

  held = @changes.filter_map((key, _) => {
    if key.part != :ingredient or not @holds_back(key) { return none }
    copy key
  })

  @were_held_back + held
}

// Lets in each ingredient that the cook went without, if no omission has its name any more.
pub fn Layers.free_ingredients(edit self) {
  claim identical(self, Layers { ..old self, changes: @changes })
  claim every key: Key {
    @changes.get(key) == if is_free(old self, key) { none } else { (old @changes).get(key) }
  }

  :followed(edition) = @original else return
  brought_back = @bringing_back(edition.lines.value)
  @changes.retain(
    (key, change) => key.part != :ingredient or change is not :vacant or brought_back.has(key)
  )
}

spec fn is_free(layers: Layers, key: Key) -> Bool {
  key.part == :ingredient
    and layers.original is :followed(_)
    and layers.changes.get(key) is some(:vacant)
    and not (layers.original.line(key) is some(line) and brings_back(layers, key, line))
}

// ## Following an original

// An original's lines at one time, as its versions inherit them. They all share one copy.
pub type Edition { pub readonly lines: Frozen<Lines> }
  claim every key, line in @lines.value {
    if key.part == :step {
      every slug in line.words.needs { @lines.value.has(Key { part: :ingredient, slug }) }
    }
  }

pub fn Recipe.as_edition(self) -> Edition {
  claim every key: Key { result.lines.value.get(key) == @line(key) }

  var all = Map<Key, Line>()
  keys = @layers.keys()
  for at, key in keys {
    invariant every any_key: Key {
      all.get(any_key) == if keys[..at].has(any_key) { @line(any_key) } else { none }
    }

    if @line(key) is some(line) { all[key] = line }
  }

  Edition { lines: Frozen.of(all) }
}

// The cook wrote this line or left it out.
spec fn is_chosen(version: Recipe, key: Key) -> Bool {
  version.layers.changes.get(key) is some(:written(_)) | some(:omitted(_))
}

// The cook left this ingredient out, or it's held back and they have no line to keep in its place.
spec fn goes_without(version: Recipe, edited: Edition, key: Key) -> Bool {
  version.layers.changes.get(key) is some(:omitted(_))
    or (version.line(key) is none
      and edited.lines.value.get(key) is some(line)
      and brings_back(version.layers, key, line))
}

// This line would bring back what the cook left out, or is a step that needs what they go without.
spec fn clashes(version: Recipe, edited: Edition, key: Key, line: Line) -> Bool {
  brings_back(version.layers, key, line)
    or (key.part == :step and any slug in line.words.needs {
      goes_without(version, edited, Key { part: :ingredient, slug })
    })
}

// This is an ingredient that one of the recipe's steps needs.
spec fn is_needed(layers: Layers, key: Key) -> Bool {
  key.part == :ingredient and any step: Key {
    step.part == :step and layers.line(step) is some(line) and line.words.needs.has(key.slug)
  }
}

// Returns this version with the words that it has once its original has become `edited`. It's
// layout.after_edit that then moves the cook's lines and the copies.
pub fn Recipe.following(self, edited: Edition) -> Recipe {
  // Whatever the author does, the cook's own lines and omissions stay, and stay theirs.
  claim every key: Key {
    if is_chosen(self, key) {
      result.line(key) == @line(key) and result.layers.changes.get(key) == @layers.changes.get(key)
    }
  }

  claim every key: Key { is_chosen(result, key) == is_chosen(self, key) }

  // Nor does an ingredient that they left out come back under any other key.
  claim every key: Key {
    if result.line(key) is some(line) { not brings_back(@layers, key, line) }
  }

  // Each of the author's other lines flows through, and isn't stored again. If it clashes, the cook
  // goes on seeing what they saw.
  claim every key, line in edited.lines.value {
    if not is_chosen(self, key) {
      if clashes(self, edited, key, line) {
        result.line(key) == @line(key)
      } else {
        result.line(key) == some(line) and not result.layers.changes.has(key)
      }
    }
  }

  // A line that the author removed goes too, unless it's an ingredient that's still needed.
  claim every key: Key {
    if not is_chosen(self, key) and not edited.lines.value.has(key) {
      result.line(key) == if is_needed(result.layers, key) { @line(key) } else { none }
    }
  }

  // Nor is it held back any longer.
  claim every key: Key {
    if result.layers.changes.get(key) is some(:vacant) { edited.lines.value.has(key) }
  }

  // But it's remembered, since the cook has to be told if it comes back and is let in.
  claim every key: Key {
    if is_or_was_held_back(@layers, key) and not edited.lines.value.has(key) {
      is_or_was_held_back(result.layers, key)
    }
  }

  // Whatever a borrower has done, it can't stop the author's edit.
  claim never panics

  claim result.layers.original is :followed(edition) and identical(edition, edited)
  claim identical(result.layers.familiar, @layers.familiar)

  var changes = @holding_back(edited)
  spec held = changes
  needed = needed_by(changes)
  for at, key in needed {
    invariant every other: Key {
      if needed[..at].has(other) and not held.has(other) and not edited.lines.value.has(other) {
        changes.get(other) is some(:copied(line)) and @line(other) == some(line)
      } else {
        changes.get(other) == held.get(other)
      }
    }

    if not changes.has(key) and not edited.lines.value.has(key) {
      changes[key] = :copied(@line(key) else panic("this version's steps had their ingredients"))
    }
  }

  were_held_back = @layers.are_or_were_held_back().filter(key => not edited.lines.value.has(key))
  Recipe {
    layers: Layers {
      original: :followed(edited),
      changes,
      familiar: @layers.familiar,
      were_held_back,
    },
  }
}

spec fn held_change(version: Recipe, edited: Edition, key: Key) -> Change? {
  if is_chosen(version, key) { return version.layers.changes.get(key) }
  line = try edited.lines.value.get(key)
  if not clashes(version, edited, key, line) { return none }
  if version.line(key) is some(seen) { :copied(seen) } else { :vacant }
}

// The cook's choices, and a change that stops each line which clashes with them from flowing
// through.
fn Recipe.holding_back(self, edited: Edition) -> Changes {
  claim every key: Key { result.get(key) == held_change(self, edited, key) }

  brought_back = @layers.bringing_back(edited.lines.value)
  var changes = @layers.changes.filter((_, change) => change.is_choice())
  for key, line in edited.lines.value {
    invariant every other: Key {
      changes.get(other)
        == if _rest.has(other) and not is_chosen(self, other) {
          none
        } else {
          held_change(self, edited, other)
        }
    }

    if changes.has(key) { continue }
    if brought_back.has(key)
        or (key.part == :step
          and line.words.needs.any(slug => @would_lack(ingredient_key(slug), brought_back))) {
      changes[key] = if @line(key) is some(seen) { :copied(seen) } else { :vacant }
    }
  }

  changes
}

fn Recipe.would_lack(self, key: Key, brought_back: Lines) -> Bool {
  @layers.omits(key) or (brought_back.has(key) and @line(key) is none)
}

// The ingredients that the steps among these changes need.
fn needed_by(changes: Changes) -> List<Key> {
  claim every key: Key {
    result.has(key)
      == (key.part == :ingredient
        and any step, change in changes { step_needs(step, change, key.slug) })
  }

  var needed = List<Key>()
  for key, change in changes {
    // So far it has just what the steps that are done need.
    invariant every other: Key {
      needed.has(other)
        == (other.part == :ingredient and any step, done in changes {
          not _rest.has(step) and step_needs(step, done, other.slug)
        })
    }

    if key.part == :step and change is :written(step) | :copied(step) {
      needed.append(step.words.needs.map(slug => ingredient_key(slug)))
    }
  }

  needed
}

spec fn step_needs(key: Key, change: Change, slug: Text) -> Bool {
  key.part == :step and change is :written(step) | :copied(step) and step.words.needs.has(slug)
}

// Like `following`, but each copy among `wanted` that would give way becomes the cook's own
// instead. So does one that stands in for an ingredient, which is then no longer held back.
pub fn Recipe.following_but_keeping(self, edited: Edition, wanted: [Key]) -> Recipe {
  claim result.layers.original is :followed(edition) and identical(edition, edited)
  claim every key in wanted {
    if @layers.changes.get(key) is some(:copied(line)) { result.line(key) == some(line) }
  }

  claim every key: Key {
    if result.line(key) is some(line) { not brings_back(@layers, key, line) }
  }

  // While the original is the same, an inherited line stays inherited.
  claim every key: Key {
    if @layers.original is :followed(edition)
        and identical(edition, edited)
        and not @layers.changes.has(key) {
      not result.layers.changes.has(key)
    }
  }

  // Nothing else becomes the cook's, and each other line is as it was or as the original has it.
  claim every key: Key {
    if is_chosen(self, key) {
      result.layers.changes.get(key) == @layers.changes.get(key)
    } else if is_chosen(result, key) {
      wanted.has(key)
        and @layers.changes.get(key) is some(:copied(line))
        and result.layers.changes.get(key) == some(:written(line))
    } else {
      result.line(key) == @line(key) or result.line(key) == edited.lines.value.get(key)
    }
  }

  otherwise = @following(edited)
  adopter = @adopting(
    wanted.filter(
      key => otherwise.line(key) != @line(key)
        or (key.part == :ingredient and otherwise.layers.holds_back(key))
    )
  )
  kept = adopter.following(edited)

  // A line that's inherited has its name and its ingredients already.
  prove every key, line in edited.lines.value {
    if @line(key) == some(line) {
      has_what_it_needs(@layers, key) and not clashes(self, edited, key, line)
    }
  }

  // Adopting can't make another copy give way. The same steps clash, and need the same ingredients.
  prove every key, line in edited.lines.value {
    clashes(adopter, edited, key, line) == clashes(self, edited, key, line)
  }

  prove every key: Key {
    if key.part == :step
        and otherwise.line(key) is some(step)
        and otherwise.line(key) == @line(key) {
      kept.line(key) == some(step)
    }
  }

  prove every key: Key {
    if is_needed(otherwise.layers, key) and not edited.lines.value.has(key) {
      is_needed(kept.layers, key)
    }
  }

  kept
}

// Returns this recipe with the copies under these keys as the cook's own.
fn Recipe.adopting(self, keys: [Key]) -> Recipe {
  claim identical(result.layers.original, @layers.original)
  claim identical(result.layers.familiar, @layers.familiar)
  claim every key: Key { result.line(key) == @line(key) }
  claim every key: Key {
    result.layers.changes.get(key) == adopted(@layers.changes, keys, key)
  }

  var changes = copy @layers.changes
  for at, key in keys {
    invariant every other: Key {
      changes.get(other) == adopted(@layers.changes, keys[..at], other)
    }

    if @layers.changes.get(key) is some(:copied(line)) { changes[key] = :written(line) }
  }

  Recipe { layers: Layers { ..copy @layers, changes } }
}

spec fn adopted(changes: Changes, keys: [Key], key: Key) -> Change? {
  if keys.has(key) and changes.get(key) is some(:copied(line)) { return :written(line) }
  changes.get(key)
}

// ## Losing an original

pub type Loss = deleted | hidden

// Returns this version with its own copy of each line that it inherited.
pub fn Recipe.after_loss(self, loss: Loss) -> Recipe {
  // It reads as it did, with the same places and credits, and needs nothing of the original.
  claim every key: Key { result.line(key) == @line(key) }
  claim result.layers.original is :absent | :hidden
  claim (result.layers.original is :hidden) == (loss == :hidden)

  // A hidden original may come back, so what the cook chose is still told from what was copied.
  claim every key: Key {
    if loss == :hidden { is_chosen(result, key) == is_chosen(self, key) }
  }

  // Nor is it forgotten what was held back, since the cook has to be told if that arrives.
  claim every key: Key {
    if loss == :hidden {
      is_or_was_held_back(result.layers, key) == is_or_was_held_back(@layers, key)
    }
  }

  // What the cook wrote stays theirs, and all that's new is a copy.
  claim every key: Key {
    if @layers.changes.get(key) is some(change)
        and (change is :written(_) or (change is :omitted(_) and loss == :hidden)) {
      result.layers.changes.get(key) == some(change)
    } else {
      result.layers.changes.get(key) is none | some(:copied(_))
    }
  }

  var changes = @layers.changes.filter((_, change) => change.outlasts(loss))
  spec lasting = changes
  keys = @layers.keys()
  for at, key in keys {
    invariant every other: Key {
      if keys[..at].has(other) and not lasting.has(other) {
        changes.get(other) is some(:copied(line)) and @line(other) == some(line)
      } else {
        changes.get(other) == lasting.get(other)
      }
    }

    if not changes.has(key) and @line(key) is some(line) { changes[key] = :copied(line) }
  }

  original: Original = match loss {
    :deleted => :absent
    :hidden => :hidden
  }

  were_held_back = if loss == :hidden { @layers.are_or_were_held_back() } else { [] }
  Recipe { layers: Layers { original, changes, familiar: @layers.familiar, were_held_back } }
}

fn Change.outlasts(self, loss: Loss) -> Bool {
  match self {
    :written(_) | :copied(_) => true
    :omitted(_) => loss == :hidden
    :vacant => false
  }
}
