// Which of an original's lines are kept from a borrower. These are the terms:
//
// - A line *clashes* if it would break a rule to inherit it. Either it's an ingredient that *brings
//   back* a name which the cook left out, or it's a step that needs one which they go without.
// - It's then *held back*, until it stops clashing or the cook makes a choice about its key.
// - Meanwhile the version stores a change under that key: `copied`, with the line that it showed
//   before, or `vacant` if it showed none. But not every copy is for a line that's held back.
//   Others are of an ingredient that the author removed, or from an original that's hidden or
//   deleted.
// - A copy or a vacancy *gives way* once it isn't needed, unlike the cook's own choices.
// - Only a line that a followed original has can be held back. So once the original is hidden, or
//   the author removes an ingredient, it's listed as one that *was held back*. If it ever arrives,
//   that's news.
part of recipe

// ## What is held back

// Whether the original has a line under this key that the service is keeping from the cook. The
// version shows a copy of what it had there before, or else is vacant.
pub fn Layers.holds_back(self, key: Key) -> Bool {
  @changes.get(key) is some(:copied(_)) | some(:vacant) and @original.line(key) is not none
}

// This ingredient is held back, or was when the version could last have inherited it.
pub spec fn is_or_was_held_back(layers: Layers, key: Key) -> Bool {
  layers.were_held_back.has(key) or (key.part == :ingredient and layers.holds_back(key))
}

pub fn Layers.are_or_were_held_back(self) -> List<Key> {
  claim every key: Key { result.has(key) == is_or_was_held_back(self, key) }

  held = @changes.filter_map((key, _) => {
    if key.part != :ingredient or not @holds_back(key) { return none }
    copy key
  })

  @were_held_back + held
}

// ## Holding lines back

// The cook left this ingredient out, or it's held back and they have no line to keep in its place.
spec fn goes_without(version: Recipe, edited: Edition, key: Key) -> Bool {
  version.layers.changes.get(key) is some(:omitted(_))
    or (version.line(key) is none
      and edited.lines.value.get(key) is some(line)
      and brings_back(version.layers, key, line))
}

// This line would bring back what the cook left out, or is a step that needs what they go without.
spec fn clashes(version: Recipe, edited: Edition, key: Key, line: Line) -> Bool {
  brings_back(version.layers, key, line)
    or (key.part == :step and any slug in line.words.needs {
      goes_without(version, edited, Key { part: :ingredient, slug })
    })
}

spec fn held_change(version: Recipe, edited: Edition, key: Key) -> Change? {
  if is_chosen(version, key) { return version.layers.changes.get(key) }
  line = try edited.lines.value.get(key)
  if not clashes(version, edited, key, line) { return none }
  if version.line(key) is some(seen) { :copied(seen) } else { :vacant }
}

// The cook's choices, and a change that stops each line which clashes with them from flowing
// through.
fn Recipe.holding_back(self, edited: Edition) -> Changes {
  claim every key: Key { result.get(key) == held_change(self, edited, key) }

  brought_back = @layers.bringing_back(edited.lines.value)
  var changes = @layers.changes.filter((_, change) => change.is_choice())
  for key, line in edited.lines.value {
    invariant every other: Key {
      changes.get(other)
        == if _rest.has(other) and not is_chosen(self, other) {
          none
        } else {
          held_change(self, edited, other)
        }
    }

    if changes.has(key) { continue }
    if brought_back.has(key)
        or (key.part == :step
          and line.words.needs.any(slug => @would_lack(ingredient_key(slug), brought_back))) {
      changes[key] = if @line(key) is some(seen) { :copied(seen) } else { :vacant }
    }
  }

  changes
}

fn Recipe.would_lack(self, key: Key, brought_back: Lines) -> Bool {
  @layers.omits(key) or (brought_back.has(key) and @line(key) is none)
}

// ## Letting them in

// Lets in each ingredient that the cook went without, if no omission has its name any more.
pub fn Layers.free_ingredients(edit self) {
  claim identical(self, Layers { ..old self, changes: @changes })
  claim every key: Key {
    @changes.get(key) == if is_free(old self, key) { none } else { (old @changes).get(key) }
  }

  :followed(edition) = @original else return
  brought_back = @bringing_back(edition.lines.value)
  @changes.retain(
    (key, change) => key.part != :ingredient or change is not :vacant or brought_back.has(key)
  )
}

spec fn is_free(layers: Layers, key: Key) -> Bool {
  key.part == :ingredient
    and layers.original is :followed(_)
    and layers.changes.get(key) is some(:vacant)
    and not (layers.original.line(key) is some(line) and brings_back(layers, key, line))
}
