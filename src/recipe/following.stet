// What an author's edit does to the words of a version.
part of recipe

// This is an ingredient that one of the recipe's steps needs.
spec fn is_needed(layers: Layers, key: Key) -> Bool {
  key.part == :ingredient and any step: Key {
    step.part == :step and layers.line(step) is some(line) and line.words.needs.has(key.slug)
  }
}

// Returns this version with the words that it has once its original has become `edited`. It's
// layout.after_edit that then moves the cook's lines and the copies.
pub fn Recipe.following(self, edited: Edition) -> Recipe {
  // Whatever the author does, the cook's own lines and omissions stay, and stay theirs.
  claim every key: Key {
    if is_chosen(self, key) {
      result.line(key) == @line(key) and result.layers.changes.get(key) == @layers.changes.get(key)
    }
  }

  claim every key: Key { is_chosen(result, key) == is_chosen(self, key) }

  // Nor does an ingredient that they left out come back under any other key.
  claim every key: Key {
    if result.line(key) is some(line) { not brings_back(@layers, key, line) }
  }

  // Each of the author's other lines flows through, and isn't stored again. If it clashes, the cook
  // goes on seeing what they saw.
  claim every key, line in edited.lines.value {
    if not is_chosen(self, key) {
      if clashes(self, edited, key, line) {
        result.line(key) == @line(key)
      } else {
        result.line(key) == some(line) and not result.layers.changes.has(key)
      }
    }
  }

  // A line that the author removed goes too, unless it's an ingredient that's still needed.
  claim every key: Key {
    if not is_chosen(self, key) and not edited.lines.value.has(key) {
      result.line(key) == if is_needed(result.layers, key) { @line(key) } else { none }
    }
  }

  // Nor is it held back any longer.
  claim every key: Key {
    if result.layers.changes.get(key) is some(:vacant) { edited.lines.value.has(key) }
  }

  // But it's remembered, since the cook has to be told if it comes back and is let in.
  claim every key: Key {
    if is_or_was_held_back(@layers, key) and not edited.lines.value.has(key) {
      is_or_was_held_back(result.layers, key)
    }
  }

  // Whatever a borrower has done, it can't stop the author's edit.
  claim never panics

  claim result.layers.original is :followed(edition) and identical(edition, edited)
  claim identical(result.layers.familiar, @layers.familiar)

  var changes = @holding_back(edited)
  spec held = changes
  needed = needed_by(changes)
  for at, key in needed {
    invariant every other: Key {
      if needed[..at].has(other) and not held.has(other) and not edited.lines.value.has(other) {
        changes.get(other) is some(:copied(line)) and @line(other) == some(line)
      } else {
        changes.get(other) == held.get(other)
      }
    }

    if not changes.has(key) and not edited.lines.value.has(key) {
      changes[key] = :copied(@line(key) else panic("this version's steps had their ingredients"))
    }
  }

  were_held_back = @layers.are_or_were_held_back().filter(key => not edited.lines.value.has(key))
  Recipe {
    layers: Layers {
      original: :followed(edited),
      changes,
      familiar: @layers.familiar,
      were_held_back,
    },
  }
}

// The ingredients that the steps among these changes need.
fn needed_by(changes: Changes) -> List<Key> {
  claim every key: Key {
    result.has(key)
      == (key.part == :ingredient
        and any step, change in changes { step_needs(step, change, key.slug) })
  }

  var needed = List<Key>()
  for key, change in changes {
    // So far it has just what the steps that are done need.
    invariant every other: Key {
      needed.has(other)
        == (other.part == :ingredient and any step, done in changes {
          not _rest.has(step) and step_needs(step, done, other.slug)
        })
    }

    if key.part == :step and change is :written(step) | :copied(step) {
      needed.append(step.words.needs.map(slug => ingredient_key(slug)))
    }
  }

  needed
}

spec fn step_needs(key: Key, change: Change, slug: Text) -> Bool {
  key.part == :step and change is :written(step) | :copied(step) and step.words.needs.has(slug)
}

// Like `following`, but each copy among `wanted` that would give way becomes the cook's own
// instead. So does one that stands in for an ingredient, which is then no longer held back.
pub fn Recipe.following_but_keeping(self, edited: Edition, wanted: [Key]) -> Recipe {
  claim result.layers.original is :followed(edition) and identical(edition, edited)
  claim every key in wanted {
    if @layers.changes.get(key) is some(:copied(line)) { result.line(key) == some(line) }
  }

  claim every key: Key {
    if result.line(key) is some(line) { not brings_back(@layers, key, line) }
  }

  // While the original is the same, an inherited line stays inherited.
  claim every key: Key {
    if @layers.original is :followed(edition)
        and identical(edition, edited)
        and not @layers.changes.has(key) {
      not result.layers.changes.has(key)
    }
  }

  // Nothing else becomes the cook's, and each other line is as it was or as the original has it.
  claim every key: Key {
    if is_chosen(self, key) {
      result.layers.changes.get(key) == @layers.changes.get(key)
    } else if is_chosen(result, key) {
      wanted.has(key)
        and @layers.changes.get(key) is some(:copied(line))
        and result.layers.changes.get(key) == some(:written(line))
    } else {
      result.line(key) == @line(key) or result.line(key) == edited.lines.value.get(key)
    }
  }

  otherwise = @following(edited)
  adopter = @adopting(
    wanted.filter(
      key => otherwise.line(key) != @line(key)
        or (key.part == :ingredient and otherwise.layers.holds_back(key))
    )
  )
  kept = adopter.following(edited)

  // A line that's inherited has its name and its ingredients already.
  prove every key, line in edited.lines.value {
    if @line(key) == some(line) {
      has_what_it_needs(@layers, key) and not clashes(self, edited, key, line)
    }
  }

  // Adopting can't make another copy give way. The same steps clash, and need the same ingredients.
  prove every key, line in edited.lines.value {
    clashes(adopter, edited, key, line) == clashes(self, edited, key, line)
  }

  prove every key: Key {
    if key.part == :step
        and otherwise.line(key) is some(step)
        and otherwise.line(key) == @line(key) {
      kept.line(key) == some(step)
    }
  }

  prove every key: Key {
    if is_needed(otherwise.layers, key) and not edited.lines.value.has(key) {
      is_needed(kept.layers, key)
    }
  }

  kept
}

// Returns this recipe with the copies under these keys as the cook's own.
fn Recipe.adopting(self, keys: [Key]) -> Recipe {
  claim identical(result.layers.original, @layers.original)
  claim identical(result.layers.familiar, @layers.familiar)
  claim every key: Key { result.line(key) == @line(key) }
  claim every key: Key {
    result.layers.changes.get(key) == adopted(@layers.changes, keys, key)
  }

  var changes = copy @layers.changes
  for at, key in keys {
    invariant every other: Key {
      changes.get(other) == adopted(@layers.changes, keys[..at], other)
    }

    if @layers.changes.get(key) is some(:copied(line)) { changes[key] = :written(line) }
  }

  Recipe { layers: Layers { ..copy @layers, changes } }
}

spec fn adopted(changes: Changes, keys: [Key], key: Key) -> Change? {
  if keys.has(key) and changes.get(key) is some(:copied(line)) { return :written(line) }
  changes.get(key)
}
