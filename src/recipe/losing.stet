// What becomes of a version when its original is hidden or deleted.
part of recipe

pub type Loss = deleted | hidden

// Returns this version with its own copy of each line that it inherited.
pub fn Recipe.after_loss(self, loss: Loss) -> Recipe {
  // It reads as it did, with the same places and credits, and needs nothing of the original.
  claim every key: Key { result.line(key) == @line(key) }
  claim result.layers.original is :absent | :hidden
  claim (result.layers.original is :hidden) == (loss == :hidden)

  // A hidden original may come back, so what the cook chose is still told from what was copied.
  claim every key: Key {
    if loss == :hidden { is_chosen(result, key) == is_chosen(self, key) }
  }

  // Nor is it forgotten what was held back, since the cook has to be told if that arrives.
  claim every key: Key {
    if loss == :hidden {
      is_or_was_held_back(result.layers, key) == is_or_was_held_back(@layers, key)
    }
  }

  // What the cook wrote stays theirs, and all that's new is a copy.
  claim every key: Key {
    if @layers.changes.get(key) is some(change)
        and (change is :written(_) or (change is :omitted(_) and loss == :hidden)) {
      result.layers.changes.get(key) == some(change)
    } else {
      result.layers.changes.get(key) is none | some(:copied(_))
    }
  }

  var changes = @layers.changes.filter((_, change) => change.outlasts(loss))
  spec lasting = changes
  keys = @layers.keys()
  for at, key in keys {
    invariant every other: Key {
      if keys[..at].has(other) and not lasting.has(other) {
        changes.get(other) is some(:copied(line)) and @line(other) == some(line)
      } else {
        changes.get(other) == lasting.get(other)
      }
    }

    if not changes.has(key) and @line(key) is some(line) { changes[key] = :copied(line) }
  }

  original: Original = match loss {
    :deleted => :absent
    :hidden => :hidden
  }

  were_held_back = if loss == :hidden { @layers.are_or_were_held_back() } else { [] }
  Recipe { layers: Layers { original, changes, familiar: @layers.familiar, were_held_back } }
}

fn Change.outlasts(self, loss: Loss) -> Bool {
  match self {
    :written(_) | :copied(_) => true
    :omitted(_) => loss == :hidden
    :vacant => false
  }
}
