// The table `line`, which has a row for each of a recipe's changes.
part of storage

// A change's case, as the table spells it. `kept` is a copy, and `held_back` a vacancy.
type State = written | omitted | kept | held_back
State is Row

data LineRow {
  recipe_id: Int,
  part: Part,
  slug: Text,
  state: State,
  text: Text? = none,
  amount: Text? = none,
  place: Place? = none,
  credit_id: Int? = none,
  omitted_name: Text? = none,
  is_placed: Bool = false,     // The cook added or moved this line.
  awaited_slug: Text? = none,  // It followed the line with this key, which is missing.
}

LineRow is Row {
  slug as "name"
  awaited_slug as "awaited_name"
}

// A row doesn't store what a step needs, since that's found in its text again.
spec fn is_storable(key: Key, change: Change) -> Bool {
  :written(line) | :copied(line) = change else return true
  if key.part == :step {
    line.words.amount is none and mentions.slugs_in(line.words.text) == some(line.words.needs)
  } else {
    line.words.needs.is_empty()
  }
}

fn LineRow.of(recipe_id: Int, key: Key, change: Change) -> LineRow {
  claim result.recipe_id == recipe_id and result.key() == key
  claim (result.state is :written | :omitted) == (change is :written(_) | :omitted(_))
  claim if is_storable(key, change) { result.change() == change }

  state: State = match change {
    :written(_) => :written
    :omitted(_) => :omitted
    :copied(_) => :kept
    :vacant => :held_back
  }

  bare = LineRow { recipe_id, part: key.part, slug: key.slug, state }
  if change is :omitted(omitted_name) { return LineRow { ..bare, omitted_name } }
  :written(line) | :copied(line) = change else return bare
  LineRow {
    ..bare,
    text: line.words.text,
    amount: line.words.amount,
    place: line.place,
    credit_id: line.credit,
    is_placed: line.anchor is not :original,
    awaited_slug: if line.anchor is :missing(slug) { slug } else { none },
  }
}

fn LineRow.key(self) -> Key { Key { part: @part, slug: @slug } }

fn LineRow.change(self) -> Change {
  match @state {
    :written => :written(@line())
    :omitted => :omitted(@omitted_name)
    :kept => :copied(@line())
    :held_back => :vacant
  }
}

fn LineRow.line(self) -> Line {
  (some(text), some(place), some(credit)) =
    (@text, @place, @credit_id) else panic("the constraint line_has_words refuses such a row")
  Line { words: stored_words(@part, text, @amount), place, credit, anchor: @anchor() }
}

fn LineRow.anchor(self) -> Anchor {
  if not @is_placed { return :original }
  if @awaited_slug is some(slug) { :missing(slug) } else { :previous }
}

fn stored_words(part: Part, text: Str, amount: Text?) -> Words {
  if part == :step { lines.step_words(text) } else { Words { text, amount } }
}
