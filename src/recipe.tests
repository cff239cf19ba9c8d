import ./lines { Words, step_key }

const ann = 1
const bo = 2

fn line(text: Str, credit: Int, needs: List<Text> = []) -> Line {
  Line { words: Words { text, needs }, place: [0], credit }
}

const flour = ingredient_key("flour")
const nuts = ingredient_key("nuts")
const mix = step_key("mix")
const top = step_key("top")

fn bread() -> Lines {
  Map.of_pairs([
    (flour, line("flour", ann)),
    (nuts, line("walnuts", ann)),
    (mix, line("Mix", ann, ["flour"])),
    (top, line("Top", ann, ["nuts"])),
  ])
}

fn version_with(changes: List<(Key, Change)>) -> Recipe {
  Recipe.of(Layers { original: :followed(bread_with([])), changes: Map.of_pairs(changes) })
}

fn Recipe.text(self, key: Key) -> Text? { copy (try @line(key)).words.text }

test "a version has its own changes, and the original's other lines" {
  salt = ingredient_key("salt")
  version = version_with([
    (flour, :written(line("spelt", bo))),
    (salt, :written(line("salt", bo))),
    (top, :omitted(none)),
  ])
  expect version.layers.keys() == [flour, salt, nuts, mix]
  expect version.text(flour) == "spelt" and version.text(nuts) == "walnuts"
  expect version.text(top) is none
}

test "an ingredient can only be left out along with the steps that need it" {
  expect version_with([(nuts, :omitted("walnuts"))]) fails MissingIngredient {
    step: "top",
    ingredient: "nuts",
  }

  expect version_with([(nuts, :omitted("walnuts")), (top, :omitted(none))]).layers.keys()
    == [flour, mix]
}

// The bread, once its author has put some lines in it and removed others.
fn bread_with(put: List<(Key, Line)>, removed: List<Key> = []) -> Edition {
  var all = bread()
  for (key, new) in put { all[key] = new }
  for key in removed { all.swap_remove(key) }
  changes = Map.of_pairs(all.map((key, each) => (key, Change.written(each))))
  Recipe.of(Layers { original: :absent, changes }).as_edition()
}

test "an author's edit reaches only the lines that the borrower didn't change" {
  edited = bread_with([(flour, line("rye", ann)), (nuts, line("hazelnuts", ann))])
  version = version_with([(nuts, :written(line("pecans", bo)))]).following(edited)
  expect version.text(flour) == "rye" and version.text(nuts) == "pecans"
  expect version.layers.changes.keys() == [nuts]
}

test "a removed ingredient is copied while the borrower's step needs it" {
  version = version_with([(top, :written(line("Toast", bo, ["nuts"])))])
    .following(bread_with([], [nuts, top]))
  expect version.layers.changes[nuts] == :copied(line("walnuts", ann))
  expect version.following(bread_with([(nuts, line("almonds", ann))])).text(nuts) == "almonds"
  expect version_with([]).following(bread_with([], [nuts, top])).layers.keys() == [flour, mix]
}

test "a step that needs an omitted ingredient doesn't flow through until it's mended" {
  toast = step_key("toast")
  version = version_with([(nuts, :omitted("walnuts")), (top, :omitted(none))]).following(
    bread_with(
      [(mix, line("Mix the nuts", ann, ["nuts"])), (toast, line("Toast", ann, ["nuts"]))],
      [flour],
    )
  )

  // The old step is copied, and so is the flour that it needs.
  expect version.text(mix) == "Mix" and version.text(flour) == "flour"
  expect version.text(nuts) is none and version.layers.changes[toast] == :vacant
  expect version.following(bread_with([])).layers.changes.keys() == [nuts, top]
}

test "a version reads the same once its original is gone" {
  before = version_with([(nuts, :written(line("pecans", bo))), (mix, :omitted(none))])
  after = before.after_loss(each(Loss.all))
  expect after.as_edition().lines.value == before.as_edition().lines.value
  expect after.layers.changes[flour] == :copied(line("flour", ann))
}

test "once a hidden original is back, a version stores only its differences again" {
  before = version_with([(nuts, :written(line("pecans", bo))), (mix, :omitted(none))])
  after = before.after_loss(:hidden).following(bread_with([(flour, line("rye", ann))]))
  expect after.layers.changes == before.layers.changes and after.text(flour) == "rye"
}
