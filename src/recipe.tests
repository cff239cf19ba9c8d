import ./lines { Words, step_key }

const ann = 1
const bo = 2

fn line(text: Str, credit: Int, needs: List<Text> = []) -> Line {
  Line { words: Words { text, needs }, place: [0], credit }
}

const flour = ingredient_key("flour")
const nuts = ingredient_key("nuts")
const mix = step_key("mix")
const top = step_key("top")

fn bread() -> Lines {
  Map.of_pairs([
    (flour, line("flour", ann)),
    (nuts, line("walnuts", ann)),
    (mix, line("Mix", ann, ["flour"])),
    (top, line("Top", ann, ["nuts"])),
  ])
}

fn version_with(changes: List<(Key, Change)>) -> Recipe {
  Recipe.of(Layers { original: :followed(Frozen.of(bread())), changes: Map.of_pairs(changes) })
}

fn Recipe.text(self, key: Key) -> Text? { copy (try @line(key)).words.text }

test "a version has its own changes, and the original's other lines" {
  salt = ingredient_key("salt")
  version = version_with([
    (flour, :written(line("spelt", bo))),
    (salt, :written(line("salt", bo))),
    (top, :omitted),
  ])
  expect version.layers.keys() == [flour, salt, nuts, mix]
  expect version.text(flour) == "spelt" and version.text(nuts) == "walnuts"
  expect version.text(top) is none
}

test "an ingredient can only be left out along with the steps that need it" {
  expect version_with([(nuts, :omitted)]) fails MissingIngredient {
    step: "top",
    ingredient: "nuts",
  }

  expect version_with([(nuts, :omitted), (top, :omitted)]).layers.keys() == [flour, mix]
}
