import ./lines { Line, ingredient_key, step_key, step_words, title_key }
import ./recipe { Change }

const nuts = ingredient_key("nuts")
const salt = ingredient_key("salt")
const sugar = ingredient_key("sugar")

fn words(text: Str, amount: Str? = none) -> Words { Words { text, amount } }

fn line(text: Str, amount: Str? = none) -> Line {
  Line { words: words(text, amount), place: [0], credit: 1 }
}

fn original(all: List<(Key, Line)>) -> Recipe {
  changes = Map.of(all, ((key, each)) => (key, Change.written(each)))
  Recipe.of(Layers { original: :absent, changes })
}

test "a line that's reworded, removed or added is news, and one that's moved isn't" {
  before = original([(title_key, line("Loaf")), (sugar, line("sugar")), (nuts, line("walnuts"))])
  after = original([
    (title_key, Line { ..line("Loaf"), place: [7] }),
    (sugar, line("sugar", "300 g")),
    (salt, line("salt")),
  ])
  expect revisions(before, after) == [
    Revision { key: sugar, was: words("sugar"), now: words("sugar", "300 g") },
    Revision { key: nuts, was: words("walnuts"), now: none },
    Revision { key: salt, was: none, now: words("salt") },
  ]
}

test "news has the title, the ingredients and then the steps, but only of a followed original" {
  keys: List<Key> = [step_key("bake"), sugar, title_key, nuts]
  version = Recipe.blank().following(original(keys.map(key => (key, line("new")))).as_edition())
  unread = keys.map(key => Unread { key, past: :one(words("old")) })
  expect items(version.layers, unread).map(item => item.key)
    == [title_key, nuts, sugar, step_key("bake")]
  expect items(version.after_loss(each(:hidden, :deleted)).layers, unread).is_empty()
}

test "a mark differs with the version, the line and each of its words" {
  wordings: List<Words?> = [none, words("null"), words("ab"), words("a", "b"), words("ab", "null")]
  var marks = Set<Text>()
  for key in [nuts, salt, step_key("nuts")] {
    for was in wordings {
      for now in wordings {
        for version_id in [1, 2] { expect marks.add(Item { key, was, now }.mark(version_id)) }
      }
    }
  }
}

test "only a step that the cook wrote counts as theirs, and only once" {
  step = Line { words: step_words(`Chop {nuts}, and toast {nuts}.`), place: [0], credit: 1 }
  changes: List<(Key, Change)> = [
    (step_key("mine"), :written(step)),
    (step_key("old"), :copied(step)),
  ]
  steps = own_steps_by_ingredient(Layers { original: :absent, changes: Map.of_pairs(changes) })
  expect steps.keys() == ["nuts"] and steps["nuts"].keys() == ["mine"]
}
