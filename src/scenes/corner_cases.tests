// Answers that come from several rules at once, and that a change to any of those could alter.
import json
import keys
import server/scenarios
import ./helpers { fake_keys, told, with_server }
import ./kitchen { Kitchen }
import ./samples { without_nuts_or_top }

with scenarios

with Keys, keys.KeyChecks = fake_keys()

const plain_bread: Str = `
  {"title": "Bread",
  "ingredients": [
    {"key": "flour", "name": "flour"},
    {"key": "fruit", "name": "bananas"},
    {"key": "nuts", "name": "walnuts"}],
  "steps": [
    {"key": "mix", "text": "Mix the {flour}"},
    {"key": "top", "text": "Top with {nuts}"},
    {"key": "bake", "text": "Bake"}]}
  `

fn baking(text: Str) -> Text {
  `{"steps": [{"key": "bake", "text": "TEXT"}]}`.replace("TEXT", text)
}

// One field of each of Bo's ingredients or steps.
fn Kitchen.column(self, part: Str, field: Str) -> List<Text> {
  doc = json.parse(@read().body)
  doc.at(part).items().map(each => each.at(field).text())
}

fn Kitchen.ingredients(self) -> List<Text> { @column("ingredients", "name") }
fn Kitchen.reads(self) -> List<Text> { @column("steps", "reads") }

// The text, the source and the credit of Bo's third step.
fn Kitchen.bake(self) -> List<Text> {
  ["text", "source", "credit.name"].map(field => @read().text_at("steps.2.{field}"))
}

// ## Order

test "two moves in one patch take along a reworded line and an added one" {
  with_server(() => {
    kitchen = Kitchen(plain_bread)
    kitchen.bo_sends(`
      {"ingredients": [
        {"key": "flour", "name": "spelt"}, {"key": "salt", "name": "salt", "after": "fruit"}]}
      `)
    kitchen.ann_sends(`
      {"ingredients": [
        {"key": "fruit", "name": "bananas", "after": null},
        {"key": "flour", "name": "flour", "after": "nuts"}]}
      `)
    expect kitchen.ingredients() == ["bananas", "salt", "walnuts", "spelt"]
    expect told(kitchen.news()).is_empty()
  })
}

test "a step that's added under a removed key stays the borrower's to place when that returns" {
  with_server(() => {
    kitchen = Kitchen(plain_bread)
    kitchen.bo_sends(`{"steps": [{"key": "rest", "text": "Rest", "after": "mix"}]}`)
    kitchen.ann_sends(`{"remove": {"steps": ["mix"]}}`)
    kitchen.bo_sends(`{"steps": [{"key": "mix", "text": "Mix by hand"}]}`)
    reads: List<Text> = ["Rest", "Top with walnuts", "Bake", "Mix by hand"]
    expect kitchen.reads() == reads

    kitchen.ann_sends(`{"steps": [{"key": "mix", "text": "Mix the {flour}", "after": null}]}`)
    expect kitchen.reads() == reads
  })
}

// ## Credit

test "the author's old words are the borrower's, and her words today are hers" {
  with_server(() => {
    kitchen = Kitchen(plain_bread)
    kitchen.ann_sends(baking("Bake well"))
    kitchen.bo_sends(baking("Bake"))
    expect kitchen.bake() == ["Bake", "own", "Bo"]
    kitchen.bo_sends(baking("Bake well"))
    expect kitchen.bake() == ["Bake well", "inherited", "Ann"]
  })
}

test "words that match a hidden original's are the borrower's, even once it's shown again" {
  with_server(() => {
    kitchen = Kitchen(plain_bread)
    kitchen.bo_sends(baking("Bake longer"))
    kitchen.hide()
    kitchen.bo_sends(baking("Bake"))
    expect kitchen.bake() == ["Bake", "own", "Bo"]

    kitchen.show()
    kitchen.ann_sends(baking("Bake well"))
    expect kitchen.bake() == ["Bake", "own", "Bo"]
    expect told(kitchen.news()) == ["bake: Bake > Bake well, own"]
  })
}

// ## What takes two patches

const reverting_nuts: Str = `{"revert": {"ingredients": ["nuts"]}}`

test "a patch can't remove what a copied step needs, even if it makes that copy give way" {
  with_server(() => {
    kitchen = Kitchen(plain_bread)
    kitchen.bo_sends(without_nuts_or_top)
    kitchen.ann_sends(`{"steps": [{"key": "mix", "text": "Mix the {nuts}"}]}`)
    before = kitchen.read()
    expect kitchen.reads() == ["Mix the flour", "Bake"]
    expect before.text_at("steps.0.source") == "copied"
    kitchen.bo_sends(`{"revert": {"steps": ["mix"]}}`)
    expect kitchen.read().body == before.body

    both = `{"revert": {"ingredients": ["nuts"]}, "remove": {"ingredients": ["flour"]}}`
    refused = kitchen.bo.patch(kitchen.version, both)
    expect refused.status() == 409 and refused.text_at("code") == "missing_ingredient"
    expect refused.text_at("step") == "mix" and refused.text_at("ingredient") == "flour"
    expect kitchen.read().body == before.body

    kitchen.bo_sends(reverting_nuts)
    kitchen.bo_sends(`{"remove": {"ingredients": ["flour"]}}`)
    expect kitchen.ingredients() == ["bananas", "walnuts"]
    expect kitchen.reads() == ["Mix the walnuts", "Bake"]
  })
}

test "a patch can't put a line after an ingredient that it frees" {
  with_server(() => {
    kitchen = Kitchen(plain_bread)
    kitchen.bo_sends(without_nuts_or_top)
    kitchen.ann_sends(`{"ingredients": [{"key": "extra", "name": "Walnuts"}]}`)
    before = kitchen.read()
    expect before.json_at("borrowed.held_back_ingredients") == `[{"key":"extra","like":["nuts"]}]`

    refused = kitchen.bo.patch(kitchen.version, `
      {"revert": {"ingredients": ["nuts"]},
       "ingredients": [{"key": "salt", "name": "salt", "after": "extra"}]}
      `)
    expect refused.status() == 409 and refused.text_at("code") == "no_such_line"
    expect refused.text_at("ingredient") == "extra" and kitchen.read().body == before.body

    kitchen.bo_sends(reverting_nuts)
    kitchen.bo_sends(`{"ingredients": [{"key": "salt", "name": "salt", "after": "extra"}]}`)
    expect kitchen.ingredients() == ["flour", "bananas", "walnuts", "Walnuts", "salt"]
  })
}
