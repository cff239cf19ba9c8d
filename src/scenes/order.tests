// A version's lines stay in a sensible order, whoever moves them.
import json
import keys
import sql
import server/scenarios
import ./helpers { admin, fake_keys, told, with_server, with_upgrade }
import ./kitchen { Kitchen }

with scenarios

with Keys, keys.KeyChecks = fake_keys()

// A step's key is its first word, in lower case.
fn step(text: Str) -> Text {
  json.object()
    .text("key", text.cut(' ').0.trim_suffix(",").lower_ascii())
    .text("text", text)
    .finish()
}

fn step_after(text: Str, earlier: Str?) -> Text {
  after = if earlier is some(key) { json.quote(key) } else { "null" }
  "{step(text).trim_suffix("}")}, \"after\": {after}}"
}

fn sending(steps: [Text]) -> Text { "\{\"steps\": [{steps.join(",")}]}" }

// Sends the first with `after` null, and each other after the one before.
fn in_order(texts: [Str]) -> Text {
  sending(List.filled_by(texts.size, at => {
    step_after(texts[at], if at == 0 { none } else { texts[at - 1].lower_ascii() })
  }))
}

fn removing(keys: List<Text>) -> Text {
  json.object().object("remove", json.object().put("steps", keys)).finish()
}

fn set_up(steps: [Str]) -> Kitchen {
  cake = `{"title": "Cake", "ingredients": [{"key": "nuts", "name": "walnuts"}], "steps": [STEPS]}`
  Kitchen(cake.replace("STEPS", steps.map(text => step(text)).join(",")))
}

// ## What the author does

test "a reworded step stands where the author has it, however she moves her steps" {
  with_server(() => {
    kitchen = set_up(["Ice", "Mix", "Bake", "Cool"])
    kitchen.bo_sends(sending([step("Bake longer")]))
    kitchen.ann_sends(in_order(["Mix", "Bake", "Cool", "Ice"]))
    expect kitchen.steps() == "Mix, Bake longer, Cool, Ice"
    expect told(kitchen.news()).is_empty()
    kitchen.ann_sends(sending([step_after("Bake", "cool")]))
    expect kitchen.steps() == "Mix, Cool, Bake longer, Ice"
    kitchen.ann_sends(sending([step_after("Cool", "bake")]))
    expect kitchen.steps() == "Mix, Bake longer, Cool, Ice"
  })
}

test "a borrower's steps go back when the author puts back those that she removed" {
  with_server(() => {
    kitchen = set_up(["Heat", "Mix", "Bake", "Cool"])
    kitchen.bo_sends(sending([step("Bake longer"), step_after("Add nuts", "mix")]))
    kitchen.ann_sends(removing(["heat", "mix", "bake"]))
    expect kitchen.steps() == "Add nuts, Bake longer, Cool"
    kitchen.ann_sends(in_order(["Heat", "Mix", "Bake"]))
    expect kitchen.steps() == "Heat, Mix, Add nuts, Bake longer, Cool"
    expect told(kitchen.news()).is_empty()

    kitchen.ann_sends(sending([step_after("Mix", none)]))
    moved = kitchen.steps()
    expect moved == "Mix, Add nuts, Heat, Bake longer, Cool"
    kitchen.ann_deletes()
    expect kitchen.steps() == moved
  })
}

test "a copy of a step that's held back moves with the author's" {
  with_server(() => {
    kitchen = set_up(["Ice", "Mix", "Bake"])
    kitchen.bo_sends(`{"remove": {"ingredients": ["nuts"]}}`)
    kitchen.ann_sends(sending([step(`Ice, with {nuts}`)]))
    expect kitchen.steps() == "Ice, Mix, Bake"
    kitchen.ann_sends(sending([step_after(`Ice, with {nuts}`, "bake")]))
    expect kitchen.steps() == "Mix, Bake, Ice"
    expect kitchen.read().json_at("borrowed.held_back") == `[{"key":"ice","needs":["nuts"]}]`
  })
}

test "a step that's added stays right after the one that it followed, or first" {
  with_server(() => {
    kitchen = set_up(["Mix", "Bake"])
    kitchen.bo_sends(sending([step_after("Grease", none), step("Slice")]))
    kitchen.ann_sends(sending([step_after("Heat", none), step("Cool")]))
    expect kitchen.steps() == "Grease, Heat, Mix, Bake, Slice, Cool"
  })
}

test "a step whose key is missing keeps its place, though the author renumbers hers unseen" {
  with_server(() => {
    kitchen = set_up(["Mix", "Bake", "Cool"])
    kitchen.bo_sends(sending([step("Bake longer")]))
    kitchen.hide()
    kitchen.ann_sends(removing(["mix", "bake", "cool"]))
    kitchen.ann_sends(in_order(["Heat", "Grease", "Sift", "Mix", "Cool"]))
    kitchen.show()
    expect kitchen.steps() == "Heat, Grease, Sift, Mix, Bake longer, Cool"
  })
}

// ## What the borrower does

fn Kitchen.own_steps(self) -> List<Text> {
  doc = json.parse(@read().body)
  doc.at("steps")
    .items()
    .filter(each => each.at("source").text() == "own")
    .map(each => each.at("key").text())
}

test "sending the whole order makes only the step that moved the borrower's" {
  with_server(() => {
    kitchen = set_up(["Ice", "Mix", "Bake", "Cool"])
    kitchen.bo_sends(in_order(["Mix", "Bake", "Cool", "Ice"]))
    expect kitchen.steps() == "Mix, Bake, Cool, Ice"
    expect kitchen.own_steps() == ["ice"]
    kitchen.ann_sends(sending([step("Bake at 180")]))
    expect kitchen.steps() == "Mix, Bake at 180, Cool, Ice"
  })
}

test "a step that's sent under a key that was left out stands where the author has that key" {
  with_server(() => {
    kitchen = set_up(["Mix", "Bake", "Cool"])
    kitchen.bo_sends(removing(["mix", "bake"]))
    kitchen.ann_sends(removing(["mix"]))
    kitchen.bo_sends(sending([step("Mix well"), step("Bake longer")]))
    expect kitchen.steps() == "Bake longer, Cool, Mix well"
    kitchen.ann_sends(in_order(["Cool", "Mix", "Bake"]))
    expect kitchen.steps() == "Cool, Mix well, Bake longer"
  })
}

test "a step follows the one before while its own is left out, and then goes back" {
  with_server(() => {
    kitchen = set_up(["Heat", "Mix", "Bake"])
    kitchen.bo_sends(sending([step_after("Add nuts", "mix")]))
    kitchen.bo_sends(removing(["mix"]))
    expect kitchen.steps() == "Heat, Add nuts, Bake"
    kitchen.ann_sends(sending([step_after("Sift", "heat")]))
    expect kitchen.steps() == "Heat, Add nuts, Sift, Bake"
    kitchen.bo_sends(`{"revert": {"steps": ["mix"]}}`)
    expect kitchen.steps() == "Heat, Sift, Mix, Add nuts, Bake"
  })
}

// ## Versions that were stored before their lines had anchors

// In recipe 2, Mix is reworded, Fold is added, Bake was moved by someone, and Ice is a stray copy.
const old_rows: Sql = """
  insert into recipe (id, cook_id, is_version, original_id) values (1, 1, false, null), (2, 1, true, 1);
  insert into line (recipe_id, part, name, text, state, place, credit_id)
  select *, 1 from (values
    (1, 'title', '', 'Cake', 'written', array[0]),
    (1, 'ingredient', 'nuts', 'walnuts', 'written', array[0]),
    (1, 'step', 'mix', 'Mix', 'written', array[10]),
    (1, 'step', 'bake', 'Bake', 'written', array[20]),
    (1, 'step', 'cool', 'Cool', 'written', array[30]),
    (1, 'step', 'ice', 'Ice, with \{nuts}', 'written', array[40]),
    (2, 'step', 'ice', 'Ice', 'kept', array[0]),
    (2, 'step', 'mix', 'Mix well', 'written', array[10]),
    (2, 'step', 'fold', 'Fold', 'written', array[15]),
    (2, 'step', 'bake', 'Bake longer', 'written', array[35])) stored;
  insert into line (recipe_id, part, name, state, omitted_name)
  values (2, 'ingredient', 'nuts', 'omitted', 'walnuts')
  """

test "a stored version opens in the order that it had, and then follows the author" {
  with_upgrade(from_before: "add column is_placed", old_rows, () => {
    kitchen = Kitchen { ann: admin(), bo: admin(), original: "/recipes/1", version: "/recipes/2" }
    expect kitchen.steps() == "Ice, Mix well, Fold, Cool, Bake longer"
    kitchen.bo_sends(`{"title": "Mine"}`)
    expect kitchen.steps() == "Ice, Mix well, Fold, Cool, Bake longer"
    kitchen.ann_sends(sending([step_after("Mix", "cool")]))
    expect kitchen.steps() == "Cool, Bake longer, Mix well, Fold, Ice"
  })
}
