// An ingredient that a borrower leaves out stays out, under its key and under its name.
import keys
import sql
import server/scenarios { Reply, TestClient, kill, start }
import server/test_db
import ./helpers { add_account, borrow, fake_keys, putting, text_of, with_server, with_upgrade }
import ./kitchen { Kitchen }
import ./samples { without_nuts_or_fold }

with scenarios

with Keys, keys.KeyChecks = fake_keys()

const seeded_loaf: Str = `
  {"title": "Loaf",
  "ingredients": [
    {"key": "fruit", "name": "bananas", "amount": "3"},
    {"key": "nuts", "name": "walnuts", "amount": "80 g"},
    {"key": "seeds", "name": "sesame", "amount": "1 tbsp"}],
  "steps": [
    {"key": "mash", "text": "Mash the {fruit}."},
    {"key": "fold", "text": "Fold in the {nuts}."},
    {"key": "bake", "text": "Top with {seeds}, and bake."}]}
  `

const retyped: Str = `
  {"remove": {"ingredients": ["nuts"], "steps": ["fold"]},
   "ingredients": [{"key": "walnuts", "name": "Walnuts", "amount": "80 g"}],
   "steps": [{"key": "stir", "text": "Stir in the {walnuts}.", "after": "mash"}]}
  `

const nutless_text: List<Text> = [
  "Loaf (Ann)",
  "3 bananas (Ann)",
  "1 tbsp sesame (Ann)",
  "Mash the bananas. (Ann)",
  "Top with sesame, and bake. (Ann)",
]

const retyped_text: List<Text> = [
  "Loaf (Ann)",
  "3 bananas (Ann)",
  "1 tbsp sesame (Ann)",
  "80 g Walnuts (Ann)",
  "Mash the bananas. (Ann)",
  "Stir in the Walnuts. (Ann)",
  "Top with sesame, and bake. (Ann)",
]

fn set_up(bos_changes: Str = without_nuts_or_fold) -> Kitchen { Kitchen(seeded_loaf, bos_changes) }

// The ingredients and the steps that are held back.
fn held(version: Reply) -> (Text, Text) {
  (version.json_at("borrowed.held_back_ingredients"), version.json_at("borrowed.held_back"))
}

const nothing: (Text, Text) = ("[]", "[]")

const walnuts_and_stir: (Text, Text) =
  (`[{"key":"walnuts","like":["nuts"]}]`, `[{"key":"stir","needs":["walnuts"]}]`)

fn sources(version: Reply, lines: [Str]) -> List<Text> {
  lines.map(line => version.text_at("{line}.source"))
}

// ## What the author does

test "an ingredient that's left out doesn't come back under another key" {
  patch = each(copy retyped, putting("seeds", "2 tbsp", "walnuts"))
  with_server(() => {
    kitchen = set_up()
    kitchen.ann_sends(patch)
    expect kitchen.text() == nutless_text
  })
}

test "a retyped ingredient is held back with its step, but only from whoever left it out" {
  is_one_patch = each(true, false)
  with_server(() => {
    (kitchen, cy) = (set_up(), add_account("Cy"))
    unchanged = borrow(cy, kitchen.original, `{}`)
    if not is_one_patch {
      kitchen.ann_sends(without_nuts_or_fold)
      kill()
      _ = start([])
    }

    additions = retyped.replace(`"remove": {"ingredients": ["nuts"], "steps": ["fold"]},`, "")
    kitchen.ann_sends(if is_one_patch { retyped } else { additions })
    shown = kitchen.read()
    expect text_of(shown) == nutless_text and held(shown) == walnuts_and_stir
    expect text_of(cy.get(unchanged)) == retyped_text and held(cy.get(unchanged)) == nothing
  })
}

test "a renamed ingredient stays as a copy, until its name no longer matches" {
  with_server(() => {
    kitchen = set_up()
    kitchen.ann_sends(putting("seeds", "2 tbsp", "walnuts"))
    shown = kitchen.read()
    expect text_of(shown) == nutless_text
    expect sources(shown, ["ingredients.1", "steps.1"]) == ["copied", "inherited"]
    expect held(shown) == (`[{"key":"seeds","like":["nuts"]}]`, "[]")

    kitchen.ann_sends(`{"steps": [{"key": "bake", "text": "Add {seeds}."}]}`)
    reworded = kitchen.read()
    expect reworded.text_at("steps.1.reads") == "Add sesame."

    kitchen.ann_sends(putting("seeds", "2 tbsp", "poppy seeds"))
    mended = kitchen.read()
    expect text_of(mended)[2] == "2 tbsp poppy seeds (Ann)" and held(mended) == nothing
    expect sources(mended, ["ingredients.1"]) == ["inherited"]
  })
}

test "an ingredient that the author removes is no longer held back" {
  with_server(() => {
    kitchen = set_up()
    kitchen.ann_sends(retyped)
    kitchen.ann_sends(`{"remove": {"ingredients": ["walnuts"], "steps": ["stir"]}}`)
    shown = kitchen.read()
    expect text_of(shown) == nutless_text and held(shown) == nothing
  })
}

test "a line that already has the name stays, and follows the author" {
  with_server(() => {
    kitchen = set_up(`{}`)
    kitchen.ann_sends(putting("topping", "20 g", "walnuts"))
    kitchen.bo_sends(without_nuts_or_fold)
    expect kitchen.text()[3] == "20 g walnuts (Ann)"
    for name in ["walnuts", "WALNUTS"] {
      kitchen.ann_sends(putting("topping", "30 g", name))
      shown = kitchen.read()
      expect text_of(shown)[3] == "30 g {name} (Ann)" and held(shown) == nothing
    }
  })
}

test "showing an original again counts as an edit, and only a followed one has lines held back" {
  with_server(() => {
    kitchen = set_up()
    kitchen.hide()
    kitchen.ann_sends(retyped)
    hidden = kitchen.read()
    expect text_of(hidden) == nutless_text and held(hidden) == nothing

    kitchen.show()
    expect kitchen.text() == nutless_text and held(kitchen.read()) == walnuts_and_stir

    kitchen.ann_deletes()
    expect kitchen.text() == nutless_text and held(kitchen.read()) == nothing
  })
}

test "names match apart from case and spaces at either end, and in no other way" {
  with_server(() => {
    kitchen = set_up()
    kitchen.ann_sends(putting("cream", "1 cup", " Crème fraîche"))
    kitchen.bo_sends(`{"remove": {"ingredients": ["cream"]}}`)
    for name in ["  wALNUTS ", "walnuts\u{a0}", "CRÈME FRAÎCHE", "cre\u{300}me fraîche"] {
      kitchen.ann_sends(putting("extra", "20 g", name))
      expect kitchen.text() == nutless_text
    }

    for name in ["chopped walnuts", "walnut", "nuts", "creme fraiche", "crème  fraîche"] {
      kitchen.ann_sends(putting("extra", "20 g", name))
      shown = kitchen.read()
      expect text_of(shown)[3] == "20 g {name} (Ann)" and held(shown) == nothing
    }
  })
}

// ## What the borrower does

fn reverting(key: Str) -> Text { `{"revert": {"ingredients": ["KEY"]}}`.replace("KEY", key) }

test "ending the omission frees what it held back" {
  with_server(() => {
    kitchen = set_up()
    kitchen.ann_sends(retyped)
    kitchen.bo_sends(reverting("nuts"))
    shown = kitchen.read()
    expect text_of(shown) == retyped_text and held(shown) == nothing
    expect sources(shown, ["ingredients.2", "steps.1"]) == ["inherited", "inherited"]
  })
}

test "a step may use an ingredient that the same patch frees" {
  with_server(() => {
    kitchen = set_up()
    kitchen.ann_sends(retyped)
    kitchen.bo_sends(`
      {"revert": {"ingredients": ["nuts"]},
       "steps": [{"key": "toast", "text": "Toast the {walnuts}."}]}
      `)
    shown = kitchen.read()
    expect text_of(shown) == retyped_text + ["Toast the Walnuts. (Bo)"] and held(shown) == nothing
  })
}

test "an ingredient is held back while any omission has its name" {
  with_server(() => {
    kitchen = set_up()
    kitchen.ann_sends(putting("extra", "20 g", "WALNUTS"))
    kitchen.bo_sends(`{"remove": {"ingredients": ["extra"]}}`)
    expect held(kitchen.read()) == nothing
    kitchen.ann_sends(retyped)
    expect held(kitchen.read()).0 == `[{"key":"walnuts","like":["extra","nuts"]}]`
    kitchen.bo_sends(reverting("nuts"))
    expect held(kitchen.read()).0 == `[{"key":"walnuts","like":["extra"]}]`
  })
}

test "reverting an ingredient that's held back takes the author's line, and just that one" {
  with_server(() => {
    kitchen = set_up()
    kitchen.ann_sends(retyped)
    kitchen.bo_sends(reverting("walnuts"))
    shown = kitchen.read()
    expect text_of(shown) == retyped_text and held(shown) == nothing
    expect sources(shown, ["ingredients.2", "steps.1"]) == ["inherited", "inherited"]
    expect shown.json_at("borrowed.omitted_ingredients") == `["nuts"]`

    kitchen.ann_sends(putting("walnuts", "100 g", "Walnuts"))
    more = kitchen.text()
    expect more[3] == "100 g Walnuts (Ann)"
    kitchen.ann_sends(putting("topping", "20 g", "walnuts"))
    topped = kitchen.read()
    expect text_of(topped) == more and held(topped) == (`[{"key":"topping","like":["nuts"]}]`, "[]")
  })
}

test "a step can only use an ingredient that's held back once the borrower has put one" {
  with_server(() => {
    kitchen = set_up()
    kitchen.ann_sends(retyped)
    refused = kitchen.bo.patch(
      kitchen.version,
      `{"steps": [{"key": "toast", "text": "Toast the {walnuts}."}]}`,
    )
    expect refused.status() == 409 and refused.text_at("code") == "missing_ingredient"

    kitchen.bo_sends(putting("walnuts", "80 g", "oats"))
    shown = kitchen.read()
    expect text_of(shown)[3] == "80 g oats (Bo)" and text_of(shown)[5] == "Stir in the oats. (Ann)"
    expect sources(shown, ["ingredients.2", "steps.1"]) == ["own", "inherited"]
    expect held(shown) == nothing
  })
}

test "reverting a copy or sending any line under its key ends the holding back" {
  (patch, reads, source) = each(
    (reverting("seeds"), "2 tbsp walnuts (Ann)", "inherited"),
    (putting("seeds", "2 tbsp", "walnuts"), "2 tbsp walnuts (Ann)", "inherited"),
    (putting("seeds", "1 tbsp", "sesame"), "1 tbsp sesame (Ann)", "own"),
  )
  with_server(() => {
    kitchen = set_up()
    kitchen.ann_sends(putting("seeds", "2 tbsp", "walnuts"))
    kitchen.bo_sends(patch)
    shown = kitchen.read()
    expect text_of(shown)[2] == reads and shown.text_at("ingredients.1.source") == source
    expect held(shown) == nothing
  })
}

// ## Names that the version has shown since

const cake: Str = `
  {"title": "Cake",
  "ingredients": [
    {"key": "batter", "name": "sugar", "amount": "150 g"},
    {"key": "dust", "name": "sugar", "amount": "1 tbsp"}],
  "steps": [{"key": "mix", "text": "Mix in the {batter}"}]}
  `

const undusted_text: List<Text> = ["Cake (Ann)", "150 g sugar (Ann)", "Mix in the sugar (Ann)"]
const without_dust: Str = `{"remove": {"ingredients": ["dust"]}}`

test "an author's slip that's undone leaves the version as it was" {
  slip = each(
    putting("batter", "150 g", "salt"),
    `{"remove": {"ingredients": ["batter"], "steps": ["mix"]}}`,
  )
  with_server(() => {
    kitchen = Kitchen(cake, without_dust)
    kitchen.ann_sends(slip)
    expect kitchen.text() != undusted_text
    kitchen.ann_sends(cake)
    shown = kitchen.read()
    expect text_of(shown) == undusted_text and sources(shown, ["ingredients.0"]) == ["inherited"]
    expect held(shown) == nothing and shown.int_at("borrowed.news") == 0

    kitchen.ann_sends(putting("glaze", "20 g", "sugar"))
    glazed = kitchen.read()
    expect text_of(glazed) == undusted_text
      and held(glazed).0 == `[{"key":"glaze","like":["dust"]}]`
  })
}

test "a name is familiar only for as long as it's left out" {
  with_server(() => {
    kitchen = Kitchen(cake, without_dust)
    kitchen.ann_sends(putting("batter", "150 g", "honey"))
    expect test_db.rows("select 1 from familiar").size == 1
    kitchen.bo_sends(reverting("dust"))
    kitchen.bo_sends(without_dust)
    kitchen.ann_sends(cake)
    expect held(kitchen.read()).0 == `[{"key":"batter","like":["dust"]}]`

    kitchen.bo_sends(reverting("batter"))
    kitchen.ann_sends(putting("batter", "150 g", "honey"))
    kitchen.ann_deletes()
    expect test_db.rows("select 1 from familiar").is_empty()
  })
}

test "a name that grows as it's compared can be familiar too" {
  name = "\u{fdfa}".repeat(66)
  with_server(() => {
    kitchen = set_up(`{}`)
    for key in ["one", "two"] { kitchen.ann_sends(putting(key, "1", name)) }
    kitchen.bo_sends(`{"remove": {"ingredients": ["one"]}}`)
    before = kitchen.text()
    kitchen.ann_sends(putting("two", "1", "salt"))
    kitchen.ann_sends(putting("two", "1", name))
    expect kitchen.text() == before
  })
}

// ## Omissions that were stored before they had names

// Recipe 2 is hidden, and has no `fruit`.
const old_rows: Sql = """
  insert into recipe (id, cook_id, is_hidden, is_version, original_id) values
    (1, 1, false, false, null), (2, 1, true, false, null),
    (3, 1, false, true, 1), (4, 1, false, true, 2);
  insert into line (recipe_id, part, name, text, state, place, credit_id)
  select *, 'written', array[0], 1 from (values
    (1, 'title', '', 'Loaf'), (1, 'ingredient', 'nuts', 'walnuts'), (1, 'step', 'nuts', 'Chop.'),
    (1, 'ingredient', 'fruit', 'figs'), (2, 'ingredient', 'nuts', 'pecans')) written;
  insert into line (recipe_id, part, name, state) values
    (3, 'ingredient', 'nuts', 'omitted'), (3, 'step', 'nuts', 'omitted'),
    (4, 'ingredient', 'nuts', 'omitted'), (4, 'ingredient', 'fruit', 'omitted')
  """

test "a stored omission takes the name that its original has under that key, if any" {
  with_upgrade(from_before: "add column omitted_name", old_rows, () => {
    named = test_db.rows("""
      select concat_ws(' ', recipe_id, part, name, omitted_name) from line
      where state = 'omitted' order by 1
      """)
    expect named.filter_map(found => copy found[0]) == [
      "3 ingredient nuts walnuts",
      "3 step nuts",
      "4 ingredient fruit",
      "4 ingredient nuts pecans",
    ]
  })
}
