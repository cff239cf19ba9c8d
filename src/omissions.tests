// An ingredient that a borrower leaves out stays out, under its key and under its name.
import keys { FakeKeys }
import sql
import server/db { Schema }
import server/scenarios { Reply, TestClient }
import server/test_db
import ./database
import ./helpers { add_account, admin_token, borrow, text_of, with_server }
import ./main

with scenarios

with Keys, KeyChecks =
  FakeKeys.with_keys([("DATABASE_URL", "".bytes), ("ADMIN_TOKEN", admin_token.bytes)])

const loaf: Str = `
  {"title": "Loaf",
  "ingredients": [
    {"key": "fruit", "name": "bananas", "amount": "3"},
    {"key": "nuts", "name": "walnuts", "amount": "80 g"},
    {"key": "seeds", "name": "sesame", "amount": "1 tbsp"}],
  "steps": [
    {"key": "mash", "text": "Mash the {fruit}."},
    {"key": "fold", "text": "Fold in the {nuts}."},
    {"key": "bake", "text": "Top with {seeds}, and bake."}]}
  `

const without_nuts: Str = `{"remove": {"ingredients": ["nuts"], "steps": ["fold"]}}`

const retyped: Str = `
  {"remove": {"ingredients": ["nuts"], "steps": ["fold"]},
   "ingredients": [{"key": "walnuts", "name": "Walnuts", "amount": "80 g"}],
   "steps": [{"key": "stir", "text": "Stir in the {walnuts}.", "after": "mash"}]}
  `

const nutless_text: List<Text> = [
  "Loaf (Ann)",
  "3 bananas (Ann)",
  "1 tbsp sesame (Ann)",
  "Mash the bananas. (Ann)",
  "Top with sesame, and bake. (Ann)",
]

// A patch that puts one ingredient.
fn putting(key: Str, amount: Str, name: Str) -> Text {
  "\{\"ingredients\": [\{\"key\": \"{key}\", \"amount\": \"{amount}\", \"name\": \"{name}\"}]}"
}

// Ann wrote the loaf, and Bo has a version of it.
data Kitchen { ann: TestClient, bo: TestClient, original: Text, version: Text }

fn set_up(bos_changes: Str = without_nuts) -> Kitchen {
  (ann, bo) = (add_account("Ann"), add_account("Bo"))
  original = "/recipes/{ann.post("/recipes", loaf).int_at("id")}"
  Kitchen { ann, bo, original, version: borrow(bo, original, bos_changes) }
}

fn Kitchen.read(self) -> Reply { @bo.get(@version) }

// Returns Bo's version as it is after the patch.
fn Kitchen.ann_sends(self, patch: Str) -> Reply {
  expect @ann.patch(@original, patch).status() == 200
  @read()
}

test "an ingredient that's left out doesn't come back under another key" {
  patch = each(copy retyped, putting("seeds", "2 tbsp", "walnuts"))
  with_server(() => { expect text_of(set_up().ann_sends(patch)) == nutless_text })
}

// ## Omissions that were stored before they had names

// Recipe 2 is hidden, and has no `fruit`.
const old_rows: Sql = """
  insert into recipe (id, cook_id, is_hidden, is_version, original_id) values
    (1, 1, false, false, null), (2, 1, true, false, null),
    (3, 1, false, true, 1), (4, 1, false, true, 2);
  insert into line (recipe_id, part, name, text, state, place, credit_id)
  select *, 'written', array[0], 1 from (values
    (1, 'title', '', 'Loaf'), (1, 'ingredient', 'nuts', 'walnuts'), (1, 'step', 'nuts', 'Chop.'),
    (1, 'ingredient', 'fruit', 'figs'), (2, 'ingredient', 'nuts', 'pecans')) written;
  insert into line (recipe_id, part, name, state) values
    (3, 'ingredient', 'nuts', 'omitted'), (3, 'step', 'nuts', 'omitted'),
    (4, 'ingredient', 'nuts', 'omitted'), (4, 'ingredient', 'fruit', 'omitted')
  """

test "a stored omission takes the name that its original has under that key, if any" {
  test_db.run(main.main, database.Migrations.steps[..7], inserts: [old_rows], () => {
    named = test_db.rows("""
      select concat_ws(' ', recipe_id, part, name, omitted_name) from line
      where state = 'omitted' order by 1
      """)
    expect named.filter_map(found => copy found[0]) == [
      "3 ingredient nuts walnuts",
      "3 step nuts",
      "4 ingredient fruit",
      "4 ingredient nuts pecans",
    ]
  })
}
