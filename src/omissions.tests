// An ingredient that a borrower leaves out stays out, under its key and under its name.
import keys { FakeKeys }
import server/scenarios { Reply, TestClient }
import ./helpers { add_account, admin_token, borrow, text_of, with_server }

with scenarios

with Keys, KeyChecks =
  FakeKeys.with_keys([("DATABASE_URL", "".bytes), ("ADMIN_TOKEN", admin_token.bytes)])

const loaf: Str = `
  {"title": "Loaf",
  "ingredients": [
    {"key": "fruit", "name": "bananas", "amount": "3"},
    {"key": "nuts", "name": "walnuts", "amount": "80 g"},
    {"key": "seeds", "name": "sesame", "amount": "1 tbsp"}],
  "steps": [
    {"key": "mash", "text": "Mash the {fruit}."},
    {"key": "fold", "text": "Fold in the {nuts}."},
    {"key": "bake", "text": "Top with {seeds}, and bake."}]}
  `

const without_nuts: Str = `{"remove": {"ingredients": ["nuts"], "steps": ["fold"]}}`

const retyped: Str = `
  {"remove": {"ingredients": ["nuts"], "steps": ["fold"]},
   "ingredients": [{"key": "walnuts", "name": "Walnuts", "amount": "80 g"}],
   "steps": [{"key": "stir", "text": "Stir in the {walnuts}.", "after": "mash"}]}
  `

const nutless_text: List<Text> = [
  "Loaf (Ann)",
  "3 bananas (Ann)",
  "1 tbsp sesame (Ann)",
  "Mash the bananas. (Ann)",
  "Top with sesame, and bake. (Ann)",
]

// A patch that puts one ingredient.
fn putting(key: Str, amount: Str, name: Str) -> Text {
  "\{\"ingredients\": [\{\"key\": \"{key}\", \"amount\": \"{amount}\", \"name\": \"{name}\"}]}"
}

// Ann wrote the loaf, and Bo has a version of it.
data Kitchen { ann: TestClient, bo: TestClient, original: Text, version: Text }

fn set_up(bos_changes: Str = without_nuts) -> Kitchen {
  (ann, bo) = (add_account("Ann"), add_account("Bo"))
  original = "/recipes/{ann.post("/recipes", loaf).int_at("id")}"
  Kitchen { ann, bo, original, version: borrow(bo, original, bos_changes) }
}

fn Kitchen.read(self) -> Reply { @bo.get(@version) }

// Returns Bo's version as it is after the patch.
fn Kitchen.ann_sends(self, patch: Str) -> Reply {
  expect @ann.patch(@original, patch).status() == 200
  @read()
}

test "an ingredient that's left out doesn't come back under another key" {
  patch = each(copy retyped, putting("seeds", "2 tbsp", "walnuts"))
  with_server(() => { expect text_of(set_up().ann_sends(patch)) == nutless_text })
}
