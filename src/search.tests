// A cook finds a recipe by its title, or a version by its original's.
import json { Json }
import keys { FakeKeys }
import server/scenarios { TestClient }
import ./helpers { add_account, admin, admin_token, borrow, with_server }

with scenarios

with Keys, KeyChecks =
  FakeKeys.with_keys([("DATABASE_URL", "".bytes), ("ADMIN_TOKEN", admin_token.bytes)])

fn add_titled(author: TestClient, title: Str) -> Text {
  body = "\{\"title\": {json.quote(title)}, \"ingredients\": [], \"steps\": []}"
  "/recipes/{author.post("/recipes", body).int_at("id")}"
}

const banana_loaf: Str = `
  {"title": "Banana loaf",
  "ingredients": [{"key": "nuts", "name": "walnuts"}],
  "steps": [{"key": "fold", "text": "Fold in the {nuts}."}]}
  `

const by_ann: List<Text> = ["Banana loaf", "Lemon Loaf", "100% rye", "Éclairs"]

// Bo and Cy have borrowed Ann's banana loaf, and `version` is Bo's.
data Kitchen { ann: TestClient, bo: TestClient, cy: TestClient, original: Text, version: Text }

fn set_up() -> Kitchen {
  (ann, bo, cy) = (add_account("Ann"), add_account("Bo"), add_account("Cy"))
  original = "/recipes/{ann.post("/recipes", banana_loaf).int_at("id")}"
  for title in by_ann[1..] { _ = add_titled(ann, title) }
  version = borrow(bo, original, `{"title": "Sunday cake"}`)
  _ = borrow(cy, original, `{}`)
  Kitchen { ann, bo, cy, original, version }
}

fn Kitchen.rename(self, title: Str) {
  expect @ann.patch(@original, json.object().text("title", title).finish()).status() == 200
}

data Entry is Json { title: Text, original_title: Text? }
data Listing is Json { items: List<Entry>, next: Text? }

// Each entry as its title, or as "title < original title". This follows `next` to the last page.
fn found(cook: TestClient, query: Str = "") -> List<Text> {
  var all = List<Text>(), after = ""
  loop {
    page = json.decode<Listing>(cook.get("/recipes?{query}&after={after}").body)
    for entry in page.items {
      all.push(entry.title + (entry.original_title.map(title => " < {title}") else ""))
    }

    after = page.next else return all
  }
}

// ## The original's title

test "a version's entry has its original's title, even if that's the same as its own" {
  with_server(() => {
    Kitchen { ann, bo, cy, .. } = set_up()
    expect found(bo) == by_ann + ["Sunday cake < Banana loaf"]
    expect found(cy) == by_ann + ["Banana loaf < Banana loaf"]
    expect not ann.get("/recipes").body.contains("original_title")
  })
}

test "the original's title is today's, and goes when the original is deleted" {
  with_server(() => {
    kitchen = set_up()
    kitchen.rename("Plantain bread")
    expect found(kitchen.bo).last() == "Sunday cake < Plantain bread"
    expect kitchen.ann.delete(kitchen.original).status() == 204
    expect found(kitchen.bo) == by_ann[1..] + ["Sunday cake"]
    expect not kitchen.bo.get("/recipes").body.contains("original_title")
  })
}

test "only its author and the moderators are told a hidden original's title" {
  with_server(() => {
    (kitchen, mo) = (set_up(), add_account("Mo", "moderator"))
    for cook in [kitchen.ann, mo] { _ = borrow(cook, kitchen.original, `{}`) }
    expect admin().put("{kitchen.original}/hidden", "").status() == 204
    kitchen.rename("Spam")
    expect found(kitchen.bo) == by_ann[1..] + ["Sunday cake"]
    expect found(kitchen.cy) == by_ann[1..] + ["Banana loaf"]
    for cook in [kitchen.ann, mo] { expect found(cook).last() == "Banana loaf < Spam" }

    expect admin().delete("{kitchen.original}/hidden").status() == 204
    expect found(kitchen.bo).last() == "Sunday cake < Spam"
  })
}
