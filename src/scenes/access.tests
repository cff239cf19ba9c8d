// Who may change what, on every route.
import keys
import sql
import server/access_test { Customer }
import server/scenarios
import server/test_db
import ./helpers {
  add_account, add_recipe, admin, borrow, fake_keys, mark_read, marks, with_server,
}
import ./samples { bread, with_pecans }

with scenarios

with Keys, keys.KeyChecks = fake_keys()

// The lines that the set-up's cooks wrote or left out. A neighbor's name has a space.
const cooks_choices: Sql = """
  select line::text from line join recipe on recipe.id = recipe_id join account on account.id = cook_id
  where state in ('written', 'omitted') and role = 'cook' and account.name not like '% %' order by 1
  """

// Each cook has an original, a version of it with news, and an original that's hidden.
fn set_up_cook(name: Str) -> Customer {
  (cook, moderator) = (add_account(name), add_account("{name}'s moderator", "moderator"))
  own_bread = bread.replace("Banana", name).replace(`"Bake."`, `"Bake.", "after": "top"`)
  original = add_recipe(cook, own_bread)
  expect cook.patch(original, own_bread.replace("wheat", name)).status() == 200
  version = borrow(cook, original, with_pecans)
  expect cook.patch(original, own_bread.replace("bread", "loaf").replace("wheat", "{name}'s"))
      .status()
    == 200
  first_mark = marks(cook.get("{version}/news"))[0]
  expect mark_read(cook, version, [first_mark]).int_at("items.size") == 1
  hidden = cook.post("/recipes", own_bread).int_at("id")
  expect moderator.put("/recipes/{hidden}/hidden", "").status() == 204
  _ = cook.get("/recipes?after={cook.get("/recipes?limit=1").text_at("next")}")

  // This cook has no recipes, and so may change none.
  neighbor = add_account("{name}'s neighbor")
  Customer {
    people: [cook, neighbor],
    staff: [admin(), moderator],
    staff_only: ["/accounts/*", "/recipes/:id/hidden"],
    refused: [(moderator, "/accounts/*")],
    never_changes: [
      ([cook, moderator], "select account::text from account"),
      ([cook], "select id from recipe where is_hidden"),
      ([neighbor, moderator, admin()], cooks_choices),
      ([neighbor, moderator, admin()], "select unread::text from unread order by 1"),
    ],
  }
}

// This finds each route by itself, including any that's added later. Anyone may read and borrow an
// original, so privacy.tests tests what those routes keep private.
test "no route lets one cook change another's recipes, or act as staff" {
  set_time_limit(5m)
  access_test.run(
    with_server,
    set_up_cook,
    [
      :shared_reply("GET /recipes"),
      :shared_input("GET /recipes", "cook_id"),
      :shared_input("GET /recipes/:id", "id"),
      :shared_input("POST /recipes/:id/versions", "id"),
    ],
    read_rows: test_db.rows,
  )
}
