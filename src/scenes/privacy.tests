// Each test plays one scene twice, with a difference that's private, and then has the outsiders
// call every route. It fails if they're sent anything different, even a count or a refusal.
import keys
import server/scenarios { TestClient, anonymous }
import server/two_worlds
import ./helpers { add_account, add_bread, admin, borrow, fake_keys, mark_read, marks, with_server }
import ./samples { bread }

with scenarios

with Keys, keys.KeyChecks = fake_keys()

const secret_changes: Str = `
  {"title": "Saffron loaf",
   "ingredients": [{"key": "spice", "name": "saffron"}],
   "steps": [{"key": "steep", "text": "Steep the {spice} with the {fruit}."}],
   "remove": {"ingredients": ["nuts"], "steps": ["top"]}}
  `

// Ids come from one counter, so a new recipe's id tells how many came before it.
const routes_that_give_an_id: List<Str> = ["POST /recipes", "POST /recipes/:id/versions"]

fn lists() -> List<Text> {
  ["/recipes?limit=1", "/recipes?limit=2", "/recipes?has_news=true"]
    + List.filled_by(5, id => "/recipes?cook_id={id}")
    + ["/recipes?q=saffron", "/recipes?q=loaf&limit=1", "/recipes?q=banana&limit=1"]
}

// The library can't make up a request to this route. No scene has more than three recipes.
fn try_marking(outsiders: [TestClient], sent: List<Text> = ["guess"]) {
  for outsider in outsiders {
    for id in 1..=3 { _ = mark_read(outsider, "/recipes/{id}", sent) }
  }
}

// The author changes just what the version depends on, and the original is hidden for a while.
fn disturb(author: TestClient, original: Str) {
  edited = author.patch(original, `
    {"steps": [{"key": "mix", "text": "Mix in {nuts}."}], "remove": {"ingredients": ["fruit"]}}
    `)
  expect edited.status() == 200 and admin().put("{original}/hidden", "").status() == 204
  for reader in [author, admin()] { _ = (reader.get("/recipes"), reader.get(original)) }
  expect admin().delete("{original}/hidden").status() == 204
}

test "nobody else can tell what a version says" {
  set_time_limit(5m)
  two_worlds.run(with_server, worlds => {
    (ann, bo, cy) = (add_account("Ann"), add_account("Bo"), add_account("Cy"))
    original = add_bread(ann)
    (version, _) = (borrow(bo, original, `{}`), borrow(cy, original, `{}`))
    _ = worlds.secretly(
      owner: bo,
      outsiders: [ann, cy, admin()],
      () => bo.patch(version, secret_changes),
    )
    disturb(ann, original)
    try_marking([ann, cy, admin()])
    worlds.also_get(lists())
  })
}

test "nobody else can tell that a version exists, but for a gap in the ids" {
  set_time_limit(5m)
  is_deleted = each(false, true)
  two_worlds.run(with_server, worlds => {
    (ann, bo, mo) = (add_account("Ann"), add_account("Bo"), add_account("Mo", "moderator"))
    original = add_bread(ann)
    _ = worlds.secretly(
      owner: bo,
      outsiders: [ann, mo, anonymous()],
      () => bo.post("{original}/versions", secret_changes),
    )
    disturb(ann, original)
    if is_deleted { expect ann.delete(original).status() == 204 }
    try_marking([ann, mo, anonymous()])
    worlds.also_get(lists())
  }, except: routes_that_give_an_id)
}

test "nobody else can tell what news a borrower has read" {
  set_time_limit(5m)
  two_worlds.run(with_server, worlds => {
    (ann, bo, cy) = (add_account("Ann"), add_account("Bo"), add_account("Cy"))
    original = add_bread(ann)
    (version, _) = (borrow(bo, original, `{}`), borrow(cy, original, `{}`))
    expect ann.patch(original, `{"title": "Loaf"}`).status() == 200
    noted = marks(bo.get("{version}/news"))
    _ = worlds.secretly(
      owner: bo,
      outsiders: [ann, cy, admin()],
      () => mark_read(bo, version, noted),
    )
    disturb(ann, original)
    try_marking([ann, cy, admin()], noted)
    worlds.also_get(lists())
  })
}

test "other cooks can't tell what a hidden original says, even through their versions" {
  set_time_limit(5m)
  two_worlds.run(with_server, worlds => {
    (ann, bo, cy) = (add_account("Ann"), add_account("Bo"), add_account("Cy"))
    original = add_bread(ann)
    version = borrow(bo, original, `{}`)
    expect ann.patch(original, `{"title": "Loaf"}`).status() == 200
    noted = marks(bo.get("{version}/news"))
    expect admin().put("{original}/hidden", "").status() == 204
    _ = worlds.secretly(
      owner: ann,
      outsiders: [bo, cy, anonymous()],
      () => ann.patch(original, secret_changes),
    )

    // A right guess at a key or at the words mustn't get another answer, or another credit.
    _ = bo.get(version)
    for guess in [
      `{"revert": {"steps": ["steep"]}}`,
      `{"remove": {"steps": ["steep"]}}`,
      `{"steps": [{"key": "wait", "text": "Wait.", "after": "steep"}]}`,
      `{"steps": [{"key": "stir", "text": "Stir the {spice}."}]}`,
      `{"ingredients": [{"key": "spice", "name": "saffron"}]}`,
    ] {
      _ = (bo.patch(version, guess), cy.post("{original}/versions", guess))
    }

    try_marking([bo, cy, anonymous()], noted)
    worlds.also_get(lists())
  })
}

test "other cooks can't tell that a hidden original exists, but for a gap in the ids" {
  set_time_limit(5m)
  two_worlds.run(with_server, worlds => {
    (ann, bo) = (add_account("Ann"), add_account("Bo"))
    _ = add_bread(ann)
    _ = worlds.secretly(owner: ann, outsiders: [bo, anonymous()], () => {
      added = ann.post("/recipes", bread)
      expect admin().put("/recipes/{added.int_at("id")}/hidden", "").status() == 204
      added
    })

    try_marking([bo, anonymous()])
    worlds.also_get(lists())
  }, except: routes_that_give_an_id)
}
