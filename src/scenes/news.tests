// A borrower gets news of what the author has changed.
import keys
import sql
import tasks
import server/scenarios { Reply, TestClient, kill, start }
import server/test_db
import ./helpers {
  add_account, add_bread, add_recipe, admin, borrow, fake_keys, mark_read, marks, putting,
  retitling, told, with_server, with_upgrade,
}
import ./kitchen { Kitchen }
import ./samples { without_nuts_or_fold }

with scenarios

with Keys, keys.KeyChecks = fake_keys()

const sweet_loaf: Str = `
  {"title": "Loaf",
  "ingredients": [
    {"key": "fruit", "name": "bananas", "amount": "3"},
    {"key": "sugar", "name": "sugar", "amount": "150 g"},
    {"key": "nuts", "name": "walnuts", "amount": "80 g"}],
  "steps": [
    {"key": "mash", "text": "Mash the {fruit} with the {sugar}."},
    {"key": "fold", "text": "Fold in the {nuts}."},
    {"key": "bake", "text": "Bake for an hour."}]}
  `

const doubling: Str = `
  {"title": "Two loaves",
  "ingredients": [
    {"key": "sugar", "name": "sugar", "amount": "300 g"},
    {"key": "fruit", "name": "bananas", "amount": "6"}]}
  `

const doubled_news: List<Text> = [
  "title: Loaf > Two loaves, followed",
  "fruit: 3 bananas > 6 bananas, followed",
  "sugar: 150 g sugar > 300 g sugar, own",
]

// Bo's version has less sugar.
fn set_up() -> Kitchen { Kitchen(sweet_loaf, putting("sugar", "100 g", "sugar")) }

fn set_up_doubled() -> Kitchen {
  kitchen = set_up()
  kitchen.ann_sends(doubling)
  kitchen
}

fn rows_stored() -> Int { test_db.rows("select 1 from unread").size }

// ## What's news

test "each line that the author rewords is news, in the original's words" {
  with_server(() => {
    kitchen = set_up()
    expect kitchen.news().body == `{"items":[]}`
    kitchen.ann_sends(doubling)
    reply = kitchen.news()
    expect told(reply) == doubled_news and kitchen.text().has("100 g sugar (Bo)")
    for at, expected in [
      `{"part":"title","was":{"text":"Loaf"},"now":{"text":"Two loaves"},"outcome":"followed","mark":"MARK"}`,
      `{"part":"ingredient","key":"fruit","was":{"name":"bananas","amount":"3"},"now":{"name":"bananas","amount":"6"},"outcome":"followed","my_steps":[],"mark":"MARK"}`,
    ] {
      expect reply.json_at("items.{at}") == expected.replace("MARK", marks(reply)[at])
    }

    cy = add_account("Cy")
    expect told(cy.get("{borrow(cy, kitchen.original, `{}`)}/news")).is_empty()
  })
}

test "an edit that's undone or a move isn't news, and nothing is kept for it" {
  with_server(() => {
    kitchen = set_up()
    for patch in [
      `{"steps": [{"key": "bake", "text": "Bake for 50 minutes."}]}`,
      `{"steps": [{"key": "bake", "text": "Bake for an hour."}]}`,
      `{"ingredients": [{"key": "salt", "name": "salt"}]}`,
      `{"remove": {"ingredients": ["salt"]}}`,
      `{"steps": [{"key": "bake", "text": "Bake for an hour.", "after": null}]}`,
    ] {
      kitchen.ann_sends(patch)
    }

    expect told(kitchen.news()).is_empty() and rows_stored() == 0
  })
}

test "a patch to the version changes an item's outcome, but not its mark" {
  with_server(() => {
    kitchen = set_up()
    kitchen.bo_sends(without_nuts_or_fold)
    kitchen.ann_sends(`
      {"remove": {"ingredients": ["nuts"], "steps": ["fold"]},
       "ingredients": [{"key": "walnuts", "name": "Walnuts", "amount": "80 g"}],
       "steps": [{"key": "stir", "text": "Stir in the {walnuts}."}]}
      `)
    before = kitchen.news()
    expect told(before) == [
      "nuts: 80 g walnuts > nothing, omitted",
      "walnuts: nothing > 80 g Walnuts, held_back",
      `fold: Fold in the {nuts}. > nothing, omitted`,
      `stir: nothing > Stir in the {walnuts}., held_back`,
    ]
    expect before.json_at("items.3").replace(marks(before)[3], "MARK")
      == `{"part":"step","key":"stir","now":{"text":"Stir in the {walnuts}."},"outcome":"held_back","mark":"MARK"}`

    kitchen.bo_sends(`{"revert": {"ingredients": ["nuts"]}}`)
    expect marks(kitchen.news()) == marks(before)
    expect told(kitchen.news()) == [
      "nuts: 80 g walnuts > nothing, followed",
      "walnuts: nothing > 80 g Walnuts, followed",
      `fold: Fold in the {nuts}. > nothing, omitted`,
      `stir: nothing > Stir in the {walnuts}., followed`,
    ]
  })
}

test "an ingredient's item names the borrower's steps that use it, even once it's a copy" {
  with_server(() => {
    kitchen = set_up()
    kitchen.bo_sends(`{"steps": [{"key": "toast", "text": "Toast the {nuts}."}]}`)
    kitchen.ann_sends(putting("nuts", "80 g", "chocolate chips"))
    expect told(kitchen.news()) == ["nuts: 80 g walnuts > 80 g chocolate chips, followed"]
    expect kitchen.news().json_at("items.0.my_steps") == `["toast"]`

    kitchen.ann_sends(without_nuts_or_fold)
    expect told(kitchen.news())
      == ["nuts: 80 g walnuts > nothing, copied", `fold: Fold in the {nuts}. > nothing, followed`]
    expect kitchen.news().json_at("items.0.my_steps") == `["toast"]`

    kitchen.bo_sends(`{"steps": [{"key": "chop", "text": "Chop {nuts}, and more {nuts}."}]}`)
    expect kitchen.news().json_at("items.0.my_steps") == `["chop","toast"]`

    before = kitchen.text()
    expect told(kitchen.bo_marks(marks(kitchen.news()))).is_empty() and rows_stored() == 0
    expect kitchen.text() == before and before.has("80 g chocolate chips (Ann)")
  })
}

test "a line that's added under one of the borrower's keys is news too" {
  with_server(() => {
    kitchen = set_up()
    kitchen.bo_sends(putting("extra", "50 g", "raisins"))
    kitchen.ann_sends(putting("extra", "10 g", "butter"))
    kitchen.ann_sends(`{"steps": [{"key": "grease", "text": "Grease the tin with {extra}."}]}`)
    expect told(kitchen.news()) == [
      "extra: nothing > 10 g butter, own",
      `grease: nothing > Grease the tin with {extra}., followed`,
    ]
  })
}

test "words that mean something to the database are only words" {
  with_server(() => {
    kitchen = set_up()
    kitchen.ann_sends(putting("null", "NULL", "NULL"))
    cy = add_account("Cy")
    version = borrow(cy, kitchen.original, `{}`)
    kitchen.ann_sends(`
      {"ingredients": [{"key": "null", "name": "NULL"}], "steps": [{"key": "null", "text": "\"a\",\\'"}]}
      `)
    expect told(cy.get("{version}/news"))
      == ["null: NULL NULL > NULL, followed", `null: nothing > "a",\', followed`]
  })
}

test "what happens to one original isn't news of another" {
  with_server(() => {
    kitchen = set_up_doubled()
    other = add_recipe(kitchen.ann, sweet_loaf)
    for patch in [doubling, sweet_loaf, without_nuts_or_fold] {
      expect kitchen.ann.patch(other, patch).status() == 200
    }

    expect kitchen.ann.delete(other).status() == 204 and told(kitchen.news()) == doubled_news
  })
}

test "an edit and its news are saved together, whatever fails" {
  set_time_limit(5m)
  with_server(() => {
    kitchen = set_up()
    reply = simulate(() => kitchen.ann.patch(kitchen.original, doubling))
    version = kitchen.bo.get(kitchen.version)
    is_saved = version.text_at("title.text") == "Two loaves"
    expect version.int_at("borrowed.news") == if is_saved { 3 } else { 0 }
    if reply.end is :status(200) { expect is_saved }
  })
}

// ## An ingredient that stops being held back

const topping: Str = `
  {"ingredients": [{"key": "top", "name": "walnuts"}],
   "steps": [{"key": "finish", "text": "Finish with {top}."}]}
  `

const with_seeds: Str = `{"ingredients": [{"key": "nuts", "name": "sunflower seeds"}]}`
const walnuts_arrive: List<Text> = ["top: nothing > walnuts, followed"]

fn Kitchen.catch_up(self) { expect told(@bo_marks(marks(@news()))).is_empty() }

// Bo has left out the nuts, and read that Ann's topping is held back.
fn set_up_held_back() -> Kitchen {
  kitchen = set_up()
  kitchen.bo_sends(without_nuts_or_fold)
  kitchen.ann_sends(topping)
  expect told(kitchen.news())[0] == "top: nothing > walnuts, held_back"
  kitchen.catch_up()
  kitchen
}

test "walnuts that a substitute lets in are news, even if it was sent while the original was hidden" {
  is_hidden = each(false, true)
  with_server(() => {
    kitchen = set_up_held_back()
    if is_hidden { kitchen.hide() }
    kitchen.bo_sends(with_seeds)
    if is_hidden {
      kitchen.expect_count(0)
      kitchen.show()
    }

    for line in ["some sunflower seeds (Bo)", "some walnuts (Ann)", "Finish with walnuts. (Ann)"] {
      expect kitchen.text().has(line)
    }

    expect told(kitchen.news()) == walnuts_arrive
    kitchen.expect_count(1)
    kitchen.catch_up()
    kitchen.expect_count(0)
  })
}

test "walnuts are news even if the substitute is sent just as the original is hidden" {
  with_server(() => {
    kitchen = set_up_held_back()
    (_, sent) = simulate(
      only: [],
      () => tasks.all(() => kitchen.hide(), () => kitchen.bo.patch(kitchen.version, with_seeds)),
    )
    expect sent.status() == 200
    kitchen.show()
    expect told(kitchen.news()) == walnuts_arrive
  })
}

test "walnuts that the borrower asks for aren't news" {
  patch = each(
    `{"revert": {"ingredients": ["top"]}}`,
    `{"ingredients": [{"key": "top", "name": "walnuts"}]}`,
  )
  with_server(() => {
    kitchen = set_up_held_back()
    kitchen.bo_sends(patch)
    expect kitchen.text().has("some walnuts (Ann)") and told(kitchen.news()).is_empty()
  })
}

test "an arrival stays news if the author then goes back to words that were read or shown" {
  (has_read, amount, item) = each(
    (true, "", "top: 60 g walnuts > nothing, followed"),
    (false, "50 g", "top: nothing > 50 g walnuts, followed"),
  )
  with_server(() => {
    kitchen = set_up()
    kitchen.bo_sends(without_nuts_or_fold)
    kitchen.ann_sends(putting("top", "50 g", "walnuts"))
    kitchen.catch_up()
    kitchen.ann_sends(putting("top", "60 g", "walnuts"))
    if has_read { kitchen.catch_up() }
    before = marks(kitchen.news())
    kitchen.bo_sends(with_seeds)
    expect has_read or marks(kitchen.news()) == before

    removal = `{"remove": {"ingredients": ["top"]}}`
    kitchen.ann_sends(if has_read { removal } else { putting("top", amount, "walnuts") })
    expect told(kitchen.news()) == [item]
    kitchen.catch_up()
  })
}

test "walnuts that are let in while the author has removed them are news when she puts them back" {
  is_let_in = each(true, false)
  with_server(() => {
    kitchen = set_up_held_back()
    kitchen.ann_sends(`{"remove": {"ingredients": ["top"], "steps": ["finish"]}}`)
    if is_let_in { kitchen.bo_sends(with_seeds) }
    kitchen.ann_sends(topping)
    expect told(kitchen.news()) == if is_let_in { walnuts_arrive } else { [] }
  })
}

test "a slip that's held back and then undone isn't news" {
  with_server(() => {
    kitchen = set_up()
    kitchen.bo_sends(without_nuts_or_fold)
    for name in ["walnuts", "bananas"] { kitchen.ann_sends(putting("fruit", "3", name)) }
    expect told(kitchen.news()).is_empty() and rows_stored() == 0
  })
}

// ## Marking it read

test "a mark outlasts a restart, and clears only the difference that it showed" {
  with_server(() => {
    (kitchen, cy) = (set_up_doubled(), add_account("Cy"))
    cys_version = borrow(cy, kitchen.original, `{}`)
    noted = marks(kitchen.news())
    kill()
    _ = start([])
    kitchen.ann_sends(putting("sugar", "280 g", "sugar"))

    left = kitchen.bo_marks(noted)
    expect told(left) == ["sugar: 150 g sugar > 280 g sugar, own"]
    expect kitchen.bo_marks(noted).body == left.body and kitchen.news().body == left.body
    expect told(kitchen.bo_marks(marks(left))).is_empty() and told(kitchen.news()).is_empty()

    kitchen.ann_sends(putting("sugar", "250 g", "sugar"))
    expect told(kitchen.news()) == ["sugar: 280 g sugar > 250 g sugar, own"]
    expect told(cy.get("{cys_version}/news")) == ["sugar: 300 g sugar > 250 g sugar, followed"]
  })
}

test "a mark may be used again, if the very same change comes back" {
  with_server(() => {
    kitchen = set_up()
    (up, down) = (putting("sugar", "300 g", "sugar"), putting("sugar", "150 g", "sugar"))
    kitchen.ann_sends(up)
    first = marks(kitchen.news())
    expect told(kitchen.bo_marks(first)).is_empty()
    kitchen.ann_sends(down)
    expect told(kitchen.bo_marks(marks(kitchen.news()))).is_empty()
    kitchen.ann_sends(up)
    expect marks(kitchen.news()) == first and told(kitchen.bo_marks(first)).is_empty()
  })
}

test "a mark is good for only one version, even if another has the same news" {
  with_server(() => {
    (kitchen, cy) = (set_up(), add_account("Cy"))
    cys_version = borrow(cy, kitchen.original, putting("sugar", "100 g", "sugar"))
    kitchen.ann_sends(doubling)
    noted = marks(kitchen.news())
    expect told(kitchen.bo_marks(noted)).is_empty()
    expect told(mark_read(cy, cys_version, noted)) == doubled_news
  })
}

test "a retry under an idempotency key doesn't repeat the news of a hidden original" {
  with_server(() => {
    kitchen = set_up_doubled()
    (bo, first) = (kitchen.bo.with_header("idempotency-key", "k"), marks(kitchen.news())[0])
    expect told(mark_read(bo, kitchen.version, [first])) == doubled_news[1..]
    kitchen.hide()
    expect told(mark_read(bo, kitchen.version, [first])).is_empty()
  })
}

// ## Finding it

fn listed(page: Reply) -> List<Text> {
  List.filled_by(page.int_at("items.size"), at => "/recipes/{page.int_at("items.{at}.id")}")
}

// Bo's account is the third.
fn Kitchen.expect_count(self, count: Int) {
  expect @bo.get(@version).int_at("borrowed.news") == count
  expect @bo.patch(@version, `{}`).int_at("borrowed.news") == count
  expect @bo.get("/recipes?cook_id=3").int_at("items.0.news") == count
  expect listed(@bo.get("/recipes?has_news=true")) == List.filled(min(count, 1), @version)
}

test "a version and a list count its news, while its original is followed" {
  with_server(() => {
    (kitchen, cy) = (set_up(), add_account("Cy"))
    kitchen.expect_count(0)
    kitchen.ann_sends(doubling)
    kitchen.expect_count(3)
    expect cy.post("{kitchen.original}/versions", `{}`).int_at("borrowed.news") == 0
    for other in [kitchen.ann, cy, admin()] {
      expect listed(other.get("/recipes?has_news=true")).is_empty()
    }

    expect not kitchen.ann.get("/recipes").body.contains("news")
    kitchen.hide()
    kitchen.expect_count(0)
    kitchen.show()
    kitchen.expect_count(3)
    kitchen.ann_deletes()
    kitchen.expect_count(0)
  })
}

test "the versions that have news are listed a page at a time" {
  with_server(() => {
    (ann, bo) = (add_account("Ann"), add_account("Bo"))
    originals = List.filled_by(5, _ => add_bread(ann))
    versions = originals.map(original => borrow(bo, original, `{}`))
    for at in [0, 2, 4] { expect ann.patch(originals[at], doubling).status() == 200 }

    first = bo.get("/recipes?has_news=true&limit=2")
    expect listed(first) == [versions[0], versions[2]]
    expect listed(bo.get("/recipes?has_news=true&after={first.text_at("next")}")) == [versions[4]]
    expect listed(bo.get("/recipes?has_news=true&cook_id=2")).is_empty()
    expect listed(bo.get("/recipes?has_news=false")) == originals + versions
    expect bo.get("/recipes?has_news=maybe").status() == 400
  })
}

// ## Hiding and deleting

test "a hidden original has no news until it's shown again, and a deleted one has none" {
  with_server(() => {
    kitchen = set_up_doubled()
    noted = marks(kitchen.news())
    kitchen.hide()
    expect told(kitchen.news()).is_empty() and told(kitchen.bo_marks(noted)).is_empty()
    kitchen.bo_sends(putting("fruit", "4", "bananas"))
    kitchen.ann_sends(putting("sugar", "1 g", "secret"))
    expect told(kitchen.news()).is_empty()
    kitchen.ann_sends(putting("sugar", "200 g", "sugar"))

    kitchen.show()
    expect told(kitchen.news()) == [
      "title: Loaf > Two loaves, followed",
      "fruit: 3 bananas > 6 bananas, own",
      "sugar: 150 g sugar > 200 g sugar, own",
    ]

    before = kitchen.text()
    kitchen.ann_deletes()
    expect told(kitchen.news()).is_empty() and kitchen.text() == before and rows_stored() == 0
  })
}

test "a line that first changed while hidden has its words from before that" {
  with_server(() => {
    kitchen = set_up()
    kitchen.hide()
    for key in ["nuts", "spice"] { kitchen.ann_sends(putting(key, "1 g", "secret")) }
    kitchen.ann_sends(putting("nuts", "80 g", "pecans"))
    kitchen.ann_sends(`{"remove": {"ingredients": ["spice"]}}`)
    kitchen.show()
    expect told(kitchen.news()) == ["nuts: 80 g walnuts > 80 g pecans, followed"]
  })
}

test "not even its author or a moderator has news of a hidden original" {
  with_server(() => {
    kitchen = set_up()
    cooks = [kitchen.ann, add_account("Mo", "moderator")]
    versions = cooks.map(cook => borrow(cook, kitchen.original, putting("sugar", "1 g", "sugar")))
    kitchen.ann_sends(doubling)
    for at, cook in cooks { expect told(cook.get("{versions[at]}/news")) == doubled_news }

    kitchen.hide()
    for at, cook in cooks {
      expect told(cook.get("{versions[at]}/news")).is_empty()
      expect listed(cook.get("/recipes?has_news=true")).is_empty()
    }
  })
}

test "deleting a version ends its news, and borrowing again starts with none" {
  with_server(() => {
    Kitchen { bo, original, version, ann: _ } = set_up_doubled()
    expect bo.delete(version).status() == 204 and rows_stored() == 0
    expect told(bo.get("{borrow(bo, original, `{}`)}/news")).is_empty()
  })
}

// ## Refusals

fn on_both_routes(cook: TestClient, path: Str, sent: List<Text>) -> List<Reply> {
  [cook.get("{path}/news"), mark_read(cook, path, sent)]
}

test "only a version has news, and only for its cook" {
  with_server(() => {
    kitchen = set_up_doubled()
    noted = marks(kitchen.news())
    for other in [kitchen.ann, add_account("Cy"), add_account("Mo", "moderator"), admin()] {
      for reply in on_both_routes(other, kitchen.version, noted) { expect reply.status() == 404 }
    }

    for reply in on_both_routes(kitchen.bo, kitchen.original, noted) {
      expect reply.status() == 409 and reply.text_at("code") == "not_a_version"
    }

    expect told(kitchen.news()) == doubled_news
    kitchen.hide()
    for reply in on_both_routes(kitchen.bo, kitchen.original, []) { expect reply.status() == 404 }
    for reply in on_both_routes(kitchen.ann, kitchen.original, []) { expect reply.status() == 409 }
  })
}

test "a body needs a list of strings, and those that aren't marks are ignored" {
  with_server(() => {
    kitchen = set_up_doubled()
    for body in [`{"marks": "all"}`, `{"marks": [1]}`, `{"marks": null}`, `{}`, ""] {
      expect kitchen.bo.post("{kitchen.version}/news/read", body).status() == 400
    }

    reply = kitchen.bo_marks(["nonsense", "", "\0"])
    expect reply.status() == 200 and told(reply) == doubled_news
  })
}

// ## Versions that were stored before there was news

// Recipe 3 follows recipe 1. Recipe 4's original is hidden, and has been given a new title since.
const old_rows: Sql = """
  insert into recipe (id, cook_id, is_hidden, is_version, original_id) values
    (1, 1, false, false, null), (2, 1, true, false, null),
    (3, 1, false, true, 1), (4, 1, false, true, 2);
  insert into line (recipe_id, text, state, part, name, place, credit_id)
  select *, 'title', '', array[0], 1 from (values
    (1, 'Loaf', 'written'), (2, 'Secret', 'written'), (4, 'Cake', 'kept')) title
  """

fn retitle(id: Int, title: Str) {
  expect admin().patch("/recipes/{id}", retitling(title)).status() == 200
}

test "a stored version starts with no news, and not until its original is shown" {
  with_upgrade(from_before: "create table unread", old_rows, () => {
    expect told(admin().get("/recipes/3/news")).is_empty()
    retitle(1, "Two loaves")
    expect told(admin().get("/recipes/3/news")) == ["title: Loaf > Two loaves, followed"]

    expect admin().put("/recipes/2/hidden", "").status() == 204
    retitle(2, "Mended")
    expect admin().delete("/recipes/2/hidden").status() == 204
    expect told(admin().get("/recipes/4/news")).is_empty()

    expect admin().put("/recipes/2/hidden", "").status() == 204
    retitle(2, "Tart")
    expect admin().delete("/recipes/2/hidden").status() == 204
    expect told(admin().get("/recipes/4/news")) == ["title: Mended > Tart, followed"]
  })
}

// Recipe 1 is hidden. Until then, recipe 2 had `top` held back, and a copy in place of `seeds`.
const old_hidden_rows: Sql = """
  insert into recipe (id, cook_id, is_hidden, is_version, original_id) values
    (1, 1, true, false, null), (2, 1, false, true, 1);
  insert into line (recipe_id, part, name, text, state, place, credit_id)
  select *, array[0], 1 from (values
    (1, 'title', '', 'Loaf', 'written'), (2, 'title', '', 'Loaf', 'kept'),
    (1, 'ingredient', 'fruit', 'figs', 'written'), (2, 'ingredient', 'fruit', 'figs', 'kept'),
    (1, 'ingredient', 'seeds', 'walnuts', 'written'), (2, 'ingredient', 'seeds', 'sesame', 'kept'),
    (1, 'ingredient', 'top', 'walnuts', 'written'), (1, 'ingredient', 'nuts', 'walnuts', 'written')) stored;
  insert into line (recipe_id, part, name, state, omitted_name)
  values (2, 'ingredient', 'nuts', 'omitted', 'walnuts')
  """

test "what was held back of an original that was stored as hidden is news when it arrives" {
  with_upgrade(from_before: "add column is_placed", old_hidden_rows, () => {
    expect admin().patch("/recipes/2", with_seeds).status() == 200
    expect admin().delete("/recipes/1/hidden").status() == 204
    expect told(admin().get("/recipes/2/news"))
      == ["seeds: sesame > walnuts, followed"] + walnuts_arrive
    expect test_db.rows("select 1 from withheld").is_empty()
  })
}
