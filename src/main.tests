// These tests run the real server beside an empty database, on a simulated network and clock.
import keys { FakeKeys }
import sql
import tasks
import server/access_test { Customer }
import server/scenarios { Reply, TestClient, anonymous, as_user }
import server/test_db
import ./access { Role }
import ./scenes/helpers {
  add_account, add_bread, admin, admin_token, borrow, bread, mark_read, marks, post_account,
  run_sql, text_of, with_server, with_token,
}

with scenarios

// The test database accepts any client, so its password is empty.
with Keys, KeyChecks =
  FakeKeys.with_keys([("DATABASE_URL", "".bytes), ("ADMIN_TOKEN", admin_token.bytes)])

// ## Accounts

test "only the admin adds accounts, and each has its own name" {
  with_server(() => {
    (ann, mo) = (add_account("Ann"), add_account("Mo", "moderator"))
    expect post_account(anonymous(), "Bo").status() == 401
    expect post_account(ann, "Bo").status() == 403 and post_account(mo, "Bo").status() == 403
    expect post_account(admin(), "ANN").text_at("code") == "name_taken"
    expect post_account(admin(), " ").status() == 400
  })
}

test "only the admin replaces a token, and that ends the last one" {
  with_server(() => {
    (ann, mo) = (add_account("Ann"), add_account("Mo", "moderator"))
    for cook in [ann, mo] { expect cook.post("/accounts/2/token", "").status() == 403 }
    renewed = with_token("Ann", admin().post("/accounts/2/token", "").text_at("token"))
    expect ann.get("/recipes").status() == 401 and renewed.get("/recipes").status() == 200
    expect admin().post("/accounts/99/token", "").status() == 404
  })
}

test "the first admin's token is a setting, so no request can replace it" {
  with_server(() => {
    refused = admin().post("/accounts/1/token", "")
    expect refused.status() == 409 and refused.text_at("code") == "token_is_a_setting"
  })
}

test "an account of any kind has just one token that works, which is its latest" {
  with_server(() => {
    var latest = [admin()] + Role.all.map(role => add_account("A {role.name}", role.name))
    var ended = List<TestClient>()
    for at in 0..latest.size {
      reply = admin().post("/accounts/{at + 1}/token", "")
      if reply.status() == 201 {
        ended.push(replace(edit latest[at], with_token("renewed {at}", reply.text_at("token"))))
      }

      for client in latest { expect client.get("/recipes").status() == 200 }
      for client in ended { expect client.get("/recipes").status() == 401 }
    }

    expect ended.size == Role.all.size
  })
}

// ## Originals

const bread_text: List<Text> = [
  "Banana bread (Ann)",
  "250 g wheat flour (Ann)",
  "3 bananas (Ann)",
  "some walnuts (Ann)",
  "Mix the wheat flour and bananas. (Ann)",
  "Top with walnuts. (Ann)",
  "Bake. (Ann)",
]

test "a recipe comes back complete, in order and credited" {
  with_server(() => {
    (ann, bo) = (add_account("Ann"), add_account("Bo"))
    path = add_bread(ann)
    expect text_of(bo.get(path)) == bread_text
    expect bo.get(path).text_at("steps.1.text") == `Top with {nuts}.`
    expect anonymous().get(path).status() == 401 and bo.get("/recipes/99").status() == 404
  })
}

test "a recipe whose step lacks an ingredient is refused, and the reply names both" {
  with_server(() => {
    refused = add_account("Ann").post("/recipes", bread.replace(`{nuts}`, `{seeds}`))
    expect refused.status() == 409 and refused.text_at("code") == "missing_ingredient"
    expect refused.text_at("step") == "top" and refused.text_at("ingredient") == "seeds"
    expect refused.text_at("error") == "That step would need an ingredient that's missing."
    expect test_db.rows("select id from recipe").is_empty()
  })
}

test "an author rewords, adds, moves and removes lines in one edit" {
  with_server(() => {
    ann = add_account("Ann")
    path = add_bread(ann)
    edited = ann.patch(path, `
      {"title": "Plain bread",
       "ingredients": [{"key": "fruit", "name": "pears", "amount": "2", "after": null}],
       "steps": [{"key": "rest", "text": "Rest.", "after": "mix"}],
       "remove": {"ingredients": ["nuts"], "steps": ["top"]}}
      `)
    expect text_of(edited) == [
      "Plain bread (Ann)",
      "2 pears (Ann)",
      "250 g wheat flour (Ann)",
      "Mix the wheat flour and pears. (Ann)",
      "Rest. (Ann)",
      "Bake. (Ann)",
    ]
    expect ann.get(path).body == edited.body
  })
}

test "an edit that's refused changes nothing" {
  with_server(() => {
    (ann, bo, mo) = (add_account("Ann"), add_account("Bo"), add_account("Mo", "moderator"))
    path = add_bread(ann)
    for other in [bo, mo] {
      expect other.patch(path, `{"title": "Mine"}`).status() == 403
    }

    for (body, code) in [
      (`{"title": "Plain", "remove": {"ingredients": ["nuts"]}}`, "missing_ingredient"),
      (`{"title": "Plain", "remove": {"steps": ["nuts"]}}`, "no_such_line"),
      (`{"revert": {"title": true}}`, "no_original"),
      (
        `{"steps": [{"key": "top", "text": "Top."}], "remove": {"steps": ["top"]}}`,
        "repeated_line",
      ),
    ] {
      expect ann.patch(path, body).text_at("code") == code
    }

    expect text_of(ann.get(path)) == bread_text
  })
}

// ## Versions

const with_pecans: Str = `
  {"ingredients": [{"key": "nuts", "name": "pecans", "amount": "80 g"}],
   "steps": [{"key": "toast", "text": "Toast the {nuts} with the {fruit}.", "after": null}],
   "remove": {"steps": ["bake"]}}
  `

const pecan_text: List<Text> = [
  "Banana bread (Ann)",
  "250 g wheat flour (Ann)",
  "3 bananas (Ann)",
  "80 g pecans (Bo)",
  "Toast the pecans with the bananas. (Bo)",
  "Mix the wheat flour and bananas. (Ann)",
  "Top with pecans. (Ann)",
]

// The rows that are stored for Bo's version.
fn stored_for_bo() -> List<Text> {
  test_db.rows("""
    select line.name || ' ' || state from line join recipe on recipe.id = recipe_id
    join account on account.id = cook_id where account.name = 'Bo' order by 1
    """)
    .map(found => found[0] else panic("neither column can be null"))
}

test "a version stores only its differences, and comes back complete" {
  with_server(() => {
    (ann, bo) = (add_account("Ann"), add_account("Bo"))
    original = add_bread(ann)
    version = borrow(bo, original, with_pecans)
    expect text_of(bo.get(version)) == pecan_text and text_of(bo.get(original)) == bread_text
    expect stored_for_bo() == ["bake omitted", "nuts written", "toast written"]

    reverted =
      bo.patch(version, `{"revert": {"ingredients": ["nuts"], "steps": ["toast", "bake"]}}`)
    expect text_of(reverted) == bread_text and stored_for_bo().is_empty()
  })
}

test "an author's edit flows around the borrower's changes" {
  with_server(() => {
    (ann, bo) = (add_account("Ann"), add_account("Bo"))
    original = add_bread(ann)
    version = borrow(bo, original, with_pecans)
    expect ann.patch(original, `
      {"title": "Nut bread",
       "ingredients": [{"key": "nuts", "name": "almonds"}],
       "steps": [{"key": "mix", "text": "Sift the {flour}."}, {"key": "bake", "text": "Bake well."}],
       "remove": {"ingredients": ["fruit"]}}
      `)
        .status()
      == 200

    expect text_of(bo.get(version)) == [
      "Nut bread (Ann)",
      "250 g wheat flour (Ann)",
      "3 bananas (Ann)",
      "80 g pecans (Bo)",
      "Toast the pecans with the bananas. (Bo)",
      "Sift the wheat flour. (Ann)",
      "Top with pecans. (Ann)",
    ]
    expect stored_for_bo() == ["bake omitted", "fruit kept", "nuts written", "toast written"]
  })
}

test "a version's title is the author's again once it's reverted" {
  with_server(() => {
    (ann, bo) = (add_account("Ann"), add_account("Bo"))
    original = add_bread(ann)
    version = borrow(bo, original, `{"title": "Bo's bread"}`)
    expect bo.patch(version, with_pecans).status() == 200
    expect ann.patch(original, `{"title": "Loaf"}`).status() == 200
    expect text_of(bo.patch(version, `{"revert": {"title": false}}`))[0] == "Bo's bread (Bo)"

    reverted = bo.patch(version, `{"revert": {"title": true}}`)
    expect text_of(reverted) == ["Loaf (Ann)"] + pecan_text[1..]
    expect reverted.text_at("title.source") == "inherited" and bo.get(version).body == reverted.body
    expect stored_for_bo() == ["bake omitted", "nuts written", "toast written"]

    expect ann.patch(original, `{"title": "Cake"}`).status() == 200
    expect text_of(bo.get(version))[0] == "Cake (Ann)" and titles(bo) == ["Cake", "Cake"]
  })
}

test "a version is its cook's alone" {
  with_server(() => {
    (ann, bo, mo) = (add_account("Ann"), add_account("Bo"), add_account("Mo", "moderator"))
    original = add_bread(ann)
    version = borrow(bo, original, `{}`)
    for other in [ann, mo, admin()] {
      expect other.get(version).status() == 404 and other.patch(version, `{}`).status() == 404
      expect other.post("{version}/versions", `{}`).status() == 404
    }

    expect bo.post("{version}/versions", `{}`).text_at("code") == "not_an_original"
    expect bo.post("{original}/versions", `{}`).text_at("code") == "already_borrowed"
  })
}

// ## Deleting

test "deleting an original leaves each version's text as it was" {
  with_server(() => {
    (ann, bo, cy) = (add_account("Ann"), add_account("Bo"), add_account("Cy"))
    original = add_bread(ann)
    (changed, unchanged) = (borrow(bo, original, with_pecans), borrow(cy, original, `{}`))
    expect bo.delete(original).status() == 403 and ann.delete(changed).status() == 404
    expect ann.delete(original).status() == 204 and ann.get(original).status() == 404
    expect text_of(bo.get(changed)) == pecan_text and text_of(cy.get(unchanged)) == bread_text

    // The step that Bo left out is stored only for Cy now.
    expect test_db.rows("select 1 from line where name = 'bake'").size == 1

    // A version is still private, and can still be edited, but has nothing to go back to.
    expect ann.get(changed).status() == 404
    expect bo.patch(changed, `{"revert": {"ingredients": ["nuts"]}}`).text_at("code")
      == "no_original"
    expect text_of(bo.patch(changed, `{"remove": {"steps": ["top"]}}`)) == pecan_text[..6]
  })
}

test "deleting a version leaves its original alone" {
  with_server(() => {
    (ann, bo) = (add_account("Ann"), add_account("Bo"))
    original = add_bread(ann)
    expect bo.delete(borrow(bo, original, with_pecans)).status() == 204
    expect text_of(ann.get(original)) == bread_text
    expect text_of(bo.get(borrow(bo, original, `{}`))) == bread_text
  })
}

test "every version is copied, however many batches that takes" {
  with_server(() => {
    ann = add_account("Ann")
    original = add_bread(ann)
    cooks = List.filled_by(21, i => add_account("Cook {i}"))
    versions = cooks.map(cook => borrow(cook, original, `{}`))
    expect ann.delete(original).status() == 204
    for at, cook in cooks { expect text_of(cook.get(versions[at])) == bread_text }
  })
}

// ## Hiding

test "only its author and the moderators see a hidden original, and nobody borrows it" {
  with_server(() => {
    (ann, bo, mo) = (add_account("Ann"), add_account("Bo"), add_account("Mo", "moderator"))
    original = add_bread(ann)
    version = borrow(ann, original, `{}`)
    expect bo.put("{original}/hidden", "").status() == 403
    expect mo.put("{version}/hidden", "").status() == 404
    expect mo.put("{original}/hidden", "").status() == 204
    expect bo.get(original).status() == 404 and bo.delete(original).status() == 404
    for cook in [ann, mo] { expect cook.get(original).json_at("is_hidden") == "true" }
    for cook in [ann, bo, mo] {
      expect cook.post("{original}/versions", `{}`).status() == 404
    }

    expect ann.delete("{original}/hidden").status() == 403
    expect mo.delete("{original}/hidden").status() == 204
    expect text_of(bo.get(original)) == bread_text
  })
}

test "nothing flows from a hidden original until it's shown again" {
  with_server(() => {
    (ann, bo, mo) = (add_account("Ann"), add_account("Bo"), add_account("Mo", "moderator"))
    original = add_bread(ann)
    version = borrow(bo, original, with_pecans)
    for _ in 0..2 { expect mo.put("{original}/hidden", "").status() == 204 }
    mended = `{"title": "Mended", "steps": [{"key": "cool", "text": "Cool."}]}`
    expect ann.patch(original, mended).status() == 200
    expect text_of(bo.get(version)) == pecan_text
    expect bo.patch(version, `{"revert": {"steps": ["bake"]}}`).text_at("code") == "no_original"
    expect bo.patch(version, `{"remove": {"steps": ["top"]}}`).status() == 200

    expect mo.delete("{original}/hidden").status() == 204
    expect text_of(bo.get(version)) == ["Mended (Ann)"] + pecan_text[1..6] + ["Cool. (Ann)"]
    expect stored_for_bo() == ["bake omitted", "nuts written", "toast written", "top omitted"]
  })
}

test "deleting a hidden original doesn't pass on what was written while it was hidden" {
  with_server(() => {
    (ann, bo) = (add_account("Ann"), add_account("Bo"))
    original = add_bread(ann)
    version = borrow(bo, original, with_pecans)
    expect admin().put("{original}/hidden", "").status() == 204
    expect ann.patch(original, `{"steps": [{"key": "ad", "text": "Buy my book."}]}`).status() == 200
    expect ann.delete(original).status() == 204
    expect text_of(bo.get(version)) == pecan_text
  })
}

// ## What a version says about itself

test "a version says where each line comes from, and which steps are held back" {
  with_server(() => {
    (ann, bo) = (add_account("Ann"), add_account("Bo"))
    original = add_bread(ann)
    version = borrow(
      bo,
      original,
      `{"title": "No nuts", "remove": {"ingredients": ["nuts"], "steps": ["top"]}}`,
    )
    nuttier = `{"steps": [{"key": "mix", "text": "Mix in {nuts}."}, {"key": "serve", "text": "Serve {nuts} and {fruit}."}]}`
    expect ann.patch(original, nuttier).status() == 200

    shown = bo.get(version)
    expect text_of(shown)[3..] == ["Mix the wheat flour and bananas. (Ann)", "Bake. (Ann)"]
    expect ["title", "steps.0", "steps.1"].map(line => shown.text_at("{line}.source"))
      == ["own", "copied", "inherited"]
    expect "/recipes/{shown.int_at("borrowed.original_id")}" == original
    expect shown.text_at("borrowed.original_is") == "followed"
    expect shown.json_at("borrowed.omitted_ingredients") == `["nuts"]`
    expect shown.json_at("borrowed.omitted_steps") == `["top"]`
    expect shown.json_at("borrowed.held_back")
      == `[{"key":"mix","needs":["nuts"]},{"key":"serve","needs":["nuts"]}]`

    // Bo can word a held step without the nuts, or leave it out.
    settled = bo.patch(
      version,
      `{"steps": [{"key": "serve", "text": "Serve."}], "remove": {"steps": ["mix"]}}`,
    )
    expect text_of(settled)[3..] == ["Bake. (Ann)", "Serve. (Bo)"]
    expect settled.int_at("borrowed.held_back.size") == 0

    _ = admin().put("{original}/hidden", "")
    expect bo.get(version).text_at("borrowed.original_is") == "hidden"
    _ = ann.delete(original)
    expect bo.get(version).text_at("borrowed.original_is") == "deleted"
  })
}

test "a copied step that a patch sends stays, though the patch frees the author's" {
  with_server(() => {
    (ann, bo) = (add_account("Ann"), add_account("Bo"))
    original = add_bread(ann)
    version = borrow(bo, original, without_nuts)
    expect ann.patch(original, `{"steps": [{"key": "mix", "text": "Mix {nuts}."}]}`).status() == 200

    sent = bo.patch(version, `
      {"revert": {"ingredients": ["nuts"]},
       "steps": [{"key": "mix", "text": "Mix the {flour} and {fruit}."}]}
      `)
    expect text_of(sent) == bread_text[..5] + bread_text[6..]
    expect sent.text_at("steps.0.source") == "own" and bo.get(version).body == sent.body
  })
}

test "a copied ingredient that a patch sends stays, though no step needs it any more" {
  with_server(() => {
    (ann, bo) = (add_account("Ann"), add_account("Bo"))
    original = add_bread(ann)
    version = borrow(bo, original, toasting)
    expect ann.patch(original, without_nuts).status() == 200

    // While a step needs it, sending it changes nothing.
    before = bo.get(version).body
    expect bo.patch(version, `{"ingredients": [{"key": "nuts", "name": "walnuts"}]}`).body == before

    sent = bo.patch(
      version,
      `{"ingredients": [{"key": "nuts", "name": "walnuts"}], "remove": {"steps": ["toast"]}}`,
    )
    expect text_of(sent) == bread_text[..5] + bread_text[6..]
    expect sent.text_at("ingredients.2.source") == "own" and bo.get(version).body == sent.body
  })
}

// ## Lists

fn titles(cook: TestClient, query: Str = "") -> List<Text> {
  page = cook.get("/recipes{query}")
  List.filled_by(page.int_at("items.size"), at => page.text_at("items.{at}.title"))
}

test "a list has the recipes that its reader may see, under the titles that they'd see" {
  with_server(() => {
    (ann, bo, cy) = (add_account("Ann"), add_account("Bo"), add_account("Cy"))
    original = add_bread(ann)
    _ = (borrow(bo, original, `{}`), borrow(cy, original, `{"title": "Cy's bread"}`))
    _ = ann.patch(original, `{"title": "Loaf"}`)
    expect titles(ann) == ["Loaf"] and titles(bo) == ["Loaf", "Loaf"]
    expect titles(cy, "?cook_id=4") == ["Cy's bread"] and titles(bo, "?cook_id=4").is_empty()
    expect titles(cy, "?after={cy.get("/recipes?limit=1").text_at("next")}") == ["Cy's bread"]

    _ = admin().put("{original}/hidden", "")
    _ = ann.patch(original, `{"title": "Spam"}`)
    expect titles(ann) == ["Spam"] and titles(admin()) == ["Spam"] and titles(bo) == ["Loaf"]
  })
}

// ## Races and faults

const without_nuts: Str = `{"remove": {"ingredients": ["nuts"], "steps": ["top"]}}`

test "an author removes an ingredient just as a borrower starts to use it" {
  with_server(() => {
    (ann, bo) = (add_account("Ann"), add_account("Bo"))
    original = add_bread(ann)
    version = borrow(bo, original, `{}`)
    (removed, used) = simulate(
      only: [],
      () => tasks.all(
        () => ann.patch(original, without_nuts).status(),
        () => bo.patch(version, `{"steps": [{"key": "toast", "text": "Toast {nuts}."}]}`).status(),
      ),
    )

    expect removed == 200 and used is 200 | 409
    shown = text_of(bo.get(version))
    expect shown.has("Toast walnuts. (Bo)") == (used == 200)
    expect shown.has("some walnuts (Ann)") == (used == 200)
  })
}

test "an original is lost just as one cook edits a version and another borrows it" {
  with_server(() => {
    (ann, bo, cy) = (add_account("Ann"), add_account("Bo"), add_account("Cy"))
    original = add_bread(ann)
    version = borrow(bo, original, `{}`)
    is_hidden = each(false, true)
    (lost, edited, borrowed) = simulate(
      only: [],
      () => tasks.all(
        () => if is_hidden { admin().put("{original}/hidden", "") } else { ann.delete(original) },
        () => bo.patch(version, with_pecans),
        () => cy.post("{original}/versions", `{}`),
      ),
    )

    expect lost.status() == 204 and edited.status() == 200
    expect text_of(bo.get(version)) == pecan_text
    if borrowed.status() == 201 {
      expect text_of(cy.get("/recipes/{borrowed.int_at("id")}")) == bread_text
    } else {
      expect borrowed.status() == 404 and titles(cy).is_empty()
    }
  })
}

test "a version reads the same whatever fails while its original is deleted" {
  set_time_limit(5m)
  with_server(() => {
    (ann, bo) = (add_account("Ann"), add_account("Bo"))
    original = add_bread(ann)
    version = borrow(bo, original, with_pecans)
    deleted = simulate(() => ann.delete(original))
    expect text_of(bo.get(version)) == pecan_text
    if deleted.end is :status(204) { expect ann.get(original).status() == 404 }
  })
}

test "a retry doesn't add a recipe twice, even if a reply is lost" {
  with_server(() => {
    ann = add_account("Ann").with_header("idempotency-key", "k")
    _ = simulate(only: [:lost_reply], () => ann.post("/recipes", bread))
    expect text_of(ann.post("/recipes", bread)) == bread_text and titles(ann).size == 1
  })
}

// ## Quotas and damaged rows

test "two requests can't both take a cook's last place" {
  with_server(() => {
    ann = add_account("Ann")
    run_sql("insert into recipe (cook_id) select 2 from generate_series(1, 9999)")
    replies = simulate(only: [], () => tasks.map_index(2, _ => ann.post("/recipes", bread)))
    expect replies.count(reply => reply.status() == 201) == 1
    expect replies.any(reply => reply.contains("too_many_recipes"))
  })
}

// Gives recipe 1 this many unchanged versions, each with a cook of its own.
fn add_versions(count: Int) {
  run_sql("""
    with cook as (
      insert into account (name, name_key, role)
      select 'cook ' || n, 'cook ' || n, 'cook' from generate_series(1, {count}) n returning id)
    insert into recipe (cook_id, is_version, original_id) select id, true, 1 from cook
    """)
}

test "an original may have 1,000 versions, and two cooks can't both take the last place" {
  set_time_limit(2m)
  with_server(() => {
    original = add_bread(add_account("Ann"))
    cooks = [add_account("Bo"), add_account("Cy")]
    add_versions(999)
    replies = simulate(
      only: [],
      () => tasks.map_index(2, at => cooks[at].post("{original}/versions", `{}`)),
    )
    expect replies.map(reply => reply.status()).sorted() == [201, 409]

    // Deleting a version frees its place.
    winner = if replies[0].status() == 201 { 0 } else { 1 }
    expect replies[1 - winner].text_at("code") == "too_many_versions"
    expect cooks[winner].delete("/recipes/{replies[winner].int_at("id")}").status() == 204
    expect cooks[1 - winner].post("{original}/versions", `{}`).status() == 201
  })
}

// What the versions store, as "1000 with fruit kept, nuts omitted".
fn stored_for_versions() -> List<Text> {
  test_db.rows("""
    select count(*) || ' with ' || stored from (
      select coalesce(string_agg(name || ' ' || state, ', ' order by name), 'nothing') as stored
      from recipe left join line on recipe_id = recipe.id and part <> 'title'
      where is_version group by recipe.id) version
    group by stored order by 1
    """)
    .map(found => found[0] else panic("neither part can be null"))
}

test "each write to an original reaches all 1,000 of its versions" {
  set_time_limit(2m)
  with_server(() => {
    ann = add_account("Ann")
    original = add_bread(ann)
    add_versions(1000)
    run_sql("""
      insert into line (recipe_id, part, name, state)
      select id, part, name, 'omitted' from recipe,
        (values ('ingredient', 'nuts'), ('step', 'top')) omitted (part, name)
      where is_version
      """)

    expect ann.patch(original, `{"steps": [{"key": "mix", "text": "Mix {nuts}."}]}`).status() == 200
    following = stored_for_versions()
    expect following == ["1000 with mix kept, nuts omitted, top omitted"]

    expect admin().put("{original}/hidden", "").status() == 204
    expect stored_for_versions()
      == ["1000 with bake kept, flour kept, fruit kept, mix kept, nuts omitted, top omitted"]
    expect admin().delete("{original}/hidden").status() == 204
    expect stored_for_versions() == following

    expect ann.delete(original).status() == 204
    expect stored_for_versions() == ["1000 with bake kept, flour kept, fruit kept, mix kept"]
  })
}

test "a stored recipe that has lost an ingredient is never shown" {
  with_server(() => {
    ann = add_account("Ann")
    path = add_bread(ann)
    run_sql("delete from line where name = 'nuts'")
    expect ann.get(path).status() == 500
  })
}

// Has the database drop each new row like "nuts kept" without a word, as a slip in a statement
// might.
fn lose_writes_of(row: Str) {
  run_sql("create table lost (line text)")
  run_sql("insert into lost values ({row})")
  run_sql("""
    create function lose_write() returns trigger language plpgsql as $$ begin
      if new.name || ' ' || new.state in (select line from lost) then return null; end if;
      return new;
    end $$
    """)
  run_sql("create trigger lose before insert on line for each row execute function lose_write()")
}

test "a delete or a hide that would cost a version a line is rolled back" {
  (lost, is_hidden) = (each(" kept", "fruit kept", "top kept"), each(false, true))
  with_server(() => {
    (ann, bo) = (add_account("Ann"), add_account("Bo"))
    original = add_bread(ann)
    version = borrow(bo, original, with_pecans)
    before = (bo.get(original).body, bo.get(version).body)

    lose_writes_of(lost)
    reply = if is_hidden { admin().put("{original}/hidden", "") } else { ann.delete(original) }
    expect reply.status() == 500 and (bo.get(original).body, bo.get(version).body) == before
  })
}

test "a new recipe or an edit that would be saved without an ingredient is rolled back" {
  with_server(() => {
    (ann, bo) = (add_account("Ann"), add_account("Bo"))
    original = add_bread(ann)
    version = borrow(bo, original, `{}`)
    lose_writes_of("nuts written")
    expect ann.post("/recipes", bread).status() == 500 and titles(ann).size == 1
    expect ann.patch(original, with_pecans).status() == 500
    expect text_of(ann.get(original)) == bread_text

    // Here the lost row is a step's omission, so the step would be inherited without its fruit.
    run_sql("update lost set line = 'mix omitted'")
    expect bo.patch(version, `{"remove": {"ingredients": ["fruit"], "steps": ["mix"]}}`).status()
      == 500
    expect text_of(bo.get(version)) == bread_text
  })
}

const toasting: Str = `{"steps": [{"key": "toast", "text": "Toast {nuts}."}]}`

test "an author's edit that would leave a version without an ingredient is rolled back" {
  (borrowers, authors, lost) =
    each((toasting, without_nuts, "nuts kept"), (without_nuts, toasting, "toast held_back"))
  with_server(() => {
    (ann, bo) = (add_account("Ann"), add_account("Bo"))
    original = add_bread(ann)
    version = borrow(bo, original, borrowers)
    before = bo.get(version).body
    lose_writes_of(lost)
    expect ann.patch(original, authors).status() == 500 and bo.get(version).body == before
  })
}

test "a rename that frees a step is rolled back if the version would lack its ingredient" {
  with_server(() => {
    (ann, bo) = (add_account("Ann"), add_account("Bo"))
    original = add_bread(ann)
    version = borrow(bo, original, without_nuts)
    more = `{"ingredients": [{"key": "more", "name": "walnuts"}], "steps": [{"key": "add", "text": "Add {more}."}]}`
    expect ann.patch(original, more).status() == 200
    before = bo.get(version).body
    run_sql("""
      create rule stick as on delete to line
      where old.name = 'more' and old.state = 'held_back' do instead nothing
      """)
    expect ann.patch(original, more.replace("walnuts", "oats")).status() == 500
    expect bo.get(version).body == before
  })
}

test "showing an original again is rolled back if a version would lack an ingredient" {
  with_server(() => {
    (ann, bo) = (add_account("Ann"), add_account("Bo"))
    original = add_bread(ann)
    version = borrow(bo, original, without_nuts)
    expect admin().put("{original}/hidden", "").status() == 204
    expect ann.patch(original, toasting).status() == 200
    before = bo.get(version).body
    lose_writes_of("toast held_back")
    expect admin().delete("{original}/hidden").status() == 500 and bo.get(version).body == before
  })
}

// ## Access

// The lines that the set-up's cooks wrote or left out. A neighbor's name has a space.
const cooks_choices: Sql = """
  select line::text from line join recipe on recipe.id = recipe_id join account on account.id = cook_id
  where state in ('written', 'omitted') and role = 'cook' and account.name not like '% %' order by 1
  """

// Each cook has an original, a version of it with news, and an original that's hidden.
fn set_up_cook(name: Str) -> Customer {
  (cook, moderator) = (add_account(name), add_account("{name}'s moderator", "moderator"))
  own_bread = bread.replace("Banana", name).replace(`"Bake."`, `"Bake.", "after": "top"`)
  original = "/recipes/{cook.post("/recipes", own_bread).int_at("id")}"
  expect cook.patch(original, own_bread.replace("wheat", name)).status() == 200
  version = borrow(cook, original, with_pecans)
  expect cook.patch(original, own_bread.replace("bread", "loaf").replace("wheat", "{name}'s"))
      .status()
    == 200
  first_mark = marks(cook.get("{version}/news"))[0]
  expect mark_read(cook, version, [first_mark]).int_at("items.size") == 1
  hidden = cook.post("/recipes", own_bread).int_at("id")
  expect moderator.put("/recipes/{hidden}/hidden", "").status() == 204
  _ = cook.get("/recipes?after={cook.get("/recipes?limit=1").text_at("next")}")

  // This cook has no recipes, and so may change none.
  neighbor = add_account("{name}'s neighbor")
  Customer {
    people: [cook, neighbor],
    staff: [admin(), moderator],
    staff_only: ["/accounts/*", "/recipes/:id/hidden"],
    refused: [(moderator, "/accounts/*")],
    never_changes: [
      ([cook, moderator], "select account::text from account"),
      ([cook], "select id from recipe where is_hidden"),
      ([neighbor, moderator, admin()], cooks_choices),
      ([neighbor, moderator, admin()], "select unread::text from unread order by 1"),
    ],
  }
}

// This finds each route by itself, including any that's added later. Anyone may read and borrow an
// original, so privacy.tests tests what those routes keep private.
test "no route lets one cook change another's recipes, or act as staff" {
  set_time_limit(5m)
  access_test.run(
    with_server,
    set_up_cook,
    [
      :shared_reply("GET /recipes"),
      :shared_input("GET /recipes", "cook_id"),
      :shared_input("GET /recipes/:id", "id"),
      :shared_input("POST /recipes/:id/versions", "id"),
    ],
    read_rows: test_db.rows,
  )
}
