// A cook borrows a recipe, and their version follows it until it's deleted or hidden.
import keys
import server/scenarios
import server/test_db
import ./helpers { add_account, add_bread, admin, borrow, fake_keys, text_of, titles, with_server }
import ./samples { bread_text, pecan_text, toasting, with_pecans, without_nuts_or_top }

with scenarios

with Keys, keys.KeyChecks = fake_keys()

// The rows that are stored for Bo's version.
fn stored_for_bo() -> List<Text> {
  test_db.rows("""
    select line.name || ' ' || state from line join recipe on recipe.id = recipe_id
    join account on account.id = cook_id where account.name = 'Bo' order by 1
    """)
    .map(found => found[0] else panic("neither column can be null"))
}

// ## Following an original

test "a version stores only its differences, and comes back complete" {
  with_server(() => {
    (ann, bo) = (add_account("Ann"), add_account("Bo"))
    original = add_bread(ann)
    version = borrow(bo, original, with_pecans)
    expect text_of(bo.get(version)) == pecan_text and text_of(bo.get(original)) == bread_text
    expect stored_for_bo() == ["bake omitted", "nuts written", "toast written"]

    reverted =
      bo.patch(version, `{"revert": {"ingredients": ["nuts"], "steps": ["toast", "bake"]}}`)
    expect text_of(reverted) == bread_text and stored_for_bo().is_empty()
  })
}

test "an author's edit flows around the borrower's changes" {
  with_server(() => {
    (ann, bo) = (add_account("Ann"), add_account("Bo"))
    original = add_bread(ann)
    version = borrow(bo, original, with_pecans)
    expect ann.patch(original, `
      {"title": "Nut bread",
       "ingredients": [{"key": "nuts", "name": "almonds"}],
       "steps": [{"key": "mix", "text": "Sift the {flour}."}, {"key": "bake", "text": "Bake well."}],
       "remove": {"ingredients": ["fruit"]}}
      `)
        .status()
      == 200

    expect text_of(bo.get(version)) == [
      "Nut bread (Ann)",
      "250 g wheat flour (Ann)",
      "3 bananas (Ann)",
      "80 g pecans (Bo)",
      "Toast the pecans with the bananas. (Bo)",
      "Sift the wheat flour. (Ann)",
      "Top with pecans. (Ann)",
    ]
    expect stored_for_bo() == ["bake omitted", "fruit kept", "nuts written", "toast written"]
  })
}

test "a version's title is the author's again once it's reverted" {
  with_server(() => {
    (ann, bo) = (add_account("Ann"), add_account("Bo"))
    original = add_bread(ann)
    version = borrow(bo, original, `{"title": "Bo's bread"}`)
    expect bo.patch(version, with_pecans).status() == 200
    expect ann.patch(original, `{"title": "Loaf"}`).status() == 200
    expect text_of(bo.patch(version, `{"revert": {"title": false}}`))[0] == "Bo's bread (Bo)"

    reverted = bo.patch(version, `{"revert": {"title": true}}`)
    expect text_of(reverted) == ["Loaf (Ann)"] + pecan_text[1..]
    expect reverted.text_at("title.source") == "inherited" and bo.get(version).body == reverted.body
    expect stored_for_bo() == ["bake omitted", "nuts written", "toast written"]

    expect ann.patch(original, `{"title": "Cake"}`).status() == 200
    expect text_of(bo.get(version))[0] == "Cake (Ann)" and titles(bo) == ["Cake", "Cake"]
  })
}

test "a version is its cook's alone" {
  with_server(() => {
    (ann, bo, mo) = (add_account("Ann"), add_account("Bo"), add_account("Mo", "moderator"))
    original = add_bread(ann)
    version = borrow(bo, original, `{}`)
    for other in [ann, mo, admin()] {
      expect other.get(version).status() == 404 and other.patch(version, `{}`).status() == 404
      expect other.post("{version}/versions", `{}`).status() == 404
    }

    expect bo.post("{version}/versions", `{}`).text_at("code") == "not_an_original"
    expect bo.post("{original}/versions", `{}`).text_at("code") == "already_borrowed"
  })
}

// ## Deleting

test "deleting an original leaves each version's text as it was" {
  with_server(() => {
    (ann, bo, cy) = (add_account("Ann"), add_account("Bo"), add_account("Cy"))
    original = add_bread(ann)
    (changed, unchanged) = (borrow(bo, original, with_pecans), borrow(cy, original, `{}`))
    expect bo.delete(original).status() == 403 and ann.delete(changed).status() == 404
    expect ann.delete(original).status() == 204 and ann.get(original).status() == 404
    expect text_of(bo.get(changed)) == pecan_text and text_of(cy.get(unchanged)) == bread_text

    // The step that Bo left out is stored only for Cy now.
    expect test_db.rows("select 1 from line where name = 'bake'").size == 1

    // A version is still private, and can still be edited, but has nothing to go back to.
    expect ann.get(changed).status() == 404
    expect bo.patch(changed, `{"revert": {"ingredients": ["nuts"]}}`).text_at("code")
      == "no_original"
    expect text_of(bo.patch(changed, `{"remove": {"steps": ["top"]}}`)) == pecan_text[..6]
  })
}

test "deleting a version leaves its original alone" {
  with_server(() => {
    (ann, bo) = (add_account("Ann"), add_account("Bo"))
    original = add_bread(ann)
    expect bo.delete(borrow(bo, original, with_pecans)).status() == 204
    expect text_of(ann.get(original)) == bread_text
    expect text_of(bo.get(borrow(bo, original, `{}`))) == bread_text
  })
}

test "every version is copied, however many batches that takes" {
  with_server(() => {
    ann = add_account("Ann")
    original = add_bread(ann)
    cooks = List.filled_by(21, i => add_account("Cook {i}"))
    versions = cooks.map(cook => borrow(cook, original, `{}`))
    expect ann.delete(original).status() == 204
    for at, cook in cooks { expect text_of(cook.get(versions[at])) == bread_text }
  })
}

// ## Hiding

test "only its author and the moderators see a hidden original, and nobody borrows it" {
  with_server(() => {
    (ann, bo, mo) = (add_account("Ann"), add_account("Bo"), add_account("Mo", "moderator"))
    original = add_bread(ann)
    version = borrow(ann, original, `{}`)
    expect bo.put("{original}/hidden", "").status() == 403
    expect mo.put("{version}/hidden", "").status() == 404
    expect mo.put("{original}/hidden", "").status() == 204
    expect bo.get(original).status() == 404 and bo.delete(original).status() == 404
    for cook in [ann, mo] { expect cook.get(original).json_at("is_hidden") == "true" }
    for cook in [ann, bo, mo] {
      expect cook.post("{original}/versions", `{}`).status() == 404
    }

    expect ann.delete("{original}/hidden").status() == 403
    expect mo.delete("{original}/hidden").status() == 204
    expect text_of(bo.get(original)) == bread_text
  })
}

test "nothing flows from a hidden original until it's shown again" {
  with_server(() => {
    (ann, bo, mo) = (add_account("Ann"), add_account("Bo"), add_account("Mo", "moderator"))
    original = add_bread(ann)
    version = borrow(bo, original, with_pecans)
    for _ in 0..2 { expect mo.put("{original}/hidden", "").status() == 204 }
    mended = `{"title": "Mended", "steps": [{"key": "cool", "text": "Cool."}]}`
    expect ann.patch(original, mended).status() == 200
    expect text_of(bo.get(version)) == pecan_text
    expect bo.patch(version, `{"revert": {"steps": ["bake"]}}`).text_at("code") == "no_original"
    expect bo.patch(version, `{"remove": {"steps": ["top"]}}`).status() == 200

    expect mo.delete("{original}/hidden").status() == 204
    expect text_of(bo.get(version)) == ["Mended (Ann)"] + pecan_text[1..6] + ["Cool. (Ann)"]
    expect stored_for_bo() == ["bake omitted", "nuts written", "toast written", "top omitted"]
  })
}

test "deleting a hidden original doesn't pass on what was written while it was hidden" {
  with_server(() => {
    (ann, bo) = (add_account("Ann"), add_account("Bo"))
    original = add_bread(ann)
    version = borrow(bo, original, with_pecans)
    expect admin().put("{original}/hidden", "").status() == 204
    expect ann.patch(original, `{"steps": [{"key": "ad", "text": "Buy my book."}]}`).status() == 200
    expect ann.delete(original).status() == 204
    expect text_of(bo.get(version)) == pecan_text
  })
}

// ## What a version says about itself

test "a version says where each line comes from, and which steps are held back" {
  with_server(() => {
    (ann, bo) = (add_account("Ann"), add_account("Bo"))
    original = add_bread(ann)
    version = borrow(
      bo,
      original,
      `{"title": "No nuts", "remove": {"ingredients": ["nuts"], "steps": ["top"]}}`,
    )
    nuttier = `{"steps": [{"key": "mix", "text": "Mix in {nuts}."}, {"key": "serve", "text": "Serve {nuts} and {fruit}."}]}`
    expect ann.patch(original, nuttier).status() == 200

    shown = bo.get(version)
    expect text_of(shown)[3..] == ["Mix the wheat flour and bananas. (Ann)", "Bake. (Ann)"]
    expect ["title", "steps.0", "steps.1"].map(line => shown.text_at("{line}.source"))
      == ["own", "copied", "inherited"]
    expect "/recipes/{shown.int_at("borrowed.original_id")}" == original
    expect shown.text_at("borrowed.original_is") == "followed"
    expect shown.json_at("borrowed.omitted_ingredients") == `["nuts"]`
    expect shown.json_at("borrowed.omitted_steps") == `["top"]`
    expect shown.json_at("borrowed.held_back")
      == `[{"key":"mix","needs":["nuts"]},{"key":"serve","needs":["nuts"]}]`

    // Bo can word a held step without the nuts, or leave it out.
    settled = bo.patch(
      version,
      `{"steps": [{"key": "serve", "text": "Serve."}], "remove": {"steps": ["mix"]}}`,
    )
    expect text_of(settled)[3..] == ["Bake. (Ann)", "Serve. (Bo)"]
    expect settled.int_at("borrowed.held_back.size") == 0

    _ = admin().put("{original}/hidden", "")
    expect bo.get(version).text_at("borrowed.original_is") == "hidden"
    _ = ann.delete(original)
    expect bo.get(version).text_at("borrowed.original_is") == "deleted"
  })
}

test "a copied step that a patch sends stays, though the patch frees the author's" {
  with_server(() => {
    (ann, bo) = (add_account("Ann"), add_account("Bo"))
    original = add_bread(ann)
    version = borrow(bo, original, without_nuts_or_top)
    expect ann.patch(original, `{"steps": [{"key": "mix", "text": "Mix {nuts}."}]}`).status() == 200

    sent = bo.patch(version, `
      {"revert": {"ingredients": ["nuts"]},
       "steps": [{"key": "mix", "text": "Mix the {flour} and {fruit}."}]}
      `)
    expect text_of(sent) == bread_text[..5] + bread_text[6..]
    expect sent.text_at("steps.0.source") == "own" and bo.get(version).body == sent.body
  })
}

test "a copied ingredient that a patch sends stays, though no step needs it any more" {
  with_server(() => {
    (ann, bo) = (add_account("Ann"), add_account("Bo"))
    original = add_bread(ann)
    version = borrow(bo, original, toasting)
    expect ann.patch(original, without_nuts_or_top).status() == 200

    // While a step needs it, sending it changes nothing.
    before = bo.get(version).body
    expect bo.patch(version, `{"ingredients": [{"key": "nuts", "name": "walnuts"}]}`).body == before

    sent = bo.patch(
      version,
      `{"ingredients": [{"key": "nuts", "name": "walnuts"}], "remove": {"steps": ["toast"]}}`,
    )
    expect text_of(sent) == bread_text[..5] + bread_text[6..]
    expect sent.text_at("ingredients.2.source") == "own" and bo.get(version).body == sent.body
  })
}

// ## Lists

test "a list has the recipes that its reader may see, under the titles that they'd see" {
  with_server(() => {
    (ann, bo, cy) = (add_account("Ann"), add_account("Bo"), add_account("Cy"))
    original = add_bread(ann)
    _ = (borrow(bo, original, `{}`), borrow(cy, original, `{"title": "Cy's bread"}`))
    _ = ann.patch(original, `{"title": "Loaf"}`)
    expect titles(ann) == ["Loaf"] and titles(bo) == ["Loaf", "Loaf"]
    expect titles(cy, "?cook_id=4") == ["Cy's bread"] and titles(bo, "?cook_id=4").is_empty()
    expect titles(cy, "?after={cy.get("/recipes?limit=1").text_at("next")}") == ["Cy's bread"]

    _ = admin().put("{original}/hidden", "")
    _ = ann.patch(original, `{"title": "Spam"}`)
    expect titles(ann) == ["Spam"] and titles(admin()) == ["Spam"] and titles(bo) == ["Loaf"]
  })
}
