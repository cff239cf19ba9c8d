// An author writes and edits a recipe.
import keys
import server/scenarios { anonymous }
import server/test_db
import ./helpers { add_account, add_bread, fake_keys, text_of, with_server }
import ./samples { bread, bread_text }

with scenarios

with Keys, keys.KeyChecks = fake_keys()

test "a recipe comes back complete, in order and credited" {
  with_server(() => {
    (ann, bo) = (add_account("Ann"), add_account("Bo"))
    path = add_bread(ann)
    expect text_of(bo.get(path)) == bread_text
    expect bo.get(path).text_at("steps.1.text") == `Top with {nuts}.`
    expect anonymous().get(path).status() == 401 and bo.get("/recipes/99").status() == 404
  })
}

test "a recipe whose step lacks an ingredient is refused, and the reply names both" {
  with_server(() => {
    refused = add_account("Ann").post("/recipes", bread.replace(`{nuts}`, `{seeds}`))
    expect refused.status() == 409 and refused.text_at("code") == "missing_ingredient"
    expect refused.text_at("step") == "top" and refused.text_at("ingredient") == "seeds"
    expect refused.text_at("error") == "That step would need an ingredient that's missing."
    expect test_db.rows("select id from recipe").is_empty()
  })
}

test "an author rewords, adds, moves and removes lines in one edit" {
  with_server(() => {
    ann = add_account("Ann")
    path = add_bread(ann)
    edited = ann.patch(path, `
      {"title": "Plain bread",
       "ingredients": [{"key": "fruit", "name": "pears", "amount": "2", "after": null}],
       "steps": [{"key": "rest", "text": "Rest.", "after": "mix"}],
       "remove": {"ingredients": ["nuts"], "steps": ["top"]}}
      `)
    expect text_of(edited) == [
      "Plain bread (Ann)",
      "2 pears (Ann)",
      "250 g wheat flour (Ann)",
      "Mix the wheat flour and pears. (Ann)",
      "Rest. (Ann)",
      "Bake. (Ann)",
    ]
    expect ann.get(path).body == edited.body
  })
}

test "an edit that's refused changes nothing" {
  with_server(() => {
    (ann, bo, mo) = (add_account("Ann"), add_account("Bo"), add_account("Mo", "moderator"))
    path = add_bread(ann)
    for other in [bo, mo] {
      expect other.patch(path, `{"title": "Mine"}`).status() == 403
    }

    for (body, code) in [
      (`{"title": "Plain", "remove": {"ingredients": ["nuts"]}}`, "missing_ingredient"),
      (`{"title": "Plain", "remove": {"steps": ["nuts"]}}`, "no_such_line"),
      (`{"revert": {"title": true}}`, "no_original"),
      (
        `{"steps": [{"key": "top", "text": "Top."}], "remove": {"steps": ["top"]}}`,
        "repeated_line",
      ),
    ] {
      expect ann.patch(path, body).text_at("code") == code
    }

    expect text_of(ann.get(path)) == bread_text
  })
}
