// Requests race or fail, in whichever ways a simulation finds.
import keys
import tasks
import server/scenarios
import ./helpers { add_account, add_bread, admin, borrow, fake_keys, text_of, titles, with_server }
import ./samples { bread, bread_text, pecan_text, with_pecans, without_nuts_or_top }

with scenarios

with Keys, keys.KeyChecks = fake_keys()

test "an author removes an ingredient just as a borrower starts to use it" {
  with_server(() => {
    (ann, bo) = (add_account("Ann"), add_account("Bo"))
    original = add_bread(ann)
    version = borrow(bo, original, `{}`)
    (removed, used) = simulate(
      only: [],
      () => tasks.all(
        () => ann.patch(original, without_nuts_or_top).status(),
        () => bo.patch(version, `{"steps": [{"key": "toast", "text": "Toast {nuts}."}]}`).status(),
      ),
    )

    expect removed == 200 and used is 200 | 409
    shown = text_of(bo.get(version))
    expect shown.has("Toast walnuts. (Bo)") == (used == 200)
    expect shown.has("some walnuts (Ann)") == (used == 200)
  })
}

test "an original is lost just as one cook edits a version and another borrows it" {
  with_server(() => {
    (ann, bo, cy) = (add_account("Ann"), add_account("Bo"), add_account("Cy"))
    original = add_bread(ann)
    version = borrow(bo, original, `{}`)
    is_hidden = each(false, true)
    (lost, edited, borrowed) = simulate(
      only: [],
      () => tasks.all(
        () => if is_hidden { admin().put("{original}/hidden", "") } else { ann.delete(original) },
        () => bo.patch(version, with_pecans),
        () => cy.post("{original}/versions", `{}`),
      ),
    )

    expect lost.status() == 204 and edited.status() == 200
    expect text_of(bo.get(version)) == pecan_text
    if borrowed.status() == 201 {
      expect text_of(cy.get("/recipes/{borrowed.int_at("id")}")) == bread_text
    } else {
      expect borrowed.status() == 404 and titles(cy).is_empty()
    }
  })
}

test "a version reads the same whatever fails while its original is deleted" {
  set_time_limit(5m)
  with_server(() => {
    (ann, bo) = (add_account("Ann"), add_account("Bo"))
    original = add_bread(ann)
    version = borrow(bo, original, with_pecans)
    deleted = simulate(() => ann.delete(original))
    expect text_of(bo.get(version)) == pecan_text
    if deleted.end is :status(204) { expect ann.get(original).status() == 404 }
  })
}

test "a retry doesn't add a recipe twice, even if a reply is lost" {
  with_server(() => {
    ann = add_account("Ann").with_header("idempotency-key", "k")
    _ = simulate(only: [:lost_reply], () => ann.post("/recipes", bread))
    expect text_of(ann.post("/recipes", bread)) == bread_text and titles(ann).size == 1
  })
}
