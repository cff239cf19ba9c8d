// The routes for recipes.
import error
import server/db { Page, Tx }
import server/http { Created }
import server/owned
import server/verbs { Verbs }
import ./access { Cook, Header, Moderator }
import ./recipe { Recipe }
import ./requests { Marks, NewRecipe, Patch }
import ./storage { Locked, Summary }
import ./text_checks
import ./view { News, View }

// How long a request may compute without a pause. That has to cover a version with 12,000 lines.
const max_cpu = 2s

pub fn add_routes(edit router: http.Router<Text>) {
  router.read("GET /recipes", list)
  router.with(http.Options { cpu: max_cpu }, large => {
    large.query("GET /recipes/:id", show)
    large.query("GET /recipes/:id/news", show_news)
  })

  // The body has room for the largest recipe, even if its JSON escapes every character. The time is
  // for a change that goes through all of an original's versions, or waits for one that does.
  router.with(http.Options { max_body: 3 << 20, time_limit: 2m, cpu: max_cpu }, large => {
    large.change("POST /recipes", create)
    large.change("PATCH /recipes/:id", revise)
    large.change("DELETE /recipes/:id", delete)
    large.change("POST /recipes/:id/versions", borrow)
    large.change("PUT /recipes/:id/hidden", hide)
    large.change("DELETE /recipes/:id/hidden", show_again)

    // A stored reply would repeat an original's words after it had been hidden.
    large.change("POST /recipes/:id/news/read", mark_read, key: :ignored)
  })
}

type SearchText = Text
  where text_checks.is_search(it, 200), "must be up to 200 bytes, with no control character"

data Filter is http.Query { cook_id: Int? = none, has_news: Bool = false, q: SearchText? = none }

fn list(cook: Cook, filter: Filter, paging: owned.Wanted<100>) -> Page<Summary> {
  var rows = access.visible_recipes(cook)
  if filter.cook_id is some(cook_id) { rows = rows.where("cook_id = {cook_id}") }
  if filter.has_news { rows = storage.with_news(rows) }
  var entries = storage.summaries(cook, rows)
  if filter.q is some(text) { entries = storage.titled(entries, text) }
  db.page<Summary>(entries, "id", paging.page())
}

fn show(cook: Cook, edit tx: Tx, id: Int) -> View {
  header = find(edit tx, cook, id)
  view.show(edit tx, header, storage.load(edit tx, header))
}

fn create(cook: Cook, edit tx: Tx, new: NewRecipe) -> Created<View> {
  written = requests.apply(Recipe.blank(), new.edits(), access.id_of(cook))
  Created(view.show(edit tx, storage.add_original(edit tx, cook, written), written))
}

fn revise(cook: Cook, edit tx: Tx, id: Int, patch: Patch) -> View {
  locked = lock_own(edit tx, cook, id)
  sent = patch.edits()
  revised = storage.update(
    edit tx,
    locked,
    sent.revert + sent.put.map(put => put.key),
    before => requests.apply(before, sent, access.id_of(cook)),
  )
  view.show(edit tx, locked.header, revised)
}

fn borrow(cook: Cook, edit tx: Tx, id: Int, patch: Patch) -> Created<View> {
  if find(edit tx, cook, id).is_version {
    fail error.conflict("Only an original can be borrowed.", code: "not_an_original")
  }

  original = storage.lock(edit tx, access.borrowable_recipes(cook), id)
  (header, version) = storage.add_version(
    edit tx,
    cook,
    original,
    unchanged => requests.apply(unchanged, patch.edits(), access.id_of(cook)),
  )
  Created(view.show(edit tx, header, version))
}

fn delete(cook: Cook, edit tx: Tx, id: Int) { storage.delete(edit tx, lock_own(edit tx, cook, id)) }

fn hide(moderator: Moderator, edit tx: Tx, id: Int) {
  storage.set_hidden(edit tx, storage.lock(edit tx, access.moderated_recipes(moderator), id), true)
}

fn show_again(moderator: Moderator, edit tx: Tx, id: Int) {
  storage.set_hidden(edit tx, storage.lock(edit tx, access.moderated_recipes(moderator), id), false)
}

fn show_news(cook: Cook, edit tx: Tx, id: Int) -> News {
  version = storage.load(edit tx, find_version(edit tx, cook, id))
  view.show_news(id, version, storage.load_news(edit tx, id, version))
}

fn mark_read(cook: Cook, edit tx: Tx, id: Int, sent: Marks) -> News {
  _ = find_version(edit tx, cook, id)
  locked = storage.lock(edit tx, access.own_recipes(cook), id)
  (version, left) = storage.mark_read(edit tx, locked, Set.of(sent.marks))
  view.show_news(id, version, left)
}

// A cook can't see anyone else's version, so this is one of their own.
fn find_version(edit tx: Tx, cook: Cook, id: Int) -> Header {
  header = find(edit tx, cook, id)
  if not header.is_version {
    fail error.conflict("Only a version has news.", code: "not_a_version")
  }

  header
}

// Someone else's recipe gets 403 if the cook can see it, and otherwise 404.
fn lock_own(edit tx: Tx, cook: Cook, id: Int) -> Locked {
  if find(edit tx, cook, id).cook_id != access.id_of(cook) {
    fail error.forbidden("That recipe isn't yours.", code: "not_yours")
  }

  storage.lock(edit tx, access.own_recipes(cook), id)
}

fn find(edit tx: Tx, cook: Cook, id: Int) -> Header {
  error.found(tx.find<Header>(access.visible_recipes(cook), id))
}
