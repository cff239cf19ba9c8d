// What the scenes share. A scene runs the real server beside an empty database, on a simulated
// network and clock.
import json
import keys { FakeKeys }
import sql
import server/db { Schema }
import server/scenarios { Reply, TestClient, as_user }
import server/test_db
import ../database
import ../main
import ./samples { bread }

const admin_token: Str = "the admin's token for tests"

// The test database accepts any client, so its password is empty.
pub fn fake_keys() -> FakeKeys {
  FakeKeys.with_keys([("DATABASE_URL", "".bytes), ("ADMIN_TOKEN", admin_token.bytes)])
}

pub fn with_server(scene: fn()) { test_db.run(main.main, database.Migrations.steps, scene) }

// Starts the server on a database that has these rows, and hasn't yet run the one migration whose
// SQL has the words `from_before`, or any later one.
pub fn with_upgrade(from_before: Str, old_rows: Sql, scene: fn()) {
  steps = database.Migrations.steps
  matches = steps.map(step => step.statement().opening().contains(from_before))
  expect matches.count(is_match => is_match) == 1
  first_new = matches.find(true) else panic("one matches")
  test_db.run(main.main, steps[..first_new], inserts: [old_rows], scene)
}

pub fn run_sql(statement: sql.Statement) {
  with db.Pool = db.new_pool(), db.Db = test_db.of_scene() { _ = db.execute(statement) }
}

pub fn with_token(name: Str, token: Str) -> TestClient {
  as_user(name).with_header("authorization", "Bearer {token}")
}

pub fn admin() -> TestClient { with_token("admin", admin_token) }

pub fn post_account(client: TestClient, name: Str, role: Str = "cook") -> Reply {
  client.post("/accounts", json.object().text("name", name).text("role", role).finish())
}

pub fn add_account(name: Str, role: Str = "cook") -> TestClient {
  with_token(name, post_account(admin(), name, role).text_at("token"))
}

// Returns its path.
pub fn add_recipe(author: TestClient, recipe: Str) -> Text {
  "/recipes/{author.post("/recipes", recipe).int_at("id")}"
}

pub fn add_bread(author: TestClient) -> Text { add_recipe(author, bread) }

pub fn borrow(cook: TestClient, original: Str, changes: Str) -> Text {
  "/recipes/{cook.post("{original}/versions", changes).int_at("id")}"
}

// A patch that puts one ingredient.
pub fn putting(key: Str, amount: Str, name: Str) -> Text {
  "\{\"ingredients\": [\{\"key\": \"{key}\", \"amount\": \"{amount}\", \"name\": \"{name}\"}]}"
}

pub fn retitling(title: Str) -> Text { json.object().text("title", title).finish() }

// Each line of a recipe as it's read, with its credit.
pub fn text_of(reply: Reply) -> List<Text> {
  var all: List<Text> = ["{reply.text_at("title.text")} ({reply.text_at("title.credit.name")})"]
  doc = json.parse(reply.body)
  for each in doc.at("ingredients").items() {
    amount = each.at("amount").opt_text() else "some"
    all.push("{amount} {each.at("name").text()} ({each.at("credit").at("name").text()})")
  }

  for each in doc.at("steps").items() {
    all.push("{each.at("reads").text()} ({each.at("credit").at("name").text()})")
  }

  all
}

// The titles on the first page of a list.
pub fn titles(cook: TestClient, query: Str = "") -> List<Text> {
  page = cook.get("/recipes{query}")
  List.filled_by(page.int_at("items.size"), at => page.text_at("items.{at}.title"))
}

// Each item of news as "key: was > now, outcome".
pub fn told(reply: Reply) -> List<Text> {
  doc = json.parse(reply.body)
  doc.at("items").items().map(item => {
    key = item.at("key").opt_text() else item.at("part").text()
    "{key}: {spelled(item.at("was"))} > {spelled(item.at("now"))}, {item.at("outcome").text()}"
  })
}

fn spelled(words: json.Node) -> Text {
  found = ["amount", "name", "text"].filter_map(field => words.at(field).opt_text())
  if found.is_empty() { "nothing" } else { found.join(" ") }
}

// The mark of each item of news.
pub fn marks(reply: Reply) -> List<Text> {
  List.filled_by(reply.int_at("items.size"), at => reply.text_at("items.{at}.mark"))
}

pub fn mark_read(cook: TestClient, version: Str, sent: List<Text>) -> Reply {
  cook.post("{version}/news/read", json.object().put("marks", sent).finish())
}
