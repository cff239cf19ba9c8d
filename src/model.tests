// Runs generated edits on the server and on a model of NOTES.md's rules. The model stores no
// differences: each of its recipes is a complete copy.
import json
import keys { FakeKeys }
import server/scenarios { Reply, TestClient }
import ./helpers { add_account, admin, admin_token, text_of, with_server }

with scenarios

with Keys, KeyChecks =
  FakeKeys.with_keys([("DATABASE_URL", "".bytes), ("ADMIN_TOKEN", admin_token.bytes)])

// Ann is the author. With so few keys, edits often meet.
type Who = ann | bo | cy
type Ingredient = egg | oil | rice
type Step = fry | mix

type Edit =
  | put_ingredient(Ingredient)
  | put_step(Step, Ingredient?, Ingredient?)
  | remove_ingredient(Ingredient)
  | remove_with_its_steps(Ingredient)
  | remove_step(Step)
  | revert_ingredient(Ingredient)
  | revert_step(Step)

type Action = by_author(Edit) | by_bo(Edit) | by_anyone(Who, Edit) | hide_or_show

// ## The model

data ModelLine { text: Text, credit: Text, needs: List<Text> = [] }

// A key that's touched but has no line was left out.
data ModelRecipe { lines: Map<Text, ModelLine>, touched: Set<Text> = Set() }

type Status = shown | hidden | deleted
data Model { recipes: List<ModelRecipe>, status: Status = :shown }

fn ModelRecipe.steps_needing(self, name: Str) -> List<Text> {
  @lines.filter((_, line) => line.needs.any(need => need == name)).keys()
}

fn ModelRecipe.missing(self) -> List<Text> {
  Ingredient.all
    .map(each => copy each.name)
    .filter(name => not @lines.has(name) and not @steps_needing(name).is_empty())
}

fn ModelRecipe.follow(edit self, original: ModelRecipe) {
  before = copy self
  @lines.retain((key, _) => before.touched.has(key))
  for key, line in original.lines {
    if before.touched.has(key) { continue }
    if not line.needs.any(need => before.touched.has(need) and not before.lines.has(need)) {
      @lines[key] = line
    } else if before.lines.get(key) is some(seen) {
      @lines[key] = seen
    }
  }

  for name in @missing() { @lines[name] = before.lines[name] }
}

fn Model.pass_on(edit self) {
  if @status != :shown { return }
  original = copy @recipes[0]
  for edit version in @recipes[1..] { version.follow(original) }
}

// One request, as the keys that it names.
data Request { put: List<(Text, ModelLine)> = [], remove: List<Text> = [], revert: List<Text> = [] }

// Returns false if the request has to be refused.
fn Model.apply(edit self, who: Who, request: Request) -> Bool {
  var mine = copy @recipes[Int(who)]
  is_following = who != :ann and @status == :shown
  for key in request.remove + request.revert {
    if not mine.lines.has(key)
        and not mine.touched.has(key)
        and not (is_following and @recipes[0].lines.has(key)) {
      return false
    }
  }

  for key in request.revert {
    if not is_following { return false }
    if not mine.touched.has(key) { continue }
    mine.touched.swap_remove(key)
    mine.lines.swap_remove(key)
    if @recipes[0].lines.get(key) is some(line) { mine.lines[key] = line }
  }

  for key in request.remove {
    mine.lines.swap_remove(key)
    mine.touched.add(key)
  }

  for (key, line) in request.put {
    mine.lines[key] = line
    mine.touched.add(key)
  }

  if not mine.missing().is_empty() { return false }
  if who == :ann or @status == :deleted { mine.touched.clear() }
  @recipes[Int(who)] = mine
  @pass_on()
  true
}

// ## Requests and replies

// Every line that's put has words of its own, made from `turn`.
fn request_for(edit_made: Edit, who: Who, turn: Int, current: ModelRecipe) -> Request {
  line = ModelLine { text: "turn {turn}", credit: who.name }
  match edit_made {
    :put_ingredient(each) => Request { put: [(copy each.name, line)] }
    :put_step(step, first, second) => {
      needs = [first, second].filter_map(each => copy (try each).name)
      text = line.text + needs.map(name => " \{{name}}").join("")
      Request { put: [(copy step.name, ModelLine { ..line, text, needs })] }
    }
    :remove_ingredient(each) => Request { remove: [each.name] }
    :remove_with_its_steps(each) => Request {
      remove: current.steps_needing(each.name) + [copy each.name],
    }
    :remove_step(step) => Request { remove: [step.name] }
    :revert_ingredient(each) => Request { revert: [each.name] }
    :revert_step(step) => Request { revert: [step.name] }
  }
}

fn is_step(key: Str) -> Bool { Step.from_name(key) is not none }

fn by_part(names: [Text]) -> Text {
  ingredients = json.encode(names.filter(key => not is_step(key)))
  "\{\"ingredients\": {ingredients}, \"steps\": {json.encode(names.filter(key => is_step(key)))}}"
}

fn Request.body(self, extra: Str = "") -> Text {
  var ingredients = List<Text>(), steps = List<Text>()
  for (key, line) in @put {
    entry = json.object().text("key", key)
    if is_step(key) {
      steps.push(entry.text("text", line.text).finish())
    } else {
      ingredients.push(entry.text("name", line.text).finish())
    }
  }

  "\{{extra}, \"ingredients\": [{ingredients.join(",")}], \"steps\": [{steps.join(",")}]}"
}

fn Request.as_patch(self) -> Text {
  @body("\"remove\": {by_part(@remove)}, \"revert\": {by_part(@revert)}")
}

fn expect_same(reply: Reply, expected: ModelRecipe) {
  doc = json.parse(reply.body)
  var shown = Map<Text, (Text, Text)>()
  for (part, field) in [("ingredients", "name"), ("steps", "text")] {
    for line in doc.at(part).items() {
      shown[line.at("key").text()] = (line.at(field).text(), line.at("credit").at("name").text())
    }
  }

  expect shown == Map.of_pairs(
    expected.lines.map((key, line) => (copy key, (copy line.text, copy line.credit)))
  )
}

// ## The test

data Kitchen { cooks: List<TestClient>, paths: List<Text>, model: Model, turn: Int = 0 }

fn set_up() -> Kitchen {
  first = Request {
    put: [
      ("egg", ModelLine { text: "eggs", credit: "ann" }),
      ("oil", ModelLine { text: "olive oil", credit: "ann" }),
      ("rice", ModelLine { text: "brown rice", credit: "ann" }),
      ("fry", ModelLine { text: `Fry {egg}`, credit: "ann", needs: ["egg"] }),
    ],
  }

  cooks = Who.all.map(who => add_account(who.name))
  original = "/recipes/{cooks[0].post("/recipes", first.body(`"title": "Rice"`)).int_at("id")}"
  versions =
    cooks[1..].map(cook => "/recipes/{cook.post("{original}/versions", `{}`).int_at("id")}")
  recipes = List.filled(3, ModelRecipe { lines: Map.of_pairs(first.put) })
  Kitchen { cooks, paths: [original] + versions, model: Model { recipes } }
}

fn Kitchen.version_texts(self) -> List<List<Text>> {
  [1, 2].map(at => text_of(@cooks[at].get(@paths[at])))
}

fn Kitchen.send(edit self, who: Who, edit_made: Edit) {
  if who == :ann and @model.status == :deleted { return }
  @turn += 1
  request = request_for(edit_made, who, @turn, @model.recipes[Int(who)])
  status = @cooks[Int(who)].patch(@paths[Int(who)], request.as_patch()).status()
  expect status == if @model.apply(who, request) { 200 } else { 409 }
}

fn Kitchen.play(edit self, action: Action) {
  match action {
    :by_author(edit_made) => @send(:ann, edit_made)
    :by_bo(edit_made) => @send(:bo, edit_made)
    :by_anyone(who, edit_made) => @send(who, edit_made)
    :hide_or_show => match @model.status {
      :shown => {
        before = @version_texts()
        expect admin().put("{@paths[0]}/hidden", "").status() == 204 and @version_texts() == before
        @model.status = :hidden
      }
      :hidden => {
        expect admin().delete("{@paths[0]}/hidden").status() == 204
        @model.status = :shown
        @model.pass_on()
      }
      :deleted => {}
    }
  }

  for at in 0..3 {
    if at > 0 or @model.status != :deleted {
      expect_same(@cooks[at].get(@paths[at]), @model.recipes[at])
    }
  }
}

type Few = List<Action> where it.size <= 3

test "the server agrees with a model that keeps complete copies" (
  actions: [Action; 20],
  afterward: Few,
) {
  set_time_limit(5m)
  with_server(() => {
    var kitchen = set_up()
    for action in actions { kitchen.play(action) }

    before = kitchen.version_texts()
    expect kitchen.cooks[0].delete(kitchen.paths[0]).status() == 204
      and kitchen.version_texts() == before
    kitchen.model.status = :deleted
    for edit version in kitchen.model.recipes { version.touched.clear() }
    for action in afterward { kitchen.play(action) }
  })
}
