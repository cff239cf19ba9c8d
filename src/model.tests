// Runs generated edits on the server and on a model of NOTES.md's rules. The model stores no
// differences: each of its recipes is a complete copy.
import json
import keys { FakeKeys }
import server/scenarios { Reply, TestClient }
import ./helpers { add_account, admin, admin_token, text_of, with_server }

with scenarios

with Keys, KeyChecks =
  FakeKeys.with_keys([("DATABASE_URL", "".bytes), ("ADMIN_TOKEN", admin_token.bytes)])

// Ann is the author. With so few keys, edits often meet.
type Who = ann | bo | cy
type Ingredient = egg | oil | rice
type Step = fry | mix | serve

// Where a line is asked to go. The number picks one of the other lines in its part.
type Where = unsaid | first | after(u8)

type Edit =
  | put_ingredient(Ingredient, Where)
  | put_step(Step, Ingredient?, Ingredient?, Where)
  | remove_ingredient(Ingredient)
  | remove_with_its_steps(Ingredient)
  | remove_step(Step)
  | revert_ingredient(Ingredient)
  | revert_step(Step)

type Action = by_author(Edit) | by_bo(Edit) | by_anyone(Who, Edit) | hide_or_show

// ## The model

// A line gets a new spot when it's added or moved. The rules don't say which comes first when two
// cooks fill the same gap, so the model learns that from the replies. But once two spots have been
// in one order, they have to keep it in every recipe, whatever is edited, hidden or deleted.
type Spot = Int

data ModelLine { text: Text, credit: Text, needs: List<Text> = [], spot: Spot = 0 }

// A key that's touched but has no line was left out. `order` has the keys as they were last shown.
data ModelRecipe { lines: Map<Text, ModelLine>, touched: Set<Text> = Set(), order: List<Text> = [] }

type Status = shown | hidden | deleted

data Model {
  recipes: List<ModelRecipe>,
  status: Status = :shown,
  last_spot: Spot,
  in_order: Set<(Spot, Spot)> = Set(),
}

fn ModelRecipe.others_in_part(self, key: Str) -> List<Text> {
  @order.filter(other => other != key and is_step(other) == is_step(key))
}

fn Model.learn_order(edit self, spots: [Spot]) {
  for at, earlier in spots {
    for later in spots[at + 1..] {
      expect not @in_order.has((later, earlier))
      @in_order.add((earlier, later))
    }
  }
}

// `usual` is the line that the cook sees under this key, or else the one that they left out.
fn Model.spot_for(edit self, mine: ModelRecipe, put: Put, usual: ModelLine?) -> Spot {
  if put.position is none and usual is some(line) { return line.spot }

  var spots = mine.others_in_part(put.key).map(key => mine.lines[key].spot)
  at = put.position else spots.size
  now_at = mine.order.filter(key => is_step(key) == is_step(put.key)).find(put.key)
  if now_at == some(at) { return mine.lines[put.key].spot }

  @last_spot += 1
  spots.insert(at, @last_spot)
  @learn_order(spots)
  @last_spot
}

fn ModelRecipe.steps_needing(self, name: Str) -> List<Text> {
  @lines.filter((_, line) => line.needs.any(need => need == name)).keys()
}

fn ModelRecipe.missing(self) -> List<Text> {
  Ingredient.all
    .map(each => copy each.name)
    .filter(name => not @lines.has(name) and not @steps_needing(name).is_empty())
}

fn ModelRecipe.follow(edit self, original: ModelRecipe) {
  before = copy self
  @lines.retain((key, _) => before.touched.has(key))
  for key, line in original.lines {
    if before.touched.has(key) { continue }
    if not line.needs.any(need => before.touched.has(need) and not before.lines.has(need)) {
      @lines[key] = line
    } else if before.lines.get(key) is some(seen) {
      @lines[key] = seen
    }
  }

  for name in @missing() { @lines[name] = before.lines[name] }
}

fn Model.pass_on(edit self) {
  if @status != :shown { return }
  original = copy @recipes[0]
  for edit version in @recipes[1..] { version.follow(original) }
}

// `position` is how many lines of its part have to come before it.
data Put { key: Text, line: ModelLine, position: Int? = none }

// One request, as the keys that it names.
data Request { put: List<Put> = [], remove: List<Text> = [], revert: List<Text> = [] }

// Returns false if the request has to be refused.
fn Model.apply(edit self, who: Who, request: Request) -> Bool {
  var mine = copy @recipes[Int(who)]
  is_following = who != :ann and @status == :shown
  for key in request.remove + request.revert {
    if not mine.lines.has(key)
        and not mine.touched.has(key)
        and not (is_following and @recipes[0].lines.has(key)) {
      return false
    }
  }

  for key in request.revert {
    if not is_following { return false }
    if not mine.touched.has(key) { continue }
    mine.touched.swap_remove(key)
    mine.lines.swap_remove(key)
    if @recipes[0].lines.get(key) is some(line) { mine.lines[key] = line }
  }

  for key in request.remove {
    mine.lines.swap_remove(key)
    mine.touched.add(key)
  }

  for put in request.put {
    theirs: ModelLine? = if is_following { copy @recipes[0].lines.get(put.key) } else { none }
    spot = @spot_for(mine, put, copy mine.lines.get(put.key) else theirs)
    mine.lines[put.key] = ModelLine { ..put.line, spot }
    mine.touched.add(put.key)
  }

  if not mine.missing().is_empty() { return false }
  if who == :ann or @status == :deleted { mine.touched.clear() }
  @recipes[Int(who)] = mine
  @pass_on()
  true
}

// ## Requests and replies

fn ModelRecipe.put(self, key: Str, line: ModelLine, asked: Where) -> Request {
  position: Int? = match asked {
    :unsaid => none
    :first => 0
    :after(choice) => min(Int(choice) % 2 + 1, @others_in_part(key).size)
  }

  Request { put: [Put { key, line, position }] }
}

// Every line that's put has words of its own, made from `turn`.
fn request_for(edit_made: Edit, who: Who, turn: Int, current: ModelRecipe) -> Request {
  line = ModelLine { text: "turn {turn}", credit: who.name }
  match edit_made {
    :put_ingredient(each, asked) => current.put(each.name, line, asked)
    :put_step(step, first, second, asked) => {
      needs = [first, second].filter_map(each => copy (try each).name)
      text = line.text + needs.map(name => " \{{name}}").join("")
      current.put(step.name, ModelLine { ..line, text, needs }, asked)
    }
    :remove_ingredient(each) => Request { remove: [each.name] }
    :remove_with_its_steps(each) => Request {
      remove: current.steps_needing(each.name) + [copy each.name],
    }
    :remove_step(step) => Request { remove: [step.name] }
    :revert_ingredient(each) => Request { revert: [each.name] }
    :revert_step(step) => Request { revert: [step.name] }
  }
}

fn is_step(key: Str) -> Bool { Step.from_name(key) is not none }

fn by_part(names: [Text]) -> Text {
  ingredients = json.encode(names.filter(key => not is_step(key)))
  "\{\"ingredients\": {ingredients}, \"steps\": {json.encode(names.filter(key => is_step(key)))}}"
}

fn Put.as_json(self, current: ModelRecipe) -> Text {
  entry =
    json.object().text("key", @key).text(if is_step(@key) { "text" } else { "name" }, @line.text)
  position = @position else return entry.finish()
  after: Text? = if position == 0 { none } else { current.others_in_part(@key)[position - 1] }
  entry.put("after", after).finish()
}

fn Request.body(self, current: ModelRecipe, extra: Str) -> Text {
  ingredients = @put.filter(put => not is_step(put.key)).map(put => put.as_json(current))
  steps = @put.filter(put => is_step(put.key)).map(put => put.as_json(current))
  "\{{extra}, \"ingredients\": [{ingredients.join(",")}], \"steps\": [{steps.join(",")}]}"
}

fn Request.as_patch(self, current: ModelRecipe) -> Text {
  @body(current, "\"remove\": {by_part(@remove)}, \"revert\": {by_part(@revert)}")
}

fn Model.expect_shown(edit self, who: Who, reply: Reply) {
  doc = json.parse(reply.body)
  var shown = Map<Text, (Text, Text)>()
  for (part, field) in [("ingredients", "name"), ("steps", "text")] {
    for line in doc.at(part).items() {
      key = line.at("key").text()
      expect not shown.has(key)
      shown[key] = (line.at(field).text(), line.at("credit").at("name").text())
    }
  }

  expected = copy @recipes[Int(who)].lines
  expect shown
    == Map.of_pairs(expected.map((key, line) => (copy key, (copy line.text, copy line.credit))))

  @learn_order(shown.keys().map(key => expected[key].spot))
  @recipes[Int(who)].order = shown.keys()
}

// ## The test

data Kitchen { cooks: List<TestClient>, paths: List<Text>, model: Model, turn: Int = 0 }

fn set_up() -> Kitchen {
  lines: Map<Text, ModelLine> = Map.of_pairs([
    ("egg", ModelLine { text: "eggs", credit: "ann", spot: 1 }),
    ("oil", ModelLine { text: "olive oil", credit: "ann", spot: 2 }),
    ("rice", ModelLine { text: "brown rice", credit: "ann", spot: 3 }),
    ("fry", ModelLine { text: `Fry {egg}`, credit: "ann", needs: ["egg"], spot: 4 }),
    ("serve", ModelLine { text: "Serve", credit: "ann", spot: 5 }),
  ])

  first = ModelRecipe { lines, order: lines.keys() }
  body = Request { put: lines.map((key, line) => Put { key, line }) }.body(first, `"title": "Rice"`)
  cooks = Who.all.map(who => add_account(who.name))
  original = "/recipes/{cooks[0].post("/recipes", body).int_at("id")}"
  versions =
    cooks[1..].map(cook => "/recipes/{cook.post("{original}/versions", `{}`).int_at("id")}")
  var model = Model { recipes: List.filled(3, first), last_spot: 5 }
  model.learn_order([1, 2, 3, 4, 5])
  Kitchen { cooks, paths: [original] + versions, model }
}

fn Kitchen.version_texts(self) -> List<List<Text>> {
  [1, 2].map(at => text_of(@cooks[at].get(@paths[at])))
}

fn Kitchen.send(edit self, who: Who, edit_made: Edit) {
  if who == :ann and @model.status == :deleted { return }
  @turn += 1
  current = copy @model.recipes[Int(who)]
  request = request_for(edit_made, who, @turn, current)
  status = @cooks[Int(who)].patch(@paths[Int(who)], request.as_patch(current)).status()
  expect status == if @model.apply(who, request) { 200 } else { 409 }
}

fn Kitchen.play(edit self, action: Action) {
  match action {
    :by_author(edit_made) => @send(:ann, edit_made)
    :by_bo(edit_made) => @send(:bo, edit_made)
    :by_anyone(who, edit_made) => @send(who, edit_made)
    :hide_or_show => match @model.status {
      :shown => {
        before = @version_texts()
        expect admin().put("{@paths[0]}/hidden", "").status() == 204 and @version_texts() == before
        @model.status = :hidden
      }
      :hidden => {
        expect admin().delete("{@paths[0]}/hidden").status() == 204
        @model.status = :shown
        @model.pass_on()
      }
      :deleted => {}
    }
  }

  for who in Who.all {
    if who != :ann or @model.status != :deleted {
      @model.expect_shown(who, @cooks[Int(who)].get(@paths[Int(who)]))
    }
  }
}

type Few = List<Action> where it.size <= 3

test "the server agrees with a model that keeps complete copies" (
  actions: [Action; 20],
  afterward: Few,
) {
  set_time_limit(5m)
  with_server(() => {
    var kitchen = set_up()
    for action in actions { kitchen.play(action) }

    before = kitchen.version_texts()
    expect kitchen.cooks[0].delete(kitchen.paths[0]).status() == 204
      and kitchen.version_texts() == before
    kitchen.model.status = :deleted
    for edit version in kitchen.model.recipes { version.touched.clear() }
    for action in afterward { kitchen.play(action) }
  })
}
