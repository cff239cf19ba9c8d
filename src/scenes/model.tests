// Runs generated edits on the server and on a model of NOTES.md's rules. The model stores no
// differences: each of its recipes is a complete copy.
import json { Json }
import keys
import server/scenarios { Reply, TestClient }
import server/test_db
import ./helpers { add_account, admin, borrow, fake_keys, mark_read, text_of, with_server }

with scenarios

with Keys, keys.KeyChecks = fake_keys()

// Ann is the author. With so few keys, edits often meet.
type Who = ann | bo | cy
type Ingredient = egg | oil | rice
type Step = fry | mix | serve

// Where a line is asked to go. The number picks one of the other lines in its part.
type Where = unsaid | first | after(u8)

// What a line is to say. `as_in` takes the words from the same line of that cook's recipe.
// `named_like` respells the name that Bo knows an ingredient by.
type Wording = new | new_amount | as_in(Who) | as_in_original | named_like(Ingredient)

type Edit =
  | put_title(Wording)
  | put_ingredient(Ingredient, Wording, Where)
  | put_step(Step, Ingredient?, Ingredient?, Wording, Where)
  | remove_ingredient(Ingredient)
  | remove_with_its_steps(Ingredient)
  | remove_step(Step)
  | revert_title
  | revert_ingredient(Ingredient)
  | revert_step(Step)

// What happens once Ann has given an ingredient the name of one that Bo left out.
type Sequel = nothing | take_it | send_it(Wording) | remove_it | end_omission | hide_and_show

// How a line of Bo's loses a name that he has left out under another key.
type Absence = renamed | removed | was_his_own | hidden

// How an ingredient that's held back, and that Bo has read of, stops being so.
type Opening =
  | substitute
  | substitute_while_hidden
  | reverted_omission
  | renamed
  | unread_edit
  | put_back

// What Ann then does to it.
type Afterthought = nothing | removes_it | gives_it(Wording)

type Action =
  | by_author(Edit)
  | by_bo(Edit)
  | by_anyone(Who, Edit, Edit?)
  | hide_or_show
  | mark_read(Who, u8)
  // These take several edits to line up, which chance would seldom do.
  | clash(Ingredient, Step)
  | strand(Ingredient, Step)
  | clash_and_keep(Ingredient, Step)
  | strand_and_keep(Ingredient, Step)
  | move_and_put_back(Step, Where, Where)
  | rename(Ingredient, Ingredient, Step, Sequel)
  | retype(Ingredient, Ingredient, Step, Sequel)
  | name_comes_back(Ingredient, Ingredient, Absence, Sequel)
  | let_in(Ingredient, Ingredient, Opening, Afterthought)

// ## The model

data Words { text: Text, amount: Text? = none, needs: List<Text> = [] }
data ModelLine { words: Words, credit: Text }

// A key that's touched but has no line was left out. `order` has the keys as they were last shown.
// `names` has the name that each ingredient had when it was last left out. `caught_up` has the
// original's words as they were when the cook borrowed it, or last marked each line read.
// `familiar` has each key and name that have been shown together while that name was left out.
// `were_held_back` has the ingredients that were held back when the original last offered them, and
// the words that stood in for each. `untold` has two earlier wordings of each that has arrived
// since, until it's marked read.
//
// `placed` has the lines that the cook added or moved, and `waiting` those of them that have lost
// the line which they followed. order/generated_edits.tests says where those go.
data ModelRecipe {
  lines: Map<Text, ModelLine>,
  touched: Set<Text> = Set(),
  order: List<Text> = [],
  names: Map<Text, Text> = Map(),
  caught_up: Map<Text, Words> = Map(),
  familiar: Set<(Text, Text)> = Set(),
  were_held_back: Map<Text, Words?> = Map(),
  untold: Map<Text, List<Words?>> = Map(),
  placed: Set<Text> = Set(),
  waiting: Set<Text> = Set(),
  has_just_followed: Bool = false,
}

type Status = shown | hidden | deleted

data Model { recipes: List<ModelRecipe>, status: Status = :shown }

fn ModelRecipe.others_in_part(self, key: Str) -> List<Text> {
  @order.filter(other => other != key and part_of(other) == part_of(key))
}

fn among(keys: [Text], others: [Text]) -> List<Text> { keys.filter(key => others.has(key)) }

fn previous(keys: [Text], key: Text) -> Text? {
  same_part = in_part(keys, part_of(key))
  copy same_part.get((try same_part.find(key)) - 1)
}

// Returns whether that adds or moves the line.
fn ModelRecipe.put_in_order(edit self, put: Put, original_has_it: Bool) -> Bool {
  if put.position is none and (@lines.has(put.key) or original_has_it) { return false }

  var keys = @others_in_part(put.key)
  keys.insert(put.position else keys.size, put.key)
  if keys == in_part(@order, part_of(put.key)) { return false }
  @order = Part.all.flat_map(part => if part == part_of(put.key) {
    copy keys
  } else {
    in_part(@order, part)
  })

  put.position is not none or not @touched.has(put.key)
}

fn ModelRecipe.steps_needing(self, name: Str) -> List<Text> {
  @lines.filter((_, line) => line.words.needs.any(need => need == name)).keys()
}

fn ModelRecipe.missing(self) -> List<Text> {
  Ingredient.all
    .map(each => copy each.name)
    .filter(name => not @lines.has(name) and not @steps_needing(name).is_empty())
}

fn ModelRecipe.left_out(self) -> List<Text> {
  @touched.keys().filter(key => not @lines.has(key)).sorted()
}

fn plain(name: Str) -> Text { name.trim().lower_ascii() }

fn ModelLine.is_named(self, name: Str) -> Bool { plain(@words.text) == plain(name) }

fn ModelRecipe.note_names(edit self) {
  for key in in_part(@lines.keys(), :ingredients) {
    @familiar.add((copy key, plain(@lines[key].words.text)))
  }

  left_out = in_part(@left_out(), :ingredients).map(key => plain(@names[key]))
  @familiar.retain(((_, name)) => left_out.has(name))
}

// The omissions that hold back the original's ingredient under this key.
fn ModelRecipe.like(self, original: ModelRecipe, key: Str) -> List<Text> {
  theirs = original.lines.get(key) else return []
  if part_of(key) != :ingredients or @touched.has(key) { return [] }
  if @lines.get(key) is some(seen) and seen.is_named(theirs.words.text) { return [] }
  if @familiar.has((copy key, plain(theirs.words.text))) { return [] }
  in_part(@left_out(), :ingredients).filter(omitted => theirs.is_named(@names[omitted]))
}

// The ingredients that this line needs and the cook goes without.
fn ModelRecipe.clashes(self, original: ModelRecipe, line: ModelLine) -> List<Text> {
  Set.of(line.words.needs)
    .keys()
    .sorted()
    .filter(
      key => not @lines.has(key) and (@touched.has(key) or not @like(original, key).is_empty())
    )
}

fn ModelRecipe.follow(edit self, original: ModelRecipe) {
  before = copy self
  @lines.retain((key, _) => before.touched.has(key))
  for key, line in original.lines {
    if before.touched.has(key) { continue }
    if before.clashes(original, line).is_empty() and before.like(original, key).is_empty() {
      @lines[key] = line
    } else if before.lines.get(key) is some(seen) {
      @lines[key] = seen
    }
  }

  for name in @missing() { @lines[name] = before.lines[name] }
}

// Whoever lets in an ingredient that was held back, and however they do, the cook has to be told.
fn ModelRecipe.note_arrivals(edit self, original: ModelRecipe) {
  for key, shown in copy @were_held_back {
    now = original.lines.get(key)?.words else continue
    if @touched.has(key) or not @like(original, key).is_empty() or @untold.has(key) { continue }
    read: Words? = copy @caught_up.get(key)
    if shown != now and shown != read {
      @untold[key] = if read == now { [shown, read] } else { [read, shown] }
    }
  }

  held = in_part(all_keys, :ingredients).filter(key => if original.lines.has(key) {
    not @like(original, key).is_empty()
  } else {
    @were_held_back.has(key)
  })

  @were_held_back = Map.of(held, key => (copy key, copy @lines.get(key)?.words))
}

fn Model.pass_on(edit self, is_authors_doing: Bool = true) {
  if @status != :shown { return }
  original = copy @recipes[0]
  for edit version in @recipes[1..] {
    version.follow(original)
    version.has_just_followed = is_authors_doing
    version.note_arrivals(original)
  }
}

// `position` is how many lines of its part have to come before it.
data Put { key: Text, words: Words, position: Int? = none }

// One request, as the keys that it names.
data Request { put: List<Put> = [], remove: List<Text> = [], revert: List<Text> = [] }

// Whether this line is between just the lines where the original would put it.
fn ModelRecipe.is_at_home(self, original: ModelRecipe, key: Text) -> Bool {
  hers = in_part(original.order, part_of(key))
    .filter(other => other == key or (@order.has(other) and not @placed.has(other)))
  mine = in_part(@order, part_of(key))
  previous(mine, key) == previous(hers, key)
    and previous(mine.reversed(), key) == previous(hers.reversed(), key)
}

fn Model.write(edit self, edit mine: ModelRecipe, who: Who, put: Put, said_inherited: [Text]) {
  seen = copy mine.lines.get(put.key)
  theirs: ModelLine? = if who != :ann and @status == :shown {
    copy @recipes[0].lines.get(put.key)
  } else {
    none
  }

  earlier = [seen, theirs].filter_map(line => copy line)
  credit = copy earlier.first_where(line => line.words == put.words)?.credit else who.name
  line = ModelLine { words: put.words, credit }
  if mine.put_in_order(put, theirs is not none) {
    mine.placed.add(put.key)
    mine.waiting.swap_remove(put.key)
  } else if seen == some(line) {
    return
  }

  // The rules don't say where the original would put a line among the cook's own, so the server may
  // say that it's here. It then has to show it in the author's order.
  mine.lines[put.key] = line
  if theirs == some(line)
      and (not mine.placed.has(put.key)
        or mine.is_at_home(@recipes[0], put.key)
        or said_inherited.has(put.key)) {
    mine.touched.swap_remove(put.key)
  } else {
    mine.touched.add(put.key)
  }
}

// Returns the code that the request has to be refused with, if any.
fn Model.apply(edit self, who: Who, request: Request, said_inherited: [Text]) -> Text? {
  before = copy @recipes[Int(who)]
  var mine = copy before
  is_following = who != :ann and @status == :shown
  if not request.revert.is_empty() and not is_following { return "no_original" }
  for key in request.remove + request.revert {
    if not mine.lines.has(key)
        and not mine.touched.has(key)
        and not (is_following and @recipes[0].lines.has(key)) {
      return "no_such_line"
    }
  }

  for key in request.revert {
    if not mine.touched.has(key) and before.like(@recipes[0], key).is_empty() { continue }
    mine.touched.swap_remove(key)
    mine.lines.swap_remove(key)
    if mine.placed.has(key) { mine.order.retain(other => other != key) }
    if @recipes[0].lines.get(key) is some(line) { mine.lines[key] = line }
  }

  for key in request.remove {
    if not mine.left_out().has(key) {
      mine.names[key] = (mine.lines.get(key) else @recipes[0].lines[key]).words.text
    }

    mine.lines.swap_remove(key)
    mine.touched.add(key)
  }

  for put in request.put { @write(edit mine, who, put, said_inherited) }

  // An ingredient that the patch has freed counts as there.
  for key in mine.missing() {
    if is_following
        and not mine.touched.has(key)
        and mine.like(@recipes[0], key).is_empty()
        and @recipes[0].lines.get(key) is some(line) {
      mine.lines[key] = line
    }
  }

  if not mine.missing().is_empty() { return "missing_ingredient" }
  if is_following {
    var followed = copy mine
    followed.follow(@recipes[0])
    for put in request.put {
      if followed.lines.get(put.key) != mine.lines.get(put.key)
          or not mine.like(@recipes[0], put.key).is_empty() {
        mine.touched.add(put.key)
      }
    }
  }

  if who == :ann or @status == :deleted { mine.forget_omissions() }
  if is_following {
    asked = request.revert + request.put.map(put => put.key)
    for key in among(asked, @recipes[0].lines.keys()) { mine.were_held_back.swap_remove(key) }
  }

  mine.placed.retain(key => mine.touched.has(key) and mine.lines.has(key))
  @recipes[Int(who)] = mine
  @pass_on(is_authors_doing: who == :ann)
  none
}

fn ModelRecipe.forget_omissions(edit self) {
  for key in @left_out() { @touched.swap_remove(key) }
}

fn Model.source(self, who: Who, key: Str) -> Str {
  mine = @recipes[Int(who)]
  if mine.touched.has(key) { return "own" }
  is_theirs = @status == :shown and @recipes[0].lines.get(key) == mine.lines.get(key)
  if is_theirs { "inherited" } else { "copied" }
}

data Difference { key: Text, was: Words?, now: Words? }

// These are in the order that news is shown.
const all_keys: List<Text> = ["title", "egg", "oil", "rice", "fry", "mix", "serve"]

fn Model.news(self, who: Who) -> List<Difference> {
  if @status != :shown { return [] }
  mine = @recipes[Int(who)]
  all_keys.filter_map(key => {
    now = copy @recipes[0].lines.get(key)?.words
    earlier: List<Words?> = copy mine.untold.get(key) else [copy mine.caught_up.get(key)]
    Difference { key, was: try earlier.first_where(was => was != now), now }
  })
}

fn Model.outcome(self, who: Who, key: Str) -> Str {
  (mine, original) = (@recipes[Int(who)], @recipes[0])
  if mine.touched.has(key) {
    return if mine.lines.has(key) { "own" } else { "omitted" }
  }

  theirs = original.lines.get(key)
    else return if mine.lines.has(key) { "copied" } else { "followed" }
  flows = mine.clashes(original, theirs).is_empty() and mine.like(original, key).is_empty()
  if flows { "followed" } else { "held_back" }
}

// ## Requests and replies

fn ModelRecipe.put(self, key: Str, words: Words, asked: Where) -> Request {
  position: Int? = match asked {
    :unsaid => none
    :first => 0
    :after(choice) => min(Int(choice) % 2 + 1, @others_in_part(key).size)
  }

  Request { put: [Put { key, words, position }] }
}

// New words are made from `turn`, so no other line has them.
fn Model.request_for(self, edit_made: Edit, who: Who, turn: Int) -> Request {
  current = @recipes[Int(who)]
  new = Words { text: "turn {turn}" }
  match edit_made {
    :put_title(wording) => current.put("title", @words(who, "title", wording, new), :unsaid)
    :put_ingredient(each, wording, asked) =>
      current.put(each.name, @words(who, each.name, wording, new), asked)
    :put_step(step, first, second, wording, asked) => {
      needs = [first, second].filter_map(each => copy (try each).name)
      text = new.text + needs.map(name => " \{{name}}").join("")
      current.put(step.name, @words(who, step.name, wording, Words { text, needs }), asked)
    }
    :revert_title => Request { revert: ["title"] }
    :remove_ingredient(each) => Request { remove: [each.name] }
    :remove_with_its_steps(each) => Request {
      remove: current.steps_needing(each.name) + [copy each.name],
    }
    :remove_step(step) => Request { remove: [step.name] }
    :revert_ingredient(each) => Request { revert: [each.name] }
    :revert_step(step) => Request { revert: [step.name] }
  }
}

fn Model.words(self, who: Who, key: Str, wording: Wording, new: Words) -> Words {
  from: Who = match wording {
    :new => return new
    :new_amount => who
    :as_in(other) => other
    :as_in_original => :ann
    :named_like(other) => {
      bos = @recipes[1]
      name = bos.lines.get(other.name)?.words.text else bos.names.get(other.name) else return new
      is_plain = name == name.lower_ascii()
      return Words {
        text: if is_plain { " {name.upper_ascii()} " } else { name.trim().lower_ascii() },
      }
    }
  }

  words = @recipes[Int(from)].lines.get(key)?.words else return new
  if wording is :new_amount and part_of(key) == :ingredients {
    return Words { text: words.text, amount: new.text }
  }

  words
}

type Part = title | ingredients | steps

fn part_of(key: Str) -> Part {
  if key == "title" { :title } else if Step.from_name(key) is none { :ingredients } else { :steps }
}

fn in_part(keys: [Text], part: Part) -> List<Text> { keys.filter(key => part_of(key) == part) }

fn Request.parts(self) -> Set<Part> {
  Set.of((@put.map(put => put.key) + @remove + @revert).map(key => part_of(key)))
}

fn Put.as_json(self, current: ModelRecipe) -> Text {
  field = if part_of(@key) == :steps { "text" } else { "name" }
  var entry = json.object().text("key", @key).text(field, @words.text)
  if @words.amount is some(amount) { entry = entry.text("amount", amount) }
  position = @position else return entry.finish()
  after: Text? = if position == 0 { none } else { current.others_in_part(@key)[position - 1] }
  entry.put("after", after).finish()
}

fn Request.body(self, current: ModelRecipe) -> Text {
  var members = List<Text>()
  for part in [Part.ingredients, :steps] {
    entries = @put.filter(put => part_of(put.key) == part).map(put => put.as_json(current))
    members.push("\"{part.name}\": [{entries.join(",")}]")
  }

  for put in @put {
    if put.key == "title" { members.push("\"title\": {json.quote(put.words.text)}") }
  }

  for (name, keys) in [("remove", @remove), ("revert", @revert)] {
    if keys.is_empty() { continue }
    var named = json.object()
      .put("ingredients", in_part(keys, :ingredients))
      .put("steps", in_part(keys, :steps))
    if keys.has("title") { named = named.put("title", true) }
    members.push("\"{name}\": {named.finish()}")
  }

  "\{{members.join(",")}}"
}

data Credit is Json { name: Text }

// A title, an ingredient or a step, as a reply has it.
data Shown is Json {
  key: Text = "title",
  name: Text? = none,
  text: Text? = none,
  amount: Text? = none,
  reads: Text? = none,
  credit: Credit,
  source: Text,
}

data HeldBack is Json { key: Text, needs: List<Text> }
data HeldBackIngredient is Json { key: Text, like: List<Text> }

data Borrowed is Json {
  original_is: Text,
  omitted_ingredients: List<Text>,
  omitted_steps: List<Text>,
  held_back: List<HeldBack>,
  held_back_ingredients: List<HeldBackIngredient>,
  news: Int,
}

data ShownRecipe is Json {
  title: Shown,
  ingredients: List<Shown>,
  steps: List<Shown>,
  borrowed: Borrowed? = none,
}

fn ShownRecipe.lines(self) -> List<Shown> { [@title] + @ingredients + @steps }

fn Model.shown(self, who: Who, key: Str) -> Shown {
  lines = @recipes[Int(who)].lines
  ModelLine { words, credit } = lines[key]
  bare = Shown { key, credit: Credit { name: credit }, source: @source(who, key) }
  match part_of(key) {
    :title => Shown { ..bare, text: words.text }
    :ingredients => Shown { ..bare, name: words.text, amount: words.amount }
    :steps => {
      var reads = copy words.text
      for need in words.needs { reads = reads.replace("\{{need}}", lines[need].words.text) }
      Shown { ..bare, text: words.text, reads }
    }
  }
}

fn Model.borrowed(self, who: Who) -> Borrowed? {
  if who == :ann { return none }
  mine = @recipes[Int(who)]
  held_back = @recipes[0].lines.filter_map((key, line) => {
    needs = mine.clashes(@recipes[0], line)
    if @status != :shown or mine.touched.has(key) or needs.is_empty() { return none }
    HeldBack { key, needs }
  })

  held_back_ingredients = Ingredient.all.filter_map(each => {
    like = mine.like(@recipes[0], each.name)
    if @status != :shown or like.is_empty() { return none }
    HeldBackIngredient { key: each.name, like }
  })

  Borrowed {
    original_is: if @status == :shown { "followed" } else { @status.name },
    omitted_ingredients: in_part(mine.left_out(), :ingredients),
    omitted_steps: in_part(mine.left_out(), :steps),
    held_back: held_back.sorted_by(step => step.key[..]),
    held_back_ingredients,
    news: @news(who).size,
  }
}

// A borrower can't read an original that's hidden.
fn Model.original_title(self) -> Text? {
  if @status == :shown { @recipes[0].lines["title"].words.text } else { none }
}

fn Model.finds(self, who: Who, lower_text: Str) -> Bool {
  @recipes[Int(who)].lines["title"].words.text.lower_ascii().contains(lower_text)
    or (@original_title() is some(title) and title.lower_ascii().contains(lower_text))
}

fn Model.expect_shown(edit self, who: Who, reply: Reply) {
  shown = json.decode<ShownRecipe>(reply.body)
  keys = shown.lines().map(line => line.key)
  expected = copy @recipes[Int(who)].lines
  expect keys.sorted() == expected.keys().sorted()
  for line in shown.lines() { expect line == @shown(who, line.key) }
  expect shown.borrowed == @borrowed(who)
  @expect_order(who, keys)
  @recipes[Int(who)].note_names()
}

fn Model.expect_order(edit self, who: Who, keys: [Text]) {
  hers = copy @recipes[0].order
  edit mine = @recipes[Int(who)]
  if who != :ann and @status == :shown {
    unplaced = keys.filter(key => not mine.placed.has(key))
    expect among(unplaced, hers) == among(hers, unplaced)
  }

  mine.waiting.retain(key => mine.placed.has(key))
  for key in mine.placed {
    leader = previous(mine.order, key)
    if leader is some(gone) and not keys.has(gone) { mine.waiting.add(key) }
    if mine.has_just_followed and not mine.waiting.has(key) { expect previous(keys, key) == leader }
  }

  may_go_back = not mine.waiting.is_empty() and keys.any(key => not mine.order.has(key))
  if not mine.has_just_followed and not may_go_back {
    expect among(keys, mine.order) == among(mine.order, keys)
  }

  mine.order = copy keys
  mine.has_just_followed = false
}

data ShownWords is Json { text: Text? = none, name: Text? = none, amount: Text? = none }

data ShownItem is Json {
  key: Text = "title",
  was: ShownWords?,
  now: ShownWords?,
  outcome: Text,
  my_steps: List<Text>?,
  mark: Text,
}

data ShownNews is Json { items: List<ShownItem> }

fn Words.shown(self, key: Str) -> ShownWords {
  if part_of(key) == :ingredients { return ShownWords { name: @text, amount: @amount } }
  ShownWords { text: @text }
}

fn Model.shown_item(self, who: Who, difference: Difference, mark: Str) -> ShownItem {
  Difference { key, was, now } = difference
  mine = @recipes[Int(who)]
  my_steps = mine.steps_needing(key).filter(step => mine.touched.has(step)).sorted()
  ShownItem {
    key,
    was: was?.shown(key),
    now: now?.shown(key),
    outcome: @outcome(who, key),
    my_steps: if part_of(key) == :ingredients { my_steps } else { none },
    mark,
  }
}

// ## The test

// `marks` has what each mark that's been shown stood for.
data Trial {
  cooks: List<TestClient>,
  paths: List<Text>,
  model: Model,
  turn: Int = 0,
  marks: Map<Text, (Who, Difference)> = Map(),
}

fn set_up() -> Trial {
  put: List<Put> = [
    Put { key: "title", words: Words { text: "Rice" } },
    Put { key: "egg", words: Words { text: "eggs", amount: "2" } },
    Put { key: "oil", words: Words { text: "olive oil" } },
    Put { key: "rice", words: Words { text: "brown rice" } },
    Put { key: "fry", words: Words { text: `Fry {egg}`, needs: ["egg"] } },
    Put { key: "serve", words: Words { text: "Serve" } },
  ]

  var first = ModelRecipe { lines: Map(), order: put.map(each => each.key) }
  for each in put {
    first.lines[each.key] = ModelLine { words: each.words, credit: "ann" }
    first.caught_up[each.key] = each.words
  }

  var model = Model { recipes: List.filled(3, first) }
  model.recipes[0].touched = Set.of(first.order)

  cooks = Who.all.map(who => add_account(who.name))
  original = "/recipes/{cooks[0].post("/recipes", Request { put }.body(first)).int_at("id")}"
  versions = cooks[1..].map(cook => borrow(cook, original, `{}`))
  Trial { cooks, paths: [original] + versions, model }
}

fn Trial.version_texts(self) -> List<List<Text>> {
  [1, 2].map(at => text_of(@cooks[at].get(@paths[at])))
}

// Sends one patch, and compares every recipe. The second edit is only added if it's to another
// part, since the model takes a position from the lines that were last shown.
fn Trial.send(edit self, who: Who, edit_made: Edit, second: Edit? = none) {
  if who == :ann and @model.status == :deleted { return }
  @turn += 1
  var request = @model.request_for(edit_made, who, @turn)
  if second.map(each => @model.request_for(each, who, @turn)) is some(more)
      and not request.parts().has_any(more.parts()) {
    request = Request {
      put: request.put + more.put,
      remove: request.remove + more.remove,
      revert: request.revert + more.revert,
    }
  }

  reply = @cooks[Int(who)].patch(@paths[Int(who)], request.body(@model.recipes[Int(who)]))
  lines = json.try_decode<ShownRecipe>(reply.body)?.lines() else []
  said_inherited = lines.filter(line => line.source == "inherited").map(line => line.key)
  if @model.apply(who, request, said_inherited) is some(code) {
    expect reply.status() == 409 and reply.text_at("code") == code
  } else {
    expect reply.status() == 200
    @model.expect_shown(who, reply)
  }

  @compare()
}

fn Trial.compare(edit self) {
  for who in Who.all {
    if who != :ann or @model.status != :deleted {
      @model.expect_shown(who, @cooks[Int(who)].get(@paths[Int(who)]))
    }
  }

  for who in [Who.bo, :cy] {
    @expect_news(who, @cooks[Int(who)].get("{@paths[Int(who)]}/news"))
  }

  // Bo's account is the third.
  listed = @cooks[1].get("/recipes?cook_id=3")
  expect listed.text_at("items.0.title") == @model.recipes[1].lines["title"].words.text
  expect listed.int_at("items.0.news") == @model.news(:bo).size
  expect json.parse(listed.body).at("items").item(0).at("original_title").opt_text()
    == @model.original_title()

  // This finds a title that was written in this turn.
  searched = @cooks[1].get("/recipes?cook_id=3&q=TURN+{@turn}")
  expect searched.int_at("items.size") == if @model.finds(:bo, "turn {@turn}") { 1 } else { 0 }
}

fn Trial.expect_news(edit self, who: Who, reply: Reply) {
  (items, expected) = (json.decode<ShownNews>(reply.body).items, @model.news(who))
  expect items.size == expected.size
  for at, item in items {
    expect item == @model.shown_item(who, expected[at], item.mark)
    meaning = (who, expected[at])
    expect @marks.all((mark, earlier) => (mark == item.mark) == (earlier == meaning))
    @marks[item.mark] = meaning
  }
}

// Sends every mark that anyone has ever been shown for some lines, which `bits` picks.
fn Trial.mark_read(edit self, who: Who, bits: u8) {
  if who == :ann { return }
  keys = all_keys.filter(key => all_keys.find(key) is some(at) and ((bits >> at) & 1) == 0)
  sent = @marks.filter((_, meaning) => keys.has(meaning.1.key)).keys()
  for difference in @model.news(who).filter(each => keys.has(each.key)) {
    @model.recipes[Int(who)].untold.swap_remove(difference.key)
    edit caught_up = @model.recipes[Int(who)].caught_up
    caught_up.swap_remove(difference.key)
    if difference.now is some(words) { caught_up[difference.key] = words }
  }

  @expect_news(who, mark_read(@cooks[Int(who)], @paths[Int(who)], sent))
  @compare()
}

fn Trial.play(edit self, action: Action) {
  match action {
    :by_author(edit_made) => @send(:ann, edit_made)
    :by_bo(edit_made) => @send(:bo, edit_made)
    :by_anyone(who, edit_made, second) => @send(who, edit_made, second)
    :clash(ingredient, step) => {
      @send(:bo, :remove_with_its_steps(ingredient))
      @send(:ann, :put_step(step, ingredient, none, :new, :unsaid))
    }
    :strand(ingredient, step) => {
      @send(:bo, :put_step(step, ingredient, none, :new, :unsaid))
      @send(:ann, :remove_with_its_steps(ingredient))
    }
    :clash_and_keep(ingredient, step) => {
      @play(:clash(ingredient, step))
      @send(:bo, :put_step(step, none, none, :as_in(:bo), :unsaid), :revert_ingredient(ingredient))
    }
    :strand_and_keep(ingredient, step) => {
      @play(:strand(ingredient, step))
      @send(:bo, :put_ingredient(ingredient, :as_in(:bo), :unsaid), :remove_step(step))
    }
    :move_and_put_back(step, away, back) => {
      @send(:bo, :put_step(step, none, none, :new, away))
      @send(:bo, :put_step(step, none, none, :as_in_original, back))
    }
    :rename(omitted, other, step, sequel) => @rename(omitted, other, step, sequel)
    :retype(omitted, other, step, sequel) => {
      @send(:ann, :remove_with_its_steps(other))
      @rename(omitted, other, step, sequel)
    }
    :name_comes_back(omitted, other, absence, sequel) =>
      @name_comes_back(omitted, other, absence, sequel)
    :let_in(omitted, other, opening, afterthought) => @let_in(omitted, other, opening, afterthought)
    :hide_or_show => @hide_or_show()
    :mark_read(who, bits) => @mark_read(who, bits)
  }
}

fn Trial.rename(edit self, omitted: Ingredient, other: Ingredient, step: Step, sequel: Sequel) {
  using_it = Edit.put_step(step, other, none, :new, :unsaid)
  @send(:bo, :remove_with_its_steps(omitted))
  @send(:ann, :put_ingredient(other, :named_like(omitted), :unsaid), using_it)
  match sequel {
    :nothing => {}
    :take_it => @send(:bo, :revert_ingredient(other))
    :send_it(wording) => @send(:bo, :put_ingredient(other, wording, :unsaid))
    :remove_it => @send(:bo, :remove_with_its_steps(other))
    :end_omission => @send(:bo, :revert_ingredient(omitted), using_it)
    :hide_and_show => for _ in 0..2 { @hide_or_show() }
  }
}

fn Trial.name_comes_back(
  edit self,
  omitted: Ingredient,
  other: Ingredient,
  absence: Absence,
  sequel: Sequel,
) {
  (naming, renaming) = (
    Edit.put_ingredient(other, :named_like(omitted), :unsaid),
    Edit.put_ingredient(other, :new, :unsaid),
  )
  @send(if absence == :was_his_own { :bo } else { :ann }, naming)
  @send(:bo, :remove_with_its_steps(omitted))
  match absence {
    :renamed => @send(:ann, renaming)
    :removed => @send(:ann, :remove_with_its_steps(other))
    :was_his_own => @send(:bo, :revert_ingredient(other))
    :hidden => {
      @hide_or_show()
      @send(:ann, renaming)
      @hide_or_show()
    }
  }

  // Leaving the name out afresh starts the count again.
  if sequel is :end_omission { @send(:bo, :revert_ingredient(omitted)) }
  @rename(omitted, other, :mix, sequel)
}

fn Trial.let_in(
  edit self,
  omitted: Ingredient,
  other: Ingredient,
  opening: Opening,
  afterthought: Afterthought,
) {
  @rename(omitted, other, :mix, :nothing)
  @mark_read(:bo, 0)
  substitute = Edit.put_ingredient(omitted, :new, :unsaid)
  match opening {
    :substitute => @send(:bo, substitute)
    :substitute_while_hidden => {
      @hide_or_show()
      @send(:bo, substitute)
      @hide_or_show()
    }
    :reverted_omission => @send(:bo, :revert_ingredient(omitted))
    :renamed => @send(:ann, :put_ingredient(other, :new, :unsaid))
    :put_back => {
      @send(:ann, :remove_with_its_steps(other))
      @send(:bo, :revert_ingredient(omitted))
      @send(:ann, :put_ingredient(other, :named_like(omitted), :unsaid))
    }
    :unread_edit => {
      @send(:ann, :put_ingredient(other, :new_amount, :unsaid))
      @send(:bo, substitute)
    }
  }

  match afterthought {
    :nothing => {}
    :removes_it => @send(:ann, :remove_with_its_steps(other))
    :gives_it(wording) => @send(:ann, :put_ingredient(other, wording, :unsaid))
  }
}

fn Trial.hide_or_show(edit self) {
  match @model.status {
    :shown => {
      before = @version_texts()
      expect admin().put("{@paths[0]}/hidden", "").status() == 204 and @version_texts() == before
      @model.status = :hidden
    }
    :hidden => {
      expect admin().delete("{@paths[0]}/hidden").status() == 204
      @model.status = :shown
      @model.pass_on()
    }
    :deleted => {}
  }

  @compare()
}

test "the model agrees when a borrower has filled the gap of an ingredient that they never saw" {
  with_server(() => {
    var trial = set_up()
    trial.play(:retype(:egg, :oil, :serve, :nothing))
    trial.play(:clash(:oil, :mix))
    trial.play(:strand_and_keep(:egg, :mix))
    trial.play(:rename(:rice, :oil, :serve, :send_it(:as_in(:cy))))
  })
}

test "the model agrees however an ingredient that was held back is let in" {
  (opening, is_new) = (each(Opening.all), each(false, true))
  afterthought = each(Afterthought.nothing, :removes_it, :gives_it(:named_like(:egg)))
  with_server(() => {
    var trial = set_up()
    if is_new { trial.play(:by_author(:remove_ingredient(:oil))) }
    trial.play(:let_in(:egg, :oil, opening, afterthought))
  })
}

type Few = List<Action> where it.size <= 3

test "the server agrees with a model that keeps complete copies" (
  actions: [Action; 20],
  afterward: Few,
) {
  set_time_limit(5m)
  with_server(() => {
    var trial = set_up()
    for action in actions { trial.play(action) }
    if trial.model.status == :shown {
      expect test_db.rows("select 1 from unread").size
        == trial.model.news(:bo).size + trial.model.news(:cy).size
    }

    before = trial.version_texts()
    expect trial.cooks[0].delete(trial.paths[0]).status() == 204 and trial.version_texts() == before
    trial.model.status = :deleted
    for edit version in trial.model.recipes { version.forget_omissions() }
    trial.compare()
    for action in afterward { trial.play(action) }
  })
}
