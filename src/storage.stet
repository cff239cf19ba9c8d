// Loads and saves recipes. The table `line` has a row for each of a recipe's changes.
import error
import json { Json }
import sql { Row }
import server/db { Tx }
import server/row
import ./access { Cook, Header, Recipes }
import ./lines { Key, Line, Part, Place, Words }
import ./recipe { Change, Changes, Layers, Original, Recipe }

type State = written | omitted | kept | held_back
State is Row

data LineRow is Row {
  recipe_id: Int,
  part: Part,
  name: Text,
  state: State,
  text: Text? = none,
  amount: Text? = none,
  place: Place? = none,
  credit_id: Int? = none,
}

fn LineRow.of(recipe_id: Int, key: Key, change: Change) -> LineRow {
  state: State = match change {
    :written(_) => :written
    :omitted => :omitted
    :kept(_) => :kept
    :held_back => :held_back
  }

  bare = LineRow { recipe_id, part: key.part, name: key.name, state }
  :written(line) | :kept(line) = change else return bare
  LineRow {
    ..bare,
    text: line.words.text,
    amount: line.words.amount,
    place: line.place,
    credit_id: line.credit,
  }
}

fn LineRow.key(self) -> Key { Key { part: @part, name: @name } }

fn LineRow.change(self) -> Change {
  match @state {
    :written => :written(@line())
    :omitted => :omitted
    :kept => :kept(@line())
    :held_back => :held_back
  }
}

fn LineRow.line(self) -> Line {
  (some(text), some(place), some(credit)) =
    (@text, @place, @credit_id) else panic("the constraint line_has_words refuses such a row")
  words = if @part == :step { lines.step_words(text) } else { Words { text, amount: @amount } }
  Line { words, place, credit }
}

// ## Loading

pub fn load(edit tx: Tx, header: Header) -> Recipe {
  load_over(edit tx, header.id, original_of(edit tx, header))
}

fn original_of(edit tx: Tx, version: Header) -> Original {
  id = version.original_id else return :absent
  if row.required(tx.find<Header>(access.all_recipes(), id)).is_hidden { return :hidden }
  :followed(load_over(edit tx, id, :absent).as_source())
}

fn load_over(edit tx: Tx, id: Int, take original: Original) -> Recipe {
  assemble(original, changes_of(edit tx, [id])[id])
}

fn changes_of(edit tx: Tx, ids: [Int]) -> Map<Int, Changes> {
  var changes = Map.of(ids, id => (id, Map<Key, Change>()))
  for each in tx.all<LineRow>("select * from {access.all_lines()} where recipe_id = any({ids})") {
    changes[each.recipe_id].put(each.key(), each.change())
  }

  changes
}

fn assemble(take original: Original, take changes: Changes) -> Recipe {
  Recipe.of(Layers { original, changes }) catch _ {
    fail error.other("a stored recipe has a step whose ingredient is missing")
  }
}

pub data Summary is Json, Row {
  id: Int,
  title: Text,
  cook_id: Int,
  cook_name: Text,
  is_version: Bool,
  is_hidden: Bool,
}

// A version of a hidden original always has a title of its own, so the hidden one is never shown.
pub fn summaries(recipes: sql.Rows<Recipes>) -> sql.Rows<Summary> {
  titles: sql.Rows<TitleRow> =
    "select recipe_id, text from {access.all_lines()} where part = 'title'"
  """
    select recipe.id, coalesce(own.text, inherited.text) as title, cook_id, cook.name as cook_name,
      is_version, is_hidden
    from {recipes}
    join {access.account_names()} cook on cook.id = cook_id
    left join {titles} own on own.recipe_id = recipe.id
    left join {titles} inherited on inherited.recipe_id = original_id
    """
}

data TitleRow is Row { recipe_id: Int, text: Text? }

// ## Locking

// A recipe that no other transaction can change until this one ends. Every write to an existing
// recipe takes one, so what it has loaded is still true when it commits.
pub check Locked { pub header: Header }

// Fails with 404 unless the recipe is one of `rows`. An original's lock covers its versions, so a
// version's writer takes that first. A version never gets another original, so it's safe to read
// which it has before locking. If that has been deleted since, the version's own lock is enough.
pub fn lock(edit tx: Tx, rows: sql.Writable<Recipes, sql.Everyone>, id: Int) -> Locked {
  if error.found(tx.find<Header>(rows, id)).original_id is some(original_id) {
    _ = tx.find_for_update<Header>(access.all_recipes(), original_id)
  }

  Locked { header: error.found(tx.find_for_update<Header>(rows, id)) }
}

// ## Saving

const max_recipes_per_cook = 10_000

// A change to an original goes through all of its versions in one transaction.
const max_versions = 1000
const versions_per_batch = 20

pub fn add_original(edit tx: Tx, cook: Cook, new: Recipe) -> Header {
  add(edit tx, cook, none, new)
}

// Saves what `change` makes of an unchanged version of the original, and returns that.
pub fn add_version(
  edit tx: Tx,
  cook: Cook,
  original: Locked,
  change: pure fn(Recipe) -> Recipe fails error.Error,
) -> (Header, Recipe) {
  id = original.header.id
  if tx.one<Int>("select id from {access.own_recipes(cook)} where original_id = {id}") is not none {
    fail error.conflict("You already have a version of that recipe.", code: "already_borrowed")
  }

  if versions_of(edit tx, id).size >= max_versions {
    fail error.conflict("That recipe has too many versions.", code: "too_many_versions")
  }

  new = change(Recipe.blank().following(load(edit tx, original.header).as_source()))
  (add(edit tx, cook, id, new), new)
}

fn add(edit tx: Tx, cook: Cook, original_id: Int?, new: Recipe) -> Header {
  access.lock_account(edit tx, cook)  // so that two requests can't both take the last place
  mine = access.own_recipes(cook)
  if row.required(tx.one<Int>("select count(*) from {mine}")) >= max_recipes_per_cook {
    fail error.conflict("You have too many recipes.", code: "too_many_recipes")
  }

  header = row.required(tx.execute_one<Header>("""
    insert into {mine} (cook_id, is_version, original_id)
    values ({access.id_of(cook)}, {original_id is not none}, {original_id}) returning *
    """))
  Difference.of(header.id, Recipe.blank(), new).write(edit tx)
  header
}

// Saves what `change` makes of the recipe, and returns that. Its versions follow it.
pub fn update(
  edit tx: Tx,
  locked: Locked,
  change: pure fn(Recipe) -> Recipe fails error.Error,
) -> Recipe {
  before = load(edit tx, locked.header)
  after = change(before)
  Difference.of(locked.header.id, before, after).write(edit tx)
  if not locked.header.is_version and not locked.header.is_hidden {
    edited = after.as_source()
    update_versions(edit tx, locked, before, version => version.following(edited))
  }

  after
}

// While an original is hidden, its versions have their own copies, so its author's edits don't
// reach anyone until a moderator has shown it again.
pub fn set_hidden(edit tx: Tx, original: Locked, is_hidden: Bool) {
  if is_hidden == original.header.is_hidden { return }

  current = load(edit tx, original.header)
  source = current.as_source()
  update_versions(edit tx, original, current, version => if is_hidden {
    version.after_loss(:hidden)
  } else {
    version.following(source)
  })

  tx.must_change(
    "update {access.all_recipes()} set is_hidden = {is_hidden} where id = {original.header.id}"
  )
}

// An original's versions get their own copies of its lines first.
pub fn delete(edit tx: Tx, locked: Locked) {
  id = locked.header.id
  if not locked.header.is_version {
    update_versions(
      edit tx,
      locked,
      load(edit tx, locked.header),
      version => version.after_loss(:deleted),
    )
    tx.execute("update {access.all_recipes()} set original_id = null where original_id = {id}")
  }

  tx.must_change("delete from {access.all_recipes()} where id = {id}")
}

// Saves what `change` makes of each version of an original, which was `before` until now.
fn update_versions(
  edit tx: Tx,
  original: Locked,
  before: Recipe,
  change: pure fn(Recipe) -> Recipe,
) {
  inherited: Original = if original.header.is_hidden {
    :hidden
  } else {
    :followed(before.as_source())
  }

  for batch in versions_of(edit tx, original.header.id).chunks(versions_per_batch) {
    var difference = Difference {}
    for id, changes in changes_of(edit tx, batch) {
      version = assemble(inherited, changes)
      difference.add(id, version, change(version))
    }

    difference.write(edit tx)
  }
}

fn versions_of(edit tx: Tx, original_id: Int) -> List<Int> {
  tx.all<Int>("select id from {access.all_recipes()} where original_id = {original_id} order by id")
}

// The rows to delete and then insert, so that some recipes are stored as they now are.
type Difference { stale: List<(Int, Key)> = [], fresh: List<LineRow> = [] }

fn Difference.of(id: Int, before: Recipe, after: Recipe) -> Difference {
  var difference = Difference {}
  difference.add(id, before, after)
  difference
}

fn Difference.add(edit self, id: Int, before: Recipe, after: Recipe) {
  for key, change in before.layers.changes {
    if after.layers.changes.get(key) != some(change) { @stale.push((id, key)) }
  }

  for key, change in after.layers.changes {
    if before.layers.changes.get(key) != some(change) { @fresh.push(LineRow.of(id, key, change)) }
  }
}

fn Difference.write(self, edit tx: Tx) {
  if not @stale.is_empty() {
    ids = @stale.map(((id, _)) => id)
    parts = @stale.map(((_, key)) => key.part)
    names = @stale.map(((_, key)) => copy key.name)
    tx.execute("""
      delete from {access.all_lines()} where (recipe_id, part, name) in (
        select * from unnest({ids}::bigint[], {parts}::text[], {names}::text[]))
      """)
  }

  _ = tx.insert_all(access.all_lines(), @fresh)
}
