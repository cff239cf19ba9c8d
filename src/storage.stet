// Loads and saves recipes. The table `line` has a row for each of a recipe's changes.
import error
import sql { Row }
import server/db { Tx }
import server/row
import ./access { Cook, Header, Recipes }
import ./lines { Key, Line, Part, Place, Words }
import ./recipe { Change, Changes, Layers, Original, Recipe }

type State = written | omitted | kept | held_back
State is Row

data LineRow is Row {
  recipe_id: Int,
  part: Part,
  name: Text,
  state: State,
  text: Text? = none,
  amount: Text? = none,
  place: Place? = none,
  credit_id: Int? = none,
}

fn LineRow.of(recipe_id: Int, key: Key, change: Change) -> LineRow {
  state: State = match change {
    :written(_) => :written
    :omitted => :omitted
    :kept(_) => :kept
    :held_back => :held_back
  }

  bare = LineRow { recipe_id, part: key.part, name: key.name, state }
  :written(line) | :kept(line) = change else return bare
  LineRow {
    ..bare,
    text: line.words.text,
    amount: line.words.amount,
    place: line.place,
    credit_id: line.credit,
  }
}

fn LineRow.key(self) -> Key { Key { part: @part, name: @name } }

fn LineRow.change(self) -> Change {
  match @state {
    :written => :written(@line())
    :omitted => :omitted
    :kept => :kept(@line())
    :held_back => :held_back
  }
}

fn LineRow.line(self) -> Line {
  (some(text), some(place), some(credit)) =
    (@text, @place, @credit_id) else panic("the constraint line_has_words refuses such a row")
  words = if @part == :step { lines.step_words(text) } else { Words { text, amount: @amount } }
  Line { words, place, credit }
}

// ## Loading

pub fn load(edit tx: Tx, header: Header) -> Recipe {
  assemble(:absent, changes_of(edit tx, header.id))
}

fn changes_of(edit tx: Tx, id: Int) -> Changes {
  rows = tx.all<LineRow>("select * from {access.all_lines()} where recipe_id = {id}")
  Map.of(rows, each => (each.key(), each.change()))
}

fn assemble(take original: Original, take changes: Changes) -> Recipe {
  Recipe.of(Layers { original, changes }) catch _ {
    fail error.other("a stored recipe has a step whose ingredient is missing")
  }
}

// ## Locking

// A recipe that no other transaction can change until this one ends. Every write to an existing
// recipe takes one, so what it has loaded is still true when it commits.
pub check Locked { pub header: Header }

// Fails with 404 unless the recipe is one of `rows`.
pub fn lock(edit tx: Tx, rows: sql.Writable<Recipes, sql.Everyone>, id: Int) -> Locked {
  Locked { header: error.found(tx.find_for_update<Header>(rows, id)) }
}

// ## Saving

const max_recipes_per_cook = 10_000

pub fn add(edit tx: Tx, cook: Cook, new: Recipe) -> Header {
  access.lock_account(edit tx, cook)  // so that two requests can't both take the last place
  mine = access.own_recipes(cook)
  if row.required(tx.one<Int>("select count(*) from {mine}")) >= max_recipes_per_cook {
    fail error.conflict("You have too many recipes.", code: "too_many_recipes")
  }

  header = row.required(
    tx.execute_one<Header>("insert into {mine} (cook_id) values ({access.id_of(cook)}) returning *")
  )
  write_difference(edit tx, header.id, Recipe.blank(), new)
  header
}

// Saves what `change` makes of the recipe, and returns that.
pub fn update(
  edit tx: Tx,
  locked: Locked,
  change: pure fn(Recipe) -> Recipe fails error.Error,
) -> Recipe {
  before = load(edit tx, locked.header)
  after = change(before)
  write_difference(edit tx, locked.header.id, before, after)
  after
}

fn write_difference(edit tx: Tx, id: Int, before: Recipe, after: Recipe) {
  stale = only_in(before, after)
  if not stale.is_empty() {
    tx.execute("""
      delete from {access.all_lines()} where recipe_id = {id} and (part, name) in (
        select * from unnest({stale.map(key => key.part)}::text[], {stale.map(key => copy key.name)}::text[]))
      """)
  }

  fresh = only_in(after, before).map(key => LineRow.of(id, key, after.layers.changes[key]))
  _ = tx.insert_all(access.all_lines(), fresh)
}

// The keys of the changes that one recipe has, and the other lacks or has differently.
fn only_in(one: Recipe, other: Recipe) -> List<Key> {
  one.layers.changes.filter_map((key, change) => {
    if other.layers.changes.get(key) == some(change) { none } else { copy key }
  })
}
