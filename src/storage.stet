// Loads and saves recipes. The table `line` has a row for each of a recipe's changes.
import error
import sql { Row }
import server/db { Tx }
import server/row
import ./access { Cook, Header }
import ./lines { Key, Line, Part, Place, Words }
import ./recipe { Change, Changes, Layers, Original, Recipe }

type State = written | omitted | kept | held_back
State is Row

data LineRow is Row {
  recipe_id: Int,
  part: Part,
  name: Text,
  state: State,
  text: Text? = none,
  amount: Text? = none,
  place: Place? = none,
  credit_id: Int? = none,
}

fn LineRow.of(recipe_id: Int, key: Key, change: Change) -> LineRow {
  state: State = match change {
    :written(_) => :written
    :omitted => :omitted
    :kept(_) => :kept
    :held_back => :held_back
  }

  bare = LineRow { recipe_id, part: key.part, name: key.name, state }
  :written(line) | :kept(line) = change else return bare
  LineRow {
    ..bare,
    text: line.words.text,
    amount: line.words.amount,
    place: line.place,
    credit_id: line.credit,
  }
}

fn LineRow.key(self) -> Key { Key { part: @part, name: @name } }

fn LineRow.change(self) -> Change {
  match @state {
    :written => :written(@line())
    :omitted => :omitted
    :kept => :kept(@line())
    :held_back => :held_back
  }
}

fn LineRow.line(self) -> Line {
  (some(text), some(place), some(credit)) =
    (@text, @place, @credit_id) else panic("the constraint line_has_words refuses such a row")
  words = if @part == :step { lines.step_words(text) } else { Words { text, amount: @amount } }
  Line { words, place, credit }
}

// ## Loading

pub fn load(edit tx: Tx, header: Header) -> Recipe {
  assemble(:absent, changes_of(edit tx, header.id))
}

fn changes_of(edit tx: Tx, id: Int) -> Changes {
  rows = tx.all<LineRow>("select * from {access.all_lines()} where recipe_id = {id}")
  Map.of(rows, each => (each.key(), each.change()))
}

fn assemble(take original: Original, take changes: Changes) -> Recipe {
  Recipe.of(Layers { original, changes }) catch _ {
    fail error.other("a stored recipe has a step whose ingredient is missing")
  }
}

// ## Saving

const max_recipes_per_cook = 10_000

pub fn add(edit tx: Tx, cook: Cook, new: Recipe) -> Header {
  mine = access.own_recipes(cook)
  if row.required(tx.one<Int>("select count(*) from {mine}")) >= max_recipes_per_cook {
    fail error.conflict("You have too many recipes.", code: "too_many_recipes")
  }

  header = row.required(
    tx.execute_one<Header>("insert into {mine} (cook_id) values ({access.id_of(cook)}) returning *")
  )
  _ = tx.insert_all(
    access.all_lines(),
    new.layers.changes.map((key, change) => LineRow.of(header.id, key, change)),
  )
  header
}
