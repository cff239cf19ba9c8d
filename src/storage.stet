// Loads and saves recipes. The table `line` has a row for each of a recipe's changes.
part familiar, safeguards, unread

import error
import json { Json }
import sql { Row }
import server/db { Tx }
import server/row
import ./access { Cook, Header, Recipes }
import ./layout
import ./lines { Anchor, Key, Line, Part, Place, Words }
import ./mentions
import ./news { Item, Unread }
import ./recipe { Change, Changes, Layers, Loss, Naming, Original, Recipe, Source }

type State = written | omitted | kept | held_back
State is Row

data LineRow is Row {
  recipe_id: Int,
  part: Part,
  name: Text,
  state: State,
  text: Text? = none,
  amount: Text? = none,
  place: Place? = none,
  credit_id: Int? = none,
  omitted_name: Text? = none,
  is_placed: Bool = false,     // The cook added or moved this line.
  awaited_name: Text? = none,  // It followed the line with this key, which is missing.
}

// A row doesn't store what a step needs, since that's found in its text again.
spec fn is_storable(key: Key, change: Change) -> Bool {
  :written(line) | :kept(line) = change else return true
  if key.part == :step {
    line.words.amount is none and mentions.names_in(line.words.text) == some(line.words.needs)
  } else {
    line.words.needs.is_empty()
  }
}

fn LineRow.of(recipe_id: Int, key: Key, change: Change) -> LineRow {
  claim result.recipe_id == recipe_id and result.key() == key
  claim (result.state is :written | :omitted) == (change is :written(_) | :omitted(_))
  claim if is_storable(key, change) { result.change() == change }

  state: State = match change {
    :written(_) => :written
    :omitted(_) => :omitted
    :kept(_) => :kept
    :held_back => :held_back
  }

  bare = LineRow { recipe_id, part: key.part, name: key.name, state }
  if change is :omitted(omitted_name) { return LineRow { ..bare, omitted_name } }
  :written(line) | :kept(line) = change else return bare
  LineRow {
    ..bare,
    text: line.words.text,
    amount: line.words.amount,
    place: line.place,
    credit_id: line.credit,
    is_placed: line.anchor is not :original,
    awaited_name: if line.anchor is :missing(name) { name } else { none },
  }
}

fn LineRow.key(self) -> Key { Key { part: @part, name: @name } }

fn LineRow.change(self) -> Change {
  match @state {
    :written => :written(@line())
    :omitted => :omitted(@omitted_name)
    :kept => :kept(@line())
    :held_back => :held_back
  }
}

fn LineRow.line(self) -> Line {
  (some(text), some(place), some(credit)) =
    (@text, @place, @credit_id) else panic("the constraint line_has_words refuses such a row")
  Line { words: stored_words(@part, text, @amount), place, credit, anchor: @anchor() }
}

fn LineRow.anchor(self) -> Anchor {
  if not @is_placed { return :original }
  if @awaited_name is some(name) { :missing(name) } else { :previous }
}

fn stored_words(part: Part, text: Str, amount: Text?) -> Words {
  if part == :step { lines.step_words(text) } else { Words { text, amount } }
}

// ## Loading

pub fn load(edit tx: Tx, header: Header) -> Recipe {
  load_over(edit tx, header.id, original_of(edit tx, header))
}

fn original_of(edit tx: Tx, version: Header) -> Original {
  id = version.original_id else return :absent
  if row.required(tx.find<Header>(access.all_recipes(), id)).is_hidden { return :hidden }
  :followed(load_over(edit tx, id, :absent).as_source())
}

fn load_over(edit tx: Tx, id: Int, take original: Original) -> Recipe {
  stored = stored_for(edit tx, [id], original, is_new: false)
  assemble(original, stored[id])
}

// A recipe's own layers.
data Stored { changes: Changes = Map(), familiar: Set<Naming> = Set(), withheld: List<Key> = [] }

// `offered` is the original that these recipes follow, or are about to if it `is_new`.
fn stored_for(edit tx: Tx, ids: [Int], offered: Original, is_new: Bool) -> Map<Int, Stored> {
  claim every id: Int {
    if succeeds { result.has(id) == ids.has(id) }
  }

  var stored = Map.of(ids, id => (id, Stored {})), has_omissions = false
  for each in tx.all<LineRow>("select * from {access.all_lines()} where recipe_id = any({ids})") {
    stored[each.recipe_id].changes.put(each.key(), each.change())
    if each.omitted_name is not none { has_omissions = true }
  }

  if has_omissions and offered is :followed(source) {
    for each in familiar_rows(edit tx, ids, source) {
      stored[each.recipe_id].familiar.add(each.naming())
    }
  }

  if is_new and offered is :followed(source) {
    for each in withheld_rows(edit tx, ids, source) {
      stored[each.recipe_id].withheld.push(lines.ingredient_key(each.name))
    }
  }

  stored
}

fn assemble(take original: Original, take stored: Stored) -> Recipe {
  Stored { changes, familiar, withheld } = take stored
  Recipe.of(Layers { original, changes, familiar, withheld }) catch _ {
    fail error.other("a stored recipe has a step whose ingredient is missing")
  }
}

pub data Summary is Json, Row {
  id: Int,
  title: Text,
  original_title: Text?,  // Only a version has this, and only if its cook may read the original.
  cook_id: Int,
  cook_name: Text,
  is_version: Bool,
  is_hidden: Bool,
  news: Int?,  // Only a version has this.
}

// A version of a hidden original always has a title of its own, so the hidden one is never shown.
pub fn summaries(reader: Cook, recipes: sql.Rows<Recipes>) -> sql.Rows<Summary> {
  titles: sql.Rows<TitleRow> =
    "select recipe_id, text from {access.all_lines()} where part = 'title'"
  """
    select recipe.id, coalesce(own.text, inherited.text) as title,
      (select inherited.text from {access.visible_recipes(reader)} original
        where original.id = recipe.original_id) as original_title,
      cook_id, cook.name as cook_name, is_version, is_hidden,
      case when is_version then (
        select count(*) from {all_news()} item where item.recipe_id = recipe.id) end as news
    from {recipes}
    join {access.account_names()} cook on cook.id = cook_id
    left join {titles} own on own.recipe_id = recipe.id
    left join {titles} inherited on inherited.recipe_id = original_id
    """
}

// Keeps those that have the text in either title. Under the collation "C", `lower` only changes the
// letters A to Z, whatever the database's locale is.
pub fn titled(all: sql.Rows<Summary>, text: Str) -> sql.Rows<Summary> {
  wanted = text.lower_ascii()
  all.where("""
    strpos(lower(title collate "C"), {wanted}) > 0
      or strpos(lower(original_title collate "C"), {wanted}) > 0
    """)
}

data TitleRow is Row { recipe_id: Int, text: Text? }

// ## Locking

// A recipe that no other transaction can change until this one ends. Every write to an existing
// recipe takes one, so what it has loaded is still true when it commits.
pub check Locked { pub header: Header }

// Fails with 404 unless the recipe is one of `rows`. An original's lock covers its versions, so a
// version's writer takes that first. A version never gets another original, so it's safe to read
// which it has before locking. If that has been deleted since, the version's own lock is enough.
pub fn lock(edit tx: Tx, rows: sql.Writable<Recipes, sql.Everyone>, id: Int) -> Locked {
  if error.found(tx.find<Header>(rows, id)).original_id is some(original_id) {
    _ = tx.find_for_update<Header>(access.all_recipes(), original_id)
  }

  Locked { header: error.found(tx.find_for_update<Header>(rows, id)) }
}

// ## Saving

const max_recipes_per_cook = 10_000

// A change to an original goes through all of its versions in one transaction.
const max_versions = 1000

// They're loaded a batch at a time. One may have thousands of copies, so a batch goes by their
// rows.
const versions_per_batch = 20
const rows_per_batch = 8000

// Each statement of a write finds its rows by an index. But one write can make a table a thousand
// times larger, and if Postgres last saw all of its rows in one recipe, it would scan them for each
// version. It would also spend longer compiling the safeguards' queries than running them.
fn plan_by_index(edit tx: Tx) {
  tx.execute("select set_config('enable_seqscan', 'off', true), set_config('jit', 'off', true)")
}

pub fn add_original(edit tx: Tx, cook: Cook, new: Recipe) -> Header {
  add(edit tx, cook, none, new)
}

// Saves what `change` makes of an unchanged version of the original, and returns that.
pub fn add_version(
  edit tx: Tx,
  cook: Cook,
  original: Locked,
  change: pure fn(Recipe) -> Recipe fails error.Error,
) -> (Header, Recipe) {
  id = original.header.id
  if tx.one<Int>("select id from {access.own_recipes(cook)} where original_id = {id}") is not none {
    fail error.conflict("You already have a version of that recipe.", code: "already_borrowed")
  }

  if versions_of(edit tx, id).size >= max_versions {
    fail error.conflict("That recipe has too many versions.", code: "too_many_versions")
  }

  new = change(Recipe.blank().following(load(edit tx, original.header).as_source()))
  (add(edit tx, cook, id, new), new)
}

spec fn has_saved(id: Int, before: Changes, after: Recipe) -> Bool {
  any Difference.write(written, _) returned _ { written.turns(id, before, after.layers.changes) }
}

fn add(edit tx: Tx, cook: Cook, original_id: Int?, new: Recipe) -> Header {
  claim if succeeds { has_saved(result.id, Map(), new) }

  plan_by_index(edit tx)
  access.lock_account(edit tx, cook)  // so that two requests can't both take the last place
  mine = access.own_recipes(cook)
  if row.required(tx.one<Int>("select count(*) from {mine}")) >= max_recipes_per_cook {
    fail error.conflict("You have too many recipes.", code: "too_many_recipes")
  }

  header = row.required(tx.execute_one<Header>("""
    insert into {mine} (cook_id, is_version, original_id)
    values ({access.id_of(cook)}, {original_id is not none}, {original_id}) returning *
    """))
  Difference.of(header.id, Recipe.blank(), new).write(edit tx)
  check_whole(edit tx, header.id)
  header
}

// This original's versions have been given these lines to follow.
spec fn has_passed_on(original: Locked, current: Recipe) -> Bool {
  any update_versions(_, locked, _, event) returned _ {
    locked.header == original.header
      and event is :shown(source)
      and every key: Key { source.lines.value.get(key) == current.line(key) }
  }
}

spec fn has_passed_on_loss(original: Locked, loss: Loss) -> Bool {
  any update_versions(_, locked, _, event) returned _ {
    locked.header == original.header and event is :lost(told) and told == loss
  }
}

// Saves what `change` makes of the recipe, and returns that. Its versions follow it. `asked` has
// the lines that the change sends or reverts.
pub fn update(
  edit tx: Tx,
  locked: Locked,
  asked: [Key],
  change: pure fn(Recipe) -> Recipe fails error.Error,
) -> Recipe {
  claim if succeeds {
    any load(_, header) returned loaded {
      header == locked.header and has_saved(header.id, loaded.layers.changes, result)
    }
  }

  claim if succeeds and not locked.header.is_version and not locked.header.is_hidden {
    has_passed_on(locked, result)
  }

  claim if locked.header.is_hidden { update_versions never called }

  // Each edit of an original is recorded as news, even while it's hidden. A version's never is,
  // though it can let an ingredient in, which its Difference tells of.
  claim if succeeds and not locked.header.is_version and locked.header.makes_news {
    any load(_, header) returned loaded {
      header == locked.header and any record_news(_, original, changed) returned _ {
        original.header == header and changed == news.between(loaded, result)
      }
    }
  }

  claim if locked.header.is_version { record_news never called }

  plan_by_index(edit tx)
  before = load(edit tx, locked.header)
  after = change(before)
  Difference.of(locked.header.id, before, after, asked).write(edit tx)
  if not locked.header.is_version and locked.header.makes_news {
    record_news(edit tx, locked, news.between(before, after))
  }

  is_followed = not locked.header.is_version and not locked.header.is_hidden
  if is_followed {
    update_versions(edit tx, locked, before, :shown(after.as_source()))
  }

  check_whole(
    edit tx,
    locked.header.id,
    with_versions: is_followed and endangers_versions(before, after),
  )
  after
}

// While an original is hidden, its versions have their own copies, so its author's edits don't
// reach anyone until a moderator has shown it again.
pub fn set_hidden(edit tx: Tx, original: Locked, is_hidden: Bool) {
  claim if succeeds and is_hidden and not original.header.is_hidden {
    has_passed_on_loss(original, :hidden)
  }

  claim if succeeds and not is_hidden and original.header.is_hidden {
    any load(_, header) returned current {
      header == original.header and has_passed_on(original, current)
    }
  }

  if is_hidden == original.header.is_hidden { return }

  plan_by_index(edit tx)
  current = load(edit tx, original.header)
  to_keep = if is_hidden { outlines_of_versions(edit tx, original.header.id) } else { [] }
  event: Event = if is_hidden { :lost(:hidden) } else { :shown(current.as_source()) }
  update_versions(edit tx, original, current, event)
  tx.must_change("""
    update {access.all_recipes()} set is_hidden = {is_hidden}, makes_news = true
    where id = {original.header.id}
    """)
  if is_hidden {
    check_unchanged(edit tx, to_keep)
  } else {
    check_whole(edit tx, original.header.id, with_versions: true)
  }
}

// An original's versions get their own copies of its lines first.
pub fn delete(edit tx: Tx, locked: Locked) {
  claim if succeeds and not locked.header.is_version { has_passed_on_loss(locked, :deleted) }

  plan_by_index(edit tx)
  id = locked.header.id
  to_keep = outlines_of_versions(edit tx, id)
  if not locked.header.is_version {
    update_versions(edit tx, locked, load(edit tx, locked.header), :lost(:deleted))
    end_news(edit tx, locked)
    tx.execute("update {access.all_recipes()} set original_id = null where original_id = {id}")
  }

  tx.must_change("delete from {access.all_recipes()} where id = {id}")
  check_unchanged(edit tx, to_keep)
}

// What has happened to an original. It's `shown` as these lines after an edit, or after being
// hidden.
type Event = shown(Source) | lost(Loss)

fn Event.applied_to(self, version: Recipe) -> Recipe {
  match self {
    :shown(source) => layout.after_edit(version, source)
    :lost(loss) => version.after_loss(loss)
  }
}

// Saves what the event makes of each version of an original, which was `before` until now.
fn update_versions(edit tx: Tx, original: Locked, before: Recipe, event: Event) {
  // Every version that's found is updated, however many batches that takes.
  claim if succeeds {
    any versions_of(_, original_id) returned ids {
      original_id == original.header.id and every id in ids { was_updated(id, event) }
    }
  }

  inherited: Original = if original.header.is_hidden {
    :hidden
  } else {
    :followed(before.as_source())
  }

  ids = versions_of(edit tx, original.header.id)
  sizes = row_counts(edit tx, ids)
  var done = 0
  while done < ids.size {
    invariant every id in ids[..done] { was_updated(id, event) }

    end = done + batch_size(sizes[done..])
    update_batch(edit tx, ids[done..end], inherited, event)
    done = end
  }
}

// How many versions go in the next batch, when those that are left have this many rows each.
fn batch_size(sizes: [Int]) -> Int {
  require not sizes.is_empty()
  claim 1 <= result <= min(sizes.size, versions_per_batch)
  claim result == 1 or sizes[..result].sum() <= rows_per_batch

  var count = min(sizes.size, versions_per_batch)
  while count > 1 and sizes[..count].sum() > rows_per_batch { count -= 1 }
  count
}

expect batch_size(List.filled(30, 400)) == 20 and batch_size([4000, 4000, 1]) == 2
expect batch_size([12_000, 1]) == 1 and batch_size([1, 12_000]) == 1 and batch_size([0, 0]) == 2

// How many rows each of these recipes has.
fn row_counts(edit tx: Tx, ids: [Int]) -> List<Int> {
  claim if succeeds { result.size == ids.size }

  counts = tx.all<Int>("""
    select (select count(*) from {access.all_lines()} where recipe_id = asked.id)
    from unnest({ids}::bigint[]) with ordinality asked (id, position) order by position
    """)
  if counts.size != ids.size { panic("unnest gives a row for each id") }
  counts
}

spec fn was_updated(id: Int, event: Event) -> Bool {
  any update_batch(_, batch, _, told) returned _ { batch.has(id) and identical(told, event) }
}

fn update_batch(edit tx: Tx, ids: [Int], inherited: Original, event: Event) {
  claim if succeeds {
    any stored_for(_, asked, _, _) returned stored {
      asked == ids
        and any Difference.write(written, _) returned _ {
          identical(written, Difference.of_versions(stored, inherited, event))
        }
    }
  }

  offered: Original = if event is :shown(source) { :followed(source) } else { :absent }
  Difference.of_versions(stored_for(edit tx, ids, offered, is_new: true), inherited, event)
    .write(edit tx)
}

fn versions_of(edit tx: Tx, original_id: Int) -> List<Int> {
  tx.all<Int>("select id from {access.all_recipes()} where original_id = {original_id} order by id")
}

// The rows to delete and then insert, so that some recipes are stored as they now are.
type Difference {
  stale: List<(Int, Key)> = [],
  fresh: List<LineRow> = [],
  forgotten: List<(Int, Text)> = [],  // These names stop being familiar, under any key.
  familiar: List<FamiliarRow> = [],
  released: List<WithheldRow> = [],
  withheld: List<WithheldRow> = [],
  arrivals: List<(Int, Item)> = [],
}

// Once it's written, a recipe that was stored as `before` is stored as just `after`.
spec fn Difference.turns(self, id: Int, before: Changes, after: Changes) -> Bool {
  (every key: Key {
    @stale.has((id, key)) == (before.has(key) and before.get(key) != after.get(key))
  })
    and (every key, change in after {
      before.get(key) == some(change) or @fresh.has(LineRow.of(id, key, change))
    })
    and every added in @fresh {
      added.recipe_id != id
        or (after.get(added.key()) is some(change)
          and before.get(added.key()) != some(change)
          and added == LineRow.of(id, added.key(), change))
    }
}

spec fn Difference.touches(self, id: Int) -> Bool {
  (any removed in @stale { removed.0 == id }) or any added in @fresh { added.recipe_id == id }
}

// `asked` has the lines that the recipe's cook has just sent or reverted.
fn Difference.of(id: Int, before: Recipe, after: Recipe, asked: [Key] = []) -> Difference {
  claim result.turns(id, before.layers.changes, after.layers.changes)
  claim every other: Int { other == id or not result.touches(other) }

  var difference = Difference {
    forgotten: recipe.names_let_in(before.layers, after.layers).map(name => (id, name)),
    familiar: recipe.names_lost(before.layers, after.layers).map(lost => FamiliarRow.of(id, lost)),
    released: withheld_only_in(id, before.layers.withheld, after.layers.withheld),
    withheld: withheld_only_in(id, after.layers.withheld, before.layers.withheld),
    arrivals: news.arrivals(before.layers, after.layers, asked).map(item => (id, item)),
  }

  for key, change in before.layers.changes {
    if after.layers.changes.get(key) != some(change) { difference.stale.push((id, key)) }
  }

  for key, change in after.layers.changes {
    if before.layers.changes.get(key) != some(change) {
      difference.fresh.push(LineRow.of(id, key, change))
    }
  }

  difference
}

spec fn LineRow.is_move_of(self, id: Int, key: Key, line: Line) -> Bool {
  @recipe_id == id
    and @key() == key
    and @state is :written
    and @text == line.words.text
    and @amount == line.words.amount
    and @credit_id == line.credit
}

// What the event does to the rows of one version.
fn Difference.of_version(id: Int, stored: Stored, inherited: Original, event: Event) -> Difference {
  spec changes = stored.changes

  claim if succeeds {
    result.turns(id, changes, event.applied_to(assemble(inherited, stored)).layers.changes)
  }

  claim every other: Int {
    if succeeds { other == id or not result.touches(other) }
  }

  // A row that the borrower wrote is only deleted to be stored in another place.
  claim every key, change in changes {
    if succeeds and change is :written(line) and result.stale.has((id, key)) {
      any added in result.fresh { added.is_move_of(id, key, line) }
    }
  }

  // Nor is an omission deleted, unless the original is.
  claim every key, change in changes {
    if succeeds and change is :omitted(_) and event is not :lost(:deleted) {
      not result.stale.has((id, key))
    }
  }

  // Nothing else is put down as the borrower's own choice.
  claim if succeeds {
    every added in result.fresh {
      added.state is :kept | :held_back
        or (changes.get(added.key()) is some(:written(line))
          and added.is_move_of(id, added.key(), line))
    }
  }

  version = assemble(inherited, stored)
  Difference.of(id, version, event.applied_to(version))
}

spec fn Difference.agrees_with(self, other: Difference, id: Int) -> Bool {
  (every key: Key { @stale.has((id, key)) == other.stale.has((id, key)) })
    and (every added in other.fresh { @fresh.has(added) })
    and every added in @fresh { added.recipe_id != id or other.fresh.has(added) }
}

// The same for several versions, by their ids.
fn Difference.of_versions(
  stored: Map<Int, Stored>,
  inherited: Original,
  event: Event,
) -> Difference {
  // No version is left out, and nothing else is written.
  claim every id, version in stored {
    if succeeds {
      result.agrees_with(Difference.of_version(id, version, inherited, event), id)
    }
  }

  claim every id: Int {
    if succeeds { stored.has(id) or not result.touches(id) }
  }

  var all = Difference {}
  for id, version in stored {
    invariant every done, its_rows in stored {
      _rest.has(done)
        or all.agrees_with(Difference.of_version(done, its_rows, inherited, event), done)
    }

    invariant every other: Int {
      not all.touches(other) or (stored.has(other) and not _rest.has(other))
    }

    Difference { stale, fresh, forgotten, familiar, released, withheld, arrivals } =
      Difference.of_version(id, version, inherited, event)
    all.stale.append(stale)
    all.fresh.append(fresh)
    all.forgotten.append(forgotten)
    all.familiar.append(familiar)
    all.released.append(released)
    all.withheld.append(withheld)
    all.arrivals.append(arrivals)
  }

  all
}

fn Difference.write(self, edit tx: Tx) {
  if not @stale.is_empty() {
    ids = @stale.map(((id, _)) => id)
    parts = @stale.map(((_, key)) => key.part)
    names = @stale.map(((_, key)) => copy key.name)
    tx.execute("""
      delete from {access.all_lines()} where (recipe_id, part, name) in (
        select * from unnest({ids}::bigint[], {parts}::text[], {names}::text[]))
      """)
  }

  _ = tx.insert_all(access.all_lines(), @fresh)
  forget_names(edit tx, @forgotten)
  remember_names(edit tx, @familiar)
  remove_withheld(edit tx, @released)
  add_withheld(edit tx, @withheld)
  record_arrivals(edit tx, @arrivals)
}
