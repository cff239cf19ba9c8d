// Stores the news. The table `unread` has a row for each line whose words in the original differ
// from what a version's cook last read, and the row has those earlier words.
//
// That holds while the original is hidden too, though nobody is told then. A row only ever has the
// words from before a line's first unread change, so never any that were only there while hidden.
//
// An ingredient that stops being held back gets a row too. If that has two pasts, the columns named
// `fallback` have the second, and the row lasts until it's marked read.
part of storage

data UnreadRow {
  part: Part,
  slug: Text,
  was_text: Text?,
  was_amount: Text?,
  has_fallback: Bool,
  fallback_text: Text?,
  fallback_amount: Text?,
}

UnreadRow is Row { slug as "name" }

fn UnreadRow.unread(self) -> Unread {
  key = Key { part: @part, slug: @slug }
  first: Words? = @was_text.map(text => stored_words(@part, text, @was_amount))
  if not @has_fallback { return Unread { key, past: :one(first) } }

  second: Words? = @fallback_text.map(text => stored_words(@part, text, @fallback_amount))
  Unread { key, past: :two(first, second) }
}

pub fn load_news(edit tx: Tx, id: Int, version: Recipe) -> List<Item> {
  rows = tx.all<UnreadRow>("select * from {access.all_unread()} where recipe_id = {id}")
  news.items(version.layers, rows.map(each => each.unread()))
}

data NewsRow is Row { recipe_id: Int }

// A row for each item of news, which is enough to count them without loading any recipe.
fn all_news() -> sql.Rows<NewsRow> {
  """
    select recipe_id from {access.all_unread()}
    join {access.all_recipes()} version on version.id = recipe_id
    join {access.all_recipes()} original
      on original.id = version.original_id and not original.is_hidden
    """
}

pub fn count_news(edit tx: Tx, id: Int) -> Int {
  row.required(tx.one<Int>("select count(*) from {all_news()} item where recipe_id = {id}"))
}

pub fn with_news(recipes: sql.Rows<Recipes>) -> sql.Rows<Recipes> {
  recipes.where("exists (select 1 from {all_news()} item where item.recipe_id = recipe.id)")
}

// Clears the items that have these marks, and returns the version and the news that's left.
pub fn mark_read(edit tx: Tx, locked: Locked, marks: Set<Text>) -> (Recipe, List<Item>) {
  // It saves no line, and tells nothing of an original that isn't followed.
  claim Difference.write never called
  claim if succeeds {
    result.0.layers.original is :followed(_) or result.1.is_empty()
  }

  id = locked.header.id
  version = load(edit tx, locked.header)
  news.Marked { cleared, left } = news.marked(load_news(edit tx, id, version), id, marks)
  if not cleared.is_empty() {
    parts = cleared.map(key => key.part)
    slugs = cleared.map(key => copy key.slug)
    tx.execute("""
      delete from {access.all_unread()} where recipe_id = {id}
        and ((part, name) in (select * from unnest({parts}::text[], {slugs}::text[]))) is true
      """)
  }

  (version, left)
}

fn unread_by_borrowers(original: Locked) -> sql.Writable<access.UnreadLines, sql.Everyone> {
  access.all_unread().where("""
    recipe_id = any(array(
      select id from {access.all_recipes()} where original_id = {original.header.id}))
    """)
}

// Tells each version of these revisions. A line that was already unread keeps its earlier words,
// and stops being news if it's back to them. There may be 400,000 rows, so the database makes them.
fn record_revisions(edit tx: Tx, original: Locked, revisions: [Revision]) {
  if revisions.is_empty() { return }
  parts = revisions.map(each => each.key.part)
  slugs = revisions.map(each => copy each.key.slug)
  (was_texts, was_amounts) = columns_of(revisions.map(each => each.was))
  tx.execute("""
    insert into {access.all_unread()} (recipe_id, part, name, was_text, was_amount)
    select version.id, was.part, was.name, was.text, was.amount
    from {access.all_recipes()} version,
      unnest({parts}::text[], {slugs}::text[], {was_texts}::text[], {was_amounts}::text[])
        was (part, name, text, amount)
    where version.original_id = {original.header.id}
    on conflict (recipe_id, part, name) do nothing
    """)

  // The first two tests let the index skip the news of other lines, so a small edit stays quick.
  // Unlike rows, arrays are equal if they have nulls in the same places. `is true` makes Postgres
  // hash the list. A join can take minutes, if the table was nearly empty when it was analyzed.
  (now_texts, now_amounts) = columns_of(revisions.map(each => each.now))
  tx.execute("""
    delete from {unread_by_borrowers(original)}
    where part = any({parts}::text[]) and name = any({slugs}::text[]) and not has_fallback
      and ((part, name, array[was_text, was_amount]) in (
        select today.part, today.name, array[today.text, today.amount]
        from unnest({parts}::text[], {slugs}::text[], {now_texts}::text[], {now_amounts}::text[])
          today (part, name, text, amount))) is true
    """)
}

// Tells each of these versions of an ingredient that has arrived. Its two pasts are what the
// version showed and what the cook last read, and which comes first depends on whether it's unread
// already:
// - If it isn't, the cook has read the words that it has now. So the new row has what was shown as
//   its first past, and those words as its second.
// - If it is, its row has what the cook last read, and keeps that first, so that the item and its
//   mark don't change. What was shown becomes the second, unless it's the same or there are two
//   already. The statement finds that in `excluded.was_text` and `excluded.was_amount`.
//
// So an edit's own revisions have to be recorded first.
fn record_arrivals(edit tx: Tx, arrivals: [(Int, Arrival)]) {
  if arrivals.is_empty() { return }
  ids = arrivals.map(((id, _)) => id)
  slugs = arrivals.map(((_, arrival)) => copy arrival.key.slug)
  (shown_texts, shown_amounts) = columns_of(arrivals.map(((_, arrival)) => arrival.shown))
  (read_texts, read_amounts) = columns_of(arrivals.map(((_, arrival)) => some(arrival.now)))
  tx.execute("""
    insert into {access.all_unread()}
      (recipe_id, name, was_text, was_amount, fallback_text, fallback_amount, has_fallback, part)
    select *, true, 'ingredient' from unnest({ids}::bigint[], {slugs}::text[],
      {shown_texts}::text[], {shown_amounts}::text[], {read_texts}::text[], {read_amounts}::text[])
    on conflict (recipe_id, part, name) do update
    set has_fallback = true, fallback_text = excluded.was_text, fallback_amount = excluded.was_amount
    where not unread.has_fallback
      and (unread.was_text, unread.was_amount) is distinct from (excluded.was_text, excluded.was_amount)
    """)
}

fn columns_of(all: [Words?]) -> (List<Text?>, List<Text?>) {
  (all.map(words => copy words?.text), all.map(words => copy words?.amount))
}

fn end_news(edit tx: Tx, original: Locked) {
  tx.execute("delete from {unread_by_borrowers(original)}")
}
