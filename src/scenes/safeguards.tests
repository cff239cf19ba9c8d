// The database is made to lose rows, and the server has to refuse to save or show what's left.
import keys
import server/scenarios
import ./helpers {
  add_account, add_bread, admin, borrow, fake_keys, run_sql, text_of, titles, with_server,
}
import ./samples { bread, bread_text, toasting, with_pecans, without_nuts_or_top }

with scenarios

with Keys, keys.KeyChecks = fake_keys()

test "a stored recipe that has lost an ingredient is never shown" {
  with_server(() => {
    ann = add_account("Ann")
    path = add_bread(ann)
    run_sql("delete from line where name = 'nuts'")
    expect ann.get(path).status() == 500
  })
}

// Has the database drop each new row like "nuts kept" without a word, as a slip in a statement
// might.
fn lose_writes_of(row: Str) {
  run_sql("create table lost (line text)")
  run_sql("insert into lost values ({row})")
  run_sql("""
    create function lose_write() returns trigger language plpgsql as $$ begin
      if new.name || ' ' || new.state in (select line from lost) then return null; end if;
      return new;
    end $$
    """)
  run_sql("create trigger lose before insert on line for each row execute function lose_write()")
}

test "a delete or a hide that would cost a version a line is rolled back" {
  (lost, is_hidden) = (each(" kept", "fruit kept", "top kept"), each(false, true))
  with_server(() => {
    (ann, bo) = (add_account("Ann"), add_account("Bo"))
    original = add_bread(ann)
    version = borrow(bo, original, with_pecans)
    before = (bo.get(original).body, bo.get(version).body)

    lose_writes_of(lost)
    reply = if is_hidden { admin().put("{original}/hidden", "") } else { ann.delete(original) }
    expect reply.status() == 500 and (bo.get(original).body, bo.get(version).body) == before
  })
}

test "a new recipe or an edit that would be saved without an ingredient is rolled back" {
  with_server(() => {
    (ann, bo) = (add_account("Ann"), add_account("Bo"))
    original = add_bread(ann)
    version = borrow(bo, original, `{}`)
    lose_writes_of("nuts written")
    expect ann.post("/recipes", bread).status() == 500 and titles(ann).size == 1
    expect ann.patch(original, with_pecans).status() == 500
    expect text_of(ann.get(original)) == bread_text

    // Here the lost row is a step's omission, so the step would be inherited without its fruit.
    run_sql("update lost set line = 'mix omitted'")
    expect bo.patch(version, `{"remove": {"ingredients": ["fruit"], "steps": ["mix"]}}`).status()
      == 500
    expect text_of(bo.get(version)) == bread_text
  })
}

test "an author's edit that would leave a version without an ingredient is rolled back" {
  (borrowers, authors, lost) = each(
    (toasting, without_nuts_or_top, "nuts kept"),
    (without_nuts_or_top, toasting, "toast held_back"),
  )
  with_server(() => {
    (ann, bo) = (add_account("Ann"), add_account("Bo"))
    original = add_bread(ann)
    version = borrow(bo, original, borrowers)
    before = bo.get(version).body
    lose_writes_of(lost)
    expect ann.patch(original, authors).status() == 500 and bo.get(version).body == before
  })
}

test "a rename that frees a step is rolled back if the version would lack its ingredient" {
  with_server(() => {
    (ann, bo) = (add_account("Ann"), add_account("Bo"))
    original = add_bread(ann)
    version = borrow(bo, original, without_nuts_or_top)
    more = `{"ingredients": [{"key": "more", "name": "walnuts"}], "steps": [{"key": "add", "text": "Add {more}."}]}`
    expect ann.patch(original, more).status() == 200
    before = bo.get(version).body
    run_sql("""
      create rule stick as on delete to line
      where old.name = 'more' and old.state = 'held_back' do instead nothing
      """)
    expect ann.patch(original, more.replace("walnuts", "oats")).status() == 500
    expect bo.get(version).body == before
  })
}

test "showing an original again is rolled back if a version would lack an ingredient" {
  with_server(() => {
    (ann, bo) = (add_account("Ann"), add_account("Bo"))
    original = add_bread(ann)
    version = borrow(bo, original, without_nuts_or_top)
    expect admin().put("{original}/hidden", "").status() == 204
    expect ann.patch(original, toasting).status() == 200
    before = bo.get(version).body
    lose_writes_of("toast held_back")
    expect admin().delete("{original}/hidden").status() == 500 and bo.get(version).body == before
  })
}
