// The tables.
import server/db
import server/idempotency_sql

pub type Migrations {}

// At startup the server runs any of these that it hasn't run before. To change a table, add a step
// at the end, and never edit one that has run.
pub Migrations is db.Schema {
  steps = [
    // Another app has another id, so neither starts on the other's database.
    db.app_id("ffe64e07296bf011"),
    idempotency_sql.create_table,
    db.step(
      "create_account",
      """
        create table account (
          id bigserial primary key,
          name text not null,
          name_key text not null unique,
          role text not null,
          token_hash bytea unique);
        insert into account (name, name_key, role) values ('admin', 'admin', 'admin')
        """,
    ),
    db.step(
      "create_recipe",
      """
        create table recipe (
          id bigserial primary key,
          cook_id bigint not null references account);
        create index recipe_by_cook on recipe (cook_id, id);
        create table line (
          recipe_id bigint not null references recipe on delete cascade,
          part text not null,
          name text not null,
          state text not null,
          text text,
          amount text,
          place bigint[],
          credit_id bigint references account,
          primary key (recipe_id, part, name),
          constraint line_has_words check (
            num_nonnulls(text, place, credit_id)
              = case when state in ('written', 'kept') then 3 else 0 end))
        """,
    ),
    db.step(
      "add_versions",
      """
        alter table recipe
          add column is_version boolean not null default false,
          add column original_id bigint references recipe,
          add constraint only_versions_borrow check (is_version or original_id is null),
          add constraint one_version_each unique (original_id, cook_id)
        """,
    ),
    db.step(
      "add_hiding",
      """
        alter table recipe
          add column is_hidden boolean not null default false,
          add constraint only_originals_hide check (not (is_version and is_hidden))
        """,
    ),
    // A stored token for the first admin would outlast a change of ADMIN_TOKEN.
    db.step(
      "forbid_stored_token_for_first_admin",
      """
        update account set token_hash = null where id = 1;
        alter table account
          add constraint first_admin_has_no_stored_token check (id <> 1 or token_hash is null)
        """,
    ),
    // An older build would let omitted ingredients back in, and they'd then stay.
    db.step("add_omitted_name", "alter table line add column omitted_name text").block_rollback(),
    db.step(
      "name_stored_omissions",
      """
        update line set omitted_name = theirs.text
        from recipe, line theirs
        where line.state = 'omitted' and line.part = 'ingredient' and recipe.id = line.recipe_id
          and theirs.recipe_id = recipe.original_id
          and theirs.part = 'ingredient' and theirs.name = line.name
        """,
    ),
    // An older build would edit originals without telling their borrowers.
    db.step(
      "create_unread",
      """
        create table unread (
          recipe_id bigint not null references recipe on delete cascade,
          part text not null,
          name text not null,
          was_text text,
          was_amount text,
          primary key (recipe_id, part, name))
        """,
    ).block_rollback(),
    // An original that's already hidden may have words that no borrower has seen. They mustn't be
    // kept as what a line was, so it makes no news until it's shown again.
    db.step(
      "add_makes_news",
      """
        alter table recipe add column makes_news boolean not null default true;
        update recipe set makes_news = false where is_hidden
        """,
    ),
    // An older build would store a borrower's new lines as if they'd only been reworded.
    db.step(
      "add_anchors",
      """
        alter table line
          add column is_placed boolean not null default false,
          add column awaited_name text
        """,
    ).block_rollback(),
    // Nothing says who moved a stored line, so it counts as the borrower's doing unless it's still
    // at the original's place.
    db.step(
      "anchor_stored_lines",
      """
        update line set is_placed = true
        from recipe
        where line.state = 'written' and line.part <> 'title'
          and recipe.id = line.recipe_id and recipe.original_id is not null
          and not exists (
            select from line theirs
            where theirs.recipe_id = recipe.original_id and theirs.part = line.part
              and theirs.name = line.name and theirs.place = line.place)
        """,
    ),
    db.step(
      "create_familiar",
      """
        create table familiar (
          recipe_id bigint not null references recipe on delete cascade,
          name text not null,
          name_key text not null,
          primary key (recipe_id, name, name_key))
        """,
    ),
    db.step(
      "add_fallbacks",
      """
        alter table unread
          add column has_fallback boolean not null default false,
          add column fallback_text text,
          add column fallback_amount text
        """,
    ),
    db.step(
      "create_withheld",
      """
        create table withheld (
          recipe_id bigint not null references recipe on delete cascade,
          name text not null,
          primary key (recipe_id, name))
        """,
    ),
    // Nothing says what was held back when an original that's hidden now was hidden. It can only be
    // an ingredient that the version lacks, or has a copy of in other words.
    db.step(
      "fill_withheld",
      """
        insert into withheld
        select version.id, theirs.name
        from recipe version
        join recipe original
          on original.id = version.original_id and original.is_hidden and original.makes_news
        join line theirs on theirs.recipe_id = original.id and theirs.part = 'ingredient'
        where not exists (
          select from line own
          where own.recipe_id = version.id and own.part = 'ingredient' and own.name = theirs.name
            and (own.state <> 'kept' or own.text = theirs.text))
        """,
    ),
  ]
}
