// A cook may have 10,000 recipes, and an original 1,000 versions.
import keys
import tasks
import server/scenarios
import server/test_db
import ./helpers { add_account, add_bread, admin, fake_keys, run_sql, with_server }
import ./samples { bread }

with scenarios

with Keys, keys.KeyChecks = fake_keys()

test "two requests can't both take a cook's last place" {
  with_server(() => {
    ann = add_account("Ann")
    run_sql("insert into recipe (cook_id) select 2 from generate_series(1, 9999)")
    replies = simulate(only: [], () => tasks.map_index(2, _ => ann.post("/recipes", bread)))
    expect replies.count(reply => reply.status() == 201) == 1
    expect replies.any(reply => reply.contains("too_many_recipes"))
  })
}

// Gives recipe 1 this many unchanged versions, each with a cook of its own.
fn add_versions(count: Int) {
  run_sql("""
    with cook as (
      insert into account (name, name_key, role)
      select 'cook ' || n, 'cook ' || n, 'cook' from generate_series(1, {count}) n returning id)
    insert into recipe (cook_id, is_version, original_id) select id, true, 1 from cook
    """)
}

test "an original may have 1,000 versions, and two cooks can't both take the last place" {
  set_time_limit(2m)
  with_server(() => {
    original = add_bread(add_account("Ann"))
    cooks = [add_account("Bo"), add_account("Cy")]
    add_versions(999)
    replies = simulate(
      only: [],
      () => tasks.map_index(2, at => cooks[at].post("{original}/versions", `{}`)),
    )
    expect replies.map(reply => reply.status()).sorted() == [201, 409]

    // Deleting a version frees its place.
    winner = if replies[0].status() == 201 { 0 } else { 1 }
    expect replies[1 - winner].text_at("code") == "too_many_versions"
    expect cooks[winner].delete("/recipes/{replies[winner].int_at("id")}").status() == 204
    expect cooks[1 - winner].post("{original}/versions", `{}`).status() == 201
  })
}

// What the versions store, as "1000 with fruit kept, nuts omitted".
fn stored_for_versions() -> List<Text> {
  test_db.rows("""
    select count(*) || ' with ' || stored from (
      select coalesce(string_agg(name || ' ' || state, ', ' order by name), 'nothing') as stored
      from recipe left join line on recipe_id = recipe.id and part <> 'title'
      where is_version group by recipe.id) version
    group by stored order by 1
    """)
    .map(found => found[0] else panic("neither part can be null"))
}

test "each write to an original reaches all 1,000 of its versions" {
  set_time_limit(2m)
  with_server(() => {
    ann = add_account("Ann")
    original = add_bread(ann)
    add_versions(1000)
    run_sql("""
      insert into line (recipe_id, part, name, state)
      select id, part, name, 'omitted' from recipe,
        (values ('ingredient', 'nuts'), ('step', 'top')) omitted (part, name)
      where is_version
      """)

    expect ann.patch(original, `{"steps": [{"key": "mix", "text": "Mix {nuts}."}]}`).status() == 200
    following = stored_for_versions()
    expect following == ["1000 with mix kept, nuts omitted, top omitted"]

    expect admin().put("{original}/hidden", "").status() == 204
    expect stored_for_versions()
      == ["1000 with bake kept, flour kept, fruit kept, mix kept, nuts omitted, top omitted"]
    expect admin().delete("{original}/hidden").status() == 204
    expect stored_for_versions() == following

    expect ann.delete(original).status() == 204
    expect stored_for_versions() == ["1000 with bake kept, flour kept, fruit kept, mix kept"]
  })
}
