// The entries of a list, and the search by title. They're made in SQL, and load no recipe.
part of storage

pub data Summary is Json, Row {
  id: Int,
  title: Text,
  original_title: Text?,  // Only a version has this, and only if its cook may read the original.
  cook_id: Int,
  cook_name: Text,
  is_version: Bool,
  is_hidden: Bool,
  news: Int?,  // Only a version has this.
}

// A version of a hidden original always stores a title, so its `title` is never the hidden one.
// That only comes as `original_title`, to the readers who may see it: its author and the
// moderators.
pub fn summaries(reader: Cook, recipes: sql.Rows<Recipes>) -> sql.Rows<Summary> {
  titles: sql.Rows<TitleRow> =
    "select recipe_id, text from {access.all_lines()} where part = 'title'"
  """
    select recipe.id, coalesce(own.text, inherited.text) as title,
      (select inherited.text from {access.visible_recipes(reader)} original
        where original.id = recipe.original_id) as original_title,
      cook_id, cook.name as cook_name, is_version, is_hidden,
      case when is_version then (
        select count(*) from {all_news()} item where item.recipe_id = recipe.id) end as news
    from {recipes}
    join {access.account_names()} cook on cook.id = cook_id
    left join {titles} own on own.recipe_id = recipe.id
    left join {titles} inherited on inherited.recipe_id = original_id
    """
}

// Keeps those that have the text in either title. Under the collation "C", `lower` only changes the
// letters A to Z, whatever the database's locale is.
pub fn titled(all: sql.Rows<Summary>, text: Str) -> sql.Rows<Summary> {
  wanted = text.lower_ascii()
  all.where("""
    strpos(lower(title collate "C"), {wanted}) > 0
      or strpos(lower(original_title collate "C"), {wanted}) > 0
    """)
}

data TitleRow is Row { recipe_id: Int, text: Text? }
