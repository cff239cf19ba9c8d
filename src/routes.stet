// The routes for recipes.
import error
import server/db { Tx }
import server/http { Created }
import server/verbs { Verbs }
import ./access { Cook, Header }
import ./recipe { Recipe }
import ./requests { NewRecipe }
import ./storage
import ./view { View }

pub fn add_routes(edit router: http.Router<Text>) {
  router.query("GET /recipes/:id", show)

  // This has room for the largest recipe, even if its JSON escapes every character.
  router.with(http.Options { max_body: 3 << 20 }, large => {
    large.change("POST /recipes", create)
  })
}

fn show(cook: Cook, edit tx: Tx, id: Int) -> View {
  header = error.found(tx.find<Header>(access.visible_recipes(cook), id))
  view.show(edit tx, header, storage.load(edit tx, header))
}

fn create(cook: Cook, edit tx: Tx, new: NewRecipe) -> Created<View> {
  written = requests.apply(Recipe.blank(), new.edits(), access.id_of(cook))
  Created(view.show(edit tx, storage.add(edit tx, cook, written), written))
}
