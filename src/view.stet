// A recipe as it's sent back: complete, in order, and with every line credited.
import json { Json }
import sql { Row }
import server/db { Tx }
import server/row_ids { Id }
import ./access { Header, Recipes }
import ./lines { Key, Line, ingredient_key, title_key }
import ./mentions
import ./order { Order }
import ./recipe { Recipe }

pub data Credit is Json, Row { id: Int, name: Text }

data Title is Json { text: Text, credit: Credit }
data Ingredient is Json { key: Text, name: Text, amount: Text?, credit: Credit }

// `text` is as it was written, and `reads` has the ingredients' names in place of their keys.
data Step is Json { key: Text, text: Text, reads: Text, credit: Credit }

pub data View is Json {
  id: Id<Recipes>,
  cook: Credit,
  is_hidden: Bool,
  title: Title,
  ingredients: List<Ingredient>,
  steps: List<Step>,
}

// All of this text is the recipe's, so a reply isn't repeated once the recipe is deleted.
pub View is row_ids.Searchable { skip cook, title, ingredients, steps }

pub fn show(edit tx: Tx, header: Header, whole: Recipe) -> View {
  ids = Set.of(whole.layers.keys().map(key => line_of(whole, key).credit) + [header.cook_id]).keys()
  credited = tx.all<Credit>("select id, name from {access.account_names()} where id = any({ids})")
  credits = Map.of(credited, each => (each.id, each))

  title = line_of(whole, title_key)
  View {
    id: Id<Recipes>(header.id),
    cook: credits[header.cook_id],
    is_hidden: header.is_hidden,
    title: Title { text: title.words.text, credit: credits[title.credit] },
    ingredients: Order.of(whole.layers, :ingredient).keys().map(key => {
      line = line_of(whole, key)
      Ingredient {
        key: key.name,
        name: line.words.text,
        amount: line.words.amount,
        credit: credits[line.credit],
      }
    }),
    steps: Order.of(whole.layers, :step).keys().map(key => {
      line = line_of(whole, key)
      reads = mentions.spell_out(
        line.words.text,
        name => copy line_of(whole, ingredient_key(name)).words.text,
      )
      Step { key: key.name, text: line.words.text, reads, credit: credits[line.credit] }
    }),
  }
}

fn line_of(whole: Recipe, key: Key) -> read Line {
  whole.line(key) else panic("a recipe has its title, and each ingredient that it mentions")
}
