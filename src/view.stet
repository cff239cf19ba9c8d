// A recipe as it's sent back: complete, in order, and with every line credited.
import json { Json }
import sql { Row }
import unicode
import server/db { Tx }
import server/row_ids { Id }
import ./access { Header, Recipes }
import ./lines { Key, Line, Part, Words, ingredient_key, step_key, title_key }
import ./mentions
import ./news { Item, Outcome }
import ./order/places { Order }
import ./recipe { Layers, Recipe }
import ./storage

pub data Credit is Json, Row { id: Int, name: Text }

// A line is the cook's own, is inherited from the original, or is a copy of one that was inherited.
type Source = own | inherited | copied

data Title is Json { text: Text, credit: Credit, source: Source }
data Ingredient is Json { key: Text, name: Text, amount: Text?, credit: Credit, source: Source }

// `text` is as it was written, and `reads` has the ingredients' names in place of their keys.
data Step is Json { key: Text, text: Text, reads: Text, credit: Credit, source: Source }

type OriginalIs = followed | hidden | deleted

// A step of the original's that can't flow through, and the missing ingredients that it needs.
data HeldBack is Json { key: Text, needs: List<Text> }

// An ingredient of the original's that can't flow through, and the omitted ones that had its name.
data HeldBackIngredient is Json { key: Text, like: List<Text> }

// What only a version has. These lists are sorted by key.
data Borrowed is Json {
  original_id: Int?,
  original_is: OriginalIs,
  omitted_ingredients: List<Text>,
  omitted_steps: List<Text>,
  held_back: List<HeldBack>,
  held_back_ingredients: List<HeldBackIngredient>,
  news: Int,
}

pub data View is Json {
  id: Id<Recipes>,
  cook: Credit,
  is_hidden: Bool,
  title: Title,
  ingredients: List<Ingredient>,
  steps: List<Step>,
  borrowed: Borrowed?,
}

// All of this text is the recipe's, so a reply isn't repeated once the recipe is deleted.
pub View is row_ids.Searchable { skip cook, title, ingredients, steps, borrowed }

pub fn show(edit tx: Tx, header: Header, whole: Recipe) -> View {
  ids = Set.of(whole.layers.keys().map(key => line_of(whole, key).credit) + [header.cook_id]).keys()
  credited = tx.all<Credit>("select id, name from {access.account_names()} where id = any({ids})")
  credits = Map.of(credited, each => (each.id, each))

  title = line_of(whole, title_key)
  View {
    id: Id<Recipes>(header.id),
    cook: credits[header.cook_id],
    is_hidden: header.is_hidden,
    title: Title {
      text: title.words.text,
      credit: credits[title.credit],
      source: source_of(whole, title_key),
    },
    ingredients: Order.of(whole.layers, :ingredient).keys().map(key => {
      line = line_of(whole, key)
      Ingredient {
        key: key.slug,
        name: line.words.text,
        amount: line.words.amount,
        credit: credits[line.credit],
        source: source_of(whole, key),
      }
    }),
    steps: Order.of(whole.layers, :step).keys().map(key => {
      line = line_of(whole, key)
      reads = mentions.spell_out(
        line.words.text,
        slug => copy line_of(whole, ingredient_key(slug)).words.text,
      )
      Step {
        key: key.slug,
        text: line.words.text,
        reads,
        credit: credits[line.credit],
        source: source_of(whole, key),
      }
    }),
    borrowed: if header.is_version { borrowed(edit tx, header, whole.layers) } else { none },
  }
}

fn source_of(whole: Recipe, key: Key) -> Source {
  change = whole.layers.changes.get(key) else return :inherited
  if change.is_choice() { :own } else { :copied }
}

fn borrowed(edit tx: Tx, header: Header, layers: Layers) -> Borrowed {
  omitted = layers.changes
    .filter((_, change) => change is :omitted(_))
    .keys()
    .sorted_by(key => key.slug[..])
  held = layers.changes.keys().filter(key => layers.holds_back(key)).sorted_by(key => key.slug[..])
  omissions = layers.omissions_by_name()

  Borrowed {
    original_id: header.original_id,
    original_is: match layers.original {
      :followed(_) => :followed
      :hidden => :hidden
      :absent => :deleted
    },
    omitted_ingredients: slugs_of(omitted, :ingredient),
    omitted_steps: slugs_of(omitted, :step),
    held_back: slugs_of(held, :step).map(key => {
      needs = held_words(layers, step_key(key)).needs
        .filter(slug => layers.line(ingredient_key(slug)) is none)
      HeldBack { key, needs: Set.of(needs).keys().sorted() }
    }),
    held_back_ingredients: slugs_of(held, :ingredient).map(key => {
      folded_name = unicode.name_key(held_words(layers, ingredient_key(key)).text)
      HeldBackIngredient { key, like: omissions[folded_name].sorted() }
    }),
    news: storage.count_news(edit tx, header.id),
  }
}

fn held_words(layers: Layers, key: Key) -> read Words {
  (layers.original.line(key) else panic("only a line of the original's is held back")).words
}

fn slugs_of(keys: [Key], part: Part) -> List<Text> {
  keys.filter(key => key.part == part).map(key => copy key.slug)
}

fn line_of(whole: Recipe, key: Key) -> read Line {
  whole.line(key) else panic("a recipe has its title, and each ingredient that it mentions")
}

// ## News

// An ingredient has a `name` and perhaps an `amount`. A title or a step has a `text`.
data Wording is Json { text: Text? = none, name: Text? = none, amount: Text? = none }

data NewsItem is Json {
  part: Part,
  key: Text?,
  was: Wording?,
  now: Wording?,
  outcome: Outcome,
  my_steps: List<Text>?,
  mark: Text,
}

pub data News is Json { items: List<NewsItem> }

// This reply is never stored, so it needs no ids.
pub News is row_ids.Searchable { skip items }

pub fn show_news(id: Int, version: Recipe, items: [Item]) -> News {
  own_steps = news.own_steps_by_ingredient(version.layers)
  News {
    items: items.map(item => {
      Key { part, slug } = item.key
      NewsItem {
        part,
        key: if part == :title { none } else { slug },
        was: item.was.map(words => wording(part, words)),
        now: item.now.map(words => wording(part, words)),
        outcome: news.outcome(version.layers, item.key),
        my_steps: if part == :ingredient {
          own_steps.get(slug)?.keys().sorted() else []
        } else {
          none
        },
        mark: item.mark(id),
      }
    }),
  }
}

fn wording(part: Part, words: Words) -> Wording {
  if part != :ingredient { return Wording { text: words.text } }
  Wording { name: words.text, amount: words.amount }
}
