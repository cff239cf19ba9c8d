// A recipe is made of lines: its title, its ingredients and its steps.
import sql { Row }
import ./mentions

pub type Part = title | ingredient | step
pub Part is Row

// A line keeps its key through every edit. That's how a version's line is matched with the
// original's, and how a step refers to an ingredient. The `slug` is the text that the cook picked,
// such as "nuts". Requests and replies call that the `key`, and the tables' column for it is
// `name`.
pub data Key { part: Part, slug: Text }

pub const title_key: Key = Key { part: :title, slug: "" }

pub fn ingredient_key(slug: Str) -> Key { Key { part: :ingredient, slug } }

pub fn step_key(slug: Str) -> Key { Key { part: :step, slug } }

// What a line says.
pub data Words {
  text: Text,              // For an ingredient, this is its name, such as "walnuts".
  amount: Text? = none,    // Only an ingredient has one.
  needs: List<Text> = [],  // The slugs of the ingredients that a step refers to.
}

pub fn step_words(text: Str) -> Words {
  Words {
    text,
    needs: mentions.slugs_in(text) else panic("a step's braces are checked as it comes in"),
  }
}

// Where a line goes among the others of its part.
pub type Place = List<Int>

// What decides a version's line's place when the author edits the original. Only a line that the
// borrower added or moved has the second or the third.
pub type Anchor =
  | original       // It stands where the original has its key.
  | previous       // It stays right after the line before it, or first.
  | missing(Text)  // It followed the line with this key, and goes back when that returns.

// `credit` is the id of the cook who wrote the words.
pub data Line { words: Words, place: Place, credit: Int, anchor: Anchor = :original }

pub type Lines = Map<Key, Line>
