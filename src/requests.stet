// The JSON that cooks send, turned into edits, and the errors for edits that are refused.
import error
import json { Json }
import server/http
import ./edits { Edits, Put, Refusal }
import ./lines { Key, Words, ingredient_key, step_key, title_key }
import ./mentions
import ./order/places { Spot }
import ./recipe { MissingIngredient, Recipe }
import ./text_checks

type Slug = Text where mentions.is_slug(it), "must be 1 to 40 lower-case letters, digits, - or _"

type Short = Text
  where text_checks.is_one_line(it, 200),
    "must be one line of up to 200 bytes, not blank and with no control character"

type StepText = Text
  where is_step_text(it),
    "must be up to 2000 bytes and not blank, with no control character but LF, and with braces only around up to 30 ingredients' keys"

fn is_step_text(text: Str) -> Bool {
  text_checks.is_prose(text, 2000) and mentions.slugs_in(text) is some(slugs) and slugs.size <= 30
}

// `after` is the key of the line to follow, or null to go first.
data Ingredient is Json { key: Slug, name: Short, amount: Short? = none, after: Slug?? = none }
data Step is Json { key: Slug, text: StepText, after: Slug?? = none }

pub data NewRecipe is Json { title: Short, ingredients: List<Ingredient>, steps: List<Step> }

pub fn NewRecipe.edits(self) -> Edits { checked(Edits { put: puts(@title, @ingredients, @steps) }) }

data ToRemove is Json { ingredients: List<Slug> = [], steps: List<Slug> = [] }
data ToRevert is Json { title: Bool = false, ingredients: List<Slug> = [], steps: List<Slug> = [] }

pub data Patch is Json {
  title: Short? = none,
  ingredients: List<Ingredient> = [],
  steps: List<Step> = [],
  remove: ToRemove = ToRemove {},
  revert: ToRevert = ToRevert {},
}

pub fn Patch.edits(self) -> Edits {
  var revert = keys_of(@revert.ingredients, @revert.steps)
  if @revert.title { revert.push(title_key) }
  remove = keys_of(@remove.ingredients, @remove.steps)
  checked(Edits { revert, remove, put: puts(@title, @ingredients, @steps) })
}

fn keys_of(ingredients: [Slug], steps: [Slug]) -> List<Key> {
  ingredients.map(slug => ingredient_key(slug)) + steps.map(slug => step_key(slug))
}

fn puts(title: Str?, ingredients: [Ingredient], steps: [Step]) -> List<Put> {
  var all = List<Put>()
  if title is some(text) { all.push(Put { key: title_key, words: Words { text } }) }
  for each in ingredients {
    written = Words { text: each.name, amount: each.amount }
    all.push(Put {
      key: ingredient_key(each.key),
      words: written,
      spot: spot_of(each.after, ingredient_key),
    })
  }

  for each in steps {
    written = lines.step_words(each.text)
    all.push(Put { key: step_key(each.key), words: written, spot: spot_of(each.after, step_key) })
  }

  all
}

fn spot_of(after: Slug??, key_of: fn(Str) -> Key) -> Spot? {
  if (try after) is some(slug) { :after(key_of(slug)) } else { :first }
}

// One of two edits to the same line would be lost, so such a request is refused.
fn checked(take sent: Edits) -> Edits {
  if sent.put.size > edits.max_choices { fail explain(:too_many_lines) }

  var named = Set<Key>()
  for key in sent.revert + sent.remove + sent.put.map(put => put.key) {
    if not named.add(key) {
      fail about(error.bad_request("That line is named twice.", code: "repeated_line"), [key])
    }
  }

  sent
}

// The marks of the news that a cook has read.
pub data Marks is Json { marks: List<Text> }

// ## Refusals

pub fn apply(before: Recipe, sent: Edits, cook: Int) -> Recipe {
  edits.apply(before, sent, cook) catch e {
    fail match e {
      Refusal(refusal) => explain(refusal)
      MissingIngredient(missing) => about(
        error.conflict(
          "That step would need an ingredient that's missing.",
          code: "missing_ingredient",
        ),
        [step_key(missing.step), ingredient_key(missing.ingredient)],
      )
    }
  }
}

fn explain(refusal: Refusal) -> error.Error {
  match refusal {
    :no_such_line(key) =>
      about(error.conflict("The recipe has no such line.", code: "no_such_line"), [key])
    :no_original => error.conflict("The recipe isn't following an original.", code: "no_original")
    :too_many_lines =>
      error.conflict("That's too many lines for one recipe.", code: "too_many_lines")
    :crowded_spot(key) => about(
      error.conflict("Too many lines have been put in that spot.", code: "crowded_spot"),
      [key],
    )
  }
}

// Names the lines at fault in the reply. They're the cook's own text, so they stay out of the log.
fn about(take refusal: error.Error, keys: [Key]) -> error.Error {
  error.with_sentence(
    refusal,
    "These lines are at fault.",
    keys.map(key => (copy key.part.name, copy key.slug)),
  )
}

// The library's JSON errors, with a member for each line that `about` named.
pub fn error_reply(request: http.Request, e: error.Error) -> http.Response {
  (_, named) = e.sentence() else return http.json_errors(request, e)
  var body = json.object().text("error", e.public_message()).text("code", e.client_code())
  for (part, slug) in named { body = body.text(part, slug) }
  http.json(e.status, body.finish())
}
