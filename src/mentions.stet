// A step refers to an ingredient by its slug in braces, as in "Fold in {nuts}". So when a cook
// swaps walnuts for pecans, each step reads right without being changed.

const max_slug_size = 40

pub fn is_slug(text: Str) -> Bool {
  1 <= text.size <= max_slug_size
    and text.bytes.all(byte => byte is 'a'..='z' | '0'..='9' | '-' | '_')
}

// A mention of an ingredient, and the prose up to the next one.
data Mention { slug: Str, prose: Str }
data Parsed { opening: Str, mentions: List<Mention> }

// Any other use of a brace is refused, so that a mistyped mention can't pass for prose.
fn parse(text: Str) -> Parsed? {
  pieces = text.split('{').list()
  opening = try pieces.first()
  if opening.has('}') { return none }

  var mentions = List<Mention>()
  for piece in pieces[1..] {
    (slug, rest) = piece.cut('}')
    prose = try rest
    if not is_slug(slug) or prose.has('}') { return none }
    mentions.push(Mention { slug, prose })
  }

  Parsed { opening, mentions }
}

// The slugs that a step mentions, with repeats, or none if it has a stray brace.
pub fn slugs_in(text: Str) -> List<Text>? {
  (try parse(text)).mentions.map(mention => copy mention.slug)
}

// A step as it's read aloud, with what `called` returns in place of each slug.
pub fn spell_out(text: Str, called: fn(Str) -> Text) -> Text {
  parsed = parse(text) else panic("a step's braces were checked when it was written")
  var spelled = copy parsed.opening
  for mention in parsed.mentions { spelled.add("{called(mention.slug)}{mention.prose}") }
  spelled
}
