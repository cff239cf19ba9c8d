test "mentions are found and spelled out" {
  text = `{egg}, then {brown-sugar}{egg}.`
  expect slugs_in(text) == ["egg", "brown-sugar", "egg"]
  expect spell_out(text, slug => slug.upper_ascii()) == "EGG, then BROWN-SUGAREGG."
  expect slugs_in("Preheat.") == [] and spell_out("Preheat.", _ => "x") == "Preheat."
}

test "a stray brace is refused" {
  expect slugs_in(each(`{nuts`, `nuts}`, `{}`, `{Nuts}`, `{a b}`, `{{a}}`, `{a}}`, `{a{b}`)) is none
}

test "spelling out changes nothing but the mentions" (pieces: List<(Text, Bool)>) {
  text = pieces
    .map(((prose, has_mention)) => if has_mention { prose + `{egg}` } else { copy prose })
    .join("")
  if slugs_in(text) is not none { expect spell_out(text, slug => "\{{slug}}") == text }
}
