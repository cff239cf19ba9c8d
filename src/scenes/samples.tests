// The recipe and the patches that several files of scenes send.

pub const bread: Str = `
  {"title": "Banana bread",
  "ingredients": [
    {"key": "flour", "name": "wheat flour", "amount": "250 g"},
    {"key": "fruit", "name": "bananas", "amount": "3"},
    {"key": "nuts", "name": "walnuts"}],
  "steps": [
    {"key": "mix", "text": "Mix the {flour} and {fruit}."},
    {"key": "top", "text": "Top with {nuts}."},
    {"key": "bake", "text": "Bake."}]}
  `

pub const bread_text: List<Text> = [
  "Banana bread (Ann)",
  "250 g wheat flour (Ann)",
  "3 bananas (Ann)",
  "some walnuts (Ann)",
  "Mix the wheat flour and bananas. (Ann)",
  "Top with walnuts. (Ann)",
  "Bake. (Ann)",
]

pub const with_pecans: Str = `
  {"ingredients": [{"key": "nuts", "name": "pecans", "amount": "80 g"}],
   "steps": [{"key": "toast", "text": "Toast the {nuts} with the {fruit}.", "after": null}],
   "remove": {"steps": ["bake"]}}
  `

// The bread once Bo has sent `with_pecans`.
pub const pecan_text: List<Text> = [
  "Banana bread (Ann)",
  "250 g wheat flour (Ann)",
  "3 bananas (Ann)",
  "80 g pecans (Bo)",
  "Toast the pecans with the bananas. (Bo)",
  "Mix the wheat flour and bananas. (Ann)",
  "Top with pecans. (Ann)",
]

pub const toasting: Str = `{"steps": [{"key": "toast", "text": "Toast {nuts}."}]}`

// The nuts can only be removed along with the step that needs them. That's `top` in the bread, and
// `fold` in the loaves of news.tests and omissions.tests.
pub const without_nuts_or_top: Str = `{"remove": {"ingredients": ["nuts"], "steps": ["top"]}}`
pub const without_nuts_or_fold: Str = `{"remove": {"ingredients": ["nuts"], "steps": ["fold"]}}`
