import ./lines { ingredient_key, step_key }
import ./order/places { Order }
import ./recipe { MissingIngredient }

const ann = 1
const bo = 2

const flour = ingredient_key("flour")
const nuts = ingredient_key("nuts")
const mix = step_key("mix")
const top = step_key("top")

fn put(key: Key, text: Str, needs: List<Text> = [], spot: Spot? = none) -> Put {
  Put { key, words: Words { text, needs }, spot }
}

fn bread() -> Recipe {
  lines = [
    put(flour, "flour"),
    put(nuts, "walnuts"),
    put(mix, "Mix", ["flour"]),
    put(top, "Top", ["nuts"]),
  ]
  apply(Recipe.blank(), Edits { put: lines }, ann)
}

fn version(edits: Edits) -> Recipe {
  apply(Recipe.of(Layers { original: :followed(bread().as_edition()), changes: Map() }), edits, bo)
}

test "a version stores only the lines that differ" {
  changed = version(Edits { put: [put(flour, "flour", spot: :first), put(nuts, "pecans")] })
  expect changed.layers.changes.keys() == [nuts]
  expect changed.line(flour)?.credit == ann and changed.line(nuts)?.credit == bo
  expect apply(changed, Edits { put: [put(nuts, "walnuts")] }, bo).layers.changes.is_empty()
  expect apply(changed, Edits { revert: [nuts] }, bo).layers.changes.is_empty()
}

test "a line that's only moved keeps its credit" {
  moved = version(Edits { put: [put(top, "Top", ["nuts"], :first)] })
  expect Order.of(moved.layers, :step).keys() == [top, mix] and moved.line(top)?.credit == ann
}

test "a line that's put back as the original has it is inherited again" {
  // The author's `rest` isn't halfway between its neighbors, where a moved line would go.
  (rest, fold) = (step_key("rest"), step_key("fold"))
  added = [put(rest, "Rest", spot: :after(mix)), put(fold, "Fold", spot: :after(mix))]
  unchanged = version(Edits {}).following(apply(bread(), Edits { put: added }, ann).as_edition())
  moved = apply(unchanged, Edits { put: [put(rest, "Wait", spot: :first)] }, bo)
  back = apply(moved, Edits { put: [put(rest, "Rest", spot: :after(fold))] }, bo)
  expect back.layers.changes.is_empty()

  // It's the same if its words only come back later, but not if it's somewhere else.
  reworded = apply(moved, Edits { put: [put(rest, "Wait", spot: :after(fold))] }, bo)
  expect apply(reworded, Edits { put: [put(rest, "Rest")] }, bo).layers.changes.is_empty()
  elsewhere = apply(moved, Edits { put: [put(rest, "Rest")] }, bo)
  expect Order.of(elsewhere.layers, :step).keys() == [rest, mix, fold, top]
}

test "no edit may leave a step without its ingredient" {
  expect apply(bread(), Edits { remove: [nuts] }, ann) fails MissingIngredient { step: "top", .. }
  expect version(Edits { remove: [nuts] }) fails MissingIngredient { step: "top", .. }
  expect apply(
    version(Edits { remove: [nuts, top] }),
    Edits { revert: [top] },
    bo,
  ) fails MissingIngredient { step: "top", .. }
}

test "taking an ingredient back frees the step that needed it" {
  toast = step_key("toast")
  edited = apply(bread(), Edits { put: [put(toast, "Toast", ["nuts"], :first)] }, ann)
  held = version(Edits { remove: [nuts, top] }).following(edited.as_edition())
  expect Order.of(held.layers, :step).keys() == [mix]
  expect Order.of(apply(held, Edits { revert: [nuts] }, bo).layers, :step).keys() == [toast, mix]
}

test "an omission remembers the name that the cook saw, for as long as it lasts" {
  removal = Edits { remove: [nuts, top] }
  expect version(removal).layers.changes.values() == [:omitted("walnuts"), :omitted(none)]
  with_pecans = version(Edits { put: [put(nuts, "pecans")] })
  expect apply(with_pecans, removal, bo).layers.changes[nuts] == :omitted("pecans")

  edited = apply(bread(), each(removal, Edits { put: [put(nuts, "almonds")] }), ann)
  later = version(removal).following(edited.as_edition())
  expect later.layers.changes[nuts] == :omitted("walnuts")
  expect apply(later, removal, bo).layers.changes[nuts] == :omitted("walnuts")
}

test "edits that make no sense are refused" {
  salt = ingredient_key("salt")
  expect version(
    each(
      Edits { remove: [salt] },
      Edits { revert: [salt] },
      Edits { put: [put(nuts, "nuts", spot: :after(salt))] },
    )
  ) fails Refusal.no_such_line(_)
  expect apply(bread(), Edits { revert: [nuts] }, ann) fails Refusal.no_original
}

test "a recipe's lines and places are limited" {
  many = List.filled_by(max_choices + 1, i => put(step_key("s{i}"), "Stir"))
  expect version(Edits { put: copy many[1..] }).layers.changes.size == max_choices
  expect version(Edits { put: many }) fails Refusal.too_many_lines
  expect zigzag(3000) fails Refusal.crowded_spot(_)
}

// One line after another goes between the other two, so the gap gets ever narrower.
fn zigzag(turns: Int) {
  var low = mix, high = top, spare = step_key("spare"), patched = version(Edits {})
  for turn in 0..turns {
    patched = apply(patched, Edits { put: [put(spare, "Stir", spot: :after(low))] }, bo)
    if turn % 2 == 0 { swap(edit spare, edit low) } else { swap(edit spare, edit high) }
  }
}

// ## Which lines count as moved

type Step = a | b | c | d | e | f
type Where = unsaid | first | after(Step)

fn steps_of(whole: Recipe) -> List<Key> { Order.of(whole.layers, :step).keys() }
fn without(keys: [Key], others: [Key]) -> List<Key> { keys.filter(key => not others.has(key)) }

fn six_steps() -> Recipe {
  original = apply(Recipe.blank(), Edits { put: Step.all.map(step => resend(step, :unsaid)) }, ann)
  Recipe.blank().following(original.as_edition())
}

fn resend(step: Step, asked: Where) -> Put {
  put(step_key(step.name), "Stir", spot: match asked {
    :unsaid => none
    :first => :first
    :after(earlier) => if earlier == step { none } else { :after(step_key(earlier.name)) }
  })
}

fn in_order(steps: [Step]) -> List<Put> {
  List.filled_by(
    steps.size,
    at => resend(steps[at], if at == 0 { :first } else { :after(steps[at - 1]) }),
  )
}

// Moves each line in turn, as a patch says.
fn order_asked(before: [Key], puts: [Put]) -> List<Key> {
  var keys = copy before
  for each in puts {
    spot = each.spot else continue
    keys.retain(key => key != each.key)
    keys.insert(
      if spot is :after(earlier) { (keys.find(earlier) else panic("it's there")) + 1 } else { 0 },
      each.key,
    )
  }

  keys
}

// Tries each set of the lines that were sent.
fn fewest_to_move(before: [Key], after: [Key], sent: [Key]) -> Int {
  if before == after { return 0 }
  key = sent.first() else return before.size
  min(
    fewest_to_move(before, after, sent[1..]),
    1 + fewest_to_move(without(before, [key]), without(after, [key]), sent[1..]),
  )
}

test "a patch gives the order that it asks for, and only the fewest lines stop being inherited" (
  moves: List<(Step, Where)>,
  is_a_run: Bool,
) {
  spots = Map.of_pairs(moves)
  puts = if is_a_run {
    in_order(spots.keys())
  } else {
    spots.map((step, asked) => resend(step, asked))
  }

  (before, sent) = (steps_of(six_steps()), puts.map(each => each.key))
  patched = apply(six_steps(), Edits { put: puts }, bo)
  (after, own) = (steps_of(patched), patched.layers.changes.keys())
  expect after == order_asked(before, puts)
  expect without(own, sent).is_empty() and own.size == fewest_to_move(before, after, sent)
}

fn own_steps(patched: Recipe) -> List<Text> {
  patched.layers.changes.keys().map(key => copy key.slug).sorted()
}

test "when two steps change places, the one that loses least counts as moved" {
  swapping = Edits { put: in_order([:b, :a]) }
  swapped = apply(six_steps(), swapping, bo)
  expect own_steps(swapped) == ["a"]
  expect own_steps(apply(swapped, Edits { put: in_order([:a, :b]) }, bo)).is_empty()

  no_spot = Edits { put: [resend(:a, :unsaid), resend(:b, :first)] }
  expect own_steps(apply(six_steps(), no_spot, bo)) == ["b"]

  reworded = Edits { put: [put(step_key("b"), "Whisk", spot: :first), resend(:a, :after(:b))] }
  expect own_steps(apply(six_steps(), reworded, bo)) == ["b"]

  // Both are the cook's, but only `b` has been moved before.
  both = [put(step_key("a"), "Sift"), put(step_key("b"), "Whisk", spot: :first)]
  back = [
    put(step_key("a"), "Sift", spot: :first),
    put(step_key("b"), "Whisk", spot: :after(step_key("a"))),
  ]
  twice = apply(apply(six_steps(), Edits { put: both }, bo), Edits { put: back }, bo)
  expect twice.line(step_key("a"))?.anchor == :original
}
