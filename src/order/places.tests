// The arithmetic of places. generated_edits.tests and scenes/order.tests test the rules of order.
import ../lines { step_key }

fn Order.move(edit self, slug: Str, spot: Spot) -> Place {
  place = @place_at(spot, step_key(slug), none) else panic("the test names lines that are there")
  @put(step_key(slug), place)
  place
}

fn Order.slugs(self) -> List<Text> { @keys().map(key => key.slug) }

// These slugs are prefixes of each other, which is the hard case for a tie.
type Slug = a | aa | ab | b | c

test "a line goes where it's put, even between lines whose places tie" (
  tied: List<(Slug, Bool)>,
  moves: List<(Slug, u8)>,
) {
  var order = Order { entries: [] }
  for (slug, is_later) in tied {
    order.put(step_key(slug.name), [if is_later { 1 } else { 0 }])
  }

  var model = order.slugs()
  for (slug, choice) in moves {
    model.retain(other => other != slug.name)
    at = Int(choice) % (model.size + 1)
    _ = order.move(slug.name, if at == 0 { :first } else { :after(step_key(model[at - 1])) })
    model.insert(at, slug.name)
    expect order.slugs() == model
  }
}

test "a line that's already at the spot keeps its place" {
  var order = Order { entries: [] }
  for slug in ["a", "b", "c"] { _ = order.move(slug, :last) }
  expect order.place_at(:after(step_key("a")), step_key("b"), [7]) == [7]
  expect order.place_at(:first, step_key("b"), [7]) == [-stride]
  expect order.place_at(:after(step_key("z")), step_key("b"), none) is none
  expect order.place_at(:after(step_key("b")), step_key("b"), none) is none
}

test "places stay short when every line goes between the last two" {
  var order = Order { entries: [] }
  for slug in ["first", "last"] { _ = order.move(slug, :last) }
  var earlier = "first"
  for i in 0..200 {
    expect order.move("line{i}", :after(step_key(earlier))).size <= 40
    if i % 2 == 0 { earlier = "line{i}" }
  }
}
