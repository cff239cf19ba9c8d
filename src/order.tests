import ./lines { step_key }

fn Order.move(edit self, name: Str, spot: Spot) -> Place {
  place = @place_at(spot, step_key(name), none) else panic("the test names lines that are there")
  @put(step_key(name), place)
  place
}

fn Order.names(self) -> List<Text> { @keys().map(key => key.name) }

// These names are prefixes of each other, which is the hard case for a tie.
type Name = a | aa | ab | b | c

test "a line goes where it's put, even between lines whose places tie" (
  tied: List<(Name, Bool)>,
  moves: List<(Name, u8)>,
) {
  var order = Order { entries: [] }
  for (name, is_later) in tied {
    order.put(step_key(name.name), [if is_later { 1 } else { 0 }])
  }

  var model = order.names()
  for (name, choice) in moves {
    model.retain(other => other != name.name)
    at = Int(choice) % (model.size + 1)
    _ = order.move(name.name, if at == 0 { :first } else { :after(step_key(model[at - 1])) })
    model.insert(at, name.name)
    expect order.names() == model
  }
}

test "a line that's already at the spot keeps its place" {
  var order = Order { entries: [] }
  for name in ["a", "b", "c"] { _ = order.move(name, :last) }
  expect order.place_at(:after(step_key("a")), step_key("b"), [7]) == [7]
  expect order.place_at(:first, step_key("b"), [7]) == [-stride]
  expect order.place_at(:after(step_key("z")), step_key("b"), none) is none
  expect order.place_at(:after(step_key("b")), step_key("b"), none) is none
}

test "places stay short when every line goes between the last two" {
  var order = Order { entries: [] }
  for name in ["first", "last"] { _ = order.move(name, :last) }
  var earlier = "first"
  for i in 0..200 {
    expect order.move("line{i}", :after(step_key(earlier))).size <= 40
    if i % 2 == 0 { earlier = "line{i}" }
  }
}
