fn refusal_of(body: Str) -> Text {
  sent = json.decode<NewRecipe>(body) catch _ { return "invalid" }
  _ = apply(Recipe.blank(), sent.edits(), 1) catch e { return copy e.client_code() }

  "none"
}

fn with_steps(steps: Str) -> Text {
  `{"title":"Tea","ingredients":[{"key":"tea","name":"green tea"}],"steps":[` + steps + "]}"
}

test "a step's mentions and its spot are read" {
  body = with_steps(
    `{"key":"a","text":"Steep {tea}"},{"key":"b","text":"Boil","after":null},{"key":"c","text":"Cool","after":"b"}`
  )
  steps = json.decode<NewRecipe>(body).edits().put[2..]
  expect steps[0].words.needs == ["tea"] and steps[0].spot is none
  expect steps[1].spot == :first and steps[2].spot == :after(step_key("b"))
}

test "a recipe that makes no sense is refused" {
  expect refusal_of(with_steps(`{"key":"tea","text":"Steep {tea}"}`)) == "none"
  expect refusal_of(with_steps(`{"key":"a","text":"Add {milk}"}`)) == "missing_ingredient"
  expect refusal_of(with_steps(`{"key":"a","text":"A"},{"key":"a","text":"B"}`)) == "repeated_line"
  expect refusal_of(with_steps(`{"key":"a","text":"A","after":"b"}`)) == "no_such_line"
  expect refusal_of(
    with_steps(
      each(`{"key":"a","text":"Steep {tea"}`, `{"key":"A","text":"A"}`, `{"key":"a","text":" "}`)
    )
  ) == "invalid"
}

test "a step that's blank or has a control character is told so" {
  (text, reason) =
    each((" ", "blank"), (`a\tb`, "control character"), (`a\r\nb`, "control character"))
  _ = json.decode<NewRecipe>(with_steps(`{"key":"a","text":"` + text + `"}`)) catch e {
    expect "{e}".contains(reason)
    return
  }

  panic("it was accepted")
}

expect is_step_text(`{a}`.repeat(30)) and not is_step_text(`{a}`.repeat(31))
expect is_step_text("a".repeat(2000)) and not is_step_text("a".repeat(2001))
