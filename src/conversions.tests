import ./columns { Choices, NewColumn }

fn text_column(id: Int) -> Column { NewColumn { name: "c" }.with_id(id) }
fn number_column(id: Int) -> Column { NewColumn { name: "c", kind: :number }.with_id(id) }

fn choice_column(id: Int, choices: Choices) -> Column {
  NewColumn { name: "c", kind: :choice, choices }.with_id(id)
}

fn describe(cell: Cell) -> Text {
  if cell.flag is some(flag) { "{cell.text} ({flag.problem.name})" } else { cell.text }
}

fn Conversion.ahead(self, text: Str) -> Text {
  describe(@forward(cells.typed(@from, text) else panic("it isn't empty")))
}

fn Conversion.behind(self, text: Str) -> Text {
  describe(@back(cells.typed(@to, text) else panic("it isn't empty")))
}

test "free text becomes choices, with the mapping's help" {
  mapping = Map<Text, Name>.of_pairs([("ASAP", "high")])
  conversion = retyping(text_column(1), choice_column(2, ["Low", "High"]), mapping)
  expect conversion.ahead(" low") == "Low" and conversion.ahead("asap ") == "High"
  expect conversion.ahead(" soon? ") == " soon?  (not_a_choice)"
  expect conversion.behind("High") == "High" and conversion.behind("soon?") == "soon?"
}

test "a mapping is followed backward only where there's one way back" {
  mapping = Map<Text, Name>.of_pairs([("1.0", "Low"), ("2", "High"), ("3", "High")])
  conversion = retyping(number_column(1), choice_column(2, ["Low", "High", "2"]), mapping)
  expect conversion.ahead("01") == "Low" and conversion.behind("Low") == "1"
  expect conversion.behind("High") == "High (not_a_number)"
  expect conversion.behind("2") == "2 (no_equivalent)"
}

test "choices can swap their meanings" {
  mapping = Map<Text, Name>.of_pairs([("A", "B"), ("B", "A")])
  conversion = retyping(choice_column(1, ["A", "B"]), choice_column(2, ["A", "B"]), mapping)
  expect conversion.ahead("A") == "B" and conversion.behind("B") == "A"
}

test "a flagged value gets another try under a new type" {
  conversion = retyping(choice_column(1, ["Low"]), choice_column(2, ["Low", "High"]), Map())
  expect conversion.ahead("high") == "High" and conversion.ahead("mid") == "mid (not_a_choice)"
}

test "a retype that makes no sense is refused" {
  expect retyping(number_column(1), number_column(2), Map()) fails error.Error { status: 400, .. }
  pairs: List<(Text, Name)> = each([("a", "many")], [("", "1")], [("a", "1"), ("A", "2")])
  expect retyping(text_column(1), number_column(2), Map.of_pairs(pairs)) fails error.Error {
    status: 400,
    ..,
  }
}
