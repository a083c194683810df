import ./columns { Choices, NewColumn }

fn text_column(id: Int) -> Column { NewColumn { name: "c" }.with_id(id) }
fn number_column(id: Int) -> Column { NewColumn { name: "c", kind: :number }.with_id(id) }

fn choice_column(id: Int, choices: Choices) -> Column {
  NewColumn { name: "c", kind: :choice, choices }.with_id(id)
}

fn describe(cell: Cell) -> Text {
  if cell.flag is some(flag) { "{cell.text} ({flag.problem.name})" } else { cell.text }
}

fn Conversion.ahead(self, text: Str) -> Text {
  describe(@forward(cells.typed(@from, text) else panic("it isn't empty")))
}

fn Conversion.behind(self, text: Str) -> Text {
  describe(@back(cells.typed(@to, text) else panic("it isn't empty")))
}

test "free text becomes choices, with the mapping's help" {
  mapping = Map<Text, Name>.of_pairs([("ASAP", "high")])
  conversion = retyping(text_column(1), choice_column(2, ["Low", "High"]), mapping)
  expect conversion.ahead(" low") == "Low" and conversion.ahead("asap ") == "High"
  expect conversion.ahead(" soon? ") == " soon?  (not_a_choice)"
  expect conversion.behind("High") == "High" and conversion.behind("soon?") == "soon?"
}

test "a mapping is followed backward only where there's one way back" {
  mapping = Map<Text, Name>.of_pairs([("1.0", "Low"), ("2", "High"), ("3", "High")])
  conversion = retyping(number_column(1), choice_column(2, ["Low", "High", "2"]), mapping)
  expect conversion.ahead("01") == "Low" and conversion.behind("Low") == "1"
  expect conversion.behind("High") == "High (not_a_number)"
  expect conversion.behind("2") == "2 (no_equivalent)"
}

test "choices can swap their meanings" {
  mapping = Map<Text, Name>.of_pairs([("A", "B"), ("B", "A")])
  conversion = retyping(choice_column(1, ["A", "B"]), choice_column(2, ["A", "B"]), mapping)
  expect conversion.ahead("A") == "B" and conversion.behind("B") == "A"
}

test "a flagged value gets another try under a new type" {
  conversion = retyping(choice_column(1, ["Low"]), choice_column(2, ["Low", "High"]), Map())
  expect conversion.ahead("high") == "High" and conversion.ahead("mid") == "mid (not_a_choice)"
}

test "a retype that makes no sense is refused" {
  expect retyping(number_column(1), number_column(2), Map()) fails error.Error { status: 400, .. }
  pairs: List<(Text, Name)> = each([("a", "many")], [("", "1")], [("a", "1"), ("A", "2")])
  expect retyping(text_column(1), number_column(2), Map.of_pairs(pairs)) fails error.Error {
    status: 400,
    ..,
  }
}

fn rescaling(
  multiply: numbers.Factor,
  divide: numbers.Factor,
  subtract: numbers.Number = 0,
) -> Conversion {
  method = Method.rescale(Scale { subtract, multiply, divide, add: 0 })
  Conversion { from: number_column(1), to: number_column(2), method }
}

test "a unit is converted both ways, to six places" {
  to_kilograms = rescaling(0.45359237, 1)
  expect to_kilograms.ahead("10") == "4.535924" and to_kilograms.behind("1") == "2.204623"
  expect to_kilograms.ahead("0") == "0" and to_kilograms.ahead("-100") == "-45.359237"

  to_celsius = rescaling(5, 9, subtract: 32)
  expect to_celsius.ahead("212") == "100" and to_celsius.ahead("32") == "0"
  expect to_celsius.behind("-40") == "-40" and to_celsius.behind("37") == "98.6"
}

test "a tie is rounded to even" {
  halved =
    ["0.000003", "0.000005", "-0.000005", "0.000001"].map(text => rescaling(1, 2).ahead(text))
  expect halved == ["0.000002", "0.000002", "-0.000002", "0.000001 (out_of_range)"]
}

test "a number that the new unit can't hold is flagged, and isn't made zero" {
  to_grams = rescaling(1000, 1)
  expect to_grams.ahead("999999999999") == "999999999999 (out_of_range)"
  expect to_grams.behind("0.0001") == "0.0001 (out_of_range)"
}

test "a value that missed a change of unit stays flagged under a later type" {
  text = each("999999999999", "about 5")
  missed =
    rescaling(1000, 1).forward(cells.typed(number_column(1), text) else panic("it isn't empty"))
  as_text = retyping(number_column(2), text_column(3), Map()).forward(missed)
  expect as_text.text == text and as_text.flag is not none
}

test "the largest and smallest numbers survive a change of unit, or are flagged" {
  text = each("9223372036854.775807", "-9223372036854.775807", "-9223372036854.775808")
  expect rescaling(1, 1).ahead(text) == text
  expect rescaling(2, 1).ahead(text) == "{text} (out_of_range)"
}
