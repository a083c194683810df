import ./columns { NewColumn }

fn number_column() -> Column { NewColumn { name: "load", kind: :number }.with_id(1) }

fn choice_column() -> Column {
  NewColumn { name: "rush", kind: :choice, choices: ["Low", "Très haut"] }.with_id(2)
}

test "a number is spelled one way" {
  (text, spelled) = each(
    (" 007.50 ", "7.5"),
    ("+1e3", "1000"),
    ("-0", "0"),
    ("-.000001", "-0.000001"),
    ("999999999999.999999", "999999999999.999999"),
  )

  expect typed(number_column(), text)
    == Cell { text: spelled, original: Original { text, column: 1 } }
}

test "what isn't exactly a number is kept as typed, and flagged" {
  text = each(" about 5 ", "1,5", "1,000", " ", "NaN", "0.0000001", "1e13", "5 kg")
  expect typed(number_column(), text) is some(cell)
    and cell.text == text
    and cell.flag?.problem == :not_a_number
}

test "a choice is found whatever its case and the spaces around it" {
  expect typed(choice_column(), " TRÈS HAUT")?.text == "Très haut"
  expect typed(choice_column(), "Lo ") is some(cell)
    and cell.text == "Lo "
    and cell.flag?.problem == :not_a_choice
}
