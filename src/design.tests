import ./conversions
import ./numbers
import ./proposals { ChangeUnit, Rename, Retype, SetPlaces }
import ./rows { Entry, Row }

test "a table may have 500 layouts, and no more" {
  var design = Design([NewColumn { name: "who" }])
  rename = Proposal.rename(Rename { column: "who", to: "who" })
  for layout in 1..500 { design.change(layout, rename) }
  expect design.change(500, rename) fails error.Error { status: 409, .. }
  expect design.current_number() == 500
}

table Unit | per_kilogram: numbers.Factor | two_kilograms: Str {
  kg       | 1                            | "2"
  g        | 1_000                        | "2000"
  mg       | 1_000_000                    | "2000000"
}

// What a designer does to a table's one column. Its value is 2 kg.
type Move = to_text | to_choice | to_number(Unit?) | to_unit(Unit) | rename | set_places

fn Move.proposal(self, column: Column, unit: Unit) -> Proposal {
  name = column.name
  choices: columns.Choices = ["2", "2000", "2000000"]
  match self {
    :to_text => :retype(Retype { column: name, to: NewColumn { name } })
    :to_choice => :retype(Retype { column: name, to: NewColumn { name, kind: :choice, choices } })
    :to_number(to) => :retype(Retype {
      column: name,
      to: NewColumn { name, kind: :number, unit: to.map(it => columns.Name(it.name)) },
    })
    :to_unit(to) => :change_unit(ChangeUnit {
      column: name,
      unit: to.name,
      multiply: to.per_kilogram,
      divide: unit.per_kilogram,
    })
    :rename => :rename(Rename { column: name, to: if name == "a" { "b" } else { "a" } })
    :set_places => :set_places(SetPlaces { column: name, places: some(1) })
  }
}

test "no changes to a column make its number stand for another amount" (moves: List<Move>) {
  var design = Design([NewColumn { name: "a", kind: :number, unit: "kg" }])
  var row = Row([]), unit = Unit.kg
  _ = row.save(design, Row([]), [Entry { column: design.first_columns[0], text: "2" }])
  for move in moves.first_items(50) {
    (number, column) = (design.current_number(), design.layout(none).columns[0])
    design.change(number, move.proposal(column, unit)) catch _ {}
    is_made = design.current_number() > number
    if is_made and move is :to_unit(to) { unit = to }

    row.catch_up(design.changes)
    today = design.layout(none).columns[0]
    if today.kind is :number(name) {
      expect Unit.from_name(name else "")?.two_kilograms == row.shown(today.id)
    }

    // There's always a way back to a number.
    if move == :to_number(unit) and column.kind is not :number(_) { expect is_made }
  }
}

test "a retype that's already stored keeps its values, and the latest unit still counts" {
  (stored, latest) = each<(Unit?, Unit)>((:g, :g), (none, :kg))
  var design = Design([NewColumn { name: "a", kind: :number, unit: "kg" }]), row = Row([])
  _ = row.save(design, Row([]), [Entry { column: design.first_columns[0], text: "2" }])
  design.change(1, Move.to_text.proposal(design.first_columns[0], :kg))
  text = design.layout(none).columns[0]
  number = Column { ..text, id: 3, kind: :number(stored.map(it => columns.Name(it.name))) }
  skip = Change.convert(conversions.retyping(text, number, Map()))
  design = Design { ..design, changes: design.changes + [skip], next_id: 4 }
  row.catch_up(design.changes)
  expect row.shown(3) == "2" and row.cell(3)?.flag is none

  design.change(3, Move.to_text.proposal(number, :kg))
  for unit in Unit.all.filter(it => it != latest) {
    expect design.change(4, Move.to_number(unit).proposal(text, :kg)) fails error.Error {
      status: 400,
      ..,
    }
  }

  design.change(4, Move.to_number(latest).proposal(text, :kg))
}
