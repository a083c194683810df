// Columns, and how clients describe them.
import error
import json { Json }
import unicode
import ./numbers { Places }

pub type Name = Text
  where it.size <= 100 and not unicode.trim(it).is_empty(), "must be 1 to 100 bytes, and not blank"

// Values are stored under a column's id and never under its name. A table never uses an id twice.
// A column keeps its id when it's renamed or its places are set, and every other change makes
// columns with new ones.
pub type ColumnId = Int

// Ids grow with time, since a new column gets one above all that its table has used.
pub fn is_older(a: ColumnId, b: ColumnId) -> Bool { a < b }

pub type Kind =
  | text
  | number(unit: Name?)
  | choice(by_key: Map<Text, Text>)  // Each choice is under its `unicode.name_key`.

// Only a number column has `places`.
pub data Column { id: ColumnId, name: Name, kind: Kind, places: Places? = none }

pub fn Column.unit(self) -> Name? {
  if @kind is :number(unit) { unit } else { none }
}

pub type KindName = text | number | choice
pub type Choices = List<Name> where 1 <= it.size <= 200

// A column as the designer asks for it.
pub data NewColumn {
  name: Name,
  kind: KindName = :text,
  unit: Name? = none,
  choices: Choices? = none,
}

pub NewColumn is Json { kind as "type" }

pub fn NewColumn.with_id(self, id: ColumnId) -> Column {
  claim if succeeds { result.id == id }

  error.check(@unit is none or @kind is :number, "only a number column has a unit")
  error.check(@choices is none or @kind is :choice, "only a choice column has choices")
  kind: Kind = match @kind {
    :text => :text
    :number => :number(@unit)
    :choice => choice_kind(@choices else fail error.bad_request("a choice column needs choices"))
  }

  Column { id, name: @name, kind }
}

fn choice_kind(choices: Choices) -> Kind {
  var by_key = Map<Text, Text>()
  for choice in choices { by_key[unicode.name_key(choice)] = choice }
  error.check(by_key.size == choices.size, "choices must differ by more than case")
  :choice(by_key)
}

// A column as clients see it.
pub data ColumnView {
  id: ColumnId,
  name: Text,
  kind: KindName,
  unit: Text? = none,
  places: Places? = none,
  choices: List<Text>? = none,
}

pub ColumnView is Json { kind as "type" }

fn Column.view(self) -> ColumnView {
  match @kind {
    :text => ColumnView { id: @id, name: @name, kind: :text }
    :number(unit) => ColumnView { id: @id, name: @name, kind: :number, unit, places: @places }
    :choice(by_key) => ColumnView { id: @id, name: @name, kind: :choice, choices: by_key.values() }
  }
}

pub fn views(layout: [Column]) -> List<ColumnView> { layout.map(column => column.view()) }

pub spec fn have_one_name_each(layout: [Column]) -> Bool {
  every a in layout {
    every b in layout { a.id != b.id or a.name == b.name }
  }
}

pub fn named(layout: [Column], name: Str) -> read Column? {
  claim (result is not none) == layout.any(column => column.name == name)
  claim if result is some(column) { column.name == name and layout.has(column) }

  layout.first_where(column => column.name == name)
}
