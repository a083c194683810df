// One value in one column.
import unicode
import ./columns { Column, ColumnId, Kind }
import ./numbers

pub type Problem =
  | not_a_number
  | not_a_choice
  | no_equivalent
  | out_of_range
  | no_separator
  | column_deleted
  | check_merge

// Whether an entry with this problem is a flag, which is fixed. The others are dismissed.
pub fn Problem.is_flag(self) -> Bool { self is not :column_deleted | :check_merge }

// A flagged value gets another try at each later change, unless it's stuck. That's for one that
// would be misread if it did fit. For most problems, `raised_in` is the column that the value
// failed to reach. For `no_separator` it's a mark that decides which combination may clear the
// flag, as clearing.stet explains.
pub data Flag { problem: Problem, raised_in: ColumnId, is_stuck: Bool = false }

// What a person typed, and where.
pub data Original { text: Text, column: ColumnId }

// `text` is what the column shows, before any rounding to its places. An empty column has no Cell.
pub data Cell { text: Text, original: Original, flag: Flag? = none }

// `converted` still has what was typed for `cell`, and if it's flagged, its text wasn't touched.
pub spec fn keeps(converted: Cell, cell: Cell) -> Bool {
  converted.original == cell.original and (converted.flag is none or converted.text == cell.text)
}

pub spec fn fits(kind: Kind, text: Str) -> Bool {
  match kind {
    :text => true
    :number(_) => numbers.read(text) is not none
    :choice(by_key) => by_key.has(unicode.name_key(text))
  }
}

pub fn Cell.is_stuck(self) -> Bool { @flag is some(flag) and flag.is_stuck }

pub fn Cell.stuck(self, problem: Problem, raised_in: ColumnId) -> Cell {
  Cell { ..self, flag: Flag { problem, raised_in, is_stuck: true } }
}

// Returns the column's own spelling of a text, or why it can't take it.
fn spelling(kind: Kind, text: Str) -> Spelling {
  match kind {
    :text => :fits(text)
    :number(_) => :fits(numbers.write(numbers.read(text) else return :misfit(:not_a_number)))
    :choice(by_key) => :fits(by_key.get(unicode.name_key(text)) else return :misfit(:not_a_choice))
  }
}

type Spelling = fits(Text) | misfit(Problem)

// Puts a text in a column, and flags it if it doesn't fit.
pub fn place(column: Column, text: Str, take original: Original) -> Cell {
  claim result.original == original
  claim result.flag is none or result.text == text
  claim (result.flag is none) == fits(column.kind, text)
  claim if column.kind is :text { result.text == text }

  match spelling(column.kind, text) {
    :fits(spelled) => Cell { text: spelled, original }
    :misfit(problem) => Cell { text, original, flag: Flag { problem, raised_in: column.id } }
  }
}

pub fn typed(column: Column, text: Str) -> Cell? {
  claim (result is none) == text.is_empty()
  claim if result is some(cell) {
    cell.original.text == text and (cell.flag is none or cell.text == text)
  }

  if text.is_empty() { return none }
  place(column, text, Original { text, column: column.id })
}

// What a column without places shows, which is "" if it's empty.
pub fn shown(cell: read Cell?) -> Str {
  if cell is some(it) { it.text } else { "" }
}

// What a row is returned with. Nothing else is rounded, and the result is never stored.
pub fn displayed(column: Column, cell: read Cell?) -> Text? {
  claim if column.places is some(places)
      and cell is some(it)
      and it.flag is none
      and numbers.read(it.text) is some(full) {
    result == numbers.write_rounded(full, places)
  } else {
    result == cell?.text
  }

  rounded(column, cell) else cell?.text
}

// A flagged value stays as it was typed, even if it looks like a number.
fn rounded(column: Column, cell: read Cell?) -> Text? {
  places = try column.places
  if cell?.flag is not none { return none }
  numbers.write_rounded(try numbers.read(shown(cell)), places)
}

// Whether `text` is the figure that the column's places make of a cell, however it's spelled.
pub fn is_rounded_copy(column: Column, cell: read Cell?, text: Str) -> Bool {
  // A save skips such a text, so this is what keeps it from skipping an edit.
  claim if result {
    column.places is not none
      and cell?.flag is none
      and displayed(column, cell) is some(seen)
      and (text == seen
        or (numbers.read(text) is not none and numbers.read(text) == numbers.read(seen)))
  }

  claim if text == (displayed(column, cell) else "") { result or text == shown(cell) }

  figure = rounded(column, cell) else return false

  // The largest numbers round to a figure that's too large to read.
  text == figure or (numbers.read(text) is some(number) and numbers.read(figure) == number)
}

// Whether two cells hold the same value, however each was spelled. A flagged text wasn't converted,
// so what it means depends on the column that it was typed in.
pub fn are_alike(a: read Cell?, b: read Cell?) -> Bool {
  // A save skips a value that's alike, so this is what keeps it from skipping an edit.
  claim if result { (a?.text else "") == (b?.text else "") }
  claim if a == b { result }

  shown(a) == shown(b)
    and (a?.flag is none) == (b?.flag is none)
    and (a?.flag is none or a?.original.column == b?.original.column)
}
