// Rules 1 and 4, for untidy values: whichever layout one part of a text is edited in, the other
// part stays just as it was. late_edits.tests has longer histories, but its words are all tidy.
import random { Rng }
import ./columns { Column, NewColumn }
import ./design { Design }
import ./parts { CutAt, Parts }
import ./proposals { Combine, Split }
import ./rows { Entry, Row }
import ./samples { pick, texts }

// A table with one split or combination, and the part that's going to be edited.
type Table { design: Design, parts: Parts, edits_left: Bool }

fn any_table(edit rng: Rng) -> Table {
  left = NewColumn { ..samples.any_column(edit rng), name: "left" }
  right = NewColumn { ..samples.any_column(edit rng), name: "right" }
  separators: List<Text> = [" ", ",", " - "]
  (separator, at) = (pick(edit rng, separators), pick(edit rng, CutAt.all))
  is_split = rng.below(2) == 0
  var design = if is_split { Design([NewColumn { name: "whole" }]) } else { Design([left, right]) }
  if is_split {
    design.change(1, :split(Split { column: "whole", into: [left, right], separator, at }))
  } else {
    design.change(1, :combine(Combine { columns: ["left", "right"], into: "whole", separator, at }))
  }

  match design.changes[0] {
    :split(made) | :combine(made) => Table { design, parts: made, edits_left: rng.below(2) == 0 }
    else => panic("it's one of those")
  }
}

fn Table.edited(self) -> Column {
  if @edits_left { @parts.left } else { @parts.right }
}

fn Table.other(self) -> Column {
  if @edits_left { @parts.right } else { @parts.left }
}

fn Table.whole_of(self, edited: Str, other: Str) -> Text {
  separator = @parts.separator
  if @edits_left { "{edited}{separator}{other}" } else { "{other}{separator}{edited}" }
}

// Returns `row` after an edit by someone who saw `seen`.
fn Table.saved(self, take row: Row, seen: Row, column: Column, text: Str) -> Row {
  _ = row.save(@design, seen, [Entry { column, text }])
  row
}

fn Table.new_row(self, whole: Str) -> Row {
  empty = Row(@design.changes)
  @saved(empty, empty, @parts.whole, whole)
}

// Each part's text, and whether it's flagged.
fn Table.parts_of(self, row: Row) -> List<(Text, Bool)> {
  [@parts.left.id, @parts.right.id].map(id => (Text(row.shown(id)), row.cell(id)?.flag is not none))
}

fn words_in(row: Row, column: Column) -> Text? { row.cell(column.id).map(cell => cell.text.trim()) }

// Whether the parts have the words that they would in a new row with the same text.
fn Table.is_cut_as_new(self, row: Row) -> Bool {
  new = @new_row(row.shown(@parts.whole.id))
  [@parts.left, @parts.right].all(part => words_in(row, part) == words_in(new, part))
}

fn any_untidy_text(edit rng: Rng) -> Text {
  spaces: List<Text> = ["", "", " ", "\t"]
  pick(edit rng, spaces) + pick(edit rng, texts[1..]) + pick(edit rng, spaces)
}

test "an edit of one part in the whole keeps the other, and others' edits of it" (seed: u64) {
  var rng = random.new(seed)
  table = any_table(edit rng)
  (whole, edited, other) = (table.parts.whole, table.edited(), table.other())
  var seen = Row(table.design.changes)
  seen = table.saved(seen, seen, other, any_untidy_text(edit rng))
  if rng.below(3) > 0 {
    seen = table.saved(seen, seen, edited, any_untidy_text(edit rng))
  }

  // Only a split is merged. A combination's whole is one of today's values, so the last edit wins.
  var held = copy seen
  if table.design.changes[0] is :split(_) and rng.below(2) == 0 {
    held = table.saved(held, seen, other, "theirs")
  }

  mine = if rng.below(2) == 0 { "mine" } else { "my{table.parts.separator}own" }
  text = table.whole_of(mine, seen.shown(other.id))
  (after, new) = (table.saved(held, seen, whole, text), table.new_row(text))
  if table.is_cut_as_new(seen) and new.shown(edited.id) != mine {
    // The edit brought a new first or last separator, so it's an edit of both parts.
    expect table.parts_of(after) == table.parts_of(new)
  } else {
    expect after.cell(other.id) == held.cell(other.id)
    expect after.shown(edited.id) == mine
  }
}

test "an edit in one part's column keeps how the other was spelled in the whole" (seed: u64) {
  var rng = random.new(seed)
  table = any_table(edit rng)
  words: List<Text> = ["1", "01", "1.0", "+1e0", "low", "LOW", "Low", "x"]
  var row = Row(table.design.changes), word = ""

  // The second may be just another spelling of the first. Today's text has to keep that too, but a
  // split's parts are today's values, and a new spelling doesn't count as an edit of them.
  times = if table.design.changes[0] is :combine(_) { 2 } else { 1 }
  for _ in 0..times {
    word = pick(edit rng, words)
    row = table.saved(row, row, table.parts.whole, table.whole_of("1", word))
  }

  row = table.saved(row, row, table.edited(), "mine")
  expect row.shown(table.parts.whole.id) == table.whole_of("mine", word)
  row = table.saved(row, row, table.edited(), "")
  expect row.shown(table.parts.whole.id) == word
}

fn any_words(edit rng: Rng, separator: Str, at_most: Int) -> Text {
  words: List<Text> = ["Al", "Roe", "5", "Low"]
  List.filled_by(rng.below(at_most + 1), _ => pick(edit rng, words)).join(separator)
}

test "an edited text is cut where a new one would be, unless its boundary was set by hand" (
  seed: u64,
) {
  var rng = random.new(seed)
  table = any_table(edit rng)
  Parts { whole, left, right, separator, .. } = table.parts
  var row = Row(table.design.changes)
  for _ in 0..30 {
    if rng.below(2) == 0 {
      part = if rng.below(2) == 0 { left } else { right }
      row = table.saved(row, row, part, any_words(edit rng, separator, at_most: 2))
    }

    text = any_words(edit rng, separator, at_most: 4)
    if text == row.shown(whole.id) { continue }
    after = table.saved(row, row, whole, text)
    if table.is_cut_as_new(row) {
      expect table.parts_of(after) == table.parts_of(table.new_row(text))
    } else if text.starts_with("{row.shown(left.id)}{separator}")
        or text.ends_with("{separator}{row.shown(right.id)}") {
      expect [left.id, right.id].any(id => after.shown(id) == row.shown(id))
    }

    row = after
  }
}
