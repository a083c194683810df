// These tests make up a table's life, with column changes and late edits in any order, and check
// the rules in NOTES.md at each step. There are few names and values, so that they often meet.
import random { Rng }
import ./changes { Add, ChangeUnit, Combine, Delete, Proposal, Rename, Retype, Split }
import ./columns { Name, NewColumn }
import ./design { Design }

const names: List<Text> = ["a", "b", "c", "d"]

const texts: List<Text> = [
  "", "1", " 07.50", "0.000001", "999999999999", "low", "High", "Al Roe", "Mary Ann Roe", "2 low",
  " ", "é, 3",
]

fn pick<T: Copy>(edit rng: Rng, items: [T]) -> T { items[rng.below(items.size)] }

fn any_column(edit rng: Rng) -> NewColumn {
  name = pick(edit rng, names)
  match rng.below(4) {
    0 => NewColumn { name, kind: :number }
    1 => NewColumn { name, kind: :choice, choices: ["Low", "High", "1"] }
    else => NewColumn { name }
  }
}

fn any_proposal(edit rng: Rng, layout: [Column]) -> Proposal {
  (column, other) = (pick(edit rng, layout).name, pick(edit rng, layout).name)
  (new, second) = (any_column(edit rng), any_column(edit rng))
  separator = if rng.below(4) == 0 { "," } else { " " }
  at = pick(edit rng, parts.CutAt.all)
  match rng.below(10) {
    0 => :add(Add { column: new })
    1 => :delete(Delete { column })
    2 => :rename(Rename { column, to: new.name })
    3 => :retype(Retype { column, to: new })
    4 => :retype(Retype { column, to: new, mapping: Map<Text, Name>.of_pairs([("low", "1")]) })
    5 => :change_unit(ChangeUnit { column, unit: "u", multiply: 1000 })
    6 => :change_unit(ChangeUnit { column, unit: "v", divide: 3, add: 32 })
    7 => :combine(Combine { columns: [column, other], into: new.name, separator, at })
    else => :split(Split { column, into: [new, second], separator, at })
  }
}

fn new_design() -> Design {
  Design([NewColumn { name: "a" }, NewColumn { name: "b", kind: :number }])
}

// Many proposals are refused, as when they repeat a name.
fn try_a_change(edit rng: Rng, edit design: Design) {
  layout = design.layout(none)
  design.change(layout.number, any_proposal(edit rng, layout.columns)) catch _ {}
}

fn any_layout(edit rng: Rng, design: Design) -> List<Column> {
  design.layout(1 + rng.below(design.current_number())).columns
}

fn Row.as_read(self, layout: [Column]) -> List<Entry> {
  layout.map(column => Entry { column, text: @shown(column.id) })
}

// A row before and after one value is edited by someone who saw `seen`.
data Step { design: Design, seen: Row, before: Row, entry: Entry, after: Row }

fn live(seed: u64, check: fn(Step)) {
  var rng = random.new(seed), design = new_design(), revisions: List<Row> = [Row([])]
  for _ in 0..60 {
    try_a_change(edit rng, edit design)
    for edit revision in revisions { revision.catch_up(design.changes) }
    before = copy revisions[revisions.size - 1]
    seen = if rng.below(2) == 0 { copy before } else { pick(edit rng, revisions) }

    // The whole row is sent back, with one value changed.
    var entries = seen.as_read(any_layout(edit rng, design)), after = copy before
    at = rng.below(entries.size)
    entries[at].text = pick(edit rng, texts)
    _ = after.save(design.changes, seen, entries)
    check(Step { design, seen, before, entry: entries[at], after })
    revisions.push(after)
  }
}

// The column and all that were made from it.
fn Design.heirs(self, column: ColumnId) -> Set<ColumnId> {
  var found = Set.of([column])
  for change in @changes {
    if change.inputs().any(each => found.has(each.id)) {
      found.extend(change.outputs().map(each => each.id))
    }
  }

  found
}

test "resaving any revision through any layout changes nothing" (seed: u64) {
  live(
    seed,
    step => for number in 1..=step.design.current_number() {
      var row = copy step.after
      conflicts = row.save(
        step.design.changes,
        step.seen,
        step.seen.as_read(step.design.layout(number).columns),
      )
      expect row == step.after and conflicts.is_empty()
    },
  )
}

test "an edit changes none of today's columns but those made from its own" (seed: u64) {
  live(seed, step => {
    heirs = step.design.heirs(step.entry.column.id)
    for column in step.design.layout(none).columns {
      expect heirs.has(column.id) or step.after.cell(column.id) == step.before.cell(column.id)
    }
  })
}

test "an edit is kept as typed, and reaches one of today's columns or the repair list" (seed: u64) {
  live(seed, step => {
    id = step.entry.column.id
    if step.seen == step.before and step.after != step.before {
      expect (step.after.cell(id)?.original.text else "") == step.entry.text
      heirs = step.design.heirs(id)
      today = step.design.layout(none).columns.filter(column => heirs.has(column.id))
      has_arrived = today.any(column => step.after.cell(column.id) is not none)
        or step.after.stranded.any(column => heirs.has(column))

      // A part that the edit left alone isn't carried on.
      is_split =
        step.design.changes.any(change => change is :split(cut) and heirs.has(cut.whole.id))
      expect has_arrived or step.entry.text == "" or (is_split and step.before.cell(id) is not none)
    }
  })
}

test "a value in a number or choice column is flagged unless it's really one" (seed: u64) {
  live(
    seed,
    step => for number in 1..=step.design.current_number() {
      for column in step.design.layout(number).columns {
        cell = step.after.cell(column.id) else continue
        expect not cell.text.is_empty()
        fits = match column.kind {
          :text => true
          :number(_) => cell.text.to_float() is not none
          :choice(by_key) => by_key.values().has(cell.text)
        }

        expect fits or cell.flag is not none
      }
    },
  )
}

test "a row that arrives late ends up as it would have if it had come in time" (seed: u64) {
  var rng = random.new(seed), design = new_design()
  for _ in 0..rng.below(20) { try_a_change(edit rng, edit design) }
  entries = design.layout(none).columns.map(column => Entry { column, text: pick(edit rng, texts) })
  var in_time = Row(design.changes)
  _ = in_time.save(design.changes, Row(design.changes), entries)
  as_typed = copy in_time

  for _ in 0..rng.below(40) { try_a_change(edit rng, edit design) }
  in_time.catch_up(design.changes)
  var late = Row(design.changes)
  _ = late.save(design.changes, Row(design.changes), entries)
  expect late.cells == in_time.cells

  // The changes left the earlier layouts' values alone.
  expect as_typed.cells.all((id, cell) => in_time.cell(id) == cell)
}

fn Row.agrees_across(self, change: Change) -> Bool {
  match change {
    :add(_) | :delete(_) | :rename(_, _) => true
    :convert(conversion) => {
      (from, to) = (@cell(conversion.from.id), @cell(conversion.to.id))
      from.map(cell => conversion.forward(cell)) == to
        or to.map(cell => conversion.back(cell)) == from
    }
    :split(cut) | :combine(cut) => {
      (held, fresh) = (@halves(cut), @split_whole(cut))
      cells.shown(cut.join(held)) == @shown(cut.whole.id)
        or (cut.is_untouched(held.left, fresh.left) and cut.is_untouched(held.right, fresh.right))
    }
  }
}

test "no layout is left showing a value that an edit replaced" (seed: u64) {
  live(seed, step => for change in step.design.changes { expect step.after.agrees_across(change) })
}
