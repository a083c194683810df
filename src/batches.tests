// These tests give a batch every row as a candidate, as if each had matched a moment before.
import error
import random { Rng }
import server/private_rows { Private }
import server/saved_state
import ./columns { NewColumn }
import ./design { Design }
import ./proposals { Retype }
import ./repairs { Repair }
import ./rows { Entry }
import ./samples { any_proposal, pick, texts }
import ./state { Record, Sheet }

// The rows' ids are their positions.
fn table_of(design: Design, records: [Record]) -> State {
  var state = State {}
  state.sheets.put("t", Private("t", Frozen.of(Sheet { name: "jobs", design })))
  state.seats.put(("t", "ann"), :designer)
  for at, record in records { state.records.put(("t", "{at}"), Private("t", record)) }
  state
}

fn designer(state: State) -> Viewer {
  access.designer_for(state, saved_state.fake_tx("ann", Moment.epoch()), "t")
}

// Returns each batch's `done`.
fn run_all(edit state: State, repair: BulkRepair) -> List<Int> {
  var left = List.filled_by(state.records.size(), at => Text("{at}")) + ["deleted"]
  var counts = List<Int>()
  loop {
    batch =
      run(edit state, designer(state), repair, Candidates { row_ids: Set.of(left), next: none })
    counts.push(batch.done)
    last = batch.next else return counts
    left.remove_range(0, (left.find(last) else panic("a batch ends at a candidate")) + 1)
  }
}

fn first_design() -> Design {
  Design([NewColumn { name: "load", kind: :number }, NewColumn { name: "note" }])
}

// A table that has been through column changes and late edits. Its rows are often alike.
fn any_table(edit rng: Rng) -> (Design, List<Row>) {
  var design = first_design(), rows = List.filled(6, Row([]))
  for _ in 0..rng.below(40) {
    today = design.layout(none)
    design.change(today.number, any_proposal(edit rng, today.columns)) catch _ {}
    column = pick(edit rng, design.layout(1 + rng.below(design.current_number())).columns)
    entry = Entry { column, text: pick(edit rng, texts) }
    for edit row in rows {
      row.catch_up(design.changes)
      seen = if rng.below(2) == 0 { copy row } else { Row(design.changes) }
      if rng.below(3) > 0 { _ = row.save(design, seen, [entry]) }
    }
  }

  (design, rows)
}

fn group_of(entry: Repair) -> Selection {
  Selection {
    column: entry.column.id,
    problem: entry.problem,
    value: entry.value,
    typed_in: entry.typed_in.id,
  }
}

test "a bulk fix does what single fixes of its group would, and nothing else" (seed: u64) {
  var rng = random.new(seed)
  (design, rows) = any_table(edit rng)
  finder = Finder(design)
  flags = rows.flat_map(row => finder.repairs("", row)).filter(each => each.problem.is_flag())
  for chosen in flags {
    value_in = pick(edit rng, [chosen.column.id, chosen.typed_in.id])
    fix = Fix(
      design,
      chosen.column.id,
      chosen.value,
      pick(edit rng, texts),
      value_in,
    ) catch error.Error { status: 400, .. } {
      continue
    }

    var trial = Row(design.changes)
    _ = trial.save(design, Row(design.changes), [fix.entry])
    if trial.cell(fix.column)?.flag is not none {
      expect fix.check_fits(design.changes) fails error.Error { status: 400, .. }
      continue
    }

    fix.check_fits(design.changes)
    var state = table_of(design, rows.map(row => Record { revision: 1, row })), matched = 0
    counts = run_all(edit state, BulkRepair { selection: group_of(chosen), action: :fix(fix) })
    for at, row in rows {
      var wanted = Record { revision: 1, row }
      if finder.repairs("", row).any(each => group_of(each) == group_of(chosen)) {
        wanted.row.fix(design.changes, fix)
        wanted.revision = 2
        matched += 1
        expect wanted.row.cell(fix.column)?.flag is none
      }

      expect designer(state).record(state, "{at}", design.changes) == wanted
    }

    expect counts == [matched]
  }
}

test "a bulk dismissal takes off just what it names, and changes no value" (seed: u64) {
  var rng = random.new(seed)
  (design, rows) = any_table(edit rng)
  finder = Finder(design)
  waiting = rows.flat_map(row => finder.repairs("", row)).filter(each => not each.problem.is_flag())
  for chosen in waiting {
    (any_value, any_source) = (rng.below(2) == 0, rng.below(2) == 0)
    var selection = group_of(chosen), matched = 0
    if any_value { selection.value = none }
    if any_source { selection.typed_in = none }
    var state = table_of(design, rows.map(row => Record { revision: 1, row }))
    counts = run_all(edit state, BulkRepair { selection, action: :dismiss })
    for at, row in rows {
      listed = finder.repairs("", row)
      kept = listed.filter(each => {
        (each.column, each.problem) != (chosen.column, chosen.problem)
          or not (any_value or each.value == chosen.value)
          or not (any_source or each.typed_in == chosen.typed_in)
      })

      saved = designer(state).record(state, "{at}", design.changes)
      expect finder.repairs("", saved.row) == kept
      expect saved.revision == if kept == listed { 1 } else { 2 }
      for id in 1..design.next_id { expect saved.row.cell(id) == row.cell(id) }
      matched += listed.size - kept.size
    }

    expect counts == [matched]
  }
}

// Retypes the note 200 times, or else the load, which ends up a number again.
fn long_history(column: Str) -> Design {
  var design = first_design()
  for layout in 1..=200 {
    kind: columns.KindName = if column == "load" and layout % 2 == 0 { :number } else { :text }
    design.change(layout, :retype(Retype { column, to: NewColumn { name: column, kind } }))
  }

  design
}

// A row from the first layout, whose load is "heavy".
fn heavy_row(note_size: Size = 0, revision: Int = 1) -> Record {
  design = first_design()
  var row = Row([])
  _ = row.save(design, Row([]), [
    Entry { column: design.first_columns[0], text: "heavy" },
    Entry { column: design.first_columns[1], text: "x".repeat(note_size) },
  ])

  Record { revision, row }
}

// Fixes every load, and returns each batch's `done`.
fn fix_loads(design: Design, records: [Record], value: Str = "5") -> List<Int> {
  fix = Fix(design, design.layout(none).columns[0].id, "heavy", value, 1)
  var state = table_of(design, records)
  run_all(edit state, BulkRepair { selection: Selection {}, action: :fix(fix) })
}

test "a row that's large once it's converted gets a batch of its own" {
  records = [0, 0, 4_000, 4_000, 0, 0].map(size => heavy_row(size))
  expect fix_loads(long_history("note"), records) == [2, 1, 1, 2]
}

// Each layout keeps the value as it was typed, with its spaces.
test "a batch counts what a fix adds to its rows" {
  records = List.filled(7, heavy_row())
  expect fix_loads(long_history("load"), records) == [7]
  expect fix_loads(long_history("load"), records, "5".pad_end(4_000)) == [3, 3, 1]
}

test "a batch makes at most one revision expire" {
  records = [1_000, 1_001, 1_001, 1, 1].map(revision => heavy_row(revision: revision))
  expect fix_loads(first_design(), records) == [2, 1, 2]
}

test "a batch that's out of time ends" {
  start = Clock.monotonic()
  for passed in [0ms, 100ms, 300ms] { Clock.monotonic.answer_next(start + passed) }
  expect fix_loads(first_design(), List.filled(3, heavy_row())) == [2, 1]
}
