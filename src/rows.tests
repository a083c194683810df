// These tests make up a table's life, with column changes, late edits and repairs in any order, and
// check the rules in NOTES.md at each step.
import random { Rng }
import ./columns { NewColumn }
import ./design { Design }
import ./numbers
import ./proposals { ChangeUnit, Combine, Proposal, Retype, Split }
import ./repairs { Finder }
import ./samples { any_proposal, pick, texts }

fn new_design() -> Design {
  Design([NewColumn { name: "a" }, NewColumn { name: "b", kind: :number }])
}

// Many proposals are refused, as when they repeat a name.
fn try_a_change(edit rng: Rng, edit design: Design) {
  layout = design.layout(none)
  design.change(layout.number, any_proposal(edit rng, layout.columns)) catch _ {}
}

fn any_layout(edit rng: Rng, design: Design) -> List<Column> {
  design.layout(1 + rng.below(design.current_number())).columns
}

fn Row.as_read(self, layout: [Column]) -> List<Entry> {
  layout.map(column => Entry { column, text: cells.displayed(column, @cell(column.id)) else "" })
}

type Action = save | fix | dismiss

// A row before and after someone who saw `seen` edits, fixes or dismisses one value.
data Step {
  design: Design,
  action: Action,
  seen: Row,
  before: Row,
  entry: Entry,
  after: Row,
  conflicts: List<Conflict> = [],
  layout: List<Column> = [],  // The one that a save was made in.
}

// The whole row is sent back, with one value changed.
fn any_edit(edit rng: Rng, design: Design, revisions: [Row]) -> Step {
  before = revisions[revisions.size - 1]
  seen = if rng.below(2) == 0 { copy before } else { pick(edit rng, revisions) }
  layout = any_layout(edit rng, design)
  var entries = seen.as_read(layout), after = copy before
  at = rng.below(entries.size)
  entries[at].text = pick(edit rng, texts)
  conflicts = after.save(design, seen, entries)
  Step { design, action: :save, seen, before, entry: entries[at], after, conflicts, layout }
}

fn Design.deleted(self) -> List<Column> {
  @changes.filter_map(change => if change is :delete(column) { column } else { none })
}

// Deals with one kind of thing on the repair list, and returns none if it has none. Merge checks
// are drawn apart, since they would crowd out the rest.
fn any_repair(edit rng: Rng, design: Design, before: Row) -> Step? {
  wants_merge = rng.below(2) == 0
  listed = Finder(design)
    .repairs("row", before)
    .filter(each => (each.problem is :check_merge) == wants_merge)
  if listed.is_empty() { return none }
  repair = pick(edit rng, listed)
  columns = design.first_columns + design.changes.flat_map(change => change.outputs())
  column = columns.last_where(each => each.id == repair.column.id) else panic("it was listed")
  var entry = Entry { column, text: repair.value }, after = copy before
  if repair.problem is :column_deleted | :check_merge {
    after.dismiss(column.id, repair.value)
    return Step { design, action: :dismiss, seen: before, before, entry, after }
  }

  if rng.below(3) > 0 { entry.text = pick(edit rng, texts) }
  after.fix(design.changes, Fix(design, column.id, repair.value, entry.text, none))
  Step { design, action: :fix, seen: before, before, entry, after }
}

// Makes up one row's history, and calls `check` after each edit, fix and dismissal. Each of its 60
// rounds tries a column change, edits the row, and may then repair it.
fn for_each_step(seed: u64, check: fn(Step)) {
  for_each_step_with(seed, (rng, design) => try_a_change(edit rng, edit design), check)
}

// The same, where `redesign` chooses the column changes.
fn for_each_step_with(seed: u64, redesign: fn(edit Rng, edit Design), check: fn(Step)) {
  var rng = random.new(seed), design = new_design(), revisions: List<Row> = [Row([])]
  for _ in 0..60 {
    redesign(edit rng, edit design)
    for edit revision in revisions { revision.catch_up(design.changes) }
    edited = any_edit(edit rng, design, revisions)
    check(edited)
    revisions.push(edited.after)

    if rng.below(2) == 0 and any_repair(edit rng, design, edited.after) is some(repaired) {
      check(repaired)
      revisions.push(repaired.after)
    }
  }
}

// The column and all that were made from it.
fn Design.heirs(self, column: ColumnId) -> Set<ColumnId> {
  var found = Set.of([column])
  for change in @changes {
    if change.inputs().any(each => found.has(each.id)) {
      found.extend(change.outputs().map(each => each.id))
    }
  }

  found
}

test "resaving any revision through any layout changes nothing" (seed: u64) {
  for_each_step(
    seed,
    step => for number in 1..=step.design.current_number() {
      var row = copy step.after
      conflicts =
        row.save(step.design, step.seen, step.seen.as_read(step.design.layout(number).columns))
      expect row == step.after and conflicts.is_empty()
    },
  )
}

test "an edit changes none of today's columns but those made from its own" (seed: u64) {
  for_each_step(seed, step => {
    heirs = step.design.heirs(step.entry.column.id)
    for column in step.design.layout(none).columns {
      expect heirs.has(column.id) or step.after.cell(column.id) == step.before.cell(column.id)
    }
  })
}

test "an edit is kept as typed, and reaches one of today's columns or the repair list" (seed: u64) {
  for_each_step(seed, step => {
    id = step.entry.column.id
    if step.action is not :dismiss and step.seen == step.before and step.after != step.before {
      expect (step.after.cell(id)?.original.text else "") == step.entry.text
      heirs = step.design.heirs(id)
      today = step.design.layout(none).columns.filter(column => heirs.has(column.id))
      has_arrived = today.any(column => step.after.cell(column.id) is not none)
        or step.after.stranded.any(column => heirs.has(column))

      // A part that the edit left alone isn't carried on.
      is_split =
        step.design.changes.any(change => change is :split(cut) and heirs.has(cut.whole.id))
      expect has_arrived or step.entry.text == "" or (is_split and step.before.cell(id) is not none)
    }
  })
}

// Whether the entry is the number that its author read in a column that has places.
fn Step.sends_back_figure(self) -> Bool {
  (column, cell) = (@entry.column, @seen.cell(@entry.column.id))
  figure = cells.displayed(column, cell) else return false
  column.places is not none
    and cell?.flag is none
    and @entry.text.trim().to_float() == figure.to_float()
}

test "a late edit is kept as typed, unless it's merged with others' work on a part" (seed: u64) {
  for_each_step(seed, step => {
    column = step.entry.column
    cell = cells.typed(column, step.entry.text)
    is_edit = step.entry.text != step.seen.shown(column.id)
      and [step.seen, step.before].all(row => not cells.are_alike(cell, row.cell(column.id)))
      and not step.sends_back_figure()
    heirs = step.design.heirs(column.id)
    may_merge = step.design.changes.any(change => {
      change is :split(cut)
        and heirs.has(cut.whole.id)
        and step.seen.halves(cut) != step.before.halves(cut)
    })

    if step.action is :save and is_edit {
      expect step.after.cell(column.id) == cell or (may_merge and not step.conflicts.is_empty())
    }
  })
}

test "a value in a number or choice column is flagged unless it's really one" (seed: u64) {
  for_each_step(
    seed,
    step => for number in 1..=step.design.current_number() {
      for column in step.design.layout(number).columns {
        cell = step.after.cell(column.id) else continue
        expect not cell.text.is_empty()
        fits = match column.kind {
          :text => true
          :number(_) => cell.text.to_float() is not none
          :choice(by_key) => by_key.values().has(cell.text)
        }

        expect fits or cell.flag is not none
      }
    },
  )
}

test "a number is displayed within half a place of its full value, and the rest as it is" (
  seed: u64,
) {
  for_each_step(
    seed,
    step => for number in 1..=step.design.current_number() {
      for column in step.design.layout(number).columns {
        cell = step.after.cell(column.id)
        text = cells.displayed(column, cell)
        if column.places is some(places) and cell is some(full) and full.flag is none {
          figure = text else panic("it isn't empty")
          expect (figure.cut('.').1 else "").size == places
          expect 2 * (millionths(figure) - millionths(full.text)).abs() <= 10.pow(6 - places)
        } else {
          expect text == cell?.text
        }
      }
    },
  )
}

fn millionths(text: Str) -> Int {
  numbers.read(text)?.units else panic("{text} isn't a number")
}

test "a row that arrives late ends up as it would have if it had come in time" (seed: u64) {
  var rng = random.new(seed), design = new_design()
  for _ in 0..rng.below(20) { try_a_change(edit rng, edit design) }
  entries = design.layout(none).columns.map(column => Entry { column, text: pick(edit rng, texts) })
  var in_time = Row(design.changes)
  _ = in_time.save(design, Row(design.changes), entries)
  as_typed = copy in_time

  for _ in 0..rng.below(40) { try_a_change(edit rng, edit design) }
  in_time.catch_up(design.changes)
  var late = Row(design.changes)
  _ = late.save(design, Row(design.changes), entries)
  expect late.cells == in_time.cells

  // The changes left the earlier layouts' values alone.
  expect as_typed.cells.all((id, cell) => in_time.cell(id) == cell)
}

fn Row.agrees_across(self, change: Change) -> Bool {
  match change {
    :add(_) | :delete(_) | :rename(_, _) | :set_places(_, _) => true
    :convert(conversion) => {
      (from, to) = (@cell(conversion.from.id), @cell(conversion.to.id))
      from.map(cell => conversion.forward(cell)) == to
        or to.map(cell => conversion.back(cell)) == from
    }
    :split(cut) | :combine(cut) => {
      (held, fresh) = (@halves(cut), @split_whole(cut))
      cells.shown(cut.join(held)) == @shown(cut.whole.id)
        or (cut.is_untouched(held.left, fresh.left) and cut.is_untouched(held.right, fresh.right))
    }
  }
}

test "no layout is left showing a value that an edit replaced" (seed: u64) {
  for_each_step(
    seed,
    step => for change in step.design.changes { expect step.after.agrees_across(change) },
  )
}

// Whether a step wrote a column. A conversion or a combination passes an edit on even if it happens
// to give the cell that was already there, and a split only passes on the parts that changed.
fn Step.wrote(self, column: ColumnId) -> Bool {
  @after.cell(column) != @before.cell(column) or @design.changes.any(change => {
    change is :convert(_) | :combine(_)
      and change.outputs()[0].id == column
      and change.inputs().any(each => @wrote(each.id))
  })
}

test "the repair list has each flag and each late edit to a deleted column, once" (seed: u64) {
  var late = Set<ColumnId>()
  for_each_step(seed, step => {
    deleted = step.design.deleted()
    for column in deleted {
      if step.wrote(column.id) { late.add(column.id) }
    }

    if step.action is :dismiss and step.entry.text == step.before.shown(step.entry.column.id) {
      late.swap_remove(step.entry.column.id)
    }

    var wanted = List<(ColumnId, Text, cells.Problem, Text, Text)>()
    for column in step.design.layout(none).columns + deleted {
      cell = step.after.cell(column.id) else continue
      problem: cells.Problem = if not deleted.has(column) {
        cell.flag?.problem else continue
      } else if late.has(column.id) {
        :column_deleted
      } else {
        continue
      }

      wanted.push((column.id, column.name, problem, cell.text, cell.original.text))
    }

    listed = Finder(step.design)
      .repairs("row", step.after)
      .filter(each => each.problem is not :check_merge)
      .map(each => (each.column.id, each.column.name, each.problem, each.value, each.original))
    expect listed.sorted_by(each => each.0) == wanted.sorted_by(each => each.0)
  })
}

test "a fix counts as newly typed, and a dismissal changes no value" (seed: u64) {
  for_each_step(seed, step => match step.action {
    :save => {}
    :fix => {
      expect step.after.cell(step.entry.column.id)
        == cells.typed(step.entry.column, step.entry.text)
      expect step.after.stranded == step.before.stranded
    }
    :dismiss => { expect step.after.cells == step.before.cells }
  })
}

// The column, and those that hold the same value under another type or unit.
fn Design.versions(self, column: ColumnId) -> Set<ColumnId> {
  var found = Set.of([column])
  for change in @changes.reversed() + @changes {
    :convert(conversion) = change else continue
    ids = [conversion.from.id, conversion.to.id]
    if ids.any(id => found.has(id)) { found.extend(ids) }
  }

  found
}

test "a fix may be typed in any version of its column, and arrives as a late edit would" (
  seed: u64,
) {
  var rng = random.new(seed)
  for_each_step(seed, step => {
    (design, before) = (step.design, step.after)
    today = design.layout(none).columns
    flagged = today.filter(column => before.cell(column.id)?.flag is not none)
    if flagged.is_empty() { return }
    (id, text) = (pick(edit rng, flagged).id, pick(edit rng, texts))
    versions = design.versions(id)
    other = rng.below(design.next_id + 1)
    if not versions.has(other) {
      expect Fix(design, id, before.shown(id), text, other) fails error.Error { status: 400, .. }
    }

    for value_in in versions {
      fix = Fix(design, id, before.shown(id), text, value_in)
      var fixed = copy before, late = Row(design.changes)
      fixed.fix(design.changes, fix)
      _ = late.save(design, Row(design.changes), [fix.entry])
      expect (fixed.cell(value_in)?.original.column else value_in) == value_in
      expect versions.all(version => fixed.cell(version) == late.cell(version))
      expect today.all(each => each.id == id or fixed.cell(each.id) == before.cell(each.id))
      expect design.changes.all(change => fixed.agrees_across(change))
      expect fixed.stranded == before.stranded and fixed.merge_checks == before.merge_checks
    }
  })
}

test "an edit reports a value that it overwrites, whichever layout showed it" (seed: u64) {
  for_each_step(seed, step => {
    column = step.entry.column
    is_overwritten = step.design.versions(column.id).any(id => {
      (seen, held) = (step.seen.cell(id), step.before.cell(id))

      // Someone may have typed the same text again, which an older layout spells differently.
      is_retyped = id < column.id and seen?.original.text == held?.original.text
      differs = seen?.text != held?.text or (seen?.flag is none) != (held?.flag is none)
      differs and not is_retyped and held != step.after.cell(id)
    })

    theirs = Conflict { column: column.name, their_value: step.before.cell(column.id)?.text }
    if is_overwritten { expect step.conflicts == [theirs] }
    if step.seen.cell(column.id) == step.before.cell(column.id) { expect step.conflicts.is_empty() }
  })
}

// The columns that come from a layout's by way of a split or a combination.
fn Design.regrouped(self, layout: [Column]) -> Set<ColumnId> {
  var reached = Set.of(layout.map(column => column.id)), found = Set<ColumnId>()
  for change in @changes {
    (from, to) = (change.inputs().map(each => each.id), change.outputs().map(each => each.id))
    if not from.any(id => reached.has(id)) { continue }
    reached.extend(to)
    if change is :split(_) | :combine(_) or from.any(id => found.has(id)) { found.extend(to) }
  }

  found
}

// A plain model of the merges that are waiting to be checked, each with its column.
fn Step.update_waiting(self, edit waiting: List<(ColumnId, Cell)>) {
  if @action is :dismiss {
    waiting.retain(((id, cell)) => id != @entry.column.id or cell.text != @entry.text)
  }

  covered = @design.regrouped(@layout)
  for column in @design.layout(none).columns.filter(each => covered.has(each.id)) {
    mine = @before.cell(column.id) else continue
    if mine.text == @after.shown(column.id) or mine.text == @seen.shown(column.id) { continue }
    in_column = waiting.filter(each => each.0 == column.id)
    if in_column.any(each => each.1.text == mine.text) { continue }
    if in_column.size == 10 { waiting.retain(each => each != in_column[0]) }
    waiting.push((column.id, mine))
  }
}

test "a newer value that's replaced across a split or a combination stays listed" (seed: u64) {
  var waiting = List<(ColumnId, Cell)>()
  for_each_step(seed, step => {
    step.update_waiting(edit waiting)
    listed = Finder(step.design).repairs("row", step.after)
    merges = listed.last_items(listed.count(each => each.problem is :check_merge))
    expect merges.map(each => (each.column.id, each.value, each.original, each.typed_in.id))
      == waiting.map(((id, cell)) => (id, cell.text, cell.original.text, cell.original.column))
  })
}

// Keeps a table small, so that the same few values are cut, converted and joined in every order.
fn try_a_regrouping(edit rng: Rng, edit design: Design) {
  layout = design.layout(none)
  if layout.number > 7 { return }
  (one, other) = (pick(edit rng, layout.columns), pick(edit rng, layout.columns))
  new = ["left", "right"].map(side => NewColumn {
    ..samples.any_column(edit rng),
    name: "{side}{layout.number}",
  })

  proposal: Proposal = match rng.below(3) {
    0 => :split(Split { column: one.name, into: [new[0], new[1]], separator: " " })
    1 => :combine(Combine { columns: [one.name, other.name], into: new[0].name, separator: " " })
    else => if one.kind is :number(_) {
      :change_unit(ChangeUnit { column: one.name, unit: "u", multiply: 1000 })
    } else {
      :retype(Retype { column: one.name, to: new[0] })
    }
  }

  design.change(layout.number, proposal) catch _ {}
}

// Rule 15 demands this of each column that holds a value which missed its conversion: some column
// that was made from it has a flag, whether that's one of today's or has been deleted.
fn Row.has_flagged_heir(self, design: Design, column: ColumnId) -> Bool {
  heirs = design.heirs(column)
  latest = design.layout(none).columns + design.deleted()
  latest.any(each => heirs.has(each.id) and @cell(each.id)?.flag is not none)
}

fn conversions_in(changes: [Change]) -> List<Conversion> {
  changes.filter_map(change => if change is :convert(conversion) { conversion } else { none })
}

fn Row.is_stuck_in(self, column: ColumnId) -> Bool { @cell(column)?.is_stuck() == true }

// With no edits, every value has gone forward, so the rule has no exceptions.
test "no column change takes the flag off a value that missed a conversion" (seed: u64) {
  var rng = random.new(seed), design = new_design(), row = Row([])
  entries = design.first_columns.map(column => Entry { column, text: pick(edit rng, texts) })
  _ = row.save(design, Row([]), entries)
  for _ in 0..30 {
    try_a_regrouping(edit rng, edit design)
    row.catch_up(design.changes)
    for id in conversions_in(design.changes).map(each => each.to.id) {
      if row.is_stuck_in(id) { expect row.has_flagged_heir(design, id) }
    }
  }
}

// Whether a conversion's new column holds a value that missed it, after this step. `had_missed` is
// the same for before it. Only a value that came forward has missed anything. One that came back
// from a later layout may be stuck here too, and rightly have no flag where it was typed.
fn Step.leaves_missed(self, conversion: Conversion, had_missed: Bool) -> Bool {
  id = conversion.to.id
  if not @after.is_stuck_in(id) or @deals_with(id) { return false }
  is_rewritten =
    @design.heirs(@entry.column.id).has(conversion.from.id) and @after.cell(id) != @before.cell(id)
  if is_rewritten { not @brings_later_value_to(id) } else { had_missed }
}

// Whether a person changed a flagged value in this column, or in one that was made from it.
fn Step.deals_with(self, column: ColumnId) -> Bool {
  edited = @entry.column.id
  @before.cell(edited)?.flag is not none
    and @after.cell(edited) != @before.cell(edited)
    and @design.heirs(column).has(edited)
}

// Whether what an older layout's edit wrote in this column really came back from a later one. A
// merge carries today's values back, and an edit of a whole repeats the parts that it leaves alone.
fn Step.brings_later_value_to(self, column: ColumnId) -> Bool {
  is_merged = @after.cell(@entry.column.id) != cells.typed(@entry.column, @entry.text)
  is_merged or @design.heirs(column).any(heir => {
    cell = @after.cell(heir) else return false
    cell.is_stuck() and cell.original.column > heir and @before.cell(heir) == cell
  })
}

test "a value that missed a conversion stays flagged until a person deals with it" (seed: u64) {
  var missed = Set<ColumnId>(), changes_seen = 0
  is_small = each(true, false)
  for_each_step_with(
    seed,
    (rng, design) => if is_small {
      try_a_regrouping(edit rng, edit design)
    } else {
      try_a_change(edit rng, edit design)
    },
    step => {
      // The row's values went forward through the changes that were made just before this step.
      for conversion in conversions_in(step.design.changes[changes_seen..]) {
        if step.before.is_stuck_in(conversion.to.id) { missed.add(conversion.to.id) }
      }

      changes_seen = step.design.changes.size
      still_missed = conversions_in(step.design.changes)
        .filter(each => step.leaves_missed(each, had_missed: missed.has(each.to.id)))
      missed = Set.of(still_missed.map(each => each.to.id))
      for id in missed { expect step.after.has_flagged_heir(step.design, id) }
    },
  )
}

test "a misfit counts as typed where the last edit typed it, whatever others typed before" (
  seed: u64,
) {
  for_each_step(seed, step => {
    Step { design, seen, before, after, entry, .. } = step
    if before.shown(entry.column.id) == seen.shown(entry.column.id) { return }
    var alone = copy seen
    _ = alone.save(design, seen, [entry])

    // Its own column, and the parts that it was cut into. A combination adds other people's text.
    var landed: List<ColumnId> = [entry.column.id]
    var reached = Set.of([entry.column.id])
    for change in design.changes {
      if change is :combine(_) or not change.inputs().any(it => reached.has(it.id)) { continue }
      reached.extend(change.outputs().map(it => it.id))
      if change is :split(cut) and after.cell(cut.whole.id) != before.cell(cut.whole.id) {
        landed.extend([cut.left.id, cut.right.id])
      }
    }

    // A merge writes older columns again, from the parts that it ended with.
    if not step.conflicts.is_empty()
        and after.cell(entry.column.id) != alone.cell(entry.column.id) {
      landed.retain(id => design.heirs(id).size == 1)
    }

    for id in landed {
      mine = alone.cell(id) else continue
      is_same_misfit = mine.flag is some(flag)
        and after.cell(id)?.flag?.problem == flag.problem
        and after.shown(id) == mine.text
      if not is_same_misfit or mine.text == seen.shown(id) { continue }
      expect after.cell(id)?.original.column == mine.original.column
    }
  })
}
