// A row's values, and how an edit changes them.
//
// A row has a cell for every column that the table has ever had, so it can be shown in any layout
// without being converted back, and each layout shows what was typed in it. An edit sets some of
// those cells, and is then carried forward through the later changes and back through the earlier
// ones. Nothing else is recomputed, so a rounded or lossy view never overwrites its source.
part rows/catching_up, rows/carrying, rows/terms, rows/lemmas

import error
import json { Json }
import server/store
import ./baseline { Baseline }
import ./cells { Cell }
import ./changes { are_in_order, Change, is_live }
import ./columns { Column, ColumnId }
import ./conversions { Conversion }
import ./design { Design }
import ./fixes { Fix }
import ./merge_checks { is_full, is_waiting, MergeCheck }
import ./parts { Halves, Parts }
import ./selections { Selection }
import ./versions

const max_value_bytes = 4_000

pub type Row {
  cells: Map<ColumnId, Cell> = Map(),
  pub readonly stranded: List<ColumnId> = [],  // Deleted columns that a late edit gave a value.
  pub readonly changes_applied: Size = 0,  // `catch_up` fills in the columns that later ones made.
  pub readonly merge_checks: List<MergeCheck> = [],
}

pub Row is store.Row
pub Row is Equal

pub fn Row.new(changes: [Change]) -> Row { Row { changes_applied: changes.size } }

// A value that a client sent for a column. An empty text clears it.
pub data Entry { column: Column, text: Text }

pub data Conflict { column: Text, their_value: Text? }
pub Conflict is Json { writes_null = true }

pub fn Row.cell(self, column: ColumnId) -> read Cell? { @cells.get(column) }

pub fn Row.shown(self, column: ColumnId) -> Str {
  claim if @cells.get(column) is some(cell) { result == cell.text } else { result.is_empty() }

  cells.shown(@cells.get(column))
}

pub fn Row.has_flag_in(self, selection: Selection, column: ColumnId) -> Bool {
  @cell(column) is some(cell)
    and cell.flag is some(flag)
    and selection.has_cell(column, flag.problem, cell)
}

// The bytes of text that it has in all layouts together, and in its merge checks.
pub fn Row.text_size(self) -> Int {
  var total = 0
  for _, cell in @cells { total += cell.text.size + cell.original.text.size }
  total + @merge_checks.sum(each => each.cell.text.size + each.cell.original.text.size)
}

fn Row.set(edit self, column: ColumnId, take cell: Cell?) {
  if take cell is some(value) { @cells[column] = value } else { @cells.swap_remove(column) }
}

// Takes the values from someone who was looking at `seen`, an earlier or equal copy of this row.
// Only those that they changed count, so sending back a stale value doesn't undo anyone's edit.
// Returns the columns in which they edited a value that someone else had changed since.
pub fn Row.save(edit self, design: Design, seen: Row, entries: [Entry]) -> List<Conflict> {
  require @changes_applied == design.changes.size and seen.changes_applied == design.changes.size
  claim if entries.all(entry => seen.is_sent_back(entry)) { succeeds and identical(self, old self) }

  // An edit stays among the columns that are linked to its own. Deleting a column and adding one
  // makes no link, whatever their names. It strands no other column, and dismisses none.
  claim every group: Set<ColumnId> {
    if is_closed(design.changes, group) and edits_only(entries, seen, group) {
      @differs_only_in(old self, group)
    }
  }

  // However late it is, only a value that's too long gets it refused.
  claim succeeds == entries.all(entry => {
    entry.text.size <= max(max_value_bytes, seen.shown(entry.column.id).size)
  })

  // Unless there's a conflict, the editor's layout has just what they typed, beside what it had.
  claim every done: Int {
    if succeeds and result.is_empty() and are_of_layout(entries, design.changes, done) {
      (every entry in entries { @took(entry, seen, old self) }) and every id: ColumnId {
        if is_live(design.changes, done, id) and not names(entries, id) {
          @cell(id) == (old self).cell(id)
        }
      }
    }
  }

  // And each later change converts it in turn, up to today's columns or the repair list.
  claim every done: Int {
    if succeeds and result.is_empty() and are_of_layout(entries, design.changes, done) {
      @passes_on(old self, design.changes, done, design.changes.size)
    }
  }

  // Nobody finds a flag on anything but the very text that they sent.
  claim every done: Int {
    if succeeds and identical(seen, old self) and are_of_layout(entries, design.changes, done) {
      every entry in entries {
        @cell(entry.column.id)?.flag is none or @shown(entry.column.id) == entry.text
      }
    }
  }

  // If it replaces a value that someone else has changed, it says what theirs was.
  claim if succeeds and are_distinct(entries) {
    every entry in entries { (old self).is_reported(entry, seen, result) }
  }

  claim if succeeds and are_distinct(entries) and (old self).is_as_seen(entries, seen) {
    result.is_empty()
  }

  // A newer value that it replaces in today's layout is listed as it was shown, unless the column
  // is one of the entries' own or a mere conversion of one.
  claim every group: Set<ColumnId> {
    if succeeds and has_direct_columns(group, design.changes, entries) {
      every column in design.layout(none).columns {
        if not group.has(column.id) and @has_replaced_newer(old self, seen, column.id) {
          is_waiting(@merge_checks, column.id, (old self).shown(column.id))
        }
      }
    }
  }

  // It lists only newer values that it replaced, and drops one only from a column that has ten.
  claim every each in @merge_checks {
    (old @merge_checks).has(each)
      or (@has_replaced_newer(old self, seen, each.column)
        and (old self).cell(each.column) == some(each.cell))
  }

  claim every each in old @merge_checks {
    @merge_checks.has(each)
      or (@has_replaced_newer(old self, seen, each.column) and is_full(@merge_checks, each.column))
  }

  newer = @newer_values(design, seen, entries)
  var conflicts = List<Conflict>(), edited = Set<ColumnId>()
  for at, entry in entries {
    invariant every group: Set<ColumnId> {
      if edits_only(entries, seen, group) { covers(group, edited) }
    }

    invariant if entries.all(each => seen.is_sent_back(each)) {
      edited.is_empty() and identical(self, old self)
    }

    invariant @differs_only_in(old self, edited)
    invariant every i in 0..at {
      entries[i].text.size <= max(max_value_bytes, seen.shown(entries[i].column.id).size)
    }

    invariant every id: ColumnId {
      names(entries[..at], id) or (not edited.has(id) and @cell(id) == (old self).cell(id))
    }

    invariant if are_distinct(entries) {
      every i in 0..at { @took(entries[i], seen, old self) }
    }

    invariant if are_distinct(entries) {
      every i in 0..at { (old self).is_reported(entries[i], seen, conflicts) }
    }

    invariant if are_distinct(entries) and (old self).is_as_seen(entries, seen) {
      conflicts.is_empty()
    }

    id = entry.column.id
    if entry.text == seen.shown(id) { continue }
    check_size(entry.text, seen.shown(id))
    if cells.is_rounded_copy(entry.column, seen.cell(id), entry.text) { continue }
    cell = cells.typed(entry.column, entry.text)
    if cells.are_alike(cell, seen.cell(id)) or cells.are_alike(cell, @cell(id)) { continue }

    if @has_changed_since(seen, design.changes, entry) {
      conflicts.push(Conflict { column: entry.column.name, their_value: @cell(id)?.text })
    }

    @set(id, cell)
    edited.add(id)
  }

  // The edited columns are in the entries' layout, which is what the claims of `spread` ask for.
  prove every done: Int {
    if are_of_layout(entries, design.changes, done) { are_live(edited, design.changes, done) }
  }

  prove if identical(seen, old self) and are_distinct(entries) {
    conflicts.is_empty() and every entry in entries {
      @cell(entry.column.id)?.flag is none or @shown(entry.column.id) == entry.text
    }
  }

  baseline = if conflicts.is_empty() { none } else { Baseline(seen) }
  spec start = self
  if not edited.is_empty() { @spread(design.changes, baseline, edited) }

  // Without this, only the longer search finds the proof.
  proof edit_is_passed_on(old self, start, self, edited, design.changes)
  prove every done: Int {
    if conflicts.is_empty() and are_of_layout(entries, design.changes, done) {
      @passes_on(old self, design.changes, done, design.changes.size)
    }
  }

  spec carried = self
  @list_replaced(newer)
  proof listing_spares_the_edit(old self, carried, self, design.changes)
  conflicts
}

// Whether someone has changed the entry's value. Its own column may not show that, if their edit
// was made in a later type or unit.
fn Row.has_changed_since(self, seen: Row, changes: [Change], entry: Entry) -> Bool {
  (held, was) = (@cell(entry.column.id), seen.cell(entry.column.id))
  if held == was { return false }
  if not cells.are_alike(held, was) or held?.original.text != was?.original.text { return true }
  direct_columns(changes, [entry]).any(id => not cells.are_alike(@cell(id), seen.cell(id)))
}

// Today's values that have changed since `seen`, in column order. It leaves out the entries' own
// columns and their conversions, so an edit only reaches these by a split or a combination.
fn Row.newer_values(self, design: Design, seen: Row, entries: [Entry]) -> List<MergeCheck> {
  claim succeeds and every each in result {
    @cell(each.column) == some(each.cell) and each.cell.text != seen.shown(each.column)
  }

  claim every group: Set<ColumnId> {
    if succeeds and has_direct_columns(group, design.changes, entries) {
      every column in design.layout(none).columns {
        if not group.has(column.id) and @has_newer(seen, column.id) {
          is_waiting(result, column.id, @shown(column.id))
        }
      }
    }
  }

  // Most edits aren't late, and needn't work out today's layout.
  if @cells == seen.cells { return [] }
  direct = direct_columns(design.changes, entries)
  design.layout(none).columns.filter_map(column => {
    cell = try @cell(column.id)
    if direct.has(column.id) or cell.text == seen.shown(column.id) { return none }
    MergeCheck { column: column.id, cell }
  })
}

// The entries' columns and their later versions.
fn direct_columns(changes: [Change], entries: [Entry]) -> Set<ColumnId> {
  claim every group: Set<ColumnId> {
    if has_direct_columns(group, changes, entries) { covers(group, result) }
  }

  own = entries.map(entry => entry.column.id)
  Set.of(own + versions.conversions_from(changes, own).map(conversion => conversion.to.id))
}

// Adds a merge check for each of these values that the row no longer shows.
fn Row.list_replaced(edit self, newer: [MergeCheck]) {
  proved require every a in newer {
    every b in newer { a.column != b.column or a.cell == b.cell }
  }

  claim identical(self, Row { ..old self, merge_checks: @merge_checks })
  claim if (every each in newer { @shown(each.column) == each.cell.text }) {
    identical(self, old self)
  }

  claim every each in newer {
    @shown(each.column) == each.cell.text or is_waiting(@merge_checks, each.column, each.cell.text)
  }

  claim every each in @merge_checks {
    (old @merge_checks).has(each) or (newer.has(each) and @shown(each.column) != each.cell.text)
  }

  claim every each in old @merge_checks {
    @merge_checks.has(each)
      or (is_full(@merge_checks, each.column) and any new in newer {
        new.column == each.column and @shown(new.column) != new.cell.text
      })
  }

  for each in newer {
    if @shown(each.column) != each.cell.text { merge_checks.add(edit @merge_checks, each) }
  }
}

// Replaces a flagged value. Unlike `save`, this can accept the very text that was flagged.
pub fn Row.fix(edit self, changes: [Change], fix: Fix) {
  require @changes_applied == changes.size
  claim succeeds
    == ((old self).cell(fix.column)?.flag is not none
      and (old self).shown(fix.column) == fix.was
      and fix.entry.text.size <= max(max_value_bytes, fix.was.size))
  claim if fails { identical(self, old self) }

  // Each layout that has the entry's column has just what was typed, beside what it had.
  claim every done: Int {
    if succeeds and are_in_order(changes) and is_live(changes, done, fix.entry.column.id) {
      @cell(fix.entry.column.id) == cells.typed(fix.entry.column, fix.entry.text)
        and every other: ColumnId {
          if other != fix.entry.column.id and is_live(changes, done, other) {
            @cell(other) == (old self).cell(other)
          }
        }
    }
  }

  // Whichever column it was typed in, it changes none of today's other values.
  claim if fix.is_for(changes) { @differs_today_only_in(old self, changes, fix.column) }

  Fix { column, was, entry, .. } = fix
  proof versions_lead_to_one_column(fix, changes)
  if @cell(column)?.flag is none or @shown(column) != was { fail stale_repair() }
  check_size(entry.text, was)
  @set(entry.column.id, cells.typed(entry.column, entry.text))
  @spread(changes, none, Set.of([entry.column.id]))
}

// Takes a merge check or a late edit to a deleted column off the repair list, or both if they have
// the same column and value. Older layouts still show the late edit.
pub fn Row.dismiss(edit self, column: ColumnId, was: Str) {
  claim succeeds
    == (((old @stranded).has(column) and (old self).shown(column) == was)
      or (old @merge_checks).any(each => each.column == column and each.cell.text == was))
  claim identical(self, Row { ..old self, stranded: @stranded, merge_checks: @merge_checks })
  claim every id: ColumnId {
    @stranded.has(id) == ((old @stranded).has(id) and (id != column or @shown(id) != was))
  }

  claim @merge_checks
    == (old @merge_checks).filter(each => each.column != column or each.cell.text != was)

  is_stranded = @stranded.has(column) and @shown(column) == was
  if not is_stranded and not @merge_checks.any(each => each.is_for(column, was)) {
    fail stale_repair()
  }

  if is_stranded { @stranded.retain(id => id != column) }
  @merge_checks.retain(each => not each.is_for(column, was))
}

// The same for every such entry in `selection`. Returns how many there were.
pub fn Row.dismiss_all(edit self, selection: Selection) -> Int {
  claim identical(self, Row { ..old self, stranded: @stranded, merge_checks: @merge_checks })
  claim @stranded == (old @stranded).filter(id => {
    not (@cell(id) is some(cell) and selection.names(id, :column_deleted, cell))
  })

  claim @merge_checks
    == (old @merge_checks).filter(each => not selection.names(each.column, :check_merge, each.cell))

  waiting = @stranded.size + @merge_checks.size
  @stranded.retain(id => not selection.has_cell(id, :column_deleted, @cells[id]))
  @merge_checks.retain(each => not selection.has_cell(each.column, :check_merge, each.cell))
  waiting - @stranded.size - @merge_checks.size
}

pub fn stale_repair() -> error.Error {
  error.conflict("that isn't on the repair list any more", code: "stale_repair")
}

// A combined value may already be over the limit, and can still be edited.
pub fn check_size(text: Str, replaced: Str) {
  error.check(
    text.size <= max(max_value_bytes, replaced.size),
    "a value may have {max_value_bytes} bytes",
  )
}

fn Row.convert_forward(edit self, conversion: Conversion) {
  @set(conversion.to.id, @cell(conversion.from.id).map(cell => conversion.forward(cell)))
}

pub fn Row.halves(self, parts: Parts) -> Halves {
  Halves { left: @cell(parts.left.id), right: @cell(parts.right.id) }
}

fn Row.split_whole(self, parts: Parts) -> Halves {
  parts.split(@cell(parts.whole.id), @halves(parts))
}

fn Row.join_parts(edit self, parts: Parts) { @set(parts.whole.id, parts.join(@halves(parts))) }
