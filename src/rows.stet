// A row's values, and how an edit changes them.
//
// A row has a cell for every column that the table has ever had, so it can be shown in any layout
// without being converted back, and each layout shows what was typed in it. An edit sets some of
// those cells, and is then carried forward through the later changes and back through the earlier
// ones. Nothing else is recomputed, so a rounded or lossy view never overwrites its source.
//
// This file has the row itself, and each of its parts has one job.
part rows/catching_up, rows/saving, rows/carrying, rows/listing_merges, rows/repairing
part rows/terms, rows/lemmas

import error
import json { Json }
import server/store
import ./baseline { Baseline }
import ./cells { Cell }
import ./changes { are_in_order, Change, is_live }
import ./columns { Column, ColumnId }
import ./conversions { Conversion }
import ./design { Design }
import ./fixes { Fix }
import ./merge_checks { is_full, is_waiting, MergeCheck }
import ./parts { Halves, Parts }
import ./selections { Selection }
import ./versions

const max_value_bytes = 4_000

pub type Row {
  cells: Map<ColumnId, Cell> = Map(),
  pub readonly stranded: List<ColumnId> = [],  // Deleted columns that a late edit gave a value.
  pub readonly changes_applied: Size = 0,  // `catch_up` fills in the columns that later ones made.
  pub readonly merge_checks: List<MergeCheck> = [],
}

pub Row is store.Row
pub Row is Equal

pub fn Row.new(changes: [Change]) -> Row { Row { changes_applied: changes.size } }

// A value that a client sent for a column. An empty text clears it.
pub data Entry { column: Column, text: Text }

pub fn Row.cell(self, column: ColumnId) -> read Cell? { @cells.get(column) }

pub fn Row.shown(self, column: ColumnId) -> Str {
  claim if @cells.get(column) is some(cell) { result == cell.text } else { result.is_empty() }

  cells.shown(@cells.get(column))
}

// The bytes of text that it has in all layouts together, and in its merge checks.
pub fn Row.text_size(self) -> Int {
  var total = 0
  for _, cell in @cells { total += cell.text.size + cell.original.text.size }
  total + @merge_checks.sum(each => each.cell.text.size + each.cell.original.text.size)
}

fn Row.set(edit self, column: ColumnId, take cell: Cell?) {
  if take cell is some(value) { @cells[column] = value } else { @cells.swap_remove(column) }
}

// A combined value may already be over the limit, and can still be edited.
pub fn check_size(text: Str, replaced: Str) {
  error.check(
    text.size <= max(max_value_bytes, replaced.size),
    "a value may have {max_value_bytes} bytes",
  )
}

fn Row.convert_forward(edit self, conversion: Conversion) {
  @set(conversion.to.id, @cell(conversion.from.id).map(cell => conversion.forward(cell)))
}

pub fn Row.halves(self, parts: Parts) -> Halves {
  Halves { left: @cell(parts.left.id), right: @cell(parts.right.id) }
}

fn Row.split_whole(self, parts: Parts) -> Halves {
  parts.split(@cell(parts.whole.id), @halves(parts))
}

fn Row.join_parts(edit self, parts: Parts) { @set(parts.whole.id, parts.join(@halves(parts))) }
