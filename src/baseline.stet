// What a late edit is compared with, to tell which parts of a split it changed.
//
// That's mostly the row that its author saw. But a combination may join the edited column to one
// that someone else has changed since, and their change mustn't be taken for part of the edit.
import ./cells { Cell }
import ./changes { Change }
import ./columns { ColumnId }
import ./parts { Halves, Parts }
import ./rows { Row }

pub type Baseline {
  seen: read Row,

  // The columns that such a combination leads to, as they'd be without the edit.
  mixed: Map<ColumnId, Cell?> = Map(),

  // The parts of a text that others have cut anew, and what's made from them. They no longer line
  // up with what the author saw, so the edit replaces them.
  recut: Set<ColumnId> = Set(),
}

pub fn Baseline.new(seen: Row) -> Baseline { Baseline { seen } }

fn Baseline.cell(self, column: ColumnId) -> Cell? {
  if @mixed.get(column) is some(cell) { cell } else { @seen.cell(column) }
}

fn Baseline.halves(self, parts: Parts) -> Halves {
  Halves { left: @cell(parts.left.id), right: @cell(parts.right.id) }
}

// Returns the parts for `row`'s edited whole, if one of them keeps someone else's work.
pub fn Baseline.merge(self, parts: Parts, row: Row) -> Halves? {
  if @recut.has(parts.whole.id) { return none }
  parts.merge(row.cell(parts.whole.id), @halves(parts), row.halves(parts))
}

// Whether the edit typed `new` in a part, and `row` has something else there, even if it reads the
// same.
pub fn Baseline.replaces(self, row: Row, part: ColumnId, new: read Cell?) -> Bool {
  cells.shown(new) != cells.shown(@cell(part)) and not cells.are_alike(new, row.cell(part))
}

// Goes through a change just before `row` does. The edit has reached the columns in `reached`.
pub fn Baseline.follow(edit self, change: Change, row: Row, reached: Set<ColumnId>) {
  if change.inputs().any(column => @recut.has(column.id) and reached.has(column.id)) {
    @recut.extend(change.outputs().map(column => column.id))
  }

  match change {
    :add(_) | :delete(_) | :rename(_, _) | :set_places(_, _) => {}
    :convert(conversion) => if @mixed.has(conversion.from.id) {
      @mixed[conversion.to.id] = @cell(conversion.from.id).map(cell => conversion.forward(cell))
    }
    :split(parts) => if reached.has(parts.whole.id) {
      if @mixed.has(parts.whole.id) {
        halves = parts.split(@cell(parts.whole.id), @halves(parts))
        @mixed[parts.left.id] = halves.left
        @mixed[parts.right.id] = halves.right
      }

      if parts.was_cut_anew(@halves(parts), row.halves(parts)) {
        @recut.extend([parts.left.id, parts.right.id])
      }
    }
    :combine(parts) => if reached.has(parts.left.id) or reached.has(parts.right.id) {
      var halves = @halves(parts)
      if not reached.has(parts.left.id) { halves.left = row.cell(parts.left.id) }
      if not reached.has(parts.right.id) { halves.right = row.cell(parts.right.id) }
      if halves != @seen.halves(parts) { @mixed[parts.whole.id] = parts.join(halves) }
    }
  }
}
