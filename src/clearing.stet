// Which combination may clear a flag.
//
// A text that can't be cut goes whole in the left column, flagged `no_separator`. It's stuck, so it
// misses every later conversion: "1200" stays "1200" when its column goes from pounds to kilograms.
// Joining the very two columns that it was cut for just gives the text back, so that clears the
// flag. Any other join keeps it, or those pounds would pass for kilograms (rule 15).
//
// A join only sees cells, so each cut leaves a mark in the flag's `raised_in`, and a join clears
// only a flag that has its own mark. That goes for both directions, since on the way back to older
// layouts a combination cuts and a split joins. A mark is a column's id, so it also tells which of
// two changes came first. No other module interprets it.
import ./cells { Cell, Flag }
import ./changes { Change }
import ./columns { Column, ColumnId }
import ./parts { Parts }

// Whether combining these columns would do anything but undo one of the `earlier` splits. A column
// keeps its id through renames and settings of places, and through nothing else.
pub fn is_new_pair(earlier: [Change], left: Column, right: Column) -> Bool {
  not earlier.any(change => {
    change is :split(parts) and parts.left.id == left.id and parts.right.id == right.id
  })
}

// A split's mark is its right column. A combination that undoes the split shares that mark, and any
// other has one of its own. One that was stored without `is_new_pair` goes by its right column
// whatever became of the left, since it has to go on giving the same values.
fn mark_of(parts: Parts) -> ColumnId {
  if parts.is_new_pair { parts.whole.id } else { parts.right.id }
}

// A stuck flag with any other problem has no mark, so no join clears it.
fn mark_on(cell: read Cell?) -> ColumnId? {
  if cell?.flag is some(flag) and flag.problem is :no_separator { flag.raised_in } else { none }
}

// Flags a text that `parts` can't cut.
pub fn flag_uncut(parts: Parts, whole: Cell) -> Cell { whole.stuck(:no_separator, mark_of(parts)) }

// Whether joining `parts` clears this part's flag.
pub fn is_cleared_by(parts: Parts, part: Cell) -> Bool { mark_on(part) == mark_of(parts) }

// A stuck cell, as it goes on to the newer `column` unconverted. An edit of an older layout may
// bring along a text that a still later combination couldn't cut, with that combination's mark. Now
// that the text has missed a change, it's given an earlier mark, so the combination won't clear it.
pub fn carried_to(column: ColumnId, stuck: Cell) -> Cell {
  flag = stuck.flag.map(it => Flag { ..it, raised_in: min(it.raised_in, column) })
  Cell { ..stuck, flag }
}

// A stuck text, as it goes in the left column without being cut. At a split, it misses a change. At
// a combination it's only on its way back to an older layout, so it keeps its mark.
pub fn carried_to_left(parts: Parts, stuck: Cell) -> Cell {
  is_split = columns.is_older(parts.whole.id, parts.left.id)
  if is_split { carried_to(parts.left.id, stuck) } else { stuck }
}

// Whether a joined text takes its right part's flag, and not its left's. It can have only one, so a
// left flag that a later combination would clear gives way, or the right's would be lost with it.
pub fn takes_right_flag(parts: Parts, left: Cell, right: Cell) -> Bool {
  is_cleared_later = mark_on(left) is some(mark) and columns.is_older(parts.whole.id, mark)
  left.flag is none or (right.flag is not none and is_cleared_later)
}

// The part's mark, if an edit of the whole decides whether it keeps that. Such an edit cuts the
// text anew, so it deals with this cut's flag, and with that of the split that made the right
// column.
pub fn mark_at_stake(parts: Parts, part: read Cell?) -> ColumnId? {
  mark = try mark_on(part)
  if mark == mark_of(parts) or mark == parts.right.id { mark } else { none }
}
