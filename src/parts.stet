// How a text in one column relates to its two parts in others. A split goes from the whole to the
// parts and a combination goes the other way, so each is the other's way back.
import unicode
import ./cells { Cell, Original }
import ./columns { Column }

pub type Separator = Text where 1 <= it.size <= 100

// Which separator to cut at, if a text has several.
pub type CutAt = first | last

// `whole` is a text column.
pub data Parts { whole: Column, left: Column, right: Column, separator: Separator, at: CutAt }

pub data Halves { left: Cell? = none, right: Cell? = none }

// A text that can't be cut in two goes in the left column as it is, and is flagged.
pub fn Parts.split(self, whole: read Cell?) -> Halves {
  claim match whole {
    none => result.left is none and result.right is none
    some(cell) => result.left is some(left)
      and (result.right is not none or (left.flag is not none and cells.keeps(left, cell)))
  }

  cell = whole else return Halves {}
  if cell.is_stuck() { return Halves { left: cell } }
  (left, right) = @cut(unicode.trim(cell.text))
    else return Halves { left: cell.stuck(:no_separator, @right.id) }
  Halves { left: @place(@left, left), right: @place(@right, right) }
}

fn Parts.cut(self, text: Str) -> (Text, Text)? {
  (left, right) = match @at {
    :first => text.cut_text(@separator)
    :last => text.cut_last_text(@separator)
  }

  both_trimmed(left, try right)
}

fn both_trimmed(left: Str, right: Str) -> (Text, Text)? {
  pair: (Text, Text) = (unicode.trim(left), unicode.trim(right))
  if pair.0.is_empty() or pair.1.is_empty() { none } else { pair }
}

fn Parts.place(self, column: Column, part: Str) -> Cell {
  cells.place(column, part, Original { text: part, column: @whole.id })
}

// A text column can take anything, so only a stuck part leaves the whole flagged.
pub fn Parts.join(self, halves: Halves) -> Cell? {
  claim (result is none) == (halves.left is none and halves.right is none)

  left = halves.left.map(cell => @loosened(cell))
  right = halves.right.map(cell => @loosened(cell))
  (some(first), some(second)) = (left, right) else return left else right
  flagged = if first.flag is not none { first } else { second }
  Cell {
    text: "{first.text}{@separator}{second.text}",
    original: Original {
      text: "{first.original.text}{@separator}{second.original.text}",
      column: if flagged.flag is none { @whole.id } else { flagged.original.column },
    },
    flag: flagged.flag,
  }
}

fn Parts.loosened(self, cell: Cell) -> Cell {
  if cell.is_stuck() and not @is_unsplit(cell) { cell } else { Cell { ..cell, flag: none } }
}

// Whether this is a whole text that had nothing to give the right column.
fn Parts.is_unsplit(self, cell: read Cell?) -> Bool {
  cell?.flag is some(flag) and flag.problem is :no_separator and flag.raised_in == @right.id
}

// Whether an edit of the whole left a part as it was. If so, the part keeps its cell, along with
// its flag and the more exact values that later columns may have.
pub fn Parts.is_untouched(self, held: read Cell?, new: read Cell?) -> Bool {
  cells.shown(new) == cells.shown(held)
    and @is_unsplit(new) == @is_unsplit(held)
    and (new?.flag is none or held?.flag is not none)
}
