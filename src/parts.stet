// How a text in one column relates to its two parts in others. A split goes from the whole to the
// parts and a combination goes the other way, so each is the other's way back.
import unicode
import ./cells { Cell, Original }
import ./clearing
import ./columns { Column }

pub type Separator = Text where 1 <= it.size <= 100

// Which separator to cut at, if a text has several.
pub type CutAt = first | last

// `whole` is a text column.
pub data Parts {
  whole: Column,
  left: Column,
  right: Column,
  separator: Separator,
  at: CutAt,
  is_new_pair: Bool = false,  // clearing.stet sets and explains this.
}

pub data Halves { left: Cell? = none, right: Cell? = none }

// Whether the left column has the whole text, so there's no boundary. That's so for any stuck text,
// whatever its flag is.
fn Halves.is_all_in_left(self) -> Bool {
  @right is none and @left is some(left) and left.is_stuck()
}

// A text that can't be cut in two goes in the left column as it is, and is flagged. `known` is
// the parts of the text that this one replaces.
pub fn Parts.split(self, whole: read Cell?, known: Halves) -> Halves {
  claim match whole {
    none => result.left is none and result.right is none
    some(cell) => result.left is some(left)
      and (result.right is not none or (left.flag is not none and cells.keeps(left, cell)))
  }

  cell = whole else return Halves {}
  if cell.is_stuck() { return Halves { left: clearing.carried_to_left(self, cell) } }
  (left, right) = @cut(cell.text, known)
    else return Halves { left: clearing.flag_uncut(self, cell) }
  Halves { left: @place(@left, left), right: @place(@right, right) }
}

// Someone may have put "Mary Ann" and "Smith " in their columns by hand. So this takes the cut that
// keeps the most known parts just as they are, spaces and all, and the usual one in a tie. Unless
// they set the boundary, it differs from the usual one only in those spaces.
fn Parts.cut(self, text: Str, known: Halves) -> (Text, Text)? {
  (left, right) = (cells.shown(known.left), cells.shown(known.right))
  trimmed = unicode.trim(text)
  usual = @usual_cut(trimmed)
  if known.is_all_in_left() { return usual }
  var cuts = List<(Text, Text)>()
  if usual is some(cut) { cuts.push(cut) }
  for whole in [text, trimmed] {
    if whole.strip_prefix("{left}{@separator}") is some(rest) {
      cuts.push((left, unicode.trim(rest)))
    }

    if whole.strip_suffix("{@separator}{right}") is some(rest) {
      cuts.push((unicode.trim(rest), right))
    }
  }

  cuts.retain(cut => not cut.0.is_empty() and not cut.1.is_empty())
  if not @is_cut_by_hand(known) { cuts.retain(cut => usual == trim_both(cut.0, cut.1)) }
  cuts.max_by(cut => [cut.0 == left, cut.1 == right].count(is_kept => is_kept))
}

// Whether the boundary isn't where a new text would have it. One that can't be cut would be all in
// the left column.
fn Parts.is_cut_by_hand(self, known: Halves) -> Bool {
  whole = @join(known) else return false
  usual = @usual_cut(unicode.trim(whole.text)) else return known.right is not none
  (some(left), some(right)) = (known.left, known.right) else return true
  usual != trim_both(@spelling(@left, left), @spelling(@right, right))
}

fn trim_both(left: Str, right: Str) -> (Text, Text) { (unicode.trim(left), unicode.trim(right)) }

fn Parts.usual_cut(self, text: Str) -> (Text, Text)? {
  (left, right) = match @at {
    :first => text.cut_text(@separator)
    :last => text.cut_last_text(@separator)
  }

  pair = trim_both(left, try right)
  if pair.0.is_empty() or pair.1.is_empty() { none } else { pair }
}

fn Parts.place(self, column: Column, part: Str) -> Cell {
  cells.place(column, part, Original { text: part, column: @whole.id })
}

// A text column can take anything, so only a stuck part leaves the whole flagged.
pub fn Parts.join(self, halves: Halves) -> Cell? {
  claim (result is none) == (halves.left is none and halves.right is none)

  // Neither part is altered or left out, and nor is what was typed for it.
  claim if result is some(whole) {
    match (halves.left, halves.right) {
      (some(a), some(b)) => @is_joined(whole.text, @spelling(@left, a), @spelling(@right, b))
        and @is_joined(whole.original.text, a.original.text, b.original.text)
      (some(a), none) => whole.text == @spelling(@left, a) and whole.original == a.original
      (none, some(b)) => whole.text == @spelling(@right, b) and whole.original == b.original
      (none, none) => false
    }
  }

  left = halves.left.map(cell => @loosened(@left, cell))
  right = halves.right.map(cell => @loosened(@right, cell))
  (some(first), some(second)) = (left, right) else return left else right
  flagged = if clearing.takes_right_flag(self, first, second) { second } else { first }
  Cell {
    text: "{first.text}{@separator}{second.text}",
    original: Original {
      text: "{first.original.text}{@separator}{second.original.text}",
      column: if flagged.flag is none { @whole.id } else { flagged.original.column },
    },
    flag: flagged.flag,
  }
}

spec fn Parts.is_joined(self, whole: Str, left: Str, right: Str) -> Bool {
  whole.bytes == left.bytes + @separator.bytes + right.bytes
}

// A part as it is in the whole.
fn Parts.loosened(self, column: Column, part: Cell) -> Cell {
  flag = if part.is_stuck() and not clearing.is_cleared_by(self, part) { part.flag } else { none }
  Cell { text: @spelling(column, part), original: part.original, flag }
}

// How the whole spells a part. If someone typed "9:05" there, that's "05", though a number column
// shows 5.
fn Parts.spelling(self, column: Column, part: Cell) -> Text {
  claim result == part.text or (part.original.column == @whole.id and result == part.original.text)

  is_from_whole =
    part.original.column == @whole.id and @place(column, part.original.text).text == part.text
  if is_from_whole { part.original.text } else { part.text }
}

// Whether an edit of the whole spells a part in another way, even if its value is the same.
pub fn Parts.is_respelled(self, column: Column, held: read Cell?, new: read Cell?) -> Bool {
  held is some(a) and new is some(b) and @spelling(column, a) != @spelling(column, b)
}

// Whether an edit of the whole left a part as it was. If so, the part keeps its cell, along with
// its flag and the more exact values that later columns may have.
pub fn Parts.is_untouched(self, held: read Cell?, new: read Cell?) -> Bool {
  // Otherwise a save would drop an edit of the part, or its flag.
  claim if result { (new?.text else "") == (held?.text else "") }
  claim if new?.flag is not none and held?.flag is none { not result }
  claim if new?.is_stuck() == true and held?.is_stuck() != true { not result }
  claim if new == held { result }

  cells.shown(new) == cells.shown(held)
    and clearing.mark_at_stake(self, new) == clearing.mark_at_stake(self, held)
    and (new?.flag is none or held?.flag is not none)
    and (new?.is_stuck() != true or held?.is_stuck() == true)
}

// Merges a late edit of the whole with other people's edits of its parts. Its author saw the parts
// as `seen`, and they're now `held`. Returns none unless they changed a part that the edit didn't.
pub fn Parts.merge(self, whole: read Cell?, seen: Halves, held: Halves) -> Halves? {
  if @was_cut_anew(seen, held) { return none }
  edited = @split(whole, seen)
  keeps_left = @is_untouched(seen.left, edited.left) and not @is_untouched(seen.left, held.left)
  keeps_right =
    @is_untouched(seen.right, edited.right) and not @is_untouched(seen.right, held.right)
  if not keeps_left and not keeps_right { return none }
  Halves {
    left: if keeps_left { held.left } else { edited.left },
    right: if keeps_right { held.right } else { edited.right },
  }
}

// Whether text seems to have gone from one part to the other, which a merge would repeat or drop.
pub fn Parts.was_cut_anew(self, seen: Halves, held: Halves) -> Bool {
  if @is_untouched(seen.left, held.left) or @is_untouched(seen.right, held.right) { return false }
  left_gain = @piece_count(held.left) - @piece_count(seen.left)
  right_gain = @piece_count(held.right) - @piece_count(seen.right)
  seen.is_all_in_left() or left_gain.sign() * right_gain.sign() < 0
}

fn Parts.piece_count(self, part: read Cell?) -> Int {
  if part is some(cell) { cell.text.count(@separator) + 1 } else { 0 }
}
