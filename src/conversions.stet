// How a value passes from one column to the one that replaced it, and back.
import error
import unicode
import ./cells { Cell }
import ./clearing
import ./columns { Column, Name }
import ./numbers { Scale }

pub data Conversion { from: Column, to: Column, method: Method }

pub type Method = retype(mapping: Map<Text, Replacement>) | rescale(Scale)

// An old value, and the one that the designer wants in its place. A mapping keeps each under the
// `unicode.name_key` of `from`.
pub data Replacement { from: Text, to: Text }

pub fn retyping(from: Column, to: Column, wanted: Map<Text, Name>) -> Conversion {
  // Otherwise 5 lb could become 5 kg.
  error.check(from.kind is not :number(_) or to.kind is not :number(_), "use change_unit for that")
  var mapping = Map<Text, Replacement>()
  for old_text, new_text in wanted {
    old_cell =
      cells.typed(from, old_text) else fail error.bad_request("an empty value can't be mapped")
    new_cell = cells.place(to, new_text, old_cell.original)
    error.check(new_cell.flag is none, "the mapping gives a value that the new type can't take")
    mapping[unicode.name_key(old_cell.text)] = Replacement {
      from: old_cell.text,
      to: new_cell.text,
    }
  }

  error.check(mapping.size == wanted.size, "the mapping has the same value twice")
  Conversion { from, to, method: :retype(mapping) }
}

// Returns what a value of the old column is in the new one.
pub fn Conversion.forward(self, cell: Cell) -> Cell {
  claim cells.keeps(result, cell)
  claim (result.flag is none) == @can_convert(cell)

  if cell.is_stuck() { return clearing.carried_to(@to.id, cell) }
  match @method {
    :retype(mapping) => match replacement_for(mapping, cell.text) {
      some(text) => Cell { text, original: cell.original }
      none => cells.place(@to, cell.text, cell.original)
    }
    :rescale(scale) => rescale(scale, cell, @to)
  }
}

spec fn Conversion.can_convert(self, cell: Cell) -> Bool {
  not cell.is_stuck() and match @method {
    :retype(mapping) => mapping.has(unicode.name_key(cell.text)) or cells.fits(@to.kind, cell.text)
    :rescale(scale) => cell.flag is none
      and numbers.read(cell.text) is some(number)
      and scale.apply(number) is not none
  }
}

// Returns what a value of the new column is in the old one.
pub fn Conversion.back(self, cell: Cell) -> Cell {
  claim cells.keeps(result, cell)

  if cell.is_stuck() { return cell }
  match @method {
    :retype(mapping) => retype_back(@from, mapping, cell)
    :rescale(scale) => rescale(scale.inverse(), cell, @from)
  }
}

// A value that isn't rescaled is still in the other unit, so no later change may take it as it is.
fn rescale(scale: Scale, cell: Cell, column: Column) -> Cell {
  claim cells.keeps(result, cell)
  claim result.flag is none or result.is_stuck()

  if cell.flag is some(flag) { return cell.stuck(flag.problem, flag.raised_in) }
  number = numbers.read(cell.text) else panic("a number column flags what isn't a number")
  scaled = scale.apply(number) else return cell.stuck(:out_of_range, column.id)
  Cell { text: numbers.write(scaled), original: cell.original }
}

fn replacement_for(mapping: Map<Text, Replacement>, text: Str) -> Text? {
  if mapping.is_empty() { none } else { mapping.get(unicode.name_key(text))?.to }
}

// Prefers the same text, and then the one old value that's mapped to it. It doesn't guess among
// several.
fn retype_back(column: Column, mapping: Map<Text, Replacement>, cell: Cell) -> Cell {
  claim cells.keeps(result, cell)

  same = cells.place(column, cell.text, cell.original)
  means_another = replacement_for(mapping, same.text) is some(text) and text != cell.text
  if same.flag is none and not means_another { return same }

  sources = mapping.filter_map((_, each) => {
    if each.to != cell.text { return none }
    source = cells.place(column, each.from, cell.original)
    if source.flag is none { source.text } else { none }
  })

  if sources is [text] { return Cell { text, original: cell.original } }
  if means_another { cell.stuck(:no_equivalent, column.id) } else { same }
}
