// How the designer asks for a change of columns, and how that's checked and made into a `Change`.
import error
import json { Json }
import ./changes { Change }
import ./clearing
import ./columns { Column, ColumnId, Name, NewColumn }
import ./conversions { Conversion }
import ./errors
import ./numbers { Factor, Number, Places, Scale }
import ./parts { CutAt, Parts, Separator }
import ./versions

pub type Proposal =
  | add(Add)
  | delete(Delete)
  | rename(Rename)
  | retype(Retype)
  | change_unit(ChangeUnit)
  | split(Split)
  | combine(Combine)
  | set_places(SetPlaces)

pub Proposal is Json { tag = :member("op") }

pub data Add { column: NewColumn }
pub data Delete { column: Name }
pub data Rename { column: Name, to: Name }
pub data Retype { column: Name, to: NewColumn, mapping: Map<Text, Name> = Map() }

pub data ChangeUnit {
  column: Name,
  unit: Name,
  subtract: Number = 0,
  multiply: Factor = 1,
  divide: Factor = 1,
  add: Number = 0,
}

pub data Split { column: Name, into: [NewColumn; 2], separator: Separator, at: CutAt = :first }

// `at` is for showing the combined text in older layouts.
pub data Combine { columns: [Name; 2], into: Name, separator: Separator, at: CutAt = :first }

// `places` has to be sent, and null takes the setting off.
pub data SetPlaces { column: Name, places: Places?? }

// Works out the change to `layout`, which the `earlier` changes led to. Any new column gets an id
// from `next_id` up.
pub fn Proposal.resolve(self, layout: [Column], earlier: [Change], next_id: ColumnId) -> Change {
  match self {
    :add(wanted) => :add(wanted.column.with_id(next_id))
    :delete(wanted) => :delete(find(layout, wanted.column))
    :rename(wanted) => {
      column = find(layout, wanted.column)
      :rename(column, Column { ..column, name: wanted.to })
    }
    :retype(wanted) => {
      from = find(layout, wanted.column)
      conversion = conversions.retyping(from, wanted.to.with_id(next_id), wanted.mapping)
      check_keeps_unit(earlier, conversion)
      :convert(conversion)
    }
    :change_unit(ChangeUnit { column, unit, subtract, multiply, divide, add }) => {
      from = find(layout, column)
      error.check(from.kind is :number(_), "only a number column has a unit")
      to = Column { id: next_id, name: from.name, kind: :number(unit), places: none }
      :convert(Conversion { from, to, method: :rescale(Scale { subtract, multiply, divide, add }) })
    }
    :split(Split { column, into, separator, at }) => {
      whole = find(layout, column)
      error.check(whole.kind is :text, "only a text column can be split")
      (left, right) = (into[0].with_id(next_id), into[1].with_id(next_id + 1))
      :split(Parts { whole, left, right, separator, at })
    }
    :combine(Combine { columns: names, into, separator, at }) => {
      (left, right) = (find(layout, names[0]), find(layout, names[1]))
      error.check(left.id != right.id, "a column can't be combined with itself")
      :combine(Parts {
        whole: Column { id: next_id, name: into, kind: :text },
        left,
        right,
        separator,
        at,
        is_new_pair: clearing.is_new_pair(earlier, left, right),
      })
    }
    :set_places(wanted) => {
      column = find(layout, wanted.column)
      error.check(column.kind is :number(_), "only a number column has places")
      places = error.check_field("change.places", wanted.places, "is needed")
      :set_places(column, Column { ..column, places })
    }
  }
}

// Otherwise 10 lb could become 10 kg by way of a text.
fn check_keeps_unit(earlier: [Change], retype: Conversion) {
  :number(new_unit) = retype.to.kind else return
  with_unit = versions.find_earlier(earlier, retype.from, column => column.unit() is not none)
  unit = with_unit?.column.unit() else return
  if new_unit == unit { return }
  fail errors.with_private_message(
    error.bad_request("the retype would skip a change of unit"),
    "its numbers are in {unit}, so retype it to that unit, and then change the unit",
  )
}

fn find(layout: [Column], name: Str) -> Column {
  columns.named(layout, name) else fail error.bad_request("the layout has no column of that name")
}
