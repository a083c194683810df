// The changes that lead from one layout to the next, and how the designer asks for them.
import error
import json { Json }
import ./clearing
import ./columns { Column, ColumnId, ColumnView, Name, NewColumn }
import ./conversions { Conversion }
import ./numbers { Factor, Number, Places, Scale }
import ./parts { CutAt, Parts, Separator }

pub type Change =
  | add(Column)
  | delete(Column)
  | rename(from: Column, to: Column)
  | convert(Conversion)
  | split(Parts)
  | combine(Parts)
  | set_places(from: Column, to: Column)

// The columns that a change takes out of the layout.
pub fn Change.inputs(self) -> List<Column> {
  match self {
    :add(_) => []
    :delete(column) | :rename(column, _) | :set_places(column, _) => [column]
    :convert(conversion) => [conversion.from]
    :split(parts) => [parts.whole]
    :combine(parts) => [parts.left, parts.right]
  }
}

// The columns that it puts in their place.
pub fn Change.outputs(self) -> List<Column> {
  match self {
    :add(column) | :rename(_, column) | :set_places(_, column) => [column]
    :delete(_) => []
    :convert(conversion) => [conversion.to]
    :split(parts) => [parts.left, parts.right]
    :combine(parts) => [parts.whole]
  }
}

// Whether the change passes no values between a column in `group` and one outside it.
pub spec fn Change.stays_within(self, group: Set<ColumnId>) -> Bool {
  match self {
    :add(_) | :delete(_) | :rename(_, _) | :set_places(_, _) => true
    :convert(conversion) => group.has(conversion.from.id) == group.has(conversion.to.id)
    :split(parts) | :combine(parts) => group.has(parts.left.id) == group.has(parts.whole.id)
      and group.has(parts.right.id) == group.has(parts.whole.id)
  }
}

// Whether each column that the change makes has an id from `low` up to `high`. A rename makes none,
// and nor does setting places.
pub spec fn Change.makes_ids_in(self, low: Int, high: Int) -> Bool {
  match self {
    :delete(_) => true
    :rename(from, to) | :set_places(from, to) => to.id == from.id
    :add(column) => low <= column.id < high
    :convert(conversion) => low <= conversion.to.id < high
    :split(parts) => low <= parts.left.id < parts.right.id < high
    :combine(parts) => low <= parts.whole.id < high
  }
}

// Whether the change makes a column with this id, or does away with one. A rename does neither,
// and nor does setting places.
pub spec fn Change.makes(self, id: ColumnId) -> Bool {
  match self {
    :delete(_) | :rename(_, _) | :set_places(_, _) => false
    :add(column) => id == column.id
    :convert(conversion) => id == conversion.to.id
    :split(parts) => id == parts.left.id or id == parts.right.id
    :combine(parts) => id == parts.whole.id
  }
}

pub spec fn Change.retires(self, id: ColumnId) -> Bool {
  match self {
    :add(_) | :rename(_, _) | :set_places(_, _) => false
    :delete(column) => id == column.id
    :convert(conversion) => id == conversion.from.id
    :split(parts) => id == parts.whole.id
    :combine(parts) => id == parts.left.id or id == parts.right.id
  }
}

pub spec fn Change.makes_any(self, ids: Set<ColumnId>) -> Bool {
  any id: ColumnId { ids.has(id) and @makes(id) }
}

pub spec fn Change.retires_any(self, ids: Set<ColumnId>) -> Bool {
  any id: ColumnId { ids.has(id) and @retires(id) }
}

// Whether a column can be in the layout that the first `done` changes lead to.
pub spec fn is_live(changes: [Change], done: Int, id: ColumnId) -> Bool {
  every at, change in changes {
    if at < done { not change.retires(id) } else { not change.makes(id) }
  }
}

// Whether each change takes columns of the layout before it, and gives those of the one after it.
// So a column is made once, before it's used, and is retired at most once.
pub spec fn are_in_order(changes: [Change]) -> Bool {
  every at, change in changes {
    match change {
      :add(column) => is_live(changes, at + 1, column.id)
      :delete(column) | :rename(column, _) | :set_places(column, _) =>
        is_live(changes, at, column.id)
      :convert(conversion) =>
        is_live(changes, at, conversion.from.id) and is_live(changes, at + 1, conversion.to.id)
      :split(parts) => is_live(changes, at, parts.whole.id)
        and is_live(changes, at + 1, parts.left.id)
        and is_live(changes, at + 1, parts.right.id)
        and parts.left.id != parts.right.id
      :combine(parts) => is_live(changes, at, parts.left.id)
        and is_live(changes, at, parts.right.id)
        and is_live(changes, at + 1, parts.whole.id)
    }
  }
}

pub spec fn Change.takes_ids_below(self, high: Int) -> Bool {
  match self {
    :add(_) => true
    :delete(column) | :rename(column, _) | :set_places(column, _) => column.id < high
    :convert(conversion) => conversion.from.id < high
    :split(parts) => parts.whole.id < high
    :combine(parts) => parts.left.id < high and parts.right.id < high
  }
}

pub fn Change.apply_to(self, edit layout: List<Column>) {
  claim every column in layout {
    @outputs().has(column) or ((old layout).has(column) and not @retires(column.id))
  }

  claim if self is :rename(from, to) | :set_places(from, to) {
    every column in layout { column.id != from.id or column == to }
  }

  gone = @inputs().map(column => column.id)
  place = layout.find_where(column => gone.has(column.id)) else layout.size
  layout.retain(column => not gone.has(column.id))
  for offset, column in take @outputs() { layout.insert(place + offset, column) }
}

pub type Proposal =
  | add(Add)
  | delete(Delete)
  | rename(Rename)
  | retype(Retype)
  | change_unit(ChangeUnit)
  | split(Split)
  | combine(Combine)
  | set_places(SetPlaces)

pub Proposal is Json { tag = :member("op") }

pub data Add { column: NewColumn }
pub data Delete { column: Name }
pub data Rename { column: Name, to: Name }
pub data Retype { column: Name, to: NewColumn, mapping: Map<Text, Name> = Map() }

pub data ChangeUnit {
  column: Name,
  unit: Name,
  subtract: Number = 0,
  multiply: Factor = 1,
  divide: Factor = 1,
  add: Number = 0,
}

pub data Split { column: Name, into: [NewColumn; 2], separator: Separator, at: CutAt = :first }

// `at` is for showing the combined text in older layouts.
pub data Combine { columns: [Name; 2], into: Name, separator: Separator, at: CutAt = :first }

// `places` has to be sent, and null takes the setting off.
pub data SetPlaces { column: Name, places: Places?? }

// Works out the change to `layout`, which the `earlier` changes led to. Any new column gets an id
// from `next_id` up.
pub fn Proposal.resolve(self, layout: [Column], earlier: [Change], next_id: ColumnId) -> Change {
  match self {
    :add(wanted) => :add(wanted.column.with_id(next_id))
    :delete(wanted) => :delete(find(layout, wanted.column))
    :rename(wanted) => {
      column = find(layout, wanted.column)
      :rename(column, Column { ..column, name: wanted.to })
    }
    :retype(wanted) => {
      from = find(layout, wanted.column)
      conversion = conversions.retyping(from, wanted.to.with_id(next_id), wanted.mapping)
      check_keeps_unit(earlier, conversion)
      :convert(conversion)
    }
    :change_unit(ChangeUnit { column, unit, subtract, multiply, divide, add }) => {
      from = find(layout, column)
      error.check(from.kind is :number(_), "only a number column has a unit")
      to = Column { id: next_id, name: from.name, kind: :number(unit), places: none }
      :convert(Conversion { from, to, method: :rescale(Scale { subtract, multiply, divide, add }) })
    }
    :split(Split { column, into, separator, at }) => {
      whole = find(layout, column)
      error.check(whole.kind is :text, "only a text column can be split")
      (left, right) = (into[0].with_id(next_id), into[1].with_id(next_id + 1))
      :split(Parts { whole, left, right, separator, at })
    }
    :combine(Combine { columns: names, into, separator, at }) => {
      (left, right) = (find(layout, names[0]), find(layout, names[1]))
      error.check(left.id != right.id, "a column can't be combined with itself")
      :combine(Parts {
        whole: Column { id: next_id, name: into, kind: :text },
        left,
        right,
        separator,
        at,
        is_new_pair: clearing.is_new_pair(earlier, left, right),
      })
    }
    :set_places(wanted) => {
      column = find(layout, wanted.column)
      error.check(column.kind is :number(_), "only a number column has places")
      places = error.check_field("change.places", wanted.places, "is needed")
      :set_places(column, Column { ..column, places })
    }
  }
}

// Otherwise 10 lb could become 10 kg by way of a text.
fn check_keeps_unit(earlier: [Change], retype: Conversion) {
  :number(new_unit) = retype.to.kind else return
  unit = last_unit(earlier, retype.from.id) else return
  if new_unit == unit { return }
  fail error.with_sentence(
    error.bad_request("the retype would skip a change of unit"),
    `its numbers are in {unit}, so retype it to that unit, and then change the unit`,
    [("unit", unit)],
  )
}

// The unit of the latest column that has one, among those that this one was converted from.
fn last_unit(earlier: [Change], column: ColumnId) -> Name? {
  var id = column
  for change in reverse earlier {
    if change is :convert(conversion) and conversion.to.id == id {
      if conversion.from.kind is :number(some(unit)) { return unit }
      id = conversion.from.id
    }
  }

  none
}

fn find(layout: [Column], name: Str) -> Column {
  columns.named(layout, name) else fail error.bad_request("the layout has no column of that name")
}

// `layout` is the one that the change made.
pub data ChangeView is Json { layout: Int, op: Text, from: List<ColumnView>, to: List<ColumnView> }

pub fn Change.view(self, layout: Int) -> ChangeView {
  op = match self {
    :add(_) => "add"
    :delete(_) => "delete"
    :rename(_, _) => "rename"
    :convert(conversion) => match conversion.method {
      :retype(_) => "retype"
      :rescale(_) => "change_unit"
    }
    :split(_) => "split"
    :combine(_) => "combine"
    :set_places(_, _) => "set_places"
  }

  ChangeView { layout, op, from: columns.views(@inputs()), to: columns.views(@outputs()) }
}
