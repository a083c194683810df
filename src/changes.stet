// The changes that lead from one layout to the next, as they're stored. proposals.stet makes them.
import ./columns { Column, ColumnId }
import ./conversions { Conversion }
import ./parts { Parts }

pub type Change =
  | add(Column)
  | delete(Column)
  | rename(from: Column, to: Column)
  | convert(Conversion)
  | split(Parts)
  | combine(Parts)
  | set_places(from: Column, to: Column)

// The columns that a change takes out of the layout.
pub fn Change.inputs(self) -> List<Column> {
  match self {
    :add(_) => []
    :delete(column) | :rename(column, _) | :set_places(column, _) => [column]
    :convert(conversion) => [conversion.from]
    :split(parts) => [parts.whole]
    :combine(parts) => [parts.left, parts.right]
  }
}

// The columns that it puts in their place.
pub fn Change.outputs(self) -> List<Column> {
  match self {
    :add(column) | :rename(_, column) | :set_places(_, column) => [column]
    :delete(_) => []
    :convert(conversion) => [conversion.to]
    :split(parts) => [parts.left, parts.right]
    :combine(parts) => [parts.whole]
  }
}

// Whether the change passes no values between a column in `group` and one outside it.
pub spec fn Change.stays_within(self, group: Set<ColumnId>) -> Bool {
  match self {
    :add(_) | :delete(_) | :rename(_, _) | :set_places(_, _) => true
    :convert(conversion) => group.has(conversion.from.id) == group.has(conversion.to.id)
    :split(parts) | :combine(parts) => group.has(parts.left.id) == group.has(parts.whole.id)
      and group.has(parts.right.id) == group.has(parts.whole.id)
  }
}

// Whether each column that the change makes has an id from `low` up to `high`. A rename makes none,
// and nor does setting places.
pub spec fn Change.makes_ids_in(self, low: Int, high: Int) -> Bool {
  match self {
    :delete(_) => true
    :rename(from, to) | :set_places(from, to) => to.id == from.id
    :add(column) => low <= column.id < high
    :convert(conversion) => low <= conversion.to.id < high
    :split(parts) => low <= parts.left.id < parts.right.id < high
    :combine(parts) => low <= parts.whole.id < high
  }
}

// Whether the change makes a column with this id, or does away with one. A rename does neither,
// and nor does setting places.
pub spec fn Change.makes(self, id: ColumnId) -> Bool {
  match self {
    :delete(_) | :rename(_, _) | :set_places(_, _) => false
    :add(column) => id == column.id
    :convert(conversion) => id == conversion.to.id
    :split(parts) => id == parts.left.id or id == parts.right.id
    :combine(parts) => id == parts.whole.id
  }
}

pub spec fn Change.retires(self, id: ColumnId) -> Bool {
  match self {
    :add(_) | :rename(_, _) | :set_places(_, _) => false
    :delete(column) => id == column.id
    :convert(conversion) => id == conversion.from.id
    :split(parts) => id == parts.whole.id
    :combine(parts) => id == parts.left.id or id == parts.right.id
  }
}

pub spec fn Change.makes_any(self, ids: Set<ColumnId>) -> Bool {
  any id: ColumnId { ids.has(id) and @makes(id) }
}

pub spec fn Change.retires_any(self, ids: Set<ColumnId>) -> Bool {
  any id: ColumnId { ids.has(id) and @retires(id) }
}

// Whether a column can be in the layout that the first `done` changes lead to.
pub spec fn is_live(changes: [Change], done: Int, id: ColumnId) -> Bool {
  every at, change in changes {
    if at < done { not change.retires(id) } else { not change.makes(id) }
  }
}

// Whether each change takes columns of the layout before it, and gives those of the one after it.
// So a column is made once, before it's used, and is retired at most once.
pub spec fn are_in_order(changes: [Change]) -> Bool {
  every at, change in changes {
    match change {
      :add(column) => is_live(changes, at + 1, column.id)
      :delete(column) | :rename(column, _) | :set_places(column, _) =>
        is_live(changes, at, column.id)
      :convert(conversion) =>
        is_live(changes, at, conversion.from.id) and is_live(changes, at + 1, conversion.to.id)
      :split(parts) => is_live(changes, at, parts.whole.id)
        and is_live(changes, at + 1, parts.left.id)
        and is_live(changes, at + 1, parts.right.id)
        and parts.left.id != parts.right.id
      :combine(parts) => is_live(changes, at, parts.left.id)
        and is_live(changes, at, parts.right.id)
        and is_live(changes, at + 1, parts.whole.id)
    }
  }
}

pub spec fn Change.takes_ids_below(self, high: Int) -> Bool {
  match self {
    :add(_) => true
    :delete(column) | :rename(column, _) | :set_places(column, _) => column.id < high
    :convert(conversion) => conversion.from.id < high
    :split(parts) => parts.whole.id < high
    :combine(parts) => parts.left.id < high and parts.right.id < high
  }
}

pub fn Change.apply_to(self, edit layout: List<Column>) {
  claim every column in layout {
    @outputs().has(column) or ((old layout).has(column) and not @retires(column.id))
  }

  claim if self is :rename(from, to) | :set_places(from, to) {
    every column in layout { column.id != from.id or column == to }
  }

  gone = @inputs().map(column => column.id)
  place = layout.find_where(column => gone.has(column.id)) else layout.size
  layout.retain(column => not gone.has(column.id))
  for offset, column in take @outputs() { layout.insert(place + offset, column) }
}
