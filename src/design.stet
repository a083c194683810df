// Every layout that a table has had.
import error
import unicode
import server/store
import ./changes { Change }
import ./columns { Column, ColumnId, NewColumn }
import ./proposals { Proposal }

const max_columns = 100
const max_layouts = 500

// Layout 1 is `first_columns`, and each change makes the next.
pub type Design {
  pub readonly first_columns: List<Column>,
  pub readonly changes: List<Change> = [],
  pub readonly next_id: ColumnId,
}
  claim every at, column in @first_columns { column.id == at + 1 }
  // No column has had `next_id`, or any id above it.
  claim every column in @first_columns { column.id < @next_id }
  claim every change in @changes { change.makes_ids_in(1, @next_id) }
  claim every change in @changes { change.takes_ids_below(@next_id) }
  claim @next_id >= 1
  // allow(slow-guard): there are at most 500 changes, and only the store reads a Design.
  claim changes.are_in_order(@changes)
  // allow(slow-guard): the same, and there are at most 100 first columns.
  claim every column in @first_columns { changes.is_live(@changes, 0, column.id) }

pub Design is store.Row

pub data Layout { number: Int, columns: List<Column> }

pub fn Design.new(wanted: [NewColumn]) -> Design {
  var first_columns = List<Column>()
  for index, column in wanted { first_columns.push(column.with_id(index + 1)) }
  check_columns(first_columns)
  Design { first_columns, next_id: first_columns.size + 1 }
}

pub fn Design.current_number(self) -> Int { @changes.size + 1 }

// Returns the layout with this number, or for none, the current one.
pub fn Design.layout(self, wanted: Int?) -> Layout {
  claim succeeds == (1 <= (wanted else 1) <= @changes.size + 1)
  claim if succeeds { result.number == (wanted else @changes.size + 1) }
  claim if succeeds {
    every column in result.columns {
      column.id < @next_id and changes.is_live(@changes, result.number - 1, column.id)
    }
  }

  claim if succeeds { columns.have_one_name_each(result.columns) }

  number = wanted else @current_number()
  error.check(1 <= number <= @current_number(), "the table has no such layout")
  var layout = Layout { number, columns: @first_columns }
  for done, change in @changes[..number - 1] {
    // So far, these are the columns of layout `done + 1`.
    invariant every column in layout.columns {
      column.id < @next_id and changes.is_live(@changes, done, column.id)
    }

    change.apply_to(edit layout.columns)
  }

  layout
}

pub fn Design.changes_before(self, layout: Layout) -> [Change] { @changes[..layout.number - 1] }

// Makes a new layout. A proposal names its columns, so it only means what the designer intended in
// the layout that she was looking at, which is `seen`.
pub fn Design.change(edit self, seen: Int, proposal: Proposal) {
  claim if fails { identical(self, old self) }
  claim @continues(old self)

  // Earlier layouts stay as they are, and a new column never gets the id of a deleted one.
  claim if succeeds {
    identical(@first_columns, old @first_columns)
      and @changes.size == (old @changes).size + 1
      and identical(@changes[..@changes.size - 1], (old @changes)[..])
      and @changes[@changes.size - 1].makes_ids_in(old @next_id, @next_id)
  }

  if seen != @current_number() {
    fail error.conflict("the current layout is {@current_number()}", code: "stale_layout")
  }

  if seen >= max_layouts {
    fail error.conflict("a table may have {max_layouts} layouts")
  }

  var layout = @layout(seen).columns
  change = proposal.resolve(layout, @changes, @next_id)
  change.apply_to(edit layout)
  check_columns(layout)
  for column in change.outputs() { @next_id = max(@next_id, column.id + 1) }
  @changes.push(change)
}

// Whether every layout of `earlier` is still the same in this design.
pub fn Design.continues(self, earlier: Design) -> Bool {
  @first_columns == earlier.first_columns
    and @changes.first_items(earlier.changes.size) == earlier.changes[..]
}

fn check_columns(layout: [Column]) {
  error.check(1 <= layout.size <= max_columns, "a table has 1 to {max_columns} columns")
  names = Set.of(layout.map(column => unicode.name_key(column.name)))
  error.check(names.size == layout.size, "two columns would have the same name")
}
