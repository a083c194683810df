// A table's columns.
import error
import unicode
import server/store
import ./columns { Column, NewColumn }

const max_columns = 100

pub type Design { pub readonly first_columns: List<Column> }
pub Design is store.Row

pub fn Design.new(wanted: [NewColumn]) -> Design {
  var first_columns = List<Column>()
  for index, column in wanted { first_columns.push(column.with_id(index + 1)) }
  check_layout(first_columns)
  Design { first_columns }
}

fn check_layout(layout: [Column]) {
  error.check(1 <= layout.size <= max_columns, "a table has 1 to {max_columns} columns")
  names = Set.of(layout.map(column => unicode.name_key(column.name)))
  error.check(names.size == layout.size, "two columns would have the same name")
}
