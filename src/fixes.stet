// What a client wants in place of a flagged value.
import error
import ./cells
import ./changes { Change }
import ./columns { Column, ColumnId }
import ./design { Design }
import ./rows { Entry }

// `column` is one of today's, and has the flagged value `was`. `entry` is for that column, or for
// one that it came from by retypes and changes of unit alone.
pub data Fix { column: ColumnId, was: Text, entry: Entry }

pub fn Fix.new(design: Design, column: ColumnId, was: Str, text: Str, value_in: ColumnId?) -> Fix {
  layout = design.layout(none)
  fixed = layout.columns.first_where(each => each.id == column) else fail rows.stale_repair()
  typed_in = earlier_version(design.changes, fixed, value_in else column)
    else fail error.with_field(
      error.bad_request("must be the fixed column, or an earlier type or unit of it"),
      "value_in",
    )
  Fix { column, was, entry: Entry { column: typed_in, text } }
}

// Refuses a value that's too long, or would end up flagged in today's column. Neither depends on
// the row.
pub fn Fix.check_fits(self, changes: [Change]) {
  rows.check_size(@entry.text, @was)
  var cell = cells.typed(@entry.column, @entry.text) else return
  var reached = @entry.column.id
  for change in changes {
    if change is :convert(conversion) and conversion.from.id == reached {
      cell = conversion.forward(cell)
      reached = conversion.to.id
    }
  }

  if cell.flag is some(flag) {
    fail error.with_field(error.bad_request("would be flagged as {flag.problem}"), "value")
  }
}

// Goes back from `column` through retypes and changes of unit, to the one with this id.
fn earlier_version(changes: [Change], column: Column, id: ColumnId) -> Column? {
  if column.id == id { return column }
  var reached = column.id
  for change in reverse changes {
    if change is :convert(conversion) and conversion.to.id == reached {
      if conversion.from.id == id { return conversion.from }
      reached = conversion.from.id
    }
  }

  none
}
