// What a client wants in place of a flagged value.
import error
import ./cells
import ./changes { are_in_order, Change, is_live }
import ./columns { ColumnId }
import ./design { Design }
import ./rows { Entry }
import ./versions { all_convert_to }

// `column` is one of today's, and has the flagged value `was`. `entry` is for that column, or for
// one that it came from by retypes and changes of unit alone. `versions` has both, and those
// between.
pub data Fix { column: ColumnId, was: Text, entry: Entry, versions: Set<ColumnId> }

pub spec fn Fix.is_for(self, changes: [Change]) -> Bool {
  are_in_order(changes)
    and is_live(changes, changes.size, @column)
    and @versions.has(@entry.column.id)
    and all_convert_to(@versions, changes, @column)
}

pub fn Fix.new(design: Design, column: ColumnId, was: Str, text: Str, value_in: ColumnId?) -> Fix {
  claim if succeeds {
    result.is_for(design.changes)
      and result.column == column
      and result.was == was
      and result.entry.text == text
      and result.entry.column.id == (value_in else column)
  }

  layout = design.layout(none)
  fixed = layout.columns.first_where(each => each.id == column) else fail rows.stale_repair()
  wanted = value_in else column
  typed_in = versions.find_earlier(design.changes, fixed, each => each.id == wanted)
    else fail error.with_field(
      error.bad_request("must be the fixed column, or an earlier type or unit of it"),
      "value_in",
    )
  Fix { column, was, entry: Entry { column: typed_in.column, text }, versions: typed_in.ids }
}

// Refuses a value that's too long, or would end up flagged in today's column. Neither depends on
// the row.
pub fn Fix.check_fits(self, changes: [Change]) {
  rows.check_size(@entry.text, @was)
  var cell = cells.typed(@entry.column, @entry.text) else return
  for conversion in versions.conversions_from(changes, [@entry.column.id]) {
    cell = conversion.forward(cell)
  }

  if cell.flag is some(flag) {
    fail error.with_field(error.bad_request("would be flagged as {flag.problem}"), "value")
  }
}
