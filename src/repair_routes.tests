import server/private_rows { Private }
import server/saved_state
import ./columns { NewColumn }
import ./design { Design }
import ./requests { PageSize }
import ./rows { Entry, Row }
import ./state { Record, Sheet }

type Flags = Int where 0 <= it <= 3
type ValueSize = Int where 0 <= it <= 4_000
type Rows = List<Flags> where it.size <= 12

// Adds a table of three number columns, with as many flags in each row as `flags` says.
fn add_table(edit state: State, id: Str, flags: [Flags], value_size: Size = 0) {
  design = Design(List.filled_by(3, at => NewColumn { name: "c{at}", kind: :number }))
  state.sheets.put(id, Private(id, Frozen.of(Sheet { name: "jobs", design })))
  state.seats.put((id, "ann"), :designer)
  for number, count in flags {
    var row = Row([])
    entries = design.first_columns[..count].map(column => {
      Entry { column, text: "{id}/{number}/{column.name}".pad_end(value_size) }
    })

    _ = row.save(design, Row([]), entries)
    state.records.put((id, number.zero_pad(2)), Private(id, Record { revision: 1, row }))
  }
}

test "the pages have each flagged value once, wherever they end" (flags: Rows) {
  var state = State {}, flagged = List<Text>()
  for id in ["s", "t", "tt"] { add_table(edit state, id, flags) }
  for number, count in flags {
    flagged.extend(List.filled_by(count, at => "t/{number}/c{at}"))
  }

  viewer = access.editor_for(state, saved_state.fake_tx("ann", Moment.epoch()), "t")
  limits: List<PageSize> = [1, 2, 5, 200]
  for limit in limits {
    for max_cells in [1, 3, 7, cells_per_page] {
      var listed = List<Text>(), from = ""
      loop {
        found = page(state, viewer, Selection {}, from, limit, max_cells)
        expect found.repairs.size < limit + 3 and found.repairs.size < max_cells + 3
        listed.extend(found.repairs.map(repair => repair.original))
        next = found.next else break
        expect next > from
        from = next
      }

      expect listed == flagged
    }
  }
}

test "a page goes through a bounded amount of text" (flags: Rows, value_size: ValueSize) {
  var state = State {}
  add_table(edit state, "t", flags, value_size)
  viewer = access.editor_for(state, saved_state.fake_tx("ann", Moment.epoch()), "t")
  for max_cells in [1, 30, 300] {
    found = page(state, viewer, Selection {}, "", 200, max_cells)

    // Only its last row may take it over.
    expect found.repairs.sum(repair => repair.value.size) <= 32 * max_cells + 3 * value_size
  }
}
