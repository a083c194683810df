// A column's versions. A retype or a change of unit replaces a column with its next version, which
// holds the same value in another type or unit. A split or a combination makes no version.
import ./changes { Change }
import ./columns { Column, ColumnId }
import ./conversions { Conversion }

// Whether each of these columns but `last` was converted to another of them.
pub spec fn all_convert_to(ids: Set<ColumnId>, changes: [Change], last: ColumnId) -> Bool {
  every id: ColumnId {
    not ids.has(id) or id == last or any change in changes {
      change is :convert(conversion) and conversion.from.id == id and ids.has(conversion.to.id)
    }
  }
}

// An earlier version of a column. `ids` has its own, and those of the versions from there on.
pub data Earlier { column: read Column, ids: Set<ColumnId> }

// Finds the latest version that `is_wanted`, going back from `latest`, which counts too.
pub fn find_earlier(changes: [Change], latest: Column, is_wanted: fn(Column) -> Bool) -> Earlier? {
  claim if result is some(found) {
    is_wanted(found.column)
      and found.ids.has(found.column.id)
      and all_convert_to(found.ids, changes, latest.id)
  }

  var found = Earlier { column: latest, ids: Set.of([latest.id]) }
  for change in reverse changes {
    if is_wanted(found.column) { break }
    if change is :convert(conversion) and conversion.to.id == found.column.id {
      found.column = conversion.from
      found.ids.add(conversion.from.id)
    }
  }

  if is_wanted(found.column) { found } else { none }
}

// Whether `group` has the next version of each column that it has.
pub spec fn has_next_versions(group: Set<ColumnId>, changes: [Change]) -> Bool {
  every change in changes {
    if change is :convert(conversion) and group.has(conversion.from.id) {
      group.has(conversion.to.id)
    }
  }
}

// The conversions that lead from these columns to their later versions, oldest first.
pub fn conversions_from(changes: [Change], columns: [ColumnId]) -> List<read Conversion> {
  claim every group: Set<ColumnId> {
    if has_next_versions(group, changes) and (every id in columns { group.has(id) }) {
      every conversion in result { group.has(conversion.to.id) }
    }
  }

  var reached = Set.of(columns), found = List<read Conversion>()
  for change in changes {
    invariant every group: Set<ColumnId> {
      if has_next_versions(group, changes) and (every id in columns { group.has(id) }) {
        (every id: ColumnId { not reached.has(id) or group.has(id) })
          and every conversion in found { group.has(conversion.to.id) }
      }
    }

    if change is :convert(conversion) and reached.has(conversion.from.id) {
      reached.add(conversion.to.id)
      found.push(conversion)
    }
  }

  found
}
