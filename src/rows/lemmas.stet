// Why an edit that has been passed through one change isn't disturbed by the steps that follow.
part of rows

spec fn agree_around(a: Row, b: Row, change: Change) -> Bool {
  every id: ColumnId {
    (if change.makes(id) or change.retires(id) { a.cell(id) == b.cell(id) })
      and (if change.retires(id) { a.stranded.has(id) == b.stranded.has(id) })
  }
}

proof fn columns_are_live(changes: [Change], at: Int) {
  require are_in_order(changes), 0 <= at < changes.size
  claim every id: ColumnId {
    if changes[at].retires(id) { is_live(changes, at, id) }
  }

  claim every id: ColumnId {
    if changes[at].makes(id) { is_live(changes, at + 1, id) }
  }
}

// `before` and `after` are on either side of the step through `changes[at]`.
proof fn one_more_carried(
  start: Row,
  before: Row,
  after: Row,
  edited: Set<ColumnId>,
  reached: Set<ColumnId>,
  changes: [Change],
  at: Int,
) {
  require 0 <= at < changes.size
  require covers(reached, edited), before.differs_only_in(start, reached)
  require has_come_to(reached, edited, changes, at)
  require every id: ColumnId { changes[at].makes(id) or after.cell(id) == before.cell(id) }
  require every id: ColumnId {
    changes[at].retires(id) or after.stranded.has(id) == before.stranded.has(id)
  }

  claim if before.has_carried(start, edited, changes, at)
      and after.has_stepped(before, reached, changes[at]) {
    after.has_carried(start, edited, changes, at + 1)
  }

  if are_in_order(changes) {
    prove every i in 0..at { agree_around(before, after, changes[i]) }

    prove every i in 0..at {
      every earlier: Row {
        if before.passes_through(earlier, changes[i]) { after.passes_through(earlier, changes[i]) }
      }
    }

    prove every done: Int {
      if are_live(edited, changes, done) and done <= at { is_fresh(changes[at], reached) }
    }

    prove every earlier: Row {
      if start.differs_only_in(earlier, edited) { before.differs_only_in(earlier, reached) }
    }
  }
}

proof fn going_back_spares_later_changes(a: Row, b: Row, changes: [Change]) {
  require a.stranded == b.stranded
  claim every done: Int {
    if are_in_order(changes) and b.differs_only_before(a, changes, done) {
      every earlier: Row {
        if a.passes_on(earlier, changes, done, changes.size) {
          b.passes_on(earlier, changes, done, changes.size)
        }
      }
    }
  } by {
    prove every i in 0..changes.size {
      if i >= done { agree_around(a, b, changes[i]) }
    } by {
      columns_are_live(changes, i)
    }

    prove every i in 0..changes.size {
      every earlier: Row {
        if i >= done and a.passes_through(earlier, changes[i]) {
          b.passes_through(earlier, changes[i])
        }
      }
    }
  }
}

// `start` is `earlier` with the `edited` columns set, and `end` is that after they've been spread.
proof fn edit_is_passed_on(
  earlier: Row,
  start: Row,
  end: Row,
  edited: Set<ColumnId>,
  changes: [Change],
) {
  require start.differs_only_in(earlier, edited)
  claim if end.has_carried(start, edited, changes, changes.size) {
    every done: Int {
      if are_live(edited, changes, done) { end.passes_on(earlier, changes, done, changes.size) }
    }
  }

  claim if edited.is_empty() {
    every done: Int { start.passes_on(earlier, changes, done, changes.size) }
  }
}

proof fn listing_spares_the_edit(earlier: Row, a: Row, b: Row, changes: [Change]) {
  require identical(b, Row { ..a, merge_checks: b.merge_checks })
  claim every done: Int {
    if a.passes_on(earlier, changes, done, changes.size) {
      b.passes_on(earlier, changes, done, changes.size)
    }
  }
}

// A column is retired only once, so nothing but the next version was made from each.
proof fn versions_lead_to_one_column(fix: Fix, changes: [Change]) {
  claim if fix.is_for(changes) {
    has_its_heirs(fix.versions, changes) and every id: ColumnId {
      not fix.versions.has(id) or id == fix.column or not is_live(changes, changes.size, id)
    }
  }
}
