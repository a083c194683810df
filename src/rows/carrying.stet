// Carries an edit forward to the columns that came from its own, and back to those that its own
// came from.
part of rows

// Carries the edited cells to the columns that came from theirs, and those that theirs came from.
// There's only a baseline, and so only a merge, if someone else has changed one of those cells too.
fn Row.spread(edit self, changes: [Change], take baseline: Baseline?, edited: Set<ColumnId>) {
  claim every group: Set<ColumnId> {
    if is_closed(changes, group) and covers(group, edited) { @differs_only_in(old self, group) }
  }

  // Only a merge comes back to the layout that the edit was made in.
  claim every done: Int {
    if (old baseline) is none and are_live(edited, changes, done) {
      @has_layout_of(old self, changes, done)
    }
  }

  claim if (old baseline) is none { @has_carried(old self, edited, changes, changes.size) }

  // Of today's columns, it only changes those that were made from the edited ones.
  claim every group: Set<ColumnId> {
    if has_its_heirs(group, changes) and covers(group, edited) {
      every id: ColumnId {
        group.has(id) or not is_live(changes, changes.size, id) or @cell(id) == (old self).cell(id)
      }
    }
  }

  behind = @carry_forward(changes, baseline, edited)
  spec carried = self
  @carry_back(changes, behind)
  proof going_back_spares_later_changes(carried, self, changes)
}

// Returns the columns whose new values have to be carried back.
fn Row.carry_forward(
  edit self,
  changes: [Change],
  take baseline: Baseline?,
  edited: Set<ColumnId>,
) -> Set<ColumnId> {
  claim every group: Set<ColumnId> {
    if is_closed(changes, group) and covers(group, edited) {
      @differs_only_in(old self, group) and covers(group, result)
    }
  }

  claim if (old baseline) is none { covers(edited, result) }
  claim every done: Int {
    if are_live(edited, changes, done) { @has_layout_of(old self, changes, done) }
  }

  claim if (old baseline) is none { @has_carried(old self, edited, changes, changes.size) }
  claim every group: Set<ColumnId> {
    if has_its_heirs(group, changes) and covers(group, edited) { @differs_only_in(old self, group) }
  }

  var ahead = copy edited, behind = copy edited
  for at, change in changes {
    invariant every group: Set<ColumnId> {
      if has_its_heirs(group, changes) and covers(group, edited) { covers(group, ahead) }
    }

    invariant if (old baseline) is none { baseline is none and covers(edited, behind) }
    invariant covers(ahead, edited) and @differs_only_in(old self, ahead)
    invariant every done: Int {
      if are_live(edited, changes, done) {
        @has_layout_of(old self, changes, done) and none_retired_before(ahead, changes, done)
      }
    }

    invariant has_come_to(ahead, edited, changes, at)
    invariant if (old baseline) is none { @has_carried(old self, edited, changes, at) }
    invariant every group: Set<ColumnId> {
      if is_closed(changes, group) and covers(group, edited) {
        @differs_only_in(old self, group) and covers(group, ahead) and covers(group, behind)
      }
    }

    if edit baseline is some(it) { it.follow(change, self, ahead) }
    spec before = self
    spec reached = ahead
    @step_forward(change, baseline, edit ahead, edit behind)
    proof one_more_carried(old self, before, self, edited, reached, changes, at)
  }

  behind
}

fn Row.carry_back(edit self, changes: [Change], take behind: Set<ColumnId>) {
  claim every group: Set<ColumnId> {
    if is_closed(changes, group) and covers(group, old behind) { @differs_only_in(old self, group) }
  }

  claim @stranded == old @stranded and @differs_only_before(old self, changes, changes.size)
  claim every done: Int {
    if are_live(old behind, changes, done) { @differs_only_before(old self, changes, done) }
  }

  for change in reverse changes {
    invariant every done: Int {
      if are_live(old behind, changes, done) {
        @differs_only_before(old self, changes, done) and none_made_after(behind, changes, done)
      }
    }

    invariant every group: Set<ColumnId> {
      if is_closed(changes, group) and covers(group, old behind) {
        @differs_only_in(old self, group) and covers(group, behind)
      }
    }

    @step_back(change, edit behind)
  }
}

// `ahead` and `behind` are the columns whose new values have to be carried forward and back.
fn Row.step_forward(
  edit self,
  change: Change,
  baseline: Baseline?,
  edit ahead: Set<ColumnId>,
  edit behind: Set<ColumnId>,
) {
  claim every group: Set<ColumnId> {
    if change.stays_within(group) and covers(group, old ahead) and covers(group, old behind) {
      @differs_only_in(old self, group) and covers(group, ahead) and covers(group, behind)
    }
  }

  claim if baseline is none { identical(behind, old behind) }
  claim every id: ColumnId {
    (change.makes(id) and change.retires_any(old ahead))
      or (@cell(id) == (old self).cell(id) and ahead.has(id) == (old ahead).has(id))
  }

  claim every id: ColumnId {
    (change.retires(id) and (old ahead).has(id)) or @stranded.has(id) == (old @stranded).has(id)
  }

  claim if baseline is none { @has_stepped(old self, old ahead, change) }

  match change {
    :add(_) | :rename(_, _) | :set_places(_, _) => {}
    :delete(column) => if ahead.has(column.id) {
      @stranded.retain(id => id != column.id)
      if @cells.has(column.id) { @stranded.push(column.id) }
    }
    :convert(conversion) => if ahead.has(conversion.from.id) {
      @convert_forward(conversion)
      ahead.add(conversion.to.id)
    }
    :split(parts) => if ahead.has(parts.whole.id) {
      merged = baseline?.merge(parts, self)

      // After a merge, the whole has to be joined again to show both edits.
      if merged is not none { behind.add(parts.left.id) }
      halves = merged else @split_whole(parts)
      @set_newer_part(parts, parts.left, halves.left, baseline, edit ahead)
      @set_newer_part(parts, parts.right, halves.right, baseline, edit ahead)
    }
    :combine(parts) => if ahead.has(parts.left.id) or ahead.has(parts.right.id) {
      @join_parts(parts)
      ahead.add(parts.whole.id)
    }
  }
}

// Gives a split's column its part of an edited text, unless the edit left that part alone.
//
// A part that reads as the column does may still be an edit. Someone else may have typed "1,200"
// there in kilograms, while this late edit's author changed 10 to "1,200" in pounds. Only the
// baseline shows that they typed it, so that their unit wins.
fn Row.set_newer_part(
  edit self,
  parts: Parts,
  column: Column,
  part: Cell?,
  baseline: Baseline?,
  edit ahead: Set<ColumnId>,
) {
  if not parts.is_untouched(@cell(column.id), part)
      or baseline?.replaces(self, column.id, part) == true {
    @set(column.id, part)
    ahead.add(column.id)
  }
}

// This needs no baseline. The way forward has already settled whose values win, and older columns
// only show the result.
fn Row.step_back(edit self, change: Change, edit behind: Set<ColumnId>) {
  claim every group: Set<ColumnId> {
    if change.stays_within(group) and covers(group, old behind) {
      @differs_only_in(old self, group) and covers(group, behind)
    }
  }

  claim every id: ColumnId {
    (change.retires(id) and change.makes_any(old behind))
      or (@cell(id) == (old self).cell(id) and behind.has(id) == (old behind).has(id))
  }

  claim @stranded == old @stranded

  match change {
    :add(_) | :delete(_) | :rename(_, _) | :set_places(_, _) => {}
    :convert(conversion) => if behind.has(conversion.to.id) {
      @set(conversion.from.id, @cell(conversion.to.id).map(cell => conversion.back(cell)))
      behind.add(conversion.from.id)
    }
    :split(parts) => if behind.has(parts.left.id) or behind.has(parts.right.id) {
      @join_parts(parts)
      behind.add(parts.whole.id)
    }
    :combine(parts) => if behind.has(parts.whole.id) {
      halves = @split_whole(parts)
      @set_older_part(parts, parts.left, halves.left, edit behind)
      @set_older_part(parts, parts.right, halves.right, edit behind)
    }
  }
}

// Gives a combination's column its part of an edited text, unless the edit left that part alone. A
// new spelling counts here, since the text is joined anew from these columns when one is edited.
fn Row.set_older_part(
  edit self,
  parts: Parts,
  column: Column,
  part: Cell?,
  edit behind: Set<ColumnId>,
) {
  if not parts.is_untouched(@cell(column.id), part)
      or parts.is_respelled(column, @cell(column.id), part) {
    @set(column.id, part)
    behind.add(column.id)
  }
}
