// Generated histories of column changes, late edits and repairs, through the server.
import json { Json }
import random { Rng }
import server/scenarios { Reply, TestClient }
import ../cells
import ../columns { NewColumn }
import ../design { Design }
import ../repairs { Repair }
import ../row_views { RowView, Saved }
import ../samples { any_proposal, pick, texts }
import ./helpers { new_table, post_change, post_row, RepairPage, sign_up, with_server }

with scenarios

// A table that goes through a generated history. `design` is only for making up requests. `copies`
// has the rows as they were read or saved, and `waiting` each one's repairs that aren't flags.
type Life {
  ann: TestClient,
  path: Text,
  design: Design,
  copies: List<RowView> = [],
  waiting: Map<Text, List<Repair>> = Map(),
}

data RowPage is Json { rows: List<RowView> }

fn Life.rows(self, layout: Int) -> List<RowView> {
  json.decode<RowPage>(@ann.get("{@path}/rows?layout={layout}").body).rows
}

fn Life.repairs(self, limit: Int) -> List<Repair> {
  var listed = List<Repair>(), from = ""
  loop {
    page = json.decode<RepairPage>(@ann.get("{@path}/repairs?limit={limit}&from={from}").body)
    listed.extend(page.repairs)
    from = page.next else return listed
  }
}

fn Life.note(edit self, reply: Reply) {
  saved = json.decode<Saved>(reply.body)
  @waiting[saved.row.id] =
    saved.repairs.filter(repair => repair.problem is :column_deleted | :check_merge)
  @copies.push(saved.row)
}

fn Life.change_columns(edit self, edit rng: Rng) {
  layout = @design.layout(none)
  proposal = any_proposal(edit rng, layout.columns)
  status = post_change(@ann, @path, layout.number, json.encode(proposal)).status()
  @design.change(layout.number, proposal) catch _ {}
  expect status == if @design.current_number() > layout.number { 201 } else { 400 }
}

fn Life.add_row(edit self, edit rng: Rng) {
  layout = @design.layout(1 + rng.below(@design.current_number()))
  values = Map.of(layout.columns, column => (column.name, pick(edit rng, texts)))
  @note(post_row(@ann, @path, json.encode(values), layout.number))
}

fn Life.edit_late(edit self, edit rng: Rng) {
  var sent = pick(edit rng, @copies)
  sent.values[pick(edit rng, sent.values.keys())] = pick(edit rng, texts)
  @note(@ann.patch("{@path}/rows/{sent.id}", json.encode(sent)))
}

fn Life.repair(edit self, edit rng: Rng) {
  listed = @repairs(limit: 200)
  if listed.is_empty() { return }
  repair = pick(edit rng, listed)
  row = "{@path}/rows/{repair.row}"
  body = json.object().put("column", repair.column.id).put("was", repair.value)
  if repair.problem is :column_deleted | :check_merge {
    @note(@ann.post("{row}/dismiss", body.finish()))
    expect not @waiting[repair.row].has(repair)
  } else {
    @note(@ann.post("{row}/fix", body.put("value", pick(edit rng, texts)).finish()))
  }
}

// Rule 1. The list has the flags that the rows show, and what each row's last save left waiting.
fn Life.check_repairs(self, limit: Int) {
  // A column may have been renamed since that save.
  ever = @design.first_columns + @design.changes.flat_map(change => change.outputs())
  names = Map.of(ever, column => (column.id, column.name))
  var wanted = List<(Text, Text, cells.Problem, Text?)>()
  for row in @rows(@design.current_number()) {
    for name, problem in row.flags { wanted.push((row.id, name, problem, row.values[name])) }
    for late in @waiting[row.id] {
      wanted.push((row.id, names[late.column.id], late.problem, late.value))
    }
  }

  expect @repairs(limit).map(each => (each.row, each.column.name, each.problem, some(each.value)))
    == wanted
}

// Rules 3 and 5.
fn Life.check_copy(self, old_copy: RowView) {
  row = "{@path}/rows/{old_copy.id}"
  read_again = @ann.get("{row}?layout={old_copy.layout}&revision={old_copy.revision}")
  expect json.decode<RowView>(read_again.body) == old_copy

  before = @ann.get("{row}?layout={old_copy.layout}").body
  resaved = @ann.patch(row, read_again.body)
  expect resaved.json_at("row") == before and resaved.json_at("conflicts") == "[]"
}

test "through any history, copies resave harmlessly and the repair list is whole" (seed: u64) {
  set_time_limit(120s)
  with_server(() => {
    ann = sign_up("ann")
    first_columns = [NewColumn { name: "a" }, NewColumn { name: "b", kind: :number }]
    path = new_table(ann, first_columns.map(column => json.encode(column)))
    var rng = random.new(seed), life = Life { ann, path, design: Design(first_columns) }
    life.add_row(edit rng)
    for _ in 0..40 {
      match rng.below(10) {
        0..=4 => life.change_columns(edit rng)
        5 => life.add_row(edit rng)
        6 | 7 => life.edit_late(edit rng)
        8 => life.repair(edit rng)
        else => life.copies.extend(life.rows(1 + rng.below(life.design.current_number())))
      }

      life.check_repairs(limit: 1 + rng.below(3))
      life.check_copy(pick(edit rng, life.copies))
    }
  })
}
