import random { Rng }
import ./samples { pick }

const values: List<Text> = ["a", "B", "é", "1 a"]

fn any_repair(edit rng: Rng) -> Repair {
  labels = [2, 10].map(id => ColumnLabel { id, name: "c{id}", unit: none })
  Repair {
    row: "row",
    column: pick(edit rng, labels),
    problem: pick(edit rng, [Problem.not_a_number, Problem.check_merge]),
    value: pick(edit rng, values),
    original: pick(edit rng, values),
    typed_in: pick(edit rng, labels),
  }
}

fn key_of(repair: Repair) -> (Int, Text, List<u8>, Int) {
  (repair.column.id, repair.problem.name, copy repair.value.bytes, repair.typed_in.id)
}

test "a tally has the largest groups, as if all had been counted and sorted" (seed: u64) {
  var rng = random.new(seed)
  listed = List.filled_by(rng.below(150), _ => any_repair(edit rng))
  keys = listed.map(repair => key_of(repair))
  in_order = Set.of(keys).map(key => (-keys.count(each => each == key), copy key)).sorted()
  for max_groups in [1, 3, 10, 200] {
    var tally = Tally(max_groups)
    for repair in listed { tally.add(repair) }
    expect tally.summary.total == listed.size
    expect tally.summary.groups.size == min(max_groups, in_order.size)
    for at, Group { column, problem, value, typed_in, count } in tally.summary.groups {
      repair = Repair { row: "", column, problem, value, original: "", typed_in }
      expect in_order[at] == (-count, key_of(repair))
    }
  }
}
