// Counts the repair list's entries by group.
import json { Json }
import sha256 { Sha256 }
import ./cells { Problem }
import ./columns { ColumnId }
import ./repairs { ColumnLabel, Repair }

pub data Group {
  column: ColumnLabel,
  problem: Problem,
  value: Text,
  typed_in: ColumnLabel,
  count: Int,
}

pub data Summary is Json { total: Int = 0, groups: List<Group> = [] }

// A summary's groups are in ascending order of this.
fn Group.rank(self) -> (Int, ColumnId, Str, Str, ColumnId) {
  (-@count, @column.id, @problem.name, @value, @typed_in.id)
}

// Every entry may be a group of its own, with a long value. So groups are counted by a hash, and
// only the leading ones are kept whole.
pub type Tally {
  max_groups: Size,
  counts: Map<[u8; 32], Int> = Map(),
  pub readonly summary: Summary = Summary {},
}

pub fn Tally.new(max_groups: Size) -> Tally { Tally { max_groups } }

// A group only moves up when one of its entries is added, so its value is at hand if it has to
// rejoin the leaders.
pub fn Tally.add(edit self, take repair: Repair) {
  edit count = @counts.get_or_insert(group_hash(repair), 0)
  Repair { column, problem, value, typed_in, .. } = take repair
  var group = Group { column, problem, value, typed_in, count }
  count += 1
  @summary.total += 1

  // A group that isn't among the leaders ranks after them all.
  edit leaders = @summary.groups
  was_at = place_among(leaders, group)
  if was_at < leaders.size { leaders.remove(was_at) }
  group.count += 1
  now_at = place_among(leaders, group)
  leaders.insert(now_at, group)
  leaders.truncate(@max_groups)
}

fn place_among(leaders: [Group], group: Group) -> Size {
  leaders.partition_point(each => each.rank() < group.rank())
}

fn group_hash(repair: Repair) -> [u8; 32] {
  var hash = Sha256()
  hash.add("{repair.column.id} {repair.problem.name} {repair.typed_in.id} ")
  hash.add(repair.value)
  hash.digest()
}
