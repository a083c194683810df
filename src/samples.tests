// What the generated histories are made of. There are few names and values, so that they often
// meet.
import random { Rng }
import ./columns { Column, Name, NewColumn }
import ./numbers { Places }
import ./parts
import ./proposals { Add, ChangeUnit, Combine, Delete, Proposal, Rename, Retype, SetPlaces, Split }

const names: List<Text> = ["a", "b", "c", "d"]

pub const texts: List<Text> = [
  "", "1", " 07.50", "0.000001", "999999999999", "low", "High", "Al Roe", "Mary Ann Roe", "2 low",
  " ", "é, 3",
]

const place_settings: List<Places?> = [none, 0, 0, 1, 3, 6]

pub fn pick<T: Copy>(edit rng: Rng, items: [T]) -> T { items[rng.below(items.size)] }

pub fn any_column(edit rng: Rng) -> NewColumn {
  name = pick(edit rng, names)
  match rng.below(4) {
    0 => NewColumn { name, kind: :number }
    1 => NewColumn { name, kind: :choice, choices: ["Low", "High", "1"] }
    else => NewColumn { name }
  }
}

pub fn any_proposal(edit rng: Rng, layout: [Column]) -> Proposal {
  (column, other) = (pick(edit rng, layout).name, pick(edit rng, layout).name)
  (new, second) = (any_column(edit rng), any_column(edit rng))
  separator = if rng.below(4) == 0 { "," } else { " " }
  at = pick(edit rng, parts.CutAt.all)
  match rng.below(11) {
    0 => :add(Add { column: new })
    1 => :delete(Delete { column })
    2 => :rename(Rename { column, to: new.name })
    3 => :retype(Retype { column, to: new })
    4 => :retype(Retype { column, to: new, mapping: Map<Text, Name>.of_pairs([("low", "1")]) })
    5 => :change_unit(ChangeUnit { column, unit: "u", multiply: 1000 })
    6 => :change_unit(ChangeUnit { column, unit: "v", divide: 3, add: 32 })
    7 => :combine(Combine { columns: [column, other], into: new.name, separator, at })
    8 => {
      number = layout.first_where(each => each.kind is :number(_))?.name else column
      :set_places(SetPlaces { column: number, places: some(pick(edit rng, place_settings)) })
    }
    else => :split(Split { column, into: [new, second], separator, at })
  }
}
