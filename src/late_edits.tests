// Rule 4, against a model that knows whose each word is. A row here is always seven words, and the
// changes only regroup them. So every layout has a right answer, however many splits and
// combinations an edit crosses, and the model needs none of the real code to find it.
import random { Rng }
import ./columns { Column, NewColumn }
import ./design { Design }
import ./parts { CutAt }
import ./proposals { Combine, Proposal, Rename, Retype, Split }
import ./repairs { Finder }
import ./rows { Conflict, Entry, Row }
import ./samples { pick }

const word_count = 7

// A column shows `pattern`, with each digit replaced by the word of that number.
data Shape { name: Text, pattern: Text }

fn Shape.holds(self, word: Int) -> Bool { @pattern.contains("{word}") }
fn Shape.holds_any(self, words: [Int]) -> Bool { words.any(word => @holds(word)) }

fn Shape.shows(self, words: [Text]) -> Text {
  var text = ""
  for char in @pattern.chars {
    if char.to_digit(10) is some(word) { text.add(words[word]) } else { text.push_char(char) }
  }

  text
}

fn cut(pattern: Str, separator: Str, at: CutAt) -> (Text, Text)? {
  (left, right) = match at {
    :first => pattern.cut_text(separator)
    :last => pattern.cut_last_text(separator)
  }

  (left, try right)
}

data Regrouping { proposal: Proposal, from: List<Shape>, to: List<Shape> }

// Only combines columns whose text would be cut where it was joined.
fn any_regrouping(edit rng: Rng, layout: [Shape], name: Str) -> Regrouping? {
  (one, other) = (pick(edit rng, layout), pick(edit rng, layout))
  (separator, at) = (if rng.below(3) == 0 { "," } else { " " }, pick(edit rng, CutAt.all))
  same = Shape { name, pattern: one.pattern }
  match rng.below(8) {
    0 => Regrouping {
      proposal: :rename(Rename { column: one.name, to: name }),
      from: [one],
      to: [same],
    }
    1 => Regrouping {
      proposal: :retype(Retype { column: one.name, to: NewColumn { name } }),
      from: [one],
      to: [same],
    }
    2 | 3 | 4 => {
      pattern = "{one.pattern}{separator}{other.pattern}"
      if one == other or cut(pattern, separator, at)?.0 != one.pattern { return none }
      Regrouping {
        proposal: :combine(Combine { columns: [one.name, other.name], into: name, separator, at }),
        from: [one, other],
        to: [Shape { name, pattern }],
      }
    }
    else => {
      (left, right) = try cut(one.pattern, separator, at)
      into = [NewColumn { name: "{name} left" }, NewColumn { name: "{name} right" }]
      Regrouping {
        proposal: :split(Split { column: one.name, into, separator, at }),
        from: [one],
        to: [
          Shape { name: into[0].name, pattern: left },
          Shape { name: into[1].name, pattern: right },
        ],
      }
    }
  }
}

data Revision { row: Row, words: List<Text> }

// `steps[n]` leads from `layouts[n]` to the next.
type Table {
  design: Design,
  layouts: List<List<Shape>>,
  steps: List<Regrouping> = [],
  revisions: List<Revision> = [],
}

fn Table.new() -> Table {
  shapes: List<Shape> = [
    Shape { name: "a", pattern: "0 1,2 3 4" },
    Shape { name: "b", pattern: "5 6" },
  ]
  design = Design(shapes.map(shape => NewColumn { name: shape.name }))
  var table = Table { design, layouts: [shapes] }, row = Row([])
  words = List.filled_by(word_count, word => "first{word}")
  _ = row.save(table.design, Row([]), table.entries(0, words))
  table.revisions.push(Revision { row, words })
  table
}

fn Table.entries(self, layout: Int, words: [Text]) -> List<Entry> {
  real = @design.layout(layout + 1).columns
  @layouts[layout].map(shape => Entry {
    column: columns.named(real, shape.name) else panic("the layout lacks {shape.name}"),
    text: shape.shows(words),
  })
}

fn Table.try_a_change(edit self, edit rng: Rng) {
  layout = copy @layouts[@steps.size]
  step = any_regrouping(edit rng, layout, "c{@steps.size}") else return
  @design.change(@layouts.size, step.proposal)
  @layouts.push(layout.filter(shape => not step.from.has(shape)) + step.to)
  @steps.push(step)
  for edit revision in @revisions { revision.row.catch_up(@design.changes) }
}

fn differing(a: [Text], b: [Text]) -> List<Int> {
  List.filled_by(word_count, word => word).filter(word => a[word] != b[word])
}

// Whether a word is in a column that has none of the `edited` ones. That may be one in the editor's
// layout, or a part that a later split made.
fn Table.sets_apart(self, word: Int, layout: Int, edited: [Int]) -> Bool {
  parts = @steps[layout..].filter(step => step.proposal is :split(_)).flat_map(step => step.to)
  (@layouts[layout] + parts).any(shape => shape.holds(word) and not shape.holds_any(edited))
}

// Whether a word has been through a split or a combination since that layout.
fn Table.has_regrouped(self, word: Int, layout: Int) -> Bool {
  @steps[layout..].any(step => {
    step.from.size != step.to.size and step.from.any(shape => shape.holds(word))
  })
}

// Changes up to three words, in any layout of any revision.
fn Table.edit_late(edit self, edit rng: Rng) {
  (layout, now) = (rng.below(@layouts.size), copy @revisions[@revisions.size - 1])
  seen = pick(edit rng, @revisions.last_items(5))
  var sent = copy seen.words, row = copy now.row
  for i in 0..1 + rng.below(3) { sent[rng.below(word_count)] = "new{@revisions.size}.{i}" }
  (mine, theirs) = (differing(sent, seen.words), differing(now.words, seen.words))
  conflicts = row.save(@design, seen.row, @entries(layout, sent))

  contested = @layouts[layout].filter(shape => shape.holds_any(mine) and shape.holds_any(theirs))
  expect conflicts
    == contested.map(shape => Conflict { column: shape.name, their_value: shape.shows(now.words) })

  words = List.filled_by(word_count, word => {
    if @sets_apart(word, layout, mine) { copy now.words[word] } else { copy sent[word] }
  })

  for each in 0..@layouts.size {
    for entry in @entries(each, words) { expect row.shown(entry.column.id) == entry.text }
  }

  // A merge never takes away someone else's word without the team hearing of it.
  listed = Finder(@design).repairs("row", row)
  for word in theirs.filter(
    each => words[each] != now.words[each] and @has_regrouped(each, layout)
  ) {
    expect listed.any(repair => repair.value.contains(now.words[word]))
  }

  @revisions.push(Revision { row, words })
}

test "a late edit arrives, keeps others' words, and reports those that it met" (seed: u64) {
  var rng = random.new(seed), table = Table()
  for _ in 0..30 {
    table.try_a_change(edit rng)
    table.edit_late(edit rng)
  }
}
