import ./columns { KindName, NewColumn }

fn parts(separator: Separator, at: CutAt = :first, left_kind: KindName = :text) -> Parts {
  Parts {
    whole: NewColumn { name: "whole" }.with_id(1),
    left: NewColumn { name: "left", kind: left_kind }.with_id(2),
    right: NewColumn { name: "right" }.with_id(3),
    separator,
    at,
  }
}

fn describe(cell: Cell?) -> Text {
  if cell?.flag is none { cells.shown(cell) } else { "{cells.shown(cell)}!" }
}

fn Halves.describe(self) -> Text { "{describe(@left)}|{describe(@right)}" }

fn Parts.halves(self, text: Str, known: Halves = Halves {}) -> Halves {
  @split(cells.typed(@whole, text), known)
}

fn Parts.by_hand(self, left: Str, right: Str) -> Halves {
  Halves { left: cells.typed(@left, left), right: cells.typed(@right, right) }
}

test "a text is cut at its first or last separator, and its parts are trimmed" {
  expect parts(" ").halves(" Mary  Ann Smith ").describe() == "Mary|Ann Smith"
  expect parts(" ", :last).halves("Mary Ann Smith").describe() == "Mary Ann|Smith"
  expect parts("→").halves("Oslo → Bergen").describe() == "Oslo|Bergen"
  expect parts(" ").halves("").describe() == "|"
}

test "a text without two parts is kept whole and flagged, until it's joined again" {
  text = each(" Cher ", "Smith,", ", Ann", ",", " ")
  comma = parts(",", each(CutAt.all))
  expect comma.halves(text).describe() == "{text}!|"
  expect describe(comma.join(comma.halves(text))) == text
}

test "joining an unsplit text with some other column leaves it flagged" {
  other = Parts { ..parts(" "), right: NewColumn { name: "title" }.with_id(4) }
  halves = Halves { left: parts(" ").halves("Smith").left, right: cells.typed(other.right, "Dr") }
  expect describe(other.join(halves)) == "Smith Dr!"
}

test "a part that missed a change of unit leaves the whole flagged, on either side" {
  space = parts(" ")
  fine = space.by_hand("5", "7")
  (left, right) = (fine.left?.stuck(:out_of_range, 9), fine.right?.stuck(:out_of_range, 9))
  (halves, typed_in) = each((Halves { ..fine, left }, 2), (Halves { ..fine, right }, 3))
  expect describe(space.join(halves)) == "5 7!"
  expect space.join(halves)?.original.column == typed_in
}

test "a part is its own original, and was typed in the whole's column" {
  halves = parts(" ", left_kind: :number).halves(" some  boxes")
  expect halves.left?.original == Original { text: "some", column: 1 }
  expect halves.right?.original == Original { text: "boxes", column: 1 }
}

test "a part has to fit its column" {
  counted = parts(" ", left_kind: :number)
  expect counted.halves("012 boxes").describe() == "12|boxes"
  expect counted.halves("some boxes").describe() == "some!|boxes"
  expect counted.join(counted.halves("012 boxes"))?.original.text == "012 boxes"
}

test "one part alone is joined without a separator" {
  comma = parts(",")
  expect describe(comma.join(Halves { right: cells.typed(comma.right, "Ann") })) == "Ann"
  expect comma.join(Halves {}) is none
}

test "an edit of the whole keeps a boundary that was set by hand" {
  space = parts(" ")
  known = space.by_hand("Mary Ann", "Smith")
  expect space.halves("Mary Ann Smyth", known).describe() == "Mary Ann|Smyth"
  expect space.halves("Mary Anne Smith", known).describe() == "Mary Anne|Smith"
  expect space.halves("Jo van Dam", known).describe() == "Jo|van Dam"
}

test "a part that's alone has a boundary to keep only if a new text wouldn't be placed so" {
  (first, last) = (parts(" "), parts(" ", :last))
  expect last.halves("Al Jo Roe", last.by_hand("Al", "")).describe() == "Al Jo|Roe"
  expect first.halves("Al Jo Roe", first.by_hand("Al Jo", "")).describe() == "Al Jo|Roe"
  expect first.halves("Al Jo Roe", first.by_hand("", "Roe")).describe() == "Al Jo|Roe"
}

test "neither stray spaces nor a number's spelling make a boundary count as set by hand" {
  space = parts(" ")
  expect space.halves("Al  Van Roe", space.by_hand("Al ", "Roe")).describe() == "Al |Van Roe"

  point = parts(".", left_kind: :number)
  expect point.halves("1e-1.x").describe() == "0.1|x"
  expect point.halves("2.y.x", point.halves("1e-1.x")).describe() == "2|y.x"
}

test "a merge keeps a part that only others changed, unless they moved the boundary" {
  space = parts(" ")
  (text, held, merged) = each(
    ("Al Ann Roe", ("Mary", "Doe"), "Al|Doe"),
    ("Mary Ann Rowe", ("May", "Ann Roe"), "May|Ann Rowe"),
    ("Mary Ann Rowe", ("Mary", "Doe"), "none"),
    ("Al Ann Roe", ("May", "Doe"), "Al|Doe"),
    ("Mary Ann Rowe", ("May", "Ann Doe"), "May|Ann Rowe"),
    ("Al Ann Rowe", ("May", "Ann Doe"), "none"),
    ("Mary Ann Rowe", ("Mary Ann", "Roe"), "none"),  // A merge would repeat "Ann".
    ("May Ann Roe", ("Mary Ann", "Doe"), "none"),    // It would drop "Ann".
    ("Mary Ann Rowe", ("Mary Ann Roe", ""), "none"),
  )

  seen = space.halves("Mary Ann Roe")
  result = space.merge(cells.typed(space.whole, text), seen, space.by_hand(held.0, held.1))
  expect (result.map(halves => halves.describe()) else "none") == merged
}

test "an edit of a text that couldn't be split isn't merged with its repair" {
  space = parts(" ")
  edited = cells.typed(space.whole, "AlfRoe")
  expect space.merge(edited, space.halves("AlRoe"), space.by_hand("Al", "Roe")) is none

  // Nor is one that was stuck before it got here, and so went in the left column whole.
  stuck = edited.map(cell => cell.stuck(:out_of_range, 1))
  seen = Halves {
    left: cells.typed(space.whole, "AlRoe").map(cell => cell.stuck(:out_of_range, 1)),
  }

  expect space.merge(stuck, seen, space.by_hand("Al", "Roe")) is none
}

test "a combination that was stored without `is_new_pair` reads as it did" {
  split = parts(" ")
  stored = Parts {
    ..split,
    left: Column { ..split.left, id: 4 },
    whole: Column { ..split.whole, id: 5 },
  }

  expect describe(stored.join(split.halves("1200"))) == "1200"
  expect describe(Parts { ..stored, is_new_pair: true }.join(split.halves("1200"))) == "1200!"
}

test "a misfit that missed a change of unit replaces the same one that didn't" {
  counted = parts(" ", left_kind: :number)
  held = counted.halves("some boxes").left
  expect not counted.is_untouched(held, held?.stuck(:not_a_number, 1))
}
