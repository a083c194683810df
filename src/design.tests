test "a table may have 500 layouts, and no more" {
  var design = Design([NewColumn { name: "who" }])
  rename = Proposal.rename(changes.Rename { column: "who", to: "who" })
  for layout in 1..500 { design.change(layout, rename) }
  expect design.change(500, rename) fails error.Error { status: 409, .. }
  expect design.current_number() == 500
}
