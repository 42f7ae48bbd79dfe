import ./forms { root }

// The sessions in tests/ only pass handles that are in the form. These may be removed, or another
// form's, and the tickets are made up.
test "no call panics, whatever handles, positions and tickets it's given" (
  steps: List<Step<Text>>,
) {
  var form = TextForm.new()
  items = form.add_rows(root, "items")
  for _ in 0..2 { _ = form.add_field(form.add_row(items), "code", "", [0]) }
  var copies = List<TextForm>()
  for step in steps {
    copies.push(form)
    apply(edit form, step, copies) catch _ {}
  }

  obstacles = form.obstacles(root)
  expect form.can_submit() == obstacles.is_empty()
  expect obstacles.all(obstacle => form.path(obstacle.part) is not none)
}
