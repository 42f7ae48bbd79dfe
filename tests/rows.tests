import forms { root }
import ./sample { TextForm }

test "a row's handle and values follow it when it moves" {
  var form = TextForm.new()
  items = form.add_rows(root, "items")
  tea = form.add_row(items)
  jam = form.add_row(items)
  oats = form.add_row(items)
  name = form.add_field(tea, "name", "tea")
  expect form.path(name) == "items[0].name" and form.find_rows(root, "items") == items

  form.move_row(tea, 2)
  expect form.rows(items) == [jam, oats, tea]
  expect form.path(name) == "items[2].name" and form.value(name) == "tea"

  form.move_row(oats, 0)
  expect form.rows(items) == [oats, jam, tea] and form.parent(oats) == :rows(items)
}

test "only a row can move, and only to a position that its list has" {
  var form = TextForm.new()
  row = form.add_row(form.add_rows(root, "items"))
  group = form.add_group(root, "address")
  position = each(-1, 1, Int.max_value(), Int.min_value())
  expect form.move_row(row, position) fails :no_such_position(_)
  expect form.move_row(group, 0) fails :not_a_row
  expect form.move_row(root, 0) fails :not_a_row
}

test "removing a row removes all that's in it, and its handles find nothing afterward" {
  var form = TextForm.new()
  sweeps = form.add_rows(root, "sweeps")
  sweep = form.add_row(sweeps)
  steps = form.add_rows(sweep, "steps")
  volts = form.add_field(form.add_row(steps), "volts", "5")
  expect form.path(volts) == "sweeps[0].steps[0].volts"

  form.remove(sweep)
  next = form.add_row(sweeps)
  expect form.rows(sweeps) == [next] and next != sweep
  expect not form.has(volts) and form.value(volts) is none and form.path(volts) is none
  expect form.rows(steps).is_empty()
  expect form.set(volts, "9") fails :no_such_part
  expect form.add_row(steps) fails :no_such_part
  expect form.add_field(sweep, "note", "") fails :no_such_part
  expect form.move_row(sweep, 0) fails :no_such_part
  expect form.remove(sweep) fails :no_such_part
}

test "a removed field's name can be used again, by a new field" {
  var form = TextForm.new()
  first = form.add_field(root, "code", "A")
  form.remove(first)
  second = form.add_field(root, "code", "B")
  expect form.value(first) is none and form.value(second) == "B"
  expect form.remove(root) fails :root_is_needed
}
