import forms { Part, Source, root }
import ./sample { TextForm, add_item, judge, only_ticket }

// Returns what a check on the source is given, with a dash for each absent entry.
fn seen(take form: TextForm, source: Source) -> Text {
  form.add_check(root, :ask_server, [source])
  only_ticket(edit form).inputs[0].entries().map(entry => entry else "-").join(" ")
}

test "a column has an entry for each active row" {
  var form = TextForm.new()
  items = form.add_rows(root, "items")
  expect seen(form, :ordered_column(items, ["code"])) == ""

  _ = add_item(edit form, items, "a")
  form.set_enabled(add_item(edit form, items, "b").row, false)
  form.set_enabled(add_item(edit form, items, "c").code, false)
  _ = form.add_row(items)
  form.move_row(add_item(edit form, items, "e").row, 0)
  expect seen(form, :ordered_column(items, ["code"])) == "e a - -"
  expect seen(form, :unordered_column(items, ["code"])) == "a - - e"
  expect seen(form, :unordered_column(items, [])) == "- - - -"

  form.set_enabled(items, false)
  expect seen(form, :ordered_column(items, ["code"])) == ""
}

test "a column reaches through groups and inner lists" {
  var form = TextForm.new()
  parcels = form.add_rows(root, "parcels")
  for city in ["Oslo", "Rome"] {
    parcel = form.add_row(parcels)
    _ = form.add_field(form.add_group(parcel, "address"), "city", city)
    items = form.add_rows(parcel, "items")
    _ = add_item(edit form, items, "{city}1")
    form.move_row(add_item(edit form, items, "{city}2").row, 0)
  }

  expect seen(form, :ordered_column(parcels, ["address", "city"])) == "Oslo Rome"
  expect seen(form, :ordered_column(parcels, ["items", "code"])) == "Oslo2 Oslo1 Rome2 Rome1"
  expect seen(form, :unordered_column(parcels, ["items", "code"])) == "Oslo1 Oslo2 Rome1 Rome2"
}

test "a row that lacks an inner list gives one absent entry, and a list that's off gives none" {
  var form = TextForm.new()
  boxes = form.add_rows(root, "boxes")
  for code in ["tea", "jam"] {
    items = form.add_rows(form.add_row(boxes), "items")
    _ = add_item(edit form, items, code)
    form.set_enabled(items, code == "tea")
  }

  _ = form.add_row(boxes)
  expect seen(form, :ordered_column(boxes, ["items", "code"])) == "tea -"
}

test "a check that counts rows blocks the form while its list is off, unless it's on that list" {
  var form = TextForm.new()
  items = form.add_rows(root, "items")
  _ = form.add_row(items)
  is_on_list = each(false, true)
  owner: Part = if is_on_list { :rows(items) } else { :group(root) }
  form.add_check(owner, :required, [:unordered_column(items, [])])

  form.set_enabled(items, false)
  _ = form.validate((_, inputs) => if inputs[0].entries().is_empty() {
    :failed("add an item")
  } else {
    :passed
  })

  expect form.errors(root).has("add an item") == not is_on_list
  expect form.can_submit() == is_on_list
}

type Change =
  | edit_code
  | add_row
  | add_and_remove_row
  | remove_row
  | switch_row_on
  | fill_empty_row
  | remove_list

test "a column's ticket is void once its rows or their fields change" {
  var form = TextForm.new()
  items = form.add_rows(root, "items")
  tea = add_item(edit form, items, "tea")
  hidden = add_item(edit form, items, "jam")
  form.set_enabled(hidden.row, false)
  empty = form.add_row(items)
  form.add_check(root, :ask_server, [:unordered_column(items, ["code"])])
  ticket = only_ticket(edit form)

  match each(Change.all) {
    :edit_code => form.set(tea.code, "tee")
    :add_row => _ = form.add_row(items)
    :add_and_remove_row => form.remove(form.add_row(items))
    :remove_row => form.remove(tea.row)
    :switch_row_on => form.set_enabled(hidden.row, true)
    :fill_empty_row => _ = form.add_field(empty, "code", "oats")
    :remove_list => form.remove(items)
  }

  expect not form.settle(ticket, :passed)
  expect form.settle(only_ticket(edit form), :passed)
}

test "an unordered column's ticket outlasts a move, and changes to other columns" {
  var form = TextForm.new()
  items = form.add_rows(root, "items")
  tea = add_item(edit form, items, "tea")
  _ = add_item(edit form, items, "jam")
  form.add_check(items, :ask_server, [:unordered_column(items, ["code"])])
  ticket = only_ticket(edit form)

  form.move_row(tea.row, 1)
  form.set(form.add_field(tea.row, "note", ""), "loose")
  expect form.settle(ticket, :passed)
}

test "a row keeps an error that depends on the other rows when it moves" {
  var form = TextForm.new()
  items = form.add_rows(root, "items")
  added = ["tea", "jam", "tea"].map(code => add_item(edit form, items, code))
  for item in added {
    form.add_check(item.code, :unique, [:field(item.code), :unordered_column(items, ["code"])])
  }

  _ = form.validate(judge)
  form.move_row(added[0].row, 2)
  expect added.map(item => form.errors(item.code).size) == [1, 0, 1]

  form.remove(added[2].row)
  _ = form.validate(judge)
  expect form.obstacles(root).is_empty()
}

test "a check on the order of rows runs again after a move, and can't be inside one of them" {
  var form = TextForm.new()
  steps = form.add_rows(root, "steps")
  low = add_item(edit form, steps, "1")
  _ = add_item(edit form, steps, "2")
  form.add_check(steps, :rising, [:ordered_column(steps, ["code"])])
  expect form.add_check(low.code, :rising, [
    :ordered_column(steps, ["code"]),
  ]) fails :row_reads_own_order

  _ = form.validate(judge)
  form.move_row(low.row, 0)
  expect form.obstacles(root).is_empty()

  form.move_row(low.row, 1)
  expect form.obstacles(root).map(obstacle => obstacle.reason) == [:unchecked]
  _ = form.validate(judge)
  expect form.errors(steps) == ["out of order"]
}

test "a check on the order of rows is refused at any depth inside them" {
  var form = TextForm.new()
  steps = form.add_rows(root, "steps")
  step = form.add_row(steps)
  limits = form.add_group(step, "limits")
  volts = form.add_field(limits, "volts", "5")
  pulses = form.add_rows(limits, "pulses")
  pulse = add_item(edit form, pulses, "1")
  owner = each(Part.group(step), :group(limits), :field(volts), :rows(pulses), :field(pulse.code))

  expect form.add_check(owner, :rising, [
    :field(volts),
    :ordered_column(steps, ["limits", "volts"]),
  ]) fails :row_reads_own_order
  expect form.obstacles(root).is_empty()
  expect form.add_check(owner, :rising, [:unordered_column(steps, ["limits", "volts"])]) succeeds
}

test "a check on the order of an inner list keeps its error when the outer row moves" {
  var form = TextForm.new()
  sweeps = form.add_rows(root, "sweeps")
  sweep = form.add_row(sweeps)
  _ = form.add_row(sweeps)
  steps = form.add_rows(sweep, "steps")
  for code in ["2", "1"] { _ = add_item(edit form, steps, code) }
  form.add_check(sweep, :rising, [:ordered_column(steps, ["code"])])
  _ = form.validate(judge)

  form.move_row(sweep, 1)
  expect form.errors(sweep) == ["out of order"]
}
