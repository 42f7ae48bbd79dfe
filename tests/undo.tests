// Undo and redo. Those that cross a save or an acceptance are in undo_across_saves.tests.

import forms { Obstacle, root }
import ./sample { Item, TextForm, add_item, expect_ignored, only_ticket }

test "a removed row comes back under its old handles, with the copy's switches and visits" {
  var form = TextForm.new()
  items = form.add_rows(root, "items")
  tea = add_item(edit form, items, "tea")
  jam = add_item(edit form, items, "jam")
  form.mark_saved(root)
  form.visit(tea.code)
  kept = copy form
  form.remove(tea.row)
  form.set_enabled(jam.row, false)
  form.visit(root)

  form.restore(kept)
  expect form.rows(items) == [tea.row, jam.row]
  expect form.value(tea.code) == "tea" and form.value(jam.code) == "jam"
  expect form.is_active(tea.row) and form.is_active(jam.row)
  expect form.is_visited(tea.code) and not form.is_visited(jam.code)
  expect not form.is_dirty(root) and not form.is_edited(root)
}

test "a check that was pending in the copy asks again" {
  var form = TextForm.new()
  card = form.add_field(root, "card", "4242", [:ask_server])
  note = form.add_field(root, "note", "")
  first = only_ticket(edit form)
  kept = copy form
  form.set(note, "x")
  expect form.settle(first, :passed)

  form.restore(kept)
  expect form.value(note) == "" and not form.is_pending(root)
  expect form.obstacles(root)
    == [Obstacle { part: :field(card), rule: :ask_server, reason: :unchecked }]
  expect_ignored(edit form, first)

  second = only_ticket(edit form)
  expect second.inputs == [:field(some("4242"))]
  expect_ignored(edit form, first)
  expect form.settle(second, :passed)
  expect form.submit(values => values.value(card)) == :ready("4242")
}

test "an undo brings back no old pass, and keeps no error" {
  var form = TextForm.new()
  quantity = form.add_field(root, "quantity", "2", [:ask_server])
  _ = form.validate((_, _) => :passed)
  kept = copy form
  form.recheck(quantity)
  _ = form.validate((_, _) => :failed("sold out"))
  expect form.errors(quantity) == ["sold out"]

  form.restore(kept)
  expect form.errors(quantity).is_empty()
  expect form.submit(_ => 1)
    == :blocked([Obstacle { part: :field(quantity), rule: :ask_server, reason: :unchecked }])

  _ = form.validate((_, _) => :failed("sold out"))
  expect form.errors(quantity) == ["sold out"]
}

test "restoring one copy twice repeats no ticket's number" {
  var form = TextForm.new()
  _ = form.add_field(root, "user", "ann", [:ask_server])
  kept = copy form
  first = only_ticket(edit form)
  form.restore(kept)
  second = only_ticket(edit form)
  form.restore(kept)
  third = only_ticket(edit form)

  expect Set.of([first.number, second.number, third.number]).size == 3
  expect_ignored(edit form, first)
  expect_ignored(edit form, second)
  expect form.settle(third, :passed)
}

fn share_a_handle(a: Item, b: Item) -> Bool { a.row == b.row or a.code == b.code }

fn expect_gone(edit form: TextForm, item: Item) {
  expect not form.has(item.row) and not form.has(item.code)
  expect form.set(item.code, "coffee") fails :no_such_part
  expect form.remove(item.row) fails :no_such_part
}

test "an undone row's handles don't find the row that's added next" {
  var form = TextForm.new()
  items = form.add_rows(root, "items")
  empty = copy form
  tea = add_item(edit form, items, "tea")

  form.restore(empty)
  jam = add_item(edit form, items, "jam")
  expect_gone(edit form, tea)
  expect not share_a_handle(jam, tea)
  expect form.rows(items) == [jam.row] and form.value(jam.code) == "jam"
}

test "a redo brings a row back under its old handles, and the next row gets new ones" {
  var form = TextForm.new()
  items = form.add_rows(root, "items")
  empty = copy form
  tea = add_item(edit form, items, "tea")
  with_tea = copy form
  form.restore(empty)
  jam = add_item(edit form, items, "jam")

  form.restore(with_tea)
  expect form.rows(items) == [tea.row] and form.value(tea.code) == "tea"
  expect_gone(edit form, jam)

  oats = add_item(edit form, items, "oats")
  expect not share_a_handle(oats, tea) and not share_a_handle(oats, jam)
}
