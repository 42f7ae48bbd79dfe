import forms { Field, Group, Handle, Objection, Obstacle, Rows, root }
import ./sample { Rule, TextForm, judge, only_ticket, send }

data Item { row: Group, quantity: Field }

fn add_item(edit form: TextForm, items: Rows) -> Item {
  row = form.add_row(items)
  Item { row, quantity: form.add_field(row, "quantity", "2") }
}

fn objection(handle: any Handle, error: Str) -> Objection<Rule, Text> {
  Objection { part: handle.part(), rule: :ask_server, error }
}

fn obstacle(handle: any Handle, error: Str) -> Obstacle<Rule, Text> {
  Obstacle { part: handle.part(), rule: :ask_server, reason: :failed(error) }
}

test "an objection follows its row, and blocks the form until its own part changes" {
  var form = TextForm.new()
  items = form.add_rows(root, "items")
  tea = add_item(edit form, items)
  oats = add_item(edit form, items)
  jam = add_item(edit form, items)
  form.set_enabled(oats.row, false)
  receipt = send(edit form)
  form.move_row(jam.row, 0)
  row = receipt.find_row(items, 1) else panic("two rows were sent")
  expect receipt.find_field(row, "quantity") == jam.quantity and receipt.find_row(items, 2) is none

  expect form.reject(receipt, [objection(jam.quantity, "sold out"), objection(items, "too heavy")])
  sold_out = obstacle(jam.quantity, "sold out")
  expect form.obstacles(root) == [sold_out] and form.path(sold_out.part) == "items[0].quantity"

  form.move_row(jam.row, 2)
  form.set(tea.quantity, "5")
  form.mark_saved(root)
  _ = form.validate(judge)
  expect form.send(_ => 1) == :blocked([sold_out])
  expect form.submit(_ => 1) == :blocked([sold_out]) and not form.can_submit()

  form.set(jam.quantity, "1")
  form.set(jam.quantity, "2")
  expect form.errors(jam.quantity).is_empty() and form.send(_ => 1) is :sent(_, _)
  expect form.obstacles(root).is_empty()
}

test "objections that come too late are ignored, and the others still count" {
  var form = TextForm.new()
  card = form.add_field(root, "card", "4242")
  name = form.add_field(root, "name", "")
  billing = form.add_group(root, "billing")
  city = form.add_field(billing, "city", "")
  gift = form.add_group(root, "gift")
  message = form.add_field(gift, "message", "")
  form.set_enabled(gift, false)
  receipt = send(edit form)
  form.set(card, "5555")
  form.set(card, "4242")
  form.set_enabled(billing, false)
  form.set_enabled(billing, true)
  form.set_enabled(gift, true)

  late = [card, city, message].map(field => objection(field, "late")) + [objection(root, "late")]
  expect form.reject(receipt, late + [objection(name, "too short"), objection(name, "unknown")])
  expect form.obstacles(root) == [obstacle(name, "too short"), obstacle(name, "unknown")]
  form.recheck(root)
  expect form.obstacles(root).is_empty()
}

test "an undo lifts every objection, even one that's still to come" {
  var form = TextForm.new()
  card = form.add_field(root, "card", "4242")
  form.reject(send(edit form), [objection(card, "declined")])
  expect form.errors(card) == ["declined"]
  kept = copy form
  form.restore(kept)
  expect form.errors(card).is_empty()

  receipt = send(edit form)
  form.restore(kept)
  expect form.reject(receipt, [objection(card, "declined")])
  expect not form.is_sending() and form.errors(card).is_empty()
}

test "a recheck lifts the objections within its part, before or after they come" {
  var form = TextForm.new()
  items = form.add_rows(root, "items")
  tea = add_item(edit form, items)
  receipt = send(edit form)
  is_early = each(false, true)
  if is_early { form.recheck(tea.row) }
  form.reject(receipt, [
    objection(items, "a"),
    objection(tea.row, "b"),
    objection(tea.quantity, "c"),
  ])
  if not is_early { form.recheck(tea.row) }
  expect form.obstacles(root) == [obstacle(items, "a")]
}

test "any change inside a part lifts its objection, even where it's inactive" {
  var form = TextForm.new()
  items = form.add_rows(root, "items")
  tea = add_item(edit form, items)
  _ = add_item(edit form, items)
  form.set(tea.quantity, "3")
  form.set_enabled(items, false)
  form.reject(send(edit form), [objection(root, "closed")])
  expect form.errors(root) == ["closed"]

  match each(0..7) {
    0 => form.set(tea.quantity, "4")
    1 => form.reset_fields(items)
    2 => form.set_enabled(tea.quantity, false)
    3 => form.move_row(tea.row, 1)
    4 => form.remove(tea.quantity)
    5 => form.remove(form.add_row(items))
    else => form.remove(form.add_group(tea.row, "extras"))
  }

  expect form.errors(root).is_empty() and form.can_submit()
}

test "objections come after a part's checks, and outlast calls that change nothing in it" {
  var form = TextForm.new()
  card = form.add_field(root, "card", "4242")
  receipt = send(edit form)
  form.reject(receipt, [objection(card, "declined")])
  expect not form.reject(receipt, [objection(card, "again")])

  form.set(card, "4242")
  form.set_enabled(card, true)
  form.visit(root)
  form.reset_fields(root)
  form.add_check(card, :ask_server, [:field(card)])
  form.cancel(only_ticket(edit form))
  form.settle(only_ticket(edit form), :failed("expired"))
  expect form.errors(card) == ["expired", "declined"]
}
