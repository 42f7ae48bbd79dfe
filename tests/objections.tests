import forms { Handle, Objection, Obstacle, root }
import ./sample { Rule, TextForm, add_item, judge, only_ticket, send }

fn objection(handle: any Handle, error: Str) -> Objection<Rule, Text> {
  Objection { part: handle.part(), rule: :ask_server, error }
}

fn obstacle(handle: any Handle, error: Str) -> Obstacle<Rule, Text> {
  Obstacle { part: handle.part(), rule: :ask_server, reason: :failed(error) }
}

test "an objection follows its row, and blocks the form until its own part changes" {
  var form = TextForm.new()
  items = form.add_rows(root, "items")
  tea = add_item(edit form, items, "tea")
  oats = add_item(edit form, items, "oats")
  jam = add_item(edit form, items, "jam")
  form.set_enabled(oats.row, false)
  receipt = send(edit form)
  form.move_row(jam.row, 0)
  row = receipt.find_row(items, 1) else panic("two rows were sent")
  expect receipt.find_field(row, "code") == jam.code and receipt.find_row(items, 2) is none

  expect form.reject(receipt, [objection(jam.code, "sold out"), objection(items, "too heavy")])
  sold_out = obstacle(jam.code, "sold out")
  expect form.obstacles(root) == [sold_out] and form.path(sold_out.part) == "items[0].code"

  form.move_row(jam.row, 2)
  form.set(tea.code, "chai")
  form.mark_saved(root)
  _ = form.validate(judge)
  expect form.send(_ => 1) == :blocked([sold_out])
  expect form.submit(_ => 1) == :blocked([sold_out]) and not form.can_submit()

  form.set(jam.code, "jelly")
  form.set(jam.code, "jam")
  expect form.errors(jam.code).is_empty() and form.send(_ => 1) is :sent(_, _)
  expect form.obstacles(root).is_empty()
}

test "objections that come too late are ignored, and the others still count" {
  var form = TextForm.new()
  card = form.add_field(root, "card", "4242")
  name = form.add_field(root, "name", "")
  billing = form.add_group(root, "billing")
  city = form.add_field(billing, "city", "")
  gift = form.add_group(root, "gift")
  message = form.add_field(gift, "message", "")
  form.set_enabled(gift, false)
  receipt = send(edit form)
  form.set(card, "5555")
  form.set(card, "4242")
  form.set_enabled(billing, false)
  form.set_enabled(billing, true)
  form.set_enabled(gift, true)

  late = [card, city, message].map(field => objection(field, "late")) + [objection(root, "late")]
  expect form.reject(receipt, late + [objection(name, "too short"), objection(name, "unknown")])
  expect form.obstacles(root) == [obstacle(name, "too short"), obstacle(name, "unknown")]
  form.recheck(root)
  expect form.obstacles(root).is_empty()
}

test "an undo lifts every objection, even one that's still to come" {
  var form = TextForm.new()
  card = form.add_field(root, "card", "4242")
  form.reject(send(edit form), [objection(card, "declined")])
  expect form.errors(card) == ["declined"]
  kept = copy form
  form.restore(kept)
  expect form.errors(card).is_empty()

  receipt = send(edit form)
  form.restore(kept)
  expect form.reject(receipt, [objection(card, "declined")])
  expect not form.is_sending() and form.errors(card).is_empty()
}

test "a recheck lifts the objections within its part, before or after they come" {
  var form = TextForm.new()
  items = form.add_rows(root, "items")
  tea = add_item(edit form, items, "tea")
  receipt = send(edit form)
  is_early = each(false, true)
  if is_early { form.recheck(tea.row) }
  form.reject(receipt, [objection(items, "a"), objection(tea.row, "b"), objection(tea.code, "c")])
  if not is_early { form.recheck(tea.row) }
  expect form.obstacles(root) == [obstacle(items, "a")]
}

test "any change inside a part lifts its objection, even where it's inactive" {
  var form = TextForm.new()
  items = form.add_rows(root, "items")
  tea = add_item(edit form, items, "tea")
  _ = add_item(edit form, items, "jam")
  form.set(tea.code, "chai")
  form.set_enabled(items, false)
  form.reject(send(edit form), [objection(root, "closed")])
  expect form.errors(root) == ["closed"]

  match each(0..7) {
    0 => form.set(tea.code, "mate")
    1 => form.reset_fields(items)
    2 => form.set_enabled(tea.code, false)
    3 => form.move_row(tea.row, 1)
    4 => form.remove(tea.code)
    5 => form.remove(form.add_row(items))
    else => form.remove(form.add_group(tea.row, "extras"))
  }

  expect form.errors(root).is_empty() and form.can_submit()
}

test "objections come after a part's checks, and outlast calls that change nothing in it" {
  var form = TextForm.new()
  card = form.add_field(root, "card", "4242")
  receipt = send(edit form)
  form.reject(receipt, [objection(card, "declined")])
  expect not form.reject(receipt, [objection(card, "again")])

  form.set(card, "4242")
  form.set_enabled(card, true)
  form.visit(root)
  form.reset_fields(root)
  form.add_check(card, :ask_server, [:field(card)])
  form.cancel(only_ticket(edit form))
  form.settle(only_ticket(edit form), :failed("expired"))
  expect form.errors(card) == ["expired", "declined"]
}
