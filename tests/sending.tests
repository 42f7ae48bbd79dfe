import forms { Obstacle, root }
import ./sample { TextForm, judge, only_ticket, send }

type OutOfPaper {}

fn build_or_fail(has_paper: Bool) -> Int {
  if has_paper { 1 } else { fail OutOfPaper {} }
}

test "a second press of Pay is busy until the first is answered" {
  var form = TextForm.new()
  quantity = form.add_field(root, "quantity", "2", [:required])
  _ = form.validate(judge)
  :sent("2", first) = form.send(values => values.value(quantity)) else panic("expected to send 2")
  expect form.is_sending()

  var builds = 0
  expect form.send(_ => { builds += 1 }) is :busy
  expect builds == 0 and form.submit(values => values.value(quantity)) == :ready("2")
  form.set(quantity, "3")
  expect form.send(_ => 1) == :busy

  _ = form.validate(judge)
  expect form.reject(first)
  expect not form.is_sending() and form.obstacles(root).is_empty()

  :sent("3", second) = form.send(values => values.value(quantity)) else panic("expected to send 3")
  expect not form.accept(first) and form.is_sending()
  expect form.accept(second) and not form.reject(second)
}

test "a send that's blocked, or whose builder fails, doesn't start" {
  var form = TextForm.new()
  card = form.add_field(root, "card", "4242", [:ask_server])
  ticket = only_ticket(edit form)
  expect form.send(_ => 1)
    == :blocked([Obstacle { part: :field(card), rule: :ask_server, reason: :pending }])
  expect not form.is_sending()

  form.settle(ticket, :passed)
  expect form.send(_ => build_or_fail(false)) fails OutOfPaper {}
  expect not form.is_sending()
  expect form.send(_ => build_or_fail(true)) is :sent(1, _)
}

test "an undo neither ends a send nor brings one back" {
  var form = TextForm.new()
  idle = copy form
  first = send(edit form)
  sending = copy form
  form.restore(idle)
  expect form.send(_ => 1) == :busy and form.reject(first)

  form.restore(each(idle, sending))
  expect not form.is_sending() and not form.accept(first)
  second = send(edit form)
  expect not form.accept(first) and form.accept(second)
}

test "another form's receipt isn't taken if it's for something else" {
  var form = TextForm.new()
  card = form.add_field(root, "card", "4242")
  items = form.add_rows(root, "items")
  rows = [form.add_row(items), form.add_row(items)]
  var other = copy form
  _ = form.add_group(root, "gift")
  difference = each("name", "value", "switch", "order", "fewer parts", "more parts")
  _ = other.add_group(root, if difference == "name" { "billing" } else { "gift" })
  match difference {
    "value" => other.set(card, "5555")
    "switch" => other.set_enabled(card, false)
    "order" => other.move_row(rows[1], 0)
    "fewer parts" => other.remove(card)
    "more parts" => _ = other.add_group(root, "billing")
    else => {}
  }

  own = send(edit form)
  foreign = send(edit other)
  expect own.number == foreign.number
  expect not form.accept(foreign) and not form.reject(foreign) and form.accept(own)
}

test "a receipt finds what was active at the send, by its name and position then" {
  var form = TextForm.new()
  billing = form.add_group(root, "billing")
  city = form.add_field(billing, "city", "Oslo")
  gift = form.add_group(root, "gift")
  _ = form.add_field(gift, "message", "")
  cards = form.add_rows(gift, "cards")
  _ = form.add_row(cards)
  items = form.add_rows(root, "items")
  (tea, oats, jam) = (form.add_row(items), form.add_row(items), form.add_row(items))
  form.set_enabled(gift, false)
  form.set_enabled(oats, false)
  receipt = send(edit form)

  form.remove(billing)
  _ = form.add_field(root, "note", "")
  form.set_enabled(gift, true)
  form.move_row(jam, 0)
  if each(false, true) { form.accept(receipt) }

  expect receipt.find_group(root, "billing") == billing
  expect receipt.find_field(billing, "city") == city and receipt.find_rows(root, "items") == items
  expect receipt.find_row(items, 0) == tea and receipt.find_row(items, 1) == jam
  expect receipt.find_row(items, 2) is none and receipt.find_row(items, -1) is none
  expect receipt.find_field(root, "note") is none and receipt.find_field(root, "items") is none
  expect receipt.find_group(root, "gift") is none and receipt.find_field(gift, "message") is none
  expect receipt.find_rows(gift, "cards") is none and receipt.find_row(cards, 0) is none
}
