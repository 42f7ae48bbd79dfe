import forms { Objection, root }
import ./sample { Rule, TextForm, judge, send }

test "ten thousand rows each get their own verdict after a move and a removal" {
  var form = TextForm.new()
  items = form.add_rows(root, "items")
  for number in 0..10_000 {
    _ = form.add_field(form.add_row(items), "code", "{number}", [:ask_server])
  }

  tickets = form.validate(judge)
  form.move_row(form.rows(items)[9_999], 0)
  form.remove(form.rows(items)[5_000])
  expect form.obstacles(root).size == 9_999

  ignored = tickets.filter(ticket => not form.settle(ticket, :passed))
  expect ignored.size == 1 and ignored[0].inputs[0].value() == "4999"
  :ready(codes) = form.submit(values => values.rows(items).map(row => values.value_in(row, "code")))
    else panic("every check has passed")
  expect codes.size == 9_999 and codes[..2] == ["9999", "0"]
}

test "a switch reaches a field that's a thousand groups deep" {
  var form = TextForm.new()
  outermost = form.add_group(root, "section")
  var group = outermost
  for _ in 0..1000 { group = form.add_group(group, "section") }
  field = form.add_field(group, "name", "", [:required])
  _ = form.validate(judge)
  expect form.errors(field) == ["required"] and not form.can_submit()

  form.set_enabled(outermost, false)
  expect form.can_submit()
  form.remove(outermost)
  expect not form.has(field)
}

test "ten thousand removed rows come back, and each asks again" {
  var form = TextForm.new()
  items = form.add_rows(root, "items")
  for number in 0..10_000 {
    _ = form.add_field(form.add_row(items), "code", "{number}", [:ask_server])
  }

  earlier = form.validate(judge)
  kept = copy form
  form.remove(items)

  form.restore(kept)
  later = form.validate(judge)
  expect earlier.all(ticket => not form.settle(ticket, :passed))
  expect later.size == 10_000 and later.all(ticket => form.settle(ticket, :passed))
  expect form.can_submit()
}

test "ten thousand rows each keep their save through an undo, and can all feed one look-up" {
  var form = TextForm.new()
  total = form.add_field(root, "total", "")
  items = form.add_rows(root, "items")
  codes = List.filled_by(10_000, _ => form.add_field(form.add_row(items), "code", ""))
  kept = copy form
  for code in codes { form.set(code, "tea") }
  form.mark_saved(root)
  expect form.suggest(total, "much", from: codes.map(code => (code, "tea")))

  form.restore(kept)
  expect codes.all(code => form.is_dirty(code) and not form.suggest(code, "jam"))
}

test "ten thousand rows each get an objection, and their list gets as many" {
  var form = TextForm.new()
  items = form.add_rows(root, "items")
  for number in 0..10_000 { _ = form.add_field(form.add_row(items), "code", "{number}") }
  receipt = send(edit form)

  var objections = List<Objection<Rule, Text>>()
  for position in 0..10_000 {
    row = receipt.find_row(items, position) else panic("every row was sent")
    objections.push(Objection { part: :group(row), rule: :ask_server, error: "sold out" })
    objections.push(Objection { part: :rows(items), rule: :ask_server, error: "too heavy" })
  }

  expect form.reject(receipt, objections) and form.obstacles(root).size == 20_000
  form.remove(form.rows(items)[5_000])
  expect form.obstacles(root).size == 9_999
  form.recheck(items)
  expect form.accept(send(edit form)) and not form.is_dirty(root)
}
