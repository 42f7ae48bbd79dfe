import forms { Absent, Form, Obstacle, Part, root }
import ./sample { TextForm, judge, only_ticket }

data Account { user: Text, city: Text }

test "a value comes only when every check has passed on the present values" {
  var form = TextForm.new()
  user = form.add_field(root, "user", "ann", [:ask_server])
  city = form.add_field(root, "city", "", [:required])
  expect form.submit(_ => panic("built too soon")) is :blocked([_, _])

  ticket = only_ticket(edit form)
  expect form.submit(_ => 0) == :blocked([
    Obstacle { part: :field(user), rule: :ask_server, reason: :pending },
    Obstacle { part: :field(city), rule: :required, reason: :failed("required") },
  ])

  form.set(city, "Oslo")
  form.settle(ticket, :passed)
  expect form.submit(_ => 0)
    == :blocked([Obstacle { part: :field(city), rule: :required, reason: :unchecked }])

  _ = form.validate(judge)
  submission = form.submit(values => Account { user: values.value(user), city: values.value(city) })
  expect submission == :ready(Account { user: "ann", city: "Oslo" })

  form.set(user, "bo")
  expect not form.can_submit()
}

test "an empty form can be submitted" { expect TextForm.new().submit(_ => 1) == :ready(1) }

test "an inactive section neither blocks a submission nor shows in it" {
  var form = TextForm.new()
  billing = form.add_group(root, "billing")
  card = form.add_field(billing, "card", "4242", [:min_size(16), :ask_server])
  _ = form.add_rows(billing, "notes")
  _ = only_ticket(edit form)
  form.set_enabled(billing, false)

  expect form.submit(values => values.get(card)) == :ready(none)
  expect form.submit(values => values.get_in(billing, "card")) == :ready(none)
  expect form.submit(values => values.find_group(root, "billing")) == :ready(none)
  expect form.submit(values => values.find_rows(billing, "notes")) == :ready(none)
  expect form.submit(values => values.value(card)) fails Absent { path: some("billing.card") }

  form.set_enabled(billing, true)
  expect not form.can_submit()
}

test "a result is built from the active rows, in their order" {
  var form = TextForm.new()
  order = form.add_group(root, "order")
  items = form.add_rows(order, "items")
  for code in ["tea", "jam", "oats"] { _ = form.add_field(form.add_row(items), "code", code) }
  form.set_enabled(form.rows(items)[1], false)
  form.move_row(form.rows(items)[2], 0)

  expect form.submit(values => values.rows(items).map(row => values.value_in(row, "code")))
    == :ready(["oats", "tea"])
  expect form.submit(values => values.find_rows(try values.find_group(root, "order"), "items"))
    == :ready(some(items))
  expect form.submit(values => values.value_in(values.rows(items)[0], "size")) fails Absent {
    path: some("order.items[0].size"),
  }
}

test "a list has no rows in the result while it, or a section that it's in, is switched off" {
  var form = TextForm.new()
  order = form.add_group(root, "order")
  gifts = form.add_group(order, "gifts")
  items = form.add_rows(gifts, "items")
  row = form.add_row(items)
  switched = each(Part.rows(items), :group(gifts), :group(order))

  form.set_enabled(switched, false)
  expect form.submit(values => values.rows(items)) == :ready([])

  form.set_enabled(switched, true)
  expect form.submit(values => values.rows(items)) == :ready([row])
}

data NotANumber {}

test "a builder's own failure reaches the caller" {
  var form = TextForm.new()
  age = form.add_field(root, "age", "old")
  expect form.submit(
    values => values.value(age).to_int() else fail NotANumber {}
  ) fails NotANumber {}
}

test "an optional field that holds none isn't taken for an absent one" {
  var form = Form<Int?, Int, Text>.new()
  age = form.add_field(root, "age", none, [0])
  ticket = form.validate((_, _) => :deferred)[0]
  expect ticket.inputs[0].value() is some(held) and held is none
  expect form.settle(ticket, :passed)
  expect form.submit(values => values.value(age) is none) == :ready(true)

  form.set_enabled(age, false)
  expect form.submit(values => values.value(age)) fails Absent { path: some("age") }
}
