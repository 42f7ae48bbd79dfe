import forms { Ticket, root }
import ./sample { Rule, TextForm, expect_ignored, judge, only_ticket }

test "a deferred check is pending until its first verdict" {
  var form = TextForm.new()
  user = form.add_field(root, "user", "ann", [:required, :ask_server])
  ticket = only_ticket(edit form)
  expect ticket.part == :field(user)
    and ticket.rule == :ask_server
    and ticket.inputs[0].value() == "ann"
  expect form.is_pending(user) and form.is_pending(root) and form.validate(judge).is_empty()

  expect form.settle(ticket, :failed("taken"))
  expect form.errors(user) == ["taken"] and not form.is_pending(root)
  expect_ignored(edit form, ticket)
}

test "a check is only pending while its ticket is awaited" {
  var form = TextForm.new()
  user = form.add_field(root, "user", "ann", [:ask_server])
  city = form.add_field(root, "city", "", [:required])
  expect not form.is_pending(root)

  _ = only_ticket(edit form)
  expect form.is_pending(user) and not form.is_pending(city)

  form.set(user, "bo")
  expect not form.is_pending(user) and not form.is_pending(root)
}

type Disturbance = change | change_back | reset | remove | remove_section | off | off_and_on

test "a verdict is ignored once a field that it depended on has changed or disappeared" {
  var form = TextForm.new()
  card = form.add_field(root, "card", "4242")
  billing = form.add_group(root, "billing")
  zip = form.add_field(billing, "zip", "")
  form.set(zip, "0150")
  form.add_check(card, :ask_server, [:field(card), :field(zip)])
  ticket = only_ticket(edit form)

  match each(Disturbance.all) {
    :change => form.set(zip, "0151")
    :change_back => for text in ["0151", "0150"] { form.set(zip, text) }
    :reset => form.reset_fields(billing)
    :remove => form.remove(zip)
    :remove_section => form.remove(billing)
    :off => form.set_enabled(billing, false)
    :off_and_on => for is_on in [false, true] { form.set_enabled(billing, is_on) }
  }

  expect_ignored(edit form, ticket)
  fresh = only_ticket(edit form)
  expect_ignored(edit form, ticket)
  expect form.settle(fresh, :passed) and form.obstacles(root).is_empty()
}

test "a ticket outlasts all that doesn't touch its fields" {
  var form = TextForm.new()
  payment = form.add_group(root, "payment")
  card = form.add_field(payment, "card", "4242", [:ask_server])
  note = form.add_field(payment, "note", "")
  ticket = only_ticket(edit form)

  form.set(note, "hello")
  form.set(card, "4242")
  form.set_enabled(note, false)
  form.remove(note)
  _ = form.add_field(payment, "holder", "")
  form.add_check(card, :required, [:field(card)])
  form.visit(root)
  form.mark_saved(root)
  expect form.validate(judge).is_empty() and form.settle(ticket, :passed)
}

test "a ticket follows its row, and isn't passed on to a row that takes its place" {
  var form = TextForm.new()
  items = form.add_rows(root, "items")
  first = form.add_row(items)
  tea = form.add_field(first, "code", "tea", [:ask_server])
  tea_ticket = only_ticket(edit form)
  second = form.add_row(items)
  jam = form.add_field(second, "code", "jam", [:ask_server])
  jam_ticket = only_ticket(edit form)

  form.move_row(second, 0)
  expect form.settle(tea_ticket, :failed("sold out"))
  expect form.errors(tea) == ["sold out"] and form.is_pending(jam)

  form.remove(second)
  _ = form.add_field(form.add_row(items), "code", "jam", [:ask_server])
  _ = only_ticket(edit form)
  expect_ignored(edit form, jam_ticket)
}

test "a ticket is void when its check's owner goes, even if the owner isn't read" {
  var form = TextForm.new()
  country = form.add_field(root, "country", "NO")
  customs = form.add_group(root, "customs")
  form.add_check(customs, :ask_server, [:field(country)])
  ticket = only_ticket(edit form)
  if each(true, false) { form.remove(customs) } else { form.set_enabled(customs, false) }
  expect_ignored(edit form, ticket)
}

test "cancel and recheck void a ticket, and have its check run again" {
  var form = TextForm.new()
  card = form.add_field(root, "card", "4242", [:ask_server])
  first = only_ticket(edit form)
  if each(true, false) { expect form.cancel(first) } else { form.recheck(root) }
  second = only_ticket(edit form)
  expect_ignored(edit form, first)

  form.settle(second, :failed("declined"))
  form.recheck(card)
  expect form.errors(card).is_empty() and form.is_waiting_for(only_ticket(edit form))
}

test "a new form ignores an old form's verdict about other values" {
  var abandoned = TextForm.new(), form = TextForm.new()
  _ = abandoned.add_field(root, "card", "4242", [:ask_server])
  _ = form.add_field(root, "card", "1111", [:ask_server])
  _ = only_ticket(edit form)
  expect_ignored(edit form, only_ticket(edit abandoned))
}

test "a new form ignores an old form's verdict about another rule" {
  var abandoned = TextForm.new(), form = TextForm.new()
  _ = abandoned.add_field(root, "card", "4242", [:min_size(4)])
  _ = form.add_field(root, "card", "4242", [:min_size(16)])
  own = form.validate((_, _) => :deferred)[0]
  expect_ignored(edit form, abandoned.validate((_, _) => :deferred)[0])
  expect form.settle(own, :passed)
}

// Makes a form that's waiting to hear about a column. A row whose code is none has it switched off.
fn asking_about(codes: [Text?]) -> (TextForm, Ticket<Text, Rule>) {
  var form = TextForm.new()
  items = form.add_rows(root, "items")
  for code in codes {
    form.set_enabled(form.add_field(form.add_row(items), "code", code else ""), code is not none)
  }

  form.add_check(items, :ask_server, [:ordered_column(items, ["code"])])
  ticket = only_ticket(edit form)
  (form, ticket)
}

test "a form takes another form's verdict about a column only if every entry is the same" {
  columns: List<List<Text?>> = [
    [],
    [none],
    [some("")],
    [some("tea")],
    [some("tea"), none],
    [some("tea"), some("jam")],
    [some("tea"), some("oats")],
    [some("oats"), some("jam")],
    [some("jam"), some("tea")],
  ]
  own = each(0..columns.size)
  other = each(0..columns.size)
  var form = asking_about(columns[own]).0
  expect form.settle(asking_about(columns[other]).1, :passed) == (own == other)
  expect form.can_submit() == (own == other)
}

test "a verdict about an absent field isn't taken for one about an empty column" {
  var abandoned = TextForm.new(), form = TextForm.new()
  card = abandoned.add_field(root, "card", "")
  abandoned.add_check(root, :ask_server, [:field(card)])
  abandoned.set_enabled(card, false)
  form.add_check(root, :ask_server, [:unordered_column(form.add_rows(root, "items"), [])])
  _ = only_ticket(edit form)
  expect_ignored(edit form, only_ticket(edit abandoned))
}
