import forms { Objection, Obstacle, root }
import ./sample { Rule, TextForm, expect_ignored, judge, only_ticket, send }

test "a profile that comes late only fills in what hasn't been typed" {
  var form = TextForm.new()
  name = form.add_field(root, "name", "")
  city = form.add_field(root, "city", "")
  form.set(name, "Bo")
  expect not form.suggest(name, "Ann")
  expect form.value(name) == "Bo" and form.is_edited(name) and form.is_dirty(name)

  expect form.suggest(city, "Oslo") and form.value(city) == "Oslo"
  expect not form.is_edited(city) and not form.is_dirty(city) and not form.is_visited(city)
}

test "a second suggestion replaces the first, even after a visit" {
  var form = TextForm.new()
  city = form.add_field(root, "city", "")
  expect form.suggest(city, "Oslo")
  form.visit(city)
  expect form.suggest(city, "Bergen")
  expect form.value(city) == "Bergen" and form.is_visited(city)
  expect not form.is_edited(root) and not form.is_dirty(root)
}

test "typing over a suggestion stops others, until a reset puts it back" {
  var form = TextForm.new()
  city = form.add_field(root, "city", "")
  form.suggest(city, "Oslo")
  form.set(city, "Bergen")
  expect form.is_edited(city) and form.is_dirty(city)

  form.set(city, "Oslo")
  expect form.is_edited(city) and not form.is_dirty(city)
  expect not form.suggest(city, "Molde") and not form.suggest(city, "Oslo")

  form.set(city, "Bergen")
  form.reset_fields(root)
  expect form.value(city) == "Oslo" and form.suggest(city, "Molde")
}

test "a suggestion is checked, and the same one again needs no more checking" {
  var form = TextForm.new()
  city = form.add_field(root, "city", "", [:required])
  _ = form.validate(judge)
  expect form.errors(city) == ["required"]

  form.suggest(city, "Oslo")
  expect form.errors(city).is_empty()
  expect form.submit(values => values.value(city))
    == :blocked([Obstacle { part: :field(city), rule: :required, reason: :unchecked }])

  _ = form.validate(judge)
  expect form.submit(values => values.value(city)) == :ready("Oslo")
  expect form.suggest(city, "Oslo")
  expect form.submit(values => values.value(city)) == :ready("Oslo")
}

test "an inactive field takes a suggestion, and a removed one refuses it" {
  var form = TextForm.new()
  billing = form.add_group(root, "billing")
  city = form.add_field(billing, "city", "")
  form.set_enabled(billing, false)
  form.mark_saved(root)
  expect form.suggest(city, "Oslo") and not form.is_dirty(root)
  expect form.submit(values => values.get(city)) is :ready(none)

  form.set_enabled(billing, true)
  expect form.submit(values => values.value(city)) == :ready("Oslo")

  form.remove(billing)
  expect form.suggest(city, "Bergen") fails :no_such_part
}

test "a suggestion is undone and redone without becoming an edit" {
  var form = TextForm.new()
  city = form.add_field(root, "city", "")
  before = copy form
  form.suggest(city, "Oslo")
  after = copy form

  form.restore(before)
  expect form.value(city) == "" and not form.is_edited(root) and not form.is_dirty(root)
  form.restore(after)
  expect form.value(city) == "Oslo" and not form.is_edited(root) and not form.is_dirty(root)
}

test "a suggestion only voids a ticket if it changes the ticket's field" {
  var form = TextForm.new()
  name = form.add_field(root, "name", "")
  city = form.add_field(root, "city", "Oslo", [:ask_server])
  form.set(city, "Bergen")
  form.set(city, "Oslo")
  ticket = only_ticket(edit form)
  expect not form.suggest(city, "Bergen") and form.suggest(name, "Ann")
  form.reset_fields(root)
  expect form.suggest(city, "Oslo") and form.is_waiting_for(ticket)

  expect form.suggest(city, "Bergen") and form.suggest(city, "Oslo")
  expect_ignored(edit form, ticket)
}

test "a suggestion only lifts an objection if it changes the field" {
  var form = TextForm.new()
  city = form.add_field(root, "city", "Olso")
  objection = Objection<Rule, Text> { part: :field(city), rule: :ask_server, error: "unknown" }
  form.reject(send(edit form), [objection])
  expect form.suggest(city, "Olso") and form.errors(city) == ["unknown"]
  expect form.suggest(city, "Oslo") and form.can_submit() and not form.is_dirty(root)
}

test "choosing the value that was suggested isn't typing, so it doesn't protect it" {
  var form = TextForm.new()
  city = form.add_field(root, "city", "")
  form.suggest(city, "Oslo")
  form.set(city, "Oslo")

  expect form.suggest(city, "Bergen") and form.value(city) == "Bergen"
  expect not form.is_edited(root) and not form.is_dirty(root)
}

test "a suggestion that isn't taken lifts no objection, even one that's still to come" {
  var form = TextForm.new()
  name = form.add_field(root, "name", "")
  card = form.add_field(root, "card", "4242")
  form.set(name, "Bo")
  receipt = send(edit form)
  expect not form.suggest(name, "Ann")
  expect not form.suggest(card, "5555", from: [(name, "Ann")])

  form.reject(receipt, [Objection { part: :group(root), rule: :ask_server, error: "closed" }])
  expect form.errors(root) == ["closed"] and not form.can_submit()
}
