// Values that the page fills in itself.

import forms { Objection, Obstacle, root }
import ./sample { Rule, TextForm, expect_ignored, judge, only_ticket, send }

test "a profile that comes late only fills in what hasn't been typed" {
  var form = TextForm.new()
  name = form.add_field(root, "name", "")
  city = form.add_field(root, "city", "")
  form.set(name, "Bo")
  expect not form.suggest(name, "Ann")
  expect form.value(name) == "Bo" and form.is_edited(name) and form.is_dirty(name)

  expect form.suggest(city, "Oslo") and form.value(city) == "Oslo"
  expect not form.is_edited(city) and not form.is_dirty(city) and not form.is_visited(city)
}

test "a second suggestion replaces the first, even after a visit" {
  var form = TextForm.new()
  city = form.add_field(root, "city", "")
  expect form.suggest(city, "Oslo")
  form.visit(city)
  expect form.suggest(city, "Bergen")
  expect form.value(city) == "Bergen" and form.is_visited(city)
  expect not form.is_edited(root) and not form.is_dirty(root)
}

test "an inactive field takes a suggestion, and a removed one refuses it" {
  var form = TextForm.new()
  billing = form.add_group(root, "billing")
  city = form.add_field(billing, "city", "")
  form.set_enabled(billing, false)
  form.mark_saved(root)
  expect form.suggest(city, "Oslo") and not form.is_dirty(root)
  expect form.submit(values => values.get(city)) is :ready(none)

  form.set_enabled(billing, true)
  expect form.submit(values => values.value(city)) == :ready("Oslo")

  form.remove(billing)
  expect form.suggest(city, "Bergen") fails :no_such_part
}

test "a suggestion is undone and redone without becoming an edit" {
  var form = TextForm.new()
  city = form.add_field(root, "city", "")
  before = copy form
  form.suggest(city, "Oslo")
  after = copy form

  form.restore(before)
  expect form.value(city) == "" and not form.is_edited(root) and not form.is_dirty(root)
  form.restore(after)
  expect form.value(city) == "Oslo" and not form.is_edited(root) and not form.is_dirty(root)
}

// A field is typed while it's edited, and for good once an edit to it has been saved or accepted.

test "typing over a suggestion stops others, until a reset puts it back" {
  var form = TextForm.new()
  city = form.add_field(root, "city", "")
  form.suggest(city, "Oslo")
  form.set(city, "Bergen")
  expect form.is_edited(city) and form.is_dirty(city)

  form.set(city, "Oslo")
  expect form.is_edited(city) and not form.is_dirty(city)
  expect not form.suggest(city, "Molde") and not form.suggest(city, "Oslo")

  form.set(city, "Bergen")
  form.reset_fields(root)
  expect form.value(city) == "Oslo" and form.suggest(city, "Molde")
}

test "choosing the value that was suggested isn't typing, so it doesn't protect it" {
  var form = TextForm.new()
  city = form.add_field(root, "city", "")
  form.suggest(city, "Oslo")
  form.set(city, "Oslo")

  expect form.suggest(city, "Bergen") and form.value(city) == "Bergen"
  expect not form.is_edited(root) and not form.is_dirty(root)
}

test "a late suggestion leaves typing that an autosave has stored" {
  var form = TextForm.new()
  name = form.add_field(root, "name", "")
  city = form.add_field(root, "city", "")
  form.set(name, "Bo")
  form.mark_saved(root)
  expect not form.suggest(name, "Ann")
  expect form.value(name) == "Bo" and not form.is_edited(name) and not form.is_dirty(name)

  form.set(name, "Bob")
  form.reset_fields(root)
  expect form.value(name) == "Bo" and not form.suggest(name, "Ann")
  expect form.suggest(city, "Oslo") and not form.is_dirty(root)
}

test "a late suggestion leaves typing that was accepted, but not typing that was rejected" {
  var form = TextForm.new()
  name = form.add_field(root, "name", "")
  city = form.add_field(root, "city", "")
  form.set(city, "Molde")
  form.reject(send(edit form))
  form.reset_fields(root)
  expect form.suggest(city, "Oslo")

  form.set(name, "Bo")
  form.accept(send(edit form))
  expect not form.suggest(name, "Ann")
  expect form.suggest(city, "Bergen") and form.is_dirty(city) and not form.is_edited(city)

  form.reset_fields(root)
  expect form.value(name) == "Bo" and form.value(city) == "Oslo"
}

test "an acceptance only makes a field typed if the edit was in its send" {
  var form = TextForm.new()
  name = form.add_field(root, "name", "")
  city = form.add_field(root, "city", "")
  form.set(name, "Bo")
  receipt = send(edit form)
  form.reset_fields(root)
  form.set(city, "Molde")

  form.accept(receipt)
  form.reset_fields(root)
  expect not form.suggest(name, "Ann") and form.suggest(city, "Oslo")
}

// Checks, tickets and objections treat a suggestion like any other change.

test "a suggestion is checked, and the same one again needs no more checking" {
  var form = TextForm.new()
  city = form.add_field(root, "city", "", [:required])
  _ = form.validate(judge)
  expect form.errors(city) == ["required"]

  form.suggest(city, "Oslo")
  expect form.errors(city).is_empty()
  expect form.submit(values => values.value(city))
    == :blocked([Obstacle { part: :field(city), rule: :required, reason: :unchecked }])

  _ = form.validate(judge)
  expect form.submit(values => values.value(city)) == :ready("Oslo")
  expect form.suggest(city, "Oslo")
  expect form.submit(values => values.value(city)) == :ready("Oslo")
}

test "a suggestion only voids a ticket if it changes the ticket's field" {
  var form = TextForm.new()
  name = form.add_field(root, "name", "")
  city = form.add_field(root, "city", "Oslo", [:ask_server])
  form.set(city, "Bergen")
  form.set(city, "Oslo")
  ticket = only_ticket(edit form)
  expect not form.suggest(city, "Bergen") and form.suggest(name, "Ann")
  form.reset_fields(root)
  expect form.suggest(city, "Oslo") and form.is_waiting_for(ticket)

  expect form.suggest(city, "Bergen") and form.suggest(city, "Oslo")
  expect_ignored(edit form, ticket)
}

test "a suggestion only lifts an objection if it changes the field" {
  var form = TextForm.new()
  city = form.add_field(root, "city", "Olso")
  objection = Objection<Rule, Text> { part: :field(city), rule: :ask_server, error: "unknown" }
  form.reject(send(edit form), [objection])
  expect form.suggest(city, "Olso") and form.errors(city) == ["unknown"]
  expect form.suggest(city, "Oslo") and form.can_submit() and not form.is_dirty(root)
}

test "a suggestion that isn't taken lifts no objection, even one that's still to come" {
  var form = TextForm.new()
  name = form.add_field(root, "name", "")
  card = form.add_field(root, "card", "4242")
  form.set(name, "Bo")
  receipt = send(edit form)
  expect not form.suggest(name, "Ann")
  expect not form.suggest(card, "5555", from: [(name, "Ann")])

  form.reject(receipt, [Objection { part: :group(root), rule: :ask_server, error: "closed" }])
  expect form.errors(root) == ["closed"] and not form.can_submit()
}

// A suggestion is never an edit, but it mustn't hide that the server has another value.

test "a suggestion that differs from what was accepted is dirty, but isn't edited" {
  var form = TextForm.new()
  city = form.add_field(root, "city", "")
  form.suggest(city, "Oslo")
  form.accept(send(edit form))

  expect form.suggest(city, "Bergen") and form.value(city) == "Bergen"
  expect form.is_dirty(city) and not form.is_edited(city)
  expect form.suggest(city, "Oslo") and not form.is_dirty(city)
}

test "a reset puts the accepted value back in place of a suggestion" {
  var form = TextForm.new()
  city = form.add_field(root, "city", "Oslo")
  form.accept(send(edit form))
  form.suggest(city, "Bergen")
  if each(false, true) { form.set(city, "Molde") }

  form.reset_fields(root)
  expect form.value(city) == "Oslo" and not form.is_dirty(root)
}

test "a suggestion is clean in a field that's been saved or added since the acceptance" {
  var form = TextForm.new()
  name = form.add_field(root, "name", "")
  city = form.add_field(root, "city", "")
  form.accept(send(edit form))
  form.mark_saved(city)
  note = form.add_field(root, "note", "")

  for field in [name, city, note] { form.suggest(field, "x") }
  expect form.is_dirty(name) and not form.is_dirty(city) and not form.is_dirty(note)
}

test "a suggestion that comes while a send is out is only dirty if that's accepted" {
  var form = TextForm.new()
  city = form.add_field(root, "city", "")
  receipt = send(edit form)
  expect form.suggest(city, "Oslo") and not form.is_dirty(city)

  is_accepted = each(false, true)
  expect if is_accepted { form.accept(receipt) } else { form.reject(receipt) }
  expect form.value(city) == "Oslo" and form.is_dirty(city) == is_accepted
  expect not form.is_edited(city) and form.suggest(city, "Bergen")
}

test "a suggestion doesn't hide an edit that was made after the send" {
  var form = TextForm.new()
  city = form.add_field(root, "city", "")
  receipt = send(edit form)
  form.set(city, "Bergen")
  is_saved = each(false, true)
  if is_saved { form.mark_saved(root) } else { form.reset_fields(root) }
  expect form.suggest(city, "Oslo") == not is_saved
  expect form.accept(receipt) and form.is_edited(city) and form.is_dirty(city)
}

// A look-up is a suggestion that names the fields that it came from.

test "a reset takes back a city along with the postcode that it was looked up from" {
  var form = TextForm.new()
  postcode = form.add_field(root, "postcode", "0150")
  city = form.add_field(root, "city", "Oslo")
  form.set(postcode, "5003")
  expect form.suggest(city, "Bergen", from: [(postcode, "5003")])
  expect form.is_dirty(city) and not form.is_edited(city)

  form.reset_fields(root)
  expect form.value(postcode) == "0150" and form.value(city) == "Oslo" and not form.is_dirty(root)

  form.set(postcode, "5003")
  form.mark_saved(root)
  expect form.suggest(city, "Bergen", from: [(postcode, "5003")]) and form.is_dirty(city)
}

test "a look-up from a dirty look-up is taken back with it" {
  var form = TextForm.new()
  postcode = form.add_field(root, "postcode", "0150")
  city = form.add_field(root, "city", "Oslo")
  county = form.add_field(root, "county", "Oslo")
  form.set(postcode, "5003")
  form.suggest(city, "Bergen", from: [(postcode, "5003")])
  expect form.suggest(county, "Vestland", from: [(city, "Bergen")]) and form.is_dirty(county)

  form.reset_fields(root)
  expect form.value(county) == "Oslo"
}

test "a look-up is dirty only while it differs, and a plain suggestion after it is saved" {
  var form = TextForm.new()
  postcode = form.add_field(root, "postcode", "0150")
  city = form.add_field(root, "city", "Oslo")
  form.set(postcode, "5003")
  form.suggest(city, "Bergen", from: [(postcode, "5003")])
  expect form.suggest(city, "Bergen") and form.is_dirty(city)

  form.set(postcode, "0151")
  expect form.suggest(city, "Oslo", from: [(postcode, "0151")]) and not form.is_dirty(city)
  expect form.suggest(city, "Molde") and not form.is_dirty(city)
  form.reset_fields(root)
  expect form.value(city) == "Molde"
}

test "a slow look-up doesn't replace a newer one" {
  var form = TextForm.new()
  postcode = form.add_field(root, "postcode", "")
  city = form.add_field(root, "city", "")
  form.set(postcode, "0150")
  form.set(postcode, "5003")
  expect form.suggest(city, "Bergen", from: [(postcode, "5003")])
  expect not form.suggest(city, "Oslo", from: [(postcode, "0150")]) and form.value(city) == "Bergen"

  form.set(postcode, "0150")
  form.set_enabled(postcode, false)
  expect form.suggest(city, "Oslo", from: [(postcode, "0150")]) and form.value(city) == "Oslo"
}

test "a look-up needs all its fields as they were, and is saved if nobody has typed them" {
  var form = TextForm.new()
  country = form.add_field(root, "country", "NO")
  postcode = form.add_field(root, "postcode", "")
  city = form.add_field(root, "city", "")
  form.suggest(postcode, "0150")
  expect not form.suggest(city, "Oslo", from: [(country, "SE"), (postcode, "0150")])
  expect form.suggest(city, "Oslo", from: [(country, "NO"), (postcode, "0150")])
  expect not form.is_dirty(root)
  form.reset_fields(root)
  expect form.value(city) == "Oslo"

  form.remove(postcode)
  expect not form.suggest(city, "Oslo", from: [(country, "NO"), (postcode, "0150")])
  form.remove(city)
  expect form.suggest(city, "Oslo", from: [(country, "NO"), (postcode, "0150")]) fails :no_such_part
}

test "a look-up is dirty if its source's own switch is unsaved, but not if its section's is" {
  var form = TextForm.new()
  billing = form.add_group(root, "billing")
  postcode = form.add_field(billing, "postcode", "0150")
  city = form.add_field(root, "city", "")
  form.set_enabled(billing, false)
  expect form.suggest(city, "Oslo", from: [(postcode, "0150")]) and not form.is_dirty(city)

  form.set_enabled(postcode, false)
  expect form.suggest(city, "Bergen", from: [(postcode, "0150")]) and form.is_dirty(city)
  form.reset_fields(root)
  expect form.value(city) == "Oslo"
}

test "a look-up can name its own field, and is stale once it has been taken" {
  var form = TextForm.new()
  city = form.add_field(root, "city", "oslo")
  expect form.suggest(city, "Oslo", from: [(city, "oslo")]) and not form.is_dirty(city)
  expect not form.suggest(city, "Oslo", from: [(city, "oslo")]) and form.value(city) == "Oslo"
}
