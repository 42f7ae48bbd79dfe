// A field is typed while it's edited, and for good once an edit to it has been saved or accepted.

import forms { root }
import ./sample { TextForm, send }

test "a late suggestion leaves typing that an autosave has stored" {
  var form = TextForm.new()
  name = form.add_field(root, "name", "")
  city = form.add_field(root, "city", "")
  form.set(name, "Bo")
  form.mark_saved(root)
  expect not form.suggest(name, "Ann")
  expect form.value(name) == "Bo" and not form.is_edited(name) and not form.is_dirty(name)

  form.set(name, "Bob")
  form.reset_fields(root)
  expect form.value(name) == "Bo" and not form.suggest(name, "Ann")
  expect form.suggest(city, "Oslo") and not form.is_dirty(root)
}

test "a late suggestion leaves typing that was accepted, but not typing that was rejected" {
  var form = TextForm.new()
  name = form.add_field(root, "name", "")
  city = form.add_field(root, "city", "")
  form.set(city, "Molde")
  form.reject(send(edit form))
  form.reset_fields(root)
  expect form.suggest(city, "Oslo")

  form.set(name, "Bo")
  form.accept(send(edit form))
  expect not form.suggest(name, "Ann")
  expect form.suggest(city, "Bergen") and form.is_dirty(city) and not form.is_edited(city)

  form.reset_fields(root)
  expect form.value(name) == "Bo" and form.value(city) == "Oslo"
}

test "a field stays typed through an undo of the typing that was saved" {
  var form = TextForm.new()
  name = form.add_field(root, "name", "")
  before = copy form
  form.set(name, "Bo")
  if each(false, true) { form.mark_saved(root) } else { form.accept(send(edit form)) }

  form.restore(before)
  form.reset_fields(root)
  expect not form.suggest(name, "Ann")
}

test "an acceptance only makes a field typed if the edit was in its send" {
  var form = TextForm.new()
  name = form.add_field(root, "name", "")
  city = form.add_field(root, "city", "")
  form.set(name, "Bo")
  receipt = send(edit form)
  form.reset_fields(root)
  form.set(city, "Molde")

  form.accept(receipt)
  form.reset_fields(root)
  expect not form.suggest(name, "Ann") and form.suggest(city, "Oslo")
}

test "a field that's brought back is typed if the copy or the latest acceptance knows that it was" {
  var form = TextForm.new()
  name = form.add_field(root, "name", "")
  before = copy form
  form.set(name, "Bo")
  form.mark_saved(root)
  after = copy form
  (is_after, is_accepted) = (each(false, true), each(false, true))
  if is_accepted { form.accept(send(edit form)) }
  form.remove(name)

  if is_after { form.restore(after) } else { form.restore(before) }
  form.reset_fields(root)
  expect form.suggest(name, "Ann") == not (is_after or is_accepted)
}
