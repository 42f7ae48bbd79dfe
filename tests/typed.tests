// A field is typed while it's edited, and for good once an edit to it has been saved or accepted.

import forms { root }
import ./sample { TextForm, send }

test "a late suggestion leaves typing that an autosave has stored" {
  var form = TextForm.new()
  name = form.add_field(root, "name", "")
  city = form.add_field(root, "city", "")
  form.set(name, "Bo")
  form.mark_saved(root)
  expect not form.suggest(name, "Ann")
  expect form.value(name) == "Bo" and not form.is_edited(name) and not form.is_dirty(name)

  form.set(name, "Bob")
  form.reset_fields(root)
  expect form.value(name) == "Bo" and not form.suggest(name, "Ann")
  expect form.suggest(city, "Oslo") and not form.is_dirty(root)
}

test "a late suggestion leaves typing that was accepted, but not typing that was rejected" {
  var form = TextForm.new()
  name = form.add_field(root, "name", "")
  city = form.add_field(root, "city", "")
  form.set(city, "Molde")
  form.reject(send(edit form))
  form.reset_fields(root)
  expect form.suggest(city, "Oslo")

  form.set(name, "Bo")
  form.accept(send(edit form))
  expect not form.suggest(name, "Ann")
  expect form.suggest(city, "Bergen") and form.is_dirty(city) and not form.is_edited(city)

  form.reset_fields(root)
  expect form.value(name) == "Bo" and form.value(city) == "Oslo"
}

test "an acceptance only makes a field typed if the edit was in its send" {
  var form = TextForm.new()
  name = form.add_field(root, "name", "")
  city = form.add_field(root, "city", "")
  form.set(name, "Bo")
  receipt = send(edit form)
  form.reset_fields(root)
  form.set(city, "Molde")

  form.accept(receipt)
  form.reset_fields(root)
  expect not form.suggest(name, "Ann") and form.suggest(city, "Oslo")
}
