// A suggestion is never an edit, but it mustn't hide that the server has another value.

import forms { root }
import ./sample { TextForm, send }

test "a suggestion that differs from what was accepted is dirty, but isn't edited" {
  var form = TextForm.new()
  city = form.add_field(root, "city", "")
  form.suggest(city, "Oslo")
  form.accept(send(edit form))

  expect form.suggest(city, "Bergen") and form.value(city) == "Bergen"
  expect form.is_dirty(city) and not form.is_edited(city)
  expect form.suggest(city, "Oslo") and not form.is_dirty(city)
}

test "a reset puts the accepted value back in place of a suggestion" {
  var form = TextForm.new()
  city = form.add_field(root, "city", "Oslo")
  form.accept(send(edit form))
  form.suggest(city, "Bergen")
  if each(false, true) { form.set(city, "Molde") }

  form.reset_fields(root)
  expect form.value(city) == "Oslo" and not form.is_dirty(root)
}

test "a suggestion is clean in a field that's been saved or added since the acceptance" {
  var form = TextForm.new()
  name = form.add_field(root, "name", "")
  city = form.add_field(root, "city", "")
  form.accept(send(edit form))
  form.mark_saved(city)
  note = form.add_field(root, "note", "")

  for field in [name, city, note] { form.suggest(field, "x") }
  expect form.is_dirty(name) and not form.is_dirty(city) and not form.is_dirty(note)
}

test "a suggestion that comes while a send is out is only dirty if that's accepted" {
  var form = TextForm.new()
  city = form.add_field(root, "city", "")
  receipt = send(edit form)
  expect form.suggest(city, "Oslo") and not form.is_dirty(city)

  is_accepted = each(false, true)
  expect if is_accepted { form.accept(receipt) } else { form.reject(receipt) }
  expect form.value(city) == "Oslo" and form.is_dirty(city) == is_accepted
  expect not form.is_edited(city) and form.suggest(city, "Bergen")
}

test "a suggestion doesn't hide an edit that was made after the send" {
  var form = TextForm.new()
  city = form.add_field(root, "city", "")
  receipt = send(edit form)
  form.set(city, "Bergen")
  is_saved = each(false, true)
  if is_saved { form.mark_saved(root) } else { form.reset_fields(root) }
  expect form.suggest(city, "Oslo") == not is_saved
  expect form.accept(receipt) and form.is_edited(city) and form.is_dirty(city)
}
