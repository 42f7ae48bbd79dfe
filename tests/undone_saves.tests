// An undo can't recall what has been marked saved.

import forms { root }
import ./sample { TextForm, send }

test "an undo past a save is dirty, and is an edit only if it undoes typing" {
  var form = TextForm.new()
  note = form.add_field(root, "note", "a")
  city = form.add_field(root, "city", "")
  before = copy form
  form.suggest(city, "Oslo")
  form.set(note, "b")
  form.mark_saved(root)
  after = copy form

  form.restore(before)
  expect form.value(note) == "a" and form.is_dirty(note) and form.is_edited(note)
  expect form.value(city) == "" and form.is_dirty(city) and not form.is_edited(city)

  form.restore(after)
  expect form.value(note) == "b" and not form.is_dirty(root) and not form.is_edited(root)

  form.restore(before)
  form.reset_fields(root)
  expect form.value(note) == "b" and form.value(city) == "Oslo" and not form.suggest(note, "c")
}

test "an undo past a save keeps the saved order of rows and the saved switches" {
  var form = TextForm.new()
  items = form.add_rows(root, "items")
  (tea, jam) = (form.add_row(items), form.add_row(items))
  billing = form.add_group(root, "billing")
  gift = form.add_group(root, "gift")
  form.mark_saved(root)
  before = copy form
  form.move_row(jam, 0)
  form.set_enabled(billing, false)
  form.mark_saved(root)

  form.restore(before)
  expect form.rows(items) == [tea, jam] and form.is_enabled(billing)
  expect form.is_dirty(items) and form.is_dirty(billing) and not form.is_dirty(gift)

  form.move_row(jam, 0)
  form.set_enabled(billing, false)
  expect not form.is_dirty(root)
}

test "an undo keeps whichever saved each part last, a save or an acceptance" {
  var form = TextForm.new()
  volts = form.add_field(root, "volts", "1")
  amps = form.add_field(root, "amps", "1")
  before = copy form
  form.set(amps, "5")
  form.mark_saved(amps)
  for field in [volts, amps] { form.set(field, "2") }
  form.accept(send(edit form))
  form.set(volts, "3")
  form.mark_saved(volts)

  form.restore(before)
  for field in [volts, amps] {
    expect form.value(field) == "1" and form.is_dirty(field) and form.is_edited(field)
  }

  form.reset_fields(root)
  expect form.value(volts) == "3" and form.value(amps) == "2"
}

test "a save of a part that the accepted send lacked outlasts an undo" {
  var form = TextForm.new()
  receipt = send(edit form)
  note = form.add_field(root, "note", "a")
  before = copy form
  form.set(note, "b")
  form.mark_saved(root)
  form.accept(receipt)

  form.restore(before)
  form.reset_fields(root)
  expect form.value(note) == "b"
}

test "a part that's brought back has the copy's saved state, and not a later save" {
  var form = TextForm.new()
  note = form.add_field(root, "note", "a")
  before = copy form
  form.set(note, "b")
  form.mark_saved(root)
  form.remove(note)

  form.restore(before)
  expect form.value(note) == "a" and not form.is_dirty(note) and not form.is_edited(note)
}

test "an undo past a save keeps a suggestion that has become the saved value since" {
  var form = TextForm.new()
  city = form.add_field(root, "city", "")
  before = copy form
  form.mark_saved(root)
  form.suggest(city, "Oslo")

  form.restore(before)
  expect form.is_dirty(city) and not form.is_edited(city)
  expect form.suggest(city, "Bergen") and not form.is_dirty(city)
}

test "undoing the reset of a look-up is an edit across a save, as it is across an acceptance" {
  var form = TextForm.new()
  postcode = form.add_field(root, "postcode", "0150")
  city = form.add_field(root, "city", "Oslo")
  form.set(postcode, "5003")
  form.suggest(city, "Bergen", from: [(postcode, "5003")])
  before = copy form
  form.reset_fields(root)
  if each(false, true) { form.mark_saved(root) } else { form.accept(send(edit form)) }

  form.restore(before)
  expect form.value(city) == "Bergen" and form.is_dirty(city) and form.is_edited(city)

  form.mark_saved(root)
  expect not form.is_edited(city) and not form.suggest(city, "Molde")
}

test "an undo doesn't keep a save that an acceptance has replaced" {
  var form = TextForm.new()
  note = form.add_field(root, "note", "a")
  before = copy form
  form.set(note, "b")
  form.mark_saved(root)
  form.accept(send(edit form))
  after = copy form
  form.remove(note)
  form.accept(send(edit form))

  form.restore(after)
  expect form.value(note) == "b" and not form.is_dirty(note)

  // The latest acceptance lacked the note, so it has the copy's saved state.
  form.restore(before)
  expect form.value(note) == "a" and not form.is_dirty(note) and not form.is_edited(note)
  expect not form.suggest(note, "c")
}

test "typing that was reset doesn't make it an edit to undo a suggestion past a save" {
  var form = TextForm.new()
  city = form.add_field(root, "city", "")
  before = copy form
  form.mark_saved(root)
  form.set(city, "Molde")
  form.reset_fields(root)
  form.suggest(city, "Oslo")

  form.restore(before)
  expect form.value(city) == "" and form.is_dirty(city) and not form.is_edited(city)
}
