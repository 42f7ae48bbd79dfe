// An undo can't recall what has been marked saved or accepted.

import forms { root }
import ./sample { Meter, TextForm, judge, send }

// Across `mark_saved`

test "an undo brings back the copy's edits, saved values and checks, but takes back no save" {
  var form = TextForm.new()
  user = form.add_field(root, "user", "ann", [:min_size(3)])
  city = form.add_field(root, "city", "", [:required])
  form.set(user, "bo")
  kept = copy form
  is_saved = each(false, true)
  if is_saved { form.mark_saved(root) } else { form.reset_fields(root) }
  form.remove(city)
  form.add_check(user, :ask_server, [:field(user)])

  form.restore(kept)
  expect form.is_dirty(user) == not is_saved and form.is_edited(user) == not is_saved
  expect form.find_field(root, "city") == city
  expect form.validate(judge).is_empty()
  expect form.errors(user) == ["too short"] and form.errors(city) == ["required"]

  form.reset_fields(root)
  expect form.value(user) == if is_saved { "bo" } else { "ann" }
}

test "an undo past a save is dirty, and is an edit only if it undoes typing" {
  var form = TextForm.new()
  note = form.add_field(root, "note", "a")
  city = form.add_field(root, "city", "")
  before = copy form
  form.suggest(city, "Oslo")
  form.set(note, "b")
  form.mark_saved(root)
  after = copy form

  form.restore(before)
  expect form.value(note) == "a" and form.is_dirty(note) and form.is_edited(note)
  expect form.value(city) == "" and form.is_dirty(city) and not form.is_edited(city)

  form.restore(after)
  expect form.value(note) == "b" and not form.is_dirty(root) and not form.is_edited(root)

  form.restore(before)
  form.reset_fields(root)
  expect form.value(note) == "b" and form.value(city) == "Oslo" and not form.suggest(note, "c")
}

test "an undo past a save keeps the saved order of rows and the saved switches" {
  var form = TextForm.new()
  items = form.add_rows(root, "items")
  (tea, jam) = (form.add_row(items), form.add_row(items))
  billing = form.add_group(root, "billing")
  gift = form.add_group(root, "gift")
  form.mark_saved(root)
  before = copy form
  form.move_row(jam, 0)
  form.set_enabled(billing, false)
  form.mark_saved(root)

  form.restore(before)
  expect form.rows(items) == [tea, jam] and form.is_enabled(billing)
  expect form.is_dirty(items) and form.is_dirty(billing) and not form.is_dirty(gift)

  form.move_row(jam, 0)
  form.set_enabled(billing, false)
  expect not form.is_dirty(root)
}

test "a part that's brought back has the copy's saved state, and not a later save" {
  var form = TextForm.new()
  note = form.add_field(root, "note", "a")
  before = copy form
  form.set(note, "b")
  form.mark_saved(root)
  form.remove(note)

  form.restore(before)
  expect form.value(note) == "a" and not form.is_dirty(note) and not form.is_edited(note)
}

// Across an acceptance

test "a copy from before an acceptance is compared with what was accepted" {
  var form = Meter.new()
  volts = form.add_field(root, "volts", 1.0)
  amps = form.add_field(root, "amps", 1.0)
  before = copy form
  form.set(volts, 2.0)
  receipt = send(edit form)
  during = copy form

  form.restore(before)
  expect form.is_sending() and form.send(_ => 1) == :busy
  expect form.accept(receipt) and form.value(volts) == 1.0 and form.is_dirty(volts)

  form.restore(during)
  expect form.value(volts) == 2.0 and not form.is_sending()
  expect not form.is_dirty(root) and not form.is_edited(root) and not form.accept(receipt)

  form.restore(before)
  expect form.value(volts) == 1.0 and form.is_dirty(volts) and form.is_edited(volts)
  expect not form.is_dirty(amps) and not form.is_edited(amps)
}

test "a copy keeps its own saved state until there's a later acceptance" {
  var form = Meter.new()
  volts = form.add_field(root, "volts", 1.0)
  form.accept(send(edit form))
  form.set(volts, 2.0)
  form.mark_saved(root)
  kept = copy form

  form.set(volts, 3.0)
  form.reject(send(edit form))
  form.restore(kept)
  expect not form.is_dirty(volts) and not form.is_edited(volts)

  form.set(volts, 4.0)
  form.accept(send(edit form))
  form.restore(kept)
  form.reset_fields(root)
  expect form.value(volts) == 4.0
}

test "a part that was gone at the acceptance gets its saved state when it comes back" {
  var form = Meter.new()
  volts = form.add_field(root, "volts", 1.0)
  kept = copy form
  form.set(volts, 2.0)
  receipt = send(edit form)
  form.remove(volts)
  form.accept(receipt)

  form.restore(kept)
  expect form.value(volts) == 1.0 and form.is_dirty(volts)
}

test "a part that the latest acceptance lacked keeps the copy's saved state" {
  var form = Meter.new()
  volts = form.add_field(root, "volts", 1.0)
  kept = copy form
  form.set(volts, 2.0)
  form.accept(send(edit form))
  form.remove(volts)
  form.accept(send(edit form))

  form.restore(kept)
  expect form.value(volts) == 1.0 and not form.is_dirty(volts) and not form.is_edited(volts)
}

test "a redo of changes that were undone before the send is an edit" {
  var form = Meter.new()
  volts = form.add_field(root, "volts", 1.0)
  before = copy form
  form.set(volts, 2.0)
  form.set(volts, 1.0)
  after = copy form
  form.restore(before)
  form.accept(send(edit form))

  form.restore(after)
  expect form.is_edited(volts) and not form.is_dirty(volts)
}

test "a copy that was edited separately doesn't pass for what was accepted" {
  var form = Meter.new()
  volts = form.add_field(root, "volts", 1.0)
  var draft = copy form
  draft.set(volts, 3.0)
  form.set(volts, 2.0)
  form.accept(send(edit form))

  form.restore(draft)
  expect form.is_dirty(volts)
}

// Across both

test "an undo keeps whichever saved each part last, a save or an acceptance" {
  var form = TextForm.new()
  volts = form.add_field(root, "volts", "1")
  amps = form.add_field(root, "amps", "1")
  before = copy form
  form.set(amps, "5")
  form.mark_saved(amps)
  for field in [volts, amps] { form.set(field, "2") }
  form.accept(send(edit form))
  form.set(volts, "3")
  form.mark_saved(volts)

  form.restore(before)
  for field in [volts, amps] {
    expect form.value(field) == "1" and form.is_dirty(field) and form.is_edited(field)
  }

  form.reset_fields(root)
  expect form.value(volts) == "3" and form.value(amps) == "2"
}

test "a save of a part that the accepted send lacked outlasts an undo" {
  var form = TextForm.new()
  receipt = send(edit form)
  note = form.add_field(root, "note", "a")
  before = copy form
  form.set(note, "b")
  form.mark_saved(root)
  form.accept(receipt)

  form.restore(before)
  form.reset_fields(root)
  expect form.value(note) == "b"
}

test "an undo doesn't keep a save that an acceptance has replaced" {
  var form = TextForm.new()
  note = form.add_field(root, "note", "a")
  before = copy form
  form.set(note, "b")
  form.mark_saved(root)
  form.accept(send(edit form))
  after = copy form
  form.remove(note)
  form.accept(send(edit form))

  form.restore(after)
  expect form.value(note) == "b" and not form.is_dirty(note)

  // The latest acceptance lacked the note, so it has the copy's saved state.
  form.restore(before)
  expect form.value(note) == "a" and not form.is_dirty(note) and not form.is_edited(note)
  expect not form.suggest(note, "c")
}

// Undoing a suggestion or a reset

test "an undo past a save keeps a suggestion that has become the saved value since" {
  var form = TextForm.new()
  city = form.add_field(root, "city", "")
  before = copy form
  form.mark_saved(root)
  form.suggest(city, "Oslo")

  form.restore(before)
  expect form.is_dirty(city) and not form.is_edited(city)
  expect form.suggest(city, "Bergen") and not form.is_dirty(city)
}

test "typing that was reset doesn't make it an edit to undo a suggestion past a save" {
  var form = TextForm.new()
  city = form.add_field(root, "city", "")
  before = copy form
  form.mark_saved(root)
  form.set(city, "Molde")
  form.reset_fields(root)
  form.suggest(city, "Oslo")

  form.restore(before)
  expect form.value(city) == "" and form.is_dirty(city) and not form.is_edited(city)
}

test "undoing or redoing a suggestion across an acceptance is dirty, but isn't an edit" {
  var form = TextForm.new()
  city = form.add_field(root, "city", "")
  before = copy form
  form.suggest(city, "Oslo")
  after = copy form
  (sent, other) = if each(false, true) { (before, after) } else { (after, before) }
  form.restore(sent)
  form.accept(send(edit form))

  form.restore(other)
  expect form.is_dirty(city) and not form.is_edited(city)
  form.restore(sent)
  expect not form.is_dirty(city) and not form.is_edited(city)
  expect form.suggest(city, "Bergen") and form.is_dirty(city)
}

test "undoing the reset of a look-up is an edit across a save, as it is across an acceptance" {
  var form = TextForm.new()
  postcode = form.add_field(root, "postcode", "0150")
  city = form.add_field(root, "city", "Oslo")
  form.set(postcode, "5003")
  form.suggest(city, "Bergen", from: [(postcode, "5003")])
  before = copy form
  form.reset_fields(root)
  if each(false, true) { form.mark_saved(root) } else { form.accept(send(edit form)) }

  form.restore(before)
  expect form.value(city) == "Bergen" and form.is_dirty(city) and form.is_edited(city)

  form.mark_saved(root)
  expect not form.is_edited(city) and not form.suggest(city, "Molde")
}

// Which fields are typed afterward

test "a field stays typed through an undo of the typing that was saved" {
  var form = TextForm.new()
  name = form.add_field(root, "name", "")
  before = copy form
  form.set(name, "Bo")
  if each(false, true) { form.mark_saved(root) } else { form.accept(send(edit form)) }

  form.restore(before)
  form.reset_fields(root)
  expect not form.suggest(name, "Ann")
}

test "a field that's brought back is typed if the copy or the latest acceptance knows that it was" {
  var form = TextForm.new()
  name = form.add_field(root, "name", "")
  before = copy form
  form.set(name, "Bo")
  form.mark_saved(root)
  after = copy form
  (is_after, is_accepted) = (each(false, true), each(false, true))
  if is_accepted { form.accept(send(edit form)) }
  form.remove(name)

  if is_after { form.restore(after) } else { form.restore(before) }
  form.reset_fields(root)
  expect form.suggest(name, "Ann") == not (is_after or is_accepted)
}

test "typing that an undo brings back in place of an accepted suggestion is safe from others" {
  var form = TextForm.new()
  name = form.add_field(root, "name", "Bo")
  form.set(name, "Bob")
  form.set(name, "Bo")
  typed = copy form
  form.reset_fields(root)
  expect form.suggest(name, "Ann")
  form.accept(send(edit form))

  form.restore(typed)
  expect not form.suggest(name, "Ann") and form.value(name) == "Bo" and form.is_dirty(name)
}
