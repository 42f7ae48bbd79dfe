// What an acceptance saves.

import forms { root }
import ./sample { Meter, TextForm, only_ticket, send }

test "what's typed while a send is out isn't saved by its acceptance" {
  var form = Meter.new()
  volts = form.add_field(root, "volts", 1.0)
  amps = form.add_field(root, "amps", 1.0)
  gain = form.add_field(root, "gain", 1.0)
  form.set(volts, 2.0)
  form.set(gain, 5.0)
  receipt = send(edit form)
  form.set(volts, 1.0)
  form.set(amps, 7.0)
  form.set(amps, 1.0)
  if each(false, true) { form.mark_saved(root) }

  expect form.accept(receipt)
  expect form.value(volts) == 1.0 and form.is_dirty(volts) and form.is_edited(volts)
  expect form.is_edited(amps) and not form.is_dirty(amps)
  expect not form.is_dirty(gain) and not form.is_edited(gain)
  form.reset_fields(root)
  expect form.value(volts) == 2.0
}

test "an acceptance saves the rows and the inactive parts that were sent, and keeps tickets" {
  var form = TextForm.new()
  items = form.add_rows(root, "items")
  (tea, jam) = (form.add_row(items), form.add_row(items))
  _ = form.add_field(tea, "product", "tea")
  _ = form.add_field(jam, "product", "jam")
  billing = form.add_group(root, "billing")
  city = form.add_field(billing, "city", "")
  form.set_enabled(billing, false)
  form.mark_saved(root)
  form.set(city, "Oslo")
  receipt = send(edit form)
  form.remove(jam)
  oats = form.add_row(items)
  _ = form.add_field(oats, "product", "oats", [:ask_server])
  ticket = only_ticket(edit form)

  expect form.accept(receipt)
  expect form.rows(items) == [tea, oats] and form.is_dirty(items)
  expect [tea, billing].all(group => not form.is_dirty(group) and not form.is_edited(group))
  expect form.settle(ticket, :passed)
}

test "a part that's added after a send keeps its own saved state" {
  var form = TextForm.new()
  receipt = send(edit form)
  note = form.add_field(root, "note", "")
  form.set(note, "hello")
  expect form.accept(receipt) and form.is_dirty(note) and form.is_edited(note)
}

test "a rejection saves nothing, and neither does a second answer" {
  var form = TextForm.new()
  note = form.add_field(root, "note", "")
  form.set(note, "hello")
  receipt = send(edit form)
  expect form.reject(receipt) and not form.accept(receipt)
  expect form.is_dirty(note) and form.is_edited(note)
}

test "a twin form's receipt is taken, and accepts this form's own send" {
  var form = Meter.new()
  volts = form.add_field(root, "volts", 1.0)
  var twin = copy form
  twin.set(volts, 3.0)
  twin.set(volts, 1.0)
  _ = send(edit form)
  expect form.accept(send(edit twin)) and not form.is_edited(volts)
}
