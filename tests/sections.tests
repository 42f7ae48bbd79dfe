import forms { root }
import ./sample { TextForm }

test "a section that's switched off is inactive throughout, and keeps its values" {
  var form = TextForm.new()
  email = form.add_field(root, "email", "")
  billing = form.add_group(root, "billing")
  city = form.add_field(billing, "city", "Oslo")

  form.set_enabled(billing, false)
  late = form.add_field(billing, "zip", "")
  expect not form.is_active(city) and not form.is_active(late) and form.is_active(email)
  expect form.is_enabled(city) and not form.is_enabled(billing)

  form.set(late, "0150")
  form.set_enabled(billing, true)
  expect form.is_active(city) and form.value(city) == "Oslo" and form.value(late) == "0150"
}

test "switching a section on leaves the switches inside it alone" {
  var form = TextForm.new()
  billing = form.add_group(root, "billing")
  vat = form.add_field(billing, "vat", "")
  form.set_enabled(vat, false)
  form.set_enabled(billing, false)
  form.set_enabled(billing, true)
  expect not form.is_active(vat)
}

test "the root and a removed part have no switch" {
  var form = TextForm.new()
  note = form.add_field(root, "note", "")
  form.remove(note)
  expect not form.is_active(note)
  expect form.set_enabled(note, true) fails :no_such_part
  expect form.set_enabled(root, false) fails :root_is_needed
}
