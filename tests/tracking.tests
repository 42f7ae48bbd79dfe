import forms { root }
import ./sample { TextForm }

test "a field that's changed back is edited, but not dirty" {
  var form = TextForm.new()
  name = form.add_field(root, "name", "Ann")
  city = form.add_field(root, "city", "")
  form.set(name, "Ann")
  expect not form.is_edited(name) and not form.is_dirty(root)

  form.set(name, "Bo")
  expect form.is_edited(name) and form.is_dirty(name) and form.is_dirty(root)
  expect not form.is_edited(city) and not form.is_dirty(city) and not form.is_visited(name)

  form.set(name, "Ann")
  expect form.is_edited(root) and not form.is_dirty(root)
}

test "a visit shows on the field and on what it's inside, and a group's reaches all its fields" {
  var form = TextForm.new()
  address = form.add_group(root, "address")
  street = form.add_field(address, "street", "")
  city = form.add_field(address, "city", "")
  email = form.add_field(root, "email", "")
  form.visit(street)
  expect form.is_visited(street) and form.is_visited(address) and not form.is_visited(city)

  form.visit(address)
  expect form.is_visited(city) and not form.is_visited(email) and not form.is_dirty(root)
}

test "visiting the root reveals the error of a list that has no rows, or has lost them" {
  var form = TextForm.new()
  items = form.add_rows(root, "items")
  form.add_check(items, :required, [:unordered_column(items, [])])
  if each(false, true) { _ = form.add_field(form.add_row(items), "code", "tea") }
  expect not form.is_visited(items)

  form.visit(root)
  for row in copy form.rows(items) { form.remove(row) }
  _ = form.validate((_, _) => :failed("add an item"))
  expect form.errors(items) == ["add an item"] and form.is_visited(items)

  form.reset_fields(root)
  expect not form.is_visited(root)
}

test "rows and switches make a form dirty until it's saved" {
  var form = TextForm.new()
  items = form.add_rows(root, "items")
  first = form.add_row(items)
  second = form.add_row(items)
  expect form.is_dirty(items)
  form.mark_saved(root)
  expect not form.is_dirty(root)

  form.move_row(first, 1)
  expect form.is_dirty(items) and not form.is_dirty(first)
  form.move_row(first, 0)
  expect not form.is_dirty(root)

  form.set_enabled(second, false)
  expect form.is_dirty(second)
  form.mark_saved(second)
  expect not form.is_dirty(root)

  form.remove(second)
  expect form.is_dirty(root)
}

test "a reset goes back to the values that were last saved" {
  var form = TextForm.new()
  address = form.add_group(root, "address")
  city = form.add_field(address, "city", "")
  email = form.add_field(root, "email", "")
  form.set(city, "Oslo")
  form.visit(root)
  form.mark_saved(root)
  expect not form.is_edited(city) and form.is_visited(city)

  form.set(city, "Rome")
  form.set(email, "ann@example.com")
  form.reset_fields(address)
  expect form.value(city) == "Oslo" and not form.is_edited(city) and not form.is_visited(city)
  expect form.value(email) == "ann@example.com" and form.is_visited(email)
}

test "a removed part has nothing to track" {
  var form = TextForm.new()
  note = form.add_field(root, "note", "")
  form.set(note, "hello")
  form.visit(note)
  form.remove(note)
  expect not form.is_dirty(note) and not form.is_edited(root) and not form.is_visited(root)
  expect form.visit(note) fails :no_such_part
  expect form.mark_saved(note) fails :no_such_part
  expect form.reset_fields(note) fails :no_such_part
}
