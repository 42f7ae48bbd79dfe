// Suggestions that name the fields that they were looked up from.

import forms { root }
import ./sample { TextForm }

test "a reset takes back a city along with the postcode that it was looked up from" {
  var form = TextForm.new()
  postcode = form.add_field(root, "postcode", "0150")
  city = form.add_field(root, "city", "Oslo")
  form.set(postcode, "5003")
  expect form.suggest(city, "Bergen", from: [(postcode, "5003")])
  expect form.is_dirty(city) and not form.is_edited(city)

  form.reset_fields(root)
  expect form.value(postcode) == "0150" and form.value(city) == "Oslo" and not form.is_dirty(root)

  form.set(postcode, "5003")
  form.mark_saved(root)
  expect form.suggest(city, "Bergen", from: [(postcode, "5003")]) and form.is_dirty(city)
}

test "a look-up from a dirty look-up is taken back with it" {
  var form = TextForm.new()
  postcode = form.add_field(root, "postcode", "0150")
  city = form.add_field(root, "city", "Oslo")
  county = form.add_field(root, "county", "Oslo")
  form.set(postcode, "5003")
  form.suggest(city, "Bergen", from: [(postcode, "5003")])
  expect form.suggest(county, "Vestland", from: [(city, "Bergen")]) and form.is_dirty(county)

  form.reset_fields(root)
  expect form.value(county) == "Oslo"
}

test "a look-up is dirty only while it differs, and a plain suggestion after it is saved" {
  var form = TextForm.new()
  postcode = form.add_field(root, "postcode", "0150")
  city = form.add_field(root, "city", "Oslo")
  form.set(postcode, "5003")
  form.suggest(city, "Bergen", from: [(postcode, "5003")])
  expect form.suggest(city, "Bergen") and form.is_dirty(city)

  form.set(postcode, "0151")
  expect form.suggest(city, "Oslo", from: [(postcode, "0151")]) and not form.is_dirty(city)
  expect form.suggest(city, "Molde") and not form.is_dirty(city)
  form.reset_fields(root)
  expect form.value(city) == "Molde"
}

test "a slow look-up doesn't replace a newer one" {
  var form = TextForm.new()
  postcode = form.add_field(root, "postcode", "")
  city = form.add_field(root, "city", "")
  form.set(postcode, "0150")
  form.set(postcode, "5003")
  expect form.suggest(city, "Bergen", from: [(postcode, "5003")])
  expect not form.suggest(city, "Oslo", from: [(postcode, "0150")]) and form.value(city) == "Bergen"

  form.set(postcode, "0150")
  form.set_enabled(postcode, false)
  expect form.suggest(city, "Oslo", from: [(postcode, "0150")]) and form.value(city) == "Oslo"
}

test "a look-up needs all its fields as they were, and is saved if nobody has typed them" {
  var form = TextForm.new()
  country = form.add_field(root, "country", "NO")
  postcode = form.add_field(root, "postcode", "")
  city = form.add_field(root, "city", "")
  form.suggest(postcode, "0150")
  expect not form.suggest(city, "Oslo", from: [(country, "SE"), (postcode, "0150")])
  expect form.suggest(city, "Oslo", from: [(country, "NO"), (postcode, "0150")])
  expect not form.is_dirty(root)
  form.reset_fields(root)
  expect form.value(city) == "Oslo"

  form.remove(postcode)
  expect not form.suggest(city, "Oslo", from: [(country, "NO"), (postcode, "0150")])
  form.remove(city)
  expect form.suggest(city, "Oslo", from: [(country, "NO"), (postcode, "0150")]) fails :no_such_part
}

test "a look-up is dirty if its source's own switch is unsaved, but not if its section's is" {
  var form = TextForm.new()
  billing = form.add_group(root, "billing")
  postcode = form.add_field(billing, "postcode", "0150")
  city = form.add_field(root, "city", "")
  form.set_enabled(billing, false)
  expect form.suggest(city, "Oslo", from: [(postcode, "0150")]) and not form.is_dirty(city)

  form.set_enabled(postcode, false)
  expect form.suggest(city, "Bergen", from: [(postcode, "0150")]) and form.is_dirty(city)
  form.reset_fields(root)
  expect form.value(city) == "Oslo"
}

test "a look-up can name its own field, and is stale once it has been taken" {
  var form = TextForm.new()
  city = form.add_field(root, "city", "oslo")
  expect form.suggest(city, "Oslo", from: [(city, "oslo")]) and not form.is_dirty(city)
  expect not form.suggest(city, "Oslo", from: [(city, "oslo")]) and form.value(city) == "Oslo"
}
