import forms { root }
import ./sample { TextForm }

test "a field holds what it was last given" {
  var form = TextForm.new()
  name = form.add_field(root, "name", "Ann")
  city = form.add_field(root, "city", "")
  form.set(city, "Oslo")
  expect form.value(name) == "Ann" and form.value(city) == "Oslo"
}

test "groups nest, and each has its own names" {
  var form = TextForm.new()
  shipping = form.add_group(root, "shipping")
  billing = form.add_group(root, "billing")
  ship_city = form.add_field(shipping, "city", "")
  bill_city = form.add_field(billing, "city", "")

  expect form.find_field(shipping, "city") == ship_city
  expect form.find_field(billing, "city") == bill_city
  expect form.find_group(root, "billing") == billing
  expect form.find_field(root, "city") is none and form.find_field(root, "billing") is none
  expect form.children(root) == [:group(shipping), :group(billing)]
  expect form.path(bill_city) == "billing.city" and form.path(root) == ""
}

test "a name can't be used twice in a group" {
  var form = TextForm.new()
  city = form.add_field(root, "city", "Oslo")
  expect form.add_field(root, "city", "Rome") fails :name_taken("city")
  expect form.add_group(root, "city") fails :name_taken("city")
  expect form.children(root) == [:field(city)] and form.value(city) == "Oslo"
}
