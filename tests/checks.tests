import forms { Obstacle, root }
import ./sample { Rule, TextForm, judge }

// Validates the form, and returns the rules that were run.
fn rules_run(edit form: TextForm) -> List<Rule> {
  var rules = List<Rule>()
  _ = form.validate((rule, inputs) => {
    rules.push(rule)
    judge(rule, inputs)
  })

  rules
}

test "an error lasts until its field changes, and then the field is unchecked" {
  var form = TextForm.new()
  name = form.add_field(root, "name", "", [:required, :min_size(2)])
  expect form.obstacles(root).map(obstacle => obstacle.reason) == [:unchecked, :unchecked]
  _ = form.validate(judge)
  expect form.errors(name) == ["required", "too short"]

  form.set(name, "A")
  expect form.errors(name).is_empty() and form.obstacles(root).size == 2
  _ = form.validate(judge)
  expect form.obstacles(root)
    == [Obstacle { part: :field(name), rule: :min_size(2), reason: :failed("too short") }]

  form.reset_fields(root)
  _ = form.validate(judge)
  expect form.errors(name) == ["required", "too short"]
}

test "each of a field's rules is checked, however many it has" {
  var form = TextForm.new()
  count = each(0, 1, 2, 3, 4, 20)
  rules = List.filled_by(count, at => Rule.min_size(at + 1))
  name = form.add_field(root, "name", "", rules)
  expect form.obstacles(name).map(obstacle => obstacle.rule) == rules

  // Each letter satisfies one more rule.
  for size in 0..=count {
    form.set(name, "x".repeat(size))
    _ = form.validate(judge)
    expect form.errors(name).size == count - size and form.can_submit() == (size == count)
  }
}

test "a check across fields runs again when any of them changes, and shows on its owner" {
  var form = TextForm.new()
  password = form.add_field(root, "password", "abc")
  again = form.add_field(root, "again", "abc")
  form.add_check(again, :equal, [:field(password), :field(again)])
  _ = form.validate(judge)
  expect form.obstacles(root).is_empty()

  form.set(each(password, again), "abd")
  _ = form.validate(judge)
  expect form.errors(again) == ["not equal"]
  expect form.errors(password).is_empty() and form.errors(root).is_empty()
}

test "only the checks whose inputs changed are run" {
  var form = TextForm.new()
  name = form.add_field(root, "name", "", [:required])
  code = form.add_field(root, "code", "", [:min_size(4)])
  expect rules_run(edit form) == [:required, :min_size(4)]

  form.set(name, "")
  form.set_enabled(name, true)
  form.visit(root)
  form.mark_saved(root)
  form.reset_fields(root)
  expect rules_run(edit form).is_empty()

  form.set(code, "1")
  expect rules_run(edit form) == [:min_size(4)]
}

test "an inactive section's checks neither run nor count" {
  var form = TextForm.new()
  billing = form.add_group(root, "billing")
  city = form.add_field(billing, "city", "", [:required])
  _ = form.validate(judge)
  form.set_enabled(billing, false)
  expect rules_run(edit form).is_empty()
  expect form.errors(city).is_empty() and form.obstacles(root).is_empty()

  form.set_enabled(billing, true)
  _ = form.validate(judge)
  expect form.errors(city) == ["required"]
}

test "a check sees an inactive or removed field as absent, and still counts" {
  var form = TextForm.new()
  phone = form.add_field(root, "phone", "")
  online = form.add_group(root, "online")
  email = form.add_field(online, "email", "ann@example.com")
  form.add_check(root, :one_given, [:field(phone), :field(email)])
  _ = form.validate(judge)
  expect form.obstacles(root).is_empty()

  if each(true, false) { form.remove(online) } else { form.set_enabled(online, false) }
  expect rules_run(edit form) == [:one_given] and form.errors(root) == ["give one"]
  expect rules_run(edit form).is_empty()
}

test "errors move with their rows, and go when their row does" {
  var form = TextForm.new()
  items = form.add_rows(root, "items")
  first = form.add_row(items)
  second = form.add_row(items)
  blank = form.add_field(first, "name", "", [:required])
  short = form.add_field(second, "name", "x", [:min_size(2)])
  _ = form.validate(judge)

  form.move_row(second, 0)
  expect rules_run(edit form).is_empty()
  expect form.errors(blank) == ["required"] and form.errors(short) == ["too short"]
  expect form.obstacles(items).map(obstacle => obstacle.part) == [:field(short), :field(blank)]

  form.remove(second)
  expect form.obstacles(root).map(obstacle => obstacle.part) == [:field(blank)]
}

test "a check can't be added to a removed part, or read one" {
  var form = TextForm.new()
  note = form.add_field(root, "note", "")
  form.remove(note)
  expect form.add_check(note, :required, []) fails :no_such_part
  expect form.add_check(root, :required, [:field(note)]) fails :no_such_part
  expect form.recheck(note) fails :no_such_part
  expect form.obstacles(root).is_empty()
}
