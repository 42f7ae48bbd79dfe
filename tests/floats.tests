// The proofs are for Text, where every value equals itself and no other. A float needn't.

import forms { Form, root }
import ./sample { Meter }

const nan = 0.0 / 0.0

test "setting a NaN always counts as a change" {
  var form = Meter.new()
  gain = form.add_field(root, "gain", nan, [:ask_server])
  ticket = form.validate((_, _) => :deferred)[0]
  expect not form.is_edited(gain)

  form.set(gain, nan)
  expect form.is_edited(gain) and form.is_dirty(gain) and not form.settle(ticket, :passed)
}

test "a NaN isn't dirty while it's the value that was loaded, saved or put back" {
  var form = Meter.new()
  gain = form.add_field(root, "gain", nan)
  expect not form.is_dirty(root)

  form.set(gain, 2.0)
  form.reset_fields(root)
  expect form.value(gain) is some(kept) and kept.is_nan() and not form.is_dirty(root)

  form.set(gain, nan)
  form.mark_saved(root)
  expect not form.is_dirty(root)
}

test "an undo past a save leaves the NaN that was saved clean, and any other dirty" {
  var form = Meter.new()
  gain = form.add_field(root, "gain", nan)
  before = copy form
  form.suggest(gain, nan)
  same = copy form
  form.mark_saved(root)

  form.restore(same)
  expect not form.is_dirty(gain)
  form.restore(before)
  expect form.is_dirty(gain) and not form.is_edited(gain)
}

test "a reset keeps the ticket of a NaN that nobody has edited" {
  var form = Meter.new()
  _ = form.add_field(root, "gain", nan, [:ask_server])
  offset = form.add_field(root, "offset", 0.0)
  ticket = form.validate((_, _) => :deferred)[0]
  form.set(offset, 3.0)
  form.reset_fields(root)
  expect form.settle(ticket, :passed)
}

test "zero doesn't replace minus zero, so its ticket is still good" {
  var form = Meter.new()
  offset = form.add_field(root, "offset", -0.0, [:ask_server])
  ticket = form.validate((_, _) => :deferred)[0]
  form.set(offset, 0.0)
  expect form.value(offset) is some(kept) and kept.bits() == (-0.0).bits()
  expect not form.is_edited(offset) and form.settle(ticket, :passed)
}

test "a reset leaves minus zero in place of the zero that was saved" {
  var form = Meter.new()
  offset = form.add_field(root, "offset", 0.0)
  form.set(offset, 1.0)
  form.set(offset, -0.0)
  expect form.is_edited(offset) and not form.is_dirty(offset)

  form.reset_fields(root)
  expect not form.is_edited(offset)
  expect form.value(offset) is some(kept) and kept.bits() == (-0.0).bits()
}

test "a suggested NaN is a change that isn't dirty, and a suggested zero leaves minus zero" {
  var form = Meter.new()
  gain = form.add_field(root, "gain", nan, [:ask_server])
  offset = form.add_field(root, "offset", -0.0)
  ticket = form.validate((_, _) => :deferred)[0]
  expect form.suggest(gain, nan) and form.suggest(offset, 0.0)
  expect form.value(offset) is some(kept) and kept.bits() == (-0.0).bits()
  expect not form.is_dirty(root) and not form.is_edited(root) and not form.settle(ticket, :passed)
}

test "a look-up from a NaN is never taken, since the field may hold another by now" {
  var form = Form<(F64, Int), F64, Text>.new()
  probe = form.add_field(root, "probe", (nan, 10))
  limit = form.add_field(root, "limit", (0.0, 0))
  if each(false, true) { form.set(probe, (nan, 1000)) }
  expect not form.suggest(limit, (1.0, 10), from: [(probe, (nan, 10))])
}

test "a NaN in a column or a rule doesn't leave a check pending for good" {
  // Here a rule is a limit, which can be a NaN too.
  var form = Form<F64, F64, Text>.new()
  steps = form.add_rows(root, "steps")
  for volts in [1.0, each(2.0, nan)] { _ = form.add_field(form.add_row(steps), "volts", volts) }
  form.add_check(steps, each(5.0, nan), [:ordered_column(steps, ["volts"])])
  expect form.settle(form.validate((_, _) => :deferred)[0], :passed) and form.can_submit()
}

test "another form's verdict about a number isn't taken for one about a NaN" {
  var meters = [Meter.new(), Meter.new()]
  _ = meters[0].add_field(root, "gain", nan, [:ask_server])
  _ = meters[1].add_field(root, "gain", 2.0, [:ask_server])
  about_nan = meters[0].validate((_, _) => :deferred)[0]
  about_two = meters[1].validate((_, _) => :deferred)[0]
  expect not meters[0].settle(about_two, :passed) and not meters[1].settle(about_nan, :passed)
}

// README.md recommends this for telling two forms' tickets apart when a value holds a NaN.
type Reading { volts: F64, range: Int }

Reading is Equal {
  fn equals(self, other: Reading) -> Bool {
    (@volts.bits(), @range) == (other.volts.bits(), other.range)
  }
}

test "an assigned copy only takes its own verdict, if its values compare floats by their bits" {
  var form = Form<Reading, Int, Text>.new()
  probe = form.add_field(root, "probe", Reading { volts: 1.0, range: 1 }, [0])
  earlier = copy form
  form.set(probe, Reading { volts: nan, range: 10 })
  undone = form.validate((_, _) => :deferred)[0]

  form = earlier
  form.set(probe, Reading { volts: nan, range: 1000 })
  own = form.validate((_, _) => :deferred)[0]
  expect not form.settle(undone, :passed) and form.settle(own, :passed)
}
