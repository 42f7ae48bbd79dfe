// Every example with a NaN or a minus zero. Most proofs are for Text, where every value equals
// itself and no other, and a float needn't.

import forms { Form, Obstacle, Ticket, root }
import ./sample { Meter, Rule, send }

const nan = 0.0 / 0.0

// Edits, saves and resets

test "setting a NaN always counts as a change" {
  var form = Meter.new()
  gain = form.add_field(root, "gain", nan, [:ask_server])
  ticket = form.validate((_, _) => :deferred)[0]
  expect not form.is_edited(gain)

  form.set(gain, nan)
  expect form.is_edited(gain) and form.is_dirty(gain) and not form.settle(ticket, :passed)
}

test "zero doesn't replace minus zero, so its ticket is still good" {
  var form = Meter.new()
  offset = form.add_field(root, "offset", -0.0, [:ask_server])
  ticket = form.validate((_, _) => :deferred)[0]
  form.set(offset, 0.0)
  expect form.value(offset) is some(kept) and kept.bits() == (-0.0).bits()
  expect not form.is_edited(offset) and form.settle(ticket, :passed)
}

test "a NaN isn't dirty while it's the value that was loaded, saved or put back" {
  var form = Meter.new()
  gain = form.add_field(root, "gain", nan)
  expect not form.is_dirty(root)

  form.set(gain, 2.0)
  form.reset_fields(root)
  expect form.value(gain) is some(kept) and kept.is_nan() and not form.is_dirty(root)

  form.set(gain, nan)
  form.mark_saved(root)
  expect not form.is_dirty(root)
}

test "a reset leaves minus zero in place of the zero that was saved" {
  var form = Meter.new()
  offset = form.add_field(root, "offset", 0.0)
  form.set(offset, 1.0)
  form.set(offset, -0.0)
  expect form.is_edited(offset) and not form.is_dirty(offset)

  form.reset_fields(root)
  expect not form.is_edited(offset)
  expect form.value(offset) is some(kept) and kept.bits() == (-0.0).bits()
}

test "a reset keeps the ticket of a NaN that nobody has edited" {
  var form = Meter.new()
  _ = form.add_field(root, "gain", nan, [:ask_server])
  offset = form.add_field(root, "offset", 0.0)
  ticket = form.validate((_, _) => :deferred)[0]
  form.set(offset, 3.0)
  form.reset_fields(root)
  expect form.settle(ticket, :passed)
}

test "a NaN that was sent is neither dirty nor edited once it's accepted" {
  var form = Meter.new()
  offset = form.add_field(root, "offset", 1.0)
  form.set(offset, nan)
  receipt = send(edit form)
  if each(false, true) { form.mark_saved(root) }
  expect form.accept(receipt) and not form.is_dirty(offset) and not form.is_edited(offset)
}

// Suggestions

test "a suggested NaN is a change that isn't dirty, and a suggested zero leaves minus zero" {
  var form = Meter.new()
  gain = form.add_field(root, "gain", nan, [:ask_server])
  offset = form.add_field(root, "offset", -0.0)
  ticket = form.validate((_, _) => :deferred)[0]
  expect form.suggest(gain, nan) and form.suggest(offset, 0.0)
  expect form.value(offset) is some(kept) and kept.bits() == (-0.0).bits()
  expect not form.is_dirty(root) and not form.is_edited(root) and not form.settle(ticket, :passed)
}

test "a look-up from a NaN is never taken, since the field may hold another by now" {
  var form = Form<(F64, Int), F64, Text>.new()
  probe = form.add_field(root, "probe", (nan, 10))
  limit = form.add_field(root, "limit", (0.0, 0))
  if each(false, true) { form.set(probe, (nan, 1000)) }
  expect not form.suggest(limit, (1.0, 10), from: [(probe, (nan, 10))])
}

test "a suggestion is dirty even if both it and the accepted value hold a NaN" {
  var form = Form<(F64, Int), Rule, Text>.new()
  probe = form.add_field(root, "probe", (nan, 1))
  receipt = send(edit form)
  if each(false, true) { form.accept(receipt) }
  form.suggest(probe, (nan, 10))
  form.accept(receipt)

  expect form.value(probe) is some((_, 10))
  expect form.is_dirty(probe) and not form.is_edited(probe)
}

// Tickets

test "a ticket for a NaN can be answered" {
  var form = Meter.new()
  gain = form.add_field(root, "gain", nan, [:ask_server])
  first = form.validate((_, _) => :deferred)[0]
  form.recheck(gain)
  second = form.validate((_, _) => :deferred)[0]
  expect not form.settle(first, :passed) and form.settle(second, :failed("not a number"))
}

test "a NaN in a column or a rule doesn't leave a check pending for good" {
  // Here a rule is a limit, which can be a NaN too.
  var form = Form<F64, F64, Text>.new()
  steps = form.add_rows(root, "steps")
  for volts in [1.0, each(2.0, nan)] { _ = form.add_field(form.add_row(steps), "volts", volts) }
  form.add_check(steps, each(5.0, nan), [:ordered_column(steps, ["volts"])])
  expect form.settle(form.validate((_, _) => :deferred)[0], :passed) and form.can_submit()
}

test "another form's verdict about a number isn't taken for one about a NaN" {
  var meters = [Meter.new(), Meter.new()]
  _ = meters[0].add_field(root, "gain", nan, [:ask_server])
  _ = meters[1].add_field(root, "gain", 2.0, [:ask_server])
  about_nan = meters[0].validate((_, _) => :deferred)[0]
  about_two = meters[1].validate((_, _) => :deferred)[0]
  expect not meters[0].settle(about_two, :passed) and not meters[1].settle(about_nan, :passed)
}

test "a NaN doesn't make a ticket's other values count for nothing" {
  var consoles = [Meter.new(), Meter.new()]
  var tickets = List<Ticket<F64, Rule>>()
  for at, edit form in consoles {
    gain = form.add_field(root, "gain", nan)
    volts = form.add_field(root, "volts", F64(at))
    form.add_check(root, :ask_server, [:field(gain), :field(volts)])
    tickets.append(form.validate((_, _) => :deferred))
  }

  expect not consoles[1].settle(tickets[0], :passed) and consoles[1].settle(tickets[1], :passed)
}

// README.md recommends this for telling two forms' tickets apart when a value holds a NaN.
type Reading { volts: F64, range: Int }

Reading is Equal {
  fn equals(self, other: Reading) -> Bool {
    (@volts.bits(), @range) == (other.volts.bits(), other.range)
  }
}

test "an assigned copy only takes its own verdict, if its values compare floats by their bits" {
  var form = Form<Reading, Int, Text>.new()
  probe = form.add_field(root, "probe", Reading { volts: 1.0, range: 1 }, [0])
  earlier = copy form
  form.set(probe, Reading { volts: nan, range: 10 })
  undone = form.validate((_, _) => :deferred)[0]

  form = earlier
  form.set(probe, Reading { volts: nan, range: 1000 })
  own = form.validate((_, _) => :deferred)[0]
  expect not form.settle(undone, :passed) and form.settle(own, :passed)
}

// Undo

test "an undo past a save leaves the NaN that was saved clean, and any other dirty" {
  var form = Meter.new()
  gain = form.add_field(root, "gain", nan)
  before = copy form
  form.suggest(gain, nan)
  same = copy form
  form.mark_saved(root)

  form.restore(same)
  expect not form.is_dirty(gain)
  form.restore(before)
  expect form.is_dirty(gain) and not form.is_edited(gain)
}

// With a NaN for their volts, `==` can't tell two of these apart.
data Setting { volts: F64, range: Int }

test "a setting that holds a NaN isn't submitted on an undone setting's verdict" {
  var form = Form<Setting, Int, Text>.new()
  probe = form.add_field(root, "probe", Setting { volts: 1.0, range: 1 }, [0])
  kept = copy form
  form.set(probe, Setting { volts: nan, range: 10 })
  undone = form.validate((_, _) => :deferred)[0]

  form.restore(kept)
  form.set(probe, Setting { volts: nan, range: 1000 })
  own = form.validate((_, _) => :deferred)[0]
  expect not form.settle(undone, :passed)
  expect form.obstacles(root) == [Obstacle { part: :field(probe), rule: 0, reason: :pending }]

  expect form.settle(own, :failed("too high"))
  expect form.submit(_ => 1)
    == :blocked([Obstacle { part: :field(probe), rule: 0, reason: :failed("too high") }])
}
