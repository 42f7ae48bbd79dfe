// Takes the same steps in a form and in the model, and compares all that can be seen after each.

import forms {
  Field, Form, Input, Objection, Obstacle, Outcome, Part, Reason, Receipt, Rows, Source, Ticket,
  Values, Verdict, root,
}
import random
import ./model { Kind, Model, Read }

pub type Action =
  | add_field
  | add_group
  | add_rows
  | add_row
  | add_check
  | move
  | remove
  | switch
  | set
  | visit
  | save
  | reset
  | validate
  | settle
  | cancel
  | recheck
  | keep
  | restore
  | send
  | accept
  | reject
  | suggest
  | look_up

// The numbers choose what the action applies to, and with what.
pub data Step { action: Action, a: u8, b: u8, c: u8 }

// Each handle and each receipt is at the position that its part or its send has in the model.
pub type Pair {
  form: Form<Int, Int, Int> = Form.new(),
  model: Model = Model.new(),
  handles: List<Part> = [Part.group(root)],
  tickets: List<(Ticket<Int, Int>, model.Ticket)> = [],
  receipts: List<Receipt<Int>> = [],
  copies: List<(Form<Int, Int, Int>, Model)> = [],
}

const member_names: List<Text> = ["x", "y", "z"]
const paths: List<List<Text>> = [["x"], ["y"], [], ["x", "y"], ["y", "x"], ["z", "x"]]

pub fn empty() -> Pair { Pair {} }

// Lays out up to three fields, which have no checks.
pub fn with_fields(count: Int) -> Pair {
  var pair = Pair {}
  for name in member_names[..count] { _ = pair.add_part(:field, 0, name) }
  pair
}

// Lays out a list whose rows each hold a field, a group and an inner list, with a check on each of
// its columns. Random layouts seldom have a column whose names lead anywhere.
pub fn with_every_column() -> Pair {
  var pair = Pair {}
  list = pair.add_part(:rows, 0, "x")
  for _ in 0..3 {
    row = pair.add_row(list)
    _ = pair.add_part(:field, row, "x", 1)
    _ = pair.add_part(:field, pair.add_part(:group, row, "y"), "x")
    inner = pair.add_part(:rows, row, "z")
    for _ in 0..2 { _ = pair.add_part(:field, pair.add_row(inner), "x") }
  }

  :rows(rows) = pair.handles[list] else panic("added a list")
  for names in paths {
    for is_ordered in [false, true] {
      rule = pair.model.add_check(0, [:column(list, names, is_ordered)])
      pair.form.add_check(root, rule, [column(rows, names, is_ordered)])
    }
  }

  pair
}

pub fn Pair.play(edit self, steps: [Step]) {
  for step in steps {
    @apply(step)
    @compare()
  }
}

// Chooses among the parts that are left. tests/rows.tests tries the calls on removed ones.
fn Pair.pick(self, choice: u8, kind: Kind? = none) -> Int? {
  fitting = @model.within(0).filter(at => kind is none or kind == @model.parts[at].kind)
  if fitting.is_empty() { none } else { fitting[Int(choice) % fitting.size] }
}

fn Pair.add_member(edit self, kind: Kind, step: Step) {
  parent = @pick(step.a, some(:group)) else return
  :group(group) = @handles[parent] else panic("picked a group")
  name = member_names[step.b % 3]
  if @model.child(parent, name) is not none {
    expect @form.add_group(group, name) fails :name_taken(_)
    return
  }

  // Most fields get no rules, so that a form can often be submitted.
  _ = @add_part(kind, parent, name, max(0, Int(step.c) % 16 - 11))
}

// Returns the new part's position in the model.
fn Pair.add_part(edit self, kind: Kind, parent: Int, name: Str, rule_count: Int = 0) -> Int {
  :group(group) = @handles[parent] else panic("only a group has named parts")
  at = @model.add(kind, parent, name)
  @handles.push(match kind {
    :field => {
      rules = List.filled_by(rule_count, _ => @model.add_check(at, [:field(at)]))
      :field(@form.add_field(group, name, 0, rules))
    }
    :group => :group(@form.add_group(group, name))
    :rows => :rows(@form.add_rows(group, name))
  })

  at
}

fn Pair.add_row(edit self, list: Int) -> Int {
  :rows(rows) = @handles[list] else panic("only a list has rows")
  @handles.push(:group(@form.add_row(rows)))
  @model.add(:group, list, "")
}

fn column(rows: Rows, names: [Text], is_ordered: Bool) -> Source {
  if is_ordered { :ordered_column(rows, names) } else { :unordered_column(rows, names) }
}

fn Pair.add_check(edit self, step: Step) {
  owner = @pick(step.a) else return
  var reads = List<Read>(), sources = List<Source>()
  for choice in [step.b, step.c] {
    at = @pick(choice) else return
    names = paths[choice / 7 % 6]
    is_ordered = choice >= 170
    match @handles[at] {
      :field(field) => {
        reads.push(:field(at))
        sources.push(:field(field))
      }
      :rows(rows) if is_ordered and not @model.can_read_order(owner, at) => expect @form.add_check(
        @handles[owner],
        -1,
        sources + [Source.ordered_column(rows, names)],
      ) fails :row_reads_own_order
      :rows(rows) => {
        reads.push(:column(at, names, is_ordered))
        sources.push(column(rows, names, is_ordered))
      }
      else => {}
    }
  }

  @form.add_check(@handles[owner], @model.add_check(owner, reads), sources)
}

fn outcome(rule: Int, step: Step) -> Outcome<Int> {
  match (rule + step.a) % 5 {
    0 => :failed(step.b)
    1 | 2 => :deferred
    else => :passed
  }
}

fn Pair.validate(edit self, step: Step) {
  var seen = Map<Int, List<Input<Int>>>()
  tickets = @form.validate((rule, inputs) => {
    expect not seen.has(rule)
    seen[rule] = inputs
    outcome(rule, step)
  })

  expected = @model.validate(rule => outcome(rule, step))
  expect seen == expected
  expect tickets.map(ticket => ticket.rule).sorted()
    == expected.keys().filter(rule => outcome(rule, step) == :deferred).sorted()
  for ticket in tickets {
    expect ticket.inputs == expected[ticket.rule]
    @tickets.push((ticket, model.Ticket { rule: ticket.rule, round: @model.round }))
  }
}

fn Pair.answer(edit self, step: Step) {
  if @tickets.is_empty() { return }
  (ticket, modeled) = @tickets[@tickets.size - 1 - Int(step.a) % min(@tickets.size, 6)]
  if step.action == :cancel {
    expect @form.cancel(ticket) == @model.cancel(modeled)
  } else {
    verdict: Verdict<Int> = if step.b % 3 > 0 { :passed } else { :failed(step.c) }
    expect @form.settle(ticket, verdict) == @model.settle(modeled, verdict)
  }
}

fn Pair.move(edit self, step: Step) {
  order = @model.parts[@pick(step.a, some(:rows)) else return].children
  if order.is_empty() { return }
  (row, to) = (order[Int(step.b) % order.size], Int(step.c) % order.size)
  :group(handle) = @handles[row] else panic("a row is a group")
  @form.move_row(handle, to)
  @model.move_row(row, to)
}

fn Pair.suggest(edit self, step: Step) {
  at = @pick(step.a, some(:field)) else return
  :field(field) = @handles[at] else panic("picked a field")
  expect @form.suggest(field, step.b % 3) == @model.suggest(at, step.b % 3)
}

fn Pair.field(self, at: Int) -> Field {
  :field(field) = @handles[at] else panic("this part is a field")
  field
}

// Suggests a value from one or two fields. They can include its own, be gone, or have moved on.
fn Pair.look_up(edit self, step: Step) {
  at = @pick(step.a, some(:field)) else return
  var rng = random.new(u64(step.c))
  fields =
    List.filled_by(@handles.size, part => part).filter(part => @model.parts[part].kind == :field)
  sources = List.filled_by(1 + rng.below(2), _ => {
    source = rng.choice(fields) else panic("a field was picked")
    (source, if rng.below(4) == 0 { rng.below(3) } else { @model.parts[source].value })
  })

  from = sources.map(((source, used)) => (@field(source), used))
  expect @form.suggest(@field(at), step.b % 3, from) == @model.suggest(at, step.b % 3, sources)
}

fn Pair.restore(edit self, step: Step) {
  if @copies.is_empty() { return }
  (kept_form, kept_model) = @copies[Int(step.a) % @copies.size]
  @form.restore(kept_form)
  @model.restore(kept_model)
}

fn Pair.send(edit self) {
  expected = @model.send()
  match @form.send(_ => 1) {
    :busy => expect expected == :busy
    :blocked(listed) => expect expected == :blocked and listed == @expected_obstacles(0)
    :sent(_, receipt) => {
      expect expected == :sent
      @receipts.push(receipt)
    }
  }
}

fn Pair.answer_receipt(edit self, step: Step) {
  if @receipts.is_empty() { return }
  send = if step.a % 4 == 0 { Int(step.b) % @receipts.size } else { @receipts.size - 1 }
  @compare_receipt(send)
  if step.action == :accept {
    expect @form.accept(@receipts[send]) == @model.accept(send)
    return
  }

  // These can name a part twice, or one that's inactive or gone.
  var rng = random.new(u64(step.c))
  raised = List.filled_by(step.b % 12, error => model.Objection {
    part: rng.below(@handles.size),
    rule: -1 - error,
    error,
  })

  objections =
    raised.map(made => Objection { part: @handles[made.part], rule: made.rule, error: made.error })

  expect @form.reject(@receipts[send], objections) == @model.reject(send, raised)
}

fn Pair.compare_receipt(self, send: Int) {
  receipt = @receipts[send]
  sent = @model.as_sent(send)
  for at, part in sent.parts {
    active = part.children.filter(child => sent.is_active(child))
    match @handles[at] {
      :field(_) => {}
      :rows(rows) => for position in -1..=part.children.size {
        expect receipt.find_row(rows, position).map(Part.group)
          == active.get(position).map(row => @handles[row])
      }
      :group(group) => for name in member_names {
        found = receipt.find_field(group, name).map(Part.field)
          else receipt.find_group(group, name).map(Part.group)
          else receipt.find_rows(group, name).map(Part.rows)
        expect found == active
          .first_where(child => sent.parts[child].name == name)
          .map(child => @handles[child])
      }
    }
  }
}

fn Pair.apply(edit self, step: Step) {
  at = @pick(step.a) else panic("the root is always there")
  match step.action {
    :add_field => @add_member(:field, step)
    :add_group => @add_member(:group, step)
    :add_rows => @add_member(:rows, step)
    :add_row => if @pick(step.a, some(:rows)) is some(list) { _ = @add_row(list) }
    :add_check => @add_check(step)
    :move => @move(step)
    :remove => if at != 0 {
      @form.remove(@handles[at])
      @model.remove(at)
    }
    :switch => if at != 0 {
      @form.set_enabled(@handles[at], step.b % 3 > 0)
      @model.set_enabled(at, step.b % 3 > 0)
    }
    :set => if @pick(step.a, some(:field)) is some(chosen) and @handles[chosen] is :field(field) {
      @form.set(field, step.b % 3)
      @model.set(chosen, step.b % 3)
    }
    :suggest => @suggest(step)
    :look_up => @look_up(step)
    :visit => {
      @form.visit(@handles[at])
      @model.visit(at)
    }
    :save => {
      @form.mark_saved(@handles[at])
      @model.mark_saved(at)
    }
    :reset => {
      @form.reset_fields(@handles[at])
      @model.reset_fields(at)
    }
    :validate => @validate(step)
    :settle | :cancel => @answer(step)
    :recheck => {
      @form.recheck(@handles[at])
      @model.recheck(at)
    }
    :keep => @copies.push((@form, @model))
    :restore => @restore(step)
    :send => @send()
    :accept | :reject => @answer_receipt(step)
  }
}

fn Pair.expected_obstacles(self, top: Int) -> List<Obstacle<Int, Int>> {
  @model.obstacles(top)
    .map(found => Obstacle { part: @handles[found.part], rule: found.rule, reason: found.reason })
}

fn Pair.compare_checks(self, at: Int) {
  handle = @handles[at]
  obstacles = @expected_obstacles(at)
  expect @form.obstacles(handle) == obstacles
  expect @form.is_pending(handle) == obstacles.any(obstacle => obstacle.reason == :pending)
  expect @form.errors(handle).map(error => Reason<Int>.failed(error))
    == obstacles
      .filter(obstacle => obstacle.part == handle and obstacle.reason is :failed(_))
      .map(obstacle => obstacle.reason)
}

// Compares what a result's builder can see of one part.
fn Pair.compare_view(self, values: Values<Int>, at: Int) {
  expect values.is_active(@handles[at]) == @model.is_active(at)
  match @handles[at] {
    :field(field) => expect values.get(field) == @model.active_value(at)
    :rows(rows) => expect values.rows(rows).map(Part.group)
      == @model.parts[at].children.filter(row => @model.is_active(row)).map(row => @handles[row])
    :group(group) => for name in member_names {
      child = @model.child(at, name) else -1
      is_shown = child >= 0 and @model.is_active(child)
      shown: Part? = if is_shown and @model.parts[child].kind != :field {
        @handles[child]
      } else {
        none
      }

      expect values.get_in(group, name) == if is_shown { @model.active_value(child) } else { none }
      expect (values.find_group(group, name).map(Part.group)
          else values.find_rows(group, name).map(Part.rows))
        == shown
    }
  }
}

// Passes every check in a copy of the form, since a busy form can seldom be submitted as it is.
fn Pair.compare_result(self) {
  var passing = copy @form
  passing.recheck(root)
  expect passing.validate((_, _) => :passed).is_empty()
  expect passing.submit(values => for at in 0..@handles.size { @compare_view(values, at) })
    is :ready(_)
}

fn Pair.compare(self) {
  for at, handle in @handles {
    expect @form.has(handle) == @model.exists(at)
      and @form.is_active(handle) == @model.is_active(at)
    expect @form.is_dirty(handle) == @model.is_dirty(at)
    expect @form.is_edited(handle) == @model.is_edited(at)
    expect @form.is_visited(handle) == @model.is_visited(at)
    @compare_checks(at)
    if not @model.exists(at) { continue }

    expect @form.is_enabled(handle) == @model.parts[at].is_on
    expect @form.path(handle) == @model.path(at)
    expect @form.parent(handle) == @model.parts[at].parent.map(parent => @handles[parent])
    expect @form.children(handle) == @model.parts[at].children.map(child => @handles[child])
    if handle is :field(field) {
      expect @form.value(field) == @model.parts[at].value
      if @form.submit(values => values.get(field)) is :ready(value) {
        expect value == @model.active_value(at)
      }
    }
  }

  for (ticket, modeled) in @tickets {
    expect @form.is_waiting_for(ticket) == @model.is_waiting_for(modeled)
  }

  expect Set.of(@handles).size == @handles.size
  expect Set.of(@tickets.map(((ticket, _)) => ticket.number)).size == @tickets.size

  @compare_result()
  obstacles = @expected_obstacles(0)
  expect @form.can_submit() == obstacles.is_empty()
  expect @form.submit(_ => 1) == if obstacles.is_empty() { :ready(1) } else { :blocked(obstacles) }
}
