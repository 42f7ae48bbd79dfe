// Holds a form while someone fills it in.

pub module

import ./checks { Check }
import ./parts
import ./receipts
import ./refusal
import ./sends { Sends }
import ./sources
import ./tree { Aspect, Tree }
import ./values

part terms, proofs/forms

pub type Field = parts.Field
pub type Group = parts.Group
pub type Rows = parts.Rows
pub type Part = parts.Part
pub trait Handle = parts.Handle
pub type Refusal = refusal.Refusal
pub type Source = sources.Source
pub type Input<Value: Owned + Copy + Equal> = sources.Input<Value>
pub type Outcome<Error: Owned + Copy> = checks.Outcome<Error>
pub type Verdict<Error: Owned + Copy> = checks.Verdict<Error>

pub type Ticket<Value: Owned + Copy + Equal, Rule: Owned + Copy + Equal> =
  checks.Ticket<Value, Rule>

pub type Reason<Error: Owned + Copy> = checks.Reason<Error>
pub type Obstacle<Rule: Owned + Copy + Equal, Error: Owned + Copy> = checks.Obstacle<Rule, Error>
pub type Values<Value: Owned + Copy + Equal> = values.Values<Value>
pub type Absent = values.Absent

pub type Submission<Result, Rule: Owned + Copy + Equal, Error: Owned + Copy> =
  | ready(Result)
  | blocked(List<Obstacle<Rule, Error>>)

pub type Receipt<Value: Owned + Copy + Equal> = receipts.Receipt<Value>
pub type Objection<Rule: Owned + Copy + Equal, Error: Owned + Copy> = sends.Objection<Rule, Error>

// What came of a call of `send`.
pub type Dispatch<Result, Value: Owned + Copy + Equal, Rule: Owned + Copy + Equal, Error: Owned + Copy> =
  | sent(Result, Receipt<Value>)
  | blocked(List<Obstacle<Rule, Error>>)
  | busy

// The group that every form starts with.
pub const root: Group = parts.root

// Fields hold a Value. A Rule says what a check is for, and a check that fails gives an Error.
pub type Form<Value: Owned + Copy + Equal, Rule: Owned + Copy + Equal, Error: Owned + Copy> {
  tree: Tree<Value>,
  // The checks that were added to each part.
  checks: Map<Part, List<Check<Value, Rule, Error>>>,
  tickets_issued: Int = 0,
  sends: Sends<Value, Rule, Error>,
}
  // No result that still counts is about values that have since changed.
  claim all_in_step(@checks, @tree)
  // A check is kept, with its rule and its sources, for just as long as its owner is, unless it's
  // undone.
  claim every owner, _ in @checks { @tree.has(owner) }
  claim every pub method except [restore] { @keeps_checks(old self) }
  // Only a judge or a verdict can pass a check, fail it or leave it pending.
  claim every pub method except [validate, settle] { @gains_no_result(old self) }
  // What was typed stays there, active or not, until it's set, reset, removed or undone.
  // `suggest` has its own claims, since it can only change a field that isn't typed.
  claim every pub method except [set, suggest, reset_fields, remove, restore] {
    @keeps_values(old self)
  }
  // A call that's refused changes nothing.
  claim every pub method {
    if fails { identical(self, old self) }
  }
  // A ticket that has gone stale stays stale.
  claim every pub method { @revives_no_ticket(old self) }
  // A handle that has been given out is never free for another part.
  claim every pub method { @frees_no_handle(old self) }
  // Only an undo or a redo brings a part back.
  claim every pub method except [restore] { @revives_no_part(old self) }
  // The tree's times show every change since the send that the objections are about.
  claim objections_in_step(@sends, @tree)
  // No other call starts, ends or brings back a send, or forgets an acceptance.
  claim every pub method except [send, accept, reject] { @sends.has_receipts_of(old @sends) }
  // No new part can be mistaken for one that was sent.
  claim if @sends.latest is some(receipt) { receipt.tree().clock <= @tree.clock }
  claim if @sends.last_accepted is some(receipt) { receipt.tree().clock <= @tree.clock }
  // What was accepted stays the saved state until something is saved, or a copy is restored.
  claim every pub method except [mark_saved, restore] {
    if (old self).is_saved_as_accepted() { @is_saved_as_accepted() }
  }
  // A field whose edit has been saved is typed for as long as it stays in the form.
  claim every pub method { @keeps_saved_edits(old self) }
  // No other call changes what's saved.
  claim every pub method except [mark_saved, accept, restore, suggest] {
    @keeps_saved_state(old self)
  }
  // So each save has a later number than any that an earlier copy knows of.
  claim every pub method { @save_count() >= (old self).save_count() }

pub fn Form.new() -> Form<Value, Rule, Error> {
  Form { tree: Tree.new(), checks: Map(), sends: Sends.new() }
}

// Layout

// Adds a field, and for each of the rules, a check that reads just that field.
pub fn Form.add_field(
  edit self,
  parent: Group,
  name: Str,
  take initial: Value,
  rules: [Rule] = [],
) -> Field fails Refusal {
  claim succeeds == ((old self).has(parent) and (old @tree).child(parent, name) is none)
  claim if succeeds {
    identical(@value(result), some(initial)) and @checks_each(result, rules)
  }

  claim if succeeds { @has_added(old self, :field(result), :group(parent)) }

  claim @keeps_results(
    old self,
    (_, reads) => sources.reads_around(old @tree, reads, :group(parent)),
  )

  field = @tree.add_field(parent, name, initial)
  proof keep_in_step(@checks, old @tree, @tree)
  spec with_field = @tree
  for at, rule in rules {
    invariant identical(@tree, with_field) and @checks_each(field, rules[..at])
    invariant all_in_step(@checks, @tree)
    invariant @keeps_checks(old self) and @gains_no_result(old self)
    invariant every owner, owned in old @checks { identical(@checks.get(owner), some(owned)) }
    invariant @revives_no_ticket(old self)

    @add_check(field, rule, [:field(field)])
  }

  field
}

pub fn Form.add_group(edit self, parent: Group, name: Str) -> Group fails Refusal {
  claim if succeeds { @has_added(old self, :group(result), :group(parent)) }
  claim @keeps_results(
    old self,
    (_, reads) => sources.reads_around(old @tree, reads, :group(parent)),
  )

  @tree.add_group(parent, name)
}

// Adds a list of rows, which starts empty.
pub fn Form.add_rows(edit self, parent: Group, name: Str) -> Rows fails Refusal {
  claim if succeeds { @has_added(old self, :rows(result), :group(parent)) }
  claim @keeps_results(
    old self,
    (_, reads) => sources.reads_around(old @tree, reads, :group(parent)),
  )

  @tree.add_rows(parent, name)
}

// Adds an empty row at the end. Fill it as you would any group.
pub fn Form.add_row(edit self, rows: Rows) -> Group fails Refusal {
  claim if succeeds { @has_added(old self, :group(result), :rows(rows)) }
  claim @keeps_results(old self, (_, reads) => sources.reads_around(old @tree, reads, :rows(rows)))

  @tree.add_row(rows)
}

// Puts a row at a position, counted from 0. The other rows keep their order.
pub fn Form.move_row(edit self, row: Group, to: Int) fails Refusal {
  claim every part: Part { @tree.is_active(part) == (old @tree).is_active(part) }
  claim every field: Field { identical(@value(field), (old self).value(field)) }
  claim every group: Group { identical(@children(group), (old self).children(group)) }
  claim if succeeds { @tree.has_moved(old @tree, row, to) }
  claim identical(@checks, old @checks)

  // Only a check that asked for the order of these rows, or of rows around them, is disturbed.
  claim @keeps_results(old self, (_, reads) => sources.reads_order(old @tree, reads, row))

  // So nobody in the list loses an error or a ticket, whatever their checks read.
  claim @keeps_results(old self, (owner, _) => not (old @tree).is_in_list_of(owner, row))

  proof rows_read_no_order(self, row)
  @tree.move_row(row, to)
}

// Removes a row or any other part, with all that's in it. Their handles then find nothing, unless a
// copy that has them is restored.
pub fn Form.remove(edit self, handle: any Handle) fails Refusal {
  claim succeeds == ((old self).has(handle) and handle.part() != :group(root))
  claim if succeeds {
    every part: Part {
      @has(part) == ((old self).has(part) and not (old self).is_within(part, handle.part()))
    }
  }

  claim every field: Field {
    if @has(field) { identical(@value(field), (old self).value(field)) }
  }

  claim @keeps_results(
    old self,
    (owner, reads) => sources.involves(old @tree, owner, reads, handle.part()),
  )

  removed = @tree.remove(handle.part())
  proof keep_in_step(@checks, old @tree, @tree)
  prove every owner, owned in @checks {
    every check in owned {
      if check.counts(old @tree) and not check.counts(@tree) {
        sources.involves(old @tree, owner, check.sources, handle.part())
      }
    }
  }

  parts.remove_all(edit @checks, removed)
}

// Inactive sections

// Switches a part on or off. Everything in a part that's off is inactive, but keeps its value.
pub fn Form.set_enabled(edit self, handle: any Handle, is_enabled: Bool) fails Refusal {
  claim every field: Field { identical(@value(field), (old self).value(field)) }
  claim every part: Part { @children(part) == (old self).children(part) }
  claim succeeds == ((old self).has(handle) and handle.part() != :group(root))
  claim every part: Part {
    @is_enabled(part)
      == if succeeds and part == handle.part() { is_enabled } else { (old self).is_enabled(part) }
  }

  claim @keeps_results(
    old self,
    (owner, reads) => sources.involves(old @tree, owner, reads, handle.part()),
  )

  @tree.set_enabled(handle.part(), is_enabled)
}

// Whether the part's own switch is on.
pub fn Form.is_enabled(self, handle: any Handle) -> Bool { @tree.is_enabled(handle.part()) }

// Whether the part is switched on, along with every part that it's inside.
pub fn Form.is_active(self, handle: any Handle) -> Bool {
  claim result
    == (@has(handle) and every outer: Part {
      if @tree.is_within(handle.part(), outer) { @tree.is_enabled(outer) }
    })

  @tree.is_active(handle.part())
}

// Finding parts

pub fn Form.has(self, handle: any Handle) -> Bool { @tree.has(handle.part()) }

pub fn Form.find_field(self, parent: Group, name: Str) -> Field? { @tree.find_field(parent, name) }

pub fn Form.find_group(self, parent: Group, name: Str) -> Group? { @tree.find_group(parent, name) }

pub fn Form.find_rows(self, parent: Group, name: Str) -> Rows? { @tree.find_rows(parent, name) }

// Returns a list's rows in order, or no rows if the list has been removed.
pub fn Form.rows(self, rows: Rows) -> [Group] { @tree.rows(rows) }

pub fn Form.parent(self, handle: any Handle) -> Part? { @tree.parent(handle.part()) }

// Returns the parts that are directly inside this one, in order.
pub fn Form.children(self, handle: any Handle) -> List<Part> { @tree.children(handle.part()) }

// Says where a part is now, for people to read, as in "items[2].quantity".
pub fn Form.path(self, handle: any Handle) -> Text? { @tree.path(handle.part()) }

// Values

pub fn Form.value(self, field: Field) -> read Value? { @tree.value(field) }

// Setting a field to the value that it already has changes nothing.
pub fn Form.set(edit self, field: Field, take value: Value) fails Refusal {
  claim every other: Field {
    other == field or identical(@value(other), (old self).value(other))
  }

  claim succeeds == (old self).has(field)
  claim if fails or (old self).value(field) == value {
    identical(self, old self)
  } else {
    identical(@value(field), some(value))
  }

  claim identical(@checks, old @checks)

  // Only a check that names the field, or has it in a column, is disturbed.
  claim @keeps_results(old self, (_, reads) => sources.reads_field(old @tree, reads, field))

  @tree.set(field, value)
}

// Fills in a field without counting it as an edit or a visit. If the field is typed, this changes
// nothing and returns false. It's typed while it's edited, and for good once an edit to it has been
// marked saved or accepted.
//
// `from` has each field that the value was looked up from, with the value that was used. If one is
// gone, or doesn't equal that now, this also changes nothing and returns false.
//
// The value becomes the saved one too, unless that came from an acceptance, or one of those fields
// is typed or dirty. The field is then dirty while the two differ.
pub fn Form.suggest(
  edit self,
  field: Field,
  take value: Value,
  from: [(Field, Value)] = [],
) -> ignorable Bool fails Refusal {
  // A suggestion never changes a field that's typed, or the value of any other field.
  claim if (old self).is_typed(field) { identical(self, old self) }
  claim every other: Field {
    other == field or identical(@value(other), (old self).value(other))
  }

  // It's never taken if a field that it names no longer holds the value that was used.
  claim every pair in from {
    if succeeds and result { (old self).value(pair.0) == pair.1 }
  }

  claim succeeds == (old self).has(field)
  claim if succeeds {
    result == (not (old self).is_typed(field) and (old @tree).holds_all(from))
  }

  claim if succeeds and result and (old self).value(field) != value {
    identical(@value(field), some(value))
  } else {
    identical(self, old self)
  }

  // It never looks as if the person had done anything.
  claim every part: Part { @is_edited(part) == (old self).is_edited(part) }
  claim every part: Part { @is_visited(part) == (old self).is_visited(part) }
  claim every part: Part {
    if @is_dirty(part) {
      (old self).is_dirty(part)
        or (old @tree).is_accepted(field)
        or (old @tree).has_changes_in(from)
    }
  }

  // What's looked up from a typed or dirty field isn't what a reset goes back to.
  claim if (old @tree).has_changes_in(from) {
    identical(@tree.saved_value(field), (old @tree).saved_value(field))
  }

  claim identical(@checks, old @checks)
  claim @keeps_results(old self, (_, reads) => sources.reads_field(old @tree, reads, field))

  @tree.suggest(field, value, from)
}

// Edits and visits. For a group or a list, each of these is about all that's in it, active or not.

// Records that the person has been in a part. Visit the root to reveal every error at once.
pub fn Form.visit(edit self, handle: any Handle) fails Refusal {
  claim succeeds == (old self).has(handle)

  // An error can be on any kind of part, so none is left out.
  claim every part: Part {
    if (old self).is_within(part, handle.part()) { @is_visited(part) }
  }

  claim @keeps_results(old self, (_, _) => false)

  @tree.visit(handle.part())
}

// Whether the part, or anything in it, has been visited.
pub fn Form.is_visited(self, handle: any Handle) -> Bool { @tree.is_visited(handle.part()) }

// Whether any field's value has changed since it was saved, even if it has been changed back. A
// suggestion doesn't count.
pub fn Form.is_edited(self, handle: any Handle) -> Bool {
  claim if handle.part() is :field(field) { @is_typed(field) == (result or @has_saved_edit(field)) }

  @tree.is_edited(handle.part())
}

// Whether any value, switch or list of rows differs from what was saved.
pub fn Form.is_dirty(self, handle: any Handle) -> Bool {
  claim if @is_saved_as_accepted() and @sends.last_accepted is some(receipt) {
    if @tree.differs_at(receipt.tree(), handle.part()) { result }
  }

  @tree.is_dirty(handle.part())
}

// Takes things as they are for the saved state, so that nothing is dirty or edited. Call it after
// saving, and after laying out a form that starts with rows or with a section switched off.
pub fn Form.mark_saved(edit self, handle: any Handle) fails Refusal {
  claim succeeds == (old self).has(handle)
  claim not @is_dirty(handle) and not @is_edited(handle)
  claim if succeeds { @save_count() > (old self).save_count() }
  claim every part: Part {
    if succeeds and @is_within(part, handle.part()) { @is_saved_from_last_mark(self, part) }
  }

  claim every field: Field {
    if succeeds and @is_within(:field(field), handle.part()) and (old self).is_typed(field) {
      @has_saved_edit(field)
    }
  }

  claim @keeps_results(old self, (_, _) => false)

  @tree.mark_saved(handle.part())
  proof tree.saved_is_clean(@tree, handle.part())
}

// Puts the saved value back in each field, and forgets all edits and visits. Rows and switches stay
// as they are.
pub fn Form.reset_fields(edit self, handle: any Handle) fails Refusal {
  // Only a check that reads one of the part's edited or dirty values is disturbed.
  claim @keeps_results(old self, (_, reads) => any field: Field {
    (old @tree).is_unsaved_in(field, handle.part()) and sources.reads_field(old @tree, reads, field)
  })

  @tree.reset_fields(handle.part())

  // A check only depends on the value of a field that it reads.
  prove every field: Field {
    every owner, owned in @checks {
      every check in owned {
        if sources.depends_on(old @tree, owner, check.sources, :content(:field(field))) {
          sources.reads_field(old @tree, check.sources, field)
        }
      }
    }
  }

  // So a result that's lost was about one of those.
  proof keep_in_step(@checks, old @tree, @tree)
}

// Undo and redo

// Goes back, or forward, to any copy of this form. Every check is then unchecked, and every ticket
// so far is stale for good. A handle finds its own part if the copy has it, and otherwise nothing.
// What the server has can't be recalled, so a send that's out stays out, and the latest acceptance
// comes again if the copy is from before it. Nor can a save, so a part in both that has been marked
// saved since the copy, and not accepted since, keeps its saved state. Every objection is lifted.
pub fn Form.restore(edit self, take kept: Form<Value, Rule, Error>) {
  claim if old @sends.last_accepted is some(receipt) and kept.sends.is_before_acceptance(receipt) {
    @tree.has_caught_up(kept.tree, old @tree, receipt.tree())
  } else {
    @tree.has_caught_up(kept.tree, old @tree, none)
  }

  claim if (old self).is_saved_as_accepted() and (old self).acceptance_survives(kept) {
    @is_saved_as_accepted()
  }

  claim not @has_objections()
  claim @has_checks_of(kept) and @is_unchecked()

  replaced = replace(edit @tree, take kept.tree)
  if @sends.last_accepted is some(receipt) and kept.sends.is_before_acceptance(receipt) {
    @tree.catch_up(replaced, receipt.tree())
  } else {
    @tree.catch_up(replaced, none)
  }

  proof if @sends.last_accepted is some(receipt)
      and (old self).is_saved_as_accepted()
      and (old self).acceptance_survives(old kept) {
    tree.catching_up_keeps_acceptance(receipt.tree(), (old kept).tree, replaced, @tree)
  }

  // The copy doesn't know which ticket numbers have been given out since it was made.
  @tickets_issued = max(@tickets_issued, kept.tickets_issued)

  @checks = take kept.checks
  for _, edit owned in @checks { checks.forget_all(edit owned) }

  @sends.lift_all()
}

// Checks

// Adds a check that's given one input for each of the sources, in order. Its error shows on the
// owner, and it counts for as long as the owner is active.
pub fn Form.add_check(edit self, owner: any Handle, take rule: Rule, reads: [Source])
    fails Refusal {
  spec before = (old self).checks_on(owner.part())

  claim succeeds == (old self).can_take_check(owner.part(), reads)
  claim if succeeds {
    identical(@checks_on(owner.part())[..before.size], before)
      and @checks_on(owner.part()).size == before.size + 1
      and @checks_on(owner.part())[before.size].is_for(rule, reads)
      and not @checks_on(owner.part())[before.size].counts(@tree)
  }

  claim identical(@tree, old @tree)
  claim every other: Part {
    other == owner.part() or identical(@checks_on(other), (old self).checks_on(other))
  }

  if not @has(owner) or not reads.all(source => @has(source.part())) { fail :no_such_part }

  // A move would have to either wipe that row's error, or keep one that's out of date.
  if reads.any(
    source => source is :ordered_column(rows, _) and @tree.is_inside(owner.part(), :rows(rows))
  ) {
    fail :row_reads_own_order
  }

  @checks.get_or_insert(owner.part(), []).push(Check.new(rule, reads))
}

// Runs each active check that's unchecked, in no particular order. Call it after every change.
// It returns a ticket for each check that the judge defers.
pub fn Form.validate(
  edit self,
  judge: fn(Rule, [Input<Value>]) -> Outcome<Error>,
) -> List<Ticket<Value, Rule>> {
  claim every ticket in result { @has_issued(ticket) and not (old self).has_issued(ticket) }
  claim identical(@tree, old @tree) and @keeps_results(old self, (_, _) => false)

  // Each active check that was unchecked now has the judge's answer, and the others are untouched.
  claim every owner, owned in @checks {
    every index, check in owned {
      check.is_validated((old @checks)[owner][index], @tree, owner, judge)
    }
  }

  // The caller gets the ticket of each check that's newly pending, so none waits forever.
  claim every owner, owned in @checks {
    every index, check in owned {
      if check.is_pending(@tree) and not (old @checks)[owner][index].is_pending(@tree) {
        any ticket in result {
          (ticket.part, ticket.index) == (owner, index) and @is_waiting_for(ticket)
        }
      }
    }
  }

  var tickets = List<Ticket<Value, Rule>>()
  for owner, edit owned in @checks {
    // Each ticket takes the next number.
    invariant every issued in tickets { old @tickets_issued < issued.number <= @tickets_issued }
    invariant all_in_step(@checks, @tree)
    invariant every part, done in @checks {
      if _rest.has(part) {
        identical(done, (old @checks)[part])
      } else {
        done.size == (old @checks)[part].size and every at, other in done {
          other.is_validated((old @checks)[part][at], @tree, part, judge)
        }
      }
    }

    if not @tree.is_active(owner) { continue }
    spec before = owned
    for index, edit check in owned {
      // The same holds within a part.
      invariant every issued in tickets { old @tickets_issued < issued.number <= @tickets_issued }
      invariant every other in owned { other.is_in_step(@tree, owner) }
      invariant owned.size == before.size and every at, other in owned {
        if at < index {
          other.is_validated(before[at], @tree, owner, judge)
        } else {
          identical(other, before[at])
        }
      }

      if check.reason(@tree) is not some(:unchecked) { continue }
      ticket = check.run(@tree, owner, index, @tickets_issued + 1, judge) else continue
      @tickets_issued += 1
      tickets.push(ticket)
    }
  }

  tickets
}

// Makes every check in a part, or on it, unchecked, and voids their tickets. It's for when
// something outside the form has changed, such as what's in stock. It lifts the objections there
// too.
pub fn Form.recheck(edit self, handle: any Handle) fails Refusal {
  claim succeeds == (old self).has(handle)
  claim if succeeds {
    every owner, owned in @checks {
      if @is_within(owner, handle.part()) {
        every check in owned { not check.counts(@tree) }
      }
    }
  }

  claim @keeps_results(old self, (owner, _) => (old @tree).is_within(owner, handle.part()))

  if not @has(handle) { fail :no_such_part }
  inside = @tree.subtree(handle.part())
  for at, part in inside {
    invariant identical(@tree, old @tree) and @tickets_issued == old @tickets_issued
    invariant every owner: Part { @checks.has(owner) == (old @checks).has(owner) }
    invariant every owner, done in @checks {
      done.size == (old @checks)[owner].size and every index, other in done {
        if inside[..at].has(owner) {
          other.is_forgotten((old @checks)[owner][index])
        } else {
          identical(other, (old @checks)[owner][index])
        }
      }
    }

    edit owned = @checks.get(part) else continue
    checks.forget_all(edit owned)
  }

  @sends.lift(inside)
}

// Returns the errors of this very part's checks, and then of its objections, if it's active.
pub fn Form.errors(self, handle: any Handle) -> List<Error> {
  claim every error in result { @has_error(handle.part(), error) }
  claim every error: Error {
    if @has_error(handle.part(), error) {
      any listed in result { identical(listed, error) }
    }
  }

  @own_obstacles(handle.part()).filter_map(obstacle => {
    if obstacle.reason is :failed(error) { some(error) } else { none }
  })
}

// Whether any active check in a part, or on it, is waiting for a verdict.
pub fn Form.is_pending(self, handle: any Handle) -> Bool {
  claim result == any owner, owned in @checks {
    @is_active_in(owner, handle.part()) and any check in owned { check.is_pending(@tree) }
  }

  @obstacles(handle).any(obstacle => obstacle.reason is :pending)
}

// Returns the active checks in a part, or on it, that haven't passed, in the form's order. Each
// part's objections come after its checks.
pub fn Form.obstacles(self, handle: any Handle) -> List<Obstacle<Rule, Error>> {
  claim @lists_obstacles(result, handle.part())

  @tree.subtree(handle.part()).flat_map(part => @own_obstacles(part))
}

fn Form.own_obstacles(self, part: Part) -> List<Obstacle<Rule, Error>> {
  claim every obstacle in result { obstacle.part == part and @has_obstacle(obstacle) }
  claim if @tree.is_active(part) and @checks.get(part) is some(own) {
    every check in own { check.is_listed(result, part, @tree) }
  }

  claim @lists_objections(result, part)

  var found = @unpassed_checks(part)
  found.append(@sends.standing(@tree, part)
    .map(objection => Obstacle { part, rule: objection.rule, reason: :failed(objection.error) }))
  found
}

fn Form.unpassed_checks(self, part: Part) -> List<Obstacle<Rule, Error>> {
  claim every obstacle in result { obstacle.part == part and @has_obstacle(obstacle) }
  claim if @tree.is_active(part) and @checks.get(part) is some(own) {
    every check in own { check.is_listed(result, part, @tree) }
  }

  owned = @checks.get(part) else return []
  if not @tree.is_active(part) { return [] }
  owned.filter_map(check => Obstacle { part, rule: check.rule, reason: try check.reason(@tree) })
}

// Tickets

// Whether a verdict for this ticket would count. If not, any work on it can be dropped.
pub fn Form.is_waiting_for(self, ticket: Ticket<Value, Rule>) -> Bool {
  claim if result {
    sources.are_current(@inputs_of(ticket), @sources_of(ticket), @tree)
  }

  // So a call that keeps a pending check's result keeps its ticket good too.
  claim if @is_pending_on(ticket) { result }

  @checks.get(ticket.part) is some(owned)
    and owned.get(ticket.index) is some(check)
    and check.is_waiting_for(@tree, ticket)
}

// Gives a deferred check its verdict. If the form is no longer waiting for the ticket, this changes
// nothing and returns false.
pub fn Form.settle(
  edit self,
  ticket: Ticket<Value, Rule>,
  take verdict: Verdict<Error>,
) -> ignorable Bool {
  claim result == (old self).is_waiting_for(ticket)
  claim if not result { identical(self, old self) }
  claim identical(@tree, old @tree)
  claim if result { @checks[ticket.part][ticket.index].has_verdict(verdict) }
  claim every owner, owned in @checks {
    every index, check in owned {
      (owner, index) == (ticket.part, ticket.index) or identical(check, (old @checks)[owner][index])
    }
  }

  claim not @is_waiting_for(ticket)

  if not @is_waiting_for(ticket) { return false }
  @checks[ticket.part][ticket.index].settle(verdict)
  true
}

// Gives up on a ticket, as after a timeout, so that the next `validate` runs its check again. If
// the form is no longer waiting for the ticket, this changes nothing and returns false.
pub fn Form.cancel(edit self, ticket: Ticket<Value, Rule>) -> ignorable Bool {
  claim result == (old self).is_waiting_for(ticket)
  claim if not result { identical(self, old self) }
  claim not @is_waiting_for(ticket)
  claim identical(@tree, old @tree)
  claim every owner, owned in @checks {
    every index, check in owned {
      (owner, index) == (ticket.part, ticket.index) or identical(check, (old @checks)[owner][index])
    }
  }

  if not @is_waiting_for(ticket) { return false }
  @checks[ticket.part][ticket.index].forget()
  true
}

// Submission

// Whether every active check has passed on the values as they are now, and no objection stands.
pub fn Form.can_submit(self) -> Bool {
  claim result == @is_ready()

  @checks.all(
    (owner, owned) => not @tree.is_active(owner) or owned.all(check => check.reason(@tree) is none)
  ) and not @sends.has_standing(@tree)
}

// Builds the result if nothing is in the way, and otherwise says what is. It ignores a send that's
// out. It runs no checks itself, so that tickets only ever come from `validate`.
pub fn Form.submit<Value, Rule, Error, Result, E>(
  self,
  build: fn(Values<Value>) -> Result fails E,
) -> Submission<Result, Rule, Error> fails E {
  claim if @is_ready() { fails or result is :ready(_) } else { succeeds and result is :blocked(_) }

  claim if succeeds and result is :blocked(obstacles) {
    not obstacles.is_empty() and @lists_obstacles(obstacles, :group(root))
  }

  // The root has every part in it, so no active check is left out.
  prove every owner, _ in @checks {
    if @tree.is_active(owner) { @tree.is_within(owner, :group(root)) }
  } by {
    tree.nests(@tree, owner, owner)
  }

  // Nor is any objection.
  prove every part: Part {
    if @tree.has(part) { @tree.is_within(part, :group(root)) }
  } by {
    tree.nests(@tree, part, part)
  }

  if not @can_submit() { return :blocked(@obstacles(root)) }
  :ready(build(values.of_tree(@tree)))
}

// Sending

// Like `submit`, but also gives a receipt. Until that's accepted or rejected, another send is busy.
pub fn Form.send<Value, Rule, Error, Result: Owned, E>(
  edit self,
  build: fn(Values<Value>) -> Result fails E,
) -> Dispatch<Result, Value, Rule, Error> fails E {
  claim if (old self).is_sending() {
    succeeds and result is :busy
  } else if (old self).is_ready() {
    fails or result is :sent(_, _)
  } else {
    succeeds
      and result is :blocked(obstacles)
      and (old self).lists_obstacles(obstacles, :group(root))
  }

  claim identical(self, Form { ..old self, sends: @sends })
  claim if succeeds and result is :sent(_, receipt) {
    @sends.has_started(old @sends, receipt) and identical(receipt.tree(), @tree)
  } else {
    identical(self, old self)
  }

  if @is_sending() { return :busy }
  match take @submit(build) {
    :ready(built) => :sent(built, @sends.start(@tree))
    :blocked(obstacles) => :blocked(obstacles)
  }
}

// Whether a send has yet to be answered.
pub fn Form.is_sending(self) -> Bool { @sends.is_out() }

// Ends a send, and takes the form as it was then for the saved state. If the receipt isn't the one
// that's out, this changes nothing and returns false.
pub fn Form.accept(edit self, receipt: Receipt<Value>) -> ignorable Bool {
  claim result == (old @sends).is_waiting_for(receipt)
  claim if result { not @is_sending() } else { identical(self, old self) }
  claim if result {
    old @sends.latest is some(sent) and @tree.is_result_of_acceptance(old @tree, sent.tree())
  }

  claim if result { @is_saved_as_accepted() }
  claim @keeps_results(old self, (_, _) => false)

  if not @sends.is_waiting_for(receipt) { return false }
  accepted = @sends.accept()
  @tree.take_acceptance(accepted.tree())
  true
}

// Ends a send, and puts each objection on its part, unless that was inactive at the send, or has
// since been changed, rechecked or restored. If the receipt isn't the one that's out, this changes
// nothing and returns false.
pub fn Form.reject(
  edit self,
  receipt: Receipt<Value>,
  objections: [Objection<Rule, Error>] = [],
) -> ignorable Bool {
  claim result == (old @sends).is_waiting_for(receipt)
  claim if result { not @is_sending() } else { identical(self, old self) }
  claim identical(self, Form { ..old self, sends: @sends })

  if not @sends.is_waiting_for(receipt) { return false }
  @sends.reject(objections)
  true
}
