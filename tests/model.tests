// A slow, plain form to compare the real one with. All its rules are here, and it borrows nothing
// from the package but four plain types.
//
// It has no clock. Instead, a check writes out all that it depends on when it runs, and its result
// is forgotten as soon as that differs. Parts and checks are known by their positions in its lists,
// and are never taken out of them.

import forms { Input, Outcome, Reason, Verdict }

pub type Kind = field | group | rows
pub type Read = field(Int) | column(Int, List<Text>, Bool)  // The Bool says whether it's ordered.
pub type Dispatch = busy | blocked | sent

pub data Part {
  kind: Kind,
  parent: Int?,
  name: Text,
  children: List<Int> = [],
  is_removed: Bool = false,
  is_on: Bool = true,
  value: Int = 0,
  // A number for each change to the value, apart from those that an undo has taken back. Those that
  // suggestions made are listed separately.
  changes: List<Int> = [],
  suggestions: List<Int> = [],
  is_edited: Bool = false,
  is_visited: Bool = false,
  saved_value: Int = 0,
  saved_children: List<Int> = [],
  saved_is_on: Bool = true,
  was_saved_by_server: Bool = false,
  was_edit_saved: Bool = false,
  // When it was last marked saved, unless an acceptance has saved it since.
  marked_at: Int? = none,
  // The changes and the suggestions that led to the saved value.
  saved_changes: List<Int> = [],
  saved_suggestions: List<Int> = [],
}

// A check's rule is its position in the model.
type Check {
  owner: Int,
  reads: List<Read>,
  state: State = :unchecked,
  // All that it depended on when it last ran.
  dependencies: Text = "",
  is_undone: Bool = false,
}

type State = unchecked | pending(Ticket) | passed | failed(Int)

// The round says which call of `validate` it came from.
pub data Ticket { rule: Int, round: Int }

pub data Objection { part: Int, rule: Int, error: Int }
pub data Obstacle { part: Int, rule: Int, reason: Reason<Int> }

pub type Model {
  pub readonly parts: List<Part> = [Part { kind: :group, parent: none, name: "" }],
  checks: List<Check> = [],
  // Counts the calls of `validate`.
  pub readonly round: Int = 0,
  // Counts the changes and the saves.
  change_count: Int = 0,
  // The parts as they were at each send.
  sends: List<List<Part>> = [],
  is_sending: Bool = false,
  accepted_sends: List<Int> = [],
  // The parts that were active at the latest send, and have had nothing lift their objections.
  unlifted: List<Int> = [],
  objections: List<Objection> = [],
}

pub fn Model.new() -> Model { Model {} }

// Layout

pub fn Model.exists(self, at: Int) -> Bool {
  if @parts[at].is_removed { return false }
  @exists(@parts[at].parent else return true)
}

pub fn Model.is_active(self, at: Int) -> Bool {
  if @parts[at].is_removed or not @parts[at].is_on { return false }
  @is_active(@parts[at].parent else return true)
}

// Returns a part and all that's in it, in order.
pub fn Model.within(self, at: Int) -> List<Int> {
  if not @exists(at) { return [] }
  [at] + @parts[at].children.flat_map(child => @within(child))
}

pub fn Model.child(self, at: Int, name: Str) -> Int? {
  try @parts[at].children.first_where(child => @parts[child].name == name)
}

pub fn Model.path(self, at: Int) -> Text {
  parent = @parts[at].parent else return ""
  if @parts[parent].kind == :rows {
    return "{@path(parent)}[{@parts[parent].children.find(at) else panic("its parent lists it")}]"
  }

  if parent == 0 { @parts[at].name } else { "{@path(parent)}.{@parts[at].name}" }
}

// Returns the new part's position.
pub fn Model.add(edit self, kind: Kind, parent: Int, name: Str) -> Int {
  at = @parts.size
  @parts[parent].children.push(at)
  @parts.push(Part { kind, parent, name })
  @void_stale()
  at
}

pub fn Model.move_row(edit self, row: Int, to: Int) {
  edit order = @parts[@parts[row].parent else panic("a row is in a list")].children
  order.retain(other => other != row)
  order.insert(to, row)
  @void_stale()
}

pub fn Model.remove(edit self, at: Int) {
  @parts[at].is_removed = true
  @parts[@parts[at].parent else panic("the root stays")].children.retain(child => child != at)
  @void_stale()
}

pub fn Model.set_enabled(edit self, at: Int, is_on: Bool) {
  @parts[at].is_on = is_on
  @void_stale()
}

// Values

pub fn Model.active_value(self, at: Int) -> Int? {
  if @parts[at].kind == :field and @is_active(at) { @parts[at].value } else { none }
}

pub fn Model.set(edit self, at: Int, value: Int) {
  if @parts[at].value == value { return }
  @change_count += 1
  @parts[at].changes.push(@change_count)
  @parts[at].value = value
  @parts[at].is_edited = true
  @void_stale()
}

// Each source is a part, with the value that the suggestion was looked up from.
pub fn Model.suggest(edit self, at: Int, value: Int, sources: [(Int, Int)] = []) -> Bool {
  if @parts[at].is_typed() { return false }
  for (source, used) in sources {
    if not @exists(source) or @parts[source].value != used { return false }
  }

  if @parts[at].value == value { return true }
  is_from_shopper = sources.any(((source, _)) => @parts[source].is_typed() or @is_dirty(source))
  @change_count += 1
  @parts[at].suggestions.push(@change_count)
  @parts[at].value = value
  if not @parts[at].was_saved_by_server and not is_from_shopper {
    @parts[at].saved_value = value
    @parts[at].saved_suggestions = @parts[at].suggestions
  }

  @void_stale()
  true
}

fn Part.is_typed(self) -> Bool { @is_edited or @was_edit_saved }

// Visits, edits and saves

pub fn Model.is_visited(self, top: Int) -> Bool { @within(top).any(at => @parts[at].is_visited) }
pub fn Model.is_edited(self, top: Int) -> Bool { @within(top).any(at => @parts[at].is_edited) }
pub fn Model.is_dirty(self, top: Int) -> Bool { @within(top).any(at => @parts[at].is_dirty()) }

fn Part.is_dirty(self) -> Bool {
  @value != @saved_value
    or @is_on != @saved_is_on
    or (@kind == :rows and @children != @saved_children)
}

// Whether it's edited, if these changes and suggestions are the ones that were saved.
fn Part.is_edited_since(self, changes: [Int], suggestions: [Int]) -> Bool {
  @changes != changes or (@is_edited and @suggestions != suggestions)
}

pub fn Model.visit(edit self, top: Int) {
  for at in @within(top) { @parts[at].is_visited = true }
}

pub fn Model.mark_saved(edit self, top: Int) {
  @change_count += 1
  for at in @within(top) {
    edit part = @parts[at]
    part.saved_value = part.value
    part.saved_children = part.children
    part.saved_is_on = part.is_on
    part.saved_changes = part.changes
    part.saved_suggestions = part.suggestions
    part.marked_at = @change_count
    part.was_saved_by_server = false
    if part.is_edited { part.was_edit_saved = true }
    part.is_edited = false
  }
}

pub fn Model.reset_fields(edit self, top: Int) {
  for at in @within(top) {
    @set(at, @parts[at].saved_value)
    @parts[at].is_edited = false
    @parts[at].is_visited = false
  }
}

// Undo and redo

// What was added after the copy was made keeps its position, but is gone.
pub fn Model.restore(edit self, kept: Model) {
  before = copy self
  for at, edit part in @parts {
    if at < kept.parts.size { part = kept.parts[at] } else { part.is_removed = true }
    if before.exists(at) and before.parts[at].was_edit_saved { part.was_edit_saved = true }
  }

  for at, edit check in @checks {
    check.is_undone = at >= kept.checks.size or kept.checks[at].is_undone
    check.state = :unchecked
  }

  @lift(@unlifted)
  if kept.accepted_sends != @accepted_sends { @save_accepted() }

  for at in kept.within(0).filter(part => before.exists(part)) {
    newer = before.parts[at]
    if newer.marked_at is some(time) and time > kept.change_count {
      @parts[at] = Part {
        ..newer,
        children: kept.parts[at].children,
        is_on: kept.parts[at].is_on,
        value: kept.parts[at].value,
        changes: kept.parts[at].changes,
        suggestions: kept.parts[at].suggestions,
        is_edited: kept.parts[at].is_edited_since(newer.saved_changes, newer.saved_suggestions),
        is_visited: kept.parts[at].is_visited,
        was_edit_saved: @parts[at].was_edit_saved,
      }
    }
  }
}

// Checks

// Returns the new check's rule.
pub fn Model.add_check(edit self, owner: Int, take reads: List<Read>) -> Int {
  @checks.push(Check { owner, reads })
  @checks.size - 1
}

// A check on the order of rows can't be inside them.
pub fn Model.can_read_order(self, owner: Int, list: Int) -> Bool {
  not @within(list)[1..].has(owner)
}

// Returns the inputs of each check that was run, by its rule.
pub fn Model.validate(edit self, judge: fn(Int) -> Outcome<Int>) -> Map<Int, List<Input<Int>>> {
  @round += 1
  var inputs = Map<Int, List<Input<Int>>>()
  for rule in 0..@checks.size {
    check = @checks[rule]
    if check.is_undone or check.state != :unchecked or not @is_active(check.owner) { continue }

    inputs[rule] = check.reads.map(source => match source {
      :field(at) => Input.field(@active_value(at))
      :column(at, names, is_ordered) => Input.column(@column(at, names, is_ordered))
    })

    @checks[rule].dependencies = @dependencies(check)
    @checks[rule].state = match judge(rule) {
      :passed => :passed
      :failed(error) => :failed(error)
      :deferred => :pending(Ticket { rule, round: @round })
    }
  }

  inputs
}

fn Model.column(self, at: Int, names: [Text], is_ordered: Bool) -> List<Int?> {
  if @parts[at].kind == :rows {
    active = @rows(at, is_ordered).filter(row => @is_active(row))
    return active.flat_map(row => @column(row, names, is_ordered))
  }

  name = names.first() else return [@active_value(at)]
  @column(@child(at, name) else return [none], names[1..], is_ordered)
}

fn Model.rows(self, at: Int, is_ordered: Bool) -> List<Int> {
  if is_ordered { @parts[at].children } else { @parts[at].children.sorted() }
}

pub fn Model.is_waiting_for(self, ticket: Ticket) -> Bool {
  @checks[ticket.rule].state == :pending(ticket)
}

pub fn Model.settle(edit self, ticket: Ticket, verdict: Verdict<Int>) -> Bool {
  if not @is_waiting_for(ticket) { return false }
  @checks[ticket.rule].state = match verdict {
    :passed => :passed
    :failed(error) => :failed(error)
  }

  true
}

pub fn Model.cancel(edit self, ticket: Ticket) -> Bool {
  if not @is_waiting_for(ticket) { return false }
  @checks[ticket.rule].state = :unchecked
  true
}

pub fn Model.recheck(edit self, top: Int) {
  inside = @within(top)
  @lift(inside)
  for edit check in @checks {
    if inside.has(check.owner) { check.state = :unchecked }
  }
}

pub fn Model.obstacles(self, top: Int) -> List<Obstacle> {
  var found = List<Obstacle>()
  for part in @within(top).filter(at => @is_active(at)) {
    for rule, check in @checks {
      if check.is_undone or check.owner != part { continue }
      reason: Reason<Int> = match check.state {
        :passed => continue
        :unchecked => :unchecked
        :pending(_) => :pending
        :failed(error) => :failed(error)
      }

      found.push(Obstacle { part, rule, reason })
    }

    for objection in @objections.filter(raised => raised.part == part) {
      found.push(Obstacle { part, rule: objection.rule, reason: :failed(objection.error) })
    }
  }

  found
}

// Sending. A send is known by its position among those that have gone out.

pub fn Model.send(edit self) -> Dispatch {
  if @is_sending { return :busy }
  if not @obstacles(0).is_empty() { return :blocked }
  @sends.push(@parts)
  @is_sending = true
  @unlifted = @within(0).filter(at => @is_active(at))
  :sent
}

pub fn Model.as_sent(self, send: Int) -> Model { Model { parts: @sends[send] } }

fn Model.is_out(self, send: Int) -> Bool { @is_sending and send == @sends.size - 1 }

pub fn Model.accept(edit self, send: Int) -> Bool {
  if not @is_out(send) { return false }
  @is_sending = false
  @accepted_sends.push(send)
  @save_accepted()
  true
}

fn Model.save_accepted(edit self) {
  accepted = @as_sent(@accepted_sends.last() else panic("a send was accepted"))
  for at, sent in accepted.parts {
    if not accepted.exists(at) { continue }
    edit part = @parts[at]
    part.saved_value = sent.value
    part.saved_children = sent.children
    part.saved_is_on = sent.is_on
    part.was_saved_by_server = true
    if sent.is_typed() { part.was_edit_saved = true }
    part.marked_at = none
    part.is_edited = part.is_edited_since(sent.changes, sent.suggestions)
  }
}

pub fn Model.reject(edit self, send: Int, objections: [Objection]) -> Bool {
  if not @is_out(send) { return false }
  @is_sending = false
  @objections.append(objections.filter(objection => @unlifted.has(objection.part)))
  true
}

fn Model.lift(edit self, lifted: [Int]) {
  @unlifted.retain(at => not lifted.has(at))
  @objections.retain(objection => not lifted.has(objection.part))
}

// What a change voids

// Forgets each result whose dependencies have changed, and lifts the objections to each part that's
// inactive or isn't as it was sent. Neither comes back if the change is put back.
fn Model.void_stale(edit self) {
  for rule in 0..@checks.size {
    check = @checks[rule]
    if check.state != :unchecked and @dependencies(check) != check.dependencies {
      @checks[rule].state = :unchecked
    }
  }

  if @sends.is_empty() { return }
  sent = @as_sent(@sends.size - 1)
  @lift(@unlifted.filter(at => not @is_active(at) or @contents(at) != sent.contents(at)))
}

// Writes out all that's in a part, active or not.
fn Model.contents(self, top: Int) -> List<(Int, Bool, Int)> {
  @within(top).map(at => (at, @parts[at].is_on, @parts[at].value))
}

// Writes out all that a check depends on.
fn Model.dependencies(self, check: Check) -> Text {
  reads = check.reads.map(source => match source {
    :field(at) => @describe(at, [], false)
    :column(at, names, is_ordered) => @describe(at, names, is_ordered)
  })

  "{@switches(check.owner)} {reads}"
}

fn Model.switches(self, at: Int) -> Text {
  if not @exists(at) { return "gone" }
  "{at}={@parts[at].is_on} {@parts[at].parent.map(parent => @switches(parent)) else ""}"
}

fn Model.describe(self, at: Int, names: [Text], is_ordered: Bool) -> Text {
  if not @exists(at) { return "gone" }
  part = @parts[at]
  inside = match part.kind {
    :field => if names.is_empty() { "{part.value}" } else { "" }
    :rows => @rows(at, is_ordered)
      .map(row => if @is_active(row) { @describe(row, names, is_ordered) } else { @switches(row) })
      .join(",")
    :group if names.is_empty() => ""
    :group => @child(at, names[0]).map(child => @describe(child, names[1..], is_ordered))
      else "lacks it in {part.children}"
  }

  "{@switches(at)}({inside})"
}
