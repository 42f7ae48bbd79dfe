// A slow, plain form to compare the real one with. It has no clock. Instead, it writes out all that
// each check depends on before and after every step, and forgets the result if the two differ.
//
// Parts and checks are known by their positions in its lists, and are never taken out of them.

pub type Kind = field | group | rows
pub type State = unchecked | pending(Int) | passed | failed(Int)
pub type Read = field(Int) | column(Int, List<Text>, Bool)  // The Bool says whether it's ordered.

pub data Item {
  kind: Kind,
  parent: Int?,
  name: Text,
  children: List<Int> = [],
  is_removed: Bool = false,
  is_on: Bool = true,
  value: Int = 0,
  // A number for each change to the value, apart from those that an undo has taken back. Those that
  // suggestions made are listed separately.
  changes: List<Int> = [],
  suggestions: List<Int> = [],
  is_edited: Bool = false,
  is_visited: Bool = false,
  saved_value: Int = 0,
  saved_children: List<Int> = [],
  saved_is_on: Bool = true,
  was_saved_by_server: Bool = false,
  was_edit_saved: Bool = false,
  // When it was last marked saved, unless an acceptance has saved it since.
  marked_at: Int? = none,
  // The changes and the suggestions that led to the saved value.
  saved_changes: List<Int> = [],
  saved_suggestions: List<Int> = [],
}

pub data Test { owner: Int, reads: List<Read>, state: State = :unchecked, is_undone: Bool = false }

pub data Complaint { item: Int, rule: Int, error: Int }

pub data Model {
  items: List<Item> = [Item { kind: :group, parent: none, name: "" }],
  checks: List<Test> = [],
  // Counts the changes and the saves.
  change_count: Int = 0,
  // The items as they were at each send.
  sends: List<List<Item>> = [],
  is_sending: Bool = false,
  accepted_sends: List<Int> = [],
  // The items that were active at the latest send, and have had nothing lift their objections.
  unlifted: List<Int> = [],
  complaints: List<Complaint> = [],
}

pub fn Model.exists(self, at: Int) -> Bool {
  if @items[at].is_removed { return false }
  @exists(@items[at].parent else return true)
}

pub fn Model.is_active(self, at: Int) -> Bool {
  if @items[at].is_removed or not @items[at].is_on { return false }
  @is_active(@items[at].parent else return true)
}

// Returns an item and all that's in it, in order.
pub fn Model.within(self, at: Int) -> List<Int> {
  if not @exists(at) { return [] }
  [at] + @items[at].children.flat_map(child => @within(child))
}

pub fn Model.child(self, at: Int, name: Str) -> Int? {
  try @items[at].children.first_where(child => @items[child].name == name)
}

pub fn Model.path(self, at: Int) -> Text {
  parent = @items[at].parent else return ""
  if @items[parent].kind == :rows {
    return "{@path(parent)}[{@items[parent].children.find(at) else panic("its parent lists it")}]"
  }

  if parent == 0 { @items[at].name } else { "{@path(parent)}.{@items[at].name}" }
}

pub fn Model.add(edit self, kind: Kind, parent: Int, name: Str) {
  @items[parent].children.push(@items.size)
  @items.push(Item { kind, parent, name })
}

// What was added after the copy was made keeps its position, but is gone.
pub fn Model.restore(edit self, kept: Model) {
  before = copy self
  for at, edit item in @items {
    if at < kept.items.size { item = kept.items[at] } else { item.is_removed = true }
    if before.exists(at) and before.items[at].was_edit_saved { item.was_edit_saved = true }
  }

  for at, edit check in @checks {
    check.is_undone = at >= kept.checks.size or kept.checks[at].is_undone
    check.state = :unchecked
  }

  @lift(@unlifted)
  if kept.accepted_sends != @accepted_sends { @save_accepted() }

  for at in kept.within(0).filter(part => before.exists(part)) {
    newer = before.items[at]
    if newer.marked_at is some(time) and time > kept.change_count {
      @items[at] = Item {
        ..newer,
        children: kept.items[at].children,
        is_on: kept.items[at].is_on,
        value: kept.items[at].value,
        changes: kept.items[at].changes,
        suggestions: kept.items[at].suggestions,
        is_edited: kept.items[at].is_edited_since(newer.saved_changes, newer.saved_suggestions),
        is_visited: kept.items[at].is_visited,
        was_edit_saved: @items[at].was_edit_saved,
      }
    }
  }
}

// Whether it's edited, if these changes and suggestions are the ones that were saved.
fn Item.is_edited_since(self, changes: [Int], suggestions: [Int]) -> Bool {
  @changes != changes or (@is_edited and @suggestions != suggestions)
}

pub fn Model.mark_saved(edit self, top: Int) {
  @change_count += 1
  for at in @within(top) {
    edit item = @items[at]
    item.saved_value = item.value
    item.saved_children = item.children
    item.saved_is_on = item.is_on
    item.saved_changes = item.changes
    item.saved_suggestions = item.suggestions
    item.marked_at = @change_count
    item.was_saved_by_server = false
    if item.is_edited { item.was_edit_saved = true }
    item.is_edited = false
  }
}

pub fn Model.set(edit self, at: Int, value: Int) {
  if @items[at].value == value { return }
  @change_count += 1
  @items[at].changes.push(@change_count)
  @items[at].value = value
  @items[at].is_edited = true
}

fn Item.is_typed(self) -> Bool { @is_edited or @was_edit_saved }

// Each source is an item, with the value that the suggestion was looked up from.
pub fn Model.suggest(edit self, at: Int, value: Int, sources: [(Int, Int)] = []) -> Bool {
  if @items[at].is_typed() { return false }
  for (source, used) in sources {
    if not @exists(source) or @items[source].value != used { return false }
  }

  if @items[at].value == value { return true }
  is_from_shopper = sources.any(((source, _)) => @items[source].is_typed() or @is_dirty(source))
  @change_count += 1
  @items[at].suggestions.push(@change_count)
  @items[at].value = value
  if not @items[at].was_saved_by_server and not is_from_shopper {
    @items[at].saved_value = value
    @items[at].saved_suggestions = @items[at].suggestions
  }

  true
}

pub fn Model.send(edit self) {
  @sends.push(@items)
  @is_sending = true
  @unlifted = @within(0).filter(at => @is_active(at))
}

pub fn Model.save_accepted(edit self) {
  accepted = @as_sent(@accepted_sends.last() else panic("a send was accepted"))
  for at, sent in accepted.items {
    if not accepted.exists(at) { continue }
    edit item = @items[at]
    item.saved_value = sent.value
    item.saved_children = sent.children
    item.saved_is_on = sent.is_on
    item.was_saved_by_server = true
    if sent.is_typed() { item.was_edit_saved = true }
    item.marked_at = none
    item.is_edited = item.is_edited_since(sent.changes, sent.suggestions)
  }
}

pub fn Model.as_sent(self, send: Int) -> Model { Model { items: @sends[send] } }

pub fn Model.lift(edit self, lifted: [Int]) {
  @unlifted.retain(at => not lifted.has(at))
  @complaints.retain(complaint => not lifted.has(complaint.item))
}

// Writes out all that's in an item, active or not.
pub fn Model.contents(self, top: Int) -> List<(Int, Bool, Int)> {
  @within(top).map(at => (at, @items[at].is_on, @items[at].value))
}

pub fn Model.is_dirty(self, at: Int) -> Bool {
  item = @items[at]
  item.value != item.saved_value
    or item.is_on != item.saved_is_on
    or (item.kind == :rows and item.children != item.saved_children)
}

pub fn Model.active_value(self, at: Int) -> Int? {
  if @items[at].kind == :field and @is_active(at) { @items[at].value } else { none }
}

fn Model.rows(self, at: Int, is_ordered: Bool) -> List<Int> {
  if is_ordered { @items[at].children } else { @items[at].children.sorted() }
}

pub fn Model.column(self, at: Int, names: [Text], is_ordered: Bool) -> List<Int?> {
  if @items[at].kind == :rows {
    active = @rows(at, is_ordered).filter(row => @is_active(row))
    return active.flat_map(row => @column(row, names, is_ordered))
  }

  name = names.first() else return [@active_value(at)]
  @column(@child(at, name) else return [none], names[1..], is_ordered)
}

// Writes out all that a check depends on.
pub fn Model.dependencies(self, check: Test) -> Text {
  reads = check.reads.map(source => match source {
    :field(at) => @describe(at, [], false)
    :column(at, names, is_ordered) => @describe(at, names, is_ordered)
  })

  "{@switches(check.owner)} {reads}"
}

fn Model.switches(self, at: Int) -> Text {
  if not @exists(at) { return "gone" }
  "{at}={@items[at].is_on} {@items[at].parent.map(parent => @switches(parent)) else ""}"
}

fn Model.describe(self, at: Int, names: [Text], is_ordered: Bool) -> Text {
  if not @exists(at) { return "gone" }
  item = @items[at]
  inside = match item.kind {
    :field => if names.is_empty() { "{item.value}" } else { "" }
    :rows => @rows(at, is_ordered)
      .map(row => if @is_active(row) { @describe(row, names, is_ordered) } else { @switches(row) })
      .join(",")
    :group if names.is_empty() => ""
    :group => @child(at, names[0]).map(child => @describe(child, names[1..], is_ordered))
      else "lacks it in {item.children}"
  }

  "{@switches(at)}({inside})"
}
