// A form's parts and their values. It knows nothing of checks.

import ./parts { Field, Group, Part, Rows, root }
import ./refusal { Refusal }
import ./sameness { is_same }

part history, shape
part tracking/visits, tracking/edits, tracking/saved, tracking/saving, tracking/catching_up
part tracking/resetting, tracking/terms, proofs/tracking

pub type Tree<Value: Owned + Copy + Equal> {
  nodes: Map<Part, Node<Value>>,
  // Counts the changes so far. It gives each new part its id, and each change its time.
  pub readonly clock: Int,
  // Counts the calls of `mark_saved` so far, and gives each its number.
  pub readonly save_count: Int = 0,
}
  claim every part, node in @nodes { parts.id_of(part) <= @clock and node.lineage.has(part) }
  claim every part, node in @nodes { (part is :field(_)) == (node.content is :field(_)) }
  claim every part, node in @nodes { (part is :rows(_)) == (node.content is :rows(_)) }
  claim every _, node in @nodes {
    max(node.switched_at, max(node.changed_at, node.reordered_at())) <= @clock
  }
  claim @clock >= 0
  // A part's lineage is just the chain of the parts that hold it.
  claim links_down(@nodes)
  claim links_up(@nodes)
  claim every pub method { @follows(old self) }
  claim every pub method except [mark_saved, take_acceptance, catch_up, suggest] {
    @keeps_saved_state(old self)
  }
  claim every pub method { @keeps_saved_edits(old self) }
  claim every pub method { @save_count >= old @save_count }

type Node<Value: Owned + Copy + Equal> {
  // The parts that lead from the root to this one, including both.
  lineage: List<Part>,
  // The root and a row have none. Copies of the form share it, which keeps them quick to make.
  name: Frozen<Text>?,
  content: Content<Value>,
  is_enabled: Bool = true,
  saved: Saved<Value>,
  is_visited: Bool = false,
  // When it was added, or last switched on or off.
  switched_at: Int,
  // When its value last changed, or it last gained or lost a member or a row.
  changed_at: Int = 0,
}
  claim @saved.suits(@content)

type Content<Value: Owned + Copy + Equal> =
  | field(Entry<Value>)
  | group(Map<Text, Part>)
  | rows(RowList)

type Entry<Value: Owned + Copy + Equal> {
  value: Value,
  change: Change = :unchanged,
  // Whether an edit has ever been marked saved or accepted. No reset or undo takes that back.
  has_saved_edit: Bool = false,
  // When a `set` or a reset last changed the value.
  edited_at: Int = 0,
}

// What has happened to a field's value since it was saved. An edit outranks a suggestion, and one
// that has become the saved value leaves it unchanged.
type Change = unchanged | suggested | edited

type RowList {
  order: List<Group> = [],
  reordered_at: Int = 0,
  // The same rows, in the order that they were added.
  added: ProofOnly<List<Group>> = proof_only([]),
}
  claim is_permutation(@order, @added)
  claim @added.strictly_sorted((a, b) => a.id < b.id)

inline fn Node.new(
  take lineage: List<Part>,
  take name: Frozen<Text>?,
  take content: Content<Value>,
  time: Int,
) -> Node<Value> {
  Node { lineage, name, saved: Saved.new(content), content, switched_at: time }
}

pub fn Tree.new() -> Tree<Value> {
  top = Node<Value>.new([:group(root)], none, :group(Map()), 0)
  Tree { nodes: Map.of_pairs([(Part.group(root), top)]), clock: 0 }
}

pub fn Tree.has(self, part: Part) -> Bool { @nodes.has(part) }

pub fn Tree.is_enabled(self, part: Part) -> Bool {
  @nodes.get(part) is some(node) and node.is_enabled
}

pub fn Tree.is_active(self, part: Part) -> Bool {
  @nodes.get(part) is some(node) and node.lineage.all(step => @is_enabled(step))
}

pub fn Tree.active_parts(self) -> List<Part> { @nodes.keys().filter(part => @is_active(part)) }

pub fn Tree.value(self, field: Field) -> read Value? {
  :field(entry) = (try @nodes.get(:field(field))).content else return none
  entry.value
}

pub fn Tree.active_value(self, field: Field) -> Value? {
  if @is_active(:field(field)) { try @value(field) } else { none }
}

pub fn Tree.child(self, parent: Group, name: Str) -> Part? {
  :group(members) = (try @nodes.get(:group(parent))).content else return none
  try members.get(name)
}

pub fn Tree.find_field(self, parent: Group, name: Str) -> Field? {
  if @child(parent, name) is some(:field(field)) { field } else { none }
}

pub fn Tree.find_group(self, parent: Group, name: Str) -> Group? {
  if @child(parent, name) is some(:group(group)) { group } else { none }
}

pub fn Tree.find_rows(self, parent: Group, name: Str) -> Rows? {
  if @child(parent, name) is some(:rows(rows)) { rows } else { none }
}

pub fn Tree.children(self, part: Part) -> List<Part> {
  claim every child: Part { result.has(child) == @holds(part, child) }

  // Most parts are fields, so this saves most of the searches in a walk through the tree.
  if part is :field(_) { return [] }

  node = @nodes.get(part) else return []
  match node.content {
    :field(_) => []
    :group(members) => members.values()
    :rows(list) => list.order.map(Part.group)
  }
}

pub fn Tree.rows(self, rows: Rows) -> [Group] {
  if @nodes.get(:rows(rows)) is some(node) and node.content is :rows(list) {
    list.order
  } else {
    []
  }
}

// Returns a list's rows in the order that they were added, which no move changes.
pub fn Tree.rows_as_added(self, rows: Rows) -> List<Group> {
  claim identical(result, @added_rows(rows))

  var order = copy @rows(rows)
  order.sort_by_int(row => row.id)

  // Ids rise as rows are added, and there's only one way to sort by them.
  proof permutation_sorted(order, @added_rows(rows), (a, b) => a.id < b.id)
  order
}

pub fn Tree.parent(self, part: Part) -> Part? {
  lineage = (try @nodes.get(part)).lineage
  try lineage.get(lineage.size - 2)
}

pub fn Tree.is_inside(self, part: Part, outer: Part) -> Bool {
  claim result == (part != outer and @is_within(part, outer))

  part != outer and @nodes.get(part) is some(node) and node.lineage.has(outer)
}

// Returns a part and everything inside it, in the form's order.
pub fn Tree.subtree(self, top: Part) -> List<Part> {
  claim every part: Part { result.has(part) == @is_within(part, top) }
  claim result.is_empty() == not @has(top)

  var found = List<Part>(), waiting: List<Part> = if @has(top) { [top] } else { [] }
  while waiting.pop() is some(part) {
    invariant every seen: Part {
      if found.has(seen) or waiting.has(seen) { @is_within(seen, top) }
    }

    invariant if @has(top) { found.has(top) or waiting.has(top) }
    invariant every outer in found {
      every child: Part {
        if @holds(outer, child) { found.has(child) or waiting.has(child) }
      }
    }

    prove every child: Part {
      if @holds(part, child) { @is_within(child, top) }
    } by {
      child_is_within(self, part, child)
    }

    found.push(part)
    waiting.append(@children(part).reversed())
  }

  prove every part: Part {
    if @is_within(part, top) { found.has(part) }
  } by {
    nests(self, part, top)
    reaches(self, found, top, part)
  }

  found
}

pub fn Tree.path(self, part: Part) -> Text? {
  var path = ""
  for step in (try @nodes.get(part)).lineage[1..] {
    if @parent(step) is some(:rows(rows)) and step is :group(row) {
      path.add("[{@position(rows, row)}]")
    } else {
      if not path.is_empty() { path.add(".") }
      path.add(@nodes[step].name else panic("a group's member has a name"))
    }
  }

  path
}

fn Tree.position(self, rows: Rows, row: Group) -> Int {
  @rows(rows).find(row) else panic("a row is listed by its parent")
}

// Whether two trees have the same parts, with the same names, switches, order of rows and values.
pub fn Tree.looks_like(self, other: Tree<Value>) -> Bool {
  @nodes.size == other.nodes.size and every at in 0..@nodes.size {
    other.find_node(@nodes.key_at(at), at) is some(twin) and @nodes.value_at(at).looks_like(twin)
  }
}

// Copies of a tree mostly have a part in the same position, so trying that first saves a search.
fn Tree.find_node(self, part: Part, likely_at: Int) -> read Node<Value>? {
  claim identical(result, @nodes.get(part))

  if 0 <= likely_at < @nodes.size and @nodes.key_at(likely_at) == part {
    @nodes.value_at(likely_at)
  } else {
    @nodes.get(part)
  }
}

fn Node.looks_like(self, other: Node<Value>) -> Bool {
  @is_enabled == other.is_enabled and match (@content, other.content) {
    (:field(ours), :field(theirs)) => is_same(ours.value, theirs.value)
    (:group(ours), :group(theirs)) => ours == theirs
    (:rows(ours), :rows(theirs)) => ours.order == theirs.order
    else => false
  }
}

pub fn Tree.add_field(edit self, parent: Group, name: Str, take value: Value) -> Field
    fails Refusal {
  claim every aspect: Aspect {
    if @has_touched(old self, aspect) { aspect == :content(:group(parent)) }
  }

  field = parts.field_handle(@clock + 1)
  @add_member(parent, name, :field(field), :field(Entry { value }))
  field
}

pub fn Tree.add_group(edit self, parent: Group, name: Str) -> Group fails Refusal {
  claim every aspect: Aspect {
    if @has_touched(old self, aspect) { aspect == :content(:group(parent)) }
  }

  group = parts.group_handle(@clock + 1)
  @add_member(parent, name, :group(group), :group(Map()))
  group
}

pub fn Tree.add_rows(edit self, parent: Group, name: Str) -> Rows fails Refusal {
  claim every aspect: Aspect {
    if @has_touched(old self, aspect) { aspect == :content(:group(parent)) }
  }

  rows = parts.rows_handle(@clock + 1)
  @add_member(parent, name, :rows(rows), :rows(RowList {}))
  rows
}

fn Tree.add_member(edit self, parent: Group, name: Str, part: Part, take content: Content<Value>)
    fails Refusal {
  proved require parts.id_of(part) == @clock + 1
  proved require content.is_empty() and (part is :field(_)) == (content is :field(_))
  proved require (part is :rows(_)) == (content is :rows(_))

  edit holder = @nodes.get(:group(parent)) else fail :no_such_part
  :group(members) = edit holder.content else panic("a Group's node holds a group")
  if members.has(name) { fail :name_taken(name) }

  @clock += 1
  members[name] = part
  holder.changed_at = @clock
  lineage = holder.lineage + [part]
  @nodes[part] = Node.new(lineage, Frozen.of(copy name), content, @clock)
}

pub fn Tree.add_row(edit self, rows: Rows) -> Group fails Refusal {
  claim every aspect: Aspect {
    if @has_touched(old self, aspect) { aspect == :content(:rows(rows)) }
  }

  claim every part: Part {
    if (old self).has(part) { @has(part) }
  }

  claim every field: Field { identical(@value(field), (old self).value(field)) }
  claim if succeeds {
    not (old self).has(:group(result))
      and @is_enabled(:group(result))
      and @parent(:group(result)) == :rows(rows)
  }

  prove every listed in @rows(rows) { listed.id <= @clock } by {
    child_is_within(self, :rows(rows), :group(listed))
  }

  edit holder = @nodes.get(:rows(rows)) else fail :no_such_part
  :rows(list) = edit holder.content else panic("a Rows' node holds rows")
  prove every listed in list.added { listed.id <= @clock }

  @clock += 1
  row = parts.group_handle(@clock)
  list.order.push(row)
  list.added = proof_only(list.added + [row])
  holder.changed_at = @clock
  lineage = holder.lineage + [Part.group(row)]
  @nodes[:group(row)] = Node.new(lineage, none, :group(Map()), @clock)
  row
}

pub fn Tree.move_row(edit self, row: Group, to: Int) fails Refusal {
  claim if fails { identical(self, old self) }
  claim if succeeds { @has_moved(old self, row, to) }
  claim every aspect: Aspect {
    if @has_touched(old self, aspect) {
      aspect is :order(rows) and (old self).parent(:group(row)) == :rows(rows)
    }
  }

  if not @has(:group(row)) { fail :no_such_part }
  some(:rows(rows)) = @parent(:group(row)) else fail :not_a_row
  if not 0 <= to < @rows(rows).size { fail :no_such_position(to) }
  current = @position(rows, row)
  if current == to { return }

  edit holder = @nodes[:rows(rows)]
  :rows(list) = edit holder.content else panic("a Rows' node holds rows")
  @clock += 1
  list.order.insert(to, list.order.remove(current))
  list.reordered_at = @clock

  // The list holds the same rows, so every part is still linked to its holder.
  prove every child: Part {
    @holds(:rows(rows), child) == (old self).holds(:rows(rows), child)
  }
}

// Returns all the parts that went with it.
pub fn Tree.remove(edit self, part: Part) -> List<Part> fails Refusal {
  claim succeeds == ((old self).has(part) and part != :group(root))
  claim if fails { identical(self, old self) }
  claim if succeeds {
    every other: Part {
      result.has(other) == (old self).is_within(other, part)
        and @has(other) == ((old self).has(other) and not result.has(other))
    }
  }

  claim every aspect: Aspect {
    if @has_touched(old self, aspect) {
      (old self).is_within(aspect.part(), part)
        or (aspect is :content(holder) and (old self).parent(part) == holder)
    }
  }

  if not @has(part) { fail :no_such_part }
  proof parent_holds(self, part)
  parent = @parent(part) else fail :root_is_needed
  removed = @subtree(part)
  proof child_is_within(self, parent, part)
  proof nests(self, parent, part)
  prove every kept, node in @nodes {
    every step in node.lineage {
      if @is_within(step, part) { @is_within(kept, part) }
    }
  } by {
    nests(self, kept, step)
  }

  prove every outer: Part {
    if @holds(outer, part) { outer == parent }
  } by {
    child_is_within(self, outer, part)
  }

  @clock += 1
  @nodes[parent].unlink(part, @clock)
  parts.remove_all(edit @nodes, removed)
  proof cut_keeps_links(old self, @nodes, part)
  removed
}

// Takes a part out of this node's members or rows.
fn Node.unlink(edit self, part: Part, time: Int) {
  claim identical(self, Node { ..old self, content: @content, changed_at: time })
  claim (@content is :rows(_)) == (old @content is :rows(_))
  claim @content is not :field(_) and @reordered_at() == (old self).reordered_at()
  claim every child: Part { @holds(child) == (child != part and (old self).holds(child)) }
  claim if old @content is :group(before) {
    @content is :group(now)
      and every name, member in before { member == part or now.get(name) == member }
  }

  @changed_at = time
  match edit @content {
    :group(members) => members.retain((_, member) => member != part)
    :rows(list) => {
      list.order.retain(row => part != :group(row))
      list.added = proof_only(list.added.filter(row => part != :group(row)))
    }
    :field(_) => panic("a field is never a parent")
  }
}

pub fn Tree.set_enabled(edit self, part: Part, is_enabled: Bool) fails Refusal {
  claim every aspect: Aspect {
    if @has_touched(old self, aspect) { (old self).is_within(aspect.part(), part) }
  }

  if part == :group(root) { fail :root_is_needed }
  edit node = @nodes.get(part) else fail :no_such_part
  if node.is_enabled == is_enabled { return }

  @clock += 1
  node.is_enabled = is_enabled
  node.switched_at = @clock
}

pub fn Tree.set(edit self, field: Field, take value: Value) fails Refusal {
  claim every aspect: Aspect {
    if @has_touched(old self, aspect) { aspect == :content(:field(field)) }
  }

  edit node = @nodes.get(:field(field)) else fail :no_such_part
  :field(entry) = edit node.content else panic("a Field's node holds a field")
  if entry.value == value { return }

  @clock += 1
  entry.value = value
  entry.change = :edited
  entry.edited_at = @clock
  node.changed_at = @clock
}

// Returns whether the field took the value.
pub fn Tree.suggest(edit self, field: Field, take value: Value, from: [(Field, Value)]) -> Bool
    fails Refusal {
  claim every aspect: Aspect {
    if @has_touched(old self, aspect) { aspect == :content(:field(field)) }
  }

  claim every sent: Tree<Value> {
    if (old self).is_saved_from_send(sent) { @is_saved_from_send(sent) }
  }

  claim if succeeds {
    result == (not (old self).is_typed(field) and (old self).holds_all(from))
  }

  claim every part: Part { @is_edited(part) == (old self).is_edited(part) }
  claim every part: Part { @is_visited(part) == (old self).is_visited(part) }
  claim every part: Part {
    if @is_dirty(part) {
      (old self).is_dirty(part) or (old self).is_accepted(field) or (old self).has_changes_in(from)
    }
  }

  claim if (old self).has_changes_in(from) {
    identical(@saved_value(field), (old self).saved_value(field))
  }

  if not @has(:field(field)) { fail :no_such_part }
  if not from.all(((source, used)) => @value(source) == used) { return false }

  // A reset mustn't take back what the value was looked up from, and leave the value.
  is_derived = from.any(((source, _)) => @nodes[:field(source)].is_typed_or_dirty())
  prove is_derived == @has_changes_in(from)

  edit node = @nodes[:field(field)]
  :field(entry) = edit node.content else panic("a Field's node holds a field")
  if entry.is_typed() { return false }
  if entry.value == value { return true }

  @clock += 1
  entry.value = value
  node.changed_at = @clock
  if node.saved.by is :acceptance or is_derived {
    entry.change = :suggested
  } else {
    node.saved.take_suggestion(entry.value, @clock)
    entry.change = :unchanged
  }

  proof flags_stay(old self, self)
  prove every part, now in @nodes {
    if now.is_dirty() and not (old @nodes)[part].is_dirty() {
      (old self).is_accepted(field) or is_derived
    }
  }

  true
}
