// A form's parts and their values. It knows nothing of checks.

import ./parts { Field, Group, Part, root }
import ./refusal { Refusal }

pub type Tree<Value: Owned + Copy + Equal> {
  nodes: Map<Part, Node<Value>>,
  // Counts the changes so far. A new part takes its id from it.
  clock: Int,
}

type Node<Value: Owned + Copy + Equal> {
  // The parts that lead from the root to this one, including both.
  lineage: List<Part>,
  name: Text,
  content: Content<Value>,
}

type Content<Value: Owned + Copy + Equal> = field(Value) | group(Map<Text, Part>)

pub fn Tree.new() -> Tree<Value> {
  top = Node<Value> { lineage: [:group(root)], name: "", content: :group(Map()) }
  Tree { nodes: Map.of_pairs([(Part.group(root), top)]), clock: 0 }
}

pub fn Tree.has(self, part: Part) -> Bool { @nodes.has(part) }

pub fn Tree.value(self, field: Field) -> read Value? {
  :field(value) = (try @nodes.get(:field(field))).content else return none
  value
}

pub fn Tree.child(self, parent: Group, name: Str) -> Part? {
  :group(members) = (try @nodes.get(:group(parent))).content else return none
  try members.get(name)
}

pub fn Tree.children(self, part: Part) -> List<Part> {
  node = @nodes.get(part) else return []
  match node.content {
    :field(_) => []
    :group(members) => members.values()
  }
}

pub fn Tree.path(self, part: Part) -> Text? {
  var path = ""
  for step in (try @nodes.get(part)).lineage[1..] {
    if not path.is_empty() { path.add(".") }
    path.add(@nodes[step].name)
  }

  path
}

pub fn Tree.add_field(edit self, parent: Group, name: Str, take value: Value) -> Field
    fails Refusal {
  field = parts.field_handle(@clock + 1)
  @add_member(parent, name, :field(field), :field(value))
  field
}

pub fn Tree.add_group(edit self, parent: Group, name: Str) -> Group fails Refusal {
  group = parts.group_handle(@clock + 1)
  @add_member(parent, name, :group(group), :group(Map()))
  group
}

fn Tree.add_member(edit self, parent: Group, name: Str, part: Part, take content: Content<Value>)
    fails Refusal {
  edit holder = @nodes.get(:group(parent)) else fail :no_such_part
  :group(members) = edit holder.content else panic("a Group's node holds a group")
  if members.has(name) { fail :name_taken(name) }

  @clock += 1
  members[name] = part
  lineage = holder.lineage + [part]
  @nodes[part] = Node { lineage, name, content }
}

pub fn Tree.set(edit self, field: Field, take value: Value) fails Refusal {
  edit node = @nodes.get(:field(field)) else fail :no_such_part
  node.content = :field(value)
}
