// What a check declares that it reads, and what it's given when it runs.

import ./parts { Field, Part, Rows }
import ./tree { Tree }

// A column is one field from each active row of a list, whatever rows it has at the time. Its names
// lead from a row to that field, as in ["quantity"] or ["address", "city"]. If they pass through
// another list, each of that one's active rows has an entry too.
pub type Source =
  | field(Field)
  // Has the rows in the order they were added, so that moving them changes nothing.
  | unordered_column(Rows, List<Text>)
  // Has the rows in their present order, so moving one counts as a change.
  | ordered_column(Rows, List<Text>)

pub fn Source.part(self) -> Part {
  match self {
    :field(field) => :field(field)
    :unordered_column(rows, _) | :ordered_column(rows, _) => :rows(rows)
  }
}

// What a check is given for one of its sources.
pub type Input<Value: Owned + Copy + Equal> = field(Value?) | column(List<Value?>)

// Returns a field's value, or none if the field is inactive or has been removed.
pub fn Input.value(self) -> read Value? {
  :field(found) = self else panic("this input is a column, so call `entries`")
  try found
}

// Returns an entry for each active row, which is none if the row has no such active field.
pub fn Input.entries(self) -> [Value?] {
  :column(entries) = self else panic("this input is a field, so call `value`")
  entries
}

// What one run of a check depended on. Its result counts only until one of these changes.
pub type Basis {
  pub readonly at: Int,
  // The parts of which it only matters whether they're active.
  switches: List<Part> = [],
  // The parts whose value or members matter too.
  contents: List<Part> = [],
  orders: List<Rows> = [],
}

// This compares times and not values, so once it's false, nothing can make it true again.
pub fn Basis.holds<Value: Owned + Copy + Equal>(self, tree: Tree<Value>) -> Bool {
  @switches.all(part => not tree.was_switched_since(part, @at))
    and @contents.all(part => not tree.was_changed_since(part, @at))
    and @orders.all(rows => not tree.was_reordered_since(rows, @at))
}

// Reads a check's inputs, and notes what they came from.
pub fn gather<Value: Owned + Copy + Equal>(
  tree: Tree<Value>,
  owner: Part,
  sources: [Source],
) -> (List<Input<Value>>, Basis) {
  claim are_current(result.0, sources, tree)
  claim result.1.at == tree.clock and result.1.covers(sources, tree)

  var inputs = List<Input<Value>>(), basis = Basis { at: tree.clock, switches: [owner] }
  for source in sources {
    inputs.push(match source {
      :field(field) => :field(basis.read_field(tree, field))
      :unordered_column(rows, names) =>
        :column(basis.read_column(tree, rows, names, is_ordered: false))
      :ordered_column(rows, names) =>
        :column(basis.read_column(tree, rows, names, is_ordered: true))
    })
  }

  (inputs, basis)
}

fn Basis.read_field<Value: Owned + Copy + Equal>(
  edit self,
  tree: Tree<Value>,
  field: Field,
) -> Value? {
  // A part that's gone never comes back, so there's nothing to watch.
  if tree.has(:field(field)) { @contents.push(:field(field)) }
  tree.active_value(field)
}

fn Basis.read_column<Value: Owned + Copy + Equal>(
  edit self,
  tree: Tree<Value>,
  rows: Rows,
  names: [Text],
  is_ordered: Bool,
) -> List<Value?> {
  claim @at == old @at and every part in old @contents { @contents.has(part) }

  if not tree.has(:rows(rows)) { return [] }

  // Where the names so far lead in each row, or none if they lead nowhere.
  var reached = @read_rows(tree, rows, is_ordered)
  for name in names {
    var next = List<Part?>()
    for part in reached {
      child = @read_child(tree, part, name)
      if child is some(:rows(inner)) {
        next.append(@read_rows(tree, inner, is_ordered))
      } else {
        next.push(child)
      }
    }

    reached = next
  }

  reached.map(part => if part is some(:field(field)) { @read_field(tree, field) } else { none })
}

// Returns a list's active rows.
fn Basis.read_rows<Value: Owned + Copy + Equal>(
  edit self,
  tree: Tree<Value>,
  rows: Rows,
  is_ordered: Bool,
) -> List<Part?> {
  order = if is_ordered { copy tree.rows(rows) } else { tree.rows_as_added(rows) }
  if is_ordered { @orders.push(rows) }
  @contents.push(:rows(rows))
  @switches.append(order.map(Part.group))
  order.filter(row => tree.is_active(:group(row))).map(row => some(Part.group(row)))
}

fn Basis.read_child<Value: Owned + Copy + Equal>(
  edit self,
  tree: Tree<Value>,
  parent: Part?,
  name: Str,
) -> Part? {
  some(:group(group)) = parent else return none
  found = tree.child(group, name)

  // The group's other members don't matter, unless the one that's wanted has yet to be added.
  if found is some(child) { @switches.push(child) } else { @contents.push(:group(group)) }
  found
}

// Whether each field that's named as a source has, in the tree, the value that's in its input. This
// says nothing about columns.
pub spec fn are_current<Value: Owned + Copy + Equal>(
  inputs: [Input<Value>],
  sources: [Source],
  tree: Tree<Value>,
) -> Bool {
  inputs.size == sources.size and every at, source in sources {
    if source is :field(field) {
      inputs[at] is :field(value) and identical(value, tree.active_value(field))
    }
  }
}

// Whether each field that's named as a source is watched, or is gone for good.
pub spec fn Basis.covers<Value: Owned + Copy + Equal>(
  self,
  sources: [Source],
  tree: Tree<Value>,
) -> Bool {
  every source in sources {
    if source is :field(field) { @contents.has(:field(field)) or not tree.has(:field(field)) }
  }
}

pub spec fn Basis.has_order(self) -> Bool { not @orders.is_empty() }
pub spec fn Basis.watches(self, field: Field) -> Bool { @contents.has(:field(field)) }
