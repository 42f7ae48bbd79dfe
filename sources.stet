// What a check declares that it reads, and what it's given when it runs.

import ./parts { Field, Group, Part, Rows }
import ./tree { Aspect, Tree }

part dependencies, proofs/columns

// A column is one field from each active row of a list, whatever rows it has at the time. Its names
// lead from a row to that field, as in ["quantity"] or ["address", "city"]. If they pass through
// another list, each of that one's active rows has an entry too.
pub type Source =
  | field(Field)
  // Has the rows in the order they were added, so that moving them changes nothing.
  | unordered_column(Rows, List<Text>)
  // Has the rows in their present order, so moving one counts as a change.
  | ordered_column(Rows, List<Text>)

pub fn Source.part(self) -> Part {
  match self {
    :field(field) => :field(field)
    :unordered_column(rows, _) | :ordered_column(rows, _) => :rows(rows)
  }
}

// What a check is given for one of its sources.
pub type Input<Value: Owned + Copy + Equal> = field(Value?) | column(List<Value?>)

// Returns a field's value, or none if the field is inactive or has been removed.
pub fn Input.value(self) -> read Value? {
  :field(found) = self else panic("this input is a column, so call `entries`")
  try found
}

// Returns an entry for each active row, which is none if the row has no such active field.
pub fn Input.entries(self) -> [Value?] {
  :column(entries) = self else panic("this input is a field, so call `value`")
  entries
}

// What one run of a check depended on. Its result counts only until one of these changes.
pub type Basis {
  pub readonly at: Int,
  // The parts of which it only matters whether they're active.
  switches: List<Part> = [],
  // The parts whose value or members matter too.
  contents: List<Part> = [],
  orders: List<Rows> = [],
}

// This compares times and not values, so once it's false, nothing can make it true again.
pub fn Basis.holds<Value: Owned + Copy + Equal>(self, tree: Tree<Value>) -> Bool {
  claim result == every aspect: Aspect {
    if @has(aspect) { not tree.has_changed(aspect, @at) }
  }

  prove every part in @switches { @has(:switch(part)) }
  prove every part in @contents { @has(:content(part)) }
  prove every rows in @orders { @has(:order(rows)) }
  @switches.all(part => not tree.was_switched_since(part, @at))
    and @contents.all(part => not tree.was_changed_since(part, @at))
    and @orders.all(rows => not tree.was_reordered_since(rows, @at))
}

// Reads a check's inputs, and notes what they came from.
pub fn gather<Value: Owned + Copy + Equal>(
  tree: Tree<Value>,
  owner: Part,
  sources: [Source],
) -> (List<Input<Value>>, Basis) {
  claim are_current(result.0, sources, tree)
  claim result.1.at == tree.clock and result.1.is_exact(tree, owner, sources)
  claim if tree.has(owner) { result.1.holds(tree) }

  prove every aspect: Aspect {
    if tree.has(aspect.part()) { not tree.has_changed(aspect, tree.clock) }
  } by {
    tree.nothing_is_ahead(aspect)
  }

  var inputs = List<Input<Value>>(), basis = Basis { at: tree.clock, switches: [owner] }
  for at, source in sources {
    invariant basis.at == tree.clock and basis.is_exact(tree, owner, sources[..at])

    inputs.push(match source {
      :field(field) => :field(basis.read_field(tree, field))
      :unordered_column(rows, names) =>
        :column(basis.read_column(tree, rows, names, is_ordered: false))
      :ordered_column(rows, names) =>
        :column(basis.read_column(tree, rows, names, is_ordered: true))
    })
  }

  (inputs, basis)
}

fn Basis.read_field<Value: Owned + Copy + Equal>(
  edit self,
  tree: Tree<Value>,
  field: Field,
) -> Value? {
  claim identical(result, tree.active_value(field)) and @at == old @at
  claim every aspect: Aspect {
    @has(aspect)
      == ((old self).has(aspect) or (tree.has(:field(field)) and aspect == :content(:field(field))))
  }

  // A part that's gone needn't be watched. Only a restore brings it back, and that voids this run.
  if tree.has(:field(field)) { @contents.push(:field(field)) }
  tree.active_value(field)
}

fn Basis.read_column<Value: Owned + Copy + Equal>(
  edit self,
  tree: Tree<Value>,
  rows: Rows,
  names: [Text],
  is_ordered: Bool,
) -> List<Value?> {
  claim identical(result, column(tree, rows, names, is_ordered)) and @at == old @at
  claim every aspect: Aspect {
    @has(aspect)
      == ((old self).has(aspect)
        or (tree.has(:rows(rows)) and column_depends(tree, rows, names, is_ordered, aspect)))
  }

  if not tree.has(:rows(rows)) { return [] }

  // Where the names so far lead in each row, or none if they lead nowhere.
  var reached = @read_rows(tree, rows, is_ordered)
  for at, name in names {
    invariant identical(reached, reach(tree, rows, names[..at], is_ordered)) and @at == old @at
    invariant every aspect: Aspect {
      @has(aspect)
        == ((old self).has(aspect) or reach_depends(tree, rows, names[..at], is_ordered, aspect))
    }

    reached = @read_name(tree, reached, name, is_ordered)
  }

  prove every found in reached {
    if found is some(part) { tree.has(part) }
  } by {
    reach_stays_inside(tree, rows, names, is_ordered)
  }

  @read_entries(tree, reached)
}

// Follows a name from each of the parts.
fn Basis.read_name<Value: Owned + Copy + Equal>(
  edit self,
  tree: Tree<Value>,
  reached: [Part?],
  name: Str,
  is_ordered: Bool,
) -> List<Part?> {
  claim identical(result, reached.flat_map(part => follow(tree, part, name, is_ordered)))
    and @at == old @at
  claim every aspect: Aspect {
    @has(aspect)
      == ((old self).has(aspect)
        or any part in reached { follow_depends(tree, part, name, is_ordered, aspect) })
  }

  var next = List<Part?>()
  for at, part in reached {
    invariant every aspect: Aspect {
      @has(aspect)
        == ((old self).has(aspect)
          or any done in reached[..at] { follow_depends(tree, done, name, is_ordered, aspect) })
    }

    child = @read_child(tree, part, name)
    if child is some(:rows(inner)) {
      next.append(@read_rows(tree, inner, is_ordered))
    } else {
      next.push(child)
    }
  }

  next
}

fn Basis.read_entries<Value: Owned + Copy + Equal>(
  edit self,
  tree: Tree<Value>,
  reached: [Part?],
) -> List<Value?> {
  claim identical(result, reached.map(part => entry_for(tree, part))) and @at == old @at
  claim every aspect: Aspect {
    @has(aspect)
      == ((old self).has(aspect)
        or (aspect is :content(:field(field))
          and tree.has(:field(field))
          and reached.has(some(:field(field)))))
  }

  reached.map(part => if part is some(:field(field)) { @read_field(tree, field) } else { none })
}

// Returns a list's active rows.
fn Basis.read_rows<Value: Owned + Copy + Equal>(
  edit self,
  tree: Tree<Value>,
  rows: Rows,
  is_ordered: Bool,
) -> List<Part?> {
  claim identical(result, active_rows(tree, rows, is_ordered)) and @at == old @at
  claim every aspect: Aspect {
    @has(aspect) == ((old self).has(aspect) or rows_depend(tree, rows, is_ordered, aspect))
  }

  order = if is_ordered { copy tree.rows(rows) } else { tree.rows_as_added(rows) }
  if is_ordered { @orders.push(rows) }
  @contents.push(:rows(rows))
  @switches.append(order.map(Part.group))
  order.filter(row => tree.is_active(:group(row))).map(row => some(Part.group(row)))
}

fn Basis.read_child<Value: Owned + Copy + Equal>(
  edit self,
  tree: Tree<Value>,
  parent: Part?,
  name: Str,
) -> Part? {
  some(:group(group)) = parent else return none
  found = tree.child(group, name)

  // The group's other members don't matter, unless the one that's wanted has yet to be added.
  if found is some(child) { @switches.push(child) } else { @contents.push(:group(group)) }
  found
}
