// What a check should be given, and what that depends on, in terms of the sources that it declared.
// The code in sources.stet is proved to agree. None of this is compiled.

part of sources

// Whether each input is what the tree has now for its source.
pub spec fn are_current<Value: Owned + Copy + Equal>(
  inputs: [Input<Value>],
  sources: [Source],
  tree: Tree<Value>,
) -> Bool {
  inputs.size == sources.size and every at, source in sources { source.gives(inputs[at], tree) }
}

internal spec fn Source.gives<Value: Owned + Copy + Equal>(
  self,
  input: Input<Value>,
  tree: Tree<Value>,
) -> Bool {
  match self {
    :field(field) => input is :field(value) and identical(value, tree.active_value(field))
    :unordered_column(rows, names) =>
      input is :column(entries) and identical(entries, column(tree, rows, names, false))
    :ordered_column(rows, names) =>
      input is :column(entries) and identical(entries, column(tree, rows, names, true))
  }
}

pub spec fn column<Value: Owned + Copy + Equal>(
  tree: Tree<Value>,
  rows: Rows,
  names: [Text],
  is_ordered: Bool,
) -> [Value?] {
  if tree.has(:rows(rows)) {
    reach(tree, rows, names, is_ordered).map(part => entry_for(tree, part))
  } else {
    []
  }
}

spec fn entry_for<Value: Owned + Copy + Equal>(tree: Tree<Value>, part: Part?) -> Value? {
  if part is some(:field(field)) { tree.active_value(field) } else { none }
}

// Where the names lead from each active row, or none if they lead nowhere.
pub spec fn reach<Value: Owned + Copy + Equal>(
  tree: Tree<Value>,
  rows: Rows,
  names: [Text],
  is_ordered: Bool,
) -> [Part?] {
  if names.is_empty() { return active_rows(tree, rows, is_ordered) }
  reach(tree, rows, names[..names.size - 1], is_ordered)
    .flat_map(part => follow(tree, part, names[names.size - 1], is_ordered))
}

// Where one name leads. A list stands for its active rows.
spec fn follow<Value: Owned + Copy + Equal>(
  tree: Tree<Value>,
  part: Part?,
  name: Text,
  is_ordered: Bool,
) -> [Part?] {
  some(:group(group)) = part else return [none]
  if tree.child(group, name) is some(:rows(inner)) {
    active_rows(tree, inner, is_ordered)
  } else {
    [tree.child(group, name)]
  }
}

spec fn active_rows<Value: Owned + Copy + Equal>(
  tree: Tree<Value>,
  rows: Rows,
  is_ordered: Bool,
) -> [Part?] {
  order = if is_ordered { tree.rows(rows) } else { tree.added_rows(rows) }
  order.filter(row => tree.is_active(:group(row))).map(row => some(Part.group(row)))
}

// Whether the sources name the field, or have it in a column.
pub spec fn reads_field<Value: Owned + Copy + Equal>(
  tree: Tree<Value>,
  sources: [Source],
  field: Field,
) -> Bool {
  any source in sources {
    match source {
      :field(named) => named == field
      :unordered_column(rows, names) => reach(tree, rows, names, false).has(some(:field(field)))
      :ordered_column(rows, names) => reach(tree, rows, names, true).has(some(:field(field)))
    }
  }
}

// Whether the sources have an ordered column of the row's list, or of a list around that.
pub spec fn reads_order<Value: Owned + Copy + Equal>(
  tree: Tree<Value>,
  sources: [Source],
  row: Group,
) -> Bool {
  tree.parent(:group(row)) is some(list) and any source in sources {
    source is :ordered_column(rows, _) and tree.is_within(list, :rows(rows))
  }
}

// Whether the sources have a column of this part, or of a list that it's inside.
pub spec fn reads_around<Value: Owned + Copy + Equal>(
  tree: Tree<Value>,
  sources: [Source],
  part: Part,
) -> Bool {
  any source in sources {
    source is not :field(_) and tree.is_within(part, source.part())
  }
}

// Whether a check is on something within the part, reads something there, or reads around it.
pub spec fn involves<Value: Owned + Copy + Equal>(
  tree: Tree<Value>,
  owner: Part,
  sources: [Source],
  part: Part,
) -> Bool {
  tree.is_within(owner, part)
    or (any source in sources { tree.is_within(source.part(), part) })
    or reads_around(tree, sources, part)
}

// Whether a check on the owner may read this. It can't read the order of rows that it's inside.
internal spec fn Source.suits<Value: Owned + Copy + Equal>(
  self,
  tree: Tree<Value>,
  owner: Part,
) -> Bool {
  if self is :ordered_column(rows, _) {
    owner == :rows(rows) or not tree.is_within(owner, :rows(rows))
  }
}

// Whether a change to this aspect should void a check's result.
pub spec fn depends_on<Value: Owned + Copy + Equal>(
  tree: Tree<Value>,
  owner: Part,
  sources: [Source],
  aspect: Aspect,
) -> Bool {
  aspect == :switch(owner) or any source in sources { source.depends_on(tree, aspect) }
}

internal spec fn Source.depends_on<Value: Owned + Copy + Equal>(
  self,
  tree: Tree<Value>,
  aspect: Aspect,
) -> Bool {
  tree.has(@part()) and match self {
    :field(field) => aspect == :content(:field(field))
    :unordered_column(rows, names) => column_depends(tree, rows, names, false, aspect)
    :ordered_column(rows, names) => column_depends(tree, rows, names, true, aspect)
  }
}

spec fn column_depends<Value: Owned + Copy + Equal>(
  tree: Tree<Value>,
  rows: Rows,
  names: [Text],
  is_ordered: Bool,
  aspect: Aspect,
) -> Bool {
  if aspect is :content(:field(field)) {
    reach(tree, rows, names, is_ordered).has(some(:field(field)))
  } else {
    reach_depends(tree, rows, names, is_ordered, aspect)
  }
}

spec fn reach_depends<Value: Owned + Copy + Equal>(
  tree: Tree<Value>,
  rows: Rows,
  names: [Text],
  is_ordered: Bool,
  aspect: Aspect,
) -> Bool {
  claim if aspect is :content(:field(_)) { not result }

  if names.is_empty() { return rows_depend(tree, rows, is_ordered, aspect) }
  reach_depends(tree, rows, names[..names.size - 1], is_ordered, aspect)
    or any part in reach(tree, rows, names[..names.size - 1], is_ordered) {
      follow_depends(tree, part, names[names.size - 1], is_ordered, aspect)
    }
}

spec fn follow_depends<Value: Owned + Copy + Equal>(
  tree: Tree<Value>,
  part: Part?,
  name: Text,
  is_ordered: Bool,
  aspect: Aspect,
) -> Bool {
  some(:group(group)) = part else return false
  child = tree.child(group, name) else return aspect == :content(:group(group))
  aspect == :switch(child)
    or (child is :rows(inner) and rows_depend(tree, inner, is_ordered, aspect))
}

spec fn rows_depend<Value: Owned + Copy + Equal>(
  tree: Tree<Value>,
  rows: Rows,
  is_ordered: Bool,
  aspect: Aspect,
) -> Bool {
  aspect == :content(:rows(rows))
    or (is_ordered and aspect == :order(rows))
    or (aspect is :switch(:group(row)) and tree.added_rows(rows).has(row))
}

pub spec fn Basis.has(self, aspect: Aspect) -> Bool {
  match aspect {
    :switch(part) => @switches.has(part)
    :content(part) => @contents.has(part)
    :order(rows) => @orders.has(rows)
  }
}

// Whether the basis notes all that a check depends on, and nothing else.
pub spec fn Basis.is_exact<Value: Owned + Copy + Equal>(
  self,
  tree: Tree<Value>,
  owner: Part,
  sources: [Source],
) -> Bool {
  every aspect: Aspect { @has(aspect) == depends_on(tree, owner, sources, aspect) }
}
