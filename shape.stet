// What is inside what, and the proof that a tree's lineages and its lists of children agree.

part of tree

// Whether a part is in the tree, and is the top or is somewhere inside it.
pub spec fn Tree.is_within(self, part: Part, top: Part) -> Bool {
  @nodes.get(part) is some(node) and node.lineage.has(top)
}

pub spec fn Tree.added_rows(self, rows: Rows) -> [Group] {
  claim every row: Group { result.has(row) == @rows(rows).has(row) }

  if @nodes.get(:rows(rows)) is some(node) and node.content is :rows(list) {
    list.added
  } else {
    []
  }
}

// Whether a part is a row of the same list as this row, or is somewhere inside one.
pub spec fn Tree.is_in_list_of(self, part: Part, row: Group) -> Bool {
  @parent(:group(row)) is some(list) and part != list and @is_within(part, list)
}

// Whether the row is now at the position, and all the other rows of every list are in the order
// that they had.
pub spec fn Tree.has_moved(self, earlier: Tree<Value>, row: Group, to: Int) -> Bool {
  earlier.parent(:group(row)) is some(:rows(list))
    and @rows(list).get(to) == row
    and earlier.rows(list).find(row) is some(from)
    and @rows(list).without(to) == earlier.rows(list).without(from)
    and every other: Rows { other == list or @rows(other) == earlier.rows(other) }
}

// Whether a part is one of this node's members or rows.
spec fn Node.holds(self, child: Part) -> Bool {
  match @content {
    :field(_) => false
    :group(members) => any _, member in members { member == child }
    :rows(list) => child is :group(row) and list.order.has(row)
  }
}

spec fn Content.is_empty(self) -> Bool {
  match self {
    :field(_) => true
    :group(members) => members.is_empty()
    :rows(list) => list.order.is_empty() and list.reordered_at == 0
  }
}

// Whether each member or row is in the tree, with a lineage that continues its holder's.
spec fn links_down<Value: Owned + Copy + Equal>(nodes: Map<Part, Node<Value>>) -> Bool {
  opaque
  every _, node in nodes {
    every child: Part {
      if node.holds(child) {
        nodes.get(child) is some(inner) and inner.lineage == node.lineage + [child]
      }
    }
  }
}

// Whether each part but the root is held by the one before it in its lineage.
spec fn links_up<Value: Owned + Copy + Equal>(nodes: Map<Part, Node<Value>>) -> Bool {
  opaque
  every part, node in nodes {
    if node.lineage.size < 2 {
      part == :group(root) and node.lineage == [part]
    } else {
      nodes.get(node.lineage[node.lineage.size - 2]) is some(outer) and outer.holds(part)
    }
  }
}

spec fn Tree.depth(self, part: Part) -> Int {
  if @nodes.get(part) is some(node) { node.lineage.size } else { 0 }
}

spec fn Tree.holds(self, outer: Part, child: Part) -> Bool {
  @nodes.get(outer) is some(node) and node.holds(child)
}

// A part is within just itself and whatever its holder is within.
proof fn child_is_within<Value: Owned + Copy + Equal>(tree: Tree<Value>, outer: Part, child: Part) {
  require tree.holds(outer, child)

  claim tree.has(child) and tree.depth(child) == tree.depth(outer) + 1
  claim tree.parent(child) == outer
  claim every top: Part {
    tree.is_within(child, top) == (child == top or tree.is_within(outer, top))
  }
}

proof fn parent_holds<Value: Owned + Copy + Equal>(tree: Tree<Value>, part: Part) {
  require tree.has(part)

  claim if tree.parent(part) is some(outer) {
    tree.holds(outer, part)
  } else {
    part == :group(root) and every top: Part { tree.is_within(part, top) == (top == part) }
  }
}

// Being within is transitive, and every part is within the root.
pub proof fn nests<Value: Owned + Copy + Equal>(tree: Tree<Value>, part: Part, middle: Part) {
  require tree.has(part)
  decreases tree.depth(part)

  claim tree.is_within(part, :group(root))
  claim if tree.is_within(part, middle) {
    tree.has(middle)
      and (part == middle or tree.depth(middle) < tree.depth(part))
      and every top: Part {
        if tree.is_within(middle, top) { tree.is_within(part, top) }
      }
  }

  if tree.parent(part) is some(outer) { nests(tree, outer, middle) }
}

proof fn field_holds_nothing<Value: Owned + Copy + Equal>(
  tree: Tree<Value>,
  field: Field,
  part: Part,
) {
  decreases tree.depth(part)

  claim if tree.is_within(part, :field(field)) { part == :field(field) }

  if tree.parent(part) is some(outer) { field_holds_nothing(tree, field, outer) }
}

// A list that has the top, and each child of whatever it has, has all that's within the top.
proof fn reaches<Value: Owned + Copy + Equal>(
  tree: Tree<Value>,
  found: [Part],
  top: Part,
  part: Part,
) {
  require tree.is_within(part, top), found.has(top)
  require every outer in found {
    every child: Part {
      if tree.holds(outer, child) { found.has(child) }
    }
  }

  decreases tree.depth(part)

  claim found.has(part)

  if part != top and tree.parent(part) is some(outer) { reaches(tree, found, top, outer) }
}

// Taking away a part with all that's in it, and its holder's link to it, leaves the rest linked.
proof fn cut_keeps_links<Value: Owned + Copy + Equal>(
  tree: Tree<Value>,
  left: Map<Part, Node<Value>>,
  top: Part,
) {
  require tree.parent(top) is not none
  require every part: Part {
    left.has(part) == (tree.has(part) and not tree.is_within(part, top))
  }

  require every part, node in left {
    tree.nodes.get(part) is some(was)
      and node.lineage == was.lineage
      and every child: Part { node.holds(child) == (child != top and was.holds(child)) }
  }

  claim links_down(left) and links_up(left)
}

// A member or a row is within whatever its holder is within.
pub proof fn children_are_within<Value: Owned + Copy + Equal>(
  tree: Tree<Value>,
  outer: Part,
  top: Part,
) {
  require tree.is_within(outer, top)

  claim if outer is :group(group) {
    every name: Text {
      if tree.child(group, name) is some(member) { tree.is_within(member, top) }
    }
  }

  claim if outer is :rows(rows) {
    every row in tree.rows(rows) { tree.is_within(:group(row), top) }
  }
}

// If something is within two parts, one of those is within the other.
pub proof fn outer_parts_nest<Value: Owned + Copy + Equal>(
  tree: Tree<Value>,
  part: Part,
  a: Part,
  b: Part,
) {
  decreases tree.depth(part)

  claim if tree.is_within(part, a) and tree.is_within(part, b) {
    tree.is_within(a, b) or tree.is_within(b, a)
  }

  if tree.parent(part) is some(outer) { outer_parts_nest(tree, outer, a, b) }
}
