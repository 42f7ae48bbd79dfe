// What has changed in a tree since a given time, and the proof that no change goes unrecorded.

part of tree

// Whether the part, or one that it's inside, has been added, switched or removed after this time.
pub fn Tree.was_switched_since(self, part: Part, time: Int) -> Bool {
  node = @nodes.get(part) else return true
  not node.lineage.all(step => @nodes.get(step) is some(outer) and outer.switched_at <= time)
}

// Whether the part has changed after this time, which includes being switched or removed.
pub fn Tree.was_changed_since(self, part: Part, time: Int) -> Bool {
  node = @nodes.get(part) else return true
  node.changed_at > time or @was_switched_since(part, time)
}

pub fn Tree.was_reordered_since(self, rows: Rows, time: Int) -> Bool {
  node = @nodes.get(:rows(rows)) else return true
  node.reordered_at() > time or @was_switched_since(:rows(rows), time)
}

// Whether the part has been switched or removed after this time, or anything in it has changed.
pub fn Tree.was_disturbed_since(self, top: Part, time: Int) -> Bool {
  claim result == (@was_switched_since(top, time) or not @is_quiet_since(top, time))

  @was_switched_since(top, time) or @subtree(top).any(part => @nodes[part].touched_at() > time)
}

pub spec fn Tree.is_quiet_since(self, top: Part, time: Int) -> Bool {
  opaque
  every part, node in @nodes {
    if @is_within(part, top) { node.touched_at() <= time }
  }
}

// Whether the top has just the parts in it that it had, with the same values, switches and order.
pub spec fn Tree.is_unchanged_in(self, earlier: Tree<Value>, top: Part) -> Bool {
  opaque
  (every part: Part { @is_within(part, top) == earlier.is_within(part, top) })
    and every part, node in @nodes {
      if @is_within(part, top) {
        earlier.nodes.get(part) is some(was)
          and node.is_enabled == was.is_enabled
          and node.has_content_of(was)
          and node.has_order_of(was)
      }
    }
}

fn Node.touched_at(self) -> Int { max(@switched_at, max(@changed_at, @reordered_at())) }

// Something about a part that can change, and that a check may depend on.
pub spec type Aspect = switch(Part) | content(Part) | order(Rows)

pub spec fn Tree.has_changed(self, aspect: Aspect, time: Int) -> Bool {
  match aspect {
    :switch(part) => @was_switched_since(part, time)
    :content(part) => @was_changed_since(part, time)
    :order(rows) => @was_reordered_since(rows, time)
  }
}

pub spec fn Aspect.part(self) -> Part {
  match self {
    :switch(part) | :content(part) => part
    :order(rows) => :rows(rows)
  }
}

// Whether the aspect has a change that the earlier tree hadn't recorded.
pub spec fn Tree.has_touched(self, earlier: Tree<Value>, aspect: Aspect) -> Bool {
  any time: Int {
    @has_changed(aspect, time) and not earlier.has_changed(aspect, time)
  }
}

fn Node.reordered_at(self) -> Int {
  if @content is :rows(list) { list.reordered_at } else { 0 }
}

// Whether this tree could be a later state of the other. Whatever differs has a later time than the
// other's clock, and a part that was gone hasn't come back.
pub spec fn Tree.follows(self, earlier: Tree<Value>) -> Bool {
  opaque
  @clock >= earlier.clock and every part, node in @nodes {
    if earlier.nodes.get(part) is some(was) {
      node.follows(was, earlier.clock) and @keeps_names(node, was)
    } else {
      parts.id_of(part) > earlier.clock and node.switched_at > earlier.clock
    }
  }
}

// Whether each of a group's members that's left still goes by the same name.
spec fn Tree.keeps_names(self, node: Node<Value>, was: Node<Value>) -> Bool {
  if was.content is :group(before) {
    node.content is :group(now) and every name, member in before {
      if @has(member) { now.get(name) == member }
    }
  }
}

spec fn Node.follows(self, was: Node<Value>, time: Int) -> Bool {
  @lineage == was.lineage
    and (@switched_at > time or (@switched_at == was.switched_at and @is_enabled == was.is_enabled))
    and (@changed_at > time or (@changed_at == was.changed_at and @has_content_of(was)))
    and (@reordered_at() > time or @reordered_at() == was.reordered_at())
    and (@reordered_at() > time or @changed_at > time or @has_order_of(was))
}

spec fn Node.has_content_of(self, was: Node<Value>) -> Bool {
  match (@content, was.content) {
    (:field(now), :field(before)) => identical(now.value, before.value)
    (:group(now), :group(before)) => identical(now, before)
    (:rows(now), :rows(before)) => identical(now.added, before.added)
    else => false
  }
}

spec fn Node.has_order_of(self, was: Node<Value>) -> Bool {
  if @content is :rows(now) {
    was.content is :rows(before) and identical(now.order, before.order)
  }
}

// A change is never forgotten.
pub proof fn changes_last<Value: Owned + Copy + Equal>(
  earlier: Tree<Value>,
  later: Tree<Value>,
  time: Int,
) {
  require later.follows(earlier), time <= earlier.clock

  claim every part: Part {
    if earlier.was_switched_since(part, time) { later.was_switched_since(part, time) }
  }

  claim every part: Part {
    if earlier.was_changed_since(part, time) { later.was_changed_since(part, time) }
  }

  claim every rows: Rows {
    if earlier.was_reordered_since(rows, time) { later.was_reordered_since(rows, time) }
  }
}

// A change is never missed.
pub proof fn changes_show<Value: Owned + Copy + Equal>(
  earlier: Tree<Value>,
  later: Tree<Value>,
  time: Int,
) {
  require later.follows(earlier), time <= earlier.clock

  claim every field: Field {
    if not later.was_changed_since(:field(field), time) {
      identical(later.active_value(field), earlier.active_value(field))
    }
  }
}

// Nor is a change to what a group or a list holds.
pub proof fn layout_changes_show<Value: Owned + Copy + Equal>(
  earlier: Tree<Value>,
  later: Tree<Value>,
  time: Int,
) {
  require later.follows(earlier), time <= earlier.clock

  claim every part: Part {
    if not later.was_switched_since(part, time) {
      later.has(part) and earlier.has(part) and later.is_active(part) == earlier.is_active(part)
    }
  }

  claim every group: Group {
    every name: Text {
      if not later.was_changed_since(:group(group), time) {
        later.child(group, name) == earlier.child(group, name)
      }
    }
  }

  claim every rows: Rows {
    if not later.was_changed_since(:rows(rows), time) {
      identical(later.added_rows(rows), earlier.added_rows(rows))
        and if not later.was_reordered_since(rows, time) {
          identical(later.rows(rows), earlier.rows(rows))
        }
    }
  }
}

// Nor is a change anywhere inside a part.
pub proof fn inner_changes_show<Value: Owned + Copy + Equal>(
  earlier: Tree<Value>,
  later: Tree<Value>,
  top: Part,
) {
  require later.follows(earlier), later.has(top), later.is_quiet_since(top, earlier.clock)

  claim later.is_unchanged_in(earlier, top)

  prove every part: Part {
    if earlier.is_within(part, top) { later.is_within(part, top) }
  } by {
    removal_shows(earlier, later, top, part)
  }
}

proof fn removal_shows<Value: Owned + Copy + Equal>(
  earlier: Tree<Value>,
  later: Tree<Value>,
  top: Part,
  part: Part,
) {
  require later.follows(earlier), later.has(top), later.is_quiet_since(top, earlier.clock)
  require earlier.is_within(part, top)
  decreases earlier.depth(part)

  claim later.is_within(part, top)

  parent_holds(earlier, part)
  if part != top and earlier.parent(part) is some(outer) {
    removal_shows(earlier, later, top, outer)
  }
}

pub proof fn follows_on<Value: Owned + Copy + Equal>(
  first: Tree<Value>,
  second: Tree<Value>,
  third: Tree<Value>,
) {
  require second.follows(first), third.follows(second)

  claim third.follows(first)

  prove every part, node in third.nodes {
    if first.nodes.get(part) is some(was) { second.has(part) and node.follows(was, first.clock) }
  }

  prove every _, was in first.nodes {
    if was.content is :group(members) {
      every _, member in members { was.holds(member) and first.has(member) }
    }
  }

  prove every part, node in third.nodes {
    if first.nodes.get(part) is some(was) { third.keeps_names(node, was) }
  }
}

pub proof fn name_lasts<Value: Owned + Copy + Equal>(
  earlier: Tree<Value>,
  later: Tree<Value>,
  group: Group,
  name: Str,
) {
  require later.follows(earlier)

  claim if earlier.child(group, name) is some(member) and later.has(member) {
    later.child(group, name) == member
  }

  if earlier.child(group, name) is some(member) and later.has(member) {
    child_is_within(earlier, :group(group), member)
    nests(later, member, :group(group))
  }
}

// No change has a time that's still to come.
pub proof fn Tree.nothing_is_ahead(self, aspect: Aspect) {
  claim if @has(aspect.part()) { not @has_changed(aspect, @clock) }

  if @nodes.get(aspect.part()) is some(node) {
    prove every step in node.lineage { @has(step) } by { nests(self, aspect.part(), step) }
  }
}
