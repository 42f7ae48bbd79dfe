// What the person has visited and edited, and how that compares with what was saved.

part of tree

pub fn Tree.is_visited(self, top: Part) -> Bool {
  @subtree(top).any(part => @nodes[part].is_visited)
}

pub fn Tree.is_edited(self, top: Part) -> Bool {
  claim if top is :field(field) { @is_typed(field) == (result or @has_saved_edit(field)) }

  prove every part: Part {
    if top is :field(_) and @is_within(part, top) { part == top }
  } by {
    if top is :field(field) { field_holds_nothing(self, field, part) }
  }

  @subtree(top).any(part => @nodes[part].content is :field(entry) and entry.change == :edited)
}

// Whether a field is within the top, and is edited or holds a suggestion that's dirty.
pub spec fn Tree.is_unsaved_in(self, field: Field, top: Part) -> Bool {
  @is_within(:field(field), top)
    and @nodes[:field(field)].content is :field(entry)
    and (entry.change == :edited or @nodes[:field(field)].has_dirty_content())
}

// Whether a field's saved value came from an acceptance.
pub spec fn Tree.is_accepted(self, field: Field) -> Bool {
  @nodes.get(:field(field)) is some(node) and node.saved.by is :acceptance
}

pub spec fn Tree.saved_value(self, field: Field) -> Value? {
  :field(value, _) = (try @nodes.get(:field(field))).saved.content else return none
  value
}

pub spec fn Tree.has_saved_edit(self, field: Field) -> Bool {
  @nodes.get(:field(field)) is some(node) and node.has_saved_edit()
}

spec fn Node.has_saved_edit(self) -> Bool { @content is :field(entry) and entry.has_saved_edit }

pub spec fn Tree.is_typed(self, field: Field) -> Bool {
  @nodes.get(:field(field)) is some(node)
    and node.content is :field(entry)
    and (entry.change == :edited or entry.has_saved_edit)
}

// Whether each of these fields is in the tree, and equals the value that's given for it.
pub spec fn Tree.holds_all(self, named: [(Field, Value)]) -> Bool {
  every pair in named { @value(pair.0) == pair.1 }
}

// Whether any of these fields is typed or dirty.
pub spec fn Tree.has_changes_in(self, named: [(Field, Value)]) -> Bool {
  any pair in named {
    @is_typed(pair.0) or (@nodes.get(:field(pair.0)) is some(node) and node.is_dirty())
  }
}

pub fn Tree.is_dirty(self, top: Part) -> Bool { @subtree(top).any(part => @nodes[part].is_dirty()) }

fn Node.is_dirty(self) -> Bool { @is_enabled != @saved.is_enabled or @has_dirty_content() }

fn Node.has_dirty_content(self) -> Bool {
  match (@content, @saved.content) {
    // Only a changed value is compared, since one that holds a NaN doesn't equal its saved copy.
    (:field(entry), :field(value, _)) => entry.change != :unchanged and entry.value != value
    (:rows(list), :rows(order)) => list.order != order
    else => false
  }
}

// If each node has the flags that it had, so does each part, with all that's in it.
proof fn flags_stay<Value: Owned + Copy + Equal>(earlier: Tree<Value>, later: Tree<Value>) {
  require every part: Part { later.nodes.has(part) == earlier.nodes.has(part) }
  require every part, node in later.nodes {
    earlier.nodes.get(part) is some(was)
      and (node.lineage, node.is_visited) == (was.lineage, was.is_visited)
      and (node.content is :field(now) and now.change == :edited)
        == (was.content is :field(before) and before.change == :edited)
  }

  claim every part: Part { later.is_edited(part) == earlier.is_edited(part) }
  claim every part: Part { later.is_visited(part) == earlier.is_visited(part) }
  claim every part: Part {
    if later.is_dirty(part) and not earlier.is_dirty(part) {
      any inner, node in later.nodes { node.is_dirty() and not earlier.nodes[inner].is_dirty() }
    }
  }
}

// A typed field takes no suggestion.
fn Entry.is_typed(self) -> Bool { @change == :edited or @has_saved_edit }

fn Node.is_typed_or_dirty(self) -> Bool {
  @is_dirty() or (@content is :field(entry) and entry.is_typed())
}

pub fn Tree.visit(edit self, top: Part) fails Refusal {
  claim every aspect: Aspect { not @has_touched(old self, aspect) }
  claim every part: Part {
    if (old self).is_within(part, top) { @nodes.get(part) is some(node) and node.is_visited }
  }

  prove every part: Part {
    if @is_within(part, top) { @has(top) }
  } by {
    nests(self, part, top)
  }

  if not @has(top) { fail :no_such_part }
  inside = @subtree(top)
  for at, part in inside {
    invariant @clock == old @clock and every other: Part { @has(other) == (old self).has(other) }
    invariant every other, node in @nodes {
      identical(node, Node { ..(old @nodes)[other], is_visited: node.is_visited })
    }

    invariant every done in inside[..at] { @nodes.get(done) is some(node) and node.is_visited }

    @nodes[part].is_visited = true
  }
}

pub fn Tree.mark_saved(edit self, top: Part) fails Refusal {
  claim every aspect: Aspect { not @has_touched(old self, aspect) }
  claim every part, node in @nodes {
    if succeeds and @is_within(part, top) {
      node.is_saved() and node.is_marked_as((old @nodes)[part], old @save_count + 1)
    }
  }

  if not @has(top) { fail :no_such_part }
  @save_count += 1
  inside = @subtree(top)
  for at, part in inside {
    invariant every other: Part { @nodes.has(other) == (old @nodes).has(other) }
    invariant every other, node in @nodes { node.is_undisturbed((old @nodes)[other]) }
    invariant every other, node in @nodes { node.keeps_typing((old @nodes)[other]) }
    invariant every done in inside[..at] {
      @nodes.get(done) is some(node)
        and node.is_saved()
        and node.is_marked_as((old @nodes)[done], @save_count)
    }

    @nodes[part].mark_saved(@save_count)
  }
}

pub proof fn saved_is_clean<Value: Owned + Copy + Equal>(tree: Tree<Value>, top: Part) {
  require every part, node in tree.nodes {
    if tree.is_within(part, top) { node.is_saved() }
  }

  claim not tree.is_dirty(top) and not tree.is_edited(top)
}

spec fn Node.is_saved(self) -> Bool {
  not @is_dirty() and if @content is :field(entry) { entry.change == :unchanged }
}

// Whether a call of `mark_saved` has saved the node as it was, along with any edit to it.
spec fn Node.is_marked_as(self, was: Node<Value>, number: Int) -> Bool {
  @saved.by == :mark(number)
    and @has_saved(was)
    and if was.content is :field(entry) and entry.is_typed() { @has_saved_edit() }
}

// Whether the saved state is the other's value, switch and order of rows, and a field that holds
// anything else is dirty.
spec fn Node.has_saved(self, other: Node<Value>) -> Bool {
  @saved.is_enabled == other.is_enabled
    and @hides_no_change()
    and match (@saved.content, other.content) {
      (:field(value, _), :field(then)) => identical(value, then.value)
      (:rows(order), :rows(then)) => identical(order, then.order)
      else => true
    }
}

spec fn Saved.suits(self, content: Content<Value>) -> Bool {
  (@content is :field(_, _)) == (content is :field(_))
    and (@content is :rows(_)) == (content is :rows(_))
}

// Whether a field is still typed if it was, and is still typed for good if it was that.
spec fn Node.keeps_typing(self, was: Node<Value>) -> Bool {
  (if was.has_saved_edit() { @has_saved_edit() })
    and if (@content, was.content) is (:field(now), :field(before)) and before.is_typed() {
      now.is_typed()
    }
}

// Whether a node is as it was in all that a check could depend on.
spec fn Node.is_undisturbed(self, was: Node<Value>) -> Bool {
  opaque
  (@lineage, @is_enabled, @switched_at) == (was.lineage, was.is_enabled, was.switched_at)
    and (@changed_at, @reordered_at()) == (was.changed_at, was.reordered_at())
    and @has_content_of(was)
    and @has_order_of(was)
}

fn Node.mark_saved(edit self, number: Int) {
  claim @is_saved() and @is_undisturbed(old self) and @is_marked_as(old self, number)

  @saved.record(:mark(number), @is_enabled, @content, @changed_at)
  if edit @content is :field(entry) {
    entry.has_saved_edit = entry.is_typed()
    entry.change = :unchanged
  }
}

// Each part that the sent tree has takes its saved state from how it was there.
pub fn Tree.save_as(edit self, sent: Tree<Value>) {
  claim every aspect: Aspect { not @has_touched(old self, aspect) }
  claim @has_taken_saved_state(old self, sent)

  for part, edit node in @nodes {
    invariant every other: Part { @nodes.has(other) == (old @nodes).has(other) }
    invariant every other, done in @nodes { done.is_undisturbed((old @nodes)[other]) }
    invariant every other, done in @nodes {
      if not _rest.has(other) and sent.nodes.get(other) is some(then) {
        done.has_taken_saved_state((old @nodes)[other], then)
      } else {
        identical(done, (old @nodes)[other])
      }
    }

    if sent.nodes.get(part) is some(was) { node.save_as(was) }
  }
}

// Whether each part that was sent has that for its saved state, and all else is as it was.
pub spec fn Tree.has_taken_saved_state(self, earlier: Tree<Value>, sent: Tree<Value>) -> Bool {
  (every part: Part { @nodes.has(part) == earlier.nodes.has(part) })
    and every part, node in @nodes {
      earlier.nodes.get(part) is some(was)
        and if sent.nodes.get(part) is some(then) {
          node.has_taken_saved_state(was, then)
        } else {
          identical(node, was)
        }
    }
}

spec fn Node.has_taken_saved_state(self, was: Node<Value>, sent: Node<Value>) -> Bool {
  @differs_only_in_saving(was)
    and @is_saved_as(sent)
    and (if (@content, sent.content) is (:field(now), :field(then)) and then.is_typed() {
      now.has_saved_edit
    })
    and if (@content, was.content, sent.content) is (:field(_), :field(before), :field(then)) {
      // Only a suggestion can leave a field unedited with a value that wasn't sent, and then only
      // if it already was.
      @hides_no_edit()
        or (before.change != :edited
          and (was.changed_at > before.edited_at or sent.changed_at > then.edited_at))
    }
}

// Whether the saved state is what was sent, and a field that holds anything else is dirty.
spec fn Node.is_saved_as(self, sent: Node<Value>) -> Bool {
  opaque
  @has_saved(sent) and if @content is :field(_) { @saved.by is :acceptance }
}

fn Node.save_as(edit self, sent: Node<Value>) {
  proved require sent.saved.suits(@content)

  claim @has_taken_saved_state(old self, sent)

  @saved.record(:acceptance, sent.is_enabled, sent.content, sent.changed_at)
  @compare_with_saved()
  if sent.content is :field(was) and was.is_typed() { @keep_typed() }
}

// Gives a restored copy what no undo takes back. That's in the tree that it replaces, and in the
// latest accepted send, if the copy has missed that.
pub fn Tree.catch_up(edit self, replaced: Tree<Value>, missed: read Tree<Value>?) {
  claim @has_caught_up(old self, replaced, missed) and @keeps_saved_edits(replaced)
  claim @clock >= replaced.clock and @save_count >= replaced.save_count

  for part, edit node in @nodes {
    invariant every other: Part { @nodes.has(other) == (old @nodes).has(other) }
    invariant every other, done in @nodes { done.is_undisturbed((old @nodes)[other]) }
    invariant every other, done in @nodes {
      if _rest.has(other) {
        identical(done, (old @nodes)[other])
      } else {
        done.has_caught_up(other, old self, replaced, missed)
      }
    }

    newer = replaced.nodes.get(part)
    if newer is some(marked) and marked.saved.is_marked_after(@save_count) {
      node.saved = marked.saved
      node.compare_with_saved()
    } else if missed is some(sent) and sent.nodes.get(part) is some(was) {
      node.save_as(was)
    }

    if newer is some(typed) and typed.content is :field(entry) and entry.has_saved_edit {
      node.keep_typed()
    }
  }

  // The copy doesn't know which handles and numbers have been given out since it was made.
  @clock = max(@clock, replaced.clock)
  @save_count = max(@save_count, replaced.save_count)
}

// Whether this is the copy, but for the saves, the acceptance and the typing that it has missed.
pub spec fn Tree.has_caught_up(
  self,
  kept: Tree<Value>,
  replaced: Tree<Value>,
  missed: Tree<Value>?,
) -> Bool {
  (every part: Part { @nodes.has(part) == kept.nodes.has(part) })
    and every part, node in @nodes { node.has_caught_up(part, kept, replaced, missed) }
}

spec fn Node.has_caught_up(
  self,
  part: Part,
  kept: Tree<Value>,
  replaced: Tree<Value>,
  missed: Tree<Value>?,
) -> Bool {
  was = kept.nodes.get(part) else return false
  (if replaced.nodes.get(part) is some(typed)
      and typed.has_saved_edit()
      and was.content is :field(_) {
    @has_saved_edit()
  })
    and if replaced.nodes.get(part) is some(newer) and kept.has_missed_mark_of(newer) {
      @has_adopted(was, newer.saved)
    } else if missed is some(sent) and sent.nodes.get(part) is some(then) {
      @has_taken_saved_state(was, then)
    } else {
      @is_copy_of(was)
    }
}

// Whether the node was last saved by a call of `mark_saved` that came after this copy was taken.
spec fn Tree.has_missed_mark_of(self, newer: Node<Value>) -> Bool {
  newer.saved.by is :mark(number) and number > @save_count
}

// Whether a node is just as it was, unless it has become typed for good.
spec fn Node.is_copy_of(self, was: Node<Value>) -> Bool {
  identical(self, Node { ..was, content: @content })
    and if (@content, was.content) is (:field(now), :field(before)) {
      identical(now, Entry {
        ..before,
        has_saved_edit: before.has_saved_edit or now.has_saved_edit,
      })
    } else {
      identical(@content, was.content)
    }
}

spec fn Node.has_adopted(self, was: Node<Value>, saved: Saved<Value>) -> Bool {
  @differs_only_in_saving(was) and identical(@saved, saved) and @hides_no_change()
}

// Whether a node is as it was, but for its saved state and its edits, and is still typed for good
// if it was.
spec fn Node.differs_only_in_saving(self, was: Node<Value>) -> Bool {
  @is_undisturbed(was)
    and @name == was.name
    and @is_visited == was.is_visited
    and if was.has_saved_edit() { @has_saved_edit() }
}

// Makes a field typed for good.
fn Node.keep_typed(edit self) {
  if edit @content is :field(entry) { entry.has_saved_edit = true }
}

pub fn Tree.reset_fields(edit self, top: Part) fails Refusal {
  claim every aspect: Aspect {
    if @has_touched(old self, aspect) {
      aspect is :content(:field(field)) and (old self).is_unsaved_in(field, top)
    }
  }

  if not @has(top) { fail :no_such_part }
  for part in @subtree(top) {
    invariant @clock >= old @clock and every other: Part { @has(other) == (old self).has(other) }
    invariant every other, node in @nodes {
      node.is_reset_of(
        (old @nodes)[other],
        old @clock,
        other is :field(field) and (old self).is_unsaved_in(field, top),
      )
    }

    invariant every other, node in @nodes { node.keeps_saved_state((old @nodes)[other]) }
    invariant @save_count == old @save_count
    invariant every field: Field {
      if @is_unsaved_in(field, top) { (old self).is_unsaved_in(field, top) }
    }

    @reset_part(part)
  }
}

fn Tree.reset_part(edit self, part: Part) {
  edit node = @nodes[part]
  node.is_visited = false
  :field(saved_value, _) = node.saved.content else return
  was_dirty = node.has_dirty_content()
  :field(entry) = edit node.content else panic("only a field has a saved value")
  entry.change = :unchanged
  if not was_dirty { return }

  @clock += 1
  entry.value = saved_value
  entry.edited_at = @clock
  node.changed_at = @clock
}

// Whether only a node's flags differ, or else it had an edit to undo, and records a later change.
spec fn Node.is_reset_of(self, was: Node<Value>, time: Int, had_edit: Bool) -> Bool {
  (@lineage, @is_enabled, @switched_at) == (was.lineage, was.is_enabled, was.switched_at)
    and if was.content is :field(_) {
      (@changed_at == was.changed_at and @has_content_of(was)) or (had_edit and @changed_at > time)
    } else {
      @changed_at == was.changed_at and identical(@content, was.content)
    }
}

// Whether each part that was sent, and is still here, has what was sent for its saved state.
pub spec fn Tree.is_saved_as(self, sent: Tree<Value>) -> Bool {
  opaque
  sent.clock <= @clock and every part, node in @nodes {
    if sent.nodes.get(part) is some(then) { node.is_saved_as(then) }
  }
}

// Whether no saved state has changed, and no field has left its saved value without being edited.
pub spec fn Tree.keeps_saved_state(self, earlier: Tree<Value>) -> Bool {
  opaque
  every part, node in @nodes {
    if earlier.nodes.get(part) is some(was) { node.keeps_saved_state(was) }
  }
}

spec fn Node.keeps_saved_state(self, was: Node<Value>) -> Bool {
  identical(@saved, was.saved)
    and @has_saved_edit() == was.has_saved_edit()
    and (if was.hides_no_edit() { @hides_no_edit() })
    and (if was.hides_no_change() { @hides_no_change() })
}

// Whether each field that was typed for good still is, if it's still here.
pub spec fn Tree.keeps_saved_edits(self, earlier: Tree<Value>) -> Bool {
  opaque
  every part, node in @nodes {
    if earlier.nodes.get(part) is some(was) and was.has_saved_edit() { node.has_saved_edit() }
  }
}

// Whether a part's saved state is how it was in the other tree, from that tree's latest save.
pub spec fn Tree.has_save_of(self, saved: Tree<Value>, part: Part) -> Bool {
  @nodes.get(part) is some(node)
    and saved.nodes.get(part) is some(then)
    and node.saved.by == :mark(saved.save_count)
    and node.has_saved(then)
}

// Whether a field that has left its saved value is edited.
spec fn Node.hides_no_edit(self) -> Bool {
  if (@content, @saved.content) is (:field(entry), :field(value, _)) {
    entry.change == :edited or is_same(entry.value, value)
  }
}

// Whether a field that has left its saved value is edited, or holds a suggestion.
spec fn Node.hides_no_change(self) -> Bool {
  if (@content, @saved.content) is (:field(entry), :field(value, _)) {
    entry.change != :unchanged or is_same(entry.value, value)
  }
}

pub proof fn stays_saved_as<Value: Owned + Copy + Equal>(
  sent: Tree<Value>,
  earlier: Tree<Value>,
  later: Tree<Value>,
) {
  require earlier.is_saved_as(sent), later.follows(earlier), later.keeps_saved_state(earlier)

  claim later.is_saved_as(sent)
}

// A save that's kept through a restore is no different from the acceptance, if the form's wasn't.
pub proof fn catches_up_as<Value: Owned + Copy + Equal>(
  sent: Tree<Value>,
  kept: Tree<Value>,
  replaced: Tree<Value>,
  later: Tree<Value>,
) {
  require replaced.is_saved_as(sent), later.clock >= replaced.clock
  require later.has_caught_up(kept, replaced, sent)
    or (later.has_caught_up(kept, replaced, none) and kept.is_saved_as(sent))

  claim later.is_saved_as(sent)

  prove every part, node in later.nodes {
    if sent.nodes.get(part) is some(then) { node.is_saved_as(then) }
  } by {
    if sent.nodes.get(part) is some(then) and kept.nodes.get(part) is some(was) {
      if not (replaced.nodes.get(part) is some(newer) and kept.has_missed_mark_of(newer)) {
        prove node.has_taken_saved_state(was, then)
          or (node.is_copy_of(was) and was.is_saved_as(then))
      }
    }
  }
}

// Whether both trees have the part, but with a different value, switch or list of rows.
pub spec fn Tree.differs_at(self, other: Tree<Value>, part: Part) -> Bool {
  @has(part)
    and other.has(part)
    and (@is_enabled(part) != other.is_enabled(part)
      or match (@nodes[part].content, other.nodes[part].content) {
        (:field(ours), :field(theirs)) => not is_same(ours.value, theirs.value)
        (:rows(ours), :rows(theirs)) => ours.order != theirs.order
        else => false
      })
}
