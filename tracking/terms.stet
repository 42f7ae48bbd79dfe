// The terms that the claims about edits and saving are written in. None of this is compiled.

part of tree

// How a field stands

pub spec fn Tree.is_typed(self, field: Field) -> Bool {
  @nodes.get(:field(field)) is some(node)
    and node.content is :field(entry)
    and (entry.change == :edited or entry.has_saved_edit)
}

pub spec fn Tree.has_saved_edit(self, field: Field) -> Bool {
  @nodes.get(:field(field)) is some(node) and node.has_saved_edit()
}

spec fn Node.has_saved_edit(self) -> Bool { @content is :field(entry) and entry.has_saved_edit }

// Whether a field is within the top, and is edited or holds a suggestion that's dirty.
pub spec fn Tree.is_unsaved_in(self, field: Field, top: Part) -> Bool {
  @is_within(:field(field), top)
    and @nodes[:field(field)].content is :field(entry)
    and (entry.change == :edited or @nodes[:field(field)].has_dirty_content())
}

// Whether each of these fields is in the tree, and equals the value that's given for it.
pub spec fn Tree.holds_all(self, named: [(Field, Value)]) -> Bool {
  every pair in named { @value(pair.0) == pair.1 }
}

// Whether any of these fields is typed or dirty.
pub spec fn Tree.has_changes_in(self, named: [(Field, Value)]) -> Bool {
  any pair in named {
    @is_typed(pair.0) or (@nodes.get(:field(pair.0)) is some(node) and node.is_dirty())
  }
}

// Whether a field that has left its saved value is edited.
spec fn Node.hides_no_edit(self) -> Bool {
  if (@content, @saved.content) is (:field(entry), :field(value, _)) {
    entry.change == :edited or is_same(entry.value, value)
  }
}

// Whether a field that has left its saved value is edited, or holds a suggestion.
spec fn Node.hides_no_change(self) -> Bool {
  if (@content, @saved.content) is (:field(entry), :field(value, _)) {
    entry.change != :unchanged or is_same(entry.value, value)
  }
}

// Whether it's neither dirty nor edited.
spec fn Node.is_clean(self) -> Bool {
  not @is_dirty() and if @content is :field(entry) { entry.change == :unchanged }
}

// What the saved state is. Each `is_saved_from` names the form that it was taken from.

// Whether it's the saved state of that kind of part.
spec fn Saved.suits(self, content: Content<Value>) -> Bool {
  (@content is :field(_, _)) == (content is :field(_))
    and (@content is :rows(_)) == (content is :rows(_))
}

pub spec fn Tree.saved_value(self, field: Field) -> Value? {
  :field(value, _) = (try @nodes.get(:field(field))).saved.content else return none
  value
}

// Whether a field's saved value came from an acceptance.
pub spec fn Tree.is_accepted(self, field: Field) -> Bool {
  @nodes.get(:field(field)) is some(node) and node.saved.by is :acceptance
}

// Whether the saved state is the other's value, switch and order of rows, whoever saved it, and a
// field that holds anything else is dirty.
spec fn Node.is_saved_from(self, other: Node<Value>) -> Bool {
  @saved.is_enabled == other.is_enabled
    and @hides_no_change()
    and match (@saved.content, other.content) {
      (:field(value, _), :field(then)) => identical(value, then.value)
      (:rows(order), :rows(then)) => identical(order, then.order)
      else => true
    }
}

// Whether a part's saved state is how it was in the other tree, and comes from that tree's last
// call of `mark_saved`.
pub spec fn Tree.is_saved_from_last_mark(self, saved: Tree<Value>, part: Part) -> Bool {
  @nodes.get(part) is some(node)
    and saved.nodes.get(part) is some(then)
    and node.saved.by == :mark(saved.save_count)
    and node.is_saved_from(then)
}

// Whether each part that was sent, and is still here, has what was sent for its saved state.
pub spec fn Tree.is_saved_from_send(self, sent: Tree<Value>) -> Bool {
  opaque
  sent.clock <= @clock and every part, node in @nodes {
    if sent.nodes.get(part) is some(then) { node.is_saved_from_send(then) }
  }
}

// Whether the saved state is what was sent, and a field knows that the server has accepted it.
spec fn Node.is_saved_from_send(self, sent: Node<Value>) -> Bool {
  opaque
  @is_saved_from(sent) and if @content is :field(_) { @saved.by is :acceptance }
}

// Whether both trees have the part, but with a different value, switch or list of rows.
pub spec fn Tree.differs_at(self, other: Tree<Value>, part: Part) -> Bool {
  @has(part)
    and other.has(part)
    and (@is_enabled(part) != other.is_enabled(part)
      or match (@nodes[part].content, other.nodes[part].content) {
        (:field(ours), :field(theirs)) => not is_same(ours.value, theirs.value)
        (:rows(ours), :rows(theirs)) => ours.order != theirs.order
        else => false
      })
}

// What a call leaves alone

// Whether a node is as it was in all that a check could depend on.
spec fn Node.is_undisturbed(self, was: Node<Value>) -> Bool {
  opaque
  (@lineage, @is_enabled, @switched_at) == (was.lineage, was.is_enabled, was.switched_at)
    and (@changed_at, @reordered_at()) == (was.changed_at, was.reordered_at())
    and @has_content_of(was)
    and @has_order_of(was)
}

// Whether a node is as it was, but for its saved state and its edits, and is still typed for good
// if it was.
spec fn Node.differs_only_in_saving(self, was: Node<Value>) -> Bool {
  @is_undisturbed(was)
    and @name == was.name
    and @is_visited == was.is_visited
    and if was.has_saved_edit() { @has_saved_edit() }
}

// Whether a field is still typed if it was, and is still typed for good if it was that.
spec fn Node.keeps_typing(self, was: Node<Value>) -> Bool {
  (if was.has_saved_edit() { @has_saved_edit() })
    and if (@content, was.content) is (:field(now), :field(before)) and before.is_typed() {
      now.is_typed()
    }
}

// Whether each field that was typed for good still is, if it's still here.
pub spec fn Tree.keeps_saved_edits(self, earlier: Tree<Value>) -> Bool {
  opaque
  every part, node in @nodes {
    if earlier.nodes.get(part) is some(was) and was.has_saved_edit() { node.has_saved_edit() }
  }
}

// Whether no saved state has changed, and no field has left its saved value without being edited.
pub spec fn Tree.keeps_saved_state(self, earlier: Tree<Value>) -> Bool {
  opaque
  every part, node in @nodes {
    if earlier.nodes.get(part) is some(was) { node.keeps_saved_state(was) }
  }
}

spec fn Node.keeps_saved_state(self, was: Node<Value>) -> Bool {
  identical(@saved, was.saved)
    and @has_saved_edit() == was.has_saved_edit()
    and (if was.hides_no_edit() { @hides_no_edit() })
    and (if was.hides_no_change() { @hides_no_change() })
}

// What a call does. Each `is_result_of` compares a part with how it was before the call.

// Whether a call of `mark_saved` has saved the node as it was, along with any edit to it.
spec fn Node.is_result_of_mark(self, was: Node<Value>, number: Int) -> Bool {
  @saved.by == :mark(number)
    and @is_saved_from(was)
    and if was.content is :field(entry) and entry.is_typed() { @has_saved_edit() }
}

// Whether each part that was sent has that for its saved state, and all else is as it was.
pub spec fn Tree.is_result_of_acceptance(self, earlier: Tree<Value>, sent: Tree<Value>) -> Bool {
  (every part: Part { @nodes.has(part) == earlier.nodes.has(part) })
    and every part, node in @nodes {
      earlier.nodes.get(part) is some(was)
        and if sent.nodes.get(part) is some(then) {
          node.is_result_of_acceptance(was, then)
        } else {
          identical(node, was)
        }
    }
}

spec fn Node.is_result_of_acceptance(self, was: Node<Value>, sent: Node<Value>) -> Bool {
  @differs_only_in_saving(was)
    and @is_saved_from_send(sent)
    and (if (@content, sent.content) is (:field(now), :field(then)) and then.is_typed() {
      now.has_saved_edit
    })
    and if (@content, was.content, sent.content) is (:field(_), :field(before), :field(then)) {
      // Only a suggestion can leave a field unedited with a value that wasn't sent, and then only
      // if it already was.
      @hides_no_edit()
        or (before.change != :edited
          and (was.changed_at > before.edited_at or sent.changed_at > then.edited_at))
    }
}

// Whether this is the copy, but for the saves, the acceptance and the typing that it has missed.
pub spec fn Tree.has_caught_up(
  self,
  kept: Tree<Value>,
  replaced: Tree<Value>,
  missed: Tree<Value>?,
) -> Bool {
  (every part: Part { @nodes.has(part) == kept.nodes.has(part) })
    and every part, node in @nodes { node.has_caught_up(part, kept, replaced, missed) }
}

spec fn Node.has_caught_up(
  self,
  part: Part,
  kept: Tree<Value>,
  replaced: Tree<Value>,
  missed: Tree<Value>?,
) -> Bool {
  was = kept.nodes.get(part) else return false
  (if replaced.nodes.get(part) is some(typed)
      and typed.has_saved_edit()
      and was.content is :field(_) {
    @has_saved_edit()
  })
    and if replaced.nodes.get(part) is some(newer) and kept.has_missed_mark_of(newer) {
      @is_result_of_kept_mark(was, newer.saved)
    } else if missed is some(sent) and sent.nodes.get(part) is some(then) {
      @is_result_of_acceptance(was, then)
    } else {
      @is_copy_of(was)
    }
}

// Whether the node was last saved by a call of `mark_saved` that came after this copy was taken.
spec fn Tree.has_missed_mark_of(self, newer: Node<Value>) -> Bool {
  newer.saved.by is :mark(number) and number > @save_count
}

// Whether a restored node has been given the saved state of a mark that it had missed.
spec fn Node.is_result_of_kept_mark(self, was: Node<Value>, saved: Saved<Value>) -> Bool {
  @differs_only_in_saving(was) and identical(@saved, saved) and @hides_no_change()
}

// Whether a node is just as it was, unless it has become typed for good.
spec fn Node.is_copy_of(self, was: Node<Value>) -> Bool {
  identical(self, Node { ..was, content: @content })
    and if (@content, was.content) is (:field(now), :field(before)) {
      identical(now, Entry {
        ..before,
        has_saved_edit: before.has_saved_edit or now.has_saved_edit,
      })
    } else {
      identical(@content, was.content)
    }
}

// Whether only a node's flags differ, or else it had an edit to undo, and records a later change.
spec fn Node.is_result_of_reset(self, was: Node<Value>, time: Int, had_edit: Bool) -> Bool {
  (@lineage, @is_enabled, @switched_at) == (was.lineage, was.is_enabled, was.switched_at)
    and if was.content is :field(_) {
      (@changed_at == was.changed_at and @has_content_of(was)) or (had_edit and @changed_at > time)
    } else {
      @changed_at == was.changed_at and identical(@content, was.content)
    }
}
