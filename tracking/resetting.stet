// Putting the saved values back.

part of tree

pub fn Tree.reset_fields(edit self, top: Part) fails Refusal {
  claim every aspect: Aspect {
    if @has_touched(old self, aspect) {
      aspect is :content(:field(field)) and (old self).is_unsaved_in(field, top)
    }
  }

  if not @has(top) { fail :no_such_part }
  for part in @subtree(top) {
    invariant @clock >= old @clock and every other: Part { @has(other) == (old self).has(other) }
    invariant every other, node in @nodes {
      node.is_result_of_reset(
        (old @nodes)[other],
        old @clock,
        other is :field(field) and (old self).is_unsaved_in(field, top),
      )
    }

    invariant every other, node in @nodes { node.keeps_saved_state((old @nodes)[other]) }
    invariant @save_count == old @save_count
    invariant every field: Field {
      if @is_unsaved_in(field, top) { (old self).is_unsaved_in(field, top) }
    }

    @reset_part(part)
  }
}

fn Tree.reset_part(edit self, part: Part) {
  edit node = @nodes[part]
  node.is_visited = false
  :field(saved_value, _) = node.saved.content else return
  was_dirty = node.has_dirty_content()
  :field(entry) = edit node.content else panic("only a field has a saved value")
  entry.change = :unchanged
  if not was_dirty { return }

  @clock += 1
  entry.value = saved_value
  entry.edited_at = @clock
  node.changed_at = @clock
}
