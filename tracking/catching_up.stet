// What a restored copy has to catch up with.

part of tree

// Gives a restored copy what no undo takes back. That's in the tree that it replaces, and in the
// latest accepted send, if the copy has missed that.
pub fn Tree.catch_up(edit self, replaced: Tree<Value>, missed: read Tree<Value>?) {
  claim @has_caught_up(old self, replaced, missed) and @keeps_saved_edits(replaced)
  claim @clock >= replaced.clock and @save_count >= replaced.save_count

  var at = 0
  for part, edit node in @nodes {
    invariant every other: Part { @nodes.has(other) == (old @nodes).has(other) }
    invariant every other, done in @nodes { done.is_undisturbed((old @nodes)[other]) }
    invariant every other, done in @nodes {
      if _rest.has(other) {
        identical(done, (old @nodes)[other])
      } else {
        done.has_caught_up(other, old self, replaced, missed)
      }
    }

    newer = replaced.find_node(part, at)
    at += 1
    if newer is some(marked) and marked.saved.is_marked_after(@save_count) {
      node.saved = marked.saved
      node.compare_with_saved()
    } else if missed is some(sent) and sent.nodes.get(part) is some(was) {
      node.take_acceptance(was)
    }

    if newer is some(typed) and typed.content is :field(entry) and entry.has_saved_edit {
      node.keep_typed()
    }
  }

  // The copy doesn't know which handles and numbers have been given out since it was made.
  @clock = max(@clock, replaced.clock)
  @save_count = max(@save_count, replaced.save_count)
}
