// Lemmas about the terms in tracking/terms.stet.

part of tree

// If each node has the flags that it had, so does each part, with all that's in it.
proof fn flags_stay<Value: Owned + Copy + Equal>(earlier: Tree<Value>, later: Tree<Value>) {
  require every part: Part { later.nodes.has(part) == earlier.nodes.has(part) }
  require every part, node in later.nodes {
    earlier.nodes.get(part) is some(was)
      and (node.lineage, node.is_visited) == (was.lineage, was.is_visited)
      and (node.content is :field(now) and now.change == :edited)
        == (was.content is :field(before) and before.change == :edited)
  }

  claim every part: Part { later.is_edited(part) == earlier.is_edited(part) }
  claim every part: Part { later.is_visited(part) == earlier.is_visited(part) }
  claim every part: Part {
    if later.is_dirty(part) and not earlier.is_dirty(part) {
      any inner, node in later.nodes { node.is_dirty() and not earlier.nodes[inner].is_dirty() }
    }
  }
}

pub proof fn saved_is_clean<Value: Owned + Copy + Equal>(tree: Tree<Value>, top: Part) {
  require every part, node in tree.nodes {
    if tree.is_within(part, top) { node.is_clean() }
  }

  claim not tree.is_dirty(top) and not tree.is_edited(top)
}

pub proof fn edit_keeps_acceptance<Value: Owned + Copy + Equal>(
  sent: Tree<Value>,
  earlier: Tree<Value>,
  later: Tree<Value>,
) {
  require earlier.is_saved_from_send(sent), later.follows(earlier), later.keeps_saved_state(earlier)

  claim later.is_saved_from_send(sent)
}

// A save that's kept through a restore is no different from the acceptance, if the form's wasn't.
pub proof fn catching_up_keeps_acceptance<Value: Owned + Copy + Equal>(
  sent: Tree<Value>,
  kept: Tree<Value>,
  replaced: Tree<Value>,
  later: Tree<Value>,
) {
  require replaced.is_saved_from_send(sent), later.clock >= replaced.clock
  require later.has_caught_up(kept, replaced, sent)
    or (later.has_caught_up(kept, replaced, none) and kept.is_saved_from_send(sent))

  claim later.is_saved_from_send(sent)

  prove every part, node in later.nodes {
    if sent.nodes.get(part) is some(then) { node.is_saved_from_send(then) }
  } by {
    if sent.nodes.get(part) is some(then) and kept.nodes.get(part) is some(was) {
      if not (replaced.nodes.get(part) is some(newer) and kept.has_missed_mark_of(newer)) {
        prove node.is_result_of_acceptance(was, then)
          or (node.is_copy_of(was) and was.is_saved_from_send(then))
      }
    }
  }
}

// If no node is disturbed, nothing that a check could depend on is touched.
proof fn nothing_is_touched<Value: Owned + Copy + Equal>(earlier: Tree<Value>, later: Tree<Value>) {
  require every part: Part { later.nodes.has(part) == earlier.nodes.has(part) }
  require every part, node in later.nodes {
    earlier.nodes.get(part) is some(was) and node.is_undisturbed(was)
  }

  claim every aspect: Aspect { not later.has_touched(earlier, aspect) }
}
