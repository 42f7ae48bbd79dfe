// The two ways that parts are saved: the caller marks them saved, or the server accepts a send.

part of tree

pub fn Tree.mark_saved(edit self, top: Part) fails Refusal {
  claim succeeds == (old self).has(top)
  claim if fails { identical(self, old self) } else { @save_count == old @save_count + 1 }
  claim every aspect: Aspect { not @has_touched(old self, aspect) }
  claim every part, node in @nodes {
    if succeeds and @is_within(part, top) {
      node.is_clean() and node.is_result_of_mark((old @nodes)[part], old @save_count + 1)
    }
  }

  if not @has(top) { fail :no_such_part }
  @save_count += 1
  inside = @subtree(top)
  for at, part in inside {
    invariant every other: Part { @nodes.has(other) == (old @nodes).has(other) }
    invariant every other, node in @nodes { node.is_undisturbed((old @nodes)[other]) }
    invariant every other, node in @nodes { node.keeps_typing((old @nodes)[other]) }
    invariant every done in inside[..at] {
      @nodes.get(done) is some(node)
        and node.is_clean()
        and node.is_result_of_mark((old @nodes)[done], @save_count)
    }

    @nodes[part].mark_saved(@save_count)
  }

  proof nothing_is_touched(old self, self)
}

fn Node.mark_saved(edit self, number: Int) {
  claim @is_clean() and @is_undisturbed(old self) and @is_result_of_mark(old self, number)

  @saved.record(:mark(number), @is_enabled, @content, @changed_at)
  if edit @content is :field(entry) {
    entry.has_saved_edit = entry.is_typed()
    entry.change = :unchanged
  }
}

// Each part that the sent tree has takes its saved state from how it was there.
pub fn Tree.take_acceptance(edit self, sent: Tree<Value>) {
  claim every aspect: Aspect { not @has_touched(old self, aspect) }
  claim @is_result_of_acceptance(old self, sent)

  for part, edit node in @nodes {
    invariant every other: Part { @nodes.has(other) == (old @nodes).has(other) }
    invariant every other, done in @nodes { done.is_undisturbed((old @nodes)[other]) }
    invariant every other, done in @nodes {
      if not _rest.has(other) and sent.nodes.get(other) is some(then) {
        done.is_result_of_acceptance((old @nodes)[other], then)
      } else {
        identical(done, (old @nodes)[other])
      }
    }

    if sent.nodes.get(part) is some(was) { node.take_acceptance(was) }
  }
}

fn Node.take_acceptance(edit self, sent: Node<Value>) {
  proved require sent.saved.suits(@content)

  claim @is_result_of_acceptance(old self, sent)

  @saved.record(:acceptance, sent.is_enabled, sent.content, sent.changed_at)
  @compare_with_saved()
  if sent.content is :field(was) and was.is_typed() { @keep_typed() }
}
