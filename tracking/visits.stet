// Where the person has been.

part of tree

pub fn Tree.is_visited(self, top: Part) -> Bool {
  @subtree(top).any(part => @nodes[part].is_visited)
}

pub fn Tree.visit(edit self, top: Part) fails Refusal {
  claim every aspect: Aspect { not @has_touched(old self, aspect) }
  claim every part: Part {
    if (old self).is_within(part, top) { @nodes.get(part) is some(node) and node.is_visited }
  }

  prove every part: Part {
    if @is_within(part, top) { @has(top) }
  } by {
    nests(self, part, top)
  }

  if not @has(top) { fail :no_such_part }
  inside = @subtree(top)
  for at, part in inside {
    invariant @clock == old @clock and every other: Part { @has(other) == (old self).has(other) }
    invariant every other, node in @nodes {
      identical(node, Node { ..(old @nodes)[other], is_visited: node.is_visited })
    }

    invariant every done in inside[..at] { @nodes.get(done) is some(node) and node.is_visited }

    @nodes[part].is_visited = true
  }
}
