// What a form was like when it was sent.

import ./tree { Tree }

// Stands for one send. Its copies share what was sent, so they're cheap.
pub type Receipt<Value: Owned + Copy + Equal> {
  // Each of a form's receipts has a higher number than the one before.
  pub readonly number: Int,
  sent: Frozen<Snapshot<Value>>,
}

type Snapshot<Value: Owned + Copy + Equal> { tree: Tree<Value> }

// As with a ticket, a number isn't enough, since a form that replaces another starts its numbers
// again.
pub Receipt<Value: Owned + Copy + Equal> is Equal {
  fn equals(self, other: Receipt<Value>) -> Bool {
    @number == other.number and @sent.tree.looks_like(other.sent.tree)
  }
}

pub fn of_tree<Value: Owned + Copy + Equal>(tree: Tree<Value>, number: Int) -> Receipt<Value> {
  Receipt { number, sent: Frozen.of(Snapshot { tree }) }
}
