// What a form has sent, and what the server has said of it.

import ./receipts { Receipt }
import ./tree { Tree }

pub type Sends<Value: Owned + Copy + Equal> {
  latest: Receipt<Value>? = none,
  // Whether the latest send has yet to be answered.
  pub readonly is_out: Bool = false,
  pub readonly last_accepted: Receipt<Value>? = none,
}

pub fn Sends.new() -> Sends<Value> { Sends {} }

pub fn Sends.start(edit self, tree: Tree<Value>) -> Receipt<Value> {
  receipt = receipts.of_tree(tree, (@latest?.number else 0) + 1)
  @latest = receipt
  @is_out = true
  receipt
}

pub fn Sends.is_waiting_for(self, receipt: Receipt<Value>) -> Bool {
  @is_out and @latest is some(latest) and latest == receipt
}

pub fn Sends.accept(edit self) {
  @is_out = false
  @last_accepted = @latest
}

// Whether neither this send nor a later one has been accepted.
pub fn Sends.is_before_acceptance(self, receipt: Receipt<Value>) -> Bool {
  not (@last_accepted is some(accepted) and accepted.number >= receipt.number)
}

pub fn Sends.reject(edit self) { @is_out = false }
