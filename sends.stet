// What a form has sent, and what the server has said of it.

import ./checks { Obstacle }
import ./parts { Part }
import ./receipts { Receipt }
import ./tree { Tree }

// What the server has against a part. It acts as a failed check on that part.
pub data Objection<Rule: Owned + Copy + Equal, Error: Owned + Copy> {
  part: Part,
  rule: Rule,
  error: Error,
}

pub type Sends<Value: Owned + Copy + Equal, Rule: Owned + Copy + Equal, Error: Owned + Copy> {
  pub readonly latest: Receipt<Value>? = none,
  // Whether the latest send has yet to be answered.
  pub readonly is_out: Bool = false,
  pub readonly last_accepted: Receipt<Value>? = none,
  // Has an entry for each part that was active at the latest send, until a recheck or a restore
  // lifts it. A change to the tree removes none, since the tree's own times show that.
  objections: Map<Part, List<Objection<Rule, Error>>> = Map(),
}

pub fn Sends.new() -> Sends<Value, Rule, Error> { Sends {} }

pub fn Sends.start(edit self, tree: Tree<Value>) -> Receipt<Value> {
  claim @is_in_step(tree)

  receipt = receipts.of_tree(tree, (@latest?.number else 0) + 1)
  @latest = receipt
  @is_out = true
  @objections = Map()
  for part in tree.active_parts() { @objections[part] = [] }
  receipt
}

pub fn Sends.is_waiting_for(self, receipt: Receipt<Value>) -> Bool {
  @is_out and @latest is some(latest) and latest == receipt
}

// Returns the form's own receipt. Another form's may equal it, and yet have other times.
pub fn Sends.accept(edit self) -> Receipt<Value> {
  @is_out = false
  @last_accepted = @latest
  @lift_all()
  @latest else panic("only a send that's out is accepted")
}

// Whether neither this send nor a later one has been accepted.
pub fn Sends.is_before_acceptance(self, receipt: Receipt<Value>) -> Bool {
  not (@last_accepted is some(accepted) and accepted.number >= receipt.number)
}

pub fn Sends.reject(edit self, objections: [Objection<Rule, Error>]) {
  @is_out = false
  for objection in objections {
    if edit @objections.get(objection.part) is some(raised) { raised.push(objection) }
  }
}

// Lifts the objections to these parts, including any that are still to come.
pub fn Sends.lift(edit self, lifted: [Part]) {
  if not @objections.is_empty() { parts.remove_all(edit @objections, lifted) }
}

pub fn Sends.lift_all(edit self) { @objections = Map() }

// Returns the objections to this very part that haven't been lifted.
pub fn Sends.standing(self, tree: Tree<Value>, part: Part) -> [Objection<Rule, Error>] {
  claim identical(result, @unlifted(tree, part))

  receipt = @latest else return []
  raised = @objections.get(part) else return []
  if raised.is_empty() or tree.was_disturbed_since(part, receipt.tree().clock) {
    []
  } else {
    raised
  }
}

pub fn Sends.has_standing(self, tree: Tree<Value>) -> Bool {
  claim result == any part: Part { not @unlifted(tree, part).is_empty() }

  @objections.any((part, raised) => not raised.is_empty() and not @standing(tree, part).is_empty())
}

pub spec fn Sends.unlifted(self, tree: Tree<Value>, part: Part) -> [Objection<Rule, Error>] {
  if @objections.get(part) is some(raised)
      and @latest is some(receipt)
      and not tree.was_switched_since(part, receipt.tree().clock)
      and tree.is_quiet_since(part, receipt.tree().clock) {
    raised
  } else {
    []
  }
}

pub spec fn Objection.is_shown_by(self, obstacle: Obstacle<Rule, Error>) -> Bool {
  identical(obstacle.rule, @rule) and obstacle.reason is :failed(error) and identical(error, @error)
}

// Whether nothing has been sent or answered in between.
pub spec fn Sends.has_receipts_of(self, earlier: Sends<Value, Rule, Error>) -> Bool {
  @is_out == earlier.is_out
    and identical(@latest, earlier.latest)
    and identical(@last_accepted, earlier.last_accepted)
}

// Whether this receipt is the one that's out, and has a new number.
pub spec fn Sends.has_started(
  self,
  earlier: Sends<Value, Rule, Error>,
  receipt: Receipt<Value>,
) -> Bool {
  @is_out
    and identical(@latest, some(receipt))
    and if earlier.latest is some(before) { receipt.number > before.number }
}

// Whether each part that can have an objection was active at the send, and the tree is a later
// state of the one that was sent.
pub spec fn Sends.is_in_step(self, tree: Tree<Value>) -> Bool {
  every part, _ in @objections {
    @latest is some(receipt) and receipt.tree().is_active(part) and tree.follows(receipt.tree())
  }
}

// Whether the latest receipt is a newer one, or else is the same one and hasn't gone out again.
pub spec fn Sends.follows(self, earlier: Sends<Value, Rule, Error>) -> Bool {
  if earlier.latest is some(before) {
    @latest is some(now)
      and (now.number > before.number
        or (identical(now, before) and (earlier.is_out or not @is_out)))
  }
}
