// What a form has sent, and what the server has said of it.

import ./checks { Obstacle }
import ./parts { Part }
import ./receipts { Receipt }
import ./tree { Tree }

// What the server has against a part. It acts as a failed check on that part.
pub data Objection<Rule: Owned + Copy + Equal, Error: Owned + Copy> {
  part: Part,
  rule: Rule,
  error: Error,
}

pub type Sends<Value: Owned + Copy + Equal, Rule: Owned + Copy + Equal, Error: Owned + Copy> {
  pub readonly latest: Receipt<Value>? = none,
  pub readonly last_accepted: Receipt<Value>? = none,
  stage: Stage<Rule, Error> = :idle,
}

// How the latest send stands. A recheck or a restore takes parts out of it. A change to the tree
// takes none out, since the tree's own times show that.
type Stage<Rule: Owned + Copy + Equal, Error: Owned + Copy> =
  | idle
  // It has yet to be answered, and the server can still object to these parts.
  | out(Set<Part>)
  // The server has these objections, by their parts.
  | rejected(Map<Part, List<Objection<Rule, Error>>>)

pub fn Sends.new() -> Sends<Value, Rule, Error> { Sends {} }

pub fn Sends.is_out(self) -> Bool { @stage is :out(_) }

pub fn Sends.start(edit self, tree: Tree<Value>) -> Receipt<Value> {
  claim @is_in_step(tree)

  active = tree.active_parts()
  receipt = receipts.of_tree(tree, active, (@latest?.number else 0) + 1)
  @latest = receipt
  @stage = :out(Set.of(active))
  receipt
}

pub fn Sends.is_waiting_for(self, receipt: Receipt<Value>) -> Bool {
  @is_out() and @latest is some(latest) and latest == receipt
}

// Returns the form's own receipt. Another form's may equal it, and yet have other times.
pub fn Sends.accept(edit self) -> Receipt<Value> {
  @stage = :idle
  @last_accepted = @latest
  @latest else panic("only a send that's out is accepted")
}

// Whether neither this send nor a later one has been accepted.
pub fn Sends.is_before_acceptance(self, receipt: Receipt<Value>) -> Bool {
  not (@last_accepted is some(accepted) and accepted.number >= receipt.number)
}

// Keeps the objections to the parts that are still open to them. Any other part was inactive at the
// send, or has been rechecked or restored since.
pub fn Sends.reject(edit self, objections: [Objection<Rule, Error>]) {
  :out(open_parts) = @stage else panic("only a send that's out is rejected")
  var raised = Map<Part, List<Objection<Rule, Error>>>()
  raised.reserve(min(objections.size, open_parts.size))
  for objection in objections {
    if not open_parts.has(objection.part) { continue }

    // Most parts get just one, and a first push would make room for several.
    edit own = raised.get_or_insert(objection.part, [])
    if own.is_empty() { own = [objection] } else { own.push(objection) }
  }

  @stage = :rejected(raised)
}

// Lifts the objections to these parts, including any that are still to come.
pub fn Sends.lift(edit self, lifted: [Part]) {
  match edit @stage {
    :idle => {}
    :out(open_parts) => for part in lifted { open_parts.swap_remove(part) }
    :rejected(raised) => parts.remove_all(edit raised, lifted)
  }
}

pub fn Sends.lift_all(edit self) {
  @stage = if @is_out() { :out(Set()) } else { :idle }
}

// Returns the objections to this very part that haven't been lifted.
pub fn Sends.standing(self, tree: Tree<Value>, part: Part) -> [Objection<Rule, Error>] {
  claim identical(result, @unlifted(tree, part))

  receipt = @latest else return []
  :rejected(raised) = @stage else return []
  own = raised.get(part) else return []
  if tree.was_disturbed_since(part, receipt.tree().clock) { [] } else { own }
}

pub fn Sends.has_standing(self, tree: Tree<Value>) -> Bool {
  claim result == any part: Part { not @unlifted(tree, part).is_empty() }

  @stage is :rejected(raised) and raised.any((part, _) => not @standing(tree, part).is_empty())
}

pub spec fn Sends.unlifted(self, tree: Tree<Value>, part: Part) -> [Objection<Rule, Error>] {
  if @stage is :rejected(raised)
      and raised.get(part) is some(own)
      and @latest is some(receipt)
      and not tree.was_switched_since(part, receipt.tree().clock)
      and tree.is_quiet_since(part, receipt.tree().clock) {
    own
  } else {
    []
  }
}

pub spec fn Objection.is_shown_by(self, obstacle: Obstacle<Rule, Error>) -> Bool {
  identical(obstacle.rule, @rule) and obstacle.reason is :failed(error) and identical(error, @error)
}

// Whether nothing has been sent or answered in between.
pub spec fn Sends.has_receipts_of(self, earlier: Sends<Value, Rule, Error>) -> Bool {
  @is_out() == earlier.is_out()
    and identical(@latest, earlier.latest)
    and identical(@last_accepted, earlier.last_accepted)
}

// Whether this receipt is the one that's out, and has a new number.
pub spec fn Sends.has_started(
  self,
  earlier: Sends<Value, Rule, Error>,
  receipt: Receipt<Value>,
) -> Bool {
  @is_out()
    and identical(@latest, some(receipt))
    and if earlier.latest is some(before) { receipt.number > before.number }
}

// Whether each part that has an objection, or can get one, was active at the send, and the tree is
// a later state of the one that was sent.
pub spec fn Sends.is_in_step(self, tree: Tree<Value>) -> Bool {
  every part: Part {
    if @stage.lists(part) {
      @latest is some(receipt) and receipt.tree().is_active(part) and tree.follows(receipt.tree())
    }
  }
}

spec fn Stage.lists(self, part: Part) -> Bool {
  match self {
    :idle => false
    :out(open_parts) => open_parts.has(part)
    :rejected(raised) => raised.has(part)
  }
}

// Whether the latest receipt is a newer one, or else is the same one and hasn't gone out again.
pub spec fn Sends.follows(self, earlier: Sends<Value, Rule, Error>) -> Bool {
  if earlier.latest is some(before) {
    @latest is some(now)
      and (now.number > before.number
        or (identical(now, before) and (earlier.is_out() or not @is_out())))
  }
}
