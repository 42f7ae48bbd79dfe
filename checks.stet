// One check, and how it stands.

import ./parts { Part }
import ./sameness { is_same }
import ./sources { Basis, Input, Source }
import ./tree { Aspect, Tree }

// What a validation function says of a check. To answer later, it says `deferred`.
pub type Outcome<Error: Owned + Copy> = passed | failed(Error) | deferred

// The answer to a deferred check.
pub type Verdict<Error: Owned + Copy> = passed | failed(Error)

// Stands for one run of a deferred check, and holds all that's needed to answer it.
pub type Ticket<Value: Owned + Copy + Equal, Rule: Owned + Copy + Equal> {
  // No two of a form's tickets have the same number.
  pub readonly number: Int,
  // The part that the check was added to.
  pub readonly part: Part,
  pub readonly rule: Rule,
  pub readonly inputs: List<Input<Value>>,
  // The check's position among the part's checks.
  internal index: Size,
}

Ticket is Equal

// A number isn't enough, since a form that replaces another starts its numbers again, and mustn't
// take the old one's answers about other values.
fn Ticket.is_same_as(self, other: Ticket<Value, Rule>) -> Bool {
  (@number, @part, @index, @inputs.size)
      == (other.number, other.part, other.index, other.inputs.size)
    and is_same(@rule, other.rule)
    and every at, input in @inputs { is_same_input(input, other.inputs[at]) }
}

fn is_same_input<Value: Owned + Copy + Equal>(a: Input<Value>, b: Input<Value>) -> Bool {
  match (a, b) {
    (:field(x), :field(y)) => is_same(x, y)
    (:column(xs), :column(ys)) => xs.size == ys.size and every at, x in xs { is_same(x, ys[at]) }
    else => false
  }
}

// Why a check hasn't passed. It's unchecked if it hasn't run on the values as they are now.
pub type Reason<Error: Owned + Copy> = unchecked | pending | failed(Error)

// An active check that hasn't passed, and the part that it was added to.
pub data Obstacle<Rule: Owned + Copy + Equal, Error: Owned + Copy> {
  part: Part,
  rule: Rule,
  reason: Reason<Error>,
}

pub type Check<Value: Owned + Copy + Equal, Rule: Owned + Copy + Equal, Error: Owned + Copy> {
  pub readonly rule: Rule,
  pub readonly sources: List<Source>,
  last_run: Run<Value, Rule, Error>? = none,
}

type Run<Value: Owned + Copy + Equal, Rule: Owned + Copy + Equal, Error: Owned + Copy> {
  basis: Basis,
  state: State<Value, Rule, Error>,
  // What the judge was given.
  inputs: ProofOnly<List<Input<Value>>>,
}

type State<Value: Owned + Copy + Equal, Rule: Owned + Copy + Equal, Error: Owned + Copy> =
  | passed
  | failed(Error)
  | pending(Ticket<Value, Rule>)

pub fn Check.new(take rule: Rule, take sources: List<Source>) -> Check<Value, Rule, Error> {
  Check { rule, sources }
}

// Returns none if the check has passed.
pub fn Check.reason(self, tree: Tree<Value>) -> Reason<Error>? {
  claim if result is some(reason) { @stands(tree, reason) } else { @is_clear(tree) }

  run = @last_run else return :unchecked
  if not run.basis.holds(tree) { return :unchecked }
  match run.state {
    :passed => none
    :failed(error) => :failed(error)
    :pending(_) => :pending
  }
}

// Returns a ticket, with the given number, if the judge defers.
pub fn Check.run(
  edit self,
  tree: Tree<Value>,
  owner: Part,
  index: Size,
  number: Int,
  judge: fn(Rule, [Input<Value>]) -> Outcome<Error>,
) -> Ticket<Value, Rule>? {
  claim if (old self).is_in_step(tree, owner) { @is_in_step(tree, owner) }
  claim @is_for(old @rule, old @sources) and @was_judged_by(judge)
  claim if tree.has(owner) { @counts(tree) }
  claim identical(result, @ticket())
  claim if result is some(ticket) {
    (ticket.number, ticket.part, ticket.index) == (number, owner, index)
      and identical(ticket.inputs, @last_inputs())
  }

  (inputs, basis) = sources.gather(tree, owner, @sources)
  spec given = inputs
  state: State<Value, Rule, Error> = match judge(@rule, inputs) {
    :passed => :passed
    :failed(error) => :failed(error)
    :deferred => :pending(Ticket { number, part: owner, rule: @rule, inputs, index })
  }

  @last_run = Run { basis, state, inputs: proof_only(given) }
  if state is :pending(ticket) { ticket } else { none }
}

pub fn Check.is_waiting_for(self, tree: Tree<Value>, ticket: Ticket<Value, Rule>) -> Bool {
  @last_run is some(run)
    and run.state is :pending(issued)
    and issued.is_same_as(ticket)
    and run.basis.holds(tree)
}

pub fn Check.settle(edit self, take verdict: Verdict<Error>) {
  edit run = @last_run else panic("only a check that has run is settled")
  run.state = match verdict {
    :passed => :passed
    :failed(error) => :failed(error)
  }
}

pub fn Check.forget(edit self) { @last_run = none }

pub fn forget_all<Value: Owned + Copy + Equal, Rule: Owned + Copy + Equal, Error: Owned + Copy>(
  edit all: List<Check<Value, Rule, Error>>,
) {
  claim all.size == (old all).size and every at, check in all { check.is_forgotten((old all)[at]) }

  for edit check in all { check.forget() }
}

// Whether the check's result, if it still counts, is about the values that the tree has now.
pub spec fn Check.is_in_step(self, tree: Tree<Value>, owner: Part) -> Bool {
  opaque
  parts.id_of(owner) <= tree.clock
    and (every source in @sources {
      parts.id_of(source.part()) <= tree.clock and source.suits(tree, owner)
    })
    and if @last_run is some(run) {
      run.basis.at <= tree.clock
        and (if run.state is :pending(issued) {
          identical(issued.rule, @rule) and identical(issued.inputs, run.inputs)
        })
        and (if run.basis.holds(tree) {
          sources.are_current(run.inputs, @sources, tree)
            and run.basis.is_exact(tree, owner, @sources)
        })
    }
}

pub spec fn Check.is_for(self, rule: Rule, sources: [Source]) -> Bool {
  identical(@rule, rule) and identical(@sources, sources)
}

// Whether the check's last run ended as the judge says, given its rule and its inputs.
pub spec fn Check.was_judged_by(self, judge: fn(Rule, [Input<Value>]) -> Outcome<Error>) -> Bool {
  @last_run is some(run) and match judge(@rule, run.inputs) {
    :passed => run.state is :passed
    :failed(error) => run.state is :failed(kept) and identical(kept, error)
    :deferred => run.state is :pending(_)
  }
}

// Whether a check has been judged afresh if it was active and unchecked, and is otherwise as it
// was.
pub spec fn Check.is_validated(
  self,
  was: Check<Value, Rule, Error>,
  tree: Tree<Value>,
  owner: Part,
  judge: fn(Rule, [Input<Value>]) -> Outcome<Error>,
) -> Bool {
  if tree.is_active(owner) and not was.counts(tree) {
    @counts(tree) and @was_judged_by(judge)
  } else {
    identical(self, was)
  }
}

pub spec fn Check.is_forgotten(self, was: Check<Value, Rule, Error>) -> Bool {
  @is_for(was.rule, was.sources) and @last_run is none
}

pub spec fn Check.ticket(self) -> Ticket<Value, Rule>? {
  if @last_run is some(run) and run.state is :pending(issued) { issued } else { none }
}

pub spec fn Check.last_inputs(self) -> [Input<Value>] {
  if @last_run is some(run) { run.inputs } else { [] }
}

pub spec fn Check.has_verdict(self, verdict: Verdict<Error>) -> Bool {
  @last_run is some(run) and match verdict {
    :passed => run.state is :passed
    :failed(error) => run.state is :failed(kept) and identical(kept, error)
  }
}

pub spec fn Check.counts(self, tree: Tree<Value>) -> Bool {
  @last_run is some(run) and run.basis.holds(tree)
}

// Whether the check has a result that still counts, and that's a pass.
pub spec fn Check.is_clear(self, tree: Tree<Value>) -> Bool {
  @counts(tree) and @has_verdict(:passed)
}

pub spec fn Check.is_pending(self, tree: Tree<Value>) -> Bool {
  @counts(tree) and @last_run is some(run) and run.state is :pending(_)
}

// Whether this is the reason that the check hasn't passed.
pub spec fn Check.stands(self, tree: Tree<Value>, reason: Reason<Error>) -> Bool {
  match reason {
    :unchecked => not @counts(tree)
    :pending => @is_pending(tree)
    :failed(error) => @counts(tree) and @has_verdict(:failed(error))
  }
}

// Whether the check has passed, or else is among the obstacles.
pub spec fn Check.is_listed(
  self,
  listed: [Obstacle<Rule, Error>],
  owner: Part,
  tree: Tree<Value>,
) -> Bool {
  @is_clear(tree) or any obstacle in listed {
    obstacle.part == owner and identical(obstacle.rule, @rule) and @stands(tree, obstacle.reason)
  }
}

// Whether the check passed, and did so on the values that its fields have now.
pub spec fn Check.has_passed(self, tree: Tree<Value>) -> Bool {
  @last_run is some(run)
    and run.state is :passed
    and run.basis.holds(tree)
    and sources.are_current(run.inputs, @sources, tree)
}

pub proof fn stays_in_step<Value: Owned + Copy + Equal, Rule: Owned + Copy + Equal, Error: Owned + Copy>(
  check: Check<Value, Rule, Error>,
  owner: Part,
  earlier: Tree<Value>,
  later: Tree<Value>,
) {
  require later.follows(earlier), check.is_in_step(earlier, owner)

  claim check.is_in_step(later, owner)
  claim if check.counts(later) { check.counts(earlier) }

  if check.last_run is some(run) {
    tree.changes_last(earlier, later, run.basis.at)
    if run.basis.holds(later) {
      prove run.basis.holds(earlier)
      prove every at, source in check.sources {
        source.gives(run.inputs[at], later) and every aspect: Aspect {
          source.depends_on(later, aspect) == source.depends_on(earlier, aspect)
        }
      } by {
        sources.source_stays(earlier, later, run.basis.at, source)
      }
    }
  }
}

// A result is only lost to a change in something that its check depends on.
pub proof fn result_lasts<Value: Owned + Copy + Equal, Rule: Owned + Copy + Equal, Error: Owned + Copy>(
  check: Check<Value, Rule, Error>,
  owner: Part,
  earlier: Tree<Value>,
  later: Tree<Value>,
) {
  require check.is_in_step(earlier, owner), check.counts(earlier)

  claim check.counts(later) or any aspect: Aspect {
    sources.depends_on(earlier, owner, check.sources, aspect) and later.has_touched(earlier, aspect)
  }
}
