// One check, and how it stands.

import ./parts { Part }
import ./sources { Basis, Input, Source }
import ./tree { Tree }

// What a validation function says of a check.
pub type Outcome<Error: Owned + Copy> = passed | failed(Error)

// Why a check hasn't passed. It's unchecked if it hasn't run on the values as they are now.
pub type Reason<Error: Owned + Copy> = unchecked | failed(Error)

// An active check that hasn't passed, and the part that it was added to.
pub data Obstacle<Rule: Owned + Copy + Equal, Error: Owned + Copy> {
  part: Part,
  rule: Rule,
  reason: Reason<Error>,
}

pub type Check<Rule: Owned + Copy + Equal, Error: Owned + Copy> {
  pub readonly rule: Rule,
  pub readonly sources: List<Source>,
  last_run: Run<Error>? = none,
}

type Run<Error: Owned + Copy> { basis: Basis, state: State<Error> }
type State<Error: Owned + Copy> = passed | failed(Error)

pub fn Check.new(take rule: Rule, take sources: List<Source>) -> Check<Rule, Error> {
  Check { rule, sources }
}

// Returns none if the check has passed.
pub fn Check.reason<Rule, Error, Value: Owned + Copy + Equal>(
  self,
  tree: Tree<Value>,
) -> Reason<Error>? {
  run = @last_run else return :unchecked
  if not run.basis.holds(tree) { return :unchecked }
  match run.state {
    :passed => none
    :failed(error) => :failed(error)
  }
}

pub fn Check.run<Rule, Error, Value: Owned + Copy + Equal>(
  edit self,
  tree: Tree<Value>,
  owner: Part,
  judge: fn(Rule, [Input<Value>]) -> Outcome<Error>,
) {
  (inputs, basis) = sources.gather(tree, owner, @sources)
  state: State<Error> = match judge(@rule, inputs) {
    :passed => :passed
    :failed(error) => :failed(error)
  }

  @last_run = Run { basis, state }
}
