// Random sessions, in which a form has to agree with the model after each step.

import random { Rng }
import ./pair { Action, Pair, Step, empty, with_every_column, with_fields }

const without_suggestions: List<Action> =
  Action.all.list().filter(action => action is not :suggest | :look_up)

const without_sends: List<Action> =
  without_suggestions.filter(action => action is not :send | :accept | :reject)

// A restore drops every result, so the sessions that are about keeping results leave it out.
const without_undo: List<Action> = without_sends.filter(action => action is not :keep | :restore)

// Plays a session for each seed below the count. The start is given the seed, and so is each step,
// along with its position.
fn play_sessions(
  count: Int,
  length: Int,
  start: fn(Int) -> Pair,
  next_step: fn(edit Rng, Int, Int) -> Step,
) {
  for seed in 0..count {
    var rng = random.new(u64(seed)), session = start(seed)
    session.play(List.filled_by(length, at => next_step(edit rng, seed, at)))
  }
}

fn random_step(edit rng: Rng, actions: [Action]) -> Step {
  Step {
    action: rng.choice(actions) else panic("there's an action to choose"),
    a: u8(rng.below(256)),
    b: u8(rng.below(256)),
    c: u8(rng.below(256)),
  }
}

test "a form agrees with the model" (steps: List<Step>) {
  var session = empty()
  session.play(steps)
}

// Generated lists are too short to build up rows with checks across them.
test "a form agrees with the model through long sessions" {
  set_time_limit(120s)
  building: List<Action> = [
    :add_field,
    :add_field,
    :add_group,
    :add_rows,
    :add_row,
    :add_row,
    :add_check,
  ]
  using: List<Action> =
    without_undo + [:validate, :validate, :validate, :settle, :settle, :set, :move]
  play_sessions(
    count: 150,
    length: 120,
    _ => empty(),
    (edit rng, _, at) => {
      random_step(edit rng, if at < 40 { building } else { using })
    },
  )
}

test "checks on columns agree with the model as their rows change" {
  set_time_limit(120s)
  changes: List<Action> = without_undo + [:set, :set, :set, :move, :move, :switch, :settle]
  play_sessions(
    count: 60,
    length: 40,
    _ => with_every_column(),
    (edit rng, _, at) => {
      step = random_step(edit rng, changes)
      if at % 3 == 0 { Step { ..step, action: :validate } } else { step }
    },
  )
}

test "a form agrees with the model through undos and redos" {
  set_time_limit(120s)
  actions: List<Action> =
    without_sends + [:keep, :restore, :validate, :validate, :settle, :add_row, :add_field]
  play_sessions(
    count: 60,
    length: 80,
    seed => if seed % 2 == 0 { with_every_column() } else { empty() },
    (edit rng, _, _) => random_step(edit rng, actions),
  )
}

test "a form agrees with the model through sends, answers and undos" {
  set_time_limit(120s)
  building: List<Action> = [:add_field, :add_field, :add_group, :add_rows, :add_row, :add_row]
  using: List<Action> = without_suggestions.filter(action => action != :add_check)
    + [:send, :send, :send, :accept, :reject, :keep, :restore, :set, :set, :set, :move]
  play_sessions(
    count: 200,
    length: 120,
    _ => empty(),
    (edit rng, seed, at) => {
      step = random_step(edit rng, if at < 20 { building } else { using })

      // Most sessions give their fields no rules, so that most sends go out.
      if step.action == :add_field and seed % 4 > 0 { Step { ..step, c: 0 } } else { step }
    },
  )
}

test "checks on fields and columns agree with the model as suggestions come" {
  set_time_limit(120s)
  actions: List<Action> =
    Action.all.list() + [:suggest, :suggest, :suggest, :validate, :validate, :validate, :settle]
  play_sessions(
    count: 30,
    length: 60,
    _ => with_every_column(),
    (edit rng, _, _) => random_step(edit rng, actions),
  )
}

// With just two fields, each goes through a long history of its own.
test "suggestions agree with the model through edits, saves, sends and undos" {
  set_time_limit(120s)
  actions: List<Action> = [:suggest, :suggest, :suggest, :set, :save, :reset, :keep, :restore]
    + [:send, :send, :accept, :accept, :reject]
  play_sessions(
    count: 400,
    length: 60,
    _ => with_fields(2),
    (edit rng, _, _) => random_step(edit rng, actions),
  )
}

test "look-ups agree with the model, whatever state their sources are in" {
  set_time_limit(120s)
  actions: List<Action> = [:look_up, :look_up, :look_up, :look_up, :suggest, :set, :switch, :save]
    + [:reset, :keep, :restore, :restore, :send, :accept, :reject, :remove]
  play_sessions(
    count: 400,
    length: 40,
    _ => with_fields(3),
    (edit rng, _, _) => random_step(edit rng, actions),
  )
}
