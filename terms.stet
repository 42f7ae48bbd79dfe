// The terms that the claims in forms.stet are written in. None of this is
// compiled.

part of forms

spec fn all_in_step<Value: Owned + Copy + Equal, Rule: Owned + Copy + Equal, Error: Owned + Copy>(
  all: Map<Part, List<Check<Value, Rule, Error>>>,
  at: Tree<Value>,
) -> Bool {
  opaque
  every owner, owned in all {
    every check in owned { check.is_in_step(at, owner) }
  }
}

spec fn objections_in_step<Value: Owned + Copy + Equal, Rule: Owned + Copy + Equal, Error: Owned + Copy>(
  sent: Sends<Value, Rule, Error>,
  at: Tree<Value>,
) -> Bool {
  opaque
  sent.is_in_step(at)
}

internal spec fn Form.checks_on(self, owner: Part) -> [Check<Value, Rule, Error>] {
  if @checks.get(owner) is some(owned) { owned } else { [] }
}

// Whether a field has just one check for each of the rules, which reads that field.
pub spec fn Form.checks_each(self, field: Field, rules: [Rule]) -> Bool {
  owned = @checks_on(:field(field))
  owned.size == rules.size and every at, check in owned { check.is_for(rules[at], [:field(field)]) }
}

// Whether all the parts are in the form, and the owner isn't in any rows whose order is read.
pub spec fn Form.can_take_check(self, owner: Part, reads: [Source]) -> Bool {
  @tree.has(owner)
    and every source in reads { @tree.has(source.part()) and source.suits(@tree, owner) }
}

// Whether each part that's left still has the checks that it had, in the same positions.
pub spec fn Form.keeps_checks(self, earlier: Form<Value, Rule, Error>) -> Bool {
  every owner, owned in earlier.checks {
    if @tree.has(owner) {
      @checks.get(owner) is some(kept)
        and kept.size >= owned.size
        and every at, check in owned { kept[at].is_for(check.rule, check.sources) }
    }
  }
}

// Whether each part has just the checks that it has in the other form, whatever their results.
pub spec fn Form.has_checks_of(self, other: Form<Value, Rule, Error>) -> Bool {
  every owner: Part {
    @checks_on(owner).size == other.checks_on(owner).size
      and every at, check in other.checks_on(owner) {
        @checks_on(owner)[at].is_for(check.rule, check.sources)
      }
  }
}

// Whether no check, active or not, has a pass, an error or a ticket that counts.
pub spec fn Form.is_unchecked(self) -> Bool {
  every _, owned in @checks {
    every check in owned { not check.counts(@tree) }
  }
}

// Whether each field is still there, with the value that it had.
pub spec fn Form.keeps_values(self, earlier: Form<Value, Rule, Error>) -> Bool {
  every field: Field {
    if earlier.has(field) { identical(@value(field), earlier.value(field)) }
  }
}

// Whether it's too late for a new part to get this handle. That's so of every part in the form.
pub spec fn Form.has_spent(self, part: Part) -> Bool { parts.id_of(part) <= @tree.clock }

// Whether each handle that was spent still is.
pub spec fn Form.frees_no_handle(self, earlier: Form<Value, Rule, Error>) -> Bool {
  @tree.clock >= earlier.tree.clock
}

// Whether each spent handle that found nothing still finds nothing.
pub spec fn Form.revives_no_part(self, earlier: Form<Value, Rule, Error>) -> Bool {
  opaque
  every part: Part {
    if earlier.has_spent(part) and @tree.has(part) { earlier.tree.has(part) }
  }
}

// Whether a part is new, is switched on, and is directly inside the holder.
pub spec fn Form.has_added(
  self,
  earlier: Form<Value, Rule, Error>,
  part: Part,
  holder: Part,
) -> Bool {
  not earlier.has(part)
    and not earlier.has_spent(part)
    and @is_enabled(part)
    and @parent(part) == holder
}

// Whether each pass, error and ticket that counted still does, apart from those of some checks,
// which are picked by their owners and their sources.
pub spec fn Form.keeps_results(
  self,
  earlier: Form<Value, Rule, Error>,
  is_excepted: fn(Part, [Source]) -> Bool,
) -> Bool {
  every owner, owned in earlier.checks {
    every at, check in owned {
      if check.counts(earlier.tree) and not is_excepted(owner, check.sources) {
        identical(@checks_on(owner).get(at), some(check)) and check.counts(@tree)
      }
    }
  }
}

// Whether each result that counts is one that counted before.
pub spec fn Form.gains_no_result(self, earlier: Form<Value, Rule, Error>) -> Bool {
  every owner, owned in @checks {
    every at, check in owned {
      if check.counts(@tree) {
        identical(earlier.checks_on(owner).get(at), some(check)) and check.counts(earlier.tree)
      }
    }
  }
}

// Whether every active check has passed, on the values that its fields have now.
pub spec fn Form.has_passed(self) -> Bool {
  every owner, owned in @checks {
    if @tree.is_active(owner) {
      every check in owned { check.has_passed(@tree) }
    }
  }
}

pub spec fn Form.objections_to(self, part: Part) -> [Objection<Rule, Error>] {
  // An objection never shows on a part that's inactive, or has changed since it was sent.
  claim if not result.is_empty() { @tree.is_active(part) and @is_as_sent(part) } by {
    objected_part_is_as_sent(self, part)
  }

  @sends.unlifted(@tree, part)
}

pub spec fn Form.is_as_sent(self, part: Part) -> Bool {
  opaque
  @sends.latest is some(receipt) and @tree.is_unchanged_in(receipt.tree(), part)
}

pub spec fn Form.has_objections(self) -> Bool {
  any part: Part { not @objections_to(part).is_empty() }
}

pub spec fn Form.is_saved_as_accepted(self) -> Bool {
  if @sends.last_accepted is some(receipt) { saved_from_send(@tree, receipt.tree()) }
}

spec fn saved_from_send<Value: Owned + Copy + Equal>(now: Tree<Value>, sent: Tree<Value>) -> Bool {
  opaque
  now.is_saved_from_send(sent)
}

// Whether restoring a copy leaves the latest acceptance as the saved state. It does if the copy is
// from before that, or has saved nothing else since.
pub spec fn Form.acceptance_survives(self, kept: Form<Value, Rule, Error>) -> Bool {
  if @sends.last_accepted is some(receipt) {
    kept.sends.is_before_acceptance(receipt) or saved_from_send(kept.tree, receipt.tree())
  }
}

pub spec fn Form.is_typed(self, field: Field) -> Bool { @tree.is_typed(field) }

pub spec fn Form.has_saved_edit(self, field: Field) -> Bool { @tree.has_saved_edit(field) }

pub spec fn Form.keeps_saved_edits(self, earlier: Form<Value, Rule, Error>) -> Bool {
  @tree.keeps_saved_edits(earlier.tree)
}

pub spec fn Form.keeps_saved_state(self, earlier: Form<Value, Rule, Error>) -> Bool {
  @tree.keeps_saved_state(earlier.tree)
}

// How often `mark_saved` has been called. No undo takes that back.
pub spec fn Form.save_count(self) -> Int { @tree.save_count }

// Whether a part's saved state is how it was in the other form, and comes from that form's last
// call of `mark_saved`.
pub spec fn Form.is_saved_from_last_mark(
  self,
  saved: Form<Value, Rule, Error>,
  part: Part,
) -> Bool {
  @tree.is_saved_from_last_mark(saved.tree, part)
}

pub spec fn Form.last_accepted(self) -> Receipt<Value>? { @sends.last_accepted }

pub spec fn Form.differs_at(self, other: Form<Value, Rule, Error>, part: Part) -> Bool {
  @tree.differs_at(other.tree, part)
}

pub spec fn Form.revives_no_receipt(self, earlier: Form<Value, Rule, Error>) -> Bool {
  @sends.follows(earlier.sends)
}

pub spec fn Form.is_ready(self) -> Bool { @has_passed() and not @has_objections() }

pub spec fn Form.is_within(self, part: Part, top: Part) -> Bool { @tree.is_within(part, top) }

pub spec fn Form.is_in_list_of(self, part: Part, row: Group) -> Bool {
  @tree.is_in_list_of(part, row)
}

pub spec fn Form.is_active_in(self, part: Part, top: Part) -> Bool {
  @tree.is_active(part) and @tree.is_within(part, top)
}

// Whether the obstacle is the rule and the standing of one of its part's active checks, or is one
// of its objections.
pub spec fn Form.has_obstacle(self, obstacle: Obstacle<Rule, Error>) -> Bool {
  if any objection in @objections_to(obstacle.part) { objection.is_shown_by(obstacle) } {
    return true
  }

  @tree.is_active(obstacle.part)
    and @checks.get(obstacle.part) is some(owned)
    and any check in owned {
      identical(check.rule, obstacle.rule) and check.stands(@tree, obstacle.reason)
    }
}

pub spec fn Form.has_error(self, part: Part, error: Error) -> Bool {
  if any objection in @objections_to(part) { identical(objection.error, error) } { return true }
  @tree.is_active(part)
    and @checks.get(part) is some(owned)
    and any check in owned { check.stands(@tree, :failed(error)) }
}

pub spec fn Form.lists_objections(self, listed: [Obstacle<Rule, Error>], part: Part) -> Bool {
  every objection in @objections_to(part) {
    any obstacle in listed { obstacle.part == part and objection.is_shown_by(obstacle) }
  }
}

// Whether a list has each active check within the top that hasn't passed, each objection there, and
// nothing else.
pub spec fn Form.lists_obstacles(self, listed: [Obstacle<Rule, Error>], top: Part) -> Bool {
  (every obstacle in listed {
    @tree.is_within(obstacle.part, top) and @has_obstacle(obstacle)
  })
    and every owner, owned in @checks {
      if @is_active_in(owner, top) {
        every check in owned { check.is_listed(listed, owner, @tree) }
      }
    }
    and every part: Part {
      if @is_within(part, top) { @lists_objections(listed, part) }
    }
}

// Whether each ticket that's awaited is new, or was awaited before by the same check.
pub spec fn Form.revives_no_ticket(self, earlier: Form<Value, Rule, Error>) -> Bool {
  opaque
  @tickets_issued >= earlier.tickets_issued and every ticket: Ticket<Value, Rule> {
    if @is_waiting_for(ticket) and ticket.number <= earlier.tickets_issued {
      earlier.is_waiting_for(ticket)
        and @sources_of(ticket) == earlier.sources_of(ticket)
        and identical(@inputs_of(ticket), earlier.inputs_of(ticket))
    }
  }
}

pub spec fn Form.has_issued(self, ticket: Ticket<Value, Rule>) -> Bool {
  ticket.number <= @tickets_issued
}

// Whether the ticket's check is pending, and this is the ticket that it issued.
pub spec fn Form.is_pending_on(self, ticket: Ticket<Value, Rule>) -> Bool {
  @checks_on(ticket.part).get(ticket.index) is some(check)
    and check.is_pending(@tree)
    and identical(check.ticket(), some(ticket))
}

// Whether each check that's pending would take the verdict of one of these tickets.
pub spec fn Form.only_waits_for(self, tickets: [Ticket<Value, Rule>]) -> Bool {
  every owner, owned in @checks {
    every index, check in owned {
      if check.is_pending(@tree) {
        any ticket in tickets {
          (ticket.part, ticket.index) == (owner, index) and @is_waiting_for(ticket)
        }
      }
    }
  }
}

// What a ticket's check declared that it reads.
pub spec fn Form.sources_of(self, ticket: Ticket<Value, Rule>) -> [Source] {
  if @checks.get(ticket.part) is some(owned) and owned.get(ticket.index) is some(check) {
    check.sources
  } else {
    []
  }
}

// What a check would be given now for a column.
pub spec fn Form.entries_for(self, source: Source) -> [Value?] {
  match source {
    :field(_) => []
    :unordered_column(rows, names) => sources.column(@tree, rows, names, false)
    :ordered_column(rows, names) => sources.column(@tree, rows, names, true)
  }
}

// Whether the ticket itself holds its check's rule, and the values that the check would be given
// now.
pub spec fn Form.would_ask(self, ticket: Ticket<Value, Rule>) -> Bool {
  @checks_on(ticket.part).get(ticket.index) is some(check)
    and identical(ticket.rule, check.rule)
    and sources.are_current(ticket.inputs, check.sources, @tree)
}

// What a ticket's check was given when it last ran.
spec fn Form.inputs_of(self, ticket: Ticket<Value, Rule>) -> [Input<Value>] {
  if @checks.get(ticket.part) is some(owned) and owned.get(ticket.index) is some(check) {
    check.last_inputs()
  } else {
    []
  }
}
