// Lemmas about the terms in terms.stet.

part of forms

// When the tree moves on, each result is either still right or has been lost for a reason.
proof fn keep_in_step<Value: Owned + Copy + Equal, Rule: Owned + Copy + Equal, Error: Owned + Copy>(
  all: Map<Part, List<Check<Value, Rule, Error>>>,
  earlier: Tree<Value>,
  later: Tree<Value>,
) {
  require later.follows(earlier), all_in_step(all, earlier)

  about later.follows(earlier), all_in_step(all, later)

  claim all_in_step(all, later)
  claim every _, owned in all {
    every check in owned {
      if check.counts(later) { check.counts(earlier) }
    }
  }

  claim every owner, owned in all {
    every check in owned {
      if check.counts(earlier) and not check.counts(later) {
        any aspect: Aspect {
          sources.depends_on(earlier, owner, check.sources, aspect)
            and later.has_touched(earlier, aspect)
        }
      }
    }
  } by {
    checks.result_lasts(check, owner, earlier, later)
  }

  prove every owner, owned in all {
    every check in owned {
      check.is_in_step(later, owner) and (if check.counts(later) { check.counts(earlier) })
    }
  } by {
    checks.stays_in_step(check, owner, earlier, later)
  }
}

// A call that only changes the tree can't bring a ticket back.
proof fn edit_revives_none<Value: Owned + Copy + Equal, Rule: Owned + Copy + Equal, Error: Owned + Copy>(
  earlier: Form<Value, Rule, Error>,
  later: Form<Value, Rule, Error>,
) {
  require later.tree.follows(earlier.tree)
  require identical(later.checks, earlier.checks), later.tickets_issued == earlier.tickets_issued

  about later.revives_no_ticket(earlier)

  claim later.revives_no_ticket(earlier)
}

// No check in a list's rows reads their order, either directly or through a list around them.
proof fn rows_read_no_order<Value: Owned + Copy + Equal, Rule: Owned + Copy + Equal, Error: Owned + Copy>(
  form: Form<Value, Rule, Error>,
  row: Group,
) {
  claim every owner, owned in form.checks {
    every check in owned {
      if form.tree.is_in_list_of(owner, row) {
        not sources.reads_order(form.tree, check.sources, row)
      }
    }
  }

  if form.tree.parent(:group(row)) is some(list) {
    prove every owner, owned in form.checks {
      every check in owned {
        if form.tree.is_in_list_of(owner, row) {
          not sources.reads_order(form.tree, check.sources, row)
        }
      }
    } by {
      tree.nests(form.tree, owner, list)
      if form.tree.has(list) { tree.nests(form.tree, list, owner) }
    }
  }
}

proof fn keep_objections_in_step<Value: Owned + Copy + Equal, Rule: Owned + Copy + Equal, Error: Owned + Copy>(
  sent: Sends<Value, Rule, Error>,
  earlier: Tree<Value>,
  later: Tree<Value>,
) {
  require later.follows(earlier), objections_in_step(sent, earlier)

  about later.follows(earlier), objections_in_step(sent, later)

  claim objections_in_step(sent, later)

  if sent.latest is some(receipt) and earlier.follows(receipt.tree()) {
    tree.follows_on(receipt.tree(), earlier, later)
  }
}

proof fn objected_part_is_as_sent<Value: Owned + Copy + Equal, Rule: Owned + Copy + Equal, Error: Owned + Copy>(
  form: Form<Value, Rule, Error>,
  part: Part,
) {
  claim if not form.sends.unlifted(form.tree, part).is_empty() {
    form.tree.is_active(part) and form.is_as_sent(part)
  }

  if not form.sends.unlifted(form.tree, part).is_empty() and form.sends.latest is some(receipt) {
    // Nothing around the part has been switched since the send, so it's still active.
    tree.layout_changes_show(receipt.tree(), form.tree, receipt.tree().clock)
    tree.inner_changes_show(receipt.tree(), form.tree, part)
  }
}

proof fn keep_saved_from_send<Value: Owned + Copy + Equal>(
  sent: Tree<Value>,
  earlier: Tree<Value>,
  later: Tree<Value>,
) {
  require saved_from_send(earlier, sent), later.follows(earlier), later.keeps_saved_state(earlier)

  about later.follows(earlier), saved_from_send(later, sent)

  claim saved_from_send(later, sent)

  tree.edit_keeps_acceptance(sent, earlier, later)
}
