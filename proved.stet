// Laws about several calls. This file is only here for its proofs, and users can't import it.

import ./forms {
  Field, Form, Group, Objection, Outcome, Part, Receipt, Rows, Source, Submission, Ticket, Verdict,
}

pub type TextForm = Form<Text, Int, Int>

// With a NaN for their volts, `==` can't tell two of these apart.
pub data Setting { volts: F64, range: Int }

// Every call that can change a form.
pub type Step<Value: Owned + Copy + Equal> =
  | add_field(Group, Text, Value, List<Int>)
  | add_group(Group, Text)
  | add_rows(Group, Text)
  | add_row(Rows)
  | add_check(Part, Int, List<Source>)
  | move_row(Group, Int)
  | remove(Part)
  | set_enabled(Part, Bool)
  | set(Field, Value)
  | suggest(Field, Value, List<(Field, Value)>)
  | visit(Part)
  | mark_saved(Part)
  | reset_fields(Part)
  | validate(Map<Int, Outcome<Int>>)
  | recheck(Part)
  | settle(Ticket<Value, Int>, Verdict<Int>)
  | cancel(Ticket<Value, Int>)
  // Holds a position among the copies. The laws let those be any forms, so they cover a copy that's
  // made at any time, even partway through the steps.
  | restore(Int)
  | send
  | accept(Receipt<Value>)
  | reject(Receipt<Value>, List<Objection<Int, Int>>)

// Returns the part that the step added, if it added one.
fn apply<Value: Owned + Copy + Equal>(
  edit form: Form<Value, Int, Int>,
  step: Step<Value>,
  copies: [Form<Value, Int, Int>],
) -> ignorable Part? {
  claim form.revives_no_ticket(old form)
  claim if (old form).is_unchecked() and step is not :validate(_) { form.is_unchecked() }
  claim form.frees_no_handle(old form) and only_revives_from(form, old form, copies)
  claim if succeeds and result is some(added) { not (old form).has_spent(added) }
  claim form.revives_no_receipt(old form)
  claim if (old form).is_sending() and step is not :accept(_) | :reject(_, _) { form.is_sending() }
  claim if step is not :accept(_) | :mark_saved(_) { keeps_acceptance(form, old form, copies) }
  claim form.keeps_saved_edits(old form) and form.save_count() >= (old form).save_count()
  claim if not can_change_saved_state(step) { keeps_marks_made_after(copies, form, old form) }

  match step {
    :add_field(parent, name, value, rules) =>
      return :field(form.add_field(parent, name, value, rules))
    :add_group(parent, name) => return :group(form.add_group(parent, name))
    :add_rows(parent, name) => return :rows(form.add_rows(parent, name))
    :add_row(rows) => return :group(form.add_row(rows))
    :add_check(owner, rule, reads) => form.add_check(owner, rule, reads)
    :move_row(row, to) => form.move_row(row, to)
    :remove(part) => form.remove(part)
    :set_enabled(part, is_enabled) => form.set_enabled(part, is_enabled)
    :set(field, value) => form.set(field, value)
    :suggest(field, value, from) => form.suggest(field, value, from)
    :visit(part) => form.visit(part)
    :mark_saved(part) => form.mark_saved(part)
    :reset_fields(part) => form.reset_fields(part)
    :validate(outcomes) => _ = form.validate((rule, _) => outcomes.get(rule) else :deferred)
    :recheck(part) => form.recheck(part)
    :settle(ticket, verdict) => form.settle(ticket, verdict)
    :cancel(ticket) => form.cancel(ticket)
    :restore(at) => if copies.get(at) is some(kept) { form.restore(kept) }
    :send => _ = form.send(_ => 0)
    :accept(receipt) => form.accept(receipt)
    :reject(receipt, objections) => form.reject(receipt, objections)
  }

  none
}

fn apply_all<Value: Owned + Copy + Equal>(
  edit form: Form<Value, Int, Int>,
  steps: [Step<Value>],
  copies: [Form<Value, Int, Int>],
) {
  claim form.revives_no_ticket(old form)
  claim if (old form).is_unchecked() and never_validates(steps) { form.is_unchecked() }
  claim form.frees_no_handle(old form) and only_revives_from(form, old form, copies)
  claim form.revives_no_receipt(old form)
  claim if (old form).is_sending() and never_answers(steps) { form.is_sending() }
  claim if never_saves(steps) { keeps_acceptance(form, old form, copies) }
  claim form.save_count() >= (old form).save_count()

  for step in steps {
    apply(edit form, step, copies) catch _ {}
  }
}

// Stops as soon as the part is out of the form, and returns whether it stayed.
fn apply_while_present(
  edit form: TextForm,
  part: Part,
  steps: [Step<Text>],
  copies: [TextForm],
) -> Bool {
  claim if result and part is :field(field) and (old form).has_saved_edit(field) {
    form.has_saved_edit(field)
  }

  claim if result and never_changes_saved_state(steps) {
    every marked: TextForm { keeps_mark_made_after(copies, form, old form, marked, part) }
  }

  for step in steps {
    invariant if never_changes_saved_state(steps) {
      every marked: TextForm { keeps_mark_made_after(copies, form, old form, marked, part) }
    }

    invariant if part is :field(field) and (old form).has_saved_edit(field) {
      form.has_saved_edit(field)
    }

    apply(edit form, step, copies) catch _ {}
    if not form.has(part) { return false }
  }

  true
}

spec fn never_validates<Value: Owned + Copy + Equal>(steps: [Step<Value>]) -> Bool {
  every step in steps { step is not :validate(_) }
}

spec fn never_answers<Value: Owned + Copy + Equal>(steps: [Step<Value>]) -> Bool {
  every step in steps { step is not :accept(_) | :reject(_, _) }
}

spec fn never_saves<Value: Owned + Copy + Equal>(steps: [Step<Value>]) -> Bool {
  every step in steps { step is not :accept(_) | :mark_saved(_) }
}

// Whether what was accepted is still the saved state, unless one of the copies was saved after it.
spec fn keeps_acceptance<Value: Owned + Copy + Equal>(
  form: Form<Value, Int, Int>,
  earlier: Form<Value, Int, Int>,
  copies: [Form<Value, Int, Int>],
) -> Bool {
  identical(form.last_accepted(), earlier.last_accepted())
    and if earlier.is_saved_as_accepted()
        and every kept in copies { earlier.acceptance_survives(kept) } {
          form.is_saved_as_accepted()
        }
}

// A suggestion can become the saved value.
spec fn can_change_saved_state<Value: Owned + Copy + Equal>(step: Step<Value>) -> Bool {
  step is :accept(_) | :mark_saved(_) | :suggest(_, _, _)
}

spec fn never_changes_saved_state<Value: Owned + Copy + Equal>(steps: [Step<Value>]) -> Bool {
  every step in steps { not can_change_saved_state(step) }
}

// Whether each part that's still there has kept the saved state that `mark_saved` gave it, if that
// call came after all the copies were taken.
spec fn keeps_marks_made_after<Value: Owned + Copy + Equal>(
  copies: [Form<Value, Int, Int>],
  form: Form<Value, Int, Int>,
  earlier: Form<Value, Int, Int>,
) -> Bool {
  every marked: Form<Value, Int, Int> {
    every part: Part {
      if form.has(part) { keeps_mark_made_after(copies, form, earlier, marked, part) }
    }
  }
}

spec fn keeps_mark_made_after<Value: Owned + Copy + Equal>(
  copies: [Form<Value, Int, Int>],
  form: Form<Value, Int, Int>,
  earlier: Form<Value, Int, Int>,
  marked: Form<Value, Int, Int>,
  part: Part,
) -> Bool {
  if earlier.is_saved_from_last_mark(marked, part)
      and every kept in copies { kept.save_count() < marked.save_count() } {
    form.is_saved_from_last_mark(marked, part)
  }
}

// Whether each spent handle that finds a part found it before, or finds it in one of the copies.
spec fn only_revives_from<Value: Owned + Copy + Equal>(
  form: Form<Value, Int, Int>,
  earlier: Form<Value, Int, Int>,
  copies: [Form<Value, Int, Int>],
) -> Bool {
  every part: Part {
    if earlier.has_spent(part) and form.has(part) {
      earlier.has(part) or any kept in copies { kept.has(part) }
    }
  }
}

fn active_value(form: TextForm, field: Field) -> Text? {
  if form.is_active(field) { try form.value(field) } else { none }
}

// Say that some steps change, remove or switch off a field that a ticket's check reads. Then its
// verdict changes nothing, whatever steps come later, even ones that put the field back.
pub fn late_verdict_is_ignored(
  edit form: TextForm,
  ticket: Ticket<Text, Int>,
  field: Field,
  steps: [Step<Text>],
  later_steps: [Step<Text>],
  copies: [TextForm],
  verdict: Verdict<Int>,
) -> ProofOnly<Bool> {
  claim result

  spec reads_field = form.has_issued(ticket) and form.sources_of(ticket).has(:field(field))
  spec value = active_value(form, field)
  apply_all(edit form, steps, copies)
  spec has_changed = active_value(form, field) != value
  apply_all(edit form, later_steps, copies)

  spec before = form
  was_taken = form.settle(ticket, verdict)
  proof_only(if reads_field and has_changed { not was_taken and identical(form, before) })
}

// A form after the first steps, and after the later ones too.
pub data Stages { changed: TextForm, last: TextForm, was_taken: Bool }

// The same goes for a column whose entries change, as when a row is edited, added or removed. This
// returns its stages, since the prover can't yet follow `entries_for` inside a `proof_only`.
pub fn late_verdict_on_column_is_ignored(
  edit form: TextForm,
  ticket: Ticket<Text, Int>,
  column: Source,
  steps: [Step<Text>],
  later_steps: [Step<Text>],
  copies: [TextForm],
  verdict: Verdict<Int>,
) -> Stages {
  spec reads_column = (old form).has_issued(ticket) and (old form).sources_of(ticket).has(column)

  claim if reads_column and result.changed.entries_for(column) != (old form).entries_for(column) {
    not result.was_taken and identical(form, result.last)
  }

  apply_all(edit form, steps, copies)
  changed = copy form
  apply_all(edit form, later_steps, copies)
  last = copy form
  Stages { changed, last, was_taken: form.settle(ticket, verdict) }
}

// An undo or a redo, with the steps that come before and after it.
pub data Undo<Value: Owned + Copy + Equal> {
  steps: List<Step<Value>>,
  kept: Form<Value, Int, Int>,
  later_steps: List<Step<Value>>,
  copies: List<Form<Value, Int, Int>>,
}

// No verdict that was asked for before an undo or a redo counts after it, whatever else happens.
pub fn undone_verdict_is_ignored<Value: Owned + Copy + Equal>(
  edit form: Form<Value, Int, Int>,
  ticket: Ticket<Value, Int>,
  undo: Undo<Value>,
  verdict: Verdict<Int>,
) -> Bool {
  claim if (old form).has_issued(ticket) { not result }

  apply_all(edit form, undo.steps, undo.copies)
  form.restore(undo.kept)
  apply_all(edit form, undo.later_steps, undo.copies)
  form.settle(ticket, verdict)
}

// This is here so that that law is proved for Text, and for values that can hold a NaN.
pub fn undo_text_and_setting(
  take text: (TextForm, Ticket<Text, Int>, Undo<Text>),
  take setting: (Form<Setting, Int, Int>, Ticket<Setting, Int>, Undo<Setting>),
  verdict: Verdict<Int>,
) {
  _ = undone_verdict_is_ignored(edit text.0, text.1, text.2, verdict)
  _ = undone_verdict_is_ignored(edit setting.0, setting.1, setting.2, verdict)
}

// After an undo or a redo, nothing is pending until `validate` is called, and then the form only
// waits for the new tickets that it returns.
pub fn restore_leaves_nobody_waiting(
  edit form: TextForm,
  kept: TextForm,
  steps: [Step<Text>],
  copies: [TextForm],
  outcomes: Map<Int, Outcome<Int>>,
) -> (Bool, List<Ticket<Text, Int>>) {
  claim if never_validates(steps) { not result.0 and form.only_waits_for(result.1) }
  claim every ticket in result.1 { not (old form).has_issued(ticket) }

  form.restore(kept)
  apply_all(edit form, steps, copies)
  was_pending = form.is_pending(forms.root)
  (was_pending, form.validate((rule, _) => outcomes.get(rule) else :deferred))
}

// Once a part has had a handle, no later part gets it, whatever is removed, undone or redone.
pub fn handle_is_never_reused(
  edit form: TextForm,
  steps: [Step<Text>],
  last_step: Step<Text>,
  copies: [TextForm],
) -> Part? {
  claim if succeeds and result is some(added) { not (old form).has(added) }

  apply_all(edit form, steps, copies)
  apply(edit form, last_step, copies)
}

// A part that's undone stays gone, until a copy that has it is restored.
pub fn undone_handle_finds_nothing(
  edit form: TextForm,
  part: Part,
  kept: TextForm,
  steps: [Step<Text>],
  copies: [TextForm],
) {
  spec is_undone = (old form).has(part) and not kept.has(part)

  claim if is_undone and form.has(part) {
    any other in copies { other.has(part) }
  }

  form.restore(kept)
  apply_all(edit form, steps, copies)
}

// Whichever form a ticket came from, its verdict only counts if it's about this form's rule and its
// present values.
pub fn settle_any_ticket(
  edit form: TextForm,
  ticket: Ticket<Text, Int>,
  verdict: Verdict<Int>,
) -> Bool {
  claim if result { (old form).would_ask(ticket) }

  form.settle(ticket, verdict)
}

// A verdict that a row was waiting for still counts after any row of its list has moved.
pub fn settle_after_move(
  edit form: TextForm,
  ticket: Ticket<Text, Int>,
  row: Group,
  to: Int,
  verdict: Verdict<Int>,
) -> Bool {
  claim if (old form).is_waiting_for(ticket) and (old form).is_in_list_of(ticket.part, row) {
    result
  }

  form.move_row(row, to) catch _ {}
  form.settle(ticket, verdict)
}

// A result is only built once every active check has passed and no objection stands, and from no
// inactive field.
pub fn submit_one_field(form: TextForm, field: Field) -> Submission<Text?, Int, Int> {
  claim (result is :ready(_)) == (form.has_passed() and not form.has_objections())
  claim if result is :ready(value) { value == active_value(form, field) }

  form.submit(values => values.get(field))
}

// Switch a section off, and nothing within it is in the way of a submission or shows in the result.
pub fn submit_without(
  edit form: TextForm,
  section: Part,
  field: Field,
  rows: Rows,
) -> Submission<(Text?, List<Group>), Int, Int> {
  claim if succeeds {
    match result {
      :ready((value, shown)) => (if (old form).is_within(:field(field), section) { value is none })
        and every row in shown { not (old form).is_within(:group(row), section) }
      :blocked(obstacles) => every obstacle in obstacles {
        not (old form).is_within(obstacle.part, section)
      }
    }
  }

  form.set_enabled(section, false)
  form.submit(values => (values.get(field), values.rows(rows)))
}

// Two sends are never out at once. Until the first is answered, another is busy, whatever is
// undone.
pub fn second_send_is_busy(edit form: TextForm, steps: [Step<Text>], copies: [TextForm]) -> Bool {
  claim if never_answers(steps) { result }

  if form.send(_ => 0) is not :sent(_, _) { return true }
  apply_all(edit form, steps, copies)
  form.send(_ => 0) is :busy
}

// A receipt is only answered once, so it can't end a later send.
pub fn second_answer_is_ignored(
  edit form: TextForm,
  receipt: Receipt<Text>,
  is_accepted: Bool,
  steps: [Step<Text>],
  copies: [TextForm],
) -> Bool {
  claim result

  was_taken = if is_accepted { form.accept(receipt) } else { form.reject(receipt) }
  if not was_taken { return true }
  apply_all(edit form, steps, copies)
  not form.accept(receipt) and not form.reject(receipt)
}

// After an acceptance, whatever differs from what was sent is dirty until it's saved again.
pub fn unsent_change_is_dirty(
  edit form: TextForm,
  steps: [Step<Text>],
  later_steps: [Step<Text>],
  copies: [TextForm],
  part: Part,
) -> ProofOnly<Bool> {
  claim result

  spec sent = form
  :sent(_, receipt) = form.send(_ => 0) else return proof_only(true)
  apply_all(edit form, steps, copies)
  if not form.accept(receipt) { return proof_only(true) }
  prove identical(form.last_accepted(), some(receipt)) and form.is_saved_as_accepted()
  spec is_never_saved = never_saves(later_steps)
    and every kept in copies { form.acceptance_survives(kept) }
  apply_all(edit form, later_steps, copies)

  is_dirty = form.is_dirty(part)
  proof_only(if is_never_saved and form.differs_at(sent, part) { is_dirty })
}

// Once an edit has been marked saved, no suggestion changes its field, whatever is then reset or
// undone, so long as the field stays in the form.
pub fn saved_typing_is_never_replaced(
  edit form: TextForm,
  field: Field,
  top: Part,
  steps: [Step<Text>],
  copies: [TextForm],
  value: Text,
  from: [(Field, Text)],
) -> ProofOnly<Bool> {
  claim if succeeds { result }

  was_edited = form.is_edited(field)
  spec is_saved = form.is_within(:field(field), top)
  form.mark_saved(top)
  has_stayed = apply_while_present(edit form, :field(field), steps, copies)

  spec before = form
  was_taken = form.suggest(field, value, from)
  proof_only(
    if was_edited and is_saved and has_stayed { not was_taken and identical(form, before) }
  )
}

// The same goes for an edit that was sent and accepted, whatever happened while the send was out.
pub fn accepted_typing_is_never_replaced(
  edit form: TextForm,
  field: Field,
  steps: [Step<Text>],
  later_steps: [Step<Text>],
  copies: [TextForm],
  value: Text,
  from: [(Field, Text)],
) -> ProofOnly<Bool> {
  claim if succeeds { result }

  was_edited = form.is_edited(field)
  :sent(_, receipt) = form.send(_ => 0) else return proof_only(true)
  apply_all(edit form, steps, copies)
  if not form.accept(receipt) or not form.has(field) { return proof_only(true) }
  has_stayed = apply_while_present(edit form, :field(field), later_steps, copies)

  spec before = form
  was_taken = form.suggest(field, value, from)
  proof_only(if was_edited and has_stayed { not was_taken and identical(form, before) })
}

// However I go back to copies from before a save, a part that stays in the form keeps that save,
// and is dirty if it differs from it.
pub fn undo_keeps_save(
  edit form: TextForm,
  top: Part,
  part: Part,
  steps: [Step<Text>],
  copies: [TextForm],
) -> ProofOnly<Bool> {
  claim if succeeds { result }

  // No call lowers the count, so this is so of every copy that has been made so far.
  spec are_earlier = every kept in copies { kept.save_count() <= form.save_count() }
  form.mark_saved(top)
  spec saved = form
  spec is_last_save = form.is_within(part, top) and never_changes_saved_state(steps)
  if not apply_while_present(edit form, part, steps, copies) { return proof_only(true) }

  is_dirty = form.is_dirty(part)
  proof_only(
    if are_earlier and is_last_save {
      form.is_saved_from_last_mark(saved, part) and if form.differs_at(saved, part) { is_dirty }
    }
  )
}

// This is here so that the claims on saving and resetting are proved for floats too, where a NaN
// doesn't equal itself.
pub fn reset_and_save(edit form: Form<F64, Int, Int>, part: Part) {
  form.reset_fields(part)
  form.mark_saved(part)
}

// These two are here so that the claims of the calls that they make are proved for Text.
pub fn read_status(form: TextForm, part: Part) -> (List<Int>, Bool) {
  (form.errors(part), form.is_pending(part))
}

pub fn read_result(
  form: TextForm,
  field: Field,
  parent: Group,
  name: Str,
) -> Submission<(Text, Text, Group?, Rows?), Int, Int> {
  form.submit(
    values => (
      values.value(field),
      values.value_in(parent, name),
      values.find_group(parent, name),
      values.find_rows(parent, name),
    )
  )
}
