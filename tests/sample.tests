// The forms, rules and helpers that the example tests share.

import forms { Field, Form, Group, Input, Outcome, Receipt, Rows, Ticket, root }

pub type Rule = required | min_size(Int) | equal | one_given | unique | rising | ask_server
pub type TextForm = Form<Text, Rule, Text>
pub type Meter = Form<F64, Rule, Text>

// A row with one field.
pub data Item { row: Group, code: Field }

pub fn add_item(edit form: TextForm, items: Rows, code: Str) -> Item {
  row = form.add_row(items)
  Item { row, code: form.add_field(row, "code", code) }
}

pub fn judge(rule: Rule, inputs: [Input<Text>]) -> Outcome<Text> {
  match rule {
    :required => unless(is_given(inputs[0]), "required")
    :min_size(size) => unless((inputs[0].value() else "").size >= size, "too short")
    :equal => unless(inputs[0] == inputs[1], "not equal")
    :one_given => unless(inputs.any(is_given), "give one")
    :unique =>
      unless(inputs[1].entries().count(entry => entry == inputs[0].value()) == 1, "repeated")
    :rising => unless(inputs[0].entries().filter_map(entry => entry).is_sorted(), "out of order")
    :ask_server => :deferred
  }
}

// Validates a form, and expects that to issue exactly one ticket.
pub fn only_ticket(edit form: TextForm) -> Ticket<Text, Rule> {
  [ticket] = form.validate(judge) else panic("expected one ticket")
  ticket
}

// Sends a form, and expects that to give a receipt.
pub fn send<Value: Owned + Copy + Equal>(edit form: Form<Value, Rule, Text>) -> Receipt<Value> {
  :sent(_, receipt) = form.send(_ => 1) else panic("expected a receipt")
  receipt
}

pub fn expect_ignored(edit form: TextForm, ticket: Ticket<Text, Rule>) {
  before = form.obstacles(root)
  expect not form.is_waiting_for(ticket)
  expect not form.settle(ticket, :passed) and not form.settle(ticket, :failed("late"))
  expect not form.cancel(ticket)
  expect form.obstacles(root) == before
}

fn is_given(input: Input<Text>) -> Bool { input.value() is some(text) and not text.is_empty() }

fn unless(is_fine: Bool, error: Str) -> Outcome<Text> {
  if is_fine { :passed } else { :failed(error) }
}
