// What a form was like when it was sent.

import ./parts { Field, Group, Part, Rows }
import ./tree { Tree }

// Stands for one send. Its copies share what was sent, so they're cheap.
pub type Receipt<Value: Owned + Copy + Equal> {
  // Each of a form's receipts has a higher number than the one before.
  pub readonly number: Int,
  sent: Frozen<Snapshot<Value>>,
}

type Snapshot<Value: Owned + Copy + Equal> {
  tree: Tree<Value>,
  // Each active row by its list and its position among the active ones, to save a search.
  active_rows: Map<(Rows, Int), Group>,
}

// As with a ticket, a number isn't enough, since a form that replaces another starts its numbers
// again.
pub Receipt<Value: Owned + Copy + Equal> is Equal {
  fn equals(self, other: Receipt<Value>) -> Bool {
    @number == other.number and @sent.tree.looks_like(other.sent.tree)
  }
}

pub fn of_tree<Value: Owned + Copy + Equal>(
  tree: Tree<Value>,
  active: [Part],
  number: Int,
) -> Receipt<Value> {
  var active_rows = Map<(Rows, Int), Group>()
  for part in active {
    :rows(rows) = part else continue
    for position, row in tree.rows(rows).filter(listed => tree.is_enabled(:group(listed))) {
      active_rows[(rows, position)] = row
    }
  }

  Receipt { number, sent: Frozen.of(Snapshot { tree, active_rows }) }
}

internal fn Receipt.tree(self) -> read Tree<Value> { @sent.tree }

// Each of these finds a part by where it was at the send, and only if it was active then.

pub fn Receipt.find_field(self, parent: Group, name: Str) -> Field? {
  if @active_child(parent, name) is some(:field(field)) { field } else { none }
}

pub fn Receipt.find_group(self, parent: Group, name: Str) -> Group? {
  if @active_child(parent, name) is some(:group(group)) { group } else { none }
}

pub fn Receipt.find_rows(self, parent: Group, name: Str) -> Rows? {
  if @active_child(parent, name) is some(:rows(rows)) { rows } else { none }
}

// The position counts only the rows that were active, from 0.
pub fn Receipt.find_row(self, rows: Rows, position: Int) -> Group? {
  try @sent.active_rows.get((rows, position))
}

fn Receipt.active_child(self, parent: Group, name: Str) -> Part? {
  child = try @sent.tree.child(parent, name)
  if @sent.tree.is_active(child) { child } else { none }
}
