// The view of a form that its result is built from. It shows nothing that's inactive.

import ./parts { Field, Group, Handle, Rows }
import ./tree { Tree }

pub type Values<Value: Owned + Copy + Equal> { tree: read Tree<Value> }

// A result needed a field that's inactive or isn't in the form. The path is none if it was removed.
pub data Absent { path: Text? }

pub Absent is Shown {
  fn text(self) -> Text {
    "the result needs {@path else "a removed field"}, which isn't an active field"
  }
}

pub fn of_tree<Value: Owned + Copy + Equal>(tree: Tree<Value>) -> Values<Value> { Values { tree } }

pub fn Values.is_active(self, handle: any Handle) -> Bool { @tree.is_active(handle.part()) }

// Returns none if the field is inactive or has been removed.
pub fn Values.get(self, field: Field) -> Value? { @tree.active_value(field) }

// Like `get`, for a field that the result can't do without.
pub fn Values.value(self, field: Field) -> Value fails Absent {
  @get(field) else fail Absent { path: @tree.path(:field(field)) }
}

// Like `get`, but by name, which suits a row's fields.
pub fn Values.get_in(self, parent: Group, name: Str) -> Value? {
  @get(try @tree.find_field(parent, name))
}

// Like `value`, but by name.
pub fn Values.value_in(self, parent: Group, name: Str) -> Value fails Absent {
  @get_in(parent, name) else fail Absent {
    path: @tree.path(:group(parent))
      .map(outer => if outer.is_empty() { "{name}" } else { "{outer}.{name}" }),
  }
}

// Returns a list's active rows, in order.
pub fn Values.rows(self, rows: Rows) -> List<Group> {
  @tree.rows(rows).filter(row => @is_active(row))
}

// Returns none unless the group is active.
pub fn Values.find_group(self, parent: Group, name: Str) -> Group? {
  group = try @tree.find_group(parent, name)
  if @is_active(group) { group } else { none }
}

// Returns none unless the list is active.
pub fn Values.find_rows(self, parent: Group, name: Str) -> Rows? {
  rows = try @tree.find_rows(parent, name)
  if @is_active(rows) { rows } else { none }
}
