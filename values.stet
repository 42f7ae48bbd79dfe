// The view of a form that its result is built from. It shows nothing that's inactive.

import ./parts { Field, Group, Handle, Rows }
import ./tree { Tree }

pub type Values<Value: Owned + Copy + Equal> { tree: read Tree<Value> }

// A result needed a field that's inactive or isn't in the form. The path is none if it was removed.
pub data Absent { path: Text? }

pub Absent is Shown {
  fn text(self) -> Text {
    "the result needs {@path else "a removed field"}, which isn't an active field"
  }
}

pub fn of_tree<Value: Owned + Copy + Equal>(tree: Tree<Value>) -> Values<Value> { Values { tree } }

pub fn Values.is_active(self, handle: any Handle) -> Bool { @tree.is_active(handle.part()) }

// Returns none if the field is inactive or has been removed.
pub fn Values.get(self, field: Field) -> Value? {
  claim if result is some(value) { @shows(field, value) } else { not @is_active(field) }

  @tree.active_value(field)
}

// Like `get`, for a field that the result can't do without.
pub fn Values.value(self, field: Field) -> Value fails Absent {
  claim if @is_active(field) { succeeds and @shows(field, result) } else { fails }

  @get(field) else fail Absent { path: @tree.path(:field(field)) }
}

// Like `get`, but by name, which suits a row's fields.
pub fn Values.get_in(self, parent: Group, name: Str) -> Value? {
  claim if @tree.find_field(parent, name) is some(field) {
    identical(result, @get(field))
  } else {
    result is none
  }

  @get(try @tree.find_field(parent, name))
}

// Like `value`, but by name.
pub fn Values.value_in(self, parent: Group, name: Str) -> Value fails Absent {
  claim if @get_in(parent, name) is some(value) {
    succeeds and identical(result, value)
  } else {
    fails
  }

  @get_in(parent, name) else fail Absent {
    path: @tree.path(:group(parent))
      .map(outer => if outer.is_empty() { "{name}" } else { "{outer}.{name}" }),
  }
}

// Returns a list's active rows, in order.
pub fn Values.rows(self, rows: Rows) -> List<Group> {
  claim every row: Group {
    result.has(row) == (@tree.rows(rows).has(row) and @is_active(row))
  }

  claim if not @is_active(rows) { result.is_empty() }

  prove every row in @tree.rows(rows) {
    if @is_active(row) { @is_active(rows) }
  }

  @tree.rows(rows).filter(row => @is_active(row))
}

// Returns none unless the group is active.
pub fn Values.find_group(self, parent: Group, name: Str) -> Group? {
  claim if result is some(found) {
    @is_active(found) and @tree.find_group(parent, name) == found
  }

  group = try @tree.find_group(parent, name)
  if @is_active(group) { group } else { none }
}

// Returns none unless the list is active.
pub fn Values.find_rows(self, parent: Group, name: Str) -> Rows? {
  claim if result is some(found) { @is_active(found) and @tree.find_rows(parent, name) == found }

  rows = try @tree.find_rows(parent, name)
  if @is_active(rows) { rows } else { none }
}

// Whether the field is active, and holds this value.
spec fn Values.shows(self, field: Field, value: Value) -> Bool {
  @tree.is_active(:field(field)) and identical(@tree.value(field), some(value))
}
