// What the person has edited, and what differs from the saved state.

part of tree

pub fn Tree.is_edited(self, top: Part) -> Bool {
  claim if top is :field(field) { @is_typed(field) == (result or @has_saved_edit(field)) }

  prove every part: Part {
    if top is :field(_) and @is_within(part, top) { part == top }
  } by {
    if top is :field(field) { field_holds_nothing(self, field, part) }
  }

  @subtree(top).any(part => @nodes[part].content is :field(entry) and entry.change == :edited)
}

pub fn Tree.is_dirty(self, top: Part) -> Bool { @subtree(top).any(part => @nodes[part].is_dirty()) }

fn Node.is_dirty(self) -> Bool { @is_enabled != @saved.is_enabled or @has_dirty_content() }

fn Node.has_dirty_content(self) -> Bool {
  match (@content, @saved.content) {
    // Only a changed value is compared, since one that holds a NaN doesn't equal its saved copy.
    (:field(entry), :field(value, _)) => entry.change != :unchanged and entry.value != value
    (:rows(list), :rows(order)) => list.order != order
    else => false
  }
}

// A typed field takes no suggestion.
fn Entry.is_typed(self) -> Bool { @change == :edited or @has_saved_edit }

fn Node.is_typed_or_dirty(self) -> Bool {
  @is_dirty() or (@content is :field(entry) and entry.is_typed())
}

// Makes a field typed for good.
fn Node.keep_typed(edit self) {
  if edit @content is :field(entry) { entry.has_saved_edit = true }
}
