// A part's saved state, which is what it's dirty against and what a reset puts back.

part of tree

type Saved<Value: Owned + Copy + Equal> {
  by: Saver,
  is_enabled: Bool,
  content: SavedContent<Value>,
}

// Who saved a part last. Until someone does, its saved state is how it was added. A mark is a call
// of `mark_saved`, and holds that call's number.
type Saver = nobody | mark(Int) | acceptance

// A group saves no members, since adding or removing one is layout.
type SavedContent<Value: Owned + Copy + Equal> = field(Value, Version) | group | rows(List<Group>)

// Where a value comes in its field's history.
type Version {
  changed_at: Int,
  // When a `set` or a reset last changed the field.
  edited_at: Int,
}

// Any change after the last edit was a suggestion.
fn Version.is_suggestion(self) -> Bool { @changed_at > @edited_at }

// Whether the two go back to the same edit, and a suggestion has followed it in either. After an
// undo, the saved one can be the later.
fn Version.differs_only_by_suggestions(self, other: Version) -> Bool {
  @edited_at == other.edited_at and (@is_suggestion() or other.is_suggestion())
}

// The saved state of a part that has just been added.
inline fn Saved.new(content: Content<Value>) -> Saved<Value> {
  Saved { by: :nobody, is_enabled: true, content: content.to_saved(0) }
}

// Saves a node's switch and content. They're passed separately, since a node that passed itself
// would be copied.
inline fn Saved.record(
  edit self,
  by: Saver,
  is_enabled: Bool,
  content: Content<Value>,
  changed_at: Int,
) {
  @by = by
  @is_enabled = is_enabled
  if content is not :group(_) { @content = content.to_saved(changed_at) }
}

inline fn Content.to_saved(self, changed_at: Int) -> SavedContent<Value> {
  match self {
    :field(entry) => :field(entry.value, Version { changed_at, edited_at: entry.edited_at })
    :group(_) => :group
    :rows(list) => :rows(list.order)
  }
}

// Works out how a field stands to a saved value that comes from another time in its history.
fn Node.compare_with_saved(edit self) {
  if edit @content is :field(entry) and @saved.content is :field(value, version) {
    entry.change = entry.change_since(value, version, @changed_at)
  }
}

fn Entry.change_since(self, saved_value: Value, saved: Version, changed_at: Int) -> Change {
  // No two changes have the same time, but a copy that was edited separately may have used the same
  // time for another value.
  if changed_at == saved.changed_at and is_same(@value, saved_value) { return :unchanged }

  // Undoing a suggestion may have brought an edit back.
  if @change == :edited { return :edited }

  now = Version { changed_at, edited_at: @edited_at }
  if now.differs_only_by_suggestions(saved) { :suggested } else { :edited }
}

// Puts a suggestion in place of a field's saved value. That isn't a save, so `by` stays.
fn Saved.take_suggestion(edit self, take value: Value, time: Int) {
  :field(saved_value, version) = edit @content else panic("only a field takes a suggestion")

  // Any edit since the save has been reset, or the field would be typed. So `edited_at` stays, and
  // going back to a copy from before the save doesn't count as undoing that edit.
  saved_value = value
  version.changed_at = time
}

// Whether it comes from a later call of `mark_saved` than the first `save_count` of them.
fn Saved.is_marked_after(self, save_count: Int) -> Bool {
  @by is :mark(number) and number > save_count
}
