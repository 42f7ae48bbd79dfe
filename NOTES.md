# Notes

## Rules that must always hold
1. A late answer never counts. A ticket's verdict changes nothing once a field that it depended on
   has changed or disappeared, even if the field was put back as it was, or once I've undone or
   redone anything, even for values that hold a NaN.
2. An answer that's still good is never thrown away because I edited something else.
3. After an undo or a redo, the form never waits for a verdict until `validate` has given me a new
   ticket for it.
4. I get a submitted or sent value only when nothing is in the way: no active check has failed, is
   pending, or hasn't seen the values as they are now, and no objection stands. When nothing is, I
   can submit, and otherwise I'm told everything that's in the way.
5. Moving a row never loses or mixes up anyone's values, errors or tickets.
6. A section that's switched off neither blocks my submission nor leaks into it, and what I typed
   there is still there when it comes back, unless I undo it.
7. However I undo and redo, a handle finds its own part or nothing.
8. Two sends are never out at once, however I undo, and the one that's out can still be answered.
9. An undo or a redo never takes back what's saved. A part that has stayed in the form keeps my save
   of it, and a value, switch or list that differs from what it was at the latest accepted send is
   dirty until it's saved again.
10. An objection never shows on a part that has changed since it was sent.
11. A suggestion never changes a field that's typed, or the value of any other field. A field is
    typed while it's edited, and for good once an edit to it has been marked saved or accepted.
12. A suggestion is never taken if a field that it names no longer holds the value that I used.

## Other rules that a user would notice
- Setting a field to a value that only equals its own isn't a change, so 0.0 doesn't replace -0.0,
  and a Set doesn't replace one with the same items in another order.
- Setting or suggesting a value that holds a NaN is always a change. Setting one leaves the field
  dirty until it's saved or reset, and a suggestion that was looked up from one is never taken.
- A changed field's errors vanish at once, and its checks are unchecked until the next `validate`.
- Switching a section off voids its tickets, even if it comes back before the verdict does. Once
  it's back on, all its checks run again.
- A verdict may be dropped although its inputs are the same, and its check then runs again. That
  happens when a check reads a field that's set or switched while it's inactive, when any row of a
  column's list is added, removed or switched, even an inactive one, and when a row that lacks the
  column's field gains or loses another part.
- Canceling a ticket lifts no objection.
- A field in an inactive section can still be set, and counts toward dirty, edited and visited.
- Adding, moving or removing a row, or switching a part, makes a form dirty until `mark_saved`, even
  while it's being laid out. Adding or removing a named part is layout, and doesn't.
- A part that's added after a visit to its group or list isn't visited. A part that's removed takes
  its own edits and visits with it.
- Names are unique within a group, and can be any text, so two parts can have the same `path` if a
  name is empty or has a dot or a bracket. The root can't be removed or switched off.
- A field that a suggestion names is dirty just when `is_dirty` says so of that field, so its own
  unsaved switch counts, and its section's doesn't.
- An acceptance saves just the edits that were in its send. A field that's changed after the send,
  even by a reset, is edited once that's accepted. If it was only edited afterward, it takes
  suggestions again once it's reset.
- The saved value that a restore keeps can be a suggestion that came after the `mark_saved`. A copy
  from before that save is then dirty, even if it holds what was marked saved.
