# Notes

## Open questions about the spec
- Is it an edit to undo a reset across a save, if the reset only took back a suggestion? It's taken
  to be, as it already is across an acceptance. So once that's saved, the field is typed for good,
  although nobody typed in it.

## Rules that must always hold
1. A late answer never counts. Once a field that a ticket depended on has changed or disappeared,
   its verdict changes nothing, even if the field was put back as it was.
2. I never get a submitted value while an active check has failed, is pending, or hasn't seen the
   values as they are now, or while an objection stands. The same goes for a sent value.
3. When I can't submit, I'm told everything that's in the way, and when nothing is, I can submit.
4. Moving a row never loses or mixes up anyone's values, errors or tickets.
5. A section that's switched off neither blocks my submission nor leaks into it, and what I typed
   there is still there when it comes back, unless I undo it.
6. An answer that's still good is never thrown away because I edited something else. An undo or a
   redo isn't such an edit.
7. No verdict that I asked for before an undo or a redo ever counts after it, even for values that
   hold a NaN. That covers every ticket, but a receipt can still be answered.
8. After an undo or a redo, the form never waits for a verdict until `validate` has given me a new
   ticket for it.
9. However I undo and redo, a handle finds its own part or nothing.
10. Two sends are never out at once, however I undo.
11. After an acceptance, a value, switch or list that differs from what it was at that send is dirty
    until it's saved again, however I undo.
12. An objection never shows on a part that has changed since it was sent.
13. A suggestion never changes a field that's typed, or the value of any other field. A field is
    typed while it's edited, and for good once an edit to it has been marked saved or accepted.
14. A suggestion is never taken if a field that it names no longer holds the value that I used.
15. An undo or a redo never takes back my save of a part that has stayed in the form.

## Other rules that a user would notice
- Values are compared with `==`. Setting a field to an equal value isn't a change, so 0.0 doesn't
  replace -0.0, and a Set doesn't replace one with the same items in another order. Setting a value
  that holds a NaN is always a change, and leaves the field dirty until it's saved or reset.
- A changed field's errors vanish at once, and its checks are unchecked until the next `validate`.
- Switching a section off voids its tickets, even if it comes back before the verdict does. Once
  it's back on, all its checks run again.
- A check counts while its owner is active, and sees an inactive or removed field as absent.
- A check on the order of rows can't be inside them.
- A verdict may be dropped although its inputs are the same, and its check then runs again. That
  happens when a check reads a field that's set or switched while it's inactive, when an inactive
  row of a column is removed, and when a row that lacks the column's field gains or loses another
  part.
- A field in an inactive section can still be set, and counts toward dirty, edited and visited.
- Adding, moving or removing a row, or switching a part, makes a form dirty until `mark_saved`, even
  while it's being laid out. Adding or removing a named part is layout, and doesn't.
- A part that's added after a visit to its group or list isn't visited. A part that's removed takes
  its own edits and visits with it.
- Adding, removing or switching any row of a list counts as a change to each of its columns.
- Names are unique within a group, and can be any text, so two parts can have the same `path` if a
  name is empty or has a dot or a bracket. The root can't be removed or switched off.
- An undo or a redo is a call of `restore`. The form gets all that the copy has, except that every
  check is unchecked, and it never repeats a ticket's number or a handle. It also keeps its own send
  and not the copy's, has no objections, and takes the latest acceptance again if the copy is older.
  Its later saves and its typed fields stay too, as README.md says.
- The saved value that a restore keeps can be a suggestion that came after the `mark_saved`. A copy
  from before that save is then dirty, even if it holds what was marked saved.
- Assigning a copy over a form starts another form, and so does editing or validating a copy
  separately. A form takes another form's ticket if it has the same number, check, rule and values
  as the one that's awaited. Two values that each hold a NaN count as the same there.
- A form takes another form's receipt if it has the same number, and the same parts, names, switches,
  order of rows and values, as the one that's out.
- Only `recheck` asks for a part to be checked again. Canceling a ticket lifts no objection.
- A reset that changes a field after a send is a change made after the send, so the field is edited
  once that send is accepted.
- A redo of changes that were undone before a send counts as an edit once that send is accepted.
- Only the latest acceptance comes again on a restore, so rule 11 is about that one. A part that it
  lacked keeps the copy's saved state, unless it keeps a later `mark_saved`.
- A field that a suggestion names is dirty just when `is_dirty` says so of that field, so its own
  unsaved switch counts, and its section's doesn't.
- A suggestion is compared with `==` too, so one that holds a NaN is always a change, and one that
  was looked up from a NaN is never taken. A change by a suggestion voids tickets and lifts
  objections, as any other does.
- An acceptance saves the edits that were in its send. A field that was only edited afterward takes
  suggestions again once it's reset.
