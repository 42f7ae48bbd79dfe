# Notes

## Open questions about the spec
- **Has a field "disappeared" when its section becomes inactive?** We take it that it has. Its
  tickets are void, even if the section comes back before the verdict does.
- **Does a check still count when a field that it reads is inactive or removed?** We take it that it
  does, for as long as the part that it was added to is active. It sees that field as absent and
  decides for itself, since skipping it could let "give a phone or an e-mail" through with neither.
- **What of a check that depends on the order of rows?** It has to run again after a move, but rows
  have to keep their errors and tickets. So such a check can go anywhere but inside those rows.
- **Must a form refuse every ticket that another form, or an undone copy, issued?** We take such a
  ticket if it has the same number, check, rule and values as the one that's awaited. Two values
  that each hold a NaN count as the same there, even records that differ elsewhere, so a value can
  be submitted on another's verdict. README.md says how a caller avoids that. To rule it out, every
  `validate` would have to take a fresh id from its caller, or use randomness.
- **May a verdict be dropped although its inputs are the same?** We take it that it may, and that
  asking again is harmless. It happens when a check reads a field that's set or switched while it's
  inactive, when an inactive row of a column is removed, and when a row that lacks the column's
  field gains or loses another part. Keeping it would need a history of what each check could see.
- **Should adding or removing a named part make a form dirty?** We take it to be layout, so it
  doesn't, although it can change the result. Otherwise every new form would start dirty.

## Rules that must always hold
1. A late answer never counts. Once a field that a ticket depended on has changed or disappeared,
   its verdict changes nothing, even if the field was put back as it was.
2. I never get a submitted value while an active check has failed, is pending, or hasn't seen the
   values as they are now.
3. When I can't submit, I'm told everything that's in the way, and when nothing is, I can submit.
4. Moving a row never loses or mixes up anyone's values, errors or tickets.
5. A section that's switched off neither blocks my submission nor leaks into it, and what I typed
   there is still there when it comes back.
6. An answer that's still good is never thrown away because I edited something else.

## Other rules that a user would notice
- Values are compared with `==`. Setting a field to an equal value isn't a change, so 0.0 doesn't
  replace -0.0, and a Set doesn't replace one with the same items in another order. Setting a value
  that holds a NaN is always a change, and leaves the field dirty until it's saved or reset.
- A changed field's errors vanish at once, and its checks are unchecked until the next `validate`.
- A section that's switched back on has all its checks run again.
- A field in an inactive section can still be set, and counts toward dirty, edited and visited.
- Adding, moving or removing a row, or switching a part, makes a form dirty until `mark_saved`, even
  while it's being laid out.
- A part that's added after a visit to its group or list isn't visited. A part that's removed takes
  its own edits and visits with it.
- Adding, removing or switching any row of a list counts as a change to each of its columns.
- Names are unique within a group, and can be any text, so two parts can have the same `path` if a
  name is empty or has a dot or a bracket. The root can't be removed or switched off.
