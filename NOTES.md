# Notes

## Open questions about the spec
- **Has a field "disappeared" when its section becomes inactive?** We take it that it has. Its
  tickets are void, even if the section comes back before the verdict does.
- **Does a check still count when a field that it reads is inactive or removed?** We take it that it
  does, for as long as the part that it was added to is active. It sees that field as absent and
  decides for itself, since skipping it could let "give a phone or an e-mail" through with neither.
- **What of a check that depends on the order of rows?** It has to run again after a move, but rows
  have to keep their errors and tickets. So such a check can go anywhere but inside those rows.

## Rules that must always hold
1. A late answer never counts. Once a field that a ticket depended on has changed or disappeared,
   its verdict changes nothing, even if the field was put back as it was.
2. I never get a submitted value while an active check has failed, is pending, or hasn't seen the
   values as they are now.
3. When I can't submit, I'm told everything that's in the way, and when nothing is, I can submit.
4. Moving a row never loses or mixes up anyone's values, errors or tickets.
5. A section that's switched off neither blocks my submission nor leaks into it, and what I typed
   there is still there when it comes back.
6. An answer that's still good is never thrown away because I edited something else.

## Other rules that a user would notice
- Values are compared with `==`. Setting a field to an equal value isn't a change, so 0.0 doesn't
  replace -0.0. Setting a value that holds a NaN is always a change, and leaves the field dirty
  until it's saved or reset.
- A changed field's errors vanish at once, and its checks are unchecked until the next `validate`.
- A section that's switched back on has all its checks run again.
- A field in an inactive section can still be set, and counts toward dirty, edited and visited.
- Adding, moving or removing a row, or switching a part, makes a form dirty until `mark_saved`, even
  while it's being laid out. Adding or removing a named part doesn't.
- Adding, removing or switching any row of a list counts as a change to each of its columns. So does
  adding or removing a part in a row that lacks the column's field.
- A ticket from another form, or from a copy that has since gone its own way, counts only if it has
  the same number, check, rule and values as the one that's awaited. There, two values that each
  hold a NaN count as the same, even if they're records that differ elsewhere.
- Names are unique within a group, and can be any text. The root can't be removed or switched off.
