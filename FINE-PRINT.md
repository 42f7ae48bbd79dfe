# Fine print
This page continues [README.md](README.md) with the details to look up. [NOTES.md](NOTES.md) has the rules that must always hold, and the few others that neither page gives.

## Receipts and objections
- `send` returns `:busy`, `:blocked(obstacles)` or `:sent(result, receipt)`, and the result has to own what it holds. `submit` and `can_submit` ignore a send that's out.
- `accept` and `reject` return true, unless the receipt has already been answered. Then they change nothing.
- `accept` saves the value, switch and order of rows of each part that the form had at the send, active or not. A field is edited if it has changed since, other than by a suggestion.
- A receipt's `find_field`, `find_group`, `find_rows` and `find_row(rows, position)` find a part that was active at the send, by the name or position that it had then. Positions count only active rows, from 0.
- An objection comes after its part's checks among the errors and obstacles, and blocks both `submit` and `send`. A row keeps its objections when it moves.
- An objection is lifted for good when its part is removed, stops being active or is rechecked, or when any copy is restored. It's also lifted when anything in its part changes, active or not: a value, a switch, which parts there are, or the order of rows.
- An objection is ignored if any of those has happened since the send, even if it was put back, or if its part wasn't active at the send.

## Suggestions and saved values
- A field that was typed back to what it held is still typed. Any other field takes a suggestion, even if it's inactive or visited, and a removed one refuses it.
- Checks, tickets, objections and the result treat a suggestion like any other change of value. If the field would take it but already holds an equal value, the call returns true and changes nothing.
- A look-up returns false if a field that it names has been removed, or doesn't equal that value now. That field may be inactive, or have been changed and put back.
- A suggestion doesn't become the saved value if it names a typed or dirty field, or if the saved value came from an acceptance and hasn't been marked saved since. The field is then dirty while the two differ, and a reset puts the saved value back. The same goes for one that's taken while a send is out, once that send is accepted.

## What a restore keeps
- The form gets the copy's parts, names, values, order of rows, switches, visits and checks, and except as below, its edits and saved state. A handle finds its own part if the copy has it, and otherwise acts as a removed part's does.
- A send that's out stays out, and its receipt can still be answered. A copy never brings a send or an objection back.
- A part that's in both keeps the form's saved state, if it was marked saved after the copy was taken and no acceptance has saved it since. A field that's in both stays typed for good if it was.
- If the copy is from before the latest acceptance, that acceptance comes again for the other parts. A part that it lacked has the copy's saved state, so it may look clean although it differs from what an earlier send had accepted.
- Across a save or an acceptance, it's an edit to undo or redo typing, or to undo a reset that changed the field. That includes a redo of changes that were undone before the send. It's no edit to undo or redo just suggestions, except that a field that's edited in the copy then stays edited.

## Other forms
A form can't always tell another form's handles, tickets and receipts from its own, and a copy that's edited or validated separately is another form. Its handle may find an unrelated part. Its ticket is taken if it has the same number, check, rule and values as the one that's awaited. Its receipt is taken if it has the same number, parts, names, switches, order of rows and values as the one that's out.

Two values that each hold a NaN count as the same there. To tell them apart, give their type an `equals` that compares the floats' `bits()`, as tests/floats.tests does.

## Speed
- `set` and `suggest` take constant time, apart from a look at each field that a suggestion names.
- `validate` and `submit` look at every check and all that it reads, which took about 0.1 s for 200,000 fields. So a check on a column in each of its rows is quadratic, and took 0.5 s for 2,000 rows. In a long list, put one check on the list instead.
- Moving or removing a part, or finding a row's `path`, takes time in proportion to its list or group. The paths of all of 200,000 rows took 2.4 s.
- Reading the errors of a part that has an objection looks at all that's in it.
- Copying, restoring, sending and answering take time in proportion to the form and the objections. Each took about 0.2 s or less for 200,000 rows. The form keeps its latest send and its latest accepted one, which its copies and receipts share.
- Each part lists the parts that it's inside, so deep nesting adds to a form's size. Sending 4,000 nested groups took 0.2 s.
