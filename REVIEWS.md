# Reviews

## 2027-01-06, at 4c96099
**No bug found.**

### What I tried
I read the code, ran the demo, and called the package from programs that aren't committed.
- 100,000 random sessions of 150 steps that mix typing, suggestions, rows, switches, resets, late and
  repeated verdicts, sends, answers and undos. Nothing invalid was sent, no two sends were out at
  once, no unsent typing was overwritten, and a form that differed from its accepted send was dirty.
- Tickets, sends, suggestions and resets with a NaN that's alone, or inside an optional, a Frozen, a
  Map or a recursive variant. Also odd names, extreme positions, and restoring a form to itself.
- From 2,000 to 200,000 rows, with as many named fields and three times as many objections. At the
  largest size, validating, settling all tickets, sending, answering and restoring each took under
  2 s. Reversing all the rows by `move_row` took 13 s, which is the cost that README.md gives.

### Gaps for the owner to decide
I saw each of these, and each could hurt a user. None breaks a written rule, and earlier tickets
chose 3 to 7. The likeliest harm comes first.

1. **A late suggestion erases typing that was saved.** Set a name to "Bo", call `mark_saved(root)` as
   an autosave would, and suggest "Ann". The field holds "Ann", nothing is dirty, and a reset keeps
   "Ann". After an acceptance in place of the save, "Bo" is replaced too, but the field is dirty.
   NOTES.md gives this rule, while README.md's Suggestions only says "it never overwrites an edit".
2. **Choosing the suggested value doesn't protect it.** Suggest "Oslo", set "Oslo", and suggest
   "Bergen". The field holds "Bergen", and is neither edited nor dirty.
3. **An undo past `mark_saved` looks clean.** Copy a form that holds "a", set "b", mark it saved, and
   restore the copy. It holds "a" and isn't dirty, though "b" is what was saved.
4. **An unrelated undo hides the server's objections.** Send, type in a note, undo that, and reject
   with "declined" on the card. `reject` returns true, nothing is in the way, and the same card can be
   sent again. The caller isn't told that the objection was dropped.
5. **Replacing a named field looks clean.** Have a coupon "A" accepted, remove the field, and add
   another called "coupon" that holds "B". The form isn't dirty after either step.
6. **A part that the latest acceptance lacked looks clean.** Copy a form whose note is "a". Have "b"
   accepted, remove the note, have that accepted, and restore the copy. The note holds "a", which the
   server never had, and the form isn't dirty.
7. **Assigning a copy can take another value's verdict.** Validate (NaN, 10), go back by
   `form = kept`, and validate (NaN, 1000). The first ticket's pass counts, the second's failure is
   ignored, and the form can be submitted.
8. **A missing inner list counts as one entry, and one that's off as no entry.** One box has an empty
   list of items, and a check fails if `:unordered_column(boxes, ["items"])` has no entries. It fails
   while that list is empty or switched off, but passes once the list is removed. README.md doesn't
   spell out what an inner list gives in those cases.

### What's called proved
In a scratch copy, all 279 claims were still proved with these four slips. The tests caught each one.
- `set` doesn't mark a field as edited when it holds a dirty suggestion, so typing can be overwritten.
- `is_dirty` looks only at the part itself, so `is_dirty(root)` is always false.
- `mark_saved` saves the whole form, whichever part it's given.
- `reject` drops every objection.
