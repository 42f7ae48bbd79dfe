# Reviews

## 2027-01-06, at 4c96099
**No bug found.**

### What I tried
I read the code, ran the demo, and called the package from programs that aren't committed.
- 100,000 random sessions of 150 steps that mix typing, suggestions, rows, switches, resets, late and
  repeated verdicts, sends, answers and undos. Nothing invalid was sent, no two sends were out at
  once, no unsent typing was overwritten, and a form that differed from its accepted send was dirty.
- Tickets, sends, suggestions and resets with a NaN that's alone, or inside an optional, a Frozen, a
  Map or a recursive variant. Also odd names, extreme positions, and restoring a form to itself.
- From 2,000 to 200,000 rows, with as many named fields and three times as many objections. At the
  largest size, validating, settling all tickets, sending, answering and restoring each took under
  2 s. Reversing all the rows by `move_row` took 13 s, which is the cost that README.md gives.

### Gaps for the owner to decide
I saw each of these, and each could hurt a user. None breaks a written rule, and earlier tickets
chose 3 to 7. The likeliest harm comes first.

1. **A late suggestion erases typing that was saved.** Set a name to "Bo", call `mark_saved(root)` as
   an autosave would, and suggest "Ann". The field holds "Ann", nothing is dirty, and a reset keeps
   "Ann". After an acceptance in place of the save, "Bo" is replaced too, but the field is dirty.
   NOTES.md gives this rule, while README.md's Suggestions only says "it never overwrites an edit".
2. **Choosing the suggested value doesn't protect it.** Suggest "Oslo", set "Oslo", and suggest
   "Bergen". The field holds "Bergen", and is neither edited nor dirty.
3. **An undo past `mark_saved` looks clean.** Copy a form that holds "a", set "b", mark it saved, and
   restore the copy. It holds "a" and isn't dirty, though "b" is what was saved.
4. **An unrelated undo hides the server's objections.** Send, type in a note, undo that, and reject
   with "declined" on the card. `reject` returns true, nothing is in the way, and the same card can be
   sent again. The caller isn't told that the objection was dropped.
5. **Replacing a named field looks clean.** Have a coupon "A" accepted, remove the field, and add
   another called "coupon" that holds "B". The form isn't dirty after either step.
6. **A part that the latest acceptance lacked looks clean.** Copy a form whose note is "a". Have "b"
   accepted, remove the note, have that accepted, and restore the copy. The note holds "a", which the
   server never had, and the form isn't dirty.
7. **Assigning a copy can take another value's verdict.** Validate (NaN, 10), go back by
   `form = kept`, and validate (NaN, 1000). The first ticket's pass counts, the second's failure is
   ignored, and the form can be submitted.
8. **A missing inner list counts as one entry, and one that's off as no entry.** One box has an empty
   list of items, and a check fails if `:unordered_column(boxes, ["items"])` has no entries. It fails
   while that list is empty or switched off, but passes once the list is removed. README.md doesn't
   spell out what an inner list gives in those cases.

### What's called proved
In a scratch copy, all 279 claims were still proved with these four slips. The tests caught each one.
- `set` doesn't mark a field as edited when it holds a dirty suggestion, so typing can be overwritten.
- `is_dirty` looks only at the part itself, so `is_dirty(root)` is always false.
- `mark_saved` saves the whole form, whichever part it's given.
- `reject` drops every objection.

## 2027-01-07, at def4f10
**No bug found.**

### What I tried
I looked where the first review didn't, with callers that aren't committed.
- The package in a separate project, by `stet add`. README.md's first example runs and is released
  there, and so is a caller with variant values, a NaN in a rule, handles as keys and tickets that
  pass through tasks. `stet prove deps` passes there. The 119 tests pass as JavaScript and as Wasm.
- Short histories in full, against rules that I took from README.md and NOTES.md: 174 million of up
  to 9 steps on a float field, and 12 million of up to 7 on a list. They mix edits, suggestions,
  saves, sends, answers and undos. Only gap 12 turned up.
- Calls made once for each of 5,000 to 40,000 parts, with as many checks on one part, and as many
  sources in one check. Only removal is quadratic, as README.md says: 40,000 named fields took 6 s.
  `is_dirty(root)` took 6 ms on 120,000 parts, a cost that README.md doesn't give.

### More gaps for the owner to decide
I saw each of these, and none breaks a written rule. The numbers go on from the first review's, and
the likeliest harm comes first.

9. **A reset keeps a suggestion that came from the typing it takes back.** A stored address starts as
   "0150" and "Oslo". Set the postcode to "5003", suggest "Bergen" for the city, and reset the fields.
   The form holds "0150" and "Bergen", isn't dirty and can be submitted. "Oslo" is gone.
10. **A slow look-up replaces a newer one.** Set the postcode to "0150" and then "5003". Suggest
    "Bergen" for the second, and then "Oslo" for the first. The city holds "Oslo". Unlike a verdict,
    a suggestion is never stale, and README.md says "it can come late" with no warning of this.
11. **The page can lift an objection while the shopper does nothing.** Reject with "declined" on the
    root, and suggest a city in a billing section that's off. The error goes, and the form can be
    submitted as it was. If the suggestion comes while the send is out, the error never shows.
    `recheck(root)`, as for a change of stock, also lifts "declined" from a card.
12. **Whether an undo leaves a field edited can depend on when the server answers.** Set a name to
    "Bo", send, take a copy, accept, suggest "Ann", and send again. Restore the copy and then accept,
    and "Bo" isn't edited, so a suggestion replaces it. Accept and then restore, and it's edited. A
    reset during the first send can turn that around. The value and `is_dirty` always agreed. NOTES.md's
    second open question allows this, but README.md says that undoing a suggestion isn't an edit.
13. **An acceptance that comes after a timeout is lost.** Change "1" to "2", send, reject with no
    objections as README.md advises, and then accept, which returns false. A reset gives "1", and the
    form is clean though the server has "2".
14. **A list that's off looks empty to a check outside it.** A check on the root wants at least one
    row. Switch off the list, which has one. The check gets no entries, fails and blocks the form. A
    field that's off is none, but a column can't tell off from empty.
15. **A reset leaves a value that only equals the saved one.** A Set is saved in the order x, y. Set
    it to y alone and then to y, x, and reset. It stays y, x. Likewise -0.0 stays in place of 0.0. With
    an `equals` that ignores case, setting "McDonald" over "mcdonald" is dropped.
