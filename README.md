# forms
Holds a form while someone fills it in. It tracks edits, visits and errors across fields, groups and repeating rows, ignores answers that come too late, and gives you a typed value only when every active check has passed. It can then follow that value until the server has answered. It draws nothing and does no input or output, so it suits a page, a terminal or a server.

Add it to your program with `stet add PATH/TO/THIS/FOLDER me/forms`.

```stet
import me/forms { Form, Input, Outcome, root }

type Rule = required | matches | is_free
data Account { user: Text, password: Text }

// A check gets one input for each field that it declared, in order.
fn judge(rule: Rule, inputs: [Input<Text>]) -> Outcome<Text> {
  is_filled = inputs[0].value() is some(text) and not text.is_blank()
  match rule {
    :required => if is_filled { :passed } else { :failed("is required") }
    :matches => if inputs[0] == inputs[1] { :passed } else { :failed("doesn't match") }
    :is_free => if is_filled { :deferred } else { :failed("is required") }
  }
}

fn main() {
  // The types are those of a field's value, a check's rule and its error.
  var form = Form<Text, Rule, Text>.new()
  user = form.add_field(root, "user", "", [:is_free])
  password = form.add_field(root, "password", "", [:required])
  again = form.add_field(root, "again", "")
  form.add_check(again, :matches, [:field(password), :field(again)])

  form.set(user, "ann")
  form.set(password, "open sesame")
  form.set(again, "open sesame")

  // Validate after each change. A real program would send these tickets off, and settle them later.
  for ticket in form.validate(judge) {
    is_taken = ticket.inputs[0].value() == "admin"
    form.settle(ticket, if is_taken { :failed("is taken") } else { :passed })
  }

  submission = form.submit(values => Account {
    user: values.value(user),
    password: values.value(password),
  })

  match submission {
    :ready(account) => Console.print("welcome, {account.user}")
    :blocked(obstacles) => Console.print("{obstacles.size} checks are in the way")
  }
}
```

demo/main.stet is a checkout with an optional billing address, a row for each item, a late answer from the bank, and an order that's rejected and then accepted. Build it with `stet build demo/main.stet -o tmp/checkout`, and run tmp/checkout.

## Parts
A part is addressed by its handle, which is a `Field`, a `Group` or a `Rows`. A row is a `Group`, and a `Part` is any of the three. A handle stays with its part when it moves, and finds nothing once it's removed, unless that's undone. Use it only with the form that it came from. To reuse a section, write a function that adds it, as the demo does for addresses.

| Call | What it does |
|-|-|
| `add_field`, `add_group`, `add_rows` | Adds a named part to a group, starting from `root`. |
| `add_row`, `move_row`, `rows` | Adds a row at the end, moves one, or lists them. |
| `remove` | Removes a part with all that's in it. |
| `set_enabled`, `is_enabled`, `is_active` | Switches a part. All that's in a part that's off is *inactive*: it keeps its values, but its checks don't count and the result can't see it. |
| `find_field`, `find_group`, `find_rows`, `has`, `parent`, `children`, `path` | Finds parts, and says where one is, as in `items[2].quantity`. |
| `value`, `set` | Reads or changes a field. |
| `suggest` | Fills in a field unless it's typed, and returns whether it did. See [Suggestions](#suggestions). |
| `visit`, `is_visited` | Tracks where the person has been. A visit to a part is one to all that's in it. Show a part's errors once it's visited, and visit `root` when they try to submit. |
| `is_edited`, `is_dirty` | Says whether a value has changed at all since it was saved, other than by a suggestion, and whether anything differs from what was saved. |
| `mark_saved`, `reset_fields` | Takes the present state as saved, or puts the saved values back. |

A call that can't be done, such as setting a removed field, fails with a `Refusal` and changes nothing.

## Suggestions
`suggest(field, value)` is for a value that your page fills in itself, such as a name from a profile. It can come late, since it never overwrites typing. A field is *typed* while it's edited, and for good once an edit to it has been marked saved or accepted, whatever is then reset or undone.

```stet
import me/forms { Form, root }

fn main() {
  var form = Form<Text, Text, Text>.new()
  name = form.add_field(root, "name", "")
  city = form.add_field(root, "city", "")

  // The shopper starts typing before their profile arrives.
  form.set(name, "Bo")
  Console.print("{form.suggest(name, "Ann")}")  // false
  Console.print("{form.suggest(city, "Oslo")}")  // true
  Console.print("{form.is_edited(city) or form.is_dirty(city)}")  // false

  form.set(city, "Bergen")
  form.reset_fields(root)
  Console.print(form.value(city) else "no city")  // Oslo
}
```

- A typed field never takes a suggestion, even if it was typed back to what it held. The call then changes nothing, and returns false.
- Any other field takes it, even one that's inactive or visited, unless it's a stale [look-up](#look-ups). Taking it is neither an edit nor a visit, so a later suggestion can replace it. A removed field refuses it, as it does `set`.
- Checks, tickets, objections and the result treat it like any other change of value. If the field would take it, but already holds an equal value, the call returns true and changes nothing.
- It becomes the field's saved value, so it isn't dirty, and a reset puts it back. The exceptions are below.

**Loading a value with `set` and `mark_saved` counts as typing,** so that field never takes a suggestion. To leave it open to them, give the value to `add_field`, or suggest it.

**A suggestion never replaces a saved value that the server has accepted.** A field that isn't typed still takes it and isn't edited, but it's dirty while the two differ, and a reset puts the accepted value back. That lasts until you `mark_saved` the field. The same goes for a suggestion that's taken while a send is out, once that send is accepted.

### Look-ups
If you looked a value up from other fields, name each in `from`, with the value that you used.

```stet
import me/forms { Form, root }

fn main() {
  var form = Form<Text, Text, Text>.new()
  postcode = form.add_field(root, "postcode", "0150")
  city = form.add_field(root, "city", "Oslo")

  // The shopper tries two postcodes, and the first one's city comes last.
  form.set(postcode, "6413")
  form.set(postcode, "5003")
  Console.print("{form.suggest(city, "Bergen", from: [(postcode, "5003")])}")  // true
  Console.print("{form.suggest(city, "Molde", from: [(postcode, "6413")])}")  // false

  // The city goes back along with the postcode.
  form.reset_fields(root)
  Console.print(form.value(city) else "no city")  // Oslo
}
```

- If one of those fields has been removed, or doesn't equal that value now, the call changes nothing and returns false. It may be inactive, or have been changed and put back.
- Otherwise it's like any other suggestion, except that it doesn't become the saved value if one of them is typed or dirty. Its field then isn't edited, but it's dirty while the two differ, and a reset puts the saved value back.

**A suggestion that names no field has neither protection.** A slow one replaces a newer one, and a reset keeps it although it takes back the typing that it came from.

## Checks
`add_check(owner, rule, sources)` adds a check. The rule is your own data, which your judge matches on. The error shows on the owner, and the check counts while the owner is active. The judge gets only what the check declared, so it should rely on nothing else in the form.

| Source | The judge gets |
|-|-|
| `:field(card)` | `input.value()`, which is none if the field is inactive or removed. |
| `:unordered_column(items, ["quantity"])` | `input.entries()`, with that field from each active row, or none where a row has no such active field. They come in the order that the rows were added, so moving one disturbs nothing. Give more names to reach into a row's groups and lists, or no names just to count the rows. |
| `:ordered_column(steps, ["volts"])` | The same in the rows' present order, so a move has it checked again. Its owner can be the list, but can't be inside it. |

| Call | What it does |
|-|-|
| `validate(judge)` | Runs the active checks that are *unchecked*, which means new, or with a source that has changed. It returns a ticket for each that's `:deferred`. |
| `settle(ticket, verdict)` | Gives the answer. If the ticket is stale or already answered, it changes nothing and returns false. |
| `is_waiting_for(ticket)` | Says whether an answer would still count. Ask after a short pause, to save a request for each keystroke. |
| `cancel(ticket)`, `recheck(part)` | Has checks run again, as after a timeout, or when the stock has changed. |
| `errors(part)` | Lists the errors on that very part. |
| `obstacles(part)`, `is_pending(part)` | Covers all the active checks within a part, such as one step of a wizard. An `Obstacle` has a `part`, a `rule` and a `reason`, which is `:unchecked`, `:pending` or `:failed(error)`. |
| `submit(build)`, `can_submit()` | Returns `:ready(result)` or `:blocked(obstacles)`. It runs no checks, so validate first. |

`build` gets a `Values`, which shows only what's active. Its `get(field)` and `get_in(row, name)` are optional, and `value` and `value_in` fail with `Absent` instead. It also has `rows`, `find_group`, `find_rows` and `is_active`.

## Sending
`send` is `submit` for a value that goes to a server. The form then follows it until you give the server's answer, and can be edited meanwhile.

```stet
import me/forms { Form, Objection, root }

fn main() {
  var form = Form<Text, Text, Text>.new()
  quantity = form.add_field(root, "quantity", "9")
  :sent(_, first) = form.send(values => values.value(quantity)) else return
  Console.print("{form.send(values => values.value(quantity)) is :busy}")  // true

  // The server names a field, and the receipt says which one that was. Answer even if it finds none.
  var objections = List<Objection<Text, Text>>()
  if first.find_field(root, "quantity") is some(field) {
    objections.push(Objection { part: :field(field), rule: "in stock", error: "sold out" })
  }

  form.reject(first, objections)
  Console.print(form.errors(quantity).join(", "))  // sold out

  // A change lifts the objection. Send 2, and type 3 before the server agrees.
  form.set(quantity, "2")
  :sent(_, second) = form.send(values => values.value(quantity)) else return
  form.set(quantity, "3")
  form.accept(second)
  Console.print("{form.is_dirty(quantity)}")  // true
}
```

| Call | What it does |
|-|-|
| `send(build)` | Returns a `Dispatch`, which is `:busy` if a send is out, and otherwise `:blocked(obstacles)` or `:sent(result, receipt)`. Only the last changes the form. The result has to own what it holds. `submit` and `can_submit` ignore a send that's out. |
| `is_sending()` | Says whether a send has yet to be answered. |
| `accept(receipt)` | Ends the send. Each part that the form had then, active or not, takes the value, switch and order of rows that it had as its saved state. A field is edited if it has changed since, which an undo can do too. A suggestion doesn't make it edited, and nor does undoing or redoing one, except that a field that's edited in the restored copy then stays edited. |
| `reject(receipt, objections)` | Ends the send, and leaves the saved state alone. After a timeout, give no objections. |
| A `Receipt`'s `find_field`, `find_group`, `find_rows` and `find_row(rows, position)` | Finds a part that was active at the send, by the name or position that it had then. Positions count only active rows, from 0. |

`accept` and `reject` return true, unless the receipt has already been answered. Then they change nothing.

An `Objection` acts as a failed check on its part. It's among the errors and the obstacles, after the part's checks, and blocks both `submit` and `send`. It's lifted for good when:
- its part is removed or stops being active;
- anything in its part changes, active or not: a value, a switch, which parts there are, or the order of a list's rows;
- you `recheck` its part or one around it, or `restore` any copy.

So a row keeps its objections when it moves. An objection is ignored if any of those has happened since the send, even if it was put back, or if its part wasn't active at the send.

## Undo and redo
A form is a value, so keep a copy, and go back to it with `form.restore(kept)`. Any copy of the form will do, from before or after other restores, and as often as you like.

```stet
import me/forms { Form, root }

fn main() {
  var form = Form<Text, Text, Text>.new()
  card = form.add_field(root, "card", "4242", ["ask the bank"])
  before = copy form
  form.set(card, "5555")
  undone = form.validate((_, _) => :deferred)[0]
  after = copy form

  // Undo. Validate afterward, as after any change.
  form.restore(before)
  fresh = form.validate((_, _) => :deferred)[0]
  Console.print("{form.settle(undone, :passed)}")  // false
  Console.print("{form.settle(fresh, :passed)}")  // true

  // Redo. The card has to be checked again.
  form.restore(after)
  Console.print(form.value(card) else "no card")  // 5555
  Console.print("{form.can_submit()}")  // false
}
```

- The form gets the copy's parts, names, values, order of rows, switches, visits and checks. It gets its edits and saved state too, except as below.
- Every check is then unchecked, whatever result it had in either, and every ticket that the form has issued is stale for good.
- No later ticket repeats a number, and no later part repeats a handle.
- A handle finds its own part if the copy has it, even one that was removed since. Otherwise it acts as a removed part's handle does.

An undo can't recall a save.
- A part that's in both the form and the copy keeps the form's saved value, switch and order of rows, if it was marked saved after the copy was taken and no acceptance has saved it since. So it's dirty where the copy differs.
- Undoing or redoing typing across a save or an acceptance is an edit, and so is undoing a reset that changed the field. Undoing or redoing a suggestion isn't, except that a field that's edited in the copy then stays edited, so that no suggestion overwrites the typing that came back.
- A field that's in both, and is typed for good, stays typed.
- **A part that a restore brings back only gets what the copy and the latest acceptance know of it.** So it may look clean although it differs from a later `mark_saved`, and may take suggestions although its typing was saved.

Nor can it recall what the server has.
- A send that's out stays out, and its receipt can still be answered. A copy never brings a send or an objection back.
- If the copy is from before the latest acceptance, that acceptance comes again just afterward, and replaces the copy's saved state and edits, except where a later save is kept. A redo of changes that were undone before that send counts as an edit, unless they were all suggestions.
- Only the latest acceptance comes again. A part that it lacked, and that keeps no later save, has the copy's saved state, so it may look clean although it differs from what an earlier send had accepted.

**A form can't always tell another form's tickets, receipts and handles from its own.** A copy that's edited or validated separately is another form, and assigning a copy, as in `form = kept`, starts another form too. So only undo with `restore`. Another form's handle may find an unrelated part. Its ticket is taken if it has the same number, check, rule and values as the one that's awaited, and its receipt if it has the same number, parts, switches, order of rows and values as the one that's out. Two values that each hold a NaN count as the same there. To tell those apart, give their type an `equals` that compares the floats' `bits()`, as tests/floats.tests does.

## Speed
`set` and `suggest` take constant time, apart from a look at each field that a suggestion names. `validate` and `submit` look at every check and all that it reads, which took about 0.1 s for 200,000 fields. So a check on a column in each of its rows is quadratic: 2,000 such rows took 0.5 s for each call. In a long list, put one check on the list instead.

Moving or removing a part, or finding a row's `path`, takes time in proportion to its list or group. The paths of all of 200,000 rows took 2.4 s.

Copying a form, or restoring one, takes time in proportion to its size. For 200,000 rows, a copy took 0.1 s and `restore` 0.2 s.

Sending and answering take time in proportion to the form and the objections. For 200,000 rows, `send` took 0.3 s, and `accept` or a `reject` with 400,000 objections under 0.1 s. The form keeps its latest send and its latest accepted one, which its copies and receipts share. Reading the errors of a part that the latest rejection objected to looks at all that's in that part.

Each part lists the parts that it's inside, so deep nesting adds to a form's size. Sending 1,000 nested groups took 0.01 s, and 4,000 took 0.2 s.

## What's proved
These are proved for fields that hold Text, and for checks on fields and on columns alike. What's said of saving and resetting is proved for floats too. What's said of a judge or a builder is proved for those in demo/ and proved.stet.

**Late verdicts**
- A ticket's verdict changes nothing once an active field that its check reads has changed, been removed or become inactive. That holds whatever happens afterward, even if the field is put back. The same goes for a column whose entries change.
- A verdict only counts if its ticket holds the check's own rule and present inputs, whichever form it came from. It's then recorded on that check, and only once. It changes no value and no other check's result.
- While a check is pending, its ticket's verdict counts.

**Undo and redo**
- `restore` gives the form just the copy's parts, with all that's recorded about them, and just the copy's checks, all unchecked. Only the saved state, the edits and which fields are typed can differ. The first two only do where a later save is kept, or the latest acceptance comes again.
- After `mark_saved`, a part that stays in the form keeps that saved state, and is dirty if its own value, switch or order of rows differs from it. That holds whatever is edited, and however often copies from before the save are restored.
- That proof stops at the next acceptance, suggestion or `mark_saved` of any part, and leaves out copies from after the save. Those cases are only tested, and so is whether an undo across a save is an edit.
- No verdict that was asked for before a `restore` counts after it, whatever else happens. That's proved for a record that can hold a NaN too.
- After a `restore`, nothing is pending until `validate`, and the form then only waits for the tickets that it returns. None has an earlier ticket's number.
- No new part gets a handle that any part of the form has had. A part that's removed or undone stays gone until a copy that has it is restored.

**Submitting**
- `add_field` adds a check for each of its rules. `add_check` keeps the rule and the sources that it's given, and only refuses a missing part or a check on the order of rows from inside them. A check lasts as long as its owner, unless `restore` undoes it.
- `validate` gives each active unchecked check the judge's answer, and returns the ticket of each that's deferred. No other call but `settle` gives a check a result.
- `submit` gives a result exactly when no objection stands, and every active check has passed and nothing that it depends on has changed since. Each of those checks was given the values and the columns that the form has now.
- Otherwise `:blocked` lists every active check that hasn't passed, with its part, its rule and its reason, and every objection that stands. It lists nothing else. So does `obstacles` within a part, and `errors` and `is_pending` agree with it.

**Sending**
- Two sends are never out at once. Until the first is answered, another is busy, whatever is edited or restored. Only `send` starts one, and a receipt is only answered once.
- With no send out, `send` is blocked just when `submit` is. If it's blocked or busy, or its builder fails, it changes nothing.
- Sending and answering change no value, switch, row, visit, result or ticket. `send` and `reject` change no saved state.
- `accept` gives each part that was sent its value, switch and order of rows at the send as its saved state, and leaves the other parts alone.
- After that, a part whose own value, switch or order of rows differs from what was sent is dirty, whatever is edited or restored. That the parts around it are dirty too, as `is_dirty(root)` needs, is only tested.
- That proof stops at the next acceptance, a `mark_saved` of any part, or a restore of a copy that was saved after the acceptance. Telling such a copy from an earlier one is only tested.
- An objection only shows on a part that's active, and has just the parts, values, switches and order of rows that it had at the latest send. None stands just after a `restore`. That a rejection's objections show at all, and so block the form, is only tested.

**Parts, visits and saving**
- A new part is switched on, and is in the group or the list that it was added to. `remove` takes away just the part and all that's in it.
- Only `set`, `suggest`, `reset_fields`, `remove` and `restore` change or lose a field's value, and `remove` changes none that's left.
- After `visit`, every part within is visited, even an empty list. After `recheck`, every check within is unchecked.
- After `mark_saved`, the part is neither dirty nor edited. That it saves nothing outside the part is only tested.

**Suggestions**
- A suggestion never changes a field that's typed, or the value of any other field. That typing makes a field edited is only tested.
- Once an edit has been marked saved, or sent and accepted, no suggestion changes its field for as long as that stays in the form, whatever is reset or undone. That saves and restores make no other field typed for good is only tested.
- A suggestion is never taken if a field that it names is gone, or doesn't equal the value that was used.
- Otherwise a field that's in the form takes one exactly when it isn't typed, and then holds that value. If it doesn't take it, or already holds the value, nothing changes.
- If a field that it names is typed or dirty, the saved value stays as it was.
- The call doesn't change whether any part is edited or visited. It makes no part dirty, unless it names such a field, or the saved value came from an acceptance. Keeping track of which ones did is only tested.

**Sections**
- A part is active exactly when it and all that it's inside are switched on. Switching one changes no value, no layout and no other switch.
- No inactive check is an obstacle, and `Values` gives no inactive value, row, group or list. It does give every active field's value and every active row.

**What a call leaves alone**

A call *disturbs* a check if it drops the check's result or ticket, so that it has to run again.
- `move_row` puts the row where it's asked, and keeps the others in order. It changes no value, no group's members and no part's activity. Every check inside that list keeps its result or ticket, and so does any other that didn't declare an ordered column of that list or of one around it.
- `set` and `suggest` change no other value. They only disturb the checks that name the field or have it in a column.
- Adding a part or a row only disturbs the checks on a column of a list that it's added inside. `remove` and `set_enabled` only disturb the checks within the part, those that read something within it, and those on a column of a list around it.
- `reset_fields` only disturbs the checks that read one of the part's edited or dirty values. `recheck` only disturbs those within the part, and `cancel` only its own. `validate`, `add_check`, `visit` and `mark_saved` disturb none.
- A call that's refused changes nothing.

The proofs take what a column holds, and what it depends on, from the definitions in dependencies.stet. Those are proved to leave out no active row's own field, and to reach nothing outside the list. The rest of their meaning is only tested.

## What's only tested
The tests are examples, and random sessions that are compared after each step with a plain model, or with what an autosave has stored. Besides the gaps named above, they alone cover:
- Values other than Text, apart from what's said above of floats and NaNs.
- The order of obstacles, errors and a result's rows, and that no obstacle is listed twice.
- A new part's name and position, and when `add_group`, `add_rows`, `add_row`, `move_row` and `reset_fields` are refused.
- That the tickets from one call of `validate` have different numbers.
- That `Values` finds an active group or list.
- What a receipt finds, that the form takes the receipt that it has just given out, and when it takes another form's.
- That an objection stays until it's lifted, and that it's lifted or ignored for good after a `recheck`, a `restore` or a change that's put back.
- What else makes a part edited or dirty, that an acceptance leaves a suggested field unedited, that nothing but a visit makes it visited, what a reset puts back, and paths.

Calling `value()` on a column's input, or `entries()` on a field's, is checked at run time, and panics. It's only tested that no other call panics, and that every call ends.
