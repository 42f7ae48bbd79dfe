# forms
This package holds a form while someone fills it in. It tracks edits, visits and errors across fields, groups and repeating rows, ignores answers that come too late, and gives you a typed value only when every active check has passed. It draws nothing and does no input or output, so it suits a page, a terminal or a server.

Start with [a first form](#a-first-form) and [everyday use](#everyday-use). After those come [the limits](#limits), [what's proved](#whats-proved) and [what's only tested](#whats-only-tested). Look in [FINE-PRINT.md](FINE-PRINT.md) for the details of sending, suggestions, undo and speed.

## A first form
Make a program, and add the package to it.

```sh
stet new signup tool empty
cd signup
stet add PATH/TO/THIS/FOLDER me/forms
```

Put this in src/main.stet, and run it with `stet run`. It prints `welcome, ann`.

```stet
import me/forms { Form, Input, Outcome, root }

type Rule = required | matches | is_free
data Account { user: Text, password: Text }

// A check gets one input for each field that it declared, in order.
fn judge(rule: Rule, inputs: [Input<Text>]) -> Outcome<Text> {
  is_filled = inputs[0].value() is some(text) and not text.is_blank()
  match rule {
    :required => if is_filled { :passed } else { :failed("is required") }
    :matches => if inputs[0] == inputs[1] { :passed } else { :failed("doesn't match") }
    :is_free => if is_filled { :deferred } else { :failed("is required") }
  }
}

fn main() {
  // The types are those of a field's value, a check's rule and its error.
  var form = Form<Text, Rule, Text>.new()
  user = form.add_field(root, "user", "", [:is_free])
  password = form.add_field(root, "password", "", [:required])
  again = form.add_field(root, "again", "")
  form.add_check(again, :matches, [:field(password), :field(again)])

  form.set(user, "ann")
  form.set(password, "open sesame")
  form.set(again, "open sesame")

  // Validate after each change. A real program would send these tickets off, and settle them later.
  for ticket in form.validate(judge) {
    is_taken = ticket.inputs[0].value() == "admin"
    form.settle(ticket, if is_taken { :failed("is taken") } else { :passed })
  }

  submission = form.submit(values => Account {
    user: values.value(user),
    password: values.value(password),
  })

  match submission {
    :ready(account) => Console.print("welcome, {account.user}")
    :blocked(obstacles) => Console.print("{obstacles.size} checks are in the way")
  }
}
```

For a larger example, run `stet run demo/main.stet` in this folder. It's a checkout with an optional billing address, a row for each item, a late answer from the bank, and an order that's rejected and then accepted.

## Everyday use

### Laying out and editing
You address each part of a form by its handle, which is a `Field`, a `Group` or a `Rows`. A row is a `Group`, and a `Part` is any of the three. A handle stays with its part when it moves, and finds nothing once it's removed, unless that's undone. Use it only with the form that it came from. To reuse a section, write a function that adds it, as the demo does for addresses.

| Call | What it does |
|-|-|
| `add_field`, `add_group`, `add_rows` | Adds a named part to a group, starting from `root`. |
| `add_row`, `move_row`, `rows` | Adds a row at the end, moves one, or lists them. |
| `remove` | Removes a part with all that's in it. |
| `set_enabled`, `is_enabled`, `is_active` | Switches a part. All that's in a part that's off is *inactive*: it keeps its values, but its checks don't count and the result can't see it. |
| `find_field`, `find_group`, `find_rows`, `has`, `parent`, `children`, `path` | Finds parts, and says where one is, as in `items[2].quantity`. |
| `value`, `set` | Reads or changes a field. |
| `visit`, `is_visited` | Records that the person has been to a part, and so to all that's in it. Show a part's errors once it's visited, and visit `root` when they try to submit. |
| `is_edited` | Says whether a value has changed at all since it was saved, other than by a suggestion. |
| `is_dirty` | Says whether anything differs from what was saved. |
| `mark_saved`, `reset_fields` | Takes the present state as saved, or puts the saved values back. |

A call that can't be done, such as setting a removed field, fails with a `Refusal` and changes nothing.

### Checking and submitting
`add_check(owner, rule, sources)` adds a check. The rule is your own data, which your judge matches on. The error shows on the owner, and the check counts while the owner is active. The judge gets one input for each source, and should rely on nothing else in the form.

| Source | The judge gets |
|-|-|
| `:field(card)` | `input.value()`, which is none if the field is inactive or removed. |
| `:unordered_column(items, ["quantity"])` | `input.entries()`, with that field from each active row, or none where a row has no such active field. They come in the order that the rows were added, so moving one disturbs nothing. Give more names to reach into a row's groups and lists, or no names just to count the rows. |
| `:ordered_column(steps, ["volts"])` | The same in the rows' present order, so a move has it checked again. Its owner can be the list, but can't be inside it. |

| Call | What it does |
|-|-|
| `validate(judge)` | Runs the active checks that are *unchecked*, which means new, or with a source that has changed. It returns a ticket for each that's `:deferred`. |
| `settle(ticket, verdict)` | Gives the answer. If the ticket is stale or already answered, it changes nothing and returns false. |
| `is_waiting_for(ticket)` | Says whether an answer would still count. Ask after a short pause, to save a request for each keystroke. |
| `cancel(ticket)`, `recheck(part)` | Has checks run again, as after a timeout, or when the stock has changed. |
| `errors(part)` | Lists the errors on that very part. |
| `obstacles(part)`, `is_pending(part)` | Covers all the active checks within a part, such as one step of a wizard. An `Obstacle` has a `part`, a `rule` and a `reason`, which is `:unchecked`, `:pending` or `:failed(error)`. |
| `submit(build)`, `can_submit()` | Returns `:ready(result)` or `:blocked(obstacles)`. It runs no checks, so validate first. |

`build` gets a `Values`, which shows only what's active. Its `get(field)` and `get_in(row, name)` are optional, and `value` and `value_in` fail with `Absent` instead. It also has `rows`, `find_group`, `find_rows` and `is_active`.

### Sending to a server
`send` is like `submit`, but also gives you a receipt. Until you answer that, `is_sending()` is true and another send is `:busy`, though the form can still be edited. `accept` takes what was sent as the saved state. `reject` saves nothing, and each `Objection` that you give it acts as a failed check on its part until that part changes. After a timeout, reject with no objections.

```stet
import me/forms { Form, Objection, root }

fn main() {
  var form = Form<Text, Text, Text>.new()
  quantity = form.add_field(root, "quantity", "9")
  :sent(_, first) = form.send(values => values.value(quantity)) else return
  Console.print("{form.send(values => values.value(quantity)) is :busy}")  // true

  // The server names a field, and the receipt says which one that was. Answer even if it finds none.
  var objections = List<Objection<Text, Text>>()
  if first.find_field(root, "quantity") is some(field) {
    objections.push(Objection { part: :field(field), rule: "in stock", error: "sold out" })
  }

  form.reject(first, objections)
  Console.print(form.errors(quantity).join(", "))  // sold out

  // A change lifts the objection. Send 2, and type 3 before the server agrees.
  form.set(quantity, "2")
  :sent(_, second) = form.send(values => values.value(quantity)) else return
  form.set(quantity, "3")
  form.accept(second)
  Console.print("{form.is_dirty(quantity)}")  // true
}
```

### Suggesting values
`suggest(field, value)` is for a value that your page fills in itself, such as a name from a profile. It returns whether the field took it, and can come late, since a *typed* field never does. A field is typed while it's edited, and for good once an edit to it has been marked saved or accepted. A suggestion is neither an edit nor a visit, and it usually becomes the saved value.

```stet
import me/forms { Form, root }

fn main() {
  var form = Form<Text, Text, Text>.new()
  name = form.add_field(root, "name", "")
  city = form.add_field(root, "city", "")

  // The shopper starts typing before their profile arrives.
  form.set(name, "Bo")
  Console.print("{form.suggest(name, "Ann")}")  // false
  Console.print("{form.suggest(city, "Oslo")}")  // true
  Console.print("{form.is_edited(city) or form.is_dirty(city)}")  // false

  form.set(city, "Bergen")
  form.reset_fields(root)
  Console.print(form.value(city) else "no city")  // Oslo
}
```

Loading a value with `set` and `mark_saved` counts as typing. To leave a field open to suggestions, give its value to `add_field`, or suggest it.

If you looked a value up from other fields, name each in `from`, with the value that you used. Otherwise a slow look-up replaces a newer one, and a reset keeps it although it takes back the typing that it came from.

```stet
import me/forms { Form, root }

fn main() {
  var form = Form<Text, Text, Text>.new()
  postcode = form.add_field(root, "postcode", "0150")
  city = form.add_field(root, "city", "Oslo")

  // The shopper tries two postcodes, and the first one's city comes last.
  form.set(postcode, "6413")
  form.set(postcode, "5003")
  Console.print("{form.suggest(city, "Bergen", from: [(postcode, "5003")])}")  // true
  Console.print("{form.suggest(city, "Molde", from: [(postcode, "6413")])}")  // false

  // The city goes back along with the postcode.
  form.reset_fields(root)
  Console.print(form.value(city) else "no city")  // Oslo
}
```

### Undo and redo
A form is a value, so keep a copy, and go back to it with `form.restore(kept)`. Any copy of the form will do, as often as you like. Every check is then unchecked, and every earlier ticket is stale for good. An undo can't recall what has been saved or sent. Don't undo by assigning, as in `form = kept`, since that starts [another form](FINE-PRINT.md#other-forms).

```stet
import me/forms { Form, root }

fn main() {
  var form = Form<Text, Text, Text>.new()
  card = form.add_field(root, "card", "4242", ["ask the bank"])
  before = copy form
  form.set(card, "5555")
  undone = form.validate((_, _) => :deferred)[0]
  after = copy form

  // Undo. Validate afterward, as after any change.
  form.restore(before)
  fresh = form.validate((_, _) => :deferred)[0]
  Console.print("{form.settle(undone, :passed)}")  // false
  Console.print("{form.settle(fresh, :passed)}")  // true

  // Redo. The card has to be checked again.
  form.restore(after)
  Console.print(form.value(card) else "no card")  // 5555
  Console.print("{form.can_submit()}")  // false
}
```

## Limits
- Setting a field to the value that it holds isn't typing, so it doesn't protect a suggestion.
- In a column, a row that lacks an inner list gives one absent entry, and a list that's off gives no entries. So a check that counts rows belongs on its own list.
- Rejecting after a timeout is final, so an acceptance that comes later returns false and saves nothing.
- Values are compared with `==`, so a reset can leave one that only equals the saved one, such as -0.0 in place of 0.0.
- Undoing a reset across a save is an edit even if the reset only took back a suggestion. Once that's saved, the field is typed for good.
- A check on a column takes time for every row, so in a long list, put one check on the list and not one in each row.
- A part that a restore brings back only gets what the copy and the latest acceptance know of it. So it may look clean although it differs from a later `mark_saved`, and may take suggestions although its typing was saved.

## What's proved
These are proved for fields that hold Text, and for the judges and builders in demo/ and proved.stet. What's said of saving and resetting is proved for floats too.

**Late verdicts**
- A ticket's verdict changes nothing once a column that its check reads has other entries, or an active field that it reads has changed, been removed or become inactive, even if that's put back.
- A verdict only counts if its ticket holds the check's own rule and present inputs, whichever form it came from. It's recorded once, and changes no value and no other result. While a check is pending, its ticket's verdict counts.

**Submitting**
- `add_field` and `add_check` add the checks that they're given, and `add_check` only refuses a missing part or a check on the order of rows from inside them. A check lasts as long as its owner, unless it's undone.
- `validate` gives each active unchecked check the judge's answer, and returns the ticket of each that's deferred. No other call but `settle` gives a check a result.
- `submit` gives a result exactly when no objection stands, and every active check has passed on the present values with no change since to what it depends on.
- Otherwise it lists just the active checks that haven't passed and the objections that stand. So does `obstacles` within a part, and `errors` and `is_pending` agree with it.

**Parts and sections**
- A new part is switched on, and is in the group or the list that it was added to. `remove` takes away just the part and all that's in it. `move_row` puts the row where it's asked, keeps the others in order, and changes no group's members and no part's activity.
- A part is active exactly when it and all that it's inside are switched on. Switching one changes no layout and no other switch.
- `Values` gives every active field's value and every active row, and nothing that's inactive.
- After `visit`, every part within is visited. After `recheck`, every check within is unchecked. After `mark_saved`, the part is neither dirty nor edited.

**Sending**
- Two sends are never out at once, whatever is edited or restored. Only `send` starts one, and a receipt is only answered once.
- With no send out, `send` is blocked just when `submit` is. If it's blocked or busy, or its builder fails, it changes nothing.
- Sending and answering change no value, switch, row, visit, result or ticket. `send` and `reject` save nothing, and `accept` saves just the parts that were sent, as they were then.
- After that, a part whose own value, switch or order of rows differs from what was sent is dirty. That holds until the next acceptance or `mark_saved`, or a restore of a copy that was saved after the acceptance.
- An objection only shows on a part that's active and is just as it was at the latest send. None stands just after a `restore`.

**Suggestions**
- A field that's in the form takes a suggestion exactly when it isn't typed, and each field that's named still equals the value that was used. If it doesn't take it, or already holds the value, nothing changes.
- Once an edit has been marked saved, or sent and accepted, no suggestion changes its field while that stays in the form, whatever is reset or undone.
- A suggestion doesn't change whether any part is edited or visited. If it names a typed or dirty field, the saved value stays as it was. Otherwise it makes no part dirty, unless the saved value came from an acceptance.

**Undo and redo**
- `restore` gives the form just the copy's parts, and just the copy's checks, all unchecked. A part only differs from the copy's in whether it's typed, and in its saved state and edits where a later save or acceptance is kept.
- After `mark_saved`, a part that stays in the form keeps that saved state, and is dirty if its own value, switch or order of rows differs. That holds however often copies from before the save are restored, until the next acceptance, suggestion or `mark_saved`.
- No verdict that was asked for before a `restore` counts after it, even for a record that holds a NaN. Nothing is pending until `validate`, and the form then only waits for the tickets that it returns, none of which has an earlier ticket's number.
- No new part gets a handle that any part has had. A part that's removed or undone stays gone until a copy that has it is restored.

**What a call leaves alone**
- A call that's refused changes nothing. Only `set`, `suggest`, `reset_fields`, `remove` and `restore` change or lose a value. The first two change only their own field, and `remove` changes none that's left.
- Every check inside a list keeps its result or ticket when a row of that list moves.
- Each call below keeps the result or ticket of every check but those beside it.

| Call | The only checks that may have to run again |
|-|-|
| `set`, `suggest` | Those that name the field or have it in a column. |
| `reset_fields` | Those that read one of the part's edited or dirty values. |
| `move_row` | Those on an ordered column of that list, or of one around it. |
| Adding a part or a row | Those on a column of a list that it's added inside. |
| `remove`, `set_enabled` | Those within the part, those that read something within it, and those on a column of a list around it. |
| `recheck`, `cancel` | Those within the part, or the ticket's own. |
| `validate`, `add_check`, `visit`, `mark_saved` | None. |

The proofs take what a column holds, and what it depends on, from dependencies.stet. Those definitions are proved to leave out no active row's own field, and to reach nothing outside the list.

## What's only tested
The tests are examples, and random sessions that are compared after each step with a plain model, or with what an autosave has stored. Run them with `stet test --scripts`. They alone cover the following.
- **Values.** Values other than Text are tested, apart from what's said above of floats and NaNs. So is the rest of what a column holds and depends on.
- **Layout.** The tests cover paths, a new part's name and position, that `Values` finds an active group or list, and when `add_group`, `add_rows`, `add_row`, `move_row` and `reset_fields` are refused.
- **Order.** They cover the order of obstacles, errors and a result's rows, that no obstacle is listed twice, and that the tickets from one `validate` have different numbers.
- **Edits and saves.** They cover that typing makes a field edited, that a dirty part makes those around it dirty, and whatever else makes a part edited, dirty or visited. They also cover what a reset puts back, and that `mark_saved` saves nothing outside its part.
- **Sending.** They cover what a receipt finds, that the form takes its own receipt, and when it takes another form's. They also cover that a rejection's objections show at all, that they stay until they're lifted, and that they're then gone for good.
- **Suggestions.** They cover which saved values came from an acceptance, that an acceptance leaves a suggested field unedited, and that no field becomes typed for good unless its edit was saved.
- **Undo.** They cover whether an undo across a save is an edit, which copies count as saved after an acceptance, and what stays saved beyond the points where the proofs above stop.
- **Panics.** Calling `value()` on a column's input, or `entries()` on a field's, panics. It's only tested that no other call does, and that every call ends.
