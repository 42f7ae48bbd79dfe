// What a shopper must never lose, whatever the page does. These know nothing of the model, and only
// remember what was stored.

import forms { Field, Receipt, Rows, root }
import random
import ./sample { TextForm, send }

type Action =
  | enter
  | suggest
  | look_up
  | move
  | switch
  | save
  | reset
  | keep
  | restore
  | send
  | accept
  | reject

// The number chooses a value or a copy.
data Step { action: Action, choice: u8 }

const postcodes: List<Text> = ["0150", "5003", "6413"]
const cities: List<Text> = ["Oslo", "Bergen", "Molde"]

// The steps enter and suggest this page's postcode, look up its city, and move and switch its rows.
type Page {
  form: TextForm,
  postcode: Field,
  city: Field,
  items: Rows,
  copies: List<TextForm> = [],
  // The send that's out, and the form as it was then.
  out: (Receipt<Text>, TextForm)? = none,
  // The form as it was last marked saved or accepted.
  stored: TextForm,
  has_stored_typing: Bool = false,
}

fn Page.new() -> Page {
  var form = TextForm.new()
  postcode = form.add_field(root, "postcode", "0150")
  city = form.add_field(root, "city", "Oslo")
  items = form.add_rows(root, "items")
  for _ in 0..3 { _ = form.add_row(items) }
  form.mark_saved(root)
  Page { form, postcode, city, items, stored: form }
}

fn Page.has_whole_address(self) -> Bool {
  any at in 0..3 {
    @form.value(@postcode) == postcodes[at] and @form.value(@city) == cities[at]
  }
}

fn Page.store(edit self, take form: TextForm) {
  if form.is_edited(@postcode) { @has_stored_typing = true }
  @stored = form
}

fn Page.apply(edit self, step: Step) {
  postcode = postcodes[step.choice % 3]
  match step.action {
    :enter => @form.set(@postcode, postcode)
    :suggest => @form.suggest(@postcode, postcode)
    :look_up => @form.suggest(@city, cities[step.choice % 3], from: [(@postcode, postcode)])
    :move => @form.move_row(@form.rows(@items)[0], step.choice % 3)
    :switch => @form.set_enabled(@items, step.choice % 2 == 0)
    :save => {
      @store(@form)
      @form.mark_saved(root)
    }
    :reset => @form.reset_fields(root)
    :keep => @copies.push(@form)
    :restore => if not @copies.is_empty() {
      @form.restore(@copies[Int(step.choice) % @copies.size])
    }
    :send => if @out is none { @out = (send(edit @form), @form) }
    :accept => if @out.take() is some((receipt, sent)) {
      expect @form.accept(receipt)
      @store(sent)
    }
    :reject => if @out.take() is some((receipt, _)) { expect @form.reject(receipt) }
  }
}

// Each session is short, since a field that has been typed for good has little more to show.
fn sessions(actions: [Action]) -> List<List<Step>> {
  var rng = random.new(1)
  List.filled_by(3_000, _ => List.filled_by(20, _ => Step {
    action: rng.choice(actions) else panic("there's an action to choose"),
    choice: u8(rng.below(256)),
  }))
}

test "a field takes a suggestion just when there's no typing to lose" {
  for steps in sessions(Action.all.list()) {
    var page = Page.new()
    for step in steps {
      page.apply(step)
      has_typing = page.has_stored_typing or page.form.is_edited(page.postcode)
      var trial = copy page.form
      expect trial.suggest(page.postcode, "9999") == not has_typing
      expect (trial.value(page.postcode) == page.form.value(page.postcode)) == has_typing
    }
  }
}

test "a reset gives a whole address, if only whole ones are stored" {
  for steps in sessions(Action.all.list().filter(action => action != :suggest)) {
    var page = Page.new()
    for step in steps {
      if step.action is :save | :send and not page.has_whole_address() { continue }
      page.apply(step)
      var trial = copy page
      trial.form.reset_fields(root)
      expect trial.has_whole_address()
    }
  }
}

test "however late a look-up comes, it can only make the address whole" {
  for steps in sessions(Action.all.list()) {
    var page = Page.new()
    for step in steps {
      page.apply(step)
      for at, postcode in postcodes {
        var trial = copy page
        if trial.form.suggest(page.city, cities[at], from: [(page.postcode, postcode)]) {
          expect trial.has_whole_address()
        } else {
          expect trial.form.value(page.city) == page.form.value(page.city)
        }
      }
    }
  }
}

// A suggestion can be clean without being stored, so these sessions have none.
test "a part is dirty just when it differs from what was stored, however I undo" {
  for steps in sessions(Action.all.list().filter(action => action is not :suggest | :look_up)) {
    var page = Page.new()
    for step in steps {
      page.apply(step)
      Page { form, stored, postcode, items, .. } = page
      expect form.is_dirty(postcode) == (form.value(postcode) != stored.value(postcode))
      expect form.is_dirty(items)
        == (form.rows(items) != stored.rows(items)
          or form.is_enabled(items) != stored.is_enabled(items))
    }
  }
}
