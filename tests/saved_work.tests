// What a shopper must never lose, whatever the page does. These know nothing of the model, and only
// remember what was stored.

import forms { Field, Receipt, root }
import random
import ./sample { TextForm, send }

type Action = enter | suggest | look_up | save | reset | keep | restore | send | accept | reject

// The number chooses a value or a copy.
data Step { action: Action, choice: u8 }

const postcodes: List<Text> = ["0150", "5003", "6413"]
const cities: List<Text> = ["Oslo", "Bergen", "Molde"]

// A page with an address. The steps enter and suggest its postcode, and look up its city.
type Page {
  form: TextForm,
  postcode: Field,
  city: Field,
  copies: List<TextForm> = [],
  // The send that's out, and whether it has an edit to the postcode.
  out: (Receipt<Text>, Bool)? = none,
  has_stored_typing: Bool = false,
}

fn Page.new() -> Page {
  var form = TextForm.new()
  postcode = form.add_field(root, "postcode", "0150")
  city = form.add_field(root, "city", "Oslo")
  Page { form, postcode, city }
}

fn Page.has_whole_address(self) -> Bool {
  any at in 0..3 {
    @form.value(@postcode) == postcodes[at] and @form.value(@city) == cities[at]
  }
}

fn Page.apply(edit self, step: Step) {
  postcode = postcodes[step.choice % 3]
  match step.action {
    :enter => @form.set(@postcode, postcode)
    :suggest => @form.suggest(@postcode, postcode)
    :look_up => @form.suggest(@city, cities[step.choice % 3], from: [(@postcode, postcode)])
    :save => {
      if @form.is_edited(@postcode) { @has_stored_typing = true }
      @form.mark_saved(root)
    }
    :reset => @form.reset_fields(root)
    :keep => @copies.push(@form)
    :restore => if not @copies.is_empty() {
      @form.restore(@copies[Int(step.choice) % @copies.size])
    }
    :send => if @out is none { @out = (send(edit @form), @form.is_edited(@postcode)) }
    :accept => if @out.take() is some((receipt, has_typing)) {
      expect @form.accept(receipt)
      if has_typing { @has_stored_typing = true }
    }
    :reject => if @out.take() is some((receipt, _)) { expect @form.reject(receipt) }
  }
}

// Each session is short, since a field that has been typed for good has little more to show.
fn sessions(actions: [Action]) -> List<List<Step>> {
  var rng = random.new(1)
  List.filled_by(3_000, _ => List.filled_by(20, _ => Step {
    action: rng.choice(actions) else panic("there's an action to choose"),
    choice: u8(rng.below(256)),
  }))
}

test "a field takes a suggestion just when there's no typing to lose" {
  for steps in sessions(Action.all.list()) {
    var page = Page.new()
    for step in steps {
      page.apply(step)
      has_typing = page.has_stored_typing or page.form.is_edited(page.postcode)
      var trial = copy page.form
      expect trial.suggest(page.postcode, "9999") == not has_typing
      expect (trial.value(page.postcode) == page.form.value(page.postcode)) == has_typing
    }
  }
}

test "a reset gives a whole address, if only whole ones are stored" {
  for steps in sessions(Action.all.list().filter(action => action != :suggest)) {
    var page = Page.new()
    for step in steps {
      if step.action is :save | :send and not page.has_whole_address() { continue }
      page.apply(step)
      var trial = copy page
      trial.form.reset_fields(root)
      expect trial.has_whole_address()
    }
  }
}

test "however late a look-up comes, it can only make the address whole" {
  for steps in sessions(Action.all.list()) {
    var page = Page.new()
    for step in steps {
      page.apply(step)
      for at, postcode in postcodes {
        var trial = copy page
        if trial.form.suggest(page.city, cities[at], from: [(page.postcode, postcode)]) {
          expect trial.has_whole_address()
        } else {
          expect trial.form.value(page.city) == page.form.value(page.city)
        }
      }
    }
  }
}
