// A checkout page, with a scripted shopper. It has two addresses, of which one is optional, a row
// for each item, and a card that the bank has to approve.

import forms { Field, Form, Group, Input, Outcome, Rows, Ticket, Values, root }

// The types that the shop brings. Its fields hold Text, as it was typed.
type Rule = required | quantity | not_empty | not_repeated | card_approved
type Problem = blank | not_a_quantity | no_items | repeated | declined
type ShopForm = Form<Text, Rule, Problem>

data Address { street: Text, city: Text }
data Item { product: Text, quantity: Int }
data Order { shipping: Address, billing: Address?, items: List<Item>, card: Text }

// Sections are composed by plain functions, which return the handles that the page needs.
data AddressFields { section: Group, street: Field, city: Field }
data Page { shipping: AddressFields, billing: AddressFields, items: Rows, card: Field }

fn add_address(edit form: ShopForm, name: Str) -> AddressFields {
  section = form.add_group(root, name)
  AddressFields {
    section,
    street: form.add_field(section, "street", "", [:required]),
    city: form.add_field(section, "city", "", [:required]),
  }
}

fn lay_out(edit form: ShopForm) -> Page {
  page = Page {
    shipping: add_address(edit form, "shipping"),
    billing: add_address(edit form, "billing"),
    items: form.add_rows(root, "items"),
    card: form.add_field(root, "card", "", [:card_approved]),
  }

  form.add_check(page.items, :not_empty, [:unordered_column(page.items, [])])
  form.add_check(page.items, :not_repeated, [:unordered_column(page.items, ["product"])])
  form.set_enabled(page.billing.section, false)
  form.mark_saved(root)
  page
}

fn add_item(edit form: ShopForm, page: Page, product: Str, quantity: Str) -> Group {
  row = form.add_row(page.items)
  _ = form.add_field(row, "product", product, [:required])
  _ = form.add_field(row, "quantity", quantity, [:quantity])
  row
}

fn judge(rule: Rule, inputs: [Input<Text>]) -> Outcome<Problem> {
  match rule {
    :required => if is_filled(inputs[0]) { :passed } else { :failed(:blank) }
    :quantity => if inputs[0].value() is some(text) and parse_quantity(text) is not none {
      :passed
    } else {
      :failed(:not_a_quantity)
    }
    :not_empty => if inputs[0].entries().is_empty() { :failed(:no_items) } else { :passed }
    :not_repeated => {
      products = inputs[0].entries()
      if Set.of(products).size == products.size { :passed } else { :failed(:repeated) }
    }

    // The bank is only asked once there's something to ask about.
    :card_approved => if is_filled(inputs[0]) { :deferred } else { :failed(:blank) }
  }
}

fn is_filled(input: Input<Text>) -> Bool { input.value() is some(text) and not text.is_blank() }

fn parse_quantity(text: Str) -> Int? {
  if text.to_int() is some(number) and number > 0 { number } else { none }
}

fn build_order(page: Page, values: Values<Text>) -> Order {
  Order {
    shipping: build_address(page.shipping, values),
    billing: if values.is_active(page.billing.section) {
      build_address(page.billing, values)
    } else {
      none
    },
    items: values.rows(page.items).map(row => Item {
      product: values.value_in(row, "product"),
      quantity: parse_quantity(values.value_in(row, "quantity")) else panic("its check has passed"),
    }),
    card: values.value(page.card),
  }
}

fn build_address(fields: AddressFields, values: Values<Text>) -> Address {
  Address { street: values.value(fields.street), city: values.value(fields.city) }
}

fn press_pay(edit form: ShopForm, page: Page) {
  // An error only shows once its part has been visited, and now they should all show.
  form.visit(root)
  match form.submit(values => build_order(page, values)) {
    :ready(order) => {
      items = order.items.map(item => "{item.quantity} {item.product}").join(" and ")
      Console.print("  ordered {items} to {order.shipping.city}, on card {order.card}")
    }
    :blocked(obstacles) => for obstacle in obstacles {
      if not form.is_visited(obstacle.part) { continue }
      why = match obstacle.reason {
        :failed(problem) => problem.name
        :pending => "pending"
        :unchecked => "unchecked"
      }

      Console.print("  {form.path(obstacle.part) else panic("an obstacle is in the form")}: {why}")
    }
  }
}

// A real page would send each ticket's inputs to the bank, and call this when the reply comes.
fn hear_from_bank(edit form: ShopForm, tickets: [Ticket<Text, Rule>]) {
  for ticket in tickets {
    card = ticket.inputs[0].value() else panic("a blank card isn't deferred")
    was_taken =
      form.settle(ticket, if card.starts_with("4") { :passed } else { :failed(:declined) })
    Console.print("  the answer about {card} {if was_taken { "counts" } else { "is ignored" }}")
  }
}

fn main() {
  var form = ShopForm.new()
  page = lay_out(edit form)
  var tickets = form.validate(judge)
  Console.print("Paying with nothing filled in:")
  press_pay(edit form, page)

  // The shopper starts on an old address, and clears it.
  form.set(page.shipping.street, "9 Mill Lane")
  form.reset_fields(page.shipping.section)

  form.set(page.shipping.street, "1 Harbor Road")
  form.set(page.shipping.city, "Oslo")
  _ = add_item(edit form, page, "tea", "2")
  jam = add_item(edit form, page, "jam", "lots")
  oats = add_item(edit form, page, "oats", "")
  form.set(page.card, "5555")
  tickets.append(form.validate(judge))
  form.move_row(jam, 0)
  Console.print("Paying after moving the jam to the top:")
  press_pay(edit form, page)

  form.set(form.find_field(jam, "quantity") else panic("an item has a quantity"), "3")
  form.remove(oats)
  form.set(page.card, "4242")
  tickets.append(form.validate(judge))
  Console.print("The bank answers, after the card was changed:")
  hear_from_bank(edit form, tickets)

  Console.print("Paying again:")
  press_pay(edit form, page)
}
