// A checkout page, with a scripted shopper. It has two addresses, of which one is optional, a row
// for each item, a card that the bank has to approve, and an order that the shop may turn down.

import forms { Field, Form, Group, Input, Objection, Outcome, Receipt, Rows, Ticket, Values, root }

// The types that the shop brings. Its fields hold Text, as it was typed.
type Rule = required | quantity | not_empty | not_repeated | card_approved | in_stock
type Problem = blank | not_a_quantity | no_items | repeated | declined | sold_out
type ShopForm = Form<Text, Rule, Problem>

data Address { street: Text, city: Text }
data Item { product: Text, quantity: Int }
data Order { shipping: Address, billing: Address?, items: List<Item>, card: Text }

// Sections are composed by plain functions, which return the handles that the page needs.
data AddressFields { section: Group, street: Field, city: Field }
data Page { shipping: AddressFields, billing: AddressFields, items: Rows, card: Field }

fn add_address(edit form: ShopForm, name: Str) -> AddressFields {
  section = form.add_group(root, name)
  AddressFields {
    section,
    street: form.add_field(section, "street", "", [:required]),
    city: form.add_field(section, "city", "", [:required]),
  }
}

fn lay_out(edit form: ShopForm) -> Page {
  page = Page {
    shipping: add_address(edit form, "shipping"),
    billing: add_address(edit form, "billing"),
    items: form.add_rows(root, "items"),
    card: form.add_field(root, "card", "", [:card_approved]),
  }

  form.add_check(page.items, :not_empty, [:unordered_column(page.items, [])])
  form.add_check(page.items, :not_repeated, [:unordered_column(page.items, ["product"])])
  form.set_enabled(page.billing.section, false)
  form.mark_saved(root)
  page
}

fn add_item(edit form: ShopForm, page: Page, product: Str, quantity: Str) -> Group {
  row = form.add_row(page.items)
  _ = form.add_field(row, "product", product, [:required])
  _ = form.add_field(row, "quantity", quantity, [:quantity])
  row
}

fn judge(rule: Rule, inputs: [Input<Text>]) -> Outcome<Problem> {
  match rule {
    :required => if is_filled(inputs[0]) { :passed } else { :failed(:blank) }
    :quantity => if inputs[0].value() is some(text) and parse_quantity(text) is not none {
      :passed
    } else {
      :failed(:not_a_quantity)
    }
    :not_empty => if inputs[0].entries().is_empty() { :failed(:no_items) } else { :passed }
    :not_repeated => {
      products = inputs[0].entries()
      if Set.of(products).size == products.size { :passed } else { :failed(:repeated) }
    }

    // The bank is only asked once there's something to ask about.
    :card_approved => if is_filled(inputs[0]) { :deferred } else { :failed(:blank) }
    :in_stock => panic("only an objection has this rule, and those aren't judged")
  }
}

fn is_filled(input: Input<Text>) -> Bool { input.value() is some(text) and not text.is_blank() }

fn parse_quantity(text: Str) -> Int? {
  if text.to_int() is some(number) and number > 0 { number } else { none }
}

fn build_order(page: Page, values: Values<Text>) -> Order {
  Order {
    shipping: build_address(page.shipping, values),
    billing: if values.is_active(page.billing.section) {
      build_address(page.billing, values)
    } else {
      none
    },
    items: values.rows(page.items).map(row => Item {
      product: values.value_in(row, "product"),
      quantity: parse_quantity(values.value_in(row, "quantity")) else panic("its check has passed"),
    }),
    card: values.value(page.card),
  }
}

fn build_address(fields: AddressFields, values: Values<Text>) -> Address {
  Address { street: values.value(fields.street), city: values.value(fields.city) }
}

// Returns a receipt if an order was sent.
fn press_pay(edit form: ShopForm, page: Page) -> ignorable Receipt<Text>? {
  // An error only shows once its part has been visited, and now they should all show.
  form.visit(root)
  match form.send(values => build_order(page, values)) {
    :sent(order, receipt) => {
      items = order.items.map(item => "{item.quantity} {item.product}").join(" and ")
      Console.print("  ordered {items} to {order.shipping.city}, on card {order.card}")
      return receipt
    }
    :busy => Console.print("  the order is already on its way")
    :blocked(obstacles) => for obstacle in obstacles {
      if not form.is_visited(obstacle.part) { continue }
      why = match obstacle.reason {
        :failed(problem) => problem.name
        :pending => "pending"
        :unchecked => "unchecked"
      }

      Console.print("  {form.path(obstacle.part) else panic("an obstacle is in the form")}: {why}")
    }
  }

  none
}

// A real page would send each ticket's inputs to the bank, and call this when the reply comes.
fn hear_from_bank(edit form: ShopForm, tickets: [Ticket<Text, Rule>]) {
  for ticket in tickets {
    card = ticket.inputs[0].value() else panic("a blank card isn't deferred")
    was_taken =
      form.settle(ticket, if card.starts_with("4") { :passed } else { :failed(:declined) })
    Console.print("  the answer about {card} {if was_taken { "counts" } else { "is ignored" }}")
  }
}

// The shop names an item by its position in the order that it got, wherever the row is now.
fn hear_sold_out(edit form: ShopForm, page: Page, receipt: Receipt<Text>, position: Int) {
  var objections = List<Objection<Rule, Problem>>()
  if receipt.find_row(page.items, position) is some(row)
      and receipt.find_field(row, "quantity") is some(quantity) {
    objections.push(Objection { part: :field(quantity), rule: :in_stock, error: :sold_out })
  }

  form.reject(receipt, objections)
}

fn main() {
  var form = ShopForm.new()
  page = lay_out(edit form)
  var tickets = form.validate(judge)
  Console.print("Paying with nothing filled in:")
  press_pay(edit form, page)

  // The shopper starts on an old address, and clears it.
  form.set(page.shipping.street, "9 Mill Lane")
  form.reset_fields(page.shipping.section)

  form.set(page.shipping.street, "1 Harbor Road")
  form.set(page.shipping.city, "Oslo")
  _ = add_item(edit form, page, "tea", "2")
  jam = add_item(edit form, page, "jam", "lots")
  oats = add_item(edit form, page, "oats", "")
  form.set(page.card, "5555")
  tickets.append(form.validate(judge))
  form.move_row(jam, 0)
  Console.print("Paying after moving the jam to the top:")
  press_pay(edit form, page)

  jars = form.find_field(jam, "quantity") else panic("an item has a quantity")
  form.set(jars, "3")
  form.remove(oats)
  form.set(page.card, "4242")
  tickets.append(form.validate(judge))
  Console.print("The bank answers, after the card was changed:")
  hear_from_bank(edit form, tickets)

  Console.print("Paying again:")
  first = press_pay(edit form, page) else panic("nothing is in the way")
  Console.print("Pressing Pay a second time:")
  press_pay(edit form, page)

  form.move_row(jam, 1)
  hear_sold_out(edit form, page, first, 0)
  Console.print("Paying after the jam has moved down, and the shop has objected:")
  press_pay(edit form, page)

  form.set(jars, "1")
  hear_from_bank(edit form, form.validate(judge))
  Console.print("Paying for less jam, and typing before the shop accepts:")
  second = press_pay(edit form, page) else panic("the objection has been lifted")
  form.set(page.shipping.city, "Bergen")
  form.accept(second)
  Console.print("  items are dirty: {form.is_dirty(page.items)}")
  Console.print("  shipping is dirty: {form.is_dirty(page.shipping.section)}")
}
