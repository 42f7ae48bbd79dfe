import system { FakeLog, FakeStdout }

test "the shopper gets through the checkout" {
  var stdout = FakeStdout.new()
  code = with Console = edit stdout, Log = FakeLog.new() { main() }
  expect code == 0
  expect stdout.out.utf8_lossy().lines() == [
    "Paying with nothing filled in:",
    "  shipping.street: blank",
    "  shipping.city: blank",
    "  items: no_items",
    "  card: blank",
    "Paying after moving the jam to the top:",
    "  items[0].quantity: not_a_quantity",
    "  items[2].quantity: not_a_quantity",
    "  card: pending",
    "The bank answers, after the card was changed:",
    "  the answer about 5555 is ignored",
    "  the answer about 4242 counts",
    "Paying again:",
    "  ordered 3 jam and 2 tea to Oslo, on card 4242",
    "Pressing Pay a second time:",
    "  the order is already on its way",
    "Paying after the jam has moved down, and the shop has objected:",
    "  items[1].quantity: sold_out",
    "Paying for less jam, and typing before the shop accepts:",
    "  ordered 2 tea and 1 jam to Oslo, on card 4242",
    "  items are dirty: false",
    "  shipping is dirty: true",
  ]
}
