test "a fee is shown in dollars and cents, however it was typed" {
  (typed, shown) = each(
    ("0.01", "$0.01"),
    ("12.5", "$12.50"),
    ("1,250", "$1,250.00"),
    ("100000", "$100,000.00"),
    (" $40.10 ", "$40.10"),
    (".05", "$0.05"),
  )

  expect read_fee(typed).map(fee => text(fee)) == shown
}

test "what isn't a fee is refused, and not rounded or guessed at" {
  expect read_fee(each("0", "-5", "12.345", "100,000.01", "ten")) is none
  expect read_fee(each("", "$", ".", "0.00", "12.", "12.340", "1.2.3", "1.-5", "+5", "1e3")) is none
  expect read_fee(each("12,50", "0,125", "1.250,00", "1,2500", ",5", "1 250")) is none
  expect read_fee(each("92233720368547758.08", "9223372036854775807", "9".repeat(30))) is none
}

type Cents = Int where 1 <= it <= 10_000_000

test "every fee reads back as it's shown" (cents: Cents) {
  amount = Dollars.units(cents)
  expect read_fee(text(amount))?.units == cents and read_fee("{amount}")?.units == cents
}

expect text(0) == "$0.00" and text(12_345_678_901.2) == "$12,345,678,901.20"
