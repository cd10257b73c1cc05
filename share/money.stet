// Fees, as people type and read them. The page confirms the same amount that the server saves.

pub type Dollars = Decimal(2)
pub type Fee = Dollars where 0.01 <= it <= 100_000

// Reads an amount such as "12.5" or "$1,250.00". It's none if that isn't a fee.
pub fn read_fee(typed: Str) -> Fee? {
  amount = typed.trim()
  (grouped, decimals) = (amount.strip_prefix("$") else amount).cut('.')
  whole = try read_whole(grouped)
  cents = match decimals {
    none => 0
    some(digits) if digits.size == 1 => 10 * try digits.parse_digits(10)
    some(digits) if digits.size == 2 => try digits.parse_digits(10)
    else => return none
  }

  Fee.of(Dollars.units(try (try whole.checked_mul(100)).checked_add(cents)))
}

// A comma may only set off thousands, so that "12,50" isn't taken for 1,250.
fn read_whole(grouped: Str) -> Int? {
  if grouped.is_empty() { return 0 }
  whole = try grouped.replace(",", "").parse_digits(10)
  if grouped.has(',') and grouped != whole.with_commas() { none } else { whole }
}

// Returns text such as "$1,250.00".
pub fn text(amount: Dollars) -> Text {
  require amount >= 0

  "${(amount.units / 100).with_commas()}.{(amount.units % 100).zero_pad(2)}"
}
