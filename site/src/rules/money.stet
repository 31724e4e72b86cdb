// Sums of money, which are whole numbers of cents, and how people write and read them.

pub type Cents = Int where it >= 0

// A trillion dollars. The limit keeps a whole group's totals far from overflowing.
pub const max_amount = 100_000_000_000_000

// What someone may enter for one asset or debt.
pub type Amount = Int where 1 <= it <= max_amount

// Each unit is 10 to the power of `digits` cents.
table Unit | suffix: Str | digits: Int {
  dollar   | ""          | 2
  thousand | "k"         | 5
  million  | "m"         | 8
  billion  | "bn"        | 11
}

fn Unit.cents(self) -> Int { 10.pow(@digits) }

table unit_for(suffix: Str) -> Unit? {
  ""          => :dollar
  "k"         => :thousand
  "m" or "mm" => :million
  "b" or "bn" => :billion
  else        => none
}

// Reads an amount such as "$1,250.50", "750k" or "1.5bn". It never rounds, so part of a cent is
// refused.
pub fn read(typed: Str) -> Amount? {
  lowered = typed.trim().lower_ascii()
  text = lowered.strip_prefix("$") else lowered
  number_end = text.bytes.skip(0, number_marks)
  unit = try unit_for(text[number_end..].trim())
  (whole, after_point) = text[..number_end].cut('.')
  fraction = after_point else ""
  if not has_sound_commas(whole) or fraction.size > unit.digits { return none }

  digits = whole.replace(",", "") + fraction.pad_end(unit.digits, fill: '0')
  Amount.of(try digits.parse_digits(10))
}

const number_marks = ascii_set("0123456789,.")

// Commas may only set off thousands, since "1,5m" or "0,750m" could be meant as a decimal.
fn has_sound_commas(whole: Str) -> Bool {
  groups = whole.split(',').list()
  if groups.size == 1 { return true }
  1 <= groups[0].size <= 3
    and not whole.starts_with("0")
    and groups[1..].all(group => group.size == 3)
}

// To the cent, as in "$1,250.50".
pub fn exact(cents: Cents) -> Text { "${(cents / 100).with_commas()}.{(cents % 100).zero_pad(2)}" }

// To about three figures, as in "$12.5m". Less than $1,000 keeps its cents.
pub fn brief(cents: Cents) -> Text {
  if cents < Unit.thousand.cents() { return exact(cents).replace(".00", "") }

  // What would round up to 1,000 of one unit is shown as 1 of the next.
  unit = Unit.all.last_where(unit => cents >= unit.cents() - unit.cents() / 20_000) else :dollar
  step = unit.cents() / if cents < 10 * unit.cents() { 100 } else { 10 }
  rounded = (cents + step / 2) / step * step
  "${in_units(rounded, unit)}"
}

// The exact amount in a form that's easy to change in a field, as in "12.5m".
pub fn editable(amount: Amount) -> Text {
  unit = Unit.all.last_where(unit => amount >= unit.cents() and amount % (unit.cents() / 100) == 0)
  match unit {
    some(:dollar) | none => exact(amount).replace("$", "").replace(".00", "")
    some(large) => in_units(amount, large)
  }
}

// Writes up to two decimals, and drops any more.
fn in_units(cents: Cents, unit: Unit) -> Text {
  hundredths = cents / (unit.cents() / 100)
  decimals = match hundredths % 100 {
    0 => ""
    part if part % 10 == 0 => ".{part / 10}"
    part => ".{part.zero_pad(2)}"
  }

  "{(hundredths / 100).with_commas()}{decimals}{unit.suffix}"
}

// A whole percentage. Only all of something is "100%", and only none of it is "0%".
pub fn percent(part: Cents, whole: Cents) -> Text {
  if part == whole { return "100%" }
  if part == 0 { return "0%" }
  match (i128(part) * 200 / whole + 1) / 2 {
    0 => "<1%"
    100 => ">99%"
    rounded => "{rounded}%"
  }
}
