test "amounts are read as people write them" {
  expect read("1250") == 1_250_00
  expect read(" $1,250.5 ") == 1_250_50
  expect read(".05") == 5
  expect read("750K") == 750_000_00
  expect read("12.5 m") == 12_500_000_00
  expect read("1.00000001mm") == 1_000_000_01
  expect read("1.5bn") == 1_500_000_000_00
  expect read("1,000b") == max_amount
}

test "what isn't surely an amount is refused" {
  expect read(each("", "m", ".", "0", "-5", "five", "5x", "5€", "1e3", "1.2.3", "1 000")) is none
  expect read(each("1,5m", ",500", "1234,567", "1.000,50")) is none
  expect read(each("0.001", "1000.00000000001bn", "99999999999999999999999")) is none
}

test "a decimal comma after a zero isn't taken to set off thousands" {
  expect read("0,750m") is none
}

test "a number may have commas just where it would be written with them" {
  // Each of the digits is a 0 or a 7, and each may have a comma after it.
  for length in 1..=7 {
    for choice in 0..4.pow(length) {
      typed = List.filled_by(length, at => ["0", "7", "0,", "7,"][choice / 4.pow(at) % 4]).join("")
      dollars = typed.replace(",", "").to_int() else panic("it has only digits")
      is_sound = dollars > 0 and (not typed.has(',') or typed == dollars.with_commas())
      expect read(typed) == if is_sound { Amount.of(dollars * 100) } else { none }
    }
  }
}

test "any text is read or refused" (text: Text) { _ = read(text) }

test "an amount reads back from the ways that it's written exactly" (amount: Amount) {
  expect read(exact(amount)) == amount
  expect read(editable(amount)) == amount
}

test "a field shows a round amount with a unit, and any other in full" {
  expect editable(12_500_000_00) == "12.5m"
  expect editable(1_005_000_00) == "1,005k"
  expect editable(1_234_567_00) == "1,234,567"
  expect editable(12_50) == "12.50"
}

test "a brief amount is rounded to the nearest" {
  expect brief(0) == "$0"
  expect brief(999_99) == "$999.99"
  expect brief(1_000_00) == "$1k"
  expect brief(1_056_000_00) == "$1.06m"
  expect brief(12_349_999_99) == "$12.3m"
  expect brief(999_940_00) == "$999.9k"
  expect brief(999_950_00) == "$1m"
  expect brief(2_500_000_000_000_00) == "$2,500bn"
}

test "a percentage doesn't round to all or to nothing" {
  expect [0, 4, 5, 666, 994, 995, 1000].map(part => percent(part, 1000))
    == ["0%", "<1%", "1%", "67%", "99%", ">99%", "100%"]
}

test "a brief amount is within half a percent of the exact one" (amount: Amount) {
  shown = read(brief(amount)) else panic("it should read back")
  expect (shown - amount).abs() * 200 <= amount
}

test "a percentage is the nearest one, unless that would claim all or nothing" (
  part: u16,
  rest: u16,
) {
  whole = Int(part) + rest + 1
  match percent(part, whole) {
    "0%" => expect part == 0
    "<1%" => expect 0 < Int(part) * 200 < whole
    ">99%" => expect Int(part) * 200 >= whole * 199
    shown => {
      number = shown.replace("%", "").to_int() else panic("it should be a number")
      expect 0 < number < 100 and (Int(part) * 100 - number * whole).abs() * 2 <= whole
    }
  }
}
