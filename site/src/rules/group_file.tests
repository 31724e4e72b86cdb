import ./examples
import ./group { Name }
import ./plans { Plan, group_from }

test "whatever the page downloads opens again" (plan: Plan, name: Name) {
  var group = group_from(plan)
  group.companies[0].name = name
  expect read(json.encode(group)) == group
  expect read(json.pretty(json.encode(group))) == group
}

test "a company needs only its id, name and depth" {
  more = each("", `,"assets":null,"debts":null,"guarantee":null`)
  file = `{"companies":[{"id":0,"name":"Parent company","depth":0`
    + more
    + `}],"loan":{"amount":1000000000,"rank":"unsecured","borrower":0}}`
  expect read(file) == examples.Example.blank.group()
}

test "a key is only known at its own level, and as it's spelled" {
  file = json.encode(examples.holding_company())
  (sound, key) = each(
    ("loan", "debts"),
    ("borrower", "id"),
    ("depth", "rank"),
    ("value", "amount"),
    ("amount", "value"),
    ("debts", "Debts"),
    ("debts", "debts "),
    ("debts", ""),
  )
  expect read(file.replace("\"{sound}\"", "\"{key}\"")) fails Refusal.unknown_key(key)
}

test "a file that's cut short, repeats a key or has the wrong shape is refused" {
  file = json.encode(examples.holding_company())
  broken = each(
    "",
    "[]",
    `{"companies":7,"loan":[]}`,
    file[..file.size - 1],
    file.replace(`"debts":`, `"debts":[],"debts":`),
    file.replace("unsecured", "mezzanine"),
  )
  expect read(broken) fails Refusal.not_a_group
}

// A file's text, cut just after the opening quote of one of its keys.
fn cut_at_key(file: Str, number: Int) -> (Text, Text) {
  starts =
    List.filled_by(file.size, at => at).filter(at => at >= 2 and file[at - 2..at] is `{"` | `,"`)
  start = starts[number % starts.size]
  (file[..start], file[start..])
}

test "an unknown key is named, wherever it is" (plan: Plan, number: u16) {
  (before, after) = cut_at_key(json.encode(group_from(plan)), number)
  expect read(before + `old":1,"` + after) fails Refusal.unknown_key("old")
  expect read(before + "old " + after) fails Refusal.unknown_key("old {after.cut('"').0}")
}
