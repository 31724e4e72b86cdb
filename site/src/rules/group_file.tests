import ./examples
import ./group { Asset, Charges, Company, CostPercent, Debt, Loan, Name }
import ./plans { Plan, group_from }

test "whatever the page downloads opens again" (plan: Plan, name: Name) {
  var group = group_from(plan)
  group.companies[0].name = name
  expect read(json.encode(group)) == group
  expect read(json.pretty(json.encode(group))) == group
}

test "a company needs only its id, name and depth" {
  more = each("", `,"assets":null,"debts":null,"guarantee":null`)
  file = `{"companies":[{"id":0,"name":"Parent company","depth":0`
    + more
    + `}],"loan":{"amount":1000000000,"rank":"unsecured","borrower":0}}`
  expect read(file) == examples.Example.blank.group()
}

test "a key is only known at its own level, and as it's spelled" {
  file = json.encode(examples.holding_company())
  (sound, key) = each(
    ("loan", "debts"),
    ("borrower", "id"),
    ("depth", "rank"),
    ("value", "amount"),
    ("amount", "value"),
    ("debts", "Debts"),
    ("debts", "debts "),
    ("debts", ""),
  )
  expect read(file.replace("\"{sound}\"", "\"{key}\"")) fails Refusal.unknown_key(key)
}

test "a file that's cut short, repeats a key or has the wrong shape is refused" {
  file = json.encode(examples.holding_company())
  broken = each(
    "",
    "[]",
    `{"companies":7,"loan":[]}`,
    file[..file.size - 1],
    file.replace(`"debts":`, `"debts":[],"debts":`),
    file.replace("unsecured", "mezzanine"),
  )
  expect read(broken) fails Refusal.not_a_group
}

// A file's text, cut just after the opening quote of one of its keys.
fn cut_at_key(file: Str, number: Int) -> (Text, Text) {
  starts =
    List.filled_by(file.size, at => at).filter(at => at >= 2 and file[at - 2..at] is `{"` | `,"`)
  start = starts[number % starts.size]
  (file[..start], file[start..])
}

test "an unknown key is named, wherever it is" (plan: Plan, number: u16) {
  (before, after) = cut_at_key(json.encode(group_from(plan)), number)
  expect read(before + `old":1,"` + after) fails Refusal.unknown_key("old")
  expect read(before + "old " + after) fails Refusal.unknown_key("old {after.cut('"').0}")
}

// A company with one debt, and an asset that has these charges.
fn file_with(charges: Str) -> Text {
  `{"companies":[{"id":0,"name":"Top","depth":0,"assets":[{"name":"Mill","value":9,"charges":`
    + charges
    + `}],"debts":[{"name":"Mortgage","amount":4,"rank":"unsecured"}]}],`
    + `"loan":{"amount":5,"rank":"unsecured","borrower":0}}`
}

test "charges are read, and written the same" {
  file = file_with(`{"first":{"debt":0},"second":"bank"}`)
  expect read(file).companies[0].assets[0].charges == Charges { first: :debt(0), second: :bank }
  expect json.encode(read(file)) == file
}

test "a charge that the form couldn't have made is refused" {
  charges = each(
    `{"first":{"debt":1}}`,
    `{"first":{"debt":-1}}`,
    `{"first":"bank","second":{"debt":1}}`,
    `{"first":"Mortgage"}`,
    `{"first":"debt"}`,
    `{"first":"bank","second":"bank"}`,
    `{"first":{"debt":0},"second":{"debt":0}}`,
    `{"second":"bank"}`,
    `{"first":null,"second":"bank"}`,
    `{"first":{"debt":0,"debt":0}}`,
    `{}`,
    `["bank"]`,
  )
  expect read(file_with(charges)) fails Refusal.not_a_group
}

test "an asset has no third charge" {
  expect read(file_with(`{"first":"bank","third":{"debt":0}}`)) fails Refusal.unknown_key("third")
}

// "Behind everyone", with this text for its costs.
fn file_costing(percent: Str) -> Text {
  json.encode(examples.holding_company())
    .replace(`"loan":`, `"cost_percent":` + percent + `,"loan":`)
}

test "costs are read, and outlast being written" (cost_percent: CostPercent) {
  group = Group { ..examples.holding_company(), cost_percent }
  expect read(file_costing("{cost_percent}")) == group and read(json.encode(group)) == group
}

test "costs that aren't a whole number from 0 to 25 are refused" {
  percent = each("26", "-1", "2.5", "0.05", "256", "1e30", `"5"`, `"5%"`, "null", "true", "[5]")
  expect read(file_costing(percent)) fails Refusal.not_a_group
}

test "a remembered rank is read, unless there's no such rank or the guarantee is on" {
  file = json.encode(examples.Example.blank.group())
    .replace(`"depth":0`, `"depth":0,"remembered_rank":"secured"`)
  expect read(file).companies[0].remembered_rank == :secured
  broken = each(`"mezzanine"`, `"Secured"`, "1", `"secured","guarantee":"secured"`)
  expect read(file.replace(`"secured"`, broken)) fails Refusal.not_a_group
}

test "a file that an earlier version wrote reads as it did, and is written the same" {
  saved = `{"companies":[{"id":7,"name":"Top","depth":0,"assets":[{"name":"Mill","value":900}],`
    + `"debts":[{"name":"Tax","amount":40,"rank":"priority"}],"guarantee":"subordinated"}],`
    + `"loan":{"amount":500,"rank":"secured","borrower":7}}`
  top = Company {
    id: 7,
    name: "Top",
    depth: 0,
    assets: [Asset { name: "Mill", value: 900 }],
    debts: [Debt { name: "Tax", amount: 40, rank: :priority }],
    guarantee: :subordinated,
  }

  group = Group { companies: [top], loan: Loan { amount: 500, rank: :secured, borrower: 7 } }
  expect json.try_decode<Group>(saved) == group and json.encode(group) == saved
  expect group.cost_percent == 0
}

test "a group that isn't a tree with a borrower in it doesn't read" {
  saved = json.encode(examples.holding_company())
  (sound, broken) = each(
    (`"depth":0`, `"depth":1`),
    (`"depth":2`, `"depth":3`),
    (`"depth":1`, `"depth":0`),
    (`"id":3`, `"id":2`),
    (`"borrower":0`, `"borrower":9`),
  )
  expect json.try_decode<Group>(saved.replace(sound, broken)) is none
}
