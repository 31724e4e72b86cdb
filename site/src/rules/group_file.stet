// Reading a group from a file, which someone may have changed by hand.

import json { Node }
import ./group { Group }

pub type Refusal = unknown_key(Text) | not_a_group

// A key that was skipped could be a misspelling, and the group would open without that part. The
// keys are checked here, since `json.decode_strict` doesn't give the one that it stops at.
pub fn read(text: Str) -> Group {
  file = json.parse(text) catch _ { fail Refusal.not_a_group }
  check_keys(file.root(), ["companies", "loan", "cost_percent"])
  check_keys(file.at("loan"), ["amount", "rank", "borrower"])
  for company in items_of(file.at("companies")) {
    check_keys(company, ["id", "name", "depth", "assets", "debts", "guarantee", "remembered_rank"])
    for asset in items_of(company.at("assets")) {
      check_keys(asset, ["name", "value", "charges"])
      charges = asset.at("charges")
      check_keys(charges, ["first", "second"])
      for place in ["first", "second"] { check_keys(charges.at(place), ["debt"]) }
    }

    for debt in items_of(company.at("debts")) { check_keys(debt, ["name", "amount", "rank"]) }
  }

  json.try_decode<Group>(text) else fail Refusal.not_a_group
}

// A value of the wrong shape has nothing to check, and is refused when it's decoded.
fn items_of(list: Node) -> json.Items { list.as_list() else json.no_items }

fn check_keys(object: Node, known: [Str]) {
  for member in object.as_object() else json.no_members {
    if not known.has(member.name) { fail Refusal.unknown_key(member.name) }
  }
}
