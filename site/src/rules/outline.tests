import ./examples
import ./plans { pick }

type Step = add(owner: u8) | move(company: u8, owner: u8) | remove(company: u8)

// Each company's owner, by id.
fn owners(group: Group) -> List<(Int, Int)> {
  var pairs = List<(Int, Int)>()
  for at, company in group.companies {
    if group.owner_of(at) is some(owner) { pairs.push((company.id, group.companies[owner].id)) }
  }

  pairs.sorted()
}

test "each change to the outline changes just the owners that it should" (steps: List<Step>) {
  var group = examples.holding_company()
  for step in steps {
    var expected = owners(group)
    match step {
      :add(number) => {
        owner = pick(group.companies, number)
        group = with_subsidiary("New", none, owner, group)
        added = group.companies[group.end_of_branch(group.position_of(owner)) - 1]
        expected.push((added.id, owner))
      }
      :move(number, owner_number) if group.companies.size > 1 => {
        id = pick(group.companies[1..], number)
        owner = pick(possible_owners(id, group), owner_number)
        group = with_owner(id, owner, group)
        for edit pair in expected {
          if pair.0 == id { pair.1 = owner }
        }
      }
      :remove(number) if group.companies.size > 1 => {
        id = pick(group.companies[1..], number)
        heir = expected.first_where(pair => pair.0 == id)?.1 else panic("it has an owner")
        group = without_company(id, group)
        expected.retain(pair => pair.0 != id)
        for edit pair in expected {
          if pair.1 == id { pair.1 = heir }
        }
      }
      else => continue
    }

    expect owners(group) == expected.sorted()
  }
}
