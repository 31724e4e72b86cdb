import ./examples
import ./plans { Plan, group_from, pick }

type Step = add(owner: u8, guarantee: Rank?) | move(company: u8, owner: u8) | remove(company: u8)

// Each company's owner, by id.
fn owners(group: Group) -> List<(CompanyId, CompanyId)> {
  var pairs = List<(CompanyId, CompanyId)>()
  for at, company in group.companies {
    if group.owner_of(at) is some(owner) { pairs.push((company.id, group.companies[owner].id)) }
  }

  pairs.sorted()
}

// What each company holds, owes and guarantees, whatever its place in the outline.
fn contents(companies: [Company]) -> List<Company> {
  companies.map(company => Company { ..company, depth: 0 }).sorted_by(company => company.id)
}

test "each change to the outline changes just the owners that it should" (
  plan: Plan?,
  steps: List<Step>,
) {
  var group = plan.map(group_from) else examples.holding_company()
  cost_percent = group.cost_percent
  for step in steps {
    var expected = owners(group), companies = copy group.companies, loan = copy group.loan
    match step {
      :add(number, guarantee) => {
        owner = pick(group.companies, number)
        group = with_subsidiary("New", guarantee, owner, group)
        added = group.companies[group.end_of_branch(group.position_of(owner)) - 1]
        expected.push((added.id, owner))
        companies.push(Company { id: added.id, name: "New", depth: 0, guarantee })
      }
      :move(number, owner_number) if group.companies.size > 1 => {
        id = pick(group.companies[1..], number)
        owner = pick(possible_owners(id, group), owner_number)
        group = with_owner(id, owner, group)
        for edit pair in expected {
          if pair.0 == id { pair.1 = owner }
        }
      }
      :remove(number) if group.companies.size > 1 => {
        id = pick(group.companies[1..], number)
        heir = expected.first_where(pair => pair.0 == id)?.1 else panic("it has an owner")
        group = without_company(id, group)
        companies.retain(company => company.id != id)
        if loan.borrower == id { loan.borrower = heir }
        expected.retain(pair => pair.0 != id)
        for edit pair in expected {
          if pair.1 == id { pair.1 = heir }
        }
      }
      else => continue
    }

    expect owners(group) == expected.sorted()
    expect contents(group.companies) == contents(companies) and group.loan == loan
    expect group.cost_percent == cost_percent
  }
}

fn is_within(id: CompanyId, top: CompanyId, group: Group) -> Bool {
  id == top or owners(group).any(((owned, owner)) => owned == id and is_within(owner, top, group))
}

test "a company can move to any owner outside its own branch" (plan: Plan, number: u8) {
  group = group_from(plan)
  id = pick(group.companies, number)
  expect possible_owners(id, group)
    == group.companies.filter(other => not is_within(other.id, id, group))
}
