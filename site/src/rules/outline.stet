// Adding, moving and removing companies. A Group tests that it's still a tree whenever it's made.

import ./group { Company, CompanyId, Group, Name }
import ./waterfall { Rank }

// Adds a company after its owner's other subsidiaries.
pub fn with_subsidiary(name: Name, guarantee: Rank?, owner: CompanyId, group: Group) -> Group {
  var id = 0
  while group.companies.any(company => company.id == id) { id += 1 }

  var companies = group.companies
  depth = group.company(owner).depth + 1
  companies.insert(group.end_of_branch(group.position_of(owner)), Company {
    id,
    name,
    depth,
    guarantee,
  })

  Group { ..group, companies }
}

pub fn with_details(id: CompanyId, name: Name, guarantee: Rank?, group: Group) -> Group {
  var companies = group.companies
  edit company = companies[group.position_of(id)]
  (company.name, company.guarantee) = (name, guarantee)
  Group { ..group, companies }
}

// Any company that isn't in this one's own branch could own it.
pub fn possible_owners(id: CompanyId, group: Group) -> List<Company> {
  start = group.position_of(id)
  group.companies[..start] + group.companies[group.end_of_branch(start)..]
}

// Moves a company, with all that it owns, under one of its possible owners.
pub fn with_owner(id: CompanyId, owner: CompanyId, group: Group) -> Group {
  (start, owner_at) = (group.position_of(id), group.position_of(owner))
  if group.owner_of(start) == owner_at { return group }

  end = group.end_of_branch(start)
  drop = group.companies[owner_at].depth + 1 - group.companies[start].depth
  branch =
    group.companies[start..end].map(company => Company { ..company, depth: company.depth + drop })
  others = possible_owners(id, group)
  owner_end = group.end_of_branch(owner_at)
  gap = if owner_end > start { owner_end - branch.size } else { owner_end }
  Group { ..group, companies: others[..gap] + branch + others[gap..] }
}

// Removes a company with its assets and debts. Its owner takes over its subsidiaries, and the loan
// if it was the borrower.
pub fn without_company(id: CompanyId, group: Group) -> Group {
  position = group.position_of(id)
  owner = group.owner_of(position) else panic("the top company can't be removed")

  var companies = group.companies, loan = group.loan
  for below in position + 1..group.end_of_branch(position) { companies[below].depth -= 1 }
  _ = companies.remove(position)
  if loan.borrower == id { loan.borrower = companies[owner].id }
  Group { companies, loan }
}
