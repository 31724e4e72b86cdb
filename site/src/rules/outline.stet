// Adding, moving and removing companies. A Group tests that it's still a tree whenever it's made.

import ./edits { changes_only, keeps_terms, with_company }
import ./group { Company, CompanyId, Group, Name }
import ./waterfall { Rank }

part proofs/outline

// The id of the company that owns the one at `position`.
spec fn owner_id(position: Int, group: Group) -> CompanyId? {
  require 0 <= position < group.companies.size

  if group.owner_of(position) is some(owner) { group.companies[owner].id } else { none }
}

// Whether a company is in the group under this owner, with its id, its name, and all that it holds,
// owes and guarantees.
spec fn stands_in(group: Group, company: Company, owner: CompanyId?) -> Bool {
  any position in 0..group.companies.size { stands_at(position, group, company, owner) }
}

spec fn stands_at(position: Int, group: Group, company: Company, owner: CompanyId?) -> Bool {
  0 <= position < group.companies.size
    and group.companies[position] == Company { ..company, depth: group.companies[position].depth }
    and owner_id(position, group) == owner
}

// Adds a company after its owner's other subsidiaries.
pub fn with_subsidiary(name: Name, guarantee: Rank?, owner: CompanyId, group: Group) -> Group {
  claim keeps_terms(result, group, group.loan.borrower)
  claim result.companies.size == group.companies.size + 1
  claim every i, company in group.companies { stands_in(result, company, owner_id(i, group)) }
  claim any id: CompanyId {
    stands_in(result, Company { id, name, depth: 0, guarantee }, owner)
      and every company in group.companies { company.id != id }
  }

  var id: CompanyId = 0
  while group.companies.any(company => company.id == id) { id += 1 }

  var companies = group.companies
  depth = group.company(owner).depth + 1
  end = group.end_of_branch(group.position_of(owner))
  companies.insert(end, Company { id, name, depth, guarantee })
  grown = Group { ..group, companies }
  prove every i, company in group.companies {
    stands_at(if i < end { i } else { i + 1 }, grown, company, owner_id(i, group))
  }

  prove stands_at(end, grown, Company { id, name, depth: 0, guarantee }, owner)
  grown
}

pub fn with_name(id: CompanyId, name: Name, group: Group) -> Group {
  claim changes_only(id, result, group)
  claim result.company(id) == Company { ..group.company(id), name }

  with_company(Company { ..group.company(id), name }, group)
}

// Any company that isn't in this one's own branch could own it.
pub fn possible_owners(id: CompanyId, group: Group) -> List<Company> {
  start = group.position_of(id)
  group.companies[..start] + group.companies[group.end_of_branch(start)..]
}

// Moves a company, with all that it owns, under one of its possible owners.
pub fn with_owner(id: CompanyId, owner: CompanyId, group: Group) -> Group {
  claim keeps_terms(result, group, group.loan.borrower)
  claim result.companies.size == group.companies.size
  claim every i, company in group.companies {
    stands_in(result, company, if company.id == id { some(owner) } else { owner_id(i, group) })
  }

  (start, owner_at) = (group.position_of(id), group.position_of(owner))
  if group.owner_of(start) == owner_at { return group }

  end = group.end_of_branch(start)
  if start <= owner_at < end { panic("a company can't move into its own branch") }

  drop = group.companies[owner_at].depth + 1 - group.companies[start].depth
  branch =
    group.companies[start..end].map(company => Company { ..company, depth: company.depth + drop })
  others = possible_owners(id, group)
  owner_end = group.end_of_branch(owner_at)
  gap = if owner_end > start { owner_end - branch.size } else { owner_end }
  changed = Group { ..group, companies: others[..gap] + branch + others[gap..] }
  spec move = Move { start, end, owner: owner_at, to: owner_end }
  prove every i, company in group.companies {
    stands_in(changed, company, if company.id == id { some(owner) } else { owner_id(i, group) })
  } by {
    owner_after_move(i, move, group, changed)
  }

  changed
}

// Removes a company with its assets and debts. Its owner takes over its subsidiaries, and the loan
// if it was the borrower.
pub fn without_company(id: CompanyId, group: Group) -> Group {
  // Only the top company has no heir, and it can't be removed.
  spec heir = owner_id(group.position_of(id), group) else id
  claim keeps_terms(
    result,
    group,
    if group.loan.borrower == id { heir } else { group.loan.borrower },
  )
  claim result.companies.size == group.companies.size - 1
  claim every i, company in group.companies {
    owner = if owner_id(i, group) == id { some(heir) } else { owner_id(i, group) }
    company.id == id or stands_in(result, company, owner)
  }

  position = group.position_of(id)
  owner = group.owner_of(position) else panic("the top company can't be removed")

  var companies = group.companies, loan = group.loan
  for below in position + 1..group.end_of_branch(position) { companies[below].depth -= 1 }
  _ = companies.remove(position)
  if loan.borrower == id { loan.borrower = companies[owner].id }
  changed = Group { ..group, companies, loan }
  prove every i, company in group.companies {
    i == position
      or stands_at(
        if i < position { i } else { i - 1 },
        changed,
        company,
        if owner_id(i, group) == id { some(group.companies[owner].id) } else { owner_id(i, group) },
      )
  }

  changed
}
