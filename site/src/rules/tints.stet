// Which color each company has.

import ./group { CompanyId, Group }

// The style sheet has a class for each.
const tint_count = 12

pub type Tint = Int where 0 <= it < tint_count

spec fn are_all_different(tints: Map<CompanyId, Tint>) -> Bool {
  every id, tint in tints {
    every other, its_tint in tints { id == other or tint != its_tint }
  }
}

// A color goes by the id wherever that one is free, so it seldom changes as the group is edited.
pub fn tints_of(group: Group) -> Map<CompanyId, Tint> {
  claim every company in group.companies { result.has(company.id) }
  claim if group.companies.size <= tint_count { are_all_different(result) }

  var tints = Map<CompanyId, Tint>()
  var free: List<Tint> = List.filled_by(tint_count, tint => tint)
  for done, id in group.companies.map(company => company.id).sorted() {
    // Each company takes one of the free tints, while they last.
    invariant free.size == max(tint_count - done, 0)
    invariant every j in 0..free.size {
      every i in 0..j { free[i] < free[j] }
    }

    invariant every _, tint in tints { not free.has(tint) }
    invariant done > tint_count or are_all_different(tints)

    usual = Int(id) % tint_count
    tints[id] = if free.is_empty() { usual } else { free.remove(free.find(usual) else 0) }
  }

  tints
}
