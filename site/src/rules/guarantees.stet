// Giving a company a guarantee, and switching it off and on.

import ./edits { changes_only, with_company }
import ./group { Company, CompanyId, Group }
import ./waterfall { Rank }

// Gives a company a guarantee at this rank, or switches off the one that it has.
pub fn with_guarantee(id: CompanyId, guarantee: Rank?, group: Group) -> Group {
  spec was = group.company(id)
  spec now = result.company(id)
  claim changes_only(id, result, group)
  claim now.guarantee == guarantee and differs_only_in_guarantee(now, was)

  // One that's already off stays as it is. Otherwise just a rank other than the loan's is kept.
  claim if guarantee is none {
    match was.guarantee {
      none => now.remembered_rank == was.remembered_rank
      some(rank) if rank == group.loan.rank => now.remembered_rank is none
      some(rank) => now.remembered_rank == rank
    }
  }

  company = group.company(id)
  if guarantee == company.guarantee { return group }

  remembers = guarantee is none and company.guarantee != group.loan.rank
  remembered_rank = if remembers { company.guarantee } else { none }
  with_company(Company { ..company, guarantee, remembered_rank }, group)
}

spec fn differs_only_in_guarantee(after: Company, before: Company) -> Bool {
  Company { ..after, guarantee: none, remembered_rank: none }
    == Company { ..before, guarantee: none, remembered_rank: none }
}

// The group once a company's switch has been flipped.
pub fn flipped(id: CompanyId, group: Group) -> Group {
  // A guarantee comes back at the rank that it remembers, and any other starts at the loan's.
  spec was = group.company(id)
  claim result.company(id).guarantee == match (was.guarantee, was.remembered_rank) {
    (some(_), _) => none
    (none, some(rank)) => some(rank)
    (none, none) => some(group.loan.rank)
  }

  // Nothing else changes.
  claim result == with_guarantee(id, result.company(id).guarantee, group)

  company = group.company(id)
  rank = company.remembered_rank else group.loan.rank
  with_guarantee(id, if company.guarantee is none { rank } else { none }, group)
}

// Trying a group without one of its guarantees does no harm, whether that's taken away by its
// switch or by its company's form.
pub proof fn off_and_on_changes_nothing(id: CompanyId, group: Group) {
  require group.companies.any(company => company.id == id and company.guarantee is not none)
  claim flipped(id, group) == with_guarantee(id, none, group)
  claim flipped(id, flipped(id, group)) == group
}
