// What the bank would recover if the deal were set up differently.

import ./group { Company, CompanyId, Discount, Group, Loan }
import ./money { Cents }
import ./pieces
import ./waterfall { Rank }

// Gives a company a guarantee at this rank, or switches off the one that it has.
pub fn with_guarantee(id: CompanyId, guarantee: Rank?, group: Group) -> Group {
  claim result.cost_percent == group.cost_percent
  claim result.loan == group.loan and result.companies.size == group.companies.size
  claim every i, before in group.companies {
    after = result.companies[i]
    if before.id == id {
      after.guarantee == guarantee and differs_only_in_guarantee(after, before)
    } else {
      after == before
    }
  }

  // One that's already off stays as it is. Otherwise just a rank other than the loan's is kept.
  spec was = group.company(id)
  spec remembered = result.company(id).remembered_rank
  claim if guarantee is none {
    match was.guarantee {
      none => remembered == was.remembered_rank
      some(rank) if rank == group.loan.rank => remembered is none
      some(rank) => remembered == rank
    }
  }

  var companies = group.companies
  edit company = companies[group.position_of(id)]
  if guarantee == company.guarantee { return group }

  remembers = guarantee is none and company.guarantee != group.loan.rank
  remembered_rank = if remembers { company.guarantee } else { none }
  company = Company { ..company, guarantee, remembered_rank }
  Group { ..group, companies }
}

spec fn differs_only_in_guarantee(after: Company, before: Company) -> Bool {
  Company { ..after, guarantee: none, remembered_rank: none }
    == Company { ..before, guarantee: none, remembered_rank: none }
}

// The group once a company's switch has been flipped.
pub fn flipped(id: CompanyId, group: Group) -> Group {
  // A guarantee comes back at the rank that it remembers, and any other starts at the loan's.
  spec was = group.company(id)
  claim result.company(id).guarantee == match (was.guarantee, was.remembered_rank) {
    (some(_), _) => none
    (none, some(rank)) => some(rank)
    (none, none) => some(group.loan.rank)
  }

  // Nothing else changes.
  claim result == with_guarantee(id, result.company(id).guarantee, group)

  company = group.company(id)
  rank = company.remembered_rank else group.loan.rank
  with_guarantee(id, if company.guarantee is none { rank } else { none }, group)
}

// Trying a group without one of its guarantees does no harm, whether that's taken away by its
// switch or by its company's form.
pub proof fn off_and_on_changes_nothing(id: CompanyId, group: Group) {
  require group.companies.any(company => company.id == id and company.guarantee is not none)
  claim flipped(id, group) == with_guarantee(id, none, group)
  claim flipped(id, flipped(id, group)) == group
}

// What one company's guarantee adds to the recovery, with the others as they are.
pub fn worth_of_guarantee(id: CompanyId, group: Group, discount: Discount) -> Int {
  // It's what the bank would lose by switching it off, or gain by switching it on.
  claim if group.sell(discount) returns now and flipped(id, group).sell(discount) returns then {
    result
      == if group.company(id).guarantee is none {
        then.recovered() - now.recovered()
      } else {
        now.recovered() - then.recovered()
      }
  }

  gain = flipped(id, group).recovery(discount) - group.recovery(discount)
  if group.company(id).guarantee is none { gain } else { -gain }
}

pub fn recovery_if_lent_to(id: CompanyId, group: Group, discount: Discount) -> Cents {
  spec lent = Group { ..group, loan: Loan { ..group.loan, borrower: id } }
  claim if lent.sell(discount) returns sale { result == sale.recovered() }

  pieces.moved(:loan, id, group).recovery(discount)
}
