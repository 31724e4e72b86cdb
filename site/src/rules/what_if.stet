// What the bank would recover if the deal were set up differently.

import ./group { Company, CompanyId, Discount, Group, Loan }
import ./money { Cents }
import ./pieces
import ./waterfall { Rank }

pub fn with_guarantee(id: CompanyId, guarantee: Rank?, group: Group) -> Group {
  claim result.cost_percent == group.cost_percent
  claim result.loan == group.loan and result.companies.size == group.companies.size
  claim every i, before in group.companies {
    result.companies[i] == if before.id == id { Company { ..before, guarantee } } else { before }
  }

  var companies = group.companies
  companies[group.position_of(id)].guarantee = guarantee
  Group { ..group, companies }
}

// The group once a company's switch has been flipped. A guarantee starts at the loan's rank.
pub fn flipped(id: CompanyId, group: Group) -> Group {
  claim (result.company(id).guarantee is none) != (group.company(id).guarantee is none)

  is_given = group.company(id).guarantee is not none
  with_guarantee(id, if is_given { none } else { group.loan.rank }, group)
}

// Trying a group without one of its guarantees does no harm, whether that's taken away by its
// switch or by its company's form.
pub proof fn off_and_on_changes_nothing(id: CompanyId, group: Group) {
  require group.companies.any(company => company.id == id and company.guarantee is not none)
  claim flipped(id, group) == with_guarantee(id, none, group)
  claim flipped(id, flipped(id, group)) == group
}

// What one company's guarantee adds to the recovery, with the others as they are.
pub fn worth_of_guarantee(id: CompanyId, group: Group, discount: Discount) -> Int {
  // It's what the bank would lose by switching it off, or gain by switching it on.
  claim if group.sell(discount) returns now and flipped(id, group).sell(discount) returns then {
    result
      == if group.company(id).guarantee is none {
        then.recovered() - now.recovered()
      } else {
        now.recovered() - then.recovered()
      }
  }

  gain = flipped(id, group).recovery(discount) - group.recovery(discount)
  if group.company(id).guarantee is none { gain } else { -gain }
}

pub fn recovery_if_lent_to(id: CompanyId, group: Group, discount: Discount) -> Cents {
  spec lent = Group { ..group, loan: Loan { ..group.loan, borrower: id } }
  claim if lent.sell(discount) returns sale { result == sale.recovered() }

  pieces.moved(:loan, id, group).recovery(discount)
}
