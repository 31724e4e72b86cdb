// What the bank would recover if the deal were set up differently.

import ./group { Company, CompanyId, Discount, Group, Loan }
import ./money { Cents }
import ./pieces
import ./waterfall { Rank }

pub fn with_guarantee(id: CompanyId, guarantee: Rank?, group: Group) -> Group {
  claim result.cost_percent == group.cost_percent
  claim result.loan == group.loan and result.companies.size == group.companies.size
  claim every i, before in group.companies {
    result.companies[i] == if before.id == id { Company { ..before, guarantee } } else { before }
  }

  var companies = group.companies
  companies[group.position_of(id)].guarantee = guarantee
  Group { ..group, companies }
}

// What one company's guarantee adds to the recovery, with the others as they are. One that hasn't
// been given yet would rank as the loan does.
pub fn worth_of_guarantee(id: CompanyId, group: Group, discount: Discount) -> Int {
  // It's what the bank would lose by switching it off, or gain by switching it on.
  spec is_given = group.company(id).guarantee is not none
  spec flipped = with_guarantee(id, if is_given { none } else { group.loan.rank }, group)
  claim if group.sell(discount) returns now and flipped.sell(discount) returns then {
    result
      == if is_given {
        now.recovered() - then.recovered()
      } else {
        then.recovered() - now.recovered()
      }
  }

  rank = group.company(id).guarantee else group.loan.rank
  with_guarantee(id, rank, group).recovery(discount)
    - with_guarantee(id, none, group).recovery(discount)
}

pub fn recovery_if_lent_to(id: CompanyId, group: Group, discount: Discount) -> Cents {
  spec lent = Group { ..group, loan: Loan { ..group.loan, borrower: id } }
  claim if lent.sell(discount) returns sale { result == sale.recovered() }

  pieces.moved(:loan, id, group).recovery(discount)
}
