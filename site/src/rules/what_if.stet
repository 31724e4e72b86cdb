// What the bank would recover if the deal were set up differently.

import ./group { CompanyId, Discount, Group, Loan }
import ./guarantees { flipped }
import ./money { Cents }
import ./pieces

// What one company's guarantee adds to the recovery, with the others as they are.
pub fn worth_of_guarantee(id: CompanyId, group: Group, discount: Discount) -> Int {
  // It's what the bank would lose by switching it off, or gain by switching it on.
  claim if group.sell(discount) returns now and flipped(id, group).sell(discount) returns then {
    result
      == if group.company(id).guarantee is none {
        then.recovered() - now.recovered()
      } else {
        now.recovered() - then.recovered()
      }
  }

  gain = flipped(id, group).recovery(discount) - group.recovery(discount)
  if group.company(id).guarantee is none { gain } else { -gain }
}

pub fn recovery_if_lent_to(id: CompanyId, group: Group, discount: Discount) -> Cents {
  spec lent = Group { ..group, loan: Loan { ..group.loan, borrower: id } }
  claim if lent.sell(discount) returns sale { result == sale.recovered() }

  pieces.moved(:loan, id, group).recovery(discount)
}
