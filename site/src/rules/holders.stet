// Who may hold a charge, and what the page calls them.

import ./group { Company, Holder }
import ./money

const bank_name = "The bank"

pub fn creditors_of(company: Company) -> List<Holder> {
  List.filled_by(company.debts.size + 1, at => if at == 0 { :bank } else { :debt(at - 1) })
}

// A debt goes by its name. If that's shared it adds its amount, and if that is too, its number.
pub fn name_of(holder: Holder, company: Company) -> Text {
  :debt(at) = holder else return bank_name
  debt = company.debts[at]
  namesakes = company.debts.filter(other => other.name == debt.name)
  if namesakes.size == 1 and debt.name != bank_name { return debt.name }

  amount = money.brief(debt.amount)
  if namesakes.count(other => money.brief(other.amount) == amount) == 1 {
    "{debt.name} ({amount})"
  } else {
    "{debt.name} ({amount}, debt {at + 1})"
  }
}
