// Who may hold a charge, and what the page calls them.

import ./creditors { by_position }
import ./group { Asset, Company, Group, Holder }
import ./money
import ./pieces { Piece }

const bank_name = "The bank"

pub fn creditors_of(company: Company) -> List<Holder> {
  by_position(Holder.bank, List.filled_by(company.debts.size, at => Holder.debt(at)))
}

// A debt goes by its name. If that's shared it adds its amount, and if that is too, its number.
pub fn name_of(holder: Holder, company: Company) -> Text {
  :debt(at) = holder else return bank_name
  debt = company.debts[at]
  namesakes = company.debts.filter(other => other.name == debt.name)
  if namesakes.size == 1 and debt.name != bank_name { return debt.name }

  amount = money.brief(debt.amount)
  if namesakes.count(other => money.brief(other.amount) == amount) == 1 {
    "{debt.name} ({amount})"
  } else {
    "{debt.name} ({amount}, debt {at + 1})"
  }
}

// A sentence for each holder that loses a charge if this piece leaves its company.
pub fn losses(piece: Piece, group: Group) -> List<Text> {
  company = group.company(pieces.home_of(piece, group))
  match piece {
    :loan => []
    :asset(place) => {
      asset = company.assets[place.at]
      [asset.first_holder(), asset.second_holder()].filter_map(
        holder => loss_of(try holder, [asset], company)
      )
    }
    :debt(place) => {
      held = company.assets.filter(asset => asset.is_pledged_to(:debt(place.at)))
      if loss_of(:debt(place.at), held, company) is some(loss) { [loss] } else { [] }
    }
  }
}

fn loss_of(holder: Holder, assets: [Asset], company: Company) -> Text? {
  (name, last) = (name_of(holder, company), (try assets.last()).name)
  if assets.size == 1 { return "{name} lost its charge on {last}." }
  others = assets[..assets.size - 1].map(asset => asset.name).join(", ")
  "{name} lost its charges on {others} and {last}."
}
