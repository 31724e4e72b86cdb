// Adding, changing and removing assets and debts, and moving them or the loan to another company.

import ./group { Asset, Company, CompanyId, Debt, Group, Loan }

// An asset or a debt is known by its company, and its position in that company's list.
pub data Place { company: CompanyId, at: Size }

pub type Piece = loan | asset(Place) | debt(Place)

pub fn home_of(piece: Piece, group: Group) -> CompanyId {
  match piece {
    :loan => group.loan.borrower
    :asset(place) | :debt(place) => place.company
  }
}

pub fn asset_at(place: Place, group: Group) -> Asset {
  group.company(place.company).assets[place.at]
}

pub fn debt_at(place: Place, group: Group) -> Debt { group.company(place.company).debts[place.at] }

spec fn book_value(companies: [Company]) -> Int {
  companies.sum(company => company.assets.sum(asset => asset.value))
}

spec fn total_debt(companies: [Company]) -> Int {
  companies.sum(company => company.debts.sum(debt => debt.amount))
}

// The group as it would be with this piece in the company `to`.
pub fn moved(piece: Piece, to: CompanyId, group: Group) -> Group {
  // A move neither makes nor loses any value or debt.
  claim book_value(result.companies) == book_value(group.companies)
  claim total_debt(result.companies) == total_debt(group.companies)
  claim result.loan.amount == group.loan.amount

  var companies = group.companies, loan = group.loan
  (source, target) = (group.position_of(home_of(piece, group)), group.position_of(to))
  if source == target { return group }

  match piece {
    :loan => loan.borrower = to
    :asset(place) => companies[target].assets.push(companies[source].assets.remove(place.at))
    :debt(place) => companies[target].debts.push(companies[source].debts.remove(place.at))
  }

  Group { companies, loan }
}

// Replaces the asset at this place, or adds one if the place is just past the end of the list.
pub fn with_asset(asset: Asset, place: Place, group: Group) -> Group {
  var companies = group.companies
  put(edit companies[group.position_of(place.company)].assets, place.at, asset)
  Group { ..group, companies }
}

// The same for a debt.
pub fn with_debt(debt: Debt, place: Place, group: Group) -> Group {
  var companies = group.companies
  put(edit companies[group.position_of(place.company)].debts, place.at, debt)
  Group { ..group, companies }
}

fn put<T>(edit items: List<T>, at: Size, take item: T) {
  if at == items.size { items.push(item) } else { items[at] = item }
}

pub fn without_asset(place: Place, group: Group) -> Group {
  var companies = group.companies
  _ = companies[group.position_of(place.company)].assets.remove(place.at)
  Group { ..group, companies }
}

pub fn without_debt(place: Place, group: Group) -> Group {
  var companies = group.companies
  _ = companies[group.position_of(place.company)].debts.remove(place.at)
  Group { ..group, companies }
}
