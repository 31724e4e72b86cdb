// Adding, changing and removing assets and debts, and moving them or the loan to another company.

import ./edits { changes_only, keeps_terms, with_company }
import ./group { Asset, Company, CompanyId, Debt, Group, Holder, charges_for }

// An asset or a debt is known by its company, and its position in that company's list.
pub data Place { company: CompanyId, at: Size }

pub type Piece = loan | asset(Place) | debt(Place)

// An asset or a debt, as its form saves it.
pub type Item = asset(Asset) | debt(Debt)

pub fn home_of(piece: Piece, group: Group) -> CompanyId {
  match piece {
    :loan => group.loan.borrower
    :asset(place) | :debt(place) => place.company
  }
}

pub fn asset_at(place: Place, group: Group) -> Asset {
  claim result == company_at(place, group).assets[place.at]

  group.company(place.company).assets[place.at]
}

pub fn debt_at(place: Place, group: Group) -> Debt {
  claim result == company_at(place, group).debts[place.at]

  group.company(place.company).debts[place.at]
}

spec fn book_value(companies: [Company]) -> Int {
  companies.sum(company => company.assets.sum(asset => asset.value))
}

spec fn total_debt(companies: [Company]) -> Int {
  companies.sum(company => company.debts.sum(debt => debt.amount))
}

spec fn company_at(place: Place, group: Group) -> Company {
  group.companies.first_where(company => company.id == place.company) else group.companies[0]
}

// Whether `after` has these assets, and is otherwise the same as `before`.
spec fn differs_only_in_assets(after: Company, before: Company, assets: [Asset]) -> Bool {
  after.assets == assets and after == Company { ..before, assets: after.assets }
}

spec fn differs_only_in_debts(after: Company, before: Company, debts: [Debt]) -> Bool {
  after.debts == debts and after == Company { ..before, debts: after.debts }
}

// Whether `after` is `before` without one debt, and without the charges that it held.
spec fn has_lost_debt(after: Company, before: Company, gone: Size) -> Bool {
  gone < before.debts.size
    and after == Company { ..before, assets: after.assets, debts: after.debts }
    and after.debts == before.debts.without(gone)
    and after.assets.size == before.assets.size
    and every i, asset in before.assets { keeps_other_holders(after.assets[i], asset, gone) }
}

// The other holders keep their charges, and a second holder moves up if the first has gone.
spec fn keeps_other_holders(after: Asset, before: Asset, gone: Size) -> Bool {
  (first, second) = (before.first_holder(), before.second_holder())
  is_first_gone = first == :debt(gone)
  is_either_gone = is_first_gone or second == :debt(gone)
  after == Asset { ..before, charges: after.charges }
    and is_same_holder(after.first_holder(), if is_first_gone { second } else { first }, gone)
    and is_same_holder(after.second_holder(), if is_either_gone { none } else { second }, gone)
}

// Whether these name the same creditor, after and before the debt at `gone` leaves the list.
spec fn is_same_holder(after: Holder?, before: Holder?, gone: Size) -> Bool {
  match (after, before) {
    (some(:debt(now)), some(:debt(then))) => then == if now < gone { now } else { now + 1 }
    else => after == before
  }
}

// The group as it would be with this piece in the company `to`.
pub fn moved(piece: Piece, to: CompanyId, group: Group) -> Group {
  claim keeps_terms(result, group, if piece == :loan { to } else { group.loan.borrower })

  // A move neither makes nor loses any value or debt.
  claim book_value(result.companies) == book_value(group.companies)
  claim total_debt(result.companies) == total_debt(group.companies)

  // The piece arrives just as it left, but for its charges, and all else stays put.
  claim result.companies.size == group.companies.size
  claim every i, before in group.companies {
    after = result.companies[i]
    match piece {
      :asset(place) | :debt(place) if place.company == to => after == before
      :asset(place) if before.id == place.company =>
        differs_only_in_assets(after, before, before.assets.without(place.at))
      :debt(place) if before.id == place.company => has_lost_debt(after, before, place.at)
      :asset(place) if before.id == to => differs_only_in_assets(
        after,
        before,
        before.assets + [Asset { ..company_at(place, group).assets[place.at], charges: none }],
      )
      :debt(place) if before.id == to => differs_only_in_debts(
        after,
        before,
        before.debts + [company_at(place, group).debts[place.at]],
      )
      else => after == before
    }
  }

  var companies = group.companies, loan = group.loan
  (source, target) = (group.position_of(home_of(piece, group)), group.position_of(to))
  if source == target { return group }

  match piece {
    :loan => loan.borrower = to
    :asset(place) => {
      asset = companies[source].assets.remove(place.at)
      companies[target].assets.push(Asset { ..asset, charges: none })
    }
    :debt(place) => {
      debt = remove_debt(edit companies[source], place.at)
      companies[target].debts.push(debt)
    }
  }

  Group { ..group, companies, loan }
}

// Takes a debt out of a company, and releases the charges that it held.
fn remove_debt(edit company: Company, at: Size) -> Debt {
  claim has_lost_debt(company, old company, at) and result == (old company).debts[at]

  for edit asset in company.assets {
    asset.charges =
      charges_for(renumbered(asset.first_holder(), at), renumbered(asset.second_holder(), at))
  }

  company.debts.remove(at)
}

fn renumbered(holder: Holder?, gone: Size) -> Holder? {
  match holder {
    some(:debt(at)) if at == gone => none
    some(:debt(at)) if at > gone => :debt(at - 1)
    else => holder
  }
}

// The piece whose place an item takes, or none if that's just past the end of its list.
pub fn replaced_by(item: Item, place: Place, group: Group) -> Piece? {
  company = group.company(place.company)
  match item {
    :asset(_) if place.at < company.assets.size => :asset(place)
    :debt(_) if place.at < company.debts.size => :debt(place)
    else => none
  }
}

// Saves an item in the company `to`. Any piece that it replaces is moved there first, and not
// afterward, since a move would release the charges that the form has just given an asset.
pub fn with_item(item: Item, place: Place, to: CompanyId, group: Group) -> Group {
  claim keeps_terms(result, group, group.loan.borrower)

  end = match item {
    :asset(_) => group.company(to).assets.size
    :debt(_) => group.company(to).debts.size
  }

  arrival = if to == place.company { place } else { Place { company: to, at: end } }
  after_move = if replaced_by(item, place, group) is some(piece) {
    moved(piece, to, group)
  } else {
    group
  }

  match item {
    :asset(asset) => with_asset(asset, arrival, after_move)
    :debt(debt) => with_debt(debt, arrival, after_move)
  }
}

// Replaces the asset at this place, or adds one if the place is just past the end of the list.
pub fn with_asset(asset: Asset, place: Place, group: Group) -> Group {
  spec was = group.company(place.company)
  spec now = result.company(place.company)
  claim changes_only(place.company, result, group)
  claim differs_only_in_assets(now, was, overwritten(was.assets, place.at, asset))

  var company = copy group.company(place.company)
  put(edit company.assets, place.at, asset)
  with_company(company, group)
}

// The same for a debt.
pub fn with_debt(debt: Debt, place: Place, group: Group) -> Group {
  spec was = group.company(place.company)
  spec now = result.company(place.company)
  claim changes_only(place.company, result, group)
  claim differs_only_in_debts(now, was, overwritten(was.debts, place.at, debt))

  var company = copy group.company(place.company)
  put(edit company.debts, place.at, debt)
  with_company(company, group)
}

spec fn overwritten<T: Exact>(items: [T], at: Int, item: T) -> List<T> {
  require 0 <= at <= items.size

  items[..at] + [item] + items[min(at + 1, items.size)..]
}

fn put<T>(edit items: List<T>, at: Size, take item: T) {
  if at == items.size { items.push(item) } else { items[at] = item }
}

pub fn without_asset(place: Place, group: Group) -> Group {
  spec was = group.company(place.company)
  spec now = result.company(place.company)
  claim changes_only(place.company, result, group)
  claim differs_only_in_assets(now, was, was.assets.without(place.at))

  var company = copy group.company(place.company)
  _ = company.assets.remove(place.at)
  with_company(company, group)
}

pub fn without_debt(place: Place, group: Group) -> Group {
  spec was = group.company(place.company)
  spec now = result.company(place.company)
  claim changes_only(place.company, result, group)
  claim has_lost_debt(now, was, place.at)

  var company = copy group.company(place.company)
  _ = remove_debt(edit company, place.at)
  with_company(company, group)
}
