// How much the bank claims from its borrower and its guarantors.
//
// It claims the whole loan from each of them. Only where that would bring in more than it wants
// does it cut a claim back, to just what brings that in. Either way, the claim then shares with the
// company's other debts like any other.

import ./money { Cents }
import ./shares { is_fair_share, rounded_down_share, split }
import ./waterfall { Demand, Rank, left_for, owed_at }

// Where the bank stands in one company: what reaches its rank, and what it has to share that with.
pub data Standing { available: Cents, rivals: Cents }

pub fn standing(rank: Rank, pot: Cents, debts: [Demand]) -> Standing {
  claim result.available == left_for(rank, pot, debts) and result.rivals == owed_at(debts, rank)

  ahead = debts.sum(debt => if debt.rank.is_ahead_of(rank) { debt.owed } else { 0 })
  rivals = debts.sum(debt => if debt.rank == rank { debt.owed } else { 0 })
  Standing { available: max(pot - ahead, 0), rivals }
}

// What a claim of this size would be paid.
pub spec fn dividend(standing: Standing, asked: Int) -> Int {
  rounded_down_share(standing.available, asked, asked + standing.rivals)
}

pub fn Standing.pays(self, asked: Cents) -> Cents {
  claim result == dividend(self, asked) and result <= asked

  total = asked + @rivals
  if @available >= total { asked } else { Cents(i128(@available) * asked / total) }
}

// The smallest claim that's paid exactly `wanted`.
fn Standing.claim_that_pays(self, wanted: Cents) -> Cents {
  proved require wanted < @available
  claim dividend(self, result) == wanted
  claim every larger: Cents {
    if dividend(self, larger) >= wanted { result <= larger }
  }

  spare = @available - wanted
  if spare >= @rivals { wanted } else { Cents((i128(wanted) * @rivals + spare - 1) / spare) }
}

// What a company would pay if it were asked for the whole loan.
pub spec fn offer(standing: Standing?, loan: Int) -> Int {
  if standing is some(held) { dividend(held, loan) } else { 0 }
}

pub fn offers_of(standings: [Standing?], loan: Cents) -> List<Cents> {
  claim result.size == standings.size
  claim every i, standing in standings { result[i] == offer(standing, loan) }

  standings.map(standing => standing?.pays(loan) else 0)
}

// The borrower is asked for the whole loan, even if it has nothing, unless that would overpay.
pub fn Standing.claim_on_borrower(self, loan: Cents, unpaid: Cents) -> Cents {
  claim result <= loan and dividend(self, result) == min(dividend(self, loan), unpaid)
  claim (result == loan) == (dividend(self, loan) <= unpaid)

  if @pays(loan) <= unpaid { loan } else { @claim_that_pays(unpaid) }
}

// What the bank asks of one company, and what that will bring.
pub data Call { asked: Cents, brings: Cents }

// Works out the calls on companies that pay at the same time. One that has no standing owes the
// bank nothing. If together they could pay more than is unpaid, they share it in proportion to what
// each could pay, so their order makes no difference beyond a cent.
pub fn call_on(standings: [Standing?], loan: Cents, unpaid: Cents) -> List<Call> {
  claim result.size == standings.size
  claim result.sum(call => call.brings) <= unpaid
  claim result.map(call => call.brings) == split(unpaid, offers_of(standings, loan))
  claim every i, call in result {
    match standings[i] {
      some(standing) => call.asked <= loan
        and call.brings == dividend(standing, call.asked)
        and (call.asked == loan or result.sum(each => each.brings) == unpaid)
      none => call.asked == 0 and call.brings == 0
    }
  }

  // They share what's unpaid in proportion to what each could pay.
  claim every i, call in result {
    is_fair_share(
      call.brings,
      unpaid,
      offer(standings[i], loan),
      standings.sum(each => offer(each, loan)),
    )
  }

  // A claim that's cut back is no larger than it has to be, since it takes from the other
  // creditors.
  claim every i, call in result {
    if standings[i] is some(standing) and 0 < call.asked < loan {
      dividend(standing, call.asked - 1) < call.brings
    }
  }

  claim if unpaid == 0 {
    every call in result { call.asked == 0 }
  }

  offers = offers_of(standings, loan)
  shares = split(unpaid, offers)
  var calls = List<Call>()
  for at, share in shares {
    calls.push(match standings[at] {
      some(standing) if share < offers[at] => Call {
        asked: standing.claim_that_pays(share),
        brings: share,
      }
      some(_) if unpaid > 0 => Call { asked: loan, brings: share }
      else => Call { asked: 0, brings: 0 }
    })
  }

  calls
}
