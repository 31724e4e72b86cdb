// How much the bank claims from its borrower and its guarantors.
//
// It claims the whole loan from each of them. Only where that would bring in more than it wants
// does it cut a claim back, to just what brings that in. Either way, its charges secure that claim,
// and the rest of it shares with the company's other debts like any other.

import ./cover { Cover }
import ./money { Cents }
import ./shares { is_fair_share, rounded_down_share, split }
import ./waterfall { Rank, left_for, owed_at }

// Where the bank stands in one company: the most that its charges can bring, what then reaches its
// rank, and what it has to share that with.
pub data Standing { by_charges: Cents = 0, available: Cents, rivals: Cents }

pub fn standing(rank: Rank, pot: Cents, cover: Cover, costs: Cents) -> Standing {
  claim result.by_charges == cover.for_bank
  claim result.available == left_for(rank, pot - cover.for_all - costs, cover.shortfalls)
  claim result.rivals == owed_at(cover.shortfalls, rank)

  debts = cover.shortfalls
  ahead = costs + debts.sum(debt => if debt.rank.is_ahead_of(rank) { debt.owed } else { 0 })
  rivals = debts.sum(debt => if debt.rank == rank { debt.owed } else { 0 })
  Standing { by_charges: cover.for_bank, available: max(pot - cover.for_all - ahead, 0), rivals }
}

// What a claim of this size would be paid.
pub spec fn dividend(standing: Standing, asked: Int) -> Int {
  opaque

  if asked <= standing.by_charges { return asked }
  shortfall = asked - standing.by_charges
  standing.by_charges
    + rounded_down_share(standing.available, shortfall, shortfall + standing.rivals)
}

pub fn Standing.pays(self, asked: Cents) -> Cents {
  claim result == dividend(self, asked) and result <= asked

  if asked <= @by_charges { return asked }
  shortfall = asked - @by_charges
  total = shortfall + @rivals
  if @available >= total {
    asked
  } else {
    @by_charges + Cents(i128(@available) * shortfall / total)
  }
}

// The smallest claim that's paid exactly `wanted`.
fn Standing.claim_that_pays(self, wanted: Cents) -> Cents {
  proved require wanted < @by_charges + @available
  claim dividend(self, result) == wanted
  claim every larger: Cents {
    if dividend(self, larger) >= wanted { result <= larger }
  }

  if wanted <= @by_charges { return wanted }
  by_rank = wanted - @by_charges
  spare = @available - by_rank
  if spare >= @rivals { return wanted }
  @by_charges + Cents((i128(by_rank) * @rivals + spare - 1) / spare)
}

// What a company would pay if it were asked for the whole loan.
pub spec fn offer(standing: Standing?, loan: Int) -> Int {
  if standing is some(held) { dividend(held, loan) } else { 0 }
}

pub fn offers_of(standings: [Standing?], loan: Cents) -> List<Cents> {
  claim result.size == standings.size
  claim every i, standing in standings { result[i] == offer(standing, loan) }

  standings.map(standing => standing?.pays(loan) else 0)
}

// The borrower is asked for the whole loan, even if it has nothing, unless that would overpay.
pub fn Standing.claim_on_borrower(self, loan: Cents, unpaid: Cents) -> Cents {
  claim result <= loan and dividend(self, result) == min(dividend(self, loan), unpaid)
  claim (result == loan) == (dividend(self, loan) <= unpaid)

  if @pays(loan) <= unpaid { loan } else { @claim_that_pays(unpaid) }
}

// What the bank asks of one company, and what that will bring.
pub data Call { asked: Cents, brings: Cents }

// Works out the calls on companies that pay at the same time. One that has no standing owes the
// bank nothing. If together they could pay more than is unpaid, they share it in proportion to what
// each could pay, so their order makes no difference beyond a cent.
pub fn call_on(standings: [Standing?], loan: Cents, unpaid: Cents) -> List<Call> {
  claim result.size == standings.size
  claim result.sum(call => call.brings) <= unpaid
  claim result.map(call => call.brings) == split(unpaid, offers_of(standings, loan))
  claim every i, call in result {
    match standings[i] {
      some(standing) => call.asked <= loan
        and call.brings == dividend(standing, call.asked)
        and (call.asked == loan or result.sum(each => each.brings) == unpaid)
      none => call.asked == 0 and call.brings == 0
    }
  }

  // They share what's unpaid in proportion to what each could pay.
  claim every i, call in result {
    is_fair_share(
      call.brings,
      unpaid,
      offer(standings[i], loan),
      standings.sum(each => offer(each, loan)),
    )
  }

  // A claim that's cut back is no larger than it has to be, since it takes from the other
  // creditors.
  claim every i, call in result {
    if standings[i] is some(standing) and 0 < call.asked < loan {
      dividend(standing, call.asked - 1) < call.brings
    }
  }

  claim if unpaid == 0 {
    every call in result { call.asked == 0 }
  }

  offers = offers_of(standings, loan)
  shares = split(unpaid, offers)
  var calls = List<Call>()
  for at, share in shares {
    invariant calls.size == at and every i, call in calls {
      call.brings == shares[i] and is_called_for(call, standings[i], loan, unpaid)
    }

    calls.push(match standings[at] {
      some(standing) if share < offers[at] => Call {
        asked: standing.claim_that_pays(share),
        brings: share,
      }
      some(_) if unpaid > 0 => Call { asked: loan, brings: share }
      else => Call { asked: 0, brings: 0 }
    })
  }

  calls
}

// Whether a call asks for the whole loan, or else for the least that brings what it does.
spec fn is_called_for(call: Call, standing: Standing?, loan: Cents, unpaid: Cents) -> Bool {
  held = standing else return call.asked == 0 and call.brings == 0
  call.asked <= loan
    and call.brings == dividend(held, call.asked)
    and (call.asked == loan or call.brings < dividend(held, loan) or unpaid == 0)
    and (unpaid > 0 or call.asked == 0)
    and (call.asked == 0 or call.asked == loan or dividend(held, call.asked - 1) < call.brings)
}
