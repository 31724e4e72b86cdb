// One company in a sale, and how it pays.

import ./calls { Standing, standing }
import ./charges { Lot, fetched }
import ./cover { Cover, cover_foretells, debts_are_whole, is_cover_of }
import ./creditors { by_position }
import ./money { Cents }
import ./payout { Payout, asked_by_bank, paid_to_bank, pay_out }
import ./shares { grows_with_claim, grows_with_pot, rounded_down_share }
import ./waterfall { Demand, Rank, left_for, owed_at }

part proofs/estate

// One company, once its assets have been sold.
pub type Estate {
  pub readonly proceeds: Cents,
  // What the sale of those assets cost.
  pub readonly costs: Cents,
  pub readonly debts: List<Demand>,
  // The pledged assets, and what their charges can pay.
  pub readonly cover: Cover,
  // How the bank ranks here, or none if the company neither borrowed nor guarantees the loan.
  pub readonly bank_rank: Rank?,
  // The position of the company that owns this one.
  pub readonly owner: Size?,
  // Lower turns pay first, and companies that share a turn pay at the same time.
  pub readonly turn: Size,
}
  claim is_cover_of(@cover, @debts) and fetched(@cover.charges.lots) <= @proceeds

pub fn Estate.new(
  proceeds: Cents,
  costs: Cents,
  lots: [Lot],
  take debts: List<Demand>,
  bank_rank: Rank?,
  owner: Size?,
  turn: Size,
) -> Estate {
  proved require fetched(lots) <= proceeds

  Estate { proceeds, costs, cover: Cover(lots, debts), debts, bank_rank, owner, turn }
}

// None where the company owes the bank nothing.
pub fn Estate.standing(self, pot: Cents) -> Standing? {
  standing(try @bank_rank, pot, @cover, @costs)
}

// What a company would pay the bank out of this pot, if it were asked for the whole loan.
pub fn Estate.offer(self, pot: Cents, loan: Cents) -> Cents {
  claim result == paid_on(loan, pot, self)

  @standing(pot)?.pays(loan) else 0
}

// Pays out this pot, when the bank claims `asked`.
pub fn Estate.pay(self, pot: Cents, asked: Cents) -> Payout {
  proved require @proceeds <= pot and (@bank_rank is not none or asked == 0)
  claim is_payout_of(self, result) and result.pot == pot and asked_by_bank(result) == asked

  bank = Demand { rank: @bank_rank else :unsecured, owed: asked }
  payout = pay_out(pot, @cover.charges.lots, by_position(bank, @debts), @costs)
  proof cover_foretells(payout.charges, @cover)
  prove if asked > @cover.for_bank { payout.ranked.demands[1..] == @cover.shortfalls }
  payout
}

// Whether a payout was made to this company's own debts, charges and costs, and to the bank only if
// it's owed here.
pub spec fn is_payout_of(estate: Estate, payout: Payout) -> Bool {
  payout.demands.size > 0
    and payout.demands[1..] == estate.debts
    and payout.charges.lots == estate.cover.charges.lots
    and payout.costs_owed == estate.costs
    and paid_to_bank(payout) == paid_on(asked_by_bank(payout), payout.pot, estate)
    and match estate.bank_rank {
      some(rank) => payout.demands[0].rank == rank
      none => payout.demands[0].owed == 0
    }
}

// What a company with this pot pays on a claim by the bank.
pub spec fn paid_on(asked: Int, pot: Int, estate: Estate) -> Int {
  rank = estate.bank_rank else return 0
  cover = estate.cover
  if asked <= cover.for_bank { return asked }
  cover.for_bank + rounded_down_share(
    left_for_bank(rank, pot, estate),
    asked - cover.for_bank,
    asked - cover.for_bank + owed_at(cover.shortfalls, rank),
  )
}

// What's left of a pot for the bank's rank, after the charges, the costs and the better ranks.
spec fn left_for_bank(rank: Rank, pot: Int, estate: Estate) -> Int {
  left_for(rank, pot - estate.cover.for_all - estate.costs, estate.cover.shortfalls)
}

// All that a company owes to anyone but the bank.
pub spec fn owed_by(estate: Estate) -> Int { estate.costs + estate.debts.sum(debt => debt.owed) }

// The same company with no guarantee.
pub spec fn owing_bank_nothing(estate: Estate) -> Estate { Estate { ..estate, bank_rank: none } }

// The first company owns all the others, directly or not. Each is listed after its owner, and pays
// before it.
pub spec fn is_tree(estates: [Estate]) -> Bool {
  estates.size > 0 and estates[0].owner is none and every i in 1..estates.size {
    estates[i].owner is some(owner) and owner < i and estates[i].turn < estates[owner].turn
  }
}

// The borrower owes the bank, and has a turn to itself.
pub spec fn is_deal(estates: [Estate], borrower: Int) -> Bool {
  is_tree(estates)
    and 0 <= borrower < estates.size
    and estates[borrower].bank_rank is not none
    and every i, estate in estates { i == borrower or estate.turn != estates[borrower].turn }
}
