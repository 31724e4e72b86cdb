# Who Gets Paid First

Lending to a holding company can mean standing behind every creditor of the businesses it owns. This
page shows how much that costs. Outline a made-up group, imagine selling its assets at a discount,
and watch the money rise through the tree, paying each company's debts on the way.

    stet run --watch    # serves it at http://127.0.0.1:8080
    stet release        # writes the site to site/dist

It's written in Stet, whose pages are experimental. It has only been tried in Chromium.

## Using it

- **Drag** the gold loan, an asset or a debt to another company. Each company shows what the bank
  would then get, and the chart previews the new curve against the old. Escape gives up a drag.
- **Click** any of them to change its amount, its rank or its company, which needs no dragging.
  Amounts are in dollars, as in `25m` or `1,250.50`, up to a trillion each.
- **Switch on a guarantee.** Each switch says what it adds at the chosen discount. It ranks as the
  loan does, until you click it to change that.
- **Add, rename, move or remove companies** from the buttons on their cards.
- **Start from** one of four examples or a blank group. Your group is kept in the browser, and can
  be downloaded and opened again. Ctrl+Z undoes any change to it, until the page is reloaded or
  another tab changes the group.

## How a sale works

The brief leaves these open, so they're this page's choices.

- There are four ranks: priority, secured, unsecured and subordinated. A rank is a place in line for
  all that a company has, and not a charge on one asset.
- Each asset's price is rounded down to the cent.
- The deepest companies pay first. An owner never covers a subsidiary's shortfall, so a company can
  pass up its own surplus though one that it owns went short.
- The bank claims the **whole loan** from the borrower and from each guarantor, and not just the
  part that's still unpaid. So its recovery doesn't depend on which of them it asks first.
- Where a whole claim would overpay the bank, the claim is cut back to what brings in the rest, and
  shares with its rank at that size. A borrower pays before the guarantors on its own level, and
  those share what's unpaid in proportion to what each could pay.
- Costs, interest, loans within the group and a guarantor's right to be paid back are left out.

## The rules that it keeps

These are **proved** for every group and discount, in site/src/rules. The proofs are about a sale
that finishes, and a total too large for 64 bits would stop it with an error.

| Rule | Where |
|-|-|
| Payments and leftovers add up to the sale proceeds to the cent, in each company and in the group. | `Payout`, `Sale.totals` |
| A company pays out just its own assets' proceeds and its subsidiaries' surpluses. | `Group.sell`, `Sale` |
| Nothing passes up from a company that leaves a creditor short. Nor does anything pass up from the borrower or a guarantor, unless the whole loan is repaid. | `Payout`, `Sale.recovered` |
| Nobody is paid while a better rank in that company goes short. | `Payout` |
| Creditors of equal rank share in proportion to their claims, each to within a cent. | `Payout` |
| No creditor gets more than their debt, and the bank gets no more than its loan, however many companies guarantee it. | `Payout`, `Sale` |
| The bank's claims are only cut back when it ends up repaid in full. | `Sale` |
| Moving an asset, a debt or the loan leaves the group's total assets and debts as they were. | `moved` |

That the companies form one tree, with the borrower in it, is **checked** whenever a group is made
or read.

The rest is only **tested**:

- On generated groups, the bank's recovery matches a plain model, a deeper discount never helps it,
  and another guarantee never hurts it. Generated edits to the outline change the right owners.
- Examples check who bears the load when the bank could be overpaid, and how amounts are read and
  rounded for show.
- Page tests cover the cards, pipes, chart and table against figures that were worked out by hand,
  and dragging, forms, undo, saving, files and a phone's screen.

To run it all: `stet prove --thorough && stet test --thorough --scripts`.

## The code

site/src/rules has the model, with no page in it. Read `shares`, `waterfall`, `calls`, `sale` and
`group` in that order. `desk`, `hand` and `editor` hold the page's state, and site/src/views draws it.

The page uses Stet's look, data_table, dialog, menus, toasts, tooltips, shortcuts, icons, undo,
uploads' file button and sortable's `dragging`. It leaves these parts:

- **sortable's boards,** since a drop here picks a company and not a place in a list, and a card's
  debts are ordered by rank.
- **tree_view,** which draws rows, where this needs cards side by side with pipes between them.
- **zoomable,** whose drag to pan would compete with dragging a piece. A wide tree scrolls.
- **panes,** since the chart has one good width and goes below the tree on a narrow screen.
