# Who Gets Paid First

Lending to a holding company can mean standing behind every creditor of the businesses it owns. This
page shows how much that costs. Outline a made-up group, imagine selling its assets at a discount,
and watch the money rise through the tree, paying each company's debts on the way.

    stet run --watch    # serves it at http://127.0.0.1:8080
    stet release        # writes the site to site/dist

It's written in Stet, whose pages are experimental. It has only been tried in Chromium.

## Using it

- **Drag** the gold loan, an asset or a debt to another company. Each company shows what the bank
  would then get, and the chart previews the new curve against the old. Escape gives up a drag.
- **Click** any of them to change its amount, its rank or its company, which needs no dragging.
  Amounts are in dollars, as in `25m` or `1,250.50`, up to a trillion each.
- **Pledge an asset** in its form: a first charge, and then a second, to two different holders. Each
  is the bank or one of that company's debts. A charge follows its holder, whatever the names, and
  holders that share a name are shown with their amounts. Making the second holder first swaps them.
- **A move releases charges:** an asset's own, or those that a debt held, and the page says who lost
  them. So does removing the debt, without the message. When a first charge goes, the second becomes
  first. The bank's charges stay where they are when the loan moves or a guarantee is switched off.
  Once an asset's form names another company, it offers that company's holders.
- **Switch on a guarantee.** Each switch says what it adds at the chosen discount. It starts at the
  loan's rank, and keeps that when the loan's changes. Click it to change it.
- **A guarantee remembers its rank** if it's switched off at one other than the loan's, by the switch
  or by "No guarantee" in the company's form. The switch then names that rank, says what it would add
  there, and brings it back there. The rank takes no part in a sale, stays through other edits, even
  if the loan comes to share it, and is saved and downloaded. Choosing a rank in the form replaces it.
- **Set the costs of sale** under the discount, as a whole percentage from 0 to 25 for the whole
  group. Anything else is refused. It takes effect on Enter or on leaving the field, and a click that
  leaves it then does what it would after Enter. The setting is saved and downloaded with the group,
  stays through other edits, and can be undone. The examples, a blank group and a file that doesn't
  give it have 0.
- **Add, rename, move or remove companies** from the buttons on their cards. Two may share a name.
  In a group of up to twelve, no two share a color.
- **Widen the tree** gives it the chart's room, which is enough for six branches in a window of
  1280 px. The chart moves below it, and the discount and the result stay along the bottom. A
  sign down the edge shows wherever some of a tree is still out of sight.
- **The chart and "If the bank lent to…"** scroll together, by themselves, if the window is too short
  for them.
- **Start from** one of five examples or a blank group. Your group is kept in the browser, and can
  be downloaded and opened again. When another replaces it, it's set aside in the same menu, until
  you open or discard it. After Discard the focus goes to the next row, and Tab leads to its buttons.
- **A double click or tap counts once** if its first click leaves something else under the pointer.
  So to discard several groups without moving the mouse, pause between clicks.
- **A file opens whole or not at all.** One with a key that the page doesn't know is refused, and
  the message names that key. So is one with a charge, costs or a remembered rank that the page
  couldn't have set. A company may leave out its assets, debts, guarantee and remembered rank, and an
  asset its charges.
- **Ctrl+Z** undoes the last 200 changes, until the page is reloaded or another tab changes the group.

## How a sale works

- **Charges are paid before any rank,** even priority. Each holder takes its claim from the assets on
  which it's first, up to what they fetch, and in proportion to their prices. Each second holder then
  takes what it's still owed from what's left of the assets on which it's second.
- The rest joins the unpledged assets and the subsidiaries' surpluses. It pays the costs of the sale,
  and is then paid by rank. There a holder claims only its shortfall.
- **Costs are paid ahead of every rank,** even priority. A company's costs are the group's percentage
  of what its own assets fetch in all, pledged or not, rounded down to the cent. Money from a
  subsidiary adds nothing to them, though it can pay them. They go short only where the charges leave
  too little, and no other company makes that up.
- There are four ranks: priority, secured, unsecured and subordinated. A rank is a place in line for
  all that the charges and the costs leave, so an ordinary mortgage is a charge with the rank
  Unsecured.
- The bank's charge secures just what it claims from that company, and counts in what a guarantor
  could pay. Where a company neither borrows nor guarantees, it's **idle**: it keeps its place and
  takes nothing.
- Each asset's price is rounded down to the cent. When money is shared, the fraction of a cent that
  one share loses is carried on to the next in the list, where the bank comes first in its rank.
- The deepest companies pay first. A subsidiary's shortfall holds up only its own surplus. Its owner
  never covers it, and its owner's and its sisters' surpluses still pass up.
- The bank claims the **whole loan**, and not just the part that's still unpaid. A claim is cut back
  only when the bank ends up repaid in full. It's then the smallest that brings in what's wanted,
  and shares with its rank at that size.
- **Guarantors pay only what the borrower can't.** The borrower answers first, on a claim for the
  whole loan, out of all that it has, including what its subsidiaries pass up.
- The guarantors together pay the least that repays the loan when it's added to what the borrower
  then pays. What a guarantor pays the bank can no longer rise to the borrower, so that may be more
  than the gap first seemed.
- The deepest guarantors are called first, even where sparing one would cost the guarantors less in
  all, and those on one level in proportion to what each could pay. One that isn't needed is asked
  for nothing. One that's called but has nothing for the bank still shows a claim for the whole loan.
- Where no amount would repay the loan, the borrower and every guarantor are asked for all of it.
- The table lists a company's first charges, then its second charges, its costs and its ranks. A
  holder that's paid in full has no further rows, and an idle charge has none. A guarantor that's
  asked for nothing keeps one row, which is for the bank's charge if it has one there.
- Costs of a cent or more have a row and a line on the card, even if they go unpaid. When the setting
  is above 0, the totals show the costs that were paid apart from the other creditors.
- Guarantors don't pay each other back, and the borrower doesn't pay them back. So one may bear the
  whole gap while another pays nothing. Interest and loans within the group are left out too.

Where three or more guarantors share a level, one more cent can move odd cents between them. That has
two effects.

- The least amount that repays the loan can overpay it by a few cents. The borrower's claim is then
  cut back, and those cents go to its other creditors or its owner.
- Halving can miss the least amount, so the page counts up cent by cent from an amount that's known
  to be no higher. To stay quick it counts for $10 at most, and then halves after all. A cent less
  than its answer still leaves the loan short, but some smaller amount may not. That takes a gap that's
  tiny beside what the guarantors could pay.

Where one holder is first on several assets, rounded prices can move an odd cent between them. So a
deeper discount can leave a second holder, such as the bank, a cent more of an asset that's worth
next to nothing. Likewise, a pledged asset's costs can round down a cent before the price of the
asset that pays them does. "Up to" and "From" name only the discounts for which they hold without a
break.

## The rules that it keeps

These are **proved** for every group and discount, in site/src/rules. The proofs are about a sale or
an edit that finishes. A total too large for 64 bits would stop one with an error, and that the
others do finish is only tested.

| In a sale | Where |
|-|-|
| Costs, payments and leftovers add up to the sale proceeds to the cent, in each company and in the group. | `Payout`, `Sale.totals` |
| A company pays out just its own assets' proceeds and its subsidiaries' surpluses. | `Group.sell`, `Sale` |
| Nothing passes up from a company that leaves its costs or one of its own creditors short. Nor does anything pass up from the borrower or a guarantor, unless the whole loan is repaid. | `Payout`, `Sale.recovered` |
| Each first holder takes its claim, up to what its assets fetch, and each second holder what it's still owed, up to what's left of its assets. It takes from them in proportion, with odd cents carried down the list. | `Round`, `Enforcement`, `Group.sell` |
| The charges on an asset never pay more than it fetched. That money reaches the second holder only once the first one's claim is met, and anyone else only once both are. | `holders_come_in_order` |
| The bank's charges secure just what it claims from that company, and take nothing where it neither borrows nor guarantees. | `Payout`, `Sale` |
| A company's costs are the percentage that you set of what its own assets fetch, rounded down to the cent. The group's costs never take more than that percentage of the sale proceeds, however deep the tree. | `Group.sell` |
| Costs are paid after the charges and before any rank. They go short only where the charges leave too little, and then nobody there is paid by rank. | `Payout`, `Group.sell` |
| The ranks share all that the charges and the costs leave, and there a holder claims only its shortfall, at its own rank. | `Payout` |
| Nobody is paid by rank while a better rank in that company goes short. | `Waterfall`, `ranks_are_in_order` |
| Creditors of equal rank share in proportion to those claims, each to within a cent. The bank's claim can be more than it's still owed. | `Waterfall` |
| No creditor gets more than their debt, and the bank gets no more than its loan, however many companies guarantee it. | `Payout`, `Sale` |
| The bank's claims are only cut back when it ends up repaid in full. | `Sale` |
| The bank recovers what it would get by claiming the whole loan from the borrower and every guarantor, up to the loan, whoever ends up paying it. | `Sale.recovered`, `Group.recovery` |
| The borrower is asked for the whole loan, unless that would overpay the bank. If it could repay the loan by itself, no guarantor is asked for anything. | `Sale` |
| Only the bank gains by guarantees. They never raise a surplus or the costs that are paid, and no other creditor gains over a cent. This is proved only for sales in which the borrower is asked for the whole loan. | `only_the_bank_gains` |
| A guarantor is called only once every deeper one has been asked for the whole loan. It also waits for the borrower, if that's on its level or deeper. | `Group.sell`, `Sale` |
| Each level of guarantors below the borrower pays the least that repays the loan, or all that it can if no amount would. Where the search for that amount stops counting after $10, it's proved only that a cent less wouldn't do. | `Gap.least_to_close` |
| Guarantors that are called together share what's wanted by what each could pay, to within a cent, and a claim that's cut back is no larger than it has to be. | `call_on` |

**How much the guarantors pay is only partly proved.** The last two rules are proved as separate
steps, and it's only tested that a sale gives them the right companies and amounts. So it's also only
tested that the guarantors never pay more than a few cents too much. If they did, the borrower would
be asked for less than the whole loan, and its creditors or shareholders could gain. "The least" is
for one level at a time, deepest first, so the total can be more than if a deep guarantor were spared.

| In what the analyst reads | Where |
|-|-|
| Each point of the chart is the bank's recovery in the sale at that discount, and each company's band is what it pays the bank there. | `curve_of`, `Curve` |
| "Repaid in full" ends just before the first discount with a loss, and "Gets nothing" starts just after the last with a recovery. The legend has just the companies that ever pay the bank. | `Curve`'s methods |
| A card lists each of its company's creditors once, best rank first, with the sale's claim and payment, and what its charges brought. Ahead of them it lists the costs, just where they come to a cent or more. The bank's line is called the loan at the borrower, and a guarantee elsewhere. | `payments_of` |
| The headline's figure for charges is what the bank's first and second charges brought in all the companies. | `Sale.recovered_by_charges` |
| The table gives a creditor one row each for its first charges, its second charges and its rank, until it's paid in full. Costs of a cent or more have one row. | `is_listed`, `transfers` |
| The rows are in the order of payment. Each names the company that pays, and shows what was still owed at that step and what was paid. | `transfers`, `entries` |
| With the shareholders' row, the rows add up to the proceeds. The bank's rows add up to its recovery. | `entries` |
| The figure beside a borrower is what the bank would recover by lending there, and the one beside a switch is the difference that flipping it makes. | `what_if` |
| Each company has one of twelve tints, and in a group of up to twelve no two have the same. That the style sheet gives each tint its own color is only tested. | `tints_of` |

| In an edit | Where |
|-|-|
| The loan, an asset or a debt arrives just as it left, with its amount and any name or rank. An asset arrives unpledged, a debt's charges are released, and all else stays put. So the group's total assets and debts stay as they were. | `moved` |
| When a debt is moved or removed, every other charge stays with its asset and its holder, and a second becomes first if the first has gone. | `has_lost_debt` |
| Otherwise, adding, changing or removing an asset or a debt, renaming a company, or setting or switching its guarantee changes nothing else. | `pieces`, `with_name`, `with_guarantee`, `flipped` |
| Switching a guarantee off and straight on again leaves the group as it was. That "No guarantee" in the form makes the same edit as the switch is only tested. | `off_and_on_changes_nothing` |
| A guarantee that's switched off remembers its rank just if that isn't the loan's. It comes back at the rank that it remembers, and otherwise at the loan's. | `with_guarantee`, `flipped` |
| When a company is added, moved or removed, each that remains keeps its name, assets, debts, guarantee and remembered rank, and the loan keeps its amount and rank. | `outline` |
| A company that's moved gets the owner that you chose. A removed company's subsidiaries go to its owner, and so does the loan if it was the borrower. No other company changes owner. | `outline` |
| None of these edits changes the setting for costs. | `pieces`, `outline`, `with_guarantee` |

**The proofs stop at the views.** They cover the figures and lists that a view is given. They don't
cover how it rounds and draws them, the table's pages and sorting, which edit a control asks for, or
files, saving and Undo. Nor do they cover the figures that a view works out itself: "Pays", "From
subsidiaries", "by rank", the percentages, the forecasts during a drag, and "Up" or "Down" since a
change. The holders that a card shows on an asset, and who is said to lose a charge, are only tested.
So are the field for costs, and that the loan's form keeps the setting.

That the companies form one tree, with no id used twice and with the borrower in it, is **checked**
whenever a group is made or read. So is that an asset's holders differ, and are the bank or that
company's debts, that the costs are a whole percentage from 0 to 25, and that only a guarantee that's
off remembers a rank. A company is checked not to move into its own branch. Its id has a type of its
own, so code that takes it for a position doesn't compile.

The rest is only **tested**. The generated groups' ids differ from their positions, as they do after
an edit.

- On generated groups, every payment by every company matches a plain model (model.tests), odd cents
  included, and so do the table's rows and the chart's points, with charges and costs and without.
  The groups remember ranks, which the model never reads. Another guarantee never hurts the bank. A
  deeper discount never helps it, if there are no charges or the amounts are whole dollars, or
  hundreds of dollars where there are costs.
- In generated edits, a piece that leaves its company releases its own charges and no others.
- Generated files open as they were written, and are refused by name for an unknown key anywhere.
  A file from before there were costs opens at 0%.
- Generated input also checks which owners a company is offered, where the tree draws it, and how
  amounts are read and rounded for show.
- Page tests compare the cards, the headline, the legend, the borrowers and the switches with the
  model, for generated groups of up to seven companies. Others use the forms, the switches and
  dragging on an edited group, and read back all that's saved.
- In generated sessions, no group of your own is lost by being replaced, and a change is never
  compared with another group. Every payment can be reached at each size of the table's pages.
- In Chromium, trees of six branches fit once widened, a sign stands on just the sides where a tree
  is cut off, and long names push no amount out of view. Speed is only measured by hand: with 30
  companies, a step of the slider or a new curve takes about 30 to 55 ms, or 60 to 75 ms when each
  has three assets with two charges apiece. Costs add up to about 20 ms to a step.
- From 340 px up, each amount in the table and its totals is whole on one line, with claims of up to a
  trillion dollars, and nothing scrolls sideways.
- With up to thirty companies, the wheel brings all of the chart's panel and every borrower into view,
  widened or not, and so does Tab for the borrowers.
- Discard takes just the chosen group when it's pressed twice, by mouse, finger or keyboard, or while
  another tab changes the list. A double click in Start from, or one that opens or closes a dialog,
  does what one click does. After typing costs, a click or a tap on each kind of control does what it
  would after Enter.
- Page tests also cover the cards, pipes, chart and table against figures that were worked out by
  hand, and charges, costs, dragging, forms, undo, saving, files and a phone's screen.

To run it all: `stet prove --thorough && stet test --thorough --scripts`.

## The code

site/src/rules has the model, with no page in it. Read `shares`, `waterfall`, `round`, `charges`,
`payout`, `cover`, `calls`, `sale`, `flows`, `gap` and `group` in that order. `comparing`,
`collection`, `conservation`, `harm`, `rising`, `ownership`, `staging` and `listing` hold only proofs.
`desk`, `shelf`, `hand`, `press` and `editor` hold the page's state, and site/src/views draws it.

In a file, an asset's charges look like `"charges":{"first":{"debt":1},"second":"bank"}`, where a debt
is its position in that company's list, from 0. The group's costs look like `"cost_percent":5`, and are
left out at 0. A company's remembered rank looks like `"remembered_rank":"subordinated"`.

The page uses Stet's look, data_table, dialog, menus, toasts, tooltips, shortcuts, icons, undo,
uploads' file button and sortable's `dragging`. It leaves these parts:

- **sortable's boards,** since a drop here picks a company and not a place in a list, and a card's
  debts are ordered by rank.
- **tree_view,** which draws rows, where this needs cards side by side with pipes between them.
- **zoomable,** whose drag to pan would compete with dragging a piece, and which would shrink the
  names to fit. A tree that's too wide even when widened scrolls.
- **combobox,** since a charge's holder is one of a few, and the forms' other choices are plain selects.
- **panes,** since the chart has one good width and goes below the tree when there's no room for it.
