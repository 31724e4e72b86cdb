# Who Gets Paid First

Lending to a holding company can mean standing behind every creditor of the businesses it owns. This
page shows a bank's analyst how much that costs. You outline a made-up group and imagine selling its
assets at a discount. The money then rises through the tree, paying each company's debts on the way,
and you see what the bank gets back.

## Try it

The page is written in Stet, and needs no server of its own.

    stet run --watch    # serves it at http://127.0.0.1:8080
    stet release        # writes the site to site/dist

It first opens on the example "Behind everyone" at 25% off, which you can also choose under **Start
from**. The bank has lent $60m to Marlow Holdings, at the top, and gets **$36m** back. That's because
each company pays its own creditors before its owner sees a cent:

| Company | Its assets fetch | Its subsidiaries pass up | It owes | It passes up |
|-|-|-|-|-|
| Bakeries | $90m | | $60m | $30m to Marlow Foods |
| Dairy | $45m | | $54m | nothing |
| Marlow Foods | $22.5m | $30m | $40m | $12.5m to Marlow Holdings |
| Marlow Property | $60m | | $44m | $16m to Marlow Holdings |
| Marlow Holdings | $7.5m | $28.5m | $75m | nothing |

So only $36m of the $225m reaches Marlow Holdings. The bank takes all of that, since the Founder's
loan of $15m stands behind it. Now try two other deals.

1. Drag the gold loan down to Bakeries. The bank gets **$43.9m**. Bakeries pays $8m of wages first,
   and shares the other $82m between the bank's $60m and the Flour mills' $52m.
2. Click Undo, and switch on Dairy's guarantee. The bank gets **$59.7m**. It still has its $36m, and
   now also claims $60m from Dairy, beside debts of $54m. That brings it $23.7m of Dairy's $45m.

Move the slider to try another discount. The chart shows the bank's recovery at every one, and the
table at the bottom lists each payment to the cent.

## How a sale works

A **rank** is a place in line for a company's money. The four ranks are Priority, Secured, Unsecured
and Subordinated, in that order. A **charge** is a right to be paid from one particular asset. An
asset can have a first charge and a second, whose **holders** are two of that company's creditors.
The rank Secured gives no right to any asset, so an ordinary mortgage is a charge with the rank
Unsecured. A **guarantee** lets the bank claim its loan from a company other than the borrower.

Each asset fetches its book value less the discount, rounded down to the cent. The deepest companies
pay first, and each pays in this order:

1. **First charges.** Each holder takes its claim from the assets on which it's first, up to what
   they fetch, and in proportion to their prices.
2. **Second charges.** Each holder takes what it's still owed from what's left of the assets on which
   it's second. All that remains joins the other assets and what the subsidiaries passed up.
3. **The costs of the sale.** These are the percentage that you set of what the company's own assets
   fetch in all, pledged or not, rounded down to the cent. They go short if the charges leave too
   little, and no other company makes that up.
4. **The ranks,** one after another. Creditors of one rank share in proportion to their claims, and a
   holder claims only what its charges didn't bring.
5. **Its owner,** who gets any surplus. An owner never covers a subsidiary's shortfall, so that holds
   up no other company's surplus.

When money is shared, the fraction of a cent that one share loses is carried on to the next in the
list. The bank is listed first in its rank.

### What the bank claims

- The bank claims the whole loan, and not just the part that's unpaid. It cuts a claim back only when
  it ends up repaid in full, to the smallest that brings in what's wanted. The claim then shares with
  its rank at that size.
- The borrower answers first, out of all that it has, including what its subsidiaries pass up.
- The guarantors pay the least that then repays the loan. What they pay can no longer rise to the
  borrower, so that may be more than the gap first seemed.
- The deepest guarantors are called first, even where sparing one would cost the guarantors less in
  all. Those on one level share in proportion to what each could pay. One that isn't needed is asked
  for nothing, and one that's called but has nothing still shows a claim for the whole loan.
- The bank's charges in a company secure just what it claims there, and count in what a guarantor
  could pay. Where the company neither borrows nor guarantees, they're **idle**: they keep their place
  and take nothing.

## The other controls

- **Assets, debts and the loan** can each be dragged to another company. Every company shows what the
  bank would then get, the chart previews the new curve, and Escape gives up the drag. Click one to
  change it, or to move it without dragging. Amounts are in dollars, as in `25m` or `1,250.50`.
- **Charges** are set in an asset's form, which offers the creditors of the company that it names.
  Making the second holder first swaps the two. A charge follows its holder through a change of name,
  and holders that share a name are shown with their amounts.
- **Moving an asset or a debt** releases the charges that were on it or that it held, and the page
  says who lost them. Removing a debt releases its charges without a message. When a first charge
  goes, the second becomes first. The bank's charges stay when the loan moves or a guarantee goes.
- **A guarantee's switch** says what it adds at the chosen discount. A guarantee starts at the loan's
  rank, and keeps its own until you change it in the company's form. If it's switched off, there or
  on the card, at a rank other than the loan's, it remembers that rank. The switch then names the rank
  and brings the guarantee back there, whatever has happened to the loan's.
- **Costs of sale** takes a whole percentage from 0 to 25 for the whole group, and refuses anything
  else. It starts at 0. An entry takes effect on Enter, or when you leave the field, start a drag or
  change the discount. A click that leaves the field then does what it would after Enter.
- **Companies** are added, renamed, moved and removed by the buttons on their cards. A removed
  company's owner takes over its subsidiaries, and the loan if it was the borrower.
- **If the bank lent to…** compares every borrower, and a click there moves the loan. It scrolls with
  the chart when the window is short. **Widen the tree** puts both below the tree, which makes room
  for six branches at 1280 px. A sign stands wherever some of a tree is out of sight.
- **The table** gives a creditor a row for its first charges, its second charges and its rank, until
  it's paid in full. An idle charge has no row, and a guarantor that's asked for nothing keeps one.
  Costs of a cent or more have a row and a line on the card even if they go unpaid, while the totals
  count only what was paid. Click a heading to sort by it.
- **Start from** offers five examples and a blank group. Your own group is kept in the browser. When
  another replaces it, it's set aside in that menu until you open or discard it.
- **Download** saves the group as a file, with its costs and remembered ranks. **Open** takes a file
  whole or not at all. It refuses one that has a key it doesn't know, which it names, or anything that
  the page couldn't have set. Files from earlier versions still open.
- **Undo,** or Ctrl+Z, takes back the last 200 changes, until the page is reloaded or another tab
  changes the group.
- **A double click or tap** counts once if its second half lands on something else. So pause between
  clicks to discard several groups in a row. After Discard, the focus goes to the next row.

## What's proved, and what's only tested

These four promises are **proved** for every group and every discount.

1. **The payments, the costs and the leftovers add up to the sale proceeds,** to the cent.
2. **Nothing passes to a parent while its subsidiary still owes money.** For the borrower or a
   guarantor, that includes any of the loan.
3. **Creditors of equal rank share in proportion** to their claims, each to within a cent.
4. **Guarantees never bring anyone more than they're owed.** No creditor gets more than its debt, and
   the bank gets no more than its loan, however many companies guarantee it.

These are proved too:

- Prices and the five steps of a payment are as described above. Which creditor of a rank gets an odd
  cent is only tested.
- The bank recovers what whole claims on the borrower and every guarantor would bring, up to the loan,
  whoever ends up paying it. Its claims are cut back only if it's repaid, and its charges secure just
  those claims.
- No guarantor is called if the borrower could repay the loan alone, or before every deeper guarantor
  has been asked for the whole loan.
- Where the borrower is asked for the whole loan, guarantees help only the bank. They raise no surplus
  and no payment of costs, and no other creditor gains over a cent.
- The chart, its two thresholds, the lines on the cards, the table, the borrowers and the switches are
  given the sale's own figures. The lines and the rows are in order, with none missing or repeated.
- An edit to a company, an asset, a debt or a guarantee changes what it should and nothing else, and
  so does moving the loan. A move neither makes nor loses value or debt, and switching a guarantee off
  and straight on again leaves the group as it was.
- In a group of up to twelve, no two companies get the same tint. That each tint has its own color is
  only tested.

**How much the guarantors pay is only partly proved.** It's proved that the search for one level's
amount finds the least that repays the loan, within the limit given below. It's also proved that
guarantors who are called together share an amount fairly, on the smallest claims. But it's only
tested that a sale gives those two steps the right companies and amounts, and so that the guarantors
never pay more than a few cents too much. If they did, the borrower's other creditors or its
shareholders could gain.

The proofs are about a sale or an edit that finishes, and that it does finish is only tested. That a
group is one tree, with its borrower in it and with possible charges and costs, is **checked** each
time one is made or read.

The rest is **only tested**. That includes how the page rounds and draws its figures, and those that
it works out itself, such as percentages, "Pays" and a drag's forecasts. It also includes which edit a
control asks for, where a form puts an asset or a debt, the loan's form, the field for costs, who is
said to lose a charge, sorting, files, saving and Undo. The tests compare every payment in generated
groups with a separate, plain model. They also drive the page against that model and against figures
worked out by hand, in windows from 340 px wide.

    stet prove --thorough && stet test --thorough --scripts

That takes about ten minutes, and needs Chromium and Python 3.

## Limits

- This is a teaching model. It leaves out interest and loans within the group. Nobody pays a guarantor
  back, so one may bear the whole gap while another pays nothing.
- An amount can be up to a trillion dollars. A total too large for 64 bits stops a sale with an error.
- Where three or more guarantors share a level, odd cents can overpay the loan. The borrower's claim
  is then cut back, and those few cents go to its other creditors or its owner.
- For such guarantors, the search for the least amount counts cent by cent for $10 at most. Beyond
  that, a cent less than its answer leaves the loan short, but some smaller amount may not. That takes
  a gap that's tiny beside what they could pay.
- With charges, rounding can bring the bank a cent more at a deeper discount. So the chart's "Up to"
  and "From" name only the discounts for which they hold without a break.
- With the browser's storage nearly full, Start from can save over a group that couldn't be set aside.
  It warns only afterwards, and a reload then loses that group.
- Groups that were set aside can look alike, and so can companies that share a name. Colors repeat in
  a group of more than twelve.
- The discount isn't kept once the tab is closed.
- Printing cuts off a wide tree.
- Speed is only measured by hand. With 30 companies, a step of the slider takes about 50 ms.
- Stet's pages are experimental, and this one has only been tried in Chromium.

## The code

site/src/rules has the model, with no page in it.

- `shares`, `waterfall`, `round`, `charges` and `payout` pay out one company's money.
- `cover`, `calls`, `estate`, `flows` and `gap` work out what the bank claims.
- `sale` has the rules that a whole sale keeps, `settling` makes one, and `group` sells a group.
- `report`, `stages`, `ledger`, `curve` and `what_if` prepare what the page shows.
- `pieces`, `outline` and `guarantees` edit a group, in the shape that `edits` gives.
- proofs/ has the longer proofs, each named for its module.

In site/src, `desk`, `shelf`, `hand`, `editor`, `costs_entry` and `double_click` hold the page's
state, and views/ draws it. The tests share helpers.tests, rules/samples.tests and rules/plans.tests.
Never merge rules/model.tests, `collect` in rules/group.tests or a spec function with the code that it
checks, since one slip would then change both.

A file is the JSON of a `Group`, with amounts in cents. An asset's charges look like
`"charges":{"first":{"debt":1},"second":"bank"}`, where a debt is its position in that company's list,
from 0. A company needs only its id, name and depth, and `"cost_percent"` is left out at 0.

The page uses Stet's look, data_table, dialog, menus, toasts, tooltips, shortcuts, icons, undo,
uploads' file button and sortable's `dragging`. It leaves these parts:

- **sortable's boards** pick a place in a list, where a drop here picks a company.
- **tree_view** draws rows, where this needs cards side by side with pipes between them.
- **zoomable** pans by dragging, which would compete with dragging a piece, and would shrink the names.
- **combobox** isn't needed, since each choice in a form is one of a few.
- **panes** isn't needed, since the chart has one good width, and goes below the tree without it.
