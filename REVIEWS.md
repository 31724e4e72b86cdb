# Reviews

## 2027-01-09, of 5555ad0 (costs of sale)

I found no wrong figure, and two bugs in the controls. All of this was seen on the released page, in
Chromium.

### Bugs, worst first

**1. Pressing Discard twice also discards a group that wasn't chosen.**

- **Input.** Set twelve groups aside, by opening twelve files named G1 to G12 and then starting from
  a blank group. In a window of 1366 × 768, choose Start from, then "A group that you set aside…",
  and double-click G12's Discard. With the keyboard, two groups are enough: put the focus on the
  first Discard, and press Enter twice.
- **Right answer.** Only G12 goes. README.md says that a group stays set aside "until you open or
  discard it", and the analyst never chose G11.
- **What it did.** G12 and G11 both went. Each had a message with "Keep it" for about ten seconds.
  After that G11 was lost, and neither Undo nor a reload brought it back. With ten groups or fewer,
  the same double click discarded just one.

**2. After costs are typed, the next click on a card is lost.**

- **Input.** In "Behind everyone" at 25% off, type 5 in "Costs of sale". Without pressing Enter,
  click Bakeries' guarantee switch. This is the ticket's case 4.
- **Right answer.** The costs are 5%, the guarantee is on, and the bank gets $60m, as it does if
  Enter is pressed first. README.md says that leaving the field is as good as Enter.
- **What it did.** The costs became 5%, but the switch stayed off, and the bank got $27m. The switch
  had moved 80 px down, and nothing said that the click was missed. Clicks on an asset, a debt, the
  loan and "+ Debt" opened no form. It happened at widths of 1366, 1400 and 1920 px, and by touch.
  A drag, Download and "If the bank lent to…" did work.

### For the owner to decide

- **Charges come ahead of costs,** which is README.md's open question. "Second in line" at 25% off
  gives the bank $30m with costs of 0%, 5% or even 25%. With 25%, the totals say "Costs of sale
  $0.00" of $90m. The card and the table show the costs as unpaid, but the totals and the headline
  don't. An analyst who expects costs "off the top" would overstate a secured loan's recovery.
- **Calling the deepest guarantor first can cost the guarantors more than the least.** An empty
  parent borrows $100m. One subsidiary has $200m, owes $200m and guarantees. Another is empty, and
  owns a company that has $60m and owes $20m. All rank as unsecured. At 0% off, the guarantor pays
  $60m and the bank is repaid. Now switch on the deepest company's guarantee, which "would add
  nothing". The guarantors then pay $100m, and that company's creditor gets $10m in place of $20m.
  This follows "deepest first", but sits badly with "a guarantor that isn't needed is asked for
  nothing".
- **When the browser's storage is full, Start from still saves over your group.** The page warns
  only afterwards that it couldn't be set aside, and a reload then loses it.
- **Groups that were set aside can look alike.** "Behind everyone" with costs of 5% and of 10% both
  read "Marlow Holdings, 5 companies, $60m lent to Marlow Holdings", so it's easy to discard the
  wrong one.
- **On phones of 340 to 375 px, the table breaks Claimed amounts inside the number,** as in
  "$52,000,000.0" over "0". At 390 px that one fits.

### What I tried, and found sound

- 2,817 sales of 939 random groups, with up to seven companies, guarantees, charges and costs, and
  amounts from cents to a trillion dollars. Every row of the table, and each figure in "If the bank
  lent to…", matched a separate model of README.md's rules.
- 75 random drags, whose forecasts matched what the drop gave.
- Odd text as costs, amounts and names. Files that were cut short, doubled or in other encodings, or
  had repeated keys, wrong types or impossible charges.
- Two tabs, going Back to a page that another tab had changed, saved work that can't be read, Undo
  and Redo, a download opened again, swapping holders, removing the borrower, and sorting the table.
- Proceeds of $207 trillion, which were right to the cent, a chain of 60 guarantors, and 200
  companies, which opened in 1.4 s and took 0.4 s for a step of the slider.

I didn't look for more of the guarantors' odd cents, whose limits the owner has accepted.

## 2027-01-09, of 1fd3adc (a second look at the same code)

I looked where the review above didn't, and found no wrong figure and two more bugs in the page. Its
two bugs still stand, since no code has changed. All of this was seen on the released page, in
Chromium. A window's size is the room that the page has in it.

### Bugs, worst first

**3. The end of "If the bank lent to…" can't be scrolled into view.**

- **Input.** In a window of 1366 × 650, as on a small laptop, switch on all four guarantees in
  "Behind everyone". Scroll to the bottom of the page, and then turn the wheel over the list.
- **Right answer.** Every company's row can be read and clicked. It's the one place that compares
  all the borrowers, and the owner's tickets ask for groups of nine, twelve and thirty companies.
- **What it did.** The list stopped at Bakeries. Dairy and Marlow Property stayed below the window's
  edge, and the list had no scroll bar of its own. Larger groups lose rows in larger windows too, as
  below, where each is a parent and its direct subsidiaries. Tab puts the focus on a hidden row
  without showing it. "Widen the tree" doesn't bring them all back, but a window of 950 px across did.

  | Window | Companies | Rows in reach, with no guarantees | With every subsidiary guaranteeing |
  |-|-|-|-|
  | 1366 × 650 | 9 | 5 | 2 |
  | 1366 × 768 | 12 | 9 | 5 |
  | 1366 × 768 | 30 | 9 | 0 |
  | 1920 × 950 | 30 | 15 | 4 |

  With 30 companies and guarantees at 1366 × 650, "Repaid in full" and "Gets nothing" were out of
  reach as well.

**4. A double click in Start from can also change the discount.** This one is small.

- **Input.** In a window of 1366 × 768, at 25% off, choose Start from and double-click the middle of
  "A web of guarantees".
- **Right answer.** The example opens at 25% off, with $57.3m of $100m, as it does on one click.
- **What it did.** It opened at 0% off, and the headline said 100%, "with everything as it stands".
  "A blank group" also went to 0% off. The other four examples kept the discount.

### For the owner to decide

- **Switching a guarantee off and on again changes its rank, without saying so.** The hint of "A web
  of guarantees" says "Switch them off to see which one matters". At 25% off, switch Tern Tugs off
  and back on. The bank's $57.3m becomes $76.3m, since a Subordinated guarantee has come back as
  Unsecured. At 10% off, $92.9m becomes full repayment. The same switch says "would add $20.7m" just
  after taking away $1.67m. This follows README.md's "It starts at the loan's rank", and Undo does
  restore the rank, but an analyst who tries each switch in turn ends up overstating the recovery.
  I'd settle this one first.
- **Companies that share a name look alike in the forms.** Rename Dairy to Bakeries, and the loan's
  form offers "Bakeries" twice, with only their order to tell them apart. Holders that share a name
  do get their amounts.
- **The discount isn't kept once the browser is closed.** The group came back, but 60% off had
  become 25%. README.md promises only the group.
- **The print layout cuts off a wide tree.** At about a sheet's width, a tree of six branches showed
  three of them whole, and hid what the parent pays the bank.

### What I tried, and found sound

- 700 random uses of the forms, switches and borrowers, in 14 sessions, with repeated names and
  removals. Undo all the way back, Redo all the way on and a reload each gave the same cards and
  figures as before, and nothing panicked.
- 3,120 sales of 260 random groups, each with and without its guarantees. Nobody but the bank gained
  over a cent. Only one of them cut back the borrower's claim, so that unproved case is barely tried.
- 29 guarantors on one level, with the borrower's other debts from $50m down to $10, to draw out the
  search for the least amount. A step of the slider or a switch took at most 65 ms. With 500 debts in
  one company it took under 0.2 s.
- Double clicks and taps that land on a form's Remove or Cancel, and double clicks on a borrower.
  Ctrl+Z in and out of forms, Escape during a drag, a drag that scrolls the page, a drag by touch,
  and letting go of the chart outside it.
- Blank and odd names, every kind of swap between a first and a second holder, a table of five pages
  whose group is replaced, "Keep it" by mouse, dark mode, and closing and reopening the browser.
