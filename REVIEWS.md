# Reviews

## 2027-01-09, of 5555ad0 (costs of sale)

I found no wrong figure, and two bugs in the controls. All of this was seen on the released page, in
Chromium.

### Bugs, worst first

**1. Pressing Discard twice also discards a group that wasn't chosen.**

- **Input.** Set twelve groups aside, by opening twelve files named G1 to G12 and then starting from
  a blank group. In a window of 1366 × 768, choose Start from, then "A group that you set aside…",
  and double-click G12's Discard. With the keyboard, two groups are enough: put the focus on the
  first Discard, and press Enter twice.
- **Right answer.** Only G12 goes. README.md says that a group stays set aside "until you open or
  discard it", and the analyst never chose G11.
- **What it did.** G12 and G11 both went. Each had a message with "Keep it" for about ten seconds.
  After that G11 was lost, and neither Undo nor a reload brought it back. With ten groups or fewer,
  the same double click discarded just one.

**2. After costs are typed, the next click on a card is lost.**

- **Input.** In "Behind everyone" at 25% off, type 5 in "Costs of sale". Without pressing Enter,
  click Bakeries' guarantee switch. This is the ticket's case 4.
- **Right answer.** The costs are 5%, the guarantee is on, and the bank gets $60m, as it does if
  Enter is pressed first. README.md says that leaving the field is as good as Enter.
- **What it did.** The costs became 5%, but the switch stayed off, and the bank got $27m. The switch
  had moved 80 px down, and nothing said that the click was missed. Clicks on an asset, a debt, the
  loan and "+ Debt" opened no form. It happened at widths of 1366, 1400 and 1920 px, and by touch.
  A drag, Download and "If the bank lent to…" did work.

### For the owner to decide

- **Charges come ahead of costs,** which is README.md's open question. "Second in line" at 25% off
  gives the bank $30m with costs of 0%, 5% or even 25%. With 25%, the totals say "Costs of sale
  $0.00" of $90m. The card and the table show the costs as unpaid, but the totals and the headline
  don't. An analyst who expects costs "off the top" would overstate a secured loan's recovery.
- **Calling the deepest guarantor first can cost the guarantors more than the least.** An empty
  parent borrows $100m. One subsidiary has $200m, owes $200m and guarantees. Another is empty, and
  owns a company that has $60m and owes $20m. All rank as unsecured. At 0% off, the guarantor pays
  $60m and the bank is repaid. Now switch on the deepest company's guarantee, which "would add
  nothing". The guarantors then pay $100m, and that company's creditor gets $10m in place of $20m.
  This follows "deepest first", but sits badly with "a guarantor that isn't needed is asked for
  nothing".
- **When the browser's storage is full, Start from still saves over your group.** The page warns
  only afterwards that it couldn't be set aside, and a reload then loses it.
- **Groups that were set aside can look alike.** "Behind everyone" with costs of 5% and of 10% both
  read "Marlow Holdings, 5 companies, $60m lent to Marlow Holdings", so it's easy to discard the
  wrong one.
- **On phones of 340 to 375 px, the table breaks Claimed amounts inside the number,** as in
  "$52,000,000.0" over "0". At 390 px that one fits.

### What I tried, and found sound

- 2,817 sales of 939 random groups, with up to seven companies, guarantees, charges and costs, and
  amounts from cents to a trillion dollars. Every row of the table, and each figure in "If the bank
  lent to…", matched a separate model of README.md's rules.
- 75 random drags, whose forecasts matched what the drop gave.
- Odd text as costs, amounts and names. Files that were cut short, doubled or in other encodings, or
  had repeated keys, wrong types or impossible charges.
- Two tabs, going Back to a page that another tab had changed, saved work that can't be read, Undo
  and Redo, a download opened again, swapping holders, removing the borrower, and sorting the table.
- Proceeds of $207 trillion, which were right to the cent, a chain of 60 guarantors, and 200
  companies, which opened in 1.4 s and took 0.4 s for a step of the slider.

I didn't look for more of the guarantors' odd cents, whose limits the owner has accepted.
