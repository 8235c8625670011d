# Notes

## Rules that always hold
1. A newcomer pays only for equipment on their own path to the outside line.
2. A newcomer never pays more than an equal share of what a part is worth that day, and fully depreciated equipment costs nothing.
3. Each joining fee equals the refunds it funds, in whole yen. They go only to those who hold a stake in a part on the newcomer's path.
4. A move never charges or refunds anyone for a part that the mover was already using. For the parts that are new to it, a mover is a newcomer in all these rules.
5. The refunds from a sale add up to its price, in whole yen, and go only to the households that use the part that day.
6. Nobody gets back more than they put in. No account shows more refunded than paid, and nobody is paid out more than the money received from them, plus what they paid directly.
7. Cash in hand is never negative. With what households owe, it always equals what households and suppliers are owed.
8. A sale, a receipt, a payout or a payment to suppliers changes no stake, and so no fee or refund from a fee. Of those, only a sale changes an account.
9. An entry that's refused changes nobody's account or balance, nor the cash.
10. The books never hold a blank name, or two households whose names look alike.
11. The command never accepts a history with two equal receipts, payouts, payments to suppliers or replacements.
12. A payout is only ever proposed from the whole history, never from part of it.

## Other rules
These are the ones that neither SPEC.md nor README.md gives.

### Fees and sales
- A life that begins on February 29 ends on February 28 in a common year.
- A share is among the present users, so a departure can raise the next newcomer's fee, and a part's only user pays all that it's worth.
- A user who holds less than an equal share isn't billed for the difference when someone else joins, moves or leaves. A newcomer who already holds more waits for later newcomers to refund the rest.
- Within each of the two groups that a fee refunds, it's divided in proportion to what each is owed.
- Anyone may be named in `paid_by`, even if they never connect. They're refunded as a household that has left would be.
- For a sale, sunk costs are worked out with the old equipment written off and the new one bought, and with each stake's worth that day rounded up.

### The odd yen
- A part's value and a newcomer's share of it are both rounded down, so earlier users keep the odd yen. Any other amount is divided by largest remainder.
- A tie, like a sale's odd yen, goes to whoever first used or paid for the part, and can take it. Being listed for ¥0 in `paid_by` gives no place in that order, and takes none away, but it opens an account.
- The odd yen add up. Take two neighbors who were founders at the same part, have never left or moved, and have shared every purchase equally. For each part on their path, their net costs can differ by a yen for each time that it was bought, and a yen for each join or move that gave it a new user, and no more. Neighbors who came at different times have no such limit.

### Names
- Names look alike if they differ, but are the same after Unicode's NFKC normalization and full case folding, with whitespace and invisible (default ignorable) characters removed, every dash counted as `-`, and NFKC applied again. So `Strauß` looks like `STRAUSS`, and `コ゛トウ` like `ゴトウ`. The dashes are U+2010 to U+2015, U+2212, U+30FC and anything that normalizes to one of them.
- That rule covers founders, newcomers and every `paid_by`, and those who have left or never connected, but not the names of parts. Its refusal gives both names.
- For a name that the books have never seen, the library's `account` is empty, and `balance_of` is ¥0.

### Refusals
- A join is refused if the household is connected, and a departure or a move if it isn't. So is an entry that names an unknown part, and a move to the very part that the household is plugged into.
- A receipt, a payout or a payment to suppliers is refused if it has an empty list or an amount below ¥1, or names someone who isn't in the books. If several households are at fault, the refusal names one of them.
- An entry is refused if all the money ever paid might then reach its limit. For a join, that counts the whole value of its path, and for a move, that of the new parts alone. Money received counts too, on top of the fee or bill that it pays, and so does a sale's price. Money paid out or paid to suppliers doesn't.
- The command refuses a field that it doesn't know.
- Once the whole file has been read, the command names the first event that's refused. One that's a copy is refused as a copy, with both positions, whatever else is wrong with it.
- A mistake in the history gives exit code 1 even if the report's date or name is wrong too.

### Balances and reports
- A debt stops nobody from joining, moving or leaving. It stays in the balance after a departure, and later refunds are netted against it.
- All suppliers share one total.
- In a proposal, a tie goes to the earlier account, and the minimum goes by who is connected on the report's date.
- A notice nets a replacement's bill with the share of its sale, in one row, and has no row for an entry that comes to ¥0.
- `--on` may be later than the last entry, and the report then bears that date.
