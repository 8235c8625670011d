# Notes

## Open questions
None.

## Rules that always hold
1. A newcomer pays only for equipment on their own path to the outside line.
2. A newcomer never pays more than an equal share of what a part is worth that day.
3. Each joining fee equals the refunds it funds, in whole yen.
4. Nobody gets back more than they put in.
5. Fully depreciated equipment costs nothing.
6. An entry that's refused changes nobody's account or balance, nor the cash.
7. A refund from a fee goes only to someone who holds a stake in a part on the newcomer's path.
8. The books never hold a blank name, or two households whose names look alike, as README.md defines those.
9. A move never charges or refunds anyone for a part that the mover was already using. For the parts that are new to it, a mover is a newcomer in all these rules, so its fee too equals the refunds it funds, in whole yen.
10. Cash in hand is never negative. With what households owe, it always equals what households and suppliers are owed.
11. Nobody is ever paid out more than they really put in: the money received from them, plus what they paid directly.
12. Money that's received, paid out or paid to suppliers changes no stake, fee, refund or account, and a history without such entries prints a statement that says nothing of cash.
13. The refunds from a sale add up to its price, in whole yen, and go only to the households that use the part that day.
14. A sale changes no stake, and so no later joining or moving fee.
15. The command never accepts a history with two equal receipts, payouts, payments to suppliers or replacements.
16. A payout is only ever proposed from the whole history, never from part of it.

## Other rules
- A household that leaves gets nothing that day, so those who stay are never billed for it. It keeps its stake in the parts that it paid for, and later newcomers buy that out.
- A fee goes first to the users who carry more than an equal share. What's left goes to contributors who don't use the part, such as those who have left.
- Equipment loses value in a straight line, by the day, to nothing on the anniversary that ends its useful life. There's no ¥1 book value, as there is in Japanese tax accounts.
- The households that use a part that day pay for it, or for its replacement, equally, unless the committee says who paid how much. If the founders split the whole bill twelve ways, it has to say so for each part.
- When a part is replaced early, its remaining value is written off, and nobody is refunded for it. If it's sold, the price goes to that day's users, whoever held the stakes, and is added to the cash in hand.
- A household's *sunk cost* is its net cost over all the parts, less what its stakes are worth that day, each rounded up. Stakes are set aside because later newcomers may refund them in full. At a sale, the old equipment is written off first, and the new one is bought.
- A sale's price is shared as evenly as it can be with no share above its household's sunk cost. The odd yen go to the earlier users that can take them.
- A replacement with a sale is refused if the price is below ¥1, nobody uses the part, or the price is more than its users' sunk costs together.
- A share is among the present users, so a departure can raise the next newcomer's fee, and a part's only user pays all that it's worth.
- A household that leaves and joins again, even on the same day, is a newcomer to its whole path.
- A move changes nobody's stake in a part that's on both paths. It leaves a part that's on the old path alone just as a departure does.
- A move is refused if it's out of date order, the household isn't connected, the part is unknown, or the household is plugged into that very part.
- A part's value and a newcomer's share of it are both rounded down, so earlier users keep the odd yen.
- The odd yen add up. Take two neighbors who were founders at the same part, have never left or moved, and have shared every purchase equally. For each part on their path, their net costs can differ by a yen for each time that it was bought, and a yen for each join or move that gave it a new user, and no more. Neighbors who came at different times have no such limit.
- Any other amount is divided by largest remainder. A tie goes to whoever first used or paid for the part. Being listed for ¥0 in `paid_by` gives no place in that order, and takes none away, but it opens an account.
- Within each of the two groups that a fee refunds, it's divided in proportion to what each is owed.
- A user who holds less than an equal share isn't billed for the difference when someone joins, moves or leaves.
- A stake that a newcomer already has counts toward their share, so a household that returns, moves back or bought its own cable doesn't pay twice. If it's less than a share, they pay the difference. If it's more than a share, later newcomers refund the rest.
- Anyone may be named in `paid_by`, even if they never connect. They're refunded as a household that has left would be.
- Entries on the same day take effect in the order given. One that's dated before the previous entry is refused, since it would change fees that are already settled.
- A life is a whole number of years, at least 1, and has to end by the year 9999. One that begins on February 29 ends on February 28 in a common year.
- Names are normalized again once their whitespace and invisible characters are removed, so `コ゛トウ`, typed with a separate voicing mark, looks like `ゴトウ`. Case folding is Unicode's full one, so `Strauß` looks like `STRAUSS`.
- `account` gives an empty account for a name that the books have never seen.
- The tree only grows, at its ends. A part can't be moved or removed.
- An entry is refused if all the money ever paid might then pass 2^63 − 1 yen. For a join, that counts the whole value of its path, and for a move, that of the new parts alone. Money received counts too, on top of the fee or bill that it pays, and so does a sale's price. Money paid out or paid to suppliers doesn't.
- The command refuses a field that it doesn't know, and prints no statement unless it accepts the whole history.
- Once the whole file has been read, the command names the first event that's refused. One that's a copy is refused as a copy, whatever else is wrong with it.
- A household's balance rises with its refunds and with money received from it, and falls with its fees, its bills and money paid out to it. Only a replacement without `paid_by` bills anyone, or is owed to suppliers.
- A debt stops nobody from joining, moving or leaving. It stays in the balance after a departure, and later refunds are netted against it.
- A receipt, a payout or a payment to suppliers is refused if it's out of date order, has an empty list or an amount below ¥1, or names someone who isn't in the books. If several households are at fault, the refusal names one of them.
- A payout is refused if anyone would get more than their balance, or the total is more than the cash in hand.
- A payment to suppliers is refused if it's more than they're owed, or than the cash in hand. All suppliers share one total.
- The proposal pays those who are owed in full or not at all, largest balance first, with a tie to the earlier account. A minimum applies only to households that are connected on the report's date.
- A notice leaves out an entry that changed the balance by ¥0, such as a free join, or a replacement whose bill equals the share of its sale.
- `--on` may be later than the last entry, and the report then bears that date.
- A mistake in the history gives exit code 1 even if the report's date or name is wrong too.
- `balance_of` gives ¥0 for a name that the books have never seen.
