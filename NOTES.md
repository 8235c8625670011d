# Notes

## Open questions
SPEC.md is silent on these. Each has the answer that the program gives today.

- **What does a household get when it leaves?** Nothing that day, so those who stay are never billed for it. It keeps its stake in the parts that it paid for, and later newcomers buy that out. The committee may prefer that it's forfeited.
- **Who is refunded first, when a fee can't repay everyone?** The users who carry more than an equal share. What's left goes to contributors who don't use the part, such as those who have left.
- **How does equipment lose value?** In a straight line, by the day, to nothing on the anniversary that ends its useful life. There's no ¥1 book value, as there is in Japanese tax accounts.
- **Who pays for a part, or for its replacement?** The households that use it that day, equally, unless the committee says who paid how much. If the founders split the whole bill twelve ways, it has to say so for each part.
- **What becomes of a part that's replaced early?** Its remaining value is written off, and nobody is refunded for it.
- **Should a departure raise the price for whoever joins or moves next?** It does, since a share is among the present users. If three founders paid ¥12,000 each for a router and one leaves, a second who moves to another switch pays up to ¥6,000 more for that router, while the third pays nothing. A part's only user pays all that it's worth. The alternatives are to count those who left until they're bought out, or to charge a mover only for parts that are new to it.

## Rules that always hold
1. A newcomer pays only for equipment on their own path to the outside line.
2. A newcomer never pays more than an equal share of what a part is worth that day.
3. Each joining fee equals the refunds it funds, in whole yen.
4. Nobody gets back more than they put in.
5. Fully depreciated equipment costs nothing.
6. An entry that's refused changes nobody's account.
7. A refund goes only to someone who holds a stake in a part on the newcomer's path.
8. The books never have two households whose names look alike, as README.md defines that.

## Other rules
- A part's value and a newcomer's share of it are both rounded down, so earlier users keep the odd yen.
- The odd yen add up. Take two neighbors who were founders at the same part, have stayed connected, and have shared every purchase equally. For each part on their path, their net costs can differ by a yen for each time that it was bought, and a yen for each join through it, and no more. Neighbors who came at different times have no such limit.
- Any other amount is divided by largest remainder. A tie goes to whoever first used or paid for the part.
- Within each of the two groups that a fee refunds, it's divided in proportion to what each is owed.
- A user who holds less than an equal share isn't billed for the difference when someone joins or leaves.
- A stake that a newcomer already has counts toward their share, so a household that returns, moves or bought its own cable doesn't pay twice. If it's less than a share, they pay the difference. If it's more than a share, later newcomers refund the rest.
- Anyone may be named in `paid_by`, even if they never connect. They're refunded as a household that has left would be.
- Entries on the same day take effect in the order given. One that's dated before the previous entry is refused, since it would change fees that are already settled.
- A life is a whole number of years, at least 1, and has to end by the year 9999. One that begins on February 29 ends on February 28 in a common year.
- Names are normalized again once their whitespace and invisible characters are removed, so `コ゛トウ`, typed with a separate voicing mark, looks like `ゴトウ`. Case folding is Unicode's full one, so `Strauß` looks like `STRAUSS`.
- Names can't be blank. A new family in an old flat needs a new name, or it inherits the old one's stakes.
- `account` gives an empty account for a name that the books have never seen.
- The tree only grows, at its ends. A part can't be moved or removed.
- An entry is refused if all the money ever paid might then pass 2^63 − 1 yen. For a join, that counts the whole value of its path.
- The command refuses a field that it doesn't know, and prints no statement unless it accepts the whole history.
