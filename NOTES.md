# Notes

## Open questions
SPEC.md is silent on these. Each has the answer that the program gives today.

- **What does a household get when it leaves?** Nothing that day, so those who stay are never billed for it. It keeps its stake in the parts that it paid for, and later newcomers buy that out. The committee may prefer that it's forfeited.
- **Who is refunded first, when a fee can't repay everyone?** The users who carry more than an equal share. What's left goes to contributors who don't use the part, such as those who have left.
- **How does equipment lose value?** In a straight line, by the day, to nothing on the anniversary that ends its useful life. There's no ¥1 book value, as there is in Japanese tax accounts.
- **Who pays for a part, or for its replacement?** The households that use it that day, equally, unless the committee says who paid how much. If the founders split the whole bill twelve ways, it has to say so for each part.
- **What becomes of a part that's replaced early?** Its remaining value is written off, and nobody is refunded for it.

## Rules that always hold
1. A newcomer pays only for equipment on their own path to the outside line.
2. A newcomer never pays more than an equal share of what a part is worth that day.
3. Each joining fee equals the refunds it funds, in whole yen.
4. Nobody gets back more than they put in.
5. Fully depreciated equipment costs nothing.
6. An entry that's refused changes nobody's account.
