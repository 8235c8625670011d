# Reviews

## 2027-01-07, at ef838f8

**No bug found.**

### What was tried
- 3,000 random histories, against a throwaway model in Python, with every kind of event, ties, leap
  days, amounts near 2^63, and sales at the highest price and a yen either side of it. Both refused
  the same 882 foundings. For the other 2,118, the statement, `--balances` and a notice (both with
  `--on`) agreed to the yen, and so did the refusal of 5,792 events.
- Files that were cut short, doubled, nested, linked, piped, or in UTF-16 or Shift JIS; repeated
  keys; odd numbers and dates; Japanese, blank and look-alike names, and names with control
  characters; wrong options; and a full disk for the output.
- README.md's walk from a join to its payout, and NOTES.md's sale and its limit on the odd yen.
- The library from another project: a quote on a copy, empty books, and the books after a refusal.
- Size: 4,000 joins took 5 s, and 200,000 receipts 0.3 s. With 10,000 households, each on a cable of
  its own, the founding took 3 s, and each sale of the router 1.2 s.

### For the owner to decide
All but the last follow README.md or NOTES.md, but each could hurt someone. They use the *small
building*: on 2021-04-01, `router` (¥36,000, 5 years), with `east` and `west` below it (each ¥9,000,
10 years), `a` and `b` at `east`, and `c` at `west`. Events are on 2021-05-01 unless dated, and a new
router costs ¥20,000.

1. **A real sale can be impossible to record** (the open question in NOTES.md). If `paid_by` says
   that a landlord bought all three parts, selling the router for ¥8,000 is refused, and the highest
   price is given as ¥0. So the cash in hand won't match the bank. Should the payer get it?
2. **A household that has left loses its stake in a sale.** `b` leaves, and the month-old router is
   sold for ¥8,000. `a` and `c` get ¥4,000 each, and `b`, which paid a third of it, gets nothing.
3. **An entry that's pasted twice counts twice, with no warning.** `d` joins at `east` for ¥11,827,
   and its receipt is entered twice. `--balances` then proposes paying ¥11,827 to `d`, out of cash
   that doesn't exist. A replacement that's entered twice is billed and sold twice.
4. **Dashes that look the same make two households.** `2-1` joins at `east`, leaves, and returns as
   `2ー1`, as a Japanese keyboard may type it. The new name is charged ¥11,827 again, and the old one
   is refunded it. `1-1` and `1−1` (with a minus sign) are also both accepted.
5. **A new family under an old flat's name gets its debt, as well as its stakes.** `d` joins at
   `east`, and leaves without paying. Another `d` joins on 2022-01-01, and is told it owes ¥11,827.
6. **A payout can spend what was collected for a supplier.** `d` joins at `east` and doesn't pay,
   `west` is replaced for ¥9,000, and `c` pays the ¥6,050 that it owes. Paying `a` its ¥4,438 is
   accepted, and leaves ¥1,612 toward the supplier's ¥9,000.
7. **A repeated option is dropped, with no warning.** `--household a --household b` prints only
   `b`'s notice.
