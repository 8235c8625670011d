# Reviews

## 2027-01-07, at ef838f8

**No bug found.**

### What was tried
- 3,000 random histories, against a throwaway model in Python, with every kind of event, ties, leap
  days, amounts near 2^63, and sales at the highest price and a yen either side of it. Both refused
  the same 882 foundings. For the other 2,118, the statement, `--balances` and a notice (both with
  `--on`) agreed to the yen, and so did the refusal of 5,792 events.
- Files that were cut short, doubled, nested, linked, piped, or in UTF-16 or Shift JIS; repeated
  keys; odd numbers and dates; Japanese, blank and look-alike names, and names with control
  characters; wrong options; and a full disk for the output.
- README.md's walk from a join to its payout, and NOTES.md's sale and its limit on the odd yen.
- The library from another project: a quote on a copy, empty books, and the books after a refusal.
- Size: 4,000 joins took 5 s, and 200,000 receipts 0.3 s. With 10,000 households, each on a cable of
  its own, the founding took 3 s, and each sale of the router 1.2 s.

### For the owner to decide
All but the last follow README.md or NOTES.md, but each could hurt someone. They use the *small
building*: on 2021-04-01, `router` (¥36,000, 5 years), with `east` and `west` below it (each ¥9,000,
10 years), `a` and `b` at `east`, and `c` at `west`. Events are on 2021-05-01 unless dated, and a new
router costs ¥20,000.

1. **A real sale can be impossible to record** (the open question in NOTES.md). If `paid_by` says
   that a landlord bought all three parts, selling the router for ¥8,000 is refused, and the highest
   price is given as ¥0. So the cash in hand won't match the bank. Should the payer get it?
2. **A household that has left loses its stake in a sale.** `b` leaves, and the month-old router is
   sold for ¥8,000. `a` and `c` get ¥4,000 each, and `b`, which paid a third of it, gets nothing.
3. **An entry that's pasted twice counts twice, with no warning.** `d` joins at `east` for ¥11,827,
   and its receipt is entered twice. `--balances` then proposes paying ¥11,827 to `d`, out of cash
   that doesn't exist. A replacement that's entered twice is billed and sold twice.
4. **Dashes that look the same make two households.** `2-1` joins at `east`, leaves, and returns as
   `2ー1`, as a Japanese keyboard may type it. The new name is charged ¥11,827 again, and the old one
   is refunded it. `1-1` and `1−1` (with a minus sign) are also both accepted.
5. **A new family under an old flat's name gets its debt, as well as its stakes.** `d` joins at
   `east`, and leaves without paying. Another `d` joins on 2022-01-01, and is told it owes ¥11,827.
6. **A payout can spend what was collected for a supplier.** `d` joins at `east` and doesn't pay,
   `west` is replaced for ¥9,000, and `c` pays the ¥6,050 that it owes. Paying `a` its ¥4,438 is
   accepted, and leaves ¥1,612 toward the supplier's ¥9,000.
7. **A repeated option is dropped, with no warning.** `--household a --household b` prints only
   `b`'s notice.

## 2027-01-07, at 93be7e0

**No bug found.** The code is the same as in the review above, so this one looked elsewhere.

### What was tried
- 500 random histories, with 33,835 accepted events of every kind, founded in years from 1 to 9900.
  In place of a model, each was compared with a changed copy of itself, and all of these held:
  - Taking out the sales and the cash entries changes no fee, refund from a fee, or purchase.
  - Without `sold_for`, the statement, both reports and any refusal are the same, byte for byte, as
    those of a build from before sales (801511d).
  - A report with `--on` is that of the history cut off at that day.
  - Renaming the households so that they sort the other way, or shuffling an event's fields, changes
    nothing else.
  - The cash is what the file says came in and went out, each notice adds up to its row in
    `--balances`, and a printed proposal is accepted as the next entry.
- 30,000 of those files with one value, key or bracket swapped for a wrong or extreme one. None
  panicked, and none printed anything but its message when it was refused.
- A byte-order mark with CR LF, keys repeated through `\u` escapes, `null`s, the statement piped
  back in, and households named `router`, `event`, `--help` and `Cash in hand`.
- From another project, a `Notice` that's followed twice or misses entries, with the money at its
  limit.
- Other large shapes, each under 3 s for the statement or a report: a chain of 20,000 parts, 5,000
  households that come and go, and 100,000 moves, sales or payers of one part.

### For the owner to decide
None of these plainly breaks a rule, but the first five could cost someone real money. They use the
small building, as above.

1. **The limit on a sale's shares bites in ordinary histories** (the open question in NOTES.md). On
   2026-04-01, `d` joins the worn-out router for free, and it's replaced and sold for ¥8,000. `d` is
   billed ¥5,000 like the others, but gets nothing, where TICKET.md's even share is ¥2,000. The order
   within a day matters too: selling the router for ¥40,000 on 2021-05-01 is refused, unless a
   replacement of `east` is entered first.
2. **Money can't be held in advance.** If ¥7,000 is received from each founder toward next month's
   router, `--balances` proposes paying all ¥21,000 back. A newcomer's payment before its join is
   refused, since it isn't in the books yet.
3. **A report of a past day proposes payouts that have since been made.** `d` joins at `east` and pays
   its ¥11,827, and `a` is paid its ¥4,438 on 2021-06-01. `--balances --on 2021-05-31` still has ¥4,438
   for `a` under `Pay now`. A second payout is refused, but only when it's entered, and README.md has
   the treasurer hand over the money first.
4. **A free swap under warranty wipes out the stakes, if it's entered.** The month-old router is
   replaced for ¥0. `d` then joins at `router` for ¥0, and not ¥8,852, so the founders get nothing.
5. **A wrong year in the last entry isn't noticed.** `d`'s join at `east` is typed as 2031-05-01. Its
   notice says that it owes nothing, and not ¥11,827. Only a later entry would be refused.
6. **A name can print as a blank.** NOTES.md says that names can't be blank, and one that's just
   U+200B is refused. But one that's just U+200E, U+00AD or U+3164, which are invisible too, joins at
   `router` for ¥8,852, and its row in the accounts shows no name. Should those count as blank?
7. **An "earlier user" may have joined later.** The router is replaced with
   `"paid_by": {"z": 0, "a": 20000}`. `d` joins at `router`, and then `z` does. It's replaced again, and
   sold for ¥4. The last yen goes to `z`, though `d` used it, and paid something for it, first.
