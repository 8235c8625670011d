# Latecomers to Shared Cabling

A library that charges households joining a resident-funded network for the equipment they share,
and refunds the neighbors who paid for it. It also keeps the treasurer's cash book, and comes with a
small command.

When a household joins, each cable and switch on its path to the outside line is valued as of that
day, and divided equally among its users. The newcomer pays their share of each, and all of that
money goes back to earlier contributors. NOTES.md has the rules in detail, such as what happens to a
household that leaves.

## The command

    stet build
    tmp/main examples/sakura-heights.json

That file is the history of a building with twelve founders, with no move and no cash recorded. The
command prints a statement of who pays what at each event, and then everyone's account
(examples/sakura-heights.txt):

    2024-04-10  205 joins at switch-2 for ¥13,014

      Part        Value  Users     Fee
      switch-2  ¥16,738      4  ¥4,184
      riser-2   ¥53,242      9  ¥5,915
      router    ¥37,905     13  ¥2,915

      Refund to   Amount
      202        ¥13,014

| Field | What it holds |
|-|-|
| `founded` | The day that the first parts were installed |
| `parts` | Each one's name (`part`), `cost` in yen, `life_years`, and the part that's `upstream` of it, which is listed earlier. The first meets the outside line, and has no `upstream` |
| `founders` | The part that each founding household plugs into |
| `events` | In date order, each with a `date` and one of the kinds below as its `event` |

| Event | Its fields |
|-|-|
| `join` | `household`, and the part that it plugs in `at` |
| `move` | `household`, and the part that it moves `to` |
| `leave` | `household` |
| `replace` | `part`, `cost`, `life_years`, and `sold_for` if the old equipment was sold |
| `install` | `part`, `upstream`, `cost`, `life_years`, for a new branch of the tree |
| `receive` | `from`, the yen received from each household |
| `pay_out` | `to`, the yen paid to each household |
| `pay_supplier` | `amount` |

A part's users pay its cost equally. To say otherwise, put `"paid_by": {"101": 5000, "102": 3000}`
beside the `cost`. A part that nobody uses yet needs that, unless it's free.

If a replacement's old equipment was sold, even after its life has ended, add its price, as in
`"sold_for": 8000`. That goes into the cash in hand, and is refunded evenly to the households that
use the part that day, with the odd yen to the earlier users. The new equipment is paid for just as
it would be without the sale, and no later fee changes. The replacement is refused if the price is
below ¥1 or nobody uses the part.

**A sale never gives a household back more than it put in.** So its share stops at its *sunk cost*:
what it has paid for all the parts, less its refunds and what later newcomers could still refund
it. One that has only just joined worn-out equipment for free may get little or nothing. The other
users share the rest, and if they can't take it all, the replacement is refused with the highest
price that would fit. There's no common fund.

Use a `move` when a connected household changes switches. It pays as a newcomer would for the parts
that are new to it, and nothing for those that it was already using. It keeps its stake in any that
it stops using, for later newcomers to buy out. Use `leave` only when it really disconnects. If it
then joins again, even on the same day, it's a newcomer to its whole path. Its stakes count toward
its shares, but it has to top up any share that has risen because others have left.

A household's or a part's name is refused as *blank* if it has nothing but whitespace and invisible
(default ignorable) characters.

Spell each household's name the same way throughout. Two names *look alike* if they differ, but are
the same after Unicode's NFKC normalization and case folding, with all whitespace and invisible
(default ignorable) characters removed and every dash counted as `-`. So `105`, `１０５` and `1 05`
look alike, and so do `2-1` and `2ー1`, but not `21`. The dashes are U+2010 to U+2015, U+2212, U+30FC
and anything that normalizes to one of them. A founding or an entry that would put two such names in
the books is refused, and the message gives both. That covers founders, newcomers and every
`paid_by`, even for ¥0, and those who have left or never connected. **Any other slip, such as `150`
for `105`, still makes another household.** Names are kept, printed and looked up exactly as typed,
and are never merged. The rule doesn't apply to the names of parts.

**An entry that's pasted twice is refused.** That's a `receive`, `pay_out`, `pay_supplier` or
`replace` that equals an earlier entry in every field, its date included. The order of fields or
names doesn't matter, nor what lies between the two, and the message gives both positions. Enter two
real, equal payments on one day as one sum. **A copy with any difference, even a day or a yen, still
counts.** Other kinds of entry, and calls to the library, may repeat.

Give `-` as the file to read standard input. The exit code is 1 for a mistake in the history, 2 for
a wrong command line or a file that can't be read, and 3 if the output couldn't be written.

## The treasurer's cash book

All fees and refunds pass through the treasurer. A household's *balance* starts at ¥0. It rises with
its refunds and with money received from it, and falls with its fees, its bills and money paid out
to it. Below ¥0, it owes.

**The founding, and any purchase with `paid_by`, count as paid directly,** and change no balance, so
don't record that money as received. That covers every installation that costs anything. A
replacement without `paid_by` *bills* its users their shares, and the treasurer owes suppliers its
cost. With or without `paid_by`, the treasurer gets a `sold_for` that day, so don't record that as
received either. Each share of it raises a balance, and a notice nets it with the bill in one row.

| Option | What it does |
|-|-|
| `--balances` | Prints each balance that isn't ¥0, a proposed payout and the totals, in place of the statement |
| `--minimum YEN` | With `--balances`, proposes nothing for a connected household that's owed less |
| `--household NAME` | Prints one door's notice in place of the statement: each entry that changed its balance |
| `--on DATE` | Makes either report as of the end of that day, and not of the last entry |

The whole history has to be accepted, even with `--on`. The exit code is 2 for both reports at once,
an option without its report, a date before the founding, or a name that isn't in the books by then.

If any entry is dated after the report's day, `--balances` proposes no payout, since that money may
have been paid already. It leaves out the `Pay now` column and total, and ends with a line that says
so. `--minimum` then changes nothing.

### From a join to its payout

Start with a copy of the example, history.json, that has only its first event, in which 305 joins.

1. Print the newcomer's notice, with `tmp/main history.json --household 305`:

       On 2023-04-01, 305 owes ¥21,704

         Date        Entry                    Amount   Balance
         2023-04-01  305 joins at switch-3  -¥21,704  -¥21,704

2. When it pays, add this event. If it pays too little or too much, the difference stays in its
   balance.

       {"date": "2023-04-10", "event": "receive", "from": {"305": 21704}}

3. Ask who to pay, with `tmp/main history.json --balances --minimum 2000`. Some rows are left out
   here:

       Balances on 2023-04-10

         Household  Owes  Is owed  Pay now
         101          ¥0     ¥369       ¥0
         201          ¥0   ¥1,159       ¥0
         301          ¥0   ¥3,899   ¥3,899
         302          ¥0   ¥3,897   ¥3,897
         303          ¥0   ¥3,896   ¥3,896
         304          ¥0   ¥3,897   ¥3,897

         Total                Amount
         Cash in hand        ¥21,704
         Owed by households       ¥0
         Owed to households  ¥21,704
         Owed to suppliers        ¥0
         Pay now             ¥15,589

   `Pay now` first sets aside the cash that suppliers are owed. It then takes the largest balance
   first, and pays each in full if the remaining cash covers it. A household that isn't connected
   has no minimum, as it has no later bill to net against.

4. The proposal records nothing. Hand over the money, and add what you really paid:

       {"date": "2023-04-30", "event": "pay_out",
        "to": {"301": 3899, "302": 3897, "303": 3896, "304": 3897}}

   It's refused if anyone would get more than their balance, or the total is more than the cash in
   hand. The other ¥6,115 stays in hand, until those balances grow or a bill is netted against them.

After a replacement that was billed, collect with `receive` in the same way, and then record the
supplier's payment with `pay_supplier`.

## Limits

- A sale pays only that day's users. If a landlord or a fund bought the equipment and takes the
  price, leave out `sold_for`.
- A reused name inherits the debt as well as the stakes, so give a new family in an old flat a new
  name.
- A payout may spend cash that suppliers are owed. Only the proposal sets that aside.
- The proposal offers to pay back money that was received in advance.
- Don't enter a free swap under warranty, since any replacement writes off the stakes.
- Dates are checked for order, and never against a clock.
- If an option is given twice, the last one counts.

## The library

Callers import cabling.stet, whose `Network` has `found`, `join`, `move`, `leave`, `replace`,
`install` and `accounts`. For the cash book it has `receive`, `pay_out`, `pay_supplier`,
`balance_of`, `balances` and `proposed_payout`. For one household's notice, make a `Notice`, call
its `follow` after every entry, and read its `lines`. `replace` takes an optional `sold_for` after
the purchase, and returns a `Replacement`, which has the `payments` and the sale's `refunds`.

A `Name` can't be blank. Check text from outside with `Name.of`, which returns none for a blank
one, since passing that straight to the library panics.

The code is in src/cabling/, and uses no files, clock or network. In a project of your own, run
`stet add THIS_FOLDER sakura/cabling`, with any scope in place of `sakura`, and write
`import sakura/cabling`. This is examples/demo.stet:

```stet
import cabling { Connection, Network, NewPart, Purchase }
import time { Date }

fn main() {
  router = NewPart { name: "router", purchase: Purchase { cost: 60_000, life_years: 5 } }
  var network = Network.found(
    Date { year: 2021, month: 4, day: 1 },
    [router],
    [Connection { household: "101", at: "router" }, Connection { household: "102", at: "router" }],
  )

  settlement = network.join(Date { year: 2023, month: 4, day: 1 }, "103", "router")
  Console.print("103 pays ¥{settlement.fee}")  // ¥12004
  for household, refund in settlement.refunds { Console.print("{household} gets ¥{refund}") }
}
```

## What's proved, and what isn't

The rules below are proved for every call that doesn't panic or hang, and all but the last group are
about the library. A household's *stake* in a part is what it has paid toward the present equipment,
less its refunds from fees and its portion of the value that's lost. Money *can be counted* while
all that's ever been paid stays below 2^63 yen, and a life can be if it ends by the year 9999.

**Fees**
- A joining fee is the sum of one charge for each part on the newcomer's path, and nothing else.
- A charge is an equal share of the part's value that day, rounded down, less what the newcomer's
  own stake in it is still worth, and never below ¥0. A stake that has been bought out or written
  off counts for nothing.
- The share is among the newcomer and the connected households whose path runs through the part.
- A part's value falls in a straight line by the day, and never rises as it ages. It costs nothing
  from the anniversary that ends its life.

**Refunds from fees**
- Each joining fee equals the refunds it funds, in whole yen, and none goes to the newcomer.
- A refund goes only to someone with a stake in a part on the newcomer's path, and is no more than
  that stake. Stakes lose value in proportion to their size, each to within a yen.
- A refund never takes a user's stake below an equal share. Nobody else is refunded for a part while
  one of its users still holds more than a share and a yen.
- Among a part's users, and then among its other contributors, a fee is divided in proportion to
  what each is owed. That's only tested. The proof says less: within each group, a larger or equal
  stake is refunded at least as much, to within two yen.

**Sales**
- The refunds from a sale add up to its price, in whole yen, and go only to the part's users. Each
  is at least ¥1, and at most its household's sunk cost.
- The shares are even, with the odd yen to the earlier users, except where one stops at its sunk
  cost. Which users count as earlier is only tested.
- The new equipment, its payments and its stakes are as they'd be without the sale, and no other
  part changes. That later fees are then the same to the yen is only tested.
- A replacement that would be accepted without its sale is refused exactly when nobody uses the
  part, or the price is below ¥1, can't be counted or is more than the users' sunk costs together.

**Moves**
- A mover's fee is the sum of one charge for each part that's on its new path and not on its old
  one, and nothing else. All that's said above of a newcomer's charges and refunds holds for those,
  so the fee equals the refunds it funds, in whole yen.
- Nobody is charged or refunded for a part that the mover was already using, and nobody's stake in
  it changes. A part that's on both paths, or on neither, doesn't change at all.
- A move is refused exactly when it's out of date order, the household isn't connected, the part is
  unknown or is the one that it's plugged into, or the new parts' value can't be counted.

**The books**
- An entry of any kind that's refused changes nothing.
- Nobody's account shows more refunded than paid, counting the refunds from both fees and sales.
  An account counts a fee, a bill or a refund when it's due, even if no money has changed hands yet.
- They never have two households whose names look alike. A founder, a newcomer or anyone in a
  `paid_by` is entered under the name as it was typed, and no name is ever dropped. Which names look
  alike is only tested.
- A founding is accepted if its parts are listed in order and make a tree, each founder is listed
  once and at one of them, every cost is covered, the lives and the money can be counted, and no
  two of its households' names look alike.
- The founding records the tree and the founders as they were given, and an installation adds just
  its one part. Nothing else changes the tree.
- After the founding, a replacement or an installation, the part has the cost, date and life that
  were given. It's paid for as `paid_by` says, or else by its users, in shares within a yen of equal.
- Paying for equipment moves nobody in a part's order for the odd yen, and gives a new place only to
  someone who pays at least ¥1. The rest of that order is only tested.
- A join or a move plugs in just that household, where it asked, and a departure unplugs just that
  one.
- A join changes no part that's off its path, and a replacement or an installation no other part.
- The accounts begin with what was paid at the founding. Each join, move, replacement and
  installation changes them by just the amounts that it returns, and a departure moves no money and
  no stake. They leave out nobody who has paid or is connected, and list nobody twice.
- A join, departure, installation or replacement without a sale is refused exactly when it's out of
  date order, its household is already connected or isn't, its part is unknown or doesn't fit the
  tree, its cost isn't covered, its life or its money can't be counted, or it would put two names
  that look alike in the books.

**The cash book**
- Cash in hand is never negative. With what households owe, it always equals what households and
  suppliers are owed.
- Nobody is ever paid out more than the money received from them, plus what they paid directly.
- The cash and every balance begin at ¥0. A join or a move changes balances by just its fee and its
  refunds. A replacement without `paid_by` bills just the shares that it returns, and adds its cost
  to what suppliers are owed. A sale adds just its price to the cash, and its refunds to the
  balances. Otherwise purchases and departures leave the cash book alone.
- A receipt, a payout or a payment to suppliers changes the cash, the balances and what suppliers
  are owed by just its amounts, and changes no stake, account or connection.
- Each is refused exactly when it's out of date order, has an empty list or an amount below ¥1,
  names someone who isn't in the books, receives more than can be counted, pays anyone more than
  they're owed, or pays more than the cash in hand.
- `balances` lists just the balances that aren't ¥0.
- A proposal that isn't empty would be accepted, and leaves the cash that suppliers are owed. It
  pays whole balances, and none below the minimum to a connected household. Anyone else who's owed
  money is passed over only if the cash that's left over wouldn't cover them. Who comes first is
  only tested.
- A notice's amounts add up to its running balances, and end at the household's balance as of the
  last `follow`. No amount is ¥0. That each entry has its own row, with the right date, words and
  amount, is only tested.

**The command**
- It never accepts a history with two equal receipts, payouts, payments to suppliers or
  replacements. When it refuses an entry as a copy, the two that it finds are equal, and of one of
  those kinds.
- It only ever asks for a proposal from the closing books of the whole history that it read. When
  `Pay now` is printed, and with what figures, is only tested.

The rest is only tested:

- A slow model, run on generated trees and histories, checks the proportions in which a fee is
  refunded, who gets each odd yen, who comes first in a proposal, and the order of the accounts,
  the balances and a move's charges. Examples check which problem a refusal names.
- Examples and generated histories check which names look alike, and which don't. Every
  Unicode character is tried as a dash.
- The books never hold a blank name, since the type `Name` checks each one as it's made. What counts
  as blank is tested on every Unicode character.
- Generated histories check the limit in NOTES.md on how far the odd yen set two neighbors apart,
  and an example reaches it.
- Examples check that the command reads the file, passes it on and prints the statement and the
  reports, with and without `--on`. test/large.py checks the rules, values and numbers of users on
  the statement of a 40-floor building with 1,800 events, and that both reports agree with it.
- test/many_receipts.py checks that looking for a copy among 100,000 receipts is quick.
- test/package.sh adds the library to an empty project, and runs the demo and the command there.

That the library doesn't panic isn't proved: its indexes, sums and preconditions are checked at run
time. An example takes the totals up to the last yen that can be counted.
