# Latecomers to Shared Cabling

This program keeps the books of a network that a building's residents paid for themselves. When a
household joins later, each cable and switch on its path to the outside line is valued as of that
day, and divided equally among its users. The newcomer pays its share of each, and all of that money
goes back to the neighbors who paid earlier.

The treasurer writes what happens in one file, the *history*, and the command says who owes what and
who to pay. Programmers can also use it as a library.

## From a join to its payout

Run `stet build` once, which makes the command `tmp/main`.

**1. Enter the join.** Here is the whole history of a small building. Three households founded the
network. Since then, 102 has changed switches, and the router has been replaced, with the old one
sold and the supplier paid. In the last two events, 103 joins and pays.

```console
$ cat examples/maple-court.json
{
  "founded": "2021-04-01",
  "parts": [
    {"part": "router", "cost": 36000, "life_years": 5},
    {"part": "east", "upstream": "router", "cost": 9000, "life_years": 10},
    {"part": "west", "upstream": "router", "cost": 9000, "life_years": 10}
  ],
  "founders": {"101": "east", "102": "east", "201": "west"},
  "events": [
    {"date": "2022-04-01", "event": "move", "household": "102", "to": "west"},
    {"date": "2024-04-01", "event": "replace", "part": "router", "cost": 18000, "life_years": 5,
     "sold_for": 3000},
    {"date": "2024-04-10", "event": "receive", "from": {"101": 5000, "102": 9050, "201": 950}},
    {"date": "2024-04-20", "event": "pay_supplier", "amount": 18000},
    {"date": "2025-04-01", "event": "join", "household": "103", "at": "east"},
    {"date": "2025-04-10", "event": "receive", "from": {"103": 6299}}
  ]
}
```

**2. Give the newcomer its notice.** This is what 103 owed on the day that it joined:

```console
$ tmp/main examples/maple-court.json --household 103 --on 2025-04-01
On 2025-04-01, 103 owes ¥6,299

  Date        Entry               Amount  Balance
  2025-04-01  103 joins at east  -¥6,299  -¥6,299
```

**3. Enter the money when it comes,** as the last `receive` above does. If it's too little or too
much, the difference stays in the household's balance.

**4. Ask who to pay.** Here, balances below ¥2,000 are left to wait:

```console
$ tmp/main examples/maple-court.json --balances --minimum 2000
Balances on 2025-04-10

  Household  Owes  Is owed  Pay now
  101          ¥0   ¥1,200       ¥0
  102          ¥0   ¥3,899   ¥3,899
  201          ¥0   ¥1,200       ¥0

  Total               Amount
  Cash in hand        ¥6,299
  Owed by households      ¥0
  Owed to households  ¥6,299
  Owed to suppliers       ¥0
  Pay now             ¥3,899
```

**5. Hand over the money, and enter what you really paid,** since the proposal records nothing.
examples/maple-court-paid.json is the same history, with this event added at its end:

    {"date": "2025-04-30", "event": "pay_out", "to": {"102": 3899}}

```console
$ tmp/main examples/maple-court-paid.json --household 102
On 2025-04-30, 102 owes nothing

  Date        Entry                                      Amount  Balance
  2022-04-01  102 moves to west                         -¥4,050  -¥4,050
  2024-04-01  router is replaced, and the old one sold  -¥5,000  -¥9,050
  2024-04-10  Received                                   ¥9,050       ¥0
  2025-04-01  103 joins at east                          ¥3,899   ¥3,899
  2025-04-30  Paid out                                  -¥3,899       ¥0
```

The other ¥2,400 stays in hand, until those balances grow or a bill is netted against them.

With no options, the command prints a *statement* of how each fee was worked out, who pays what at
each event, and everyone's account. examples/sakura-heights.txt is the statement of a larger
building, whose history is examples/sakura-heights.json.

## The history

| Field | What it holds |
|-|-|
| `founded` | The day that the first parts were installed |
| `parts` | Each one's name (`part`), `cost` in yen, `life_years`, and the part that's `upstream` of it, which is listed earlier. The first meets the outside line, and has no `upstream` |
| `founders` | The part that each founding household plugs into |
| `events` | Any later entries, each with a `date` and one of the kinds below as its `event` |

| Event | Its fields |
|-|-|
| `join` | `household`, and the part that it plugs in `at` |
| `move` | `household`, and the part that it moves `to` |
| `leave` | `household` |
| `replace` | `part`, `cost`, `life_years`, and `sold_for` if the old equipment was sold |
| `install` | `part`, `upstream`, `cost`, `life_years`, for a new branch of the tree |
| `receive` | `from`, the yen received from each household |
| `pay_out` | `to`, the yen paid to each household |
| `pay_supplier` | `amount` |

Events have to be in date order, and those of one day take effect in the order given.

The households that use a part that day pay its cost equally. To say otherwise, put
`"paid_by": {"101": 5000, "102": 3000}` beside that part's `cost`. A part that nobody uses needs
that, unless it's free.

## The options

| Option | What it does |
|-|-|
| `--balances` | Prints each balance that isn't ¥0, a proposed payout and the totals |
| `--minimum YEN` | With `--balances`, proposes nothing for a connected household that's owed less |
| `--household NAME` | Prints that household's notice, with each entry that changed its balance |
| `--on DATE` | Makes either report as of the end of that day, and not of the last entry |

Give `-` as the file to read standard input. If an option is given twice, the last one counts.

No statement or report is printed unless the whole history is accepted, even with `--on`. The exit
code is 1 for a mistake in the history, and 3 if the output couldn't be written. It's 2 for a file
that can't be read or a wrong command line, such as both reports at once, an option without its
report, a date before the founding, or a name that isn't in the books by then.

## The rules

### Fees, departures and moves

Equipment loses value in a straight line, by the day, and is free from the anniversary that ends its
life. A household's *stake* in a part is what it has paid toward the present equipment, less its
refunds from fees and its portion of the value that's lost. A fee goes first to the users whose
stakes are above an equal share, and then to contributors who don't use the part.

A household that leaves gets nothing that day, and keeps its stakes for later newcomers to buy out.
If it joins again, even on the same day, it's a newcomer to its whole path. Any stake that a
newcomer already has counts toward its share, so it only pays the difference.

Use `move` when a connected household changes switches. It pays as a newcomer for the parts that are
new to it, pays nothing for those that it was already using, and leaves the rest as in a departure.

### Cash

All fees and refunds pass through the treasurer. A household's *balance* starts at ¥0. It rises with
its refunds and with money received from it, and falls with its fees, its bills and money paid out
to it. Below ¥0, it owes.

A replacement without `paid_by` *bills* its users their shares, and the treasurer owes suppliers its
cost. Collect with `receive`, and then enter `pay_supplier`. **The founding, and any purchase with
`paid_by`, count as paid directly,** and change no balance, so don't enter that money as received.

A `pay_out` or a `pay_supplier` is refused if anyone would get more than they're owed, or its total
is more than the cash in hand.

`Pay now` first sets aside the cash that suppliers are owed. It then takes the largest balance
first, and pays each in full if the remaining cash covers it. If any entry is dated after the
report's day, there's no `Pay now`, since that money may have been paid already.

### Replacements and sales

A replacement writes off the stakes in the old equipment, and nobody is refunded for them. So don't
enter a free swap under warranty.

If the old equipment was sold, even after its life ended, the price goes into the cash in hand that
day, so don't also enter it as received. It's refunded evenly to that day's users, with the odd yen
to the earlier ones. The new equipment is paid for as usual, and no later fee changes. If a landlord
or a fund takes the price, leave out `sold_for`.

**A sale never gives a household back more than it put in.** So its share stops at its *sunk cost*,
which is what it has paid for all the parts, less its refunds and what later newcomers could still
refund it. The other users share the rest, and there's no common fund. If they can't take it all,
the replacement is refused with the highest price that would fit. It's also refused if the price is
below ¥1, or nobody uses the part.

### Names

Spell each household's name the same way throughout, since names are kept, printed and looked up
exactly as typed. A reused name inherits the debt as well as the stakes, so give a new family in an
old flat a new name.

A new household's name is refused if it *looks like* another in the books, which means that they
differ only in width, case, the kind of dash, spaces or invisible characters. So `105`, `１０５` and
`1 05` look alike, and so do `2-1` and `2ー1`, but not `21`. **Any other slip, such as `150` for
`105`, still makes another household.** A household's or a part's name is refused as *blank* if it
has nothing but whitespace and invisible characters.

### Entries that are pasted twice

A `receive`, `pay_out`, `pay_supplier` or `replace` is refused if it equals any earlier entry in
every field, its date included, whatever the order of its fields or names. Enter two real, equal
payments on one day as one sum. **A copy with any difference, even a day or a yen, still counts.**
Other kinds of entry, and calls to the library, may repeat.

### Limits

- A payout may spend cash that suppliers are owed. Only the proposal sets that aside.
- The proposal offers to pay back money that was received in advance.
- Dates are checked for order, and never against a clock.
- A part can't be moved or removed.
- A life is a whole number of years, at least 1, and has to end by the year 9999.
- All the money ever paid has to stay below 2^63 yen.

NOTES.md has the finer rules, such as who gets each odd yen.

## The library

In a project of your own, run `stet add THIS_FOLDER sakura/cabling`, with any scope in place of
`sakura`, and write `import sakura/cabling`. The library uses no files, clock or network.
examples/demo.stet is a short program that founds a network and prints a newcomer's fee.

A `Network` has `found`, `join`, `move`, `leave`, `replace`, `install` and `accounts`. For the cash
book it has `receive`, `pay_out`, `pay_supplier`, `balance_of`, `balances` and `proposed_payout`. To
quote a fee, call `join` on a copy. `replace` takes an optional `sold_for`, and returns both the
`payments` and the sale's `refunds`. For one household's notice, make a `Notice`, call its `follow`
after every entry, and read its `lines`.

Check a name from outside with `Name.of`, which returns none for a blank one, since passing that
straight to the library panics.

## What's proved, and what's only tested

These rules are proved for every call that doesn't panic or hang. They're about the library, except
where they name the command. `stet prove --list-claims` prints the exact claims.

- A newcomer pays only for the parts on its own path, and a mover only for those that are new to it.
  Each costs an equal share of its value that day, rounded down, less what the payer's own stake is
  still worth, and never below ¥0. A part whose life has ended costs nothing.
- Each fee equals the refunds it funds, in whole yen, and they go only to those with a stake in the
  parts that were charged for.
- A sale's refunds add up to its price and go only to the part's users, evenly but for the odd yen
  and each one's limit.
- Nobody's account shows more refunded than paid, and nobody is paid out more than the money
  received from them, plus what they paid directly.
- Cash in hand is never negative. With what households owe, it equals what households and suppliers
  are owed.
- A proposal that isn't empty would be accepted by the library, and leaves the cash that suppliers
  are owed. The command only asks for one from the whole history.
- The library accepts a valid founding, and refuses a later entry only for the reasons that its
  claims list. An entry that's refused changes nothing.
- The books never have two households whose names look alike, and the command never accepts two
  equal receipts, payouts, payments to suppliers or replacements.

These are only tested, by examples, generated histories, a slow model and the scripts in test/:

- The exact proportions of a fee's refunds, who gets each odd yen, how far those yen set two
  neighbors apart, and that a sale changes no later fee.
- Who comes first in a proposal, when `Pay now` is printed, and which rows a notice has.
- Which names are blank or look alike, and which problem a refusal names.
- That the command reads the file and prints the right figures, in the right order. The largest
  histories that are tried have 40 floors and 1,800 events, or 100,000 receipts.

That the library doesn't panic isn't proved. Its indexes, sums and preconditions are checked as it
runs.
