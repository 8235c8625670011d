// These tests run the real main on a simulated machine.
import server/scenarios { CommandResult, run_command }
import ./histories {
  after_d_joins, after_first_payments, after_paid_join_in_may, example, example_with, installation,
  joins, leaves, moves, new_equipment, new_router, opening_day, payout, receipt, small_building,
  supplier_payment,
}

const expected: Str = embed "../examples/sakura-heights.txt"

fn with_tool(scene: fn()) {
  scenarios.run(main, autostart: false, files: [("history.json", example)], scene)
}

fn refusal(message: Str) -> CommandResult {
  CommandResult { exit_code: 1, stderr: "latecomers: {message}\n" }
}

test "the example's statement, from a file or from standard input" with scenarios {
  with_tool(() => {
    expect run_command("history.json") == CommandResult { stdout: expected }
    expect run_command("-", input: example) == CommandResult { stdout: expected }
  })
}

test "a mistake is pointed out, and no statement is printed" with scenarios {
  with_tool(() => {
    expect run_command("-", input: example.replace("2024-04-10", "2020-01-01"))
      == refusal("events[2]: it's dated before an earlier entry, of 2024-03-20")
    expect run_command("-", input: example.replace(`"105": 8000`, `"105": 800`))
      == refusal("events[3]: the payments for drop-105 don't add up to its cost")
    expect run_command("-", input: example.replace(`"upstream": "riser-3"`, `"upstream": "roof"`))
      == refusal("at the founding: no part named roof has been listed so far")
    expect run_command("-", input: example.replace(`"305"`, `" "`))
      == refusal(`"events[0].household": can't be blank`)
  })
}

test "a history in which 105's cable is paid for under another spelling is refused" with scenarios {
  with_tool(() => {
    payer = each("１０５", "105 ", "105\u{3000}", "105\u{200b}")
    expect run_command("-", input: example.replace(`"105": 8000`, "\"{payer}\": 8000")) == refusal(
      "events[4]: the names \"{payer}\" and \"105\" differ only in width, case, dashes, spaces or "
        + "invisible characters"
    )
  })
}

test "a move is printed with the parts that are new to the mover" with scenarios {
  with_tool(() => {
    departures = ["202", "301", "302"].map(household => leaves(household, on: "2022-04-01"))
    output = run_command(
      "-",
      input: example_with(departures + [moves("303", "switch-2", on: "2022-06-01")]),
    ).stdout
    expect output.contains("""
      2022-04-01  302 leaves

      2022-06-01  303 moves to switch-2 for ¥5,300

        Part        Value  Users     Fee
        switch-2  ¥21,200      4  ¥5,300

        Refund to  Amount
        202        ¥5,300

      Accounts
      """)
  })
}

test "a move's table is left out if it has no rows" with scenarios {
  with_tool(() => {
    history = small_building(["router", "east"].map(to => moves("a", to, on: opening_day)))
    expect run_command("-", input: history).stdout.contains("""
      2021-04-01  a moves to router for ¥0

      2021-04-01  a moves to east for ¥0

        Part   Value  Users  Fee
        east  ¥9,000      2   ¥0

      Accounts
      """)
  })
}

test "a move to where the household already is gets pointed out" with scenarios {
  with_tool(() => {
    expect run_command("-", input: example_with([moves("303", "switch-3", on: "2022-06-01")]))
      == refusal("events[0]: 303 is already plugged into switch-3")
  })
}

test "a file that can't be read" with scenarios {
  with_tool(() => {
    expect run_command("x")
      == CommandResult { exit_code: 2, stderr: "latecomers: \"x\": no such file or folder\n" }
  })
}

test "Japanese names line up, and a name can't forge a line" with scenarios {
  with_tool(() => {
    renamed = example.replace(`"101"`, `"山田"`).replace(`"305"`, `"x\nforged"`)
    output = run_command("-", input: renamed).stdout
    expect output.contains("  山田     ¥14,000\n  102      ¥14,000\n")
    expect output.contains("forged joins") and not output.contains("\nforged")
  })
}

test "a receipt and a payout are printed, and leave the rest of the statement alone"
    with scenarios {
  with_tool(() => {
    payments = """
      2021-04-01  ¥10,000 is received

        Received from   Amount
        d              ¥10,000

      2021-04-01  ¥3,000 is paid out

        Paid to  Amount
        c        ¥3,000

      Accounts
      """
    without = run_command("-", input: after_d_joins([])).stdout
    expect without.contains("Accounts")
    expect run_command("-", input: after_first_payments([]))
      == CommandResult { stdout: without.replace("Accounts", payments) }
  })
}

test "a payment's rows are in the order given" with scenarios {
  with_tool(() => {
    history = after_first_payments([payout(`{"b": 2500, "a": 4500}`, on: opening_day)])
    expect run_command("-", input: history).stdout.contains("""
      2021-04-01  ¥7,000 is paid out

        Paid to  Amount
        b        ¥2,500
        a        ¥4,500
      """)
  })
}

test "a payment to suppliers is printed with no table" with scenarios {
  with_tool(() => {
    payment = supplier_payment(7000)
    history = after_first_payments([new_router(20_000), payment])
    expect run_command("-", input: history).stdout
      .contains("\n\n2021-05-01  ¥7,000 is paid to suppliers\n\nAccounts\n")
    expect run_command("-", input: history.replace("7000", "7001"))
      == refusal("events[4]: the cash in hand is only ¥7,000")
  })
}

test "a payment that's refused names the household at fault, if there is one" with scenarios {
  with_tool(() => {
    (payment, message) = each(
      (payout(`{"a": 4501}`), "a would get more than it's owed"),
      (payout(`{"a": 4500, "b": 4500}`), "the cash in hand is only ¥7,000"),
      (payout(`{"d": 1}`), "d would get more than it's owed"),
      (receipt(`{"a": 100, "z": 100}`), "no household named z is in the books"),
      (receipt(`{"D": 100}`), "no household named D is in the books"),
      (receipt(`{"d": 0}`), "the amount for d has to be at least ¥1"),
      (receipt(`{"a": 9, "d": -5}`), "the amount for d has to be at least ¥1"),
      (payout(`{"a": -5}`), "the amount for a has to be at least ¥1"),
      (receipt(`{}`), "it lists no household"),
      (supplier_payment(1), "suppliers are owed only ¥0"),
      (supplier_payment(0), "the amount has to be at least ¥1"),
      (receipt(`{"d": 1}`, on: "2021-03-31"), "it's dated before an earlier entry, of 2021-04-01"),
    )
    expect run_command("-", input: after_first_payments([payment]))
      == refusal("events[3]: {message}")
  })
}

const balances_after_first_payments = """
  Balances on 2021-04-01

    Household    Owes  Is owed  Pay now
    a              ¥0   ¥4,500   ¥4,500
    b              ¥0   ¥4,500       ¥0
    d          ¥2,000       ¥0       ¥0

    Total               Amount
    Cash in hand        ¥7,000
    Owed by households  ¥2,000
    Owed to households  ¥9,000
    Owed to suppliers       ¥0
    Pay now             ¥4,500

  """

// The rows of the report's two tables, with single spaces. A household's has what it owes, what
// it's owed and what to pay it now.
data Report { households: List<Text>, totals: List<Text> }

fn balances_of(history: Str, options: Str = "") -> Report {
  run = run_command("- --balances {options}".trim(), input: history)
  expect run.exit_code == 0
  (households, totals) = run.stdout.cut_text("\n  Total ")
  Report { households: rows(households), totals: rows(totals else panic("it has totals")) }
}

fn rows(text: Str) -> List<Text> {
  text.lines().filter(line => line.contains("¥")).map(line => line.words().list().join(" "))
}

test "the balances are printed in place of the statement" with scenarios {
  with_tool(() => {
    expect run_command("- --balances", input: after_first_payments([]))
      == CommandResult { stdout: balances_after_first_payments }
  })
}

test "the balances after a replacement, which is billed unless it has paid_by" with scenarios {
  with_tool(() => {
    billed = new_router(20_000)
    expect balances_of(after_first_payments([billed])) == Report {
      households: ["a ¥500 ¥0 ¥0", "b ¥500 ¥0 ¥0", "c ¥5,000 ¥0 ¥0", "d ¥7,000 ¥0 ¥0"],
      totals: [
        "Cash in hand ¥7,000",
        "Owed by households ¥13,000",
        "Owed to households ¥0",
        "Owed to suppliers ¥20,000",
        "Pay now ¥0",
      ],
    }

    payment = supplier_payment(7000)
    expect balances_of(after_first_payments([billed, payment])).totals == [
      "Cash in hand ¥0",
      "Owed by households ¥13,000",
      "Owed to households ¥0",
      "Owed to suppliers ¥13,000",
      "Pay now ¥0",
    ]
    expect balances_of(after_first_payments([new_router(4000)])) == Report {
      households: ["a ¥0 ¥3,500 ¥0", "b ¥0 ¥3,500 ¥0", "c ¥1,000 ¥0 ¥0", "d ¥3,000 ¥0 ¥0"],
      totals: [
        "Cash in hand ¥7,000",
        "Owed by households ¥4,000",
        "Owed to households ¥7,000",
        "Owed to suppliers ¥4,000",
        "Pay now ¥0",
      ],
    }

    direct = new_router(20_000, paid_by: `{"a": 20000}`)
    expect run_command("- --balances", input: after_first_payments([direct])).stdout
      == balances_after_first_payments.replace("2021-04-01", "2021-05-01")
  })
}

test "the minimum is for households that are connected on the report's date" with scenarios {
  with_tool(() => {
    from_d = receipt(`{"d": 8000}`, on: opening_day)
    connected = after_d_joins([from_d])
    expect balances_of(connected, "--minimum 3000 --on 2021-04-30").households[2]
      == "c ¥0 ¥3,000 ¥3,000"
    expect balances_of(connected, "--minimum 3001 --on 2021-04-30").households[2]
      == "c ¥0 ¥3,000 ¥0"

    history = after_d_joins([from_d, leaves("c")])
    expect balances_of(history, "--minimum 3001 --on 2021-05-01").households[2]
      == "c ¥0 ¥3,000 ¥3,000"
    expect balances_of(history, "--minimum 3001").households[2] == "c ¥0 ¥3,000 ¥3,000"
  })
}

test "the example's balances, with no cash recorded" with scenarios {
  with_tool(() => {
    expect run_command("history.json --balances").stdout.starts_with("Balances on 2026-09-15\n")
    shown = balances_of(example)
    expect shown.households.has(each("202 ¥0 ¥14,174 ¥0", "305 ¥29,561 ¥0 ¥0", "105 ¥10,217 ¥0 ¥0"))
    expect shown.totals == [
      "Cash in hand ¥0",
      "Owed by households ¥124,174",
      "Owed to households ¥14,174",
      "Owed to suppliers ¥110,000",
      "Pay now ¥0",
    ]
  })
}

test "the balances bear the date that was asked for, and may have no households" with scenarios {
  with_tool(() => {
    expect run_command("- --balances --on 2030-01-01", input: after_first_payments([])).stdout
      == balances_after_first_payments.replace("2021-04-01", "2030-01-01")
    expect run_command("history.json --balances --on 2021-04-01").stdout == """
      Balances on 2021-04-01

        Total               Amount
        Cash in hand            ¥0
        Owed by households      ¥0
        Owed to households      ¥0
        Owed to suppliers       ¥0

      No payout is proposed, since the history has later entries.

      """
  })
}

test "a mistake after the report's date still stops the report" with scenarios {
  with_tool(() => {
    history = after_first_payments([payout(`{"d": 1}`, on: "2022-01-01")])
    option = each("--balances", "--household a", "--household z")
    expect run_command("- {option} --on {each("2021-04-01", "2020-01-01")}", input: history)
      == refusal("events[3]: d would get more than it's owed")
  })
}

test "a report that makes no sense exits with 2, and isn't printed" with scenarios {
  with_tool(() => {
    (options, message) = each(
      ("--on 2024-03-31", "--on needs"),
      ("--balances --household 101", "--balances and --household can't be used together"),
      ("--household 101 --minimum 1000", "--minimum needs --balances"),
      ("--household 105 --on 2026-04-30", "no household named 105 is in the books on 2026-04-30"),
      ("--household １０５", "no household named １０５ is in the books on 2026-09-15"),
      ("--household 101 --on 2021-03-31", "--on is before the founding, on 2021-04-01"),
      ("--household \u{200e}", "can't be blank"),
      ("--minimum 0", "--minimum needs --balances"),
      ("--balances --minimum -1", "--minimum"),
      ("--balances --on 2023-02-29", "--on"),
      ("--balances --on 2021-03-31", "--on is before the founding, on 2021-04-01"),
    )
    run = run_command("history.json {options}")
    expect run.exit_code == 2 and run.stdout == "" and run.stderr.contains(message)
  })
}

fn notice_of(history: Str, options: Str) -> Text {
  run = run_command("- --household {options}", input: history)
  expect run.exit_code == 0
  run.stdout
}

test "a notice lists each entry that changed the household's balance" with scenarios {
  with_tool(() => {
    history = after_first_payments([new_router(20_000)])
    expect notice_of(history, "c") == """
      On 2021-05-01, c owes ¥5,000

        Date        Entry                Amount  Balance
        2021-04-01  d joins at east      ¥3,000   ¥3,000
        2021-04-01  Paid out            -¥3,000       ¥0
        2021-05-01  router is replaced  -¥5,000  -¥5,000

      """
    expect notice_of(history, "c --on 2021-04-30") == """
      On 2021-04-30, c owes nothing

        Date        Entry             Amount  Balance
        2021-04-01  d joins at east   ¥3,000   ¥3,000
        2021-04-01  Paid out         -¥3,000       ¥0

      """
    expect notice_of(history, "a --on 2021-04-30").starts_with("On 2021-04-30, a is owed ¥4,500\n")
    expect notice_of(history, "d") == """
      On 2021-05-01, d owes ¥7,000

        Date        Entry                 Amount   Balance
        2021-04-01  d joins at east     -¥12,000  -¥12,000
        2021-04-01  Received             ¥10,000   -¥2,000
        2021-05-01  router is replaced   -¥5,000   -¥7,000

      """
  })
}

test "a notice shows a move, and has no table until the balance has changed" with scenarios {
  with_tool(() => {
    history = example_with([moves("303", "switch-2", on: "2022-06-01")])
    expect notice_of(history, "303") == """
      On 2022-06-01, 303 owes ¥4,240

        Date        Entry                   Amount  Balance
        2022-06-01  303 moves to switch-2  -¥4,240  -¥4,240

      """
    expect notice_of(history, "101") == "On 2022-06-01, 101 owes nothing\n"
  })
}

test "a name can't forge a line in a notice" with scenarios {
  with_tool(() => {
    output = notice_of(example.replace(`"305"`, `"x\nforged"`), "101")
    expect output.contains("forged joins") and not output.contains("\nforged")
  })
}

test "a sale is printed just after its replacement" with scenarios {
  with_tool(() => {
    expect run_command("-", input: after_d_joins([new_router(20_000, sold_for: 8000)])).stdout
      .ends_with("""
        2021-05-01  router is replaced for ¥20,000

          Paid by  Amount
          a        ¥5,000
          b        ¥5,000
          c        ¥5,000
          d        ¥5,000

        2021-05-01  The old router is sold for ¥8,000

          Refund to  Amount
          a          ¥2,000
          b          ¥2,000
          c          ¥2,000
          d          ¥2,000

        Accounts

          Household     Paid  Refunded  Net cost  Connected
          a          ¥21,500    ¥6,500   ¥15,000        yes
          b          ¥21,500    ¥6,500   ¥15,000        yes
          c          ¥26,000    ¥5,000   ¥21,000        yes
          d          ¥17,000    ¥2,000   ¥15,000        yes

        """)
  })
}

test "a sale's table leaves out a share of ¥0" with scenarios {
  with_tool(() => {
    expect run_command("-", input: after_d_joins([new_router(20_000, sold_for: 1)])).stdout
      .contains("""
        2021-05-01  The old router is sold for ¥1

          Refund to  Amount
          a              ¥1

        Accounts
        """)
  })
}

test "a sale is in the balances, and shares its replacement's row in a notice" with scenarios {
  with_tool(() => {
    history = after_d_joins([new_router(20_000, sold_for: 8000)])
    expect balances_of(history) == Report {
      households: ["a ¥0 ¥1,500 ¥0", "b ¥0 ¥1,500 ¥0", "d ¥15,000 ¥0 ¥0"],
      totals: [
        "Cash in hand ¥8,000",
        "Owed by households ¥15,000",
        "Owed to households ¥3,000",
        "Owed to suppliers ¥20,000",
        "Pay now ¥0",
      ],
    }

    expect notice_of(history, "c") == """
      On 2021-05-01, c owes nothing

        Date        Entry                                      Amount  Balance
        2021-04-01  d joins at east                            ¥3,000   ¥3,000
        2021-05-01  router is replaced, and the old one sold  -¥3,000       ¥0

      """
  })
}

test "the treasurer gets the price even if the new equipment was paid directly" with scenarios {
  with_tool(() => {
    history = after_d_joins([new_router(20_000, paid_by: `{"a": 20000}`, sold_for: 8000)])
    expect balances_of(history) == Report {
      households: ["a ¥0 ¥6,500 ¥6,500", "b ¥0 ¥6,500 ¥0", "c ¥0 ¥5,000 ¥0", "d ¥10,000 ¥0 ¥0"],
      totals: [
        "Cash in hand ¥8,000",
        "Owed by households ¥10,000",
        "Owed to households ¥18,000",
        "Owed to suppliers ¥0",
        "Pay now ¥6,500",
      ],
    }

    expect notice_of(history, "c")
      .ends_with("  2021-05-01  router is replaced, and the old one sold  ¥2,000   ¥5,000\n")
  })
}

test "equipment is sold after its life has ended, for that day's users alone" with scenarios {
  with_tool(() => {
    sale = new_equipment("east", 6000, life_years: 10, sold_for: 1001, on: "2031-06-01")
    history = after_d_joins([leaves("b", on: opening_day), sale])
    expect run_command("-", input: history).stdout.contains("""
        Paid by  Amount
        a        ¥3,000
        d        ¥3,000

      2031-06-01  The old east is sold for ¥1,001

        Refund to  Amount
        a            ¥501
        d            ¥500

      Accounts
      """)
    expect balances_of(history).totals == [
      "Cash in hand ¥1,001",
      "Owed by households ¥14,500",
      "Owed to households ¥9,501",
      "Owed to suppliers ¥6,000",
      "Pay now ¥0",
    ]
  })
}

test "a price that can't be entered is pointed out" with scenarios {
  with_tool(() => {
    (price, message) = each(
      (0, "events[1]: the old router has to be sold for at least ¥1"),
      (-1, `"events[1].sold_for": must be at least 0`),
      (Int.max_value(), "events[1]: the amounts add up to more yen than can be counted"),
      (
        80_000,
        "events[1]: the users of router could get back more than they put in, if it's sold for "
          + "over ¥36,146",
      ),
    )
    expect run_command("-", input: after_d_joins([new_router(20_000, sold_for: price)]))
      == refusal(message)
  })
}

test "a part that nobody uses can be replaced, but not sold" with scenarios {
  with_tool(() => {
    sale = new_equipment("west", 5000, 10, paid_by: `{"a": 5000}`, sold_for: 500, on: opening_day)
    history = after_d_joins([leaves("c", on: opening_day), sale])
    expect run_command("-", input: history)
      == refusal("events[2]: nobody uses west, so there's nobody to refund for its sale")
    expect run_command("-", input: history.replace(`, "sold_for": 500`, "")).exit_code == 0
  })
}

test "an installation or a founding part can't have sold_for" with scenarios {
  with_tool(() => {
    (cost, place) = each(
      (`"cost": 8000`, `"events[3]": line 21: the name at column 20`),
      (`"cost": 96000`, `"parts[0]": line 4: the name at column 39`),
    )
    expect run_command("-", input: example.replace(cost, cost + `, "sold_for": 500`))
      == refusal("{place} isn't allowed here")
  })
}

fn repeats(index: Int, earlier: Int) -> CommandResult {
  refusal("events[{index}]: it's the same in every field as events[{earlier}]")
}

test "a receipt that's pasted twice stops the statement and every report" with scenarios {
  with_tool(() => {
    command = each("-", "- --balances", "- --balances --on 2021-04-01", "- --household a")
    expect run_command(command, input: after_paid_join_in_may([receipt(`{"d": 11827}`)]))
      == repeats(2, 1)
  })
}

test "a copy is refused in any order of fields or names, whatever lies between" with scenarios {
  with_tool(() => {
    to_suppliers = supplier_payment(1000)
    in_full = payout(`{"a": 4438}`)
    cases: List<(List<Text>, Int)> = [
      ([leaves("b"), receipt(`{"d": 11827}`)], 1),
      ([`{"from": {"d": 11827}, "event": "receive", "date": "2021-05-01"}`], 1),
      ([payout(`{"a": 100, "b": 200}`), payout(`{"b": 200, "a": 100}`)], 2),
      ([new_router(20_000, sold_for: 8000), new_router(20_000, sold_for: 8000)], 2),
      ([new_router(20_000), to_suppliers, to_suppliers], 3),
      // The books would refuse these two as well, but without pointing to the original.
      ([in_full, in_full], 2),
      ([leaves("b", on: "2021-06-01"), receipt(`{"d": 11827}`)], 1),
    ]
    (events, original) = cases[each(0..cases.size)]
    expect run_command("-", input: after_paid_join_in_may(events))
      == repeats(events.size + 1, original)
  })
}

test "a copy with any difference still counts, and other kinds of entry may repeat" with scenarios {
  with_tool(() => {
    (history, cash) = each(
      (after_paid_join_in_may([receipt(`{"d": 11827}`, on: "2021-05-02")]), "¥23,654"),
      (after_paid_join_in_may([receipt(`{"d": 11826}`)]), "¥23,653"),
      (after_paid_join_in_may([receipt(`{"d": 11827, "a": 1}`)]), "¥23,655"),
      (after_paid_join_in_may([leaves("d"), joins("d", "east"), leaves("d")]), "¥11,827"),
      (after_paid_join_in_may([new_router(20_000), new_router(20_000, sold_for: 8000)]), "¥19,827"),
    )
    expect balances_of(history).totals[0] == "Cash in hand {cash}"
  })
}

fn a_is_paid() -> Text { payout(`{"a": 4438}`, on: "2021-06-01") }

test "no payout is proposed if any entry comes after the report's day" with scenarios {
  with_tool(() => {
    history = after_paid_join_in_may([each(a_is_paid(), leaves("c", on: "2021-06-01"))])
    command = "- --balances --on 2021-05-31" + each("", " --minimum 3000")
    report = """
      Balances on 2021-05-31

        Household  Owes  Is owed
        a            ¥0   ¥4,438
        b            ¥0   ¥4,439
        c            ¥0   ¥2,950

        Total                Amount
        Cash in hand        ¥11,827
        Owed by households       ¥0
        Owed to households  ¥11,827
        Owed to suppliers        ¥0

      No payout is proposed, since the history has later entries.

      """
    expect run_command(command, input: history) == CommandResult { stdout: report }
  })
}

test "a payout is proposed from the day of the last entry on" with scenarios {
  with_tool(() => {
    command = "- --balances" + each("", " --on 2021-06-01", " --on 2022-01-01")
    expect run_command(command, input: after_paid_join_in_may([a_is_paid()])).stdout.ends_with("""
        Household  Owes  Is owed  Pay now
        b            ¥0   ¥4,439   ¥4,439
        c            ¥0   ¥2,950   ¥2,950

        Total               Amount
        Cash in hand        ¥7,389
        Owed by households      ¥0
        Owed to households  ¥7,389
        Owed to suppliers       ¥0
        Pay now             ¥7,389

      """)
  })
}

test "a past day's notice says nothing of later entries" with scenarios {
  with_tool(() => {
    expect notice_of(after_paid_join_in_may([a_is_paid()]), "a --on 2021-05-31") == """
      On 2021-05-31, a is owed ¥4,438

        Date        Entry            Amount  Balance
        2021-05-01  d joins at east  ¥4,438   ¥4,438

      """
  })
}

fn listed_for_nothing(payer: Str) -> Text {
  new_router(20_000, paid_by: "\{\"a\": 20000, \"{payer}\": 0}")
}

test "a household can't come back, or pay, under another dash" with scenarios {
  with_tool(() => {
    dash =
      each("\u{30fc}\u{2010}\u{2011}\u{2012}\u{2013}\u{2014}\u{2015}\u{2212}\u{ff70}".char_list())
    name = "2{dash}1"
    payment = listed_for_nothing(name)
    history =
      small_building([joins("2-1", "east"), leaves("2-1"), each(joins(name, "east"), payment)])
    expect run_command("-", input: history) == refusal(
      "events[2]: the names \"2-1\" and \"{name}\" differ only in width, case, dashes, spaces or "
        + "invisible characters"
    )
  })
}

test "a dash isn't dropped, and the kanji for one isn't a dash" with scenarios {
  with_tool(() => {
    names = ["2-1", "21", "2--1", "2\u{4e00}1", "\u{30fc}"]
    run = run_command("-", input: small_building(names.map(name => joins(name, "east"))))
    accounts = run.stdout.lines().last_items(names.size).map(row => "{row.trim().cut(' ').0}")
    expect run.exit_code == 0 and accounts.join(" ") == names.join(" ")
  })
}

test "an invisible name is refused wherever an empty one is" with scenarios {
  with_tool(() => {
    blank = each("\u{200e}", "\u{ad}", "\u{3164}", "\u{200e} \u{ad}")
    history = each(
      small_building([]).replace(`"c"`, "\"{blank}\""),
      small_building([joins(blank, "east")]),
      small_building([listed_for_nothing(blank)]),
      small_building([installation(blank, "east", cost: 0, life_years: 5)]),
    )
    run = run_command("-", input: history)
    expect run.exit_code == 1 and run.stdout == "" and run.stderr.contains("can't be blank")
  })
}

test "a visible name may have an invisible character" with scenarios {
  with_tool(() => {
    run = run_command("-", input: small_building([joins("d\u{200e}", "east")]))
    expect run.exit_code == 0 and run.stdout.contains(" joins at east for ¥11,827\n")
  })
}
