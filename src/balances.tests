// What the command prints for `--balances`.
import server/scenarios { CommandResult, run_command }
import ./histories {
  after_d_joins, after_first_payments, after_paid_join_in_may, example, joins, leaves, new_router,
  opening_day, payout, receipt, small_building, supplier_payment,
}
import ./main { refusal, with_tool }

// The rows of the report's two tables, with single spaces. A household's has what it owes, what
// it's owed and what to pay it now.
pub data Report { households: List<Text>, totals: List<Text> }

pub fn balances_of(history: Str, options: Str = "") -> Report {
  run = run_command("- --balances {options}".trim(), input: history)
  expect run.exit_code == 0
  (households, totals) = run.stdout.cut_text("\n  Total ")
  Report { households: rows(households), totals: rows(totals else panic("it has totals")) }
}

fn rows(text: Str) -> List<Text> {
  text.lines().filter(line => line.contains("¥")).map(line => line.words().list().join(" "))
}

const a_is_paid = payout(`{"a": 4438}`, on: "2021-06-01")

const balances_after_first_payments = """
  Balances on 2021-04-01

    Household    Owes  Is owed  Pay now
    a              ¥0   ¥4,500   ¥4,500
    b              ¥0   ¥4,500       ¥0
    d          ¥2,000       ¥0       ¥0

    Total               Amount
    Cash in hand        ¥7,000
    Owed by households  ¥2,000
    Owed to households  ¥9,000
    Owed to suppliers       ¥0
    Pay now             ¥4,500

  """

test "the balances are printed in place of the statement" with scenarios {
  with_tool(() => {
    expect run_command("- --balances", input: after_first_payments([]))
      == CommandResult { stdout: balances_after_first_payments }
  })
}

test "with no cash recorded, the example's fees, bills and refunds are all still owed"
    with scenarios {
  with_tool(() => {
    expect run_command("history.json --balances").stdout.starts_with("Balances on 2026-09-15\n")
    shown = balances_of(example)
    expect shown.households.has(each("202 ¥0 ¥14,174 ¥0", "305 ¥29,561 ¥0 ¥0", "105 ¥10,217 ¥0 ¥0"))
    expect shown.totals == [
      "Cash in hand ¥0",
      "Owed by households ¥124,174",
      "Owed to households ¥14,174",
      "Owed to suppliers ¥110,000",
      "Pay now ¥0",
    ]
  })
}

test "the balances after a replacement, which is billed unless it has paid_by" with scenarios {
  with_tool(() => {
    billed = new_router(20_000)
    expect balances_of(after_first_payments([billed])) == Report {
      households: ["a ¥500 ¥0 ¥0", "b ¥500 ¥0 ¥0", "c ¥5,000 ¥0 ¥0", "d ¥7,000 ¥0 ¥0"],
      totals: [
        "Cash in hand ¥7,000",
        "Owed by households ¥13,000",
        "Owed to households ¥0",
        "Owed to suppliers ¥20,000",
        "Pay now ¥0",
      ],
    }

    payment = supplier_payment(7000)
    expect balances_of(after_first_payments([billed, payment])).totals == [
      "Cash in hand ¥0",
      "Owed by households ¥13,000",
      "Owed to households ¥0",
      "Owed to suppliers ¥13,000",
      "Pay now ¥0",
    ]
    expect balances_of(after_first_payments([new_router(4000)])) == Report {
      households: ["a ¥0 ¥3,500 ¥0", "b ¥0 ¥3,500 ¥0", "c ¥1,000 ¥0 ¥0", "d ¥3,000 ¥0 ¥0"],
      totals: [
        "Cash in hand ¥7,000",
        "Owed by households ¥4,000",
        "Owed to households ¥7,000",
        "Owed to suppliers ¥4,000",
        "Pay now ¥0",
      ],
    }

    direct = new_router(20_000, paid_by: `{"a": 20000}`)
    expect run_command("- --balances", input: after_first_payments([direct])).stdout
      == balances_after_first_payments.replace("2021-04-01", "2021-05-01")
  })
}

test "a sale is in the balances" with scenarios {
  with_tool(() => {
    history = after_d_joins([new_router(20_000, sold_for: 8000)])
    expect balances_of(history) == Report {
      households: ["a ¥0 ¥1,500 ¥0", "b ¥0 ¥1,500 ¥0", "d ¥15,000 ¥0 ¥0"],
      totals: [
        "Cash in hand ¥8,000",
        "Owed by households ¥15,000",
        "Owed to households ¥3,000",
        "Owed to suppliers ¥20,000",
        "Pay now ¥0",
      ],
    }
  })
}

test "the treasurer gets the price even if the new equipment was paid directly" with scenarios {
  with_tool(() => {
    history = after_d_joins([new_router(20_000, paid_by: `{"a": 20000}`, sold_for: 8000)])
    expect balances_of(history) == Report {
      households: ["a ¥0 ¥6,500 ¥6,500", "b ¥0 ¥6,500 ¥0", "c ¥0 ¥5,000 ¥0", "d ¥10,000 ¥0 ¥0"],
      totals: [
        "Cash in hand ¥8,000",
        "Owed by households ¥10,000",
        "Owed to households ¥18,000",
        "Owed to suppliers ¥0",
        "Pay now ¥6,500",
      ],
    }
  })
}

test "a sale that covers the bills leaves no balance, and its price for the suppliers"
    with scenarios {
  with_tool(() => {
    expect balances_of(small_building([new_router(9000, sold_for: 9000)])) == Report {
      households: [],
      totals: [
        "Cash in hand ¥9,000",
        "Owed by households ¥0",
        "Owed to households ¥0",
        "Owed to suppliers ¥9,000",
        "Pay now ¥0",
      ],
    }
  })
}

test "a payout may spend the cash that the proposal sets aside for suppliers" with scenarios {
  with_tool(() => {
    var events: List<Text> = [joins("d", "east"), receipt(`{"d": 4000}`), new_router(4000)]
    proposed = balances_of(small_building(events))
    expect proposed.households[0] == "a ¥0 ¥3,438 ¥0" and proposed.totals.has("Pay now ¥0")

    events.push(payout(`{"a": 3438}`))
    expect balances_of(small_building(events)).totals.has("Cash in hand ¥562")

    events.push(supplier_payment(4000))
    expect run_command("-", input: small_building(events))
      == refusal("events[4]: the cash in hand is only ¥562")
  })
}

test "the minimum is for households that are connected on the report's date" with scenarios {
  with_tool(() => {
    from_d = receipt(`{"d": 8000}`, on: opening_day)
    connected = after_d_joins([from_d])
    expect balances_of(connected, "--minimum 3000 --on 2021-04-30").households[2]
      == "c ¥0 ¥3,000 ¥3,000"
    expect balances_of(connected, "--minimum 3001 --on 2021-04-30").households[2]
      == "c ¥0 ¥3,000 ¥0"

    history = after_d_joins([from_d, leaves("c")])
    expect balances_of(history, "--minimum 3001 --on 2021-05-01").households[2]
      == "c ¥0 ¥3,000 ¥3,000"
    expect balances_of(history, "--minimum 3001").households[2] == "c ¥0 ¥3,000 ¥3,000"
  })
}

test "of two minimums, the last one counts" with scenarios {
  with_tool(() => {
    lower = balances_of(after_paid_join_in_may([]), "--minimum 5000 --minimum 3000")
    expect lower.households == ["a ¥0 ¥4,438 ¥4,438", "b ¥0 ¥4,439 ¥4,439", "c ¥0 ¥2,950 ¥0"]
    expect lower.totals.has("Pay now ¥8,877")

    higher = balances_of(after_paid_join_in_may([]), "--minimum 3000 --minimum 5000")
    expect higher.totals.has("Pay now ¥0")
  })
}

test "the balances bear the date that was asked for, and may have no households" with scenarios {
  with_tool(() => {
    expect run_command("- --balances --on 2030-01-01", input: after_first_payments([])).stdout
      == balances_after_first_payments.replace("2021-04-01", "2030-01-01")
    expect run_command("history.json --balances --on 2021-04-01").stdout == """
      Balances on 2021-04-01

        Total               Amount
        Cash in hand            ¥0
        Owed by households      ¥0
        Owed to households      ¥0
        Owed to suppliers       ¥0

      No payout is proposed, since the history has later entries.

      """
  })
}

test "no payout is proposed if any entry comes after the report's day" with scenarios {
  with_tool(() => {
    history = after_paid_join_in_may([each(a_is_paid, leaves("c", on: "2021-06-01"))])
    command = "- --balances --on 2021-05-31" + each("", " --minimum 3000")
    report = """
      Balances on 2021-05-31

        Household  Owes  Is owed
        a            ¥0   ¥4,438
        b            ¥0   ¥4,439
        c            ¥0   ¥2,950

        Total                Amount
        Cash in hand        ¥11,827
        Owed by households       ¥0
        Owed to households  ¥11,827
        Owed to suppliers        ¥0

      No payout is proposed, since the history has later entries.

      """
    expect run_command(command, input: history) == CommandResult { stdout: report }
  })
}

test "a payout is proposed from the day of the last entry on" with scenarios {
  with_tool(() => {
    command = "- --balances" + each("", " --on 2021-06-01", " --on 2022-01-01")
    expect run_command(command, input: after_paid_join_in_may([a_is_paid])).stdout.ends_with("""
        Household  Owes  Is owed  Pay now
        b            ¥0   ¥4,439   ¥4,439
        c            ¥0   ¥2,950   ¥2,950

        Total               Amount
        Cash in hand        ¥7,389
        Owed by households      ¥0
        Owed to households  ¥7,389
        Owed to suppliers       ¥0
        Pay now             ¥7,389

      """)
  })
}
