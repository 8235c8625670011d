// How the command prints each kind of entry.
import server/scenarios { CommandResult, run_command }
import ./balances { balances_of }
import ./histories {
  after_d_joins, after_first_payments, example, example_with, leaves, moves, new_equipment,
  new_router, opening_day, payout, small_building, supplier_payment,
}
import ./main { refusal, with_tool }

test "a move is printed with the parts that are new to the mover" with scenarios {
  with_tool(() => {
    departures = ["202", "301", "302"].map(household => leaves(household, on: "2022-04-01"))
    output = run_command(
      "-",
      input: example_with(departures + [moves("303", "switch-2", on: "2022-06-01")]),
    ).stdout
    expect output.contains("""
      2022-04-01  302 leaves

      2022-06-01  303 moves to switch-2 for ¥5,300

        Part        Value  Users     Fee
        switch-2  ¥21,200      4  ¥5,300

        Refund to  Amount
        202        ¥5,300

      Accounts
      """)
  })
}

test "a move's table is left out if it has no rows" with scenarios {
  with_tool(() => {
    history = small_building(["router", "east"].map(to => moves("a", to, on: opening_day)))
    expect run_command("-", input: history).stdout.contains("""
      2021-04-01  a moves to router for ¥0

      2021-04-01  a moves to east for ¥0

        Part   Value  Users  Fee
        east  ¥9,000      2   ¥0

      Accounts
      """)
  })
}

test "a sale is printed just after its replacement" with scenarios {
  with_tool(() => {
    expect run_command("-", input: after_d_joins([new_router(20_000, sold_for: 8000)])).stdout
      .ends_with("""
        2021-05-01  router is replaced for ¥20,000

          Paid by  Amount
          a        ¥5,000
          b        ¥5,000
          c        ¥5,000
          d        ¥5,000

        2021-05-01  The old router is sold for ¥8,000

          Refund to  Amount
          a          ¥2,000
          b          ¥2,000
          c          ¥2,000
          d          ¥2,000

        Accounts

          Household     Paid  Refunded  Net cost  Connected
          a          ¥21,500    ¥6,500   ¥15,000        yes
          b          ¥21,500    ¥6,500   ¥15,000        yes
          c          ¥26,000    ¥5,000   ¥21,000        yes
          d          ¥17,000    ¥2,000   ¥15,000        yes

        """)
  })
}

test "a sale's table leaves out a share of ¥0" with scenarios {
  with_tool(() => {
    expect run_command("-", input: after_d_joins([new_router(20_000, sold_for: 1)])).stdout
      .contains("""
        2021-05-01  The old router is sold for ¥1

          Refund to  Amount
          a              ¥1

        Accounts
        """)
  })
}

test "equipment is sold after its life has ended, for that day's users alone" with scenarios {
  with_tool(() => {
    sale = new_equipment("east", 6000, life_years: 10, sold_for: 1001, on: "2031-06-01")
    history = after_d_joins([leaves("b", on: opening_day), sale])
    expect run_command("-", input: history).stdout.contains("""
        Paid by  Amount
        a        ¥3,000
        d        ¥3,000

      2031-06-01  The old east is sold for ¥1,001

        Refund to  Amount
        a            ¥501
        d            ¥500

      Accounts
      """)
    expect balances_of(history).totals == [
      "Cash in hand ¥1,001",
      "Owed by households ¥14,500",
      "Owed to households ¥9,501",
      "Owed to suppliers ¥6,000",
      "Pay now ¥0",
    ]
  })
}

test "a receipt and a payout are printed, and leave the rest of the statement alone"
    with scenarios {
  with_tool(() => {
    payments = """
      2021-04-01  ¥10,000 is received

        Received from   Amount
        d              ¥10,000

      2021-04-01  ¥3,000 is paid out

        Paid to  Amount
        c        ¥3,000

      Accounts
      """
    without = run_command("-", input: after_d_joins([])).stdout
    expect without.contains("Accounts")
    expect run_command("-", input: after_first_payments([]))
      == CommandResult { stdout: without.replace("Accounts", payments) }
  })
}

test "a payment's rows are in the order given" with scenarios {
  with_tool(() => {
    history = after_first_payments([payout(`{"b": 2500, "a": 4500}`, on: opening_day)])
    expect run_command("-", input: history).stdout.contains("""
      2021-04-01  ¥7,000 is paid out

        Paid to  Amount
        b        ¥2,500
        a        ¥4,500
      """)
  })
}

test "a payment to suppliers is printed with no table" with scenarios {
  with_tool(() => {
    payment = supplier_payment(7000)
    history = after_first_payments([new_router(20_000), payment])
    expect run_command("-", input: history).stdout
      .contains("\n\n2021-05-01  ¥7,000 is paid to suppliers\n\nAccounts\n")
    expect run_command("-", input: history.replace("7000", "7001"))
      == refusal("events[4]: the cash in hand is only ¥7,000")
  })
}

test "Japanese names line up, and a name can't forge a line" with scenarios {
  with_tool(() => {
    renamed = example.replace(`"101"`, `"山田"`).replace(`"305"`, `"x\nforged"`)
    output = run_command("-", input: renamed).stdout
    expect output.contains("  山田     ¥14,000\n  102      ¥14,000\n")
    expect output.contains("forged joins") and not output.contains("\nforged")
  })
}
