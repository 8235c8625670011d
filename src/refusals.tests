// How the command points out a mistake in the history.
import server/scenarios { run_command }
import ./histories {
  after_d_joins, after_first_payments, example, example_with, leaves, moves, new_equipment,
  new_router, opening_day, payout, receipt, supplier_payment,
}
import ./main { refusal, with_tool }

test "a mistake is pointed out, and no statement is printed" with scenarios {
  with_tool(() => {
    expect run_command("-", input: example.replace("2024-04-10", "2020-01-01"))
      == refusal("events[2]: it's dated before an earlier entry, of 2024-03-20")
    expect run_command("-", input: example.replace(`"105": 8000`, `"105": 800`))
      == refusal("events[3]: the payments for drop-105 don't add up to its cost")
    expect run_command("-", input: example.replace(`"upstream": "riser-3"`, `"upstream": "roof"`))
      == refusal("at the founding: no part named roof has been listed so far")
    expect run_command("-", input: example.replace(`"305"`, `" "`))
      == refusal(`"events[0].household": can't be blank`)
  })
}

test "a mistake after the report's date still stops the report" with scenarios {
  with_tool(() => {
    history = after_first_payments([payout(`{"d": 1}`, on: "2022-01-01")])
    option = each("--balances", "--household a", "--household z")
    expect run_command("- {option} --on {each("2021-04-01", "2020-01-01")}", input: history)
      == refusal("events[3]: d would get more than it's owed")
  })
}

test "a move to where the household already is gets pointed out" with scenarios {
  with_tool(() => {
    expect run_command("-", input: example_with([moves("303", "switch-3", on: "2022-06-01")]))
      == refusal("events[0]: 303 is already plugged into switch-3")
  })
}

test "a payment that's refused names the household at fault, if there is one" with scenarios {
  with_tool(() => {
    (payment, message) = each(
      (payout(`{"a": 4501}`), "a would get more than it's owed"),
      (payout(`{"a": 4500, "b": 4500}`), "the cash in hand is only ¥7,000"),
      (payout(`{"d": 1}`), "d would get more than it's owed"),
      (receipt(`{"a": 100, "z": 100}`), "no household named z is in the books"),
      (receipt(`{"D": 100}`), "no household named D is in the books"),
      (receipt(`{"d": 0}`), "the amount for d has to be at least ¥1"),
      (receipt(`{"a": 9, "d": -5}`), "the amount for d has to be at least ¥1"),
      (payout(`{"a": -5}`), "the amount for a has to be at least ¥1"),
      (receipt(`{}`), "it lists no household"),
      (supplier_payment(1), "suppliers are owed only ¥0"),
      (supplier_payment(0), "the amount has to be at least ¥1"),
      (receipt(`{"d": 1}`, on: "2021-03-31"), "it's dated before an earlier entry, of 2021-04-01"),
    )
    expect run_command("-", input: after_first_payments([payment]))
      == refusal("events[3]: {message}")
  })
}

test "a price that can't be entered is pointed out" with scenarios {
  with_tool(() => {
    (price, message) = each(
      (0, "events[1]: the old router has to be sold for at least ¥1"),
      (-1, `"events[1].sold_for": must be at least 0`),
      (Int.max_value(), "events[1]: the amounts add up to more yen than can be counted"),
      (
        80_000,
        "events[1]: the users of router could get back more than they put in, if it's sold for "
          + "over ¥36,146",
      ),
    )
    expect run_command("-", input: after_d_joins([new_router(20_000, sold_for: price)]))
      == refusal(message)
  })
}

test "a part that nobody uses can be replaced, but not sold" with scenarios {
  with_tool(() => {
    sale = new_equipment("west", 5000, 10, paid_by: `{"a": 5000}`, sold_for: 500, on: opening_day)
    history = after_d_joins([leaves("c", on: opening_day), sale])
    expect run_command("-", input: history)
      == refusal("events[2]: nobody uses west, so there's nobody to refund for its sale")
    expect run_command("-", input: history.replace(`, "sold_for": 500`, "")).exit_code == 0
  })
}

test "an installation or a founding part can't have sold_for" with scenarios {
  with_tool(() => {
    (cost, place) = each(
      (`"cost": 8000`, `"events[3]": line 21: the name at column 20`),
      (`"cost": 96000`, `"parts[0]": line 4: the name at column 39`),
    )
    expect run_command("-", input: example.replace(cost, cost + `, "sold_for": 500`))
      == refusal("{place} isn't allowed here")
  })
}
