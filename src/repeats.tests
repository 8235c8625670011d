// The command refuses an entry that was pasted twice.
import server/scenarios { CommandResult, run_command }
import ./balances { balances_of }
import ./histories {
  after_paid_join_in_may, joins, leaves, new_router, payout, receipt, small_building,
  supplier_payment,
}
import ./main { refusal, with_tool }
import ./notices { notice_of }

fn copy_refusal(index: Int, earlier: Int) -> CommandResult {
  refusal("events[{index}]: it's the same in every field as events[{earlier}]")
}

test "a receipt that's pasted twice stops the statement and every report" with scenarios {
  with_tool(() => {
    command = each("-", "- --balances", "- --balances --on 2021-04-01", "- --household a")
    expect run_command(command, input: after_paid_join_in_may([receipt(`{"d": 11827}`)]))
      == copy_refusal(2, 1)
  })
}

test "a copy is refused in any order of fields or names, whatever lies between" with scenarios {
  with_tool(() => {
    to_suppliers = supplier_payment(1000)
    in_full = payout(`{"a": 4438}`)
    cases: List<(List<Text>, Int)> = [
      ([leaves("b"), receipt(`{"d": 11827}`)], 1),
      ([`{"from": {"d": 11827}, "event": "receive", "date": "2021-05-01"}`], 1),
      ([payout(`{"a": 100, "b": 200}`), payout(`{"b": 200, "a": 100}`)], 2),
      ([new_router(20_000, sold_for: 8000), new_router(20_000, sold_for: 8000)], 2),
      ([new_router(20_000), to_suppliers, to_suppliers], 3),
      // The books would refuse these two as well, but without pointing to the original.
      ([in_full, in_full], 2),
      ([leaves("b", on: "2021-06-01"), receipt(`{"d": 11827}`)], 1),
    ]
    (events, original) = cases[each(0..cases.size)]
    expect run_command("-", input: after_paid_join_in_may(events))
      == copy_refusal(events.size + 1, original)
  })
}

test "a replacement with a null sold_for is a copy of one without it" with scenarios {
  with_tool(() => {
    with_null = new_router(20_000).trim_suffix("}") + `, "sold_for": null}`
    expect run_command("-", input: small_building([new_router(20_000), with_null]))
      == copy_refusal(1, 0)
  })
}

test "a copy with any difference still counts, and other kinds of entry may repeat" with scenarios {
  with_tool(() => {
    (history, cash) = each(
      (after_paid_join_in_may([receipt(`{"d": 11827}`, on: "2021-05-02")]), "¥23,654"),
      (after_paid_join_in_may([receipt(`{"d": 11826}`)]), "¥23,653"),
      (after_paid_join_in_may([receipt(`{"d": 11827, "a": 1}`)]), "¥23,655"),
      (after_paid_join_in_may([leaves("d"), joins("d", "east"), leaves("d")]), "¥11,827"),
      (after_paid_join_in_may([new_router(20_000), new_router(20_000, sold_for: 8000)]), "¥19,827"),
    )
    expect balances_of(history).totals[0] == "Cash in hand {cash}"
  })
}

test "a receipt and a payout of the same amount aren't copies" with scenarios {
  with_tool(() => {
    expect notice_of(small_building([receipt(`{"a": 100}`), payout(`{"a": 100}`)]), "a") == """
      On 2021-05-01, a owes nothing

        Date        Entry     Amount  Balance
        2021-05-01  Received    ¥100     ¥100
        2021-05-01  Paid out   -¥100       ¥0

      """
  })
}
