// What the command prints for `--household`.
import server/scenarios { run_command }
import ./histories {
  after_d_joins, after_first_payments, after_paid_join_in_may, example, example_with, moves,
  new_equipment, new_router, payout, small_building,
}
import ./main { with_tool }

pub fn notice_of(history: Str, options: Str) -> Text {
  run = run_command("- --household {options}", input: history)
  expect run.exit_code == 0
  run.stdout
}

test "a notice lists each entry that changed the household's balance" with scenarios {
  with_tool(() => {
    history = after_first_payments([new_router(20_000)])
    expect notice_of(history, "c") == """
      On 2021-05-01, c owes ¥5,000

        Date        Entry                Amount  Balance
        2021-04-01  d joins at east      ¥3,000   ¥3,000
        2021-04-01  Paid out            -¥3,000       ¥0
        2021-05-01  router is replaced  -¥5,000  -¥5,000

      """
    expect notice_of(history, "c --on 2021-04-30") == """
      On 2021-04-30, c owes nothing

        Date        Entry             Amount  Balance
        2021-04-01  d joins at east   ¥3,000   ¥3,000
        2021-04-01  Paid out         -¥3,000       ¥0

      """
    expect notice_of(history, "a --on 2021-04-30").starts_with("On 2021-04-30, a is owed ¥4,500\n")
    expect notice_of(history, "d") == """
      On 2021-05-01, d owes ¥7,000

        Date        Entry                 Amount   Balance
        2021-04-01  d joins at east     -¥12,000  -¥12,000
        2021-04-01  Received             ¥10,000   -¥2,000
        2021-05-01  router is replaced   -¥5,000   -¥7,000

      """
  })
}

test "a notice shows a move, and has no table until the balance has changed" with scenarios {
  with_tool(() => {
    history = example_with([moves("303", "switch-2", on: "2022-06-01")])
    expect notice_of(history, "303") == """
      On 2022-06-01, 303 owes ¥4,240

        Date        Entry                   Amount  Balance
        2022-06-01  303 moves to switch-2  -¥4,240  -¥4,240

      """
    expect notice_of(history, "101") == "On 2022-06-01, 101 owes nothing\n"
  })
}

test "a mover's notice leaves out a switch that was replaced and sold while it was away"
    with scenarios {
  with_tool(() => {
    sale = new_equipment("east", 6000, life_years: 10, sold_for: 1000)
    history = small_building([moves("a", "west"), sale, moves("a", "east")])
    expect notice_of(history, "a") == """
      On 2021-05-01, a owes ¥7,463

        Date        Entry             Amount  Balance
        2021-05-01  a moves to west  -¥4,463  -¥4,463
        2021-05-01  a moves to east  -¥3,000  -¥7,463

      """
    expect notice_of(history, "b").starts_with("On 2021-05-01, b owes ¥2,000\n")
  })
}

test "a sale shares its replacement's row in a notice" with scenarios {
  with_tool(() => {
    history = after_d_joins([new_router(20_000, sold_for: 8000)])
    expect notice_of(history, "c") == """
      On 2021-05-01, c owes nothing

        Date        Entry                                      Amount  Balance
        2021-04-01  d joins at east                            ¥3,000   ¥3,000
        2021-05-01  router is replaced, and the old one sold  -¥3,000       ¥0

      """
  })
}

test "a notice shows a sale even if the new equipment was paid directly" with scenarios {
  with_tool(() => {
    history = after_d_joins([new_router(20_000, paid_by: `{"a": 20000}`, sold_for: 8000)])
    expect notice_of(history, "c")
      .ends_with("  2021-05-01  router is replaced, and the old one sold  ¥2,000   ¥5,000\n")
  })
}

test "a notice leaves out a replacement whose bill equals the share of its sale" with scenarios {
  with_tool(() => {
    history = small_building([new_router(9000, sold_for: 9000)])
    expect notice_of(history, "a") == "On 2021-05-01, a owes nothing\n"
  })
}

test "a past day's notice says nothing of later entries" with scenarios {
  with_tool(() => {
    history = after_paid_join_in_may([payout(`{"a": 4438}`, on: "2021-06-01")])
    expect notice_of(history, "a --on 2021-05-31") == """
      On 2021-05-31, a is owed ¥4,438

        Date        Entry            Amount  Balance
        2021-05-01  d joins at east  ¥4,438   ¥4,438

      """
  })
}

test "a name can't forge a line in a notice" with scenarios {
  with_tool(() => {
    output = notice_of(example.replace(`"305"`, `"x\nforged"`), "101")
    expect output.contains("forged joins") and not output.contains("\nforged")
  })
}
