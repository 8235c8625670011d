// The command's input and options. These tests, and the others that use `with_tool`, run the real
// main on a simulated machine.
import server/scenarios { CommandResult, run_command }
import ./histories { example, small_building }

const expected: Str = embed "../examples/sakura-heights.txt"

pub fn with_tool(scene: fn()) {
  scenarios.run(main, autostart: false, files: [("history.json", example)], scene)
}

pub fn refusal(message: Str) -> CommandResult {
  CommandResult { exit_code: 1, stderr: "latecomers: {message}\n" }
}

test "the example's statement is printed from a file or from standard input" with scenarios {
  with_tool(() => {
    expect run_command("history.json") == CommandResult { stdout: expected }
    expect run_command("-", input: example) == CommandResult { stdout: expected }
  })
}

test "a history needs no events field" with scenarios {
  with_tool(() => {
    history = small_building([]).cut_text(`, "events"`).0 + "}"
    expect run_command("-", input: history).stdout == """
      2021-04-01  The network is founded for ¥54,000

        Paid by   Amount
        a        ¥16,500
        b        ¥16,500
        c        ¥21,000

      Accounts

        Household     Paid  Refunded  Net cost  Connected
        a          ¥16,500        ¥0   ¥16,500        yes
        b          ¥16,500        ¥0   ¥16,500        yes
        c          ¥21,000        ¥0   ¥21,000        yes

      """
    expect run_command("- --balances", input: history).stdout == """
      Balances on 2021-04-01

        Total               Amount
        Cash in hand            ¥0
        Owed by households      ¥0
        Owed to households      ¥0
        Owed to suppliers       ¥0
        Pay now                 ¥0

      """
  })
}

test "a file that can't be read exits with 2" with scenarios {
  with_tool(() => {
    expect run_command("x")
      == CommandResult { exit_code: 2, stderr: "latecomers: \"x\": no such file or folder\n" }
  })
}

test "a report that makes no sense exits with 2, and isn't printed" with scenarios {
  with_tool(() => {
    (options, message) = each(
      ("--on 2024-03-31", "--on needs"),
      ("--balances --household 101", "--balances and --household can't be used together"),
      ("--household 101 --minimum 1000", "--minimum needs --balances"),
      ("--household 105 --on 2026-04-30", "no household named 105 is in the books on 2026-04-30"),
      ("--household １０５", "no household named １０５ is in the books on 2026-09-15"),
      ("--household 101 --on 2021-03-31", "--on is before the founding, on 2021-04-01"),
      ("--household \u{200e}", "can't be blank"),
      ("--minimum 0", "--minimum needs --balances"),
      ("--balances --minimum -1", "--minimum"),
      ("--balances --on 2023-02-29", "--on"),
      ("--balances --on 2021-03-31", "--on is before the founding, on 2021-04-01"),
    )
    run = run_command("history.json {options}")
    expect run.exit_code == 2 and run.stdout == "" and run.stderr.contains(message)
  })
}
