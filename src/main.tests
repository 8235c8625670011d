// These tests run the real main on a simulated machine.
import server/scenarios { CommandResult, run_command }

const example: Str = embed "../examples/sakura-heights.json"
const expected: Str = embed "../examples/sakura-heights.txt"

fn with_tool(scene: fn()) {
  scenarios.run(main, autostart: false, files: [("history.json", example)], scene)
}

fn refusal(message: Str) -> CommandResult {
  CommandResult { exit_code: 1, stderr: "latecomers: {message}\n" }
}

test "the example's statement, from a file or from standard input" with scenarios {
  with_tool(() => {
    expect run_command("history.json") == CommandResult { stdout: expected }
    expect run_command("-", input: example) == CommandResult { stdout: expected }
  })
}

test "a mistake is pointed out, and no statement is printed" with scenarios {
  with_tool(() => {
    expect run_command("-", input: example.replace("2024-04-10", "2020-01-01"))
      == refusal("events[2]: it's dated before an earlier entry, of 2024-03-20")
    expect run_command("-", input: example.replace(`"105": 8000`, `"105": 800`))
      == refusal("events[3]: the payments for drop-105 don't add up to its cost")
    expect run_command("-", input: example.replace(`"upstream": "riser-3"`, `"upstream": "roof"`))
      == refusal("at the founding: no part named roof has been listed so far")
    expect run_command("-", input: example.replace(`"305"`, `" "`))
      == refusal(`"events[0].household": can't be blank`)
  })
}

test "a history in which 105's cable is paid for under another spelling is refused" with scenarios {
  with_tool(() => {
    payer = each("１０５", "105 ", "105\u{3000}", "105\u{200b}")
    expect run_command("-", input: example.replace(`"105": 8000`, "\"{payer}\": 8000")) == refusal(
      "events[4]: the names \"{payer}\" and \"105\" differ only in width, case, spaces or "
        + "invisible characters"
    )
  })
}

// The example's building, with these events in place of its own.
fn example_with(events: [Text]) -> Text {
  example.cut_text(`"events"`).0 + `"events": [` + events.join(",") + "]}"
}

fn move_303(to: Str) -> Text {
  `{"date": "2022-06-01", "event": "move", "household": "303", "to": "TO"}`.replace("TO", to)
}

test "a move is printed with the parts that are new to the mover" with scenarios {
  with_tool(() => {
    leave = `{"date": "2022-04-01", "event": "leave", "household": "WHO"}`
    departures = ["202", "301", "302"].map(household => leave.replace("WHO", household))
    output = run_command("-", input: example_with(departures + [move_303("switch-2")])).stdout
    expect output.contains("""
      2022-04-01  302 leaves

      2022-06-01  303 moves to switch-2 for ¥5,300

        Part        Value  Users     Fee
        switch-2  ¥21,200      4  ¥5,300

        Refund to  Amount
        202        ¥5,300

      Accounts
      """)
  })
}

test "a move's table is left out if it has no rows" with scenarios {
  with_tool(() => {
    history = `{"founded": "2021-04-01", "parts": [`
      + `{"part": "router", "cost": 36000, "life_years": 5}, `
      + `{"part": "east", "upstream": "router", "cost": 9000, "life_years": 10}, `
      + `{"part": "west", "upstream": "router", "cost": 9000, "life_years": 10}], `
      + `"founders": {"a": "east", "b": "east", "c": "west"}, "events": [`
      + `{"date": "2021-04-01", "event": "move", "household": "a", "to": "router"}, `
      + `{"date": "2021-04-01", "event": "move", "household": "a", "to": "east"}]}`
    expect run_command("-", input: history).stdout.contains("""
      2021-04-01  a moves to router for ¥0

      2021-04-01  a moves to east for ¥0

        Part   Value  Users  Fee
        east  ¥9,000      2   ¥0

      Accounts
      """)
  })
}

test "a move to where the household already is gets pointed out" with scenarios {
  with_tool(() => {
    expect run_command("-", input: example_with([move_303("switch-3")]))
      == refusal("events[0]: 303 is already plugged into switch-3")
  })
}

test "a file that can't be read" with scenarios {
  with_tool(() => {
    expect run_command("x")
      == CommandResult { exit_code: 2, stderr: "latecomers: \"x\": no such file or folder\n" }
  })
}

test "Japanese names line up, and a name can't forge a line" with scenarios {
  with_tool(() => {
    renamed = example.replace(`"101"`, `"山田"`).replace(`"305"`, `"x\nforged"`)
    output = run_command("-", input: renamed).stdout
    expect output.contains("  山田     ¥14,000\n  102      ¥14,000\n")
    expect output.contains("forged joins") and not output.contains("\nforged")
  })
}
