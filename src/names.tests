// The command refuses blank names, and names that look alike.
import server/scenarios { run_command }
import ./histories { example, installation, joins, leaves, new_router, small_building }
import ./main { refusal, with_tool }

fn listed_for_nothing(payer: Str) -> Text {
  new_router(20_000, paid_by: "\{\"a\": 20000, \"{payer}\": 0}")
}

test "a history in which 105's cable is paid for under another spelling is refused" with scenarios {
  with_tool(() => {
    payer = each("１０５", "105 ", "105\u{3000}", "105\u{200b}")
    expect run_command("-", input: example.replace(`"105": 8000`, "\"{payer}\": 8000")) == refusal(
      "events[4]: the names \"{payer}\" and \"105\" differ only in width, case, dashes, spaces or "
        + "invisible characters"
    )
  })
}

test "a household can't come back, or pay, under another dash" with scenarios {
  with_tool(() => {
    dash =
      each("\u{30fc}\u{2010}\u{2011}\u{2012}\u{2013}\u{2014}\u{2015}\u{2212}\u{ff70}".char_list())
    name = "2{dash}1"
    payment = listed_for_nothing(name)
    history =
      small_building([joins("2-1", "east"), leaves("2-1"), each(joins(name, "east"), payment)])
    expect run_command("-", input: history) == refusal(
      "events[2]: the names \"2-1\" and \"{name}\" differ only in width, case, dashes, spaces or "
        + "invisible characters"
    )
  })
}

test "a dash isn't dropped, and the kanji for one isn't a dash" with scenarios {
  with_tool(() => {
    names = ["2-1", "21", "2--1", "2\u{4e00}1", "\u{30fc}"]
    run = run_command("-", input: small_building(names.map(name => joins(name, "east"))))
    accounts = run.stdout.lines().last_items(names.size).map(row => "{row.trim().cut(' ').0}")
    expect run.exit_code == 0 and accounts.join(" ") == names.join(" ")
  })
}

test "an invisible name is refused wherever an empty one is" with scenarios {
  with_tool(() => {
    blank = each("\u{200e}", "\u{ad}", "\u{3164}", "\u{200e} \u{ad}")
    history = each(
      small_building([]).replace(`"c"`, "\"{blank}\""),
      small_building([joins(blank, "east")]),
      small_building([listed_for_nothing(blank)]),
      small_building([installation(blank, "east", cost: 0, life_years: 5)]),
    )
    run = run_command("-", input: history)
    expect run.exit_code == 1 and run.stdout == "" and run.stderr.contains("can't be blank")
  })
}

test "a visible name may have an invisible character" with scenarios {
  with_tool(() => {
    run = run_command("-", input: small_building([joins("d\u{200e}", "east")]))
    expect run.exit_code == 0 and run.stdout.contains(" joins at east for ¥11,827\n")
  })
}
