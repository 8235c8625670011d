import ./histories { installation, joins, leaves, new_equipment }

fn hub_with(events: [Text]) -> Text {
  `{"founded": "2021-01-01", "parts": [{"part": "hub", "cost": 1200, "life_years": 10}], `
    + `"founders": {"a": "hub", "b": "hub"}, "events": [`
    + events.join(",")
    + `]}`
}

const c_joins = joins("c", "hub", on: "2021-01-01")
const new_hub = new_equipment("hub", 50, 5, paid_by: `{"a": 20, "b": 30}`, on: "2021-03-01")

test "each kind of event is entered" {
  events = [
    c_joins,
    leaves("a", on: "2021-02-01"),
    new_equipment("hub", 50, life_years: 5, on: "2021-03-01"),
    installation("drop", "hub", 7, life_years: 5, paid_by: `{"d": 7}`, on: "2021-04-01"),
  ]
  var entries = List<Entry>()
  closing = read_history(hub_with(events)).replay((entry, _) => entries.push(entry))
  expect entries.size == 5 and entries[0].kind is :founded(paid) and paid.values() == [600, 600]
  expect closing.accounts().map(account => (account.is_connected, account.paid, account.refunded))
    == [(false, 600, 200), (true, 625, 200), (true, 425, 0), (false, 7, 0)]
}

test "a purchase's payers, cost and life reach the books, whatever kind it is" {
  // It loses ¥100 a day, and c joins after 65 of them.
  payers = `{"x": 29200, "y": 7300}`
  at_hub = joins("c", "hub", on: "2021-03-07")
  at_drop = joins("c", "drop", on: "2021-03-07")
  founded = hub_with([at_hub])
    .replace(`1200, "life_years": 10`, `36500, "life_years": 1, "paid_by": ` + payers)
  replaced = hub_with([new_equipment("hub", 36_500, 1, payers, on: "2021-01-01"), at_hub])
  installed = hub_with([installation("drop", "hub", 36_500, 1, payers, on: "2021-01-01"), at_drop])

  (source, part) = each((founded, "hub"), (replaced, "hub"), (installed, "drop"))
  var entries = List<Entry>()
  _ = read_history(source).replay((entry, _) => entries.push(entry))
  :joined(_, _, settlement) = entries[entries.size - 1].kind else panic("the last event is a join")
  charge = settlement.charges[part]
  expect charge.value == 30_000
  expect charge.refunds.keys() == ["x", "y"]
  expect charge.refunds.values() == [charge.fee * 4 / 5, charge.fee / 5]
}

test "a refusal says which event it's about" {
  expect read_history(hub_with([c_joins, c_joins])).closing_books() fails :event(
    1,
    :already_connected("c"),
  )
  expect read_history(hub_with([]).replace(`"b": "hub"`, `"b": "roof"`))
    .closing_books() fails :founding(:unknown_part("roof"))
}

test "a file with a bad value or a misspelled field is refused" {
  (right, wrong) = each(
    ("1200", "-1"),
    ("1200", "1200.5"),
    ("1200", "9223372036854775808"),
    (`"life_years": 10`, `"life_years": 0`),
    (`"life_years": 10`, `"life_years": 10, "payed_by": {"a": 1200}`),
    (`"b": "hub"`, `"a": "hub"`),
    (`"b": "hub"`, `" ": "hub"`),
    (`"c"`, `""`),
    (`"at"`, `"price": 1, "at"`),
    ("2021-01-01", "2021-02-29"),
    ("join", "merge"),
  )
  expect read_history(hub_with([c_joins]).replace(right, wrong)) fails json.Error { .. }
}

test "a replacement is a copy if it lists the same payers, in any order" {
  reordered = new_hub.replace(`"a": 20, "b": 30`, `"b": 30, "a": 20`)
  expect read_history(hub_with([new_hub, reordered])).closing_books() fails :repeated(Repeat {
    index: 1,
    original: 0,
  })

  other = new_hub.replace(`"a": 20, "b": 30`, each(`"a": 30, "b": 20`, `"a": 20, "b": 30, "z": 0`))
  expect read_history(hub_with([new_hub, other])).closing_books() succeeds
}

test "of a copy and another mistake, the earlier is reported" {
  copy_first = read_history(hub_with([new_hub, new_hub, c_joins, new_hub]))
  expect copy_first.closing_books() fails :repeated(Repeat { index: 1, original: 0 })

  copy_last = read_history(hub_with([new_hub, c_joins, new_hub]))
  expect copy_last.closing_books() fails :event(1, :out_of_order(_))
}
