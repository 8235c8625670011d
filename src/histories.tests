// Histories for the command's tests, written in JSON.

pub const example: Str = embed "../examples/sakura-heights.json"

// The day that both the example and the small building are founded.
pub const opening_day = "2021-04-01"

// The date of an event that isn't given one.
const first_of_may = "2021-05-01"

// The example's building, with these events in place of its own.
pub fn example_with(events: [Text]) -> Text {
  example.cut_text(`"events"`).0 + `"events": [` + events.join(",") + "]}"
}

// The small building of cabling/helpers.tests, with these events.
pub fn small_building(events: [Text]) -> Text {
  `{"founded": "2021-04-01", "parts": [`
    + `{"part": "router", "cost": 36000, "life_years": 5}, `
    + `{"part": "east", "upstream": "router", "cost": 9000, "life_years": 10}, `
    + `{"part": "west", "upstream": "router", "cost": 9000, "life_years": 10}], `
    + `"founders": {"a": "east", "b": "east", "c": "west"}, "events": [`
    + events.join(", ")
    + "]}"
}

// On the opening day, d joins at east for ¥12,000, before these events.
pub fn after_d_joins(events: [Text]) -> Text {
  small_building([joins("d", "east", on: opening_day)] + events)
}

// Then ¥10,000 is received from d, and ¥3,000 is paid out to c, before these events.
pub fn after_first_payments(events: [Text]) -> Text {
  payments = [receipt(`{"d": 10000}`, on: opening_day), payout(`{"c": 3000}`, on: opening_day)]
  after_d_joins(payments + events)
}

// d joins a month after the founding, and pays its whole fee, before these events.
pub fn after_paid_join_in_may(events: [Text]) -> Text {
  small_building([joins("d", "east"), receipt(`{"d": 11827}`)] + events)
}

pub fn joins(household: Str, at: Str, on: Str = first_of_may) -> Text {
  event("join", on, [text_field("household", household), text_field("at", at)])
}

pub fn moves(household: Str, to: Str, on: Str = first_of_may) -> Text {
  event("move", on, [text_field("household", household), text_field("to", to)])
}

pub fn leaves(household: Str, on: Str = first_of_may) -> Text {
  event("leave", on, [text_field("household", household)])
}

// `paid_by`, like `from` and `to` below, is a JSON object.
pub fn new_equipment(
  part: Str,
  cost: Int,
  life_years: Int,
  paid_by: Str? = none,
  sold_for: Int? = none,
  on: Str = first_of_may,
) -> Text {
  var fields = purchase(part, cost, life_years, paid_by)
  if sold_for is some(price) { fields.push(field("sold_for", "{price}")) }
  event("replace", on, fields)
}

pub fn new_router(cost: Int, paid_by: Str? = none, sold_for: Int? = none) -> Text {
  new_equipment("router", cost, 5, paid_by, sold_for)
}

pub fn installation(
  part: Str,
  upstream: Str,
  cost: Int,
  life_years: Int,
  paid_by: Str? = none,
  on: Str = first_of_may,
) -> Text {
  event(
    "install",
    on,
    purchase(part, cost, life_years, paid_by) + [text_field("upstream", upstream)],
  )
}

pub fn receipt(from: Str, on: Str = first_of_may) -> Text {
  event("receive", on, [field("from", from)])
}

pub fn payout(to: Str, on: Str = first_of_may) -> Text { event("pay_out", on, [field("to", to)]) }

pub fn supplier_payment(amount: Int, on: Str = first_of_may) -> Text {
  event("pay_supplier", on, [field("amount", "{amount}")])
}

fn event(kind: Str, date: Str, fields: [Text]) -> Text {
  "\{" + ([text_field("date", date), text_field("event", kind)] + fields).join(", ") + "}"
}

fn purchase(part: Str, cost: Int, life_years: Int, paid_by: Str?) -> List<Text> {
  var fields: List<Text> = [
    text_field("part", part),
    field("cost", "{cost}"),
    field("life_years", "{life_years}"),
  ]
  if paid_by is some(payers) { fields.push(field("paid_by", payers)) }
  fields
}

fn text_field(key: Str, value: Str) -> Text { field(key, "\"{value}\"") }

fn field(key: Str, value: Str) -> Text { "\"{key}\": {value}" }
