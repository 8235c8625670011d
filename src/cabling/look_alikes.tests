// The books refuse a name that looks like another, whichever way it comes in.
import ./helpers { amounts, opening_day, small_building }
import ./households { Connection }
import ./money { Yen }
import ./names { Name }
import ./network { Network, NewPart }
import ./purchase { Purchase }

fn paid_by(payers: [(Name, Yen)]) -> Purchase {
  listed = amounts(payers)
  Purchase { cost: listed.values().sum(), life_years: 5, paid_by: listed }
}

fn free_for(payers: [Name]) -> Purchase { paid_by(payers.map(name => (name, Yen(0)))) }

fn found_hub(founders: [Name], payers: [Name] = []) -> Network {
  Network.found(
    opening_day,
    [NewPart { name: "hub", purchase: free_for(payers) }],
    founders.map(household => Connection { household, at: "hub" }),
  )
}

fn names_in(network: Network) -> List<Name> { network.accounts().map(account => account.household) }

test "a founding is refused if two of its founders or payers look alike" {
  (name, other) =
    each(("Sato", "SATO"), ("サトウ", "ｻﾄｳ"), ("山田 太郎", "山田太郎"), ("105", "105\u{200b}"))
  expect found_hub([name, "101", other]) fails :names_look_alike(_, _)
  expect found_hub([name], [other]) fails :names_look_alike(_, _)
  expect found_hub(["101"], [name, other]) fails :names_look_alike(_, _)
}

test "names that differ in any other way are accepted" {
  names: List<Name> = ["101", "101b", "1-01", "さとう", "サトウ"]
  expect names_in(found_hub(names)) == names
}

test "an entry that's refused for a name changes nothing, and leaves no name behind" {
  var network = small_building()
  network.leave(opening_day, "b")
  before = network
  expect network.join(opening_day, "B", "east") fails :names_look_alike("b", "B")
  slip = paid_by([("a", 100), ("Ｃ", 0)])
  expect network.replace(opening_day, "router", slip) fails :names_look_alike("c", "Ｃ")
  drop = NewPart { name: "drop", upstream: "east", purchase: paid_by([("fund", 50), ("Fund", 50)]) }
  expect network.install(opening_day, drop) fails :names_look_alike("fund", "Fund")
  expect network == before

  _ = network.join(opening_day, "Fund", "east")
  expect names_in(network) == ["a", "b", "c", "Fund"]
}

test "an entry that's refused for an unknown part leaves no name behind" {
  var network = small_building()
  purchase = paid_by([("fund", 50)])
  drop = NewPart { name: "drop", upstream: "roof", purchase }
  expect network.install(opening_day, drop) fails :unknown_part("roof")
  expect network.join(opening_day, "fund", "roof") fails :unknown_part("roof")
  _ = network.join(opening_day, "Fund", "east")
}

test "a name is looked up as it was typed, and a part's may look like any other" {
  var network = small_building()
  expect network.leave(opening_day, "A") fails :not_connected("A")
  expect network.account("A").paid == 0
  for name in ["EAST", "A"] {
    _ = network.install(opening_day, NewPart { name, upstream: "east", purchase: paid_by([]) })
  }
}

// Two of these look alike just when they have the same `who` and different styles.
data Typed { who: Who, style: Style }
type Who = sato | ito | kato | mori
type Style = plain | capitals | wide | spaced | invisible | long_dash

type Few = List<Typed> where it.size <= 3
type Step = join(Typed) | leave(Typed) | replace(payers: Few) | install(payers: Few)

fn Typed.name(self) -> Name {
  name = "{@who.name}-1"
  match @style {
    :plain => name
    :capitals => name.upper_ascii()
    :wide => name.replace("o", "ｏ")
    :spaced => "{name} "
    :invisible => "\u{2060}{name}"
    :long_dash => name.replace("-", "\u{30fc}")
  }
}

fn names_of(typed: [Typed]) -> List<Name> { Set.of(typed.map(one => one.name())).keys() }

fn has_twins(typed: [Typed]) -> Bool {
  typed.any(one => typed.any(other => one.who == other.who and one.style != other.style))
}

// Joining or leaving does nothing if that has already happened.
fn enter(edit network: Network, step: Step, new_part: Name) {
  match step {
    :join(who) => if network.plugged_into(who.name()) is none {
      _ = network.join(opening_day, who.name(), "hub")
    }
    :leave(who) => if network.plugged_into(who.name()) is not none {
      network.leave(opening_day, who.name())
    }
    :replace(payers) => _ = network.replace(opening_day, "hub", free_for(names_of(payers)))
    :install(payers) => {
      purchase = free_for(names_of(payers))
      _ = network.install(opening_day, NewPart { name: new_part, upstream: "hub", purchase })
    }
  }
}

test "just the entries that would spell a household in a second way are refused" (
  founders: Few,
  first_payers: Few,
  steps: List<Step>,
) {
  var known: List<Typed> = founders + first_payers
  if has_twins(known) {
    expect found_hub(names_of(founders), names_of(first_payers)) fails :names_look_alike(_, _)
    return
  }

  var network = found_hub(names_of(founders), names_of(first_payers))
  for number, step in steps {
    named: List<Typed> = match step {
      :join(who) => [who]
      :leave(_) => []
      :replace(payers) | :install(payers) => payers
    }

    if has_twins(known + named) {
      expect enter(edit network, step, "{number}") fails :names_look_alike(_, _)
    } else {
      enter(edit network, step, "{number}")
      known.extend(named)
    }

    expect names_in(network) == names_of(known)
  }
}
