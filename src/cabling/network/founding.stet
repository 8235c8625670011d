// The founding: wiring the first parts, plugging in the founders, and paying for it all.
part of network

// `upstream` is the next part toward the outside line, and none for the part that meets it.
pub data NewPart { name: Name, upstream: Name? = none, purchase: Purchase }

// Starts the books on the day that the founders' equipment is installed. Each part has to be listed
// after the one that's upstream of it.
pub fn Network.found(date: Date, new_parts: [NewPart], founders: [Connection]) -> Network
    fails Problem {
  // A valid founding is accepted. `wire` returns for just the lists that meet `can_wire`.
  claim if wire(new_parts) returns wired {
    if can_plug_in(wired, founders)
        and can_buy_all(date, new_parts, wired, founders)
        and can_name_all(new_parts, founders) {
      succeeds
    }
  }

  claim if succeeds { is_wired(result.tree, new_parts) and result.today == date }
  claim if succeeds { are_plugged_in(result.households, founders) }
  claim if succeeds {
    every name: Name {
      result.households.has(name) == is_named(name, new_parts, founders)
    }
  }

  claim if succeeds {
    every new_part in new_parts { result.has_bought(new_part.name, new_part.purchase, date) }
  }

  claim if succeeds {
    result.turnover == new_parts.sum(new_part => new_part.purchase.cost)
  }

  // The accounts show what was paid for those parts, and nothing else.
  claim if succeeds {
    every _, part in result.parts { part.has_no_past() }
  }

  claim if succeeds { result.cash_book.is_blank() }

  tree = wire(new_parts)
  var households = Households()
  users = plug_in(edit households, tree, founders)
  spec founding = households

  var parts = Parts(), turnover: Yen = 0
  for done, new_part in new_parts {
    invariant every name: Name {
      parts.has(name) == any i in 0..done { new_parts[i].name == name }
    }

    invariant every name: Name {
      households.has(name) == is_named(name, new_parts[..done], founders)
    }

    invariant has_same_plugs(households, founding)
    invariant has_right_users(parts, founding, tree)
    invariant all_have_accounts(parts, households)
    invariant every name: Name { total_sunk(parts, name, date) == 0 }
    invariant every name: Name { total_refunded(parts, name) == 0 }
    invariant turnover == new_parts[..done].sum(earlier => earlier.purchase.cost)
    invariant every _, part in parts { part.valued_on == date }
    invariant every _, part in parts { part.has_no_past() }
    invariant every i in 0..done {
      parts.get(new_parts[i].name) is some(part) and is_bought(part, new_parts[i].purchase, date)
    }

    its_users = users.get(new_part.name) else []
    prove every founder in founders {
      if tree.leads_through(founder.at, new_part.name) { its_users.has(founder.household) }
    }

    prove if its_users.is_empty() {
      founders.count(founder => tree.leads_through(founder.at, new_part.name)) == 0
    }

    equipment = new_part.purchase.equipment(new_part.name, date)
    payments = new_part.purchase.payments(new_part.name, its_users)
    check_room(turnover, equipment.cost)
    part = Part.new(equipment, its_users, payments)
    prove its_users.all_distinct(user => user)
    prove is_bought(part, new_part.purchase, date)
    prove part.has_no_past()
    prove every i in 0..done { new_parts[i].name != new_part.name }
    prove not parts.has(new_part.name)
    prove every name: Name { sunk_cost_spec(part, name, date) == 0 }
    parts[new_part.name] = part
    open_accounts(edit households, payments)
    turnover += equipment.cost
  }

  var spellings = Spellings.new()
  prove every name: Name { not spellings.has(name) }
  prove every name: Name {
    households.keys().has(name) == is_named(name, new_parts, founders)
  }

  prove if can_name_all(new_parts, founders) { spellings.can_add(households.keys()) }
  spellings.check(households.keys())
  spellings.add(households.keys())
  Network { tree, parts, households, spellings, cash_book: CashBook.new(), today: date, turnover }
}

pub spec fn is_named(name: Name, new_parts: [NewPart], founders: [Connection]) -> Bool {
  (any founder in founders { founder.household == name })
    or any new_part in new_parts { new_part.purchase.listed_payers().has(name) }
}

// No two of the founders and the listed payers have names that look alike.
spec fn can_name_all(new_parts: [NewPart], founders: [Connection]) -> Bool {
  every name: Name {
    every other: Name {
      if is_named(name, new_parts, founders) and is_named(other, new_parts, founders) {
        not look_alike(name, other)
      }
    }
  }
}

// Each part's cost is covered, and the lives and the money can be counted.
spec fn can_buy_all(date: Date, new_parts: [NewPart], tree: Tree, founders: [Connection]) -> Bool {
  new_parts.sum(new_part => new_part.purchase.cost) < 1 << 63 and every new_part in new_parts {
    date.year + new_part.purchase.life_years <= 9999
      and new_part.purchase.is_covered(
        founders.count(founder => tree.leads_through(founder.at, new_part.name))
      )
  }
}

fn wire(new_parts: [NewPart]) -> Tree {
  claim succeeds == can_wire(new_parts)
  claim if succeeds { is_wired(result, new_parts) }

  var tree = Tree.new()
  for done, new_part in new_parts {
    invariant is_wired(tree, new_parts[..done])
    invariant can_wire(new_parts[..done])

    tree.add(new_part.name, new_part.upstream)
  }

  tree
}

// No part is listed twice. The first meets the outside line, and each other follows its neighbor.
spec fn can_wire(new_parts: [NewPart]) -> Bool {
  new_parts.all_distinct(new_part => new_part.name) and every at, new_part in new_parts {
    if new_part.upstream is some(neighbor) {
      any i in 0..at { new_parts[i].name == neighbor }
    } else {
      at == 0
    }
  }
}

// The tree has just these parts, each once, and with the neighbor that was given.
pub spec fn is_wired(tree: Tree, new_parts: [NewPart]) -> Bool {
  new_parts.all_distinct(new_part => new_part.name)
    and (every new_part in new_parts {
      tree.upstream.get(new_part.name) == some(new_part.upstream)
    })
    and every name, _ in tree.upstream {
      any new_part in new_parts { new_part.name == name }
    }
}
