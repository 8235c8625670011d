// Who is plugged in where, and so who uses each part.
import ./money { Amounts }
import ./names { Name }
import ./problem { Problem }
import ./tree { Tree }

// Everyone who has joined or paid, with the part that they're plugged into, if they are.
pub type Households = Map<Name, Name?>

// `at` is the part that the household plugs into.
pub data Connection { household: Name, at: Name }

pub spec fn plug_of(households: Households, household: Name) -> Name? {
  try households.get(household)
}

// The household is connected, and its path runs through the part.
pub spec fn relies_on(households: Households, tree: Tree, household: Name, part: Name) -> Bool {
  plug_of(households, household) is some(at) and tree.leads_through(at, part)
}

pub spec fn are_on_tree(households: Households, tree: Tree) -> Bool {
  every household: Name {
    if plug_of(households, household) is some(at) { tree.upstream.has(at) }
  }
}

pub spec fn has_same_plugs(households: Households, earlier: Households) -> Bool {
  every household: Name {
    plug_of(households, household) == plug_of(earlier, household)
  }
}

// These households are plugged in where they say, and no others are.
pub spec fn are_plugged_in(households: Households, connections: [Connection]) -> Bool {
  (every connection in connections {
    plug_of(households, connection.household) == some(connection.at)
  })
    and every name: Name {
      plug_of(households, name) is none
        or any connection in connections { connection.household == name }
    }
}

// No household is listed twice, and each is at a part of the tree.
pub spec fn can_plug_in(tree: Tree, connections: [Connection]) -> Bool {
  connections.all_distinct(connection => connection.household)
    and every connection in connections { tree.upstream.has(connection.at) }
}

pub fn open_accounts(edit households: Households, payments: Amounts) {
  claim has_same_plugs(households, old households)
  claim every name: Name {
    households.has(name) == ((old households).has(name) or payments.has(name))
  }

  for household, _ in payments {
    if not households.has(household) { households[household] = none }
  }
}

// Returns the users of each part that has any.
pub fn plug_in(
  edit households: Households,
  tree: Tree,
  founders: [Connection],
) -> Map<Name, List<Name>> {
  proved require households.is_empty()
  claim if can_plug_in(tree, founders) { succeeds }
  claim if succeeds {
    are_on_tree(households, tree) and lists_users(result, households, tree)
  }

  claim if succeeds {
    are_plugged_in(households, founders) and lists_none_twice(result)
  }

  claim every _, plug in households { plug is not none }

  var users = Map<Name, List<Name>>()
  for done, founder in founders {
    invariant are_plugged_in(households, founders[..done])
    invariant every _, plug in households { plug is not none }
    invariant lists_users(users, households, tree)

    if households.has(founder.household) { fail Problem.already_connected(founder.household) }
    path = tree.path_from(founder.at)
    add_user(edit users, path, founder.household)
    households[founder.household] = founder.at
  }

  users
}

fn add_user(edit users: Map<Name, List<Name>>, path: [Name], household: Name) {
  proved require path.all_distinct(part => part) and lists_none_twice(users)
  proved require every part: Name { not is_listed(users, part, household) }
  claim lists_none_twice(users)
  claim every name: Name {
    every other: Name {
      is_listed(users, name, other)
        == (is_listed(old users, name, other) or (other == household and path.has(name)))
    }
  }

  for done, part in path {
    invariant lists_none_twice(users)
    invariant every name: Name {
      every other: Name {
        is_listed(users, name, other)
          == (is_listed(old users, name, other) or (other == household and path[..done].has(name)))
      }
    }

    prove not is_listed(users, part, household)
    users.get_or_insert(part, []).push(household)
  }
}

pub spec fn is_listed(users: Map<Name, List<Name>>, part: Name, household: Name) -> Bool {
  users.get(part) is some(listed) and listed.has(household)
}

pub spec fn lists_users(users: Map<Name, List<Name>>, households: Households, tree: Tree) -> Bool {
  every part: Name {
    every household: Name {
      is_listed(users, part, household) == relies_on(households, tree, household, part)
    }
  }
}

pub spec fn lists_none_twice(users: Map<Name, List<Name>>) -> Bool {
  every _, listed in users { listed.all_distinct(household => household) }
}
