// Who is plugged in where, and so who uses each part.
import ./money { Amounts, Name }
import ./problem { Problem }
import ./tree { Tree }

// Everyone who has joined or paid, with the part that they're plugged into, if they are.
pub type Households = Map<Name, Name?>

// `at` is the part that the household plugs into.
pub data Connection { household: Name, at: Name }

pub spec fn plug_of(households: Households, household: Name) -> Name? {
  try households.get(household)
}

// The household is connected, and its path runs through the part.
pub spec fn relies_on(households: Households, tree: Tree, household: Name, part: Name) -> Bool {
  plug_of(households, household) is some(at) and tree.leads_through(at, part)
}

pub spec fn are_on_tree(households: Households, tree: Tree) -> Bool {
  every household: Name {
    if plug_of(households, household) is some(at) { tree.upstream.has(at) }
  }
}

pub spec fn has_same_plugs(households: Households, earlier: Households) -> Bool {
  every household: Name {
    plug_of(households, household) == plug_of(earlier, household)
  }
}

pub fn open_accounts(edit households: Households, payments: Amounts) {
  claim has_same_plugs(households, old households)

  for household, _ in payments {
    if not households.has(household) { households[household] = none }
  }
}

// Returns the users of each part that has any.
pub fn plug_in(
  edit households: Households,
  tree: Tree,
  founders: [Connection],
) -> Map<Name, List<Name>> {
  proved require households.is_empty()
  claim if succeeds {
    are_on_tree(households, tree) and lists_users(result, households, tree)
  }

  var users = Map<Name, List<Name>>()
  for founder in founders {
    invariant are_on_tree(households, tree)
    invariant lists_users(users, households, tree)

    if households.has(founder.household) { fail Problem.already_connected(founder.household) }
    path = tree.path_from(founder.at)
    add_user(edit users, path, founder.household)
    households[founder.household] = founder.at
  }

  users
}

fn add_user(edit users: Map<Name, List<Name>>, path: [Name], household: Name) {
  claim every name: Name {
    every other: Name {
      is_listed(users, name, other)
        == (is_listed(old users, name, other) or (other == household and path.has(name)))
    }
  }

  for done, part in path {
    invariant every name: Name {
      every other: Name {
        is_listed(users, name, other)
          == (is_listed(old users, name, other) or (other == household and path[..done].has(name)))
      }
    }

    users.get_or_insert(part, []).push(household)
  }
}

pub spec fn is_listed(users: Map<Name, List<Name>>, part: Name, household: Name) -> Bool {
  users.get(part) is some(listed) and listed.has(household)
}

pub spec fn lists_users(users: Map<Name, List<Name>>, households: Households, tree: Tree) -> Bool {
  every part: Name {
    every household: Name {
      is_listed(users, part, household) == relies_on(households, tree, household, part)
    }
  }
}
