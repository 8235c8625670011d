// Tells a new household from another spelling of one that's already in the books.
import ./households { Households }
import ./names { Name, look_alike, look_of }
import ./problem { Problem }

// The names in the books. They're kept by their look, so that a new one needn't be compared with
// them all.
pub type Spellings { by_look: Map<Text, Name> }
  claim every look, name in @by_look { look == look_of(name) }

pub fn Spellings.new() -> Spellings { Spellings { by_look: Map() } }

// This is apart from `add`, so that an entry that's refused for any reason leaves no name behind.
pub fn Spellings.check(self, names: [Name]) {
  claim if @can_add(names) { succeeds } else { fails :names_look_alike(_, _) }

  var listed = Map<Text, Name>()
  for done, name in names {
    invariant every look, first in listed { look == look_of(first) and names[..done].has(first) }
    invariant every earlier in names[..done] {
      (@by_look.get(look_of(earlier)) else listed.get(look_of(earlier))) == some(earlier)
    }

    look = look_of(name)
    known = @by_look.get(look) else listed.get_or_insert(look, name)
    if known != name { fail Problem.names_look_alike(known, name) }
  }
}

pub fn Spellings.add(edit self, names: [Name]) {
  proved require @can_add(names)
  claim every name: Name { @has(name) == ((old self).has(name) or names.has(name)) }

  for done, name in names {
    invariant every other: Name {
      @has(other) == ((old self).has(other) or names[..done].has(other))
    }

    @by_look[look_of(name)] = name
  }
}

pub spec fn Spellings.has(self, name: Name) -> Bool {
  opaque
  @by_look.get(look_of(name)) == some(name)
}

pub spec fn Spellings.are_those_of(self, households: Households) -> Bool {
  claim if result { not has_look_alikes(households) }

  every name: Name { @has(name) == households.has(name) }
}

// None of the names looks like one in the books, or like another of them.
pub spec fn Spellings.can_add(self, names: [Name]) -> Bool {
  opaque
  every name in names {
    every other: Name {
      if @has(other) or names.has(other) { not look_alike(name, other) }
    }
  }
}

pub spec fn has_look_alikes(households: Households) -> Bool {
  opaque
  any name, _ in households {
    any other, _ in households { look_alike(name, other) }
  }
}
