// How the parts are wired together.
import ./names { Name }
import ./problem { Problem }

// Each part's neighbor toward the outside line, which is none for the part that meets that line.
// A part is added after its neighbor, so there can't be a loop.
pub type Tree { pub readonly upstream: Map<Name, Name?> }
  claim every part, neighbor in @upstream {
    if neighbor is some(next) {
      @upstream.has(next) and order_of(@upstream, next) < order_of(@upstream, part)
    }
  }

spec fn order_of(upstream: Map<Name, Name?>, part: Name) -> Int { upstream.position(part) else 0 }

pub fn Tree.new() -> Tree { Tree { upstream: Map() } }

pub fn Tree.add(edit self, part: Name, upstream: Name?) {
  claim if fails { identical(self, old self) }
  claim if succeeds { @has_added(old self, part, upstream) }
  claim fails == not (old self).can_add(part, upstream)

  if @upstream.has(part) { fail Problem.repeated_part(part) }
  match upstream {
    some(neighbor) => if not @upstream.has(neighbor) { fail Problem.unknown_part(neighbor) }
    // A second root is likely a slip, and would excuse its users from paying for the trunk.
    none => if not @upstream.is_empty() { fail Problem.missing_upstream(part) }
  }

  @upstream[part] = upstream
}

pub spec fn Tree.can_add(self, part: Name, upstream: Name?) -> Bool {
  not @upstream.has(part)
    and if upstream is some(neighbor) { @upstream.has(neighbor) } else { @upstream.is_empty() }
}

// The part is new, and the rest are wired as they were.
pub spec fn Tree.has_added(self, earlier: Tree, part: Name, upstream: Name?) -> Bool {
  not earlier.upstream.has(part) and @upstream.get(part) == some(upstream) and every other: Name {
    other == part or @upstream.get(other) == earlier.upstream.get(other)
  }
}

// The path starts at `start`, only ever steps upstream, and ends at the outside line.
pub spec fn Tree.is_path(self, start: Name, path: [Name]) -> Bool {
  path.size > 0
    and path[0] == start
    and @upstream.get(path[path.size - 1]) == some(none)
    and every i in 1..path.size { @upstream.get(path[i - 1]) == some(some(path[i])) }
}

// Whether `part` is on the way from `start` to the outside line, which includes `start` itself.
pub spec fn Tree.leads_through(self, start: Name, part: Name) -> Bool {
  decreases order_of(@upstream, start)
  claim if result { @upstream.has(start) and @upstream.has(part) }

  neighbor = @upstream.get(start) else return false
  start == part or (neighbor is some(next) and @leads_through(next, part))
}

pub fn Tree.path_from(self, start: Name) -> List<Name> {
  claim if @upstream.has(start) { succeeds } else { fails :unknown_part(_) }
  claim if succeeds { @is_path(start, result) }
  claim if succeeds {
    every part: Name { result.has(part) == @leads_through(start, part) }
  }

  claim if succeeds {
    every j in 0..result.size {
      every i in 0..j { result[i] != result[j] }
    }
  }

  if not @upstream.has(start) { fail Problem.unknown_part(start) }
  var path: List<Name> = [start]
  while @upstream[path[path.size - 1]] is some(next) { path.push(next) }
  prove every j in 0..path.size {
    every i in 0..j { path[i] != path[j] }
  } by {
    never_revisits(self, start, path, i, j)
  }

  prove every part: Name { path.has(part) == @leads_through(start, part) } by {
    path_has_all_upstream(self, start, path, 0, part)
  }

  path
}

// The path from `start`, as far as it runs apart from the other one.
pub fn Tree.branch(self, start: Name, apart_from: Name) -> List<Name> {
  claim if @upstream.has(start) and @upstream.has(apart_from) {
    succeeds
  } else {
    fails :unknown_part(_)
  }

  claim if succeeds { result.all_distinct(part => part) }
  claim if succeeds {
    every part: Name {
      result.has(part) == (@leads_through(start, part) and not @leads_through(apart_from, part))
    }
  }

  other_path = Set.of(@path_from(apart_from))
  @path_from(start).filter(part => not other_path.has(part))
}

proof fn never_revisits(tree: Tree, start: Name, path: [Name], i: Int, j: Int) {
  require tree.is_path(start, path) and 0 <= i < j < path.size
  decreases path.size - j
  claim path[i] != path[j]

  if j + 1 < path.size { never_revisits(tree, start, path, i + 1, j + 1) }
}

proof fn path_has_all_upstream(tree: Tree, start: Name, path: [Name], from: Int, part: Name) {
  require tree.is_path(start, path) and 0 <= from < path.size
  decreases path.size - from
  claim tree.leads_through(path[from], part) == any i in from..path.size { path[i] == part }

  if from + 1 < path.size { path_has_all_upstream(tree, start, path, from + 1, part) }
}

// A new part is on the path of none that was there before.
pub proof fn adding_keeps_paths(
  earlier: Tree,
  later: Tree,
  added: Name,
  upstream: Name?,
  start: Name,
  part: Name,
) {
  require later.has_added(earlier, added, upstream) and earlier.upstream.has(start)
  decreases order_of(earlier.upstream, start)
  claim later.leads_through(start, part) == earlier.leads_through(start, part)

  if earlier.upstream[start] is some(next) {
    adding_keeps_paths(earlier, later, added, upstream, next, part)
  }
}
