// How the parts are wired together.
import ./money { Name }
import ./problem { Problem }

// Each part's neighbor toward the outside line, which is none for the part that meets that line.
// A part is added after its neighbor, so there can't be a loop.
pub type Tree { pub readonly upstream: Map<Name, Name?> }

pub fn Tree.new() -> Tree { Tree { upstream: Map() } }

pub fn Tree.add(edit self, part: Name, upstream: Name?) {
  claim if fails { identical(self, old self) }
  claim if succeeds { @has_added(old self, part, upstream) }

  if @upstream.has(part) { fail Problem.repeated_part(part) }
  match upstream {
    some(neighbor) => if not @upstream.has(neighbor) { fail Problem.unknown_part(neighbor) }
    // A second root is likely a slip, and would excuse its users from paying for the trunk.
    none => if not @upstream.is_empty() { fail Problem.missing_upstream(part) }
  }

  @upstream[part] = upstream
}

// The part is new, and the rest are wired as they were.
pub spec fn Tree.has_added(self, earlier: Tree, part: Name, upstream: Name?) -> Bool {
  not earlier.upstream.has(part) and @upstream.get(part) == some(upstream) and every other: Name {
    other == part or @upstream.get(other) == earlier.upstream.get(other)
  }
}

// The path starts at `start`, only ever steps upstream, and ends at the outside line.
pub spec fn Tree.is_path(self, start: Name, path: [Name]) -> Bool {
  path.size > 0
    and path[0] == start
    and @upstream.get(path[path.size - 1]) == some(none)
    and every i in 1..path.size { @upstream.get(path[i - 1]) == some(some(path[i])) }
}

pub fn Tree.path_from(self, start: Name) -> List<Name> {
  claim succeeds == @upstream.has(start)
  claim if succeeds { @is_path(start, result) }
  claim if succeeds {
    every j in 0..result.size {
      every i in 0..j { result[i] != result[j] }
    }
  }

  if not @upstream.has(start) { fail Problem.unknown_part(start) }
  var path: List<Name> = [start]
  while @upstream[path[path.size - 1]] is some(next) { path.push(next) }
  prove every j in 0..path.size {
    every i in 0..j { path[i] != path[j] }
  } by {
    never_revisits(self, start, path, i, j)
  }

  path
}

proof fn never_revisits(tree: Tree, start: Name, path: [Name], i: Int, j: Int) {
  require tree.is_path(start, path) and 0 <= i < j < path.size
  decreases path.size - j
  claim path[i] != path[j]

  if j + 1 < path.size { never_revisits(tree, start, path, i + 1, j + 1) }
}
