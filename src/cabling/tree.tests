fn two_floors() -> Tree {
  var tree = Tree.new()
  tree.add("router", none)
  tree.add("riser", "router")
  tree.add("floor-1", "router")
  tree.add("floor-2", "riser")
  tree
}

test "a path leads to the outside line, and takes in no other branch" {
  tree = two_floors()
  expect tree.path_from("floor-2") == ["floor-2", "riser", "router"]
  expect tree.path_from("floor-1") == ["floor-1", "router"]
  expect tree.path_from("router") == ["router"]
  expect tree.path_from("roof") fails :unknown_part("roof")
}

test "the parts have to form one tree" {
  var tree = two_floors()
  expect tree.add("riser", "floor-2") fails :repeated_part("riser")
  expect tree.add("roof", "roof") fails :unknown_part("roof")
  expect tree.add("roof", none) fails :missing_upstream("roof")
}
