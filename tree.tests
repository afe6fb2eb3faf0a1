test "a steady turnover of namespaces needs no more of them" {
  var tree = Tree.new("builder", 1000)
  for _ in 0..100 {
    team = tree.spawn_namespace(root_slot, 1000, none, 0s)
    _ = tree.spawn_namespace(team, 1000, none, 0s)
    _ = tree.remove_namespace(team, tree.slots_inside(team))
  }

  expect tree.namespaces.size == 3
}

test "a teardown drops the tables of every namespace inside" {
  var tree = Tree.new("builder", 1000)
  team = tree.spawn_namespace(root_slot, 1000, none, 0s)
  _ = tree.spawn(tree.spawn_namespace(team, 1000, none, 0s))
  _ = tree.remove_namespace(team, tree.slots_inside(team))
  expect tree.namespaces.count(namespace => namespace is not none) == 1
}
