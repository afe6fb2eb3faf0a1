// Parents, and what a supervisor is told about its children.

import pidns { Machine }

test "a parent is given in the viewer's numbers, if it can see both" {
  var machine = Machine<Text>.new()
  admin = machine.root
  red = machine.spawn_namespace(admin)
  make = machine.spawn(red)
  worker = machine.spawn(make)
  expect machine.parent_of(worker, 3) == 2 and machine.parent_of(admin, 4) == 3
  expect machine.parent_of(admin, 2) == 1 and machine.parent_of(red, 1) is none
  expect machine.parent_of(admin, each(Int.min_value(), 0, 1, 5, Int.max_value())) is none

  machine.exit(worker)
  expect machine.parent_of(worker, 2) is none and machine.parent_of(red, 3) is none
}

test "children go to the first process of the namespace that their parent leaves" {
  var machine = Machine<Text>.new()
  red = machine.spawn_namespace(machine.root)
  make = machine.spawn(machine.spawn(red))
  _ = machine.spawn(make)
  _ = machine.spawn_namespace(make)
  machine.enter(make, 4)
  expect machine.parent_of(red, 4) == 3 and machine.parent_of(red, 5) == 3

  if each(true, false) { machine.exit(make) } else { machine.enter(make, 5) }
  expect machine.parent_of(red, 4) == 1 and machine.parent_of(red, 5) == 1
}
