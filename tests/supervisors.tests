// Parents, and what a supervisor is told about its children.

import pidns { Machine, Options, Report }

test "a parent is given in the viewer's numbers, if it can see both" {
  var machine = Machine<Text>.new()
  admin = machine.root
  red = machine.spawn_namespace(admin)
  make = machine.spawn(red)
  worker = machine.spawn(make)
  expect machine.parent_of(worker, 3) == 2 and machine.parent_of(admin, 4) == 3
  expect machine.parent_of(admin, 2) == 1 and machine.parent_of(red, 1) is none
  expect machine.parent_of(admin, each(Int.min_value(), 0, 1, 5, Int.max_value())) is none

  machine.exit(worker)
  expect machine.parent_of(worker, 2) is none and machine.parent_of(red, 3) is none
}

test "children go to the first process of the namespace that their parent leaves" {
  var machine = Machine<Text>.new()
  red = machine.spawn_namespace(machine.root)
  make = machine.spawn(machine.spawn(red))
  _ = machine.spawn(make)
  _ = machine.spawn_namespace(make)
  machine.enter(make, 4)
  expect machine.parent_of(red, 4) == 3 and machine.parent_of(red, 5) == 3

  if each(true, false) { machine.exit(make) } else { machine.enter(make, 5) }
  expect machine.parent_of(red, 4) == 1 and machine.parent_of(red, 5) == 1
}

test "a supervisor learns how and when each child ended, oldest first" {
  var machine = Machine<Text>.new()
  admin = machine.root
  red = machine.spawn_namespace(admin, Options { clock_offset: 1h })
  machine.supervise(red)
  workers = List.filled_by(3, _ => machine.spawn(red))
  expect machine.wait(red) is none

  machine.exit(workers[2], 2)
  machine.set_time(Moment.from_seconds(5))
  machine.kill(admin, 3)
  machine.exit(workers[1])
  machine.set_time(Moment.from_seconds(9))

  one = Moment.epoch() + 1h
  expect machine.wait(red) == Report { pid: 4, outcome: :exited(2), ended_at: one }
  expect machine.wait(red) == Report { pid: 2, outcome: :killed, ended_at: one + 5s }
  expect machine.wait(red) == Report { pid: 3, outcome: :exited(0), ended_at: one + 5s }
  expect machine.wait(red) fails :no_children
  expect machine.wait(admin) fails :not_a_supervisor
}
