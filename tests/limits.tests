// The limits that keep one runaway team from using up the machine.

import pidns { Machine, Options }

test "a team that spawns without end is stopped, and leaves numbers for another" {
  var machine = Machine<Text>.new()
  red = machine.spawn_namespace(machine.root)
  blue = machine.spawn_namespace(machine.root)
  for _ in 0..32_767 { _ = machine.spawn(red) }

  expect machine.spawn(red) fails :out_of_numbers(1)
  expect machine.pids(machine.spawn(blue)) == [32_771, 2]
}

test "a team can be given more numbers than the default, or than the root has" {
  var machine = Machine<Text>.new()
  red = machine.spawn_namespace(machine.root, Options { max_pid: each(32_769, 0x7fff_ffff) })
  for _ in 0..32_767 { _ = machine.spawn(red) }

  expect machine.pids(machine.spawn(red)) == [32_770, 32_769]
}
