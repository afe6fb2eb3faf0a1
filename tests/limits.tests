// The limits that keep one runaway team from using up the machine.

import pidns { Machine, Options }

test "a team that spawns without end is stopped, and leaves numbers for another" {
  var machine = Machine<Text>.new()
  red = machine.spawn_namespace(machine.root)
  blue = machine.spawn_namespace(machine.root)
  for _ in 0..32_767 { _ = machine.spawn(red) }

  expect machine.spawn(red) fails :out_of_numbers(1)
  expect machine.pids(machine.spawn(blue)) == [32_771, 2]
}

test "a team can be given more numbers than the default, or than the root has" {
  var machine = Machine<Text>.new()
  red = machine.spawn_namespace(machine.root, Options { max_pid: each(32_769, 0x7fff_ffff) })
  for _ in 0..32_767 { _ = machine.spawn(red) }

  expect machine.pids(machine.spawn(red)) == [32_770, 32_769]
}

test "namespaces nest 32 deep, and the deepest can still spawn" {
  var machine = Machine<Text>.new()
  var deepest = machine.root
  for _ in 0..32 { deepest = machine.spawn_namespace(deepest) }

  before = machine
  expect machine.spawn_namespace(deepest) fails :too_deep
  expect machine == before
  expect machine.pid_of(machine.spawn(deepest), machine.root) == 34
}

test "a machine may allow no namespace but the root" {
  var machine = Machine<Text>.new(max_depth: 0)
  expect machine.spawn_namespace(machine.root) fails :too_deep
}

test "a namespace is only called too deep if nothing else is wrong" {
  var machine = Machine<Text>.new(max_pid: 1, max_depth: 0)
  root = machine.root
  expect machine.spawn_namespace(root) fails :out_of_numbers(0)

  far_ahead = Options { clock_offset: ((1 << 58) + 1) * 1us }
  expect machine.spawn_namespace(root, far_ahead) fails :time_out_of_range

  machine.exit(root)
  expect machine.spawn_namespace(root) fails :task_ended
}
