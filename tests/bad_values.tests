// The codes, limits and names that come from simulated code, and so may be anything.

import pidns { Machine, Options }

test "an exit code that's out of range is refused, and the task keeps running" {
  code = each(-1, 256)
  var machine = Machine<Text>.new()
  red = machine.spawn_namespace(machine.root)
  machine.supervise(red)
  worker = machine.spawn(red)

  expect machine.exit(worker, code) fails :bad_exit_code
  expect machine.is_running(worker) and machine.wait(red) is none

  machine.exit(worker, 255)
  expect machine.wait(red) is some(report) and report.pid == 2 and report.outcome == :exited(255)
  expect machine.exit(worker, code) fails :task_ended
}

test "a refused exit tears nothing down, and the root's exit leaves only the clock" {
  var machine = Machine<Text>.new()
  admin = machine.root
  red = machine.spawn_namespace(admin)
  _ = machine.spawn(red)
  expect machine.exit(red, 256) fails :bad_exit_code
  expect machine.members(admin) == [1, 2, 3] and machine.members(red) == [1, 2]

  machine.exit(admin)
  expect machine.set_time(Moment.from_seconds(5)) succeeds
  expect machine.now(admin) fails :task_ended
  expect machine.find(admin, 1) is none
}

test "a limit that's out of range is refused, and takes no number" {
  var machine = Machine<Text>.new()
  admin = machine.root
  for max_pid in [0, 1 << 31] {
    expect machine.spawn_namespace(admin, Options { max_pid }) fails :bad_limit
  }

  for limit in [-1, (1 << 56) + 1] {
    expect machine.spawn_namespace(admin, Options { max_mail: limit }) fails :bad_limit
    expect machine.spawn_namespace(admin, Options { max_incoming: limit }) fails :bad_limit
  }

  largest = Options { max_pid: (1 << 31) - 1, max_mail: 1 << 56, max_incoming: 1 << 56 }
  expect machine.pids(machine.spawn_namespace(admin, largest)) == [2, 1]
}

test "a limit is only called bad if the namespace could otherwise be made" {
  max_pid = each(0, -1)
  bad = Options { max_pid }
  var flat = Machine<Text>.new(max_depth: 0), full = Machine<Text>.new(max_pid: 1)
  expect flat.spawn_namespace(flat.root, bad) fails :too_deep
  expect full.spawn_namespace(full.root, bad) fails :out_of_numbers(0)

  far_ahead = Options { ..bad, clock_offset: ((1 << 58) + 1) * 1us }
  expect full.spawn_namespace(full.root, far_ahead) fails :time_out_of_range

  full.exit(full.root)
  expect full.spawn_namespace(full.root, bad) fails :task_ended
}

test "a host name of more than 255 bytes is refused" {
  var machine = Machine<Text>.new()
  red = machine.spawn_namespace(machine.root)
  longest = "x".repeat(255)
  machine.set_host_name(red, longest)

  too_long = each("x".repeat(256), "é".repeat(128), "x".repeat(65_536))
  expect machine.set_host_name(red, too_long) fails :name_too_long
  expect machine.spawn_namespace(red, Options { host_name: too_long }) fails :name_too_long

  job = machine.spawn_namespace(red)
  expect machine.pids(job) == [3, 2, 1] and machine.host_name(job) == longest
}

test "a long name that the host chose is still inherited" {
  name = "x".repeat(300)
  var machine = Machine<Text>.new(name)
  red = machine.spawn_namespace(machine.root)
  expect machine.host_name(red) == name
}

test "a name is only called too long if nothing else is wrong" {
  name = "x".repeat(256)
  var machine = Machine<Text>.new()
  admin = machine.root
  expect machine.spawn_namespace(admin, Options { max_pid: 0, host_name: name }) fails :bad_limit

  machine.exit(admin)
  expect machine.set_host_name(admin, name) fails :task_ended
}
