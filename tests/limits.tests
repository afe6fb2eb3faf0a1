// The limits that keep one runaway team from using up the machine.

import pidns { Machine, Options }
import ./helpers { next_message }

test "a team that spawns without end is stopped, and leaves numbers for another" {
  var machine = Machine<Text>.new()
  red = machine.spawn_namespace(machine.root)
  blue = machine.spawn_namespace(machine.root)
  for _ in 0..32_767 { _ = machine.spawn(red) }

  expect machine.spawn(red) fails :out_of_numbers(1)
  expect machine.pids(machine.spawn(blue)) == [32_771, 2]
}

test "a team can be given more numbers than the default, or than the root has" {
  var machine = Machine<Text>.new()
  red = machine.spawn_namespace(machine.root, Options { max_pid: each(32_769, 0x7fff_ffff) })
  for _ in 0..32_767 { _ = machine.spawn(red) }

  expect machine.pids(machine.spawn(red)) == [32_770, 32_769]
}

test "namespaces nest 32 deep, and the deepest can still spawn" {
  var machine = Machine<Text>.new()
  var deepest = machine.root
  for _ in 0..32 { deepest = machine.spawn_namespace(deepest) }

  before = machine
  expect machine.spawn_namespace(deepest) fails :too_deep
  expect machine == before
  expect machine.pid_of(machine.spawn(deepest), machine.root) == 34
}

test "a machine may allow no namespace but the root" {
  var machine = Machine<Text>.new(max_depth: 0)
  expect machine.spawn_namespace(machine.root) fails :too_deep
}

test "a namespace is only called too deep if nothing else is wrong" {
  var machine = Machine<Text>.new(max_pid: 1, max_depth: 0)
  root = machine.root
  expect machine.spawn_namespace(root) fails :out_of_numbers(0)

  far_ahead = Options { clock_offset: ((1 << 58) + 1) * 1us }
  expect machine.spawn_namespace(root, far_ahead) fails :time_out_of_range

  machine.exit(root)
  expect machine.spawn_namespace(root) fails :task_ended
}

test "a team may leave 65,536 messages unread, and the root any number" {
  var machine = Machine<Text>.new()
  red = machine.spawn_namespace(machine.root, Options { max_incoming: 70_000 })
  for _ in 0..70_000 { machine.send(machine.root, 2, "from the admin") }
  for _ in 0..65_536 { machine.send(red, 1, "from red") }

  expect machine.send(red, 1, "one more") fails :too_much_mail(1)
}

test "a reply counts against its sender's team, and blocks nobody else" {
  var machine = Machine<Text>.new()
  admin = machine.root
  red = machine.spawn_namespace(admin, Options { max_mail: 2 })
  blue = machine.spawn_namespace(admin)
  for pid in [2, 3] { machine.send(admin, pid, "status?") }
  from_red = next_message(edit machine, red).return_address
  from_blue = next_message(edit machine, blue).return_address

  for _ in 0..2 { machine.reply(red, from_red, "busy") }
  expect machine.reply(red, from_red, "busy") fails :too_much_mail(1)
  machine.reply(blue, from_blue, "idle")
  for _ in 0..3 { machine.send(admin, 2, "stop") }

  _ = next_message(edit machine, admin)
  machine.reply(red, from_red, "busy")
  expect machine.reply(red, from_red, "busy") fails :too_much_mail(1)
}

test "a refusal names the outermost level with too much mail, and dropped mail stops counting" {
  var machine = Machine<Text>.new()
  red = machine.spawn_namespace(machine.root, Options { max_mail: 2 })
  job = machine.spawn_namespace(red, Options { max_mail: 1 })
  machine.send(job, 1, "note")
  before = machine
  expect machine.send(job, 1, "note") fails :too_much_mail(2)
  expect machine == before

  machine.send(red, 1, "note")
  expect machine.send(job, 1, "note") fails :too_much_mail(1)
  expect machine.send(job, 99, "note") fails :no_such_process

  machine.kill(red, 2)
  machine.send(red, 1, "note")
  expect machine.send(red, 1, "note") fails :too_much_mail(1)
}

test "an ended namespace's mail counts against those around it, and not against a later one" {
  var machine = Machine<Text>.new()
  admin = machine.root
  red = machine.spawn_namespace(admin, Options { max_mail: 2 })
  job = machine.spawn_namespace(red)
  machine.send(admin, 3, "status?")
  address = next_message(edit machine, job).return_address
  machine.reply(job, address, "done")
  machine.exit(job)

  heir = machine.spawn_namespace(red, Options { max_mail: 1 })
  machine.send(heir, 1, "note")
  expect machine.send(red, 1, "note") fails :too_much_mail(1)
  expect next_message(edit machine, admin).sender == :ended(3)
  expect machine.send(heir, 1, "note") fails :too_much_mail(2)
  machine.send(red, 1, "note")
}

test "mail that a task sent before it entered a team never counts against that team" {
  var machine = Machine<Text>.new()
  red = machine.spawn_namespace(machine.root, Options { max_mail: 1 })
  debugger = machine.spawn(machine.root)
  for _ in 0..2 { machine.send(debugger, 2, "from outside") }
  machine.enter(debugger, 2)

  machine.send(debugger, 1, "from inside")
  for _ in 0..3 {
    expect machine.send(debugger, 1, "again") fails :too_much_mail(1)
    _ = next_message(edit machine, red)
  }

  machine.send(debugger, 1, "again")
}

test "mail still counts against its sender's team when its receiver enters another" {
  var machine = Machine<Text>.new()
  red = machine.spawn_namespace(machine.root, Options { max_mail: 1 })
  blue = machine.spawn_namespace(machine.root, Options { max_mail: 1 })
  debugger = machine.spawn(machine.root)
  machine.send(debugger, 2, "status?")
  address = next_message(edit machine, red).return_address
  machine.reply(red, address, "busy")
  machine.enter(debugger, 3)

  expect machine.send(red, 1, "note") fails :too_much_mail(1)
  machine.send(blue, 1, "note")
  machine.exit(blue)
  machine.send(red, 1, "note")
}

test "a team whose max_mail is 0 can receive, but can't reply" {
  var machine = Machine<Text>.new()
  red = machine.spawn_namespace(machine.root, Options { max_mail: 0 })
  machine.send(machine.root, 2, "status?")
  address = next_message(edit machine, red).return_address
  expect machine.reply(red, address, "idle") fails :too_much_mail(1)
  expect machine.receive(machine.root) is none
}
