// The limit on unread messages that were sent into a namespace from outside it.

import pidns { Machine, Options, ReturnAddress, Task }
import ./helpers { next_message }

// Has a team ask the admin something, and the admin answer.
fn ask_admin(edit machine: Machine<Text>, team: Task, admin_address: ReturnAddress) {
  machine.reply(team, admin_address, "a question")
  question = next_message(edit machine, machine.root)
  machine.reply(machine.root, question.return_address, "an answer")
}

test "a team that never reads its answers gets no more than 65,536, and stops no other" {
  var machine = Machine<Text>.new()
  admin = machine.root
  red = machine.spawn_namespace(admin, Options { max_pid: 1, max_mail: 1 })
  _ = machine.spawn_namespace(admin)
  machine.send(admin, 2, "hello")
  address = next_message(edit machine, red).return_address

  for _ in 0..65_536 { ask_admin(edit machine, red, address) }
  expect ask_admin(edit machine, red, address) fails :too_much_incoming(1)
  expect machine.send(admin, 3, "hello") succeeds

  _ = next_message(edit machine, red)
  expect ask_admin(edit machine, red, address) succeeds
  expect ask_admin(edit machine, red, address) fails :too_much_incoming(1)
}

test "a message counts against each namespace that it goes into, and the outermost is named" {
  var machine = Machine<Text>.new()
  admin = machine.root
  red = machine.spawn_namespace(admin, Options { max_incoming: 2 })
  job = machine.spawn_namespace(red, Options { max_incoming: 1 })
  machine.send(admin, 3, "status?")
  before = machine
  expect machine.send(admin, 3, "status?") fails :too_much_incoming(2)
  expect machine.send(red, 2, "status?") fails :too_much_incoming(2)
  expect machine == before

  machine.send(job, 1, "note")
  machine.send(admin, 2, "status?")
  expect machine.send(admin, 3, "status?") fails :too_much_incoming(1)

  machine.kill(red, 2)
  machine.send(admin, 2, "status?")
  expect machine.send(admin, 2, "status?") fails :too_much_incoming(1)
}

test "mail that a task had before it entered a team never counts against that team" {
  var machine = Machine<Text>.new()
  admin = machine.root
  red = machine.spawn_namespace(admin, Options { max_incoming: 1 })
  debugger = machine.spawn(admin)
  for _ in 0..2 { machine.send(admin, 3, "before it entered") }
  machine.enter(debugger, 2)

  machine.send(admin, 2, "status?")
  expect machine.send(admin, 3, "after it entered") fails :too_much_incoming(1)
  for _ in 0..2 { _ = next_message(edit machine, debugger) }
  expect machine.send(admin, 3, "after it entered") fails :too_much_incoming(1)

  _ = next_message(edit machine, red)
  expect machine.send(admin, 3, "after it entered") succeeds
}

test "a message still counts after its sender follows it in, or ends" {
  var machine = Machine<Text>.new()
  admin = machine.root
  red = machine.spawn_namespace(admin, Options { max_incoming: 1 })
  helper = machine.spawn(admin)
  machine.send(helper, 2, "status?")
  if each(true, false) { machine.enter(helper, 2) } else { machine.exit(helper) }
  expect machine.send(admin, 2, "status?") fails :too_much_incoming(1)

  _ = next_message(edit machine, red)
  machine.send(admin, 2, "status?")
  expect machine.send(admin, 2, "status?") fails :too_much_incoming(1)
}

test "a team whose max_incoming is 0 still has its own mail, and its jobs' replies" {
  var machine = Machine<Text>.new()
  red = machine.spawn_namespace(machine.root, Options { max_incoming: 0 })
  job = machine.spawn_namespace(red)
  expect machine.send(machine.root, each(2, 3), "status?") fails :too_much_incoming(1)

  machine.send(red, 2, "status?")
  machine.reply(job, next_message(edit machine, job).return_address, "idle")
  expect next_message(edit machine, red).body == "idle"
}

test "too much mail is given before too much incoming" {
  var machine = Machine<Text>.new()
  red = machine.spawn_namespace(machine.root, Options { max_mail: 0 })
  _ = machine.spawn_namespace(red, Options { max_incoming: 0 })
  expect machine.send(red, 2, "status?") fails :too_much_mail(1)
}
