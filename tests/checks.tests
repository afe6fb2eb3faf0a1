// Finding out whether a message would be refused, before giving up its body.

import pidns { Machine, Options, Task }

unique type Ticket { seat: Int }

// Sends the ticket, or gives it back if it can't be sent yet.
fn offer(edit machine: Machine<Ticket>, task: Task, pid: Int, take ticket: Ticket) -> Ticket? {
  machine.check_send(task, pid) catch _ { return ticket }
  machine.send(task, pid, ticket)
  none
}

test "a body that can't be copied is kept until there's room for it" {
  var machine = Machine<Ticket>.new()
  red = machine.spawn_namespace(machine.root, Options { max_mail: 1 })
  expect offer(edit machine, red, 1, Ticket { seat: 1 }) is none
  kept = offer(edit machine, red, 1, Ticket { seat: 2 }) else panic("there's no room for it")

  expect machine.receive(red) is some(first) and first.body.seat == 1
  expect offer(edit machine, red, 1, kept) is none
  expect machine.receive(red) is some(second) and second.body.seat == 2
}

test "a check is refused as its call would be, and uses nothing up" {
  var machine = Machine<Text>.new()
  admin = machine.root
  red = machine.spawn_namespace(admin, Options { max_mail: 1, max_incoming: 1 })
  for _ in 0..2 { expect machine.check_send(admin, 2) succeeds }
  machine.send(admin, 2, "status?")
  expect machine.check_send(admin, 2) fails :too_much_incoming(1)

  address = machine.receive(red)?.return_address else panic("a message was just sent")
  expect machine.receive(red) is none
  expect machine.check_reply(red, address) succeeds
  expect machine.check_reply(admin, address) fails :no_such_process

  machine.reply(red, address, "idle")
  expect machine.check_reply(red, address) fails :too_much_mail(1)
  expect machine.check_send(red, 99) fails :no_such_process
}

test "a check's answer changes when the sender moves out of sight, and when the task ends" {
  var machine = Machine<Text>.new()
  red = machine.spawn_namespace(machine.root)
  job = machine.spawn_namespace(red)
  _ = machine.spawn_namespace(red)
  helper = machine.spawn(red)
  machine.send(helper, 2, "status?")
  address = machine.receive(job)?.return_address else panic("a message was just sent")
  expect machine.check_reply(job, address) succeeds

  machine.enter(helper, 3)
  expect machine.check_reply(job, address) fails :no_such_process
  expect machine.reply(job, address, "idle") fails :no_such_process

  machine.exit(red)
  expect machine.check_reply(job, address) fails :task_ended
  expect machine.check_send(job, 1) fails :task_ended
}
