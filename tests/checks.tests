// Finding out whether a message would be refused, before giving up its body.

import pidns { Machine, Options, Problem, Task }

unique type Ticket { seat: Int }

// This is all that a host can find out beforehand.
fn check_send(machine: Machine<Ticket>, task: Task, pid: Int) fails Problem {
  if machine.find(task, pid) is none { fail :no_such_process }
}

// Sends the ticket, or gives it back if it can't be sent yet.
fn offer(edit machine: Machine<Ticket>, task: Task, pid: Int, take ticket: Ticket) -> Ticket? {
  check_send(machine, task, pid) catch _ { return ticket }
  machine.send(task, pid, ticket)
  none
}

test "a body that can't be copied is kept until there's room for it" {
  var machine = Machine<Ticket>.new()
  red = machine.spawn_namespace(machine.root, Options { max_mail: 1 })
  expect offer(edit machine, red, 1, Ticket { seat: 1 }) is none
  kept = offer(edit machine, red, 1, Ticket { seat: 2 }) else panic("there's no room for it")

  expect machine.receive(red) is some(first) and first.body.seat == 1
  expect offer(edit machine, red, 1, kept) is none
  expect machine.receive(red) is some(second) and second.body.seat == 2
}
