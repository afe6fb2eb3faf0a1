// The limit on unread messages that were sent into a namespace from outside it.

import pidns { Machine, Message, Options, ReturnAddress, Task }

fn next_message(edit machine: Machine<Text>, task: Task) -> Message<Text> {
  machine.receive(task) else panic("no message is waiting")
}

// Has a team ask the admin something, and the admin answer.
fn ask_admin(edit machine: Machine<Text>, team: Task, admin_address: ReturnAddress) {
  machine.reply(team, admin_address, "a question")
  question = next_message(edit machine, machine.root)
  machine.reply(machine.root, question.return_address, "an answer")
}

test "a team that never reads its answers gets no more than 65,536, and stops no other" {
  var machine = Machine<Text>.new()
  admin = machine.root
  red = machine.spawn_namespace(admin, Options { max_pid: 1, max_mail: 1 })
  _ = machine.spawn_namespace(admin)
  machine.send(admin, 2, "hello")
  address = next_message(edit machine, red).return_address

  for _ in 0..65_536 { ask_admin(edit machine, red, address) }
  expect ask_admin(edit machine, red, address) fails :too_much_incoming(1)
  expect machine.send(admin, 3, "hello") succeeds

  _ = next_message(edit machine, red)
  expect ask_admin(edit machine, red, address) succeeds
  expect ask_admin(edit machine, red, address) fails :too_much_incoming(1)
}
