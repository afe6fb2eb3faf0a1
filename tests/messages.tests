import pidns { Machine, Message, Options }
import ./helpers { next_message }

test "messages arrive in order, and only at the process that has the number in the sender's view" {
  var machine = Machine<Text>.new()
  red = machine.spawn_namespace(machine.root)
  blue = machine.spawn_namespace(machine.root)
  worker = machine.spawn(red)

  machine.send(worker, 1, "first")
  machine.send(worker, 1, "second")
  expect machine.send(worker, 3, "lost") fails :no_such_process
  expect next_message(edit machine, red) is Message { sender: :process(2), body: "first", .. }
  expect next_message(edit machine, red).body == "second"
  expect machine.receive(each(machine.root, red, blue, worker)) is none
}

test "messages stay in order as an inbox fills and drains" {
  var machine = Machine<Text>.new(), sent = 0, received = 0
  root = machine.root
  for waiting in [100, 70, 120, 3, 40, 9, 0, 5, 0] {
    while sent - received < waiting {
      machine.send(root, 1, "{sent}")
      sent += 1
    }

    while sent - received > waiting {
      expect next_message(edit machine, root).body == "{received}"
      received += 1
    }
  }

  expect machine.receive(root) is none
}

test "a message and its reply are each translated for the receiver" {
  var machine = Machine<Text>.new()
  root = machine.root
  team = machine.spawn_namespace(root, Options { clock_offset: 1h })
  noon = Moment.epoch() + 12h
  machine.set_time(noon)

  machine.send(root, 2, "status?")
  machine.set_time(noon + 5s)
  question = next_message(edit machine, team)
  expect question.sender == :outside and question.sent_at == noon + 1h

  machine.reply(team, question.return_address, "idle")
  answer = next_message(edit machine, root)
  expect answer.sender == :process(2) and answer.sent_at == noon + 5s
}

test "only the receiver can reply, and only to the process that wrote" {
  var machine = Machine<Text>.new(max_pid: 4)
  team = machine.spawn_namespace(machine.root)
  worker = machine.spawn(team)
  monitor = machine.spawn(machine.root)
  machine.send(monitor, 2, "status?")
  address = next_message(edit machine, team).return_address
  expect machine.reply(worker, address, "forged") fails :no_such_process

  machine.exit(monitor)
  heir = machine.spawn(machine.root)
  expect machine.reply(team, address, "late") fails :no_such_process
  expect machine.receive(heir) is none
}

test "a return address is of no use to anyone once its receiver has ended" {
  var machine = Machine<Text>.new(max_pid: 3)
  root = machine.root
  team = machine.spawn_namespace(root)
  worker = machine.spawn(team)
  machine.send(root, 3, "status?")
  address = next_message(edit machine, worker).return_address
  machine.exit(worker)

  // The heir has the receiver's slot, and its number at the root.
  heir = machine.spawn(team)
  expect machine.reply(worker, address, "late") fails :task_ended
  expect machine.reply(each(root, team, heir), address, "forged") fails :no_such_process
  expect machine.receive(root) is none
}

test "a return address still works, and more than once, after both tasks enter nested namespaces" {
  var machine = Machine<Text>.new()
  root = machine.root
  _ = machine.spawn_namespace(machine.spawn_namespace(root))
  asker = machine.spawn(root)
  answerer = machine.spawn(root)
  machine.send(asker, 5, "status?")
  address = next_message(edit machine, answerer).return_address
  machine.enter(asker, 3)
  machine.enter(answerer, 2)

  for _ in 0..2 {
    machine.reply(answerer, address, "idle")
    expect next_message(edit machine, asker) is Message { sender: :outside, body: "idle", .. }
  }
}

test "a helper that enters one team can't exchange mail with another" {
  var machine = Machine<Text>.new()
  admin = machine.root
  red = machine.spawn_namespace(admin)
  _ = machine.spawn_namespace(admin)
  helper = machine.spawn(admin)
  machine.send(helper, 2, "hello")
  to_helper = next_message(edit machine, red).return_address
  machine.reply(red, to_helper, "a question")
  machine.enter(helper, 3)

  question = next_message(edit machine, helper)
  expect question.sender == :outside and question.body == "a question"
  expect machine.reply(helper, question.return_address, "an answer") fails :no_such_process
  expect machine.reply(red, to_helper, "another question") fails :no_such_process
}

test "a helper that enters the team that it wrote to can still exchange mail with it" {
  var machine = Machine<Text>.new()
  admin = machine.root
  red = machine.spawn_namespace(admin)
  _ = machine.spawn_namespace(admin)
  helper = machine.spawn(admin)
  machine.send(helper, 2, "hello")
  to_helper = next_message(edit machine, red).return_address
  machine.reply(red, to_helper, "a question")
  machine.enter(helper, 2)

  question = next_message(edit machine, helper)
  expect question.sender == :process(1)
  expect machine.reply(helper, question.return_address, "an answer") succeeds
  expect machine.reply(red, to_helper, "another question") succeeds
}

test "a reply to a team beside the task's is refused as that, even if it has too much mail" {
  var machine = Machine<Text>.new()
  red = machine.spawn_namespace(machine.root, Options { max_mail: 0 })
  _ = machine.spawn_namespace(machine.root)
  helper = machine.spawn(machine.root)
  machine.send(helper, 2, "hello")
  to_helper = next_message(edit machine, red).return_address
  machine.enter(helper, 3)
  expect machine.reply(red, to_helper, "a question") fails :no_such_process
}

test "the process that takes over a number gets neither its mail nor the credit for what it sent" {
  var machine = Machine<Text>.new(max_pid: 2)
  root = machine.root
  worker = machine.spawn(root)
  machine.send(root, 2, "unread")
  machine.send(worker, 1, "done")
  machine.exit(worker)

  heir = machine.spawn(root)
  expect machine.find(root, 2) == heir and machine.receive(heir) is none
  expect next_message(edit machine, root).sender == :ended(2)
}

test "mail that was waiting when a task entered a namespace doesn't use the old view's numbers" {
  var machine = Machine<Text>.new()
  root = machine.root
  _ = machine.spawn_namespace(root, Options { clock_offset: 1h })
  receiver = machine.spawn(root)
  follower = machine.spawn(root)
  quitter = machine.spawn(root)
  for sender in [root, follower, quitter] { machine.send(sender, 3, "hello") }

  machine.exit(quitter)
  machine.enter(follower, 2)
  machine.enter(receiver, 2)
  first = next_message(edit machine, receiver)
  expect first.sender == :outside and first.sent_at == Moment.epoch() + 1h
  expect next_message(edit machine, receiver).sender == :process(2)
  expect next_message(edit machine, receiver).sender == :outside
}
