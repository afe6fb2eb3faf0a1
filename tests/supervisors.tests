// Parents, and what a supervisor is told about its children.

import pidns { Machine, Options, Outcome, Report, Task }

fn next_report(edit machine: Machine<Text>, task: Task) -> (Int, Outcome) {
  report = machine.wait(task) else panic("no report is waiting")
  (report.pid, report.outcome)
}

test "a parent is given in the viewer's numbers, if it can see both" {
  var machine = Machine<Text>.new()
  admin = machine.root
  red = machine.spawn_namespace(admin)
  make = machine.spawn(red)
  worker = machine.spawn(make)
  expect machine.parent_of(worker, 3) == 2 and machine.parent_of(admin, 4) == 3
  expect machine.parent_of(admin, 2) == 1 and machine.parent_of(red, 1) is none
  expect machine.parent_of(admin, each(Int.min_value(), 0, 1, 5, Int.max_value())) is none

  machine.exit(worker)
  expect machine.parent_of(worker, 2) is none and machine.parent_of(red, 3) is none
}

test "children go to the first process of the namespace that their parent leaves" {
  var machine = Machine<Text>.new()
  red = machine.spawn_namespace(machine.root)
  make = machine.spawn(machine.spawn(red))
  _ = machine.spawn(make)
  _ = machine.spawn_namespace(make)
  machine.enter(make, 4)
  expect machine.parent_of(red, 4) == 3 and machine.parent_of(red, 5) == 3

  if each(true, false) { machine.exit(make) } else { machine.enter(make, 5) }
  expect machine.parent_of(red, 4) == 1 and machine.parent_of(red, 5) == 1
}

test "a supervisor learns how and when each child ended, oldest first" {
  var machine = Machine<Text>.new()
  admin = machine.root
  red = machine.spawn_namespace(admin, Options { clock_offset: 1h })
  machine.supervise(red)
  workers = List.filled_by(3, _ => machine.spawn(red))
  expect machine.wait(red) is none

  machine.exit(workers[2], 2)
  machine.set_time(Moment.from_seconds(5))
  machine.kill(admin, 3)
  machine.exit(workers[1])
  machine.set_time(Moment.from_seconds(9))

  one = Moment.epoch() + 1h
  expect machine.wait(red) == Report { pid: 4, outcome: :exited(2), ended_at: one, killed_by: none }
  expect machine.wait(red)
    == Report { pid: 2, outcome: :killed, ended_at: one + 5s, killed_by: :outside }
  expect machine.wait(red)
    == Report { pid: 3, outcome: :exited(0), ended_at: one + 5s, killed_by: none }
  expect machine.wait(red) fails :no_children
  expect machine.wait(admin) fails :not_a_supervisor
}

test "a child's numbers are held until its report is taken, though it has ended" {
  var machine = Machine<Text>.new()
  admin = machine.root
  red = machine.spawn_namespace(admin, Options { max_pid: 2, max_mail: 0 })
  machine.supervise(red)
  machine.exit(machine.spawn(red))

  expect machine.members(red) == [1] and machine.find(red, 2) is none
  expect machine.kill(red, 2) fails :no_such_process
  expect machine.send(admin, 3, "hello") fails :no_such_process
  expect machine.receive(red) is none
  expect machine.spawn(red) fails :out_of_numbers(1)
  expect machine.pids(machine.spawn(admin)) == [4]

  expect next_report(edit machine, red) == (2, :exited(0))
  expect machine.pids(machine.spawn(red)) == [5, 2]
}

test "only a child that ends after its parent became a supervisor is reported" {
  var machine = Machine<Text>.new()
  red = machine.spawn_namespace(machine.root, Options { max_pid: 2 })
  machine.exit(machine.spawn(red))
  second = machine.spawn(red)
  expect machine.pids(second) == [4, 2]

  machine.supervise(red)
  expect machine.wait(red) is none
  machine.exit(second, 7)
  expect next_report(edit machine, red) == (2, :exited(7))
  expect machine.wait(red) fails :no_children
}

test "the first process takes over a task's reports, ahead of the one on that task" {
  var machine = Machine<Text>.new()
  admin = machine.root
  red = machine.spawn_namespace(admin)
  make = machine.spawn(red)
  for task in [red, make] { machine.supervise(task) }
  workers = [machine.spawn(make), machine.spawn(make), machine.spawn(red)]
  expect machine.parent_of(red, 4) == 2

  machine.exit(workers[0], 1)
  machine.exit(workers[2])
  machine.kill(red, 2)
  expect machine.parent_of(red, 4) == 1 and machine.parent_of(admin, 5) == 2
  expect machine.parent_of(red, 1) is none

  expect next_report(edit machine, red) == (5, :exited(0))
  expect next_report(edit machine, red) == (3, :exited(1))
  expect next_report(edit machine, red) == (2, :killed)
  expect machine.wait(red) is none
}

test "a teardown is reported to a parent outside it, lowest pid first" {
  var machine = Machine<Text>.new()
  admin = machine.root
  machine.supervise(admin)
  debugger = machine.spawn(admin)
  red = machine.spawn_namespace(admin)
  machine.supervise(red)
  workers = [machine.spawn(red), machine.spawn(red)]
  machine.enter(debugger, 3)
  expect machine.pids(debugger) == [2, 4]
  expect machine.parent_of(red, 4) is none and machine.parent_of(admin, 2) == 1

  machine.exit(workers[0])
  machine.exit(red, 9)
  expect next_report(edit machine, admin) == (2, :torn_down)
  expect next_report(edit machine, admin) == (3, :exited(9))
  expect machine.wait(admin) fails :no_children
}

test "a supervisor that enters another namespace leaves its children and reports behind" {
  var machine = Machine<Text>.new()
  admin = machine.root
  _ = machine.spawn_namespace(admin)
  debugger = machine.spawn(admin)
  for task in [admin, debugger] { machine.supervise(task) }
  helpers = [machine.spawn(debugger), machine.spawn(debugger)]
  machine.exit(helpers[0], 5)

  machine.enter(debugger, 2)
  expect machine.wait(debugger) fails :no_children
  expect machine.parent_of(admin, 5) == 1
  expect next_report(edit machine, admin) == (4, :exited(5))
}

test "reports are dropped, and their numbers freed, if the first process isn't a supervisor" {
  var machine = Machine<Text>.new(max_pid: 4)
  admin = machine.root
  make = machine.spawn(machine.spawn_namespace(admin))
  machine.supervise(make)
  machine.exit(machine.spawn(make))
  expect machine.spawn(admin) fails :out_of_numbers(0)

  machine.exit(make)
  expect machine.pids(machine.spawn(admin)) == [3]
  expect machine.pids(machine.spawn(admin)) == [4]
}

test "a child's numbers below its parent's namespace are freed at once" {
  var machine = Machine<Text>.new()
  admin = machine.root
  machine.supervise(admin)
  red = machine.spawn_namespace(admin, Options { max_pid: 2 })
  debugger = machine.spawn(admin)
  machine.enter(debugger, 2)
  expect machine.pids(debugger) == [3, 2]

  machine.exit(debugger)
  expect machine.pids(machine.spawn(red)) == [4, 2]
  expect next_report(edit machine, admin) == (3, :exited(0))
}

test "an ended task is refused first, and the next process isn't a supervisor" {
  var machine = Machine<Text>.new()
  make = machine.spawn(machine.root)
  if each(true, false) { machine.supervise(make) }
  machine.exit(make)
  next = machine.spawn(machine.root)

  expect machine.wait(make) fails :task_ended
  expect machine.supervise(make) fails :task_ended
  expect machine.wait(next) fails :not_a_supervisor
}

test "an enter that's refused or goes nowhere, or a second supervise, changes nothing" {
  var machine = Machine<Text>.new()
  red = machine.spawn_namespace(machine.root, Options { max_pid: 2 })
  debugger = machine.spawn(machine.root)
  for task in [red, debugger] {
    machine.supervise(task)
    machine.exit(machine.spawn(task), 255)
  }

  before = machine
  expect machine.enter(debugger, 2) fails :out_of_numbers(1)
  machine.enter(debugger, 1)
  machine.supervise(debugger)
  expect machine == before
  expect next_report(edit machine, debugger) == (5, :exited(255))
}

test "a supervisor that enters a team shares its name, and gets reports in its numbers and time" {
  var machine = Machine<Text>.new()
  admin = machine.root
  red = machine.spawn_namespace(admin, Options { host_name: "red", clock_offset: 1h })
  debugger = machine.spawn(admin)
  machine.supervise(debugger)
  machine.enter(debugger, 2)
  expect machine.host_name(debugger) == "red"

  machine.set_host_name(debugger, "crimson")
  expect machine.host_name(red) == "crimson" and machine.host_name(admin) == "localhost"

  child = machine.spawn(debugger)
  expect machine.pids(child) == [4, 3]

  machine.exit(child, 6)
  expect machine.wait(debugger)
    == Report { pid: 3, outcome: :exited(6), ended_at: Moment.epoch() + 1h, killed_by: none }
}

test "a message and a report keep their times when the clock is set back" {
  var machine = Machine<Text>.new()
  red = machine.spawn_namespace(machine.root, Options { clock_offset: 1h })
  machine.supervise(red)
  worker = machine.spawn(red)
  machine.set_time(Moment.from_seconds(100))
  machine.send(worker, 1, "done")
  machine.exit(worker)

  machine.set_time(Moment.from_seconds(40))
  expect machine.now(red) == Moment.from_seconds(3640)
  expect machine.receive(red) is some(message)
    and message.sender == :ended(2)
    and message.sent_at == Moment.from_seconds(3700)
  expect machine.wait(red)
    == Report { pid: 2, outcome: :exited(0), ended_at: Moment.from_seconds(3700), killed_by: none }
}
