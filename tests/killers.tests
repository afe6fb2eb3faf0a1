// Who a report says killed a child.

import pidns { Machine, Options, Outcome, Report, Sender, Task }

type Summary = (Int, Outcome, Sender?)

fn take_reports(edit machine: Machine<Text>, task: Task) -> List<Summary> {
  var summaries = List<Summary>()
  while (machine.wait(task) catch :no_children { none }) is some(report) {
    summaries.push((report.pid, report.outcome, report.killed_by))
  }

  summaries
}

test "a supervisor can tell its children's killers apart, and ask one why" {
  var machine = Machine<Text>.new()
  red = machine.spawn_namespace(machine.root)
  machine.supervise(red)
  watchdog = machine.spawn(red)
  scheduler = machine.spawn(red)
  for _ in 0..2 { _ = machine.spawn(red) }

  machine.kill(scheduler, 5)
  machine.kill(watchdog, 4)
  expect take_reports(edit machine, red) == [(5, :killed, :process(3)), (4, :killed, :process(2))]

  expect machine.find(red, 2) == watchdog
  machine.send(red, 2, "why?")
  expect machine.receive(watchdog) is some(message)
    and message.sender == :process(1)
    and message.body == "why?"
}

test "a child that exits has no killer, and a supervisor may be the killer itself" {
  var machine = Machine<Text>.new()
  red = machine.spawn_namespace(machine.root)
  machine.supervise(red)
  workers = [machine.spawn(red), machine.spawn(red)]

  machine.exit(workers[0], 4)
  machine.kill(red, 3)
  expect take_reports(edit machine, red) == [(2, :exited(4), none), (3, :killed, :process(1))]
  expect machine.wait(red) fails :no_children
}

test "a killer further in is given in the supervisor's numbers" {
  var machine = Machine<Text>.new()
  admin = machine.root
  machine.supervise(admin)
  red = machine.spawn_namespace(admin)
  debugger = machine.spawn(admin)
  watchdog = machine.spawn(red)
  machine.enter(debugger, 2)
  expect machine.pids(watchdog) == [4, 2] and machine.pids(debugger) == [3, 3]

  machine.kill(watchdog, 3)
  expect take_reports(edit machine, admin) == [(3, :killed, :process(4))]
}

test "a child that's torn down names the task that killed the first process" {
  var machine = Machine<Text>.new()
  admin = machine.root
  machine.supervise(admin)
  _ = machine.spawn_namespace(admin)
  debugger = machine.spawn(admin)
  janitor = machine.spawn(admin)
  machine.enter(debugger, 2)

  machine.kill(janitor, 2)
  expect take_reports(edit machine, admin)
    == [(2, :killed, :process(4)), (3, :torn_down, :process(4))]
}

test "a child that's torn down by an exit has no killer" {
  var machine = Machine<Text>.new()
  admin = machine.root
  machine.supervise(admin)
  red = machine.spawn_namespace(admin)
  machine.enter(machine.spawn(admin), 2)

  machine.exit(red, 9)
  expect take_reports(edit machine, admin) == [(2, :exited(9), none), (3, :torn_down, none)]
}

test "a report that's handed over still names the killer, and takes no mail" {
  var machine = Machine<Text>.new()
  red = machine.spawn_namespace(machine.root, Options { max_mail: 0 })
  make = machine.spawn(red)
  watchdog = machine.spawn(red)
  for task in [red, make] { machine.supervise(task) }
  _ = machine.spawn(make)

  machine.kill(watchdog, 4)
  machine.kill(red, 2)
  expect machine.receive(red) is none
  expect take_reports(edit machine, red) == [(4, :killed, :process(3)), (2, :killed, :process(1))]
}

test "a killer that has ended isn't mistaken for the process that has its number now" {
  var machine = Machine<Text>.new()
  red = machine.spawn_namespace(machine.root, Options { max_pid: 3 })
  machine.supervise(red)
  watchdog = machine.spawn(machine.root)
  machine.enter(watchdog, 2)
  _ = machine.spawn(red)

  machine.kill(watchdog, 3)
  machine.exit(watchdog)
  expect machine.pid_of(machine.spawn(red), red) == 2
  expect take_reports(edit machine, red) == [(3, :killed, :ended(2))]
}

test "a child that kills itself has a killer that has ended" {
  var machine = Machine<Text>.new()
  admin = machine.root
  machine.supervise(admin)
  machine.kill(machine.spawn(admin), 2)
  expect take_reports(edit machine, admin) == [(2, :killed, :ended(2))]
}

test "a killer from outside only has a number while it's running inside" {
  var machine = Machine<Text>.new()
  red = machine.spawn_namespace(machine.root)
  janitor = machine.spawn(machine.root)
  machine.supervise(red)
  for _ in 0..3 { machine.kill(janitor, machine.pids(machine.spawn(red))[0]) }
  expect machine.wait(red) is some(Report { killed_by: some(:outside), .. })

  machine.enter(janitor, 2)
  expect machine.wait(red) is some(Report { killed_by: some(:process(5)), .. })
  expect machine.find(red, 5) == janitor

  machine.exit(janitor)
  expect machine.wait(red) is some(Report { killed_by: some(:outside), .. })
}

test "one teardown names its killer in each supervisor's own numbers" {
  var machine = Machine<Text>.new()
  admin = machine.root
  red = machine.spawn_namespace(admin)
  for task in [admin, red] { machine.supervise(task) }
  _ = machine.spawn_namespace(red)
  watchdog = machine.spawn(red)
  machine.enter(machine.spawn(admin), 3)

  machine.kill(watchdog, 2)
  expect take_reports(edit machine, red) == [(2, :killed, :process(3))]
  expect take_reports(edit machine, admin) == [(5, :torn_down, :process(4))]
}

test "a team that allows no mail can still have a worker killed, and gets the report" {
  var machine = Machine<Text>.new()
  admin = machine.root
  red = machine.spawn_namespace(admin, Options { max_mail: 0, max_incoming: 0 })
  machine.supervise(red)
  _ = machine.spawn(red)
  expect machine.check_send(admin, 3) fails :too_much_incoming(1)

  machine.kill(admin, 3)
  expect take_reports(edit machine, red) == [(2, :killed, :outside)]
  expect machine.check_send(admin, 3) fails :no_such_process
}
