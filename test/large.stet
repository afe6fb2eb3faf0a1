// Runs the package at sizes that the other tests don't reach.

import pidns { Machine, Options, Task, default_max_pid }

fn check(holds: Bool, rule: Str) {
  if not holds { panic("broken: {rule}") }
}

// Uses every number that the root's default limit allows, and then tears down half of the machine.
fn fill_the_machine() {
  var machine = Machine<Int>.new()
  root = machine.root
  roomy = Options { max_pid: default_max_pid }
  teams = [machine.spawn_namespace(root, roomy), machine.spawn_namespace(root, roomy)]
  for index in 0..default_max_pid - 3 { _ = machine.spawn(teams[index % 2]) }

  refusal = {
    _ = machine.spawn(teams[0])
    "none"
  } catch problem {
    "{problem}"
  }

  check(refusal.contains("depth 0"), "a full root refuses a spawn")

  for team in teams {
    for pid in machine.members(team) {
      outer = machine.translate(pid, from: team, to: root) else panic("the root sees everything")
      check(machine.translate(outer, from: root, to: team) == pid, "a round trip keeps the number")
    }
  }

  // The search starts over at 1, and has to pass every other number to find this one.
  machine.kill(root, default_max_pid)
  check(machine.pid_of(machine.spawn(teams[0]), root) == default_max_pid, "a free number is found")

  survivors = machine.members(teams[1])
  ended = machine.exit(teams[0])
  check(ended.size + survivors.size + 1 == default_max_pid, "a teardown ends the whole team")
  check(not ended.any(task => machine.is_running(task)), "what a teardown lists has ended")
  check(machine.members(teams[1]) == survivors, "a teardown leaves the other team alone")
  check(machine.members(root).size == survivors.size + 1, "a teardown frees the outer numbers")
}

fn nest_deeply() {
  max_depth = 3000
  var machine = Machine<Int>.new(max_depth: max_depth)
  var firsts: List<Task> = [machine.root]
  for depth in 0..max_depth { firsts.push(machine.spawn_namespace(firsts[depth])) }

  debugger = machine.spawn(machine.root)
  machine.enter(debugger, max_depth + 1)
  for depth, viewer in firsts {
    check(
      machine.pid_of(debugger, viewer) == max_depth - depth + 2,
      "each level has its own number",
    )
  }

  check(machine.exit(firsts[1]).size == max_depth + 1, "a teardown reaches the deepest level")
  check(machine.members(machine.root) == [1], "only the root is left")
}

fn is_refused(edit machine: Machine<Int>, sender: Task) -> Bool {
  machine.send(sender, 1, 0) catch :too_much_mail(1) { return true }
  false
}

// Uses up a team's mail from a depth inside it, and then drops it all.
fn flood(depth: Size, max_mail: Size) {
  var machine = Machine<Int>.new(max_depth: depth)
  team = machine.spawn_namespace(machine.root, Options { max_mail })
  var sender = team
  for _ in 1..depth {
    sender = machine.spawn_namespace(sender, Options { max_mail })
  }

  for body in 0..max_mail { machine.send(sender, 1, body) }
  check(is_refused(edit machine, team), "mail counts at every level")

  machine.kill(team, 2)
  for body in 0..max_mail { machine.send(team, 1, body) }
  check(is_refused(edit machine, team), "dropped mail gives back just what it took")
}

fn send_until_refused(edit machine: Machine<Int>, pid: Int) -> Int {
  var sent = 0
  loop {
    machine.send(machine.root, pid, sent) catch :too_much_incoming(1) { return sent }
    sent += 1
  }
}

// Has the admin fill a team by writing to a depth inside it, and then drops it all.
fn flood_from_outside(depth: Size, max_incoming: Size) {
  var machine = Machine<Int>.new(max_depth: depth)
  var receiver = machine.root
  for _ in 0..depth {
    receiver = machine.spawn_namespace(receiver, Options { max_incoming })
  }

  check(send_until_refused(edit machine, depth + 1) == max_incoming, "incoming mail is limited")
  check(send_until_refused(edit machine, 2) == 0, "it counts at every level")

  machine.kill(machine.root, 3)
  check(send_until_refused(edit machine, 2) == max_incoming, "dropping it gives back what it took")
}

// Has a supervisor at a depth leave this many reports, and as many children, to its first process.
// Half of the reports are taken, and a teardown drops the rest.
fn inherit(depth: Size, count: Size) {
  max_pid = 2 * count + depth + 2
  var machine = Machine<Int>.new(max_pid: max_pid, max_depth: depth)
  var first = machine.root
  for _ in 0..depth { first = machine.spawn_namespace(first, Options { max_pid }) }

  make = machine.spawn(first)
  for task in [first, make] { machine.supervise(task) }
  for index in 0..count { machine.exit(machine.spawn(make), index % 256) }
  for _ in 0..count { _ = machine.spawn(make) }

  machine.exit(make)
  check(spawn_until_refused(edit machine) == 0, "held numbers fill the root")
  check(machine.parent_of(first, 2 * count + 2) == 1, "the first process takes over the children")
  for index in 0..count / 2 {
    report = machine.wait(first) else panic("broken: the first process takes over the reports")
    check(report.pid == index + 3 and report.outcome == :exited(index % 256), "reports keep order")
  }

  machine.kill(machine.root, 2)
  check(spawn_until_refused(edit machine) == max_pid - 1, "no number is lost")
}

fn spawn_until_refused(edit machine: Machine<Int>) -> Int {
  var spawned = 0
  loop {
    _ = machine.spawn(machine.root) catch :out_of_numbers(0) { return spawned }
    spawned += 1
  }
}

// The visitors enter in the opposite order to their parent's numbers for them.
fn tear_down_visitors(count: Size) {
  var machine = Machine<Int>.new()
  root = machine.root
  machine.supervise(root)
  _ = machine.spawn_namespace(root, Options { max_pid: default_max_pid })
  visitors = List.filled_by(count, _ => machine.spawn(root))
  for visitor in reverse visitors { machine.enter(visitor, 2) }

  machine.kill(root, 2)
  for pid in 2..=count + 2 {
    report = machine.wait(root) else panic("broken: each visitor is reported")
    check(report.pid == pid, "the lowest pid is first")
    check(report.killed_by == :process(1), "each report names the killer")
  }
}

// A watchdog at a depth kills one visitor from each level around it.
fn kill_visitors(depth: Size) {
  var machine = Machine<Int>.new(max_depth: depth)
  var firsts: List<Task> = [machine.root]
  for outer_depth in 0..depth { firsts.push(machine.spawn_namespace(firsts[outer_depth])) }

  watchdog = firsts[depth]
  for outer_depth, supervisor in firsts[..depth] {
    watchdog_pid = depth - outer_depth + 1
    machine.supervise(supervisor)
    visitor = machine.spawn(supervisor)
    machine.enter(visitor, watchdog_pid)
    machine.kill(watchdog, outer_depth + 2)
    report = machine.wait(supervisor) else panic("broken: each visitor is reported")
    check(report.killed_by == :process(watchdog_pid), "each level has its own number for a killer")
  }
}

fn main() {
  fill_the_machine()
  nest_deeply()
  flood(depth: 2, max_mail: 2_000_000)
  flood(depth: 3000, max_mail: 65_536)
  flood_from_outside(depth: 2, max_incoming: 2_000_000)
  flood_from_outside(depth: 3000, max_incoming: 65_536)
  inherit(depth: 2, count: default_max_pid / 2 - 2)
  inherit(depth: 3000, count: 500)
  tear_down_visitors(default_max_pid - 2)
  kill_visitors(depth: 3000)
}
