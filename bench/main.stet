// Times each call on a full machine, and the translation of a number at several depths.

import pidns { Machine, Options, Task, default_max_pid }
import random

const teams = 64
const lookups = 4_000_000

// Runs some work that makes this many calls, and prints its checksum so that it can't be dropped.
fn report<E>(name: Str, calls: Int, work: fn() -> Int fails E) fails E {
  start = Clock.monotonic()
  checksum = work()
  nanoseconds = F64((Clock.monotonic() - start).micros()) * 1000.0 / F64(calls)
  Console.print("{name.pad_end(44)} {nanoseconds.to_fixed(1).pad_start(7)} ns  ({checksum})")
}

fn sample(tasks: [Task]) -> List<Task> {
  var rng = random.new(1)
  List.filled_by(lookups, _ => tasks[rng.below(tasks.size)])
}

fn sum_of_pids(machine: Machine<Int>, tasks: [Task], viewer: Task) -> Int {
  tasks.sum(task => Int(machine.pid_of(task, viewer) else panic("the viewer encloses it")))
}

fn time_depth(depth: Int) {
  var machine = Machine<Int>.new(max_depth: depth)
  var first = machine.root
  for _ in 0..depth { first = machine.spawn_namespace(first) }
  tasks = sample(List.filled_by(1000, _ => machine.spawn(first)))
  report("pid_of, 1,000 processes at depth {depth}", lookups, () => {
    sum_of_pids(machine, tasks, first)
  })
}

fn time_full_machine() {
  var machine = Machine<Int>.new(), tasks = List<Task>()
  root = machine.root
  roomy = Options { max_pid: default_max_pid }
  team_firsts = List.filled_by(teams, _ => machine.spawn_namespace(root, roomy))
  jobs = team_firsts.map(team => machine.spawn_namespace(team, roomy))
  count = default_max_pid - machine.members(root).size
  Console.print("{default_max_pid.with_commas()} processes at depth 2, in {teams} teams:")

  report("spawn", count, () => {
    for index in 0..count { tasks.push(machine.spawn(jobs[index % teams])) }
    tasks.size
  })

  picked = sample(tasks)
  report("pid_of, at random", lookups, () => sum_of_pids(machine, picked, root))
  report("translate, at random", lookups, () => {
    picked.sum(task => Int(machine.translate(2, from: task, to: root) else panic("it's running")))
  })

  report("parent_of, at random", lookups, () => {
    picked.sum(task => Int(machine.parent_of(task, 2) else panic("its job started it")))
  })

  report("members, for each one", default_max_pid, () => machine.members(root).size)
  report("send and receive, at random", lookups, () => {
    var total = 0
    for task in picked {
      machine.send(task, 2, 1)
      receiver = machine.find(task, 2) else panic("it's running")
      total += machine.receive(receiver)?.body else panic("a message was just sent")
    }

    total
  })

  // The root has one free number each time, which is the worst case for finding it.
  var rng = random.new(2)
  report("exit and spawn, at random", lookups, () => {
    for _ in 0..lookups {
      index = rng.below(count)
      machine.exit(tasks[index])
      tasks[index] = machine.spawn(jobs[index % teams])
    }

    tasks.size
  })

  report("teardown, for each process", default_max_pid, () => {
    team_firsts.sum(team => machine.exit(team).size)
  })

  report("spawn and exit, on the emptied machine", lookups, () => {
    var ended = 0
    for _ in 0..lookups { ended += machine.exit(machine.spawn(root)).size }
    ended
  })

  machine.supervise(root)
  report("spawn, exit and wait, on the emptied machine", lookups, () => {
    var total = 0
    for _ in 0..lookups {
      machine.exit(machine.spawn(root))
      total += machine.wait(root)?.pid else panic("a child has just ended")
    }

    total
  })
}

fn main() {
  for depth in [1, 4, 32, 1000] { time_depth(depth) }
  time_full_machine()
}
