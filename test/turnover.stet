// Checks that a machine stays small while millions of processes and namespaces come and go.

import pidns { Machine, Options, Task }
import tasks

const rounds = 1_000_000

// The run needs under 512 KB, so this stops one that loses even a 4-byte id in each round.
const memory_limit = 1 << 20

// Makes a team that's deep enough for numbers that aren't stored inline, and ends its processes in
// each of the three ways, with mail unread. One of its messages outlasts it.
fn run_a_team(edit machine: Machine<Text>, outer: Task) {
  team = machine.spawn_namespace(outer, Options { host_name: "a team with a long name" })
  job = machine.spawn_namespace(team)
  quitter = machine.spawn(job)
  debugger = machine.spawn(team)
  machine.enter(debugger, 2)
  machine.send(outer, machine.pid_of(job, outer) else panic("it's inside"), "a question")
  question = machine.receive(job) else panic("a message was just sent")
  machine.reply(job, question.return_address, "an answer that's read late")
  for pid in machine.members(team) { machine.send(team, pid, "a message that's never read") }

  machine.send(quitter, 1, "a message that's read")
  _ = machine.receive(job)
  machine.exit(quitter)
  machine.kill(team, 4)
  machine.exit(team)
  _ = machine.receive(outer)
}

// Has reports taken, handed over and dropped in each of the two ways.
fn run_a_supervised_team(edit machine: Machine<Text>, outer: Task) {
  owner = machine.spawn(outer)
  machine.supervise(owner)
  team = machine.spawn_namespace(owner)
  make = machine.spawn(team)
  for task in [team, make] { machine.supervise(task) }
  for _ in 0..2 { machine.exit(machine.spawn(make)) }

  _ = machine.wait(make)
  for task in [make, team, owner] { machine.exit(task) }
}

fn turn_over() -> Int {
  var machine = Machine<Text>.new()
  var outer = machine.root
  for _ in 0..4 {
    outer = machine.spawn_namespace(outer, Options { max_pid: 32_768 })
  }

  for _ in 0..rounds { run_a_team(edit machine, outer) }
  for _ in 0..rounds { run_a_supervised_team(edit machine, outer) }
  machine.members(machine.root).size
}

fn main() {
  left = tasks.isolated(limits: tasks.Limits { memory: memory_limit }, () => turn_over())
  if left != 5 {
    panic("broken: only the processes outside the teams are left")
  }
}
