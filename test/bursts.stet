// Checks that teams which take turns at being busy need no more memory than one busy team does.
//
// Each burst leaves a little behind, since giving memory back only when all of it is free wouldn't
// be enough for a team that's never quite idle.

import pidns { Machine, Task }
import random
import tasks

const teams = 200
const burst_size = 20_000
const max_left = 3

// One team's burst needs up to 4 MB, so this stops a run that keeps 2 bytes for each of its items.
const memory_limit = 8 << 20

// The ways in which a team can make the machine hold more for a while.
type Burst = workers | visitors | torn_down_job | mail | long_name | reports | reports_left_behind

// Ends all but a few of these tasks, in any order.
fn thin_out(edit machine: Machine<Int>, take crowd: List<Task>, edit rng: random.Rng) {
  rng.shuffle(edit crowd)
  for task in crowd[rng.below(max_left + 1)..] { machine.exit(task) }
}

fn run_burst(edit machine: Machine<Int>, burst: Burst, team: Task, edit rng: random.Rng) {
  match burst {
    :workers => {
      workers = List.filled_by(burst_size, _ => machine.spawn(team))
      thin_out(edit machine, workers, edit rng)
    }
    :visitors => {
      pid = machine.pid_of(team, machine.root) else panic("the root sees every process")
      visitors = List.filled_by(burst_size, _ => machine.spawn(machine.root))
      for visitor in visitors { machine.enter(visitor, pid) }
      thin_out(edit machine, visitors, edit rng)
    }
    :torn_down_job => {
      job = machine.spawn_namespace(team)
      for _ in 0..burst_size { _ = machine.spawn(job) }
      machine.exit(job)
    }
    :mail => {
      for body in 0..burst_size { machine.send(team, 1, body) }
      for _ in 0..burst_size - rng.below(max_left + 1) { _ = machine.receive(team) }
    }
    :reports | :reports_left_behind => {
      make = machine.spawn(team)
      _ = machine.spawn_namespace(team)
      for task in [team, make] { machine.supervise(task) }
      for _ in 0..burst_size { machine.exit(machine.spawn(make)) }

      if burst == :reports_left_behind { machine.enter(make, 3) }
      taker = if burst == :reports { make } else { team }
      for _ in 0..burst_size - rng.below(max_left + 1) { _ = machine.wait(taker) }
    }
    :long_name => machine.set_host_name(team, "name")
  }
}

// Every team is still running at the end.
fn take_turns(burst: Burst) {
  // A team can only have a long name by inheriting it.
  host_name = "name".repeat(if burst == :long_name { burst_size } else { 1 })
  var machine = Machine<Int>.new(host_name), rng = random.new(1)
  for _ in 0..teams {
    team = machine.spawn_namespace(machine.root)
    run_burst(edit machine, burst, team, edit rng)
  }
}

fn main() -> u8 {
  var code: u8 = 0
  for burst in Burst.all {
    tasks.isolated(
      limits: tasks.Limits { memory: memory_limit },
      () => take_turns(burst),
    ) catch problem {
      Log.line("broken after bursts of {burst}: {problem}")
      code = 1
    }
  }

  code
}
