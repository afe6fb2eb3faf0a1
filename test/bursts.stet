// Checks that teams which take turns at being busy need no more memory than one busy team does.

import pidns { Machine, Task }
import tasks

const teams = 200
const burst_size = 20_000

// One team's burst needs about 4 MB, so this stops a run that keeps 2 bytes for each of its items.
const memory_limit = 8 << 20

fn run_workers(edit machine: Machine<Int>, team: Task) {
  workers = List.filled_by(burst_size, _ => machine.spawn(team))
  for worker in workers { machine.exit(worker) }
}

// Every team is still running at the end.
fn take_turns() {
  var machine = Machine<Int>.new()
  for _ in 0..teams {
    team = machine.spawn_namespace(machine.root)
    run_workers(edit machine, team)
  }
}

fn main() {
  tasks.isolated(limits: tasks.Limits { memory: memory_limit }, () => take_turns())
}
