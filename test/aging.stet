// Checks that a call takes about as long on a machine that has handed out millions of numbers as on
// a new one with the same processes.

import pidns { Machine, Task, default_max_pid }
import extra/timing

// This leaves room for a busy computer. Walking every number ever used is over 100 times slower.
const max_slowdown = 4.0

// The worker has the latest number, so the team's two are as far apart as they can be.
type Scene { name: Text, machine: Machine<Int>, team: Task, worker: Task }

fn Scene.new(name: Str, ended: Int) -> Scene {
  var machine = Machine<Int>.new()
  team = machine.spawn_namespace(machine.root)
  for _ in 0..ended { machine.exit(machine.spawn(team)) }
  worker = machine.spawn(team)
  Scene { name, machine, team, worker }
}

// Other work on the computer only ever adds time, so the best round is the one to use.
fn best_time(report: timing.Report, name: Str) -> F64 {
  (report.get(name) else panic("it was timed")).best()
}

fn main() {
  scenes = [Scene.new("new", ended: 0), Scene.new("old", ended: default_max_pid - 3)]
  report = timing.run(timing.Options { time_per_case: 100ms }, (edit bench) => {
    for scene in scenes {
      viewers = timing.inputs([scene.team, scene.worker])
      bench.time(scene.name, viewers, viewer => scene.machine.members(viewer).size)
    }
  })

  Console.print(report.text())
  if best_time(report, "old") > max_slowdown * best_time(report, "new") {
    panic("broken: members doesn't slow with age")
  }
}
