// Checks that a lookup takes about as long on a deep or a crowded machine as on a small one.
//
// A lookup that searched the path or a table would be at least 15 times slower there. Each machine
// is asked about the same number of tasks, so that the processor's cache doesn't favor any of them.

import pidns { Machine, Options, Task, default_max_pid }
import extra/timing

const asked_about = 64

// This leaves room for a busy computer, and for the second read that a deep number takes.
const max_slowdown = 4.0

const lookups: List<Text> = ["pid_of", "find", "translate", "parent_of"]

// A task in the deepest namespace, its number there, and who asks about it.
type Question { task: Task, pid: Int, viewer: Task }

type Scene { name: Text, machine: Machine<Int>, questions: timing.Inputs<Question> }

fn Scene.new(depth: Int, crowd: Int) -> Scene {
  var machine = Machine<Int>.new(max_depth: depth)
  var firsts: List<Task> = [machine.root]
  roomy = Options { max_pid: default_max_pid }
  for level in 0..depth { firsts.push(machine.spawn_namespace(firsts[level], roomy)) }
  innermost = firsts[depth]
  stranger = machine.spawn_namespace(firsts[depth - 1])
  for _ in 0..crowd { _ = machine.spawn(innermost) }

  // A search from either end, or one that finds nothing, is slow for one of these viewers.
  var questions = List<Question>()
  for _ in 0..asked_about {
    task = machine.spawn(innermost)
    pid = machine.pid_of(task, innermost) else panic("it's inside")
    for viewer in [machine.root, firsts[depth / 2], innermost, stranger] {
      questions.push(Question { task, pid, viewer })
    }
  }

  Scene { name: "at depth {depth} among {crowd}", machine, questions: timing.inputs(questions) }
}

fn Scene.time_lookups(self, edit bench: timing.Bench) {
  bench.time("pid_of {@name}", @questions, asked => @machine.pid_of(asked.task, asked.viewer))
  bench.time("find {@name}", @questions, asked => @machine.find(asked.viewer, asked.pid))
  bench.time("translate {@name}", @questions, asked => {
    @machine.translate(asked.pid, from: asked.task, to: asked.viewer)
  })

  bench.time("parent_of {@name}", @questions, asked => @machine.parent_of(asked.viewer, asked.pid))
}

// Other work on the computer only ever adds time, so the best round is the one to use.
fn best_time(report: timing.Report, lookup: Str, scene: Scene) -> F64 {
  (report.get("{lookup} {scene.name}") else panic("it was timed")).best()
}

fn main() {
  scenes = [Scene.new(2, crowd: 0), Scene.new(3000, crowd: 0), Scene.new(2, crowd: 1_000_000)]
  report = timing.run(timing.Options { time_per_case: 100ms }, (edit bench) => {
    for scene in scenes { scene.time_lookups(edit bench) }
  })

  Console.print(report.text())
  for lookup in lookups {
    limit = max_slowdown * best_time(report, lookup, scenes[0])
    if scenes.any(scene => best_time(report, lookup, scene) > limit) {
      panic("broken: a lookup takes constant time")
    }
  }
}
