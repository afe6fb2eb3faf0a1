// Checks that a lookup takes about as long on a deep or a crowded machine as on a small one.
//
// A lookup that searched the path or a table would be at least 15 times slower there. Each machine
// is asked about the same number of tasks, so that the processor's cache doesn't favor any of them.

import pidns { Machine, Options, Task, default_max_pid }
import extra/timing
import ./slowdown

const asked_about = 64

const lookups: List<Text> = ["pid_of", "find", "translate", "parent_of"]

// A task in the deepest namespace, its number there, and who asks about it.
type Question { task: Task, pid: Int, viewer: Task }

type Scene { name: Text, machine: Machine<Int>, questions: timing.Inputs<Question> }

fn Scene.new(depth: Int, crowd: Int) -> Scene {
  var machine = Machine<Int>.new(max_depth: depth)
  var firsts: List<Task> = [machine.root]
  roomy = Options { max_pid: default_max_pid }
  for outer_depth in 0..depth {
    firsts.push(machine.spawn_namespace(firsts[outer_depth], roomy))
  }

  innermost = firsts[depth]
  stranger = machine.spawn_namespace(firsts[depth - 1])
  for _ in 0..crowd { _ = machine.spawn(innermost) }

  // A search from either end, or one that finds nothing, is slow for one of these viewers.
  var questions = List<Question>()
  for _ in 0..asked_about {
    task = machine.spawn(innermost)
    pid = machine.pid_of(task, innermost) else panic("it's inside")
    for viewer in [machine.root, firsts[depth / 2], innermost, stranger] {
      questions.push(Question { task, pid, viewer })
    }
  }

  Scene { name: "at depth {depth} among {crowd}", machine, questions: timing.inputs(questions) }
}

fn Scene.time_lookups(self, edit bench: timing.Bench) {
  bench.time(slowdown.label("pid_of", @name), @questions, asked => {
    @machine.pid_of(asked.task, asked.viewer)
  })

  bench.time(slowdown.label("find", @name), @questions, asked => {
    @machine.find(asked.viewer, asked.pid)
  })

  bench.time(slowdown.label("translate", @name), @questions, asked => {
    @machine.translate(asked.pid, from: asked.task, to: asked.viewer)
  })

  bench.time(slowdown.label("parent_of", @name), @questions, asked => {
    @machine.parent_of(asked.viewer, asked.pid)
  })
}

fn main() -> u8 {
  scenes = [Scene.new(2, crowd: 0), Scene.new(3000, crowd: 0), Scene.new(2, crowd: 1_000_000)]
  slowdown.check(lookups, scenes.map(scene => scene.name), exempt: [], (edit bench) => {
    for scene in scenes { scene.time_lookups(edit bench) }
  })
}
