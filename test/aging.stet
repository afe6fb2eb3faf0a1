// Checks that a call takes about as long on a machine that has handed out millions of numbers as on
// one that has the same processes, and can never reach more than a few numbers.
//
// Walking every number ever used would be over 100 times slower.

import pidns { Machine, Options, Pid, Task, default_max_pid }
import extra/timing
import ./slowdown

type Call =
  | members
  | lookups
  | spawn_and_exit
  | teardown
  | enter_and_kill
  | mail
  | settings
  | report

type Scene { name: Text, machine: Machine<Int>, team: Task, worker: Task }

// The worker has the last number, so the team's two processes are as far apart as they can be.
fn Scene.new(name: Str, max_pid: Pid) -> Scene {
  var machine = Machine<Int>.new(max_pid: max_pid)
  team = machine.spawn_namespace(machine.root, Options { max_pid })
  for _ in 0..max_pid - 3 { machine.exit(machine.spawn(team)) }
  worker = machine.spawn(team)
  Scene { name, machine, team, worker }
}

fn Scene.pid_of(self, task: Task) -> Pid {
  @machine.pid_of(task, @machine.root) else panic("the root sees every process")
}

// Each call leaves the same processes running. It returns a number so that it can't be dropped.
fn Scene.make(edit self, call: Call) -> Int {
  root = @machine.root
  match call {
    :members => @machine.members(@team).size
    :lookups =>
      @machine.translate(@pid_of(@worker), from: root, to: @team) else panic("it's inside")
    :spawn_and_exit => @machine.exit(@machine.spawn(@team)).size
    :teardown => @machine.exit(@machine.spawn_namespace(@team)).size
    :enter_and_kill => {
      visitor = @machine.spawn(root)
      @machine.enter(visitor, @pid_of(@team))
      @machine.kill(root, @pid_of(visitor)).size
    }
    :mail => {
      @machine.send(@worker, 1, 0)
      @machine.receive(@team)?.body else panic("a message was just sent")
    }
    :report => {
      @machine.supervise(@worker)
      @machine.exit(@machine.spawn(@worker))
      @machine.wait(@worker)?.pid else panic("its child has just ended")
    }
    :settings => @machine.host_name(@worker).size + @machine.now(@worker).micros()
  }
}

fn main() -> u8 {
  var scenes = [
    Scene.new("when small", max_pid: 8),
    Scene.new("when old", max_pid: default_max_pid),
  ]
  calls = Call.all.map(call => "{call}")
  slowdown.check(calls, scenes.map(scene => scene.name), exempt: [], (edit bench) => {
    for edit scene in scenes {
      for call in Call.all {
        label = slowdown.label(call.name, scene.name)
        bench.time(label, timing.inputs([call]), asked => scene.make(asked))
      }
    }
  })
}
