// Checks that a call takes about as long for a supervisor with half a million children or reports
// as for one with a few.
//
// Walking them, even 64 at a time, would be over 50 times slower.

import pidns { Machine, Options, Task, default_max_pid }
import extra/timing
import ./slowdown

const few = 64
const many = 500_000

type Call =
  | members
  | parent_of
  | replace_child
  | kill
  | teardown
  | exit_with_family
  | enter_with_family

// The children are the team's, oldest first.
type Scene { name: Text, machine: Machine<Int>, team: Task, children: Deque<Task> }

fn Scene.new(children: Int, reports: Int) -> Scene {
  var machine = Machine<Int>.new()
  team = machine.spawn_namespace(machine.root, Options { max_pid: default_max_pid })
  _ = machine.spawn_namespace(team)  // This job is the team's process 2.
  machine.supervise(team)
  for _ in 0..reports { machine.exit(machine.spawn(team)) }

  running = Deque.of(List.filled_by(children, _ => machine.spawn(team)))
  Scene { name: "with {children} children, {reports} reports", machine, team, children: running }
}

// Starts a supervisor that has one report to hand over, and returns it with its one child.
fn Scene.start_family(edit self) -> (Task, Task) {
  parent = @machine.spawn(@team)
  @machine.supervise(parent)
  @machine.exit(@machine.spawn(parent))
  (parent, @machine.spawn(parent))
}

fn Scene.take_reports(edit self, count: Int) -> Int {
  var total = 0
  for _ in 0..count {
    total += @machine.wait(@team)?.pid else panic("a child has just ended")
  }

  total
}

// Each call leaves as many children and reports. It returns a number so that it can't be dropped.
fn Scene.make(edit self, call: Call) -> Int {
  match call {
    :members => @machine.members(@team).size
    :parent_of => @machine.parent_of(@team, 2) else panic("the team started the job")
    :replace_child => {
      @children.push_back(@machine.spawn(@team))
      @machine.exit(@children.pop_front() else panic("a child was just added"))
      @take_reports(1)
    }
    :kill => {
      child = @machine.spawn(@team)
      @machine.kill(@team, @machine.pid_of(child, @team) else panic("a parent sees its child"))
      @take_reports(1)
    }
    :teardown => {
      @machine.exit(@machine.spawn_namespace(@team))
      @take_reports(1)
    }
    :exit_with_family | :enter_with_family => {
      (parent, child) = @start_family()
      if call == :enter_with_family { @machine.enter(parent, 2) }
      for task in [parent, child] { @machine.exit(task) }
      @take_reports(3)
    }
  }
}

fn main() -> u8 {
  var scenes = [Scene.new(few, few), Scene.new(many, few), Scene.new(few, many)]
  calls = Call.all.map(call => "{call}")

  // It has to list the children that are running.
  exempt = [slowdown.label(Call.members.name, scenes[1].name)]
  slowdown.check(calls, scenes.map(scene => scene.name), exempt, (edit bench) => {
    for edit scene in scenes {
      for call in Call.all {
        label = slowdown.label(call.name, scene.name)
        bench.time(label, timing.inputs([call]), asked => scene.make(asked))
      }
    }
  })
}
