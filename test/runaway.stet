// Checks that with the default options, a team's endless loop is soon refused, takes little memory,
// and leaves another team able to work.

import pidns { Machine, Problem, Task }
import tasks

// Naming needs about 50 MB, counting its lists' spare room, of which 8 are for the names. No other
// loop needs over 24 MB. Without the limits, each needs hundreds.
table Loop     | refusal: Problem      | megabytes: Size {
  spawning     | :out_of_numbers(1)    | 32
  nesting      | :too_deep             | 32
  naming       | :out_of_numbers(1)    | 64
  sending      | :too_much_mail(1)     | 32
  leaving_mail | :too_much_mail(1)     | 32
  not_reading  | :too_much_incoming(1) | 32
  not_waiting  | :out_of_numbers(1)    | 32
}

// Makes a job as deep as it can be, which ends with its reply to the admin unread.
fn leave_mail(edit machine: Machine<Int>, team: Task) {
  job = machine.spawn_namespace(team)
  var deepest = job
  for _ in 3..=32 { deepest = machine.spawn_namespace(deepest) }

  machine.send(machine.root, machine.pids(deepest)[0], 0)
  question = machine.receive(deepest) else panic("a message was just sent")
  machine.reply(deepest, question.return_address, 0)
  machine.exit(job)
}

// Keeps asking the admin, and never reads an answer.
fn keep_asking(edit machine: Machine<Int>, team: Task) {
  admin = machine.root
  machine.send(admin, machine.pids(team)[0], 0)
  greeting = machine.receive(team) else panic("a message was just sent")
  loop {
    machine.reply(team, greeting.return_address, 0)
    question = machine.receive(admin) else panic("a message was just sent")
    machine.reply(admin, question.return_address, 0)
  }
}

fn run_away(edit machine: Machine<Int>, team: Task, kind: Loop) {
  var deepest = team
  loop {
    match kind {
      :spawning => _ = machine.spawn(team)
      :nesting => deepest = machine.spawn_namespace(deepest)
      :naming => {
        machine.set_host_name(team, "x".repeat(255))
        _ = machine.spawn_namespace(team)
      }
      :sending => machine.send(team, 1, 0)
      :leaving_mail => leave_mail(edit machine, team)
      :not_reading => keep_asking(edit machine, team)
      :not_waiting => {
        machine.supervise(team)
        machine.exit(machine.spawn(team))
      }
    }
  }
}

fn share_a_machine(kind: Loop) {
  var machine = Machine<Int>.new()
  red = machine.spawn_namespace(machine.root)
  blue = machine.spawn_namespace(machine.root)
  run_away(edit machine, red, kind) catch problem {
    if problem != kind.refusal { fail problem }
  }

  worker = machine.spawn(machine.spawn_namespace(blue))
  machine.send(worker, 1, 0)
}

fn main() -> u8 {
  var code: u8 = 0
  for kind in Loop.all {
    tasks.isolated(
      limits: tasks.Limits { memory: kind.megabytes << 20 },
      () => share_a_machine(kind),
    ) catch problem {
      Log.line("broken by a team that keeps {kind}: {problem}")
      code = 1
    }
  }

  code
}
