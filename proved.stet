// The rules that take several calls to state. Their claims use only what an importer can, so that
// they don't lean on the package's own idea of what a namespace is.
//
// This file is only here for its proofs. It has no "pub module" line, so nobody can import it.

import ./pidns { Machine, Report, Task }

// A number that's translated to another task, and then back, is the same number.
pub proof fn a_round_trip_keeps_the_number(machine: Machine<Int>, pid: Int, from: Task, to: Task) {
  claim if machine.translate(pid, from, to) is some(theirs) {
    machine.translate(theirs, to, from) == pid
  }
}

// Whoever can see a task can see all that it sees, so a number can always be translated outward.
pub proof fn a_number_translates_outward(
  machine: Machine<Int>,
  pid: Int,
  inner: Task,
  outer: Task,
) {
  require machine.pid_of(inner, outer) is not none and machine.find(inner, pid) is not none

  claim machine.translate(pid, inner, outer) is not none
}

pub proof fn a_number_means_one_process(machine: Machine<Int>, a: Task, b: Task, viewer: Task) {
  claim if machine.pid_of(a, viewer) is some(pid) and machine.pid_of(b, viewer) == pid { a == b }
}

// Two teams that are started side by side can't name each other, or the task that started them.
pub fn start_two_teams(edit machine: Machine<Int>, admin: Task) -> (Task, Task) {
  claim if succeeds {
    (red, blue) = result
    machine.pid_of(red, viewer: blue) is none
      and machine.pid_of(blue, viewer: red) is none
      and machine.pid_of(admin, viewer: red) is none
      and machine.pid_of(red, viewer: admin) is not none
  }

  red = machine.spawn_namespace(admin)
  (red, machine.spawn_namespace(admin))
}

// When a first process exits, all that it could name ends. The other tasks keep their numbers for
// each other.
pub fn end_a_team(edit machine: Machine<Int>, first: Task) {
  proved require machine.pid_of(first, viewer: first) == 1

  claim succeeds
  claim every task: Task {
    was_inside = (old machine).pid_of(task, viewer: first) is not none
    machine.is_running(task) == ((old machine).is_running(task) and not was_inside)
  }

  claim every task: Task {
    every viewer: Task {
      if machine.is_running(task) and machine.is_running(viewer) {
        machine.pid_of(task, viewer) == (old machine).pid_of(task, viewer)
      }
    }
  }

  _ended = machine.exit(first)

  // This step keeps the search short.
  prove every task: Task {
    _ended.has(task) or machine.is_running(task) == (old machine).is_running(task)
  }

  // Only what it could see has ended.
  prove every task in _ended { (old machine).pid_of(task, viewer: first) is not none }
}

// A translated time is the same instant: it's as far from now on one clock as it was on the other.
pub proof fn a_deadline_is_as_far_off(machine: Machine<Int>, time: Moment, from: Task, to: Task) {
  claim if machine.translate_time(time, from, to) returns theirs {
    theirs.micros() - machine.now(to).micros() == time.micros() - machine.now(from).micros()
  }
}

// A new name is only seen by tasks that share the namespace, and so can name each other.
pub fn rename_a_team(edit machine: Machine<Int>, member: Task, name: Str, other: Task) {
  spec is_seen = (old machine).pid_of(other, viewer: member) is not none
  spec sees_back = (old machine).pid_of(member, viewer: other) is not none

  claim if succeeds and (old machine).host_name(other) returns was {
    machine.host_name(other) == if is_seen and sees_back { name } else { was }
  }

  machine.set_host_name(member, name)
}

// A supervisor whose new child is killed is never led to blame the wrong process.
pub fn lose_a_child(edit machine: Machine<Int>, supervisor: Task, killer: Task) -> Report? {
  claim if succeeds and result is some(report) {
    match report.killed_by {
      some(:process(pid)) => machine.find(supervisor, pid) == killer
      some(:ended(_)) => not machine.is_running(killer)
      some(:outside) => machine.pid_of(killer, viewer: supervisor) is none
      none => false
    }
  }

  // An earlier report would be about another child.
  if machine.wait(supervisor) is not none { return none }

  child = machine.spawn(supervisor)
  prove machine.notices(supervisor).is_empty() and machine.notices(child).is_empty()
  machine.kill(killer, try machine.pid_of(child, viewer: killer))
  prove every notice in machine.notices(supervisor) { notice.killer?.task == killer }
  machine.wait(supervisor)
}
