// How a process ends.
//
// `exit` and `kill` both call `end`, which chooses between `end_alone` and `tear_down`. Those go
// through the same stages:
//
// 1. Write the reports that are due, while the children still have their numbers.
// 2. Hand over the process's children and reports. A teardown leaves nobody to take them.
// 3. Disconnect all that end from their parents, and drop their reports and mail.
// 4. Remove them from the tree, which frees their numbers.
// 5. Post the reports, which hold some of those numbers again.

part of pidns

// Ends a task. If it's the first process of its namespace, then everything in that namespace and
// below it ends too. Returns all the tasks that ended, starting with this one. A code outside 0 to
// 255 is refused.
pub fn Machine.exit(edit self, task: Task, code: Int = 0) -> ignorable List<Task> fails Problem {
  claim if fails { identical(self, old self) }
  claim succeeds == ((old self).is_running(task) and 0 <= code <= 255)
  claim if succeeds { @ended(old self, task, result) }
  claim if succeeds {
    @told_parents(old self, processes.last_slot(task), :exit(code))
  }

  // A supervisor is never left without its child's code, under the number that it knew it by.
  claim if succeeds { @informed_parent(old self, task, :exit(code)) }

  // Whatever ends was within the task's sight.
  claim if succeeds {
    every other in result { (old self).pid_of(other, viewer: task) is not none }
  }

  slot = @running(task)
  cause = Cause.exit(ExitCode.of(code) else fail Problem.bad_exit_code)
  ended = @end(slot, cause)
  proof @know_parent_informed(old self, task, cause)
  ended
}

// The signal that can't be handled. It ends the process that the task knows by this number, as exit
// does. As in Linux, a task can't kill its own namespace's first process, so that one stray kill
// can't take down a whole team.
pub fn Machine.kill(edit self, task: Task, pid: Int) -> ignorable List<Task> fails Problem {
  claim if fails { identical(self, old self) }
  claim succeeds == ((old self).named(task, pid) is not none and pid != first_pid)
  claim if succeeds {
    (old self).named(task, pid) is some(victim) and @ended(old self, victim, result)
  }

  claim if succeeds {
    (old self).named(task, pid) is some(victim)
      and @told_parents(old self, processes.last_slot(victim), :kill(task))
  }

  // A supervisor is never left without a report that says who killed its child.
  claim if succeeds {
    (old self).named(task, pid) is some(victim) and @informed_parent(old self, victim, :kill(task))
  }

  // No other task is blamed for this kill.
  claim if succeeds {
    (old self).named(task, pid) is some(victim) and @blamed_only(old self, victim, task)
  }

  // Whatever ends was within the killer's sight.
  claim if succeeds {
    every other in result { (old self).can_see(task, other) }
  }

  victim = @named_by(@running(task), pid)
  if pid == first_pid { fail Problem.first_process_is_protected }
  spec child = @tree.processes.task_in(victim)
  ended = @end(victim, :kill(task))
  proof @know_parent_informed(old self, child, :kill(task))
  proof @know_who_is_blamed(old self, child, task)
  ended
}

// The victim is the process that the call names. It returns all the tasks that ended.
fn Machine.end(edit self, victim: Slot, cause: Cause) -> List<Task> {
  proved require @tree.processes.is_running(victim)

  claim @ended_only(old self, victim, result) and @told_parents(old self, victim, cause)

  if @tree.is_first(victim) { @tear_down(victim, cause) } else { @end_alone(victim, cause) }
}

// Ends a process that isn't the first of its namespace.
fn Machine.end_alone(edit self, victim: Slot, cause: Cause) -> List<Task> {
  proved require @tree.processes.is_running(victim) and not @tree.is_first_process(victim)

  claim @ended_only(old self, victim, result) and @told_parents(old self, victim, cause)

  due = @reports_due(victim, [victim], cause)
  @hand_over(victim)
  spec handed = self
  @disconnect([victim])
  proof @is_ready_after_handover(handed, old self, victim)
  spec ready = self
  ended: List<Task> = [@tree.remove_process(victim)]
  proof ready.know_removal(@tree, old self, victim, cause, due)
  spec (removed, posted) = (self, due)
  @post_reports(due)
  proof @know_ending(removed, ready, old self, victim, cause, posted, ended)
  ended
}

// Ends a first process, with everything in its namespace and below it.
fn Machine.tear_down(edit self, first: Slot, cause: Cause) -> List<Task> {
  proved require @tree.processes.is_running(first) and @tree.is_first_process(first)

  claim @ended_only(old self, first, result) and @told_parents(old self, first, cause)

  inside = @tree.slots_inside(first)
  due = @reports_due(first, inside, cause)
  @disconnect(inside)
  proof @is_ready_for_teardown(old self, first, inside)
  spec ready = self
  ended = @tree.remove_namespace(first, inside)
  proof ready.know_removal(@tree, old self, first, cause, due)
  spec (removed, posted) = (self, due)
  @post_reports(due)
  proof @know_ending(removed, ready, old self, first, cause, posted, ended)
  ended
}

// Takes these processes from their parents, and drops the reports and mail that wait for them.
fn Machine.disconnect(edit self, slots: [Slot]) {
  proved require every slot in slots { @tree.processes.is_running(slot) }

  claim @disconnected(old self, slots)

  @families.detach_all(slots)
  close_queues(edit @tree, edit @queues, slots)
  empty_inboxes(edit @inboxes, edit @allowances, slots)
  proof stay_related(@tree, old @tree, @families)
}

// The claims are written in terms of these definitions, which are never compiled.

// Whether a task has ended, with all that it could see if it was a first process, and every other
// is as it was. The list has each task that ended once, starting with this one.
spec fn Machine.ended(self, before: Machine<Body>, task: Task, listed: [Task]) -> Bool {
  listed.first() == task and listed.all_distinct(other => other) and every other: Task {
    if other == task or before.is_first(task) and before.can_see(task, other) {
      listed.has(other) and not @is_running(other)
    } else {
      not listed.has(other) and @keeps(before, other)
    }
  }
}

// Whether a victim has ended in that way, and nothing else has changed but parents and reports.
spec fn Machine.ended_only(self, before: Machine<Body>, victim: Slot, listed: [Task]) -> Bool {
  (before.tree.processes.occupant(victim) is some(task) and @ended(before, task, listed))
    and @tree.processes.follows(before.tree.processes)
    and @spared_the_rest(before)
}

spec fn Machine.spared_the_rest(self, before: Machine<Body>) -> Bool {
  @has_same_basics(before) and @allowances.has_same_terms(before.allowances) and every task: Task {
    if @is_running(task) {
      identical(@mail(task), before.mail(task)) and @supervises(task) == before.supervises(task)
    }
  }
}
