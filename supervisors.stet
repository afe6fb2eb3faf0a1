// Parents, and the reports that tell a supervisor how its children ended.

part of pidns

// From 0 to 255.
pub type ExitCode = reports.ExitCode

// How a child ended: :exited(code), :killed, or :torn_down if it was only because a first process
// did.
pub type Outcome = reports.Outcome

pub data Report {
  // The supervisor's number for the child.
  pid: Pid,
  outcome: Outcome,
  // When the child ended, on the supervisor's clock.
  ended_at: Moment,
  // Who killed the child, or the first process that it was torn down with. It's none after an exit.
  killed_by: Sender?,
}

// The call that ends a process. A kill has the task that called it.
type Cause = exit(ExitCode) | kill(Task)

fn Cause.outcome(self) -> Outcome {
  match self {
    :exit(code) => :exited(code)
    :kill(_) => :killed
  }
}

// A report that has yet to join its parent's queue.
type DueReport { parent: Slot, notice: Notice, child: ProofOnly<Slot> }

// Returns the viewer's number for the parent of the process that it knows by this number, in
// constant time. It's none unless the viewer can see both.
pub fn Machine.parent_of(self, viewer: Task, pid: Int) -> Pid? {
  claim result
    == if @find(viewer, pid) is some(child) and @parent(child) is some(parent) {
      @pid_of(parent, viewer)
    } else {
      none
    }

  claim never panics
  claim terminates
  claim never allocates

  slot = try @slot_of(viewer)
  @tree.number_in(slot, try @families.parent(try @tree.owner(slot, pid)))
}

// Makes a task a supervisor for good. From then on it gets a report on each child that ends, and
// that child's numbers are held until it takes the report.
pub fn Machine.supervise(edit self, task: Task) fails Problem {
  claim if fails { identical(self, old self) }
  claim succeeds == @is_running(task)
  claim if succeeds {
    every other: Task {
      @supervises(other) == (other == task or (old self).supervises(other))
    }
  }

  @queues.open(@running(task))
}

// Takes a supervisor's oldest report, and frees the numbers that were held for it. It never blocks,
// and returns none if there's no report yet but a child is still running.
pub fn Machine.wait(edit self, task: Task) -> Report? fails Problem {
  spec waiting = (old self).notices(task)

  claim if fails { identical(self, old self) }
  claim succeeds == (@supervises(task) and (waiting.size > 0 or @has_running_child(task)))
  claim every other: Task {
    other == task or @notices(other) == (old self).notices(other)
  }

  claim if succeeds {
    if result is some(report) {
      waiting.size > 0
        and @shows_notice(report, waiting[0], task)
        and @notices(task) == waiting[1..]
    } else {
      waiting.is_empty() and identical(self, old self)
    }
  }

  // A supervisor is never told that a number has ended when it's another process's by now.
  claim if succeeds and result is some(report) { @named(task, report.pid) is none }

  slot = @running(task)
  if not @queues.is_open(slot) { fail Problem.not_a_supervisor }
  proof @know_waiting(task, slot)
  oldest = take_report(edit @tree, edit @queues, slot)
  proof stay_related(@tree, old @tree, @families)
  if oldest is none and not @families.has_children(slot) { fail Problem.no_children }

  notice = try oldest

  // The killer is only translated now, since it may have ended or entered this namespace meanwhile.
  killed_by = notice.killer.map(killer => @identify(killer.task, killer.pid, slot))
  Report { pid: notice.pid, outcome: notice.outcome, ended_at: notice.ended_at, killed_by }
}

// Gives the children and reports of a process that's leaving its namespace to the first process.
fn Machine.hand_over(edit self, slot: Slot) {
  proved require @tree.processes.is_running(slot) and not @tree.is_first_process(slot)

  claim @changed_only_reports(old self) and @handed_over(old self, slot)
  claim @queues.notices(slot).is_empty()
    and every child: Slot { @families.parent_of(child) != slot }

  proof @tree.know_first(slot)

  // Most processes have nothing to give, and finding the first process would slow their exits.
  if not @families.has_children(slot) and not @queues.is_open(slot) { return }

  first = @tree.first_process(slot)
  @families.hand_over(slot, first)
  if @queues.is_open(first) {
    @queues.hand_over(slot, first)
  } else {
    drop_reports(edit @tree, edit @queues, slot)
  }

  proof stay_related_after_adoption(old @tree, @families, old @families, slot, first)
  proof stay_related(@tree, old @tree, @families)
}

// Returns the reports on the processes that are about to end with a victim, lowest pid first. Those
// that entered its namespace may be in another order there than they are to their parents.
fn Machine.reports_due(self, victim: Slot, slots: [Slot], cause: Cause) -> List<DueReport> {
  proved require @tree.processes.is_running(victim) and @tree.lists_ending(victim, slots)

  claim @lists_due(victim, cause, result)

  var due = List<DueReport>()
  for at, child in slots {
    invariant every item in due {
      slots[..at].has(item.child)
        and @is_report_on(item.notice, item.child, item.parent, victim, cause)
    }

    invariant due.all_distinct(item => item.child)
    invariant every passed in slots[..at] {
      @recipient(victim, passed) is none or any item in due { item.child == passed }
    }

    if @report_due(victim, child, cause) is some(item) { due.push(item) }
  }

  // Most exits have nothing to sort, and would still pay for the call.
  if due.size > 1 { due.sort_by(item => item.notice.pid) }
  due
}

fn Machine.report_due(self, victim: Slot, child: Slot, cause: Cause) -> DueReport? {
  proved require @tree.processes.is_running(victim) and @tree.ends_with(victim, child)

  claim if result is some(item) {
    item.child == child and @is_report_on(item.notice, child, item.parent, victim, cause)
  } else {
    @recipient(victim, child) is none
  }

  parent = try @families.parent(child)
  if not @queues.is_open(parent) { return none }

  // In a teardown, a parent that's inside the namespace ends too.
  if child != victim and @tree.number_in(victim, parent) is not none { return none }

  notice = Notice {
    pid: @tree.processes.number(child, @tree.depth(parent)),
    outcome: if child == victim { cause.outcome() } else { :torn_down },
    ended_at: clocks.reading(@time, @tree.offset(parent)),
    killer: @killer_seen_by(parent, cause),
    held: @tree.numbers_down_to(parent, child),
  }

  DueReport { parent, notice, child: proof_only(child) }
}

fn Machine.killer_seen_by(self, parent: Slot, cause: Cause) -> Killer? {
  :kill(task) = cause else return none
  Killer { task, pid: @pid_of(task, viewer: @tree.processes.task_in(parent)) }
}

fn Machine.post_reports(edit self, take due: List<DueReport>) {
  proved require @can_post(due)

  claim @posted(old self, old due)

  for at, item in take due {
    invariant @posted(old self, (old due)[..at])

    @post_report(item.parent, take item.notice)
  }
}

fn Machine.post_report(edit self, parent: Slot, take notice: Notice) {
  proved require is_addressed(notice, @tree.levels(parent))

  claim @changed_only_reports(old self) and identical(@families, old @families)
  claim @queues.changed_only(old @queues, parent)
  claim @queues.notices(parent) == (old @queues).notices(parent) + [notice]

  @tree.hold(notice.held)
  @queues.push(parent, notice)
  proof stay_related(@tree, old @tree, @families)
}

// Every report that's taken or dropped leaves here, and so stops holding its numbers.
fn take_report(edit tree: Tree, edit queues: ReportQueues, slot: Slot) -> Notice? {
  proved require are_in_step(tree, queues)

  spec waiting = (old queues).notices(slot)

  claim are_in_step(tree, queues)
  claim tree.changed_only_holds(old tree) and queues.changed_only(old queues, slot)
  claim if result is some(notice) {
    waiting.size > 0 and notice == waiting[0] and queues.notices(slot) == waiting[1..]
  } else {
    waiting.is_empty() and identical(tree, old tree) and identical(queues, old queues)
  }

  notice = try queues.take_oldest(slot)
  tree.release_held(notice.held)
  notice
}

fn drop_reports(edit tree: Tree, edit queues: ReportQueues, slot: Slot) {
  proved require are_in_step(tree, queues)

  claim are_in_step(tree, queues) and queues.notices(slot).is_empty()
  claim tree.changed_only_holds(old tree) and queues.changed_only(old queues, slot)

  while take_report(edit tree, edit queues, slot) is not none {}
}

fn close_queues(edit tree: Tree, edit queues: ReportQueues, slots: [Slot]) {
  proved require are_in_step(tree, queues)

  claim are_in_step(tree, queues) and tree.changed_only_holds(old tree)
  claim are_closed(queues, old queues, slots)

  for slot in slots {
    drop_reports(edit tree, edit queues, slot)
    queues.close(slot)
  }
}

// The claims are written in terms of these definitions, which are never compiled.

// Whether each child and its parent are running, and the parent can see the child and outlive it.
spec fn are_related(tree: Tree, families: Families) -> Bool {
  opaque

  claim if result { families.size() == tree.processes.size() }

  families.size() == tree.processes.size() and every child: Slot {
    if families.parent_of(child) is some(parent) { may_be_parent(tree, parent, child) }
  }
}

spec fn may_be_parent(tree: Tree, parent: Slot, child: Slot) -> Bool {
  tree.processes.is_running(parent)
    and tree.processes.is_running(child)
    and tree.sees(parent, child)
    and not tree.ends_with(child, parent)
}

// Whether only running processes have queues, and each report is for the namespace where it waits.
spec fn are_addressed(tree: Tree, queues: ReportQueues) -> Bool {
  opaque
  every slot: Slot {
    (tree.processes.is_running(slot) or not queues.has_queue(slot))
      and every notice in queues.notices(slot) { is_addressed(notice, tree.levels(slot)) }
  }
}

// Whether a notice holds one number at each of these levels, and the last is its report's.
spec fn is_addressed(notice: Notice, levels: [NamespaceId]) -> Bool {
  opaque
  notice.held.size == levels.size
    and notice.held.last()?.pid == notice.pid
    and every depth, number in notice.held { number.level == levels[depth] }
}

// Whether each held number belongs to exactly one waiting report, and no other belongs to any.
spec fn are_held(tree: Tree, queues: ReportQueues) -> Bool {
  opaque
  every number: Number { queues.holding(number) == Int(tree.is_held(number)) }
}

spec fn Machine.parent(self, task: Task) -> Task? {
  slot = @slot_of(task) else return none
  parent = @families.parent_of(slot) else return none
  @tree.processes.occupant(parent)
}

spec fn Machine.has_running_child(self, task: Task) -> Bool {
  any child: Task { @parent(child) == task }
}

spec fn Machine.supervises(self, task: Task) -> Bool {
  @slot_of(task) is some(slot) and @queues.has_queue(slot)
}

// A task's waiting reports, oldest first.
internal spec fn Machine.notices(self, task: Task) -> [Notice] {
  if @slot_of(task) is some(slot) { @queues.notices(slot) } else { [] }
}

// Whether a report is this notice, with its killer in the supervisor's numbers.
spec fn Machine.shows_notice(self, report: Report, notice: Notice, supervisor: Task) -> Bool {
  report.pid == notice.pid
    and report.outcome == notice.outcome
    and report.ended_at == notice.ended_at
    and match (report.killed_by, notice.killer) {
      (none, none) => true
      (some(:process(pid)), some(killer)) => @named(supervisor, pid) == killer.task
      (some(:ended(pid)), some(killer)) => not @is_running(killer.task) and killer.pid == pid
      (some(:outside), some(killer)) =>
        not @can_see(supervisor, killer.task) and (@is_running(killer.task) or killer.pid is none)
      else => false
    }
}

// Who takes over from a process that leaves its namespace.
spec fn Machine.heir(self, leaver: Slot) -> Slot? {
  @tree.holder(@tree.processes.home_of(leaver), first_pid)
}

// The parent that a child should have once a process has left its namespace.
spec fn Machine.parent_after(self, leaver: Slot, child: Slot) -> Slot? {
  if @families.parent_of(child) == leaver { @heir(leaver) } else { @families.parent_of(child) }
}

// The reports that a slot should have once a process has left its namespace.
spec fn Machine.notices_after(self, leaver: Slot, slot: Slot) -> [Notice] {
  if slot == leaver { return [] }
  if @heir(leaver) != slot or not @queues.has_queue(slot) { return @queues.notices(slot) }
  @queues.notices(slot) + @queues.notices(leaver)
}

spec fn Machine.handed_over(self, before: Machine<Body>, leaver: Slot) -> Bool {
  every slot: Slot {
    @families.parent_of(slot) == before.parent_after(leaver, slot)
      and @queues.notices(slot) == before.notices_after(leaver, slot)
  }
}

// The supervisor that should get a report on a child if a victim ends now.
spec fn Machine.recipient(self, victim: Slot, child: Slot) -> Slot? {
  opaque
  parent = @families.parent_of(child) else return none
  outlives_it = @tree.ends_with(victim, child) and not @tree.ends_with(victim, parent)
  if outlives_it and @queues.has_queue(parent) { parent } else { none }
}

// Whether a parent should get this notice about a child, if this call ends a victim now.
spec fn Machine.is_report_on(
  self,
  notice: Notice,
  child: Slot,
  parent: Slot,
  victim: Slot,
  cause: Cause,
) -> Bool {
  opaque
  @recipient(victim, child) == parent
    and notice.pid == @tree.processes.number_at(child, @tree.levels(parent).size - 1)
    and (@tree.processes.occupant(parent) is some(viewer)
      and @gives_cause(notice, viewer, cause, child == victim))
    and (@tree.settings(parent) is some(settings)
      and notice.ended_at.micros() == @time.micros() + settings.offset.micros())
    and @tree.lists_numbers(parent, child, notice.held)
}

// Whether a notice says how its child ended, and who killed it, in the parent's present numbers.
spec fn Machine.gives_cause(
  self,
  notice: Notice,
  parent: Task,
  cause: Cause,
  is_victim: Bool,
) -> Bool {
  opaque
  match cause {
    :exit(code) => notice.outcome
        == (if is_victim { Outcome.exited(code) } else { Outcome.torn_down })
      and notice.killer is none
    :kill(task) => notice.outcome == (if is_victim { Outcome.killed } else { Outcome.torn_down })
      and notice.killer is some(killer)
      and killer.task == task
      and if killer.pid is some(pid) {
        @named(parent, pid) == task
      } else {
        not @can_see(parent, task)
      }
  }
}

// Whether these are all the notices that a parent should get, each once, and lowest pid first.
spec fn Machine.are_due(self, notices: [Notice], parent: Slot, victim: Slot, cause: Cause) -> Bool {
  opaque
  (every notice in notices {
    any child: Slot { @is_report_on(notice, child, parent, victim, cause) }
  })
    and (every child: Slot {
      @recipient(victim, child) != parent
        or any notice in notices { @is_report_on(notice, child, parent, victim, cause) }
    })
    and every i in 0..notices.size {
      every j in 0..i { notices[j].pid < notices[i].pid }
    }
}

// Whether each process that outlived a victim has the right parent, and has its earlier reports,
// then any that it took over, and then those that it was due.
spec fn Machine.told_parents(self, before: Machine<Body>, victim: Slot, cause: Cause) -> Bool {
  opaque
  every slot: Slot {
    (earlier, all) = (before.notices_after(victim, slot), @queues.notices(slot))
    if @tree.processes.is_running(slot) {
      @families.parent_of(slot) == before.parent_after(victim, slot)
        and earlier.is_prefix_of(all)
        and before.are_due(all[earlier.size..], slot, victim, cause)
    }
  }
}

// Whether a child's parent has a report on it with this cause, if that parent was a supervisor.
spec fn Machine.informed_parent(self, before: Machine<Body>, child: Task, cause: Cause) -> Bool {
  opaque
  parent = before.parent(child) else return true
  not before.supervises(parent) or any notice in @notices(parent) {
    before.named(parent, notice.pid) == child and before.gives_cause(notice, parent, cause, true)
  }
}

// Whether each report names this killer, unless it was already waiting there or for the victim.
spec fn Machine.blamed_only(self, before: Machine<Body>, victim: Task, killer: Task) -> Bool {
  opaque
  every task: Task {
    every notice in @notices(task) {
      notice.killer?.task == killer
        or before.notices(task).has(notice)
        or before.notices(victim).has(notice)
    }
  }
}
