// Parents, and the reports that tell a supervisor how its children ended.

part of pidns

// From 0 to 255.
pub type ExitCode = reports.ExitCode

// How a child ended: :exited(code), :killed, or :torn_down if it was only because a first process
// did.
pub type Outcome = reports.Outcome

// It has the parent's number for the child (pid), its outcome, and when it ended on the parent's
// clock (ended_at).
pub type Report = reports.Report

// A report that has yet to join its parent's queue.
type DueReport { parent: Slot, notice: Notice }

// Returns the viewer's number for the parent of the process that it knows by this number, in
// constant time. It's none unless the viewer can see both.
pub fn Machine.parent_of(self, viewer: Task, pid: Int) -> Pid? {
  slot = try @slot_of(viewer)
  @tree.number_in(slot, try @families.parent(try @tree.owner(slot, pid)))
}

// Makes a task a supervisor for good. From then on it gets a report on each child that ends, and
// that child's numbers are held until it takes the report.
pub fn Machine.supervise(edit self, task: Task) fails Problem { @queues.open(@running(task)) }

// Takes a supervisor's oldest report, and frees the numbers that were held for it. It never blocks,
// and returns none if there's no report yet but a child is still running.
pub fn Machine.wait(edit self, task: Task) -> Report? fails Problem {
  slot = @running(task)
  if not @queues.is_open(slot) { fail Problem.not_a_supervisor }
  if take_report(edit @tree, edit @queues, slot) is some(report) { return report }
  if not @families.has_children(slot) { fail Problem.no_children }
  none
}

// Gives the children and reports of a process that's leaving its namespace to the first process.
fn Machine.hand_over(edit self, slot: Slot) {
  // Most processes have nothing to give, and finding the first process would slow their exits.
  if not @families.has_children(slot) and not @queues.is_open(slot) { return }

  first = @tree.first_process(slot)
  @families.hand_over(slot, first)
  if @queues.is_open(first) {
    @queues.hand_over(slot, first)
  } else {
    drop_reports(edit @tree, edit @queues, slot)
  }
}

// Returns the reports on the processes that are about to end with a victim, lowest pid first. Those
// that entered its namespace may be in another order there than they are to their parents.
fn Machine.reports_due(self, victim: Slot, slots: [Slot], outcome: Outcome) -> List<DueReport> {
  var due = List<DueReport>()
  for child in slots {
    if @report_due(victim, child, outcome) is some(item) { due.push(item) }
  }

  // Most exits have nothing to sort, and would still pay for the call.
  if due.size > 1 { due.sort_by(item => item.notice.report.pid) }
  due
}

fn Machine.report_due(self, victim: Slot, child: Slot, outcome: Outcome) -> DueReport? {
  parent = try @families.parent(child)
  if not @queues.is_open(parent) { return none }

  // In a teardown, a parent that's inside the namespace ends too.
  if child != victim and @tree.number_in(victim, parent) is not none { return none }

  report = Report {
    pid: @tree.processes.number(child, @tree.depth(parent)),
    outcome: if child == victim { outcome } else { :torn_down },
    ended_at: clocks.reading(@time, @tree.offset(parent)),
  }

  DueReport { parent, notice: Notice { report, held: @tree.numbers_down_to(parent, child) } }
}

fn post_reports(edit tree: Tree, edit queues: ReportQueues, take due: List<DueReport>) {
  for item in take due {
    tree.hold(item.notice.held)
    queues.push(item.parent, take item.notice)
  }
}

// Every report that's taken or dropped leaves here, and so stops holding its numbers.
fn take_report(edit tree: Tree, edit queues: ReportQueues, slot: Slot) -> Report? {
  notice = try queues.take_oldest(slot)
  tree.release_held(notice.held)
  notice.report
}

fn drop_reports(edit tree: Tree, edit queues: ReportQueues, slot: Slot) {
  while take_report(edit tree, edit queues, slot) is not none {}
}
