// Nested process namespaces for a simulated machine.
//
// A process has a number in its own namespace, and another in each one that encloses it. The host
// program holds a Task for each process, and passes it to say who is acting or looking. Simulated
// code only deals in numbers, which mean something only in the namespace of the task that uses
// them.

pub module

part endings, messages, supervisors, proofs/endings, proofs/messages, proofs/supervisors

import ./allowances { Account, Allowances, Postmark, Route, Terms }
import ./families { Families }
import ./src/clocks { MachineTime }
import ./src/numbers
import ./src/peaks { Peak }
import ./src/processes { NamespaceId, Number, Slot }
import ./src/reports { Killer, Notice, ReportQueues }
import ./tree { Tree }

// A process's number in one namespace, from 1 to 2^31 - 1.
pub type Pid = numbers.Pid

// A handle for a process, which finds nothing once the process has ended. Nothing ties it to one
// machine, so use it only with the machine that it came from.
pub type Task = processes.Task

// The number that a namespace's first process has there.
pub const first_pid = tree.first_pid

// The root's max_pid unless it's given, and no other namespace's. It's the same as the highest
// pid_max that Linux allows.
pub const default_max_pid = 1 << 22

// The defaults of every namespace but the root.
const default_nested_max_pid = 32_768
const default_mail_limit = 65_536

// In bytes. Each new namespace may get a copy of a name, so a long one would soon fill the memory.
const max_name_size = 255

// Why a call was refused. A call that fails has changed nothing.
pub type Problem =
  // The task that was to act has ended.
  | task_ended
  // No process that the task can see has that number.
  | no_such_process
  // A namespace's first process has to stay in it.
  | first_process_cannot_move
  // A namespace's first process can only be killed from an enclosing namespace.
  | first_process_is_protected
  // The namespace at this depth has no number that isn't in use or held. The root's depth is 0.
  | out_of_numbers(Size)
  // The machine's time is over 9,000 years from 1970, a clock is that far from the machine's, or a
  // translated time doesn't fit in a Moment.
  | time_out_of_range
  // The new namespace would be deeper than the machine's max_depth.
  | too_deep
  // The namespace at this depth around the sender has already sent max_mail unread messages.
  | too_much_mail(Size)
  // The namespace at this depth around the receiver already has max_incoming unread messages that
  // were sent from outside it.
  | too_much_incoming(Size)
  // Only a supervisor can wait.
  | not_a_supervisor
  // The supervisor has no report to take, and no running child to wait for.
  | no_children
  // The code is outside 0 to 255.
  | bad_exit_code
  // The new namespace's max_pid is outside 1 to 2^31 - 1, or a limit on mail is outside 0 to 2^56.
  | bad_limit
  // The host name that was given has more than 255 bytes.
  | name_too_long

Problem is Shown {
  fn text(self) -> Text {
    match self {
      :task_ended => "the task has ended"
      :no_such_process => "no such process"
      :first_process_cannot_move => "a namespace's first process can't enter another"
      :first_process_is_protected => "a namespace's first process can't be killed from inside it"
      :out_of_numbers(depth) => "the namespace at depth {depth} has no free number up to max_pid"
      :time_out_of_range => "the time or clock offset is too large to translate exactly"
      :too_deep => "the new namespace would be deeper than max_depth"
      :too_much_mail(depth) => "the namespace at depth {depth} has sent max_mail unread messages"
      :too_much_incoming(depth) =>
        "the namespace at depth {depth} has max_incoming unread messages from outside"
      :not_a_supervisor => "the task isn't a supervisor"
      :no_children => "the task has no children to wait for"
      :bad_exit_code => "an exit code has to be from 0 to 255"
      :bad_limit => "max_pid has to be from 1 to 2^31 - 1, and a limit on mail from 0 to 2^56"
      :name_too_long => "a host name can't have more than 255 bytes"
    }
  }
}

// The settings of a new namespace. They may come from simulated code, so their types allow any
// value, and spawn_namespace refuses those that are out of range.
pub data Options {
  // At most 255 bytes. If it's none, the namespace starts with a copy of the enclosing one's.
  host_name: Text? = none,
  // How far its clock is ahead of the enclosing namespace's. It may be negative.
  clock_offset: Duration = 0s,
  // The highest number, and so the most processes, counting those in namespaces nested below it
  // and those whose numbers are held for a report. It's 32,768 unless it's given.
  max_pid: Int = default_nested_max_pid,
  // The most unread messages that were sent from it and those below it, wherever they wait. Like
  // max_incoming, it's 65,536 unless it's given.
  max_mail: Int = default_mail_limit,
  // The most unread messages that were sent into it, or those below it, from outside it.
  max_incoming: Int = default_mail_limit,
}

// Body is the type of what its tasks send each other.
pub type Machine<Body: Owned> {
  // The first process of the root namespace.
  pub readonly root: Task,
  max_depth: Size,
  time: MachineTime,
  tree: Tree,
  // There's one for each slot.
  inboxes: List<Inbox<Body>>,
  allowances: Allowances,
  families: Families,
  queues: ReportQueues,
}
  claim @tree.is_valid()
  claim every task: Task { @levels(task).size - 1 <= @max_depth }
  // A free slot has no mail for the next process to find.
  claim @inboxes.size == @tree.processes.size()
  claim every slot: Slot {
    slot >= @inboxes.size
      or @tree.processes.is_running(slot)
      or @inboxes[slot].envelopes.items().is_empty()
  }
  claim is_counted(@inboxes, @allowances)
  // Only the root has no limits on mail.
  claim every task: Task {
    every depth, level in @levels(task) { (@allowances.terms(level) is none) == (depth == 0) }
  }
  claim are_related(@tree, @families)
  claim are_addressed(@tree, @queues)
  claim are_held(@tree, @queues)
  // No other call makes a supervisor, and none stops being one while it runs.
  claim every pub method except [supervise] {
    every task: Task {
      if @is_running(task) { @supervises(task) == (old self).supervises(task) }
    }
  }
  // No other call adds, moves or drops a report.
  claim every pub method except [enter, exit, kill, wait] { @queues.has_same_notices(old @queues) }
  // No other call changes a running task's parent.
  claim every pub method except [enter, exit, kill] {
    every slot: Slot {
      if (old @tree).processes.is_running(slot) {
        @families.parent_of(slot) == (old @families).parent_of(slot)
      }
    }
  }
  // No other call changes a limit on mail, or which namespaces a message counts against.
  claim every pub method except [spawn_namespace] { @allowances.has_same_terms(old @allowances) }
  // No other call starts or ends a task.
  claim every pub method except [spawn, spawn_namespace, exit, kill] {
    every task: Task { @is_running(task) == (old self).is_running(task) }
  }
  // No other call changes a running task's namespaces, numbers, host name or clock.
  claim every pub method except [enter, set_host_name] {
    every task: Task {
      if (old self).is_running(task) and @is_running(task) { @keeps(old self, task) }
    }
  }
  claim every pub method except [send, reply, receive] {
    every task: Task {
      if @is_running(task) { identical(@mail(task), (old self).mail(task)) }
    }
  }
  // No host name ever has more than 255 bytes, unless the machine was made with one that's as long.
  claim every pub method {
    every size: Int {
      if size >= 255 and (old self).names_fit_in(size) { @names_fit_in(size) }
    }
  }
  claim every pub method except [set_time] { @time == old @time }
  claim every pub method { @root == old @root and @max_depth == old @max_depth }
  // A task that has ended never runs again, whatever takes its slot or its numbers.
  claim every pub method {
    every task: Task {
      if (old self).has_ended(task) { @has_ended(task) }
    }
  }

// Makes a machine with a root namespace, and that namespace's first process. Its clock stands at
// the start of 1970 until set_time moves it. The root's depth is 0, and no namespace may be deeper
// than max_depth, whose default is Linux's limit.
pub fn Machine.new(
  host_name: Str = "localhost",
  max_pid: Pid = default_max_pid,
  max_depth: Size = 32,
) -> Machine<Body> {
  claim every task: Task { result.is_running(task) == (task == result.root) }
  claim result.levels(result.root).size == 1 and result.max_depth == max_depth
  claim result.name_of(result.root) == host_name.bytes and result.limit_of(result.root) == max_pid
  claim result.offset_of(result.root) == 0 and result.time == Moment.epoch()
  claim result.parent(result.root) is none and not result.supervises(result.root)

  new_tree = Tree.new(host_name, max_pid)
  Machine {
    root: new_tree.processes.task_in(tree.root_slot),
    max_depth,
    time: Moment.epoch(),
    tree: new_tree,
    inboxes: [Inbox {}],
    allowances: Allowances.new(),
    families: Families.new(),
    queues: ReportQueues.new(),
  }
}

// Starts a process in the parent's namespace.
pub fn Machine.spawn(edit self, parent: Task) -> Task fails Problem {
  claim if fails { identical(self, old self) }
  claim succeeds == (old self).can_spawn(parent)
  claim if succeeds { @added(old self, result) }
  claim if succeeds { @levels(result) == @levels(parent) and not @is_first(result) }
  claim if succeeds {
    @settings(result) == @settings(parent) and @parent(result) == parent
  }

  slot = @running(parent)
  @check_room(slot, 0)
  child = @tree.spawn(slot)
  add_inbox(edit @inboxes, child)
  @families.attach(child, slot)
  proof know_birth(@tree, @families, @queues, old @tree, old @families, child, slot)
  @tree.processes.task_in(child)
}

// Creates a namespace inside the parent's, and returns its first process.
pub fn Machine.spawn_namespace(edit self, parent: Task, options: Options = Options {}) -> Task
    fails Problem {
  claim if fails { identical(self, old self) }
  claim succeeds
    == ((old self).can_spawn(parent)
      and ((old self).offset_of(parent) + options.clock_offset.micros()).abs() <= 1 << 58
      and (old self).levels(parent).size <= @max_depth
      and 1 <= options.max_pid < 1 << 31
      and 0 <= options.max_mail <= 1 << 56
      and 0 <= options.max_incoming <= 1 << 56
      and (options.host_name?.size else 0) <= 255)
  claim if succeeds {
    @added(old self, result) and @is_first(result) and @parent(result) == parent
  }

  claim if succeeds {
    @levels(result).size == @levels(parent).size + 1
      and @levels(parent).is_prefix_of(@levels(result))
  }

  claim if succeeds {
    every task: Task { @can_see(result, task) == (task == result) }
  }

  claim if succeeds {
    @offset_of(result) == @offset_of(parent) + options.clock_offset.micros()
      and @name_of(result)
        == (if options.host_name is some(name) { name.bytes } else { @name_of(parent) })
      and @limit_of(result) == options.max_pid
  }

  // No earlier message counts against it, even if it has the id of a namespace that has ended.
  claim if succeeds {
    every id: NamespaceId {
      if id == @levels(result).last() {
        @allowances.terms(id)?.max_mail == options.max_mail
          and @allowances.terms(id)?.max_incoming == options.max_incoming
          and @unread(Account { level: id, direction: :outgoing }) == 0
          and @unread(Account { level: id, direction: :incoming }) == 0
      } else {
        @allowances.terms(id) == (old @allowances).terms(id)
      }
    }
  }

  slot = @running(parent)
  offset = clocks.nested_offset(@tree.offset(slot), options.clock_offset)
    else fail Problem.time_out_of_range

  // The new namespace always has room for its first process.
  @check_room(slot, 0)
  if @tree.depth(slot) >= @max_depth { fail Problem.too_deep }

  max_pid = Pid.of(options.max_pid) else fail Problem.bad_limit
  max_mail = Size.of(options.max_mail) else fail Problem.bad_limit
  max_incoming = Size.of(options.max_incoming) else fail Problem.bad_limit
  if options.host_name is some(name) { check_name(name) }

  first = @tree.spawn_namespace(slot, max_pid, options.host_name, offset)
  add_inbox(edit @inboxes, first)
  @families.attach(first, slot)
  proof know_birth(@tree, @families, @queues, old @tree, old @families, first, slot)
  home = @tree.processes.namespace(first)
  @allowances.grant(home, max_mail, max_incoming)
  proof is_counted_after_grant(@inboxes, @allowances, old @allowances, home)
  @tree.processes.task_in(first)
}

// Moves a task into the namespace of the process that it knows by this number. It keeps the numbers
// that it had, and gets one in each level that it passes. There's no way back out, since it can't
// name anything there. Its children and reports go to the first process of the namespace that it
// leaves. Entering its own namespace does nothing.
pub fn Machine.enter(edit self, task: Task, pid: Int) fails Problem {
  claim if fails { identical(self, old self) }
  claim succeeds == (old self).can_enter(task, pid)
  claim if succeeds {
    (old self).named(task, pid) is some(guide)
      and @levels(task) == (old self).levels(guide)
      and @settings(task) == (old self).settings(guide)
  }

  claim if succeeds { (old self).levels(task).is_prefix_of(@levels(task)) }
  claim every depth in 0..(old self).levels(task).size {
    @number_at(task, depth) == (old self).number_at(task, depth)
  }

  claim every other: Task { other == task or @keeps(old self, other) }
  claim if @levels(task).size == (old self).levels(task).size {
    identical(self, old self)
  } else {
    @handed_over(old self, processes.last_slot(task))
  }

  slot = @running(task)
  guide = @named_by(slot, pid)

  // Whatever a task can see at its own depth is in its own namespace.
  proof @tree.sees_only_inward(slot, guide)
  if @tree.depth(guide) == @tree.depth(slot) { return }
  if @tree.is_first(slot) { fail Problem.first_process_cannot_move }

  @check_room(guide, @tree.depth(slot) + 1)

  // This step keeps the search short.
  prove @tree.processes.occupant(guide) is some(inside)
    and @levels(inside) == @tree.levels(guide)
    and @levels(inside).size - 1 <= @max_depth

  @hand_over(slot)
  spec handed = self
  @tree.enter(slot, guide)
  proof know_move(@tree, handed.tree, @families, @queues, slot, guide)
  prove (old self).named(task, pid) is some(leader) and @levels(task) == (old self).levels(leader)
  prove every other: Task { other == task or @levels(other) == (old self).levels(other) }
}

pub fn Machine.is_running(self, task: Task) -> Bool { @slot_of(task) is not none }

// Returns the number that the viewer knows the task by, in constant time. It's none if the task is
// outside the viewer's namespace, or if either has ended.
pub fn Machine.pid_of(self, task: Task, viewer: Task) -> Pid? {
  claim (result is not none) == @can_see(viewer, task)
  claim if result is some(pid) { @named(viewer, pid) == task }
  claim if result is some(pid) { pid == @number_at(task, @levels(viewer).size - 1) }
  claim never panics
  claim terminates
  claim never allocates

  @tree.number_in(try @slot_of(viewer), try @slot_of(task))
}

// Returns the process that the viewer knows by this number, in constant time.
pub fn Machine.find(self, viewer: Task, pid: Int) -> Task? {
  claim result == @named(viewer, pid)
  claim if result is some(task) { @can_see(viewer, task) and @pid_of(task, viewer) == pid }
  claim never panics
  claim terminates
  claim never allocates

  @tree.processes.task_in(try @tree.owner(try @slot_of(viewer), pid))
}

// Turns a number that one task uses into the number that another uses for the same process, in
// constant time. It's none unless both can see that process.
pub fn Machine.translate(self, pid: Int, from: Task, to: Task) -> Pid? {
  claim result == if @find(from, pid) is some(task) { @pid_of(task, to) } else { none }
  claim never panics
  claim terminates
  claim never allocates

  @pid_of(try @find(from, pid), to)
}

// Returns the task's number in each namespace, from the root down to its own.
pub fn Machine.pids(self, task: Task) -> List<Pid> fails Problem {
  claim succeeds == @is_running(task)
  claim if succeeds { result.size == @levels(task).size }
  claim if succeeds {
    every viewer: Task {
      if @pid_of(task, viewer) is some(pid) { result.get(@levels(viewer).size - 1) == pid }
    }
  }

  claim never panics

  @tree.pids(@running(task))
}

// Returns the numbers of all the processes that the viewer can see, lowest first.
pub fn Machine.members(self, viewer: Task) -> List<Pid> fails Problem {
  claim succeeds == @is_running(viewer)
  claim if succeeds {
    every pid: Pid { result.has(pid) == (@named(viewer, pid) is not none) }
  }

  claim if succeeds {
    every i in 1..result.size { result[i - 1] < result[i] }
  }

  claim never panics

  @tree.members(@running(viewer))
}

pub fn Machine.host_name(self, viewer: Task) -> Str fails Problem {
  claim succeeds == @is_running(viewer)
  claim if succeeds {
    @settings(viewer) is some(settings) and result == settings.host_name
  }

  claim never panics

  @tree.host_name(@running(viewer))
}

// Renames the task's own namespace. Those around it and inside it keep their names. A name of more
// than 255 bytes is refused.
pub fn Machine.set_host_name(edit self, task: Task, name: Str) fails Problem {
  claim if fails { identical(self, old self) }
  claim succeeds == ((old self).is_running(task) and name.size <= 255)
  claim if succeeds {
    every other: Task {
      if (old self).can_see(task, other) and (old self).can_see(other, task) {
        @name_of(other) == name.bytes
          and @offset_of(other) == (old self).offset_of(other)
          and @limit_of(other) == (old self).limit_of(other)
      } else {
        @keeps(old self, other) and @settings(other) == (old self).settings(other)
      }
    }
  }

  claim every other: Task { @levels(other) == (old self).levels(other) }
  claim identical(@tree.processes, old @tree.processes)
  claim never panics

  slot = @running(task)
  check_name(name)
  proof @tree.only_neighbors_see_each_other(slot)
  @tree.rename(slot, name)
  proof stay_related(@tree, old @tree, @families)
  proof stay_addressed(@tree, old @tree, @queues)
}

// Sets the root namespace's clock. All the others move with it.
pub fn Machine.set_time(edit self, time: Moment) fails Problem {
  claim if fails { identical(self, old self) }
  claim succeeds == (time.micros().abs() <= 1 << 58)
  claim if succeeds { @time == time }
  claim never panics

  @time = MachineTime.of(time) else fail Problem.time_out_of_range
}

// Returns the time on the viewer's clock.
pub fn Machine.now(self, viewer: Task) -> Moment fails Problem {
  claim succeeds == @is_running(viewer)
  claim if succeeds { result.micros() == @time.micros() + @offset_of(viewer) }
  claim never panics

  clocks.reading(@time, @tree.offset(@running(viewer)))
}

// Turns a time on one task's clock, such as a deadline, into the same instant on another's.
pub fn Machine.translate_time(self, time: Moment, from: Task, to: Task) -> Moment fails Problem {
  spec exact = time.micros() - @offset_of(from) + @offset_of(to)

  claim if succeeds { result.micros() == exact }
  claim if fails {
    not @is_running(from) or not @is_running(to) or exact.abs() > 1 << 59
  }

  claim never panics

  clocks.translate(time, @tree.offset(@running(from)), @tree.offset(@running(to)))
    else fail Problem.time_out_of_range
}

fn Machine.slot_of(self, task: Task) -> Slot? {
  claim every slot: Slot { (result == slot) == (@tree.processes.occupant(slot) == task) }

  @tree.processes.slot_of(task)
}

fn Machine.running(self, task: Task) -> Slot fails Problem {
  @slot_of(task) else fail Problem.task_ended
}

// Every number that a task acts on is looked up here, in its own namespace's table.
fn Machine.named_by(self, actor: Slot, pid: Int) -> Slot fails Problem {
  proved require @tree.processes.is_running(actor)

  @tree.owner(actor, pid) else fail Problem.no_such_process
}

// Fails unless each namespace around a process, from a depth down, has a free number. Every level
// is checked before any number is reserved, so that there's never anything to undo.
fn Machine.check_room(self, slot: Slot, from_depth: Size) fails Problem {
  if @tree.first_full_depth(slot, from_depth) is some(depth) { fail Problem.out_of_numbers(depth) }
}

fn check_name(name: Str) fails Problem {
  if name.size > max_name_size { fail Problem.name_too_long }
}

// The claims are written in terms of these definitions, which are never compiled.

// The namespaces that a task is in, from the root down to its own. An ended task is in none.
spec fn Machine.levels(self, task: Task) -> [NamespaceId] {
  if @slot_of(task) is some(slot) { @tree.levels(slot) } else { [] }
}

// Whether a task is in the viewer's own namespace, or in one that's nested below it.
spec fn Machine.can_see(self, viewer: Task, task: Task) -> Bool {
  @levels(viewer).last() is some(view) and @levels(task).has(view)
}

// The task that has this number in the viewer's own namespace.
spec fn Machine.named(self, viewer: Task, pid: Int) -> Task? {
  view = @levels(viewer).last() else return none
  slot = @tree.holder(view, pid) else return none
  @tree.processes.occupant(slot)
}

// Whether the task is running, and every namespace that it's in has a number that names no process
// and isn't held.
spec fn Machine.can_spawn(self, task: Task) -> Bool {
  @is_running(task) and every level in @levels(task) { not @tree.is_full(level) }
}

// Whether the number names a process in the task's own namespace, or else one further in, with a
// free number at each level that the task would pass. A first process can't move.
spec fn Machine.can_enter(self, task: Task, pid: Int) -> Bool {
  guide = @named(task, pid) else return false
  @levels(guide) == @levels(task)
    or not @is_first(task) and every depth, level in @levels(guide) {
      depth < @levels(task).size or not @tree.is_full(level)
    }
}

spec fn Machine.number_at(self, task: Task, depth: Int) -> Int {
  @tree.processes.number_at(processes.last_slot(task), depth)
}

// Whether the task is number 1 in its own namespace.
spec fn Machine.is_first(self, task: Task) -> Bool {
  @is_running(task) and @number_at(task, @levels(task).size - 1) == first_pid
}

// The settings of the task's own namespace.
spec fn Machine.settings(self, task: Task) -> tree.Settings? {
  if @slot_of(task) is some(slot) { @tree.settings(slot) } else { none }
}

spec fn Machine.name_of(self, task: Task) -> [u8] {
  if @settings(task) is some(settings) { settings.host_name.bytes } else { [] }
}

spec fn Machine.names_fit_in(self, size: Int) -> Bool {
  every task: Task { @name_of(task).size <= size }
}

// How many microseconds the task's clock is ahead of the root's.
spec fn Machine.offset_of(self, task: Task) -> Int {
  if @settings(task) is some(settings) { settings.offset.micros() } else { 0 }
}

spec fn Machine.limit_of(self, task: Task) -> Int {
  if @settings(task) is some(settings) { settings.max_pid } else { 0 }
}

spec fn Machine.has_ended(self, task: Task) -> Bool {
  @tree.processes.has_started(task) and not @is_running(task)
}

// Whether a task is as it was: running or not, and with the same namespaces, numbers and settings.
spec fn Machine.keeps(self, before: Machine<Body>, task: Task) -> Bool {
  @is_running(task) == before.is_running(task)
    and (not @is_running(task) or @tree.keeps(before.tree, processes.last_slot(task)))
}

// Whether a task that has never run before is running, and every other is as it was.
spec fn Machine.added(self, before: Machine<Body>, task: Task) -> Bool {
  @is_running(task)
    and not before.tree.processes.has_started(task)
    and every other: Task { other == task or @keeps(before, other) }
}

spec fn Machine.has_same_basics(self, before: Machine<Body>) -> Bool {
  @root == before.root and @max_depth == before.max_depth and @time == before.time
}
