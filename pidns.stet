// Nested process namespaces for a simulated machine.
//
// A process has a number in its own namespace, and another in each one that encloses it. The host
// program holds a Task for each process, and passes it to say who is acting or looking. Simulated
// code only deals in numbers, which mean something only in the namespace of the task that uses
// them.

pub module

part messages

import ./src/clocks { MachineTime, Offset }
import ./src/numbers { NumberTable }
import ./src/processes { NamespaceId, ProcessTable, Slot }

// A process's number in one namespace, from 1 to 2^31 - 1.
pub type Pid = numbers.Pid

// A handle for a process, which finds nothing once the process has ended. Nothing ties it to one
// machine, so use it only with the machine that it came from.
pub type Task = processes.Task

// The number that a namespace's first process has there.
pub const first_pid = 1

// The same as the highest pid_max that Linux allows.
pub const default_max_pid = 1 << 22

// Why a call was refused. A call that fails has changed nothing.
pub type Problem =
  // The task that was to act has ended.
  | task_ended
  // No process that the task can see has that number.
  | no_such_process
  // A namespace's first process has to stay in it.
  | first_process_cannot_move
  // A namespace's first process can only be killed from an enclosing namespace.
  | first_process_is_protected
  // The namespace at this depth has used all of its numbers. The root's depth is 0.
  | out_of_numbers(Size)
  // The machine's time is over 9,000 years from 1970, a clock is that far from the machine's, or a
  // translated time doesn't fit in a Moment.
  | time_out_of_range

Problem is Shown {
  fn text(self) -> Text {
    match self {
      :task_ended => "the task has ended"
      :no_such_process => "no such process"
      :first_process_cannot_move => "a namespace's first process can't enter another"
      :first_process_is_protected => "a namespace's first process can't be killed from inside it"
      :out_of_numbers(depth) => "the namespace at depth {depth} has no free number up to max_pid"
      :time_out_of_range => "the time or clock offset is too large to translate exactly"
    }
  }
}

// The settings of a new namespace.
pub data Options {
  // If it's none, the namespace starts with a copy of the enclosing one's.
  host_name: Text? = none,
  // How far its clock is ahead of the enclosing namespace's. It may be negative.
  clock_offset: Duration = 0s,
  // The highest number, and so the most processes, counting those in namespaces nested below it.
  max_pid: Pid = default_max_pid,
}

type Namespace {
  // The namespaces that enclose this one, from the root down, and then this one. Indexing it by
  // depth tells in one step whether another namespace encloses this one.
  path: List<NamespaceId>,
  // Every process in this namespace or below it.
  numbers: NumberTable,
  host_name: Text,
  // The sum of the offsets along the path, so that reading the clock takes one step.
  offset: Offset,
}

// Body is the type of what its tasks send each other.
pub type Machine<Body: Owned> {
  // The first process of the root namespace.
  pub readonly root: Task,
  time: MachineTime,
  processes: ProcessTable,
  namespaces: List<Namespace?>,
  spare_namespaces: List<NamespaceId> = [],
  // Each slot's waiting messages, oldest first.
  inboxes: List<Deque<Envelope<Body>>>,
}

// Makes a machine with a root namespace, and that namespace's first process. Its clock stands at
// the start of 1970 until set_time moves it.
pub fn Machine.new(host_name: Str = "localhost", max_pid: Pid = default_max_pid) -> Machine<Body> {
  root = Namespace { path: [0], numbers: NumberTable.new(max_pid), host_name, offset: 0s }
  var table = ProcessTable.new()
  slot = table.add(0)
  var machine = Machine<Body> {
    root: table.task_in(slot),
    time: Moment.epoch(),
    processes: table,
    namespaces: [root],
    inboxes: [Deque()],
  }

  machine.reserve_numbers(slot, 0)
  machine
}

// Starts a process in the parent's namespace.
pub fn Machine.spawn(edit self, parent: Task) -> Task fails Problem {
  claim if fails { identical(self, old self) }
  claim succeeds == (old self).can_spawn(parent)

  home = @processes.namespace(@running(parent))
  @check_room(home, 0)
  @start_process(home)
}

// Creates a namespace inside the parent's, and returns its first process.
pub fn Machine.spawn_namespace(edit self, parent: Task, options: Options = Options {}) -> Task
    fails Problem {
  claim if fails { identical(self, old self) }
  claim if options.clock_offset == 0s { succeeds == (old self).can_spawn(parent) }

  outer = @processes.namespace(@running(parent))
  offset = clocks.nested_offset(@namespace(outer).offset, options.clock_offset)
    else fail Problem.time_out_of_range

  // The new namespace always has room for its first process.
  @check_room(outer, 0)
  @start_process(@add_namespace(outer, options, offset))
}

// Moves a task into the namespace of the process that it knows by this number. It keeps the numbers
// that it had, and gets one in each level that it passes. There's no way back out, since it can't
// name anything there. Entering its own namespace does nothing.
pub fn Machine.enter(edit self, task: Task, pid: Int) fails Problem {
  claim if fails { identical(self, old self) }

  slot = @running(task)
  destination = @processes.namespace(@named_by(slot, pid))
  if destination == @processes.namespace(slot) { return }
  if @is_first(slot) { fail Problem.first_process_cannot_move }

  first_new_depth = @home(slot).depth() + 1
  @check_room(destination, first_new_depth)
  @processes.move(slot, destination)
  @reserve_numbers(slot, first_new_depth)
}

// Ends a task. If it's the first process of its namespace, then everything in that namespace and
// below it ends too. Returns all the tasks that ended, starting with this one.
pub fn Machine.exit(edit self, task: Task) -> ignorable List<Task> fails Problem {
  claim if fails { identical(self, old self) }

  @end(@running(task))
}

// The signal that can't be handled. It ends the process that the task knows by this number, as exit
// does. As in Linux, a task can't kill its own namespace's first process, so that one stray kill
// can't take down a whole team.
pub fn Machine.kill(edit self, task: Task, pid: Int) -> ignorable List<Task> fails Problem {
  claim if fails { identical(self, old self) }

  victim = @named_by(@running(task), pid)
  if pid == first_pid { fail Problem.first_process_is_protected }
  @end(victim)
}

pub fn Machine.is_running(self, task: Task) -> Bool { @processes.slot_of(task) is not none }

// Returns the number that the viewer knows the task by, in constant time. It's none if the task is
// outside the viewer's namespace, or if either has ended.
pub fn Machine.pid_of(self, task: Task, viewer: Task) -> Pid? {
  claim never allocates

  view = @processes.namespace(try @processes.slot_of(viewer))
  @number_in(view, try @processes.slot_of(task))
}

// Returns the process that the viewer knows by this number, in constant time.
pub fn Machine.find(self, viewer: Task, pid: Int) -> Task? {
  claim never allocates

  view = @processes.namespace(try @processes.slot_of(viewer))
  @processes.task_in(try @namespace(view).numbers.owner(pid))
}

// Turns a number that one task uses into the number that another uses for the same process, in
// constant time. It's none unless both can see that process.
pub fn Machine.translate(self, pid: Int, from: Task, to: Task) -> Pid? {
  claim never allocates

  @pid_of(try @find(from, pid), to)
}

// Returns the task's number in each namespace, from the root down to its own.
pub fn Machine.pids(self, task: Task) -> List<Pid> fails Problem {
  slot = @running(task)
  List.filled_by(@home(slot).path.size, depth => @processes.number(slot, depth))
}

// Returns the numbers of all the processes that the viewer can see, lowest first.
pub fn Machine.members(self, viewer: Task) -> List<Pid> fails Problem {
  @home(@running(viewer)).numbers.in_use()
}

pub fn Machine.host_name(self, viewer: Task) -> Str fails Problem {
  @home(@running(viewer)).host_name
}

// Renames the task's own namespace. Those around it and inside it keep their names.
pub fn Machine.set_host_name(edit self, task: Task, name: Str) fails Problem {
  claim if fails { identical(self, old self) }

  slot = @running(task)
  @home(slot).host_name = name
}

// Sets the root namespace's clock. All the others move with it.
pub fn Machine.set_time(edit self, time: Moment) fails Problem {
  claim if fails { identical(self, old self) }

  @time = MachineTime.of(time) else fail Problem.time_out_of_range
}

// Returns the time on the viewer's clock.
pub fn Machine.now(self, viewer: Task) -> Moment fails Problem {
  clocks.reading(@time, @home(@running(viewer)).offset)
}

// Turns a time on one task's clock, such as a deadline, into the same instant on another's.
pub fn Machine.translate_time(self, time: Moment, from: Task, to: Task) -> Moment fails Problem {
  clocks.translate(time, @home(@running(from)).offset, @home(@running(to)).offset)
    else fail Problem.time_out_of_range
}

fn Machine.running(self, task: Task) -> Slot fails Problem {
  @processes.slot_of(task) else fail Problem.task_ended
}

// Every number that a task acts on is looked up here, in its own namespace's table.
fn Machine.named_by(self, actor: Slot, pid: Int) -> Slot fails Problem {
  @home(actor).numbers.owner(pid) else fail Problem.no_such_process
}

fn Machine.namespace(self, id: NamespaceId) -> edit Namespace {
  @namespaces[id] else panic("a namespace lasts as long as any process inside it")
}

// The innermost namespace that a process is in.
fn Machine.home(self, slot: Slot) -> edit Namespace { @namespace(@processes.namespace(slot)) }

fn Namespace.depth(self) -> Size { @path.size - 1 }

fn Machine.is_first(self, slot: Slot) -> Bool {
  @processes.number(slot, @home(slot).depth()) == first_pid
}

fn Machine.number_in(self, view: NamespaceId, slot: Slot) -> Pid? {
  depth = @namespace(view).depth()
  if @home(slot).path.get(depth) == view { @processes.number(slot, depth) } else { none }
}

// Fails unless each namespace on the path to this one, from a depth down, has a free number. Every
// level is checked before any number is reserved, so that there's never anything to undo.
fn Machine.check_room(self, id: NamespaceId, from_depth: Size) fails Problem {
  path = @namespace(id).path
  for depth in from_depth..path.size {
    if @namespace(path[depth]).numbers.is_full() { fail Problem.out_of_numbers(depth) }
  }
}

fn Machine.start_process(edit self, home: NamespaceId) -> Task {
  slot = @processes.add(home)
  if slot == @inboxes.size { @inboxes.push(Deque()) }
  @reserve_numbers(slot, 0)
  @processes.task_in(slot)
}

// Numbers a process at each level from a depth down to its own. check_room has to come first.
fn Machine.reserve_numbers(edit self, slot: Slot, from_depth: Size) {
  home = @processes.namespace(slot)
  for depth in from_depth..@namespace(home).path.size {
    level = @namespace(home).path[depth]
    pid = @namespace(level).numbers.reserve(slot)
    @processes.add_number(slot, depth, pid)
  }
}

fn Machine.add_namespace(
  edit self,
  outer: NamespaceId,
  options: Options,
  offset: Offset,
) -> NamespaceId {
  id = @spare_namespaces.pop() else {
    @namespaces.push(none)
    u32(@namespaces.size - 1)
  }

  @namespaces[id] = Namespace {
    path: @namespace(outer).path + [id],
    numbers: NumberTable.new(options.max_pid),
    host_name: options.host_name else @namespace(outer).host_name,
    offset,
  }

  id
}

fn Machine.end(edit self, slot: Slot) -> List<Task> {
  home = @processes.namespace(slot)
  if @is_first(slot) { return @tear_down(home) }

  for depth in 0..@namespace(home).path.size {
    @release_number(@namespace(home).path[depth], depth, slot)
  }

  [@remove_process(slot)]
}

// A namespace's table lists the processes below it too, so one pass finds them all, with no
// recursion. The tables inside are dropped whole, and only the outer levels' numbers are released.
fn Machine.tear_down(edit self, id: NamespaceId) -> List<Task> {
  var outer_levels = copy @namespace(id).path
  _ = outer_levels.pop()

  var slots = List<Slot>(), inner_levels = List<NamespaceId>()
  for pid in @namespace(id).numbers.in_use() {
    slot = @namespace(id).numbers.owner(pid) else panic("the number is in use")
    slots.push(slot)
    if @is_first(slot) { inner_levels.push(@processes.namespace(slot)) }
  }

  for depth, level in outer_levels {
    for slot in slots { @release_number(level, depth, slot) }
  }

  for level in inner_levels { @namespaces[level] = none }
  @spare_namespaces.extend(inner_levels)
  slots.map(slot => @remove_process(slot))
}

fn Machine.release_number(edit self, level: NamespaceId, depth: Size, slot: Slot) {
  pid = @processes.number(slot, depth)
  @namespace(level).numbers.release(pid)
}

fn Machine.remove_process(edit self, slot: Slot) -> Task {
  @inboxes[slot] = Deque()
  @processes.remove(slot)
}

// Whether the task is running, and every namespace that it's in has fewer processes than its limit.
spec fn Machine.can_spawn(self, task: Task) -> Bool {
  slot = @processes.slot_of(task) else return false
  home = @namespaces.get(@processes.namespace(slot)) else return false
  home is some(namespace) and every level in namespace.path { @has_room(level) }
}

spec fn Machine.has_room(self, id: NamespaceId) -> Bool {
  entry = @namespaces.get(id) else return false
  entry is some(namespace) and namespace.numbers.size < namespace.numbers.limit
}
