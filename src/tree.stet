// The nested namespaces, and the processes in them.
//
// A slot that's passed in has to hold a running process. It also stands for that process's own
// namespace, so no other module deals in namespace ids.

import ./clocks { Offset }
import ./numbers { NumberTable, Pid }
import ./processes { NamespaceId, ProcessTable, Slot, Task }

// The number that a namespace's first process has there.
pub const first_pid = 1

// Where a new tree has its only process.
pub const root_slot: Slot = 0

type Namespace {
  // The namespaces that enclose this one, from the root down, and then this one. Indexing it by
  // depth tells in one step whether another namespace encloses this one.
  path: List<NamespaceId>,
  // Every process in this namespace or below it.
  numbers: NumberTable,
  host_name: Text,
  // The sum of the offsets along the path, so that reading the clock takes one step.
  offset: Offset,
}

pub type Tree {
  pub readonly processes: ProcessTable,
  namespaces: List<Namespace?>,
  spare_namespaces: List<NamespaceId> = [],
}

pub fn Tree.new(host_name: Str, max_pid: Pid) -> Tree {
  root = Namespace { path: [0], numbers: NumberTable.new(max_pid), host_name, offset: 0s }
  var tree = Tree { processes: ProcessTable.new(), namespaces: [root] }
  _ = tree.start_process(0)
  tree
}

// Returns the process that the viewer knows by this number.
pub fn Tree.owner(self, viewer: Slot, pid: Int) -> Slot? { @home(viewer).numbers.owner(pid) }

// Returns the number that the viewer knows a process by.
pub fn Tree.number_in(self, viewer: Slot, slot: Slot) -> Pid? {
  depth = @depth(viewer)
  if @home(slot).path.get(depth) != @processes.namespace(viewer) { return none }
  @processes.number(slot, depth)
}

// Returns a process's number in each namespace, from the root down to its own.
pub fn Tree.pids(self, slot: Slot) -> List<Pid> {
  List.filled_by(@home(slot).path.size, depth => @processes.number(slot, depth))
}

pub fn Tree.members(self, viewer: Slot) -> List<Pid> { @home(viewer).numbers.in_use() }

pub fn Tree.depth(self, slot: Slot) -> Size { @home(slot).path.size - 1 }

pub fn Tree.is_first(self, slot: Slot) -> Bool {
  @processes.number(slot, @depth(slot)) == first_pid
}

pub fn Tree.host_name(self, slot: Slot) -> Str { @home(slot).host_name }

pub fn Tree.offset(self, slot: Slot) -> Offset { @home(slot).offset }

// Returns the depth of the outermost namespace around a process, from a depth down, that has no
// free number.
pub fn Tree.full_level(self, slot: Slot, from_depth: Size) -> Size? {
  path = @home(slot).path
  for depth in from_depth..path.size {
    if @namespace(path[depth]).numbers.is_full() { return depth }
  }

  none
}

// Starts a process in the parent's namespace. No level around the parent may be full.
pub fn Tree.spawn(edit self, parent: Slot) -> Slot { @start_process(@processes.namespace(parent)) }

// Starts the first process of a new namespace. No level around the parent may be full.
pub fn Tree.spawn_namespace(
  edit self,
  parent: Slot,
  max_pid: Pid,
  host_name: Text?,
  offset: Offset,
) -> Slot {
  @start_process(@add_namespace(@processes.namespace(parent), max_pid, host_name, offset))
}

// Moves a process into the namespace of one that's further in. No level that it passes may be full.
pub fn Tree.enter(edit self, slot: Slot, guide: Slot) {
  first_new_depth = @depth(slot) + 1
  @processes.move(slot, @processes.namespace(guide))
  @reserve_numbers(slot, first_new_depth)
}

// Ends a process, with everything in its namespace if it's the first, and returns all that ended.
pub fn Tree.end(edit self, slot: Slot) -> List<Task> {
  home = @processes.namespace(slot)
  if @is_first(slot) { return @tear_down(home) }

  @release_numbers([slot], home, @depth(slot) + 1)
  [@processes.remove(slot)]
}

pub fn Tree.rename(edit self, slot: Slot, name: Str) { @home(slot).host_name = name }

fn Tree.namespace(self, id: NamespaceId) -> edit Namespace {
  @namespaces[id] else panic("a namespace lasts as long as any process inside it")
}

// The innermost namespace that a process is in.
fn Tree.home(self, slot: Slot) -> edit Namespace { @namespace(@processes.namespace(slot)) }

fn Tree.start_process(edit self, home: NamespaceId) -> Slot {
  slot = @processes.add(home)
  @reserve_numbers(slot, 0)
  slot
}

// Numbers a process at each level from a depth down to its own.
fn Tree.reserve_numbers(edit self, slot: Slot, from_depth: Size) {
  home = @processes.namespace(slot)
  for depth in from_depth..@namespace(home).path.size {
    level = @namespace(home).path[depth]
    pid = @namespace(level).numbers.reserve(slot)
    @processes.add_number(slot, depth, pid)
  }
}

fn Tree.add_namespace(
  edit self,
  outer: NamespaceId,
  max_pid: Pid,
  host_name: Text?,
  offset: Offset,
) -> NamespaceId {
  id = @spare_namespaces.pop() else {
    @namespaces.push(none)
    u32(@namespaces.size - 1)
  }

  @namespaces[id] = Namespace {
    path: @namespace(outer).path + [id],
    numbers: NumberTable.new(max_pid),
    host_name: host_name else @namespace(outer).host_name,
    offset,
  }

  id
}

// A namespace's table lists the processes below it too, so one pass finds them all, with no
// recursion. The tables inside are dropped whole, and only the outer levels' numbers are released.
fn Tree.tear_down(edit self, id: NamespaceId) -> List<Task> {
  var slots = List<Slot>(), inner_levels = List<NamespaceId>()
  for pid in @namespace(id).numbers.in_use() {
    slot = @namespace(id).numbers.owner(pid) else panic("the number is in use")
    slots.push(slot)
    if @is_first(slot) { inner_levels.push(@processes.namespace(slot)) }
  }

  @release_numbers(slots, id, @namespace(id).path.size - 1)
  for level in inner_levels { @namespaces[level] = none }
  @spare_namespaces.extend(inner_levels)
  slots.map(slot => @processes.remove(slot))
}

// Frees these processes' numbers in the outermost levels of a namespace that they're all inside.
fn Tree.release_numbers(edit self, slots: [Slot], id: NamespaceId, levels: Size) {
  for depth in 0..levels {
    level = @namespace(id).path[depth]
    for slot in slots {
      pid = @processes.number(slot, depth)
      @namespace(level).numbers.release(pid)
    }
  }
}

// Whether every namespace that a process is in has fewer processes than its limit.
pub spec fn Tree.has_room(self, slot: Slot) -> Bool {
  home = @namespaces.get(@processes.namespace(slot)) else return false
  home is some(namespace) and every level in namespace.path { @has_room_in(level) }
}

spec fn Tree.has_room_in(self, id: NamespaceId) -> Bool {
  entry = @namespaces.get(id) else return false
  entry is some(namespace) and namespace.numbers.size < namespace.numbers.limit
}
