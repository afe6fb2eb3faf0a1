// The nested namespaces, and the processes in them.
//
// A slot that's passed in has to hold a running process. It also stands for that process's own
// namespace, so other modules only need namespace ids to count mail and to hold numbers.
//
// Its names are internal and not pub, since a proved require on a pub function would have every
// project that imports the package prove all of this again.

part proofs/tree

import ./src/clocks { Offset }
import ./src/numbers { NumberTable, Pid }
import ./src/processes { NamespaceId, Number, ProcessTable, Slot, Task }

// The number that a namespace's first process has there.
internal const first_pid = 1

// Where a new tree has its only process.
internal const root_slot: Slot = 0

type Namespace {
  // The namespaces that enclose this one, from the root down, and then this one. Indexing it by
  // depth tells in one step whether another namespace encloses this one.
  path: List<NamespaceId>,
  // The same path, for waiting messages to share. Each keeps that of its deeper task, so this one
  // serves mail that's sent in as well as out. A lookup through it would take one more read.
  shared_path: Frozen<List<NamespaceId>>,
  // Every process in this namespace or below it.
  numbers: NumberTable,
  host_name: Text,
  // The sum of the offsets along the path, so that reading the clock takes one step.
  offset: Offset,
}
  claim @path.size > 0 and @shared_path.value == @path

internal type Tree {
  internal readonly processes: ProcessTable,
  namespaces: List<Namespace?>,
  spare_namespaces: List<NamespaceId> = [],
}

internal fn Tree.new(host_name: Str, max_pid: Pid) -> Tree {
  claim result.is_valid() and result.processes.size() == 1
  claim every slot: Slot { result.processes.is_running(slot) == (slot == root_slot) }
  claim result.levels(root_slot).size == 1
  claim every number: Number { not result.is_held(number) }
  claim result.settings(root_slot) is some(settings)
    and settings.host_name == host_name
    and settings.offset == 0s
    and settings.max_pid == max_pid

  root = Namespace {
    path: [0],
    shared_path: Frozen.of([0]),
    numbers: NumberTable.new(max_pid),
    host_name,
    offset: 0s,
  }

  var tree = Tree { processes: ProcessTable.new(), namespaces: [root] }
  _ = tree.start_process(0)
  tree
}

// Returns the process that the viewer knows by this number.
internal fn Tree.owner(self, viewer: Slot, pid: Int) -> Slot? {
  proved require @is_valid() and @processes.is_running(viewer)

  claim result == @holder(@processes.home_of(viewer), pid)
  claim if result is some(slot) {
    @processes.is_running(slot)
      and @sees(viewer, slot)
      and @processes.number_at(slot, @levels(viewer).size - 1) == pid
  }

  proof @know_view(viewer)
  @home(viewer).numbers.owner(pid)
}

// Returns the number that the viewer knows a process by.
internal fn Tree.number_in(self, viewer: Slot, slot: Slot) -> Pid? {
  proved require @is_valid() and @processes.is_running(viewer) and @processes.is_running(slot)

  claim (result is not none) == @sees(viewer, slot)
  claim if result is some(pid) {
    pid == @processes.number_at(slot, @levels(viewer).size - 1)
      and @holder(@processes.home_of(viewer), pid) == slot
  }

  proof @know_view(viewer)
  depth = @depth(viewer)
  if @home(slot).path.get(depth) != @processes.namespace(viewer) { return none }
  @processes.number(slot, depth)
}

// Returns a process's number in each namespace, from the root down to its own.
internal fn Tree.pids(self, slot: Slot) -> List<Pid> {
  claim result.size == @levels(slot).size
  claim every depth, pid in result { pid == @processes.number_at(slot, depth) }

  List.filled_by(@home(slot).path.size, depth => @processes.number(slot, depth))
}

// Returns a process's numbers from the root down to the namespace of a viewer that sees it.
internal fn Tree.numbers_down_to(self, viewer: Slot, slot: Slot) -> List<Number> {
  claim @lists_numbers(viewer, slot, result)

  path = @home(viewer).path
  List.filled_by(path.size, depth => Number {
    level: path[depth],
    pid: @processes.number(slot, depth),
  })
}

internal fn Tree.members(self, viewer: Slot) -> List<Pid> {
  claim @lists_members(viewer, result)

  @home(viewer).numbers.in_use()
}

internal fn Tree.depth(self, slot: Slot) -> Size {
  claim result == @levels(slot).size - 1

  @home(slot).path.size - 1
}

// Returns the namespaces around a process, from the root down to its own.
internal fn Tree.path(self, slot: Slot) -> read Frozen<List<NamespaceId>> {
  proved require @is_valid()

  claim result.value == @levels(slot) and result.value.all_distinct(id => id)

  @home(slot).shared_path
}

internal fn Tree.is_first(self, slot: Slot) -> Bool {
  claim result == @is_first_process(slot)

  @processes.number(slot, @depth(slot)) == first_pid
}

// Returns the first process of a process's own namespace.
internal fn Tree.first_process(self, slot: Slot) -> Slot {
  proved require @is_valid() and @processes.is_running(slot)

  claim @holder(@processes.home_of(slot), first_pid) == result
  claim @processes.is_running(result) and @is_first_process(result)
  claim @processes.home_of(result) == @processes.home_of(slot)

  @owner(slot, first_pid) else panic("a namespace lasts only as long as its first process")
}

internal fn Tree.host_name(self, slot: Slot) -> Str {
  claim @settings(slot) is some(settings) and result == settings.host_name

  @home(slot).host_name
}

internal fn Tree.offset(self, slot: Slot) -> Offset {
  proved require @is_valid() and @processes.is_running(slot)

  claim @settings(slot) is some(settings) and result == settings.offset
  claim never panics

  @home(slot).offset
}

// Returns the depth of the outermost namespace around a process, from a depth down, that has no
// free number.
internal fn Tree.first_full_depth(self, slot: Slot, from_depth: Size) -> Size? {
  claim if result is some(depth) {
    from_depth <= depth < @levels(slot).size and @is_full(@levels(slot)[depth])
  }

  claim every depth, level in @levels(slot) {
    if from_depth <= depth < (result else @levels(slot).size) { not @is_full(level) }
  }

  path = @home(slot).path
  for depth in from_depth..path.size {
    invariant every passed in from_depth..depth { not @is_full(@levels(slot)[passed]) }

    if @namespace(path[depth]).numbers.is_full() { return depth }
  }

  none
}

// Starts a process in the parent's namespace. No level around the parent may be full.
internal fn Tree.spawn(edit self, parent: Slot) -> Slot {
  proved require @is_valid() and @processes.is_running(parent)

  claim @is_valid() and @added(old self, result)
  claim @levels(result) == (old self).levels(parent) and not @is_first_process(result)
  claim @settings(result) == (old self).settings(parent)

  @start_process(@processes.namespace(parent))
}

// Starts the first process of a new namespace. No level around the parent may be full.
internal fn Tree.spawn_namespace(
  edit self,
  parent: Slot,
  max_pid: Pid,
  host_name: Text?,
  offset: Offset,
) -> Slot {
  proved require @is_valid() and @processes.is_running(parent)

  claim @is_valid() and @added(old self, result) and @is_first_process(result)
  claim @levels(result) == (old self).levels(parent) + [@processes.home_of(result)]
  claim every slot: Slot {
    if @processes.is_running(slot) and slot != result { not @sees(result, slot) }
  }

  claim @settings(result) is some(settings)
    and (old self).settings(parent) is some(outer)
    and settings.host_name == (host_name else outer.host_name)
    and settings.offset == offset
    and settings.max_pid == max_pid

  @start_process(@add_namespace(@processes.namespace(parent), max_pid, host_name, offset))
}

// Moves a process into the namespace of one that's further in. No level that it passes may be full.
internal fn Tree.enter(edit self, slot: Slot, guide: Slot) {
  proved require @is_valid() and @processes.is_running(slot) and @processes.is_running(guide)
  proved require @sees(slot, guide) and not @is_first_process(slot)

  claim @is_valid()
    and @keeps_others(old self, slot)
    and @processes.size() == (old @processes).size()
  claim @processes.occupant(slot) == (old @processes).occupant(slot) and not @is_first_process(slot)
  claim @levels(slot) == (old self).levels(guide) and @settings(slot) == (old self).settings(guide)
  claim every depth in 0..(old self).levels(slot).size {
    @processes.number_at(slot, depth) == (old @processes).number_at(slot, depth)
  }

  first_new_depth = @depth(slot) + 1
  @processes.move(slot, @processes.namespace(guide))
  proof @awaits_numbers_after_move(old self, slot)
  @reserve_numbers(slot, first_new_depth)
}

// Removes a process that isn't the first of its namespace, and returns its task.
internal fn Tree.remove_process(edit self, slot: Slot) -> Task {
  proved require @is_valid() and @processes.is_running(slot) and not @is_first_process(slot)

  claim @is_valid() and @removed(old self, slot) and (old self).lists_ended(slot, [result])
  claim @keeps_holds(old self)

  @release_numbers([slot], @processes.namespace(slot), @depth(slot) + 1)
  spec released = self
  task = @processes.remove(slot)
  proof @ignores_processes(released)
  proof @is_valid_after_removal(old self, slot)
  task
}

// Removes a first process's namespace, and returns the tasks of all the processes inside, whose
// slots these are.
//
// A namespace's table lists the processes below it too, so one pass finds them all, with no
// recursion. The tables inside are dropped whole, and only the outer levels' numbers are released.
internal fn Tree.remove_namespace(edit self, first: Slot, slots: [Slot]) -> List<Task> {
  proved require @is_valid() and @processes.is_running(first) and @is_first_process(first)
  proved require @lists_ending(first, slots)

  claim @is_valid() and @removed(old self, first) and (old self).lists_ended(first, result)
  claim @keeps_holds(old self)

  id = @processes.namespace(first)
  inner_levels = @namespaces_led_by(slots)
  proof @know_what_is_inside(first, slots, inner_levels)
  @release_numbers(slots, id, @depth(first))
  spec released = self
  @drop_namespaces(inner_levels)
  spec dropped = self
  tasks = @processes.remove_all(slots)
  proof @ignores_processes(dropped)
  proof @is_valid_after_removal(old self, first)
  tasks
}

// Keeps the numbers of a process that has just ended from being handed out.
internal fn Tree.hold(edit self, held: [Number]) {
  proved require @is_valid()

  claim @is_valid() and @changed_only_holds(old self)
  claim every number in held { not (old self).is_held(number) }
  claim every number: Number {
    @is_held(number) == ((old self).is_held(number) or held.has(number))
  }

  for number in held { @set_held(number, true) }
}

internal fn Tree.release_held(edit self, held: [Number]) {
  proved require @is_valid()

  claim @is_valid() and @changed_only_holds(old self)
  claim every number: Number {
    @is_held(number) == ((old self).is_held(number) and not held.has(number))
  }

  for number in held { @set_held(number, false) }
}

internal fn Tree.rename(edit self, slot: Slot, name: Str) {
  proved require @is_valid() and @processes.is_running(slot)

  claim @is_valid() and identical(@processes, old @processes) and @has_same_holds(old self)
  claim every id: NamespaceId { @path_of(id) == (old self).path_of(id) }
  claim every id: NamespaceId {
    id == @processes.home_of(slot) or @keeps_namespace(old self, id)
  }

  claim @settings(slot) is some(now)
    and (old self).settings(slot) is some(was)
    and now.host_name == name
    and now.offset == was.offset
    and now.max_pid == was.max_pid

  @home(slot).host_name = name
  prove every id: NamespaceId { @path_of(id) == (old self).path_of(id) }
  prove every id: NamespaceId {
    every pid: Pid { @holder(id, pid) == (old self).holder(id, pid) }
  }
}

fn Tree.namespace(self, id: NamespaceId) -> edit Namespace {
  @namespaces[id] else panic("a namespace lasts as long as any process inside it")
}

// The innermost namespace that a process is in.
fn Tree.home(self, slot: Slot) -> edit Namespace { @namespace(@processes.namespace(slot)) }

fn Tree.start_process(edit self, home: NamespaceId) -> Slot {
  proved require @is_nested() and @is_numbered() and @has(home)
  proved require every id: NamespaceId {
    if @has(id) { @has_first(id) or id == home and @is_new(id) }
  }

  claim @is_valid() and @added(old self, result) and @has_same_namespaces(old self)
  claim @processes.home_of(result) == home
    and @is_first_process(result) == not (old self).has_first(home)

  slot = @processes.add(home)
  proof @ignores_processes(old self)
  proof @know_path(home)
  @reserve_numbers(slot, 0)
  slot
}

// Numbers a process at each level from a depth down to its own.
fn Tree.reserve_numbers(edit self, slot: Slot, from_depth: Size) {
  proved require @awaits_numbers(slot, from_depth)

  claim @is_valid() and @gave_numbers(old self, slot, from_depth, (old self).levels(slot).size)

  home = @processes.namespace(slot)
  for depth in from_depth..@namespace(home).path.size {
    invariant @gave_numbers(old self, slot, from_depth, depth)

    spec earlier = self
    @reserve_number(slot, depth, @namespace(home).path[depth])
    proof @gave_one_more(earlier, old self, slot, from_depth, depth)
  }

  proof @is_valid_once_numbered(old self, slot, from_depth)
}

fn Tree.reserve_number(edit self, slot: Slot, depth: Size, level: NamespaceId) {
  claim @gave_number(old self, slot, depth, level)

  number = @namespace(level).numbers.reserve(slot)
  @processes.add_number(slot, depth, number)
}

fn Tree.add_namespace(
  edit self,
  outer: NamespaceId,
  max_pid: Pid,
  host_name: Text?,
  offset: Offset,
) -> NamespaceId {
  proved require @is_nested() and @has(outer)

  claim @is_nested() and not (old self).has(result) and @is_new(result)
  claim @path_of(result) == (old self).path_of(outer) + [result]
  claim @settings_of(result) is some(settings)
    and (old self).settings_of(outer) is some(around)
    and settings.host_name == (host_name else around.host_name)
    and settings.offset == offset
    and settings.max_pid == max_pid
  claim identical(@processes, old @processes) and @has_same_holds(old self)
  claim every id: NamespaceId { id == result or @keeps_namespace(old self, id) }
  claim every id: NamespaceId {
    every pid: Pid { @holder(id, pid) == (old self).holder(id, pid) }
  }

  id = @spare_namespaces.pop() else {
    @namespaces.push(none)
    u32(@namespaces.size - 1)
  }

  path = @namespace(outer).path + [id]
  @namespaces[id] = Namespace {
    path,
    shared_path: Frozen.of(path),
    numbers: NumberTable.new(max_pid),
    host_name: host_name else @namespace(outer).host_name,
    offset,
  }

  // These steps keep the search short.
  prove (old self).has_right_spares() and not (old self).has(id)
  prove every other: NamespaceId {
    other == id or identical(@entry(other), (old self).entry(other))
  }

  prove every other: NamespaceId { other == id or @path_of(other) == (old self).path_of(other) }
  prove @has_right_spares()
  proof @stays_nested_after_adding(old self, outer, id)
  id
}

// Returns the processes that the viewer can see, in the order of its numbers for them.
internal fn Tree.slots_inside(self, viewer: Slot) -> List<Slot> {
  proved require @is_valid() and @processes.is_running(viewer)

  claim every slot: Slot {
    result.has(slot) == (@processes.is_running(slot) and @sees(viewer, slot))
  }

  claim result.all_distinct(slot => slot)
  claim if @is_first_process(viewer) { result.first() == viewer }

  pids = @members(viewer)
  slots = pids.map(pid => @owner(viewer, pid) else panic("the number is in use"))
  proof @know_members(viewer, pids, slots)
  slots
}

// Returns the namespaces whose first processes are among these.
fn Tree.namespaces_led_by(self, slots: [Slot]) -> List<NamespaceId> {
  proved require @is_valid() and slots.all_distinct(slot => slot)
  proved require every slot in slots { @processes.is_running(slot) }

  claim @lists_led_by(slots, result)

  var ids = List<NamespaceId>()
  for slot in slots {
    if @is_first(slot) { ids.push(@processes.namespace(slot)) }
  }

  ids
}

fn Tree.drop_namespaces(edit self, ids: [NamespaceId]) {
  proved require @has_right_spares() and ids.all_distinct(id => id) and every id in ids { @has(id) }

  claim @has_right_spares() and identical(@processes, old @processes) and @keeps_holds(old self)
  claim every id: NamespaceId {
    if ids.has(id) { not @has(id) } else { @keeps_namespace(old self, id) }
  }

  claim every id: NamespaceId {
    every pid: Pid {
      ids.has(id) or @holder(id, pid) == (old self).holder(id, pid)
    }
  }

  for at, id in ids {
    invariant every other: NamespaceId {
      identical(@entry(other), if ids[..at].has(other) { none } else { (old self).entry(other) })
    }

    @namespaces[id] = none
  }

  @spare_namespaces.extend(ids)
  prove every id: NamespaceId { @has(id) == ((old self).has(id) and not ids.has(id)) }
}

// Frees these processes' numbers in the outermost levels of a namespace that they're all inside.
fn Tree.release_numbers(edit self, slots: [Slot], id: NamespaceId, level_count: Size) {
  proved require @is_valid() and level_count <= @path_of(id).size
  proved require every slot in slots {
    @processes.is_running(slot) and @encloses(id, @processes.home_of(slot))
  }

  claim @freed_numbers(old self, slots, id, level_count, 0)

  for depth in 0..level_count {
    invariant @freed_numbers(old self, slots, id, depth, 0)

    level = @namespace(id).path[depth]
    for at, slot in slots {
      invariant @freed_numbers(old self, slots, id, depth, at)

      proof { (old self).know_number(slot, id, depth) }
      @release_number(level, @processes.number(slot, depth))
    }
  }
}

fn Tree.release_number(edit self, level: NamespaceId, pid: Pid) {
  claim @has_same_namespaces(old self) and identical(@processes, old @processes)
  claim every id: NamespaceId {
    every other: Pid {
      @holder(id, other)
        == if id == level and other == pid { none } else { (old self).holder(id, other) }
    }
  }

  @namespace(level).numbers.release(pid)
}

fn Tree.set_held(edit self, number: Number, is_held: Bool) {
  claim @changed_only_holds(old self)
  claim if is_held { not (old self).is_held(number) }
  claim every other: Number {
    @is_held(other) == if other == number { is_held } else { (old self).is_held(other) }
  }

  edit table = @namespace(number.level).numbers
  if is_held { table.hold(number.pid) } else { table.release_held(number.pid) }
}

// The claims above are written in terms of these definitions, which are never compiled.

// Every tree that a Machine holds is valid.
internal spec fn Tree.is_valid(self) -> Bool {
  opaque
  @is_nested() and @is_numbered() and every id: NamespaceId {
    if @has(id) { @has_first(id) }
  }
}

// Each path ends in its own namespace, and starts with the path of every namespace on it.
spec fn Tree.is_nested(self) -> Bool {
  opaque
  @has_right_spares() and every id: NamespaceId {
    (not @has(id) or @encloses(id, id))
      and every depth, level in @path_of(id) { @path_of(level) == @path_of(id)[..=depth] }
  }
}

// The spare ids are exactly those that have no namespace, so no id is ever lost.
spec fn Tree.has_right_spares(self) -> Bool {
  @spare_namespaces.all_distinct(id => id) and every id: NamespaceId {
    @spare_namespaces.has(id) == (id < @namespaces.size and not @has(id))
  }
}

// A running process holds its number in each namespace around it, and no other number is in use.
spec fn Tree.is_numbered(self) -> Bool {
  (every slot: Slot {
    not @processes.is_running(slot) or @holds_numbers(slot, @levels(slot).size)
  }) and @has_no_stray_numbers()
}

spec fn Tree.holds_numbers(self, slot: Slot, count: Int) -> Bool {
  @has(@processes.home_of(slot)) and every depth, level in @levels(slot) {
    depth >= count or @holder(level, @processes.number_at(slot, depth)) == slot
  }
}

spec fn Tree.has_no_stray_numbers(self) -> Bool {
  every id: NamespaceId {
    every pid: Pid {
      if @holder(id, pid) is some(slot) {
        @processes.is_running(slot)
          and @encloses(id, @processes.home_of(slot))
          and @processes.number_at(slot, @depth_of(id)) == pid
      }
    }
  }
}

// A namespace is only kept while its first process is running in it.
spec fn Tree.has_first(self, id: NamespaceId) -> Bool {
  @holder(id, first_pid) is some(slot) and @processes.home_of(slot) == id
}

// The namespaces that a process is in, from the root down to its own.
internal spec fn Tree.levels(self, slot: Slot) -> [NamespaceId] {
  @path_of(@processes.home_of(slot))
}

// Whether a process is in the viewer's own namespace, or in one that's nested below it.
internal spec fn Tree.sees(self, viewer: Slot, slot: Slot) -> Bool {
  @levels(slot).has(@processes.home_of(viewer))
}

internal spec fn Tree.is_first_process(self, slot: Slot) -> Bool {
  @processes.number_at(slot, @levels(slot).size - 1) == first_pid
}

internal spec fn Tree.settings(self, slot: Slot) -> Settings? {
  @settings_of(@processes.home_of(slot))
}

// Whether a slot has the same task as before, with the same namespaces, numbers and settings.
internal spec fn Tree.keeps(self, before: Tree, slot: Slot) -> Bool {
  @processes.keeps(before.processes, slot)
    and (not before.processes.is_running(slot)
      or @keeps_namespace(before, before.processes.home_of(slot)))
}

internal spec fn Tree.keeps_others(self, before: Tree, slot: Slot) -> Bool {
  @processes.follows(before.processes)
    and @has_same_holds(before)
    and every other: Slot { other == slot or @keeps(before, other) }
}

// Whether a slot that was free has a task that has never run before, and the others are unchanged.
internal spec fn Tree.added(self, before: Tree, slot: Slot) -> Bool {
  @keeps_others(before, slot)
    and not before.processes.is_running(slot)
    and (@processes.occupant(slot) is some(task) and not before.processes.has_started(task))
    and slot <= before.processes.size()
    and @processes.size() == max(before.processes.size(), slot + 1)
}

// Whether these are the numbers in use in the viewer's namespace, lowest first.
internal spec fn Tree.lists_members(self, viewer: Slot, pids: [Pid]) -> Bool {
  (every pid: Pid {
    pids.has(pid) == (@holder(@processes.home_of(viewer), pid) is not none)
  })
    and every i in 0..pids.size {
      every j in 0..i { pids[j] < pids[i] }
    }
}

// Whether these are a process's numbers in each namespace that the viewer is in.
internal spec fn Tree.lists_numbers(self, viewer: Slot, slot: Slot, listed: [Number]) -> Bool {
  listed.size == @levels(viewer).size and every depth, number in listed {
    number.level == @levels(viewer)[depth] and number.pid == @processes.number_at(slot, depth)
  }
}

// Whether a process is running, and has to end if this one does.
internal spec fn Tree.ends_with(self, slot: Slot, other: Slot) -> Bool {
  @processes.is_running(other) and (other == slot or @is_first_process(slot) and @sees(slot, other))
}

// Whether the processes that end with this one have ended, and the others are unchanged.
internal spec fn Tree.removed(self, before: Tree, slot: Slot) -> Bool {
  @processes.follows(before.processes)
    and @processes.size() == before.processes.size()
    and every other: Slot {
      if before.ends_with(slot, other) {
        not @processes.is_running(other)
      } else {
        @keeps(before, other)
      }
    }
}

// Whether these are the processes that end with this one, each once.
internal spec fn Tree.lists_ending(self, slot: Slot, slots: [Slot]) -> Bool {
  slots.first() == slot
    and slots.all_distinct(other => other)
    and every other: Slot { slots.has(other) == @ends_with(slot, other) }
}

// Whether these are the tasks that end with a process, each once, starting with its own.
internal spec fn Tree.lists_ended(self, slot: Slot, tasks: [Task]) -> Bool {
  tasks.first() == @processes.occupant(slot)
    and tasks.all_distinct(task => task)
    and every task: Task {
      tasks.has(task)
        == (@processes.occupant(processes.last_slot(task)) == task
          and @ends_with(slot, processes.last_slot(task)))
    }
}

// Whether a namespace has the same place and settings as before, or is missing from both trees.
spec fn Tree.keeps_namespace(self, before: Tree, id: NamespaceId) -> Bool {
  @path_of(id) == before.path_of(id) and @settings_of(id) == before.settings_of(id)
}

spec fn Tree.has(self, id: NamespaceId) -> Bool { @path_of(id).size > 0 }

spec fn Tree.depth_of(self, id: NamespaceId) -> Int { @path_of(id).size - 1 }

spec fn Tree.encloses(self, outer: NamespaceId, inner: NamespaceId) -> Bool {
  @path_of(inner).get(@depth_of(outer)) == outer
}

spec fn Tree.entry(self, id: NamespaceId) -> Namespace? { @namespaces.get(id) else none }

// It's empty if there's no such namespace.
internal spec fn Tree.path_of(self, id: NamespaceId) -> [NamespaceId] {
  opaque
  namespace = @entry(id) else return []
  namespace.path
}

internal spec data Settings { host_name: Text, offset: Offset, max_pid: Pid }

internal spec fn Tree.settings_of(self, id: NamespaceId) -> Settings? {
  opaque
  namespace = @entry(id) else return none
  Settings {
    host_name: namespace.host_name,
    offset: namespace.offset,
    max_pid: namespace.numbers.limit,
  }
}

internal spec fn Tree.holder(self, id: NamespaceId, pid: Int) -> Slot? {
  opaque

  claim if result is not none { @has(id) and 1 <= pid <= numbers.largest_pid }

  namespace = @entry(id) else return none
  namespace.numbers.holder(pid)
}

// Whether a number is kept back for a report. Such a number has no holder.
internal spec fn Tree.is_held(self, number: Number) -> Bool {
  opaque

  claim if result {
    @has(number.level) and @holder(number.level, number.pid) is none
  }

  namespace = @entry(number.level) else return false
  namespace.numbers.is_held(number.pid)
}

internal spec fn Tree.has_same_holds(self, before: Tree) -> Bool {
  every number: Number { @is_held(number) == before.is_held(number) }
}

// Whether the same numbers are held, apart from those of namespaces that have ended.
internal spec fn Tree.keeps_holds(self, before: Tree) -> Bool {
  every number: Number {
    @is_held(number) == (before.is_held(number) and @has(number.level))
  }
}

internal spec fn Tree.changed_only_holds(self, before: Tree) -> Bool {
  identical(@processes, before.processes)
    and @namespaces.size == before.namespaces.size
    and @spare_namespaces == before.spare_namespaces
    and (every id: NamespaceId { @keeps_namespace(before, id) })
    and every id: NamespaceId {
      every pid: Pid { @holder(id, pid) == before.holder(id, pid) }
    }
}

// Whether each number up to a namespace's limit is held, or has a holder. In a valid tree, that's a
// process which is running inside it.
internal spec fn Tree.is_full(self, id: NamespaceId) -> Bool {
  opaque
  @settings_of(id) is some(settings) and every pid in 1..=settings.max_pid {
    @holder(id, pid) is not none or @is_held(Number { level: id, pid })
  }
}
