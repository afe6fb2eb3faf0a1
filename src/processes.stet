// The running processes: which namespace each is in, and its number at every depth.

import ./numbers { Owner, Pid }

// How many of a process's numbers are stored inline. Five make a Process 32 bytes, so that a
// translation reads half a cache line for each task.
const inline_depths = 5

// The serial of a slot that has no process. Those of processes start at 1.
const no_serial: u64 = 0

// Where a process is stored. A slot is reused once its process has ended.
pub type Slot = Owner

// Where a namespace is stored. An id is reused once its namespace has been torn down.
//
// A level is one of the namespaces around a process, and is always given by this id. Its place
// among them is its depth, which is 0 for the root.
pub type NamespaceId = u32

// A number in one namespace.
pub data Number { level: NamespaceId, pid: Pid }

// The host program's handle for a process. No two processes of a machine ever have the same serial,
// so a handle never comes to mean another process, as a number can.
pub type Task { serial: u64, slot: Slot } where serial != no_serial

// This lets other packages compare tasks, and use them as keys.
pub Task is Equal

// The slot that a task has, or had until it ended. It isn't a method, since importers could call
// that.
pub fn last_slot(task: Task) -> Slot { task.slot }

type Process { serial: u64, namespace: NamespaceId, numbers: [u32; inline_depths] }

pub type ProcessTable {
  processes: List<Process> = [],
  // For each slot, the numbers that don't fit inline.
  deep_numbers: List<List<u32>> = [],
  spare_slots: List<Slot> = [],
  last_serial: u64 = no_serial,
}
  claim @deep_numbers.size == @processes.size
  claim every process in @processes { process.serial <= @last_serial }
  // The spare slots are exactly those whose processes have ended, so no slot is ever lost.
  claim every slot in @spare_slots {
    slot < @processes.size and @processes[slot].serial == no_serial
  }
  claim every slot: Slot {
    if slot < @processes.size and @processes[slot].serial == no_serial { @spare_slots.has(slot) }
  }
  claim @spare_slots.all_distinct(slot => slot)

pub fn ProcessTable.new() -> ProcessTable {
  claim result.size() == 0 and every slot: Slot { not result.is_running(slot) }

  ProcessTable {}
}

// Adds a process, whose numbers the caller then has to set.
pub fn ProcessTable.add(edit self, namespace: NamespaceId) -> Slot {
  claim not (old self).is_running(result) and @is_running(result) and @home_of(result) == namespace
  claim @occupant(result) is some(task) and not (old self).has_started(task)
  claim @changed_only(old self, result)

  // The table only grows when every slot is taken.
  claim result <= (old self).size() and @size() == max((old self).size(), result + 1)
  claim if @size() > (old self).size() {
    every slot: Slot { slot >= (old self).size() or (old self).is_running(slot) }
  }

  @last_serial += 1
  process = Process { serial: @last_serial, namespace, numbers: [0; inline_depths] }
  if @spare_slots.pop() is some(slot) {
    @processes[slot] = process
    return slot
  }

  @processes.push(process)
  @deep_numbers.push([])
  u32(@processes.size - 1)
}

// Removes a process, and returns its handle, which now finds nothing.
pub fn ProcessTable.remove(edit self, slot: Slot) -> Task {
  claim (old self).occupant(slot) == result and not @is_running(slot)
  claim @changed_only(old self, slot) and @size() == (old self).size()

  task = @task_in(slot)
  @processes[slot].serial = no_serial
  @deep_numbers[slot] = []
  @spare_slots.push(slot)
  task
}

// Removes several processes, and returns their handles in the same order.
pub fn ProcessTable.remove_all(edit self, slots: [Slot]) -> List<Task> {
  claim @removed(old self, slots, result)

  var tasks = List<Task>()
  tasks.reserve(slots.size)
  for slot in slots { tasks.push(@remove(slot)) }

  tasks
}

// Returns none if the task has ended.
pub fn ProcessTable.slot_of(self, task: Task) -> Slot? {
  claim result == if @occupant(task.slot) == task { some(task.slot) } else { none }

  process = try @processes.get(task.slot)
  if process.serial == task.serial { task.slot } else { none }
}

pub fn ProcessTable.task_in(self, slot: Slot) -> Task {
  claim @occupant(slot) == result and @is_running(slot)

  Task { serial: @processes[slot].serial, slot }
}

pub fn ProcessTable.namespace(self, slot: Slot) -> NamespaceId {
  claim result == @home_of(slot)

  @processes[slot].namespace
}

// Moves a process to a deeper namespace. The caller then has to add its new numbers.
pub fn ProcessTable.move(edit self, slot: Slot, namespace: NamespaceId) {
  claim @home_of(slot) == namespace and @occupant(slot) == (old self).occupant(slot)
  claim every depth: Size { @number_at(slot, depth) == (old self).number_at(slot, depth) }
  claim @changed_only(old self, slot) and @size() == (old self).size()

  @processes[slot].namespace = namespace
}

// The depth can't be greater than that of the process's own namespace.
pub fn ProcessTable.number(self, slot: Slot, depth: Size) -> Pid {
  claim result == @number_at(slot, depth)

  if depth < inline_depths { return @processes[slot].numbers[depth] }
  @deep_numbers[slot][depth - inline_depths]
}

// A process's numbers have to be added in order, from depth 0.
pub fn ProcessTable.add_number(edit self, slot: Slot, depth: Size, number: Pid) {
  require depth < inline_depths or depth == inline_depths + @deep_numbers[slot].size

  claim @home_of(slot) == (old self).home_of(slot) and @occupant(slot) == (old self).occupant(slot)
  claim @number_at(slot, depth) == number
  claim every other: Size {
    other == depth or @number_at(slot, other) == (old self).number_at(slot, other)
  }

  claim @changed_only(old self, slot) and @size() == (old self).size()

  if depth < inline_depths {
    @processes[slot].numbers[depth] = u32(number)
  } else {
    @deep_numbers[slot].push(u32(number))
  }
}

// The claims above are written in terms of these definitions, which are never compiled.

// How many slots there are, counting the spare ones.
pub spec fn ProcessTable.size(self) -> Int { @processes.size }

// The task that's running in a slot.
pub spec fn ProcessTable.occupant(self, slot: Slot) -> Task? {
  opaque

  claim if result is some(task) { task.slot == slot and slot < @size() and @has_started(task) }

  process = @processes.get(slot) else return none
  if process.serial == no_serial { return none }
  Task { serial: process.serial, slot }
}

pub spec fn ProcessTable.is_running(self, slot: Slot) -> Bool { @occupant(slot) is not none }

// Whether the task's serial has been given out. It may have ended since.
pub spec fn ProcessTable.has_started(self, task: Task) -> Bool { task.serial <= @last_serial }

pub spec fn ProcessTable.home_of(self, slot: Slot) -> NamespaceId {
  opaque
  process = @processes.get(slot) else return 0
  process.namespace
}

pub spec fn ProcessTable.number_at(self, slot: Slot, depth: Int) -> Int {
  opaque
  process = @processes.get(slot) else return 0
  deep = @deep_numbers.get(slot) else return 0
  if depth < inline_depths {
    process.numbers.get(depth) else 0
  } else {
    deep.get(depth - inline_depths) else 0
  }
}

// Whether a slot has the same task as before, in the same namespace and with the same numbers.
pub spec fn ProcessTable.keeps(self, before: ProcessTable, slot: Slot) -> Bool {
  @occupant(slot) == before.occupant(slot)
    and @home_of(slot) == before.home_of(slot)
    and every depth: Size { @number_at(slot, depth) == before.number_at(slot, depth) }
}

// Whether no serial has become unused since before.
pub spec fn ProcessTable.follows(self, before: ProcessTable) -> Bool {
  before.last_serial <= @last_serial
}

pub spec fn ProcessTable.changed_only(self, before: ProcessTable, slot: Slot) -> Bool {
  @follows(before) and every other: Slot { other == slot or @keeps(before, other) }
}

// Whether these slots have lost these tasks, and the other slots are unchanged.
pub spec fn ProcessTable.removed(self, before: ProcessTable, slots: [Slot], tasks: [Task]) -> Bool {
  @follows(before)
    and @size() == before.size()
    and tasks.size == slots.size
    and (every at, slot in slots { before.occupant(slot) == tasks[at] })
    and every slot: Slot {
      if slots.has(slot) { not @is_running(slot) } else { @keeps(before, slot) }
    }
}
