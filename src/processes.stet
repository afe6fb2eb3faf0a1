// The running processes: which namespace each is in, and its number at every depth.

import ./numbers { Owner, Pid }

// How many of a process's numbers are stored inline. Five make a Process 32 bytes, so that a
// translation reads half a cache line for each task.
const inline_depths = 5

// The serial of a slot that has no process. Those of processes start at 1.
const no_serial: u64 = 0

// Where a process is stored. A slot is reused once its process has ended.
pub type Slot = Owner

// Where a namespace is stored. An id is reused once its namespace has been torn down.
pub type NamespaceId = u32

// The host program's handle for a process. No two processes of a machine ever have the same serial,
// so a handle never comes to mean another process, as a number can.
pub type Task { serial: u64, slot: Slot }

// This lets other packages compare tasks, and use them as keys.
pub Task is Equal

// The slot that a task has, or had until it ended. It isn't a method, since importers could call
// that.
pub fn last_slot(task: Task) -> Slot { task.slot }

type Process { serial: u64, namespace: NamespaceId, numbers: [u32; inline_depths] }

pub type ProcessTable {
  processes: List<Process> = [],
  // For each slot, the numbers that don't fit inline.
  deep_numbers: List<List<u32>> = [],
  spare_slots: List<Slot> = [],
  last_serial: u64 = no_serial,
}

pub fn ProcessTable.new() -> ProcessTable { ProcessTable {} }

// Adds a process, whose numbers the caller then has to set.
pub fn ProcessTable.add(edit self, namespace: NamespaceId) -> Slot {
  @last_serial += 1
  process = Process { serial: @last_serial, namespace, numbers: [0; inline_depths] }
  if @spare_slots.pop() is some(slot) {
    @processes[slot] = process
    return slot
  }

  @processes.push(process)
  @deep_numbers.push([])
  u32(@processes.size - 1)
}

// Removes a process, and returns its handle, which now finds nothing.
pub fn ProcessTable.remove(edit self, slot: Slot) -> Task {
  task = @task_in(slot)
  @processes[slot].serial = no_serial
  @deep_numbers[slot] = []
  @spare_slots.push(slot)
  task
}

// Returns none if the task has ended.
pub fn ProcessTable.slot_of(self, task: Task) -> Slot? {
  process = try @processes.get(task.slot)
  if process.serial == task.serial { task.slot } else { none }
}

pub fn ProcessTable.task_in(self, slot: Slot) -> Task {
  Task { serial: @processes[slot].serial, slot }
}

pub fn ProcessTable.namespace(self, slot: Slot) -> NamespaceId { @processes[slot].namespace }

// Moves a process to a deeper namespace. The caller then has to add its new numbers.
pub fn ProcessTable.move(edit self, slot: Slot, namespace: NamespaceId) {
  @processes[slot].namespace = namespace
}

// The depth can't be greater than that of the process's own namespace.
pub fn ProcessTable.number(self, slot: Slot, depth: Size) -> Pid {
  if depth < inline_depths { return @processes[slot].numbers[depth] }
  @deep_numbers[slot][depth - inline_depths]
}

// A process's numbers have to be added in order, from depth 0.
pub fn ProcessTable.add_number(edit self, slot: Slot, depth: Size, number: Pid) {
  require depth < inline_depths or depth == inline_depths + @deep_numbers[slot].size

  if depth < inline_depths {
    @processes[slot].numbers[depth] = u32(number)
  } else {
    @deep_numbers[slot].push(u32(number))
  }
}
