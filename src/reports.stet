// Which processes are supervisors, and the reports that are waiting for each.

import ./numbers { Pid }
import ./peaks { Peak }
import ./processes { Number, Slot }

pub type ExitCode = Int where 0 <= it <= 255

pub type Outcome =
  | exited(ExitCode)
  | killed
  // It ended only because the first process of a namespace around it did.
  | torn_down

// The number and the time are those of the parent's namespace, which a report never leaves.
pub data Report { pid: Pid, outcome: Outcome, ended_at: Moment }

// A report that's waiting, with the numbers that are held for it, from the root down.
pub data Notice { report: Report, held: List<Number> }

// A supervisor's notices, oldest first.
type Queue { notices: Deque<Notice> = Deque(), peak: Peak = Peak.new() }

// By slot. Only a supervisor has a queue, and it's boxed because few processes are supervisors.
pub type ReportQueues { queues: List<Box<Queue>?> = [] }

pub fn ReportQueues.new() -> ReportQueues { ReportQueues {} }

pub fn ReportQueues.is_open(self, slot: Slot) -> Bool { @queues.get(slot) is some(some(_)) }

// Gives a slot a queue, unless it has one.
pub fn ReportQueues.open(edit self, slot: Slot) {
  if @is_open(slot) { return }
  @queues.grow_to(Int(slot) + 1, none)
  @queues[slot] = Box.of(Queue {})
}

// Removes a slot's queue, if it has one.
pub fn ReportQueues.close(edit self, slot: Slot) {
  if @is_open(slot) { @queues[slot] = none }
}

pub fn ReportQueues.push(edit self, slot: Slot, take notice: Notice) {
  edit queue = @queues[slot] else panic("only a supervisor is given a report")
  queue.notices.push_back(notice)
}

pub fn ReportQueues.take_oldest(edit self, slot: Slot) -> Notice? {
  edit queue = try try @queues.get(slot)
  notice = try queue.notices.pop_front()
  if queue.peak.should_shrink(queue.notices.size) { queue.notices.shrink_to_fit() }
  notice
}

// Moves all of one slot's notices to the end of another's queue, in their order.
pub fn ReportQueues.hand_over(edit self, from: Slot, to: Slot) {
  require from != to

  while @take_oldest(from) is some(notice) { @push(to, notice) }
}
