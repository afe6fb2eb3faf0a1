// Which processes are supervisors, and the reports that are waiting for each.

import ./numbers { Pid }
import ./peaks { Peak }
import ./processes { Number, Slot, Task }

pub type ExitCode = Int where 0 <= it <= 255

pub type Outcome =
  | exited(ExitCode)
  | killed
  // It ended only because the first process of a namespace around it did.
  | torn_down

// The task that called kill. Its pid is the parent's number for it at that time, which is all
// that's left of its identity if it ends.
pub data Killer { task: Task, pid: Pid? }

// A report that's waiting. Its number and time are those of the parent's namespace, which it never
// leaves.
pub data Notice {
  pid: Pid,
  outcome: Outcome,
  ended_at: Moment,
  killer: Killer?,
  // The numbers that are held for it, from the root down.
  held: List<Number>,
}

// A supervisor's notices, oldest first.
type Queue { notices: Deque<Notice> = Deque(), peak: Peak = Peak.new() }

// By slot. Only a supervisor has a queue, and it's boxed because few processes are supervisors.
pub type ReportQueues { queues: List<Box<Queue>?> = [] }
  claim @queues.size <= u32.max_value()

pub fn ReportQueues.new() -> ReportQueues {
  claim every slot: Slot { not result.has_queue(slot) }
  claim every number: Number { result.holding(number) == 0 }

  ReportQueues {}
}

pub fn ReportQueues.is_open(self, slot: Slot) -> Bool {
  claim result == @has_queue(slot)

  @queues.get(slot) is some(some(_))
}

// Gives a slot a queue, unless it has one.
pub fn ReportQueues.open(edit self, slot: Slot) {
  claim every other: Slot {
    @has_queue(other) == (other == slot or (old self).has_queue(other))
  }

  claim @has_same_notices(old self) and @has_same_holds(old self)

  if @is_open(slot) { return }
  @queues.grow_to(Int(slot) + 1, none)
  @queues[slot] = Box.of(Queue {})
}

// Removes a slot's queue, if it has one. It has to be empty.
pub fn ReportQueues.close(edit self, slot: Slot) {
  claim every other: Slot {
    @has_queue(other) == (other != slot and (old self).has_queue(other))
  }

  claim if (old self).notices(slot).is_empty() {
    @has_same_notices(old self) and @has_same_holds(old self)
  }

  if @is_open(slot) { @queues[slot] = none }
}

pub fn ReportQueues.push(edit self, slot: Slot, take notice: Notice) {
  claim @changed_only(old self, slot) and @notices(slot) == (old self).notices(slot) + [notice]
  claim every number: Number {
    @holding(number) == (old self).holding(number) + Int(notice.held.has(number))
  }

  edit queue = @queues[slot] else panic("only a supervisor is given a report")
  queue.notices.push_back(notice)
}

pub fn ReportQueues.take_oldest(edit self, slot: Slot) -> Notice? {
  claim @changed_only(old self, slot)
  claim if result is some(notice) {
    (old self).notices(slot).first() == notice
      and @notices(slot) == (old self).notices(slot)[1..]
      and every number: Number {
        @holding(number) == (old self).holding(number) - Int(notice.held.has(number))
      }
  } else {
    @notices(slot).is_empty() and identical(self, old self)
  }

  edit queue = try try @queues.get(slot)
  notice = try queue.notices.pop_front()
  if queue.peak.should_shrink(queue.notices.size) { queue.notices.shrink_to_fit() }
  notice
}

// Moves all of one slot's notices to the end of another's queue, in their order.
pub fn ReportQueues.hand_over(edit self, from: Slot, to: Slot) {
  require from != to

  claim @notices(from).is_empty() and @passed_on(old self, from, to)

  while @take_oldest(from) is some(notice) {
    invariant @passed_on(old self, from, to)

    @push(to, notice)
  }
}

// The claims above are written in terms of these definitions, which are never compiled.

pub spec fn ReportQueues.has_queue(self, slot: Slot) -> Bool {
  opaque
  @queues.get(slot) is some(some(_))
}

// A slot's waiting notices, oldest first.
pub spec fn ReportQueues.notices(self, slot: Slot) -> [Notice] {
  opaque

  claim @has_queue(slot) or result.is_empty()

  notices_in(@queues.get(slot) else none)
}

// How many of the notices in all the queues hold this number.
pub spec fn ReportQueues.holding(self, number: Number) -> Int {
  opaque

  claim result >= 0

  @queues.sum(queue => holding_in(queue, number))
}

spec fn notices_in(entry: Box<Queue>?) -> [Notice] {
  if entry is some(queue) { queue.notices.items() } else { [] }
}

spec fn holding_in(entry: Box<Queue>?, number: Number) -> Int {
  opaque

  claim result >= 0

  notices_in(entry).count(notice => notice.held.has(number))
}

pub spec fn ReportQueues.has_same_supervisors(self, before: ReportQueues) -> Bool {
  every slot: Slot { @has_queue(slot) == before.has_queue(slot) }
}

pub spec fn ReportQueues.has_same_notices(self, before: ReportQueues) -> Bool {
  every slot: Slot { @notices(slot) == before.notices(slot) }
}

pub spec fn ReportQueues.has_same_holds(self, before: ReportQueues) -> Bool {
  every number: Number { @holding(number) == before.holding(number) }
}

pub spec fn ReportQueues.changed_only(self, before: ReportQueues, slot: Slot) -> Bool {
  @has_same_supervisors(before)
    and every other: Slot { other == slot or @notices(other) == before.notices(other) }
}

// Whether all that has changed is that some of one slot's oldest notices went to another.
pub spec fn ReportQueues.passed_on(self, before: ReportQueues, from: Slot, to: Slot) -> Bool {
  @has_same_supervisors(before)
    and @has_same_holds(before)
    and @notices(to) + @notices(from) == before.notices(to) + before.notices(from)
    and every other: Slot {
      other == from or other == to or @notices(other) == before.notices(other)
    }
}

pub proof fn ReportQueues.know_holders(self, number: Number) {
  claim (@holding(number) > 0) == any slot: Slot {
    any notice in @notices(slot) { notice.held.has(number) }
  }
}
