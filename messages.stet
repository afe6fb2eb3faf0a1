// Messages between tasks. A signal that a process may handle is just a message, with a case of
// Body.

part of pidns

// Who sent a message, in the receiver's numbers.
pub type Sender =
  | process(Pid)
  // The sender had this number, and has since ended. It may now be another process's.
  | ended(Pid)
  // The receiver has no number for the sender.
  | outside

// Lets the receiver of a message answer it, without naming the sender.
pub type ReturnAddress { sender: Task, receiver: Task }

pub data Message<Body: Owned> {
  sender: Sender,
  // When it was sent, on the receiver's clock.
  sent_at: Moment,
  body: Body,
  return_address: ReturnAddress,
}

// A message that's waiting. It's translated when it's received, since either task may enter another
// namespace before then.
type Envelope<Body: Owned> {
  sender: Task,
  // The receiver's number for the sender, and the receiver's depth, when the message was sent. They
  // are all that's left of the sender's identity if it ends.
  sender_pid: Pid?,
  receiver_depth: Size,
  sent_at: MachineTime,
  body: Body,
}

// Queues a message for the process that the sender knows by this number.
pub fn Machine.send(edit self, sender: Task, pid: Int, take body: Body) fails Problem {
  claim if fails { identical(self, old self) }

  from = @running(sender)
  @deliver(from, @named_by(from, pid), body)
}

// Answers a message that the task has received, even one that came from outside its namespace.
pub fn Machine.reply(edit self, task: Task, address: ReturnAddress, take body: Body) fails Problem {
  claim if fails { identical(self, old self) }

  from = @running(task)

  // Otherwise an address that was passed on would let a task reach a process that never wrote to
  // it.
  if address.receiver != task { fail Problem.no_such_process }
  to = @slot_of(address.sender) else fail Problem.no_such_process
  @deliver(from, to, body)
}

// Takes the task's oldest message, or returns none if it has none.
pub fn Machine.receive(edit self, task: Task) -> Message<Body>? fails Problem {
  claim if fails { identical(self, old self) }

  slot = @running(task)
  envelope = try @inboxes[slot].pop_front()
  Message {
    sender: @identify_sender(envelope, slot),
    sent_at: clocks.reading(envelope.sent_at, @tree.offset(slot)),
    return_address: ReturnAddress { sender: envelope.sender, receiver: task },
    body: take envelope.body,
  }
}

fn Machine.deliver(edit self, from: Slot, to: Slot, take body: Body) {
  proved require @tree.processes.is_running(from) and @tree.processes.is_running(to)

  envelope = Envelope {
    sender: @tree.processes.task_in(from),
    sender_pid: @tree.number_in(to, from),
    receiver_depth: @tree.depth(to),
    sent_at: @time,
    body,
  }

  @inboxes[to].push_back(envelope)
}

fn Machine.identify_sender(self, envelope: Envelope<Body>, receiver: Slot) -> Sender {
  proved require @tree.processes.is_running(receiver)

  if @slot_of(envelope.sender) is some(sender) {
    pid = @tree.number_in(receiver, sender) else return :outside
    return :process(pid)
  }

  // A task only moves inward, so a change of depth shows that the number is from another view.
  if @tree.depth(receiver) != envelope.receiver_depth { return :outside }
  if envelope.sender_pid is some(pid) { :ended(pid) } else { :outside }
}
