// Messages between tasks. A signal that a process may handle is just a message, with a case of
// Body.

part of pidns

// Who sent a message, in the receiver's numbers. A report names a killer in the same way.
pub type Sender =
  | process(Pid)
  // The sender had this number, and has since ended. It may now be another process's.
  | ended(Pid)
  // The receiver has no number for the sender.
  | outside

// Lets the receiver of a message answer it, without naming the sender.
pub type ReturnAddress { sender: Task, receiver: Task }

pub data Message<Body: Owned> {
  sender: Sender,
  // When it was sent, on the receiver's clock.
  sent_at: Moment,
  body: Body,
  return_address: ReturnAddress,
}

// A message that's waiting. It's translated when it's received, since either task may enter another
// namespace before then.
type Envelope<Body: Owned> {
  sender: Task,
  // The receiver's number for the sender, and the receiver's depth, when the message was sent. They
  // are all that's left of the sender's identity if it ends.
  sender_pid: Pid?,
  receiver_depth: Size,
  sent_at: MachineTime,
  postmark: Postmark,
  body: Body,
}

// A process's waiting messages, oldest first.
type Inbox<Body: Owned> { envelopes: Deque<Envelope<Body>> = Deque(), peak: Peak = Peak.new() }

// Queues a message for the process that the sender knows by this number.
pub fn Machine.send(edit self, sender: Task, pid: Int, take body: Body) fails Problem {
  claim if fails { identical(self, old self) }
  claim succeeds
    == ((old self).named(sender, pid) is some(to) and (old self).has_room_for_mail(sender, to))
  claim if succeeds {
    (old self).named(sender, pid) is some(to)
      and @delivered(old self, sender, to, body)
      and @charged_only_its_team(old self, sender, to)
  }

  claim if (old self).check_send(sender, pid) fails problem { fails problem } else { succeeds }
  claim never panics

  from = @running(sender)
  @deliver(from, @named_by(from, pid), body)
}

// Answers a message that the task has received, even one that came from outside its namespace. One
// of the two tasks still has to be able to see the other.
pub fn Machine.reply(edit self, task: Task, address: ReturnAddress, take body: Body) fails Problem {
  claim if fails { identical(self, old self) }
  claim succeeds
    == (task == address.receiver
      and (old self).are_in_touch(task, address.sender)
      and (old self).has_room_for_mail(task, address.sender))
  claim if succeeds {
    @delivered(old self, task, address.sender, body)
      and @charged_only_its_team(old self, task, address.sender)
  }

  claim if (old self).check_reply(task, address) fails problem { fails problem } else { succeeds }
  claim never panics

  from = @running(task)
  @deliver(from, @addressee(from, address), body)
}

// Succeeds or fails just as send would now. A refused send drops its body, so call this first if
// that can't be copied.
pub fn Machine.check_send(self, sender: Task, pid: Int) fails Problem {
  claim succeeds == (@named(sender, pid) is some(to) and @has_room_for_mail(sender, to))
  claim never panics

  from = @running(sender)
  _ = @open_route(from, @named_by(from, pid))
}

// Succeeds or fails just as reply would now.
pub fn Machine.check_reply(self, task: Task, address: ReturnAddress) fails Problem {
  claim succeeds
    == (task == address.receiver
      and @are_in_touch(task, address.sender)
      and @has_room_for_mail(task, address.sender))
  claim never panics

  from = @running(task)
  _ = @open_route(from, @addressee(from, address))
}

// Takes the task's oldest message, or returns none if it has none.
pub fn Machine.receive(edit self, task: Task) -> Message<Body>? fails Problem {
  spec waiting = (old self).mail(task)

  claim if fails { identical(self, old self) }
  claim succeeds == @is_running(task)
  claim every other: Task {
    other == task or identical(@mail(other), (old self).mail(other))
  }

  claim if succeeds {
    if result is some(message) {
      waiting.size > 0
        and identical(@mail(task), waiting[1..])
        and @shows(message, waiting[0], task)
    } else {
      waiting.is_empty() and @mail(task).is_empty()
    }
  }

  claim never panics

  slot = @running(task)
  envelope = try take_mail(edit @inboxes, edit @allowances, slot)
  Message {
    sender: @identify_sender(envelope, slot),
    sent_at: clocks.reading(envelope.sent_at, @tree.offset(slot)),
    return_address: ReturnAddress { sender: envelope.sender, receiver: task },
    body: take envelope.body,
  }
}

// Every message leaves its inbox here, whether it's received or dropped, and so stops counting.
fn take_mail<Body: Owned>(
  edit inboxes: List<Inbox<Body>>,
  edit allowances: Allowances,
  slot: Slot,
) -> Envelope<Body>? {
  proved require is_counted(inboxes, allowances) and slot < inboxes.size

  spec waiting = (old inboxes)[slot].envelopes.items()

  claim is_counted(inboxes, allowances) and allowances.has_same_terms(old allowances)
  claim differ_only_at(inboxes, old inboxes, slot)
  claim if result is some(envelope) {
    waiting.size > 0
      and identical(envelope, waiting[0])
      and identical(inboxes[slot].envelopes.items(), waiting[1..])
  } else {
    waiting.is_empty() and inboxes[slot].envelopes.items().is_empty()
  }

  claim never panics

  envelope = try inboxes[slot].take_oldest()
  allowances.refund(envelope.postmark)
  envelope
}

fn Inbox.take_oldest(edit self) -> Envelope<Body>? {
  envelope = try @envelopes.pop_front()
  if @peak.should_shrink(@envelopes.size) { @envelopes.shrink_to_fit() }
  envelope
}

// A new process has either a slot whose inbox was emptied, or the one after the last.
fn add_inbox<Body: Owned>(edit inboxes: List<Inbox<Body>>, slot: Slot) {
  claim inboxes.size == (if slot == old inboxes.size { slot + 1 } else { old inboxes.size })
  claim every at, inbox in inboxes {
    if at < old inboxes.size {
      identical(inbox, (old inboxes)[at])
    } else {
      inbox.envelopes.items().is_empty()
    }
  }

  claim every account: Account {
    every terms: Terms? {
      total_in(inboxes, account, terms) == total_in(old inboxes, account, terms)
    }
  }

  if slot == inboxes.size { inboxes.push(Inbox {}) }
}

fn empty_inboxes<Body: Owned>(
  edit inboxes: List<Inbox<Body>>,
  edit allowances: Allowances,
  slots: [Slot],
) {
  proved require is_counted(inboxes, allowances)
  proved require every slot in slots { slot < inboxes.size }

  claim are_emptied(inboxes, old inboxes, slots)
  claim is_counted(inboxes, allowances) and allowances.has_same_terms(old allowances)

  for slot in slots { drop_mail(edit inboxes, edit allowances, slot) }
}

fn drop_mail<Body: Owned>(
  edit inboxes: List<Inbox<Body>>,
  edit allowances: Allowances,
  slot: Slot,
) {
  proved require is_counted(inboxes, allowances) and slot < inboxes.size

  claim is_counted(inboxes, allowances) and allowances.has_same_terms(old allowances)
  claim differ_only_at(inboxes, old inboxes, slot) and inboxes[slot].envelopes.items().is_empty()

  while not inboxes[slot].envelopes.is_empty() {
    invariant is_counted(inboxes, allowances) and allowances.has_same_terms(old allowances)

    _ = take_mail(edit inboxes, edit allowances, slot)
  }

  spec drained = inboxes
  inboxes[slot] = Inbox {}
  proof totals_follow_one_inbox(inboxes, drained, slot)
}

// Returns the process that a reply to this address would reach.
fn Machine.addressee(self, from: Slot, address: ReturnAddress) -> Slot fails Problem {
  proved require @tree.processes.is_running(from)

  // Otherwise an address that was passed on would let a task reach a process that never wrote to
  // it.
  if @slot_of(address.receiver) != from { fail Problem.no_such_process }
  to = @slot_of(address.sender) else fail Problem.no_such_process

  // Either may have entered a namespace beside the other's since the message was sent.
  if @tree.number_in(from, to) is none and @tree.number_in(to, from) is none {
    fail Problem.no_such_process
  }

  to
}

// Every message joins its inbox here, so none can pass between namespaces that are side by side.
fn Machine.deliver(edit self, from: Slot, to: Slot, take body: Body) fails Problem {
  proved require @tree.processes.is_running(from) and @tree.processes.is_running(to)
  proved require @tree.sees(from, to) or @tree.sees(to, from)

  claim if fails { identical(self, old self) }
  claim identical(self, Machine { ..old self, inboxes: @inboxes, allowances: @allowances })
  claim @allowances.has_same_terms(old @allowances)
  claim @tree.processes.occupant(from) is some(sender)
    and @tree.processes.occupant(to) is some(receiver)
    and succeeds == (old self).has_room_for_mail(sender, receiver)
  claim if succeeds {
    @tree.processes.occupant(from) is some(sender)
      and @tree.processes.occupant(to) is some(receiver)
      and @delivered(old self, sender, receiver, body)
      and @charged_only_its_team(old self, sender, receiver)
  }

  claim if (old self).open_route(from, to) fails problem { fails problem }
  claim never panics

  route = @open_route(from, to)
  envelope = Envelope {
    sender: @tree.processes.task_in(from),
    sender_pid: @tree.number_in(to, from),
    receiver_depth: @tree.depth(to),
    sent_at: @time,
    postmark: @allowances.charge(route),
    body,
  }

  spec posted = envelope
  @inboxes[to].envelopes.push_back(envelope)
  proof is_counted_after_charge(@inboxes, @allowances, old @inboxes, old @allowances, to, posted)
  proof @know_who_is_charged(old self, from, to)
}

// Returns the route that a message would take, or fails if a namespace on it has no room.
fn Machine.open_route(self, from: Slot, to: Slot) -> Route fails Problem {
  proved require @tree.processes.is_running(from) and @tree.processes.is_running(to)
  proved require @tree.sees(from, to) or @tree.sees(to, from)

  claim @tree.processes.occupant(from) is some(sender)
    and @tree.processes.occupant(to) is some(receiver)
    and succeeds == @has_room_for_mail(sender, receiver)
  claim if succeeds {
    is_route(result, @tree.levels(from), @tree.levels(to))
      and every account in result.accounts() { @allowances.has_room(account) }
  }

  claim never panics

  route = @route(from, to)
  depth = @allowances.first_spent_depth(route) else return route

  // The sender's levels are the outermost on a route, so too_much_mail comes first.
  match route.direction(depth) {
    :outgoing => fail Problem.too_much_mail(depth)
    :incoming => fail Problem.too_much_incoming(depth)
  }
}

fn Machine.route(self, from: Slot, to: Slot) -> Route {
  proved require @tree.processes.is_running(from) and @tree.processes.is_running(to)
  proved require @tree.sees(from, to) or @tree.sees(to, from)

  claim is_route(result, @tree.levels(from), @tree.levels(to))

  sender_depth = @tree.depth(from)
  deeper = if @tree.depth(to) > sender_depth { to } else { from }
  Route { path: @tree.path(deeper), sender_depth }
}

fn Machine.identify_sender(self, envelope: Envelope<Body>, receiver: Slot) -> Sender {
  proved require @tree.processes.is_running(receiver)

  // A task only moves inward, so a change of depth shows that the number is from another view.
  has_moved = @tree.depth(receiver) != envelope.receiver_depth
  @identify(envelope.sender, if has_moved { none } else { envelope.sender_pid }, receiver)
}

// Names a task that acted a while ago, given the number that it had then in the viewer's namespace.
fn Machine.identify(self, task: Task, earlier_pid: Pid?, viewer: Slot) -> Sender {
  proved require @tree.processes.is_running(viewer)

  if @slot_of(task) is some(slot) {
    pid = @tree.number_in(viewer, slot) else return :outside
    return :process(pid)
  }

  if earlier_pid is some(pid) { :ended(pid) } else { :outside }
}

// The claims are written in terms of these definitions, which are never compiled.

// A task's waiting messages, oldest first.
spec fn Machine.mail(self, task: Task) -> [Envelope<Body>] {
  slot = @slot_of(task) else return []
  inbox = @inboxes.get(slot) else return []
  inbox.envelopes.items()
}

// Whether a message counts in an account, given the namespaces that its two tasks are in.
spec fn is_charged(account: Account, from: [NamespaceId], to: [NamespaceId]) -> Bool {
  match account.direction {
    :outgoing => from.has(account.level)
    :incoming => to.has(account.level) and not from.has(account.level)
  }
}

// Whether a route has each account that a message between these namespaces counts in, once.
spec fn is_route(route: Route, from: [NamespaceId], to: [NamespaceId]) -> Bool {
  route.has_no_repeats() and every account: Account {
    route.accounts().has(account) == is_charged(account, from, to)
  }
}

// How many of its messages count in an account, whose namespace has these terms.
spec fn Inbox.count_in(self, account: Account, terms: Terms?) -> Int {
  opaque

  claim result >= 0

  @envelopes.items().count(envelope => envelope.postmark.counts_against(account, terms))
}

spec fn total_in<Body: Owned>(inboxes: [Inbox<Body>], account: Account, terms: Terms?) -> Int {
  opaque

  claim result >= 0

  inboxes.sum(inbox => inbox.count_in(account, terms))
}

// Whether each allowance's count is what a search of every inbox would find.
spec fn is_counted<Body: Owned>(inboxes: [Inbox<Body>], allowances: Allowances) -> Bool {
  opaque
  (every inbox in inboxes {
    every envelope in inbox.envelopes.items() { allowances.issued(envelope.postmark) }
  })
    and every account: Account {
      allowances.unread(account) == total_in(inboxes, account, allowances.terms(account.level))
    }
}

// How many messages that count in an account are waiting, in all the inboxes.
spec fn Machine.unread(self, account: Account) -> Int {
  total_in(@inboxes, account, @allowances.terms(account.level))
}

// Whether each namespace around the task has sent fewer unread messages than its limit.
spec fn Machine.is_below_max_mail(self, task: Task) -> Bool {
  every level in @levels(task) {
    if @allowances.terms(level) is some(terms) {
      @unread(Account { level, direction: :outgoing }) < terms.max_mail
    }
  }
}

// Whether each namespace that's around the receiver, and not the sender, has fewer unread messages
// from outside than its limit.
spec fn Machine.is_below_max_incoming(self, from: Task, to: Task) -> Bool {
  every level in @levels(to) {
    if not @levels(from).has(level) and @allowances.terms(level) is some(terms) {
      @unread(Account { level, direction: :incoming }) < terms.max_incoming
    }
  }
}

// Whether both limits allow a message. It says nothing of whether the tasks can reach each other.
spec fn Machine.has_room_for_mail(self, from: Task, to: Task) -> Bool {
  @is_below_max_mail(from) and @is_below_max_incoming(from, to)
}

// The namespace just below the root that a task is in, at any depth.
spec fn Machine.team_of(self, task: Task) -> NamespaceId? { @levels(task).get(1) }

// Whether a message took room only from the one team that it's from or to. Any two tasks outside
// that team are as free to write to each other as they were, and a message from the root uses none
// of even that team's max_mail.
spec fn Machine.charged_only_its_team(
  self,
  before: Machine<Body>,
  sender: Task,
  receiver: Task,
) -> Bool {
  opaque
  team = @team_of(sender) else @team_of(receiver)
  (every from: Task {
    every to: Task {
      team is not none and (@team_of(from) == team or @team_of(to) == team)
        or @has_room_for_mail(from, to) == before.has_room_for_mail(from, to)
    }
  })
    and if @team_of(sender) is none {
      every task: Task { @is_below_max_mail(task) == before.is_below_max_mail(task) }
    }
}

spec fn Machine.are_in_touch(self, a: Task, b: Task) -> Bool { @can_see(a, b) or @can_see(b, a) }

// Whether one task has one more message, which is stamped with a sender that it's in touch with,
// and no other has any.
spec fn Machine.delivered(self, before: Machine<Body>, from: Task, to: Task, body: Body) -> Bool {
  mail = @mail(to)
  (every other: Task { other == to or identical(@mail(other), before.mail(other)) })
    and @are_in_touch(from, to)
    and mail.last() is some(envelope)
    and identical(mail[..mail.size - 1], before.mail(to))
    and identical(envelope.body, body)
    and envelope.sender == from
    and envelope.sender_pid
      == (if @can_see(to, from) { Pid.of(@number_at(from, @levels(to).size - 1)) } else { none })
    and envelope.receiver_depth == @levels(to).size - 1
    and envelope.sent_at == @time
    and every account: Account {
      envelope.postmark.counts_against(account, @allowances.terms(account.level))
        == (is_charged(account, @levels(from), @levels(to))
          and account.level != @levels(from).first())
    }
}

// Whether a message is this envelope, in the receiver's numbers and on its clock.
spec fn Machine.shows(
  self,
  message: Message<Body>,
  envelope: Envelope<Body>,
  receiver: Task,
) -> Bool {
  identical(message.body, envelope.body)
    and message.sent_at.micros() == envelope.sent_at.micros() + @offset_of(receiver)
    and message.return_address.sender == envelope.sender
    and message.return_address.receiver == receiver
    and match message.sender {
      :process(pid) => @named(receiver, pid) == envelope.sender
      :ended(pid) => not @is_running(envelope.sender)
        and envelope.sender_pid == pid
        and envelope.receiver_depth == @levels(receiver).size - 1
      :outside => not @can_see(receiver, envelope.sender)
        and (@is_running(envelope.sender)
          or envelope.sender_pid is none
          or envelope.receiver_depth != @levels(receiver).size - 1)
    }
}

// Whether these slots' inboxes are empty, and the others are as they were.
spec fn are_emptied<Body: Owned>(
  inboxes: [Inbox<Body>],
  before: [Inbox<Body>],
  slots: [Slot],
) -> Bool {
  inboxes.size == before.size and every slot, inbox in inboxes {
    if any listed in slots { listed == slot } {
      inbox.envelopes.items().is_empty()
    } else {
      identical(inbox, before[slot])
    }
  }
}
