// How much unread mail each namespace may have sent, and how much it has.
//
// A message can outlast the namespaces that it was sent from, whose ids are then reused. So each
// allowance has a serial, and a message only counts against those that were granted before it was
// sent. That leaves nothing to do when a namespace ends.

import ./processes { NamespaceId }

// Where a message was sent from, and when.
pub type Postmark {
  // The namespaces around the sender, from the root down. It's shared, so that a message takes the
  // same memory at any depth.
  path: Frozen<List<NamespaceId>>,
  last_serial: u64,
}

type Allowance { serial: u64, limit: Size, unread: Size = 0 }

pub type Allowances {
  // By namespace id. A namespace that has none has no limit, and its mail isn't counted.
  granted: List<Allowance?> = [],
  last_serial: u64 = 0,
}

pub fn Allowances.new() -> Allowances { Allowances {} }

// Gives a new namespace its allowance, in place of that of any which had its id before.
pub fn Allowances.grant(edit self, id: NamespaceId, limit: Size) {
  @last_serial += 1
  @granted.grow_to(Int(id) + 1, none)
  @granted[id] = Allowance { serial: @last_serial, limit }
}

// Returns the depth of the outermost namespace on a path that can't send any more.
pub fn Allowances.spent_level(self, path: [NamespaceId]) -> Size? {
  path.find_where(id => {
    @granted.get(id) is some(some(allowance)) and allowance.unread >= allowance.limit
  })
}

// Counts a message against each namespace on a path. None of them may be spent.
pub fn Allowances.charge(edit self, path: Frozen<List<NamespaceId>>) -> Postmark {
  for id in path.value {
    if edit @granted.get(id) is some(some(allowance)) { allowance.unread += 1 }
  }

  Postmark { path, last_serial: @last_serial }
}

// Stops counting a message that has been received or dropped.
pub fn Allowances.refund(edit self, postmark: Postmark) {
  for id in postmark.path.value {
    if edit @granted.get(id) is some(some(allowance)) and allowance.serial <= postmark.last_serial {
      allowance.unread -= 1
    }
  }
}
