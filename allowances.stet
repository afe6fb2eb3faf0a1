// How much unread mail each namespace may have sent, and how much it has.
//
// A message can outlast the namespaces that it was sent from, whose ids are then reused. So each
// allowance has a serial, and a message only counts against those that were granted before it was
// sent. That leaves nothing to do when a namespace ends.
//
// Its names are internal, for the same reason as tree.stet's.

import ./src/processes { NamespaceId }

// Where a message was sent from, and when.
internal type Postmark {
  // The namespaces around the sender, from the root down. It's shared, so that a message takes the
  // same memory at any depth.
  path: Frozen<List<NamespaceId>>,
  last_serial: u64,
}

type Allowance { serial: u64, limit: Size, unread: Size = 0 }

internal type Allowances {
  // By namespace id. A namespace that has none has no limit, and its mail isn't counted.
  granted: List<Allowance?> = [],
  last_serial: u64 = 0,
}
  claim every entry in @granted {
    if entry is some(allowance) { allowance.serial <= @last_serial }
  }

internal fn Allowances.new() -> Allowances {
  claim every id: NamespaceId { result.terms(id) is none and result.unread(id) == 0 }

  Allowances {}
}

// Gives a new namespace its allowance, in place of that of any which had its id before.
internal fn Allowances.grant(edit self, id: NamespaceId, limit: Size) {
  claim @granted_only(old self, id) and @terms(id)?.limit == limit

  @last_serial += 1
  @granted.grow_to(Int(id) + 1, none)
  @granted[id] = Allowance { serial: @last_serial, limit }
}

// Returns the depth of the outermost namespace on a path that can't send any more.
internal fn Allowances.spent_level(self, path: [NamespaceId]) -> Size? {
  claim (result is none) == every id in path { @has_room(id) }

  path.find_where(id => {
    @granted.get(id) is some(some(allowance)) and allowance.unread >= allowance.limit
  })
}

// Counts a message against each namespace on a path. None of them may be spent.
internal fn Allowances.charge(edit self, path: Frozen<List<NamespaceId>>) -> Postmark {
  proved require path.value.all_distinct(id => id) and every id in path.value { @has_room(id) }

  claim never panics
  claim @issued(result)
  claim every id: NamespaceId {
    result.counts_against(id, @terms(id)) == (path.value.has(id) and @terms(id) is not none)
  }

  claim @has_same_terms(old self)
  claim every id: NamespaceId {
    @unread(id) == (old self).unread(id) + Int(result.counts_against(id, @terms(id)))
  }

  for at, id in path.value {
    invariant @has_same_terms(old self)
    invariant every other: NamespaceId {
      @unread(other)
        == (old self).unread(other) + Int(path.value[..at].has(other) and @terms(other) is not none)
    }

    if edit @granted.get(id) is some(some(allowance)) { allowance.unread += 1 }
  }

  Postmark { path, last_serial: @last_serial }
}

// Stops counting a message that has been received or dropped.
internal fn Allowances.refund(edit self, postmark: Postmark) {
  proved require @issued(postmark)
  proved require every id: NamespaceId {
    if postmark.counts_against(id, @terms(id)) { @unread(id) > 0 }
  }

  claim never panics
  claim @has_same_terms(old self)
  claim every id: NamespaceId {
    @unread(id) == (old self).unread(id) - Int(postmark.counts_against(id, @terms(id)))
  }

  for id in postmark.path.value {
    invariant @has_same_terms(old self)

    if edit @granted.get(id) is some(some(allowance)) and allowance.serial <= postmark.last_serial {
      allowance.unread -= 1
    }
  }
}

// The claims above are written in terms of these definitions, which are never compiled.

// The part of an allowance that never changes.
internal spec data Terms { serial: u64, limit: Size }

spec fn Allowances.entry(self, id: NamespaceId) -> Allowance? { @granted.get(id) else none }

internal spec fn Allowances.terms(self, id: NamespaceId) -> Terms? {
  opaque
  allowance = @entry(id) else return none
  Terms { serial: allowance.serial, limit: allowance.limit }
}

internal spec fn Allowances.unread(self, id: NamespaceId) -> Int {
  opaque
  allowance = @entry(id) else return 0
  allowance.unread
}

internal spec fn Allowances.has_room(self, id: NamespaceId) -> Bool {
  terms = @terms(id) else return true
  @unread(id) < terms.limit
}

internal spec fn Allowances.has_same_terms(self, before: Allowances) -> Bool {
  @last_serial == before.last_serial and every id: NamespaceId { @terms(id) == before.terms(id) }
}

// Whether one namespace has an allowance that's new and unused, and the others are unchanged.
internal spec fn Allowances.granted_only(self, before: Allowances, id: NamespaceId) -> Bool {
  @last_serial > before.last_serial
    and @terms(id)?.serial == @last_serial
    and @unread(id) == 0
    and every other: NamespaceId {
      other == id or @terms(other) == before.terms(other) and @unread(other) == before.unread(other)
    }
}

// Whether a postmark could have been made by now, for a sender in some namespace.
internal spec fn Allowances.issued(self, postmark: Postmark) -> Bool {
  postmark.last_serial <= @last_serial and postmark.has_no_repeats()
}

spec fn Postmark.has_no_repeats(self) -> Bool {
  opaque
  @path.value.all_distinct(id => id)
}

// Whether it was sent from inside the namespace that has this id and these terms.
internal spec fn Postmark.counts_against(self, id: NamespaceId, terms: Terms?) -> Bool {
  opaque

  claim if result { terms is some(granted) and granted.serial <= @last_serial }

  terms is some(granted) and granted.serial <= @last_serial and @path.value.has(id)
}
