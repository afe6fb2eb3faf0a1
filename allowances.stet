// How much unread mail each namespace may have sent and been sent, and how much it has.
//
// A message can outlast the namespaces that it was sent from, whose ids are then reused. So each
// allowance has a serial, and a message only counts against those that were granted before it was
// sent. That leaves nothing to do when a namespace ends.
//
// Its names are internal, for the same reason as tree.stet's.

import ./src/processes { NamespaceId }

// Outgoing mail was sent from inside a namespace, to anywhere. Incoming mail was sent into it from
// outside.
internal type Direction = outgoing | incoming

// The namespaces that a message counts against. One of its two tasks can see the other, so a single
// path has them all: those around the sender, and then any more that are around the receiver.
internal data Route {
  // From the root down. It's shared, so that a message takes the same memory at any depth.
  path: Frozen<List<NamespaceId>>,
  sender_depth: Size,
}

// How a message counts against the namespace at this depth on its path.
internal fn Route.direction(self, depth: Int) -> Direction {
  if depth <= @sender_depth { :outgoing } else { :incoming }
}

// Which way a message went, and when.
internal type Postmark { route: Route, last_serial: u64 }

type Quota { limit: Size, unread: Size = 0 }

type Allowance { serial: u64, outgoing: Quota, incoming: Quota }

fn Allowance.quota(self, direction: Direction) -> edit Quota {
  match direction {
    :outgoing => @outgoing
    :incoming => @incoming
  }
}

internal type Allowances {
  // By namespace id. A namespace that has none has no limits, and its mail isn't counted.
  granted: List<Allowance?> = [],
  last_serial: u64 = 0,
}
  claim every entry in @granted {
    if entry is some(allowance) { allowance.serial <= @last_serial }
  }

internal fn Allowances.new() -> Allowances {
  claim every id: NamespaceId { result.terms(id) is none }
  claim every account: Account { result.unread(account) == 0 }

  Allowances {}
}

// Gives a new namespace its allowance, in place of that of any which had its id before.
internal fn Allowances.grant(edit self, id: NamespaceId, max_mail: Size, max_incoming: Size) {
  claim @granted_only(old self, id)
  claim @terms(id)?.max_mail == max_mail and @terms(id)?.max_incoming == max_incoming

  @last_serial += 1
  @granted.grow_to(Int(id) + 1, none)
  @granted[id] = Allowance {
    serial: @last_serial,
    outgoing: Quota { limit: max_mail },
    incoming: Quota { limit: max_incoming },
  }
}

// Returns the depth of the outermost namespace on a route that has no room for another message.
internal fn Allowances.first_spent_depth(self, route: Route) -> Size? {
  claim (result is none) == every account in route.accounts() { @has_room(account) }

  for depth, id in route.path.value {
    if @granted.get(id) is some(some(allowance)) {
      quota = allowance.quota(route.direction(depth))
      if quota.unread >= quota.limit { return depth }
    }
  }

  none
}

// Counts a message against each namespace on a route. None of them may be spent.
internal fn Allowances.charge(edit self, take route: Route) -> Postmark {
  proved require route.has_no_repeats() and every account in route.accounts() { @has_room(account) }

  spec accounts = (old route).accounts()

  claim never panics
  claim @issued(result)
  claim every account: Account {
    result.counts_against(account, @terms(account.level))
      == (accounts.has(account) and @terms(account.level) is not none)
  }

  claim @has_same_terms(old self)
  claim every account: Account {
    @unread(account)
      == (old self).unread(account) + Int(result.counts_against(account, @terms(account.level)))
  }

  for depth, id in route.path.value {
    invariant every account: Account {
      @unread(account)
        == (old self).unread(account)
          + Int(accounts[..depth].has(account) and @terms(account.level) is not none)
    }

    if edit @granted.get(id) is some(some(allowance)) {
      allowance.quota(route.direction(depth)).unread += 1
    }
  }

  Postmark { route, last_serial: @last_serial }
}

// Stops counting a message that has been received or dropped.
internal fn Allowances.refund(edit self, postmark: Postmark) {
  proved require @issued(postmark)
  proved require every account: Account {
    if postmark.counts_against(account, @terms(account.level)) { @unread(account) > 0 }
  }

  claim never panics
  claim @has_same_terms(old self)
  claim every account: Account {
    @unread(account)
      == (old self).unread(account) - Int(postmark.counts_against(account, @terms(account.level)))
  }

  for depth, id in postmark.route.path.value {
    invariant @has_same_terms(old self)
    invariant every account: Account {
      @unread(account)
        == (old self).unread(account) - Int(
          postmark.route.accounts()[..depth].has(account)
            and postmark.counts_against(account, @terms(account.level))
        )
    }

    if edit @granted.get(id) is some(some(allowance)) and allowance.serial <= postmark.last_serial {
      allowance.quota(postmark.route.direction(depth)).unread -= 1
    }
  }
}

// The claims above are written in terms of these definitions, which are never compiled.

// One of a namespace's two counts of unread mail.
internal spec data Account { level: NamespaceId, direction: Direction }

// The part of an allowance that never changes.
internal spec data Terms { serial: u64, max_mail: Size, max_incoming: Size }

internal spec fn Terms.limit(self, direction: Direction) -> Int {
  match direction {
    :outgoing => @max_mail
    :incoming => @max_incoming
  }
}

spec fn Allowances.entry(self, id: NamespaceId) -> Allowance? { @granted.get(id) else none }

internal spec fn Allowances.terms(self, id: NamespaceId) -> Terms? {
  opaque
  allowance = @entry(id) else return none
  Terms {
    serial: allowance.serial,
    max_mail: allowance.outgoing.limit,
    max_incoming: allowance.incoming.limit,
  }
}

internal spec fn Allowances.unread(self, account: Account) -> Int {
  opaque
  allowance = @entry(account.level) else return 0
  allowance.quota(account.direction).unread
}

internal spec fn Allowances.has_room(self, account: Account) -> Bool {
  terms = @terms(account.level) else return true
  @unread(account) < terms.limit(account.direction)
}

internal spec fn Allowances.has_same_terms(self, before: Allowances) -> Bool {
  @last_serial == before.last_serial and every id: NamespaceId { @terms(id) == before.terms(id) }
}

// Whether one namespace has an allowance that's new and unused, and the others are unchanged.
internal spec fn Allowances.granted_only(self, before: Allowances, id: NamespaceId) -> Bool {
  @last_serial > before.last_serial
    and @terms(id)?.serial == @last_serial
    and (every other: NamespaceId { other == id or @terms(other) == before.terms(other) })
    and every account: Account {
      @unread(account) == if account.level == id { 0 } else { before.unread(account) }
    }
}

// Whether a postmark could have been made by now, for a message between some two tasks.
internal spec fn Allowances.issued(self, postmark: Postmark) -> Bool {
  postmark.last_serial <= @last_serial and postmark.route.has_no_repeats()
}

// The account that a message uses at each depth.
internal spec fn Route.accounts(self) -> [Account] {
  opaque

  claim result.size == @path.value.size
  claim every depth, account in result {
    account.level == @path.value[depth] and account.direction == @direction(depth)
  }

  range_list(0, @path.value.size)
    .map(depth => Account { level: @path.value[depth], direction: @direction(depth) })
}

internal spec fn Route.has_no_repeats(self) -> Bool {
  opaque
  @path.value.all_distinct(id => id)
}

// Whether it counts in this account, whose namespace has these terms.
internal spec fn Postmark.counts_against(self, account: Account, terms: Terms?) -> Bool {
  opaque

  claim if result { terms is some(granted) and granted.serial <= @last_serial }

  terms is some(granted) and granted.serial <= @last_serial and @route.accounts().has(account)
}
