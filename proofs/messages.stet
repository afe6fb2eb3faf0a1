// The definitions and lemmas that only the proofs about mail use. None of them is compiled.

part of pidns

spec fn differ_only_at<Body: Owned>(
  inboxes: [Inbox<Body>],
  before: [Inbox<Body>],
  slot: Slot,
) -> Bool {
  inboxes.size == before.size
    and every other, inbox in inboxes { other == slot or identical(inbox, before[other]) }
}

proof fn totals_follow_one_inbox<Body: Owned>(
  inboxes: [Inbox<Body>],
  before: [Inbox<Body>],
  slot: Slot,
) {
  require slot < before.size, differ_only_at(inboxes, before, slot)

  claim every account: Account {
    every terms: Terms? {
      total_in(inboxes, account, terms) - inboxes[slot].count_in(account, terms)
        == total_in(before, account, terms) - before[slot].count_in(account, terms)
    }
  }
}

proof fn is_counted_after_charge<Body: Owned>(
  inboxes: [Inbox<Body>],
  allowances: Allowances,
  old_inboxes: [Inbox<Body>],
  old_allowances: Allowances,
  slot: Slot,
  envelope: Envelope<Body>,
) {
  require is_counted(old_inboxes, old_allowances), allowances.has_same_terms(old_allowances)
  require slot < old_inboxes.size, differ_only_at(inboxes, old_inboxes, slot)
  require identical(
    inboxes[slot].envelopes.items(),
    old_inboxes[slot].envelopes.items() + [envelope],
  )
  require allowances.issued(envelope.postmark)
  require every account: Account {
    allowances.unread(account) - old_allowances.unread(account)
      == Int(envelope.postmark.counts_against(account, allowances.terms(account.level)))
  }

  claim is_counted(inboxes, allowances)

  totals_follow_one_inbox(inboxes, old_inboxes, slot)
}

// Every waiting message is older than a new allowance, so none of them counts against it.
proof fn is_counted_after_grant<Body: Owned>(
  inboxes: [Inbox<Body>],
  allowances: Allowances,
  before: Allowances,
  id: NamespaceId,
) {
  require is_counted(inboxes, before), allowances.granted_only(before, id)

  spec outgoing = Account { level: id, direction: :outgoing }
  spec incoming = Account { level: id, direction: :incoming }

  claim is_counted(inboxes, allowances)
  claim total_in(inboxes, outgoing, allowances.terms(id)) == 0
  claim total_in(inboxes, incoming, allowances.terms(id)) == 0

  prove every inbox in inboxes { inbox.count_in(outgoing, allowances.terms(id)) == 0 }
  prove every inbox in inboxes { inbox.count_in(incoming, allowances.terms(id)) == 0 }
}

proof fn Machine.know_who_is_charged(self, before: Machine<Body>, from: Slot, to: Slot) {
  require identical(@tree, before.tree), @allowances.has_same_terms(before.allowances)
  require @tree.processes.is_running(from), @tree.processes.is_running(to)
  require @tree.sees(from, to) or @tree.sees(to, from)
  require every account: Account {
    is_charged(account, @tree.levels(from), @tree.levels(to))
      or @allowances.unread(account) == before.allowances.unread(account)
  }

  claim @tree.processes.occupant(from) is some(sender)
    and @tree.processes.occupant(to) is some(receiver)
    and @charged_only_its_team(before, sender, receiver)

  @tree.teams_share_only_the_root()
  if @tree.sees(from, to) { @tree.sees_only_inward(from, to) }

  prove every account: Account {
    is_charged(account, @tree.levels(from), @tree.levels(to))
      or @unread(account) == before.unread(account)
  }
}
