// The definitions and lemmas that only the proofs about mail use. None of them is compiled.

part of pidns

spec fn differ_only_at<Body: Owned>(
  inboxes: [Inbox<Body>],
  before: [Inbox<Body>],
  slot: Slot,
) -> Bool {
  inboxes.size == before.size
    and every other, inbox in inboxes { other == slot or identical(inbox, before[other]) }
}

proof fn totals_follow_one_inbox<Body: Owned>(
  inboxes: [Inbox<Body>],
  before: [Inbox<Body>],
  slot: Slot,
) {
  require slot < before.size, differ_only_at(inboxes, before, slot)

  claim every id: NamespaceId {
    every terms: Terms? {
      total_from(inboxes, id, terms) - inboxes[slot].count_from(id, terms)
        == total_from(before, id, terms) - before[slot].count_from(id, terms)
    }
  }
}

// Every waiting message is older than a new allowance, so none of them counts against it.
proof fn is_counted_after_grant<Body: Owned>(
  inboxes: [Inbox<Body>],
  allowances: Allowances,
  before: Allowances,
  id: NamespaceId,
) {
  require is_counted(inboxes, before), allowances.granted_only(before, id)

  claim is_counted(inboxes, allowances) and total_from(inboxes, id, allowances.terms(id)) == 0

  prove every inbox in inboxes { inbox.count_from(id, allowances.terms(id)) == 0 }
}

proof fn Machine.charges_only_its_own_team(self, before: Machine<Body>, sender: Task) {
  require identical(@tree, before.tree), @allowances.has_same_terms(before.allowances)
  require every id: NamespaceId {
    @levels(sender).has(id) or @allowances.unread(id) == before.allowances.unread(id)
  }

  claim @spared_other_teams(before, sender)

  @tree.teams_share_only_the_root()
  prove every id: NamespaceId {
    @levels(sender).has(id) or @unread_from(id) == before.unread_from(id)
  }
}
