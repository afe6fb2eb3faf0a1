// The definitions and lemmas that only the proofs about how a process ends use, in the order of its
// stages. None of them is compiled.

part of pidns

// Whether all that has changed is that these processes have lost their parents, queues and mail.
spec fn Machine.disconnected(self, before: Machine<Body>, slots: [Slot]) -> Bool {
  @has_same_basics(before)
    and @tree.changed_only_holds(before.tree)
    and @allowances.has_same_terms(before.allowances)
    and are_closed(@queues, before.queues, slots)
    and are_emptied(@inboxes, before.inboxes, slots)
    and every slot: Slot {
      @families.parent_of(slot)
        == if slots.has(slot) { none } else { before.families.parent_of(slot) }
    }
}

// Whether nothing but the tree has a trace of the processes that end with a victim.
spec fn Machine.can_remove(self, victim: Slot) -> Bool {
  opaque
  every slot: Slot {
    if @tree.ends_with(victim, slot) {
      @families.parent_of(slot) is none
        and not @queues.has_queue(slot)
        and @inboxes[slot].envelopes.items().is_empty()
    } else if @families.parent_of(slot) is some(parent) {
      not @tree.ends_with(victim, parent)
    }
  }
}

// Whether each process that outlives a victim has the parent, old reports and mail that it should.
spec fn Machine.settled_survivors(self, before: Machine<Body>, victim: Slot) -> Bool {
  opaque
  every slot: Slot {
    if not before.tree.ends_with(victim, slot) {
      @families.parent_of(slot) == before.parent_after(victim, slot)
        and @queues.notices(slot) == before.notices_after(victim, slot)
        and @queues.has_queue(slot) == before.queues.has_queue(slot)
        and identical(@inboxes.get(slot), before.inboxes.get(slot))
    }
  }
}

// Whether the stages before the removal are done. From here on, both ways to end share one proof.
spec fn Machine.is_ready(self, before: Machine<Body>, victim: Slot) -> Bool {
  before.tree.processes.is_running(victim)
    and @tree.changed_only_holds(before.tree)
    and @has_same_basics(before)
    and @allowances.has_same_terms(before.allowances)
    and @can_remove(victim)
    and @settled_survivors(before, victim)
}

proof fn Machine.is_ready_after_handover(
  self,
  handed: Machine<Body>,
  before: Machine<Body>,
  victim: Slot,
) {
  require before.tree.processes.is_running(victim), not before.tree.is_first_process(victim)
  require handed.changed_only_reports(before), handed.handed_over(before, victim)
  require @disconnected(handed, [victim])

  claim @is_ready(before, victim)

  before.tree.know_first(victim)
  @tree.ends_as_it_would_have(before.tree, victim)
}

// A parent can see its children, so those of a process inside the namespace end too.
proof fn Machine.is_ready_for_teardown(self, before: Machine<Body>, first: Slot, inside: [Slot]) {
  require before.tree.processes.is_running(first), before.tree.is_first_process(first)
  require before.tree.lists_ending(first, inside), @disconnected(before, inside)

  claim @is_ready(before, first)

  @tree.ends_as_it_would_have(before.tree, first)
  prove before.heir(first) == first by { before.tree.know_view(first) }
  before.tree.know_first(first)
  prove every child: Slot {
    if before.families.parent_of(child) is some(parent) and before.tree.ends_with(first, parent) {
      before.tree.ends_with(first, child)
    }
  } by {
    if before.families.parent_of(child) is some(above) {
      before.tree.sight_is_transitive(first, above, child)
    }
  }
}

// With the tree that's left, the machine meets its own claims again, and can take the reports.
proof fn Machine.know_removal(
  self,
  tree: Tree,
  before: Machine<Body>,
  victim: Slot,
  cause: Cause,
  due: [DueReport],
) {
  require @is_ready(before, victim), before.lists_due(victim, cause, due)
  require tree.is_valid(), tree.removed(@tree, victim), tree.keeps_holds(@tree)

  claim are_related(tree, @families) and are_addressed(tree, @queues) and are_held(tree, @queues)
  claim every slot: Slot {
    slot >= @inboxes.size
      or tree.processes.is_running(slot)
      or @inboxes[slot].envelopes.items().is_empty()
  }

  claim every item in due { is_addressed(item.notice, tree.levels(item.parent)) }

  stay_held_after_removal(tree, @tree, @queues)
  prove every item in due { is_addressed(item.notice, tree.levels(item.parent)) } by {
    prove before.is_report_on(item.notice, item.child, item.parent, victim, cause)
  }
}

// A report that's left only holds numbers in the namespaces around a running process.
proof fn stay_held_after_removal(tree: Tree, before: Tree, queues: ReportQueues) {
  require are_held(before, queues), are_addressed(tree, queues)
  require tree.is_valid(), tree.keeps_holds(before)

  claim are_held(tree, queues)

  tree.know_sight()
  prove every number: Number {
    if queues.holding(number) > 0 { tree.path_of(number.level).size > 0 }
  } by {
    queues.know_holders(number)
  }
}

proof fn Machine.know_ending(
  self,
  removed: Machine<Body>,
  ready: Machine<Body>,
  before: Machine<Body>,
  victim: Slot,
  cause: Cause,
  due: [DueReport],
  listed: [Task],
) {
  require before.lists_due(victim, cause, due), ready.is_ready(before, victim)
  require removed.tree.removed(ready.tree, victim), ready.tree.lists_ended(victim, listed)
  require removed.changed_only_tree(ready), @posted(removed, due)

  claim @ended_only(before, victim, listed) and @told_parents(before, victim, cause)

  ready.tree.ends_as_it_would_have(before.tree, victim)
  prove before.tree.lists_ended(victim, listed)
  prove @tree.removed(before.tree, victim)
  @know_what_ended(before, victim, listed)
  @know_parents_told(ready, before, victim, cause, due)
}

spec fn Machine.changed_only_tree(self, before: Machine<Body>) -> Bool {
  @has_same_basics(before)
    and identical(@inboxes, before.inboxes)
    and identical(@allowances, before.allowances)
    and identical(@families, before.families)
    and identical(@queues, before.queues)
}

// This turns what the tree says about slots into the rule about tasks.
proof fn Machine.know_what_ended(self, before: Machine<Body>, victim: Slot, listed: [Task]) {
  require before.tree.processes.is_running(victim)
  require @tree.removed(before.tree, victim), before.tree.lists_ended(victim, listed)

  claim before.tree.processes.occupant(victim) is some(task) and @ended(before, task, listed)
}

proof fn Machine.know_parents_told(
  self,
  ready: Machine<Body>,
  before: Machine<Body>,
  victim: Slot,
  cause: Cause,
  due: [DueReport],
) {
  require before.lists_due(victim, cause, due), ready.settled_survivors(before, victim)
  require @tree.removed(before.tree, victim), identical(@families, ready.families)
  require every slot: Slot {
    @queues.notices(slot) == ready.queues.notices(slot) + notices_for(due, slot)
  }

  claim @told_parents(before, victim, cause)

  prove every slot: Slot {
    (earlier, all) = (before.notices_after(victim, slot), @queues.notices(slot))
    if @tree.processes.is_running(slot) {
      @families.parent_of(slot) == before.parent_after(victim, slot)
        and earlier.is_prefix_of(all)
        and before.are_due(all[earlier.size..], slot, victim, cause)
    }
  } by {
    if @tree.processes.is_running(slot) { before.know_what_is_due(due, slot, victim, cause) }
  }
}
