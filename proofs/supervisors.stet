// The definitions and lemmas that only the proofs about supervisors use. None of them is compiled.

part of pidns

spec fn are_in_step(tree: Tree, queues: ReportQueues) -> Bool {
  tree.is_valid() and are_addressed(tree, queues) and are_held(tree, queues)
}

// Whether these slots have lost their queues, and the others are as they were.
spec fn are_closed(queues: ReportQueues, before: ReportQueues, slots: [Slot]) -> Bool {
  every slot: Slot {
    if slots.has(slot) { not queues.has_queue(slot) } else { keeps_queue(queues, before, slot) }
  }
}

spec fn keeps_queue(queues: ReportQueues, before: ReportQueues, slot: Slot) -> Bool {
  queues.has_queue(slot) == before.has_queue(slot) and queues.notices(slot) == before.notices(slot)
}

// Whether the children of all that end with a victim end with it too.
spec fn leaves_no_orphans(tree: Tree, families: Families, victim: Slot) -> Bool {
  opaque
  every child: Slot {
    if families.parent_of(child) is some(parent) and tree.ends_with(victim, parent) {
      tree.ends_with(victim, child)
    }
  }
}

// Whether all that has changed is who has which children and reports, and which numbers are held.
spec fn Machine.changed_only_reports(self, before: Machine<Body>) -> Bool {
  @has_same_basics(before)
    and identical(@inboxes, before.inboxes)
    and identical(@allowances, before.allowances)
    and @tree.changed_only_holds(before.tree)
    and @queues.has_same_supervisors(before.queues)
}

spec fn Machine.has_same_basics(self, before: Machine<Body>) -> Bool {
  @root == before.root and @max_depth == before.max_depth and @time == before.time
}

// Whether the processes that end with a victim are gone, and the others are as they were.
spec fn Machine.took_out(self, before: Machine<Body>, victim: Slot) -> Bool {
  @tree.ended(before.tree, victim) and @spared_the_rest(before) and every slot: Slot {
    if @tree.processes.is_running(slot) {
      @families.parent_of(slot) == before.families.parent_of(slot)
        and @queues.notices(slot) == before.queues.notices(slot)
    }
  }
}

// The same, except that parents and reports may have changed. The list has the tasks that ended.
spec fn Machine.removed(self, before: Machine<Body>, victim: Slot, listed: [Task]) -> Bool {
  (before.tree.processes.occupant(victim) is some(task) and @ended(before, task, listed))
    and @tree.processes.follows(before.tree.processes)
    and @spared_the_rest(before)
}

spec fn Machine.spared_the_rest(self, before: Machine<Body>) -> Bool {
  @has_same_basics(before) and @allowances.has_same_terms(before.allowances) and every task: Task {
    if @is_running(task) {
      identical(@mail(task), before.mail(task)) and @supervises(task) == before.supervises(task)
    }
  }
}

// Whether this has one report on each child that should have one, lowest pid first.
spec fn Machine.lists_due(self, victim: Slot, cause: Cause, due: [DueReport]) -> Bool {
  opaque
  (every item in due {
    @is_report_on(item.notice, item.child, item.parent, victim, cause)
  })
    and (every child: Slot {
      @recipient(victim, child) is none or any item in due { item.child == child }
    })
    and every i in 0..due.size {
      every j in 0..i {
        due[j].child != due[i].child and due[j].notice.pid <= due[i].notice.pid
      }
    }
}

spec fn Machine.can_post(self, due: [DueReport]) -> Bool {
  every item in due { is_addressed(item.notice, @tree.levels(item.parent)) }
}

spec fn notices_for(due: [DueReport], parent: Slot) -> [Notice] {
  opaque
  due.filter(item => item.parent == parent).map(item => item.notice)
}

// Whether all that has changed is that these reports joined their parents' queues.
spec fn Machine.posted(self, before: Machine<Body>, due: [DueReport]) -> Bool {
  @changed_only_reports(before) and identical(@families, before.families) and every slot: Slot {
    @queues.notices(slot) == before.queues.notices(slot) + notices_for(due, slot)
  }
}

proof fn stay_related(tree: Tree, before: Tree, families: Families) {
  require are_related(before, families), identical(tree.processes, before.processes)
  require every id: NamespaceId { tree.path_of(id) == before.path_of(id) }

  claim are_related(tree, families)
}

proof fn stay_addressed(tree: Tree, before: Tree, queues: ReportQueues) {
  require are_addressed(before, queues)
  require every slot: Slot {
    if before.processes.is_running(slot) and queues.has_queue(slot) {
      tree.processes.is_running(slot)
        and (queues.notices(slot).is_empty() or tree.levels(slot) == before.levels(slot))
    }
  }

  claim are_addressed(tree, queues)
}

proof fn know_birth(
  tree: Tree,
  families: Families,
  queues: ReportQueues,
  old_tree: Tree,
  old_families: Families,
  child: Slot,
  parent: Slot,
) {
  require are_related(old_tree, old_families), are_in_step(old_tree, queues)
  require old_tree.processes.is_running(parent), tree.added(old_tree, child)
  require old_tree.levels(parent).is_prefix_of(tree.levels(child)),
    not tree.ends_with(child, parent)
  require families.parent_of(child) == parent, families.changed_only(old_families, child)
  require families.size() == max(old_families.size(), child + 1)

  claim are_related(tree, families) and are_addressed(tree, queues) and are_held(tree, queues)
  claim not queues.has_queue(child)

  old_tree.know_sight()
  prove may_be_parent(tree, parent, child)
  stay_addressed(tree, old_tree, queues)
}

// A process that has no children or reports can move inward, since its parent still sees it.
proof fn know_move(
  tree: Tree,
  before: Tree,
  families: Families,
  queues: ReportQueues,
  slot: Slot,
  guide: Slot,
) {
  require are_related(before, families), are_in_step(before, queues), tree.is_valid()
  require queues.notices(slot).is_empty(), every child: Slot { families.parent_of(child) != slot }
  require tree.keeps_others(before, slot), tree.processes.size() == before.processes.size()
  require tree.processes.is_running(slot), not tree.is_first_process(slot)
  require before.sees(slot, guide), tree.levels(slot) == before.levels(guide)

  claim are_related(tree, families) and are_addressed(tree, queues) and are_held(tree, queues)

  stay_addressed(tree, before, queues)
}

proof fn stay_related_after_adoption(
  tree: Tree,
  families: Families,
  before: Families,
  leaver: Slot,
  first: Slot,
) {
  require tree.is_valid(), are_related(tree, before), families.size() == before.size()
  require tree.processes.is_running(first), tree.is_first_process(first)
  require tree.processes.home_of(first) == tree.processes.home_of(leaver)
  require every child: Slot {
    was = before.parent_of(child)
    families.parent_of(child) == if was == leaver { some(first) } else { was }
  }

  claim are_related(tree, families)
}

proof fn stay_related_after_end(
  tree: Tree,
  families: Families,
  old_tree: Tree,
  old_families: Families,
  victim: Slot,
) {
  require are_related(old_tree, old_families), leaves_no_orphans(old_tree, old_families, victim)
  require tree.ended(old_tree, victim), families.size() == old_families.size()
  require every slot: Slot {
    families.parent_of(slot)
      == if old_tree.ends_with(victim, slot) { none } else { old_families.parent_of(slot) }
  }

  claim are_related(tree, families)
}

// A report that's left only holds numbers in the namespaces around a running process.
proof fn stay_held_after_end(tree: Tree, before: Tree, queues: ReportQueues) {
  require are_held(before, queues), are_addressed(tree, queues)
  require tree.is_valid(), tree.keeps_holds(before)

  claim are_held(tree, queues)

  tree.know_sight()
  prove every number: Number {
    if queues.holding(number) > 0 { tree.path_of(number.level).size > 0 }
  } by {
    queues.know_holders(number)
  }
}

proof fn Machine.know_waiting(self, task: Task, slot: Slot) {
  require @tree.processes.occupant(slot) == task

  claim every notice in @queues.notices(slot) { @named(task, notice.pid) is none }
  claim @has_running_child(task) == any child: Slot { @families.parent_of(child) == slot }

  prove every notice in @queues.notices(slot) { @named(task, notice.pid) is none } by {
    prove is_addressed(notice, @tree.levels(slot))
    if notice.held.last() is some(number) { @queues.know_holders(number) }
  }

  prove every child: Slot {
    if @families.parent_of(child) == slot {
      @tree.processes.occupant(child) is some(running) and @parent(running) == task
    }
  }
}

// Whether a victim is ready to be removed. Unless it's a first process, it has handed over.
spec fn Machine.prepared(self, before: Machine<Body>, victim: Slot) -> Bool {
  before.tree.processes.is_running(victim)
    and @changed_only_reports(before)
    and if before.tree.is_first_process(victim) {
      identical(@families, before.families) and identical(@queues, before.queues)
    } else {
      @handed_over(before, victim)
    }
}

proof fn Machine.know_handover(self, before: Machine<Body>, victim: Slot) {
  require @prepared(before, victim)

  claim leaves_no_orphans(@tree, @families, victim)
  claim every slot: Slot {
    @tree.ends_with(victim, slot) == before.tree.ends_with(victim, slot)
  }

  @tree.ends_as_it_would_have(before.tree, victim)
  before.tree.know_first(victim)
  prove every child: Slot {
    if @families.parent_of(child) is some(parent) and before.tree.ends_with(victim, parent) {
      before.tree.ends_with(victim, child)
    }
  } by {
    if @families.parent_of(child) is some(above) {
      before.tree.sight_is_transitive(victim, above, child)
    }
  }
}

proof fn Machine.can_take_reports(
  self,
  handed: Machine<Body>,
  before: Machine<Body>,
  victim: Slot,
  cause: Cause,
  due: [DueReport],
) {
  require handed.tree.changed_only_holds(before.tree), @tree.ended(handed.tree, victim)
  require before.lists_due(victim, cause, due)

  claim @can_post(due)

  handed.tree.ends_as_it_would_have(before.tree, victim)
  prove every item in due { is_addressed(item.notice, @tree.levels(item.parent)) } by {
    prove before.is_report_on(item.notice, item.child, item.parent, victim, cause)
  }
}

proof fn Machine.know_removal(
  self,
  emptied: Machine<Body>,
  handed: Machine<Body>,
  before: Machine<Body>,
  victim: Slot,
  listed: [Task],
) {
  require before.tree.processes.is_running(victim),
    handed.changed_only_reports(before),
    emptied.took_out(handed, victim)
  require handed.tree.lists_ended(victim, listed), @changed_only_reports(emptied)

  claim @removed(before, victim, listed)

  handed.tree.ends_as_it_would_have(before.tree, victim)
  prove before.tree.lists_ended(victim, listed)
  prove @tree.ended(before.tree, victim)
}

// Two children of one parent have different numbers there.
proof fn Machine.know_what_is_due(
  self,
  due: [DueReport],
  parent: Slot,
  victim: Slot,
  cause: Cause,
) {
  require @lists_due(victim, cause, due), @tree.processes.is_running(parent)

  claim @are_due(notices_for(due, parent), parent, victim, cause)

  own = due.filter(item => item.parent == parent)
  @tree.know_view(parent)
  prove every item in own {
    @is_report_on(item.notice, item.child, parent, victim, cause)
  }

  prove every item in own {
    @tree.holder(@tree.processes.home_of(parent), item.notice.pid) == item.child
  }

  prove every i in 0..own.size {
    every j in 0..i {
      own[j].child != own[i].child and own[j].notice.pid <= own[i].notice.pid
    }
  }

  prove every child: Slot {
    @recipient(victim, child) != parent or any item in own { item.child == child }
  }
}

proof fn Machine.know_parents_told(
  self,
  emptied: Machine<Body>,
  handed: Machine<Body>,
  before: Machine<Body>,
  victim: Slot,
  cause: Cause,
  due: [DueReport],
) {
  require before.lists_due(victim, cause, due), handed.prepared(before, victim)
  require emptied.took_out(handed, victim), @posted(emptied, due)

  claim @told_parents(before, victim, cause)

  prove if before.tree.is_first_process(victim) { before.heir(victim) == victim } by {
    before.tree.know_view(victim)
  }

  prove every slot: Slot {
    (earlier, all) = (before.notices_after(victim, slot), @queues.notices(slot))
    if @tree.processes.is_running(slot) {
      @families.parent_of(slot) == before.parent_after(victim, slot)
        and earlier.is_prefix_of(all)
        and before.are_due(all[earlier.size..], slot, victim, cause)
    }
  } by {
    if @tree.processes.is_running(slot) { before.know_what_is_due(due, slot, victim, cause) }
  }
}

proof fn Machine.know_parent_informed(self, before: Machine<Body>, child: Task, cause: Cause) {
  require before.is_running(child), @told_parents(before, processes.last_slot(child), cause)
  require every task: Task {
    task == child or before.is_first(child) and before.can_see(child, task) or @keeps(before, task)
  }

  claim @informed_parent(before, child, cause)

  victim = processes.last_slot(child)
  if before.parent(child) is some(parent) and before.supervises(parent) {
    slot = processes.last_slot(parent)
    prove may_be_parent(before.tree, slot, victim)
    prove before.recipient(victim, victim) == slot
    before.tree.know_first(victim)
    before.tree.know_view(slot)
    prove @is_running(parent)
    (earlier, all) = (before.notices_after(victim, slot), @queues.notices(slot))
    prove earlier.is_prefix_of(all) and before.are_due(all[earlier.size..], slot, victim, cause)
    prove any notice in all { before.is_report_on(notice, victim, slot, victim, cause) }
  }
}

proof fn Machine.know_who_is_blamed(self, before: Machine<Body>, child: Task, killer: Task) {
  require before.is_running(child), @told_parents(before, processes.last_slot(child), :kill(killer))
  require every task: Task { before.is_running(task) or not @is_running(task) }

  claim @blamed_only(before, child, killer)

  victim = processes.last_slot(child)
  prove every task: Task {
    every notice in @notices(task) {
      notice.killer?.task == killer
        or before.notices_after(victim, processes.last_slot(task)).has(notice)
    }
  } by {
    if @slot_of(task) is some(slot) {
      (earlier, all) = (before.notices_after(victim, slot), @queues.notices(slot))
      prove earlier.is_prefix_of(all)
        and before.are_due(all[earlier.size..], slot, victim, :kill(killer))
      prove every added in all[earlier.size..] { added.killer?.task == killer }
    }
  }
}
