// The definitions and lemmas that only the proofs about supervisors use. None of them is compiled.

part of pidns

spec fn are_in_step(tree: Tree, queues: ReportQueues) -> Bool {
  tree.is_valid() and are_addressed(tree, queues) and are_held(tree, queues)
}

// Whether these slots have lost their queues, and the others are as they were.
spec fn are_closed(queues: ReportQueues, before: ReportQueues, slots: [Slot]) -> Bool {
  every slot: Slot {
    if slots.has(slot) { not queues.has_queue(slot) } else { keeps_queue(queues, before, slot) }
  }
}

spec fn keeps_queue(queues: ReportQueues, before: ReportQueues, slot: Slot) -> Bool {
  queues.has_queue(slot) == before.has_queue(slot) and queues.notices(slot) == before.notices(slot)
}

// Whether all that has changed is who has which children and reports, and which numbers are held.
spec fn Machine.changed_only_reports(self, before: Machine<Body>) -> Bool {
  @has_same_basics(before)
    and identical(@inboxes, before.inboxes)
    and identical(@allowances, before.allowances)
    and @tree.changed_only_holds(before.tree)
    and @queues.has_same_supervisors(before.queues)
}

// Whether this has one report on each child that should have one, lowest pid first.
spec fn Machine.lists_due(self, victim: Slot, cause: Cause, due: [DueReport]) -> Bool {
  opaque
  (every item in due {
    @is_report_on(item.notice, item.child, item.parent, victim, cause)
  })
    and (every child: Slot {
      @recipient(victim, child) is none or any item in due { item.child == child }
    })
    and every i in 0..due.size {
      every j in 0..i {
        due[j].child != due[i].child and due[j].notice.pid <= due[i].notice.pid
      }
    }
}

spec fn Machine.can_post(self, due: [DueReport]) -> Bool {
  every item in due { is_addressed(item.notice, @tree.levels(item.parent)) }
}

spec fn notices_for(due: [DueReport], parent: Slot) -> [Notice] {
  opaque
  due.filter(item => item.parent == parent).map(item => item.notice)
}

// Whether all that has changed is that these reports joined their parents' queues.
spec fn Machine.posted(self, before: Machine<Body>, due: [DueReport]) -> Bool {
  @changed_only_reports(before) and identical(@families, before.families) and every slot: Slot {
    @queues.notices(slot) == before.queues.notices(slot) + notices_for(due, slot)
  }
}

proof fn stay_related(tree: Tree, before: Tree, families: Families) {
  require are_related(before, families), identical(tree.processes, before.processes)
  require every id: NamespaceId { tree.path_of(id) == before.path_of(id) }

  claim are_related(tree, families)
}

proof fn stay_addressed(tree: Tree, before: Tree, queues: ReportQueues) {
  require are_addressed(before, queues)
  require every slot: Slot {
    if before.processes.is_running(slot) and queues.has_queue(slot) {
      tree.processes.is_running(slot)
        and (queues.notices(slot).is_empty() or tree.levels(slot) == before.levels(slot))
    }
  }

  claim are_addressed(tree, queues)
}

proof fn know_birth(
  tree: Tree,
  families: Families,
  queues: ReportQueues,
  old_tree: Tree,
  old_families: Families,
  child: Slot,
  parent: Slot,
) {
  require are_related(old_tree, old_families), are_in_step(old_tree, queues)
  require old_tree.processes.is_running(parent), tree.added(old_tree, child)
  require old_tree.levels(parent).is_prefix_of(tree.levels(child)),
    not tree.ends_with(child, parent)
  require families.parent_of(child) == parent, families.changed_only(old_families, child)
  require families.size() == max(old_families.size(), child + 1)

  claim are_related(tree, families) and are_addressed(tree, queues) and are_held(tree, queues)
  claim not queues.has_queue(child)

  old_tree.know_sight()
  prove may_be_parent(tree, parent, child)
  stay_addressed(tree, old_tree, queues)
}

// A process that has no children or reports can move inward, since its parent still sees it.
proof fn know_move(
  tree: Tree,
  before: Tree,
  families: Families,
  queues: ReportQueues,
  slot: Slot,
  guide: Slot,
) {
  require are_related(before, families), are_in_step(before, queues), tree.is_valid()
  require queues.notices(slot).is_empty(), every child: Slot { families.parent_of(child) != slot }
  require tree.keeps_others(before, slot), tree.processes.size() == before.processes.size()
  require tree.processes.is_running(slot), not tree.is_first_process(slot)
  require before.sees(slot, guide), tree.levels(slot) == before.levels(guide)

  claim are_related(tree, families) and are_addressed(tree, queues) and are_held(tree, queues)

  stay_addressed(tree, before, queues)
}

proof fn stay_related_after_adoption(
  tree: Tree,
  families: Families,
  before: Families,
  leaver: Slot,
  first: Slot,
) {
  require tree.is_valid(), are_related(tree, before), families.size() == before.size()
  require tree.processes.is_running(first), tree.is_first_process(first)
  require tree.processes.home_of(first) == tree.processes.home_of(leaver)
  require every child: Slot {
    was = before.parent_of(child)
    families.parent_of(child) == if was == leaver { some(first) } else { was }
  }

  claim are_related(tree, families)
}

proof fn Machine.know_waiting(self, task: Task, slot: Slot) {
  require @tree.processes.occupant(slot) == task

  claim every notice in @queues.notices(slot) { @named(task, notice.pid) is none }
  claim @has_running_child(task) == any child: Slot { @families.parent_of(child) == slot }

  prove every notice in @queues.notices(slot) { @named(task, notice.pid) is none } by {
    prove is_addressed(notice, @tree.levels(slot))
    if notice.held.last() is some(number) { @queues.know_holders(number) }
  }

  prove every child: Slot {
    if @families.parent_of(child) == slot {
      @tree.processes.occupant(child) is some(running) and @parent(running) == task
    }
  }
}

// Two children of one parent have different numbers there.
proof fn Machine.know_what_is_due(
  self,
  due: [DueReport],
  parent: Slot,
  victim: Slot,
  cause: Cause,
) {
  require @lists_due(victim, cause, due), @tree.processes.is_running(parent)

  claim @are_due(notices_for(due, parent), parent, victim, cause)

  own = due.filter(item => item.parent == parent)
  @tree.know_view(parent)
  prove every item in own {
    @is_report_on(item.notice, item.child, parent, victim, cause)
  }

  prove every item in own {
    @tree.holder(@tree.processes.home_of(parent), item.notice.pid) == item.child
  }

  prove every i in 0..own.size {
    every j in 0..i {
      own[j].child != own[i].child and own[j].notice.pid <= own[i].notice.pid
    }
  }

  prove every child: Slot {
    @recipient(victim, child) != parent or any item in own { item.child == child }
  }
}

proof fn Machine.know_parent_informed(self, before: Machine<Body>, child: Task, cause: Cause) {
  require before.is_running(child), @told_parents(before, processes.last_slot(child), cause)
  require every task: Task {
    task == child or before.is_first(child) and before.can_see(child, task) or @keeps(before, task)
  }

  claim @informed_parent(before, child, cause)

  victim = processes.last_slot(child)
  if before.parent(child) is some(parent) and before.supervises(parent) {
    slot = processes.last_slot(parent)
    prove may_be_parent(before.tree, slot, victim)
    prove before.recipient(victim, victim) == slot
    before.tree.know_first(victim)
    before.tree.know_view(slot)
    prove @is_running(parent)
    (earlier, all) = (before.notices_after(victim, slot), @queues.notices(slot))
    prove earlier.is_prefix_of(all) and before.are_due(all[earlier.size..], slot, victim, cause)
    prove any notice in all { before.is_report_on(notice, victim, slot, victim, cause) }
  }
}

proof fn Machine.know_who_is_blamed(self, before: Machine<Body>, child: Task, killer: Task) {
  require before.is_running(child), @told_parents(before, processes.last_slot(child), :kill(killer))
  require every task: Task { before.is_running(task) or not @is_running(task) }

  claim @blamed_only(before, child, killer)

  victim = processes.last_slot(child)
  prove every task: Task {
    every notice in @notices(task) {
      notice.killer?.task == killer
        or before.notices_after(victim, processes.last_slot(task)).has(notice)
    }
  } by {
    if @slot_of(task) is some(slot) {
      (earlier, all) = (before.notices_after(victim, slot), @queues.notices(slot))
      prove earlier.is_prefix_of(all)
        and before.are_due(all[earlier.size..], slot, victim, :kill(killer))
      prove every added in all[earlier.size..] { added.killer?.task == killer }
    }
  }
}
