// The definitions and lemmas that only the tree's own proofs use. None of them is compiled.

part of tree

// Whether nothing about the namespaces has changed but which numbers are in use.
spec fn Tree.has_same_namespaces(self, before: Tree) -> Bool {
  @namespaces.size == before.namespaces.size
    and @spare_namespaces == before.spare_namespaces
    and @has_same_holds(before)
    and every id: NamespaceId { @keeps_namespace(before, id) }
}

spec fn Tree.is_new(self, id: NamespaceId) -> Bool {
  opaque
  @entry(id) is some(namespace) and namespace.numbers.is_new()
}

// Whether the tree is valid but for one process, which has no numbers yet from a depth down. It may
// be the first process of a new namespace.
spec fn Tree.awaits_numbers(self, slot: Slot, from: Int) -> Bool {
  @is_nested()
    and @processes.is_running(slot)
    and from <= @levels(slot).size
    and (every other: Slot {
      not @processes.is_running(other)
        or @holds_numbers(other, if other == slot { from } else { @levels(other).size })
    })
    and @has_no_stray_numbers()
    and (every id: NamespaceId {
      every pid: Pid {
        if @holder(id, pid) == slot { @depth_of(id) < from }
      }
    })
    and every id: NamespaceId {
      if @has(id) {
        @has_first(id) or id == @processes.home_of(slot) and @is_new(id) and from == 0
      }
    }
}

// Whether all that has changed is that a process got a free number in one namespace.
spec fn Tree.gave_number(self, before: Tree, slot: Slot, depth: Size, level: NamespaceId) -> Bool {
  pid = @processes.number_at(slot, depth)
  @renumbered_only(before, slot)
    and (every other: Size {
      other == depth or @processes.number_at(slot, other) == before.processes.number_at(slot, other)
    })
    and before.may_give(level, pid)
    and (every id: NamespaceId { id == level or not before.is_new(id) or @is_new(id) })
    and every id: NamespaceId {
      every other: Pid {
        @holder(id, other)
          == if id == level and other == pid { some(slot) } else { before.holder(id, other) }
      }
    }
}

spec fn Tree.renumbered_only(self, before: Tree, slot: Slot) -> Bool {
  @has_same_namespaces(before)
    and @processes.changed_only(before.processes, slot)
    and @processes.size() == before.processes.size()
    and @processes.occupant(slot) == before.processes.occupant(slot)
    and @processes.home_of(slot) == before.processes.home_of(slot)
}

// Whether a namespace could hand out this number next.
spec fn Tree.may_give(self, id: NamespaceId, pid: Int) -> Bool {
  1 <= pid <= numbers.largest_pid
    and @holder(id, pid) is none
    and (not @is_new(id) or pid == first_pid)
}

// Whether all that has changed is that a process got a free number at each of these depths.
spec fn Tree.gave_numbers(self, before: Tree, slot: Slot, from: Int, to: Int) -> Bool {
  home = before.processes.home_of(slot)
  @renumbered_only(before, slot)
    and (every depth: Size {
      depth >= from or @processes.number_at(slot, depth) == before.processes.number_at(slot, depth)
    })
    and (every depth, level in before.path_of(home) {
      if from <= depth < to { before.may_give(level, @processes.number_at(slot, depth)) }
    })
    and (every id: NamespaceId {
      before.depth_of(id) < to or not before.is_new(id) or @is_new(id)
    })
    and every id: NamespaceId {
      every pid: Pid {
        @holder(id, pid)
          == if before.encloses(id, home)
              and from <= before.depth_of(id) < to
              and @processes.number_at(slot, before.depth_of(id)) == pid {
                some(slot)
              } else {
                before.holder(id, pid)
              }
      }
    }
}

// Whether all that has changed is that these processes gave up their numbers in a namespace's
// outermost levels, and the first few of them in the next level too.
spec fn Tree.freed_numbers(
  self,
  before: Tree,
  slots: [Slot],
  inner: NamespaceId,
  level_count: Int,
  few: Int,
) -> Bool {
  require 0 <= few <= slots.size

  @has_same_namespaces(before)
    and identical(@processes, before.processes)
    and every id: NamespaceId {
      every pid: Pid {
        @holder(id, pid)
          == if before.encloses(id, inner)
              and before.holder(id, pid) is some(slot)
              and (before.depth_of(id) < level_count and slots.has(slot)
                or before.depth_of(id) == level_count and slots[..few].has(slot)) {
                  none
                } else {
                  before.holder(id, pid)
                }
      }
    }
}

// Whether these are the namespaces whose first processes are among the slots, each once.
spec fn Tree.lists_led_by(self, slots: [Slot], ids: [NamespaceId]) -> Bool {
  ids.all_distinct(id => id) and every id: NamespaceId {
    ids.has(id) == (@holder(id, first_pid) is some(first) and slots.has(first))
  }
}

// A namespace's path has each one that encloses it, at that one's own depth.
proof fn Tree.know_path(self, id: NamespaceId) {
  require @is_nested()

  claim if @has(id) { @encloses(id, id) }
  claim every depth, level in @path_of(id) { @depth_of(level) == depth and @encloses(level, id) }
  claim every outer: NamespaceId { @path_of(id).has(outer) == @encloses(outer, id) }
}

proof fn Tree.stays_nested(self, before: Tree) {
  require before.is_nested(), @has_same_namespaces(before)

  claim @is_nested()
}

// A change to the process table alone leaves all that's known about the namespaces.
proof fn Tree.ignores_processes(self, before: Tree) {
  require identical(@namespaces, before.namespaces), @spare_namespaces == before.spare_namespaces

  claim @has_same_namespaces(before) and @is_nested() == before.is_nested()
  claim every id: NamespaceId { @is_new(id) == before.is_new(id) }
  claim every id: NamespaceId {
    every pid: Pid { @holder(id, pid) == before.holder(id, pid) }
  }
}

proof fn Tree.gave_one_more(
  self,
  earlier: Tree,
  before: Tree,
  slot: Slot,
  from: Size,
  depth: Size,
) {
  require before.is_nested(), from <= depth < before.levels(slot).size
  require earlier.gave_numbers(before, slot, from, depth)
  require @gave_number(earlier, slot, depth, before.levels(slot)[depth])

  claim @gave_numbers(before, slot, from, depth + 1)

  level = before.levels(slot)[depth]

  // These two steps keep the search short.
  prove before.depth_of(level) == depth
  prove before.may_give(level, @processes.number_at(slot, depth))
}

// A new namespace's path extends that of one which is already there, so no other path changes.
proof fn Tree.stays_nested_after_adding(
  self,
  before: Tree,
  outer: NamespaceId,
  added: NamespaceId,
) {
  require before.is_nested(), before.has(outer), not before.has(added), @has_right_spares()
  require @path_of(added) == before.path_of(outer) + [added]
  require every id: NamespaceId { id == added or @path_of(id) == before.path_of(id) }

  claim @is_nested()
}

proof fn Tree.is_valid_once_numbered(self, before: Tree, slot: Slot, from: Size) {
  require before.awaits_numbers(slot, from)
  require @gave_numbers(before, slot, from, before.levels(slot).size)

  claim @is_valid()

  @stays_nested(before)
  before.know_path(before.processes.home_of(slot))
  prove @holds_numbers(slot, @levels(slot).size)
  prove every other: Slot {
    not @processes.is_running(other) or @holds_numbers(other, @levels(other).size)
  }

  prove @has_no_stray_numbers()
  prove every id: NamespaceId {
    if @has(id) { @has_first(id) }
  }
}

proof fn Tree.awaits_numbers_after_move(self, before: Tree, slot: Slot) {
  require before.is_valid(), before.processes.is_running(slot), not before.is_first_process(slot)
  require identical(@namespaces, before.namespaces), @spare_namespaces == before.spare_namespaces
  require @processes.changed_only(before.processes, slot), @processes.is_running(slot)
  require every depth: Size {
    @processes.number_at(slot, depth) == before.processes.number_at(slot, depth)
  }

  require before.encloses(before.processes.home_of(slot), @processes.home_of(slot))

  claim @awaits_numbers(slot, before.levels(slot).size)

  @ignores_processes(before)
  prove before.levels(slot) == @levels(slot)[..before.levels(slot).size]
  prove @holds_numbers(slot, before.levels(slot).size)
  prove every other: Slot {
    other == slot or not @processes.is_running(other) or @holds_numbers(other, @levels(other).size)
  }

  prove @has_no_stray_numbers()
  prove every id: NamespaceId {
    if @has(id) { @has_first(id) }
  }
}

proof fn Tree.encloses_is_transitive(
  self,
  outer: NamespaceId,
  middle: NamespaceId,
  inner: NamespaceId,
) {
  require @is_nested(), @encloses(middle, inner)

  claim @encloses(outer, middle)
    == (@encloses(outer, inner) and @depth_of(outer) <= @depth_of(middle))
}

// A process holds just one number in a namespace around it.
proof fn Tree.know_number(self, slot: Slot, inner: NamespaceId, depth: Size) {
  require @is_valid(), @processes.is_running(slot), @encloses(inner, @processes.home_of(slot))
  require depth < @path_of(inner).size

  spec level = @path_of(inner)[depth]

  claim @encloses(level, inner) and @depth_of(level) == depth
  claim every pid: Pid {
    (@holder(level, pid) == slot) == (pid == @processes.number_at(slot, depth))
  }

  @know_path(inner)
}

// A viewer's numbers are held by exactly the processes that it sees, and each holds one.
internal proof fn Tree.know_view(self, viewer: Slot) {
  require @is_valid(), @processes.is_running(viewer)

  spec view = @processes.home_of(viewer)

  claim @has(view) and @sees(viewer, viewer)
  claim every slot: Slot {
    @sees(viewer, slot) == @encloses(view, @processes.home_of(slot))
  }

  claim every slot: Slot {
    if @processes.is_running(slot) and @sees(viewer, slot) {
      @holder(view, @processes.number_at(slot, @depth_of(view))) == slot
    }
  }

  claim every pid: Pid {
    if @holder(view, pid) is some(slot) {
      @processes.is_running(slot)
        and @sees(viewer, slot)
        and @processes.number_at(slot, @depth_of(view)) == pid
    }
  }
}

proof fn Tree.know_members(self, viewer: Slot, pids: [Pid], slots: [Slot]) {
  require @is_valid(), @processes.is_running(viewer), @lists_members(viewer, pids)
  require slots.size == pids.size,
    every at, pid in pids { @holder(@processes.home_of(viewer), pid) == slots[at] }

  claim every slot: Slot {
    slots.has(slot) == (@processes.is_running(slot) and @sees(viewer, slot))
  }

  claim slots.all_distinct(slot => slot)
  claim if @is_first_process(viewer) { slots.first() == viewer }

  @know_view(viewer)
}

// A namespace is inside another exactly when its first process is.
proof fn Tree.know_what_is_inside(self, first: Slot, slots: [Slot], ids: [NamespaceId]) {
  require @is_valid(), @processes.is_running(first), @lists_led_by(slots, ids)
  require every slot: Slot {
    slots.has(slot) == (@processes.is_running(slot) and @sees(first, slot))
  }

  spec home = @processes.home_of(first)

  claim @has_right_spares() and @has(home) and @sees(first, first)
  claim every slot in slots {
    @processes.is_running(slot) and @encloses(home, @processes.home_of(slot))
  }

  claim every id: NamespaceId { ids.has(id) == @encloses(home, id) }
  claim every id: NamespaceId {
    every pid: Pid {
      if @holder(id, pid) is some(slot) {
        slots.has(slot)
          == (@encloses(home, id)
            or @encloses(id, home) and @depth_of(id) < @depth_of(home) and slots.has(slot))
      }
    }
  }

  prove every id: NamespaceId {
    every pid: Pid {
      if @holder(id, pid) is some(slot) {
        slots.has(slot)
          == (@encloses(home, id)
            or @encloses(id, home) and @depth_of(id) < @depth_of(home) and slots.has(slot))
      }
    }
  } by {
    if @holder(id, pid) is some(slot) {
      @encloses_is_transitive(home, id, @processes.home_of(slot))
    }
  }
}

proof fn Tree.is_valid_after_removal(self, before: Tree, slot: Slot) {
  spec home = before.processes.home_of(slot)

  require before.is_valid(), before.processes.is_running(slot), @has_right_spares()
  require @processes.follows(before.processes), @processes.size() == before.processes.size()
  require every other: Slot {
    if before.ends_with(slot, other) {
      not @processes.is_running(other)
    } else {
      @processes.keeps(before.processes, other)
    }
  }

  require every id: NamespaceId {
    if before.is_first_process(slot) and before.encloses(home, id) {
      not @has(id)
    } else {
      @keeps_namespace(before, id)
    }
  }

  require every id: NamespaceId {
    every pid: Pid {
      @holder(id, pid)
        == if before.holder(id, pid) is some(other) and before.ends_with(slot, other) {
          none
        } else {
          before.holder(id, pid)
        }
    }
  }

  claim @is_valid() and @removed(before, slot)

  before.know_view(slot)

  prove @is_nested()
  prove every other: Slot {
    not @processes.is_running(other) or @holds_numbers(other, @levels(other).size)
  }

  prove @has_no_stray_numbers()
}

// Two processes see each other exactly when they're in the same namespace.
internal proof fn Tree.only_neighbors_see_each_other(self, slot: Slot) {
  require @is_valid(), @processes.is_running(slot)

  claim every other: Slot {
    if @processes.is_running(other) {
      (@sees(slot, other) and @sees(other, slot))
        == (@processes.home_of(other) == @processes.home_of(slot))
    }
  }
}

internal proof fn Tree.sees_only_inward(self, viewer: Slot, slot: Slot) {
  require @is_valid(), @processes.is_running(viewer), @sees(viewer, slot)

  claim @levels(viewer).is_prefix_of(@levels(slot))
  claim (@levels(viewer).size == @levels(slot).size) == (@levels(viewer) == @levels(slot))
  claim (@levels(viewer).size == @levels(slot).size)
    == (@processes.home_of(viewer) == @processes.home_of(slot))
}

internal proof fn Tree.teams_share_only_the_root(self) {
  require @is_valid()

  claim every a: NamespaceId {
    every b: NamespaceId {
      every depth, level in @path_of(a) {
        if depth > 0 and @path_of(b).has(level) { @path_of(a).get(1) == @path_of(b).get(1) }
      }
    }
  }
}

internal proof fn Tree.know_sight(self) {
  require @is_valid()

  claim every slot: Slot {
    if @processes.is_running(slot) { @sees(slot, slot) }
  }

  claim every slot: Slot {
    every level in @levels(slot) { @has(level) }
  }
}

internal proof fn Tree.sight_is_transitive(self, outer: Slot, middle: Slot, inner: Slot) {
  require @is_valid()

  claim if @sees(outer, middle) and @sees(middle, inner) { @sees(outer, inner) }
}

internal proof fn Tree.ends_as_it_would_have(self, before: Tree, slot: Slot) {
  require @changed_only_holds(before)

  claim every other: Slot { @ends_with(slot, other) == before.ends_with(slot, other) }
}

internal proof fn Tree.know_first(self, slot: Slot) {
  require @is_valid(), @processes.is_running(slot)

  claim @holder(@processes.home_of(slot), first_pid) is some(first) and @is_first_process(first)
  claim @levels(slot).last() == @processes.home_of(slot)
}
