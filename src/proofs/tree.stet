// The definitions and lemmas that only the tree's own proofs use. None of them is compiled.

part of tree

// Whether nothing about the namespaces has changed but which numbers are in use.
spec fn Tree.has_same_namespaces(self, before: Tree) -> Bool {
  @namespaces.size == before.namespaces.size
    and @spare_namespaces == before.spare_namespaces
    and every id: NamespaceId { @keeps_namespace(before, id) }
}

spec fn Tree.is_new(self, id: NamespaceId) -> Bool {
  opaque
  @entry(id) is some(namespace) and namespace.numbers.is_new()
}

// Whether the tree is valid but for one process, which has no numbers yet from a depth down. It may
// be the first process of a new namespace.
spec fn Tree.awaits_numbers(self, slot: Slot, from: Int) -> Bool {
  @is_nested()
    and @processes.is_running(slot)
    and from <= @levels(slot).size
    and (every other: Slot {
      not @processes.is_running(other)
        or @holds_numbers(other, if other == slot { from } else { @levels(other).size })
    })
    and @has_no_stray_numbers()
    and (every id: NamespaceId {
      every pid: Pid {
        if @holder(id, pid) == slot { @depth_of(id) < from }
      }
    })
    and every id: NamespaceId {
      if @has(id) {
        @has_first(id) or id == @processes.home_of(slot) and @is_new(id) and from == 0
      }
    }
}

// Whether all that has changed is that a process got a free number at each of these depths.
spec fn Tree.gave_numbers(self, before: Tree, slot: Slot, from: Int, to: Int) -> Bool {
  home = before.processes.home_of(slot)
  @has_same_namespaces(before)
    and @processes.changed_only(before.processes, slot)
    and @processes.size() == before.processes.size()
    and @processes.occupant(slot) == before.processes.occupant(slot)
    and @processes.home_of(slot) == home
    and (every depth: Size {
      depth >= from or @processes.number_at(slot, depth) == before.processes.number_at(slot, depth)
    })
    and (every depth, level in before.path_of(home) {
      if from <= depth < to {
        1 <= @processes.number_at(slot, depth) <= numbers.largest_pid
          and before.holder(level, @processes.number_at(slot, depth)) is none
          and (not before.is_new(level) or @processes.number_at(slot, depth) == first_pid)
      }
    })
    and every id: NamespaceId {
      every pid: Pid {
        @holder(id, pid)
          == if before.encloses(id, home)
              and from <= before.depth_of(id) < to
              and @processes.number_at(slot, before.depth_of(id)) == pid {
                some(slot)
              } else {
                before.holder(id, pid)
              }
      }
    }
}

// A namespace's path has each one that encloses it, at that one's own depth.
proof fn Tree.know_path(self, id: NamespaceId) {
  require @is_nested()

  claim if @has(id) { @encloses(id, id) }
  claim every depth, level in @path_of(id) { @depth_of(level) == depth and @encloses(level, id) }
  claim every outer: NamespaceId { @path_of(id).has(outer) == @encloses(outer, id) }
}

proof fn Tree.stays_nested(self, before: Tree) {
  require before.is_nested(), @has_same_namespaces(before)

  claim @is_nested()
}

// A change to the process table alone leaves all that's known about the namespaces.
proof fn Tree.ignores_processes(self, before: Tree) {
  require identical(@namespaces, before.namespaces), @spare_namespaces == before.spare_namespaces

  claim @has_same_namespaces(before) and @is_nested() == before.is_nested()
  claim every id: NamespaceId { @is_new(id) == before.is_new(id) }
  claim every id: NamespaceId {
    every pid: Pid { @holder(id, pid) == before.holder(id, pid) }
  }
}

proof fn Tree.is_valid_once_numbered(self, before: Tree, slot: Slot, from: Size) {
  require before.awaits_numbers(slot, from)
  require @gave_numbers(before, slot, from, before.levels(slot).size)

  claim @is_valid()

  @stays_nested(before)
  before.know_path(before.processes.home_of(slot))
  prove @holds_numbers(slot, @levels(slot).size)
  prove every other: Slot {
    not @processes.is_running(other) or @holds_numbers(other, @levels(other).size)
  }

  prove @has_no_stray_numbers()
  prove every id: NamespaceId {
    if @has(id) { @has_first(id) }
  }
}

proof fn Tree.awaits_numbers_after_move(self, before: Tree, slot: Slot) {
  require before.is_valid(), before.processes.is_running(slot), not before.is_first_process(slot)
  require identical(@namespaces, before.namespaces), @spare_namespaces == before.spare_namespaces
  require @processes.changed_only(before.processes, slot), @processes.is_running(slot)
  require every depth: Size {
    @processes.number_at(slot, depth) == before.processes.number_at(slot, depth)
  }

  require before.encloses(before.processes.home_of(slot), @processes.home_of(slot))

  claim @awaits_numbers(slot, before.levels(slot).size)

  @ignores_processes(before)
  prove before.levels(slot) == @levels(slot)[..before.levels(slot).size]
  prove @holds_numbers(slot, before.levels(slot).size)
  prove every other: Slot {
    other == slot or not @processes.is_running(other) or @holds_numbers(other, @levels(other).size)
  }

  prove @has_no_stray_numbers()
  prove every id: NamespaceId {
    if @has(id) { @has_first(id) }
  }
}
