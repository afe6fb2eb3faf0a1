// Each process's parent, and each process's children.
//
// A parent's children are linked to each other, so that any of them can leave in constant time, and
// a parent needs no memory of its own for them.
//
// Its names are internal, for the same reason as tree.stet's.

part proofs/families

import ./src/processes { Slot }

type Links {
  parent: Slot? = none,
  newest_child: Slot? = none,
  older_sibling: Slot? = none,
  newer_sibling: Slot? = none,
}

// There are links for each slot.
internal type Families { links: List<Links> }
  claim every slot: Slot { is_linked(@links, slot) }
  claim has_no_ring(@links)

// Makes a table with one slot, which has no parent.
internal fn Families.new() -> Families {
  claim result.size() == 1 and every slot: Slot { result.parent_of(slot) is none }

  prove are_ordered([Links {}], Ages { born: SpecMap<Slot, Birth>(), now: 0 })
  Families { links: [Links {}] }
}

internal fn Families.parent(self, child: Slot) -> Slot? {
  proved require child < @size()

  claim result == @parent_of(child)

  @links[child].parent
}

internal fn Families.has_children(self, parent: Slot) -> Bool {
  claim result == any child: Slot { @parent_of(child) == parent }

  proof @know_children(parent)
  @links[parent].newest_child is not none
}

// The child has either a slot that has no parent, or the one after the last.
internal fn Families.attach(edit self, child: Slot, parent: Slot) {
  proved require @parent_of(child) is none

  claim @parent_of(child) == parent and @changed_only(old self, child)
  claim @size() == max((old self).size(), child + 1)

  if child == @links.size { @links.push(Links {}) }
  older = replace(edit @links[parent].newest_child, child)
  if older is some(sibling) { @links[sibling].newer_sibling = child }
  @links[child].parent = parent
  @links[child].older_sibling = older
  proof no_ring_after_attach(@links, old @links, child)
}

// Takes a child from its parent, if it has one. It keeps its own children.
internal fn Families.detach(edit self, child: Slot) {
  claim @parent_of(child) is none and @changed_only(old self, child)
  claim @size() == (old self).size()

  links = @links[child]
  parent = links.parent else return
  if links.older_sibling is some(older) { @links[older].newer_sibling = links.newer_sibling }
  if links.newer_sibling is some(newer) {
    @links[newer].older_sibling = links.older_sibling
  } else {
    @links[parent].newest_child = links.older_sibling
  }

  @links[child] = Links { newest_child: @links[child].newest_child }
  prove every ages: Ages {
    if are_ordered(old @links, ages) { are_ordered(@links, ages) }
  }
}

internal fn Families.detach_all(edit self, children: [Slot]) {
  claim @size() == (old self).size()
  claim every slot: Slot {
    @parent_of(slot) == if children.has(slot) { none } else { (old self).parent_of(slot) }
  }

  for child in children { @detach(child) }
}

// Gives all of one process's children to another.
internal fn Families.hand_over(edit self, from: Slot, to: Slot) {
  require from != to

  claim @size() == (old self).size()
  claim every child: Slot {
    was = (old self).parent_of(child)
    @parent_of(child) == if was == from { some(to) } else { was }
  }

  while @links[from].newest_child is some(child) {
    invariant every other: Slot {
      was = (old self).parent_of(other)
      @parent_of(other) == was or was == from and @parent_of(other) == to
    }

    proof @know_children(from)
    @detach(child)
    @attach(child, to)
  }

  proof @know_children(from)
}

// The claims above are written in terms of these definitions, which are never compiled.

internal spec fn Families.size(self) -> Int { @links.size }

internal spec fn Families.parent_of(self, child: Slot) -> Slot? {
  opaque

  claim if result is not none { child < @size() }

  links_at(@links, child).parent
}

internal spec fn Families.changed_only(self, before: Families, child: Slot) -> Bool {
  every other: Slot {
    other == child or @parent_of(other) == before.parent_of(other)
  }
}

spec fn links_at(links: [Links], slot: Slot) -> Links { links.get(slot) else Links {} }

// Whether each of a slot's links is matched by one that leads back to it.
spec fn is_linked(links: [Links], slot: Slot) -> Bool {
  own = links_at(links, slot)
  (if own.newest_child is some(child) {
    links_at(links, child).parent == slot and links_at(links, child).newer_sibling is none
  })
    and (if own.older_sibling is some(older) { are_adjacent(links, older, slot) })
    and if own.newer_sibling is some(newer) {
      are_adjacent(links, slot, newer)
    } else if own.parent is some(parent) {
      links_at(links, parent).newest_child == slot
    }
}

spec fn are_adjacent(links: [Links], older: Slot, newer: Slot) -> Bool {
  (first, second) = (links_at(links, older), links_at(links, newer))
  first.newer_sibling == newer
    and second.older_sibling == older
    and first.parent is not none
    and first.parent == second.parent
}

// A time for each slot, which only a proof works out.
spec data Ages { born: SpecMap<Slot, Birth>, now: Int }

// Unlike a map's own Int, this one has no limit.
spec data Birth { time: Int }

spec fn Ages.birth(self, slot: Slot) -> Int { @born.get(slot)?.time else 0 }

spec fn are_ordered(links: [Links], ages: Ages) -> Bool {
  opaque
  every slot: Slot {
    ages.birth(slot) <= ages.now
      and if links_at(links, slot).newer_sibling is some(newer) {
        ages.birth(slot) < ages.birth(newer)
      }
  }
}

// Siblings that were linked in a ring couldn't be reached from their parent.
spec fn has_no_ring(links: [Links]) -> Bool {
  opaque
  any ages: Ages { are_ordered(links, ages) }
}
