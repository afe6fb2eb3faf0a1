// The lemmas that only the proofs about parents and children use. None of them is compiled.

part of families

proof fn no_ring_after_attach(links: [Links], before: [Links], child: Slot) {
  require has_no_ring(before), links_at(links, child).newer_sibling is none
  require every slot: Slot {
    newer = links_at(links, slot).newer_sibling
    newer == child or newer == links_at(before, slot).newer_sibling
  }

  claim has_no_ring(links)

  prove every ages: Ages {
    if are_ordered(before, ages) { has_no_ring(links) }
  } by {
    later = Ages {
      born: ages.born.with_entry(child, Birth { time: ages.now + 1 }),
      now: ages.now + 1,
    }

    prove every slot: Slot {
      later.birth(slot) == if slot == child { ages.now + 1 } else { ages.birth(slot) }
    }

    prove are_ordered(links, later)
    order_shows_no_ring(links, later)
  }
}

proof fn order_shows_no_ring(links: [Links], ages: Ages) {
  require are_ordered(links, ages)

  claim has_no_ring(links)
}

proof fn Families.know_children(self, parent: Slot) {
  claim if links_at(@links, parent).newest_child is some(child) {
    @parent_of(child) == parent
  } else {
    every child: Slot { @parent_of(child) != parent }
  }

  prove every ages: Ages {
    every child: Slot {
      if are_ordered(@links, ages) and @parent_of(child) == parent {
        links_at(@links, parent).newest_child is not none
      }
    }
  } by {
    @leads_to_newest(child, parent, ages)
  }
}

// Following a child's newer siblings ends at its parent's newest child.
proof fn Families.leads_to_newest(self, child: Slot, parent: Slot, ages: Ages) {
  require @parent_of(child) == parent, are_ordered(@links, ages)
  decreases ages.now - ages.birth(child)

  claim links_at(@links, parent).newest_child is not none

  if links_at(@links, child).newer_sibling is some(newer) { @leads_to_newest(newer, parent, ages) }
}
