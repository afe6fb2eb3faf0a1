// Each process's parent, and each process's children.
//
// A parent's children are linked to each other, so that any of them can leave in constant time, and
// a parent needs no memory of its own for them.
//
// Its names are internal, for the same reason as tree.stet's.

import ./src/processes { Slot }

type Links {
  parent: Slot? = none,
  newest_child: Slot? = none,
  older_sibling: Slot? = none,
  newer_sibling: Slot? = none,
}

// There are links for each slot.
internal type Families { links: List<Links> }

// Makes a table with one slot, which has no parent.
internal fn Families.new() -> Families { Families { links: [Links {}] } }

internal fn Families.parent(self, child: Slot) -> Slot? { @links[child].parent }

internal fn Families.has_children(self, parent: Slot) -> Bool {
  @links[parent].newest_child is not none
}

// The child has either a slot that has no parent, or the one after the last.
internal fn Families.attach(edit self, child: Slot, parent: Slot) {
  if child == @links.size { @links.push(Links {}) }
  older = replace(edit @links[parent].newest_child, child)
  if older is some(sibling) { @links[sibling].newer_sibling = child }
  @links[child].parent = parent
  @links[child].older_sibling = older
}

// Takes a child from its parent, if it has one. It keeps its own children.
internal fn Families.detach(edit self, child: Slot) {
  links = @links[child]
  parent = links.parent else return
  if links.older_sibling is some(older) { @links[older].newer_sibling = links.newer_sibling }
  if links.newer_sibling is some(newer) {
    @links[newer].older_sibling = links.older_sibling
  } else {
    @links[parent].newest_child = links.older_sibling
  }

  @links[child] = Links { newest_child: @links[child].newest_child }
}

// Gives all of one process's children to another.
internal fn Families.hand_over(edit self, from: Slot, to: Slot) {
  require from != to

  while @links[from].newest_child is some(child) {
    @detach(child)
    @attach(child, to)
  }
}
