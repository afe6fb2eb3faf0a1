// Parents and their children.

part of pidns

// Returns the viewer's number for the parent of the process that it knows by this number, in
// constant time. It's none unless the viewer can see both.
pub fn Machine.parent_of(self, viewer: Task, pid: Int) -> Pid? {
  slot = try @slot_of(viewer)
  @tree.number_in(slot, try @families.parent(try @tree.owner(slot, pid)))
}
