// Says when a list should give back its spare room. A list keeps the room that it once needed, so
// one that belongs to a team would otherwise hold memory for that team's busiest moment for good.

// A list this short keeps its room, so that one which is often emptied doesn't allocate each time.
const small_size = 4

// The most items that a list has had since it last gave back its room.
pub type Peak { size: Size }

pub fn Peak.new() -> Peak { Peak { size: 0 } }

// Call it after each removal. It's true once the list is down to a quarter of its peak, so the
// removals since then pay for moving what's left.
pub fn Peak.should_shrink(edit self, items_left: Size) -> Bool {
  @size = max(@size, items_left + 1)
  if @size <= small_size or items_left > @size / 4 { return false }
  @size = items_left
  true
}
