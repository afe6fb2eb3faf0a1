// A run of pushes, and then one of removals.
type Swing { added: u8, removed: u8 }

test "a list's room stays in step with its size, for few moves" (swings: List<Swing>) {
  var peak = Peak.new(), size = 0, room = 0, removals = 0, moves = 0
  for swing in swings {
    size += swing.added
    room = max(room, size)
    for _ in 0..min(Int(swing.removed), size) {
      size -= 1
      removals += 1
      if peak.should_shrink(size) {
        room = size
        moves += size
      }

      expect room <= max(4 * size, small_size) and 3 * moves <= removals
    }
  }
}

test "a list that goes between empty and one item keeps its room" {
  var peak = Peak.new()
  for _ in 0..10 { expect not peak.should_shrink(0) }
}
