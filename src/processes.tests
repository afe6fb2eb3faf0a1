test "an ended process gives back its deep numbers, and its slot goes to a new task" {
  var table = ProcessTable.new()
  slot = table.add(0)
  for depth in 0..inline_depths + 3 { table.add_number(slot, depth, depth + 1) }
  gone = table.remove(slot)
  expect table.deep_numbers[slot].is_empty()

  expect table.add(0) == slot and table.processes.size == 1
  expect table.slot_of(gone) is none and table.slot_of(table.task_in(slot)) == slot
}
