fn exited(pid: Pid) -> Notice {
  Notice { pid, outcome: :exited(0), ended_at: Moment.epoch(), killer: none, held: [] }
}

test "a queue gives its oldest notice first, and opening it again loses none" {
  var queues = ReportQueues.new()
  queues.open(3)
  for pid in 1..=20 { queues.push(3, exited(pid)) }
  queues.open(3)
  for pid in 1..=20 { expect queues.take_oldest(3) == exited(pid) }
  expect queues.take_oldest(3) is none and queues.is_open(3)
}

test "a slot that was closed, or never opened, has no queue" {
  var queues = ReportQueues.new()
  queues.open(3)
  slot = u32(each(2, 3, 4))
  queues.close(slot)
  expect not queues.is_open(slot) and queues.take_oldest(slot) is none
}
