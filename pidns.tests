test "a process has a number in every namespace that encloses it" {
  var machine = Machine<Text>.new()
  root = machine.root
  _ = machine.spawn(root)
  team = machine.spawn_namespace(root)
  job = machine.spawn_namespace(team)
  compiler = machine.spawn(job)

  expect machine.pids(root) == [1] and machine.pids(team) == [3, 1]
  expect machine.pids(job) == [4, 2, 1] and machine.pids(compiler) == [5, 3, 2]
  expect machine.members(root) == [1, 2, 3, 4, 5] and machine.members(compiler) == [1, 2]
  expect machine.translate(2, from: job, to: root) == 5
  expect machine.translate(5, from: root, to: job) == 2
}

test "a task can't name a process outside its namespace, or in one beside it" {
  var machine = Machine<Text>.new()
  root = machine.root
  red = machine.spawn_namespace(root)
  blue = machine.spawn_namespace(root)
  blue_job = machine.spawn_namespace(blue)

  expect machine.pid_of(each(root, blue, blue_job), viewer: red) is none
  expect machine.translate(1, from: blue, to: red) is none
  expect machine.find(red, 1) == red
  expect machine.find(red, each(Int.min_value(), -1, 0, 2, 3, Int.max_value())) is none
}

test "numbers are translated through many levels" {
  var machine = Machine<Text>.new(max_depth: 40)
  var firsts: List<Task> = [machine.root]
  for depth in 0..40 { firsts.push(machine.spawn_namespace(firsts[depth])) }

  for depth, task in firsts {
    for viewer_depth, viewer in firsts {
      expected = Pid.of(depth - viewer_depth + 1)
      expect machine.pid_of(task, viewer) == expected
      if expected is some(pid) { expect machine.find(viewer, pid) == task }
    }
  }
}

test "a spawn that fails at one level changes nothing at any" {
  full_depth = each(0..3)
  limits: List<Pid> = List.filled_by(3, depth => if depth == full_depth { 3 - depth } else { 9 })
  var machine = Machine<Text>.new(max_pid: limits[0])
  team = machine.spawn_namespace(machine.root, Options { max_pid: limits[1] })
  job = machine.spawn_namespace(team, Options { max_pid: limits[2] })

  before = machine
  expect machine.spawn(job) fails :out_of_numbers(full_depth)
  expect machine.spawn_namespace(job) fails :out_of_numbers(full_depth)
  expect machine == before
}

test "a team that has used all its numbers doesn't stop another" {
  var machine = Machine<Text>.new()
  red = machine.spawn_namespace(machine.root, Options { max_pid: 1 })
  blue = machine.spawn_namespace(machine.root)
  expect machine.spawn(red) fails :out_of_numbers(1)
  expect machine.pids(machine.spawn(blue)) == [4, 2]
}

test "a spawn's refusal names the outermost namespace that's out of numbers" {
  var machine = Machine<Text>.new(max_pid: 4)
  red = machine.spawn_namespace(machine.root, Options { max_pid: 2 })
  worker = machine.spawn(red)
  helper = machine.spawn(machine.root)
  expect machine.spawn(red) fails :out_of_numbers(0)

  machine.exit(helper)
  expect machine.spawn(red) fails :out_of_numbers(1)

  machine.exit(worker)
  expect machine.pids(machine.spawn(red)) == [3, 2]
}

test "an ordinary process ends alone, and frees its number at every level" {
  var machine = Machine<Text>.new(max_pid: 4)
  team = machine.spawn_namespace(machine.root, Options { max_pid: 3 })
  parent = machine.spawn(team)
  child = machine.spawn(parent)

  expect machine.exit(parent) == [parent]
  expect machine.is_running(child) and machine.members(machine.root) == [1, 2, 4]
  expect machine.pids(machine.spawn(team)) == [3, 2]
}

test "ending a first process ends everything inside its namespace, and nothing else" {
  var machine = Machine<Text>.new()
  root = machine.root
  red = machine.spawn_namespace(root)
  blue = machine.spawn_namespace(root)
  job = machine.spawn_namespace(red)
  compiler = machine.spawn(job)
  linter = machine.spawn(blue)

  expect machine.exit(red) == [red, job, compiler]
  expect not machine.is_running(each(red, job, compiler))
  expect machine.members(root) == [1, 3, 6] and machine.pids(linter) == [6, 2]

  expect machine.exit(root) == [root, blue, linter]
  expect machine.spawn(root) fails :task_ended
}

test "an ended task isn't mistaken for the one that takes its place" {
  var machine = Machine<Text>.new(max_pid: 2)
  root = machine.root
  gone = machine.spawn_namespace(root)
  machine.exit(gone)
  heir = machine.spawn_namespace(root)

  expect machine.find(root, 2) == heir and heir != gone
  expect machine.pid_of(gone, root) is none and machine.pid_of(heir, gone) is none
  expect machine.find(gone, 1) is none
  expect machine.members(gone) fails :task_ended
  expect machine.exit(gone) fails :task_ended
  expect machine.is_running(heir)
}

test "a steady turnover of processes needs no more slots" {
  var machine = Machine<Text>.new()
  for _ in 0..100 {
    team = machine.spawn_namespace(machine.root)
    machine.exit(machine.spawn(team))
    _ = machine.spawn(team)
    machine.exit(team)
  }

  expect machine.inboxes.size == 3
}

test "a teardown drops the unread mail of everything inside" {
  var machine = Machine<Text>.new()
  root = machine.root
  team = machine.spawn_namespace(root)
  _ = machine.spawn(machine.spawn_namespace(team))
  for pid in 2..=4 { machine.send(root, pid, "unread") }

  machine.exit(team)
  expect machine.inboxes.all(inbox => inbox.envelopes.is_empty())
}

test "a task that enters a namespace keeps its outer numbers, sees only that view, and ends with it" {
  var machine = Machine<Text>.new()
  root = machine.root
  team = machine.spawn_namespace(root)
  job = machine.spawn_namespace(team)
  debugger = machine.spawn(root)

  machine.enter(debugger, 3)
  expect machine.pids(debugger) == [4, 3, 2] and machine.members(debugger) == [1, 2]
  expect machine.find(debugger, 1) == job and machine.pid_of(team, viewer: debugger) is none
  expect machine.enter(debugger, 3) fails :no_such_process
  expect machine.exit(job) == [job, debugger]
  expect machine.members(root) == [1, 2]
}

test "an entry that's refused, or is into the task's own namespace, changes nothing" {
  var machine = Machine<Text>.new()
  root = machine.root
  team = machine.spawn_namespace(root)
  _ = machine.spawn_namespace(team, Options { max_pid: 1 })
  debugger = machine.spawn(root)

  before = machine
  expect machine.enter(debugger, 3) fails :out_of_numbers(2)
  expect machine.enter(root, 2) fails :first_process_cannot_move
  machine.enter(debugger, 1)
  machine.enter(root, 4)
  expect machine == before
}

test "a task can enter when the levels that it's already in are full" {
  var machine = Machine<Text>.new(max_pid: 3)
  _ = machine.spawn_namespace(machine.root)
  debugger = machine.spawn(machine.root)
  machine.enter(debugger, 2)
  expect machine.pids(debugger) == [3, 2]
}

test "a host name is copied from the enclosing namespace, and is private from then on" {
  var machine = Machine<Text>.new("builder")
  root = machine.root
  team = machine.spawn_namespace(root, Options { host_name: "red" })
  job = machine.spawn_namespace(team)
  expect machine.host_name(job) == "red"

  machine.set_host_name(machine.spawn(team), "crimson")
  expect machine.host_name(root) == "builder" and machine.host_name(team) == "crimson"
  expect machine.host_name(job) == "red"
}

test "an empty host name is kept, and inherited, like any other" {
  var machine = Machine<Text>.new("builder")
  red = machine.spawn_namespace(machine.root, Options { host_name: "" })
  job = machine.spawn_namespace(red)
  expect machine.host_name(red) == "" and machine.host_name(job) == ""
  expect machine.host_name(machine.root) == "builder"
}

test "clock offsets add up, and all the clocks move together" {
  var machine = Machine<Text>.new()
  root = machine.root
  team = machine.spawn_namespace(root, Options { clock_offset: 2h })
  job = machine.spawn_namespace(team, Options { clock_offset: -30m })

  noon = Moment.epoch() + 12h
  machine.set_time(noon)
  expect machine.now(root) == noon and machine.now(team) == noon + 2h
  expect machine.now(job) == noon + 90m
  expect machine.translate_time(noon, from: job, to: team) == noon + 30m
}

test "a time is translated onto a deep clock, from the root or from a namespace beside it" {
  var machine = Machine<Text>.new()
  root = machine.root
  red = machine.spawn_namespace(root, Options { clock_offset: 2h })
  job = machine.spawn_namespace(red, Options { clock_offset: -30m })
  step = machine.spawn_namespace(job, Options { clock_offset: 5s })
  blue = machine.spawn_namespace(root, Options { clock_offset: -1h })
  blue_job = machine.spawn_namespace(blue, Options { clock_offset: 10m })

  noon = Moment.epoch() + 12h
  expect machine.translate_time(noon, from: root, to: step) == noon + 90m + 5s
  expect machine.translate_time(noon, from: job, to: step) == noon + 5s
  expect machine.translate_time(noon, from: job, to: blue_job) == noon - 140m
  expect machine.translate_time(noon, from: step, to: step) == noon
}

test "a time at the end of the range is exact, and one past it is refused" {
  sign = each(1, -1)
  farthest = sign * (1 << 58) * 1us
  var machine = Machine<Text>.new()
  root = machine.root
  team = machine.spawn_namespace(root, Options { clock_offset: farthest })
  machine.set_time(Moment.epoch() + farthest)
  last = machine.now(team)
  expect last.micros() == sign * (1 << 59)
  expect machine.translate_time(last, from: team, to: root) == machine.now(root)

  before = machine
  step = sign * 1us
  too_far = machine.now(root) + step
  expect machine.set_time(too_far) fails :time_out_of_range
  expect machine.translate_time(too_far, from: root, to: team) fails :time_out_of_range
  expect machine.spawn_namespace(team, Options { clock_offset: step }) fails :time_out_of_range
  expect machine == before
}

test "a kill goes by the killer's numbers, and reaches a first process only from outside" {
  var machine = Machine<Text>.new()
  root = machine.root
  red = machine.spawn_namespace(root)
  blue = machine.spawn_namespace(root)
  red_worker = machine.spawn(red)
  blue_worker = machine.spawn(blue)

  expect machine.kill(each(red, red_worker), 1) fails :first_process_is_protected
  expect machine.kill(red, each(-1, 0, 3, 5)) fails :no_such_process
  expect machine.kill(red, 2) == [red_worker]
  expect machine.kill(root, 3) == [blue, blue_worker]
  expect machine.members(root) == [1, 2]
}

test "a problem's text names the depth, and the limit that was reached" {
  expect "{Problem.out_of_numbers(0)}"
    == "the namespace at depth 0 has no free number up to max_pid"
  expect "{Problem.too_much_mail(1)}"
    == "the namespace at depth 1 has sent max_mail unread messages"
  expect "{Problem.too_much_incoming(2)}"
    == "the namespace at depth 2 has max_incoming unread messages from outside"
}
