// Compares the package with the plain machine, over generated steps and long seeded runs. Each
// seeded test ends by checking that its runs reached what they're for.

import pidns { Problem, Report }
import ./model/pair { Pair }
import ./model/runs { for_each_turn }
import ./model/steps {
  Action, Depth, DrawnInt, DrawnName, DrawnOptions, SmallLimit, Step, small_limit,
}

test "a machine agrees with the plain one" (
  max_pid: SmallLimit,
  max_depth: Depth,
  steps: List<Step>,
) {
  var pair = Pair.new(max_pid, max_depth)
  for step in steps { pair.take_step(step) }
  pair.compare_all()
}

// Has a supervised worker take the action, and then uses whatever it left.
fn try_on_a_worker(action: Action) {
  var pair = Pair.new(small_limit, max_depth: small_limit)
  for next in [:supervise, :spawn, action, :spawn, :send(1, 0), :exit(:small(0))] {
    pair.take_step(Step { actor: :running(0), action: next })
  }

  _ = pair.compare_reports()
}

test "any code or limit is either used or refused" (code: DrawnInt, options: DrawnOptions) {
  try_on_a_worker(:exit(code))
  try_on_a_worker(:spawn_namespace(options))
}

test "each code or limit that's near a power of two is either used or refused" {
  number = DrawnInt.near_power(each(0..=62), each(-2..=1))
  try_on_a_worker(:exit(number))
  try_on_a_worker(:spawn_namespace(DrawnOptions { max_pid: number }))
  try_on_a_worker(:spawn_namespace(DrawnOptions { max_mail: number }))
  try_on_a_worker(:spawn_namespace(DrawnOptions { max_incoming: number }))
}

test "any name is either used or refused" (name: DrawnName) {
  try_on_a_worker(:rename(name))
  try_on_a_worker(:spawn_namespace(DrawnOptions { name }))
}

// Whose address a running task replies to, and which of the address's two tasks has ended.
type ReplyCase = own | sender_ended | borrowed | left_by_ended_receiver

fn reply_case(pair: Pair, step: Step) -> ReplyCase? {
  :reply(back, _) = step.action else return none
  address = pair.plain.addresses[try pair.address_at(back)]
  actor = pair.index_of(step.actor)
  if not pair.plain.processes[actor].is_running { return none }
  if not pair.plain.processes[address.sender].is_running { return :sender_ended }
  if address.receiver == actor { return :own }
  if pair.plain.processes[address.receiver].is_running {
    :borrowed
  } else {
    :left_by_ended_receiver
  }
}

test "the machines agree after long runs" {
  var deepest = 0, replies = Set<ReplyCase>()
  for_each_turn(seeds: 12, turns: 600, max_depths: [small_limit], (edit run) => {
    step = run.draw_step()
    if reply_case(run.pair, step) is some(case) { replies.add(case) }
    run.pair.take_step(step)
    if run.turn % 200 == 0 {
      run.pair.compare_all()
      for process in run.pair.plain.processes { deepest = max(deepest, process.pids.size) }
    }
  })

  // The runs have to reach the numbers that aren't stored inline.
  expect deepest > 6
  expect replies == Set.of(ReplyCase.all)
}

test "the machines agree when namespaces can't nest far" {
  var limits_reached = Set<Int>()
  for_each_turn(seeds: 4, turns: 600, max_depths: [0, 1, 2, 3], (edit run) => {
    step = run.draw_step()
    if run.pair.take_step(step) == :refused(:too_deep) {
      limits_reached.add(run.pair.plain.max_depth)
    }

    if run.turn == 600 { run.pair.compare_all() }
  })

  expect limits_reached == Set.of([0, 1, 2, 3])
}

// Whether a message is waiting that was sent from a namespace which has since ended.
fn has_orphaned_mail(pair: Pair) -> Bool {
  pair.plain.running().any(process => pair.plain.processes[process].inbox.any(letter => {
    not pair.plain.processes[pair.plain.spaces[letter.sent_from].first].is_running
  }))
}

test "the machines agree when namespaces may send little mail" {
  var refused_depths = Set<Int>(), had_orphans = false
  for_each_turn(seeds: 8, turns: 600, max_depths: [4], (edit run) => {
    var step = run.draw_step()
    if edit step.action is :spawn_namespace(options) { options.max_mail = run.draw_mail_limit() }
    if run.pair.take_step(step) is :refused(:too_much_mail(depth)) { refused_depths.add(depth) }
    if has_orphaned_mail(run.pair) { had_orphans = true }
    if run.turn % 10 == 0 {
      send = run.draw_send_to_self()
      run.pair.compare_burst(send)
    }
  })

  expect refused_depths == Set.of([1, 2, 3, 4]) and had_orphans
}

test "the machines agree when tasks enter namespaces after they've written" {
  var replies_out_of_sight = 0
  for_each_turn(seeds: 8, turns: 600, max_depths: [3], (edit run) => {
    step = run.draw_visiting_step()
    is_own = reply_case(run.pair, step) == :own
    if run.pair.take_step(step) == :refused(:no_such_process) and is_own {
      replies_out_of_sight += 1
    }
  })

  expect replies_out_of_sight > 10
}

test "the machines agree when namespaces may take in little mail" {
  var refusals = Set<Problem>()
  for_each_turn(seeds: 8, turns: 600, max_depths: [3], (edit run) => {
    var step = run.draw_visiting_step()
    if edit step.action is :spawn_namespace(options) {
      options.max_incoming = run.draw_mail_limit()
      if run.seed % 2 == 0 { options.max_mail = run.draw_mail_limit() }
    }

    if step.action is :send(_, _) | :reply(_, _) { run.pair.compare_burst(step) }
    if run.pair.take_step(step) is :refused(problem) { refusals.add(problem) }
  })

  expect refusals.has(:too_much_mail(1))
  for depth in 1..=3 { expect refusals.has(:too_much_incoming(depth)) }
}

test "the machines agree when many tasks are supervisors" {
  var reports = List<Report>()
  for_each_turn(seeds: 16, turns: 400, max_depths: [2, small_limit], (edit run) => {
    step = run.draw_supervised_step()
    run.pair.take_step(step)
    if run.turn % 20 == 0 { reports.append(run.pair.compare_reports()) }
  })

  expect Set.of(reports.map(report => report.outcome)) == Set.of([:exited(0), :killed, :torn_down])
}

test "the machines agree when most children are killed" {
  var reports = List<Report>()
  for_each_turn(seeds: 8, turns: 400, max_depths: [3], (edit run) => {
    var step = run.draw_supervised_step()
    if step.action is :exit(_) | :rename(_) | :set_time(_) {
      step.action = :kill(2 + run.rng.below(6))
    }

    run.pair.take_step(step)
    if run.turn % 10 == 0 { reports.append(run.pair.compare_reports()) }
  })

  expect reports.any(report => report.killed_by is some(:process(_)))
  expect reports.any(report => report.killed_by is some(:ended(_)))
  expect reports.any(report => report.killed_by is some(:outside))
  expect reports.any(report => report.outcome == :torn_down and report.killed_by is not none)
}
