// Takes the same steps on a Machine and a PlainMachine, and compares all that can be seen of them.

import pidns { Machine, Options, Problem, Report, ReturnAddress, Sender, Task }
import random
import ./plain { PlainMachine }

// Small limits make namespaces fill up, and their numbers start over.
type Limit = Int where 1 <= it <= 24

// The numbers that may be in use, and one on each side.
type Number = Int where 0 <= it <= 25

// With so few numbers, the highest of these is never reached.
type Depth = Int where 0 <= it <= 24

type MailLimit = Int where 0 <= it <= 5

type Settings {
  max_pid: Limit,
  name: u8?,
  offset_seconds: i16,
  max_mail: MailLimit? = none,
  max_incoming: MailLimit? = none,
}

fn Settings.options(self) -> Options {
  Options {
    host_name: @name.map(name => "host {name}"),
    clock_offset: Int(@offset_seconds) * 1s,
    max_pid: @max_pid,
    max_mail: if @max_mail is some(limit) { limit } else { 65_536 },
    max_incoming: if @max_incoming is some(limit) { limit } else { 65_536 },
  }
}

// Any number that simulated code could pass. Most of the ranges end at a power of two.
type AnyNumber = exactly(Int) | near_power(Exponent, Nudge)
type Exponent = Int where 0 <= it <= 62
type Nudge = Int where -2 <= it <= 1

fn AnyNumber.value(self) -> Int {
  match self {
    :exactly(number) => number
    :near_power(exponent, nudge) => (1 << exponent) + nudge
  }
}

// A name of any size around the limit, whose characters may take more than a byte.
type AnyName { narrow: u8, wide: u8 = 0 }

fn AnyName.text(self) -> Text { "x".repeat(@narrow) + "é".repeat(@wide) }

// Settings that nobody has checked. One that's none is left as it is by default.
type AnySettings {
  max_pid: AnyNumber? = none,
  max_mail: AnyNumber? = none,
  max_incoming: AnyNumber? = none,
  name: AnyName? = none,
}

fn AnySettings.options(self) -> Options {
  var options = Options { host_name: @name.map(name => name.text()) }
  if @max_pid is some(limit) { options.max_pid = limit.value() }
  if @max_mail is some(limit) { options.max_mail = limit.value() }
  if @max_incoming is some(limit) { options.max_incoming = limit.value() }
  options
}

type Action =
  | spawn
  | spawn_namespace(Settings)
  | enter(Number)
  | exit(u8)
  | kill(Number)
  | rename(u8)
  | set_time(i16)
  | send(Number, Int)
  // The address is that of any message that any task has received, counting back from the newest.
  | reply(u8, Int)
  | receive
  | supervise
  | wait
  | any_rename(AnyName)
  | any_exit(AnyNumber)
  | any_namespace(AnySettings)

// Picks the task that acts, counting back from the newest so that namespaces nest deeply.
type Actor = running(u8) | running_or_ended(u8)

type Step { actor: Actor, action: Action }

// What a call returned, with each task replaced by its index.
type Outcome =
  | done
  | listed(List<Int>)
  | time(Moment)
  | received((Sender, Moment, Int)?)
  | reported(Report?)
  | refused(Problem)

fn outcome(call: fn() -> Outcome fails Problem) -> Outcome {
  call() catch problem { :refused(problem) }
}

// The task at each index is the plain machine's process with that index, and likewise for
// addresses.
type Pair {
  real: Machine<Int>,
  plain: PlainMachine,
  tasks: List<Task>,
  addresses: List<ReturnAddress> = [],
}

fn Pair.new(max_pid: Limit, max_depth: Depth) -> Pair {
  real = Machine<Int>.new(max_pid: max_pid, max_depth: max_depth)
  Pair { tasks: [real.root], real, plain: PlainMachine.new(max_pid, max_depth) }
}

fn Pair.index_of(self, actor: Actor) -> Int {
  running = @plain.running()
  match actor {
    :running(back) if not running.is_empty() => running[running.size - 1 - back % running.size]
    :running(back) | :running_or_ended(back) => @tasks.size - 1 - back % @tasks.size
  }
}

fn Pair.address_at(self, back: u8) -> Int? {
  if @addresses.is_empty() { none } else { @addresses.size - 1 - back % @addresses.size }
}

fn Pair.indexes(self, tasks: [Task]) -> Outcome {
  :listed(tasks.map(task => @tasks.find(task) else panic("it was never spawned")).sorted())
}

fn Pair.record(edit self, task: Task) -> Outcome {
  expect not @tasks.has(task)
  @tasks.push(task)
  :listed([@tasks.size - 1])
}

fn Pair.act_on_real(edit self, task: Task, action: Action) -> Outcome fails Problem {
  match action {
    :spawn => return @record(@real.spawn(task))
    :spawn_namespace(settings) => return @record(@real.spawn_namespace(task, settings.options()))
    :enter(pid) => @real.enter(task, pid)
    :exit(code) => return @indexes(@real.exit(task, code))
    :kill(pid) => return @indexes(@real.kill(task, pid))
    :rename(name) => @real.set_host_name(task, "renamed {name}")
    :set_time(seconds) => @real.set_time(Moment.from_seconds(seconds))
    :send(pid, body) => @real.send(task, pid, body)
    :reply(back, body) => if @address_at(back) is some(at) {
      @real.reply(task, @addresses[at], body)
    }
    :receive => {
      message = @real.receive(task) else return :received(none)
      @addresses.push(message.return_address)
      return :received((message.sender, message.sent_at, message.body))
    }
    :supervise => @real.supervise(task)
    :wait => return :reported(@real.wait(task))
    :any_rename(name) => @real.set_host_name(task, name.text())
    :any_exit(code) => return @indexes(@real.exit(task, code.value()))
    :any_namespace(settings) => return @record(@real.spawn_namespace(task, settings.options()))
  }

  :done
}

// What a host can find out before it gives up a message's body.
fn Pair.check_on_real(self, task: Task, action: Action) -> Outcome fails Problem {
  if action is :send(pid, _) { @real.check_send(task, pid) }
  if action is :reply(back, _) and @address_at(back) is some(at) {
    @real.check_reply(task, @addresses[at])
  }

  :done
}

fn Pair.act_on_plain(edit self, task: Int, action: Action) -> Outcome fails Problem {
  match action {
    :spawn => return :listed([@plain.spawn(task)])
    :spawn_namespace(settings) => return :listed([@plain.spawn_namespace(task, settings.options())])
    :enter(pid) => @plain.enter(task, pid)
    :exit(code) => return :listed(@plain.exit(task, code))
    :kill(pid) => return :listed(@plain.kill(task, pid))
    :rename(name) => @plain.set_host_name(task, "renamed {name}")
    :set_time(seconds) => @plain.time = Moment.from_seconds(seconds)
    :send(pid, body) => @plain.send(task, pid, body)
    :reply(back, body) => if @address_at(back) is some(at) { @plain.reply(task, at, body) }
    :receive => return :received(@plain.receive(task))
    :supervise => @plain.supervise(task)
    :wait => return :reported(@plain.wait(task))
    :any_rename(name) => @plain.set_host_name(task, name.text())
    :any_exit(code) => return :listed(@plain.exit(task, code.value()))
    :any_namespace(settings) => return :listed([@plain.spawn_namespace(task, settings.options())])
  }

  :done
}

fn Pair.take_step(edit self, step: Step) -> ignorable Outcome {
  index = @index_of(step.actor)
  task = @tasks[index]
  before = @real
  foreseen = outcome(() => @check_on_real(task, step.action))
  actual = outcome(() => @act_on_real(task, step.action))
  if step.action is :send(_, _) | :reply(_, _) { expect foreseen == actual }
  if actual is :refused(_) { expect @real == before }
  expect actual == outcome(() => @act_on_plain(index, step.action))
  @compare_view(index)
  actual
}

fn Pair.compare_view(self, index: Int) {
  viewer = @tasks[index]
  expect @real.is_running(viewer) == @plain.processes[index].is_running
  members = outcome(() => :listed(@real.members(viewer).map(pid => Int(pid))))
  expect members == outcome(() => :listed(@plain.members(index)))

  for pid in 0..=25 {
    expect @real.find(viewer, pid) == @plain.find(index, pid).map(found => @tasks[found])
    expect @real.parent_of(viewer, pid).map(parent => Int(parent)) == @plain.parent_of(index, pid)
  }

  for other, task in @tasks {
    expect @real.pid_of(task, viewer).map(pid => Int(pid)) == @plain.pid_of(other, index)
  }

  if not @real.is_running(viewer) { return }
  expect @real.pids(viewer).map(pid => Int(pid)) == @plain.pids(index)
  expect @real.host_name(viewer) == @plain.spaces[@plain.processes[index].space].host_name
  expect @real.now(viewer) == @plain.clock_at(index, @plain.time)
  expect @real.translate_time(@real.now(viewer), from: viewer, to: @real.root) == @plain.time
}

// This is SPEC.md's own rule, so it doesn't ask the plain machine for the answer.
fn Pair.expect_round_trips(self, inner: Task) {
  for pid in @real.members(inner) {
    expect @real.translate(pid, from: inner, to: @real.root) is not none
    for outer in @tasks {
      if @real.pid_of(inner, viewer: outer) is none { continue }
      expect @real.translate(pid, from: inner, to: outer) is some(outer_pid)
        and @real.translate(outer_pid, from: outer, to: inner) == pid
    }
  }
}

// Either task may have ended, and they may be at any depth, or in namespaces side by side.
fn Pair.compare_translations(self, from: Int, to: Int) {
  for pid in 0..=25 {
    expected = if @plain.find(from, pid) is some(found) { @plain.pid_of(found, to) } else { none }
    expect @real.translate(pid, @tasks[from], @tasks[to]).map(number => Int(number)) == expected
  }

  deadline = Moment.epoch() + 12h
  actual = outcome(() => :time(@real.translate_time(deadline, @tasks[from], @tasks[to])))
  expect actual == outcome(() => :time(@plain.translate_time(deadline, from, to)))
}

fn Pair.compare_all(self) {
  for index in 0..@tasks.size { @compare_view(index) }
  running = @plain.running()
  for index in running { @expect_round_trips(@tasks[index]) }

  // One ended task stands for them all.
  var viewers = running
  if @plain.processes.find_last_where(process => not process.is_running) is some(ended) {
    viewers.push(ended)
  }

  for from in viewers {
    for to in viewers { @compare_translations(from, to) }
  }
}

test "a machine agrees with the plain one" (max_pid: Limit, max_depth: Depth, steps: List<Step>) {
  var pair = Pair.new(max_pid, max_depth)
  for step in steps { pair.take_step(step) }
  pair.compare_all()
}

// Has a supervised worker take the action, and then uses whatever it left.
fn try_on_a_worker(action: Action) {
  var pair = Pair.new(24, max_depth: 24)
  for next in [:supervise, :spawn, action, :spawn, :send(1, 0), :exit(0)] {
    pair.take_step(Step { actor: :running(0), action: next })
  }

  _ = pair.compare_reports()
}

test "any code or limit is either used or refused" (code: AnyNumber, settings: AnySettings) {
  try_on_a_worker(:any_exit(code))
  try_on_a_worker(:any_namespace(settings))
}

test "so is each one that's near a power of two" {
  number = AnyNumber.near_power(each(0..=62), each(-2..=1))
  try_on_a_worker(:any_exit(number))
  try_on_a_worker(:any_namespace(AnySettings { max_pid: number }))
  try_on_a_worker(:any_namespace(AnySettings { max_mail: number }))
  try_on_a_worker(:any_namespace(AnySettings { max_incoming: number }))
}

test "any name is either used or refused" (name: AnyName) {
  try_on_a_worker(:any_rename(name))
  try_on_a_worker(:any_namespace(AnySettings { name }))
}

// Most steps name a process that the task can see, since a step that's refused tests little.
fn Pair.random_step(self, edit rng: random.Rng) -> Step {
  back = u8(rng.below(if rng.below(2) == 0 { 2 } else { 256 }))
  actor: Actor = if rng.below(20) == 0 { :running_or_ended(back) } else { :running(back) }
  index = @index_of(actor)
  process = @plain.processes[index]
  if not process.inbox.is_empty() and rng.below(3) == 0 { return Step { actor, action: :receive } }

  visible = @plain.members(index) catch _ { [] }
  pid = if rng.below(8) != 0 and rng.choice(visible) is some(seen) { seen } else { rng.below(26) }
  action: Action = match rng.below(24) {
    0..=3 => :spawn
    4..=6 => :spawn_namespace(random_settings(edit rng))
    7..=9 => :enter(pid)
    10 => :rename(u8(rng.below(256)))
    11 => :set_time(i16(rng.below(2000) - 1000))
    12..=17 => :send(pid, rng.below(1000))
    18..=19 => :reply(@random_address(index, edit rng), rng.below(1000))
    20 => :kill(pid)
    21..=23 if index != 0 => :exit(0)
    else => :receive
  }

  Step { actor, action }
}

// Half of the time it's the task's own latest address. Otherwise it's likely to be another task's.
fn Pair.random_address(self, task: Int, edit rng: random.Rng) -> u8 {
  if rng.below(2) == 0
      and @plain.addresses.find_last_where(address => address.receiver == task) is some(own)
      and u8.of(@addresses.size - 1 - own) is some(back) {
    return back
  }

  u8(rng.below(256))
}

fn random_settings(edit rng: random.Rng) -> Settings {
  Settings {
    max_pid: if rng.below(2) == 0 { 24 } else { 1 + rng.below(8) },
    name: if rng.below(2) == 0 { u8(rng.below(256)) } else { none },
    offset_seconds: i16(rng.below(2000) - 1000),
  }
}

// Whose address a running task replies to, and which of the address's two tasks has ended.
type ReplyCase = own | sender_ended | borrowed | left_by_ended_receiver

fn Pair.reply_case(self, step: Step) -> ReplyCase? {
  :reply(back, _) = step.action else return none
  address = @plain.addresses[try @address_at(back)]
  actor = @index_of(step.actor)
  if not @plain.processes[actor].is_running { return none }
  if not @plain.processes[address.sender].is_running { return :sender_ended }
  if address.receiver == actor { return :own }
  if @plain.processes[address.receiver].is_running { :borrowed } else { :left_by_ended_receiver }
}

// Generated lists of steps are short, and soon end the root. These runs keep it going.
test "it still agrees after long runs" {
  var deepest = 0, replies = Set<ReplyCase>()
  for seed in 0..12 {
    var rng = random.new(seed), pair = Pair.new(24, max_depth: 24)
    for count in 1..=600 {
      step = pair.random_step(edit rng)
      if pair.reply_case(step) is some(case) { replies.add(case) }
      pair.take_step(step)
      if count % 200 == 0 { pair.compare_all() }
    }

    for process in pair.plain.processes { deepest = max(deepest, process.pids.size) }
  }

  // The runs have to reach the numbers that aren't stored inline.
  expect deepest > 6
  expect replies == Set.of(ReplyCase.all)
}

test "it still agrees when namespaces can't nest far" {
  max_depth = each(0..=3)
  var rng = random.new(max_depth), pair = Pair.new(24, max_depth)
  outcomes = List.filled_by(600, _ => pair.take_step(pair.random_step(edit rng)))
  pair.compare_all()
  expect outcomes.has(:refused(:too_deep))
}

// Whether a message is waiting that was sent from a namespace which has since ended.
fn Pair.has_orphaned_mail(self) -> Bool {
  @plain.running().any(process => @plain.processes[process].inbox.any(letter => {
    not @plain.processes[@plain.spaces[letter.sent_from].first].is_running
  }))
}

// Has a task write to itself, on a copy, until any small limit would be reached. That shows a count
// which is wrong, even if no later step would have run into it.
fn Pair.compare_allowance(self, back: u8) {
  var trial = copy self
  task = @index_of(:running(back))
  pid = @plain.pid_of(task, task) else panic("it's running")
  for _ in 0..6 {
    trial.take_step(Step { actor: :running(back), action: :send(pid, 0) })
  }
}

test "it still agrees when namespaces may send little mail" {
  var refused_depths = Set<Int>(), had_orphans = false
  for seed in 0..8 {
    var rng = random.new(seed), pair = Pair.new(24, max_depth: 4)
    for count in 1..=600 {
      var step = pair.random_step(edit rng)
      if edit step.action is :spawn_namespace(settings) { settings.max_mail = rng.below(6) }
      if pair.take_step(step) is :refused(:too_much_mail(depth)) { refused_depths.add(depth) }
      if pair.has_orphaned_mail() { had_orphans = true }
      if count % 10 == 0 { pair.compare_allowance(u8(rng.below(256))) }
    }
  }

  expect refused_depths == Set.of([1, 2, 3, 4]) and had_orphans
}

// The admin and the teams take most of these steps, so that tasks often write to one namespace and
// then enter another. A reply is to any address that the task has, however old.
fn Pair.random_visiting_step(self, edit rng: random.Rng) -> Step {
  running = @plain.running()
  actor = Actor.running(u8(running.size - 1 - rng.below(1 + rng.below(running.size))))
  index = @index_of(actor)
  visible = @plain.members(index) catch _ { panic("it's running") }
  pid = rng.choice(visible) else panic("it sees itself")
  own = List.filled_by(min(@addresses.size, 256), back => back).filter(back => {
    @plain.addresses[@addresses.size - 1 - back].receiver == index
  })

  action: Action = match rng.below(24) {
    0..=1 => :spawn
    2..=3 => :spawn_namespace(random_settings(edit rng))
    4..=5 => :enter(pid)
    6 => :kill(pid)
    7..=12 => :send(pid, rng.below(1000))
    13..=17 if rng.choice(own) is some(back) => :reply(u8(back), rng.below(1000))
    else => :receive
  }

  Step { actor, action }
}

test "it still agrees when tasks enter namespaces after they've written" {
  var replies_out_of_sight = 0
  for seed in 0..8 {
    var rng = random.new(seed), pair = Pair.new(24, max_depth: 3)
    for _ in 0..600 {
      step = pair.random_visiting_step(edit rng)
      is_own = pair.reply_case(step) == :own
      if pair.take_step(step) == :refused(:no_such_process) and is_own { replies_out_of_sight += 1 }
    }
  }

  expect replies_out_of_sight > 10
}

// Has the sender of a step write again and again, on a copy, as compare_allowance does.
fn Pair.compare_repeats(self, step: Step) {
  var trial = copy self
  for _ in 0..6 { trial.take_step(step) }
}

test "it still agrees when namespaces may take in little mail" {
  var refusals = Set<Problem>()
  for seed in 0..8 {
    var rng = random.new(seed), pair = Pair.new(24, max_depth: 3)
    for _ in 0..600 {
      var step = pair.random_visiting_step(edit rng)
      if edit step.action is :spawn_namespace(settings) {
        settings.max_incoming = rng.below(6)
        if seed % 2 == 0 { settings.max_mail = rng.below(6) }
      }

      if step.action is :send(_, _) | :reply(_, _) { pair.compare_repeats(step) }
      if pair.take_step(step) is :refused(problem) { refusals.add(problem) }
    }
  }

  expect refusals.has(:too_much_mail(1))
  for depth in 1..=3 { expect refusals.has(:too_much_incoming(depth)) }
}

// Waits are rare, so that reports pile up, fill namespaces and are handed over.
fn Pair.random_supervised_step(self, edit rng: random.Rng) -> Step {
  var step = @random_step(edit rng)
  if step.action is :send(_, _) | :reply(_, _) {
    step.action = match rng.below(8) {
      0..=3 => :supervise
      4..=5 => :wait
      else => :spawn
    }
  }

  step
}

// Takes every report on a copy, and then fills the machine. That shows a report or a number that's
// lost, even if no later step would have run into it. It returns the reports.
fn Pair.compare_reports(self) -> List<Report> {
  var trial = copy self, reports = List<Report>()
  for back in 0..@plain.running().size {
    step = Step { actor: :running(u8(back)), action: :wait }
    while trial.take_step(step) is :reported(some(report)) { reports.push(report) }
  }

  for _ in @plain.running().size..@plain.spaces[0].max_pid { _ = trial.real.spawn(@real.root) }
  expect trial.real.spawn(@real.root) fails :out_of_numbers(0)
  reports
}

test "it still agrees when many tasks are supervisors" {
  var reports = List<Report>()
  for seed in 0..16 {
    var rng = random.new(seed), pair = Pair.new(24, max_depth: if seed % 2 == 0 { 2 } else { 24 })
    for count in 1..=400 {
      pair.take_step(pair.random_supervised_step(edit rng))
      if count % 20 == 0 { reports.append(pair.compare_reports()) }
    }
  }

  expect Set.of(reports.map(report => report.outcome)) == Set.of([:exited(0), :killed, :torn_down])
}

test "it still agrees when most children are killed" {
  var reports = List<Report>()
  for seed in 0..8 {
    var rng = random.new(seed), pair = Pair.new(24, max_depth: 3)
    for count in 1..=400 {
      var step = pair.random_supervised_step(edit rng)
      if step.action is :exit(_) | :rename(_) | :set_time(_) {
        step.action = :kill(2 + rng.below(6))
      }

      pair.take_step(step)
      if count % 10 == 0 { reports.append(pair.compare_reports()) }
    }
  }

  expect reports.any(report => report.killed_by is some(:process(_)))
  expect reports.any(report => report.killed_by is some(:ended(_)))
  expect reports.any(report => report.killed_by is some(:outside))
  expect reports.any(report => report.outcome == :torn_down and report.killed_by is not none)
}
