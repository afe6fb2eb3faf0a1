// Takes the same steps on a Machine and a PlainMachine, and compares all that can be seen of them.

import pidns { Machine, Problem, Report, ReturnAddress, Sender, Task }
import ../plain { PlainMachine }
import ./steps { Action, Actor, Depth, SmallLimit, Step, small_limit }

// The limits on mail that a run draws are all below this.
pub const mail_burst = 6

// What a call returned, with each task replaced by its index.
pub type Answer =
  | done
  | listed(List<Int>)
  | time(Moment)
  | received((Sender, Moment, Int)?)
  | reported(Report?)
  | refused(Problem)

fn answer(call: fn() -> Answer fails Problem) -> Answer {
  call() catch problem { :refused(problem) }
}

// The task at each index is the plain machine's process with that index, and likewise for
// addresses.
pub data Pair {
  real: Machine<Int>,
  plain: PlainMachine,
  tasks: List<Task>,
  addresses: List<ReturnAddress> = [],
}

pub fn Pair.new(max_pid: SmallLimit, max_depth: Depth) -> Pair {
  real = Machine<Int>.new(max_pid: max_pid, max_depth: max_depth)
  Pair { tasks: [real.root], real, plain: PlainMachine.new(max_pid, max_depth) }
}

pub fn Pair.index_of(self, actor: Actor) -> Int {
  running = @plain.running()
  match actor {
    :running(back) if not running.is_empty() => running[running.size - 1 - back % running.size]
    :running(back) | :running_or_ended(back) => @tasks.size - 1 - back % @tasks.size
  }
}

pub fn Pair.address_at(self, back: u8) -> Int? {
  if @addresses.is_empty() { none } else { @addresses.size - 1 - back % @addresses.size }
}

fn Pair.indexes(self, tasks: [Task]) -> Answer {
  :listed(tasks.map(task => @tasks.find(task) else panic("it was never spawned")).sorted())
}

fn Pair.record(edit self, task: Task) -> Answer {
  expect not @tasks.has(task)
  @tasks.push(task)
  :listed([@tasks.size - 1])
}

fn Pair.act_on_real(edit self, task: Task, action: Action) -> Answer fails Problem {
  match action {
    :spawn => return @record(@real.spawn(task))
    :spawn_namespace(drawn) => return @record(@real.spawn_namespace(task, drawn.options()))
    :enter(pid) => @real.enter(task, pid)
    :exit(code) => return @indexes(@real.exit(task, code.value()))
    :kill(pid) => return @indexes(@real.kill(task, pid))
    :rename(name) => @real.set_host_name(task, name.text())
    :set_time(seconds) => @real.set_time(Moment.from_seconds(seconds))
    :send(pid, body) => @real.send(task, pid, body)
    :reply(back, body) => if @address_at(back) is some(at) {
      @real.reply(task, @addresses[at], body)
    }
    :receive => {
      message = @real.receive(task) else return :received(none)
      @addresses.push(message.return_address)
      return :received((message.sender, message.sent_at, message.body))
    }
    :supervise => @real.supervise(task)
    :wait => return :reported(@real.wait(task))
  }

  :done
}

// What a host can find out before it gives up a message's body.
fn Pair.check_on_real(self, task: Task, action: Action) -> Answer fails Problem {
  if action is :send(pid, _) { @real.check_send(task, pid) }
  if action is :reply(back, _) and @address_at(back) is some(at) {
    @real.check_reply(task, @addresses[at])
  }

  :done
}

fn Pair.act_on_plain(edit self, task: Int, action: Action) -> Answer fails Problem {
  match action {
    :spawn => return :listed([@plain.spawn(task)])
    :spawn_namespace(drawn) => return :listed([@plain.spawn_namespace(task, drawn.options())])
    :enter(pid) => @plain.enter(task, pid)
    :exit(code) => return :listed(@plain.exit(task, code.value()))
    :kill(pid) => return :listed(@plain.kill(task, pid))
    :rename(name) => @plain.set_host_name(task, name.text())
    :set_time(seconds) => @plain.time = Moment.from_seconds(seconds)
    :send(pid, body) => @plain.send(task, pid, body)
    :reply(back, body) => if @address_at(back) is some(at) { @plain.reply(task, at, body) }
    :receive => return :received(@plain.receive(task))
    :supervise => @plain.supervise(task)
    :wait => return :reported(@plain.wait(task))
  }

  :done
}

pub fn Pair.take_step(edit self, step: Step) -> ignorable Answer {
  index = @index_of(step.actor)
  task = @tasks[index]
  before = @real
  foreseen = answer(() => @check_on_real(task, step.action))
  actual = answer(() => @act_on_real(task, step.action))
  if step.action is :send(_, _) | :reply(_, _) { expect foreseen == actual }
  if actual is :refused(_) { expect @real == before }
  expect actual == answer(() => @act_on_plain(index, step.action))
  @compare_view(index)
  actual
}

fn Pair.compare_view(self, index: Int) {
  viewer = @tasks[index]
  expect @real.is_running(viewer) == @plain.processes[index].is_running
  members = answer(() => :listed(@real.members(viewer).map(pid => Int(pid))))
  expect members == answer(() => :listed(@plain.members(index)))

  for pid in 0..=small_limit + 1 {
    expect @real.find(viewer, pid) == @plain.find(index, pid).map(found => @tasks[found])
    expect @real.parent_of(viewer, pid).map(parent => Int(parent)) == @plain.parent_of(index, pid)
  }

  for other, task in @tasks {
    expect @real.pid_of(task, viewer).map(pid => Int(pid)) == @plain.pid_of(other, index)
  }

  if not @real.is_running(viewer) { return }
  expect @real.pids(viewer).map(pid => Int(pid)) == @plain.pids(index)
  expect @real.host_name(viewer) == @plain.spaces[@plain.processes[index].space].host_name
  expect @real.now(viewer) == @plain.clock_at(index, @plain.time)
  expect @real.translate_time(@real.now(viewer), from: viewer, to: @real.root) == @plain.time
}

// This is SPEC.md's own rule, so it doesn't ask the plain machine for the answer.
fn Pair.expect_round_trips(self, inner: Task) {
  for pid in @real.members(inner) {
    expect @real.translate(pid, from: inner, to: @real.root) is not none
    for outer in @tasks {
      if @real.pid_of(inner, viewer: outer) is none { continue }
      expect @real.translate(pid, from: inner, to: outer) is some(outer_pid)
        and @real.translate(outer_pid, from: outer, to: inner) == pid
    }
  }
}

// Either task may have ended, and they may be at any depth, or in namespaces side by side.
fn Pair.compare_translations(self, from: Int, to: Int) {
  for pid in 0..=small_limit + 1 {
    expected = if @plain.find(from, pid) is some(found) { @plain.pid_of(found, to) } else { none }
    expect @real.translate(pid, @tasks[from], @tasks[to]).map(number => Int(number)) == expected
  }

  deadline = Moment.epoch() + 12h
  actual = answer(() => :time(@real.translate_time(deadline, @tasks[from], @tasks[to])))
  expect actual == answer(() => :time(@plain.translate_time(deadline, from, to)))
}

pub fn Pair.compare_all(self) {
  for index in 0..@tasks.size { @compare_view(index) }
  running = @plain.running()
  for index in running { @expect_round_trips(@tasks[index]) }

  // One ended task stands for them all.
  var viewers = running
  if @plain.processes.find_last_where(process => not process.is_running) is some(ended) {
    viewers.push(ended)
  }

  for from in viewers {
    for to in viewers { @compare_translations(from, to) }
  }
}

// Repeats a send or a reply, on a copy, until any small limit would be reached. That shows a count
// which is wrong, even if no later step would have run into it.
pub fn Pair.compare_burst(self, step: Step) {
  var trial = copy self
  for _ in 0..mail_burst { trial.take_step(step) }
}

// Takes every report on a copy, and then fills the machine. That shows a report or a number that's
// lost, even if no later step would have run into it. It returns the reports.
pub fn Pair.compare_reports(self) -> List<Report> {
  var trial = copy self, reports = List<Report>()
  for back in 0..@plain.running().size {
    step = Step { actor: :running(u8(back)), action: :wait }
    while trial.take_step(step) is :reported(some(report)) { reports.push(report) }
  }

  for _ in @plain.running().size..@plain.spaces[0].max_pid { _ = trial.real.spawn(@real.root) }
  expect trial.real.spawn(@real.root) fails :out_of_numbers(0)
  reports
}
