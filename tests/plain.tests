// A slow and obvious machine, written from SPEC.md and NOTES.md, that shares no code with the
// package. Processes and namespaces are indexes into lists that only grow, and every question is
// answered by a search.

import pidns { Options, Outcome, Problem, Report, Sender }

pub data PlainSpace {
  outer: Int?,
  first: Int,
  max_pid: Int,
  max_mail: Int? = none,
  max_incoming: Int? = none,
  host_name: Text,
  clock_offset: Duration = 0s,
  last_pid: Int = 0,
}

// sent_from is where the sender was, sender_pids is a copy of all its numbers, and space is where
// the receiver was.
pub data PlainLetter {
  sender: Int,
  sent_from: Int,
  sender_pids: Map<Int, Int>,
  space: Int,
  time: Moment,
  body: Int,
}

// pids is a copy of all the numbers that it had when it called kill.
pub data PlainKiller { process: Int, pids: Map<Int, Int> }

// The time is on the root's clock.
pub data PlainReport { child: Int, outcome: Outcome, time: Moment, killer: PlainKiller? }

// The keys of pids are namespaces.
pub data PlainProcess {
  space: Int,
  pids: Map<Int, Int>,
  parent: Int? = none,
  is_running: Bool = true,
  inbox: List<PlainLetter> = [],
  is_supervisor: Bool = false,
  reports: List<PlainReport> = [],
}

pub data PlainAddress { sender: Int, receiver: Int }

// There's an address for each message that has been received.
pub data PlainMachine {
  spaces: List<PlainSpace>,
  processes: List<PlainProcess>,
  max_depth: Int,
  time: Moment,
  addresses: List<PlainAddress> = [],
}

pub fn PlainMachine.new(max_pid: Int, max_depth: Int) -> PlainMachine {
  PlainMachine {
    spaces: [PlainSpace { outer: none, first: 0, max_pid, host_name: "localhost", last_pid: 1 }],
    processes: [PlainProcess { space: 0, pids: Map.of_pairs([(0, 1)]) }],
    max_depth,
    time: Moment.epoch(),
  }
}

pub fn PlainMachine.spawn(edit self, parent: Int) -> Int fails Problem {
  @start(@space_of(parent), parent)
}

pub fn PlainMachine.spawn_namespace(edit self, parent: Int, options: Options) -> Int fails Problem {
  before = self
  outer = @space_of(parent)
  @spaces.push(PlainSpace {
    outer,
    first: @processes.size,
    // A bad limit is refused below, and mustn't be taken for a lack of numbers.
    max_pid: max(options.max_pid, 1),
    max_mail: options.max_mail,
    max_incoming: options.max_incoming,
    host_name: options.host_name else @spaces[outer].host_name,
    clock_offset: options.clock_offset,
  })

  first = @start(@spaces.size - 1, parent)
  depth = @pids(first).size - 1
  if depth > @max_depth {
    self = before
    fail Problem.too_deep
  }

  if options.max_pid is not 1..=2_147_483_647
      or not [options.max_mail, options.max_incoming].all(is_mail_limit) {
    self = before
    fail Problem.bad_limit
  }

  if options.host_name is some(name) and name.bytes.size > 255 {
    self = before
    fail Problem.name_too_long
  }

  first
}

fn is_mail_limit(limit: Int) -> Bool { 0 <= limit <= 72_057_594_037_927_936 }

pub fn PlainMachine.enter(edit self, task: Int, pid: Int) fails Problem {
  from = @space_of(task)
  to = @processes[@named_by(task, pid)].space
  if to != from and @spaces[from].first == task { fail Problem.first_process_cannot_move }
  pids = @numbered(to, @processes[task].pids)
  @processes[task].pids = pids
  @processes[task].space = to
  if to != from { @leave(task, from) }
}

pub fn PlainMachine.exit(edit self, task: Int, code: Int) -> List<Int> fails Problem {
  _ = @space_of(task)
  if code < 0 or code > 255 { fail Problem.bad_exit_code }
  @end(task, :exited(code))
}

fn PlainMachine.end(
  edit self,
  task: Int,
  outcome: Outcome,
  killer: PlainKiller? = none,
) -> List<Int> fails Problem {
  space = @space_of(task)
  ended: List<Int> = if @spaces[space].first == task { @inside(space) } else { [task] }
  for process in ended { @processes[process].is_running = false }
  @leave(task, space)
  for parent in @running() {
    if not @processes[parent].is_supervisor { continue }
    children = ended.filter(child => @processes[child].parent == parent)
    for child in children.sorted_by(child => @processes[child].pids[@processes[parent].space]) {
      @processes[parent].reports.push(PlainReport {
        child,
        outcome: if child == task { outcome } else { :torn_down },
        time: @time,
        killer,
      })
    }
  }

  ended
}

pub fn PlainMachine.kill(edit self, task: Int, pid: Int) -> List<Int> fails Problem {
  victim = @named_by(task, pid)
  if victim == @spaces[@space_of(task)].first { fail Problem.first_process_is_protected }
  @end(victim, :killed, PlainKiller { process: task, pids: @processes[task].pids })
}

pub fn PlainMachine.pid_of(self, task: Int, viewer: Int) -> Int? {
  if not @processes[task].is_running or not @processes[viewer].is_running { return none }
  @processes[task].pids.get(@processes[viewer].space)
}

pub fn PlainMachine.find(self, viewer: Int, pid: Int) -> Int? {
  if not @processes[viewer].is_running { return none }
  @owner(@processes[viewer].space, pid)
}

pub fn PlainMachine.parent_of(self, viewer: Int, pid: Int) -> Int? {
  @pid_of(try @processes[try @find(viewer, pid)].parent, viewer)
}

pub fn PlainMachine.pids(self, task: Int) -> List<Int> fails Problem {
  @levels(@space_of(task)).map(level => @processes[task].pids[level])
}

pub fn PlainMachine.members(self, viewer: Int) -> List<Int> fails Problem {
  space = @space_of(viewer)
  @inside(space).map(process => @processes[process].pids[space]).sorted()
}

pub fn PlainMachine.set_host_name(edit self, task: Int, name: Str) fails Problem {
  space = @space_of(task)
  if name.bytes.size > 255 { fail Problem.name_too_long }
  @spaces[space].host_name = name
}

// Returns what the viewer's clock shows when the root's shows this time.
pub fn PlainMachine.clock_at(self, viewer: Int, time: Moment) -> Moment fails Problem {
  var shown = time
  for level in @levels(@space_of(viewer)) { shown += @spaces[level].clock_offset }
  shown
}

// Goes out to the root's clock a level at a time, and then in to the other task's.
pub fn PlainMachine.translate_time(self, time: Moment, from: Int, to: Int) -> Moment fails Problem {
  var at_root = time
  for level in @levels(@space_of(from)) { at_root -= @spaces[level].clock_offset }
  @clock_at(to, at_root)
}

pub fn PlainMachine.send(edit self, sender: Int, pid: Int, body: Int) fails Problem {
  @post(sender, @named_by(sender, pid), body)
}

pub fn PlainMachine.reply(edit self, task: Int, address: Int, body: Int) fails Problem {
  _ = @space_of(task)
  PlainAddress { sender, receiver } = @addresses[address]
  if task != receiver or not @processes[sender].is_running { fail Problem.no_such_process }
  if @pid_of(task, sender) is none and @pid_of(sender, task) is none {
    fail Problem.no_such_process
  }

  @post(task, sender, body)
}

pub fn PlainMachine.receive(edit self, task: Int) -> (Sender, Moment, Int)? fails Problem {
  space = @space_of(task)
  if @processes[task].inbox.is_empty() { return none }
  letter = @processes[task].inbox.remove(0)
  @addresses.push(PlainAddress { sender: letter.sender, receiver: task })

  var sender = Sender.outside
  if @pid_of(letter.sender, task) is some(pid) {
    sender = :process(pid)
  } else if letter.space == space and letter.sender_pids.get(space) is some(pid) {
    sender = :ended(pid)
  }

  (sender, @clock_at(task, letter.time), letter.body)
}

pub fn PlainMachine.supervise(edit self, task: Int) fails Problem {
  _ = @space_of(task)
  @processes[task].is_supervisor = true
}

pub fn PlainMachine.wait(edit self, task: Int) -> Report? fails Problem {
  space = @space_of(task)
  if not @processes[task].is_supervisor { fail Problem.not_a_supervisor }
  if @processes[task].reports.is_empty() {
    if @running().any(child => @processes[child].parent == task) { return none }
    fail Problem.no_children
  }

  PlainReport { child, outcome, time, killer } = @processes[task].reports.remove(0)
  var killed_by: Sender? = none
  if killer is some(PlainKiller { process, pids }) {
    killed_by = :outside
    if pids.get(space) is some(pid) { killed_by = :ended(pid) }
    if @pid_of(process, task) is some(pid) { killed_by = :process(pid) }
  }

  Report { pid: @processes[child].pids[space], outcome, ended_at: @clock_at(task, time), killed_by }
}

pub fn PlainMachine.running(self) -> List<Int> { @inside(0) }

fn PlainMachine.space_of(self, task: Int) -> Int fails Problem {
  if not @processes[task].is_running { fail Problem.task_ended }
  @processes[task].space
}

fn PlainMachine.named_by(self, task: Int, pid: Int) -> Int fails Problem {
  @owner(@space_of(task), pid) else fail Problem.no_such_process
}

// The namespaces from the root down to this one.
fn PlainMachine.levels(self, space: Int) -> List<Int> {
  var levels: List<Int> = [space]
  while @spaces[levels[0]].outer is some(outer) { levels.insert(0, outer) }
  levels
}

fn PlainMachine.inside(self, space: Int) -> List<Int> {
  var found = List<Int>()
  for index, process in @processes {
    if process.is_running and @levels(process.space).has(space) { found.push(index) }
  }

  found
}

fn PlainMachine.owner(self, space: Int, pid: Int) -> Int? {
  @processes.find_where(process => process.is_running and process.pids.get(space) == pid)
}

// An ended process's reports count as dropped.
fn PlainMachine.is_held(self, space: Int, pid: Int) -> Bool {
  @processes.any(parent => {
    parent.is_running
      and parent.reports.any(report => @processes[report.child].pids.get(space) == pid)
      and @levels(parent.space).has(space)
  })
}

fn PlainMachine.next_pid(self, space: Int) -> Int? {
  for step in 0..@spaces[space].max_pid {
    pid = (@spaces[space].last_pid + step) % @spaces[space].max_pid + 1
    if @owner(space, pid) is none and not @is_held(space, pid) { return pid }
  }

  none
}

// Returns pids with a number added for each level, down to this namespace, that had none.
fn PlainMachine.numbered(edit self, space: Int, take pids: Map<Int, Int>) -> Map<Int, Int>
    fails Problem {
  var all = pids, spaces = copy @spaces
  for depth, level in @levels(space) {
    if all.has(level) { continue }
    pid = @next_pid(level) else fail Problem.out_of_numbers(depth)
    all[level] = pid
    spaces[level].last_pid = pid
  }

  @spaces = spaces
  all
}

fn PlainMachine.start(edit self, space: Int, parent: Int) -> Int fails Problem {
  pids = @numbered(space, Map())
  @processes.push(PlainProcess { space, pids, parent })
  @processes.size - 1
}

fn PlainMachine.leave(edit self, task: Int, space: Int) {
  first = @spaces[space].first
  for edit process in @processes {
    if process.is_running and process.parent == task { process.parent = first }
  }

  reports = replace(edit @processes[task].reports, [])
  if @processes[first].is_supervisor { @processes[first].reports.append(reports) }
}

// Counts the letters, in every running process's inbox, that were sent from inside a namespace.
fn PlainMachine.unread_from(self, space: Int) -> Int {
  @running().sum(process => {
    @processes[process].inbox.count(letter => @levels(letter.sent_from).has(space))
  })
}

// Whether a letter's receiver was in a namespace when it was sent, and its sender wasn't.
fn PlainMachine.came_into(self, letter: PlainLetter, space: Int) -> Bool {
  @levels(letter.space).has(space) and not @levels(letter.sent_from).has(space)
}

fn PlainMachine.unread_into(self, space: Int) -> Int {
  @running().sum(process => @processes[process].inbox.count(letter => @came_into(letter, space)))
}

fn PlainMachine.post(edit self, sender: Int, receiver: Int, body: Int) fails Problem {
  sent_from = @processes[sender].space
  for depth, level in @levels(sent_from) {
    if @spaces[level].max_mail is some(limit) and @unread_from(level) + 1 > limit {
      fail Problem.too_much_mail(depth)
    }
  }

  letter = PlainLetter {
    sender,
    sent_from,
    sender_pids: @processes[sender].pids,
    space: @processes[receiver].space,
    time: @time,
    body,
  }

  for depth, level in @levels(letter.space) {
    if not @came_into(letter, level) { continue }
    if @spaces[level].max_incoming is some(limit) and @unread_into(level) + 1 > limit {
      fail Problem.too_much_incoming(depth)
    }
  }

  @processes[receiver].inbox.push(letter)
}
