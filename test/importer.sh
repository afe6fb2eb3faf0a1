#!/bin/sh
# Adds the package to a new project, and uses it from there. Inside the package, even a test in a
# subfolder may do things that an importer can't, such as comparing a record with private fields.
set -eu

package=$PWD
project=$(mktemp -d)
trap 'rm -rf "$project"' EXIT
cd "$project"

cp "$package/package.stet" .
mkdir src
sed -n '/^```stet$/,/^```$/p' "$package/README.md" | grep -v '^```' > src/main.stet
stet add "$package" local/pidns

# The README's example prints what its comments say.
stet build src/main.stet --dev -o example
./example > printed
printf '[3, 2]\nready from 2\n3 exited with 1\n[1]\n' | diff - printed

cat > src/main.tests <<'STET'
import local/pidns { Message, Pid, Problem, ReturnAddress, Sender, Task }
import local/pidns { ExitCode, Outcome, Report, default_max_pid, first_pid }

type Signal = hang_up | note(Text)

test "tasks can be compared, and used as keys" {
  var machine = Machine<Signal>.new(max_pid: default_max_pid)
  worker = machine.spawn(machine.root)
  expect worker != machine.root and machine.find(worker, first_pid) == machine.root

  names = Map<Task, Text>.of_pairs([(machine.root, "admin"), (worker, "worker")])
  expect machine.exit(worker).map(task => names[task]) == ["worker"]
  expect not Set.of([worker]).has(machine.spawn(machine.root))
}

test "a message can be taken apart, and its address kept for later" {
  var machine = Machine<Signal>.new()
  root = machine.root
  team = machine.spawn_namespace(root, Options { max_pid: 1 })
  pid: Pid = machine.pid_of(team, root) else panic("the root sees every process")
  machine.send(root, pid, :hang_up)

  Message { sender, sent_at, body, return_address } = machine.receive(team) else panic("it's sent")
  expect sender == Sender.outside and sent_at == Moment.epoch() and body == :hang_up
  kept: List<ReturnAddress> = [return_address]
  machine.reply(team, kept[0], :note("reloaded"))
  expect machine.receive(root) is some(Message { sender: :process(2), body: :note("reloaded"), .. })
}

test "a report can be taken apart and compared" {
  var machine = Machine<Signal>.new()
  root = machine.root
  code: ExitCode = 255
  machine.supervise(root)
  machine.exit(machine.spawn(root), code)

  Report { pid, outcome, ended_at, killed_by } = machine.wait(root) else panic("its child has ended")
  expect pid == 2 and ended_at == Moment.epoch() and killed_by is none
  expect outcome == :exited(255) and outcome != Outcome.killed

  _ = machine.spawn(root)
  machine.kill(root, 3)
  expect machine.wait(root) is some(report) and report.killed_by == Sender.process(1)
}

test "a problem can be matched, compared and shown" {
  var machine = Machine<Signal>.new(max_pid: 1)
  expect machine.spawn(machine.root) fails :out_of_numbers(0)
  expect Problem.task_ended != Problem.no_such_process
  expect "{Problem.task_ended}" == "the task has ended"
}
STET
stet test

# An importer mustn't be left to prove the package's own claims.
stet prove > report 2>&1 || { cat report; exit 1; }
if grep '^Proved' report; then exit 1; fi

# An importer's own claim may rest on the package's, for a body that isn't an Int and can't be
# copied. `stet add` leaves out proofs/found, so this also shows that those aren't needed.
cat > src/main.stet <<'STET'
import local/pidns { Machine, Task }

unique type Ticket { seat: Int }

fn outward(machine: Machine<Ticket>, pid: Int, inner: Task, outer: Task) -> Int? {
  claim if result is some(theirs) { machine.translate(theirs, outer, inner) == pid }

  Int(try machine.translate(pid, inner, outer))
}

fn main() {
  var machine = Machine<Ticket>.new()
  team = machine.spawn_namespace(machine.root)
  pid = outward(machine, 1, team, machine.root) else panic("the root sees every process")
  machine.send(machine.root, pid, Ticket { seat: 7 })
  if machine.receive(team) is some(message) { Console.print("{message.body.seat}") }
}
STET
rm src/main.tests
stet prove --thorough > report 2>&1 || { cat report; exit 1; }
grep -q '^Proved' report
test "$(stet run src/main.stet)" = 7

# Each of these would let a program get around a rule, so the compiler has to refuse it.
expect_private() {
  cat > src/misuse.stet <<STET
import local/pidns

pub fn misuse(edit machine: pidns.Machine<Int>, edit task: pidns.Task) {
  $1
}
STET
  if stet check src/misuse.stet > report 2>&1 || ! grep -Eq 'private|readonly' report; then
    echo "this wasn't refused as private: $1"
    cat report
    exit 1
  fi
}

expect_private 'task = pidns.Task { serial: 2, slot: 1 }'
expect_private 'machine.reply(task, pidns.ReturnAddress { sender: machine.root, receiver: task }, 0)'
expect_private 'machine.root = task'
