# pidns
Nested process namespaces for a simulated machine, as a Stet package. Each namespace has its own process numbers, first process, host name and clock offset. A process has a different number in every namespace that encloses it, and numbers, times and the senders of messages are translated across the boundaries.

Add it to your project with `stet add PATH/TO/THIS/FOLDER local/pidns`.

```stet
import local/pidns { Machine, Options }

fn main() {
  var machine = Machine<Text>.new("builder")  // Its tasks send each other Text.
  admin = machine.root
  team = machine.spawn_namespace(admin, Options { host_name: "red", clock_offset: 1h })
  worker = machine.spawn(team)
  Console.print("{machine.pids(worker)}")  // [3, 2]: it's 3 to the admin, and 2 to its team.

  machine.send(worker, 1, "ready")  // To the worker, 1 is its team's first process.
  if machine.receive(team) is some(message) and message.sender is :process(pid) {
    Console.print("{message.body} from {pid}")  // ready from 2
  }

  machine.supervise(team)  // From now on, it gets a report on each child that ends.
  machine.exit(machine.spawn(team), code: 1)
  if machine.wait(team) is some(report) and report.outcome is :exited(code) {
    Console.print("{report.pid} exited with {code}")  // 3 exited with 1
  }

  machine.kill(admin, 2)  // That's the team's first process, so the worker ends too.
  Console.print("{machine.members(admin)}")  // [1]
}
```

demo/main.stet is a longer example. Build it with `stet build demo/main.stet -o tmp/demo`, and run `tmp/demo`.

## The calls
Your program holds a `Task` for each process, and passes it to say who is acting or looking. A Task belongs to the machine that made it, and there it never comes to mean another process. Whoever has one can act as that process, so give simulated code only numbers. A namespace is named by any task in it.

| Call | What it does |
|-|-|
| `Machine<Body>.new(host_name, max_pid, max_depth)` | Makes the root namespace, whose first process is `machine.root`. |
| `spawn(parent)` | Starts a process in the parent's namespace. |
| `spawn_namespace(parent, options)` | Makes a namespace inside the parent's, and returns its first process. The options are `host_name`, `clock_offset`, `max_pid`, `max_mail` and `max_incoming`. |
| `enter(task, pid)` | Moves the task, for good, into the namespace of a process that it can see. |
| `exit(task, code)`, `kill(task, pid)` | End a process, and everything in its namespace if it's the first. They return the tasks that ended. The code is 0 unless it's given. |
| `supervise(task)`, `wait(task)` | Make the task a supervisor for good, and take its oldest report. |
| `parent_of(viewer, pid)` | Gives the viewer's number for a process's parent. |
| `pid_of(task, viewer)`, `find(viewer, pid)` | Turn a task into the viewer's number for it, and back. |
| `translate(pid, from, to)` | Turns one task's number for a process into another's. |
| `members(viewer)` | Lists the numbers that the viewer can see, lowest first. |
| `pids(task)`, `is_running(task)` | Give a task's number at each level from the root down, and whether it's still there. |
| `send(task, pid, body)`, `receive(task)` | Queue a message, and take the oldest one. Its `sender` is `:process(pid)`, `:ended(pid)` or `:outside`, and its `sent_at` is on the receiver's clock. |
| `reply(task, message.return_address, body)` | Answers a message, even one from outside, so long as one of the two tasks can see the other. |
| `check_send(task, pid)`, `check_reply(task, address)` | Succeed or fail just as `send` and `reply` would now, and change nothing. A refused message's body is dropped, so check first if yours can't be copied. |
| `host_name(viewer)`, `set_host_name(task, name)` | Read and change the name of the task's own namespace. |
| `set_time(time)`, `now(viewer)` | Set the root's clock, which the others follow, and read the viewer's. |
| `translate_time(time, from, to)` | Gives the same instant on another task's clock. |

`pid_of`, `find`, `translate` and `parent_of` return none for what can't be seen or has ended. Other calls fail with a `Problem`. `kill` is the signal that can't be handled. For one that can, send a case of your `Body`, as the demo does with `hang_up`.

## Supervisors
A process's parent is the task that started it. When a child ends and its parent is then a supervisor, a `Report` joins the parent's queue. It has the parent's `pid` for the child, `ended_at` on the parent's clock, and an `outcome`: `:exited(code)`, `:killed`, or `:torn_down` if it ended only because a first process did. Reports aren't mail, and the limits on mail don't count them.

A report's `killed_by` says who called `kill`, on the child or on the first process that it was torn down with. It's none if that call was an `exit`. It survives a handover, and like a message's `sender`, it's translated when the report is taken:

| `killed_by` | The killer |
|-|-|
| `:process(pid)` | It's running, and the supervisor can pass `pid` to `find`, or to `send` to ask why. |
| `:ended(pid)` | It had that number at the kill, and has since ended, as a child that kills itself has. The number may now be another process's. |
| `:outside` | The supervisor has no number for it, as when the admin kills a team's worker. |

`wait` never blocks. With no report, it returns none while a child is running, and otherwise fails with `no_children`. A task that isn't a supervisor gets `not_a_supervisor`.

Until its report is taken or dropped, a child's numbers in its parent's namespace and the enclosing ones are held. They name no process, but they aren't handed out, so a supervisor that never waits runs out of numbers.

When a task ends or enters another namespace, the first process of the one that it leaves takes over its running children. It takes the waiting reports too if it's a supervisor, and otherwise they're dropped. So are all those that wait inside a namespace when it ends.

## Limits
**Numbers.** `max_pid` limits the processes in a namespace and below it, counting the numbers that are held for reports, and may be up to 2^31 - 1. Unless you set it, it's 4,194,304 for the root and 32,768 for any other namespace. A limit reserves nothing, and a team's processes use the root's numbers too. So teams can still crowd each other where their limits add up to the root's or more, as those of 128 teams do by default.

**Depth.** The root's depth is 0, and a namespace deeper than the machine's `max_depth` is refused with `too_deep`. That's 32 unless you set it. Memory grows with the square of the depth, and a chain of 10,000 namespaces takes 1.2 GB.

**Mail.** A namespace's `max_mail` is the most unread messages that were sent from it and those below it, wherever they wait. It's 65,536 unless you set it, and the root has no such limit. A `send` or `reply` that would put any level over is refused with `too_much_mail(depth)`, which names the outermost. A message counts against the namespaces that its sender was in when it was sent, until it's received or its receiver ends. Teams side by side can't write to each other, even by `reply`. But a team's replies keep counting for as long as a task outside leaves them unread, even one that has since entered another team.

A namespace's `max_incoming` is the most unread messages that were sent into it from outside, and is 65,536 too unless you set it. A message counts against each namespace that its receiver was in when it was sent, and its sender wasn't, until it's received or dropped. One that would put any level over is refused with `too_much_incoming(depth)`, which names the outermost. So a team that never reads the admin's answers stops getting them, and a team whose `max_incoming` is 0 gets no mail from outside at all.

**Values from simulated code** can be passed on unchecked. `exit` refuses a code outside 0 to 255 with `bad_exit_code`. `spawn_namespace` refuses a `max_pid` outside 1 to 2^31 - 1, or a limit on mail outside 0 to 2^56, with `bad_limit`. It and `set_host_name` refuse a given name of more than 255 bytes with `name_too_long`. `Machine.new`'s arguments are your own: a limit that's out of range panics, and a name may have any length and still be inherited.

**What the limits leave to you.** A team's jobs share its limits, so one job can use them up for the rest. Limits count things, and not bytes: 32,000 processes with scattered numbers at depth 32 take 340 MB, and the size of a message's body is yours to limit.

## Speed
A spawn or an exit does a little work for each enclosing namespace, and a teardown does that for each process that it ends. So does checking, sending, receiving or dropping a message, and taking or dropping a report. Ending or entering also does a little for each child or report that's handed over, and a teardown sorts the reports that it makes. The search for a free number may slow a little in a namespace of millions that's all but full. `killed_by` adds about 10 ns and a few dozen bytes to a report, at any depth. These times are from bench/main.stet, on one core of a shared machine. The full machine takes about 700 MB, counting the benchmark's own lists.

| Call | Time |
|-|-|
| `pid_of`, among 1,000 processes at depth 1 or depth 1,000 | 4 to 7 ns |
| `pid_of`, at random among 4 million | 35 ns |
| `parent_of`, at random among 4 million | 50 ns |
| `send` and `receive`, at random among 4 million | 200 ns |
| `spawn` and `exit`, on an empty machine | 55 ns |
| `spawn`, `exit` and `wait`, on an empty machine | 110 ns |
| `exit` and `spawn`, at random with every number in use | 950 ns |
| A teardown, for each of 4 million processes | 250 ns |

The machine keeps room for the most processes and namespaces that it has had at once. A namespace's numbers, a process's inbox and a supervisor's queue give their room back as they empty, except that a namespace keeps an index of about 4 bytes for every 64 numbers that it has ever reached. That's 2 KB at a team's default `max_pid`, 256 KB at the root's, and 128 MB at the largest.

## What's proved, and what's tested
These are proved for every machine that the calls can make, at any size and depth. The proofs use Int as the message type. They're about calls that return, so they rule out a panic only where "No panics" says so. The claims are on the calls themselves, and proved.stet has those that take several calls.
- **Who can name whom.** A task has a number for exactly the running processes in its own namespace and those below it. `find`, `members`, `send`, `kill` and `enter` reach no others by number, though a `reply` needs no number and may go outside. A new namespace's first process sees only itself.
- **The round trip.** A number means one process. If a task can see another, it can translate every number that the other uses, and translating it back gives the same number. A running task's numbers never change, though it gains more by `enter`.
- **Refusals.** A refused call changes nothing, so a spawn that fails at any level leaves no number reserved at any other. `spawn` is refused exactly when the parent has ended, or every number of some namespace that it's in belongs to a running process or is held for a waiting report. So no number is lost. `spawn_namespace` is the same, but also refuses a clock or a limit that's out of range, a name that's too long, or a depth over `max_depth`. Exactly when a call is refused is proved for all the others that change the machine too.
- **What ends.** `exit` and `kill` end one process, with everything that it could see if it's a first process, and return just those. Every other task keeps its numbers, host name, clock and mail. No other call ends a task, and only a spawn starts one. An ended task never runs again, and `machine.root` is always the same task.
- **Messages.** `send` and `reply` add one message to the end of one inbox, and `receive` takes the oldest. A message is only sent when one of its two tasks can see the other. Only the task that received a message can reply to it, and the reply goes to the task that sent it. A message from `:process(pid)` was sent by the task that the receiver now knows by that number. A new process has no mail.
- **Parents.** A process's parent is the task that started it, until that one ends or enters another namespace. Then it's the first process of the namespace that was left. A parent is always running and can see its child, and `parent_of` gives the viewer's number for it.
- **Reports.** Each child that ends gets exactly one report if its parent is a supervisor that outlives it, and otherwise none. The report has the right number, outcome and time. It joins the end of the parent's queue, behind any that the child hands over. If one call ends several children, their reports join lowest `pid` first.
- **Who gets a report.** `wait` takes only the caller's oldest report. Otherwise a report stays until its supervisor ends or enters another namespace. Then it goes to the first process of the namespace that was left, or is dropped if that isn't a running supervisor. Only `supervise` makes a supervisor, and it stays one.
- **Killers.** A report's `killed_by` is none exactly when the call that ended the child wasn't a `kill`, even after a handover. It's `:process(pid)` exactly when the supervisor can see the killer as it takes the report, and `find` then gives the killer for that number. It's `:ended(pid)` exactly when the killer has ended, and had that number in the parent's namespace at the kill.
- **Held numbers.** A waiting report holds its child's numbers from the root down to the parent's namespace, and no other number is held. A held number is never handed out. One part is checked on every call instead, and would panic if it failed: that no process or other report has a number when it's first held.
- **Limits.** No task is ever deeper than `max_depth`. A message that could otherwise be sent is refused exactly when it would put a namespace over `max_mail` or `max_incoming`, counting the messages in every inbox. It counts toward the `max_mail` of just the namespaces that its sender was in, apart from the root, and the `max_incoming` of just those that its receiver was in and its sender wasn't. It never counts against one that's made later.
- **Other teams.** Take a team to be a namespace just below the root, with all that's inside it. A message from or to a team never uses up the room for one between two tasks outside that team, and a team's mail never uses up another's `max_mail`.
- **Checks.** `check_send` and `check_reply` succeed exactly when `send` and `reply` would, and otherwise give the same `Problem`.
- **Host names and clocks.** A rename reaches only the task's own namespace. No name has more than 255 bytes, unless the machine was made with one that's at least as long. A new namespace's clock is ahead of the enclosing one's by exactly its offset, and stays so. `now`, `translate_time` and a message's `sent_at` use the right clock, and are exact or refused.
- **No panics.** `pid_of`, `find`, `translate` and `parent_of` always return, and never panic or allocate. `members`, `pids` and the calls for messages, host names and clocks never panic either.
- **What's kept.** A namespace's tables last only as long as its first process, a page of 64 numbers lasts only while one is in use, and an inbox is emptied when its process ends. The table of processes only grows when every slot in it is taken.

These are only tested:
- **Constant time.** test/constant_time.stet fails if a lookup is four times slower at depth 3,000, or among a million processes, than on a small machine. test/aging.stet does the same for each kind of call, after 4 million processes have come and gone, and test/many_children.stet does it for a supervisor with half a million children or reports.
- **Memory in bytes,** and the reuse of namespace ids. test/turnover.stet runs two million teams within 1 MB, and test/bursts.stet has 200 teams take turns at being busy within twice what one needs.
- **That naming a killer changes no other answer, and takes a fixed time.** The slow model checks the answers, and test/many_children.stet times a kill and its `wait`.
- **The default limits.** tests/limits.tests and tests/incoming.tests check each one. test/runaway.stet has a team spawn, nest, copy its name, send, ignore answers and leave reports without end, and checks that it's stopped within 32 MB, or 64 MB if it makes all the namespaces that it can, and that another team can still work.
- **Which `Problem` a refusal gives, with the depth that it names, and the order in which numbers are handed out.** The tests compare the whole package with a slow, plain model, over generated and long random runs.
- **That `new`, `spawn`, `spawn_namespace`, `enter`, `exit`, `kill`, `supervise` and `wait` never panic.** Their indexes into the package's own tables are checked at run time, and a bad one would panic. test/large.stet tries a full machine, namespaces 3,000 deep, dropping 2 million messages, and a teardown that makes 4 million reports. tests/model.tests gives `exit` and `spawn_namespace` codes and limits from the whole range of an Int, and names on both sides of their limit.
- **Use from another project.** test/importer.sh adds the package to one, runs the example above, proves a claim that rests on the package's, and checks that a task or a return address can't be forged there.

Nothing checks that a Task or a return address is used with the machine that made it. On another, it may mean some process there. That includes a copy of the machine from before the task started.
