# pidns
This Stet package simulates a machine that several teams share, and lets each of them see a machine of its own. It does that with *namespaces*, as Linux containers do. A namespace is a private view with its own process numbers, host name and clock, and it may have others nested inside it. A process has a different number in each namespace around it, and can see only the processes in its own namespace and those below. The package translates numbers, times and the senders of messages from one view to another.

It starts no real processes. Your program runs the *simulated code*, which is whatever the processes are pretending to do, and calls the package on their behalf.

This page uses a few more words:
- A **task** is a process, as your program holds it. You pass a `Task` to each call, to say who is acting or looking.
- Each namespace has a **first process**, whose number there is 1. When that ends, everything in the namespace ends with it, which is a **teardown**.
- The **root** is the outermost namespace. The **admin** is its first process, and can see every other.
- A **team** is a namespace just below the root, with all that's inside it. A **job** is a namespace inside a team.

## A first program
Make a project, and add the package to it:

```sh
stet new builder tool empty
cd builder
stet add PATH/TO/THIS/FOLDER local/pidns
```

Put this in src/main.stet, and run it with `stet run src/main.stet`. It makes a team, runs two processes there, and tears it down.

```stet
import local/pidns { Machine, Options }

fn main() {
  var machine = Machine<Text>.new("builder")  // Its tasks send each other Text.
  admin = machine.root

  // This returns the team's first process, which also stands for its namespace.
  team = machine.spawn_namespace(admin, Options { host_name: "red", clock_offset: 1h })
  worker = machine.spawn(team)
  Console.print("{machine.pids(worker)}")  // [3, 2]: it's 3 to the admin, and 2 to its team.

  machine.send(worker, 1, "ready")  // To the worker, 1 is its team's first process.
  if machine.receive(team) is some(message) and message.sender is :process(pid) {
    Console.print("{message.body} from {pid}")  // ready from 2
  }

  machine.supervise(team)  // From now on, it gets a report on each child that ends.
  machine.exit(machine.spawn(team), code: 1)
  if machine.wait(team) is some(report) and report.outcome is :exited(code) {
    Console.print("{report.pid} exited with {code}")  // 3 exited with 1
  }

  machine.kill(admin, 2)  // That's the team's first process, so the worker ends too.
  Console.print("{machine.members(admin)}")  // [1]
}
```

For a longer example, run `stet run demo/main.stet` in this folder.

**Keep your tasks to yourself.** Whoever has a `Task` can act as that process, so give simulated code only numbers. Use a task or a return address only with the machine that made it, where it never comes to mean another process. Nothing checks this, and on another machine it may mean some process there. That includes a copy of the machine from before the task started.

## The calls
| Call | What it does |
|-|-|
| `Machine<Body>.new(host_name, max_pid, max_depth)` | Makes a machine whose messages hold a `Body`. Its admin is `machine.root`. |
| `spawn(parent)` | Starts a process in the parent's namespace. |
| `spawn_namespace(parent, options)` | Makes a namespace inside the parent's, and returns its first process. The options are `host_name`, `clock_offset`, `max_pid`, `max_mail` and `max_incoming`. |
| `enter(task, pid)` | Moves the task, for good, into the namespace of a process that it can see. It keeps its outer numbers. |
| `exit(task, code)`, `kill(task, pid)` | End a process, and return all the tasks that ended. The code is 0 unless it's given. |
| `supervise(task)`, `wait(task)` | Make the task a supervisor for good, and take its oldest report. |
| `parent_of(viewer, pid)` | Gives the viewer's number for a process's parent. |
| `pid_of(task, viewer)`, `find(viewer, pid)` | Turn a task into the viewer's number for it, and back. |
| `translate(pid, from, to)` | Turns one task's number for a process into another's. |
| `members(viewer)` | Lists the numbers that the viewer can see, lowest first. |
| `pids(task)`, `is_running(task)` | Give a task's number in each namespace from the root down, and whether it's still there. |
| `send(task, pid, body)`, `receive(task)` | Queue a message, and take the oldest one. Its `sender` is in the receiver's numbers, and its `sent_at` is on the receiver's clock. |
| `reply(task, message.return_address, body)` | Answers a message, even one from outside, so long as one of the two tasks can see the other. |
| `check_send(task, pid)`, `check_reply(task, address)` | Succeed or fail just as `send` and `reply` would now. A refused message's body is dropped, so check first if yours can't be copied. |
| `host_name(viewer)`, `set_host_name(task, name)` | Read and change the name of the task's own namespace. Any task may do so. |
| `set_time(time)`, `now(viewer)` | Set the root's clock, which the others follow, and read the viewer's. |
| `translate_time(time, from, to)` | Gives the same instant on another task's clock. |

`pid_of`, `find`, `translate` and `parent_of` return none for what can't be seen or has ended. Other calls fail with a `Problem`. `kill` is the signal that can't be handled. For one that can, send a case of your `Body`, as the demo does with `hang_up`. NOTES.md has the finer rules.

## Supervisors
A process's parent is the task that started it. If the parent is a *supervisor* when the child ends, it gets a `Report`. That has its `pid` for the child, the time `ended_at` on its own clock, and an `outcome`. The outcome is `:exited(code)` or `:killed` for the process that the call named, and `:torn_down` for all that ended with it. Reports aren't mail, so the limits on mail don't count them.

A report's `killed_by` says who called `kill`, and is none after an `exit`. Like a message's `sender`, it's translated when it's taken:

| Case | What it means |
|-|-|
| `:process(pid)` | That task is running, and has this number, which you can pass to `find` or `send`. |
| `:ended(pid)` | It had this number when it acted, and has since ended. The number may now be another process's. |
| `:outside` | The reader has no number for it, as when the admin kills a team's worker. |

`wait` never blocks. With no report, it returns none while a child is running, and otherwise fails with `no_children`. A task that isn't a supervisor gets `not_a_supervisor`.

Until its report is taken or dropped, a child's numbers in its parent's namespace and the enclosing ones are *held*. They name no process, but they aren't handed out, so a supervisor that never waits runs out of numbers.

When a task ends or enters another namespace, the first process of the one that it leaves takes over its running children. It takes the waiting reports too if it's a supervisor, and otherwise they're dropped. So are all those that wait inside a namespace when it ends.

## Limits
| Limit | What it limits | Default | Refusal |
|-|-|-|-|
| `max_pid` | The processes in a namespace and below it, counting held numbers | 4,194,304 for the root, and 32,768 for any other | `out_of_numbers(depth)` |
| `max_depth` | How deep namespaces nest, where the root's depth is 0 | 32 | `too_deep` |
| `max_mail` | The unread messages that were sent from inside a namespace, wherever they wait | 65,536 | `too_much_mail(depth)` |
| `max_incoming` | The unread messages that were sent into a namespace from outside it | 65,536 | `too_much_incoming(depth)` |

The depth in a refusal is that of the outermost namespace that's at its limit. The root has no limits on mail. The exported constant `default_max_pid` is only the root's default, so pass it in `Options` if you want a team to have as many numbers.

**Values from simulated code can be passed on unchecked.** An exit code outside 0 to 255 is refused with `bad_exit_code`, and a given name of more than 255 bytes with `name_too_long`. A `max_pid` outside 1 to 2^31 - 1, or a limit on mail outside 0 to 2^56, is refused with `bad_limit`. But `Machine.new`'s arguments are your own: a limit that's out of range panics, and a name may have any length and still be inherited.

The limits don't prevent everything:
- A limit reserves nothing, and a team's processes use the root's numbers too. So teams can crowd each other if their limits add up to the root's, as those of 128 teams do by default.
- A team's jobs share its limits, so one job can use them up for the rest.
- Teams side by side can't write to each other. But a team's replies keep counting for as long as a task outside leaves them unread, even one that has since entered another team.
- A team that never reads the admin's answers stops getting them, and one whose `max_incoming` is 0 gets no mail from outside at all.
- Limits count things, and not bytes. At depth 32, 32,000 processes with scattered numbers take 340 MB, and the size of a message's body is yours to limit.
- Memory grows with the square of the depth, and a chain of 10,000 namespaces takes 1.2 GB.

## Speed and memory
Looking up or translating a number takes constant time. Starting or ending a process does a little work for each namespace around it, and so does handling a message or a report. Ending or entering also does a little for each child or report that's handed over, and a teardown sorts the reports that it makes. The search for a free number may slow a little in a namespace of millions that's all but full.

These times are the medians of seven runs of bench/main.stet, on one core of a shared machine. They vary with its other work, and the teardown's varies the most. To measure your own, run `stet build bench/main.stet -o tmp/bench`, and then `tmp/bench`.

| Call | Time |
|-|-|
| `pid_of`, among 1,000 processes at depth 1 or depth 1,000 | 4 ns |
| `pid_of`, at random among 4 million | 27 ns |
| `parent_of`, at random among 4 million | 45 ns |
| `send` and `receive`, at random among 4 million | 200 ns |
| `spawn` and `exit`, on an empty machine | 50 ns |
| `spawn`, `exit` and `wait`, on an empty machine | 100 ns |
| `exit` and `spawn`, at random with every number in use | 820 ns |
| A teardown, for each of 4 million processes | 250 ns, or up to 430 on a busy machine |

Those 4 million processes take about 700 MB, counting the benchmark's own lists. The machine keeps room for the most processes and namespaces that it has had at once. The rest is given back as it empties, except that a namespace keeps an index of about 4 bytes for every 64 numbers that it has ever reached. That's 2 KB at a team's default `max_pid`, 256 KB at the root's, and 128 MB at the largest.

## What's proved
These hold for every machine that the calls can make, at any size and depth. The proofs use Int as the message type. They're about calls that return, so they rule out a panic only where the last item says so. The exact claims are on the calls themselves, and in proved.stet.
- **A task can name only what it should see.** It has a number for exactly the running processes in its own namespace and those below, and no call reaches another by number.
- **A number means one process.** It can be translated for any task that sees the one using it, and translating it back gives the same number. A running task's numbers never change, though it gains more by `enter`.
- **A refused call changes nothing,** so a failed spawn reserves no number. Exactly when each call that changes the machine is refused is proved too. So the limits on numbers, depth, mail and names are kept, and no number is lost.
- **`exit` and `kill` end just what they should,** which is one process, and all that it could see if it's a first process. Every other task keeps its numbers, host name, clock and mail. No other call ends a task, and an ended task never runs again.
- **A message reaches only its receiver, in order.** One from `:process(pid)` was sent by the task that the receiver now knows by that number. Only the receiver can reply, and the reply goes to the sender. `check_send` and `check_reply` give the same answers as `send` and `reply`.
- **One team's mail doesn't block another's.** A message from or to a team never uses up the room for one between two tasks outside that team. Mail from the root uses none of any team's `max_mail`.
- **A parent is always running and can see its child.** It only changes when a first process takes over, as described above.
- **Each child that ends gets exactly one report** if its parent is a supervisor that outlives it, and otherwise none. The report has the right number, outcome, time and killer. It stays in its queue until it's taken, handed over or dropped, as described above.
- **The only numbers that are held are those of waiting reports,** and they're never handed out. One part is checked on every call instead, and would panic if it failed: that no process or other report has a number when it's first held.
- **Host names and clocks are private.** A rename reaches only the task's own namespace. A namespace's clock stays ahead of the enclosing one's by exactly its offset, and a translated time is exact or refused.
- **What has ended isn't kept.** A namespace's tables last only as long as its first process, and a process's unread mail is dropped when it ends. The table of processes only grows when it's full.
- **Some calls never panic.** `pid_of`, `find`, `translate` and `parent_of` always return, and never panic or allocate. `members`, `pids` and the calls for messages, host names and clocks never panic either.

## What's only tested
`stet prove` checks the proofs, and `stet test --scripts` runs all of these tests.
- **Calls don't slow down.** test/constant_time.stet fails if a lookup is four times slower at depth 3,000, or among a million processes. test/aging.stet does the same for each kind of call after 4 million processes have come and gone, and test/many_children.stet for a supervisor with half a million children or reports.
- **Memory is reused.** test/turnover.stet runs two million teams within 1 MB, and test/bursts.stet has 200 teams take turns at being busy within twice what one needs.
- **The default limits stop a runaway team.** test/runaway.stet checks that one is refused within 32 MB, or 64 MB if it makes all the namespaces that it can, and that another team can still work.
- **A refusal gives the right `Problem` and depth, and numbers are handed out in the right order.** tests/model.tests compares the whole package with a slow, plain model, over long random runs.
- **The other calls never panic.** Those are `new`, `spawn`, `spawn_namespace`, `enter`, `exit`, `kill`, `supervise` and `wait`. test/large.stet tries them on a full machine and 3,000 namespaces deep, and tests/model.tests passes codes, limits and names from both inside and outside their ranges.
- **The package works from another project.** test/importer.sh runs the example above, proves a claim that rests on the package's, and checks that a task or a return address can't be forged.
