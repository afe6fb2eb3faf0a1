# pidns
Nested process namespaces for a simulated machine, as a Stet package. Each namespace has its own process numbers, first process, host name and clock offset. A process has a different number in every namespace that encloses it, and numbers, times and the senders of messages are translated across the boundaries.

Add it to your project with `stet add PATH/TO/THIS/FOLDER local/pidns`.

```stet
import local/pidns { Machine, Options }

fn main() {
  var machine = Machine<Text>.new("builder")  // Its tasks send each other Text.
  admin = machine.root
  team = machine.spawn_namespace(admin, Options { host_name: "red", clock_offset: 1h })
  worker = machine.spawn(team)
  Console.print("{machine.pids(worker)}")  // [3, 2]: it's 3 to the admin, and 2 to its team.

  machine.send(worker, 1, "ready")  // To the worker, 1 is its team's first process.
  if machine.receive(team) is some(message) and message.sender is :process(pid) {
    Console.print("{message.body} from {pid}")  // ready from 2
  }

  machine.kill(admin, 2)  // That's the team's first process, so the worker ends too.
  Console.print("{machine.members(admin)}")  // [1]
}
```

demo/main.stet is a longer example. Build it with `stet build demo/main.stet -o tmp/demo`, and run `tmp/demo`.

## The calls
Your program holds a `Task` for each process, and passes it to say who is acting or looking. A Task never comes to mean another process, and belongs to the machine that made it. Whoever has one can act as that process, so give simulated code only numbers. A namespace is named by any task in it.

| Call | What it does |
|-|-|
| `Machine<Body>.new(host_name, max_pid)` | Makes the root namespace, whose first process is `machine.root`. |
| `spawn(parent)` | Starts a process in the parent's namespace. |
| `spawn_namespace(parent, options)` | Makes a namespace inside the parent's, and returns its first process. The options are `host_name`, `clock_offset` and `max_pid`. |
| `enter(task, pid)` | Moves the task, for good, into the namespace of a process that it can see. |
| `exit(task)`, `kill(task, pid)` | End a process, and everything in its namespace if it's the first. They return the tasks that ended. |
| `pid_of(task, viewer)`, `find(viewer, pid)` | Turn a task into the viewer's number for it, and back. |
| `translate(pid, from, to)` | Turns one task's number for a process into another's. |
| `members(viewer)` | Lists the numbers that the viewer can see, lowest first. |
| `pids(task)`, `is_running(task)` | Give a task's number at each level from the root down, and whether it's still there. |
| `send(task, pid, body)`, `receive(task)` | Queue a message, and take the oldest one. Its `sender` is `:process(pid)`, `:ended(pid)` or `:outside`, and its `sent_at` is on the receiver's clock. |
| `reply(task, message.return_address, body)` | Answers a message, even one from outside. |
| `host_name(viewer)`, `set_host_name(task, name)` | Read and change the name of the task's own namespace. |
| `set_time(time)`, `now(viewer)` | Set the root's clock, which the others follow, and read the viewer's. |
| `translate_time(time, from, to)` | Gives the same instant on another task's clock. |

`pid_of`, `find` and `translate` return none for what can't be seen or has ended. Other calls fail with a `Problem`. `kill` is the signal that can't be handled. For one that can, send a case of your `Body`, as the demo does with `hang_up`.

`max_pid` is 4,194,304 unless you set it, and may be up to 2^31 - 1. It limits the processes in a namespace and below it. Depth and inboxes have no limit.

## Speed
A spawn or an exit does a little work for each enclosing namespace, and a teardown does that for each process that it ends. These times are from bench/main.stet, on one core of a shared machine. The full machine takes about 600 MB, counting the benchmark's own lists.

| Call | Time |
|-|-|
| `pid_of`, among 1,000 processes at depth 1 or depth 1,000 | 4 to 7 ns |
| `pid_of`, at random among 4 million | 35 ns |
| `send` and `receive`, at random among 4 million | 110 ns |
| `spawn` and `exit`, on an empty machine | 30 ns |
| `exit` and `spawn`, at random with every number in use | 850 ns |
| A teardown, for each of 4 million processes | 150 ns |

A namespace also keeps 4 bytes for every 64 numbers that it has ever reached, which is 256 KB at the default `max_pid` and 128 MB at the largest.

## What's proved, and what's tested
These are proved, for calls that return and with Int as the message type:
- A refused call changes nothing. So a spawn that fails at any level leaves no number reserved at any other.
- `spawn` succeeds exactly when the parent is running and every namespace that it's in counts fewer processes than its limit. So does `spawn_namespace` with no clock offset. That those counts are right is only tested.
- `pid_of`, `find` and `translate` never allocate. That they take constant time isn't proved: they have no loops, and the benchmark times `pid_of` at several depths.
- The arithmetic on times and offsets is exact or refused, and is never clamped. That each call uses the right namespace's offset is only tested.

The rest is only tested: who can name whom, that a number survives a round trip, what a teardown ends, where messages go and who they're credited to, and that host names are private. The tests compare the package with a slow, plain model over generated and long random runs, and test/large.stet tries a full machine and namespaces 3,000 deep. Indexes into the package's own tables are checked at run time.
