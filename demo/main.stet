// Two teams share a build machine, and each sees a machine of its own.

import pidns { Machine, Message, Options, Sender, Task }

type Note = hang_up | status(Text)

fn print_view(machine: Machine<Note>, viewer: Task) {
  Console.print(
    "{machine.host_name(viewer)} at {machine.now(viewer)} has {machine.members(viewer)}"
  )
}

fn describe(sender: Sender) -> Text {
  match sender {
    :process(pid) => "process {pid}"
    :ended(pid) => "process {pid}, which has ended"
    :outside => "outside"
  }
}

fn print_message(name: Str, message: Message<Note>) {
  sender = describe(message.sender)
  text = match message.body {
    :hang_up => "a hang-up"
    :status(status) => "'{status}'"
  }

  Console.print("{name} gets {text} from {sender}, sent at {message.sent_at}")
}

// The team's first process supervises two steps. One fails, and a watchdog kills the other.
fn run_a_build(edit machine: Machine<Note>, team: Task) {
  machine.supervise(team)
  linker = machine.spawn(team)
  stuck_test = machine.spawn(team)
  watchdog = machine.spawn(team)
  machine.exit(linker, code: 1)
  machine.kill(watchdog, machine.pid_of(stuck_test, watchdog) else panic("they share a namespace"))
}

fn print_reports(edit machine: Machine<Note>, name: Str, supervisor: Task) {
  while (machine.wait(supervisor) catch :no_children { none }) is some(report) {
    outcome = match report.outcome {
      :exited(code) => "exited with code {code}"
      :killed => "was killed"
      :torn_down => "was torn down"
    }

    Console.print("{name} learns that process {report.pid} {outcome} at {report.ended_at}")
    if report.killed_by is some(killer) { Console.print("  the kill came from {describe(killer)}") }
  }
}

fn main() {
  var machine = Machine<Note>.new("builder")
  admin = machine.root
  red = machine.spawn_namespace(admin, Options { host_name: "red", clock_offset: 1h })
  blue = machine.spawn_namespace(admin, Options { host_name: "blue", max_pid: 2 })
  compiler = machine.spawn(red)
  _ = machine.spawn(blue)
  for viewer in [admin, red, blue] { print_view(machine, viewer) }

  // Blue has used both of its numbers. Its spawn is refused, and costs the machine no number.
  _ = machine.spawn(blue) catch problem { Console.print("blue can't spawn: {problem}") }

  // Red's process 2 has another number outside. It can answer the admin, but can't name it.
  pid = machine.translate(2, from: red, to: admin) else panic("the root sees every process")
  Console.print("red's process 2 is the builder's process {pid}")
  machine.send(admin, pid, :hang_up)
  while machine.receive(compiler) is some(message) {
    print_message("the compiler", message)
    machine.reply(compiler, message.return_address, :status("reloaded"))
  }

  while machine.receive(admin) is some(message) { print_message("the admin", message) }

  run_a_build(edit machine, red)
  print_reports(edit machine, "red", red)

  debugger = machine.spawn(admin)
  machine.enter(debugger, pid)
  Console.print("a debugger enters red, and has the numbers {machine.pids(debugger)}")

  machine.supervise(admin)
  ended = machine.exit(red)
  Console.print("red's first process exits, which ends {ended.size} processes")
  print_reports(edit machine, "the admin", admin)
  print_view(machine, admin)
}
