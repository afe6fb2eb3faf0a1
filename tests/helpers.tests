// What several files of tests use.

import pidns { Machine, Message, Task }

pub fn next_message(edit machine: Machine<Text>, task: Task) -> Message<Text> {
  machine.receive(task) else panic("no message is waiting")
}
