# Reviews

## 2027-01-08, at 02d021f
**No bug found.**

What I tried, through callers that aren't committed:
- **3.9 million random calls on 1,600 machines,** against a new model in Python. Every answer and refusal matched. They had tight limits on numbers, mail and depth, numbers that were held or out of range, and clocks at both ends of their range. They reached depth 10, every `Problem`, and every pairing of outcome and `killed_by` that the rules allow.
- **Large machines, at two sizes each:** a million supervised teams, a chain of 4 million supervisors killed from either end, 4 million shuffled visitors torn down by one kill, 4 million unread messages, and a namespace whose 4 million numbers were held for reports. The answers were right. The slowest run took 7 s, and four times the size took at most six times as long.
- **The largest `max_pid`.** After 2^31 - 1 the numbers started over at 2, and the run took 130 MB.
- A copied machine, a message body that can't be copied, the longest clock offsets, the demo and README.md's example.

### For the owner to decide
I saw each of these. They follow README.md and NOTES.md, so they aren't bugs, but they could hurt a user.
1. **One team can still take gigabytes within the default limits.** Red set a host name of 64 KB, and made namespaces until it was refused. Each got a copy of the name, and the run took 2.1 GB in a second. With a short name, red nested 31 jobs with the largest `max_pid`, and kept every 64th process of the deepest. Those 32,000 processes took 339 MB. Should host names, or a team's memory, have a limit?
2. **Two killers outside a team look the same.** The admin's watchdog and its scheduler each killed one of red's workers, and both reports said `:outside`. So red can't tell which step to retry, which is what the ticket is for. A watchdog inside red that killed and then exited was `:ended(2)`, which a supervisor that only looks for the ticket's `:process(pid)` would miss. This is NOTES.md's open question.
3. **An exit code that's out of range stops the whole host program.** `exit(task, code)` panicked in the caller when the code, read at run time, was 256 or -1. So did a `max_pid` of 0. A host that passes on a team's values unchecked lets that team stop all the others. Should these be a `Problem`?
4. **One job can use up its whole team's mail.** A job's default `max_mail` is the same as its team's. After one of red's jobs sent itself 65,536 messages, another job's first send was refused with `too_much_mail(1)`.
5. **Another machine's Task acts on the wrong process.** `exit` with a worker's Task from one machine tore down a team on another, with no refusal. An earlier ticket accepted this.
