# Reviews

## 2027-01-08, at 02d021f
**No bug found.**

What I tried, through callers that aren't committed:
- **3.9 million random calls on 1,600 machines,** against a new model in Python. Every answer and refusal matched. They had tight limits on numbers, mail and depth, numbers that were held or out of range, and clocks at both ends of their range. They reached depth 10, every `Problem`, and every pairing of outcome and `killed_by` that the rules allow.
- **Large machines, at two sizes each:** a million supervised teams, a chain of 4 million supervisors killed from either end, 4 million shuffled visitors torn down by one kill, 4 million unread messages, and a namespace whose 4 million numbers were held for reports. The answers were right. The slowest run took 7 s, and four times the size took at most six times as long.
- **The largest `max_pid`.** After 2^31 - 1 the numbers started over at 2, and the run took 130 MB.
- A copied machine, a message body that can't be copied, the longest clock offsets, the demo and README.md's example.

### For the owner to decide
I saw each of these. They follow README.md and NOTES.md, so they aren't bugs, but they could hurt a user.
1. **One team can still take gigabytes within the default limits.** Red set a host name of 64 KB, and made namespaces until it was refused. Each got a copy of the name, and the run took 2.1 GB in a second. With a short name, red nested 31 jobs with the largest `max_pid`, and kept every 64th process of the deepest. Those 32,000 processes took 339 MB. Should host names, or a team's memory, have a limit?
2. **Two killers outside a team look the same.** The admin's watchdog and its scheduler each killed one of red's workers, and both reports said `:outside`. So red can't tell which step to retry, which is what the ticket is for. A watchdog inside red that killed and then exited was `:ended(2)`, which a supervisor that only looks for the ticket's `:process(pid)` would miss. This is NOTES.md's open question.
3. **An exit code that's out of range stops the whole host program.** `exit(task, code)` panicked in the caller when the code, read at run time, was 256 or -1. So did a `max_pid` of 0. A host that passes on a team's values unchecked lets that team stop all the others. Should these be a `Problem`?
4. **One job can use up its whole team's mail.** A job's default `max_mail` is the same as its team's. After one of red's jobs sent itself 65,536 messages, another job's first send was refused with `too_much_mail(1)`.
5. **Another machine's Task acts on the wrong process.** `exit` with a worker's Task from one machine tore down a team on another, with no refusal. An earlier ticket accepted this.

## 2027-01-08, at 2863b9e
**No bug found.**

I looked where the last review didn't, through a project that imports the package and isn't committed:
- **Real memory over time.** 1, 10 and 100 teams took turns at bursts of mail, dropped mail, workers, jobs, supervisors, dense and scattered reports, and 4 MB host names. None added up the teams' peaks. For example, 100 bursts of a million messages took 85 MB, and one took 84 MB. Nor did slots keep the numbers of processes that had been 300 deep.
- **Patterns meant to be slow.** I tried held numbers 64 to 65,536 apart, 40 million reports through one queue, and inboxes and queues that swing around the sizes where they shrink and grow. The swings kept their order, and each round of calls took under 300 ns.
- **Odd bodies:** none, NaN, a 100 KB array, a whole machine, one with a `cleanup`, and a forwarded message, whose return address was refused to its new holder. 64 copies of one machine, edited in parallel, all gave the right answer.
- **Other builds.** The tests pass as JavaScript, as Wasm and optimized. `stet release` passes here and in an importer, and so does the importer's `stet prove deps`.
- **README.md's figures.** The full machine's 700 MB and the 1.2 GB for 10,000 levels are right. With 128 full teams, others are refused as it warns, and can spawn again once one is killed.

### For the owner to decide
These are in addition to the five above, and I saw each of them.
1. **A team can fill the machine's memory by not reading the admin's answers.** Red had `max_pid` 1 and `max_mail` 1. It kept asking through one return address, and the admin replied each time. Nothing was refused, and 20 million unread answers took 2.1 GB in 3 s. That follows the rule, since mail counts against its sender and the root has no limit. But the admin can't see that its answers are unread. Should an inbox, or the root's mail, have a limit?
2. **One team can stop another's mail in the same way.** The admin's helper wrote to red, and then entered blue. Red asked it 65,536 questions, and read none of the answers. Blue's own worker was then refused with `too_much_mail(1)`, even after the helper had exited, while red could still send. Blue could send again once red had ended. README.md says that such replies keep counting, but the same sentence says that "a full inbox never blocks another team". Should a return address outlast `enter` into another team?
3. **A refused message's body is lost.** A `send` that was refused with `too_much_mail` or `no_such_process` dropped its `unique` body, and ran its `cleanup`. The machine is unchanged, as promised, but a sender can't retry with a body that it can't copy, and no call tells it beforehand whether there's room. Should a refusal give the body back?
4. **A spawn slows a little in a huge namespace that's all but full.** With one number free and the rest held for reports, `spawn` and `exit` took 55 to 90 ns at a `max_pid` of 64, 100 ns at 4 million, and 290 ns at 33 million. With 2 million more to spare, that last was 115 ns. It's too small to hurt, but NOTES.md's rule 13 says that no call gets slower with the number of reports.
