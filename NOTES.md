# Notes

## Rules that must always hold
1. A task can name only processes in its own namespace, or in those nested below it.
2. A number means one process, and translating it outward and back returns the same number.
3. A refused call changes nothing, at any level. So a spawn that fails at one level leaves no number reserved at any other.
4. Ending a namespace's first process ends everything inside it, and nothing outside it.
5. A message reaches only the process that it was sent to, and is never credited to the wrong sender.
6. One team's host name and clock never change another's, and a translated time is the same instant.
7. Translating a known task's number takes constant time.
8. A machine's memory follows the most that it has held at once, and not the sum of each team's busiest moment. It doesn't grow as processes, namespaces, mail and reports come and go, apart from the index of numbers that README.md describes.
9. A call doesn't get slower because more processes have come and gone.
10. A message that could otherwise be sent is refused exactly when it would put a namespace over `max_mail` or `max_incoming`. So what a team sends never uses up the allowance of a team beside it. `check_send` and `check_reply` change nothing, and succeed or are refused exactly as `send` and `reply` would be.
11. Each child that ends while its parent is a supervisor gets exactly one report. Only its parent, or the first process that takes over, can take it. It's dropped only if that first process isn't a supervisor, or the namespace where it waits ends. While it waits, its `pid` goes to no other process in that namespace.
12. No number is lost. A spawn is refused for want of numbers exactly when, at some level, every number belongs to a running process or is held for a waiting report.
13. Ending or entering may do a little work for each child or report that's handed over or dropped. Otherwise no call gets slower with the number of children or reports that a task has, and `parent_of` takes constant time. The search for a free number may slow a little, though, in a namespace of millions that's all but full.
14. A report's `killed_by` is none exactly when the call that ended the child wasn't a `kill`. If it's `:process(pid)`, then that's the supervisor's number for the task that called `kill`, even after a handover.
15. Naming a killer sends no mail and holds no number. It adds only a fixed amount of time and memory to each report.
16. No code, limit or name that's given to `exit`, `spawn_namespace` or `set_host_name` stops the host.
17. A message is only ever sent when one of its two tasks can see the other.

## Other rules
- A namespace hands out numbers in rising order, skips those in use or held, and starts over after `max_pid`. Its first process is always 1.
- A new namespace's `max_pid` is 32,768 unless it's given, and the root's is 4,194,304. A limit reserves nothing.
- A `spawn_namespace` that would go deeper than the machine's `max_depth` is refused with `too_deep`. That's 32 unless it's given, and may be 0, which is the root's depth.
- If several levels are out of numbers, or have too much mail or too much incoming, the failure names the outermost.
- Where several refusals apply, these come after all the others, in this order: `too_deep`, `too_much_mail`, `too_much_incoming`, `bad_exit_code`, `bad_limit` and `name_too_long`.
- `enter` moves the task itself, for good, and it keeps its outer numbers.
- A first process can't be killed from inside its namespace, even by itself, though it may exit. It can't enter another namespace.
- When the root's first process exits, every task ends, and no more can be started.
- A process's parent is the task that started it, even if the process enters another namespace. When a task ends or enters another namespace, its running children go to the first process of the one that it leaves. So do its reports, in their order and ahead of any on the task itself.
- Entering one's own namespace hands nothing over. A supervisor that enters another is still a supervisor there.
- What counts is whether the parent is a supervisor when the child ends, and not when it started.
- The process that `exit` or `kill` names is `:exited` or `:killed`. All that end with it are `:torn_down`, even the first processes of namespaces inside. One parent's reports from one call join lowest `pid` first.
- A killer is translated when the report is taken, and is `:outside` if the supervisor has no number for it. If it has ended, even by killing itself, it's `:ended` with the number that it had in the supervisor's namespace at the kill, or `:outside` if it had none. One that has since entered that namespace, and is still running, is `:process`.
- A report holds the child's numbers in its parent's namespace and the enclosing ones. They count toward `max_pid` for `enter` as they do for a spawn.
- A new namespace starts with a copy of the enclosing one's host name, unless it's given one. Any task may rename its own namespace. A name that's given may be any text of up to 255 bytes, and one that's inherited is never refused.
- A clock offset is measured from the enclosing namespace's clock, and is fixed when the namespace is made.
- The root's clock starts at 1970, moves only when it's set, and may be set back. A time over 2^58 microseconds (about 9,000 years) from 1970 is refused, and so is a clock that far from the root's.
- A message is translated when it's received. If its sender has ended, it's from `:ended` with the number that the receiver had for the sender when it was sent. If there was none, or the receiver has since entered another namespace, it's from `:outside`.
- A process's unread messages are dropped when it ends. Those that it sent are still delivered.
- Only a message's receiver may use its return address, which may lead outside its namespace. It works any number of times, even after an `enter`, until either task ends or neither can see the other. Then `reply` is refused with `no_such_process`, but mail that's already waiting is still delivered.
- A new namespace's `max_mail` and `max_incoming` are each 65,536 unless they're given, and may be 0. The root has no such limits.
- A message, by `send` or `reply`, counts toward the `max_mail` of each namespace that its sender was in when it was sent, wherever it waits. It counts toward the `max_incoming` of each one that its receiver was in then, and its sender wasn't. It stops counting when it's received or dropped. Its sender's end, or an `enter` by either task, changes nothing.
- If a namespace ends while its messages wait outside it, they still count against the enclosing namespaces, and never against one that's made later.
