# Notes

## Rules that must always hold
1. A task can name only processes in its own namespace, or in those nested below it.
2. A number means one process, and translating it outward and back returns the same number.
3. A refused call changes nothing, at any level. So a spawn that fails at one level leaves no number reserved at any other.
4. No number is lost. A spawn is refused for want of numbers exactly when, at some level, every number belongs to a running process or is held for a waiting report.
5. Ending a namespace's first process ends everything inside it, and nothing outside it.
6. One team's host name and clock never change another's, and a translated time is the same instant.
7. A message is only sent when one of its two tasks can see the other. It reaches only the process that it was sent to, and is never credited to the wrong sender.
8. A message that could otherwise be sent is refused exactly when it would put a namespace over `max_mail` or `max_incoming`. So what a team sends never uses up the allowance of a team beside it. `check_send` and `check_reply` change nothing, and succeed or are refused exactly as `send` and `reply` would be.
9. Each child that ends while its parent is a supervisor gets exactly one report. Only its parent, or the first process that takes over, can take it. It's dropped only if that first process isn't a supervisor, or the namespace where it waits ends. While it waits, its `pid` goes to no other process in that namespace.
10. A report's `killed_by` is none exactly when the call that ended the child wasn't a `kill`. If it's `:process(pid)`, then that's the supervisor's number for the task that called `kill`, even after a handover. Naming a killer sends no mail and holds no number.
11. A call doesn't get slower because more processes have come and gone, or because a task has more children or reports. Translating a known task's number, `parent_of` and naming a report's killer each take constant time. There are two exceptions: ending or entering may do a little work for each child or report that's handed over or dropped, and the search for a free number may slow a little in a namespace of millions that's all but full.
12. A machine's memory follows the most that it has held at once, and not the sum of each team's busiest moment. It doesn't grow as processes, namespaces, mail and reports come and go, apart from the index of numbers that README.md describes. Naming a killer adds only a fixed amount to each report.
13. No code, limit or name that's given to `exit`, `spawn_namespace` or `set_host_name` stops the host.

## Other rules
These are the ones that neither SPEC.md nor README.md gives.

- A namespace hands out numbers in rising order, skips those in use or held, and starts over after `max_pid`.
- An `enter` needs a free number in each namespace that it passes into, and held numbers count as they do for a spawn.
- `max_depth` may be 0, which allows no namespace but the root.
- Where several refusals apply, these come after all the others, in this order: `too_deep`, `too_much_mail`, `too_much_incoming`, `bad_exit_code`, `bad_limit` and `name_too_long`.
- A first process can't be killed from inside its namespace, even by itself, though it may exit. It can't enter another namespace.
- When the root's first process exits, every task ends, and no more can be started.
- A task that enters another namespace keeps its parent, and a supervisor is still one there. Entering one's own namespace hands nothing over.
- Reports that are handed over keep their order, and come ahead of any on the task that left them. One parent's reports from one call join its queue lowest `pid` first.
- A new namespace starts with a copy of the enclosing one's host name, unless it's given one.
- The root's clock starts at 1970, moves only when it's set, and may be set back. A time over 2^58 microseconds (about 9,000 years) from 1970 is refused, and so is a clock that far from the root's.
- A message is translated when it's received. If its sender has ended, it's from `:ended` with the number that the receiver had for the sender when it was sent. If there was none, or the receiver has since entered another namespace, it's from `:outside`.
- A message that's waiting is still delivered after its sender ends or goes out of sight.
- A return address works any number of times, even after an `enter`, until either task ends or neither can see the other. Then a running task's `reply` is refused with `no_such_process`.
- A message counts toward the `max_mail` of each namespace that its sender was in when it was sent, and the `max_incoming` of each that only its receiver was in. It stops counting when it's received or dropped, and not when its sender ends or either task enters another namespace. If a namespace ends while its messages wait outside it, they still count against the enclosing ones, and never against one that's made later.
