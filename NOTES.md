# Notes

## Open questions
- **What does entering a view do?** In Linux it affects only the caller's later children. SPEC.md says that tasks enter, so here the task itself moves in, for good, and keeps its outer numbers.
- **May a message travel outward?** A task can't name anything outside its namespace, so it can't start a conversation there. Here it may reply to a message that came from outside, without learning the sender's number. An address outlasts `enter`, so two tasks that once shared a namespace can go on talking from different teams.
- **Should a machine refuse another machine's Task?** SPEC.md speaks of one machine, and here nothing checks, so `b.exit(a_task)` can end a team on `b`. To check, each machine would need an id, either from its caller or from a Random port that every importer has to grant, and machines couldn't be copied.
- **Should one team be kept from using up the machine?** SPEC.md sets no limits. Here a team's default `max_pid` is the same as the root's, so it can take every number, and it can fill memory by nesting deeply or by sending mail that isn't read. The alternative is a lower default for teams, and options that limit depth (Linux allows 32) and inboxes.

## Rules that must always hold
1. A task can name only processes in its own namespace, or in those nested below it.
2. A number means one process, and translating it outward and back returns the same number.
3. A spawn that fails at any level leaves no number reserved at any other.
4. Ending a namespace's first process ends everything inside it, and nothing outside it.
5. A message reaches only the process that it was sent to, and is never credited to the wrong sender.
6. One team's host name and clock never change another's, and a translated time is the same instant.
7. Translating a known task's number takes constant time.
8. A machine's memory follows the most that it has held at once, and not the sum of each team's busiest moment. It doesn't grow as processes, namespaces and mail come and go, apart from the index of numbers that README.md describes.
9. A call doesn't get slower because more processes have come and gone.

## Other rules
- A namespace hands out numbers in rising order, skips those in use, and starts over after `max_pid`. Its first process is always 1.
- If several levels are full, the failure names the outermost.
- A first process can't be killed from inside its namespace, even by itself, though it may exit. It can't enter another namespace.
- When the root's first process exits, every task ends, and no more can be started.
- Processes have no parents once they've started. One that ends leaves no zombie, tells nobody, and takes its children with it only if it's a first process.
- A new namespace starts with a copy of the enclosing one's host name, unless it's given one. Any task may rename its own namespace, to any text.
- A clock offset is measured from the enclosing namespace's clock, and is fixed when the namespace is made.
- The root's clock starts at 1970, moves only when it's set, and may be set back. A time over 2^58 microseconds (about 9,000 years) from 1970 is refused, and so is a clock that far from the root's.
- A message is translated when it's received. If its sender has ended, it's from `:ended` with the number that the receiver had for the sender when it was sent. If there was none, or the receiver has since entered another namespace, it's from `:outside`.
- A process's unread messages are dropped when it ends. Those that it sent are still delivered.
- Only a message's receiver may use its return address. It works any number of times until either task ends, even if they enter other namespaces.
