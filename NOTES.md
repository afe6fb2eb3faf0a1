# Notes

## Open questions
- **What does entering a view do?** In Linux it affects only the caller's later children. SPEC.md says that tasks enter, so here the task itself moves in, for good, and keeps its outer numbers.
- **May a message travel outward?** A task can't name anything outside its namespace, so it can't start a conversation there. Here it may reply to a message that came from outside, without learning the sender's number.

## Rules that must always hold
1. A task can name only processes in its own namespace, or in those nested below it.
2. A number means one process, and translating it outward and back returns the same number.
3. A spawn that fails at any level leaves no number reserved at any other.
4. Ending a namespace's first process ends everything inside it, and nothing outside it.
5. A message reaches only the process that it was sent to, and is never credited to the wrong sender.
6. One team's host name and clock never change another's, and a translated time is the same instant.
7. Translating a known task's number takes constant time.
