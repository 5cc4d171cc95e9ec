# Notes

## Open questions about the spec
None.

## Rules that must always hold
1. Every core in a plan that I'm given passes the demand test: it never has more work due than it has had time for.
2. A split task's pieces add up exactly to its cost, plus the migration overhead that I declared.
3. The pieces of a split task are on different cores, and never run at the same time.
4. A task is split only when no core can take it whole.
5. Each of my tasks is in the plan exactly once, and only on cores that I have.
6. In the timeline, every job gets all of its time, migration included, between its release and its deadline.
7. Whichever line endings my file has, I get the same answer, and every task in it is counted.
8. I'm told that the tasks need more time than the cores have exactly when their load is more than the cores, with no rounding.

## Other rules that a user would notice
- Tasks are placed in order of cost over deadline, largest first, with ties in the file's order. Each goes on the lowest-numbered core that's shown to take it. Cores and jobs are numbered from 0.
- A leftover's first piece is the longest that a core is shown to take, provided that another core can take the remainder. That search starts at 2,000 checkpoints for each test, and only tries harder if it finds no split. So a first piece may be a little shorter than it could be.
- If a leftover couldn't be split even if every undecided test passed, there's no plan. The command doesn't give up, or try harder.
- A core whose demand test is undecided is passed over. If no other core takes the task whole, the command gives up, and doesn't split it. A test is also undecided if it would have to look beyond 4 × 10^18 ticks. That gets the same message, with its advice of a larger `--effort`.
- The demand test assumes that all of a core's pieces can be released together. It gives no credit for a remainder's offset.
- A split task has two pieces, so a task that would need the spare time of three cores gets no plan.
- The receiving core pays for a migration, once for each job, before it resumes the work.
- Each piece has at least one tick of the task's own work. A task whose cost and overhead together exceed its deadline is never split.
- Preempting a job on its own core costs nothing, and nor does starting the next job back on the first core.
- In the timeline, every task is first released at 0, and every job takes its full cost. Equal deadlines go to the job that was released first, and then to the earlier row of the table.
- No `--until` is refused for being slow.
- A task's name is one word, and is used once. Names are compared byte by byte, so `é` spelled in two ways is two tasks.
- A cost above the deadline is bad input, and so is a deadline that's later than the period. A file with no tasks gets an empty plan.
- When there's no plan, nothing goes to standard output. The message names the first task that couldn't be placed, unless the load is more than the cores.
