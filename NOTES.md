# Notes

## Open questions about the spec
- **May a task be cut into more than two pieces?** The spec names "an urgent first piece and a remainder", so it may not. A task that would need the spare time of three cores gets no plan.
- **Which core pays for a migration?** The spec doesn't say. The receiving core does, once for each job, before it resumes the work.
- **May a deadline be later than the period?** The spec doesn't mention deadlines. One may be earlier, but not later, since the next job's first piece could then run beside this job's remainder.
- **Should a timeline that would take hours be refused?** The spec sets no limit, so any `--until` is simulated. README.md's Speed section says which are slow. The alternative is a limit on the jobs that are simulated.
- **Should it say when more effort can't help?** It gives up with 3, and suggests a larger `--effort`, even if the test would have to look beyond 4 × 10^18 ticks. The alternative is a message of its own.
- **Are two names that look alike the same?** They're compared byte by byte, so `é` spelled in two ways is two tasks.

## Rules that must always hold
1. Every core in a plan that I'm given passes the demand test: it never has more work due than it has had time for.
2. A split task's pieces add up exactly to its cost, plus the migration overhead that I declared.
3. The pieces of a split task are on different cores, and never run at the same time.
4. A task is split only when no core can take it whole.
5. Each of my tasks is in the plan exactly once, and only on cores that I have.
6. In the timeline, every job gets all of its time, migration included, between its release and its deadline.
7. Whichever line endings my file has, I get the same answer, and every task in it is counted.
8. I'm told that the tasks need more time than the cores have exactly when their load is more than the cores, with no rounding.

## Other rules that a user would notice
- Tasks are placed in order of cost over deadline, largest first, with ties in the file's order. Each goes on the lowest-numbered core that's shown to take it. Cores and jobs are numbered from 0.
- A leftover's first piece is the longest that a core is shown to take, provided that another core can take the remainder. That search starts at 2,000 checkpoints for each test, and only tries harder if it finds no split. So a first piece may be a little shorter than it could be.
- If a leftover couldn't be split even if every undecided test passed, there's no plan. The command doesn't give up, or try harder.
- A core whose demand test is undecided is passed over. If no other core takes the task whole, the command gives up, and doesn't split it. A test is also undecided if it would have to look beyond 4 × 10^18 ticks.
- The demand test assumes that all of a core's pieces can be released together. It gives no credit for a remainder's offset.
- Each piece has at least one tick of the task's own work. A task whose cost and overhead together exceed its deadline is never split.
- Preempting a job on its own core costs nothing, and nor does starting the next job back on the first core.
- In the timeline, every task is first released at 0, and every job takes its full cost. Equal deadlines go to the job that was released first, and then to the earlier row of the table.
- A task's name is one word, and is used once. A cost above the deadline is bad input. A file with no tasks gets an empty plan.
- When there's no plan, nothing goes to standard output. The message names the first task that couldn't be placed, unless the load is more than the cores.
