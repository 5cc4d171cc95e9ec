# Notes

## Open questions about the spec
None.

## Rules that must always hold
1. Every core in a plan that I'm given is shown to pass the demand test, even if its tasks are pinned: it never has more work due than it has had time for.
2. A split task's pieces add up exactly to its cost, plus the migration overhead that I declared, once for each move.
3. The pieces of a split task are all on different cores, and never run at the same time.
4. A task is split only when no core can take it whole.
5. Each of my tasks is in the plan exactly once, and only on cores that I have. A pinned task is whole, and on the core that I named.
6. In the timeline, every job gets all of its time, migration included, between its release and its deadline.
7. Whichever line endings my file has, I get the same answer, and every task in it is counted. A comment never hides one, even behind U+000B, U+000C, U+0085, U+2028 or U+2029.
8. I'm told that the tasks need more time than the cores have exactly when their load is more than the cores, with no rounding.
9. No task has more pieces than `--pieces` allows, and allowing more never loses or changes a plan that I had.
10. I'm told of the same mistake, at the same line, however my input is cut up on its way in.

## Other rules that a user would notice
- In the first order, tasks of equal density keep the file's order. In the second, tasks of equal period keep the first order. A try splits its leftovers in the order that it packed in.
- A split in two has the longest first piece that a core is shown to take, provided that another core can take the remainder.
- In a longer split, a tie for the longest urgent piece goes to the lowest-numbered core. That piece is never taken back, even if its core was the only one that could have run the remainder.
- Each piece has at least one tick of the task's own work. A task never gets so many pieces that its cost and their overheads together exceed its deadline.
- The search for a split starts at 2,000 checkpoints for each test. It only tries harder if it finds no split, or before it passes over a split in two that's undecided. So an urgent piece may be a little shorter than it could be.
- A leftover may get more pieces when its split in two is still undecided at the full `--effort`. If that fails too, the try has given up.
- If the rules for splitting couldn't split a leftover, however its undecided tests turned out, the try has no room for it. It doesn't give up, or try harder, unless it passed over a split in two that was undecided.
- A core whose demand test is undecided is passed over. If no other core takes the task whole, the try gives up, and doesn't split it. A try that gives up doesn't stop the later ones.
- When there's no plan, nothing goes to standard output. Unless the load is more than the cores, the message names a task. If any try gave up, it's the task of the first that did. Otherwise it's the one at which the first order stopped with the highest limit.
- If a core's pinned tasks leave no plan, the message names the first in the file that isn't shown to fit beside the earlier ones. The exit code is 1, or 3 if that task's test was undecided.
- The demand test assumes that all of a core's pieces can be released together. It gives no credit for a piece's offset.
- Preempting a job on its own core costs nothing, and nor does starting the next job back on the first core.
- In the timeline, every task is first released at 0, jobs are numbered from 0, and every job takes its full cost. Equal deadlines go to the job that was released first, and then to the earlier row of the table.
- No `--until` is refused for being slow.
- A task's name is one word, and is used once. Names are compared byte by byte, so `é` spelled in two ways is two tasks.
- A cost above the deadline is bad input, and so is a deadline that's later than the period. A file with no tasks gets an empty plan.
- A file may begin with one or two byte order marks.
- If a line has several mistakes, a byte that isn't UTF-8 is reported first, and then a line break in its comment. Nothing is read from such a line, so it doesn't count as giving `cores`.
- A pin to a core that I don't have is reported, with its own line, as soon as both it and `cores` have been read. A bad line that comes between them is reported instead.
