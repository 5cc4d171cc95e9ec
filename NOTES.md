# Notes

## Open questions about the spec
- **May a task be cut into more than two pieces?** The spec names "an urgent first piece and a remainder", so it may not. A task that would need the spare time of three cores gets no plan.
- **Which core pays for a migration?** The spec doesn't say. The receiving core does, once for each job, before it resumes the work.
- **May a deadline be later than the period?** The spec doesn't mention deadlines. One may be earlier, but not later, since the next job's first piece could then run beside this job's remainder.

## Rules that must always hold
1. Every core in a plan that I'm given passes the demand test: it never has more work due than it has had time for.
2. A split task's pieces add up exactly to its cost, plus the migration overhead that I declared.
3. The pieces of a split task are on different cores, and never run at the same time.
4. A task is split only when no core can take it whole.
5. Each of my tasks is in the plan exactly once, and only on cores that I have.
6. In the timeline, every job gets all of its time, migration included, between its release and its deadline.
