# Notes

## Rules that must always hold
1. A new request covers every comparable run, under any of my names. Only `since` can set a success
   aside.
   - It's never below the peak of a run that succeeded.
   - It's above any amount at which a run was killed.
   - Memory is never below what a node may have held, given the queues' nodes. If my tasks count as
     evenly spread, those of a run that had another number are taken to be too.
   - `--mem-per-cpu` covers each task of a run's numbered steps, up to what that run had per CPU.
2. A resource that I recently ran out of, under any of my names, is never reduced, even if I set
   that run aside. A run that I set aside has no other effect on my requests.
3. After a cut in time, my warning signal never comes before the peak of a comparable run.
4. With too little history, my script doesn't change.
5. My commands, comments and other options stay exactly as I wrote them, and my requests stay in my
   units.
6. A script with enough history ends up fitting the queue that it's in, or else is refused.
7. My script is never left half written.
8. A run with an unfinished step of my own, or on a GPU model that's known not to be mine, never
   counts as a success for my script.
9. `--min-cut` never holds back a raise, and never makes my request smaller than it would be
   without it.
10. If I leave my number of nodes to Slurm, I'm never moved to a queue where more of my tasks fit on
    a node if I use `--mem`, or where fewer do if I use `--mem-per-cpu`. Both queues are judged at
    the amount that the new one would grant, even if `--min-cut` keeps a larger one.

## Other rules
**Runs**
- A damaged row anywhere refuses the whole history, since it could be the one with the peak. So does
  a last row with no newline.
- A job with no `--job-name` has its file's name. If a script leaves the number of nodes to Slurm,
  runs on any number are comparable.
- Without `gres/gpu`, a run's GPUs are the sum of its models' counts. A script's models are those in
  all of its GPU options together. In either, a model with a count of 0 isn't named.
- The `extern` step only spoils a success if it failed, timed out or ran out of memory.
- A comparable run raises the peak even if it didn't succeed.
- A run whose memory wasn't measured says nothing about memory. If only some of its steps were, they
  raise the peak, but it doesn't count as a success for memory. That ignores the `extern` step, and
  any that took less than a second.
- A recent kill forbids a cut even if that run had other CPUs, nodes or GPUs. The 30th day still
  counts as recent, and so does a date in the future.
- A run that ran out of memory in several steps is dated by the last of them to end.
- A run that's listed twice counts once, with any kill or dead step that either listing shows, even
  if one was made while it was running. But if it's listed as running for longer than it took, it
  was requeued, and that's another run. Each task of an array is a run.

**`#JOBTRIM` lines**
- `#JOBTRIM` has to be a word of its own, so `#JOBTRIMMED` is just a comment. Blanks separate words,
  quotes mean nothing, and a word that starts with `#` begins a comment.
- Repeated `like` and `skip` lines add up, and the last `since` counts.
- A missing or unknown keyword, a missing value, a bad job number, or anything but one real date
  after any `since` refuses the script. Patterns and numbers that match no run are fine.
- `since` never sets aside a run whose `End` isn't a date.
- A job number is digits, or two lots of them with `_` between. It's compared as sacct writes it.
- A run that's set aside isn't among those that "had other CPUs". If it ran out recently, it's still
  named as the reason for no cut.
- The report's `runs:` line counts runs in any state, and those set aside on any hardware. Neither
  it nor a hint is written into the script.
- A run with another job name is cited as `job 4138 of align_s2`, with any control characters in
  the name replaced.
- A script with none of these lines gets a hint if it has fewer than `--min-runs` comparable
  successes, and would have that many with `like` and its name, with `*` for each stretch of digits.
  The name has to start with an ASCII letter, and have no blank.

**Memory**
- sacct only gives a step's largest task. So a node's peak is estimated as that times the tasks on
  a node, added up over steps that overlap. Comments show the estimate as "up to". It limits a cut,
  and a raise covers it, but only the largest task causes a raise.
- No node counts as having held more than the whole run's limit, unless one task alone was over
  that. If the job asked for several nodes, the same goes for a node's share of that limit, but only
  if a step ran a task on each CPU and those divide evenly among the nodes.
- For `--mem-per-cpu`, the "up to" peak includes what rule 1 asks for each task. What a run had per
  CPU is ReqTRES's `mem` divided by its `cpu`, and there's no such limit without a `mem`.
- Tasks count as evenly spread if the script has one for each node, or fills each node to its
  `--ntasks-per-node`. They also do if they divide evenly among its `--nodes`, and no listed queue
  that allows that many nodes, open or not, has the CPUs for one more task on a node. Otherwise
  `--mem` has to cover a node that had all but one task for each other node, and `--mem-per-cpu` a
  node that had just one task.
- If `--mem` is used and the number of nodes is left to Slurm, successes that were spread over
  several nodes don't count as enough history, since next time the tasks may share one.

**Scripts**
- As in sbatch, `#SBATCH` lines after the first command are ignored, and the last of a repeated
  option counts. `#JOBTRIM` lines there are ignored too.
- The value of `--comment`, `--wrap`, `--output`, `--error`, `--input` or `--chdir` is never taken
  for an option, even if it looks like one.
- Time and memory are judged separately, so one may change while the other lacks history.
- The author's unit is kept however coarse it is, so `--mem=1T` is never trimmed.
- A missing request isn't added. An unlimited time, a time with `--time-min`, `--mem=0`,
  `--mem-per-gpu` and a `--mem-per-cpu` with `--exclusive` are left alone.
- Heterogeneous jobs, ranges of nodes and unlisted queues are refused. So are `--cpus-per-gpu`,
  `--ntasks-per-gpu`, `--gpus-per-socket`, `--tres-per-task`, `--mincpus` and `--nodefile`.
- A script that's refused for a link's name is reported under each name that it was given by. Only
  the links on the command line count, and in a chain of them, only the first name and the file's.
  A link to a pipe, as /dev/stdin may be, doesn't count.
- A script is refused if quotes or a backslash hide the name of an option that matters here, or if
  the seconds of its `--signal` aren't plain digits, even if its time would be left alone.
- A script needs `--ntasks` or `--ntasks-per-node` if Slurm would otherwise count its tasks from
  sockets, cores, GPUs or a list of nodes.
- A new comment replaces jobtrim's earlier one on the same subject.
- If a time, new or kept, less its signal's lead, is below the peak that's shown, its remark ends
  with `; --signal comes before the peak`. Otherwise, with a `--signal`, it ends with
  `; allows for --signal` when the time is cut, or stays with no other reason given.
- `--min-cut` judges the amount that the chosen queue would grant. If it keeps a request, that's the
  only reason given. A small cut that's made to fit the queue is reported like any other cut.
- Counts of runs are written without commas, in the report and in comments.
- If `--headroom` is over 50, killed runs get that much too.

**Queues**
- A job stays in its queue if that's closed or is a list, if its time or memory is left alone as
  above, or if it asks for GPUs or other `--gres`, a constraint, a QOS, a reservation, a cluster,
  particular nodes, local disk or exclusive use. In a list, it has to fit every queue.
- A job with enough history moves to an earlier queue that fits even if its requests don't change.
- For rule 10, the tasks that fit on a node are at most all of the script's. They're counted by
  CPUs, and with `--mem-per-cpu` by memory too. A script with `--nodes`, `--ntasks-per-node` or just
  one task doesn't leave its nodes to Slurm. If the rule bars every queue that has room, the script
  is left alone, and that's reported.
- If no queue has room for all the headroom, the one that falls least short is chosen. If none has
  room for the peak, and in a cut for the signal's lead too, the whole script is left alone and
  reported.
- A signal's lead can rule out a queue that the job would have been cut to fit. It's then sized for
  another, where it gets any raise that its runs call for.
