# jobtrim

jobtrim is for people who run batch jobs on a Slurm cluster. A script that was copied from an old
one often asks for far more time and memory than it needs, and so waits longer to start. jobtrim
adjusts those requests to suit the script's past runs, and picks a queue that fits. It keeps your
units, leaves a comment with the evidence, and doesn't touch your commands.

## Try it

Build it, and make a dry run on the example:

    stet build
    tmp/main --dry-run --history example/history.txt --queues example/queues.csv example/align.sh

It prints this report, and then a diff of the script:

    example/align.sh: would change
      time 5-00:00:00 -> 0-03:15:00: 3 successful runs, peak 02:41:37 (job 4138)
      memory 120G -> 14G: 3 successful runs, peak 11.2G (job 4138)
      queue long -> short: the best fit for these requests

Without `--dry-run`, the script is rewritten in place, and its requests become:

    #SBATCH --partition=short
    #SBATCH --cpus-per-task=8
    #SBATCH --time=0-03:15:00  # copied from Sam
    #SBATCH --mem=14G
    # jobtrim: time 5-00:00:00 -> 0-03:15:00: 3 successful runs, peak 02:41:37 (job 4138)
    # jobtrim: memory 120G -> 14G: 3 successful runs, peak 11.2G (job 4138)
    # jobtrim: queue long -> short: the best fit for these requests

## Trim your own scripts

**First, export your history** on the cluster. Every run in it counts, so start it after the last
big change to your program or its data.

    sacct --parsable2 --noconvert --starttime now-90days \
      --format JobID,JobName,User,State,End,Elapsed,Timelimit,ReqTRES,NTasks,NNodes,MaxRSS > history.txt

**Next, write down your center's queue limits** in a CSV file like
[example/queues.csv](example/queues.csv), with the most preferred queue first and a `*` after the
default one. Jobs are only moved between queues that are `open`, so say `no` for those with special
hardware or owners. List every queue, with the CPUs of its largest node, since those decide how many
tasks a node may have held.

**Then look at the changes, and make them.** Read the [limits](#limits) before you rely on a cut.

    tmp/main --dry-run --history history.txt --queues queues.csv *.sh
    tmp/main --history history.txt --queues queues.csv *.sh

A history with several people's runs is refused unless `--user` picks one. `--help` lists the other
options.

jobtrim exits with 1 if a script couldn't be read, saved or fitted to a queue, after doing the
others. It exits with 2, and changes nothing, if an option, the history, the queue limits or the
time zone are wrong.

## How it decides

- A run is **comparable** if it has the script's job name or matches a `like`, has its CPUs, nodes
  and GPUs, and isn't set aside.
- If a run and a script both name **GPU models,** they have to name the same ones, ignoring case.
  If either names none, the count alone decides.
- A run **succeeded** if it and all of its steps are COMPLETED, apart from Slurm's own `extern`.
- A request becomes the **highest peak plus 20%**, whether that's a cut or a raise. It's rounded up
  to 5 minutes or 100M, or to your own unit if that's larger.
- A cut in time also leaves the lead of any **`--signal`**, before it's rounded. That's the seconds
  after the `@`, or else 60, and 60 more since Slurm may signal early. It never adds to a raise.
  If a time that's raised or kept has the signal come before the peak, the report says so.
- A **killed run** is a lower bound: the request is at least half again the limit that it hit.
- On **several nodes**, memory has to cover the worst way that Slurm may have spread the tasks. They
  count as evenly spread if the script gives `--nodes`, and no queue's nodes have room for another
  way. Otherwise, giving `--ntasks-per-node` allows closer cuts.
- **`--mem-per-cpu`** also has to cover each task of each `srun` step with that task's own CPUs, up
  to what the run had per CPU. That limits a cut, and never causes a raise.
- A change needs **3 comparable runs** that succeeded or ran out of that resource. A cut needs 3
  that succeeded, and that the resource hasn't run out in the last **30 days**. Time and memory are
  judged separately, so one may change while the other lacks history.
- The job goes to the **first open queue** with room for the new requests. If none has, some of the
  headroom is given up, but never any of the peak, nor any of the lead in a cut.
- If a script **leaves its number of nodes to Slurm,** it isn't moved where more of its tasks fit on
  a node with `--mem`, or where fewer do with `--mem-per-cpu`.

[NOTES.md](NOTES.md) has the finer points.

## Saying which runs are a script's history

Put any of these among the `#SBATCH` lines, before the first command. Copies of the script then
inherit them.

    #JOBTRIM like align_s* pilot
    #JOBTRIM since 2026-12-01
    #JOBTRIM skip 4190 4200_7  # hung

- **`like`:** Runs whose whole name matches a pattern count as the job's own. `*` matches any text,
  and other characters only themselves. The hardware must still match, and `--user` still applies.
- **`since`:** Runs that ended before that day are set aside. One that's still running isn't.
- **`skip`:** Runs with these numbers are set aside, unless they succeeded. `4200` also covers an
  array's tasks, such as `4200_7`.

A run that's set aside has no effect, except that a resource that it recently ran out of isn't cut.
The report counts the runs that are left. If a script has none of these lines and too few successes,
it may suggest a `like` line.

## Leaving out small cuts

With `--min-cut PERCENT`, a request stays as written if it would be cut, after rounding, by less
than that much of its present amount. PERCENT is a whole number from 0 to 100, and 0 by default. The
request gets no new comment and keeps any earlier one, and the report says:

    time stays 3:00:00: 3 successful runs, peak 02:20:00 (job 4138); a cut to 2:50:00 is under 10%

Time and memory are judged separately. Raises are made however small they are, and the job gets the
queue that it would without the option. If nothing is left to change, the script is untouched.

**There's one exception.** A request that's over the chosen queue's limit gets its cut, however
small, even if nothing else changes. So 4:10:00 is cut to 3:55:00 in a queue that allows 4:00:00.

## Limits

None of jobtrim's test data comes from a real cluster, and these limits weren't checked on one.

### Limits that can get a job killed

**Slurm may place the tasks in another way.**
- If a script leaves its number of nodes to Slurm, its tasks may be spread differently next time,
  even in the same queue. jobtrim only compares how many fit on the queues' nodes.
- It compares them before `--min-cut` keeps a request. With `--min-cut 20`, `-n 2 --mem-per-cpu=34G`
  can keep its 34G and move to 64G nodes. Only one task fits on such a node, so a process that needs
  50G would be killed. Giving `--nodes=1` avoids this.

**A run's memory is estimated from its steps, and the estimate can be too low.**
- If the script's tasks count as evenly spread, so do those of a comparable run with another number
  of tasks, and of a step that ran only some. For `-N 4 -n 8 -c 12`, a run with `-N 4 -n 96` is
  comparable, and may have had 32 tasks on a node where 24 are counted.
- Steps that ran together may not be added up, if the job was suspended or the clocks went forward
  during the run.
- A run's limit caps the estimate even if it wasn't enforced, unless one task alone was over it.
  After runs of 8 tasks at 3G each under a limit of 4G, a script's 32G is cut to 5G.

**A kill can be missed or misread.**
- Only TIMEOUT and OUT_OF_MEMORY count as running out. A run that FAILED at its warning signal, or
  was CANCELLED for using too much memory, raises the peak but doesn't forbid a cut.
- The history doesn't say whether a run asked by `--mem` or by `--mem-per-cpu`, so it's taken to
  have asked as the script does now. If you've switched since, its limit may be read too low. A run
  with `-n 8` that was killed on two nodes at `--mem=16G` had 4G a CPU, but is read as 2G.
- A limit with no unit in ReqTRES, such as `mem=32768`, is read as bytes.

**The history can mislead.**
- One that stops between two rows can't be told from a complete one, and may have lost the peak.
- If you add a column to sacct's format, a `|` in it, as in the constraint `intel|amd`, can lose
  that run without warning.
- Exports that were made in two time zones count each run twice, so too few runs may allow a cut.
- An array that's still running is judged by its first tasks to finish, and by what the others have
  used so far.

**A script can be cut by runs that did other work, or had other hardware.**
- Scripts with the same job name and hardware are the same job, whatever their commands.
- `#JOBTRIM` lines are taken on trust. jobtrim can't tell whether the runs that you name did the
  same work, or whether what went wrong in those that you set aside has been fixed.
- Until a requeued job has run longer than its first attempt did, it can't be told from that
  attempt, so `since` may set both aside.
- If a run or the script names no GPU model, runs on a faster GPU may cut a script that next gets a
  slower one.
- `--gres=shard:1`, `--gres=gres/gpu:1` and `--gres=gpu=1` are read as no GPU, and so is a run's
  `gres/shard=1`.

**Some of a script is overlooked.**
- There's no warning if a command repeats a request. Memory may be cut to 2G above
  `srun --mem=60G`.
- `#SBATCH HetJob` isn't refused as `hetjob` is, so its parts are trimmed as one job.

### Other limits

- `#PBS` lines are ignored, though sbatch reads them. A script with `#PBS -q gpu` is taken to be in
  the default queue, and may gain a `--partition` for another.
- `--account` and `--prefer` don't keep a job in its queue, though an account may be barred from the
  new one.
- A raise of `--mem-per-cpu` on several nodes can be far too large. After one task of 7G,
  `-N 2 -n 16 --mem-per-cpu=1G` gets 8G, so a job that succeeded with 16G asks for 128G.
- A canceled helper step spoils a success, since sacct shows a crash in the same way. If you run a
  monitor as a step, have it exit before the script does.
- An array that never started is passed over if it's PENDING or CANCELLED. In another state, such as
  DEADLINE, its row refuses the whole history.
- Thousands of scripts that share a job name or a `like` line take minutes.
- A script with no `--job-name` is refused if it's given by a symbolic link whose name isn't its
  file's, since Slurm takes each name for another job. The file stays untouched, even if it's also
  given by its own name, and a dry run refuses it too.
- A rewrite replaces the file, so other hard links to it keep the old text.
- If the report can't be written, scripts may already have been saved.

## What's proved, and what isn't

The proofs start from what was read: the runs in the history, the queue limits, and the options and
`#JOBTRIM` lines in a script. They end at the bytes that are handed over to be saved.
[src/rules.stet](src/rules.stet) and [src/header_rules.stet](src/header_rules.stet) have the exact
terms.

So a rule holds for the runs as they were read. Whether a run succeeded, what hardware it had and
how much memory it used are only tested. The [limits](#limits) say where those can be wrong.

**These are proved of the requests:**
- A script that's saved was judged by all of your runs in the history, and by nobody else's.
- A new request is never below the peak of a comparable run, under the job's own name or any that a
  `like` matches. No `skip` lets it go below the peak of a success. Only `since` can.
- A new `--mem-per-cpu` covers that peak once it's multiplied by a node's CPUs. Multiplied by
  `--cpus-per-task`, it also covers the largest task of each comparable run's numbered steps, or
  else it's at least what that run had per CPU. Finding that task and that limit is only tested.
- A new memory request also covers the worst way that a run's tasks may have been spread over its
  nodes. That's unless the script calls for an even spread, or no listed queue has room for any
  other. Then every comparable run is taken to have been evenly spread.
- A new request is above any limit at which a comparable run was killed. That run is taken to have
  asked for memory in the way that the script does now.
- After a cut in time, a `--signal` never comes before the peak of a comparable run, and it comes
  after any limit at which one was killed.
- A resource that recently ran out is never reduced, under any of the job's names, and even if that
  run is set aside.
- A request only changes if 3 comparable runs (or `--min-runs`) succeeded or ran out of that
  resource, and is only cut if that many succeeded. For memory, a success has to have been measured
  in full. If neither request has that history, the script doesn't change by a byte.
- If either request has that history and the script isn't refused, its queue has room for each
  request that jobtrim can adjust. If it lists several queues, each of them has. That's with its
  tasks spread as thinly as the script allows.

**These are proved of the rest of the script:**
- Everything from the script's first command onward is kept byte for byte.
- Above that, the `#!` line stays first, and your comments and other options are kept in order. Only
  the values of the time, memory and queue change, and only a `--partition` line is added. Any line
  that starts with `# jobtrim: ` and has ` -> ` in it is taken for jobtrim's, and may be removed.
- A dry run writes no file.

**These are proved in part.** They hold of what jobtrim works out along the way. That the saved
script follows suit is only tested.
- A run that's set aside has no effect on the amount that jobtrim aims for, or on the least that it
  would accept to fit a queue, except to forbid a cut if it recently ran out. That it has no other
  effect on the choice of a queue is only tested.
- A script that leaves its number of nodes to Slurm is never moved where more of its tasks fit on a
  node with `--mem`, or fewer with `--mem-per-cpu`. That's at the amount that the new queue grants,
  and not at a larger one that `--min-cut` keeps.
- `--min-cut` never changes the choice of a queue, holds back a raise or makes a request smaller. It
  holds back every cut that's under the percentage, unless the script needs that cut to fit its
  queue. It holds back no other cut, and none at 0.

**These are checked on every rewrite,** before it's saved. The proofs rely on these checks, and if
one fails, jobtrim stops and leaves the script as it was:
- The new script reads back as the same job, with the planned requests and queue, in your units.
- No command has been added to the header, and no new value or comment runs over its line.

**These are only tested:**
- The three kinds of file are read correctly. That includes which runs succeeded or were killed,
  when they ended, the estimate of a node's memory from its steps, that a run listed twice counts
  once, which words in a script are its options, what hardware and lead those ask for, and what its
  `#JOBTRIM` lines say.
- A script is refused if a link gives it a second name.
- Today's date is the local one, if `--today` isn't given.
- A script is trimmed at all, with the right headroom, and goes to the right queue.
- The comments and the report are right, including the count of runs, the hint and the warning of a
  signal that comes before the peak.
- A crash or a second jobtrim never leaves a script half written.

Generated scripts and histories are taken from text to text, and compared with a model. They have
`--mem` or `--mem-per-cpu`, several tasks, nodes and steps, unevenly filled nodes, steps that
weren't measured, GPUs, signals, `#JOBTRIM` lines, `--min-cut`, and each form of time and memory.
The model is in [src/trim/model.tests](src/trim/model.tests).
