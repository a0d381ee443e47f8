# Reviews

These have since been fixed, and the other points stand:
- Of the first review: bugs 1 and 2, `--mem-per-cpu` for steps that run side by side, a GPU's model,
  and the two questions on `--min-cut`.
- Of the second: bugs 1 and 3, and bug 2 for `--mem`. Its raise of `--mem-per-cpu` is as it was.

## 2027-01-07, at 33c684e

Four bugs, all seen in the built program. The first three make a wrong cut without warning. The
histories are written by hand, since there's no Slurm here. What's said of how Slurm records things
is from knowledge of it, and wasn't checked on a cluster.

Unless it says otherwise, each case uses example/queues.csv, `--today 2027-01-07`, the heading row
of example/history.txt, and a script with `#SBATCH -J a -t 24:00:00 --mem=64G`. "Three runs" means
the rows that are shown, and the same again as jobs 2 and 3.

### Bugs

**1. A run whose work died counts as a success, if the step is CANCELLED or NODE_FAIL.** Three runs:

    1|a|ann|COMPLETED|2026-12-20T12:00:00|00:00:40|1-00:00:00|cpu=1,mem=64G,node=1||1|
    1.batch|batch||COMPLETED|2026-12-20T12:00:00|00:00:40|||1|1|5120K
    1.0|x||CANCELLED|2026-12-20T11:59:50|00:00:30|||1|1|20480K

Slurm shows a step that a signal killed, as in a segfault, as CANCELLED. The job is still COMPLETED
if the script ends with something like `echo done`.
- Right: no change, for too little history, as when the step is FAILED. NOTES.md says "A COMPLETED
  run with a step that died isn't a success, so it can be skipped."
- Got: `time 24:00:00 -> 00:05:00: 3 successful runs` and `memory 64G -> 1G`. It's the same with
  NODE_FAIL or `CANCELLED by 1000`. `#JOBTRIM skip` doesn't set such a run aside either.
- A helper step that's still running when its job ends is CANCELLED too, and the owner may want that
  run to stay a success.

**2. A run on a GPU counts as having none, if ReqTRES only gives the GPU with its model.** A center
that accounts for `gres/gpu:a100` and not for `gres/gpu` has such rows. Three runs:

    1|a|ann|COMPLETED|2026-12-20T12:00:00|00:20:00|1-00:00:00|cpu=1,gres/gpu:a100=1,mem=64G,node=1||1|
    1.batch|batch||COMPLETED|2026-12-20T12:00:00|00:20:00|||1|1|1048576K

- Right: no change, since the script asks for no GPU, and README.md says that a comparable run has
  the script's GPUs. With `-p gpu --gres=gpu:a100:1`, the script should be trimmed.
- Got the reverse. The script with no GPU gets `time 24:00:00 -> 00:25:00`. The one with the GPU gets
  `too little history, 3 runs are needed (3 had other CPUs, nodes or GPUs)`.

**3. Steps that ran together aren't added up, if the clocks went forward during the run.** With
`--min-runs 1` and `TZ=America/New_York`, this run began at 22:00 on the night of the change:

    1|a|ann|COMPLETED|2026-03-08T07:00:00|08:00:00|1-00:00:00|cpu=1,mem=64G,node=1||1|
    1.batch|batch||COMPLETED|2026-03-08T07:00:00|08:00:00|||1|1|10485760K
    1.0|x||COMPLETED|2026-03-07T22:45:00|00:40:00|||1|1|10485760K

- Right: `memory 64G -> 24G`, with `peak up to 20G`, as for the same run a week earlier. Step 0 ran
  during the batch step, so the node may have held 20G (rule 9).
- Got: `memory 64G -> 12G: 1 successful run, peak 10G`.
- A job that was suspended for two hours gets the same wrong answer on any day, since Elapsed leaves
  that time out. Try it with ends of 20:00, 20:00 and 10:45 on one day.

**4. Thousands of copies that share a `like` line take minutes.** Make 5,000 scripts, named
`align_s0` to `align_s4999`, each with `#JOBTRIM like align_s*` and 10 successful runs.
- Right: seconds, since all of them are judged by the same 50,000 runs. Without the line, a dry run
  takes 0.1 s.
- Got: 117 s. It's 15 s for 2,000 scripts and 3 s for 1,000. 10,000 scripts with 2 runs each, which
  is where the hint suggests that line, take 81 s. A few hundred copies are no trouble.

### For the owner to decide
Each was seen, may be deliberate, and could hurt a user.
- **`--mem-per-cpu` is averaged over steps that run side by side.** With `-N 1 -n 8
  --mem-per-cpu=4000M`, one single-task step at 3500M and seven at 100M, it's cut to 700M. That
  covers the node, as README.md says. But where Slurm holds each step to its own CPUs' memory, the
  large step would now be killed.
- **A GPU's model is ignored.** A script with `--gres=gpu:k80:1` is cut from 24:00:00 to 00:25:00 by
  runs with `gres/gpu:a100=1,gres/gpu=1`.
- **A history that stops between two rows** (NOTES.md). If it loses just the last step, which held
  30G, that run is still a success, and 64G is cut to 2G in place of 37G.
- **A limit that wasn't enforced still caps the estimate,** unless one task alone was over it. After
  runs of 8 tasks at up to 3G each under `mem=4G`, a script's 32G is cut to 5G.
- **`#PBS` lines are ignored,** though sbatch reads them. A script with `#PBS -q gpu` and no
  `--partition` is reported as moving from `normal`, and gains `#SBATCH --partition=short`.
- **One array that never started can refuse the whole history.** A row for `9_[1-5]` is passed over if
  it's PENDING or CANCELLED, but if it's DEADLINE, jobtrim exits with 2.
- **The two open questions in NOTES.md** are as described. `--min-cut 10` still cuts 4:10:00 to
  3:55:00 in a move to `short`, and leaves 4:10:00 in a script that's already there, over its limit.

These limits are as README.md gives them, and the owner has already accepted them:
- After a switch from `--mem`, `--mem-per-cpu` is cut to 3G, though a run was killed at 4G a CPU.
- `-N 4 -n 8 -c 12` gets 29G from runs of 96 tasks at 1G, though a node may have held 32G.
- `since` sets aside a requeued job's 9-hour running attempt with its 10-hour first one, and the
  time is cut to 01:15:00.

### Tried, with nothing found
- `--min-cut` at, and just over, the exact percentage, at 100, and with bad values. Kills 30 and 31
  days ago, and in the future. An export given twice, one cut off within a row, and `|` in a name.
- 12,000 generated scripts, each trimmed five times, with every form of time, queue lists, signals,
  kills and `--min-cut`. None panicked, and none changed after the first pass.
- CRLF, bytes that aren't UTF-8, `#SBATCH` and jobtrim's comments in a here-document, a script named
  twice, and eight jobtrims on one file. Folders, pipes, broken links and missing files among good
  scripts. A file keeps its group and attributes, and an unchanged one its date.

## 2027-01-07, at d6b8b69

A second review of the same code, which looked where the first didn't: at moves between queues with
other sizes of node, at raises, and at one script under two names. Five more bugs, all seen in the
built program. Again the histories are written by hand, and nothing was checked on a cluster.

Unless it says otherwise, each case uses example/queues.csv, `--today 2027-01-07`, the heading row
of example/history.txt, and a script with `#SBATCH -J a -t 24:00:00` and the options that are shown.
If those ask for no memory, it has `--mem=64G`. "Three runs" means what it does above.

### Bugs

**1. A move to a queue with another size of node leaves a job too little memory,** if the script
gives `-n` and no `-N`. There's no warning. With `-p bigmem -n 64 --mem-per-cpu=8G`, three runs:

    1|a|ann|COMPLETED|2026-12-20T12:00:00|02:00:00|1-00:00:00|cpu=64,mem=512G,node=1||1|
    1.batch|batch||COMPLETED|2026-12-20T12:00:00|02:00:00|||1|1|100G

- Right: the job can still get 100G on a node, as it can if it stays in `bigmem`. One process used
  that much in every run (rules 1 and 9).
- Got: `memory 8G -> 2G` and `queue bigmem -> short`. A node there has only 64G in all.

It also goes wrong the other way. With `-p normal -n 64 --mem=120G`, three runs:

    1|a|ann|OUT_OF_MEMORY|2026-12-20T12:00:00|02:00:00|1-00:00:00|cpu=64,mem=120G,node=1||2|
    1.batch|batch||OUT_OF_MEMORY|2026-12-20T12:00:00|02:00:00|||1|1|5M
    1.0|x||OUT_OF_MEMORY|2026-12-20T12:00:00|02:00:00|||64|2|3800M

- Right: the tasks get more than the 240G on two nodes that they ran out of, or the script is left
  alone (rules 2 and 3).
- Got: `memory 120G -> 180G` and `queue normal -> bigmem`, which allows one node. So all 64 tasks
  now share 180G. If ReqTRES has `mem=240G,node=2`, they get 234G, which is still less.
- Successes are hurt too. Make those runs COMPLETED at 3G a task, with `mem=240G,node=2`, and give
  `short` 256G and 64 CPUs. The job moves there with `--mem=120G`, for tasks that may need 192G.

**2. A small raise jumps to many times the memory that the whole job had.** With
`-N 2 --ntasks-per-node=16 -c 2 --mem=8G`, three runs in which one task is much the largest:

    1|a|ann|COMPLETED|2026-12-20T12:00:00|02:00:00|1-00:00:00|cpu=64,mem=16G,node=2||2|
    1.batch|batch||COMPLETED|2026-12-20T12:00:00|02:00:00|||1|1|5M
    1.0|x||COMPLETED|2026-12-20T12:00:00|02:00:00|||32|2|7G

- Right: about 9G, and no more than 16G with headroom, since every run succeeded with 16G in all.
  NOTES.md allows a loose estimate here, but says "only the largest task causes a raise". By the
  same runs, a script with `--mem=9G` keeps its 9G.
- Got: `memory 8G -> 113G: 3 successful runs, peak up to 112.1G`.
- With `--mem=32G`, `mem=64G` and a task of 28G, it exits with 1: `no open queue has room for its
  CPUs and 02:00:00 of time and 448.1G of memory`.
- With `-N 2 -n 16 --mem-per-cpu=1G`, `cpu=16` and 16 tasks, 1G becomes 8G, so 16G becomes 128G.

**3. A script that's also named by a link is cut below its own peak.** full.sh has
`#SBATCH -t 24:00:00 --mem=64G` and no `-J`, and quick.sh is a symbolic link to it. Three successes
named `full.sh` took 20:00:00 and 50G, and three named `quick.sh` took 00:10:00 and 1G. Trim
`full.sh quick.sh`, as `*.sh` would.
- Right: the one file covers the runs under both names, or is left alone. Rule 1 says "under any of
  my names", and jobtrim was given both.
- Got: for full.sh, the report says `time stays 24:00:00`, `memory 64G -> 60G` and `queue stays
  normal`. But quick.sh is trimmed next, and full.sh ends up with `-t 00:15:00 --mem=2G`, in `short`.

**4. A `|` in an extra column silently loses a run.** README.md's command has no extra columns, but
they're accepted. Put `Constraints` after `JobName`, empty for three successes of 02:00:00, and add:

    4|a|intel|amd|ann|COMPLETED|2026-12-20T12:00:00|20:00:00|1-00:00:00|cpu=1,mem=64G,node=1||1|
    4.batch|batch|||COMPLETED|2026-12-20T12:00:00|20:00:00|||1|1|1G

- Right: `time stays 24:00:00`, as when the constraint is just `intel`. Or else the history is
  refused, as it is when that column comes first or last.
- Got: `time 24:00:00 -> 02:25:00: 3 successful runs`. It's the same if the column is just before
  `JobName`, or with `--user ann` just after `User`.

**5. Thousands of copies that share a job name take minutes.** This is like the first review's bug
4, but needs no `like` line. Make 5,000 scripts that all have `-J a`, and 50,000 successful runs.
- Right: seconds, since all of them are judged by the same runs. One script takes 0.2 s.
- Got: 241 s for a dry run, and 51 s for 1,000 scripts.

### For the owner to decide
Each was seen, may be deliberate, and could hurt a user.
- **An array is judged by its first tasks to finish.** If three ended in 5 seconds, and 97 have been
  running for 10 minutes with no MaxRSS yet, the script is cut to 00:15:00 and 1G.
- **Only TIMEOUT and OUT_OF_MEMORY count as running out.** With `--signal=B:TERM@120`, a run that
  FAILED yesterday at 03:58:00 of its 04:00:00 doesn't stop a cut to 04:50:00. Nor does one that was
  `CANCELLED by 0` at 8300M of its 8G stop a cut to 10G.
- **Some ways to ask for a GPU are read as none.** With `--gres=shard:1`, `--gres=gres/gpu:1` or
  `--gres=gpu=1`, a script is cut by runs that had no GPU. Runs with `gres/shard=1` cut a script
  that asks for none. Which of these sbatch takes may depend on its version.
- **A command that repeats a request gets no warning.** Above `srun --mem=60G x`, 64G is cut to 2G.
- **`--account` and `--prefer` don't keep a job in its queue,** though an account may be barred from
  the new one.
- **Exports made in two time zones count each run twice.** Two runs count as four, and allow a cut.
- **`mem=32768` in ReqTRES, with no unit, is read as bytes.** An old kill at that limit is shown as
  `killed at 32K`, and 64G is cut to 2G. This only matters if a center's sacct writes megabytes so.
- **`#SBATCH HetJob` isn't refused** as `hetjob` is. The two parts are trimmed as one job.

### Tried, with nothing found
- 40,000 randomly damaged scripts and 5,000 damaged histories, in dry runs. None panicked.
- A million runs (4 s), runs with 40,000 steps, and scripts with 3 million lines or 100M of binary
  data, which were kept byte for byte. Hints for 20,000 numbered copies take 16 s.
- Nine spellings of `TZ`. File names that are 253 bytes long, aren't UTF-8, or have a blank. A script
  from a pipe, and the history or the queue limits given as a script.
- Queue limits with a byte-order mark, CRLF or blank lines, and ones that are empty or cut short.
  A history with CRLF. Quoted and shortened options.
