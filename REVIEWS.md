# Reviews

## 2027-01-07, at 33c684e

Four bugs, all seen in the built program. The first three make a wrong cut without warning. The
histories are written by hand, since there's no Slurm here. What's said of how Slurm records things
is from knowledge of it, and wasn't checked on a cluster.

Unless it says otherwise, each case uses example/queues.csv, `--today 2027-01-07`, the heading row
of example/history.txt, and a script with `#SBATCH -J a -t 24:00:00 --mem=64G`. "Three runs" means
the rows that are shown, and the same again as jobs 2 and 3.

### Bugs

**1. A run whose work died counts as a success, if the step is CANCELLED or NODE_FAIL.** Three runs:

    1|a|ann|COMPLETED|2026-12-20T12:00:00|00:00:40|1-00:00:00|cpu=1,mem=64G,node=1||1|
    1.batch|batch||COMPLETED|2026-12-20T12:00:00|00:00:40|||1|1|5120K
    1.0|x||CANCELLED|2026-12-20T11:59:50|00:00:30|||1|1|20480K

Slurm shows a step that a signal killed, as in a segfault, as CANCELLED. The job is still COMPLETED
if the script ends with something like `echo done`.
- Right: no change, for too little history, as when the step is FAILED. NOTES.md says "A COMPLETED
  run with a step that died isn't a success, so it can be skipped."
- Got: `time 24:00:00 -> 00:05:00: 3 successful runs` and `memory 64G -> 1G`. It's the same with
  NODE_FAIL or `CANCELLED by 1000`. `#JOBTRIM skip` doesn't set such a run aside either.
- A helper step that's still running when its job ends is CANCELLED too, and the owner may want that
  run to stay a success.

**2. A run on a GPU counts as having none, if ReqTRES only gives the GPU with its model.** A center
that accounts for `gres/gpu:a100` and not for `gres/gpu` has such rows. Three runs:

    1|a|ann|COMPLETED|2026-12-20T12:00:00|00:20:00|1-00:00:00|cpu=1,gres/gpu:a100=1,mem=64G,node=1||1|
    1.batch|batch||COMPLETED|2026-12-20T12:00:00|00:20:00|||1|1|1048576K

- Right: no change, since the script asks for no GPU, and README.md says that a comparable run has
  the script's GPUs. With `-p gpu --gres=gpu:a100:1`, the script should be trimmed.
- Got the reverse. The script with no GPU gets `time 24:00:00 -> 00:25:00`. The one with the GPU gets
  `too little history, 3 runs are needed (3 had other CPUs, nodes or GPUs)`.

**3. Steps that ran together aren't added up, if the clocks went forward during the run.** With
`--min-runs 1` and `TZ=America/New_York`, this run began at 22:00 on the night of the change:

    1|a|ann|COMPLETED|2026-03-08T07:00:00|08:00:00|1-00:00:00|cpu=1,mem=64G,node=1||1|
    1.batch|batch||COMPLETED|2026-03-08T07:00:00|08:00:00|||1|1|10485760K
    1.0|x||COMPLETED|2026-03-07T22:45:00|00:40:00|||1|1|10485760K

- Right: `memory 64G -> 24G`, with `peak up to 20G`, as for the same run a week earlier. Step 0 ran
  during the batch step, so the node may have held 20G (rule 9).
- Got: `memory 64G -> 12G: 1 successful run, peak 10G`.
- A job that was suspended for two hours gets the same wrong answer on any day, since Elapsed leaves
  that time out. Try it with ends of 20:00, 20:00 and 10:45 on one day.

**4. Thousands of copies that share a `like` line take minutes.** Make 5,000 scripts, named
`align_s0` to `align_s4999`, each with `#JOBTRIM like align_s*` and 10 successful runs.
- Right: seconds, since all of them are judged by the same 50,000 runs. Without the line, a dry run
  takes 0.1 s.
- Got: 117 s. It's 15 s for 2,000 scripts and 3 s for 1,000. 10,000 scripts with 2 runs each, which
  is where the hint suggests that line, take 81 s. A few hundred copies are no trouble.

### For the owner to decide
Each was seen, may be deliberate, and could hurt a user.
- **`--mem-per-cpu` is averaged over steps that run side by side.** With `-N 1 -n 8
  --mem-per-cpu=4000M`, one single-task step at 3500M and seven at 100M, it's cut to 700M. That
  covers the node, as README.md says. But where Slurm holds each step to its own CPUs' memory, the
  large step would now be killed.
- **A GPU's model is ignored.** A script with `--gres=gpu:k80:1` is cut from 24:00:00 to 00:25:00 by
  runs with `gres/gpu:a100=1,gres/gpu=1`.
- **A history that stops between two rows** (NOTES.md). If it loses just the last step, which held
  30G, that run is still a success, and 64G is cut to 2G in place of 37G.
- **A limit that wasn't enforced still caps the estimate,** unless one task alone was over it. After
  runs of 8 tasks at up to 3G each under `mem=4G`, a script's 32G is cut to 5G.
- **`#PBS` lines are ignored,** though sbatch reads them. A script with `#PBS -q gpu` and no
  `--partition` is reported as moving from `normal`, and gains `#SBATCH --partition=short`.
- **One array that never started can refuse the whole history.** A row for `9_[1-5]` is passed over if
  it's PENDING or CANCELLED, but if it's DEADLINE, jobtrim exits with 2.
- **The two open questions in NOTES.md** are as described. `--min-cut 10` still cuts 4:10:00 to
  3:55:00 in a move to `short`, and leaves 4:10:00 in a script that's already there, over its limit.

These limits are as README.md gives them, and the owner has already accepted them:
- After a switch from `--mem`, `--mem-per-cpu` is cut to 3G, though a run was killed at 4G a CPU.
- `-N 4 -n 8 -c 12` gets 29G from runs of 96 tasks at 1G, though a node may have held 32G.
- `since` sets aside a requeued job's 9-hour running attempt with its 10-hour first one, and the
  time is cut to 01:15:00.

### Tried, with nothing found
- `--min-cut` at, and just over, the exact percentage, at 100, and with bad values. Kills 30 and 31
  days ago, and in the future. An export given twice, one cut off within a row, and `|` in a name.
- 12,000 generated scripts, each trimmed five times, with every form of time, queue lists, signals,
  kills and `--min-cut`. None panicked, and none changed after the first pass.
- CRLF, bytes that aren't UTF-8, `#SBATCH` and jobtrim's comments in a here-document, a script named
  twice, and eight jobtrims on one file. Folders, pipes, broken links and missing files among good
  scripts. A file keeps its group and attributes, and an unchanged one its date.
