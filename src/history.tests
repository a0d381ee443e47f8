import ./sacct { heading }

const today = Date { year: 2027, month: 1, day: 5 }

fn job(state: Str, requested: Str = "cpu=4,mem=1000K,node=1", nodes: Int = 1) -> Text {
  "7|fit|ann|{state}|2027-01-05T12:00:00|02:00:10|02:00:00|{requested}||{nodes}|"
}

fn step(
  max_rss: Str,
  end: Str = "12:00",
  elapsed: Str = "02:00",
  tasks: Int = 1,
  nodes: Int = 1,
  state: Str = "COMPLETED",
) -> Text {
  "7.0|python||{state}|2027-01-05T{end}:00|{elapsed}:00|||{tasks}|{nodes}|{max_rss}"
}

fn runs_of(rows: [Text]) -> List<Run> { read("{heading}\n{rows.join("\n")}\n") }

fn only_run(rows: [Text]) -> Run {
  [run] = runs_of(rows) else panic("the test has one run")
  run
}

fn between(at_least: Amount, at_most: Amount) -> Peak { Peak { at_least, at_most } }

test "a finished job is read with its step" {
  expect only_run([job("COMPLETED", "billing=4,cpu=4,gres/gpu=2,mem=16G,node=1"), step("300K")])
    == Run {
      id: "7",
      name: "fit",
      user: "ann",
      nodes: 1,
      requested_nodes: 1,
      cpus: 4,
      gpus: 2,
      succeeded: true,
      ended: today,
      time: Usage { peak: between(7210, 7210) },
      memory: Memory {
        even: Usage { peak: between(300, 300) },
        largest_srun_task: 300,
        total_limit: 16 << 20,
      },
    }
}

test "a run's GPUs are its total, or else the sum of its models' counts" {
  models = "cpu=4,gres/gpu:V100=2,gres/gpu:a100=1,gres/gpu:k80=0"
  run = only_run([job("COMPLETED", models)])
  expect run.gpus == 3 and run.gpu_models.names == ["a100", "v100"]
  expect only_run([job("COMPLETED", "{models},gres/gpu=4")]).gpus == 4

  damaged = "{models},gres/gpu:t4{each("", "=", "=x", "=-1", "={1 << 56}")}"
  expect runs_of([job("COMPLETED", damaged)]) fails BadHistory { line: 2, .. }
}

test "a killed job records the limit that it hit" {
  expect only_run([job("TIMEOUT")]).time.shortage == Shortage { limit: 7200, date: today }
  expect only_run([job("TIMEOUT").replace("|02:00:00|", "|Partition_Limit|")]).time.shortage?.limit
    == 7210
  expect only_run([job("OUT_OF_MEMORY", "cpu=4,mem=1000K,node=2", 2)]).memory.even.shortage
    == Shortage { limit: 500, date: today }
  expect not only_run([job(each("TIMEOUT", "OUT_OF_MEMORY", "FAILED", "CANCELLED by 5"))]).succeeded
}

test "a job isn't a success if one of its steps died" {
  run = only_run([job("COMPLETED"), step("900K", state: "OUT_OF_MEMORY")])
  expect not run.succeeded and run.memory.even.shortage?.limit == 1000
  expect not only_run([job("COMPLETED"), step("9K", state: "FAILED")]).succeeded
}

// All that sacct's manual lists, and some that it doesn't.
const states: List<Text> = [
  "BOOT_FAIL", "CANCELLED", "CANCELLED by 1000", "COMPLETED", "COMPLETING", "DEADLINE", "FAILED",
  "NODE_FAIL", "OUT_OF_MEMORY", "PENDING", "PREEMPTED", "REQUEUED", "RESIZING", "REVOKED",
  "RUNNING", "SUSPENDED", "TIMEOUT", "NEW_STATE", "",
]

fn named_step(name: Str, state: Str) -> Text {
  step("9K", state: state).replace("7.0|", "7.{name}|")
}

test "a run only succeeded if it and each of its own steps is COMPLETED, however it's listed" {
  name = each("batch", "interactive", "0", "12")
  fine = named_step("5", "COMPLETED")
  for job_state in states {
    for state in states {
      (done, own) = (job(job_state), named_step(name, state))
      listings: List<List<Text>> = [
        [done, own, fine],
        [done, fine, own],
        [done, own, done, fine],
        [done, fine, done, own],
        [running(9), own, done, fine],
        [done, fine, running(9), own, running(5)],
      ]

      for rows in listings {
        succeeded = runs_of(rows).any(run => run.succeeded)
        expect succeeded == (job_state == "COMPLETED" and state == "COMPLETED")
      }
    }
  }
}

test "the extern step only spoils a success if it failed or ran out" {
  for state in states {
    expect only_run([job("COMPLETED"), named_step("extern", state)]).succeeded
      == (state is not "FAILED" | "TIMEOUT" | "OUT_OF_MEMORY")
  }
}

test "a step that an earlier export shows as running doesn't spoil a success" {
  unfinished = step("9K", state: "RUNNING").replace("2027-01-05T12:00:00", "Unknown")
  expect only_run([running(9), unfinished, job("COMPLETED"), step("9K")]).succeeded
  expect not only_run([job("COMPLETED"), unfinished]).succeeded
}

test "a step that wasn't measured only counts in an export that was made after its job ended" {
  (done, measured, blank) = (job("COMPLETED"), step("9K"), step(""))
  expect only_run([done, blank, done, measured]).memory.has_unmeasured_step
  expect only_run([done, measured, done, blank]).memory.has_unmeasured_step
  expect not only_run([running(9), blank, done, measured]).memory.has_unmeasured_step
  expect not only_run([done, measured, running(9), blank]).memory.has_unmeasured_step
}

test "tasks on a node, and steps that overlap, add up" {
  done = job("COMPLETED")
  expect only_run([done, step("100K", tasks: 7, nodes: 2)]).memory.even.peak == between(100, 400)
  expect only_run([done, step("100K"), step("200K", "11:00", "00:30")]).memory.even.peak
    == between(200, 300)
  expect only_run([
    done,
    step("100K", "11:00", "01:00"),
    step("200K", "12:00", "01:00"),
  ]).memory.even.peak == between(200, 200)
  expect only_run([done, step("100K", elapsed: "00:00")]).memory.even.peak == between(100, 100)
}

test "an estimate stops at the job's limit, if that was enforced" {
  expect only_run([job("COMPLETED"), step("600K", tasks: 4)]).memory.even.peak == between(600, 1000)
  expect only_run([job("COMPLETED"), step("1100K", tasks: 4)]).memory.even.peak
    == between(1100, 4400)
}

test "an estimate doesn't stop at the average limit of nodes that may have had different ones" {
  (six_cpus, three_cpus) = ("cpu=6,mem=3000K,node=2", "cpu=3,mem=3000K,node=2")
  expect only_run([
    job("COMPLETED", six_cpus, 2),
    step("990K", tasks: 3, nodes: 2),
  ]).memory.even.peak == between(990, 1980)
  expect only_run([job("COMPLETED", three_cpus, 2), step("990K"), step("990K")]).memory.even.peak
    == between(990, 1980)
  expect only_run([job("COMPLETED", six_cpus, 2), step("990K"), step("990K")]).memory.even.peak
    == between(990, 1980)
  expect only_run([
    job("COMPLETED", six_cpus, 2),
    step("990K", tasks: 6, nodes: 2),
  ]).memory.even.peak == between(990, 1500)
}

test "a run on several nodes also records the worst ways that its tasks may have been spread" {
  done = job("COMPLETED", "cpu=16,mem=1000K,node=2", 2)
  steps = [step("10K"), step("50K", tasks: 8, nodes: 2)]
  uneven = Uneven { fullest_node: 360, one_task_each: 60, per_cpu: 30 }
  expect only_run([done] + steps).memory.uneven == uneven
  expect only_run([done, steps[0], done] + steps + [done]).memory.uneven == uneven
  expect only_run([done, step("400K", tasks: 8, nodes: 2)]).memory.uneven?.fullest_node == 1000
  expect only_run([job("COMPLETED"), step("50K", tasks: 4)]).memory.uneven is none
}

type Few = Int where 1 <= it <= 4
type Kibibytes = Int where 1 <= it <= 1000
data DrawnStep { max_rss: Kibibytes, tasks_per_node: Few }

data DrawnRun {
  cpus_per_node: Few,
  nodes: Few,
  asks_for_one_node: Bool,
  first: DrawnStep,
  others: List<DrawnStep>,
}

// Each figure that's recorded for one node's memory, if ReqTRES also has `limit`.
fn DrawnRun.node_figures(self, limit: Str) -> List<Amount> {
  requested = "cpu={@cpus_per_node * @nodes},node={if @asks_for_one_node { 1 } else { @nodes }}"
  steps = ([@first] + @others).map(
    drawn => step("{drawn.max_rss}K", tasks: drawn.tasks_per_node * @nodes, nodes: @nodes)
  )
  run = only_run([job("COMPLETED", requested + limit, @nodes)] + steps)
  even = run.memory.even.peak?.at_most else panic("its steps were measured")
  uneven = run.memory.uneven else return [even]
  [even, uneven.fullest_node, uneven.one_task_each]
}

test "no node held more than its run's limit, unless one task alone did" (
  drawn: DrawnRun,
  limit: Kibibytes,
) {
  is_enforced = ([drawn.first] + drawn.others).all(each => each.max_rss <= limit)
  estimates = drawn.node_figures("")
  for at, figure in drawn.node_figures(",mem={limit}K") {
    if is_enforced {
      expect min(estimates[at], limit / drawn.nodes) <= figure <= min(estimates[at], limit)
    } else {
      expect figure == estimates[at]
    }
  }
}

test "a run records the largest task of its numbered steps, from any of its listings" {
  done = job("COMPLETED")
  named = step("900K").replace("7.0|", "7.{each("batch", "extern", "interactive")}|")
  large = step("300K").replace("7.0|", "7.{each("0", "12")}|")
  expect only_run([done, named]).memory.largest_srun_task == 0
  expect only_run([done, named, large, step("200K"), done]).memory.largest_srun_task == 300
  expect only_run([done, step("200K"), done, large]).memory.largest_srun_task == 300
}

test "a step that's still running adds to every other" {
  unfinished = step("100K", state: "RUNNING").replace("2027-01-05T12:00:00", "Unknown")
  expect only_run([job("RUNNING"), step("200K", "01:00", "00:30"), unfinished]).memory.even.peak
    == between(200, 300)
}

test "memory is shared among CPUs, even if the job was spread over more nodes than it asked for" {
  run = only_run([job("OUT_OF_MEMORY", nodes: 2), step("201K", tasks: 4, nodes: 2)])
  expect run.memory_per_cpu()
    == Usage { peak: between(101, 201), shortage: Shortage { limit: 250, date: today } }
}

test "memory that wasn't measured isn't taken for none used" {
  expect only_run([job("COMPLETED"), step(each("", "0"))]).memory.even.peak is none
}

test "a running job shows its time so far, and a waiting one shows nothing" {
  so_far = only_run([job("RUNNING").replace("2027-01-05T12:00:00", "Unknown")])
  expect not so_far.succeeded and so_far.ended is none
  expect so_far.time.peak == between(7210, 7210)
  withdrawn = job("CANCELLED by 5").replace("7|fit", "7_[1-9]|fit").replace("02:00:10", "00:00:00")
  expect runs_of([job("PENDING"), withdrawn]).is_empty()
}

test "a run that's exported twice counts once" {
  done = job("COMPLETED")
  expect only_run([done, heading, done, step("300K"), done, step("200K")]).memory.even.peak
    == between(300, 300)
}

// The job's row in an export that was made while it ran.
fn running(minutes: Int) -> Text {
  job("RUNNING").replace("2027-01-05T12:00:00|02:00:10", "Unknown|{minutes}:00")
}

test "a run that's exported again as it goes on counts once" {
  died = step("900K", state: "OUT_OF_MEMORY")
  expect runs_of([running(10), died, running(20), died, job("COMPLETED"), died]).size == 1
}

test "a run has ended if any export says so, and an end that isn't a date is unknown" {
  expect only_run([running(10), job("FAILED"), running(20)]).ended == today
  expect only_run([job("FAILED").replace("2027-01-05T12:00:00", each("", "Ystday"))]).ended is none
}

type Minutes = Int where 0 <= it <= 120

// What an export shows of a job that's been running for so long, and takes a step an hour.
fn listing(job_row: Text, minutes: Int, has_dead_step: Bool) -> List<Text> {
  first =
    step("300K", "11:00", "01:00", state: if has_dead_step { "OUT_OF_MEMORY" } else { "COMPLETED" })
  [job_row] + [first, step("400K", "12:00", "01:00")].first_items(minutes / 60)
}

test "earlier exports of a run add nothing to the latest, in any order" (
  before: List<Minutes>,
  after: List<Minutes>,
  has_dead_step: Bool,
) {
  latest = listing(each(running(121), job("COMPLETED"), job("TIMEOUT")), 120, has_dead_step)
  var rows = before.flat_map(minutes => listing(running(minutes), minutes, has_dead_step)) + latest
  rows += after.flat_map(minutes => listing(running(minutes), minutes, has_dead_step))
  expect runs_of(rows) == runs_of(latest)
}

test "runs that only share an id are counted apart" {
  requeued = job("REQUEUED").replace("2027-01-05", "2027-01-04")
  others = [running(9).replace("fit", "other"), running(9).replace("ann", "bo")]
  expect runs_of([requeued, job("COMPLETED")] + others).size == 4
}

test "a requeued job that has now run for longer is still running, though its first run ended" {
  expect runs_of([job("REQUEUED"), running(121)]).map(run => run.ended) == [today, none]
  expect only_run([job("REQUEUED"), running(120)]).ended == today
}

test "a run that ran out of memory more than once is dated by the last time" {
  late = step("900K", state: "OUT_OF_MEMORY")
  early = late.replace("2027-01-05", "2026-12-01")
  (done, killed) = (job("COMPLETED"), job("OUT_OF_MEMORY"))
  expect only_run([killed, early]).memory.even.shortage?.date == today
  expect only_run([done, each(early, late), late, each(early, late)]).memory.even.shortage?.date
    == today
  expect only_run([done, early, done, late]).memory.even.shortage?.date == today
}

test "a kill counts if either export of a run shows it" {
  (ending, killed) = (job("COMPLETING"), job(each("TIMEOUT", "OUT_OF_MEMORY")))
  expect only_run([ending, killed]) == only_run([killed])
  expect only_run([killed, ending]) == only_run([killed])
}

test "columns are found by name, and a job's name may have a bar" {
  text = "Extra|{heading}\r\nx|{job("COMPLETED").replace("fit", "a|b")}\r\n"
  expect read(text).map(run => (run.name, run.user)) == [("a|b", "ann")]
}

test "damage is refused, with its line" {
  expect read("") fails BadHistory { line: 1, problem: "there's no column JobID" }
  expect runs_of(["7|fit"]) fails BadHistory { line: 2, problem: "the row has too few cells" }
  expect runs_of([step("1K")]) fails BadHistory {
    line: 2,
    problem: "the step doesn't follow its job",
  }

  expect runs_of([job("COMPLETED"), step("lots")]) fails BadHistory {
    line: 3,
    problem: "can't read MaxRSS \"lots\"",
  }

  expect runs_of([job("COMPLETED"), step("90000T", tasks: 4_000_000_000)]) fails BadHistory {
    line: 3,
    ..,
  }

  expect runs_of([job("COMPLETED"), step("90000T"), step("90000T")]) fails BadHistory {
    line: 2,
    ..,
  }
}

test "a history that stops in the middle of its last figure is refused" {
  expect read("{heading}\n{job("COMPLETED")}\n{step("41943")}") fails BadHistory {
    line: 3,
    problem: "the row may be cut short, since no newline ends it",
  }
}

test "wherever a history stops, nothing is learned from a part of a row" {
  rows = [heading, job("TIMEOUT"), step("41943040K"), step("1.50G"), job("COMPLETED"), step("9K")]
  ending = each("\n", "\r\n")
  whole = rows.join(ending) + ending
  for size in 0..=whole.size {
    runs = read(whole[..size]) catch _ { continue }
    complete_rows = rows[..max(whole[..size].count("\n"), 1)]
    expect runs == read(complete_rows.join(ending) + ending)
  }
}

test "no damage causes a panic" (position: u16, new_text: Text) {
  text = "{heading}\n{job("TIMEOUT")}\n{step("1.5M", state: "OUT_OF_MEMORY")}\n"
  at = Int(position) % text.size
  _ = read("{text[..at]}{new_text}{text[at + 1..]}") catch _ { [] }
}
