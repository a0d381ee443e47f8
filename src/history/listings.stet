// Exports that overlap list a run more than once. This makes one run of all of its listings.
part of history

fn merge_usage(edit usage: Usage, other: Usage) {
  if other.shortage is some(shortage) { add_shortage(edit usage, shortage) }
  theirs = other.peak else return
  ours = usage.peak else theirs
  usage.peak = Peak {
    at_least: max(ours.at_least, theirs.at_least),
    at_most: max(ours.at_most, theirs.at_most),
  }
}

// Keeps the larger of each figure.
fn merge_memory_figures(edit memory: Memory, other: Memory) {
  merge_usage(edit memory.even, other.even)
  memory.largest_srun_task = max(memory.largest_srun_task, other.largest_srun_task)
  memory.total_limit = max(memory.total_limit, other.total_limit)
  theirs = other.uneven else return
  ours = memory.uneven else theirs
  memory.uneven = Uneven {
    fullest_node: max(ours.fullest_node, theirs.fullest_node),
    one_task_each: max(ours.one_task_each, theirs.one_task_each),
    per_cpu: max(ours.per_cpu, theirs.per_cpu),
  }
}

// A run as one export shows it.
type Listing {
  run: Run,
  has_ended: Bool,
  has_dead_step: Bool,  // one that has already ended, in a way that spoils a success
}

// Makes two listings of a run into one, with the worst that either shows.
fn Listing.merge(edit self, other: Listing) {
  require @has_ended or not other.has_ended

  merge_usage(edit @run.time, other.run.time)
  merge_memory_figures(edit @run.memory, other.run.memory)
  if other.has_dead_step {
    @has_dead_step = true
    @run.succeeded = false
  }

  // A job that's running hasn't succeeded yet, and its running steps may have no MaxRSS yet.
  // Neither says anything about how it ended.
  if @has_ended and not other.has_ended { return }

  if not other.run.succeeded { @run.succeeded = false }
  if other.run.memory.has_unmeasured_step { @run.memory.has_unmeasured_step = true }
}

fn Listing.job_key(self) -> Text { "{@run.id} {@run.user} {@run.name}" }

fn Listing.elapsed(self) -> Amount {
  @run.time.peak?.at_most else panic("every run's time is read")
}

// Finds which listings are of the same run. A job that was requeued has a run for each end. One
// that's still running has no end to be known by, so it's kept apart until every export is read.
type Listings { ended: Map<Text, Listing> = Map(), running: Map<Text, Listing> = Map() }

// Adds the job whose row is first in `rows`.
fn Listings.add(edit self, rows: [Row]) {
  job = rows.first() else return
  if job.never_started() { return }

  step_rows = rows[1..]
  listing = Listing {
    run: read_run(job, step_rows),
    has_ended: job.has_ended(),
    has_dead_step: step_rows.any(row => row.spoils_success() and row.has_ended()),
  }

  key = if listing.has_ended {
    "{job.cell(:id)} {job.cell(:end)} {job.cell(:elapsed)}"
  } else {
    listing.job_key()
  }

  edit known = if listing.has_ended { @ended } else { @running }
  if edit known.get(key) is some(earlier) { earlier.merge(listing) } else { known[key] = listing }
}

fn Listings.into_runs(take self) -> List<Run> {
  Listings { ended, running } = take self
  var runs = List<Run>(), unmatched = running
  runs.reserve(ended.size + unmatched.size)
  for _, each in ended {
    // Copies have their names close together in memory, which makes searches by name quicker.
    var listing = copy each
    key = listing.job_key()

    // A job that has been running for longer than this run took was requeued, and is on a new run.
    if unmatched.get(key) is some(earlier) and earlier.elapsed() <= listing.elapsed() {
      listing.merge(earlier)
      _ = unmatched.swap_remove(key)
    }

    runs.push(listing.run)
  }

  for _, listing in take unmatched { runs.push(listing.run) }
  runs
}
