// Reads the history of runs, which is what `sacct --parsable2` prints: a row for each job, followed
// by a row for each of its steps. Only the steps say how much memory was used.
import time { Date }
import ./sizing { Peak, Shortage, Usage }
import ./units { Amount }

// Slurm keeps its counts in 32 bits.
pub type Count = Int where 1 <= it < 1 << 32

// sacct doesn't say how many of a run's tasks each node had. These are the worst that it could be.
pub data Uneven {
  fullest_node: Amount,  // if all of the other nodes had one task each
  one_task_each: Amount,  // on a node with one task of each step
  per_cpu: Amount,  // the same for one CPU, if the step with the most tasks shared all of them
}

// What the history shows of a run's memory.
pub data Memory {
  even: Usage,                        // on one node, if the tasks were spread evenly
  uneven: Uneven? = none,             // for a run on several nodes
  has_unmeasured_step: Bool = false,  // If so, it may have used any amount above its peak.
  largest_srun_task: Amount = 0,      // the highest MaxRSS of its numbered steps
  total_limit: Amount = 0,            // on all of the nodes that it asked for, or 0 if it had none
}

// The models of GPU that a run or a script names, kept so that == ignores order and case.
pub type GpuModels { pub readonly names: List<Text> }

pub fn GpuModels.new(written: [Str]) -> GpuModels {
  var names = written.map(name => name.lower_ascii())
  names.sort()
  names.dedup()
  GpuModels { names }
}

// One that names no model may have had any.
pub fn GpuModels.may_match(self, other: GpuModels) -> Bool {
  @names.is_empty() or other.names.is_empty() or self == other
}

pub data Run {
  id: Text,
  name: Text,
  user: Text,
  nodes: Count,
  requested_nodes: Count,  // Slurm may spread a job over more.
  cpus: Count,
  gpus: Size,
  gpu_models: GpuModels = GpuModels([]),
  succeeded: Bool,
  ended: Date?,  // none if it's still running, or the history doesn't say
  time: Usage,
  memory: Memory,
}

// Shares a node's memory among its CPUs. Where they're spread unevenly, this errs on the high side.
pub fn Run.memory_per_cpu(self) -> Usage {
  cpus_used = max(@cpus / @nodes, 1)
  cpus_requested = max(@cpus / @requested_nodes, 1)
  var usage = Usage { peak: none }
  if @memory.even.peak is some(peak) {
    usage.peak = Peak {
      at_least: peak.at_least.ceil_div(cpus_used),
      at_most: peak.at_most.ceil_div(cpus_used),
    }
  }

  if @memory.even.shortage is some(shortage) {
    usage.shortage = Shortage { ..shortage, limit: shortage.limit.ceil_div(cpus_requested) }
  }

  usage
}

// A step may only have the memory of its own CPUs. This is what each of a task's CPUs then needs,
// up to what the run had for one.
pub fn Run.step_memory_per_cpu(self, cpus_per_task: Count) -> Amount {
  used = @memory.largest_srun_task.ceil_div(cpus_per_task)
  if @memory.total_limit == 0 { used } else { min(used, @memory.total_limit.ceil_div(@cpus)) }
}

// A history that's damaged anywhere is refused, since the damaged row could be the one with the
// peak.
pub data BadHistory { line: Int, problem: Text }

table Column | heading: Str {
  id         | "JobID"
  name       | "JobName"
  user       | "User"
  state      | "State"
  end        | "End"
  elapsed    | "Elapsed"
  time_limit | "Timelimit"
  requested  | "ReqTRES"
  tasks      | "NTasks"
  nodes      | "NNodes"
  max_rss    | "MaxRSS"
}

// `positions` says where each Column is.
type Header { positions: List<Size>, width: Size }

type Row { line: Int, cells: List<Str> }

fn read_header(line: Str) -> Header {
  headings = line.trim_prefix("\u{feff}").split('|').list()
  var positions = List<Size>()
  for column in Column.all {
    position = headings.find(column.heading)
      else fail BadHistory { line: 1, problem: "there's no column {column.heading}" }
    positions.push(position)
  }

  Header { positions, width: headings.size }
}

// sacct doesn't escape a | in a job's name, so any extra cells are taken to be part of the name.
fn Header.row(self, text: Str, line: Int) -> Row {
  cells = text.split('|').list()
  extra = cells.size - @width
  if extra < 0 {
    fail BadHistory { line, problem: "the row has too few cells" }
  }

  name_at = @positions[Int(Column.name)]
  var row = Row {
    line,
    cells: @positions.map(at => cells[if at > name_at { at + extra } else { at }]),
  }

  name_start = cells[..name_at].sum(cell => cell.size + 1)
  name_size = cells[name_at..=name_at + extra].sum(cell => cell.size) + extra
  row.cells[Int(Column.name)] = text[name_start..name_start + name_size]
  row
}

fn Row.cell(self, column: Column) -> Str { @cells[Int(column)] }

fn Row.invalid(self, column: Column) -> BadHistory {
  BadHistory { line: @line, problem: "can't read {column.heading} \"{@cell(column)}\"" }
}

fn Row.too_much_memory(self) -> BadHistory {
  BadHistory { line: @line, problem: "the steps' memory adds up to too much" }
}

pub fn read_count(digits: Str) -> Count? { Count.of(try digits.parse_digits(10)) }

fn Row.count(self, column: Column) -> Count { read_count(@cell(column)) else fail @invalid(column) }

fn Row.elapsed(self) -> Amount {
  units.read_time(@cell(:elapsed))?.amount else fail @invalid(:elapsed)
}

fn Row.has_ended(self) -> Bool { @cell(:end) is not "Unknown" | "None" }

// Returns none if it's still running. The time is the cluster's own, which is read as if in UTC.
fn Row.end(self) -> Moment? {
  if not @has_ended() { return none }
  some(time.parse("{@cell(:end)}Z") else fail @invalid(:end))
}

fn Row.end_date(self) -> Date { time.date(@end() else fail @invalid(:end)) }

fn Row.never_started(self) -> Bool {
  @cell(:state) == "PENDING" or (@cell(:state).starts_with("CANCELLED") and @elapsed() == 0)
}

fn Row.ran_out_of_memory(self) -> Bool { @cell(:state).starts_with("OUT_OF_ME") }

// Finds one total in ReqTRES, which looks like cpu=4,gres/gpu=1,mem=16G,node=1.
fn Row.requested(self, key: Str) -> Str? {
  for entry in @cell(:requested).split(',') {
    (name, value) = entry.cut('=')
    if name == key { return value }
  }

  none
}

fn Row.requested_nodes(self) -> Count {
  read_count(@requested("node") else @cell(:nodes)) else fail @invalid(:requested)
}

// A center may count GPUs by their models, as in gres/gpu:a100=2, with a total or without one.
fn Row.gpus(self) -> (Size, GpuModels) {
  var sum: Size = 0, models = List<Str>()
  for entry in @cell(:requested).split(',') {
    (model, digits) = (entry.strip_prefix("gres/gpu:") else continue).cut('=')
    count = @gpu_count(digits else "")
    sum = Size.of(sum + count) else fail @invalid(:requested)
    if count > 0 { models.push(model) }
  }

  total = if @requested("gres/gpu") is some(digits) { @gpu_count(digits) } else { sum }
  (total, GpuModels(models))
}

fn Row.gpu_count(self, digits: Str) -> Size {
  Size.of(digits.parse_digits(10) else -1) else fail @invalid(:requested)
}

// The job's memory limit on all of the nodes that it asked for, or 0 if it had none.
fn Row.total_memory(self) -> Amount {
  total = @requested("mem") else return 0
  units.read_measured_memory(total) else fail @invalid(:requested)
}

fn Row.time_usage(self) -> Usage {
  elapsed = @elapsed()
  peak = Peak { at_least: elapsed, at_most: elapsed }
  if @cell(:state) != "TIMEOUT" { return Usage { peak } }

  // If the job had no limit of its own, it was killed at the queue's, which is about when it ended.
  limit = if @cell(:time_limit) is "Partition_Limit" | "UNLIMITED" {
    elapsed
  } else {
    units.read_time(@cell(:time_limit))?.amount else fail @invalid(:time_limit)
  }

  Usage { peak, shortage: Shortage { limit, date: @end_date() } }
}

// A script can outlive a step that died, and end as COMPLETED without having done its work.
fn Row.spoils_success(self) -> Bool {
  if @is_extern() {
    return @ran_out_of_memory() or @cell(:state) is "FAILED" | "TIMEOUT"
  }

  @cell(:state) != "COMPLETED"
}

fn has_succeeded(job: Row, step_rows: [Row]) -> Bool {
  job.cell(:state) == "COMPLETED" and not step_rows.any(row => row.spoils_success())
}

fn read_run(job: Row, step_rows: [Row]) -> Run {
  id = job.cell(:id)
  if id.is_empty() or id.skip(0, ascii_set("0123456789_+")) < id.size { fail job.invalid(:id) }
  cpus = read_count(job.requested("cpu") else "") else fail job.invalid(:requested)
  (gpus, gpu_models) = job.gpus()
  (nodes, requested_nodes) = (job.count(:nodes), job.requested_nodes())
  Run {
    id,
    name: job.cell(:name),
    user: job.cell(:user),
    nodes,
    requested_nodes,
    cpus,
    gpus,
    gpu_models,
    succeeded: has_succeeded(job, step_rows),
    ended: Date.parse(job.cell(:end).first_bytes("YYYY-MM-DD".size)),
    time: job.time_usage(),
    memory: read_memory(job, step_rows, Layout { cpus, nodes, requested_nodes }),
  }
}

// The CPUs and nodes that a job's memory was shared among.
data Layout { cpus: Count, nodes: Count, requested_nodes: Count }

// It's only an average, since with --mem-per-cpu, a node that has more tasks gets more.
fn Layout.average_limit(self, total: Amount) -> Amount { total.ceil_div(@requested_nodes) }

// A step's memory, and the seconds from which and until which it was held.
data Step {
  largest_task: Amount,
  on_a_node: Amount,
  on_fullest_node: Amount,
  tasks: Count,
  from: Int,
  until: Int,
}

// A step that hasn't ended may overlap any other.
fn Row.seconds_held(self) -> (Int, Int) {
  end = @end()?.seconds() else return (Int.min_value(), Int.max_value())
  from = end - @elapsed()
  (from, max(end, from + 1))
}

// The extern step is Slurm's own. It usually holds nothing, and may be canceled as the job ends.
fn Row.is_extern(self) -> Bool { @cell(:id).ends_with(".extern") }

// The steps that srun starts have numbers, and the others have names, such as batch.
fn Row.is_numbered(self) -> Bool { @cell(:id).cut('.').1?.get(0) is some('0'..='9') }

fn Row.did_work(self) -> Bool { not @is_extern() and @elapsed() > 0 }

// Returns none if the step wasn't measured, which sacct shows as a blank or a 0.
fn Row.step(self) -> Step? {
  if @cell(:max_rss).is_empty() { return none }
  largest_task = units.read_measured_memory(@cell(:max_rss)) else fail @invalid(:max_rss)
  if largest_task == 0 { return none }

  // MaxRSS is of one task, and the others on its node may have used as much.
  (tasks, nodes) = (@count(:tasks), @count(:nodes))
  on_a_node = Amount.of(i128(largest_task) * tasks.ceil_div(nodes)) else fail @invalid(:max_rss)
  on_fullest_node =
    Amount.of(i128(largest_task) * max(tasks - nodes + 1, 1)) else fail @invalid(:max_rss)

  (from, until) = @seconds_held()
  Step { largest_task, on_a_node, on_fullest_node, tasks, from, until }
}

// The most that steps running at the same time may have held, or none if that's out of range.
fn most_at_once(steps: [Step], size: fn(Step) -> Amount) -> Amount? {
  // At the same second, the ends sort before the starts.
  changes = steps.flat_map(step => [(step.from, Int(size(step))), (step.until, -size(step))])
  var held: Amount = 0, most: Amount = 0
  for (_, change) in changes.sorted() {
    held = try Amount.of(held + change)
    most = max(most, held)
  }

  most
}

// A job stayed within its limit, unless one task alone shows that the limit isn't enforced.
fn capped(estimate: Amount, limit: Amount, largest_task: Amount) -> Amount {
  if largest_task <= limit { min(estimate, limit) } else { estimate }
}

// A node's peak if the tasks were spread evenly, or none if that's out of range.
fn if_even(steps: [Step], layout: Layout, total: Amount, largest_task: Amount) -> Peak? {
  var estimate = try most_at_once(steps, step => step.on_a_node)

  // Evenly spread tasks only give each node the same limit if they use every CPU.
  is_limit_known = layout.requested_nodes == 1
    or (layout.cpus % layout.requested_nodes == 0 and steps.any(step => step.tasks == layout.cpus))
  if is_limit_known {
    estimate = capped(estimate, layout.average_limit(total), largest_task)
  }

  Peak { at_least: largest_task, at_most: capped(estimate, total, largest_task) }
}

// Returns none if a figure is out of range.
fn if_uneven(steps: [Step], cpus: Count, total: Amount, largest_task: Amount) -> Uneven? {
  one_task_each = capped(try most_at_once(steps, step => step.largest_task), total, largest_task)
  fullest_node = try most_at_once(steps, step => step.on_fullest_node)
  most_tasks = steps.map(step => step.tasks).max() else panic("a step was measured")
  Uneven {
    fullest_node: capped(fullest_node, total, largest_task),
    one_task_each,
    per_cpu: try Amount.of(try one_task_each.mul_div(most_tasks, cpus, :up)),
  }
}

// A run may report running out more than once. The highest limit and the latest date are kept.
fn add_shortage(edit usage: Usage, shortage: Shortage) {
  known = usage.shortage else shortage
  usage.shortage = Shortage {
    limit: max(known.limit, shortage.limit),
    date: if known.date < shortage.date { shortage.date } else { known.date },
  }
}

// Works out a job's memory from its own row and its steps' rows.
fn read_memory(job: Row, step_rows: [Row], layout: Layout) -> Memory {
  total = job.total_memory()
  limit = layout.average_limit(total)
  var memory = Memory { even: Usage { peak: none }, total_limit: total }
  if job.ran_out_of_memory() {
    add_shortage(edit memory.even, Shortage { limit, date: job.end_date() })
  }

  var steps = List<Step>()
  for row in step_rows {
    if row.step() is some(step) {
      steps.push(step)
      if row.is_numbered() {
        memory.largest_srun_task = max(memory.largest_srun_task, step.largest_task)
      }
    } else if row.did_work() {
      memory.has_unmeasured_step = true
    }

    if row.ran_out_of_memory() {
      add_shortage(edit memory.even, Shortage { limit, date: row.end_date() })
    }
  }

  largest_task = steps.map(step => step.largest_task).max() else return memory
  memory.even.peak = if_even(steps, layout, total, largest_task) else fail job.too_much_memory()
  if layout.nodes == 1 { return memory }
  memory.uneven = if_uneven(steps, layout.cpus, total, largest_task) else fail job.too_much_memory()
  memory
}

fn merge_usage(edit usage: Usage, other: Usage) {
  if other.shortage is some(shortage) { add_shortage(edit usage, shortage) }
  theirs = other.peak else return
  ours = usage.peak else theirs
  usage.peak = Peak {
    at_least: max(ours.at_least, theirs.at_least),
    at_most: max(ours.at_most, theirs.at_most),
  }
}

// Keeps the larger of each figure.
fn merge_memory_figures(edit memory: Memory, other: Memory) {
  merge_usage(edit memory.even, other.even)
  memory.largest_srun_task = max(memory.largest_srun_task, other.largest_srun_task)
  memory.total_limit = max(memory.total_limit, other.total_limit)
  theirs = other.uneven else return
  ours = memory.uneven else theirs
  memory.uneven = Uneven {
    fullest_node: max(ours.fullest_node, theirs.fullest_node),
    one_task_each: max(ours.one_task_each, theirs.one_task_each),
    per_cpu: max(ours.per_cpu, theirs.per_cpu),
  }
}

// A run as one export shows it.
type Listing {
  run: Run,
  has_ended: Bool,
  has_dead_step: Bool,  // one that has already ended, in a way that spoils a success
}

// Makes two listings of a run into one, with the worst that either shows.
fn Listing.merge(edit self, other: Listing) {
  require @has_ended or not other.has_ended

  merge_usage(edit @run.time, other.run.time)
  merge_memory_figures(edit @run.memory, other.run.memory)
  if other.has_dead_step {
    @has_dead_step = true
    @run.succeeded = false
  }

  // A job that's running hasn't succeeded yet, and its running steps may have no MaxRSS yet.
  // Neither says anything about how it ended.
  if @has_ended and not other.has_ended { return }

  if not other.run.succeeded { @run.succeeded = false }
  if other.run.memory.has_unmeasured_step { @run.memory.has_unmeasured_step = true }
}

fn Listing.job_key(self) -> Text { "{@run.id} {@run.user} {@run.name}" }

fn Listing.elapsed(self) -> Amount {
  @run.time.peak?.at_most else panic("every run's time is read")
}

// Finds which listings are of the same run. A job that was requeued has a run for each end. One
// that's still running has no end to be known by, so it's kept apart until every export is read.
type Listings { ended: Map<Text, Listing> = Map(), running: Map<Text, Listing> = Map() }

// Adds the job whose row is first in `rows`.
fn Listings.add(edit self, rows: [Row]) {
  job = rows.first() else return
  if job.never_started() { return }

  step_rows = rows[1..]
  listing = Listing {
    run: read_run(job, step_rows),
    has_ended: job.has_ended(),
    has_dead_step: step_rows.any(row => row.spoils_success() and row.has_ended()),
  }

  key = if listing.has_ended {
    "{job.cell(:id)} {job.cell(:end)} {job.cell(:elapsed)}"
  } else {
    listing.job_key()
  }

  edit known = if listing.has_ended { @ended } else { @running }
  if edit known.get(key) is some(earlier) { earlier.merge(listing) } else { known[key] = listing }
}

fn Listings.into_runs(take self) -> List<Run> {
  Listings { ended, running } = take self
  var runs = List<Run>(), unmatched = running
  runs.reserve(ended.size + unmatched.size)
  for _, each in take ended {
    var listing = each
    key = listing.job_key()

    // A job that has been running for longer than this run took was requeued, and is on a new run.
    if unmatched.get(key) is some(earlier) and earlier.elapsed() <= listing.elapsed() {
      listing.merge(earlier)
      _ = unmatched.swap_remove(key)
    }

    runs.push(listing.run)
  }

  for _, listing in take unmatched { runs.push(listing.run) }
  runs
}

pub fn read(text: Str) -> List<Run> {
  lines = text.lines()
  header = read_header(lines.first() else "")
  var listings = Listings {}, job_rows = List<Row>()
  for index, line in lines {
    if line.is_blank() or index == 0 or line == lines[0] { continue }
    row = header.row(line, index + 1)
    (job_id, step) = row.cell(:id).cut('.')
    if step is none {
      listings.add(job_rows)
      job_rows.clear()
    } else if job_rows.first()?.cell(:id) != job_id {
      fail BadHistory { line: row.line, problem: "the step doesn't follow its job" }
    }

    job_rows.push(row)
  }

  // A figure that lost its last digits would still be read, as a much smaller one.
  if not text.ends_with("\n") {
    fail BadHistory {
      line: lines.size,
      problem: "the row may be cut short, since no newline ends it",
    }
  }

  listings.add(job_rows)
  listings.into_runs()
}
