// Reads the history of runs, which is what `sacct --parsable2` prints: a row for each job, followed
// by a row for each of its steps. Only the steps say how much memory was used.
part history/listings, history/memory, history/rows

import time { Date }
import ./run { Count, GpuModels, Memory, Run, Uneven, read_count }
import ./sizing { Peak, Shortage, Usage }
import ./units { Amount }

// A history that's damaged anywhere is refused, since the damaged row could be the one with the
// peak.
pub data BadHistory { line: Int, problem: Text }

// Finds one total in ReqTRES, which looks like cpu=4,gres/gpu=1,mem=16G,node=1.
fn Row.requested(self, key: Str) -> Str? {
  for entry in @cell(:requested).split(',') {
    (name, value) = entry.cut('=')
    if name == key { return value }
  }

  none
}

fn Row.requested_nodes(self) -> Count {
  read_count(@requested("node") else @cell(:nodes)) else fail @invalid(:requested)
}

// A center may count GPUs by their models, as in gres/gpu:a100=2, with a total or without one.
fn Row.gpus(self) -> (Size, GpuModels) {
  var sum: Size = 0, models = List<Str>()
  for entry in @cell(:requested).split(',') {
    (model, digits) = (entry.strip_prefix("gres/gpu:") else continue).cut('=')
    count = @gpu_count(digits else "")
    sum = Size.of(sum + count) else fail @invalid(:requested)
    if count > 0 { models.push(model) }
  }

  total = if @requested("gres/gpu") is some(digits) { @gpu_count(digits) } else { sum }
  (total, GpuModels(models))
}

fn Row.gpu_count(self, digits: Str) -> Size {
  Size.of(digits.parse_digits(10) else -1) else fail @invalid(:requested)
}

fn Row.time_usage(self) -> Usage {
  elapsed = @elapsed()
  peak = Peak { at_least: elapsed, at_most: elapsed }
  if @cell(:state) != "TIMEOUT" { return Usage { peak } }

  // If the job had no limit of its own, it was killed at the queue's, which is about when it ended.
  limit = if @cell(:time_limit) is "Partition_Limit" | "UNLIMITED" {
    elapsed
  } else {
    units.read_time(@cell(:time_limit))?.amount else fail @invalid(:time_limit)
  }

  Usage { peak, shortage: Shortage { limit, date: @end_date() } }
}

// A script can outlive a step that died, and end as COMPLETED without having done its work.
fn Row.spoils_success(self) -> Bool {
  if @is_extern() {
    return @ran_out_of_memory() or @cell(:state) is "FAILED" | "TIMEOUT"
  }

  @cell(:state) != "COMPLETED"
}

fn has_succeeded(job: Row, step_rows: [Row]) -> Bool {
  job.cell(:state) == "COMPLETED" and not step_rows.any(row => row.spoils_success())
}

fn read_run(job: Row, step_rows: [Row]) -> Run {
  id = job.cell(:id)
  if id.is_empty() or id.skip(0, ascii_set("0123456789_+")) < id.size { fail job.invalid(:id) }
  cpus = read_count(job.requested("cpu") else "") else fail job.invalid(:requested)
  (gpus, gpu_models) = job.gpus()
  (nodes, requested_nodes) = (job.count(:nodes), job.requested_nodes())
  Run {
    id,
    name: job.cell(:name),
    user: job.cell(:user),
    nodes,
    requested_nodes,
    cpus,
    gpus,
    gpu_models,
    succeeded: has_succeeded(job, step_rows),
    ended: Date.parse(job.cell(:end).first_bytes("YYYY-MM-DD".size)),
    time: job.time_usage(),
    memory: read_memory(job, step_rows, Layout { cpus, nodes, requested_nodes }),
  }
}

pub fn read(text: Str) -> List<Run> {
  lines = text.lines()
  header = read_header(lines.first() else "")
  var listings = Listings {}, job_rows = List<Row>()
  for index, line in lines {
    if line.is_blank() or index == 0 or line == lines[0] { continue }
    row = header.row(line, index + 1)
    (job_id, step) = row.cell(:id).cut('.')
    if step is none {
      listings.add(job_rows)
      job_rows.clear()
    } else if job_rows.first()?.cell(:id) != job_id {
      fail BadHistory { line: row.line, problem: "the step doesn't follow its job" }
    }

    job_rows.push(row)
  }

  // A figure that lost its last digits would still be read, as a much smaller one.
  if not text.ends_with("\n") {
    fail BadHistory {
      line: lines.size,
      problem: "the row may be cut short, since no newline ends it",
    }
  }

  listings.add(job_rows)
  listings.into_runs()
}
