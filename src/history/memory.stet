// Estimates a run's memory. sacct only gives the largest task of each step, so what a node held has
// to be worked out from the steps' tasks and times, and from the job's limit.
part of history

// The CPUs and nodes that a job's memory was shared among.
data Layout { cpus: Count, nodes: Count, requested_nodes: Count }

// It's only an average, since with --mem-per-cpu, a node that has more tasks gets more.
fn Layout.average_limit(self, total: Amount) -> Amount { total.ceil_div(@requested_nodes) }

// A step's memory, and the seconds from which and until which it was held.
data Step {
  largest_task: Amount,
  on_a_node: Amount,
  on_fullest_node: Amount,
  tasks: Count,
  from: Int,
  until: Int,
}

// A step that hasn't ended may overlap any other.
fn Row.seconds_held(self) -> (Int, Int) {
  end = @end()?.seconds() else return (Int.min_value(), Int.max_value())
  from = end - @elapsed()
  (from, max(end, from + 1))
}

// The steps that srun starts have numbers, and the others have names, such as batch.
fn Row.is_numbered(self) -> Bool { @cell(:id).cut('.').1?.get(0) is some('0'..='9') }

fn Row.did_work(self) -> Bool { not @is_extern() and @elapsed() > 0 }

// Returns none if the step wasn't measured, which sacct shows as a blank or a 0.
fn Row.step(self) -> Step? {
  if @cell(:max_rss).is_empty() { return none }
  largest_task = units.read_measured_memory(@cell(:max_rss)) else fail @invalid(:max_rss)
  if largest_task == 0 { return none }

  // MaxRSS is of one task, and the others on its node may have used as much.
  (tasks, nodes) = (@count(:tasks), @count(:nodes))
  on_a_node = Amount.of(i128(largest_task) * tasks.ceil_div(nodes)) else fail @invalid(:max_rss)
  on_fullest_node =
    Amount.of(i128(largest_task) * max(tasks - nodes + 1, 1)) else fail @invalid(:max_rss)

  (from, until) = @seconds_held()
  Step { largest_task, on_a_node, on_fullest_node, tasks, from, until }
}

// The most that steps running at the same time may have held, or none if that's out of range.
fn most_at_once(steps: [Step], size: fn(Step) -> Amount) -> Amount? {
  // At the same second, the ends sort before the starts.
  changes = steps.flat_map(step => [(step.from, Int(size(step))), (step.until, -size(step))])
  var held: Amount = 0, most: Amount = 0
  for (_, change) in changes.sorted() {
    held = try Amount.of(held + change)
    most = max(most, held)
  }

  most
}

// A job stayed within its limit, unless one task alone shows that the limit isn't enforced.
fn capped(estimate: Amount, limit: Amount, largest_task: Amount) -> Amount {
  if largest_task <= limit { min(estimate, limit) } else { estimate }
}

// A node's peak if the tasks were spread evenly, or none if that's out of range.
fn if_even(steps: [Step], layout: Layout, total: Amount, largest_task: Amount) -> Peak? {
  var estimate = try most_at_once(steps, step => step.on_a_node)

  // Evenly spread tasks only give each node the same limit if they use every CPU.
  is_limit_known = layout.requested_nodes == 1
    or (layout.cpus % layout.requested_nodes == 0 and steps.any(step => step.tasks == layout.cpus))
  if is_limit_known {
    estimate = capped(estimate, layout.average_limit(total), largest_task)
  }

  Peak { at_least: largest_task, at_most: capped(estimate, total, largest_task) }
}

// Returns none if a figure is out of range.
fn if_uneven(steps: [Step], cpus: Count, total: Amount, largest_task: Amount) -> Uneven? {
  one_task_each = capped(try most_at_once(steps, step => step.largest_task), total, largest_task)
  fullest_node = try most_at_once(steps, step => step.on_fullest_node)
  most_tasks = steps.map(step => step.tasks).max() else panic("a step was measured")
  Uneven {
    fullest_node: capped(fullest_node, total, largest_task),
    one_task_each,
    per_cpu: try Amount.of(try one_task_each.mul_div(most_tasks, cpus, :up)),
  }
}

// A run may report running out more than once. The highest limit and the latest date are kept.
fn add_shortage(edit usage: Usage, shortage: Shortage) {
  known = usage.shortage else shortage
  usage.shortage = Shortage {
    limit: max(known.limit, shortage.limit),
    date: if known.date < shortage.date { shortage.date } else { known.date },
  }
}

// The job's memory limit on all of the nodes that it asked for, or 0 if it had none.
fn Row.total_memory(self) -> Amount {
  total = @requested("mem") else return 0
  units.read_measured_memory(total) else fail @invalid(:requested)
}

fn Row.too_much_memory(self) -> BadHistory {
  BadHistory { line: @line, problem: "the steps' memory adds up to too much" }
}

// Works out a job's memory from its own row and its steps' rows.
fn read_memory(job: Row, step_rows: [Row], layout: Layout) -> Memory {
  total = job.total_memory()
  limit = layout.average_limit(total)
  var memory = Memory { even: Usage { peak: none }, total_limit: total }
  if job.ran_out_of_memory() {
    add_shortage(edit memory.even, Shortage { limit, date: job.end_date() })
  }

  var steps = List<Step>()
  for row in step_rows {
    if row.step() is some(step) {
      steps.push(step)
      if row.is_numbered() {
        memory.largest_srun_task = max(memory.largest_srun_task, step.largest_task)
      }
    } else if row.did_work() {
      memory.has_unmeasured_step = true
    }

    if row.ran_out_of_memory() {
      add_shortage(edit memory.even, Shortage { limit, date: row.end_date() })
    }
  }

  largest_task = steps.map(step => step.largest_task).max() else return memory
  memory.even.peak = if_even(steps, layout, total, largest_task) else fail job.too_much_memory()
  if layout.nodes == 1 { return memory }
  memory.uneven = if_uneven(steps, layout.cpus, total, largest_task) else fail job.too_much_memory()
  memory
}
