// A slow model of the rules in README.md and NOTES.md. It works from the generated numbers, and
// uses none of the program's logic, so that one slip can't change both.
import ../generated { Asked, Home, Past, Requests }
import ../queues { Queue }

// What a comparable run shows about one resource, measured as the request is.
data Evidence { certain: Int, possible: Int, killed_at: Int?, is_success: Bool }

fn time_evidence(past: Past) -> Evidence {
  Evidence {
    certain: past.elapsed(),
    possible: past.elapsed(),
    killed_at: if past.ending is :timed_out { past.elapsed() } else { none },
    is_success: past.ending is :completed,
  }
}

// A node's memory, measured as the request is. CPUs that don't divide among the nodes make it err
// high.
fn as_requested(asked: Asked, on_a_node: Int, nodes: Int) -> Int {
  if asked.is_per_cpu { on_a_node.ceil_div(asked.cpus() / nodes) } else { on_a_node }
}

// Whether the script gives its nodes, and they'd be too full for one more task in any queue.
pub fn fills_its_nodes(asked: Asked, listed: [Queue]) -> Bool {
  (:on_nodes(_), some(nodes)) = (asked.placement, asked.nodes()) else return false
  asked.tasks % nodes == 0
    and listed
      .filter(queue => queue.max_nodes >= nodes)
      .all(queue => asked.cpus_on_a_node(nodes) + asked.cpus_per_task > queue.cpus_per_node)
}

fn is_spread_evenly(asked: Asked, listed: [Queue]) -> Bool {
  nodes = asked.nodes() else return false
  nodes == asked.tasks
    or fills_its_nodes(asked, listed)
    or (asked.placement is :per_node(each) and each * nodes == asked.tasks)
}

// With --mem, a node may have had nearly all of the tasks, and with --mem-per-cpu, just one.
fn for_the_worst_spread(asked: Asked, past: Past, listed: [Queue]) -> Int {
  nodes = past.nodes(asked)
  if nodes == 1 or is_spread_evenly(asked, listed) { return 0 }
  if asked.is_per_cpu { return past.peak_with(1).ceil_div(asked.cpus_per_task) }
  min(past.peak_with(asked.tasks - nodes + 1), past.total_memory(asked))
}

// A --mem-per-cpu covers each task of a step with its own CPUs, up to what the run had for one.
fn for_the_largest_task(asked: Asked, past: Past) -> Int {
  if not asked.is_per_cpu { return 0 }
  largest = past.steps.map(step => step.per_task.kibibytes()).max() else 0
  min(largest.ceil_div(asked.cpus_per_task), past.total_memory(asked).ceil_div(asked.cpus()))
}

// The history only gives the whole run's limit, which is shared among the nodes that it asked for.
fn memory_killed_at(asked: Asked, past: Past) -> Int? {
  if not past.ran_out_of_memory() { return none }
  if not asked.is_per_cpu { return past.memory_request(asked) }
  nodes = asked.nodes() else 1
  as_requested(asked, (past.memory_request(asked) * asked.cpus()).ceil_div(nodes), nodes)
}

fn is_success_for_memory(asked: Asked, past: Past) -> Bool {
  may_share_a_node = not asked.is_per_cpu and asked.nodes() is none and past.nodes(asked) > 1
  past.ending is :completed and past.is_fully_measured() and not may_share_a_node
}

fn memory_evidence(asked: Asked, past: Past, listed: [Queue]) -> Evidence {
  nodes = past.nodes(asked)
  if_even = as_requested(asked, past.peak(asked), nodes)
  at_worst = max(for_the_worst_spread(asked, past, listed), for_the_largest_task(asked, past))
  Evidence {
    certain: as_requested(asked, past.largest_task(), nodes),
    possible: max(if_even, at_worst),
    killed_at: memory_killed_at(asked, past),
    is_success: is_success_for_memory(asked, past),
  }
}

// The rule in README.md and NOTES.md for one request, or none if there's too little history.
fn modeled(before: Int, step: Int, lead: Int, runs: [Evidence], ran_out_recently: Bool) -> Int? {
  if runs.count(run => run.is_success or run.killed_at is not none) < 3 { return none }

  var peak = 0, needed_tenths = 0, ample_tenths = 0
  for run in runs {
    peak = max(peak, run.possible)
    needed_tenths = max(needed_tenths, max(run.certain * 12, (run.killed_at else 0) * 15))
    ample_tenths = max(ample_tenths, max(run.possible * 12, needed_tenths))
  }

  if before * 10 < needed_tenths {
    return max(needed_tenths, peak * 10).ceil_div(step * 10) * step
  }

  if ran_out_recently or runs.count(run => run.is_success) < 3 { return before }
  min(before, (ample_tenths + lead * 10).ceil_div(step * 10) * step)
}

pub fn modeled_amounts(asked: Asked, pasts: [Past], listed: [Queue]) -> (Int?, Int?) {
  comparable = pasts.filter(past => past.is_comparable(asked))
  recent = pasts.filter(past => past.is_of_this_job() and past.days_ago <= 30)
  time = modeled(
    asked.requests().time,
    max(asked.time_style.unit(), 300),
    asked.lead(),
    comparable.map(time_evidence),
    recent.any(past => past.ending is :timed_out),
  )

  memory = modeled(
    asked.requests().memory,
    max(asked.memory_style.unit, 100 << 10),
    0,
    comparable.map(past => memory_evidence(asked, past, listed)),
    recent.any(past => past.ran_out_of_memory()),
  )

  (time, memory)
}

// Whether the queue can run the job, spread as thinly as the script and the queue allow.
pub fn fits(asked: Asked, requests: Requests) -> Bool {
  home = requests.home
  nodes = asked.nodes() else home.nodes
  nodes <= home.nodes
    and asked.cpus_on_a_node(nodes) <= home.cpus
    and requests.time <= home.minutes * 60
    and asked.memory_on_a_node(requests.memory, nodes) <= home.gigabytes << 20
}

fn tasks_that_fit(asked: Asked, home: Home, memory: Int) -> Int {
  for tasks in reverse 1..=asked.tasks {
    cpus = tasks * asked.cpus_per_task
    has_memory = not asked.is_per_cpu or cpus * memory <= home.gigabytes << 20
    if cpus <= home.cpus and has_memory { return tasks }
  }

  0
}

// Whether NOTES.md allows the job to go from its own queue to the one in `after`.
pub fn may_go_to(asked: Asked, after: Requests) -> Bool {
  if asked.nodes() is not none { return true }
  here = tasks_that_fit(asked, asked.requests().home, after.memory)
  there = tasks_that_fit(asked, after.home, after.memory)
  if asked.is_per_cpu { there >= here } else { there <= here }
}

// What README.md says that a script asks for with --min-cut, if it would get `plain` without it.
pub fn modeled_min_cut(asked: Asked, plain: Requests, min_cut: Int) -> Requests {
  before = asked.requests()
  keeps_time = before.time * (100 - min_cut) / 100 < plain.time < before.time
  keeps_memory = before.memory * (100 - min_cut) / 100 < plain.memory < before.memory
  time = if keeps_time { before.time } else { plain.time }
  memory = if keeps_memory { before.memory } else { plain.memory }
  Requests {
    time: if fits(asked, Requests { ..plain, time }) { time } else { plain.time },
    memory: if fits(asked, Requests { ..plain, memory }) { memory } else { plain.memory },
    home: plain.home,
  }
}
