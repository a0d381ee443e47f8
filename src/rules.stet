// The rules in NOTES.md, said of a job and its runs as they were read. Only claims use these. They
// call none of the code that decides, so that one slip can't change both.
import ./job { Job, Resource }
import ./pattern { matches_from }
import ./queues { Queue }
import ./run { Run }
import ./sizing { Policy, Usage }
import ./units { Amount }

// --- Which runs are a job's history ---

// A job's names are its own, and those that match one of its `like` patterns.
pub spec fn goes_by(job: Job, name: Str) -> Bool {
  name == job.name or job.selection.patterns.any(each => matches_from(each, name, 0, 0))
}

pub spec fn ended_too_early(job: Job, run: Run) -> Bool {
  job.selection.since is some(first_day) and run.ended is some(day) and day < first_day
}

// The number of an array covers its tasks, whose ids go on with a _.
pub spec fn is_skipped(job: Job, run: Run) -> Bool {
  job.selection.skipped.has(run.id) or job.selection.skipped.has(run.id.cut('_').0)
}

pub spec fn is_set_aside(job: Job, run: Run) -> Bool {
  ended_too_early(job, run) or (is_skipped(job, run) and not run.succeeded)
}

pub spec fn has_same_hardware(job: Job, run: Run) -> Bool {
  gpus = match job.gpus {
    :in_all(total) => Int(total)
    :per_node(each) => each * run.nodes
  }

  (mine, its) = (job.gpu_models.names, run.gpu_models.names)
  run.cpus == job.tasks * job.cpus_per_task
    and run.nodes == (job.nodes else run.nodes)
    and run.gpus == gpus
    and (if mine.size > 0 and its.size > 0 { mine == its })
}

pub spec fn is_comparable(job: Job, run: Run) -> Bool {
  goes_by(job, run.name) and not is_set_aside(job, run) and has_same_hardware(job, run)
}

// --- What a request has to cover: rules 1 to 3 ---

pub spec fn usage(run: Run, resource: Resource) -> Usage {
  if resource is :time { run.time } else { run.memory.even }
}

// What a request gives to a node, if the run's CPUs are shared among `nodes`. Where they don't
// divide evenly, it's to a node that has the fewer.
pub spec fn on_a_node(job: Job, resource: Resource, amount: Int, run: Run, nodes: Int) -> Int {
  if resource is :time or not job.is_memory_per_cpu { return amount }
  amount * max(run.cpus / max(nodes, 1), 1)
}

// Whether some queue could run the job on this many nodes, with this many tasks on one of them.
pub spec fn can_hold(center: [Queue], job: Job, nodes: Int, tasks: Int) -> Bool {
  any queue in center {
    nodes <= queue.max_nodes and tasks * job.cpus_per_task <= queue.cpus_per_node
  }
}

// A job has full nodes if they can't take more than an even share of its tasks.
pub spec fn judged(center: [Queue], job: Job) -> Job {
  is_full = job.gives_nodes
    and job.nodes is some(nodes)
    and job.tasks % nodes == 0
    and not can_hold(center, job, nodes, job.tasks / nodes + 1)
  Job { ..job, has_full_nodes: job.has_full_nodes or is_full }
}

// For rule 1, memory is enough for a node with as many or as few tasks as it may have had.
pub spec fn covers_any_spread(job: Job, amount: Int, run: Run) -> Bool {
  uneven = run.memory.uneven else return true
  if job.asks_for_even_spread or job.has_full_nodes { return true }
  if not job.is_memory_per_cpu { return amount >= uneven.fullest_node }
  amount * job.cpus_per_task >= uneven.one_task_each and amount >= uneven.per_cpu
}

// For rule 1, a --mem-per-cpu gives a task what any of a run's numbered steps had one use, or else
// gives the job all that the run had.
pub spec fn covers_each_task(job: Job, amount: Int, run: Run) -> Bool {
  if job.is_memory_per_cpu {
    amount * job.cpus_per_task >= run.memory.largest_srun_task
      or 0 < run.memory.total_limit <= amount * run.cpus
  }
}

// Rule 1: a request is enough for a run's peak, and is above a limit that killed it.
pub spec fn covers(job: Job, resource: Resource, amount: Int, run: Run) -> Bool {
  used = usage(run, resource)
  (if used.peak is some(peak) {
    on_a_node(job, resource, amount, run, run.nodes) >= peak.at_most
      and (resource is :time
        or (covers_any_spread(job, amount, run) and covers_each_task(job, amount, run)))
  })
    and (if used.shortage is some(shortage) {
      on_a_node(job, resource, amount, run, run.requested_nodes) > shortage.limit
    })
}

// Rule 3: the time before any warning signal is enough for a run.
pub spec fn covers_before_signal(job: Job, resource: Resource, amount: Int, run: Run) -> Bool {
  if resource is :time and job.signal_lead is some(lead) { covers(job, :time, amount - lead, run) }
}

// For rule 2, a run only needs one of the job's names, and may have been set aside.
pub spec fn ran_out_recently(job: Job, resource: Resource, run: Run, policy: Policy) -> Bool {
  goes_by(job, run.name)
    and usage(run, resource).shortage is some(shortage)
    and policy.today.day_number() - shortage.date.day_number() <= policy.recent_days
}

// Whether a request may go from `before` to `after`. Slurm takes 0 to mean "no limit".
pub spec fn is_safe(
  job: Job,
  resource: Resource,
  runs: [Run],
  policy: Policy,
  before: Int,
  after: Int,
) -> Bool {
  after == before
    or (after >= 1 and every run in runs {
      (if is_comparable(job, run) { covers(job, resource, after, run) })
        and (if is_comparable(job, run) and after < before {
          covers_before_signal(job, resource, after, run)
        })
        and (if ran_out_recently(job, resource, run, policy) { after > before })
    })
}

// --- Enough history: rule 4 ---

// Tasks that Slurm chose to spread may share a node next time, so such a run can't justify a --mem.
pub spec fn is_success(job: Job, resource: Resource, run: Run) -> Bool {
  is_per_node = resource is :memory and not job.is_memory_per_cpu
  is_comparable(job, run)
    and run.succeeded
    and usage(run, resource).peak is not none
    and not (resource is :memory and run.memory.has_unmeasured_step)
    and not (is_per_node and job.nodes is none and run.nodes > 1)
}

pub spec fn is_kill(job: Job, resource: Resource, run: Run) -> Bool {
  is_comparable(job, run) and usage(run, resource).shortage is not none
}

// Rule 4 counts the comparable runs that succeeded, or that ran out of this resource.
pub spec fn has_enough_history(job: Job, resource: Resource, runs: [Run], policy: Policy) -> Bool {
  runs.count(run => is_success(job, resource, run) or is_kill(job, resource, run))
    >= policy.min_runs
}

// Whether none of the job's requests has enough history.
pub spec fn lacks_history(job: Job, runs: [Run], policy: Policy) -> Bool {
  (job.time is none or not has_enough_history(job, :time, runs, policy))
    and (job.memory is none or not has_enough_history(job, :memory, runs, policy))
}

// A change needs enough history of its own resource, and for a cut only successes count.
pub spec fn is_founded(
  job: Job,
  resource: Resource,
  runs: [Run],
  policy: Policy,
  before: Int,
  after: Int,
) -> Bool {
  (if after != before { has_enough_history(job, resource, runs, policy) })
    and (if after < before {
      runs.count(run => is_success(job, resource, run)) >= policy.min_runs
    })
}

// --- A job before and after it's trimmed ---

// Whether two jobs have the same name, #JOBTRIM lines and hardware, and ask for memory in the same
// way.
pub spec fn is_same_job(a: Job, b: Job) -> Bool {
  Job { ..a, time: b.time, memory: b.memory, queue: b.queue } == b
}

pub spec fn amount_of(job: Job, resource: Resource) -> Amount? {
  if resource is :time { job.time?.quantity.amount } else { job.memory?.quantity.amount }
}

// Rules 1 to 4, for one request of a job as it was `before` and as it is `after`.
pub spec fn is_rightly_sized(
  before: Job,
  after: Job,
  resource: Resource,
  runs: [Run],
  policy: Policy,
) -> Bool {
  opaque
  old_amount = amount_of(before, resource) else return amount_of(after, resource) is none
  new_amount = amount_of(after, resource) else return false
  is_safe(before, resource, runs, policy, old_amount, new_amount)
    and is_founded(before, resource, runs, policy, old_amount, new_amount)
}

// --- Fitting a queue: rule 6. Each of these builds on the one before it. ---

// Whether the queue can run the job with this much of a resource, with its tasks spread as thinly
// as the script and the queue allow.
pub spec fn is_within_limits(queue: Queue, job: Job, resource: Resource, amount: Int) -> Bool {
  nodes = job.nodes else queue.max_nodes
  cpus = job.tasks.ceil_div(nodes) * job.cpus_per_task
  nodes <= queue.max_nodes and cpus <= queue.cpus_per_node and match resource {
    :time => amount <= queue.max_time
    :memory => amount * (if job.is_memory_per_cpu { cpus } else { 1 }) <= queue.memory_per_node
  }
}

// Whether the center has a queue of this name, and the request is within its limits.
pub spec fn has_queue_for(
  center: [Queue],
  name: [u8],
  job: Job,
  resource: Resource,
  amount: Int,
) -> Bool {
  any queue in center {
    queue.name.bytes == name and is_within_limits(queue, job, resource, amount)
  }
}

// The same for a --partition, which is one name or a list such as short,normal.
pub spec fn each_listed_queue_accepts(
  center: [Queue],
  names: [u8],
  job: Job,
  resource: Resource,
  amount: Int,
) -> Bool {
  has_queue_for(center, names, job, resource, amount)
    or every name in names.parts(',') { has_queue_for(center, name, job, resource, amount) }
}

// Rule 6: a job's request is accepted by each queue that the job names, or else by the default one.
pub spec fn fits_own_queue(center: [Queue], job: Job, resource: Resource) -> Bool {
  opaque
  amount = amount_of(job, resource) else return true
  if job.queue is some(named) {
    return each_listed_queue_accepts(center, named.text, job, resource, amount)
  }

  any queue in center {
    queue.is_default and each_listed_queue_accepts(center, queue.name, job, resource, amount)
  }
}

// --- Leaving out small cuts: rule 9 ---

// Whether a request goes down, but by less than `percent` of what it was.
pub spec fn is_small_cut(before: Int, after: Int, percent: Int) -> Bool {
  before * (100 - percent) < after * 100 < before * 100
}

// --- Moving to another queue: rule 10 ---

// Whether one of a queue's nodes has room for this many of a job's tasks, if it asks for `memory`.
pub spec fn node_holds(queue: Queue, job: Job, memory: Int, tasks: Int) -> Bool {
  cpus = tasks * job.cpus_per_task
  cpus <= queue.cpus_per_node
    and (if job.is_memory_per_cpu { cpus * memory <= queue.memory_per_node })
}

// Rule 10: where Slurm chooses the nodes, a move never parts tasks that could pool their
// --mem-per-cpu on one node, nor lets more of them share one --mem.
pub spec fn is_safe_move(job: Job, home: Queue, other: Queue, memory: Int) -> Bool {
  opaque
  job.nodes is not none or every tasks in 1..=job.tasks {
    (here, there) = (node_holds(home, job, memory, tasks), node_holds(other, job, memory, tasks))
    if job.is_memory_per_cpu { there or not here } else { here or not there }
  }
}

// --- Harm that the rules are proved to prevent ---

// The harm that `judged` must not do: however Slurm placed the tasks of a job that it takes to be
// full, so long as the queues' nodes could hold them, no node had more or fewer than its share.
pub proof fn full_nodes_have_equal_shares(center: [Queue], job: Job, tasks_by_node: [Int]) {
  require judged(center, job) != job
  require job.nodes is some(nodes) and tasks_by_node.size == nodes
  require tasks_by_node.sum() == job.tasks
  require every tasks in tasks_by_node { can_hold(center, job, tasks_by_node.size, tasks) }
  claim every tasks in tasks_by_node { tasks * tasks_by_node.size == job.tasks }
}

// The harm that #JOBTRIM lines must not do: whatever they skip, a new request covers each success
// on the job's hardware under any of its names, unless that ended before a `since`.
pub proof fn only_since_sets_a_success_aside(
  before: Job,
  after: Job,
  resource: Resource,
  runs: [Run],
  policy: Policy,
  run: Run,
) {
  require is_rightly_sized(before, after, resource, runs, policy)
  require runs.has(run) and run.succeeded and has_same_hardware(before, run)
  require goes_by(before, run.name) and not ended_too_early(before, run)
  claim if amount_of(after, resource) is some(amount) and amount != amount_of(before, resource) {
    covers(before, resource, amount, run)
  }
}
