// Checks that no generated history leads to a script that breaks a rule in NOTES.md, whatever
// amounts the model would choose.
import ../fixtures { center }
import ../generated { Asked, Bulk, Past, Requests, sacct_output }
import ./families { Family }
import ./model { fills_its_nodes, fits, may_go_to }
import ./trials { Successes, history_of, trimmed, without_limits }

pub fn expect_safe(asked: Asked, after: Requests, past: Past) {
  before = asked.requests()
  if past.is_of_this_job() and past.days_ago <= 30 {
    if past.ending is :timed_out { expect after.time >= before.time }
    if past.ran_out_of_memory() { expect after.memory >= before.memory }
  }

  if not past.is_comparable(asked) { return }
  if after.time != before.time {
    expect after.time >= past.elapsed()
    if past.ending is :timed_out { expect after.time > past.elapsed() }
  }

  if after.time < before.time { expect after.time - asked.lead() >= past.elapsed() }

  if after.memory != before.memory {
    expect asked.memory_on_a_node(after.memory, past.nodes(asked)) >= past.peak(asked)
    tasks = past.tasks_on_first_node(asked)
    cpus = if asked.is_per_cpu { tasks * asked.cpus_per_task } else { 1 }
    expect after.memory * cpus >= past.peak_with(tasks)
    if past.ran_out_of_memory() { expect after.memory > past.memory_request(asked) }
    if asked.is_per_cpu { expect_each_task_covered(asked, after.memory, past) }
  }
}

// A step only has the memory of its own CPUs. Each task gets what it used, or else all that it had.
fn expect_each_task_covered(asked: Asked, per_cpu: Int, past: Past) {
  for_a_task = per_cpu * asked.cpus_per_task
  for step in past.steps {
    expect for_a_task >= step.per_task.kibibytes()
      or for_a_task * asked.tasks >= past.total_memory(asked)
  }
}

fn expect_no_harm(asked: Asked, drawn: [Past]) {
  // No run can have had more tasks on a node than there are CPUs for.
  is_full = fills_its_nodes(asked, center())
  pasts = drawn.map(past => if is_full { Past { ..past, share: :even } } else { past })
  after = trimmed(asked, sacct_output(asked, pasts)) else return
  for past in pasts { expect_safe(asked, after, past) }
  if pasts.count(past => past.is_comparable(asked)) < 3 { expect after == asked.requests() }
  if after != asked.requests() { expect fits(asked, after) }
  if after.memory < asked.requests().memory {
    expect pasts.count(
      past => past.is_comparable(asked) and past.ending is :completed and past.is_fully_measured()
    ) >= 3
  }

  home = asked.requests().home
  if home is :gpu or asked.gpus is not none { expect after.home == home }
  expect (after.home is :gpu) == (home is :gpu)
  expect may_go_to(asked, after)
}

test "no history leads to a harmful script" (
  asked: Asked,
  successes: Successes,
  others: List<Past>,
) {
  expect_no_harm(asked, history_of(successes, others))
}

// Runs of any size seldom fit a queue and leave room for a cut, so these are kept to megabytes.
test "no history leads to a harmful cut" (asked: Asked, successes: Successes, others: List<Past>) {
  pasts = history_of(successes, others).map(past => past.in_megabytes())
  expect_no_harm(Asked { ..asked, bulk: Bulk { units: 60, is_in_gigabytes: true } }, pasts)
}

// Among runs that differ, one that was large on all of its tasks usually hides the others' steps.
test "no run, repeated three times, leads to a harmful --mem-per-cpu" (drawn: Asked, past: Past) {
  asked = Asked { ..drawn, is_per_cpu: true }
  pasts = history_of([past, past, past], []).map(run => run.in_megabytes())
  roomy = without_limits(asked.requests().home)
  after = trimmed(asked, sacct_output(asked, pasts), roomy) else panic("the queue has room")
  expect_safe(asked, after, pasts[0])
}

// Slurm gives such a job every CPU of its nodes, whatever it asked for.
test "a job that has its nodes to itself never gets more memory than they have" (
  asked: Asked,
  successes: Successes,
  others: List<Past>,
) {
  export = sacct_output(asked, history_of(successes, others))
  after = trimmed(asked, export, extra_lines: "#SBATCH --exclusive\n") else return
  expect after.home == asked.requests().home
  if after.memory != asked.requests().memory {
    expect after.memory * (if asked.is_per_cpu { after.home.cpus } else { 1 })
      <= after.home.gigabytes << 20
  }
}

test "a run that's set aside may as well be missing, unless it recently ran out" (family: Family) {
  expect family.trimmed(center(), _ => true) == family.trimmed(center(), run => {
    ran_out = run.past.ending is :timed_out or run.past.ran_out_of_memory()
    not family.sets_aside(run) or (ran_out and run.past.days_ago <= 30)
  })
}
