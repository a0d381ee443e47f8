// Measures past runs against a job: which are comparable with it, and what they show about its
// requests.
import ./job { Job, Resource }
import ./lemmas
import ./rules
import ./run { Run }
import ./sizing { Peak, Policy, Sample, Usage }

// Whether runs of this name are the job's own.
pub fn goes_by(job: Job, name: Str) -> Bool {
  claim result == rules.goes_by(job, name)

  name == job.name or job.selection.takes_in(name)
}

// The same job on other hardware takes another time, and another amount of memory.
pub fn is_comparable(job: Job, run: Run) -> Bool {
  claim result == rules.is_comparable(job, run)

  has_same_gpus = match job.gpus {
    :in_all(total) => run.gpus == total
    :per_node(each) => i128(run.gpus) == i128(each) * i128(run.nodes)
  }

  // A hint may ask this of every run, and the numbers are much quicker to compare than the names.
  has_same_gpus
    and (job.nodes is none or job.nodes == run.nodes)
    and i128(run.cpus) == i128(job.tasks) * i128(job.cpus_per_task)
    and job.gpu_models.may_match(run.gpu_models)
    and goes_by(job, run.name)
    and not job.selection.sets_aside(run)
}

// A run's memory, measured as the request is, however the script lets its tasks be spread.
fn memory_usage(job: Job, run: Run) -> Usage {
  usage = if job.is_memory_per_cpu { run.memory_per_cpu() } else { run.memory.even }
  peak = usage.peak else return usage
  var at_most = peak.at_most
  if job.is_memory_per_cpu {
    at_most = max(at_most, run.step_memory_per_cpu(job.cpus_per_task))
  }

  if not job.is_spread_evenly() and run.memory.uneven is some(uneven) {
    worst = if job.is_memory_per_cpu {
      max(uneven.one_task_each.ceil_div(job.cpus_per_task), uneven.per_cpu)
    } else {
      uneven.fullest_node
    }

    at_most = max(at_most, worst)
  }

  Usage { ..usage, peak: Peak { ..peak, at_most } }
}

// Whether a run shows all that the job needs of a resource.
fn can_justify_cut(job: Job, run: Run, resource: Resource) -> Bool {
  if resource is :time { return run.succeeded }

  // Tasks that Slurm chose to spread may all land on one node next time, and share one --mem.
  may_share_a_node = not job.is_memory_per_cpu and job.nodes is none and run.nodes > 1
  run.succeeded and not run.memory.has_unmeasured_step and not may_share_a_node
}

pub fn sample(job: Job, run: Run, resource: Resource) -> Sample {
  claim result.is_comparable == is_comparable(job, run)
    and (run.succeeded or not result.can_justify_cut)
  claim if resource is :time { result.usage == run.time }
  claim if resource is :memory
      and not job.is_memory_per_cpu
      and (job.is_spread_evenly() or run.memory.uneven is none) {
    result.usage == run.memory.even
  }

  claim result.is_measured_success() == rules.is_success(job, resource, run)
  claim result.is_kill() == rules.is_kill(job, resource, run)
  claim result.usage.shortage?.date == rules.usage(run, resource).shortage?.date
  claim every amount: Int {
    if result.is_comparable and sizing.covers(amount, result) {
      rules.covers(job, resource, amount, run)
    }
  }

  Sample {
    job_id: run.id,
    other_name: if run.name == job.name { none } else { run.name },
    is_comparable: is_comparable(job, run),
    is_set_aside: job.selection.sets_aside(run),
    can_justify_cut: can_justify_cut(job, run, resource),
    usage: match resource {
      :time => run.time
      :memory => memory_usage(job, run)
    },
  }
}

// What the job's runs show about a resource, measured as its request is.
pub fn samples(job: Job, runs: [Run], resource: Resource) -> List<Sample> {
  claim result.count(sample => sample.is_comparable) == runs.count(run => is_comparable(job, run))
  claim result.count(sample => sample.is_measured_success())
    == runs.count(run => rules.is_success(job, resource, run))
  claim result.count(sample => sample.is_measured_success() or sample.is_kill())
    == runs.count(run => rules.is_success(job, resource, run) or rules.is_kill(job, resource, run))

  claim result.filter(sample => sample.is_comparable)
    == runs.filter(run => rules.is_comparable(job, run)).map(run => sample(job, run, resource))
  claim every policy: Policy {
    result.any(sample => sample.ran_out_recently(policy))
      == runs.any(run => rules.ran_out_recently(job, resource, run, policy))
  }

  proof lemmas.filter_twice(
    runs,
    run => goes_by(job, run.name),
    run => rules.is_comparable(job, run),
  )
  proof lemmas.filter_after_map(
    runs.filter(run => goes_by(job, run.name)),
    run => sample(job, run, resource),
    run => rules.is_comparable(job, run),
    sample => sample.is_comparable,
  )

  runs.filter(run => goes_by(job, run.name)).map(run => sample(job, run, resource))
}
