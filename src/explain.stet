// Puts a plan and its evidence into words, for the report and for the comment in the script.
import printf
import ./comparison
import ./job { Job, Request, Resource }
import ./plan { Choice, Plan }
import ./run { Run }
import ./sizing { Peak, Policy, Sample }
import ./units { Amount }

// One line of the report. Those on a change of the time, memory or queue also become comments.
pub data Remark { subject: Text, is_change: Bool, text: Text }

// A run as it's named in a remark.
data Citation { job_id: Str, other_name: Str? }

fn cite(sample: Sample) -> Citation {
  Citation { job_id: sample.job_id, other_name: sample.other_name }
}

// A name comes from the history and may be written into the script, so it's made safe to show.
Citation is Shown {
  fn text(self) -> Text {
    name = @other_name else return "job {@job_id}"
    "job {@job_id} of {printf.replace_control_chars(name)}"
  }
}

// The highest peak of a comparable run, and whose it is. Runs that were killed are shown apart.
fn shown_peak(samples: [Sample]) -> (Peak, Citation)? {
  peaks = samples.filter_map(sample => {
    if not sample.is_comparable or sample.is_kill() { return none }
    (try sample.usage.peak, cite(sample))
  })

  peaks.max_by(((peak, _)) => peak.at_most)
}

fn describe_peak(job: Job, resource: Resource, samples: [Sample]) -> Text? {
  (peak, run) = try shown_peak(samples)
  (at_least, at_most) = (job.show(resource, peak.at_least), job.show(resource, peak.at_most))
  "peak {if at_least == at_most { "" } else { "up to " }}{at_most} ({run})"
}

fn describe_kills(job: Job, resource: Resource, samples: [Sample]) -> Text? {
  kills = samples.filter_map(sample => ((try sample.usage.shortage).limit, cite(sample)))
  (limit, run) = try kills.max_by(((limit, _)) => limit)
  "{kills.size} killed at {if kills.size > 1 { "up to " } else { "" }}{job.show(resource, limit)} ({run})"
}

// with_noun would put commas in the count.
fn successful_runs(count: Int) -> Text {
  "{count} successful {if count == 1 { "run" } else { "runs" }}"
}

fn evidence(job: Job, resource: Resource, samples: [Sample]) -> Text {
  comparable = samples.filter(sample => sample.is_comparable)
  successes = comparable.count(sample => sample.is_measured_success())
  var parts: List<Text> = [successful_runs(successes)]
  if describe_peak(job, resource, comparable) is some(peak) { parts.push(peak) }
  if describe_kills(job, resource, comparable) is some(kills) { parts.push(kills) }
  parts.join(", ")
}

// Says why a request isn't simply its peak with headroom, if it isn't.
fn caveat(choice: Choice, samples: [Sample], policy: Policy) -> Text? {
  if choice.after < choice.need.wanted { return "held to the queue's limit" }
  match choice.need.verdict {
    :raise | :cut | :already_right => none
    :too_few_successes => "a cut needs {policy.min_runs} successful runs"
    :too_little_history => {
      others = samples.count(sample => not sample.is_comparable and not sample.is_set_aside)
      other_hardware = if others == 0 { "" } else { " ({others} had other CPUs, nodes or GPUs)" }
      "too little history, {policy.min_runs} runs are needed{other_hardware}"
    }
    :recently_ran_out => {
      shortages = samples.filter_map(sample => ((try sample.usage.shortage).date, cite(sample)))
      (date, run) = shortages.max_by(((date, _)) => date) else panic("a run ran out")
      "not cut, since {run} ran out on {date}"
    }
  }
}

// What a remark says after its evidence. The first case that applies wins.
fn ending(
  request: Request,
  choice: Choice,
  signal_lead: Amount,
  samples: [Sample],
  policy: Policy,
) -> Text {
  if choice.small_cut is some(amount) {
    return "; a cut to {request.quantity.spell(amount)} is under {policy.min_cut}%"
  }

  reason = caveat(choice, samples, policy).map(text => "; {text}") else ""
  if signal_lead == 0 { return reason }
  if shown_peak(samples) is some((peak, _)) and choice.after - signal_lead < peak.at_most {
    return "{reason}; --signal comes before the peak"
  }

  if choice.after < choice.before { return "{reason}; allows for --signal" }
  if choice.after == choice.before and reason.is_empty() { return "; allows for --signal" }
  reason
}

fn resource_remark(
  job: Job,
  resource: Resource,
  plan: Plan,
  runs: [Run],
  policy: Policy,
) -> Remark {
  subject = resource.name
  (some(request), some(choice)) = (job.request(resource), plan.choice(resource))
    else return Remark {
      subject,
      is_change: false,
      text: "{subject} is left alone: the script sets no plain limit",
    }

  samples = comparison.samples(job, runs, resource)
  is_change = plan.resizes(resource)
  before = request.written.text
  outcome = if is_change {
    "{before} -> {request.quantity.spell(choice.after)}"
  } else {
    "stays {before}"
  }

  text = "{subject} {outcome}: {evidence(job, resource, samples)}"
    + ending(request, choice, job.lead(resource), samples, policy)
  Remark { subject, is_change, text }
}

fn queue_remark(plan: Plan) -> Remark {
  text = if plan.moves() {
    "queue {plan.old_queue} -> {plan.queue.name}: the best fit for these requests"
  } else {
    "queue stays {plan.old_queue}"
  }

  Remark { subject: "queue", is_change: plan.moves(), text }
}

fn runs_remark(job: Job, runs: [Run]) -> Remark {
  comparable = runs.count(run => comparison.is_comparable(job, run))
  borrowed = runs.count(run => run.name != job.name and comparison.is_comparable(job, run))
  aside = runs.count(run => job.selection.sets_aside(run))
  text = "runs: {comparable} comparable, {borrowed} of them by other names, {aside} set aside"
  Remark { subject: "runs", is_change: false, text }
}

// `runs` are those under any of the job's names.
pub fn remarks(job: Job, plan: Plan, runs: [Run], policy: Policy) -> List<Remark> {
  opening: List<Remark> = if job.selection.is_given() { [runs_remark(job, runs)] } else { [] }
  opening
    + Resource.all.map(resource => resource_remark(job, resource, plan, runs, policy))
    + [queue_remark(plan)]
}

pub fn hint(like: Str, successes: Int) -> Remark {
  Remark {
    subject: "hint",
    is_change: false,
    text: "hint: \"#JOBTRIM like {like}\" would give it {successful_runs(successes)}",
  }
}
