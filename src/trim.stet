// Trims one script, from its bytes to its new bytes.
import ./comparison
import ./explain { Remark }
import ./header_rules { keeps_header }
import ./job { Job, Resource }
import ./pattern
import ./plan { Plan }
import ./queues { Queue }
import ./rewrite
import ./rules
import ./run { Run }
import ./script { header_size }
import ./selection { Selection }
import ./sizing { Policy }
import ./units { Amount }

// All that scripts are judged by. `runs` is all of the user's runs.
pub type Trimmer {
  pub readonly runs: List<Run>,
  positions_by_name: Map<Text, List<Size>>,
  pub readonly center: List<Queue>,
  pub readonly policy: Policy,
}
  claim is_index_of(@positions_by_name, @runs)

spec fn is_index_of(positions_by_name: Map<Text, List<Size>>, runs: [Run]) -> Bool {
  every name: Text {
    positions = positions_by_name.get(name) else []
    positions.all(at => at < runs.size)
      and positions.map(at => runs[at]) == runs.filter(run => run.name == name)
  }
}

pub data Trimmed { script: List<u8>, remarks: List<Remark> }

pub data SeveralUsers {}

pub spec fn runs_of(user: Text?, runs: [Run]) -> [Run] {
  runs.filter(run => user is none or user == run.user)
}

// Keeps one user's runs, since other people's jobs of the same name are other programs.
pub fn Trimmer.new(take runs: List<Run>, user: Text?, center: [Queue], policy: Policy) -> Trimmer {
  claim fails
    == (user is none and any one in old runs {
      any other in old runs { one.user != other.user }
    })

  claim if succeeds {
    result.runs == runs_of(user, old runs) and result.center == center and result.policy == policy
  }

  if user is none and runs.any(run => run.user != runs[0].user) { fail SeveralUsers {} }

  runs.retain(run => user is none or user == run.user)
  var positions_by_name = Map<Text, List<Size>>()
  for at, run in runs {
    invariant is_index_of(positions_by_name, runs[..at])

    positions_by_name.get_or_insert(run.name, []).push(at)
  }

  Trimmer { runs, positions_by_name, center, policy }
}

// The runs under any of a job's names, in the history's order.
fn Trimmer.own_runs(self, asked: Job) -> List<Run> {
  claim result == @runs.filter(run => rules.goes_by(asked, run.name))

  if not asked.selection.patterns.is_empty() {
    return @runs.filter(run => comparison.goes_by(asked, run.name))
  }

  positions = @positions_by_name.get(asked.name) else return []
  positions.map(at => @runs[at])
}

fn is_comparable_success(asked: Job, run: Run) -> Bool {
  run.succeeded and comparison.is_comparable(asked, run)
}

// Suggests a like line, if the job has too few successes in `runs` and its copies have enough.
fn Trimmer.hint(self, asked: Job, runs: [Run]) -> Remark? {
  // So it's never written into the script.
  claim if result is some(remark) { not remark.is_change }

  if asked.selection.is_given() { return none }
  if runs.count(run => is_comparable_success(asked, run)) >= @policy.min_runs { return none }
  like = try pattern.for_copies(asked.name)
  if not like.has('*') { return none }

  widened = Job { ..asked, selection: Selection { patterns: [like] } }
  var successes = 0
  for name, positions in @positions_by_name {
    if comparison.goes_by(widened, name) {
      successes += positions.count(at => is_comparable_success(widened, @runs[at]))
    }
  }

  if successes >= @policy.min_runs { explain.hint(like, successes) } else { none }
}

// Plans a job's requests and its queue, and puts that into words.
fn Trimmer.decide(self, asked: Job) -> (Plan, List<Remark>) {
  claim if succeeds and rules.lacks_history(asked, @runs, @policy) {
    not result.0.changes_anything()
  }

  claim if succeeds {
    every resource: Resource {
      rules.amount_of(asked, resource) == result.0.choice(resource)?.before
        and (if result.0.choice(resource) is some(choice) {
          sized = rules.judged(@center, asked)
          rules.is_safe(sized, resource, @runs, @policy, choice.before, choice.after)
            and rules.is_founded(sized, resource, @runs, @policy, choice.before, choice.after)
        })
    }
  }

  claim if succeeds and not rules.lacks_history(asked, @runs, @policy) {
    every resource: Resource {
      if result.0.choice(resource) is some(choice) {
        rules.each_listed_queue_accepts(@center, result.0.queue.name, asked, resource, choice.after)
      }
    }
  }

  claim if succeeds {
    if asked.queue is some(named) {
      result.0.old_queue == named.text
    } else {
      any queue in @center { queue.is_default and queue.name == result.0.old_queue }
    }
  }

  runs = @own_runs(asked)
  judged = queues.judged(@center, asked)
  planned = plan.make(judged, runs, @center, @policy)
  var remarks = explain.remarks(judged, planned, runs, @policy)
  if @hint(asked, runs) is some(hint) { remarks.push(hint) }

  // For either resource, only the runs with the job's names count as its history.
  prove runs == @runs.filter(run => rules.goes_by(judged, run.name))
  proof other_jobs_runs_are_ignored(judged, :time, @runs, runs)
  proof other_jobs_runs_are_ignored(judged, :memory, @runs, runs)
  prove if rules.lacks_history(asked, @runs, @policy) {
    rules.lacks_history(judged, @runs, @policy)
  }

  (planned, remarks)
}

// These claims compare the job in the old script with the one that's read from the new script.
pub fn Trimmer.trim(self, source: [u8], file_name: Str) -> Trimmed {
  claim if succeeds {
    job.read(source, file_name) returns before
      and job.read(result.script, file_name) returns after
      and rules.is_same_job(before, after)
      and (if rules.lacks_history(before, @runs, @policy) { result.script == source })
      and every resource: Resource {
        rules.is_rightly_sized(rules.judged(@center, before), after, resource, @runs, @policy)
          and (rules.lacks_history(before, @runs, @policy)
            or rules.fits_own_queue(@center, after, resource))
      }
  }

  claim if succeeds {
    (end, new_end) = (header_size(source), header_size(result.script))
    result.script[new_end..] == source[end..]
      and job.read(source, file_name) returns before
      and (result.script == source or keeps_header(source[..end], result.script[..new_end], before))
  }

  asked = job.read(source, file_name)
  (planned, remarks) = @decide(asked)
  rewritten = rewrite.apply(source, file_name, asked, planned, remarks)

  spec reread = job.read(rewritten, file_name)
  prove rules.is_same_job(asked, reread)
  prove every resource: Resource {
    rules.amount_of(reread, resource) == planned.choice(resource)?.after
  }

  prove every resource: Resource {
    rules.is_rightly_sized(rules.judged(@center, asked), reread, resource, @runs, @policy)
  }

  spec has_history = not rules.lacks_history(asked, @runs, @policy)
  prove every resource: Resource {
    if has_history { rules.fits_own_queue(@center, reread, resource) }
  } by {
    if has_history {
      written_job_fits(@center, asked, reread, planned.queue.name, resource)
    }
  }

  Trimmed { script: rewritten, remarks }
}

proof fn other_jobs_runs_are_ignored(job: Job, resource: Resource, all_runs: [Run], runs: [Run]) {
  require runs == all_runs.filter(run => rules.goes_by(job, run.name))
  claim runs.count(run => rules.is_success(job, resource, run))
    == all_runs.count(run => rules.is_success(job, resource, run))
  claim every policy: Policy {
    rules.has_enough_history(job, resource, runs, policy)
      == rules.has_enough_history(job, resource, all_runs, policy)
  }

  claim every policy: Policy, before: Amount, after: Amount {
    if rules.is_safe(job, resource, runs, policy, before, after) {
      rules.is_safe(job, resource, all_runs, policy, before, after)
    }
  }
}

// A job that was planned as `planned` fits once it's been written as `written`, in the queue
// `name`.
proof fn written_job_fits(
  center: [Queue],
  planned: Job,
  written: Job,
  name: Text,
  resource: Resource,
) {
  require rules.is_same_job(planned, written)
  require if written.queue is some(named) {
    named.text == name
  } else {
    any queue in center { queue.is_default and queue.name == name }
  }

  require if rules.amount_of(written, resource) is some(amount) {
    rules.each_listed_queue_accepts(center, name, planned, resource, amount)
  }

  claim rules.fits_own_queue(center, written, resource)
}
