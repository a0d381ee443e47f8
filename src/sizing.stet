// Decides how much of one resource a job should ask for, given how its past runs went.
import time { Date }
import ./units { Amount, Unit }

// A run's highest use. The records don't always give it exactly (see history/memory.stet).
pub data Peak { at_least: Amount, at_most: Amount } where at_least <= at_most

// A run was killed on this date, because it needed more than `limit`.
pub data Shortage { limit: Amount, date: Date }

// What one run shows about one resource. `peak` is none if it wasn't measured.
pub data Usage { peak: Peak?, shortage: Shortage? = none }

// A past run of the same job. One that isn't comparable, because it was set aside or had other
// CPUs, nodes or GPUs, says nothing about amounts, but its recent shortage still forbids a cut.
pub data Sample {
  job_id: Text,
  other_name: Text? = none,  // its job name, if that isn't the script's
  is_comparable: Bool,
  is_set_aside: Bool = false,
  can_justify_cut: Bool,  // Only a run that succeeded can, and not every one of those.
  usage: Usage,
}

pub type Percent = Int where 0 <= it <= 1000
pub type CutPercent = Int where 0 <= it <= 100
pub type RunCount = Int where it >= 1

pub data Policy {
  today: Date,
  headroom: Percent,
  min_runs: RunCount,
  recent_days: Size,
  min_cut: CutPercent = 0,
}

// Nobody knows how much more a killed run needed, so it gets more room than a measured peak does.
const headroom_after_kill = 50

pub type Verdict =
  | too_little_history
  | raise
  | cut
  | already_right
  | recently_ran_out   // It would be cut, but for that.
  | too_few_successes  // The same.

// The job should get `wanted`, but if no queue allows that much, it may get as little as `least`.
pub data Need { least: Int, wanted: Int, verdict: Verdict }

pub fn Sample.is_measured_success(self) -> Bool {
  @is_comparable and @can_justify_cut and @usage.peak is not none
}

pub fn Sample.is_kill(self) -> Bool { @is_comparable and @usage.shortage is not none }

// A date in the future counts as recent, so a wrong clock can't allow a cut.
pub fn Sample.ran_out_recently(self, policy: Policy) -> Bool {
  claim result
    == (@usage.shortage is some(shortage)
      and policy.today.day_number() - shortage.date.day_number() <= policy.recent_days)

  shortage = @usage.shortage else return false
  time.days_between(shortage.date, policy.today) <= policy.recent_days
}

// Whether a request of `amount` covers all that this run is known to have needed.
pub spec fn covers(amount: Int, sample: Sample) -> Bool {
  if not sample.is_comparable { return true }
  (if sample.usage.peak is some(peak) { amount >= peak.at_most })
    and (if sample.usage.shortage is some(shortage) { amount > shortage.limit })
}

fn with_headroom(amount: Amount, headroom: Percent) -> Int {
  claim result >= amount and result * 100 >= amount * (100 + headroom)

  (amount * (100 + headroom)).ceil_div(100)
}

// Three levels that the history sets. They start at 1 because Slurm takes 0 to mean "no limit".
data Levels {
  floor: Int = 1,      // No request is set below this.
  justified: Int = 1,  // What runs certainly used, with headroom. A smaller request is raised.
  ample: Int = 1,      // What runs may have used, with headroom. A larger request is cut.
}

fn levels(comparable: [Sample], headroom: Percent) -> Levels {
  claim 1 <= result.floor <= result.ample and 1 <= result.justified <= result.ample
  claim every sample in comparable { covers(result.floor, sample) }

  var floor = 1, justified = 1, ample = 1
  for sample in comparable {
    if sample.usage.peak is some(peak) {
      floor = max(floor, peak.at_most)
      justified = max(justified, with_headroom(peak.at_least, headroom))
      ample = max(ample, with_headroom(peak.at_most, headroom))
    }

    if sample.usage.shortage is some(shortage) {
      floor = max(floor, shortage.limit + 1)
      next_try = with_headroom(shortage.limit, max(headroom, headroom_after_kill))
      justified = max(justified, max(next_try, shortage.limit + 1))
    }
  }

  Levels { floor, justified, ample: max(ample, justified) }
}

// Sizes a request that now stands at `current`. A new amount is a multiple of `step`.
// The job can't count on the last `lead` of its request, so a cut leaves that much more.
pub fn size(
  current: Amount,
  step: Unit,
  samples: [Sample],
  policy: Policy,
  lead: Amount = 0,
) -> Need {
  claim result.least <= result.wanted
  claim result.wanted == current or result.wanted % step == 0

  // Whatever new amount a queue settles on, it covers every comparable run, and isn't "no limit".
  claim result.least == result.wanted == current
    or (result.least >= 1 and every sample in samples { covers(result.least, sample) })
  claim if result.least < current {
    every sample in samples { covers(result.least - lead, sample) }
  }

  claim if samples.any(sample => sample.ran_out_recently(policy)) { result.least >= current }
  claim if samples.count(sample => sample.is_measured_success()) < policy.min_runs {
    result.least >= current
  }

  claim (result.verdict is :too_little_history)
    == (samples.count(sample => sample.is_measured_success() or sample.is_kill()) < policy.min_runs)
  claim if result.verdict is :too_little_history { result.least == result.wanted == current }

  if samples.count(sample => sample.is_measured_success() or sample.is_kill()) < policy.min_runs {
    return Need { least: current, wanted: current, verdict: :too_little_history }
  }

  Levels { floor, justified, ample } =
    levels(samples.filter(sample => sample.is_comparable), policy.headroom)
  objection = objection_to_cut(samples, policy)

  // Even a request that should be raised may be cut instead, to fit a queue.
  deepest_cut = if objection is none { min(floor + lead, current) } else { current }
  least = max(floor, deepest_cut)
  if current < justified {
    return Need { least, wanted: max(justified, floor).round_up(step), verdict: :raise }
  }

  trimmed = (ample + lead).round_up(step)
  if current <= trimmed {
    return Need { least: min(least, current), wanted: current, verdict: :already_right }
  }

  if objection is some(verdict) { return Need { least: current, wanted: current, verdict } }
  Need { least, wanted: trimmed, verdict: :cut }
}

fn objection_to_cut(samples: [Sample], policy: Policy) -> Verdict? {
  if samples.any(sample => sample.ran_out_recently(policy)) { return :recently_ran_out }
  successes = samples.count(sample => sample.is_measured_success())
  if successes < policy.min_runs { :too_few_successes } else { none }
}

// A lead only holds back a cut. Above the current request, it changes neither end of the need.
pub proof fn lead_never_adds_to_a_raise(
  current: Amount,
  step: Unit,
  samples: [Sample],
  policy: Policy,
  lead: Amount,
) {
  spec warned = size(current, step, samples, policy, lead)
  spec plain = size(current, step, samples, policy, 0)
  claim max(warned.wanted, current) == max(plain.wanted, current)
  claim max(warned.least, current) == max(plain.least, current)
}

// Runs that aren't comparable only matter if one recently ran out, and then only forbid a cut.
pub proof fn other_runs_only_forbid_a_cut(
  current: Amount,
  step: Unit,
  samples: [Sample],
  fewer: [Sample],
  policy: Policy,
  lead: Amount,
  is_held: Bool,
) {
  spec comparable = samples.filter(sample => sample.is_comparable)

  require comparable == fewer.filter(sample => sample.is_comparable)
  require samples.any(sample => sample.ran_out_recently(policy))
    == (is_held or fewer.any(sample => sample.ran_out_recently(policy)))

  spec actual = size(current, step, samples, policy, lead)
  spec alone = size(current, step, fewer, policy, lead)
  claim actual.least == if is_held { max(alone.least, current) } else { alone.least }
  claim actual.wanted == if is_held { max(alone.wanted, current) } else { alone.wanted }
  claim (actual.verdict is :too_little_history) == (alone.verdict is :too_little_history)

  only_comparable_runs_count(samples)
  only_comparable_runs_count(fewer)
}

proof fn only_comparable_runs_count(samples: [Sample]) {
  spec comparable = samples.filter(sample => sample.is_comparable)
  claim samples.count(sample => sample.is_measured_success())
    == comparable.count(sample => sample.is_measured_success())
  claim samples.count(sample => sample.is_measured_success() or sample.is_kill())
    == comparable.count(sample => sample.is_measured_success() or sample.is_kill())
}
