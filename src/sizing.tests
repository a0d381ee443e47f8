const today = Date { year: 2027, month: 1, day: 7 }
const policy = Policy { today, headroom: 20, min_runs: 3, recent_days: 30 }

fn finished(amount: Amount) -> Sample {
  usage = Usage { peak: Peak { at_least: amount, at_most: amount } }
  Sample { job_id: "1", is_comparable: true, can_justify_cut: true, usage }
}

fn killed(limit: Amount, days_ago: Int) -> Sample {
  date = today.plus_days(-days_ago) else panic("the test's date is valid")
  usage = Usage { peak: none, shortage: Shortage { limit, date } }
  Sample { job_id: "2", is_comparable: true, can_justify_cut: false, usage }
}

fn three_runs() -> List<Sample> { [finished(80), finished(100), finished(90)] }

fn sized(current: Amount, samples: [Sample]) -> (Int, Verdict) {
  need = size(current, 10, samples, policy)
  (need.wanted, need.verdict)
}

test "a request goes to the highest peak and its headroom, rounded up" {
  expect size(1000, 10, three_runs(), policy) == Need { least: 100, wanted: 120, verdict: :cut }
  expect sized(1000, three_runs() + [finished(101)]) == (130, :cut)
  expect sized(105, three_runs()) == (120, :raise)
  expect sized(125, three_runs() + [finished(101)]) == (125, :already_right)
}

test "too little history changes nothing" {
  unmeasured = Sample { ..finished(0), usage: Usage { peak: none } }
  other_shape = Sample { ..finished(50), is_comparable: false }
  failed = Sample { ..finished(50), can_justify_cut: false }
  expect sized(1000, []) == (1000, :too_little_history)
  expect sized(1000, [killed(1000, 1)]) == (1000, :too_little_history)
  expect sized(1000, [finished(80), finished(90), each(unmeasured, other_shape, failed)])
    == (1000, :too_little_history)
}

test "a killed run is a lower bound" {
  expect sized(200, three_runs() + [killed(200, 1)]) == (300, :raise)
  expect sized(200, [killed(200, 1), killed(200, 2), killed(100, 3)]) == (300, :raise)
  expect sized(1000, three_runs() + [killed(200, 31)]) == (300, :cut)
  expect sized(1000, three_runs() + [Sample { ..finished(500), can_justify_cut: false }])
    == (600, :cut)
}

test "a recent shortage forbids a cut, even in another shape or with a date in the future" {
  shortage = Sample { ..killed(200, each(30, 0, -9000)), is_comparable: each(true, false) }
  expect size(1000, 10, three_runs() + [shortage], policy)
    == Need { least: 1000, wanted: 1000, verdict: :recently_ran_out }
}

test "kills alone don't justify a cut" {
  expect sized(1000, [finished(80), killed(50, 90), killed(50, 91)]) == (1000, :too_few_successes)
}

test "runs that used nothing don't lead to a request of 0" {
  expect sized(1000, [finished(0), finished(0), finished(0)]) == (10, :cut)
}

test "an uncertain peak limits a cut, and doesn't cause a raise" {
  usage = Usage { peak: Peak { at_least: 100, at_most: 500 } }
  samples = three_runs() + [Sample { ..finished(0), usage }]
  expect sized(1000, samples) == (600, :cut)
  expect sized(500, samples) == (500, :already_right)
  expect sized(200, samples) == (200, :already_right)
  expect sized(110, samples) == (500, :raise)
}

test "a request that has been sized stays put" (
  current: Amount,
  step: Unit,
  samples: [Sample],
  lead: Amount?,
) {
  wanted = Amount.of(size(current, step, samples, policy, lead else 0).wanted) else return
  expect size(wanted, step, samples, policy, lead else 0).wanted == wanted
}
