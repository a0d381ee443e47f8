import ./fixtures { center, finished, gibibyte, hour, job_with, policy, timed_out }
import ./run { Memory }
import ./sizing { Peak, Usage }

fn said(options: Str, runs: [Run], given: Policy = policy) -> List<Text> {
  job = job_with(options)
  remarks(job, plan.make(job, runs, center(), given), runs, given).map(remark => remark.text)
}

fn three_runs() -> List<Run> {
  [finished(600, gibibyte), Run { ..finished(hour, 5 * gibibyte / 2), id: "8" }, finished(60, 9)]
}

test "a change names the run that set it" {
  expect said("-t 48:00:00 --mem=64gb", three_runs()) == [
    "time 48:00:00 -> 01:15:00: 3 successful runs, peak 01:00:00 (job 8)",
    "memory 64gb -> 3gb: 3 successful runs, peak 2.5G (job 8)",
    "queue normal -> short: the best fit for these requests",
  ]
}

test "a request that stays says why" {
  expect said("-t 600", three_runs() + [timed_out(2)]) == [
    "time stays 600: 3 successful runs, peak 01:00:00 (job 8), 1 killed at 02:00:00 (job 9); not cut, since job 9 ran out on 2027-01-07",
    "memory is left alone: the script sets no plain limit",
    "queue stays normal",
  ]
  expect said("-t 600 -c 2", three_runs())[0]
    == "time stays 600: 0 successful runs; too little history, 3 runs are needed (3 had other CPUs, nodes or GPUs)"
}

test "a request that a queue holds back says so" {
  expect said("-p short -t 180", [timed_out(1), timed_out(3), timed_out(2)])[0]
    == "time 180 -> 240: 0 successful runs, 3 killed at up to 03:00:00 (job 9); held to the queue's limit"
}

test "a small cut to the queue's limit is reported like any other" {
  runs = three_runs() + [finished(4 * hour, 1)]
  expect said("-p short -t 250", runs, Policy { ..policy, min_cut: each(4, 5) })[0]
    == "time 250 -> 240: 4 successful runs, peak 04:00:00 (job 7); held to the queue's limit"
}

test "a signal is mentioned for a cut in time, or if nothing else says why the time stays" {
  for (options, runs, is_mentioned) in [
    ("-t 600", three_runs(), true),
    ("-t 75", three_runs(), true),
    ("-t 30", three_runs(), false),
    ("-t 0", three_runs(), false),
    ("-t 600 -c 2", three_runs(), false),
    ("-t 600", three_runs() + [timed_out(2)], false),
    ("-t 240 -p short", three_runs() + [finished(4 * hour, 1)], false),
  ] {
    [time, memory, _] =
      said("{options} --signal=INT --mem=9G -q any", runs) else panic("there are three remarks")
    expect time.ends_with("; allows for --signal") == is_mentioned
    expect not memory.contains("--signal")
  }
}

test "a signal that comes before the peak that's shown is always pointed out" {
  one_run: List<Run> = [finished(hour, 1)]
  for (options, runs, ending) in [
    ("-t 80 --signal=INT@1140", three_runs(), "(job 8); allows for --signal"),
    ("-t 80 --signal=INT@1141", three_runs(), "(job 8); --signal comes before the peak"),
    ("-t 30 --signal=INT@840", three_runs(), "(job 8)"),
    ("-t 30 --signal=INT@841", three_runs(), "(job 8); --signal comes before the peak"),
    ("-t 30 --signal=INT", one_run, "needed; --signal comes before the peak"),
    ("-t 30", one_run, "3 runs are needed"),
    ("-t 30 --signal=INT@3600 -c 2", three_runs(), "had other CPUs, nodes or GPUs)"),
    ("-t 180 --signal=INT@5400", three_runs() + [timed_out(2)], "(job 9); allows for --signal"),
  ] {
    expect said(options, runs)[0].ends_with(ending)
  }
}

test "an estimated peak is marked" {
  memory = Memory { even: Usage { peak: Peak { at_least: gibibyte, at_most: 4 * gibibyte } } }
  expect said("--mem-per-cpu=9G", three_runs() + [Run { ..finished(1, 1), memory }])[1]
    == "memory 9G -> 5G: 4 successful runs, peak up to 4G/CPU (job 7)"
}

test "any #JOBTRIM line adds a count of the runs, even if it picks none" {
  line = each("like none", "since 2020-01-01", "skip 7")
  expect said("-t 600\n#JOBTRIM {line}", three_runs())[0]
    == "runs: 3 comparable, 0 of them by other names, 0 set aside"
}

test "a run that's set aside isn't among those that had other CPUs" {
  expect said("-t 600 -c 2\n#JOBTRIM skip 9", three_runs() + [timed_out(2)])[..2] == [
    "runs: 0 comparable, 0 of them by other names, 1 set aside",
    "time stays 600: 0 successful runs; too little history, 3 runs are needed (3 had other CPUs, nodes or GPUs)",
  ]
}

test "every count of runs is written without commas" {
  count = each(999, 1000, 12_345)
  success = Run { ..finished(hour, 1), name: "fit2" }
  kinds = [success, timed_out(2), Run { ..timed_out(2), id: "5" }, Run { ..success, cpus: 2 }]
  runs = kinds.flat_map(run => List.filled(count, run))
  options = "-t 600\n#JOBTRIM like fit*\n#JOBTRIM skip 5"
  expect said(options, runs, Policy { ..policy, min_runs: 3 * count })[..2] == [
    "runs: {2 * count} comparable, {count} of them by other names, {count} set aside",
    "time stays 600: {count} successful runs, peak 01:00:00 (job 7 of fit2), "
      + "{count} killed at up to 02:00:00 (job 9); "
      + "too little history, {3 * count} runs are needed ({count} had other CPUs, nodes or GPUs)",
  ]

  expect hint("fit*", count).text.ends_with("would give it {count} successful runs")
}
