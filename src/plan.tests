import ./fixtures { center, finished, gibibyte, hour, job_with, policy, timed_out }

fn three_runs(hours: Amount, gibibytes: Amount) -> List<Run> {
  List.filled(3, finished(hours * hour, gibibytes * gibibyte))
}

fn planned(options: Str, runs: [Run], min_cut: CutPercent = 0) -> Text {
  job = job_with(options)
  plan = make(job, runs, center(), Policy { ..policy, min_cut }) catch e { return e.problem }
  amounts =
    Resource.all.filter_map(resource => job.show(resource, (try plan.choice(resource)).after))
  "{amounts.join(" ")} {plan.queue.name}"
}

test "a job goes to the first open queue that has room" {
  expect planned("-p long -t 7-0:0 --mem=100G", three_runs(1, 10)) == "01:15:00 12G short"
  expect planned("-t 2-0:0 --mem=100G", three_runs(1, 60)) == "01:15:00 72G normal"
  expect planned("-p short -t 4:0:0 --mem=2G", three_runs(1, 1) + [timed_out(4)])
    == "06:00:00 2G normal"
  expect planned("-t 1-0:0 --mem=128G", three_runs(1, 120)) == "01:15:00 144G bigmem"
}

test "a job stays if its queue is closed, is a list, or supplies something that it relies on" {
  runs = three_runs(1, 10)
  expect planned("-p gpu -t 1-0:0 --mem=100G", runs) == "01:15:00 12G gpu"
  expect planned("-p long,normal -t 1-0:0 --mem=100G", runs) == "01:15:00 12G long,normal"
  expect planned("-p long -q slow -t 1-0:0 --mem=100G", runs) == "01:15:00 12G long"
  expect planned("-p long -t 1-0:0", runs) == "01:15:00 long"
  expect planned("-p long --mem=100G", runs) == "12G long"
}

// The run had all 32 of the node's CPUs, and so 128G, though it asked for one.
test "an exclusive job's memory per CPU isn't sized for the CPUs that it names" {
  expect planned("--exclusive -t 600 --mem-per-cpu=4G", three_runs(1, 50)) == "01:15:00 normal"
  expect planned("--exclusive -t 600 --mem=99G", three_runs(1, 50)) == "01:15:00 60G normal"
}

test "with too little history, even a job that would suit another queue stays" {
  expect planned("-p long -t 60 --mem=1G", three_runs(1, 1)[..2]) == "01:00:00 1G long"
}

test "headroom gives way to a queue's limit, and the peak doesn't" {
  expect planned("-p long -t 7-0:0 --mem=9G", three_runs(160, 1)) == "7-00:00:00 2G long"
  expect planned("-p gpu -t 23:0:0 --mem=9G", three_runs(23, 1)) == "1-00:00:00 2G gpu"
  expect planned("-p gpu -t 9:0:0 --mem=9G", three_runs(25, 1))
    == "queue gpu has no room for its CPUs and 1-01:00:00 of time and 1G of memory"
  expect planned("-p long -t 7-0:0 --mem=9G", three_runs(1, 1) + [timed_out(168)])
    == "no open queue has room for its CPUs and 7-00:00:01 of time and 1G of memory"
}

test "if no queue has room for all the headroom, the one that's nearest is chosen" {
  expect planned("-t 1-0:0 --mem=200G", three_runs(23, 127)) == "1-00:00:00 153G bigmem"
  expect planned("-t 1-0:0 --mem=200G", three_runs(23, 110)) == "1-03:40:00 128G normal"
}

test "the tasks that fit on a node only rule out a queue if Slurm chooses the nodes" {
  runs = three_runs(1, 150).map(run => Run { ..run, cpus: 64 })
  expect planned("{each("-N 1", "--ntasks-per-node=64")} -n 64 -t 600 --mem=120G", runs)
    == "01:15:00 180G bigmem"
  expect planned("-n 64 -t 600 --mem=120G", runs)
    == "no open queue has room for its CPUs and 01:00:00 of time and 150G of memory, "
      + "except where more of its tasks would fit on a node"
}

// These runs call for 2000M a CPU, and a node of short has 2048M for each of 32.
test "the tasks that fit on a node are counted before --min-cut keeps a request" {
  runs = three_runs(1, 50).map(run => Run { ..run, cpus: 32 })
  expect planned("-n 32 -t 600 --mem-per-cpu=2200M", runs) == "01:15:00 2G/CPU short"
  expect planned("-n 32 -t 600 --mem-per-cpu=2200M", runs, min_cut: 20) == "01:15:00 2.2G/CPU short"
}

// The minutes that a job gets in a lone queue, or none if that has no room for it.
fn minutes_granted(options: Str, peak: Amount, limit: Amount) -> Int? {
  queue = Queue { ..center()[0], max_time: limit * 60, is_default: true }
  runs = List.filled(3, finished(peak * 60, gibibyte))
  plan = make(job_with(options), runs, [queue], policy) catch _ { return none }
  (try plan.time).after / 60
}

// A queue's limit may fall anywhere among the peak, its headroom, the lead and the request.
test "whatever a queue's limit, a signal only holds back a cut, and keeps all of its lead" {
  (peak, lead) = (50, each(1, 4, 10, 25))
  for before in 45..=95 {
    for limit in 45..=95 {
      plain = minutes_granted("-t {before}", peak, limit)
      warned = minutes_granted("-t {before} --signal=USR1@{(lead - 1) * 60}", peak, limit)
      if plain is none or plain is some(after) and after >= before {
        expect warned == plain
      } else {
        most = min(min(before, limit), (60 + lead).round_up(5))
        expect warned == if most == before or most - lead >= peak { some(most) } else { none }
      }
    }
  }
}

// These runs call for 3:40:00 and 60G, and short allows 4:00:00 and 64G.
test "a small cut is made if a script wouldn't fit its queue without it" {
  runs = three_runs(3, 50)
  expect planned("-p normal -t 240 --mem=64G", runs, min_cut: 20) == "04:00:00 64G short"
  expect planned("-p normal -t 241 --mem=64G", runs, min_cut: 20) == "03:40:00 64G short"
  expect planned("-p normal -t 240 --mem=65G", runs, min_cut: 20) == "04:00:00 60G short"
  expect planned("-p short -t 241 --mem=99G", runs, min_cut: 20) == "03:40:00 60G short"
  expect planned("-p long,short -t 60 --mem=65G", runs, min_cut: 20) == "03:40:00 60G long,short"
}

test "a request that's over its queue's limit is cut, even if nothing else changes" {
  runs = three_runs(3, 50)
  expect planned("-p short -t 241 --mem=65G", runs, min_cut: 20) == "03:40:00 60G short"
  expect planned("-p short -t 240 --mem=65G", runs, min_cut: 20) == "04:00:00 60G short"
}
