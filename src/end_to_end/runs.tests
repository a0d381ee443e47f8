// Which runs count in a script's history.
import server/scenarios { CommandResult, read_file, run_command, write_file }
import ../main { with_tool }
import ../sacct { Step, ran, three_times }
import ./helpers { Script, first_remark, inputs, moved, too_few_runs, write_runs }
import ./jobs { changes, one_cpu, original, small_memory, small_runs, small_time, time_cut }

test "only one person's runs are used" with scenarios {
  with_tool(() => {
    other = ran("4", "2027-01-01", "09:00:00", name: "fit.sh", user: "bo", requested: "cpu=1")
    write_runs(small_runs() + [other])
    expect run_command("{inputs} jobs/fit.sh") == CommandResult {
      exit_code: 2,
      stderr: "jobtrim: the history has several people's runs, so choose one with --user\n",
    }

    expect read_file("jobs/fit.sh") == original
    expect first_remark("--user ann") == changes[0]
    expect first_remark("--user bo").contains("too little history")
  })
}

const for_a_day = "-t 24:00:00 --mem=64G"
const memory_cut = "memory 64G -> 2G: 3 successful runs, peak 1G (job 1)"

test "a job isn't cut to the time that its work took to crash" with scenarios {
  with_tool(() => {
    deaths = [("1", "CANCELLED"), ("2", "NODE_FAIL"), ("3", "CANCELLED by 1000")]
    write_runs(deaths.map(((id, state)) => {
      work = Step { max_rss: "20M", state, end: "2026-12-20T11:59:50", elapsed: "00:00:30" }
      ran(id, "2026-12-20T12:00:00", "00:00:40", "5M", requested: one_cpu, steps: [work])
    }))

    Script {}.expect_trim(for_a_day, for_a_day, [
      "time stays 24:00:00: 0 successful runs, peak 00:00:40 (job 1); {too_few_runs}",
      "memory stays 64G: 0 successful runs, peak up to 25M (job 1); {too_few_runs}",
      "queue stays normal",
    ])
  })
}

test "a run with a canceled step can be skipped, unless that step is extern" with scenarios {
  with_tool(() => {
    outer = Step { name: "extern", max_rss: "0", state: "CANCELLED" }
    successes = three_times(id => ran(id, batch_rss: "1G", requested: one_cpu, steps: [outer]))
    work = Step { max_rss: "30G", state: "CANCELLED" }
    crashed = ran("7", "2026-12-20", "20:00:00", "1G", requested: one_cpu, steps: [work])
    write_runs(successes + [crashed])
    fit = Script { marks: ["skip 1 7"] }
    fit.expect_trim("-p normal {for_a_day}", "-p short -t 02:25:00 --mem=2G", [
      "runs: 3 comparable, 0 of them by other names, 1 set aside",
      time_cut,
      memory_cut,
      moved("normal", "short"),
    ])
  })
}

// What three runs asked for, and whether they count for a script in the queue gpu.
table GpuCase       | requested: Str               | options: Str        | is_comparable: Bool {
  no_gpu            | "gres/gpu:a100=1"            | ""                  | false
  same_model        | "gres/gpu:a100=1"            | "--gres=gpu:A100:1" | true
  other_gres        | "gres/gpu:a100=1,gres/gpu=1" | "--gres=gpu:k80:1"  | false
  other_gpus        | "gres/gpu:a100=1,gres/gpu=1" | "--gpus=k80:1"      | false
  script_names_none | "gres/gpu:a100=1,gres/gpu=1" | "--gres=gpu:1"      | true
  run_names_none    | "gres/gpu=1"                 | "--gres=gpu:k80:1"  | true
}

test "a script is only cut by runs on GPUs that may be like its own" with scenarios {
  gpus = each(GpuCase.all)
  with_tool(() => {
    requested = "cpu=1,{gpus.requested},mem=64G,node=1"
    write_runs(three_times(id => ran(id, batch_rss: "1G", requested: requested)))
    (fit, stays) = (Script { options: "-J fit -p gpu {gpus.options}" }, "queue stays gpu")
    if gpus.is_comparable {
      fit.expect_trim(for_a_day, "-t 02:25:00 --mem=2G", [time_cut, memory_cut, stays])
    } else {
      why = "0 successful runs; {too_few_runs} (3 had other CPUs, nodes or GPUs)"
      fit.expect_trim(for_a_day, for_a_day, [
        "time stays 24:00:00: {why}",
        "memory stays 64G: {why}",
        stays,
      ])
    }
  })
}

fn killed_after_two_hours(end: Str) -> Text {
  ran("4", end, "02:00:05", "1G", state: "TIMEOUT", time_limit: "02:00:00", requested: one_cpu)
}

test "a kill forbids a cut for all of the 30th day, and no longer" with scenarios {
  with_tool(() => {
    evidence = "{small_time}, 1 killed at 02:00:00 (job 4)"
    before = "-p normal -t 600 --mem=12G"
    write_runs(small_runs("fit") + [killed_after_two_hours("2026-12-08T00:00:00")])
    Script {}.expect_trim(before, before, [
      "time stays 600: {evidence}; not cut, since job 4 ran out on 2026-12-08",
      "memory stays 12G: {small_memory}",
      "queue stays normal",
    ])

    write_runs(small_runs("fit") + [killed_after_two_hours("2026-12-07T23:59:59")])
    Script {}.expect_trim(before, "-p short -t 180 --mem=12G", [
      "time 600 -> 180: {evidence}",
      "memory stays 12G: {small_memory}",
      moved("normal", "short"),
    ])
  })
}

test "two runs are too little history, even if two exports list them" with scenarios {
  with_tool(() => {
    runs = small_runs("fit")
    unfinished = ran("2", "Unknown", "00:20:00", "", state: "RUNNING", requested: one_cpu)
    write_file("runs", sacct.export([runs[0], unfinished]) + sacct.export(runs[..2]))
    kept = "-p long -t 600 --mem=64G"
    Script {}.expect_trim(kept, kept, [
      "time stays 600: 2 successful runs, peak 01:00:00 (job 1); {too_few_runs}",
      "memory stays 64G: 2 successful runs, peak 10G (job 1); {too_few_runs}",
      "queue stays long",
    ])
  })
}
