// Which queue a job ends up in.
import server/scenarios { CommandResult, read_file, run_command, write_file }
import ../main { with_tool }
import ../sacct { Step, ran, three_times }
import ./helpers { Script, inputs, lines, moved, report_on, too_few_runs, write_runs }
import ./jobs { changes, rewritten, small_memory, small_runs, small_time, time_cut }

// A job in bigmem whose one process used so much, and what becomes of its 8G a CPU.
table OneProcess    | tasks: Int | max_rss: Str | peak: Str | after: Str | queue: Str {
  too_few_cpus      | 64         | "100G"       | "1.6G"    | "2G"       | "bigmem"
  too_little_memory | 32         | "100G"       | "3.2G"    | "4G"       | "normal"
  fits_anywhere     | 8          | "8G"         | "1G"      | "2G"       | "short"
}

test "with --mem-per-cpu, a job isn't moved where fewer of its tasks fit a node" with scenarios {
  job = each(OneProcess.all)
  with_tool(() => {
    requested = "cpu={job.tasks},mem={job.tasks * 8}G,node=1"
    write_runs(three_times(id => ran(id, batch_rss: job.max_rss, requested: requested)))
    after = "-p {job.queue} -t 02:25:00 --mem-per-cpu={job.after}"
    move = moved("bigmem", job.queue)
    fit = Script { options: "-J fit -n {job.tasks}" }
    fit.expect_trim("-p bigmem -t 24:00:00 --mem-per-cpu=8G", after, [
      time_cut,
      "memory 8G -> {job.after}: 3 successful runs, peak {job.peak}/CPU (job 1)",
      if job.queue == "bigmem" { "queue stays bigmem" } else { move },
    ])
  })
}

test "with --mem, a job isn't moved where more of its tasks fit a node" with scenarios {
  with_tool(() => {
    time = "time stays 24:00:00: 0 successful runs, peak 02:00:00 (job 1); {too_few_runs}"
    kills = "0 successful runs, 3 killed at up to 120G (job 1)"
    (state, requested) = ("OUT_OF_MEMORY", "cpu=64,mem=120G,node=1")
    steps = [Step { name: "batch", max_rss: "5M" }, Step { max_rss: "3800M", tasks: 64, nodes: 2 }]
    write_runs(
      three_times(id => ran(id, state: state, requested: requested, nodes: 2, steps: steps))
    )
    many_tasks = Script { options: "-J fit -t 24:00:00 -n 64" }
    many_tasks.expect_trim("-p normal --mem=120G", "-p normal --mem=128G", [
      time,
      "memory 120G -> 128G: {kills}; held to the queue's limit",
      "queue stays normal",
    ])

    fewer_cpus = "cpu=8,mem=120G,node=1"
    write_runs(three_times(id => ran(id, batch_rss: "119G", state: state, requested: fewer_cpus)))
    few_tasks = Script { options: "-J fit -t 24:00:00 -n 8" }
    few_tasks.expect_trim("-p normal --mem=120G", "-p bigmem --mem=180G", [
      time,
      "memory 120G -> 180G: {kills}",
      moved("normal", "bigmem"),
    ])
  })
}

test "a request keeps its units, even if they're too coarse for the job to move" with scenarios {
  with_tool(() => {
    write_runs(small_runs("fit"))
    Script {}.expect_trim("-p long -t 2-0 --mem=64gb", "-p short -t 0-02 --mem=12gb", [
      "time 2-0 -> 0-02: {small_time}",
      "memory 64gb -> 12gb: {small_memory}",
      moved("long", "short"),
    ])

    Script {}.expect_trim("-p long -t 600:00 --mem=65536", "-p short -t 75:00 --mem=12300", [
      "time 600:00 -> 75:00: {small_time}",
      "memory 65536 -> 12300: {small_memory}",
      moved("long", "short"),
    ])

    Script {}.expect_trim("-p bigmem -t 0-20:00 --mem=1T", "-p bigmem -t 0-01:15 --mem=1T", [
      "time 0-20:00 -> 0-01:15: {small_time}",
      "memory stays 1T: {small_memory}",
      "queue stays bigmem",
    ])
  })
}

test "a job with a list of queues, or with a QOS, is trimmed where it is" with scenarios {
  (queue, qos) = each(("long,normal", ""), ("long", "--qos=slow"))
  with_tool(() => {
    write_runs(small_runs("fit"))
    fit = Script { options: "-J fit -p {queue} {qos}" }
    fit.expect_trim("-t 600 --mem=64G", "-t 75 --mem=12G", [
      "time 600 -> 75: {small_time}",
      "memory 64G -> 12G: {small_memory}",
      "queue stays {queue}",
    ])
  })
}

test "a request that isn't a plain limit is left alone, and so is the queue" with scenarios {
  with_tool(() => {
    write_runs(small_runs("fit"))
    fit = Script { options: "-J fit -p long" }
    fit.expect_trim("-t 600 --mem=0", "-t 75 --mem=0", [
      "time 600 -> 75: {small_time}",
      "memory is left alone: the script sets no plain limit",
      "queue stays long",
    ])

    fit.expect_trim("-t 600 --time-min=60 --mem=64G", "-t 600 --time-min=60 --mem=12G", [
      "time is left alone: the script sets no plain limit",
      "memory 64G -> 12G: {small_memory}",
      "queue stays long",
    ])
  })
}

test "scripts that can't be placed in a queue are refused, and the next is trimmed" with scenarios {
  with_tool(() => {
    requested = "cpu=64,mem=200G,node=1"
    large_runs: List<Text> = [
      ran("11", "2026-12-20", "01:00:00", "150G", "large", requested: requested),
      ran("12", "2026-12-20", "00:50:00", "9G", "large", requested: requested),
      ran("13", "2026-12-20", "00:40:00", "8G", "large", requested: requested),
    ]

    write_runs(small_runs() + large_runs)
    refused = [
      ("a.sh", Script {}.asking("-N 2-4 -t 600 --mem=64G")),
      ("b.sh", Script { options: "-J large -n 64" }.asking("-p normal -t 600 --mem=120G")),
      ("c.sh", Script {}.asking("-p debug -t 600 --mem=64G")),
    ]

    for (path, source) in refused { write_file(path, source) }
    expect run_command("{inputs} a.sh b.sh c.sh jobs/fit.sh") == CommandResult {
      exit_code: 1,
      stdout: report_on("jobs/fit.sh: changed", changes),
      stderr: lines("jobtrim: ", [
        "a.sh: left alone: can't read --nodes=2-4",
        "b.sh: left alone: no open queue has room for its CPUs and 01:00:00 of time and 150G of "
          + "memory, except where more of its tasks would fit on a node",
        "c.sh: left alone: its queue \"debug\" isn't among the queue limits",
      ]),
    }

    for (path, source) in refused { expect read_file(path) == source }
    expect read_file("jobs/fit.sh") == rewritten
  })
}
