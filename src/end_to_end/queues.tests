// Which queue a job ends up in.
import server/scenarios
import ../main { with_tool }
import ../sacct { Step, ran, three_times }
import ./helpers { Script, moved, too_few_runs, write_runs }
import ./jobs { time_cut }

// A job in bigmem whose one process used so much, and what becomes of its 8G a CPU.
table OneProcess    | tasks: Int | max_rss: Str | peak: Str | after: Str | queue: Str {
  too_few_cpus      | 64         | "100G"       | "1.6G"    | "2G"       | "bigmem"
  too_little_memory | 32         | "100G"       | "3.2G"    | "4G"       | "normal"
  fits_anywhere     | 8          | "8G"         | "1G"      | "2G"       | "short"
}

test "with --mem-per-cpu, a job isn't moved where fewer of its tasks fit a node" with scenarios {
  job = each(OneProcess.all)
  with_tool(() => {
    requested = "cpu={job.tasks},mem={job.tasks * 8}G,node=1"
    write_runs(three_times(id => ran(id, batch_rss: job.max_rss, requested: requested)))
    after = "-p {job.queue} -t 02:25:00 --mem-per-cpu={job.after}"
    move = moved("bigmem", job.queue)
    fit = Script { options: "-J fit -n {job.tasks}" }
    fit.expect_trim("-p bigmem -t 24:00:00 --mem-per-cpu=8G", after, [
      time_cut,
      "memory 8G -> {job.after}: 3 successful runs, peak {job.peak}/CPU (job 1)",
      if job.queue == "bigmem" { "queue stays bigmem" } else { move },
    ])
  })
}

test "with --mem, a job isn't moved where more of its tasks fit a node" with scenarios {
  with_tool(() => {
    time = "time stays 24:00:00: 0 successful runs, peak 02:00:00 (job 1); {too_few_runs}"
    kills = "0 successful runs, 3 killed at up to 120G (job 1)"
    (state, requested) = ("OUT_OF_MEMORY", "cpu=64,mem=120G,node=1")
    steps = [Step { name: "batch", max_rss: "5M" }, Step { max_rss: "3800M", tasks: 64, nodes: 2 }]
    write_runs(
      three_times(id => ran(id, state: state, requested: requested, nodes: 2, steps: steps))
    )
    many_tasks = Script { options: "-J fit -t 24:00:00 -n 64" }
    many_tasks.expect_trim("-p normal --mem=120G", "-p normal --mem=128G", [
      time,
      "memory 120G -> 128G: {kills}; held to the queue's limit",
      "queue stays normal",
    ])

    fewer_cpus = "cpu=8,mem=120G,node=1"
    write_runs(three_times(id => ran(id, batch_rss: "119G", state: state, requested: fewer_cpus)))
    few_tasks = Script { options: "-J fit -t 24:00:00 -n 8" }
    few_tasks.expect_trim("-p normal --mem=120G", "-p bigmem --mem=180G", [
      time,
      "memory 120G -> 180G: {kills}",
      moved("normal", "bigmem"),
    ])
  })
}
