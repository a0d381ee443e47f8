// How memory is sized from the steps, tasks and nodes of past runs.
import server/scenarios { read_file, run_command, write_file }
import ../fixtures { queue_limits }
import ../main { with_tool }
import ../sacct { Step, ran, three_times }
import ./helpers { Script, inputs, lines, moved, write_runs }
import ./jobs { one_cpu, time_cut }

test "memory isn't cut to what a job's shell used, when its work wasn't measured" with scenarios {
  with_tool(() => {
    steps = [Step { name: "batch", max_rss: "5120K" }, Step { max_rss: "" }]
    write_runs(
      three_times(
        id => ran(id, elapsed: "01:00:00", name: "fit.sh", requested: one_cpu, steps: steps)
      )
    )
    expect run_command("{inputs} jobs/fit.sh").exit_code == 0
    expect read_file("jobs/fit.sh")?.lines()[1] == "#SBATCH -p short -t 01:15:00 --mem=64G"
  })
}

test "--mem-per-cpu covers the largest of the steps that ran side by side" with scenarios {
  with_tool(() => {
    var steps: List<Step> = [Step { name: "batch", max_rss: "5M" }, Step { max_rss: "3500M" }]
    for number in 1..8 { steps.push(Step { name: "{number}", max_rss: "100M" }) }
    write_runs(three_times(id => ran(id, requested: "cpu=8,mem=32000M,node=1", steps: steps)))
    before = "-p normal -t 24:00:00 --mem-per-cpu=4000M"
    eight_tasks = Script { options: "-J fit -N 1 -n 8" }
    eight_tasks.expect_trim(before, "-p short -t 02:25:00 --mem-per-cpu=4000M", [
      time_cut,
      "memory stays 4000M: 3 successful runs, peak up to 3.5G/CPU (job 1)",
      moved("normal", "short"),
    ])

    four_tasks = Script { options: "-J fit -N 1 -n 4 -c 2" }
    four_tasks.expect_trim(before, "-p short -t 02:25:00 --mem-per-cpu=2100M", [
      time_cut,
      "memory 4000M -> 2100M: 3 successful runs, peak up to 1.8G/CPU (job 1)",
      moved("normal", "short"),
    ])
  })
}

test "a step's task isn't taken to have needed more for a CPU than its run had" with scenarios {
  with_tool(() => {
    steps = [Step { name: "batch", max_rss: "5M" }, Step { max_rss: "20G" }]
    write_runs(three_times(id => ran(id, requested: "cpu=8,mem=32G,node=1", steps: steps)))
    before = "-p normal -t 24:00:00 --mem-per-cpu=8G"
    eight_tasks = Script { options: "-J fit -N 1 -n 8" }
    eight_tasks.expect_trim(before, "-p short -t 02:25:00 --mem-per-cpu=5G", [
      time_cut,
      "memory 8G -> 5G: 3 successful runs, peak up to 4G/CPU (job 1)",
      moved("normal", "short"),
    ])
  })
}

test "a raise stops at what the whole job had" with scenarios {
  (before, after) = each(("8G", "16G"), ("9G", "9G"), ("64G", "20G"))
  with_tool(() => {
    steps = [Step { name: "batch", max_rss: "5M" }, Step { max_rss: "7G", tasks: 32, nodes: 2 }]
    requested = "cpu=64,mem=16G,node=2"
    write_runs(three_times(id => ran(id, requested: requested, nodes: 2, steps: steps)))
    outcome = if after == before { "stays {before}" } else { "{before} -> {after}" }
    fit = Script { options: "-J fit -N 2 --ntasks-per-node=16 -c 2" }
    fit.expect_trim("-p normal -t 24:00:00 --mem={before}", "-p short -t 02:25:00 --mem={after}", [
      time_cut,
      "memory {outcome}: 3 successful runs, peak up to 16G (job 1)",
      moved("normal", "short"),
    ])
  })
}

// A run whose 128 tasks filled 4 nodes, with 60G on each.
fn on_full_nodes(id: Str, per_task: Str = "500M", state: Str = "COMPLETED") -> Text {
  requested = "cpu=128,mem=240G,node=4"
  ran(id, "2026-11-0{id}", "01:00:00", state: state, requested: requested, nodes: 4, steps: [
    Step { name: "batch", max_rss: "5000K", state: "COMPLETED" },
    Step { max_rss: per_task, tasks: 128, nodes: 4, elapsed: "00:59:00" },
  ])
}

const mpi = Script { options: "-J fit -N 4 -n 128" }
const mpi_requests = "-p normal -t 4:00:00 --mem=60G"
const mpi_time_cut = "time 4:00:00 -> 1:15:00: 3 successful runs, peak 01:00:00 (job 1)"

test "a job that fills its nodes is cut to what a full node held" with scenarios {
  with_tool(() => {
    write_runs(three_times(id => on_full_nodes(id)))
    mpi.expect_trim(mpi_requests, "-p short -t 1:15:00 --mem=19G", [
      mpi_time_cut,
      "memory 60G -> 19G: 3 successful runs, peak up to 15.7G (job 1)",
      moved("normal", "short"),
    ])
  })
}

test "a job that fills its nodes is raised from what a full node was killed at" with scenarios {
  with_tool(() => {
    killed = on_full_nodes("4", "1900M", "OUT_OF_MEMORY")
    write_runs(three_times(id => on_full_nodes(id)) + [killed])
    mpi.expect_trim(mpi_requests, "-p normal -t 1:15:00 --mem=90G", [
      mpi_time_cut,
      "memory 60G -> 90G: 3 successful runs, peak up to 15.7G (job 1), 1 killed at 60G (job 4)",
      "queue stays normal",
    ])
  })
}

test "a job doesn't fill its nodes if even a closed queue has larger ones" with scenarios {
  with_tool(() => {
    write_runs(three_times(id => on_full_nodes(id)))
    write_file("queues", "{queue_limits}\nwide, 1-00:00:00, 256G, 64, 4, no\n")
    mpi.expect_trim(mpi_requests, "-p short -t 1:15:00 --mem=60G", [
      mpi_time_cut,
      "memory stays 60G: 3 successful runs, peak up to 61.1G (job 1)",
      moved("normal", "short"),
    ])
  })
}
