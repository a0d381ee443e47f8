// Hand-written cases of how memory is trimmed. The generated tests and their model are in trim/.
import ./fixtures { center, policy }
import ./history
import ./sacct { Step, ran, three_times }

// The new memory request of a job that ran three times, each time with one step.
fn memory_after(options: Str, requested: Str, step: Step, listed: [Queue] = center()) -> Text {
  nodes = requested.cut_text("node=").1?.to_int() else panic("the test gives its nodes")
  runs = three_times(id => ran(id, requested: requested, nodes: nodes, steps: [step]))
  trimmer = Trimmer.new(history.read(sacct.export(runs)), none, listed, policy)
  job.read(trimmer.trim("#SBATCH {options}\n", "fit").script, "fit").memory?.written.text else ""
}

test "unless a script says how many tasks share a node, one node may have had nearly all" {
  (requested, step) = ("cpu=16,mem=120G,node=2", Step { max_rss: "2G", tasks: 16, nodes: 2 })
  expect memory_after("-N 2 -n 16 --mem=60G", requested, step) == "36G"
  expect memory_after("-N 2 --ntasks-per-node=8 --mem=60G", requested, step) == "20G"
  expect memory_after("-N 2 -n 16 --mem-per-cpu=7G", requested, step) == "3G"
}

test "unless a script says how many tasks share a node, one node may have had just one" {
  (requested, step) = ("cpu=8,mem=160G,node=2", Step { name: each("0", "batch"), max_rss: "8G" })
  expect memory_after("-n 8 --mem-per-cpu=20G", requested, step) == "10G"
  expect memory_after("-n 4 -c 2 --mem-per-cpu=20G", requested, step) == "5G"
  even = "-N 2 --ntasks-per-node=4 --mem-per-cpu=20G"
  expect memory_after(even, requested, Step { ..step, name: "batch" }) == "3G"
}

test "however a job's tasks are spread, a numbered step may have had just its own CPUs' memory" {
  options = "{each("-n 8", "-N 2 --ntasks-per-node=4")} --mem-per-cpu=20G"
  requested = each("cpu=8,mem=160G,node=2", "cpu=8,node=2")
  expect memory_after(options, requested, Step { max_rss: "8G" }) == "10G"
}

test "a large step causes no raise in --mem-per-cpu, but a raise covers it" {
  (requested, step) = ("cpu=8,mem=160G,node=1", Step { max_rss: "8G" })
  expect memory_after("-N 1 -n 8 --mem-per-cpu=2G", requested, step) == "2G"
  expect memory_after("-N 1 -n 8 --mem-per-cpu=1G", requested, step) == "8G"
}

// Every way to give each node from 1 to `most` of the tasks.
fn spreads(tasks: Int, nodes: Int, most: Int) -> List<List<Int>> {
  if nodes == 0 {
    return if tasks == 0 { [[]] } else { [] }
  }

  var found = List<List<Int>>()
  for here in 1..=min(tasks, most) {
    for rest in spreads(tasks - here, nodes - 1, most) { found.push(rest + [here]) }
  }

  found
}

fn queue_of(name: Str, cpus: Int, nodes: Int) -> Queue {
  Queue { ..center()[0], name, memory_per_node: 1 << 40, cpus_per_node: cpus, max_nodes: nodes }
}

test "a job is taken to be spread evenly if no queue's nodes allow another way, and only then" {
  (nodes, cpus, is_per_cpu) = (each(2, 3), each(1, 2), each(false, true))
  tasks = each(nodes..=3 * nodes)
  needed = tasks.ceil_div(nodes) * cpus
  listed: List<Queue> = [
    queue_of("home", needed + each(0..=cpus), 3),
    Queue { ..queue_of("other", needed + each(0..=cpus), each(2, 3)), is_open: each(false, true) },
  ]

  possible = listed
    .filter(queue => queue.max_nodes >= nodes)
    .flat_map(queue => spreads(tasks, nodes, queue.cpus_per_node / cpus))

  // Each task used 10G. With --mem-per-cpu, it's worst if just one did, on a node with few CPUs.
  step = if is_per_cpu {
    Step { name: each("0", "batch"), max_rss: "10G" }
  } else {
    Step { max_rss: "10G", tasks, nodes }
  }

  requested = "cpu={tasks * cpus},mem=9T,node={nodes}"
  options =
    "-p home -N {nodes} -n {tasks} -c {cpus} --mem{if is_per_cpu { "-per-cpu" } else { "" }}=999G"
  after = memory_after(options, requested, step, listed)
  gigabytes = after.trim_suffix("G").to_int() else panic("it keeps its unit")
  for here in possible.flat_map(spread => spread) {
    expect if is_per_cpu { gigabytes * here * cpus >= 10 } else { gigabytes >= here * 10 }
  }

  is_even = possible.all(spread => spread.min() == spread.max())
  told = if is_even { "--ntasks-per-node={tasks / nodes}" } else { "" }
  expect after == memory_after("{options} {told}", requested, step, [queue_of("home", 999, 9)])
}
