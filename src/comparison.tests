import ./fixtures { finished, job_with, used }
import ./history
import ./run { Count, Memory, Uneven }
import ./sacct
import ./script { BadScript }

test "a comparable run has the same name, CPUs, nodes and GPUs" {
  run = Run { ..finished(1, 1), nodes: 2, cpus: 8, gpus: 2 }
  expect is_comparable(job_with(each("-N 2 -c 4 --gres=gpu:1", "-n 8 -G 2")), run)
  expect not is_comparable(
    job_with(each("-n 8 -G 2 -J other", "-n 4 -G 2", "-N 1 -n 8 -G 2", "-n 8")),
    run,
  )
}

// Ways to ask sbatch for hardware, and what a run then has.
table Hardware     | options: Str                                    | nodes: Count | cpus: Count | gpus: Size | is_refused: Bool = false {
  tasks            | "-N 2 -n 6 -c 2"                                | 2            | 12          | 0
  per_node         | "-N 2 --ntasks-per-node=4"                      | 2            | 8           | 0
  per_node_alias   | "-N 2 --tasks-per-node=4"                       | 2            | 8           | 0
  told_per_socket  | "-N 1 -n 8 --ntasks-per-socket=4"               | 1            | 8           | 0
  one_thread       | "-c 4 --threads-per-core=1"                     | 1            | 4           | 0
  one_named_node   | "-w n1"                                         | 1            | 1           | 0
  told_named_nodes | "-n 4 -w n1,n2"                                 | 2            | 4           | 0
  gres_models      | "--gres=gpu:a100:1,tmp:9,gpu:v100:2"            | 1            | 1           | 3
  gpu_models       | "--gpus=a100:1,v100:2"                          | 1            | 1           | 3
  per_node_models  | "-N 2 --gpus-per-node=a100:1,v100:2"            | 2            | 2           | 6
  per_task_models  | "-n 2 --gpus-per-task=a100:1,v100:2"            | 1            | 2           | 6
  cpus_per_gpu     | "-G 2 --cpus-per-gpu=4"                         | 1            | 8           | 2          | true
  tasks_per_gpu    | "-G 2 --ntasks-per-gpu=4"                       | 1            | 8           | 2          | true
  gpus_among_tasks | "-G 4 --gpus-per-task=1"                        | 1            | 4           | 4          | true
  gpus_per_socket  | "-n 1 --sockets-per-node=1 --gpus-per-socket=2" | 1            | 1           | 2          | true
  tres_per_task    | "--tres-per-task=cpu=4,gres/gpu=1"              | 1            | 4           | 1          | true
  min_cpus         | "--mincpus=4"                                   | 1            | 4           | 0          | true
  tasks_per_socket | "--ntasks-per-socket=4"                         | 1            | 4           | 0          | true
  sockets          | "--sockets-per-node=2"                          | 1            | 2           | 0          | true
  cores            | "--cores-per-socket=4"                          | 1            | 4           | 0          | true
  topology         | "-B 2:4"                                        | 1            | 8           | 0          | true
  node_file        | "-F two_nodes"                                  | 2            | 2           | 0          | true
  named_nodes      | "-w n1,n2"                                      | 2            | 2           | 0          | true
  node_range       | "-w n[1-2]"                                     | 2            | 2           | 0          | true
}

test "however a script asks for hardware, its own runs are comparable, or else it's refused" {
  hardware = each(Hardware.all)
  if hardware.is_refused {
    expect job_with(hardware.options) fails BadScript { .. }
  } else {
    run = Run { ..finished(1, 1), nodes: hardware.nodes, cpus: hardware.cpus, gpus: hardware.gpus }
    expect is_comparable(job_with(hardware.options), run)
  }
}

table Model | text: Str {
  a100      | "a100"
  a10       | "a10"
  slice     | "1g.5gb"
  digits    | "3090"
}

type FewGpus = Int where 1 <= it <= 2
data Cards { model: Model?, count: FewGpus, is_upper: Bool }
type SomeCards = List<Cards> where it.size <= 3

fn Cards.name(self) -> Text? {
  text = (try @model).text
  if @is_upper { text.upper_ascii() } else { text }
}

fn models_of(all: [Cards]) -> Set<Model> { Set.of(all.filter_map(cards => cards.model)) }

table GpuOption | text: Str           | prefix: Str {
  gres          | "--gres=tmp:big:9," | "gpu:"
  in_all        | "--gpus="           | ""
  per_node      | "--gpus-per-node="  | ""
  per_task      | "--gpus-per-task="  | ""
}

fn GpuOption.ask_for(self, all: [Cards]) -> Text {
  entries = all.map(cards => "{@prefix}{cards.name().map(name => "{name}:") else ""}{cards.count}")
  if all.is_empty() { "" } else { "{@text}{entries.join(",")}" }
}

// A center may leave out the total, if each GPU has a model.
fn run_on(all: [Cards], has_total: Bool) -> Run {
  var requested = "cpu=1,gres/gpumem=9,gres/tmp:big=9"
  for cards in all {
    if cards.name() is some(name) { requested.add(",gres/gpu:{name}={cards.count}") }
  }

  if has_total or all.any(cards => cards.model is none) {
    requested.add(",gres/gpu={all.sum(cards => Int(cards.count))}")
  }

  history.read(sacct.export([sacct.ran("7", requested: requested)]))[0]
}

test "a run is comparable if it had as many GPUs, unless their models are known to differ" (
  asked: SomeCards,
  other: SomeCards,
  option: GpuOption,
  has_total: Bool,
) {
  job = job_with("-n 1 {option.ask_for(asked)}")
  respelled = asked.reversed().map(cards => Cards { ..cards, is_upper: not cards.is_upper })
  swapped = asked.map(cards => Cards { ..cards, model: other.first()?.model })
  for had in [other, respelled, swapped] {
    (mine, theirs) = (models_of(asked), models_of(had))
    expect is_comparable(job, run_on(had, has_total))
      == (had.sum(cards => Int(cards.count)) == asked.sum(cards => Int(cards.count))
        and (mine.is_empty() or theirs.is_empty() or mine == theirs))
  }
}

test "a model counts in any GPU option, even with no count, but not with a count of 0" {
  run = run_on([Cards { model: :a100, count: 1, is_upper: false }], true)
  expect not is_comparable(job_with(each("--gres=gpu:k80", "-G k80", "-G 1 --gres=gpu:k80:1")), run)
  expect is_comparable(job_with(each("--gres=gpu", "--gres=gpu:a100", "-G k80:0,a100:1")), run)
}

test "a step with more tasks than the script has can put one on each CPU" {
  uneven = Uneven { fullest_node: 900, one_task_each: 300, per_cpu: 300 }
  memory = Memory { even: used(500), uneven }
  run = Run { ..finished(60, 500), nodes: 2, cpus: 8, memory }
  expect sample(job_with("-n 4 -c 2 --mem-per-cpu=1G"), run, :memory).usage.peak?.at_most == 300
}

test "samples are measured as the request is" {
  runs = [Run { ..finished(60, 800), nodes: 2, cpus: 8 }, Run { ..finished(1, 1), name: "other" }]
  success = Sample { job_id: "7", is_comparable: true, can_justify_cut: true, usage: used(800) }
  expect samples(job_with("-N 2 -n 8 --mem=1G"), runs, :memory) == [success]
  expect samples(job_with("-n 8 --mem-per-cpu=1G"), runs, :memory)
    == [Sample { ..success, usage: used(200) }]
  expect samples(job_with("-n 8 --mem=1G"), runs, :memory)
    == [Sample { ..success, can_justify_cut: false }]
  expect samples(job_with("-n 8 --mem=1G"), runs, :time) == [Sample { ..success, usage: used(60) }]
}
