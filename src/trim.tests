// Takes generated histories and scripts from text to text, and checks the rules in NOTES.md on what
// comes out. The expectations use only the generated numbers, and none of the program's logic.
import ./fixtures { center, policy, today }
import ./generated { Asked, Bulk, DaysAgo, Home, Past, Requests, sacct_output }
import ./history
import ./sacct { Step, ran, three_times }

// Few generated runs are comparable successes, so most histories would be too short without these.
type Successes = List<Past> where it.size <= 4

fn as_success(past: Past) -> Past {
  Past { ..past, ending: :completed, difference: none, unmeasured: none }
}

fn history_of(successes: Successes, others: [Past]) -> List<Past> {
  successes.map(as_success) + others
}

type MinCut = Int where 0 <= it <= 100

// What a job's script asks for once it's trimmed by the history in `export`, or none if no queue
// has room for it. `extra_lines` go in its header. This also checks what holds of every trim: only
// the requests change, the script is untouched if they don't, and a second pass changes nothing.
fn trimmed(
  asked: Asked,
  export: Str,
  listed: [Queue] = center(),
  min_cut: MinCut = 0,
  extra_lines: Str = "",
) -> Requests? {
  trimmer = Trimmer.new(history.read(export), "ann", listed, Policy { ..policy, min_cut })
  extended = "{extra_lines}# Sam"
  source = asked.script().replace("# Sam", extended)
  script = trimmer.trim(source, "fit").script catch e {
    expect e.problem.contains("room for")
    return none
  }

  expect script.contains(extended)
  after = asked.read_back(script.replace(extended, "# Sam"))
    else panic("only the requests change, and they keep their units")
  expect (script == source.bytes) == (after == asked.requests())
  expect trimmer.trim(script, "fit").script == script
  after
}

// Whether the queue can run the job, spread as thinly as the script and the queue allow.
fn fits(asked: Asked, requests: Requests) -> Bool {
  home = requests.home
  nodes = asked.nodes() else home.nodes
  nodes <= home.nodes
    and asked.cpus_on_a_node(nodes) <= home.cpus
    and requests.time <= home.minutes * 60
    and asked.memory_on_a_node(requests.memory, nodes) <= home.gigabytes << 20
}

// Whether NOTES.md allows the job to go from its own queue to the one in `after`.
fn may_go_to(asked: Asked, after: Requests) -> Bool {
  if asked.nodes() is not none { return true }
  here = tasks_that_fit(asked, asked.requests().home, after.memory)
  there = tasks_that_fit(asked, after.home, after.memory)
  if asked.is_per_cpu { there >= here } else { there <= here }
}

fn tasks_that_fit(asked: Asked, home: Home, memory: Int) -> Int {
  for tasks in reverse 1..=asked.tasks {
    cpus = tasks * asked.cpus_per_task
    has_memory = not asked.is_per_cpu or cpus * memory <= home.gigabytes << 20
    if cpus <= home.cpus and has_memory { return tasks }
  }

  0
}

fn expect_safe(asked: Asked, after: Requests, past: Past) {
  before = asked.requests()
  if past.is_of_this_job() and past.days_ago <= 30 {
    if past.ending is :timed_out { expect after.time >= before.time }
    if past.ran_out_of_memory() { expect after.memory >= before.memory }
  }

  if not past.is_comparable(asked) { return }
  if after.time != before.time {
    expect after.time >= past.elapsed()
    if past.ending is :timed_out { expect after.time > past.elapsed() }
  }

  if after.time < before.time { expect after.time - asked.lead() >= past.elapsed() }

  if after.memory != before.memory {
    expect asked.memory_on_a_node(after.memory, past.nodes(asked)) >= past.peak(asked)
    tasks = past.tasks_on_first_node(asked)
    cpus = if asked.is_per_cpu { tasks * asked.cpus_per_task } else { 1 }
    expect after.memory * cpus >= past.peak_with(tasks)
    if past.ran_out_of_memory() { expect after.memory > past.memory_request(asked) }
    if asked.is_per_cpu { expect_each_task_covered(asked, after.memory, past) }
  }
}

// A step only has the memory of its own CPUs. Each task gets what it used, or else all that it had.
fn expect_each_task_covered(asked: Asked, per_cpu: Int, past: Past) {
  for_a_task = per_cpu * asked.cpus_per_task
  for step in past.steps {
    expect for_a_task >= step.per_task.kibibytes()
      or for_a_task * asked.tasks >= past.total_memory(asked)
  }
}

fn expect_no_harm(asked: Asked, drawn: [Past]) {
  // No run can have had more tasks on a node than there are CPUs for.
  is_full = fills_its_nodes(asked, center())
  pasts = drawn.map(past => if is_full { Past { ..past, share: :even } } else { past })
  after = trimmed(asked, sacct_output(asked, pasts)) else return
  for past in pasts { expect_safe(asked, after, past) }
  if pasts.count(past => past.is_comparable(asked)) < 3 { expect after == asked.requests() }
  if after != asked.requests() { expect fits(asked, after) }
  if after.memory < asked.requests().memory {
    expect pasts.count(
      past => past.is_comparable(asked) and past.ending is :completed and past.is_fully_measured()
    ) >= 3
  }

  home = asked.requests().home
  if home is :gpu or asked.gpus is not none { expect after.home == home }
  expect (after.home is :gpu) == (home is :gpu)
  expect may_go_to(asked, after)
}

test "no history leads to a harmful script" (
  asked: Asked,
  successes: Successes,
  others: List<Past>,
) {
  expect_no_harm(asked, history_of(successes, others))
}

// Runs of any size seldom fit a queue and leave room for a cut, so these are kept to megabytes.
test "no history leads to a harmful cut" (asked: Asked, successes: Successes, others: List<Past>) {
  pasts = history_of(successes, others).map(past => past.in_megabytes())
  expect_no_harm(Asked { ..asked, bulk: Bulk { units: 60, is_in_gigabytes: true } }, pasts)
}

// Among runs that differ, one that was large on all of its tasks usually hides the others' steps.
test "no run, repeated three times, leads to a harmful --mem-per-cpu" (drawn: Asked, past: Past) {
  asked = Asked { ..drawn, is_per_cpu: true }
  pasts = history_of([past, past, past], []).map(run => run.in_megabytes())
  roomy = without_limits(asked.requests().home)
  after = trimmed(asked, sacct_output(asked, pasts), roomy) else panic("the queue has room")
  expect_safe(asked, after, pasts[0])
}

// Slurm gives such a job every CPU of its nodes, whatever it asked for.
test "a job that has its nodes to itself never gets more memory than they have" (
  asked: Asked,
  successes: Successes,
  others: List<Past>,
) {
  export = sacct_output(asked, history_of(successes, others))
  after = trimmed(asked, export, extra_lines: "#SBATCH --exclusive\n") else return
  expect after.home == asked.requests().home
  if after.memory != asked.requests().memory {
    expect after.memory * (if asked.is_per_cpu { after.home.cpus } else { 1 })
      <= after.home.gigabytes << 20
  }
}

// The new memory request of a job that ran three times, each time with one step.
fn memory_after(options: Str, requested: Str, step: Step, listed: [Queue] = center()) -> Text {
  nodes = requested.cut_text("node=").1?.to_int() else panic("the test gives its nodes")
  runs = three_times(id => ran(id, requested: requested, nodes: nodes, steps: [step]))
  trimmer = Trimmer.new(history.read(sacct.export(runs)), none, listed, policy)
  job.read(trimmer.trim("#SBATCH {options}\n", "fit").script, "fit").memory?.written.text else ""
}

test "unless a script says how many tasks share a node, one node may have had nearly all" {
  (requested, step) = ("cpu=16,mem=120G,node=2", Step { max_rss: "2G", tasks: 16, nodes: 2 })
  expect memory_after("-N 2 -n 16 --mem=60G", requested, step) == "36G"
  expect memory_after("-N 2 --ntasks-per-node=8 --mem=60G", requested, step) == "20G"
  expect memory_after("-N 2 -n 16 --mem-per-cpu=7G", requested, step) == "3G"
}

test "unless a script says how many tasks share a node, one node may have had just one" {
  (requested, step) = ("cpu=8,mem=160G,node=2", Step { name: each("0", "batch"), max_rss: "8G" })
  expect memory_after("-n 8 --mem-per-cpu=20G", requested, step) == "10G"
  expect memory_after("-n 4 -c 2 --mem-per-cpu=20G", requested, step) == "5G"
  even = "-N 2 --ntasks-per-node=4 --mem-per-cpu=20G"
  expect memory_after(even, requested, Step { ..step, name: "batch" }) == "3G"
}

test "however a job's tasks are spread, a numbered step may have had just its own CPUs' memory" {
  options = "{each("-n 8", "-N 2 --ntasks-per-node=4")} --mem-per-cpu=20G"
  requested = each("cpu=8,mem=160G,node=2", "cpu=8,node=2")
  expect memory_after(options, requested, Step { max_rss: "8G" }) == "10G"
}

test "a large step causes no raise in --mem-per-cpu, but a raise covers it" {
  (requested, step) = ("cpu=8,mem=160G,node=1", Step { max_rss: "8G" })
  expect memory_after("-N 1 -n 8 --mem-per-cpu=2G", requested, step) == "2G"
  expect memory_after("-N 1 -n 8 --mem-per-cpu=1G", requested, step) == "8G"
}

// Every way to give each node from 1 to `most` of the tasks.
fn spreads(tasks: Int, nodes: Int, most: Int) -> List<List<Int>> {
  if nodes == 0 {
    return if tasks == 0 { [[]] } else { [] }
  }

  var found = List<List<Int>>()
  for here in 1..=min(tasks, most) {
    for rest in spreads(tasks - here, nodes - 1, most) { found.push(rest + [here]) }
  }

  found
}

fn queue_of(name: Str, cpus: Int, nodes: Int) -> Queue {
  Queue { ..center()[0], name, memory_per_node: 1 << 40, cpus_per_node: cpus, max_nodes: nodes }
}

test "a job is taken to be spread evenly if no queue's nodes allow another way, and only then" {
  (nodes, cpus, is_per_cpu) = (each(2, 3), each(1, 2), each(false, true))
  tasks = each(nodes..=3 * nodes)
  needed = tasks.ceil_div(nodes) * cpus
  listed: List<Queue> = [
    queue_of("home", needed + each(0..=cpus), 3),
    Queue { ..queue_of("other", needed + each(0..=cpus), each(2, 3)), is_open: each(false, true) },
  ]

  possible = listed
    .filter(queue => queue.max_nodes >= nodes)
    .flat_map(queue => spreads(tasks, nodes, queue.cpus_per_node / cpus))

  // Each task used 10G. With --mem-per-cpu, it's worst if just one did, on a node with few CPUs.
  step = if is_per_cpu {
    Step { name: each("0", "batch"), max_rss: "10G" }
  } else {
    Step { max_rss: "10G", tasks, nodes }
  }

  requested = "cpu={tasks * cpus},mem=9T,node={nodes}"
  options =
    "-p home -N {nodes} -n {tasks} -c {cpus} --mem{if is_per_cpu { "-per-cpu" } else { "" }}=999G"
  after = memory_after(options, requested, step, listed)
  gigabytes = after.trim_suffix("G").to_int() else panic("it keeps its unit")
  for here in possible.flat_map(spread => spread) {
    expect if is_per_cpu { gigabytes * here * cpus >= 10 } else { gigabytes >= here * 10 }
  }

  is_even = possible.all(spread => spread.min() == spread.max())
  told = if is_even { "--ntasks-per-node={tasks / nodes}" } else { "" }
  expect after == memory_after("{options} {told}", requested, step, [queue_of("home", 999, 9)])
}

// Whether the script gives its nodes, and they'd be too full for one more task in any queue.
fn fills_its_nodes(asked: Asked, listed: [Queue]) -> Bool {
  (:on_nodes(_), some(nodes)) = (asked.placement, asked.nodes()) else return false
  asked.tasks % nodes == 0
    and listed
      .filter(queue => queue.max_nodes >= nodes)
      .all(queue => asked.cpus_on_a_node(nodes) + asked.cpus_per_task > queue.cpus_per_node)
}

// What a comparable run shows about one resource, measured as the request is.
data Evidence { certain: Int, possible: Int, killed_at: Int?, is_success: Bool }

fn time_evidence(past: Past) -> Evidence {
  Evidence {
    certain: past.elapsed(),
    possible: past.elapsed(),
    killed_at: if past.ending is :timed_out { past.elapsed() } else { none },
    is_success: past.ending is :completed,
  }
}

// A node's memory, measured as the request is. CPUs that don't divide among the nodes make it err
// high.
fn as_requested(asked: Asked, on_a_node: Int, nodes: Int) -> Int {
  if asked.is_per_cpu { on_a_node.ceil_div(asked.cpus() / nodes) } else { on_a_node }
}

fn is_spread_evenly(asked: Asked, listed: [Queue]) -> Bool {
  nodes = asked.nodes() else return false
  nodes == asked.tasks
    or fills_its_nodes(asked, listed)
    or (asked.placement is :per_node(each) and each * nodes == asked.tasks)
}

// With --mem, a node may have had nearly all of the tasks, and with --mem-per-cpu, just one.
fn for_the_worst_spread(asked: Asked, past: Past, listed: [Queue]) -> Int {
  nodes = past.nodes(asked)
  if nodes == 1 or is_spread_evenly(asked, listed) { return 0 }
  if asked.is_per_cpu { return past.peak_with(1).ceil_div(asked.cpus_per_task) }
  min(past.peak_with(asked.tasks - nodes + 1), past.total_memory(asked))
}

// A --mem-per-cpu covers each task of a step with its own CPUs, up to what the run had for one.
fn for_the_largest_task(asked: Asked, past: Past) -> Int {
  if not asked.is_per_cpu { return 0 }
  largest = past.steps.map(step => step.per_task.kibibytes()).max() else 0
  min(largest.ceil_div(asked.cpus_per_task), past.total_memory(asked).ceil_div(asked.cpus()))
}

// The history only gives the whole run's limit, which is shared among the nodes that it asked for.
fn memory_killed_at(asked: Asked, past: Past) -> Int? {
  if not past.ran_out_of_memory() { return none }
  if not asked.is_per_cpu { return past.memory_request(asked) }
  nodes = asked.nodes() else 1
  as_requested(asked, (past.memory_request(asked) * asked.cpus()).ceil_div(nodes), nodes)
}

fn is_success_for_memory(asked: Asked, past: Past) -> Bool {
  may_share_a_node = not asked.is_per_cpu and asked.nodes() is none and past.nodes(asked) > 1
  past.ending is :completed and past.is_fully_measured() and not may_share_a_node
}

fn memory_evidence(asked: Asked, past: Past, listed: [Queue]) -> Evidence {
  nodes = past.nodes(asked)
  if_even = as_requested(asked, past.peak(asked), nodes)
  at_worst = max(for_the_worst_spread(asked, past, listed), for_the_largest_task(asked, past))
  Evidence {
    certain: as_requested(asked, past.largest_task(), nodes),
    possible: max(if_even, at_worst),
    killed_at: memory_killed_at(asked, past),
    is_success: is_success_for_memory(asked, past),
  }
}

// The rule in README.md and NOTES.md for one request, or none if there's too little history.
fn modeled(before: Int, step: Int, lead: Int, runs: [Evidence], ran_out_recently: Bool) -> Int? {
  if runs.count(run => run.is_success or run.killed_at is not none) < 3 { return none }

  var peak = 0, needed_tenths = 0, ample_tenths = 0
  for run in runs {
    peak = max(peak, run.possible)
    needed_tenths = max(needed_tenths, max(run.certain * 12, (run.killed_at else 0) * 15))
    ample_tenths = max(ample_tenths, max(run.possible * 12, needed_tenths))
  }

  if before * 10 < needed_tenths {
    return max(needed_tenths, peak * 10).ceil_div(step * 10) * step
  }

  if ran_out_recently or runs.count(run => run.is_success) < 3 { return before }
  min(before, (ample_tenths + lead * 10).ceil_div(step * 10) * step)
}

fn modeled_amounts(asked: Asked, pasts: [Past], listed: [Queue]) -> (Int?, Int?) {
  comparable = pasts.filter(past => past.is_comparable(asked))
  recent = pasts.filter(past => past.is_of_this_job() and past.days_ago <= 30)
  time = modeled(
    asked.requests().time,
    max(asked.time_style.unit(), 300),
    asked.lead(),
    comparable.map(time_evidence),
    recent.any(past => past.ending is :timed_out),
  )

  memory = modeled(
    asked.requests().memory,
    max(asked.memory_style.unit, 100 << 10),
    0,
    comparable.map(past => memory_evidence(asked, past, listed)),
    recent.any(past => past.ran_out_of_memory()),
  )

  (time, memory)
}

fn without_limits(home: Home) -> List<Queue> {
  queues.read(
    "name,max_time,memory_per_node,cpus_per_node,max_nodes,open\n{home.name}*,unlimited,90000T,999,9,no"
  )
}

test "in a queue with no limits, the requests match a model" (
  asked: Asked,
  successes: Successes,
  others: List<Past>,
) {
  (pasts, before) = (history_of(successes, others), asked.requests())
  roomy = without_limits(before.home)
  (time, memory) = modeled_amounts(asked, pasts, roomy)
  expect trimmed(asked, sacct_output(asked, pasts), roomy) == Requests {
    time: time else before.time,
    memory: memory else before.memory,
    home: before.home,
  }
}

test "a job gets all of its headroom in the first queue that has room for it" (
  asked: Asked,
  successes: Successes,
  others: List<Past>,
) {
  (pasts, before) = (history_of(successes, others), asked.requests())
  (time, memory) = modeled_amounts(asked, pasts, center())
  may_move = before.home is not :gpu and asked.gpus is none
  homes = Home.all.filter(home => if may_move { home is not :gpu } else { home == before.home })
  wanted = homes.map(home => Requests {
    time: time else before.time,
    memory: memory else before.memory,
    home,
  })

  expected = if time is none and memory is none {
    before
  } else {
    wanted.first_where(requests => fits(asked, requests) and may_go_to(asked, requests)) else return
  }

  expect trimmed(asked, sacct_output(asked, pasts)) == expected
}

// What README.md says that a script asks for with --min-cut, if it would get `plain` without it.
fn modeled_min_cut(asked: Asked, plain: Requests, min_cut: MinCut) -> Requests {
  before = asked.requests()
  keeps_time = before.time * (100 - min_cut) / 100 < plain.time < before.time
  keeps_memory = before.memory * (100 - min_cut) / 100 < plain.memory < before.memory
  time = if keeps_time { before.time } else { plain.time }
  memory = if keeps_memory { before.memory } else { plain.memory }
  Requests {
    time: if fits(asked, Requests { ..plain, time }) { time } else { plain.time },
    memory: if fits(asked, Requests { ..plain, memory }) { memory } else { plain.memory },
    home: plain.home,
  }
}

test "--min-cut only takes back small cuts, and never stops a script from fitting" (
  asked: Asked,
  successes: Successes,
  others: List<Past>,
  min_cut: MinCut,
) {
  pasts = history_of(successes, others).map(past => past.in_megabytes())
  export = sacct_output(asked, pasts)
  with_option = trimmed(asked, export, min_cut: min_cut)
  plain = trimmed(asked, export) else {
    expect with_option is none
    return
  }

  after = with_option else panic("a queue has room without the option")
  expect after == modeled_min_cut(asked, plain, min_cut)
  expect after.time >= plain.time and after.memory >= plain.memory
  if after != asked.requests() { expect fits(asked, after) }
  expect fits(asked, after) == fits(asked, plain)
}

// How a run is listed in the history, and whether the script skips its number.
data Listing { is_a_copy: Bool, is_a_task: Bool, is_skipped: Bool }
data Marked { past: Past, listing: Listing }
type MarkedSuccesses = List<Marked> where it.size <= 4

// A job whose script has #JOBTRIM lines. Its `since` is so many days ago.
data Family { asked: Asked, successes: MarkedSuccesses, others: List<Marked>, since: DaysAgo? }

fn Family.runs(self) -> List<Marked> {
  successes = @successes.map(run => Marked { ..run, past: as_success(run.past) })
  (successes + @others).map(run => Marked { ..run, past: run.past.in_megabytes() })
}

fn Family.sets_aside(self, run: Marked) -> Bool {
  (@since is some(days_ago) and run.past.days_ago > days_ago)
    or (run.listing.is_skipped and run.past.ending is not :completed)
}

fn Family.lines(self) -> Text {
  var text = "#JOBTRIM like fit_* f*t\n"
  if @since is some(days_ago) {
    text.add("#JOBTRIM since {today.plus_days(-days_ago) else panic("it's a real date")}\n")
  }

  for id, run in @runs() {
    if run.listing.is_skipped { text.add("#JOBTRIM skip {id}\n") }
  }

  text
}

// What the script asks for once it's trimmed by the runs that `is_listed`. It's none if it's
// refused.
fn Family.trimmed(self, listed: [Queue], is_listed: fn(Marked) -> Bool) -> Requests? {
  var text = sacct_output(@asked, [])
  for id, run in @runs() {
    if not is_listed(run) { continue }
    rows = run.past.rows("{id}{if run.listing.is_a_task { "_1" } else { "" }}", @asked)
    text.add(if run.listing.is_a_copy { rows.replace("|fit|", "|fit_{id}|") } else { rows })
  }

  trimmed(@asked, text, listed, extra_lines: @lines())
}

// To the model, a run that's set aside is like one on other CPUs, and a copy is the job itself.
fn Family.as_modeled(self) -> List<Past> {
  @runs().map(run => {
    is_aside = run.past.is_of_this_job() and @sets_aside(run)
    if is_aside { Past { ..run.past, difference: :cpus } } else { run.past }
  })
}

test "with #JOBTRIM lines, the requests match the model, and do no harm" (family: Family) {
  (asked, pasts) = (family.asked, family.as_modeled())
  before = asked.requests()
  roomy = without_limits(before.home)
  after = family.trimmed(roomy, _ => true) else panic("the queue has room")
  (time, memory) = modeled_amounts(asked, pasts, roomy)
  expect after == Requests {
    time: time else before.time,
    memory: memory else before.memory,
    home: before.home,
  }

  for past in pasts { expect_safe(asked, after, past) }
}

test "a run that's set aside may as well be missing, unless it recently ran out" (family: Family) {
  expect family.trimmed(center(), _ => true) == family.trimmed(center(), run => {
    ran_out = run.past.ending is :timed_out or run.past.ran_out_of_memory()
    not family.sets_aside(run) or (ran_out and run.past.days_ago <= 30)
  })
}
