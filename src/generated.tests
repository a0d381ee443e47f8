// Made-up jobs and their past runs, and the text that a researcher and sacct would write for them.
// Nothing here uses the program's logic. Amounts are in seconds and kibibytes.
import time
import ./fixtures { today }
import ./sacct

// The ranges reach a little past the largest queue's limits.
type Minutes = Int where 1 <= it <= 11_000
type Seconds = Int where 0 <= it <= 59
type Units = Int where 1 <= it <= 1100
pub type DaysAgo = Int where -2 <= it <= 60
type Few = Int where 1 <= it <= 3
type Tasks = Int where 1 <= it <= 6
type Cpus = Int where 1 <= it <= 17
type SignalSeconds = Int where 0 <= it <= 65_535

pub data Bulk { units: Units, is_in_gigabytes: Bool }

pub fn Bulk.kibibytes(self) -> Int {
  @units << if @is_in_gigabytes { 20 } else { 10 }
}

pub table Home | minutes: Int | gigabytes: Int | cpus: Int | nodes: Int {
  short        | 240          | 64             | 32        | 4
  normal       | 2880         | 128            | 32        | 16
  long         | 10_080       | 128            | 32        | 4
  bigmem       | 1440         | 1024           | 64        | 1
  gpu          | 1440         | 256            | 48        | 2
}

// `marks` come between the numbers, and `fields` has the seconds that each number stands for.
pub table TimeStyle | marks: Str | fields: List<Int> {
  minutes           | ""         | [60]
  seconds           | ":"        | [60, 1]
  clock             | "::"       | [3600, 60, 1]
  days_hours        | "-"        | [86_400, 3600]
  days_minutes      | "-:"       | [86_400, 3600, 60]
  days_clock        | "-::"      | [86_400, 3600, 60, 1]
}

pub fn TimeStyle.unit(self) -> Int { @fields[@fields.size - 1] }

fn TimeStyle.write(self, seconds: Int) -> Text {
  var text = "{seconds / @fields[0]}"
  for at, mark in @marks.bytes {
    text.add("{Char(mark)}{(seconds % @fields[at] / @fields[at + 1]).zero_pad(2)}")
  }

  text
}

fn TimeStyle.read(self, text: Str) -> Int? {
  if text.bytes.filter(byte => not byte.is_digit()) != @marks.bytes { return none }
  var seconds = 0
  for at, digits in text.replace("-", ":").split(':').list() {
    seconds += (try digits.to_int()) * @fields[at]
  }

  seconds
}

pub table MemoryStyle | suffix: Str | unit: Int {
  gibi                | "G"         | 1 << 20
  bare                | ""          | 1 << 10
  mebi                | "M"         | 1 << 10
  lower_gibi          | "gb"        | 1 << 20
  kibi                | "k"         | 1
  tebi                | "TB"        | 1 << 30
}

fn MemoryStyle.read(self, text: Str) -> Int? {
  (try (try text.strip_suffix(@suffix)).to_int()) * @unit
}

pub type Spelling = equals | spaced | quoted | letter | joined

// An option that has no letter is given by its name.
fn Spelling.option(self, name: Str, letter: Str, value: Str) -> Text {
  match self {
    :letter if letter != "" => "-{letter} {value}"
    :joined if letter != "" => "-{letter}{value}"
    :spaced | :letter => "--{name} {value}"
    :quoted => "--{name}='{value}'"
    :equals | :joined => "--{name}={value}"
  }
}

// How a script spreads its tasks. With `:anywhere`, Slurm chooses the number of nodes.
pub type Placement = anywhere | on_nodes(Few) | per_node(Few)
pub type Gpus = gres(Few) | per_node(Few) | per_task(Few) | in_all(Few)

pub table SignalName | text: Str {
  named              | "USR1"
  to_the_shell       | "B:TERM"
  at_a_reservation   | "R:10"
}

pub data Signal { name: SignalName, seconds: SignalSeconds? }

// A job with no `home` is in the default queue.
pub data Asked {
  minutes: Minutes,
  bulk: Bulk,
  is_per_cpu: Bool,
  home: Home?,
  tasks: Tasks,
  cpus_per_task: Cpus,
  placement: Placement,
  gpus: Gpus?,
  signal: Signal?,
  time_style: TimeStyle,
  memory_style: MemoryStyle,
  spelling: Spelling,
  first_option: Few,
  is_on_one_line: Bool,
  has_crlf: Bool,
}

pub data Requests { time: Int, memory: Int, home: Home }

pub fn Asked.requests(self) -> Requests {
  Requests {
    time: (@minutes * 60).round_up(@time_style.unit()),
    memory: @bulk.kibibytes().round_up(@memory_style.unit),
    home: @home else :normal,
  }
}

// How long before its time limit Slurm may tell the job to stop.
pub fn Asked.lead(self) -> Int {
  signal = @signal else return 0
  (signal.seconds else 60) + 60
}

pub fn Asked.nodes(self) -> Int? {
  match @placement {
    :anywhere => if @tasks == 1 { 1 } else { none }
    :on_nodes(nodes) => min(nodes, @tasks)
    :per_node(tasks) => @tasks.ceil_div(tasks)
  }
}

pub fn Asked.cpus(self) -> Int { @tasks * @cpus_per_task }

// The CPUs on the fullest of this many nodes.
pub fn Asked.cpus_on_a_node(self, nodes: Int) -> Int { @tasks.ceil_div(nodes) * @cpus_per_task }

// The memory that the fullest node gets from a request.
pub fn Asked.memory_on_a_node(self, request: Int, nodes: Int) -> Int {
  if @is_per_cpu { request * @cpus_on_a_node(nodes) } else { request }
}

fn Asked.gpus_on(self, nodes: Int) -> Int {
  match @gpus else return 0 {
    :gres(each) | :per_node(each) => each * nodes
    :per_task(each) => each * @tasks
    :in_all(total) => total
  }
}

fn Asked.hardware_options(self) -> List<Text> {
  var options: List<Text> = []
  if @tasks > 1 or @placement is :per_node(_) {
    options.push(@spelling.option("ntasks", "n", "{@tasks}"))
  }

  if @cpus_per_task > 1 {
    options.push(@spelling.option("cpus-per-task", "c", "{@cpus_per_task}"))
  }

  match @placement {
    :anywhere => {}
    :on_nodes(nodes) => options.push(@spelling.option("nodes", "N", "{min(nodes, @tasks)}"))
    :per_node(tasks) => options.push(@spelling.option("ntasks-per-node", "", "{tasks}"))
  }

  gpus = @gpus else return options
  options + [
    match gpus {
      :gres(each) => @spelling.option("gres", "", "gpu:a100:{each}")
      :per_node(each) => @spelling.option("gpus-per-node", "", "{each}")
      :per_task(each) => @spelling.option("gpus-per-task", "", "{each}")
      :in_all(total) => @spelling.option("gpus", "G", "{total}")
    },
  ]
}

const opening =
  "#!/bin/sh\n# Sam had -t 9\n##SBATCH --mem=9G\n#SBATCH -t 9 --comment '--mem=9G'\n\n"

const commands = "run --time=5\n#SBATCH --mem=1G\n# jobtrim: time 1 -> 2\n"

// The script with <time>, <memory> and <queue> in place of its values.
fn Asked.template(self, last_lines: Str) -> Text {
  var options: List<Text> = [
    @spelling.option("time", "t", "<time>"),
    @spelling.option(if @is_per_cpu { "mem-per-cpu" } else { "mem" }, "", "<memory>"),
    if @home is none { "--requeue" } else { @spelling.option("partition", "p", "<queue>") },
  ]

  if @signal is some(signal) {
    when = if signal.seconds is some(seconds) { "@{seconds}" } else { "" }
    options.push(@spelling.option("signal", "", "{signal.name.text}{when}"))
  }

  options.rotate_left(@first_option - 1)
  between = if @is_on_one_line { " " } else { "\n# why\n#SBATCH\t" }
  header = "{opening}#SBATCH {(options + @hardware_options()).join(between)} # was -t 7\n"
  text = "{header}{last_lines}# jobtrim: time matters here\n\n{commands}"
  if @has_crlf { text.replace("\n", "\r\n") } else { text }
}

pub fn Asked.script(self) -> Text {
  requests = @requests()
  @template("")
    .replace("<time>", @time_style.write(requests.time))
    .replace("<memory>", "{requests.memory / @memory_style.unit}{@memory_style.suffix}")
    .replace("<queue>", requests.home.name)
}

// What `text` has for each <name> in a template, or none if it differs anywhere else.
fn values_in(template: Str, text: Str) -> Map<Text, Text>? {
  pieces = template.split('<').list()
  var rest = try text.strip_prefix(pieces[0]), values = Map<Text, Text>()
  for piece in pieces[1..] {
    (name, literal) = piece.cut('>')
    size = rest.find_in(ascii_set(" '\r\n")) else rest.size
    values[name] = rest[..size]
    rest = try rest[size..].strip_prefix(try literal)
  }

  if rest.is_empty() { values } else { none }
}

// Reads a trimmed script. Returns none if a request has other units, or if anything has changed but
// the requests, the comments on the evidence and a line that takes it out of the default queue.
pub fn Asked.read_back(self, script: [u8]) -> Requests? {
  lines = (try script.utf8()).split('\n').filter(line => {
    not (line.starts_with("# jobtrim: ") and line[11..].contains(": "))
  })

  text = lines.join("\n")
  values = try (values_in(@template(""), text)
    else if @home is none {
      values_in(@template("#SBATCH --partition=<queue>\n"), text)
    } else {
      none
    })

  Requests {
    time: try @time_style.read(try values.get("time")),
    memory: try @memory_style.read(try values.get("memory")),
    home: if values.get("queue") is some(name) { try Home.from_name(name) } else { :normal },
  }
}

pub table Ending | state: Str {
  completed      | "COMPLETED"
  timed_out      | "TIMEOUT"
  no_memory      | "OUT_OF_MEMORY"
  failed         | "FAILED"
  step_no_memory | "COMPLETED"
}

pub type Difference = cpus | nodes | gpus | name | user

// One srun. It runs one task or all of the job's, after the step before it or alongside that.
pub data Step { per_task: Bulk, has_all_tasks: Bool, is_alongside: Bool }
type Steps = List<Step> where it.size <= 3

// A step that has no MaxRSS. If it did some of the job's work, nobody knows what that used.
pub table Unmeasured | step: Str | seconds: Int | max_rss: Str | did_work: Bool {
  blank              | "9"       | 1            | ""           | true
  zero               | "9"       | 60           | "0"          | true
  instant            | "9"       | 0            | "0"          | false
  outer              | "extern"  | 60           | "0"          | false
}

// How many tasks Slurm put on the first node, where the script left it a choice.
pub type Share = even | most | fewest

// A killed run used all that it had of the resource that it was killed for. `spread` is how many
// nodes it got, if the script leaves that to Slurm.
pub data Past {
  ending: Ending,
  minutes: Minutes,
  seconds: Seconds,
  batch: Bulk,
  steps: Steps,
  unmeasured: Unmeasured?,
  days_ago: DaysAgo,
  spread: Few,
  share: Share,
  asked_the_other_way: Bool,
  has_tight_limit: Bool,
  difference: Difference?,
}

pub fn Past.in_megabytes(self) -> Past {
  steps =
    @steps.map(step => Step { ..step, per_task: Bulk { ..step.per_task, is_in_gigabytes: false } })
  Past { ..self, batch: Bulk { ..@batch, is_in_gigabytes: false }, steps }
}

pub fn Past.elapsed(self) -> Int {
  @minutes * 60 + if @ending is :timed_out { 0 } else { @seconds }
}

pub fn Past.ran_out_of_memory(self) -> Bool { @ending is :no_memory | :step_no_memory }

pub fn Past.is_fully_measured(self) -> Bool { @unmeasured?.did_work != true }

pub fn Past.is_of_this_job(self) -> Bool { @difference != :name and @difference != :user }

pub fn Past.is_comparable(self, asked: Asked) -> Bool {
  @difference is none or (@difference == :nodes and asked.nodes() is none)
}

pub fn Past.nodes(self, asked: Asked) -> Int {
  nodes = asked.nodes() else return min(@spread, asked.tasks)
  if @difference == :nodes { nodes + 1 } else { nodes }
}

pub fn Past.largest_task(self) -> Int {
  max(@batch.kibibytes(), @steps.map(step => step.per_task.kibibytes()).max() else 0)
}

pub fn Past.tasks_on_first_node(self, asked: Asked) -> Int {
  (tasks, others) = (asked.tasks, @nodes(asked) - 1)
  allowed = if asked.placement is :per_node(each) { each } else { tasks }
  match @share {
    :even => tasks.ceil_div(others + 1)
    :most => (tasks - others).clamp(1, allowed)
    :fewest => max(tasks - others * allowed, 1)
  }
}

// The most that the fullest node would hold, if the tasks were spread evenly.
pub fn Past.peak(self, asked: Asked) -> Int { @peak_with(asked.tasks.ceil_div(@nodes(asked))) }

// The most that the first node would hold, with this many tasks. The batch step runs throughout.
pub fn Past.peak_with(self, tasks_here: Int) -> Int {
  var held = 0, most = 0
  for step in @steps {
    tasks = if step.has_all_tasks { tasks_here } else { 1 }
    held = (if step.is_alongside { held } else { 0 }) + tasks * step.per_task.kibibytes()
    most = max(most, held)
  }

  @batch.kibibytes() + most
}

// sacct doesn't say which way a run asked, so a kill is taken to be in the script's (NOTES.md).
fn Past.is_per_cpu(self, asked: Asked) -> Bool {
  asked.is_per_cpu != (@asked_the_other_way and not @ran_out_of_memory())
}

// The run's own --mem or --mem-per-cpu.
pub fn Past.memory_request(self, asked: Asked) -> Int {
  var needed = 0
  for tasks in [asked.tasks.ceil_div(@nodes(asked)), @tasks_on_first_node(asked)] {
    sharers = if @is_per_cpu(asked) { tasks * asked.cpus_per_task } else { 1 }
    needed = max(needed, @peak_with(tasks).ceil_div(sharers))
  }

  if @has_tight_limit or @ran_out_of_memory() { needed } else { needed * 3 }
}

fn Past.cpus(self, asked: Asked) -> Int { asked.cpus() + Int(@difference == :cpus) }

fn Past.requested_nodes(self, asked: Asked) -> Int {
  if asked.nodes() is none { 1 } else { @nodes(asked) }
}

pub fn Past.total_memory(self, asked: Asked) -> Int {
  @memory_request(asked) * if @is_per_cpu(asked) { @cpus(asked) } else { @requested_nodes(asked) }
}

fn Past.requested(self, asked: Asked) -> Text {
  (cpus, nodes, memory) = (@cpus(asked), @requested_nodes(asked), @total_memory(asked))
  gpus = asked.gpus_on(@nodes(asked)) + Int(@difference == :gpus)
  "cpu={cpus},{if gpus > 0 { "gres/gpu={gpus}," } else { "" }}mem={memory}K,node={nodes}"
}

// The End and Elapsed of what ran from and until these seconds into the job.
fn Past.times(self, from: Int, until: Int) -> Text {
  end = today.start_of_day().seconds() + 43_200 - @days_ago * 86_400 - @elapsed() + until
  "{time.format(Moment.from_seconds(end))[..19]}|{TimeStyle.days_clock.write(until - from)}"
}

pub fn Past.rows(self, id: Str, asked: Asked) -> Text {
  name = if @difference == :name { "other" } else { "fit" }
  user = if @difference == :user { "bo" } else { "ann" }
  limit = if @ending is :timed_out { TimeStyle.clock.write(@elapsed()) } else { "30-00:00:00" }
  (whole, nodes) = (@times(0, @elapsed()), @nodes(asked))
  batch_state = if @ending is :step_no_memory { "OUT_OF_MEMORY" } else { @ending.state }
  var text = "{id}|{name}|{user}|{@ending.state}|{whole}|{limit}|{@requested(asked)}||{nodes}|\n"
    + "{id}.batch|batch||{batch_state}|{whole}|||1|1|{@batch.kibibytes()}K\n"

  // Each step that isn't alongside the one before it starts as that ends, 10 seconds later.
  var start = 0
  for at, step in @steps {
    if not step.is_alongside { start += 10 }
    state = if @ran_out_of_memory() { "OUT_OF_MEMORY" } else { "COMPLETED" }
    spread = if step.has_all_tasks { "{asked.tasks}|{nodes}" } else { "1|1" }
    largest = "{step.per_task.units}{if step.per_task.is_in_gigabytes { "G" } else { "M" }}"
    text.add("{id}.{at}|run||{state}|{@times(start, start + 10)}|||{spread}|{largest}\n")
  }

  if @unmeasured is some(lost) {
    text.add("{id}.{lost.step}|run||COMPLETED|{@times(0, lost.seconds)}|||1|1|{lost.max_rss}\n")
  }

  text
}

pub fn sacct_output(asked: Asked, pasts: [Past]) -> Text {
  var text = "{sacct.heading}\n"
  for id, past in pasts { text.add(past.rows("{id}", asked)) }
  text
}
