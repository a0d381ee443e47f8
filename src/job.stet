// Reads what a script asks for from its options.
import ./run { Count, GpuModels, read_count }
import ./script { BadScript, Key, Value }
import ./selection { Selection }
import ./units { Amount, Quantity }

pub type Resource = time | memory

// An amount that may be rewritten, and how and where it's written.
pub data Request { quantity: Quantity, written: Value }

pub type Gpus = in_all(Size) | per_node(Count)

// A request is none if the script has none, or has one that isn't a plain limit, such as --mem=0.
// `nodes` is none if the script leaves that to Slurm.
pub data Job {
  name: Text,
  selection: Selection,
  nodes: Count?,
  gives_nodes: Bool,  // Otherwise any `nodes` was worked out from its tasks.
  tasks: Count,
  cpus_per_task: Count,
  asks_for_even_spread: Bool,  // Otherwise Slurm chooses how many tasks each node gets.
  // Whether the queues' nodes only have room for an even spread. A script doesn't say, so it's
  // false until queues.judged works it out.
  has_full_nodes: Bool = false,
  gpus: Gpus,
  gpu_models: GpuModels,
  time: Request?,
  signal_lead: Amount?,  // how long before its time limit the job may be told to stop
  memory: Request?,
  is_memory_per_cpu: Bool,
  queue: Value?,
  is_tied_to_queue: Bool,
}

type Options = Map<Key, Value>

fn unreadable(key: Key, value: Value) -> BadScript {
  BadScript { problem: "can't read --{key.long}={value.text}" }
}

fn count(options: Options, key: Key) -> Count? {
  value = try options.get(key)

  // A range of nodes is only understood if it's one number, as in 2-2.
  (low, high) = value.text.cut('-')
  digits = if key is :nodes and high == low { low } else { value.text[..] }
  some(read_count(digits) else fail unreadable(key, value))
}

fn product(a: Count, b: Count) -> Count {
  Count.of(i128(a) * i128(b)) else fail BadScript { problem: "it asks for too many CPUs or GPUs" }
}

// One entry of a GPU option, such as a100:2. `model` is empty if it names none.
type GpuEntry { model: Str, count: Str }

// A name alone means one.
fn gpu_entry(text: Str) -> GpuEntry {
  last = text.split(':').last() else text
  if not last.bytes.all(byte => byte.is_digit()) { return GpuEntry { model: text, count: "1" } }
  GpuEntry { model: text.trim_suffix(last).trim_suffix(":"), count: last }
}

// The entries that ask for GPUs, in a list such as a100:2,v100:1, or tmp:9,gpu:a100:2 for --gres.
fn gpu_entries(key: Key, list: Str) -> List<GpuEntry> {
  list.split(',').filter_map(entry => {
    if entry == "0" or entry.ends_with(":0") { return none }
    if key is not :gres { return gpu_entry(entry) }
    (resource, rest) = entry.cut(':')
    if resource == "gpu" { gpu_entry(rest else "1") } else { none }
  })
}

// Adds up an option's entries. Returns none if it asks for no GPUs.
fn gpu_option(options: Options, key: Key) -> Count? {
  value = try options.get(key)
  var total = 0
  for entry in gpu_entries(key, value.text) {
    total = Count.of(total + (read_count(entry.count) else fail unreadable(key, value)))
      else fail unreadable(key, value)
  }

  Count.of(total)
}

fn gpu_models(options: Options) -> GpuModels {
  var models = List<Str>()
  for key in [Key.gres, :gpus, :gpus_per_node, :gpus_per_task] {
    value = options.get(key) else continue
    for entry in gpu_entries(key, value.text) {
      if not entry.model.is_empty() { models.push(entry.model) }
    }
  }

  GpuModels(models)
}

fn gpus(options: Options, tasks: Count) -> Gpus {
  if gpu_option(options, :gpus) is some(total) { return :in_all(total) }
  if gpu_option(options, :gpus_per_task) is some(each) { return :in_all(product(each, tasks)) }
  per_node = gpu_option(options, :gpus_per_node) else gpu_option(options, :gres)
  if per_node is some(each) { :per_node(each) } else { :in_all(0) }
}

fn request(options: Options, key: Key) -> Request? {
  value = try options.get(key)
  if key is :time and value.text.upper_ascii() is "UNLIMITED" | "INFINITE" | "-1" { return none }
  parsed = if key is :time { units.read_time(value.text) } else { units.read_memory(value.text) }
  quantity = parsed else fail unreadable(key, value)
  if quantity.amount == 0 { none } else { Request { quantity, written: value } }
}

const default_signal_seconds = 60
const signal_slack = 60  // Slurm may send a signal this much earlier than it was asked to.

// Reads a value such as B:USR1@3600.
fn signal_lead(options: Options) -> Amount? {
  value = try options.get(:signal)
  digits = value.text.cut('@').1 else return default_signal_seconds + signal_slack
  seconds = digits.parse_digits(10) else fail unreadable(:signal, value)
  some(Amount.of(i128(seconds) + signal_slack) else fail unreadable(:signal, value))
}

// Options that set a job's CPUs, nodes or GPUs in a way that isn't worked out here.
const unsupported: List<Key> = [
  :cpus_per_gpu,
  :tasks_per_gpu,
  :gpus_per_socket,
  :tres_per_task,
  :min_cpus,
  :node_file,
]

// Whether Slurm would work out the number of tasks from this option, if none were given.
fn implies_tasks(options: Options, key: Key, value: Value) -> Bool {
  match key {
    :tasks_per_socket | :sockets | :cores | :topology => true
    :gpus_per_task => options.has(:gpus)
    :node_list => not options.has(:nodes) and (value.text.has(',') or value.text.has('['))
    else => false
  }
}

// A job whose hardware is misread would be judged by other runs than its own.
fn require_known_hardware(options: Options) {
  has_tasks = options.has(:tasks) or options.has(:tasks_per_node)
  for key, value in options {
    if unsupported.has(key) { fail BadScript { problem: "--{key.long} isn't supported" } }
    if not has_tasks and implies_tasks(options, key, value) {
      fail BadScript { problem: "--{key.long} is only supported with --ntasks" }
    }
  }
}

// Reads a script. Slurm names a job after its file, unless the script gives a name.
pub fn read(source: [u8], file_name: Str) -> Job {
  // These are the only parts of a script that a rewrite may change.
  claim if succeeds {
    every written in [result.time?.written, result.memory?.written, result.queue] {
      if written is some(value) {
        script.is_in_header(source[..script.header_size(source)], value)
      }
    }
  }

  options = script.options(source)
  require_known_hardware(options)
  if [Key.memory, Key.memory_per_cpu, Key.memory_per_gpu].count(key => options.has(key)) > 1 {
    fail BadScript { problem: "it asks for memory in more than one way" }
  }

  given_nodes = count(options, :nodes)
  per_node = count(options, :tasks_per_node)
  tasks = count(options, :tasks) else product(given_nodes else 1, per_node else 1)
  implied_nodes: Count? = if per_node is some(each) {
    tasks.ceil_div(each)
  } else if tasks == 1 {
    1
  } else {
    none
  }

  nodes = given_nodes else implied_nodes
  is_memory_per_cpu = options.has(:memory_per_cpu)

  // With --exclusive, it's multiplied by all of a node's CPUs, which the history doesn't give.
  has_unknown_multiplier = is_memory_per_cpu and options.has(:exclusive)
  memory = request(options, if is_memory_per_cpu { :memory_per_cpu } else { :memory })
  Job {
    name: options.get(:job_name)?.text else file_name,
    selection: selection.read(source),
    nodes,
    gives_nodes: given_nodes is not none,
    tasks,
    cpus_per_task: count(options, :cpus_per_task) else 1,
    asks_for_even_spread: nodes is some(all)
      and (tasks == all or tasks == i128(all) * (per_node else 0)),
    gpus: gpus(options, tasks),
    gpu_models: gpu_models(options),
    // With --time-min, the author has chosen a range, and the job is meant to run until it's
    // stopped.
    time: if options.has(:time_min) { none } else { request(options, :time) },
    signal_lead: signal_lead(options),
    memory: if has_unknown_multiplier { none } else { memory },
    is_memory_per_cpu,
    queue: options.get(:partition),
    is_tied_to_queue: options.any((key, _) => key.ties_to_queue),
  }
}

pub fn Job.request(self, resource: Resource) -> Request? {
  match resource {
    :time => @time
    :memory => @memory
  }
}

pub fn Job.is_spread_evenly(self) -> Bool { @asks_for_even_spread or @has_full_nodes }

// How much of a request may be left when the job is told to stop.
pub fn Job.lead(self, resource: Resource) -> Amount {
  if resource is :time { @signal_lead else 0 } else { 0 }
}

// Shows a measured amount, with what it's measured for.
pub fn Job.show(self, resource: Resource, amount: Amount) -> Text {
  match resource {
    :time => units.show_time(amount)
    :memory => units.show_memory(amount) + if @is_memory_per_cpu { "/CPU" } else { "" }
  }
}
