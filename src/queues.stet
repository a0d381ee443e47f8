// The computing center's queues, which are read from a CSV file, and what each can give a job.
import csv
import ./job { Job, Resource }
import ./rules
import ./run { Count, read_count }
import ./script { BadScript }
import ./units { Amount }

// Jobs are only moved between queues that are `open`. The others have special hardware or owners.
pub data Queue {
  name: Text,
  max_time: Amount,
  memory_per_node: Amount,
  cpus_per_node: Count,
  max_nodes: Count,
  is_open: Bool,
  is_default: Bool = false,
}

pub data BadQueues { problem: Text }

const columns: List<Text> = [
  "name", "max_time", "memory_per_node", "cpus_per_node", "max_nodes", "open",
]

// A name is written into scripts, so it can't have anything that would end the option or the line.
const name_letters = ascii_set_where(c => c is 'a'..='z' | 'A'..='Z' | '0'..='9' | '_' | '-' | '.')

fn cell<T>(row: csv.Reader, column: Str, parse: fn(Str) -> T?) -> T {
  text = (row.get(column) else panic("the columns were checked")).trim()
  parse(text) else fail BadQueues { problem: "line {row.line}: can't read {column} \"{text}\"" }
}

fn parse_name(text: Str) -> Text? {
  name = text.trim_suffix("*")
  if name.is_empty() or name.skip(0, name_letters) < name.size { none } else { name }
}

fn parse_time_limit(text: Str) -> Amount? {
  if text.lower_ascii() is "unlimited" | "infinite" { return units.max_amount }
  units.read_time(text)?.amount
}

fn parse_yes_or_no(text: Str) -> Bool? {
  match text.lower_ascii() {
    "yes" => true
    "no" => false
    else => none
  }
}

fn read_queue(row: csv.Reader) -> Queue {
  Queue {
    name: cell(row, "name", parse_name),
    max_time: cell(row, "max_time", parse_time_limit),
    memory_per_node: cell(row, "memory_per_node", text => units.read_memory(text)?.amount),
    cpus_per_node: cell(row, "cpus_per_node", read_count),
    max_nodes: cell(row, "max_nodes", read_count),
    is_open: cell(row, "open", parse_yes_or_no),
    is_default: cell(row, "name", text => some(text.ends_with("*"))),
  }
}

spec fn has_distinct_names(queues: [Queue]) -> Bool {
  every at, queue in queues {
    every earlier in queues[..at] { earlier.name != queue.name }
  }
}

fn read_rows(text: Str) -> List<Queue> {
  claim if succeeds { has_distinct_names(result) }

  var row = csv.named_reader(text, ','), queues = List<Queue>()
  row.rename_columns(name => name.trim())
  for column in columns {
    if not row.names.has(column) { fail BadQueues { problem: "there's no column {column}" } }
  }

  while row.next() {
    queue = read_queue(row)
    if queues.any(other => other.name == queue.name) {
      fail BadQueues { problem: "line {row.line}: {queue.name} is listed twice" }
    }

    queues.push(queue)
  }

  queues
}

// Returns the queues in the file's order, which is the center's order of preference.
pub fn read(text: Str) -> List<Queue> {
  // So there's never a doubt about which limits a script is held to.
  claim if succeeds {
    has_distinct_names(result) and result.count(queue => queue.is_default) <= 1
  }

  queues = read_rows(text) catch csv.ParseError(e) { fail BadQueues { problem: "{e}" } }
  if queues.count(queue => queue.is_default) > 1 {
    fail BadQueues { problem: "more than one queue is marked as the default" }
  }

  queues
}

fn named(queues: [Queue], name: Str) -> Queue {
  queues.first_where(queue => queue.name == name)
    else fail BadScript { problem: "its queue \"{name}\" isn't among the queue limits" }
}

spec fn is_within(tight: Queue, loose: Queue) -> Bool {
  tight.max_time <= loose.max_time
    and tight.memory_per_node <= loose.memory_per_node
    and tight.cpus_per_node <= loose.cpus_per_node
    and tight.max_nodes <= loose.max_nodes
}

// The queue that a job is in now. A list such as short,normal acts as one closed queue with the
// tightest of their limits, so the job stays able to run in each.
pub fn current(queues: [Queue], job: Job) -> Queue {
  claim if succeeds and job.queue is none { result.is_default and queues.has(result) }
  claim if succeeds and job.queue is some(value) {
    result.name == value.text and every name in value.text.bytes.parts(',') {
      any queue in queues { queue.name.bytes == name and is_within(result, queue) }
    }
  }

  listed = job.queue else {
    return queues.first_where(queue => queue.is_default)
      else fail BadScript { problem: "it names no queue, and none is marked as the default" }
  }

  names = listed.text.split(',').list()
  var joint = named(queues, names[0])
  for name in names[1..] {
    other = named(queues, name)
    joint = Queue {
      name: listed.text,
      max_time: min(joint.max_time, other.max_time),
      memory_per_node: min(joint.memory_per_node, other.memory_per_node),
      cpus_per_node: min(joint.cpus_per_node, other.cpus_per_node),
      max_nodes: min(joint.max_nodes, other.max_nodes),
      is_open: false,
    }
  }

  joint
}

// The largest request that the job could make here, or none if its CPUs or nodes don't fit.
pub fn Queue.room(self, job: Job, resource: Resource) -> Amount? {
  claim every amount: Amount {
    rules.is_within_limits(self, job, resource, amount) == (result is some(most) and amount <= most)
  }

  nodes = job.nodes else @max_nodes
  tasks_on_a_node = job.tasks.ceil_div(nodes)
  cpus = try Count.of(i128(tasks_on_a_node) * i128(job.cpus_per_task))
  if nodes > @max_nodes or cpus > @cpus_per_node { return none }

  match resource {
    :time => @max_time
    :memory => if job.is_memory_per_cpu { @memory_per_node / cpus } else { @memory_per_node }
  }
}

// How many of the job's tasks fit on one node here, if it asks for `memory`.
pub fn Queue.tasks_that_fit(self, job: Job, memory: Amount) -> Int {
  claim 0 <= result <= job.tasks
  claim every tasks in 1..=job.tasks {
    rules.node_holds(self, job, memory, tasks) == (tasks <= result)
  }

  var cpus: Int = @cpus_per_node
  if job.is_memory_per_cpu and memory > 0 { cpus = min(cpus, @memory_per_node / memory) }
  min(cpus / job.cpus_per_task, job.tasks)
}

// The job as it's judged at this center, whose nodes may only leave room for an even spread.
pub fn judged(queues: [Queue], job: Job) -> Job {
  claim identical(result, rules.judged(queues, job))

  nodes = job.nodes else return job
  if not job.gives_nodes or job.tasks % nodes != 0 { return job }
  has_spare_cpus = queues.any(
    queue => queue.max_nodes >= nodes
      and queue.cpus_per_node / job.cpus_per_task > job.tasks / nodes
  )

  if has_spare_cpus { job } else { Job { ..job, has_full_nodes: true } }
}
