// Takes generated histories and scripts from text to text, and checks the rules in NOTES.md on what
// comes out. The expectations use only the generated numbers, and none of the program's logic.
import ./fixtures { center, policy, today }

// These reach a little past the largest queue's limits.
type Minutes = Int where 1 <= it <= 11_000
type Gigabytes = Int where 1 <= it <= 1100
type DaysAgo = Int where -2 <= it <= 60

table Ending | state: Str {
  completed  | "COMPLETED"
  timed_out  | "TIMEOUT"
  no_memory  | "OUT_OF_MEMORY"
  failed     | "FAILED"
}

// A killed run used all that it had of the resource that it was killed for.
data Past {
  ending: Ending,
  minutes: Minutes,
  gigabytes: Gigabytes,
  days_ago: DaysAgo,
  has_other_cpus: Bool,
}

table Home | minutes: Int | gigabytes: Int {
  short    | 240          | 64
  normal   | 2880         | 128
  long     | 10_080       | 128
  bigmem   | 1440         | 1024
  gpu      | 1440         | 256
}

data Asked { minutes: Minutes, gigabytes: Gigabytes, home: Home }

const commands = "\nrun --time=5\n#SBATCH --mem=1G\n"

fn sacct_rows(id: Int, past: Past) -> Text {
  end = "{today.plus_days(-past.days_ago) else panic("it's a date")}T12:00:00"
  elapsed = "{past.minutes / 60}:{(past.minutes % 60).zero_pad(2)}:00"
  limit = if past.ending is :timed_out { elapsed } else { "30-00:00:00" }
  memory = if past.ending is :no_memory { past.gigabytes } else { 2000 }
  cpus = if past.has_other_cpus { 2 } else { 1 }
  "{id}|fit|ann|{past.ending.state}|{end}|{elapsed}|{limit}|cpu={cpus},mem={memory}G,node=1||1|\n"
    + "{id}.batch|batch||{past.ending.state}|{end}|{elapsed}|||1|1|{past.gigabytes}G\n"
}

fn trimmer_for(pasts: [Past], center: [Queue]) -> Trimmer {
  var text = "JobID|JobName|User|State|End|Elapsed|Timelimit|ReqTRES|NTasks|NNodes|MaxRSS\n"
  for id, past in pasts { text.add(sacct_rows(id, past)) }
  Trimmer.new(history.read(text), none, center, policy)
}

fn script_for(asked: Asked) -> Text {
  "#SBATCH -t {asked.minutes} --mem {asked.gigabytes}G -p {asked.home.name}\n{commands}"
}

// Returns the numbers on the first line, which have to be in the units that they were written in.
fn first_line(script: [u8]) -> (Int, Int, Home)? {
  [_, _, minutes, _, memory, _, home] = script.cut('\n').0.words().list() else return none
  (
    try minutes.to_int(),
    try (try memory.strip_suffix("G")).to_int(),
    try Home.from_name(try home.utf8()),
  )
}

fn expect_safe(before: Int, after: Int, pasts: [Past], kill: Ending, used: fn(Past) -> Int) {
  for past in pasts {
    if past.ending == kill and past.days_ago <= 30 { expect after >= before }
    if past.has_other_cpus or after == before { continue }
    expect after >= used(past)
    if past.ending == kill { expect after > used(past) }
  }
}

test "no history leads to a harmful script" (asked: Asked, pasts: List<Past>) {
  trimmer = trimmer_for(pasts, center())
  source = script_for(asked)
  script = trimmer.trim(source, "fit").script catch e {
    expect e.problem.contains("room for")
    return
  }

  (minutes, gigabytes, home) = first_line(script) else panic("the first line keeps its form")
  expect script.ends_with(commands)
  expect_safe(asked.minutes, minutes, pasts, :timed_out, past => past.minutes)
  expect_safe(asked.gigabytes, gigabytes, pasts, :no_memory, past => past.gigabytes)
  if pasts.count(past => not past.has_other_cpus) < 3 { expect script == source.bytes }
  if script != source.bytes {
    expect minutes <= home.minutes and gigabytes <= home.gigabytes
  }

  expect (home is :gpu) == (asked.home is :gpu)
  expect trimmer.trim(script, "fit").script == script
}

// The README's rule for one request, by counting up to the answer.
fn modeled(before: Int, step: Int, pasts: [Past], kill: Ending, used: fn(Past) -> Int) -> Int {
  comparable = pasts.filter(past => not past.has_other_cpus)
  successes = comparable.count(past => past.ending is :completed)
  if successes + comparable.count(past => past.ending == kill) < 3 { return before }

  tenths =
    comparable.map(past => used(past) * if past.ending == kill { 15 } else { 12 }).max() else 0
  var target = step
  while target * 10 < tenths { target += step }
  if before * 10 < tenths { return target }

  ran_out = pasts.any(past => past.ending == kill and past.days_ago <= 30)
  if ran_out or successes < 3 { before } else { min(before, target) }
}

test "in a queue with no limits, the requests match a model" (asked: Asked, pasts: List<Past>) {
  roomy = queues.read(
    "name,max_time,memory_per_node,cpus_per_node,max_nodes,open\n{asked.home.name},unlimited,99T,1,1,no"
  )
  script = trimmer_for(pasts, roomy).trim(script_for(asked), "fit").script
  expect first_line(script)
    == (
      modeled(asked.minutes, 5, pasts, :timed_out, past => past.minutes),
      modeled(asked.gigabytes, 1, pasts, :no_memory, past => past.gigabytes),
      asked.home,
    )
}
