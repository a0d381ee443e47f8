// Takes a generated script and history from text to text, for the tests in this folder.
import ../fixtures { center, policy }
import ../generated { Asked, Home, Past, Requests }
import ../history
import ../queues { Queue }
import ../sizing { Policy }
import ../trim { Trimmer }

// Few generated runs are comparable successes, so most histories would be too short without these.
pub type Successes = List<Past> where it.size <= 4

pub fn as_success(past: Past) -> Past {
  Past { ..past, ending: :completed, difference: none, unmeasured: none }
}

pub fn history_of(successes: Successes, others: [Past]) -> List<Past> {
  successes.map(as_success) + others
}

pub fn without_limits(home: Home) -> List<Queue> {
  queues.read(
    "name,max_time,memory_per_node,cpus_per_node,max_nodes,open\n{home.name}*,unlimited,90000T,999,9,no"
  )
}

pub type MinCut = Int where 0 <= it <= 100

// What a job's script asks for once it's trimmed by the history in `export`, or none if no queue
// has room for it. `extra_lines` go in its header. This also checks what holds of every trim: only
// the requests change, the script is untouched if they don't, and a second pass changes nothing.
pub fn trimmed(
  asked: Asked,
  export: Str,
  listed: [Queue] = center(),
  min_cut: MinCut = 0,
  extra_lines: Str = "",
) -> Requests? {
  trimmer = Trimmer.new(history.read(export), "ann", listed, Policy { ..policy, min_cut })
  extended = "{extra_lines}# Sam"
  source = asked.script().replace("# Sam", extended)
  script = trimmer.trim(source, "fit").script catch e {
    expect e.problem.contains("room for")
    return none
  }

  expect script.contains(extended)
  after = asked.read_back(script.replace(extended, "# Sam"))
    else panic("only the requests change, and they keep their units")
  expect (script == source.bytes) == (after == asked.requests())
  expect trimmer.trim(script, "fit").script == script
  after
}
