// Writes histories for tests, as `sacct --parsable2` prints them.

pub const heading = "JobID|JobName|User|State|End|Elapsed|Timelimit|ReqTRES|NTasks|NNodes|MaxRSS"

// A step has its job's state, end and elapsed time, unless it gives its own.
pub data Step {
  name: Text = "0",
  max_rss: Text,
  tasks: Int = 1,
  nodes: Int = 1,
  state: Text? = none,
  end: Text? = none,
  elapsed: Text? = none,
}

// The rows of one run: the job's, a batch step's if `batch_rss` is given, and then those of
// `steps`. An `end` that's only a date is at noon.
pub fn ran(
  id: Str,
  end: Str = "2026-12-20",
  elapsed: Str = "02:00:00",
  batch_rss: Str? = none,
  name: Str = "fit",
  user: Str = "ann",
  state: Str = "COMPLETED",
  time_limit: Str = "2-00:00:00",
  requested: Str = "cpu=8,mem=64G,node=1",
  nodes: Int = 1,
  steps: [Step] = [],
) -> Text {
  ended = "{end}{if end.size == "YYYY-MM-DD".size { "T12:00:00" } else { "" }}"
  var rows = "{id}|{name}|{user}|{state}|{ended}|{elapsed}|{time_limit}|{requested}||{nodes}|\n"
  batch: List<Step> = if batch_rss is some(max_rss) {
    [Step { name: "batch", max_rss }]
  } else {
    []
  }

  for step in batch + steps {
    outcome = "{step.state else state}|{step.end else ended}|{step.elapsed else elapsed}"
    rows.add("{id}.{step.name}|work||{outcome}|||{step.tasks}|{step.nodes}|{step.max_rss}\n")
  }

  rows
}

// Jobs 1, 2 and 3, which is just enough history.
pub fn three_times(rows_for: fn(Str) -> Text) -> List<Text> {
  ["1", "2", "3"].map(id => rows_for(id))
}

pub fn export(runs: [Text]) -> Text { "{heading}\n{runs.join("")}" }
