// Trims one script, from its bytes to its new bytes.
import ./explain { Remark }
import ./history { Run }
import ./job
import ./plan
import ./queues { Queue }
import ./rewrite
import ./sizing { Policy }

// All that scripts are judged by.
pub type Trimmer { runs_by_name: Map<Text, List<Run>>, center: List<Queue>, policy: Policy }

pub data Trimmed { script: List<u8>, remarks: List<Remark> }

pub data SeveralUsers {}

// Keeps one user's runs, since other people's jobs of the same name are other programs.
pub fn Trimmer.new(take runs: List<Run>, user: Text?, center: [Queue], policy: Policy) -> Trimmer {
  if user is none and runs.any(run => run.user != runs[0].user) { fail SeveralUsers {} }

  var runs_by_name = Map<Text, List<Run>>()
  for run in take runs {
    if user is none or user == run.user { runs_by_name.get_or_insert(run.name, []).push(run) }
  }

  Trimmer { runs_by_name, center, policy }
}

pub fn Trimmer.trim(self, source: [u8], file_name: Str) -> Trimmed {
  asked = job.read(source, file_name)
  runs: [Run] = if @runs_by_name.get(asked.name) is some(found) { found } else { [] }
  planned = plan.make(asked, runs, @center, @policy)
  remarks = explain.remarks(asked, planned, runs, @policy)
  Trimmed { script: rewrite.apply(source, file_name, asked, planned, remarks), remarks }
}
