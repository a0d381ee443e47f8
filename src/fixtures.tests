// Values that the tests of several modules start from.
import time { Date }
import ./history { Run }
import ./job { Job }
import ./sizing { Peak, Policy, Usage }
import ./units { Amount }

pub const hour = 3600
pub const gibibyte = 1 << 20
pub const today = Date { year: 2027, month: 1, day: 7 }
pub const policy = Policy { today, headroom: 20, min_runs: 3, recent_days: 30 }

pub fn job_with(options: Str) -> Job { job.read("#SBATCH {options}\nrun\n", "fit") }

pub fn used(amount: Amount) -> Usage { Usage { peak: Peak { at_least: amount, at_most: amount } } }

// A run of "fit" on one CPU.
pub fn finished(seconds: Amount, kibibytes: Amount) -> Run {
  Run {
    id: "7",
    name: "fit",
    user: "ann",
    nodes: 1,
    requested_nodes: 1,
    cpus: 1,
    gpus: 0,
    succeeded: true,
    time: used(seconds),
    memory: used(kibibytes),
  }
}
