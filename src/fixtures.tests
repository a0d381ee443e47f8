// Values that the tests of several modules start from.
import time { Date }
import ./job { Job }
import ./queues { Queue }
import ./run { Memory, Run }
import ./sizing { Peak, Policy, Shortage, Usage }
import ./units { Amount }

pub const hour = 3600
pub const gibibyte = 1 << 20
pub const today = Date { year: 2027, month: 1, day: 7 }
pub const policy = Policy { today, headroom: 20, min_runs: 3, recent_days: 30 }

pub fn job_with(options: Str) -> Job { job.read("#SBATCH {options}\nrun\n", "fit") }

pub fn used(amount: Amount) -> Usage { Usage { peak: Peak { at_least: amount, at_most: amount } } }

// A run of "fit" on one CPU.
pub fn finished(seconds: Amount, kibibytes: Amount) -> Run {
  Run {
    id: "7",
    name: "fit",
    user: "ann",
    nodes: 1,
    requested_nodes: 1,
    cpus: 1,
    gpus: 0,
    succeeded: true,
    ended: today,
    time: used(seconds),
    memory: Memory { even: used(kibibytes) },
  }
}

pub fn timed_out(hours: Amount) -> Run {
  time = Usage { ..used(hours * hour), shortage: Shortage { limit: hours * hour, date: today } }
  Run { ..finished(0, gibibyte), id: "9", succeeded: false, time }
}

pub const queue_limits = """
  name,    max_time,   memory_per_node, cpus_per_node, max_nodes, open
  short,   4:00:00,    64G,             32,            4,         yes
  normal*, 2-00:00:00, 128G,            32,            16,        yes
  long,    7-00:00:00, 128G,            32,            4,         yes
  bigmem,  1-00:00:00, 1T,              64,            1,         yes
  gpu,     1-00:00:00, 256G,            48,            2,         no
  """

pub fn center() -> List<Queue> {
  queues.read(queue_limits) catch _ { panic("the limits are valid") }
}
