// A past run of a job: what it had, how it ended and what it used.
import time { Date }
import ./sizing { Peak, Shortage, Usage }
import ./units { Amount }

// Slurm keeps its counts in 32 bits.
pub type Count = Int where 1 <= it < 1 << 32

pub fn read_count(digits: Str) -> Count? { Count.of(try digits.parse_digits(10)) }

// sacct doesn't say how many of a run's tasks each node had. These are the worst that it could be.
pub data Uneven {
  fullest_node: Amount,  // if all of the other nodes had one task each
  one_task_each: Amount,  // on a node with one task of each step
  per_cpu: Amount,  // the same for one CPU, if the step with the most tasks shared all of them
}

// What the history shows of a run's memory.
pub data Memory {
  even: Usage,                        // on one node, if the tasks were spread evenly
  uneven: Uneven? = none,             // for a run on several nodes
  has_unmeasured_step: Bool = false,  // If so, it may have used any amount above its peak.
  largest_srun_task: Amount = 0,      // the highest MaxRSS of its numbered steps
  total_limit: Amount = 0,            // on all of the nodes that it asked for, or 0 if it had none
}

// The models of GPU that a run or a script names, kept so that == ignores order and case.
pub type GpuModels { pub readonly names: List<Text> }

pub fn GpuModels.new(written: [Str]) -> GpuModels {
  var names = written.map(name => name.lower_ascii())
  names.sort()
  names.dedup()
  GpuModels { names }
}

// One that names no model may have had any.
pub fn GpuModels.may_match(self, other: GpuModels) -> Bool {
  @names.is_empty() or other.names.is_empty() or self == other
}

pub data Run {
  id: Text,
  name: Text,
  user: Text,
  nodes: Count,
  requested_nodes: Count,  // Slurm may spread a job over more.
  cpus: Count,
  gpus: Size,
  gpu_models: GpuModels = GpuModels([]),
  succeeded: Bool,
  ended: Date?,  // none if it's still running, or the history doesn't say
  time: Usage,
  memory: Memory,
}

// Shares a node's memory among its CPUs. Where they're spread unevenly, this errs on the high side.
pub fn Run.memory_per_cpu(self) -> Usage {
  cpus_used = max(@cpus / @nodes, 1)
  cpus_requested = max(@cpus / @requested_nodes, 1)
  var usage = Usage { peak: none }
  if @memory.even.peak is some(peak) {
    usage.peak = Peak {
      at_least: peak.at_least.ceil_div(cpus_used),
      at_most: peak.at_most.ceil_div(cpus_used),
    }
  }

  if @memory.even.shortage is some(shortage) {
    usage.shortage = Shortage { ..shortage, limit: shortage.limit.ceil_div(cpus_requested) }
  }

  usage
}

// A step may only have the memory of its own CPUs. This is what each of a task's CPUs then needs,
// up to what the run had for one.
pub fn Run.step_memory_per_cpu(self, cpus_per_task: Count) -> Amount {
  used = @memory.largest_srun_task.ceil_div(cpus_per_task)
  if @memory.total_limit == 0 { used } else { min(used, @memory.total_limit.ceil_div(@cpus)) }
}
