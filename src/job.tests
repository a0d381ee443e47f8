import ./fixtures { job_with }

fn layout(options: Str) -> (Count?, Count, Count) {
  job = job_with(options)
  (job.nodes, job.tasks, job.cpus_per_task)
}

test "nodes and tasks are worked out as Slurm does" {
  expect layout("-c 8") == (1, 1, 8)
  expect layout("-n 8") == (none, 8, 1)
  expect layout("-N 2-2") == (2, 2, 1)
  expect layout("-N 2 --ntasks-per-node=4") == (2, 8, 1)
  expect layout("-n 9 --ntasks-per-node=4") == (3, 9, 1)
}

test "GPUs are counted, and tie a job to its queue" {
  expect job_with(each("--gres=gpu:2", "--gres=tmp:9,gpu:a100:2", "--gpus-per-node=2")).gpus
    == :per_node(2)
  expect job_with(each("--gres=gpu", "--gres=gpu:a100")).gpus == :per_node(1)
  expect job_with(each("-G a100:4", "-n 2 --gpus-per-task=2")).gpus == :in_all(4)
  expect job_with(each("--gres=tmp:9", "--gres=gpu:0", "-n 1")).gpus == :in_all(0)
  expect job_with(each("--gres=gpu", "-q debug", "--exclusive", "-C skylake")).is_tied_to_queue
  expect not job_with("-t 5 -A physics").is_tied_to_queue
}

test "only a plain limit is a request" {
  expect job_with("-t 5").time?.quantity.amount == 300
  expect job_with("--mem-per-cpu=2G").memory?.quantity.amount == 2 << 20
  expect job_with(each("-n 1", "-t 0", "-t unlimited", "-t 60 --time-min=30")).time is none
  expect job_with(each("-n 1", "--mem=0", "--mem-per-gpu=4G")).memory is none
}

test "a request that can't be understood is refused" {
  expect job_with("-t $LIMIT") fails BadScript { problem: "can't read --time=$LIMIT" }
  expect job_with("-N 2-4") fails BadScript { problem: "can't read --nodes=2-4" }
  expect job_with(each("--mem=1G --mem-per-cpu=1G", "--cpus-per-gpu=2", "-c 0")) fails BadScript {
    ..,
  }

  expect job_with("-N 4000000000 --ntasks-per-node=4000000000") fails BadScript { .. }
}

test "a signal's lead is its seconds, or else 60, and 60 more" {
  signal = "{each("--signal=", "--signal ", "--sig=")}{each("", "B:", "R:")}{each("USR1", "10")}"
  expect job_with("{signal}@3600").signal_lead == 3660
  expect job_with("{signal}@0").signal_lead == 60
  expect job_with("--signal=INT@900 {signal}").signal_lead == 120
  expect job_with("-t 5 --comment --signal=INT@900").signal_lead is none
}

test "a signal whose seconds can't be read is refused, even if there's no time to cut" {
  seconds =
    each("soon", "", "-5", "+5", "1.5", "10:00", "5@6", "9223372036854775807", "9".repeat(30))
  expect job_with("--signal=USR1@{seconds} {each("-t 5", "")}") fails BadScript {
    problem: "can't read --signal=USR1@{seconds}",
  }
}

test "--tasks-per-node is another name for --ntasks-per-node" {
  expect layout("-N 2 --tasks-per-node=4") == (2, 8, 1)
  expect layout("--ntasks-per-node=2 --tasks-per-node=4") == (1, 4, 1)
}
