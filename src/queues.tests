import ./fixtures { center, gibibyte, hour, job_with }

fn problem_with(rows: Str) -> Text {
  _ = read("{columns.join(",")}\n{rows}") catch e { return e.problem }
  "none"
}

test "the queues are read in order" {
  expect center().map(queue => queue.name) == ["short", "normal", "long", "bigmem", "gpu"]
  expect center()[1] == Queue {
    name: "normal",
    max_time: 48 * hour,
    memory_per_node: 128 * gibibyte,
    cpus_per_node: 32,
    max_nodes: 16,
    is_open: true,
    is_default: true,
  }

  expect problem_with("any,UNLIMITED,1T,1,1,No") == "none"
}

test "bad limits are refused" {
  expect read("name\n") fails BadQueues { problem: "there's no column max_time" }
  expect problem_with("a,4h,1G,1,1,yes") == `line 2: can't read max_time "4h"`
  expect problem_with("a b,1,1G,1,1,yes") == `line 2: can't read name "a b"`
  expect problem_with("a,1,1G,0,1,yes") == `line 2: can't read cpus_per_node "0"`
  expect problem_with("a,1,1G,1,1,yes\na,1,1G,1,1,yes") == "line 3: a is listed twice"
  expect problem_with("a*,1,1G,1,1,yes\nb*,1,1G,1,1,yes")
    == "more than one queue is marked as the default"
  expect problem_with("a,1").contains("line 2")
}

test "a job is in the queue that it names, or else in the default" {
  expect current(center(), job_with("-p long")).name == "long"
  expect current(center(), job_with("-t 5")).name == "normal"
  expect current(center(), job_with(each("-p debug", "-p short,", "-p ''"))) fails BadScript { .. }
  expect current(center()[..1], job_with("-t 5")) fails BadScript { .. }
}

test "a list of queues has the tightest of their limits" {
  joint = current(center(), job_with("-p short,bigmem"))
  expect (joint.max_time, joint.max_nodes, joint.is_open) == (4 * hour, 1, false)
}

test "the room for memory depends on how many CPUs share a node" {
  short = center()[0]
  expect short.room(job_with("-c 8 --mem=1G"), :memory) == 64 * gibibyte
  expect short.room(job_with("-c 8 --mem-per-cpu=1G"), :memory) == 8 * gibibyte
  expect short.room(job_with("-n 8 --mem-per-cpu=1G"), :memory) == 32 * gibibyte
  expect short.room(job_with(each("-c 33", "-N 5", "-n 129")), :time) is none
}

test "only a script that gives its nodes, and shares its tasks evenly, can be known to fill them" {
  full = each("-N 4 -n 128", "-N 4-4 -n 8 -c 11", "-N 2 -n 96", "-N 4 -n 128 --ntasks-per-node=40")
  expect judged(center(), job_with(full)).is_spread_evenly()

  other = each("-N 4 -n 124", "-N 4 -n 127", "-N 2 -n 64", "-n 512", "-n 128 --ntasks-per-node=40")
  expect not judged(center(), job_with(other)).is_spread_evenly()
}
