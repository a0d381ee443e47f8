// Settles a job's new requests together with its queue.
import ./comparison
import ./job { Job, Resource }
import ./lemmas
import ./queues { Queue }
import ./rules {
  each_listed_queue_accepts, has_enough_history, is_founded, is_safe, is_within_limits,
  lacks_history,
}
import ./run { Run }
import ./script { BadScript }
import ./sizing { CutPercent, Need, Policy }
import ./units { Amount }

// What a request becomes. That's less than the need's `wanted` if the queue has no more room.
// If it stays because a cut was too small to make, `small_cut` is what it would have become.
pub data Choice { before: Amount, after: Amount, need: Need, small_cut: Amount? = none }

// A choice is none where the job has no request to rewrite.
pub data Plan { time: Choice?, memory: Choice?, old_queue: Text, queue: Queue }

pub fn Plan.choice(self, resource: Resource) -> Choice? {
  match resource {
    :time => @time
    :memory => @memory
  }
}

pub fn Plan.moves(self) -> Bool { @queue.name != @old_queue }

pub fn Plan.resizes(self, resource: Resource) -> Bool {
  @choice(resource) is some(choice) and choice.after != choice.before
}

pub fn Plan.changes_anything(self) -> Bool { @moves() or @resizes(:time) or @resizes(:memory) }

// Sizes one request, and returns it as it stands, with its need.
fn assess(job: Job, resource: Resource, runs: [Run], policy: Policy) -> Choice? {
  claim (result is none) == (job.request(resource) is none)
  claim result?.small_cut is none
  claim has_history(result)
    == (result is not none and has_enough_history(job, resource, runs, policy))
  claim if result is some(choice) {
    choice.before == choice.after == job.request(resource)?.quantity.amount and every amount: Int {
      if choice.need.least <= amount <= choice.need.wanted {
        is_safe(job, resource, runs, policy, choice.before, amount)
          and is_founded(job, resource, runs, policy, choice.before, amount)
      }
    }
  }

  quantity = (try job.request(resource)).quantity
  samples = comparison.samples(job, runs, resource)
  need = sizing.size(quantity.amount, quantity.step(), samples, policy, job.lead(resource))
  Choice { before: quantity.amount, after: quantity.amount, need }
}

// Gives a request as much of what it wants as the queue has room for. Returns false if that's too
// little.
fn grant(edit choice: Choice?, job: Job, resource: Resource, queue: Queue) -> Bool {
  room = queue.room(job, resource) else return false
  request = job.request(resource) else return true
  edit chosen = choice else return true
  amount = min(chosen.need.wanted, room - room % request.quantity.unit())
  if amount < chosen.need.least { return false }
  chosen.after = amount
  true
}

// The plan as it would be in this queue, or none if the job doesn't fit there.
fn Plan.in_queue(self, job: Job, queue: Queue) -> Plan? {
  var time = @time, memory = @memory
  if not grant(edit time, job, :time, queue) { return none }
  if not grant(edit memory, job, :memory, queue) { return none }
  Plan { time, memory, old_queue: @old_queue, queue }
}

// Where Slurm chooses the nodes, other nodes may hold other numbers of tasks. More would have to
// share one --mem, and fewer would bring less --mem-per-cpu to a node with a large process.
fn Plan.is_safe_move(self, job: Job, home: Queue) -> Bool {
  claim result
    == (if @memory is some(memory) { rules.is_safe_move(job, home, @queue, memory.after) })

  if job.nodes is not none { return true }
  granted = @memory?.after else return true
  (here, there) = (home.tasks_that_fit(job, granted), @queue.tasks_that_fit(job, granted))
  if job.is_memory_per_cpu { there >= here } else { there <= here }
}

// The fraction of a wanted amount that isn't granted.
fn shortfall(choice: Choice?) -> F64 {
  chosen = choice else return 0.0
  1.0 - F64(chosen.after) / F64(chosen.need.wanted)
}

// The smallest is best. Plans that grant all that's wanted tie, so the first of those wins.
fn Plan.shortfalls(self) -> (F64, F64) {
  (time, memory) = (shortfall(@time), shortfall(@memory))
  (max(time, memory), min(time, memory))
}

// A request that a script leaves out is its queue's default, which a move could reduce.
fn may_move(job: Job, home: Queue) -> Bool {
  home.is_open and not job.is_tied_to_queue and job.time is not none and job.memory is not none
}

fn has_history(choice: Choice?) -> Bool {
  choice is some(chosen) and chosen.need.verdict is not :too_little_history
}

fn Choice.without_small_cut(self, min_cut: CutPercent) -> Choice {
  is_small = @after < @before and (@before - @after) * 100 < @before * min_cut
  if is_small { Choice { ..self, after: @before, small_cut: @after } } else { self }
}

// Takes back the cuts of less than `min_cut`. But a script has to fit its queue (rule 6), so it
// still gets any cut that it needs for that.
fn Plan.without_small_cuts(self, job: Job, min_cut: CutPercent) -> Plan {
  claim if min_cut == 0 { result == self }

  var spared = Plan {
    ..self,
    time: @time?.without_small_cut(min_cut),
    memory: @memory?.without_small_cut(min_cut),
  }

  if not spared.fits(job, :time) { spared.time = @time }
  if not spared.fits(job, :memory) { spared.memory = @memory }
  spared
}

fn Plan.fits(self, job: Job, resource: Resource) -> Bool {
  choice = @choice(resource) else return true
  @queue.room(job, resource) is some(room) and choice.after <= room
}

// Plans a job's requests from one user's runs.
pub fn make(job: Job, runs: [Run], center: [Queue], policy: Policy) -> Plan {
  claim if succeeds {
    result.queue == queues.current(center, job)
      or (result.queue.is_open and center.has(result.queue))
  }

  claim if succeeds and lacks_history(job, runs, policy) { not result.changes_anything() }

  claim if succeeds {
    every resource: Resource {
      (result.choice(resource) is none) == (job.request(resource) is none)
    }
  }

  claim if succeeds {
    every resource: Resource {
      if result.choice(resource) is some(choice) {
        choice.before == job.request(resource)?.quantity.amount
          and is_safe(job, resource, runs, policy, choice.before, choice.after)
          and is_founded(job, resource, runs, policy, choice.before, choice.after)
          and (lacks_history(job, runs, policy)
            or is_within_limits(result.queue, job, resource, choice.after))
      }
    }
  }

  claim if succeeds { result.old_queue == queues.current(center, job).name }
  claim if succeeds and not lacks_history(job, runs, policy) {
    every resource: Resource {
      if result.choice(resource) is some(choice) {
        each_listed_queue_accepts(center, result.queue.name, job, resource, choice.after)
      }
    }
  }

  // Rule 10 goes by the memory that the queue would grant, even if --min-cut then keeps more.
  claim if succeeds {
    if result.memory is some(memory) {
      granted = memory.small_cut else memory.after
      rules.is_safe_move(job, queues.current(center, job), result.queue, granted)
    } else {
      result.queue == queues.current(center, job)
    }
  }

  home = queues.current(center, job)
  prove every resource: Resource, amount: Amount {
    if is_within_limits(home, job, resource, amount) {
      each_listed_queue_accepts(center, home.name, job, resource, amount)
    }
  }

  unchanged = Plan {
    time: assess(job, :time, runs, policy),
    memory: assess(job, :memory, runs, policy),
    old_queue: home.name,
    queue: home,
  }

  if not has_history(unchanged.time) and not has_history(unchanged.memory) { return unchanged }

  candidates = if may_move(job, home) { center.filter(queue => queue.is_open) } else { [home] }
  plans = candidates.filter_map(queue => unchanged.in_queue(job, queue))
  best = plans.filter(plan => plan.is_safe_move(job, home)).min_by(plan => plan.shortfalls())
    else fail no_room(job, unchanged, has_unsafe_move: not plans.is_empty())
  prove plans.has(best)
  prove best.is_safe_move(job, home)
  prove best.memory?.small_cut is none
  best.without_small_cuts(job, policy.min_cut)
}

fn no_room(job: Job, unchanged: Plan, has_unsafe_move: Bool) -> BadScript {
  var needs: List<Text> = ["its CPUs"]
  for resource in Resource.all {
    choice = unchanged.choice(resource) else continue
    least = Amount.of(choice.need.least) else continue
    needs.push("{job.show(resource, least)} of {resource.name}")
  }

  subject = if may_move(job, unchanged.queue) {
    "no open queue has"
  } else {
    "queue {unchanged.old_queue} has no"
  }

  var problem = "{subject} room for {needs.join(" and ")}"
  if has_unsafe_move {
    how_many = if job.is_memory_per_cpu { "fewer" } else { "more" }
    problem.add(", except where {how_many} of its tasks would fit on a node")
  }

  BadScript { problem }
}

// Rule 2: a request needs just what it would if the runs that are set aside had never been. If one
// of them recently ran out of the resource, that only stops it from going down.
pub proof fn runs_set_aside_only_forbid_a_cut(
  job: Job,
  resource: Resource,
  runs: [Run],
  policy: Policy,
) {
  spec kept = runs.filter(run => not rules.is_set_aside(job, run))
  spec is_held = runs.any(
    run => rules.is_set_aside(job, run) and rules.ran_out_recently(job, resource, run, policy)
  )

  claim if assess(job, resource, runs, policy) is some(actual)
      and assess(job, resource, kept, policy) is some(alone) {
    (least, wanted) = (alone.need.least, alone.need.wanted)
    actual.need.least == (if is_held { max(least, actual.before) } else { least })
      and actual.need.wanted == (if is_held { max(wanted, actual.before) } else { wanted })
      and has_history(actual) == has_history(alone)
  }

  if job.request(resource) is some(request) {
    spec samples = comparison.samples(job, runs, resource)
    spec fewer = comparison.samples(job, kept, resource)
    lemmas.filter_twice(
      runs,
      run => not rules.is_set_aside(job, run),
      run => rules.is_comparable(job, run),
    )
    spec quantity = request.quantity
    sizing.other_runs_only_forbid_a_cut(
      quantity.amount,
      quantity.step(),
      samples,
      fewer,
      policy,
      job.lead(resource),
      is_held,
    )
  }
}

// Rule 9: how a plan compares with the one that there would be without --min-cut.
pub proof fn min_cut_only_takes_back_small_cuts(
  job: Job,
  resource: Resource,
  runs: [Run],
  center: [Queue],
  policy: Policy,
) {
  spec without = Policy { ..policy, min_cut: 0 }
  claim if make(job, runs, center, without) returns plain {
    make(job, runs, center, policy) returns actual
      and actual.queue == plain.queue
      and (if plain.choice(resource) is some(usual) {
        is_kept = rules.is_small_cut(usual.before, usual.after, policy.min_cut)
          and is_within_limits(plain.queue, job, resource, usual.before)
        actual.choice(resource)?.after == if is_kept { usual.before } else { usual.after }
      })
  }

  // The harm that it must not do: a request is never the smaller for it, and a raise is the same.
  claim if make(job, runs, center, without) returns plain
      and plain.choice(resource) is some(usual) {
    make(job, runs, center, policy) returns actual
      and actual.choice(resource) is some(choice)
      and choice.after >= usual.after
      and (if usual.after >= usual.before { choice == usual })
  }
}
