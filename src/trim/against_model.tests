// Compares what generated scripts are trimmed to with the model's answer.
import ../fixtures { center }
import ../generated { Asked, Home, Past, Requests, sacct_output }
import ./families { Family }
import ./harm { expect_safe }
import ./model { fits, may_go_to, modeled_amounts, modeled_min_cut }
import ./trials { MinCut, Successes, history_of, trimmed, without_limits }

test "in a queue with no limits, the requests match a model" (
  asked: Asked,
  successes: Successes,
  others: List<Past>,
) {
  (pasts, before) = (history_of(successes, others), asked.requests())
  roomy = without_limits(before.home)
  (time, memory) = modeled_amounts(asked, pasts, roomy)
  expect trimmed(asked, sacct_output(asked, pasts), roomy) == Requests {
    time: time else before.time,
    memory: memory else before.memory,
    home: before.home,
  }
}

test "a job gets all of its headroom in the first queue that has room for it" (
  asked: Asked,
  successes: Successes,
  others: List<Past>,
) {
  (pasts, before) = (history_of(successes, others), asked.requests())
  (time, memory) = modeled_amounts(asked, pasts, center())
  may_move = before.home is not :gpu and asked.gpus is none
  homes = Home.all.filter(home => if may_move { home is not :gpu } else { home == before.home })
  wanted = homes.map(home => Requests {
    time: time else before.time,
    memory: memory else before.memory,
    home,
  })

  expected = if time is none and memory is none {
    before
  } else {
    wanted.first_where(requests => fits(asked, requests) and may_go_to(asked, requests)) else return
  }

  expect trimmed(asked, sacct_output(asked, pasts)) == expected
}

test "--min-cut only takes back small cuts, and never stops a script from fitting" (
  asked: Asked,
  successes: Successes,
  others: List<Past>,
  min_cut: MinCut,
) {
  pasts = history_of(successes, others).map(past => past.in_megabytes())
  export = sacct_output(asked, pasts)
  with_option = trimmed(asked, export, min_cut: min_cut)
  plain = trimmed(asked, export) else {
    expect with_option is none
    return
  }

  after = with_option else panic("a queue has room without the option")
  expect after == modeled_min_cut(asked, plain, min_cut)
  expect after.time >= plain.time and after.memory >= plain.memory
  if after != asked.requests() { expect fits(asked, after) }
  expect fits(asked, after) == fits(asked, plain)
}

test "with #JOBTRIM lines, the requests match the model, and do no harm" (family: Family) {
  (asked, pasts) = (family.asked, family.as_modeled())
  before = asked.requests()
  roomy = without_limits(before.home)
  after = family.trimmed(roomy, _ => true) else panic("the queue has room")
  (time, memory) = modeled_amounts(asked, pasts, roomy)
  expect after == Requests {
    time: time else before.time,
    memory: memory else before.memory,
    home: before.home,
  }

  for past in pasts { expect_safe(asked, after, past) }
}
