// Generated jobs whose scripts have #JOBTRIM lines, and whose runs go by several names.
import ../fixtures { today }
import ../generated { Asked, DaysAgo, Past, Requests, sacct_output }
import ../queues { Queue }
import ./trials { as_success, trimmed }

// How a run is listed in the history, and whether the script skips its number.
pub data Listing { is_a_copy: Bool, is_a_task: Bool, is_skipped: Bool }
pub data Marked { past: Past, listing: Listing }
type MarkedSuccesses = List<Marked> where it.size <= 4

// A job whose script has #JOBTRIM lines. Its `since` is so many days ago.
pub data Family { asked: Asked, successes: MarkedSuccesses, others: List<Marked>, since: DaysAgo? }

fn Family.runs(self) -> List<Marked> {
  successes = @successes.map(run => Marked { ..run, past: as_success(run.past) })
  (successes + @others).map(run => Marked { ..run, past: run.past.in_megabytes() })
}

pub fn Family.sets_aside(self, run: Marked) -> Bool {
  (@since is some(days_ago) and run.past.days_ago > days_ago)
    or (run.listing.is_skipped and run.past.ending is not :completed)
}

fn Family.lines(self) -> Text {
  var text = "#JOBTRIM like fit_* f*t\n"
  if @since is some(days_ago) {
    text.add("#JOBTRIM since {today.plus_days(-days_ago) else panic("it's a real date")}\n")
  }

  for id, run in @runs() {
    if run.listing.is_skipped { text.add("#JOBTRIM skip {id}\n") }
  }

  text
}

// What the script asks for once it's trimmed by the runs that `is_listed`. It's none if it's
// refused.
pub fn Family.trimmed(self, listed: [Queue], is_listed: fn(Marked) -> Bool) -> Requests? {
  var text = sacct_output(@asked, [])
  for id, run in @runs() {
    if not is_listed(run) { continue }
    rows = run.past.rows("{id}{if run.listing.is_a_task { "_1" } else { "" }}", @asked)
    text.add(if run.listing.is_a_copy { rows.replace("|fit|", "|fit_{id}|") } else { rows })
  }

  trimmed(@asked, text, listed, extra_lines: @lines())
}

// To the model, a run that's set aside is like one on other CPUs, and a copy is the job itself.
pub fn Family.as_modeled(self) -> List<Past> {
  @runs().map(run => {
    is_aside = run.past.is_of_this_job() and @sets_aside(run)
    if is_aside { Past { ..run.past, difference: :cpus } } else { run.past }
  })
}
