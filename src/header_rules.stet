// What a rewrite may do to a script's header. As in rules.stet, only claims use these.
import ./job { Job }
import ./rewrite { Replacement }
import ./script { Value }

// Whether all that the author wrote is still there, in order, apart from the values of the job's
// time, memory and queue. The only new lines are jobtrim's comments, and one to name a queue.
// A #! line stays first.
pub spec fn keeps_header(before: [u8], after: [u8], job: Job) -> Bool {
  (if before.parts('\n')[0].starts_with("#!") { after.parts('\n')[0] == before.parts('\n')[0] })
    and any replacements: List<Replacement>, lines: List<List<u8>> {
      is_rewritten_by(before, after, job, replacements, lines)
    }
}

// `lines` is the new header but for jobtrim's comments.
pub spec fn is_rewritten_by(
  before: [u8],
  after: [u8],
  job: Job,
  replacements: [Replacement],
  lines: [[u8]],
) -> Bool {
  replacements.all(replacement => is_of_a_request(replacement, job))
    and adds_at_most_a_queue(with_values(before.parts('\n'), replacements), lines, job)
    and without_evidence(after.parts('\n')) == without_evidence(lines)
}

spec fn is_at(replacement: Replacement, value: Value?) -> Bool {
  value is some(written) and replacement.line == written.line and replacement.span == written.span
}

pub spec fn is_of_a_request(replacement: Replacement, job: Job) -> Bool {
  is_at(replacement, job.time?.written)
    or is_at(replacement, job.memory?.written)
    or is_at(replacement, job.queue)
}

// Every byte of the line that's outside the replacements' spans is kept.
pub spec fn spliced(line: [u8], replacements: [Replacement]) -> [u8] {
  last = replacements.last() else return line
  if last.span.end > line.size { return line }
  spliced(line[..last.span.start], replacements[..replacements.size - 1])
    + last.text.bytes
    + line[last.span.end..]
}

// Only an #SBATCH line has values.
pub spec fn line_with_values(line: [u8], number: Int, replacements: [Replacement]) -> [u8] {
  if not line.starts_with("#SBATCH") { return line }
  spliced(line, replacements.filter(each => each.line == number))
}

pub spec fn with_values(lines: [[u8]], replacements: [Replacement]) -> [[u8]] {
  range_list(0, lines.size).map(number => line_with_values(lines[number], number, replacements))
}

pub spec fn adds_at_most_a_queue(before: [[u8]], after: [[u8]], job: Job) -> Bool {
  after == before
    or (job.queue is none and any at in 1..after.size {
      after[at].starts_with("#SBATCH --partition=") and after.without(at) == before
    })
}

pub spec fn is_evidence(line: [u8]) -> Bool {
  line.starts_with("# jobtrim: ") and line.contains(" -> ")
}

pub spec fn without_evidence(lines: [[u8]]) -> [[u8]] {
  lines.filter(line => not is_evidence(line))
}
