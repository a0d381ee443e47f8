// Writes a plan into a script's header. The commands are copied without being looked at.
import ./explain { Remark }
import ./header_rules {
  is_of_a_request, keeps_header, spliced, with_values, without_evidence, adds_at_most_a_queue,
}
import ./job as jobs { Job, Request, Resource }
import ./lemmas
import ./plan { Choice, Plan }
import ./script { Span, has_no_command, header_size }

const comment_start = "# jobtrim: "

// A new value can't end its option or its line.
pub type Word = Text where not it.has(' ') and not it.has('\n')

pub data Replacement { line: Size, span: Span, text: Word }

fn replacements(job: Job, plan: Plan) -> List<Replacement> {
  claim result.all(replacement => is_of_a_request(replacement, job))

  var found = List<Replacement>()
  for resource in Resource.all {
    if not plan.resizes(resource) { continue }
    (some(request), some(choice)) =
      (job.request(resource), plan.choice(resource)) else panic("only a request is resized")
    found.push(Replacement {
      line: request.written.line,
      span: request.written.span,
      text: request.quantity.spell(choice.after),
    })
  }

  if plan.moves() and job.queue is some(queue) {
    found.push(Replacement { line: queue.line, span: queue.span, text: plan.queue.name })
  }

  found.sorted_by(replacement => replacement.span.start)
}

// `replacements` are those in this line, from left to right.
fn replace_values(line: [u8], replacements: [Replacement]) -> List<u8> {
  claim result == spliced(line, replacements)
  claim line.has('\n') or not result.has('\n')

  var text = List<u8>(), copied: Size = 0
  for at, replacement in replacements {
    invariant every end in copied..=line.size {
      spliced(line[..end], replacements[..at]) == text + line[copied..end]
    }

    text.extend(line[copied..replacement.span.start])
    text.extend(replacement.text)
    copied = replacement.span.end
  }

  text.extend(line[copied..])
  text
}

spec fn are_lines(lines: [[u8]]) -> Bool {
  every line in lines { not line.has('\n') }
}

fn with_new_values(header: [u8], replacements: [Replacement]) -> List<List<u8>> {
  claim result == with_values(header.parts('\n'), replacements) and are_lines(result)

  var lines = List<List<u8>>()
  for number, line in header.split('\n').list() {
    invariant lines.size == number and every at in 0..number {
      not lines[at].has('\n')
        and lines[at] == header_rules.line_with_values(header.parts('\n')[at], at, replacements)
    }

    if script.is_directive(line) {
      lines.push(replace_values(line, replacements.filter(each => each.line == number)))
    } else {
      lines.push(copy line)
    }
  }

  lines
}

// Whether a line is jobtrim's comment on a change. One that only starts like it is the author's.
fn is_evidence(line: [u8]) -> Bool { line.starts_with(comment_start) and line.contains(" -> ") }

fn is_superseded(line: [u8], changes: [Remark]) -> Bool {
  claim if result { header_rules.is_evidence(line) and not changes.is_empty() }

  if not is_evidence(line) { return false }
  subject = line[comment_start.size..].cut(' ').0
  changes.any(change => change.subject.bytes == subject)
}

// Puts a line after the last #SBATCH line, with the same ending, and returns where.
fn add_line(edit lines: List<List<u8>>, text: Str) -> Size {
  require not text.has('\n')
  claim 1 <= result < lines.size and lines.without(result) == old lines
  claim lines[result] == text.bytes or lines[result] == text.bytes + "\r".bytes
  claim if are_lines(old lines) { are_lines(lines) }

  last = lines.find_last_where(line => script.is_directive(line)) else panic("it has a request")
  lines.insert(last + 1, concat([text, if lines[last].ends_with("\r") { "\r" } else { "" }]))
  last + 1
}

fn add_evidence(edit lines: List<List<u8>>, text: Str) {
  claim without_evidence(lines) == without_evidence(old lines)
  claim lines.size > 0 and lines.first() == (old lines).first()
  claim if are_lines(old lines) { are_lines(lines) }

  at = add_line(edit lines, text)
  if not is_evidence(lines[at]) { panic("the next run can tell the comment from an author's") }
}

fn drop_superseded(edit lines: List<List<u8>>, changes: [Remark]) {
  claim without_evidence(lines) == without_evidence(old lines)
  claim if are_lines(old lines) { are_lines(lines) }
  claim if changes.is_empty() { lines == old lines }
  claim if (old lines).first() is some(line) and line.starts_with("#!") { lines.first() == line }

  prove every line in lines {
    if is_superseded(line, changes) { header_rules.is_evidence(line) }
  }

  proof lemmas.filter_twice(
    lines,
    line => not is_superseded(line, changes),
    line => not header_rules.is_evidence(line),
  )
  lines.retain(line => not is_superseded(line, changes))
}

// Joins the lines, with a comment on each change in place of any that it supersedes.
fn with_evidence(take lines: List<List<u8>>, changes: [Remark]) -> List<u8> {
  proved require lines.size > 0 and are_lines(lines)
  claim without_evidence(result.parts('\n')) == without_evidence(old lines)
  claim if (old lines)[0].starts_with("#!") { result.parts('\n')[0] == (old lines)[0] }

  drop_superseded(edit lines, changes)
  for change in reverse changes {
    invariant without_evidence(lines) == without_evidence(old lines)

    add_evidence(edit lines, "{comment_start}{change.text}")
  }

  proof joined_lines_split(lines)
  lines.join("\n")
}

fn new_header(header: [u8], job: Job, plan: Plan, remarks: [Remark]) -> List<u8> {
  claim keeps_header(header, result, job)

  values = replacements(job, plan)
  var lines = with_new_values(header, values)
  if plan.moves() and job.queue is none {
    // allow(slow-guard): it looks at one short line, once for each script.
    _ = add_line(edit lines, "#SBATCH --partition={plan.queue.name}")
  }

  spec edited = lines
  rewritten = with_evidence(lines, remarks.filter(remark => remark.is_change))
  prove adds_at_most_a_queue(with_values(header.parts('\n'), values), edited, job)
  prove header_rules.is_rewritten_by(header, rewritten, job, values, edited)
  rewritten
}

fn is_as_chosen(request: Request?, choice: Choice?, original: Request?) -> Bool {
  (some(after), some(before)) =
    (request?.quantity, original?.quantity) else return request is none and original is none
  after.amount == choice?.after and after.has_same_units(before)
}

// Whether `reread` is the same job, with the planned requests and queue and in the same units.
fn follows(reread: Job, job: Job, plan: Plan) -> Bool {
  queue = if plan.moves() { some(plan.queue.name) } else { job.queue?.text }
  Job { ..reread, time: job.time, memory: job.memory, queue: job.queue } == job
    and reread.queue?.text == queue
    and is_as_chosen(reread.time, plan.time, job.time)
    and is_as_chosen(reread.memory, plan.memory, job.memory)
}

// Returns the new script. `job` is what was read from `source` and `file_name`.
pub fn apply(source: [u8], file_name: Str, job: Job, plan: Plan, remarks: [Remark]) -> List<u8> {
  claim if plan.changes_anything() {
    jobs.read(result, file_name) returns reread and follows(reread, job, plan)
  }

  claim if not plan.changes_anything() { result == source }

  // The commands end the result byte for byte, and no command comes before them.
  spec commands = source[header_size(source)..]
  claim result.size >= commands.size and result[result.size - commands.size..] == commands
  claim has_no_command(result, result.size - commands.size)
  claim header_size(result) == result.size - commands.size

  spec old_header = source[..header_size(source)]
  claim result == source or keeps_header(old_header, result[..header_size(result)], job)

  if not plan.changes_anything() { return copy source }

  end = header_size(source)
  var rewritten = new_header(source[..end], job, plan, remarks)
  new_end = rewritten.size
  rewritten.extend(source[end..])
  if header_size(rewritten) != new_end { panic("the new header has only comments") }
  reread = jobs.read(rewritten, file_name) catch _ { panic("the new script can be read") }
  if not follows(reread, job, plan) { panic("the new script reads back as planned") }
  rewritten
}

proof fn joined_lines_split(lines: [[u8]]) {
  require lines.size > 0, are_lines(lines)
  claim lines.join("\n").parts('\n') == lines

  if lines.size > 1 { joined_lines_split(lines[..lines.size - 1]) }
}
