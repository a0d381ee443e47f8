// Writes a plan into a script's header. The commands are copied without being looked at.
import ./explain { Remark }
import ./job as jobs { Job, Request, Resource }
import ./plan { Choice, Plan }
import ./script { Span, has_no_command, header_size }

const comment_start = "# jobtrim: "

data Replacement { line: Size, span: Span, text: Text }

fn replacements(job: Job, plan: Plan) -> List<Replacement> {
  var found = List<Replacement>()
  for resource in Resource.all {
    if not plan.resizes(resource) { continue }
    (some(request), some(choice)) =
      (job.request(resource), plan.choice(resource)) else panic("only a request is resized")
    found.push(Replacement {
      line: request.written.line,
      span: request.written.span,
      text: request.quantity.spell(choice.after),
    })
  }

  if plan.moves() and job.queue is some(queue) {
    found.push(Replacement { line: queue.line, span: queue.span, text: plan.queue.name })
  }

  found.sorted_by(replacement => replacement.span.start)
}

// `replacements` are those in this line, from left to right.
fn replace_values(line: [u8], replacements: [Replacement]) -> List<u8> {
  var text = List<u8>(), copied: Size = 0
  for replacement in replacements {
    text.extend(line[copied..replacement.span.start])
    text.extend(replacement.text)
    copied = replacement.span.end
  }

  text.extend(line[copied..])
  text
}

fn with_new_values(header: [u8], replacements: [Replacement]) -> List<List<u8>> {
  var lines = List<List<u8>>()
  for number, line in header.split('\n').list() {
    if script.is_directive(line) {
      lines.push(replace_values(line, replacements.filter(each => each.line == number)))
    } else {
      lines.push(copy line)
    }
  }

  lines
}

// Whether a line is jobtrim's comment on a change. One that only starts like it is the author's.
fn is_evidence(line: [u8]) -> Bool { line.starts_with(comment_start) and line.contains(" -> ") }

fn is_superseded(line: [u8], changes: [Remark]) -> Bool {
  is_evidence(line) and changes.any(change => line.starts_with("{comment_start}{change.subject} "))
}

// Puts `added` after the last #SBATCH line, and drops the comments that `changes` supersede.
fn with_new_lines(take lines: List<List<u8>>, added: [Text], changes: [Remark]) -> List<u8> {
  lines.retain(line => not is_superseded(line, changes))
  last = lines.find_last_where(line => script.is_directive(line)) else panic("it has a request")
  carriage_return = if lines[last].ends_with("\r") { "\r" } else { "" }
  for at, line in added { lines.insert(last + 1 + at, concat([line, carriage_return])) }
  lines.join("\n")
}

fn new_header(header: [u8], job: Job, plan: Plan, remarks: [Remark]) -> List<u8> {
  changes = remarks.filter(remark => remark.is_change)
  var added = changes.map(change => "{comment_start}{change.text}")
  if plan.moves() and job.queue is none { added.insert(0, "#SBATCH --partition={plan.queue.name}") }
  with_new_lines(with_new_values(header, replacements(job, plan)), added, changes)
}

fn is_as_chosen(request: Request?, choice: Choice?, original: Request?) -> Bool {
  (some(after), some(before)) =
    (request?.quantity, original?.quantity) else return request is none and original is none
  after.amount == choice?.after and after.has_same_units(before)
}

// Whether `reread` is the same job, with the planned requests and queue and in the same units.
fn follows(reread: Job, job: Job, plan: Plan) -> Bool {
  queue = if plan.moves() { some(plan.queue.name) } else { job.queue?.text }
  Job { ..reread, time: job.time, memory: job.memory, queue: job.queue } == job
    and reread.queue?.text == queue
    and is_as_chosen(reread.time, plan.time, job.time)
    and is_as_chosen(reread.memory, plan.memory, job.memory)
}

// Returns the new script. `job` is what was read from `source` and `file_name`.
pub fn apply(source: [u8], file_name: Str, job: Job, plan: Plan, remarks: [Remark]) -> List<u8> {
  claim if plan.changes_anything() {
    jobs.read(result, file_name) returns reread and follows(reread, job, plan)
  }

  claim if not plan.changes_anything() { result == source }

  // The commands end the result byte for byte, and no command comes before them.
  spec commands = source[header_size(source)..]
  claim result.size >= commands.size and result[result.size - commands.size..] == commands
  claim has_no_command(result, result.size - commands.size)

  if not plan.changes_anything() { return copy source }

  end = header_size(source)
  var rewritten = new_header(source[..end], job, plan, remarks)
  new_end = rewritten.size
  rewritten.extend(source[end..])
  if header_size(rewritten) != new_end { panic("the new header has only comments") }
  reread = jobs.read(rewritten, file_name) catch _ { panic("the new script can be read") }
  if not follows(reread, job, plan) { panic("the new script reads back as planned") }
  rewritten
}
