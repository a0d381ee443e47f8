// Finds the options in a batch script. As sbatch does, it only looks at the header, which is the
// comments and blank lines before the first command. A script is bytes, since it needn't be UTF-8.

// Whether the last line of `text` has a # in it. In a header, that makes the rest a comment.
pub spec fn ends_in_comment(text: [u8]) -> Bool {
  last = text.last() else return false
  last == '#' or (last != '\n' and ends_in_comment(text[..text.size - 1]))
}

// Whether a shell would find nothing to run in the first `size` bytes.
pub spec fn has_no_command(source: [u8], size: Int) -> Bool {
  every at in 0..min(size, source.size) {
    source[at].is_space() or ends_in_comment(source[..at + 1])
  }
}

// Returns where the line with the first command starts, or the end if there's no command.
pub fn header_size(source: [u8]) -> Size {
  claim result <= source.size and has_no_command(source, result)

  var line_start: Size = 0, is_comment = false
  for at, byte in source {
    invariant line_start <= at and is_comment == ends_in_comment(source[..at])

    if byte == '\n' {
      (line_start, is_comment) = (at + 1, false)
    } else if byte == '#' {
      is_comment = true
    } else if not is_comment and not byte.is_space() {
      return line_start
    }
  }

  source.size
}

// The options that matter here. `ties_to_queue` marks those whose meaning depends on the queue.
pub table Key      | long: Str         | short: u8? = none | ties_to_queue: Bool = false {
  time             | "time"            | 't'
  time_min         | "time-min"
  signal           | "signal"
  memory           | "mem"
  memory_per_cpu   | "mem-per-cpu"
  memory_per_gpu   | "mem-per-gpu"
  partition        | "partition"       | 'p'
  job_name         | "job-name"        | 'J'
  nodes            | "nodes"           | 'N'
  tasks            | "ntasks"          | 'n'
  tasks_per_node   | "ntasks-per-node"
  cpus_per_task    | "cpus-per-task"   | 'c'
  min_cpus         | "mincpus"
  tasks_per_socket | "ntasks-per-socket"
  sockets          | "sockets-per-node"
  cores            | "cores-per-socket"
  topology         | "extra-node-info" | 'B'
  gres             | "gres"            | none              | true
  gpus             | "gpus"            | 'G'               | true
  gpus_per_node    | "gpus-per-node"   | none              | true
  gpus_per_task    | "gpus-per-task"   | none              | true
  cpus_per_gpu     | "cpus-per-gpu"    | none              | true
  tasks_per_gpu    | "ntasks-per-gpu"  | none              | true
  gpus_per_socket  | "gpus-per-socket" | none              | true
  tres_per_task    | "tres-per-task"   | none              | true
  constraint       | "constraint"      | 'C'               | true
  qos              | "qos"             | 'q'               | true
  reservation      | "reservation"     | none              | true
  node_list        | "nodelist"        | 'w'               | true
  node_file        | "nodefile"        | 'F'               | true
  clusters         | "clusters"        | 'M'               | true
  local_disk       | "tmp"             | none              | true
  exclusive        | "exclusive"       | none              | true
}

// sbatch's one-letter options that take no value, and so may be followed by another letter.
const flags = ascii_set("HOQWksv")

// Other options whose value is free text, which may look like an option itself.
const free_text_names: List<Text> = ["comment", "wrap", "output", "error", "input", "chdir"]
const free_text_letters = ascii_set("oeiD")

// The bytes from `start` up to `end` of a line.
pub data Span { start: Size, end: Size } where start <= end

// An option's value, and where it's written. The script's first line is 0.
pub data Value { text: Text, line: Size, span: Span }

// Whether a value's text is at its span, after the #SBATCH that starts this line.
pub spec fn is_written_in(line: [u8], value: Value) -> Bool {
  line.starts_with("#SBATCH")
    and "#SBATCH".size <= value.span.start
    and value.span.end <= line.size
    and (if is_utf8(line[value.span.start..value.span.end]) {
      value.text.bytes == line[value.span.start..value.span.end]
    })
}

pub spec fn is_in_header(header: [u8], value: Value) -> Bool {
  header.parts('\n').get(value.line) is some(line) and is_written_in(line, value)
}

// Why a script can't be trimmed, in words for its author.
pub data BadScript { problem: Text }

pub fn is_directive(line: [u8]) -> Bool { line.starts_with("#SBATCH") }

fn is_quote(byte: u8) -> Bool { byte is '"' | '\'' }

// Splits what follows #SBATCH into words, up to any comment.
fn words(line: [u8]) -> List<Span> {
  claim if succeeds {
    every span in result { "#SBATCH".size <= span.start }
  }

  var found = List<Span>(), at: Size = "#SBATCH".size
  loop {
    while at < line.size and line[at].is_space() { at += 1 }
    if at == line.size or line[at] == '#' { return found }

    start = at
    var open_quote: u8? = none
    while at < line.size {
      byte = line[at]
      if open_quote is none and (byte.is_space() or byte == '#') { break }
      if byte == '\\' and at + 1 < line.size {
        at += 1
      } else if open_quote == byte {
        open_quote = none
      } else if open_quote is none and is_quote(byte) {
        open_quote = byte
      }

      at += 1
    }

    if open_quote is not none {
      fail BadScript { problem: "an #SBATCH line has an unclosed quote" }
    }

    found.push(inside_quotes(line, Span { start, end: at }))
  }
}

fn inside_quotes(line: [u8], span: Span) -> Span {
  text = line[span.start..span.end]
  is_quoted = text.size >= 2 and is_quote(text[0]) and text[1..].find(text[0]) == text.size - 2
  if is_quoted { Span { start: span.start + 1, end: span.end - 1 } } else { span }
}

// sbatch accepts the start of a long name, if only one option starts that way. It also accepts
// --tasks-per-node for --ntasks-per-node.
fn long_key(name: [u8]) -> Key? {
  if Key.all.first_where(key => key.long.bytes == name) is some(key) { return key }
  if name.starts_with("ta") and "tasks-per-node".starts_with(name) { return :tasks_per_node }
  [only] = Key.all.filter(key => key.long.starts_with(name)) else return none
  only
}

// Returns the option that a word names, and the offset of its value if that's in the same word.
fn option_in(word: [u8]) -> (Key, Size?)? {
  if word.strip_prefix("--") is some(rest) {
    (name, value) = rest.cut('=')
    return (try long_key(name), if value is none { none } else { name.size + 3 })
  }

  if not word.starts_with("-") { return none }
  at = word.skip(1, flags)
  letter = try word.get(at)
  (
    try Key.all.first_where(key => key.short == letter),
    if at + 1 < word.size { at + 1 } else { none },
  )
}

fn is_followed_by_free_text(word: [u8]) -> Bool {
  if word.strip_prefix("--") is some(name) {
    return free_text_names.any(long => long.starts_with(name))
  }

  if not word.starts_with("-") { return false }
  word[word.skip(1, flags)..] is [letter] and free_text_letters.has(letter)
}

fn add_options(edit options: Map<Key, Value>, line: [u8], number: Size) {
  proved require is_directive(line)
  claim every key, value in options {
    (old options).get(key) == value or (value.line == number and is_written_in(line, value))
  }

  spans = words(line)
  var taken_as_value: Int? = none
  for index, span in spans {
    if taken_as_value == index { continue }
    word = line[span.start..span.end]
    if index == 0 and (word == "hetjob".bytes or word == "packjob".bytes) {
      fail BadScript { problem: "heterogeneous jobs aren't supported" }
    }

    (key, offset) = option_in(word) else {
      if option_in(word.filter(byte => not is_quote(byte) and byte != '\\')) is some((hidden, _)) {
        fail BadScript { problem: "--{hidden.long} has a quote or a backslash in its name" }
      }

      if is_followed_by_free_text(word) { taken_as_value = index + 1 }
      continue
    }

    value = if offset is some(skipped) {
      inside_quotes(line, Span { start: span.start + skipped, end: span.end })
    } else if key is :exclusive {
      Span { start: span.end, end: span.end }
    } else {
      taken_as_value = index + 1
      spans.get(index + 1) else fail BadScript { problem: "--{key.long} has no value" }
    }

    options[key] = Value {
      text: line[value.start..value.end].utf8_lossy(),
      line: number,
      span: value,
    }
  }
}

// Returns the options in the header. Of one that's repeated, the last counts.
pub fn options(source: [u8]) -> Map<Key, Value> {
  claim if succeeds {
    every _, value in result { is_in_header(source[..header_size(source)], value) }
  }

  var found = Map<Key, Value>(), has_directive = false
  for number, line in source[..header_size(source)].split('\n').list() {
    if is_directive(line) {
      has_directive = true
      add_options(edit found, line, number)
    }
  }

  if not has_directive {
    fail BadScript { problem: "no #SBATCH line comes before the commands" }
  }

  found
}
