// What a script's #JOBTRIM lines say about which runs are its history. They're taken on trust.
import time { Date }
import ./pattern
import ./run { Run }
import ./script { BadScript }

pub data Selection { patterns: List<Text> = [], since: Date? = none, skipped: Set<Text> = Set() }

const marker = "#JOBTRIM"

fn refusal(problem: Str) -> BadScript { BadScript { problem: "{marker} {problem}" } }

fn only_date(words: [Str]) -> Date? {
  [word] = words else return none
  Date.parse(word)
}

fn is_digits(text: Str) -> Bool {
  not text.is_empty() and text.bytes.all(byte => byte.is_digit())
}

// Such as 4200, or 4200_7 for one task of an array.
fn is_job_number(word: Str) -> Bool {
  (job, task) = word.cut('_')
  is_digits(job) and (task is not some(digits) or is_digits(digits))
}

// Adds one line, given the words after its marker.
fn Selection.add(edit self, words: [Str]) {
  keyword = words.first() else fail refusal("has no keyword")
  values = words[1..]
  match keyword {
    "like" => for value in values { @patterns.push(value) }
    "since" => @since = only_date(values) else fail refusal("since needs one date, as YYYY-MM-DD")
    "skip" => for value in values {
      if not is_job_number(value) { fail refusal("skip has a bad job number, \"{value}\"") }
      @skipped.add(value)
    }
    else => fail refusal("has an unknown keyword, \"{keyword}\"")
  }

  if values.is_empty() { fail refusal("{keyword} has no value") }
}

// Reads the lines in a script's header.
pub fn read(source: [u8]) -> Selection {
  var selection = Selection {}
  for line in source[..script.header_size(source)].split('\n') {
    if not line.starts_with(marker) { continue }
    text = line.utf8_lossy()
    words = text.words().list()
    if words[0] != marker { continue }

    rest = words[1..]
    selection.add(rest[..rest.find_where(word => word.starts_with("#")) else rest.size])
  }

  selection
}

// Whether the script has any #JOBTRIM line.
pub fn Selection.is_given(self) -> Bool { self != Selection {} }

pub fn Selection.takes_in(self, name: Str) -> Bool {
  @patterns.any(each => pattern.matches(each, name))
}

// Whether one of the job's runs is left out of its history.
pub fn Selection.sets_aside(self, run: Run) -> Bool {
  if @since is some(first_day) and run.ended is some(day) and day < first_day { return true }
  not run.succeeded and (@skipped.has(run.id) or @skipped.has(run.id.cut('_').0))
}
