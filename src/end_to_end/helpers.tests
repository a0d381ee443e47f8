// How the end-to-end tests write a script, trim it and check what comes out.
import server/scenarios { CommandResult, read_file, run_command, write_file }
import ../sacct

pub const inputs = "--history runs --queues queues --today 2027-01-07"

pub fn write_runs(runs: [Text]) { write_file("runs", sacct.export(runs)) }

// A script to trim, apart from its requests.
pub data Script {
  options: Text = "-J fit",
  marks: List<Text> = [],  // its #JOBTRIM lines
  commands: Text = "\nsrun work\necho done\n",
  flags: Text = "",  // what jobtrim is run with
}

// The script's text with these requests, and with jobtrim's comment on each change in `remarks`.
pub fn Script.asking(self, requests: Str, remarks: [Text] = []) -> Text {
  marks = @marks.map(mark => "#JOBTRIM {mark}\n").join("")
  between = if marks.is_empty() { " " } else { "\n{marks}#SBATCH " }
  comments = lines("# jobtrim: ", remarks.filter(remark => remark.contains(" -> ")))
  "#!/bin/sh\n#SBATCH {"{@options}{between}{requests}".trim()}\n{comments}{@commands}"
}

// Trims the script as it asks for `before`. The report is `remarks`, and it then asks for `after`.
pub fn Script.expect_trim(self, before: Str, after: Str, remarks: [Text]) {
  write_file("a.sh", @asking(before))
  heading = if after == before { "a.sh: no change" } else { "a.sh: changed" }
  expect run_command("{inputs} {@flags} a.sh")
    == CommandResult { stdout: report_on(heading, remarks) }
  expect read_file("a.sh") == @asking(after, remarks)
}

pub fn lines(prefix: Str, texts: [Text]) -> Text { texts.map(text => "{prefix}{text}\n").join("") }

pub fn report_on(heading: Str, remarks: [Text]) -> Text { "{heading}\n{lines("  ", remarks)}" }

pub fn moved(from: Str, to: Str) -> Text { "queue {from} -> {to}: the best fit for these requests" }

pub const too_few_runs = "too little history, 3 runs are needed"

// The first remark of a dry run on jobs/fit.sh.
pub fn first_remark(options: Str) -> Text {
  run_command("{inputs} -n {options} jobs/fit.sh").stdout.lines()[1].trim()
}
