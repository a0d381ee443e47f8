// These tests run the real main on a simulated machine.
import file_details
import server/scenarios {
  CommandResult, check_all_or_nothing, check_concurrent, main_host, read_file, run_command,
  write_file,
}
import ./fixtures { queue_limits }
import ./sacct { Step, ran, three_times }

const inputs = "--history runs --queues queues --today 2027-01-07"

const one_cpu = "cpu=1,mem=64G,node=1"

// Three successes on one CPU. The first took `longest`, and used the most memory.
fn small_runs(name: Str = "fit.sh", longest: Str = "01:00:00") -> List<Text> {
  [
    ran("1", "2027-01-02", longest, "10G", name, requested: one_cpu),
    ran("2", "2027-01-03", "00:50:00", "9G", name, requested: one_cpu),
    ran("3", "2027-01-04", "00:40:00", "8G", name, requested: one_cpu),
  ]
}

fn write_runs(runs: [Text]) { write_file("runs", sacct.export(runs)) }

// A script to trim, apart from its requests.
data Script {
  options: Text = "-J fit",
  marks: List<Text> = [],  // its #JOBTRIM lines
  commands: Text = "\nsrun work\necho done\n",
  flags: Text = "",  // what jobtrim is run with
}

// The script's text with these requests, and with jobtrim's comment on each change in `remarks`.
fn Script.asking(self, requests: Str, remarks: [Text] = []) -> Text {
  marks = @marks.map(mark => "#JOBTRIM {mark}\n").join("")
  between = if marks.is_empty() { " " } else { "\n{marks}#SBATCH " }
  comments = lines("# jobtrim: ", remarks.filter(remark => remark.contains(" -> ")))
  "#!/bin/sh\n#SBATCH {"{@options}{between}{requests}".trim()}\n{comments}{@commands}"
}

// Trims the script as it asks for `before`. The report is `remarks`, and it then asks for `after`.
fn Script.expect_trim(self, before: Str, after: Str, remarks: [Text]) {
  write_file("a.sh", @asking(before))
  heading = if after == before { "a.sh: no change" } else { "a.sh: changed" }
  expect run_command("{inputs} {@flags} a.sh")
    == CommandResult { stdout: report_on(heading, remarks) }
  expect read_file("a.sh") == @asking(after, remarks)
}

fn lines(prefix: Str, texts: [Text]) -> Text { texts.map(text => "{prefix}{text}\n").join("") }

fn report_on(heading: Str, remarks: [Text]) -> Text { "{heading}\n{lines("  ", remarks)}" }

fn moved(from: Str, to: Str) -> Text { "queue {from} -> {to}: the best fit for these requests" }

const too_few_runs = "too little history, 3 runs are needed"

// jobs/fit.sh has no job name, so its history is small_runs(), which calls for these changes.
const unnamed = Script { options: "", commands: "run\n" }
const oversized = "-p long -t 48:00:00 --mem=64G"
const resized = "-p short -t 01:15:00 --mem=12G"

const changes: List<Text> = [
  "time 48:00:00 -> 01:15:00: 3 successful runs, peak 01:00:00 (job 1)",
  "memory 64G -> 12G: 3 successful runs, peak 10G (job 1)",
  moved("long", "short"),
]

const original = unnamed.asking(oversized)
const rewritten = unnamed.asking(resized, changes)

fn with_tool(scene: fn()) {
  scenarios.run(
    main,
    autostart: false,
    files: [
      ("runs", sacct.export(small_runs())),
      ("queues", queue_limits),
      ("jobs/fit.sh", original),
    ],
    scene,
  )
}

fn first_remark(options: Str) -> Text {
  run_command("{inputs} -n {options} jobs/fit.sh").stdout.lines()[1].trim()
}

test "a script is rewritten once, and then left alone" with scenarios {
  with_tool(() => {
    expect run_command("{inputs} jobs/fit.sh")
      == CommandResult { stdout: report_on("jobs/fit.sh: changed", changes) }
    expect read_file("jobs/fit.sh") == rewritten
    expect run_command("{inputs} jobs/fit.sh").stdout.starts_with("jobs/fit.sh: no change\n")
    expect read_file("jobs/fit.sh") == rewritten
  })
}

test "a dry run shows the difference, and writes nothing" with scenarios {
  with_tool(() => {
    hunk = "@@ -1,3 +1,6 @@\n #!/bin/sh\n-#SBATCH -p long -t 48:00:00 --mem=64G\n"
      + "+#SBATCH -p short -t 01:15:00 --mem=12G\n{lines("+# jobtrim: ", changes)} run\n"
    expect run_command("{inputs} --dry-run jobs/fit.sh")
      == CommandResult { stdout: report_on("jobs/fit.sh: would change", changes) + hunk }
    expect read_file("jobs/fit.sh") == original
  })
}

fn timed_out(end: Str) -> Text {
  limit = "00:10:00"
  ran("4", end, limit, name: "fit.sh", state: "TIMEOUT", time_limit: limit, requested: "cpu=1")
}

test "the options set the policy" with scenarios {
  with_tool(() => {
    expect first_remark("--headroom 100").starts_with("time 48:00:00 -> 02:00:00")
    expect first_remark("--min-runs 4").contains("too little history")
    write_runs(small_runs() + [timed_out("2027-01-01")])
    expect first_remark("--recent-days 6").ends_with("not cut, since job 4 ran out on 2027-01-01")
    expect first_remark("--recent-days 5").starts_with("time 48:00:00 -> 01:15:00")
  })
}

// The machine's clock shows 09:00 UTC on 2027-03-01, which is still 28 February in Hawaii.
test "days are counted from the local date, as the history's are" with scenarios {
  with_tool(() => {
    write_runs(small_runs() + [timed_out("2027-01-29T23:30:00")])
    arguments = "--history runs --queues queues -n jobs/fit.sh"
    expect run_command("TZ=HST10 {arguments}").stdout.contains("not cut, since job 4 ran out")
    expect run_command("TZ=Europe/Paris {arguments}").stdout.contains("time 48:00:00 -> 01:15:00")
    expect run_command("TZ=Nowhere/Else {arguments}").exit_code == 2
    expect run_command("TZ=Nowhere/Else {arguments} --today 2027-03-01").exit_code == 0
  })
}

test "memory isn't cut to what a job's shell used, when its work wasn't measured" with scenarios {
  with_tool(() => {
    steps = [Step { name: "batch", max_rss: "5120K" }, Step { max_rss: "" }]
    write_runs(
      three_times(
        id => ran(id, elapsed: "01:00:00", name: "fit.sh", requested: one_cpu, steps: steps)
      )
    )
    expect run_command("{inputs} jobs/fit.sh").exit_code == 0
    expect read_file("jobs/fit.sh")?.lines()[1] == "#SBATCH -p short -t 01:15:00 --mem=64G"
  })
}

test "only one person's runs are used" with scenarios {
  with_tool(() => {
    other = ran("4", "2027-01-01", "09:00:00", name: "fit.sh", user: "bo", requested: "cpu=1")
    write_runs(small_runs() + [other])
    expect run_command("{inputs} jobs/fit.sh") == CommandResult {
      exit_code: 2,
      stderr: "jobtrim: the history has several people's runs, so choose one with --user\n",
    }

    expect first_remark("--user ann") == changes[0]
    expect first_remark("--user bo").contains("too little history")
  })
}

test "a script that can't be trimmed doesn't stop the others" with scenarios {
  with_tool(() => {
    expect run_command("{inputs} absent queues jobs/fit.sh") == CommandResult {
      exit_code: 1,
      stdout: report_on("jobs/fit.sh: changed", changes),
      stderr: "jobtrim: absent: no such file or folder\n"
        + "jobtrim: queues: left alone: no #SBATCH line comes before the commands\n",
    }

    expect read_file("absent") is none and read_file("queues") == queue_limits
  })
}

test "bad input stops the run before any script is touched" with scenarios {
  with_tool(() => {
    expect run_command(each(inputs, "{inputs} --min-runs 0 jobs/fit.sh", "jobs/fit.sh")).exit_code
      == 2
    expect run_command("--history runs --queues runs jobs/fit.sh")
      == CommandResult { exit_code: 2, stderr: "jobtrim: runs: there's no column name\n" }
    write_runs(small_runs() + ["4|fit.sh|ann|COMP"])
    expect run_command("{inputs} jobs/fit.sh") == CommandResult {
      exit_code: 2,
      stderr: "jobtrim: runs: line 8: the row has too few cells\n",
    }

    expect read_file("jobs/fit.sh") == original
  })
}

test "whatever fails, a script is the old one or the new one" with scenarios {
  with_tool(() => check_all_or_nothing("{inputs} jobs/fit.sh"))
}

test "two commands at once act as if one ran after the other" with scenarios {
  second = each("", "--headroom 100", "--dry-run")
  with_tool(() => check_concurrent("{inputs} jobs/fit.sh", "{inputs} {second} jobs/fit.sh"))
}

// Three successes on 8 CPUs, as in example/history.txt. The second took `longest`.
fn align_runs(longest: Str = "02:41:37") -> List<Text> {
  requested = "cpu=8,mem=120G,node=1"
  [
    ran("4101", "2026-12-14", "02:10:05", "9122304K", "align", requested: requested),
    ran("4138", "2026-12-18", longest, "11744051K", "align", requested: requested),
    ran("4175", "2027-01-04", "01:58:52", "8808038K", "align", requested: requested),
  ]
}

const align = Script { options: "-J align -c 8", commands: "bwa mem\n" }
const align_time = "3 successful runs, peak 02:41:37 (job 4138)"
const align_memory = "3 successful runs, peak 11.2G (job 4138)"

test "a cut leaves time for the job to end before its warning signal" with scenarios {
  with_tool(() => {
    write_runs(align_runs())
    cuts: List<Text> = [
      "time 5-00:00:00 -> 0-04:15:00: {align_time}; allows for --signal",
      "memory 120G -> 14G: {align_memory}",
      moved("long", "normal"),
    ]

    after = "--signal=B:USR1@3600 -p normal -t 0-04:15:00 --mem=14G"
    align.expect_trim("--signal=B:USR1@3600 -p long -t 5-00:00:00 --mem=120G", after, cuts)

    expect run_command("{inputs} a.sh") == CommandResult {
      stdout: report_on("a.sh: no change", [
        "time stays 0-04:15:00: {align_time}; allows for --signal",
        "memory stays 14G: {align_memory}",
        "queue stays normal",
      ]),
    }

    expect read_file("a.sh") == align.asking(after, cuts)
  })
}

test "to fit a queue, a cut gives up headroom, but none of a signal's lead" with scenarios {
  with_tool(() => {
    write_runs(align_runs())
    write_file("queues", "{queue_limits.lines()[0]}\nshort*,4:00:00,128G,32,4,yes\n")
    too_early = align.asking("--signal=B:USR1@7200 -t 5-00:00:00 --mem=120G")
    write_file("a.sh", align.asking("--signal=B:USR1@3600 -t 5-00:00:00 --mem=120G"))
    write_file("b.sh", too_early)
    cuts: List<Text> = [
      "time 5-00:00:00 -> 0-04:00:00: {align_time}; held to the queue's limit; allows for --signal",
      "memory 120G -> 14G: {align_memory}",
    ]

    expect run_command("{inputs} a.sh b.sh") == CommandResult {
      exit_code: 1,
      stdout: report_on("a.sh: changed", cuts + ["queue stays short"]),
      stderr: "jobtrim: b.sh: left alone: "
        + "no open queue has room for its CPUs and 04:42:37 of time and 11.2G of memory\n",
    }

    expect read_file("a.sh") == align.asking("--signal=B:USR1@3600 -t 0-04:00:00 --mem=14G", cuts)
    expect read_file("b.sh") == too_early
  })
}

test "a script is left alone if its signal can't be read" with scenarios {
  with_tool(() => {
    write_runs(align_runs())
    source = align.asking("--signal=USR1@soon -p long -t 5-00:00:00 --mem=120G")
    write_file("a.sh", source)
    expect run_command("{inputs} a.sh") == CommandResult {
      exit_code: 1,
      stderr: "jobtrim: a.sh: left alone: can't read --signal=USR1@soon\n",
    }

    expect read_file("a.sh") == source
  })
}

// A script's signal and minutes, and what becomes of them after a peak of 58:30, with no headroom.
table Warned | signal: Str            | before: Int | after: Int | note: Str {
  no_seconds | "--signal=TERM"        | 240         | 65         | "; allows for --signal"
  at_the_end | "--signal 10@0"        | 240         | 60         | "; allows for --signal"
  too_tight  | "--signal=R:USR1@1800" | 80          | 80         | "; --signal comes before the peak"
  under_peak | "--signal=USR1@1800"   | 45          | 60         | "; --signal comes before the peak"
}

test "any signal limits a cut, and none adds to a raise" with scenarios {
  warned = each(Warned.all)
  with_tool(() => {
    write_runs(small_runs(longest: "00:58:30"))
    options = "#SBATCH {warned.signal} -p short --mem=10G"
    write_file("jobs/fit.sh", "{options} -t {warned.before}\n")
    stays = warned.after == warned.before
    outcome = if stays { "stays {warned.before}" } else { "{warned.before} -> {warned.after}" }
    remark = "time {outcome}: 3 successful runs, peak 00:58:30 (job 1){warned.note}"
    expect run_command("{inputs} --headroom 0 jobs/fit.sh") == CommandResult {
      stdout: report_on("jobs/fit.sh: {if stays { "no change" } else { "changed" }}", [
        remark,
        "memory stays 10G: 3 successful runs, peak 10G (job 1)",
        "queue stays short",
      ]),
    }

    expect read_file("jobs/fit.sh")
      == "{options} -t {warned.after}\n{if stays { "" } else { "# jobtrim: {remark}\n" }}"
  })
}

// A run whose 128 tasks filled 4 nodes, with 60G on each.
fn on_full_nodes(id: Str, per_task: Str = "500M", state: Str = "COMPLETED") -> Text {
  requested = "cpu=128,mem=240G,node=4"
  ran(id, "2026-11-0{id}", "01:00:00", state: state, requested: requested, nodes: 4, steps: [
    Step { name: "batch", max_rss: "5000K", state: "COMPLETED" },
    Step { max_rss: per_task, tasks: 128, nodes: 4, elapsed: "00:59:00" },
  ])
}

const mpi = Script { options: "-J fit -N 4 -n 128" }
const mpi_requests = "-p normal -t 4:00:00 --mem=60G"
const mpi_time_cut = "time 4:00:00 -> 1:15:00: 3 successful runs, peak 01:00:00 (job 1)"

test "a job that fills its nodes is cut to what a full node held" with scenarios {
  with_tool(() => {
    write_runs(three_times(id => on_full_nodes(id)))
    mpi.expect_trim(mpi_requests, "-p short -t 1:15:00 --mem=19G", [
      mpi_time_cut,
      "memory 60G -> 19G: 3 successful runs, peak up to 15.7G (job 1)",
      moved("normal", "short"),
    ])
  })
}

test "a job that fills its nodes is raised from what a full node was killed at" with scenarios {
  with_tool(() => {
    killed = on_full_nodes("4", "1900M", "OUT_OF_MEMORY")
    write_runs(three_times(id => on_full_nodes(id)) + [killed])
    mpi.expect_trim(mpi_requests, "-p normal -t 1:15:00 --mem=90G", [
      mpi_time_cut,
      "memory 60G -> 90G: 3 successful runs, peak up to 15.7G (job 1), 1 killed at 60G (job 4)",
      "queue stays normal",
    ])
  })
}

test "a job doesn't fill its nodes if even a closed queue has larger ones" with scenarios {
  with_tool(() => {
    write_runs(three_times(id => on_full_nodes(id)))
    write_file("queues", "{queue_limits}\nwide, 1-00:00:00, 256G, 64, 4, no\n")
    mpi.expect_trim(mpi_requests, "-p short -t 1:15:00 --mem=60G", [
      mpi_time_cut,
      "memory stays 60G: 3 successful runs, peak up to 61.1G (job 1)",
      moved("normal", "short"),
    ])
  })
}

// A script for the 8 CPUs that these tests' runs had.
fn marked(name: Str, marks: [Text]) -> Script {
  Script { options: "-J {name} -c 8", marks, flags: "--user ann" }
}

const copied = "-p long -t 5-00:00:00 --mem=120G"

// Copies of one script that each ran once, and some runs that only look like them.
fn runs_of_copies() -> List<Text> {
  [
    ran("4101", "2026-12-14", "02:10:05", "9122304K", "align_s1"),
    ran("4138", "2026-12-18", "02:41:37", "11744051K", "align_s2"),
    ran("4175", "2027-01-04", "01:58:52", "8808038K", "align_s3"),
    ran("4180", "2026-12-20", "1-06:00:00", "100G", "realign_s1"),
    ran("4181", "2026-12-21", "20:00:00", "90G", "align_s9", requested: "cpu=16,mem=64G,node=1"),
    ran("4182", "2026-12-22", "22:00:00", "95G", "Align_s7"),
    ran("4183", "2026-12-23", "3-00:00:00", "110G", "align_s1", user: "bob"),
  ]
}

test "runs that match a like line count as the job's own, each once" with scenarios {
  with_tool(() => {
    pilot = ran("4190", "2026-12-01", "01:00:00", "20G", "pilot")
    write_runs(runs_of_copies() + [pilot])
    marks: List<Text> = [
      "like align_s*  # realign_s1 is another program",
      "like align_s2* al*_s3 realign_s? nothing",
    ]

    time = "4 successful runs, peak 02:41:37 (job 4138 of align_s2)"
    memory = "4 successful runs, peak 20G (job 4190)"
    trimmed = "-p short -t 0-03:15:00 --mem=24G"
    marked("pilot", marks).expect_trim(copied, trimmed, [
      "runs: 4 comparable, 3 of them by other names, 0 set aside",
      "time 5-00:00:00 -> 0-03:15:00: {time}",
      "memory 120G -> 24G: {memory}",
      moved("long", "short"),
    ])

    marked("pilot", marks).expect_trim(trimmed, trimmed, [
      "runs: 4 comparable, 3 of them by other names, 0 set aside",
      "time stays 0-03:15:00: {time}",
      "memory stays 24G: {memory}",
      "queue stays short",
    ])
  })
}

test "a kill under another of the job's names counts, and is cited by that name" with scenarios {
  with_tool(() => {
    write_runs(
      runs_of_copies() + [
        ran(
          "4090",
          "2026-11-02",
          "04:00:10",
          "9G",
          "align_s6",
          state: "TIMEOUT",
          time_limit: "04:00:00",
        ),
        ran(
          "4186",
          "2027-01-02",
          "00:20:00",
          "8G",
          "align_s7",
          state: "OUT_OF_MEMORY",
          requested: "cpu=4,mem=8G,node=1",
        ),
      ]
    )

    new_copy = marked("align_s40", ["like align_s*"])
    new_copy.expect_trim(copied, "-p normal -t 0-06:00:00 --mem=120G", [
      "runs: 4 comparable, 4 of them by other names, 0 set aside",
      "time 5-00:00:00 -> 0-06:00:00: 3 successful runs, peak 02:41:37 (job 4138 of align_s2), "
        + "1 killed at 04:00:00 (job 4090 of align_s6)",
      "memory stays 120G: 3 successful runs, peak 11.2G (job 4138 of align_s2); "
        + "not cut, since job 4186 of align_s7 ran out on 2027-01-02",
      moved("long", "normal"),
    ])
  })
}

test "a run's name can't put a control character in a script" with scenarios {
  with_tool(() => {
    name = "a\r\u{0}\u{1b}"
    write_runs(three_times(id => ran(id, "2027-01-02", "60", "1G", name)))
    write_file("a.sh", marked("fit", ["like a*"]).asking("-t 600"))
    expect run_command("{inputs} a.sh").exit_code == 0
    expect read_file("a.sh") == marked("fit", ["like a*"]).asking("-t 75", [
      "time 600 -> 75: 3 successful runs, peak 01:00:00 (job 1 of a{"\u{fffd}".repeat(3)})",
    ])
  })
}

const generous = "-p normal -t 2-00:00:00 --mem=64G"

test "runs that ended before the day of a since line are set aside" with scenarios {
  with_tool(() => {
    write_runs([
      ran("500", "2026-10-10", "00:10:00", "64G", state: "OUT_OF_MEMORY"),
      ran("510", "2026-11-15", "05:00:00", "40G", requested: "cpu=4,mem=64G,node=1"),
      ran("520", "2026-11-30T23:59:59", "09:00:00", "50G"),
      ran("530", "2026-12-01T00:00:00", "01:00:00", "5G"),
      ran("540", "2026-12-11", "00:55:00", "4G"),
      ran("550", "2026-12-12", "00:50:00", "3G"),
      ran("560", "Unknown", "01:40:00", "", state: "RUNNING"),
    ])

    marks: List<Text> = ["since 2026-12-20", "since 2026-12-01"]
    marked("fit", marks).expect_trim(generous, "-p short -t 0-02:00:00 --mem=6G", [
      "runs: 4 comparable, 0 of them by other names, 3 set aside",
      "time 2-00:00:00 -> 0-02:00:00: 3 successful runs, peak 01:40:00 (job 560)",
      "memory 64G -> 6G: 3 successful runs, peak 5G (job 530)",
      moved("normal", "short"),
    ])

    marked("fit", ["since 2026-12-02"]).expect_trim(generous, generous, [
      "runs: 3 comparable, 0 of them by other names, 4 set aside",
      "time stays 2-00:00:00: 2 successful runs, peak 01:40:00 (job 560); {too_few_runs}",
      "memory stays 64G: 2 successful runs, peak 4G (job 540); {too_few_runs}",
      "queue stays normal",
    ])
  })
}

fn runs_after_a_fix() -> List<Text> {
  [
    ran("710", "2026-12-28", "01:00:00", "5G"),
    ran("720", "2026-12-29", "00:55:00", "4G"),
    ran("730", "2026-12-30", "00:50:00", "3G"),
  ]
}

test "a recent kill that's set aside causes no raise, but still forbids a cut" with scenarios {
  mark = each("since 2026-12-27", "skip 700")
  with_tool(() => {
    killed = ran("700", "2026-12-20", "03:00:00", "64G", state: "OUT_OF_MEMORY")
    write_runs([killed] + runs_after_a_fix())
    marked("fit", [mark]).expect_trim(generous, "-p short -t 0-01:15:00 --mem=64G", [
      "runs: 3 comparable, 0 of them by other names, 1 set aside",
      "time 2-00:00:00 -> 0-01:15:00: 3 successful runs, peak 01:00:00 (job 710)",
      "memory stays 64G: 3 successful runs, peak 5G (job 710); "
        + "not cut, since job 700 ran out on 2026-12-20",
      moved("normal", "short"),
    ])
  })
}

test "runs on a skip line are set aside, unless they succeeded" with scenarios {
  with_tool(() => {
    write_runs([
      ran("601", "2026-12-10", "00:50:00", "3G"),
      ran("602", "2026-12-11", "00:55:00", "4G"),
      ran("610_1", "2026-12-12", "01:00:00", "5G"),
      ran("610_2", "2026-12-13", "20:00:00", "6G", state: "CANCELLED by 7"),
      ran("610_3", "2026-12-13", "10:00:00", "30G", state: "FAILED"),
      ran("620", "2026-12-20", "1-20:00:00", "4G", state: "CANCELLED by 7"),
      ran("6200", "2026-12-21", "01:15:00", "2G", state: "FAILED"),
      ran("630", "2026-12-22", "09:00:00", "50G", "other", state: "FAILED"),
    ])

    marks: List<Text> = ["skip 620 602  # 620 hung", "skip 610 630 999"]
    marked("fit", marks).expect_trim(generous, "-p short -t 0-01:30:00 --mem=6G", [
      "runs: 4 comparable, 0 of them by other names, 3 set aside",
      "time 2-00:00:00 -> 0-01:30:00: 3 successful runs, peak 01:15:00 (job 6200)",
      "memory 64G -> 6G: 3 successful runs, peak 5G (job 610_1)",
      moved("normal", "short"),
    ])

    marked("fit", ["skip 620 610_2"]).expect_trim(generous, "-p normal -t 0-12:00:00 --mem=36G", [
      "runs: 5 comparable, 0 of them by other names, 2 set aside",
      "time 2-00:00:00 -> 0-12:00:00: 3 successful runs, peak 10:00:00 (job 610_3)",
      "memory 64G -> 36G: 3 successful runs, peak 30G (job 610_3)",
      "queue stays normal",
    ])
  })
}

test "a bad #JOBTRIM line refuses its script, unless it's after a command" with scenarios {
  mark = each(
    "ignore 700",
    "like  # nothing",
    "since 2026-02-30",
    "skip 700,710",
    "since 2026-12-01 2026-12-02",
  )

  with_tool(() => {
    write_runs(runs_after_a_fix())
    refused = marked("fit", [mark]).asking(generous)
    ignored = "# JOBTRIM since 2027-01-01\n./y\n#JOBTRIM since 2027-01-01\n#JOBTRIM {mark}\n"
    late = Script { ..marked("fit", []), commands: "\n{ignored}" }
    write_file("a.sh", refused)
    write_file("b.sh", late.asking(generous))
    cuts: List<Text> = [
      "time 2-00:00:00 -> 0-01:15:00: 3 successful runs, peak 01:00:00 (job 710)",
      "memory 64G -> 6G: 3 successful runs, peak 5G (job 710)",
      moved("normal", "short"),
    ]

    outcome = run_command("{inputs} a.sh b.sh")
    expect outcome.exit_code == 1 and outcome.stdout == report_on("b.sh: changed", cuts)
    expect outcome.stderr.starts_with("jobtrim: a.sh: left alone: #JOBTRIM ")
    expect read_file("a.sh") == refused
    expect read_file("b.sh") == late.asking("-p short -t 0-01:15:00 --mem=6G", cuts)
  })
}

test "a copy with too little history is told which like line would give it enough" with scenarios {
  with_tool(() => {
    failed = ran("4185", "2027-01-05", "00:00:40", "20M", "align_s5", state: "FAILED")
    write_runs(runs_of_copies() + [failed])
    marked("align_s40", []).expect_trim(copied, copied, [
      "time stays 5-00:00:00: 0 successful runs; {too_few_runs}",
      "memory stays 120G: 0 successful runs; {too_few_runs}",
      "queue stays long",
      "hint: \"#JOBTRIM like align_s*\" would give it 3 successful runs",
    ])

    marked("realign_s1", []).expect_trim(copied, copied, [
      "time stays 5-00:00:00: 1 successful run, peak 1-06:00:00 (job 4180); {too_few_runs}",
      "memory stays 120G: 1 successful run, peak 100G (job 4180); {too_few_runs}",
      "queue stays long",
    ])
  })
}

test "a hint goes by --min-runs, and is only for a script with no #JOBTRIM line" with scenarios {
  with_tool(() => {
    write_runs(runs_of_copies())
    for (script, min_runs, has_hint) in [
      (marked("align_s1", []).asking(copied), 1, false),
      (marked("align_s1", []).asking(copied), 2, true),
      (marked("align_s1", []).asking(copied), 3, true),
      (marked("align_s1", []).asking(copied), 4, false),
      (marked("align_s1", []).asking("-p long"), 3, true),
      (marked("align_s1", ["skip 1"]).asking(copied), 3, false),
    ] {
      write_file("a.sh", script)
      report = run_command("{inputs} --user ann --min-runs {min_runs} a.sh").stdout
      expect report.ends_with("would give it 3 successful runs\n") == has_hint
      expect report.contains("hint") == has_hint
      expect read_file("a.sh")?.contains("hint") == false
    }
  })
}

// These call for 2:50:00 and 13800M.
fn steady_runs() -> List<Text> { align_runs(longest: "02:20:00") }

const steady_time = "3 successful runs, peak 02:20:00 (job 4138)"

// A script in the queue short, to be trimmed with this --min-cut.
fn with_min_cut(percent: Int) -> Script {
  Script { ..align, options: "{align.options} -p short", flags: "--min-cut {percent}" }
}

test "a cut under --min-cut isn't made, and time and memory are judged separately" with scenarios {
  with_tool(() => {
    write_runs(steady_runs())
    with_min_cut(10).expect_trim("-t 3:00:00 --mem=15G", "-t 3:00:00 --mem=15G", [
      "time stays 3:00:00: {steady_time}; a cut to 2:50:00 is under 10%",
      "memory stays 15G: {align_memory}; a cut to 14G is under 10%",
      "queue stays short",
    ])

    with_min_cut(10).expect_trim("-t 3:00:00 --mem=60G", "-t 3:00:00 --mem=14G", [
      "time stays 3:00:00: {steady_time}; a cut to 2:50:00 is under 10%",
      "memory 60G -> 14G: {align_memory}",
      "queue stays short",
    ])

    with_min_cut(0).expect_trim("-t 3:00:00 --mem=15G", "-t 2:50:00 --mem=14G", [
      "time 3:00:00 -> 2:50:00: {steady_time}",
      "memory 15G -> 14G: {align_memory}",
      "queue stays short",
    ])

    with_min_cut(0).expect_trim("-t 3:00:00 --mem=14G", "-t 2:50:00 --mem=14G", [
      "time 3:00:00 -> 2:50:00: {steady_time}",
      "memory stays 14G: {align_memory}",
      "queue stays short",
    ])
  })
}

test "a cut of exactly --min-cut is made" with scenarios {
  with_tool(() => {
    write_runs(steady_runs())
    with_min_cut(15).expect_trim("-t 200 --mem=16235M", "-t 170 --mem=16235M", [
      "time 200 -> 170: {steady_time}",
      "memory stays 16235M: {align_memory}; a cut to 13800M is under 15%",
      "queue stays short",
    ])

    with_min_cut(15).expect_trim("-t 199 --mem=16236M", "-t 199 --mem=13800M", [
      "time stays 199: {steady_time}; a cut to 170 is under 15%",
      "memory 16236M -> 13800M: {align_memory}",
      "queue stays short",
    ])
  })
}

test "a request that's over its own queue's limit gets its cut, however small" with scenarios {
  with_tool(() => {
    write_runs(steady_runs())
    memory = "memory stays 15G: {align_memory}; a cut to 14G is under 50%"
    with_min_cut(50).expect_trim("-t 4:10:00 --mem=15G", "-t 2:50:00 --mem=15G", [
      "time 4:10:00 -> 2:50:00: {steady_time}",
      memory,
      "queue stays short",
    ])

    with_min_cut(50).expect_trim("-t 4:00:00 --mem=15G", "-t 4:00:00 --mem=15G", [
      "time stays 4:00:00: {steady_time}; a cut to 2:50:00 is under 50%",
      memory,
      "queue stays short",
    ])
  })
}

test "a raise is made, however far under --min-cut it is" with scenarios {
  with_tool(() => {
    write_runs(steady_runs())
    with_min_cut(100).expect_trim("-t 165 --mem=60G", "-t 170 --mem=60G", [
      "time 165 -> 170: {steady_time}",
      "memory stays 60G: {align_memory}; a cut to 14G is under 100%",
      "queue stays short",
    ])

    with_min_cut(100).expect_trim("-t 170 --mem=13G", "-t 170 --mem=14G", [
      "time stays 170: {steady_time}",
      "memory 13G -> 14G: {align_memory}",
      "queue stays short",
    ])
  })
}

test "--min-cut judges a cut with its signal's lead, and has the last word" with scenarios {
  with_tool(() => {
    write_runs(steady_runs())
    kept = "--signal=USR1@600 -t 190 --mem-per-cpu=1900"
    with_min_cut(10).expect_trim(kept, kept, [
      "time stays 190: {steady_time}; a cut to 180 is under 10%",
      "memory stays 1900: 3 successful runs, peak 1.5G/CPU (job 4138); a cut to 1800 is under 10%",
      "queue stays short",
    ])

    before = "--signal=USR1@600 -t 200 --mem-per-cpu=2000"
    with_min_cut(10).expect_trim(before, "--signal=USR1@600 -t 180 --mem-per-cpu=1800", [
      "time 200 -> 180: {steady_time}; allows for --signal",
      "memory 2000 -> 1800: 3 successful runs, peak 1.5G/CPU (job 4138)",
      "queue stays short",
    ])
  })
}

test "--min-cut isn't mentioned for a request that wouldn't have been cut" with scenarios {
  with_tool(() => {
    kept = "-t 3:00:00 --mem=15G"
    killed = ran(
      "4180",
      "2027-01-05",
      "00:04:10",
      "4190000K",
      "align",
      state: "OUT_OF_MEMORY",
      requested: "cpu=8,mem=4G,node=1",
    )
    write_runs(steady_runs() + [killed])
    with_min_cut(10).expect_trim(kept, kept, [
      "time stays 3:00:00: {steady_time}; a cut to 2:50:00 is under 10%",
      "memory stays 15G: {align_memory}, 1 killed at 4G (job 4180); "
        + "not cut, since job 4180 ran out on 2027-01-05",
      "queue stays short",
    ])

    write_runs(small_runs())
    with_min_cut(10).expect_trim(kept, kept, [
      "time stays 3:00:00: 0 successful runs; too little history, 3 runs are needed",
      "memory stays 15G: 0 successful runs; too little history, 3 runs are needed",
      "queue stays short",
    ])
  })
}

test "a job whose cuts are too small still moves, and keeps its earlier comments" with scenarios {
  with_tool(() => {
    write_runs(steady_runs())
    earlier = "time 5-00:00:00 -> 3:00:00: 3 successful runs, peak 02:28:10 (job 3970)"
    move = moved("long", "short")
    source = align.asking("-p long -t 3:00:00 --mem=15G", [earlier])
    write_file("a.sh", source)
    remarks: List<Text> = [
      "time stays 3:00:00: {steady_time}; a cut to 2:50:00 is under 10%",
      "memory stays 15G: {align_memory}; a cut to 14G is under 10%",
      move,
    ]

    hunk = "@@ -1,3 +1,4 @@\n #!/bin/sh\n-#SBATCH -J align -c 8 -p long -t 3:00:00 --mem=15G\n"
      + "+#SBATCH -J align -c 8 -p short -t 3:00:00 --mem=15G\n"
      + "+# jobtrim: {move}\n # jobtrim: {earlier}\n"
    expect run_command("{inputs} --min-cut 10 --dry-run a.sh")
      == CommandResult { stdout: report_on("a.sh: would change", remarks) + hunk }
    expect read_file("a.sh") == source

    expect run_command("{inputs} --min-cut 10 a.sh")
      == CommandResult { stdout: report_on("a.sh: changed", remarks) }
    expect read_file("a.sh") == align.asking("-p short -t 3:00:00 --mem=15G", [move, earlier])
  })
}

test "--min-cut is in the help, and only takes a whole number from 0 to 100" with scenarios {
  with_tool(() => {
    expect run_command("--help").stdout.contains("--min-cut PERCENT")
    for value in ["101", "-1", "2.5", "10%", "ten", "99999999999999999999"] {
      outcome = run_command("{inputs} --min-cut {value} jobs/fit.sh")
      expect outcome.exit_code == 2
        and outcome.stdout == ""
        and outcome.stderr.contains("--min-cut")
      expect read_file("jobs/fit.sh") == original
    }
  })
}

const for_a_day = "-t 24:00:00 --mem=64G"
const time_cut = "time 24:00:00 -> 02:25:00: 3 successful runs, peak 02:00:00 (job 1)"
const memory_cut = "memory 64G -> 2G: 3 successful runs, peak 1G (job 1)"

test "a job isn't cut to the time that its work took to crash" with scenarios {
  with_tool(() => {
    deaths = [("1", "CANCELLED"), ("2", "NODE_FAIL"), ("3", "CANCELLED by 1000")]
    write_runs(deaths.map(((id, state)) => {
      work = Step { max_rss: "20M", state, end: "2026-12-20T11:59:50", elapsed: "00:00:30" }
      ran(id, "2026-12-20T12:00:00", "00:00:40", "5M", requested: one_cpu, steps: [work])
    }))

    Script {}.expect_trim(for_a_day, for_a_day, [
      "time stays 24:00:00: 0 successful runs, peak 00:00:40 (job 1); {too_few_runs}",
      "memory stays 64G: 0 successful runs, peak up to 25M (job 1); {too_few_runs}",
      "queue stays normal",
    ])
  })
}

test "a run with a canceled step can be skipped, unless that step is extern" with scenarios {
  with_tool(() => {
    outer = Step { name: "extern", max_rss: "0", state: "CANCELLED" }
    successes = three_times(id => ran(id, batch_rss: "1G", requested: one_cpu, steps: [outer]))
    work = Step { max_rss: "30G", state: "CANCELLED" }
    crashed = ran("7", "2026-12-20", "20:00:00", "1G", requested: one_cpu, steps: [work])
    write_runs(successes + [crashed])
    fit = Script { marks: ["skip 1 7"] }
    fit.expect_trim("-p normal {for_a_day}", "-p short -t 02:25:00 --mem=2G", [
      "runs: 3 comparable, 0 of them by other names, 1 set aside",
      time_cut,
      memory_cut,
      moved("normal", "short"),
    ])
  })
}

test "--mem-per-cpu covers the largest of the steps that ran side by side" with scenarios {
  with_tool(() => {
    var steps: List<Step> = [Step { name: "batch", max_rss: "5M" }, Step { max_rss: "3500M" }]
    for number in 1..8 { steps.push(Step { name: "{number}", max_rss: "100M" }) }
    write_runs(three_times(id => ran(id, requested: "cpu=8,mem=32000M,node=1", steps: steps)))
    before = "-p normal -t 24:00:00 --mem-per-cpu=4000M"
    eight_tasks = Script { options: "-J fit -N 1 -n 8" }
    eight_tasks.expect_trim(before, "-p short -t 02:25:00 --mem-per-cpu=4000M", [
      time_cut,
      "memory stays 4000M: 3 successful runs, peak up to 3.5G/CPU (job 1)",
      moved("normal", "short"),
    ])

    four_tasks = Script { options: "-J fit -N 1 -n 4 -c 2" }
    four_tasks.expect_trim(before, "-p short -t 02:25:00 --mem-per-cpu=2100M", [
      time_cut,
      "memory 4000M -> 2100M: 3 successful runs, peak up to 1.8G/CPU (job 1)",
      moved("normal", "short"),
    ])
  })
}

test "a step's task isn't taken to have needed more for a CPU than its run had" with scenarios {
  with_tool(() => {
    steps = [Step { name: "batch", max_rss: "5M" }, Step { max_rss: "20G" }]
    write_runs(three_times(id => ran(id, requested: "cpu=8,mem=32G,node=1", steps: steps)))
    before = "-p normal -t 24:00:00 --mem-per-cpu=8G"
    eight_tasks = Script { options: "-J fit -N 1 -n 8" }
    eight_tasks.expect_trim(before, "-p short -t 02:25:00 --mem-per-cpu=5G", [
      time_cut,
      "memory 8G -> 5G: 3 successful runs, peak up to 4G/CPU (job 1)",
      moved("normal", "short"),
    ])
  })
}

// A job in bigmem whose one process used so much, and what becomes of its 8G a CPU.
table OneProcess    | tasks: Int | max_rss: Str | peak: Str | after: Str | queue: Str {
  too_few_cpus      | 64         | "100G"       | "1.6G"    | "2G"       | "bigmem"
  too_little_memory | 32         | "100G"       | "3.2G"    | "4G"       | "normal"
  fits_anywhere     | 8          | "8G"         | "1G"      | "2G"       | "short"
}

test "with --mem-per-cpu, a job isn't moved where fewer of its tasks fit a node" with scenarios {
  job = each(OneProcess.all)
  with_tool(() => {
    requested = "cpu={job.tasks},mem={job.tasks * 8}G,node=1"
    write_runs(three_times(id => ran(id, batch_rss: job.max_rss, requested: requested)))
    after = "-p {job.queue} -t 02:25:00 --mem-per-cpu={job.after}"
    move = moved("bigmem", job.queue)
    fit = Script { options: "-J fit -n {job.tasks}" }
    fit.expect_trim("-p bigmem -t 24:00:00 --mem-per-cpu=8G", after, [
      time_cut,
      "memory 8G -> {job.after}: 3 successful runs, peak {job.peak}/CPU (job 1)",
      if job.queue == "bigmem" { "queue stays bigmem" } else { move },
    ])
  })
}

test "with --mem, a job isn't moved where more of its tasks fit a node" with scenarios {
  with_tool(() => {
    time = "time stays 24:00:00: 0 successful runs, peak 02:00:00 (job 1); {too_few_runs}"
    kills = "0 successful runs, 3 killed at up to 120G (job 1)"
    (state, requested) = ("OUT_OF_MEMORY", "cpu=64,mem=120G,node=1")
    steps = [Step { name: "batch", max_rss: "5M" }, Step { max_rss: "3800M", tasks: 64, nodes: 2 }]
    write_runs(
      three_times(id => ran(id, state: state, requested: requested, nodes: 2, steps: steps))
    )
    many_tasks = Script { options: "-J fit -t 24:00:00 -n 64" }
    many_tasks.expect_trim("-p normal --mem=120G", "-p normal --mem=128G", [
      time,
      "memory 120G -> 128G: {kills}; held to the queue's limit",
      "queue stays normal",
    ])

    fewer_cpus = "cpu=8,mem=120G,node=1"
    write_runs(three_times(id => ran(id, batch_rss: "119G", state: state, requested: fewer_cpus)))
    few_tasks = Script { options: "-J fit -t 24:00:00 -n 8" }
    few_tasks.expect_trim("-p normal --mem=120G", "-p bigmem --mem=180G", [
      time,
      "memory 120G -> 180G: {kills}",
      moved("normal", "bigmem"),
    ])
  })
}

// What three runs asked for, and whether they count for a script in the queue gpu.
table GpuCase       | requested: Str               | options: Str        | is_comparable: Bool {
  no_gpu            | "gres/gpu:a100=1"            | ""                  | false
  same_model        | "gres/gpu:a100=1"            | "--gres=gpu:A100:1" | true
  other_gres        | "gres/gpu:a100=1,gres/gpu=1" | "--gres=gpu:k80:1"  | false
  other_gpus        | "gres/gpu:a100=1,gres/gpu=1" | "--gpus=k80:1"      | false
  script_names_none | "gres/gpu:a100=1,gres/gpu=1" | "--gres=gpu:1"      | true
  run_names_none    | "gres/gpu=1"                 | "--gres=gpu:k80:1"  | true
}

test "a script is only cut by runs on GPUs that may be like its own" with scenarios {
  gpus = each(GpuCase.all)
  with_tool(() => {
    requested = "cpu=1,{gpus.requested},mem=64G,node=1"
    write_runs(three_times(id => ran(id, batch_rss: "1G", requested: requested)))
    (fit, stays) = (Script { options: "-J fit -p gpu {gpus.options}" }, "queue stays gpu")
    if gpus.is_comparable {
      fit.expect_trim(for_a_day, "-t 02:25:00 --mem=2G", [time_cut, memory_cut, stays])
    } else {
      why = "0 successful runs; {too_few_runs} (3 had other CPUs, nodes or GPUs)"
      fit.expect_trim(for_a_day, for_a_day, [
        "time stays 24:00:00: {why}",
        "memory stays 64G: {why}",
        stays,
      ])
    }
  })
}

fn make_link(at: Path, target: Path) {
  main_host().run_function(() => {
    file_details.make_symlink(target, at) catch _ { panic("the link's name is free") }
  })
}

test "a link's runs don't cut the script that it leads to" with scenarios {
  with_tool(() => {
    write_runs(three_times(id => {
      ran(id, "2026-12-20", "20:00:00", "50G", "full.sh")
        + ran("1{id}", "2026-12-20", "00:10:00", "1G", "quick.sh")
    }))

    source = "#!/bin/bash\n#SBATCH -c 8 {for_a_day}\nsrun work\n"
    write_file("full.sh", source)
    make_link("quick.sh", "full.sh")
    outcome = run_command("{inputs} full.sh quick.sh")
    expect read_file("full.sh") == source

    why = "left alone: it needs a --job-name, since the link quick.sh gives it a second name"
    expect outcome == CommandResult {
      exit_code: 1,
      stderr: "jobtrim: full.sh: {why}\njobtrim: quick.sh: {why}\n",
    }
  })
}

// Ways to name jobs/fit.sh. With some of them, Slurm would give its job another name.
table Route      | path: Str               | renames: Bool {
  own            | "jobs/fit.sh"           | false
  roundabout     | "./jobs/../jobs/fit.sh" | false
  linked_folder  | "work/fit.sh"           | false
  same_name      | "fit.sh"                | false
  other_name     | "quick.sh"              | true
  link_to_a_link | "more/quick.sh"         | true
  renamed_back   | "more/fit.sh"           | false
}

type Routes = List<Route> where 1 <= it.size <= 3

test "however a script is named, it's trimmed as one job, or else it's refused and untouched" (
  routes: Routes,
  has_job_name: Bool,
  is_dry_run: Bool,
) with scenarios {
  with_tool(() => {
    fit = Script { ..unnamed, options: if has_job_name { "-J fit.sh" } else { "" } }
    source = fit.asking(oversized)
    write_file("jobs/fit.sh", source)
    write_file("more/copy/fit.sh", original)
    make_link("work", "jobs")
    make_link("fit.sh", "jobs/fit.sh")
    make_link("quick.sh", "work/fit.sh")
    make_link("more/quick.sh", "../quick.sh")
    make_link("more/fit.sh", "../quick.sh")

    paths = routes.map(route => route.path).join(" ")
    outcome = run_command("{inputs} {if is_dry_run { "-n" } else { "" }} {paths} more/copy/fit.sh")
    is_refused = not has_job_name and routes.any(route => route.renames)
    expect outcome.exit_code == Int(is_refused)
    expect outcome.stderr.count("--job-name") == if is_refused { routes.size } else { 0 }
    expect outcome.stdout.starts_with("more/copy/fit.sh: ") == is_refused
    trimmed = fit.asking(resized, changes)
    expect read_file("jobs/fit.sh") == if is_refused or is_dry_run { source } else { trimmed }
    expect read_file("more/copy/fit.sh") == if is_dry_run { original } else { rewritten }
  })
}

test "a raise stops at what the whole job had" with scenarios {
  (before, after) = each(("8G", "16G"), ("9G", "9G"), ("64G", "20G"))
  with_tool(() => {
    steps = [Step { name: "batch", max_rss: "5M" }, Step { max_rss: "7G", tasks: 32, nodes: 2 }]
    requested = "cpu=64,mem=16G,node=2"
    write_runs(three_times(id => ran(id, requested: requested, nodes: 2, steps: steps)))
    outcome = if after == before { "stays {before}" } else { "{before} -> {after}" }
    fit = Script { options: "-J fit -N 2 --ntasks-per-node=16 -c 2" }
    fit.expect_trim("-p normal -t 24:00:00 --mem={before}", "-p short -t 02:25:00 --mem={after}", [
      time_cut,
      "memory {outcome}: 3 successful runs, peak up to 16G (job 1)",
      moved("normal", "short"),
    ])
  })
}
