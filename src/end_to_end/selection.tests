// #JOBTRIM lines, which say which runs are a script's history, and the hint that suggests one.
import server/scenarios { read_file, run_command, write_file }
import ../main { with_tool }
import ../sacct { ran, three_times }
import ./helpers { Script, inputs, moved, report_on, too_few_runs, write_runs }

// A script for the 8 CPUs that these tests' runs had.
fn marked(name: Str, marks: [Text]) -> Script {
  Script { options: "-J {name} -c 8", marks, flags: "--user ann" }
}

const copied = "-p long -t 5-00:00:00 --mem=120G"

// Copies of one script that each ran once, and some runs that only look like them.
fn runs_of_copies() -> List<Text> {
  [
    ran("4101", "2026-12-14", "02:10:05", "9122304K", "align_s1"),
    ran("4138", "2026-12-18", "02:41:37", "11744051K", "align_s2"),
    ran("4175", "2027-01-04", "01:58:52", "8808038K", "align_s3"),
    ran("4180", "2026-12-20", "1-06:00:00", "100G", "realign_s1"),
    ran("4181", "2026-12-21", "20:00:00", "90G", "align_s9", requested: "cpu=16,mem=64G,node=1"),
    ran("4182", "2026-12-22", "22:00:00", "95G", "Align_s7"),
    ran("4183", "2026-12-23", "3-00:00:00", "110G", "align_s1", user: "bob"),
  ]
}

test "runs that match a like line count as the job's own, each once" with scenarios {
  with_tool(() => {
    pilot = ran("4190", "2026-12-01", "01:00:00", "20G", "pilot")
    write_runs(runs_of_copies() + [pilot])
    marks: List<Text> = [
      "like align_s*  # realign_s1 is another program",
      "like align_s2* al*_s3 realign_s? nothing",
    ]

    time = "4 successful runs, peak 02:41:37 (job 4138 of align_s2)"
    memory = "4 successful runs, peak 20G (job 4190)"
    trimmed = "-p short -t 0-03:15:00 --mem=24G"
    marked("pilot", marks).expect_trim(copied, trimmed, [
      "runs: 4 comparable, 3 of them by other names, 0 set aside",
      "time 5-00:00:00 -> 0-03:15:00: {time}",
      "memory 120G -> 24G: {memory}",
      moved("long", "short"),
    ])

    marked("pilot", marks).expect_trim(trimmed, trimmed, [
      "runs: 4 comparable, 3 of them by other names, 0 set aside",
      "time stays 0-03:15:00: {time}",
      "memory stays 24G: {memory}",
      "queue stays short",
    ])
  })
}

test "a kill under another of the job's names counts, and is cited by that name" with scenarios {
  with_tool(() => {
    write_runs(
      runs_of_copies() + [
        ran(
          "4090",
          "2026-11-02",
          "04:00:10",
          "9G",
          "align_s6",
          state: "TIMEOUT",
          time_limit: "04:00:00",
        ),
        ran(
          "4186",
          "2027-01-02",
          "00:20:00",
          "8G",
          "align_s7",
          state: "OUT_OF_MEMORY",
          requested: "cpu=4,mem=8G,node=1",
        ),
      ]
    )

    new_copy = marked("align_s40", ["like align_s*"])
    new_copy.expect_trim(copied, "-p normal -t 0-06:00:00 --mem=120G", [
      "runs: 4 comparable, 4 of them by other names, 0 set aside",
      "time 5-00:00:00 -> 0-06:00:00: 3 successful runs, peak 02:41:37 (job 4138 of align_s2), "
        + "1 killed at 04:00:00 (job 4090 of align_s6)",
      "memory stays 120G: 3 successful runs, peak 11.2G (job 4138 of align_s2); "
        + "not cut, since job 4186 of align_s7 ran out on 2027-01-02",
      moved("long", "normal"),
    ])
  })
}

test "a run's name can't put a control character in a script" with scenarios {
  with_tool(() => {
    name = "a\r\u{0}\u{1b}"
    write_runs(three_times(id => ran(id, "2027-01-02", "60", "1G", name)))
    write_file("a.sh", marked("fit", ["like a*"]).asking("-t 600"))
    expect run_command("{inputs} a.sh").exit_code == 0
    expect read_file("a.sh") == marked("fit", ["like a*"]).asking("-t 75", [
      "time 600 -> 75: 3 successful runs, peak 01:00:00 (job 1 of a{"\u{fffd}".repeat(3)})",
    ])
  })
}

const generous = "-p normal -t 2-00:00:00 --mem=64G"

test "runs that ended before the day of a since line are set aside" with scenarios {
  with_tool(() => {
    write_runs([
      ran("500", "2026-10-10", "00:10:00", "64G", state: "OUT_OF_MEMORY"),
      ran("510", "2026-11-15", "05:00:00", "40G", requested: "cpu=4,mem=64G,node=1"),
      ran("520", "2026-11-30T23:59:59", "09:00:00", "50G"),
      ran("530", "2026-12-01T00:00:00", "01:00:00", "5G"),
      ran("540", "2026-12-11", "00:55:00", "4G"),
      ran("550", "2026-12-12", "00:50:00", "3G"),
      ran("560", "Unknown", "01:40:00", "", state: "RUNNING"),
    ])

    marks: List<Text> = ["since 2026-12-20", "since 2026-12-01"]
    marked("fit", marks).expect_trim(generous, "-p short -t 0-02:00:00 --mem=6G", [
      "runs: 4 comparable, 0 of them by other names, 3 set aside",
      "time 2-00:00:00 -> 0-02:00:00: 3 successful runs, peak 01:40:00 (job 560)",
      "memory 64G -> 6G: 3 successful runs, peak 5G (job 530)",
      moved("normal", "short"),
    ])

    marked("fit", ["since 2026-12-02"]).expect_trim(generous, generous, [
      "runs: 3 comparable, 0 of them by other names, 4 set aside",
      "time stays 2-00:00:00: 2 successful runs, peak 01:40:00 (job 560); {too_few_runs}",
      "memory stays 64G: 2 successful runs, peak 4G (job 540); {too_few_runs}",
      "queue stays normal",
    ])
  })
}

fn runs_after_a_fix() -> List<Text> {
  [
    ran("710", "2026-12-28", "01:00:00", "5G"),
    ran("720", "2026-12-29", "00:55:00", "4G"),
    ran("730", "2026-12-30", "00:50:00", "3G"),
  ]
}

test "a recent kill that's set aside causes no raise, but still forbids a cut" with scenarios {
  mark = each("since 2026-12-27", "skip 700")
  with_tool(() => {
    killed = ran("700", "2026-12-20", "03:00:00", "64G", state: "OUT_OF_MEMORY")
    write_runs([killed] + runs_after_a_fix())
    marked("fit", [mark]).expect_trim(generous, "-p short -t 0-01:15:00 --mem=64G", [
      "runs: 3 comparable, 0 of them by other names, 1 set aside",
      "time 2-00:00:00 -> 0-01:15:00: 3 successful runs, peak 01:00:00 (job 710)",
      "memory stays 64G: 3 successful runs, peak 5G (job 710); "
        + "not cut, since job 700 ran out on 2026-12-20",
      moved("normal", "short"),
    ])
  })
}

test "runs on a skip line are set aside, unless they succeeded" with scenarios {
  with_tool(() => {
    write_runs([
      ran("601", "2026-12-10", "00:50:00", "3G"),
      ran("602", "2026-12-11", "00:55:00", "4G"),
      ran("610_1", "2026-12-12", "01:00:00", "5G"),
      ran("610_2", "2026-12-13", "20:00:00", "6G", state: "CANCELLED by 7"),
      ran("610_3", "2026-12-13", "10:00:00", "30G", state: "FAILED"),
      ran("620", "2026-12-20", "1-20:00:00", "4G", state: "CANCELLED by 7"),
      ran("6200", "2026-12-21", "01:15:00", "2G", state: "FAILED"),
      ran("630", "2026-12-22", "09:00:00", "50G", "other", state: "FAILED"),
    ])

    marks: List<Text> = ["skip 620 602  # 620 hung", "skip 610 630 999"]
    marked("fit", marks).expect_trim(generous, "-p short -t 0-01:30:00 --mem=6G", [
      "runs: 4 comparable, 0 of them by other names, 3 set aside",
      "time 2-00:00:00 -> 0-01:30:00: 3 successful runs, peak 01:15:00 (job 6200)",
      "memory 64G -> 6G: 3 successful runs, peak 5G (job 610_1)",
      moved("normal", "short"),
    ])

    marked("fit", ["skip 620 610_2"]).expect_trim(generous, "-p normal -t 0-12:00:00 --mem=36G", [
      "runs: 5 comparable, 0 of them by other names, 2 set aside",
      "time 2-00:00:00 -> 0-12:00:00: 3 successful runs, peak 10:00:00 (job 610_3)",
      "memory 64G -> 36G: 3 successful runs, peak 30G (job 610_3)",
      "queue stays normal",
    ])
  })
}

test "a bad #JOBTRIM line refuses its script, unless it's after a command" with scenarios {
  mark = each(
    "ignore 700",
    "like  # nothing",
    "since 2026-02-30",
    "skip 700,710",
    "since 2026-12-01 2026-12-02",
  )

  with_tool(() => {
    write_runs(runs_after_a_fix())
    refused = marked("fit", [mark]).asking(generous)
    ignored = "# JOBTRIM since 2027-01-01\n./y\n#JOBTRIM since 2027-01-01\n#JOBTRIM {mark}\n"
    late = Script { ..marked("fit", []), commands: "\n{ignored}" }
    write_file("a.sh", refused)
    write_file("b.sh", late.asking(generous))
    cuts: List<Text> = [
      "time 2-00:00:00 -> 0-01:15:00: 3 successful runs, peak 01:00:00 (job 710)",
      "memory 64G -> 6G: 3 successful runs, peak 5G (job 710)",
      moved("normal", "short"),
    ]

    outcome = run_command("{inputs} a.sh b.sh")
    expect outcome.exit_code == 1 and outcome.stdout == report_on("b.sh: changed", cuts)
    expect outcome.stderr.starts_with("jobtrim: a.sh: left alone: #JOBTRIM ")
    expect read_file("a.sh") == refused
    expect read_file("b.sh") == late.asking("-p short -t 0-01:15:00 --mem=6G", cuts)
  })
}

test "a copy with too little history is told which like line would give it enough" with scenarios {
  with_tool(() => {
    failed = ran("4185", "2027-01-05", "00:00:40", "20M", "align_s5", state: "FAILED")
    write_runs(runs_of_copies() + [failed])
    marked("align_s40", []).expect_trim(copied, copied, [
      "time stays 5-00:00:00: 0 successful runs; {too_few_runs}",
      "memory stays 120G: 0 successful runs; {too_few_runs}",
      "queue stays long",
      "hint: \"#JOBTRIM like align_s*\" would give it 3 successful runs",
    ])

    marked("realign_s1", []).expect_trim(copied, copied, [
      "time stays 5-00:00:00: 1 successful run, peak 1-06:00:00 (job 4180); {too_few_runs}",
      "memory stays 120G: 1 successful run, peak 100G (job 4180); {too_few_runs}",
      "queue stays long",
    ])
  })
}

test "a hint goes by --min-runs, and is only for a script with no #JOBTRIM line" with scenarios {
  with_tool(() => {
    write_runs(runs_of_copies())
    for (script, min_runs, has_hint) in [
      (marked("align_s1", []).asking(copied), 1, false),
      (marked("align_s1", []).asking(copied), 2, true),
      (marked("align_s1", []).asking(copied), 3, true),
      (marked("align_s1", []).asking(copied), 4, false),
      (marked("align_s1", []).asking("-p long"), 3, true),
      (marked("align_s1", ["skip 1"]).asking(copied), 3, false),
    ] {
      write_file("a.sh", script)
      report = run_command("{inputs} --user ann --min-runs {min_runs} a.sh").stdout
      expect report.ends_with("would give it 3 successful runs\n") == has_hint
      expect report.contains("hint") == has_hint
      expect read_file("a.sh")?.contains("hint") == false
    }
  })
}
