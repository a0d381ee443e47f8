// How a --signal limits a cut in time.
import server/scenarios { CommandResult, read_file, run_command, write_file }
import ../fixtures { queue_limits }
import ../main { with_tool }
import ./helpers { inputs, moved, report_on, write_runs }
import ./jobs { align, align_memory, align_runs, align_time, small_runs }

test "a cut leaves time for the job to end before its warning signal" with scenarios {
  with_tool(() => {
    write_runs(align_runs())
    cuts: List<Text> = [
      "time 5-00:00:00 -> 0-04:15:00: {align_time}; allows for --signal",
      "memory 120G -> 14G: {align_memory}",
      moved("long", "normal"),
    ]

    after = "--signal=B:USR1@3600 -p normal -t 0-04:15:00 --mem=14G"
    align.expect_trim("--signal=B:USR1@3600 -p long -t 5-00:00:00 --mem=120G", after, cuts)

    expect run_command("{inputs} a.sh") == CommandResult {
      stdout: report_on("a.sh: no change", [
        "time stays 0-04:15:00: {align_time}; allows for --signal",
        "memory stays 14G: {align_memory}",
        "queue stays normal",
      ]),
    }

    expect read_file("a.sh") == align.asking(after, cuts)
  })
}

test "to fit a queue, a cut gives up headroom, but none of a signal's lead" with scenarios {
  with_tool(() => {
    write_runs(align_runs())
    write_file("queues", "{queue_limits.lines()[0]}\nshort*,4:00:00,128G,32,4,yes\n")
    too_early = align.asking("--signal=B:USR1@7200 -t 5-00:00:00 --mem=120G")
    write_file("a.sh", align.asking("--signal=B:USR1@3600 -t 5-00:00:00 --mem=120G"))
    write_file("b.sh", too_early)
    cuts: List<Text> = [
      "time 5-00:00:00 -> 0-04:00:00: {align_time}; held to the queue's limit; allows for --signal",
      "memory 120G -> 14G: {align_memory}",
    ]

    expect run_command("{inputs} a.sh b.sh") == CommandResult {
      exit_code: 1,
      stdout: report_on("a.sh: changed", cuts + ["queue stays short"]),
      stderr: "jobtrim: b.sh: left alone: "
        + "no open queue has room for its CPUs and 04:42:37 of time and 11.2G of memory\n",
    }

    expect read_file("a.sh") == align.asking("--signal=B:USR1@3600 -t 0-04:00:00 --mem=14G", cuts)
    expect read_file("b.sh") == too_early
  })
}

test "a script is left alone if its signal can't be read" with scenarios {
  with_tool(() => {
    write_runs(align_runs())
    source = align.asking("--signal=USR1@soon -p long -t 5-00:00:00 --mem=120G")
    write_file("a.sh", source)
    expect run_command("{inputs} a.sh") == CommandResult {
      exit_code: 1,
      stderr: "jobtrim: a.sh: left alone: can't read --signal=USR1@soon\n",
    }

    expect read_file("a.sh") == source
  })
}

// A script's signal and minutes, and what becomes of them after a peak of 58:30, with no headroom.
table Warned | signal: Str            | before: Int | after: Int | note: Str {
  no_seconds | "--signal=TERM"        | 240         | 65         | "; allows for --signal"
  at_the_end | "--signal 10@0"        | 240         | 60         | "; allows for --signal"
  too_tight  | "--signal=R:USR1@1800" | 80          | 80         | "; --signal comes before the peak"
  under_peak | "--signal=USR1@1800"   | 45          | 60         | "; --signal comes before the peak"
}

test "any signal limits a cut, and none adds to a raise" with scenarios {
  warned = each(Warned.all)
  with_tool(() => {
    write_runs(small_runs(longest: "00:58:30"))
    options = "#SBATCH {warned.signal} -p short --mem=10G"
    write_file("jobs/fit.sh", "{options} -t {warned.before}\n")
    stays = warned.after == warned.before
    outcome = if stays { "stays {warned.before}" } else { "{warned.before} -> {warned.after}" }
    remark = "time {outcome}: 3 successful runs, peak 00:58:30 (job 1){warned.note}"
    expect run_command("{inputs} --headroom 0 jobs/fit.sh") == CommandResult {
      stdout: report_on("jobs/fit.sh: {if stays { "no change" } else { "changed" }}", [
        remark,
        "memory stays 10G: 3 successful runs, peak 10G (job 1)",
        "queue stays short",
      ]),
    }

    expect read_file("jobs/fit.sh")
      == "{options} -t {warned.after}\n{if stays { "" } else { "# jobtrim: {remark}\n" }}"
  })
}
