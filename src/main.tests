// These tests run the real main on a simulated machine, and try its options, files and failures.
// Those in end_to_end/ do the same for what it decides, with a file for each subject.
import server/scenarios {
  CommandResult, check_all_or_nothing, check_concurrent, read_file, run_command,
}
import ./fixtures { queue_limits }
import ./sacct { ran }
import ./end_to_end/helpers { first_remark, inputs, lines, report_on, write_runs }
import ./end_to_end/jobs { changes, original, rewritten, small_runs }

// Runs a scene on a machine that has a history, the queue limits and jobs/fit.sh.
pub fn with_tool(scene: fn()) {
  scenarios.run(
    main,
    autostart: false,
    files: [
      ("runs", sacct.export(small_runs())),
      ("queues", queue_limits),
      ("jobs/fit.sh", original),
    ],
    scene,
  )
}

test "a script is rewritten once, and then left alone" with scenarios {
  with_tool(() => {
    expect run_command("{inputs} jobs/fit.sh")
      == CommandResult { stdout: report_on("jobs/fit.sh: changed", changes) }
    expect read_file("jobs/fit.sh") == rewritten
    expect run_command("{inputs} jobs/fit.sh").stdout.starts_with("jobs/fit.sh: no change\n")
    expect read_file("jobs/fit.sh") == rewritten
  })
}

test "a dry run shows the difference, and writes nothing" with scenarios {
  with_tool(() => {
    hunk = "@@ -1,3 +1,6 @@\n #!/bin/sh\n-#SBATCH -p long -t 48:00:00 --mem=64G\n"
      + "+#SBATCH -p short -t 01:15:00 --mem=12G\n{lines("+# jobtrim: ", changes)} run\n"
    expect run_command("{inputs} --dry-run jobs/fit.sh")
      == CommandResult { stdout: report_on("jobs/fit.sh: would change", changes) + hunk }
    expect read_file("jobs/fit.sh") == original
  })
}

fn timed_out(end: Str) -> Text {
  limit = "00:10:00"
  ran("4", end, limit, name: "fit.sh", state: "TIMEOUT", time_limit: limit, requested: "cpu=1")
}

test "the options set the policy" with scenarios {
  with_tool(() => {
    expect first_remark("--headroom 100").starts_with("time 48:00:00 -> 02:00:00")
    expect first_remark("--min-runs 4").contains("too little history")
    write_runs(small_runs() + [timed_out("2027-01-01")])
    expect first_remark("--recent-days 6").ends_with("not cut, since job 4 ran out on 2027-01-01")
    expect first_remark("--recent-days 5").starts_with("time 48:00:00 -> 01:15:00")
  })
}

// The machine's clock shows 09:00 UTC on 2027-03-01, which is still 28 February in Hawaii.
test "days are counted from the local date, as the history's are" with scenarios {
  with_tool(() => {
    write_runs(small_runs() + [timed_out("2027-01-29T23:30:00")])
    arguments = "--history runs --queues queues -n jobs/fit.sh"
    expect run_command("TZ=HST10 {arguments}").stdout.contains("not cut, since job 4 ran out")
    expect run_command("TZ=Europe/Paris {arguments}").stdout.contains("time 48:00:00 -> 01:15:00")
    expect run_command("TZ=Nowhere/Else {arguments}").exit_code == 2
    expect run_command("TZ=Nowhere/Else {arguments} --today 2027-03-01").exit_code == 0
  })
}

test "a script that can't be trimmed doesn't stop the others" with scenarios {
  with_tool(() => {
    expect run_command("{inputs} absent queues jobs/fit.sh") == CommandResult {
      exit_code: 1,
      stdout: report_on("jobs/fit.sh: changed", changes),
      stderr: "jobtrim: absent: no such file or folder\n"
        + "jobtrim: queues: left alone: no #SBATCH line comes before the commands\n",
    }

    expect read_file("absent") is none and read_file("queues") == queue_limits
  })
}

test "bad input stops the run before any script is touched" with scenarios {
  with_tool(() => {
    expect run_command(each(inputs, "{inputs} --min-runs 0 jobs/fit.sh", "jobs/fit.sh")).exit_code
      == 2
    expect run_command("--history runs --queues runs jobs/fit.sh")
      == CommandResult { exit_code: 2, stderr: "jobtrim: runs: there's no column name\n" }
    write_runs(small_runs() + ["4|fit.sh|ann|COMP"])
    expect run_command("{inputs} jobs/fit.sh") == CommandResult {
      exit_code: 2,
      stderr: "jobtrim: runs: line 8: the row has too few cells\n",
    }

    expect read_file("jobs/fit.sh") == original
  })
}

test "a history that stops within its last figure is refused" with scenarios {
  with_tool(() => {
    write_runs(small_runs() + [ran("4", batch_rss: "41943040K").trim_suffix("040K\n")])
    expect run_command("{inputs} jobs/fit.sh") == CommandResult {
      exit_code: 2,
      stderr: "jobtrim: runs: line 9: the row may be cut short, since no newline ends it\n",
    }

    expect read_file("jobs/fit.sh") == original
  })
}

test "whatever fails, a script is the old one or the new one" with scenarios {
  with_tool(() => check_all_or_nothing("{inputs} jobs/fit.sh"))
}

test "two commands at once act as if one ran after the other" with scenarios {
  second = each("", "--headroom 100", "--dry-run")
  with_tool(() => check_concurrent("{inputs} jobs/fit.sh", "{inputs} {second} jobs/fit.sh"))
}
