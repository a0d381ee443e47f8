// These tests run the real main on a simulated machine.
import server/scenarios {
  CommandResult, check_all_or_nothing, check_concurrent, read_file, run_command, write_file,
}
import ./fixtures { queue_limits }

const inputs = "--history runs --queues queues --today 2027-01-07"

const past_runs = """
  JobID|JobName|User|State|End|Elapsed|Timelimit|ReqTRES|NTasks|NNodes|MaxRSS
  1|fit.sh|ann|COMPLETED|2027-01-02T12:00:00|01:00:00|2-00:00:00|cpu=1,mem=64G,node=1||1|
  1.batch|batch||COMPLETED|2027-01-02T12:00:00|01:00:00|||1|1|10G
  2|fit.sh|ann|COMPLETED|2027-01-03T12:00:00|00:50:00|2-00:00:00|cpu=1,mem=64G,node=1||1|
  2.batch|batch||COMPLETED|2027-01-03T12:00:00|00:50:00|||1|1|9G
  3|fit.sh|ann|COMPLETED|2027-01-04T12:00:00|00:40:00|2-00:00:00|cpu=1,mem=64G,node=1||1|
  3.batch|batch||COMPLETED|2027-01-04T12:00:00|00:40:00|||1|1|8G

  """

const original = "#!/bin/sh\n#SBATCH -p long -t 48:00:00 --mem=64G\nrun\n"

const changes = [
  "time 48:00:00 -> 01:15:00: 3 successful runs, peak 01:00:00 (job 1)",
  "memory 64G -> 12G: 3 successful runs, peak 10G (job 1)",
  "queue long -> short: the best fit for these requests",
]

fn lines(prefix: Str) -> Text { changes.map(change => "{prefix}{change}\n").join("") }

fn rewritten() -> Text {
  "#!/bin/sh\n#SBATCH -p short -t 01:15:00 --mem=12G\n{lines("# jobtrim: ")}run\n"
}

fn with_tool(scene: fn()) {
  scenarios.run(
    main,
    autostart: false,
    files: [("runs", past_runs), ("queues", queue_limits), ("jobs/fit.sh", original)],
    scene,
  )
}

fn first_remark(options: Str) -> Text {
  run_command("{inputs} -n {options} jobs/fit.sh").stdout.lines()[1].trim()
}

test "a script is rewritten once, and then left alone" with scenarios {
  with_tool(() => {
    expect run_command("{inputs} jobs/fit.sh")
      == CommandResult { stdout: "jobs/fit.sh: changed\n{lines("  ")}" }
    expect read_file("jobs/fit.sh") == rewritten()
    expect run_command("{inputs} jobs/fit.sh").stdout.starts_with("jobs/fit.sh: no change\n")
    expect read_file("jobs/fit.sh") == rewritten()
  })
}

test "a dry run shows the difference, and writes nothing" with scenarios {
  with_tool(() => {
    hunk = "@@ -1,3 +1,6 @@\n #!/bin/sh\n-#SBATCH -p long -t 48:00:00 --mem=64G\n"
      + "+#SBATCH -p short -t 01:15:00 --mem=12G\n{lines("+# jobtrim: ")} run\n"
    expect run_command("{inputs} --dry-run jobs/fit.sh")
      == CommandResult { stdout: "jobs/fit.sh: would change\n{lines("  ")}{hunk}" }
    expect read_file("jobs/fit.sh") == original
  })
}

test "the options set the policy" with scenarios {
  with_tool(() => {
    expect first_remark("--headroom 100").starts_with("time 48:00:00 -> 02:00:00")
    expect first_remark("--min-runs 4").contains("too little history")
    write_file(
      "runs",
      past_runs + "4|fit.sh|ann|TIMEOUT|2027-01-01T12:00:00|00:10:00|00:10:00|cpu=1||1|\n",
    )
    expect first_remark("--recent-days 6").ends_with("not cut, since job 4 ran out on 2027-01-01")
    expect first_remark("--recent-days 5").starts_with("time 48:00:00 -> 01:15:00")
  })
}

// The machine's clock shows 09:00 UTC on 2027-03-01, which is still 28 February in Hawaii.
test "days are counted from the local date, as the history's are" with scenarios {
  with_tool(() => {
    write_file(
      "runs",
      past_runs + "4|fit.sh|ann|TIMEOUT|2027-01-29T23:30:00|00:10:00|00:10:00|cpu=1||1|\n",
    )
    arguments = "--history runs --queues queues -n jobs/fit.sh"
    expect run_command("TZ=HST10 {arguments}").stdout.contains("not cut, since job 4 ran out")
    expect run_command("TZ=Europe/Paris {arguments}").stdout.contains("time 48:00:00 -> 01:15:00")
    expect run_command("TZ=Nowhere/Else {arguments}").exit_code == 2
    expect run_command("TZ=Nowhere/Else {arguments} --today 2027-03-01").exit_code == 0
  })
}

test "memory isn't cut to what a job's shell used, when its work wasn't measured" with scenarios {
  with_tool(() => {
    var runs = past_runs.lines()[0] + "\n"
    times = "COMPLETED|2027-01-02T12:00:00|01:00:00"
    for id in 1..=3 {
      runs.add("{id}|fit.sh|ann|{times}|2-00:00:00|cpu=1,mem=64G,node=1||1|\n")
      runs.add("{id}.batch|batch||{times}|||1|1|5120K\n{id}.0|python||{times}|||1|1|\n")
    }

    write_file("runs", runs)
    expect run_command("{inputs} jobs/fit.sh").exit_code == 0
    expect read_file("jobs/fit.sh")?.lines()[1] == "#SBATCH -p short -t 01:15:00 --mem=64G"
  })
}

test "only one person's runs are used" with scenarios {
  with_tool(() => {
    write_file(
      "runs",
      past_runs + "4|fit.sh|bo|COMPLETED|2027-01-01T12:00:00|09:00:00|10:00:00|cpu=1||1|\n",
    )
    expect run_command("{inputs} jobs/fit.sh") == CommandResult {
      exit_code: 2,
      stderr: "jobtrim: the history has several people's runs, so choose one with --user\n",
    }

    expect first_remark("--user ann") == changes[0]
    expect first_remark("--user bo").contains("too little history")
  })
}

test "a script that can't be trimmed doesn't stop the others" with scenarios {
  with_tool(() => {
    expect run_command("{inputs} absent queues jobs/fit.sh") == CommandResult {
      exit_code: 1,
      stdout: "jobs/fit.sh: changed\n{lines("  ")}",
      stderr: "jobtrim: absent: no such file or folder\n"
        + "jobtrim: queues: left alone: no #SBATCH line comes before the commands\n",
    }

    expect read_file("absent") is none and read_file("queues") == queue_limits
  })
}

test "bad input stops the run before any script is touched" with scenarios {
  with_tool(() => {
    expect run_command(each(inputs, "{inputs} --min-runs 0 jobs/fit.sh", "jobs/fit.sh")).exit_code
      == 2
    expect run_command("--history runs --queues runs jobs/fit.sh")
      == CommandResult { exit_code: 2, stderr: "jobtrim: runs: there's no column name\n" }
    write_file("runs", past_runs + "4|fit.sh|ann|COMP")
    expect run_command("{inputs} jobs/fit.sh") == CommandResult {
      exit_code: 2,
      stderr: "jobtrim: runs: line 8: the row has too few cells\n",
    }

    expect read_file("jobs/fit.sh") == original
  })
}

test "whatever fails, a script is the old one or the new one" with scenarios {
  with_tool(() => check_all_or_nothing("{inputs} jobs/fit.sh"))
}

test "two commands at once act as if one ran after the other" with scenarios {
  second = each("", "--headroom 100", "--dry-run")
  with_tool(() => check_concurrent("{inputs} jobs/fit.sh", "{inputs} {second} jobs/fit.sh"))
}
