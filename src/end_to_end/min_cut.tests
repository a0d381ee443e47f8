// Leaving out small cuts with --min-cut.
import server/scenarios { CommandResult, read_file, run_command, write_file }
import ../main { with_tool }
import ../sacct { ran }
import ./helpers { Script, inputs, moved, report_on, write_runs }
import ./jobs { align, align_memory, align_runs, original, small_runs }

// These call for 2:50:00 and 13800M.
fn steady_runs() -> List<Text> { align_runs(longest: "02:20:00") }

const steady_time = "3 successful runs, peak 02:20:00 (job 4138)"

// A script in the queue short, to be trimmed with this --min-cut.
fn with_min_cut(percent: Int) -> Script {
  Script { ..align, options: "{align.options} -p short", flags: "--min-cut {percent}" }
}

test "a cut under --min-cut isn't made, and time and memory are judged separately" with scenarios {
  with_tool(() => {
    write_runs(steady_runs())
    with_min_cut(10).expect_trim("-t 3:00:00 --mem=15G", "-t 3:00:00 --mem=15G", [
      "time stays 3:00:00: {steady_time}; a cut to 2:50:00 is under 10%",
      "memory stays 15G: {align_memory}; a cut to 14G is under 10%",
      "queue stays short",
    ])

    with_min_cut(10).expect_trim("-t 3:00:00 --mem=60G", "-t 3:00:00 --mem=14G", [
      "time stays 3:00:00: {steady_time}; a cut to 2:50:00 is under 10%",
      "memory 60G -> 14G: {align_memory}",
      "queue stays short",
    ])

    with_min_cut(0).expect_trim("-t 3:00:00 --mem=15G", "-t 2:50:00 --mem=14G", [
      "time 3:00:00 -> 2:50:00: {steady_time}",
      "memory 15G -> 14G: {align_memory}",
      "queue stays short",
    ])

    with_min_cut(0).expect_trim("-t 3:00:00 --mem=14G", "-t 2:50:00 --mem=14G", [
      "time 3:00:00 -> 2:50:00: {steady_time}",
      "memory stays 14G: {align_memory}",
      "queue stays short",
    ])
  })
}

test "a cut of exactly --min-cut is made" with scenarios {
  with_tool(() => {
    write_runs(steady_runs())
    with_min_cut(15).expect_trim("-t 200 --mem=16235M", "-t 170 --mem=16235M", [
      "time 200 -> 170: {steady_time}",
      "memory stays 16235M: {align_memory}; a cut to 13800M is under 15%",
      "queue stays short",
    ])

    with_min_cut(15).expect_trim("-t 199 --mem=16236M", "-t 199 --mem=13800M", [
      "time stays 199: {steady_time}; a cut to 170 is under 15%",
      "memory 16236M -> 13800M: {align_memory}",
      "queue stays short",
    ])
  })
}

test "a request that's over its own queue's limit gets its cut, however small" with scenarios {
  with_tool(() => {
    write_runs(steady_runs())
    memory = "memory stays 15G: {align_memory}; a cut to 14G is under 50%"
    with_min_cut(50).expect_trim("-t 4:10:00 --mem=15G", "-t 2:50:00 --mem=15G", [
      "time 4:10:00 -> 2:50:00: {steady_time}",
      memory,
      "queue stays short",
    ])

    with_min_cut(50).expect_trim("-t 4:00:00 --mem=15G", "-t 4:00:00 --mem=15G", [
      "time stays 4:00:00: {steady_time}; a cut to 2:50:00 is under 50%",
      memory,
      "queue stays short",
    ])
  })
}

test "a raise is made, however far under --min-cut it is" with scenarios {
  with_tool(() => {
    write_runs(steady_runs())
    with_min_cut(100).expect_trim("-t 165 --mem=60G", "-t 170 --mem=60G", [
      "time 165 -> 170: {steady_time}",
      "memory stays 60G: {align_memory}; a cut to 14G is under 100%",
      "queue stays short",
    ])

    with_min_cut(100).expect_trim("-t 170 --mem=13G", "-t 170 --mem=14G", [
      "time stays 170: {steady_time}",
      "memory 13G -> 14G: {align_memory}",
      "queue stays short",
    ])
  })
}

test "--min-cut judges a cut with its signal's lead, and has the last word" with scenarios {
  with_tool(() => {
    write_runs(steady_runs())
    kept = "--signal=USR1@600 -t 190 --mem-per-cpu=1900"
    with_min_cut(10).expect_trim(kept, kept, [
      "time stays 190: {steady_time}; a cut to 180 is under 10%",
      "memory stays 1900: 3 successful runs, peak 1.5G/CPU (job 4138); a cut to 1800 is under 10%",
      "queue stays short",
    ])

    before = "--signal=USR1@600 -t 200 --mem-per-cpu=2000"
    with_min_cut(10).expect_trim(before, "--signal=USR1@600 -t 180 --mem-per-cpu=1800", [
      "time 200 -> 180: {steady_time}; allows for --signal",
      "memory 2000 -> 1800: 3 successful runs, peak 1.5G/CPU (job 4138)",
      "queue stays short",
    ])
  })
}

test "--min-cut isn't mentioned for a request that wouldn't have been cut" with scenarios {
  with_tool(() => {
    kept = "-t 3:00:00 --mem=15G"
    killed = ran(
      "4180",
      "2027-01-05",
      "00:04:10",
      "4190000K",
      "align",
      state: "OUT_OF_MEMORY",
      requested: "cpu=8,mem=4G,node=1",
    )
    write_runs(steady_runs() + [killed])
    with_min_cut(10).expect_trim(kept, kept, [
      "time stays 3:00:00: {steady_time}; a cut to 2:50:00 is under 10%",
      "memory stays 15G: {align_memory}, 1 killed at 4G (job 4180); "
        + "not cut, since job 4180 ran out on 2027-01-05",
      "queue stays short",
    ])

    write_runs(small_runs())
    with_min_cut(10).expect_trim(kept, kept, [
      "time stays 3:00:00: 0 successful runs; too little history, 3 runs are needed",
      "memory stays 15G: 0 successful runs; too little history, 3 runs are needed",
      "queue stays short",
    ])
  })
}

test "a job whose cuts are too small still moves, and keeps its earlier comments" with scenarios {
  with_tool(() => {
    write_runs(steady_runs())
    earlier = "time 5-00:00:00 -> 3:00:00: 3 successful runs, peak 02:28:10 (job 3970)"
    move = moved("long", "short")
    source = align.asking("-p long -t 3:00:00 --mem=15G", [earlier])
    write_file("a.sh", source)
    remarks: List<Text> = [
      "time stays 3:00:00: {steady_time}; a cut to 2:50:00 is under 10%",
      "memory stays 15G: {align_memory}; a cut to 14G is under 10%",
      move,
    ]

    hunk = "@@ -1,3 +1,4 @@\n #!/bin/sh\n-#SBATCH -J align -c 8 -p long -t 3:00:00 --mem=15G\n"
      + "+#SBATCH -J align -c 8 -p short -t 3:00:00 --mem=15G\n"
      + "+# jobtrim: {move}\n # jobtrim: {earlier}\n"
    expect run_command("{inputs} --min-cut 10 --dry-run a.sh")
      == CommandResult { stdout: report_on("a.sh: would change", remarks) + hunk }
    expect read_file("a.sh") == source

    expect run_command("{inputs} --min-cut 10 a.sh")
      == CommandResult { stdout: report_on("a.sh: changed", remarks) }
    expect read_file("a.sh") == align.asking("-p short -t 3:00:00 --mem=15G", [move, earlier])
  })
}

// A node of short has 64G, so it only holds both tasks after the cut. See Limits in README.md.
test "a small cut that keeps two tasks together is only made if --nodes says so" with scenarios {
  with_tool(() => {
    requested = "cpu=2,mem=68G,node=1"
    write_runs([
      ran("1", "2026-12-20", "01:00:00", "50G", requested: requested),
      ran("2", "2026-12-20", "00:50:00", "9G", requested: requested),
      ran("3", "2026-12-20", "00:40:00", "8G", requested: requested),
    ])

    before = "-p normal -t 600 --mem-per-cpu=34G"
    time = "time 600 -> 75: 3 successful runs, peak 01:00:00 (job 1)"
    memory = "3 successful runs, peak 25G/CPU (job 1)"
    on_one_node = Script { options: "-J fit -N 1 -n 2", flags: "--min-cut 20" }
    on_one_node.expect_trim(before, "-p short -t 75 --mem-per-cpu=30G", [
      time,
      "memory 34G -> 30G: {memory}",
      moved("normal", "short"),
    ])

    anywhere = Script { ..on_one_node, options: "-J fit -n 2" }
    anywhere.expect_trim(before, "-p short -t 75 --mem-per-cpu=34G", [
      time,
      "memory stays 34G: {memory}; a cut to 30G is under 20%",
      moved("normal", "short"),
    ])
  })
}

test "--min-cut is in the help, and only takes a whole number from 0 to 100" with scenarios {
  with_tool(() => {
    expect run_command("--help").stdout.contains("--min-cut PERCENT")
    for value in ["101", "-1", "2.5", "10%", "ten", "99999999999999999999"] {
      outcome = run_command("{inputs} --min-cut {value} jobs/fit.sh")
      expect outcome.exit_code == 2
        and outcome.stdout == ""
        and outcome.stderr.contains("--min-cut")
      expect read_file("jobs/fit.sh") == original
    }
  })
}
