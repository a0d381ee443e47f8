import ./fixtures { center, finished, gibibyte, hour, job_with, policy }

// Rewrites a script for three runs that each took an hour and 10G.
fn trimmed(source: [u8]) -> List<u8> {
  runs = List.filled(3, finished(hour, 10 * gibibyte))
  job = jobs.read(source, "fit")
  planned = plan.make(job, runs, center(), policy)
  remarks = explain.remarks(job, planned, runs, policy)
  apply(source, "fit", job, planned, remarks.map(remark => Remark {
    ..remark,
    text: remark.text.cut_text(": ").0,
  }))
}

test "only the values change, and the comments follow the last request" {
  before =
    "#!/bin/sh\n#SBATCH --mem '64gb'  -plong -t 9 # why\n#SBATCH -t\t2-0\n\n# run it\nrun -t 9\n"
  expect trimmed(before).utf8() == """
    #!/bin/sh
    #SBATCH --mem '12gb'  -pshort -t 9 # why
    #SBATCH -t\t0-02
    # jobtrim: time 2-0 -> 0-02
    # jobtrim: memory 64gb -> 12gb
    # jobtrim: queue long -> short

    # run it
    run -t 9

    """
}

test "a job that leaves the default queue gets a line for its new one" {
  expect trimmed("#SBATCH -t 75 --mem=12G").utf8()
    == "#SBATCH -t 75 --mem=12G\n#SBATCH --partition=short\n# jobtrim: queue normal -> short"
}

test "a comment replaces the earlier one on its subject" {
  expect trimmed("#SBATCH -t 600\n# jobtrim: time 1 -> 600\n# jobtrim: memory 1 -> 2\nrun\n").utf8()
    == "#SBATCH -t 75\n# jobtrim: time 600 -> 75\n# jobtrim: memory 1 -> 2\nrun\n"
}

test "an author's comment is kept, even if it starts like jobtrim's" {
  note = "# jobtrim: time is padded on purpose\n"
  expect trimmed("#SBATCH -t 600\n{note}run\n").utf8()
    == "#SBATCH -t 75\n# jobtrim: time 600 -> 75\n{note}run\n"
}

test "line endings, and bytes that aren't UTF-8, are kept" {
  expect trimmed(concat(["# caf", [0xe9], "\r\n#SBATCH -t 600\r\nrun ", [0xff], "\r\n"]))
    == concat([
      "# caf",
      [0xe9],
      "\r\n#SBATCH -t 75\r\n# jobtrim: time 600 -> 75\r\nrun ",
      [0xff],
      "\r\n",
    ])
}

test "whatever follows the first command is kept, and a second pass changes nothing" (
  rest: List<u8>,
) {
  commands = concat(["  run\n#SBATCH -t 600\n# jobtrim: time 1 -> 2\n", rest])
  once = trimmed(concat(["#SBATCH -t 600\n", commands]))
  expect once == concat(["#SBATCH -t 75\n# jobtrim: time 600 -> 75\n", commands])
  expect trimmed(once) == once
}

test "the check on a new script notices anything that wasn't planned" {
  job = job_with("-t 600 --mem=64G -p long")
  planned = plan.make(job, List.filled(3, finished(hour, 10 * gibibyte)), center(), policy)
  right = "-t 75 --mem=12G -p short"
  expect follows(job_with(right), job, planned)

  unplanned = each(
    "-t 74",
    "-t 75:00",
    "-t 0",
    "--mem=13G",
    "--mem=12288",
    "-p long",
    "-J other",
    "-c 2",
    "-G 1",
  )
  expect not follows(job_with("{right} {unplanned}"), job, planned)
  expect not follows(job_with(right.replace("--mem", "--mem-per-cpu")), job, planned)
}
