// Each value is given as it stands at its span, so the spans are tested too.
fn found(source: Str) -> Text {
  options(source)
    .map((key, value) => {
      expect source.split('\n').list()[value.line][value.span.start..value.span.end] == value.text
      "{key.long}={value.text}"
    })
    .join(" ")
}

test "the header ends at the first command" {
  expect header_size("#!/bin/sh\n\n  # note\n  run # x\n# more\n") == 20
  expect header_size("#!/bin/sh\n# only") == 16
  expect header_size("run\n") == 0
}

test "every spelling of an option is found" {
  spelling =
    each("--time=9", "--time 9", "-t 9", "-t9", "-Ht9", `--time="9"`, "-t '9'", `"--time=9"`)
  expect found("#SBATCH\t{spelling}{each("", " # was -t 5", "#x", "\r")}\n") == "time=9"
  expect found("#SBATCH --part=long --job fit\n") == "partition=long job-name=fit"
}

test "a line may have several options, and the last of a kind counts" {
  expect found("#SBATCH -N 1 --exclusive -o out -t 5\n#SBATCH -t 7") == "nodes=1 exclusive= time=7"
}

test "what sbatch doesn't read as an option is passed over" {
  expect found("#SBATCH -J 'a #b' --comment=\"try -t 5\" --mail-type=END\n") == "job-name=a #b"
  expect found("#SBATCH -t 1\n##SBATCH -t 2\n# SBATCH -t 3\n #SBATCH -t 4\nrun\n#SBATCH -t 5\n")
    == "time=1"
}

test "a value that looks like an option is only a value" {
  expect found("#SBATCH -J -t5\n") == "job-name=-t5"
  option = each("--comment", "--comm", "--wrap", "--output", "-o", "-He")
  expect found("#SBATCH -t 600 {option} '--time=900' -c 2\n") == "time=600 cpus-per-task=2"
}

test "an option that has its value, or takes none, doesn't hide the next one" {
  expect found("#SBATCH {each("--comment=x", "-oe", "--requeue", "--wait", "-H")} -t5\n")
    == "time=5"
}

test "a script that can't be understood is refused" {
  expect options("run\n#SBATCH -t 5\n") fails BadScript {
    problem: "no #SBATCH line comes before the commands",
  }

  expect options("#SBATCH --time\n") fails BadScript { problem: "--time has no value" }
  expect options("#SBATCH -J 'fit\n") fails BadScript {
    problem: "an #SBATCH line has an unclosed quote",
  }

  expect options("#SBATCH hetjob\n") fails BadScript {
    problem: "heterogeneous jobs aren't supported",
  }
}

test "an option with quotes around its name isn't passed over" {
  expect options(`#SBATCH "--ntasks"=16`) fails BadScript {
    problem: "--ntasks has a quote or a backslash in its name",
  }
}

test "wherever an option is quoted or escaped, it's found or the script is refused" {
  word = each("--ntasks=16", "-n16")
  (start, end) = (each(0..word.size), each(0..=word.size))
  if end < start { return }
  (opening, closing) = each((`"`, `"`), ("'", "'"), ("\\", ""))
  line = "#SBATCH {word[..start]}{opening}{word[start..end]}{closing}{word[end..]}"
  read = options(line) catch _ { return }
  expect read.has(:tasks)
}

table Piece | text: Str {
  directive | "\n#SBATCH"
  space     | " "
  dash      | "-"
  letter    | "t"
  name      | "--mem"
  equals    | "="
  single    | "'"
  double    | "\""
  escape    | "\\"
  comment   | "#"
}

test "no header causes a panic" (pieces: List<Piece>, rest: List<u8>) {
  _ = options(concat(["#SBATCH ", pieces.map(piece => piece.text).join(""), rest])) catch _ {
    Map()
  }
}
