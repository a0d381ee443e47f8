import ./fixtures { finished }

test "like lines add up, and a word that starts with # begins a comment" {
  source = "#JOBTRIM like a* b#1  # not c\n#SBATCH -t 5\n\n#JOBTRIM\tlike\t'd e' #f g\r\n"
  expect read(source).patterns == ["a*", "b#1", "'d", "e'"]
}

test "the last since counts" {
  expect read("#JOBTRIM since 2026-12-20\n#JOBTRIM since 2026-12-01 # fixed\n").since
    == Date { year: 2026, month: 12, day: 1 }
}

test "anything but one real date after since refuses the script, even if another line follows" {
  value = each("", "2026-02-30", "2026-12-1", "2026-12-01T10:00:00", "2026-12-01 2026-12-02", "now")
  expect read("#JOBTRIM since {value}\n#JOBTRIM since 2026-12-01\n") fails BadScript {
    problem: "#JOBTRIM since needs one date, as YYYY-MM-DD",
  }
}

test "skip lines add up, and cover an array's tasks, but never a success" {
  selection = read("#JOBTRIM skip 420 431_7  # 5 hung\n#JOBTRIM skip 44 {"9".repeat(30)}\n")
  failed = Run { ..finished(1, 1), succeeded: false }
  id = each("420", "420_7", "431_7", "44")
  expect selection.sets_aside(Run { ..failed, id })
  expect not selection.sets_aside(Run { ..failed, id, succeeded: true })
  expect not selection.sets_aside(Run {
    ..failed,
    id: each("42", "4200", "431", "431_70", "5", "9_44"),
  })
}

test "a bad job number refuses the script" {
  word = each("700,710", "hung", "-7", "+7", "7_", "_7", "7_1_2", "7.batch", "7_[1-3]", "7*", "7#x")
  expect read("#JOBTRIM skip 1 {word}\n") fails BadScript {
    problem: "#JOBTRIM skip has a bad job number, \"{word}\"",
  }
}

test "a line only counts where an #SBATCH line would" {
  before = each("# JOBTRIM", " #JOBTRIM", "##JOBTRIM", "#jobtrim", "#JOBTRIMMED", "run\n#JOBTRIM")
  expect read("{before} {each("like a", "nonsense")}\n") == Selection {}
}

test "a line that can't be understood refuses the script" {
  for (words, problem) in [
    ("", "has no keyword"),
    ("# like a", "has no keyword"),
    ("ignore 700", "has an unknown keyword, \"ignore\""),
    ("Like a", "has an unknown keyword, \"Like\""),
    ("like  # nothing", "like has no value"),
    ("skip", "skip has no value"),
  ] {
    expect read("#JOBTRIM {words}\n#JOBTRIM like a\n") fails BadScript {
      problem: "#JOBTRIM {problem}",
    }
  }
}

test "no line causes a panic" (rest: List<u8>) {
  _ = read(concat(["#JOBTRIM", each("", " ", " like ", " since ", " skip "), rest])) catch _ {
    Selection {}
  }
}
