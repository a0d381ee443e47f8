import glob

test "a pattern matches a whole name, and only * is special" {
  expect matches("align_s*", each("align_s", "align_s40", "align_s*", "align_sé"))
  expect not matches("align_s*", each("realign_s1", "Align_s7", "align_", ""))
  expect matches("al*_s3", "align_s_s3") and not matches("al*_s3", "align_s33")
  expect not matches("ab*ba", "aba")

  literal = each("a?", "a[12]", "a.", "a\\1", "a")
  expect matches(literal, literal) and not matches(literal, "a1")
}

// Every text of up to `size` of these letters.
fn texts(letters: Str, size: Int) -> List<Text> {
  if size == 0 { return [""] }
  var found: List<Text> = [""]
  for rest in texts(letters, size - 1) {
    for letter in letters.chars { found.push("{letter}{rest}") }
  }

  found
}

test "every short pattern matches what a glob does" {
  names = texts("ab*", 5)
  for pattern in texts("ab*", 5) {
    for name in names {
      expect matches(pattern, name) == glob.matches_wildcard(pattern, name)
    }
  }
}

test "many stars don't make matching slow" {
  expect not matches("{"*a".repeat(200)}b", "a".repeat(1000))
}

test "the pattern for a job's copies has a * for each stretch of digits" {
  expect for_copies("align_s40") == "align_s*"
  expect for_copies("R2d22é_7.sh") == "R*d*é_*.sh"
  expect for_copies("fit") == "fit" and for_copies("a٣") == "a٣"
  expect for_copies(each("", "40_align", "_a1", "#a1", "é1", "run 1", "run\t1")) is none
}
