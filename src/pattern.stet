// Patterns for job names. A * matches any text, even none, and any other byte only itself.

// Whether the pattern from `p` on matches the whole of the name from `n` on.
pub spec fn matches_from(pattern: [u8], name: [u8], p: Int, n: Int) -> Bool {
  if p < 0 or n < 0 or n > name.size { return false }
  if p >= pattern.size { return n == name.size }
  if pattern[p] == '*' {
    return matches_from(pattern, name, p + 1, n) or matches_from(pattern, name, p, n + 1)
  }

  n < name.size and name[n] == pattern[p] and matches_from(pattern, name, p + 1, n + 1)
}

// Whether a pattern matches the whole of a name.
pub fn matches(pattern: [u8], name: [u8]) -> Bool {
  claim result == matches_from(pattern, name, 0, 0)

  // After a mismatch, the latest * takes one more byte. No earlier one ever needs to.
  var p: Size = 0, n: Size = 0, star: Size? = none, star_end: Size = 0
  while p < pattern.size or n < name.size {
    if p < pattern.size and pattern[p] == '*' {
      (star, star_end) = (p, n)
      p += 1
    } else if p < pattern.size and n < name.size and pattern[p] == name[n] {
      (p, n) = (p + 1, n + 1)
    } else if star is some(at) and star_end < name.size {
      star_end += 1
      (p, n) = (at + 1, star_end)
    } else {
      return false
    }
  }

  true
}

// A pattern for the numbered copies of a job, such as align_s* for align_s40. Returns none unless
// the name starts with a letter and is one word.
pub fn for_copies(name: Str) -> Text? {
  if not (try name.get(0)).is_letter() or name.bytes.any(byte => byte.is_space()) { return none }

  var pattern = "", follows_digit = false
  for char in name.chars {
    if not char.is_digit() {
      pattern.push_char(char)
    } else if not follows_digit {
      pattern.push('*')
    }

    follows_digit = char.is_digit()
  }

  pattern
}
