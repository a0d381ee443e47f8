// Patterns for job names. A * matches any text, even none, and any other byte only itself.

// Whether the pattern from `p` on matches the whole of the name from `n` on.
pub spec fn matches_from(pattern: [u8], name: [u8], p: Int, n: Int) -> Bool {
  decreases max(pattern.size - p, 0) + max(name.size + 1 - n, 0)

  if p < 0 or n < 0 or n > name.size { return false }
  if p >= pattern.size { return n == name.size }
  if pattern[p] == '*' {
    return matches_from(pattern, name, p + 1, n) or matches_from(pattern, name, p, n + 1)
  }

  n < name.size and name[n] == pattern[p] and matches_from(pattern, name, p + 1, n + 1)
}

// Whether a pattern matches the whole of a name.
pub fn matches(pattern: [u8], name: [u8]) -> Bool {
  claim result == matches_from(pattern, name, 0, 0)

  // After a mismatch, the latest * takes one more byte. No earlier one ever needs to.
  var p: Size = 0, n: Size = 0, star: Size? = none, star_end: Size = 0
  while p < pattern.size or n < name.size {
    invariant p <= pattern.size and star_end <= n <= name.size
    invariant if star is some(at) {
      at < p
        and pattern[at] == '*'
        and has_no_star(pattern, at + 1, p)
        and n - star_end == p - at - 1
    }

    invariant matches_from(pattern, name, 0, 0)
      == (matches_from(pattern, name, p, n)
        or (star is some(at) and matches_from(pattern, name, at, star_end + 1)))

    if p < pattern.size and pattern[p] == '*' {
      prove if star is some(at) and matches_from(pattern, name, at, star_end + 1) {
        matches_from(pattern, name, p, n)
      } by {
        if star is some(at) { later_star_is_enough(pattern, name, at, star_end + 1, p, n) }
      }

      (star, star_end) = (p, n)
      p += 1
    } else if p < pattern.size and n < name.size and pattern[p] == name[n] {
      (p, n) = (p + 1, n + 1)
    } else if star is some(at) and star_end < name.size {
      star_end += 1
      (p, n) = (at + 1, star_end)
    } else {
      return false
    }
  }

  true
}

// A pattern for the numbered copies of a job, such as align_s* for align_s40. Returns none unless
// the name starts with a letter and is one word.
pub fn for_copies(name: Str) -> Text? {
  if not (try name.get(0)).is_letter() or name.bytes.any(byte => byte.is_space()) { return none }

  var pattern = "", follows_digit = false
  for char in name.chars {
    if not char.is_digit() {
      pattern.push_char(char)
    } else if not follows_digit {
      pattern.push('*')
    }

    follows_digit = char.is_digit()
  }

  pattern
}

spec fn has_no_star(pattern: [u8], start: Int, end: Int) -> Bool {
  every at in max(start, 0)..min(end, pattern.size) { pattern[at] != '*' }
}

proof fn star_takes_more(pattern: [u8], name: [u8], star: Int, n: Int, later: Int) {
  require 0 <= star < pattern.size and pattern[star] == '*' and 0 <= n <= later
  claim if matches_from(pattern, name, star, later) { matches_from(pattern, name, star, n) }
  decreases later - n

  if n < later { star_takes_more(pattern, name, star, n + 1, later) }
}

proof fn plain_bytes_take_one_each(pattern: [u8], name: [u8], p: Int, n: Int, end: Int) {
  require 0 <= p <= end <= pattern.size and has_no_star(pattern, p, end)
  claim if matches_from(pattern, name, p, n) { matches_from(pattern, name, end, n + end - p) }
  decreases end - p

  if p < end { plain_bytes_take_one_each(pattern, name, p + 1, n + 1, end) }
}

// Whatever the `earlier` star could match by taking more, the one at `p` can too.
proof fn later_star_is_enough(pattern: [u8], name: [u8], earlier: Int, from: Int, p: Int, n: Int) {
  require 0 <= earlier < p < pattern.size and pattern[earlier] == '*' and pattern[p] == '*'
  require has_no_star(pattern, earlier + 1, p) and 0 <= n <= from + p - earlier - 1
  claim if matches_from(pattern, name, earlier, from) { matches_from(pattern, name, p, n) }
  decreases name.size + 1 - from

  if from <= name.size {
    plain_bytes_take_one_each(pattern, name, earlier + 1, from, p)
    star_takes_more(pattern, name, p, n, from + p - earlier - 1)
    later_star_is_enough(pattern, name, earlier, from + 1, p, n)
  }
}
