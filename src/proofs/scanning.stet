// Lemmas about carrying on a scan, which several of the laws need.

part of laws

spec fn are_mark_keys(alphabet: Alphabet, keys: [Char]) -> Bool {
  every key in keys { is_mark_key(alphabet, key) }
}

spec fn expanded(alphabet: Alphabet, chars: [Char]) -> [Char] {
  claim every key: Char {
    result.has(key) == any char in chars { alphabet.keys_of(char).has(key) }
  }

  char = chars.last() else return []
  expanded(alphabet, chars[..chars.size - 1]) + alphabet.keys_of(char)
}

proof fn keys_join(alphabet: Alphabet, start: Scan, a: [Char], b: [Char]) {
  claim start.after_keys(alphabet, a + b) == start.after_keys(alphabet, a).after_keys(alphabet, b)

  if b.size > 0 { keys_join(alphabet, start, a, b[..b.size - 1]) }
}

proof fn scan_goes_on(alphabet: Alphabet, unit: Unit, a: [Char], b: [Char]) {
  claim scan_of(alphabet, a + b, unit)
    == scan_of(alphabet, a, unit).after_keys(alphabet, expanded(alphabet, b))

  if b.last() is some(char) {
    scan_goes_on(alphabet, unit, a, b[..b.size - 1])
    keys_join(
      alphabet,
      scan_of(alphabet, a, unit),
      expanded(alphabet, b[..b.size - 1]),
      alphabet.keys_of(char),
    )
  }
}
