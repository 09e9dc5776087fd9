// Lemmas that show that the order of marks leaves no trace.

part of laws

spec fn bit_of(alphabet: Alphabet, key: Char) -> u16 {
  if alphabet.role(key) is :mark(bit) { u16(bit) } else { 0 }
}

proof fn bits_swap(code: u16, a: u16, b: u16) {
  claim (code | a) | b == (code | b) | a and (code | a) | a == code | a
}

proof fn chars_swap(marks: [Char], a: Char, b: Char) {
  require is_rising(marks)

  claim with_char(with_char(marks, a), b) == with_char(with_char(marks, b), a)
  claim with_char(with_char(marks, a), a) == with_char(marks, a)

  same_members_sorted(
    with_char(with_char(marks, a), b),
    with_char(with_char(marks, b), a),
    (x, y) => x < y,
  )
}

proof fn two_marks_swap(alphabet: Alphabet, start: Scan, a: Char, b: Char) {
  require start.is_tidy(), is_mark_key(alphabet, a), is_mark_key(alphabet, b)

  claim start.after_key(alphabet, a).after_key(alphabet, b)
    == start.after_key(alphabet, b).after_key(alphabet, a)
  claim start.after_key(alphabet, a).after_key(alphabet, a) == start.after_key(alphabet, a)

  bits_swap(start.last.code, bit_of(alphabet, a), bit_of(alphabet, b))
  chars_swap(start.last.marks, a, b)
  chars_swap(start.last.loose, a, b)
}

proof fn a_mark_moves(alphabet: Alphabet, start: Scan, keys: [Char], key: Char) {
  require start.is_tidy(), are_mark_keys(alphabet, keys), is_mark_key(alphabet, key)

  spec moved = start.after_keys(alphabet, keys).after_key(alphabet, key)

  claim moved == start.after_key(alphabet, key).after_keys(alphabet, keys)
  claim if keys.has(key) { moved == start.after_keys(alphabet, keys) }

  if keys.last() is some(last) {
    a_mark_moves(alphabet, start, keys[..keys.size - 1], key)
    two_marks_swap(alphabet, start.after_keys(alphabet, keys[..keys.size - 1]), last, key)
  }
}

proof fn runs_of_marks_swap(alphabet: Alphabet, start: Scan, a: [Char], b: [Char]) {
  require start.is_tidy(), are_mark_keys(alphabet, a), are_mark_keys(alphabet, b)

  spec both = start.after_keys(alphabet, a).after_keys(alphabet, b)

  claim both == start.after_keys(alphabet, b).after_keys(alphabet, a)
  claim if every key in b { a.has(key) } { both == start.after_keys(alphabet, a) }

  if b.last() is some(last) {
    runs_of_marks_swap(alphabet, start, a, b[..b.size - 1])
    a_mark_moves(alphabet, start.after_keys(alphabet, b[..b.size - 1]), a, last)
  }
}

proof fn retyping_scans_alike(
  alphabet: Alphabet,
  unit: Unit,
  before: [Char],
  a: [Char],
  b: [Char],
  after: [Char],
) {
  require every mark in a { is_mark(alphabet, mark) and b.has(mark) }
  require every mark in b { a.has(mark) }

  claim scan_of(alphabet, before + a + after, unit) == scan_of(alphabet, before + b + after, unit)

  runs_of_marks_swap(
    alphabet,
    scan_of(alphabet, before, unit),
    expanded(alphabet, a),
    expanded(alphabet, b),
  )
  runs_of_marks_swap(
    alphabet,
    scan_of(alphabet, before, unit),
    expanded(alphabet, b),
    expanded(alphabet, a),
  )

  // Both texts are read alike up to the end of the marks.
  scan_goes_on(alphabet, unit, before, a)
  scan_goes_on(alphabet, unit, before, b)

  // So they're read alike from there on.
  scan_goes_on(alphabet, unit, before + a, after)
  scan_goes_on(alphabet, unit, before + b, after)  // The same step, for the other text.
}
