// Lemmas that show that ignored characters between letters leave no trace.

part of laws

// Whether two scans differ at most in whether the next mark would be typed on its letter.
spec fn have_same_letters(a: Scan, b: Scan) -> Bool {
  a == Scan { ..b, is_on_letter: a.is_on_letter }
}

proof fn padding_adds_no_letter(alphabet: Alphabet, unit: Unit, before: [Char], added: [Char]) {
  require every char in added { alphabet.role(char) is :ignored }

  claim have_same_letters(scan_of(alphabet, before, unit), scan_of(alphabet, before + added, unit))

  if added.size > 0 {
    padding_adds_no_letter(alphabet, unit, before, added[..added.size - 1])
  }
}

proof fn scans_meet(alphabet: Alphabet, a: Scan, b: Scan, keys: [Char]) {
  require have_same_letters(a, b)
  require every key in keys { alphabet.role(key) is :letter(_) | :mark(_) }

  claim have_same_letters(a.after_keys(alphabet, keys), b.after_keys(alphabet, keys))
  claim are_mark_keys(alphabet, keys)
    or a.after_keys(alphabet, keys) == b.after_keys(alphabet, keys)

  if keys.size > 0 { scans_meet(alphabet, a, b, keys[..keys.size - 1]) }
}

proof fn padding_scans_alike(
  alphabet: Alphabet,
  unit: Unit,
  before: [Char],
  added: [Char],
  after: [Char],
) {
  require every char in added { alphabet.role(char) is :ignored }
  require after.is_empty() or not (is_mark(alphabet, after[0]) or is_combining(after[0]))

  spec plain = scan_of(alphabet, before + after, unit)
  spec padded = scan_of(alphabet, before + added + after, unit)

  claim have_same_letters(plain, padded) and (after.is_empty() or plain == padded)

  padding_adds_no_letter(alphabet, unit, before, added)
  if after.size > 1 {
    padding_scans_alike(alphabet, unit, before, added, after[..after.size - 1])
  } else if after.size == 1 and alphabet.role(after[0]) is :alias {
    scans_meet(
      alphabet,
      scan_of(alphabet, before, unit),
      scan_of(alphabet, before + added, unit),
      alphabet.keys_of(after[0]),
    )
  }
}
