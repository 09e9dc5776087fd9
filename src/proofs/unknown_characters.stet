// Lemmas that show that an unknown character is kept and reported.

part of laws

spec fn has_kept(scan: Scan, position: Int, char: Char) -> Bool {
  0 <= position <= scan.earlier.size
    and scan.draft(position).holds(char)
    and (scan.has_letter or (is_combining(char) and scan.earlier.is_empty()))
}

proof fn keys_drop_nothing(
  alphabet: Alphabet,
  start: Scan,
  keys: [Char],
  position: Int,
  char: Char,
) {
  require has_kept(start, position, char)

  claim has_kept(start.after_keys(alphabet, keys), position, char)

  if keys.size > 0 {
    keys_drop_nothing(alphabet, start, keys[..keys.size - 1], position, char)
  }
}

proof fn outsider_is_listed(alphabet: Alphabet, chars: [Char], at: Int) {
  require 0 <= at < chars.size and alphabet.role(chars[at]) is :unknown

  spec position = scan_of(alphabet, chars[..at + 1], :letter).earlier.size

  claim outsiders(alphabet, chars)
    .has(Outsider { char: chars[at], offset: byte_count(chars[..at]), position })
  claim has_kept(scan_of(alphabet, chars, :letter), position, chars[at])

  before = chars[..chars.size - 1]
  if at < before.size {
    outsider_is_listed(alphabet, before, at)
    keys_drop_nothing(
      alphabet,
      scan_of(alphabet, before, :letter),
      alphabet.keys_of(chars[before.size]),
      position,
      chars[at],
    )
  }
}

proof fn composing_keeps_the_rest(alphabet: Alphabet, glyph: Glyph, char: Char) {
  require glyph.holds(char)

  claim glyph.composed(alphabet).holds(char) or helps_spell(alphabet, glyph, char)
}

proof fn held_is_reported(glyphs: [Glyph], all: [Outsider], one: Outsider) {
  require all.has(one)

  claim if glyphs.get(one.position)?.holds(one.char) else true {
    reported(glyphs, all).has((one.char, one.offset))
  }
}
