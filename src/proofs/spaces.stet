// Lemmas that show that, by word, nothing reaches across a space.

part of laws

// What a level sees of some characters that are read by word.
spec fn letters_in(alphabet: Alphabet, scheme: Scheme, chars: [Char]) -> [Seen] {
  scan_of(alphabet, chars, :word).glyphs(alphabet).map(glyph => seen_glyph(scheme, glyph))
}

spec fn words_in(alphabet: Alphabet, scheme: Scheme, chars: [Char]) -> [List<Seen>] {
  opaque

  words_of(alphabet, letters_in(alphabet, scheme, chars))
}

proof fn packed_words_are_read(alphabet: Alphabet, scheme: Scheme, chars: [Char], packed: Packed) {
  require packed.spells(scan_of(alphabet, chars, :word).glyphs(alphabet))

  claim words_of(alphabet, seen(packed, scheme)) == words_in(alphabet, scheme, chars)

  prove seen(packed, scheme) == letters_in(alphabet, scheme, chars)
}

spec fn space_glyph() -> Glyph { Glyph { code: code_of(space_shape, 0, 0) } }

// The scan of two texts with a space between them, given that of each by itself.
spec fn spaced(first: Scan, second: Scan) -> Scan {
  if not first.has_letter { return second }
  if not second.has_letter {
    return Scan { ..first, is_after_space: true, is_on_letter: false }
  }

  Scan { ..second, earlier: first.earlier + [first.last, space_glyph()] + second.earlier }
}

proof fn nothing_comes_before_a_letter(alphabet: Alphabet, keys: [Char]) {
  spec scan = Scan { unit: :word }.after_keys(alphabet, keys)

  claim scan.has_letter or scan == Scan { unit: :word }

  if keys.size > 0 {
    nothing_comes_before_a_letter(alphabet, keys[..keys.size - 1])
  }
}

proof fn a_key_stays_past_a_space(alphabet: Alphabet, first: Scan, second: Scan, key: Char) {
  require first.unit is :word and second.unit is :word
  require second.has_letter or second == Scan { unit: :word }

  claim spaced(first, second).after_key(alphabet, key)
    == spaced(first, second.after_key(alphabet, key))
}

proof fn keys_stay_past_a_space(alphabet: Alphabet, first: Scan, keys: [Char]) {
  require first.unit is :word

  spec start = Scan { unit: :word }

  claim spaced(first, start).after_keys(alphabet, keys)
    == spaced(first, start.after_keys(alphabet, keys))

  if keys.last() is some(key) {
    done = keys[..keys.size - 1]
    keys_stay_past_a_space(alphabet, first, done)
    nothing_comes_before_a_letter(alphabet, done)
    a_key_stays_past_a_space(alphabet, first, start.after_keys(alphabet, done), key)
  }
}

proof fn a_space_parts_scans(alphabet: Alphabet, a: [Char], space: Char, b: [Char]) {
  require alphabet.role(space) is :space

  spec first = scan_of(alphabet, a, :word)

  claim scan_of(alphabet, a + [space] + b, :word) == spaced(first, scan_of(alphabet, b, :word))

  scan_goes_on(alphabet, :word, [], a)
  nothing_comes_before_a_letter(alphabet, expanded(alphabet, a))
  prove scan_of(alphabet, a + [space], :word) == first.after_key(alphabet, space)
  prove scan_of(alphabet, a + [space], :word) == spaced(first, Scan { unit: :word })

  // The keys after the space are read just as they would be at the start of a text.
  scan_goes_on(alphabet, :word, a + [space], b)
  scan_goes_on(alphabet, :word, [], b)
  keys_stay_past_a_space(alphabet, first, expanded(alphabet, b))
}

proof fn a_space_parts_glyphs(alphabet: Alphabet, first: Scan, second: Scan) {
  claim spaced(first, second).glyphs(alphabet)
    == if first.has_letter and second.has_letter {
      first.glyphs(alphabet) + [space_glyph()] + second.glyphs(alphabet)
    } else {
      first.glyphs(alphabet) + second.glyphs(alphabet)
    }
}

// The words of a text are those before any of its spaces, and those after, each read by themselves.
proof fn a_space_parts_words(
  alphabet: Alphabet,
  scheme: Scheme,
  a: [Char],
  space: Char,
  b: [Char],
) {
  require alphabet.role(space) is :space

  claim words_in(alphabet, scheme, a + [space] + b)
    == words_in(alphabet, scheme, a) + words_in(alphabet, scheme, b)

  a_space_parts_scans(alphabet, a, space, b)
  a_space_parts_glyphs(alphabet, scan_of(alphabet, a, :word), scan_of(alphabet, b, :word))
  first = letters_in(alphabet, scheme, a)
  second = letters_in(alphabet, scheme, b)
  between = seen_glyph(scheme, space_glyph())
  whole = letters_in(alphabet, scheme, a + [space] + b)
  if not first.is_empty() and not second.is_empty() {
    prove whole == first + [between] + second
    words_are_parted(alphabet, first, between, second)
  }
}

// So a word that has a space or an end of the text on each side is read by itself.
proof fn a_word_is_read_alone(
  alphabet: Alphabet,
  scheme: Scheme,
  before: [Char],
  word: [Char],
  after: [Char],
) {
  require before.is_empty() or alphabet.role(before[before.size - 1]) is :space
  require after.is_empty() or alphabet.role(after[0]) is :space

  spec earlier = words_in(alphabet, scheme, before[..max(before.size - 1, 0)])
  spec later = words_in(alphabet, scheme, after[min(after.size, 1)..])

  claim words_in(alphabet, scheme, before + word + after)
    == earlier + words_in(alphabet, scheme, word) + later

  prove words_in(alphabet, scheme, before + word) == earlier + words_in(alphabet, scheme, word) by {
    if before.last() is some(space) {
      a_space_parts_words(alphabet, scheme, before[..before.size - 1], space, word)
    }
  }

  if after.first() is some(space) {
    a_space_parts_words(alphabet, scheme, before + word, space, after[1..])
  }
}

proof fn unbroken_is_one_word(alphabet: Alphabet, scheme: Scheme, chars: [Char]) {
  require is_unbroken(alphabet, chars)

  claim words_in(alphabet, scheme, chars).size <= 1

  letters = letters_in(alphabet, scheme, chars)
  if letters.size > 0 { one_more_word(alphabet, [], letters) }
}

// Returns the change to a text's words that comes of typing one of them in another way.
spec fn Respelling.in_words(self, alphabet: Alphabet, scheme: Scheme) -> WordChange {
  WordChange {
    at: words_in(alphabet, scheme, @before[..max(@before.size - 1, 0)]).size,
    removed: words_in(alphabet, scheme, @word).size,
    added: words_in(alphabet, scheme, @retyped).size,
  }
}

proof fn respelling_changes_one_word(
  alphabet: Alphabet,
  scheme: Scheme,
  a: Str,
  b: Str,
  change: Respelling,
) {
  require change.turns(alphabet, a, b)

  claim change.in_words(alphabet, scheme)
    .turns(words_in(alphabet, scheme, a.char_list()), words_in(alphabet, scheme, b.char_list()))

  a_word_is_read_alone(alphabet, scheme, change.before, change.word, change.after)
  a_word_is_read_alone(alphabet, scheme, change.before, change.retyped, change.after)
  unbroken_is_one_word(alphabet, scheme, change.word)
  unbroken_is_one_word(alphabet, scheme, change.retyped)
}
