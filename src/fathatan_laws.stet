// The rules for the fathatan, proved of whole texts. A program doesn't call any of this.

part of laws

// Whether a letter has the shape and the dots of one of the table's.
pub spec fn is_letter(alphabet: Alphabet, glyph: Glyph, char: Char) -> Bool {
  alphabet.role(char) is :letter(code)
    and shape_of(glyph.code) == shape_of(code)
    and dots_of(glyph.code) == dots_of(code)
}

// Whether a word of two or more letters ends at a position, in ا or ى.
pub spec fn ends_in_alef(alphabet: Alphabet, letters: [Glyph], at: Int) -> Bool {
  1 <= at < letters.size
    and (is_letter(alphabet, letters[at], 'ا') or is_letter(alphabet, letters[at], 'ى'))
    and not alphabet.parts_words(shape_of(letters[at - 1].code))
    and not alphabet.parts_words(shape_of(letters[at].code))
    and (at + 1 == letters.size or alphabet.parts_words(shape_of(letters[at + 1].code)))
}

// Whether two texts differ only in which of the two places have the fathatan, in any of their
// words.
pub spec fn differ_in_place(alphabet: Alphabet, a: [Glyph], b: [Glyph]) -> Bool {
  bit = u16(fathatan_bit(alphabet))
  a.size == b.size and every at in 0..a.size {
    a[at].base == b[at].base
      and a[at].marks == b[at].marks
      and a[at].code | bit == b[at].code | bit
      and if ends_in_alef(alphabet, a, at) {
        (a[at - 1].code | a[at].code) & bit == (b[at - 1].code | b[at].code) & bit
      } else {
        ends_in_alef(alphabet, a, at + 1) or a[at].code == b[at].code
      }
  }
}

// With the setting on, which of the two places I chose for the fathatan never changes my score, and
// nor does which my teacher chose.
pub proof fn fathatan_place_never_changes_a_score(
  alphabet: Alphabet,
  level: Level,
  unit: Unit,
  a: Str,
  b: Str,
  other: Str,
) {
  spec letters = scan_of(alphabet, a.char_list(), unit).glyphs(alphabet)
  spec others = scan_of(alphabet, b.char_list(), unit).glyphs(alphabet)

  require level.accepts_either_fathatan and differ_in_place(alphabet, letters, others)

  claim if score(alphabet, level, unit, other, a) returns first
      and score(alphabet, level, unit, other, b) returns second {
    first == second
  }

  claim if score(alphabet, level, unit, a, other) returns first
      and score(alphabet, level, unit, b, other) returns second {
    first == second
  }

  if Scheme(level, alphabet) returns scheme
      and pack(alphabet, a, unit) returns first
      and pack(alphabet, b, unit) returns second {
    places_count_alike(
      alphabet,
      scheme,
      :before_alef,
      letters,
      others,
      seen(first, scheme),
      seen(second, scheme),
    )
    places_count_alike(
      alphabet,
      scheme,
      :on_alef,
      letters,
      others,
      seen(first, scheme),
      seen(second, scheme),
    )
  }
}

fn gets_full_marks(alphabet: Alphabet, level: Level, model: Str, answer: Str) -> Bool {
  claim if succeeds and Scheme(level, alphabet) returns scheme {
    texts =
      cheaper_reading(alphabet, texts_of(pack(alphabet, model), pack(alphabet, answer), scheme))
    result == (texts.model == texts.answer)
  }

  marked = Dictation(alphabet, model, level).mark(answer)
  marked.score == marked.out_of
}

fn gets_full_marks_by_word(alphabet: Alphabet, level: Level, model: Str, answer: Str) -> Bool {
  claim if succeeds and Scheme(level, alphabet) returns scheme {
    typed = texts_of(pack(alphabet, model, :word), pack(alphabet, answer, :word), scheme)
    texts = cheaper_word_reading(alphabet, typed)
    result == (texts.model == texts.answer)
  }

  marked = WordDictation(alphabet, model, level).mark(answer)
  marked.score == marked.out_of
}

// Whether there's a letter at a position, with a fathatan that the level checks.
pub spec fn has_fathatan(alphabet: Alphabet, letters: [Seen], at: Int) -> Bool {
  0 <= at < letters.size and letters[at].vowels & fathatan_bit(alphabet) != 0
}

// Whether each fathatan at a last alef is in one of the two places, and none is in the other.
pub spec fn keeps_to(alphabet: Alphabet, scheme: Scheme, seat: Seat, letters: [Seen]) -> Bool {
  every at in 0..letters.size {
    if has_last_alef_at(alphabet, scheme, letters, at) {
      not has_fathatan(alphabet, letters, if seat is :before_alef { at } else { at - 1 })
    }
  }
}

// If my teacher and I keep to the same one of the two places, accepting either never lowers my
// score, whatever slips I make.
pub proof fn accepting_either_never_lowers_a_score(
  alphabet: Alphabet,
  level: Level,
  unit: Unit,
  model: Str,
  answer: Str,
  seat: Seat,
) {
  require level.accepts_either_fathatan

  spec strict = Level { ..level, accepts_either_fathatan: false }

  claim if Scheme(level, alphabet) returns scheme
      and keeps_to(alphabet, scheme, seat, seen(pack(alphabet, model, unit), scheme))
      and keeps_to(alphabet, scheme, seat, seen(pack(alphabet, answer, unit), scheme))
      and score(alphabet, strict, unit, model, answer) returns without
      and score(alphabet, level, unit, model, answer) returns accepted {
    accepted >= without
  }

  if Scheme(level, alphabet) returns on and Scheme(strict, alphabet) returns off {
    levels_charge_alike(alphabet, level, on, off)
    if pack(alphabet, model, unit) returns first and pack(alphabet, answer, unit) returns second {
      one_reading_is_as_typed(
        alphabet,
        seat,
        texts_of(first, second, on),
        texts_of(first, second, off),
      )
    }
  }
}

// If the model has a fathatan that my level checks, and I typed none on that letter or beside it, I
// don't get full marks.
pub proof fn a_missing_fathatan_is_a_mistake(
  alphabet: Alphabet,
  level: Level,
  model: Str,
  answer: Str,
  at: Int,
) {
  claim if Scheme(level, alphabet) returns scheme
      and has_fathatan(alphabet, seen(pack(alphabet, model), scheme), at)
      and not has_fathatan(alphabet, seen(pack(alphabet, answer), scheme), at - 1)
      and not has_fathatan(alphabet, seen(pack(alphabet, answer), scheme), at)
      and not has_fathatan(alphabet, seen(pack(alphabet, answer), scheme), at + 1)
      and gets_full_marks(alphabet, level, model, answer) returns is_full {
    not is_full
  }

  if Scheme(level, alphabet) returns scheme
      and pack(alphabet, model) returns expected
      and pack(alphabet, answer) returns written {
    fathatan_stays_near(
      alphabet,
      scheme,
      :before_alef,
      seen(expected, scheme),
      seen(written, scheme),
      at,
    )
    fathatan_stays_near(
      alphabet,
      scheme,
      :on_alef,
      seen(expected, scheme),
      seen(written, scheme),
      at,
    )
  }
}

// Nor do I by word, if I typed none in that word.
pub proof fn a_missing_fathatan_is_a_mistake_by_word(
  alphabet: Alphabet,
  level: Level,
  model: Str,
  answer: Str,
  word: Int,
  at: Int,
) {
  claim if Scheme(level, alphabet) returns scheme
      and words_of(alphabet, seen(pack(alphabet, model, :word), scheme)).get(word) is some(expected)
      and words_of(alphabet, seen(pack(alphabet, answer, :word), scheme)).get(word) is some(written)
      and has_fathatan(alphabet, expected, at)
      and (every i in 0..written.size { not has_fathatan(alphabet, written, i) })
      and gets_full_marks_by_word(alphabet, level, model, answer) returns is_full {
    not is_full
  }

  if Scheme(level, alphabet) returns scheme
      and pack(alphabet, model, :word) returns first
      and pack(alphabet, answer, :word) returns second
      and words_of(alphabet, seen(first, scheme)).get(word) is some(expected)
      and words_of(alphabet, seen(second, scheme)).get(word) is some(written) {
    words_are_counted_apart(alphabet, scheme, :before_alef, seen(first, scheme))
    words_are_counted_apart(alphabet, scheme, :on_alef, seen(first, scheme))
    words_are_counted_apart(alphabet, scheme, :before_alef, seen(second, scheme))
    words_are_counted_apart(alphabet, scheme, :on_alef, seen(second, scheme))
    fathatan_stays_near(alphabet, scheme, :before_alef, expected, written, at)
    fathatan_stays_near(alphabet, scheme, :on_alef, expected, written, at)
  }
}
