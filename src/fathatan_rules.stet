// Where a fathatan counts, in the terms that the claims use. A program doesn't call any of this.

import ./alphabet { Alphabet }
import ./codes { dots_of, shape_of }
import ./fathatan { Seat }
import ./levels { Scheme }
import ./rules { Seen, Texts, origin }
import ./word_rules { WordTexts, words_of }

// It's 0 unless the table lists the fathatan as a mark.
pub spec fn fathatan_bit(alphabet: Alphabet) -> u8 {
  if alphabet.role('\u{64b}') is :mark(bit) { bit } else { 0 }
}

// Whether a letter is one of the table's, as far as a level can see.
pub spec fn is_seen_as(alphabet: Alphabet, scheme: Scheme, letter: Seen, char: Char) -> Bool {
  alphabet.role(char) is :letter(code)
    and letter.shape == shape_of(code & scheme.mask)
    and letter.dots == dots_of(code & scheme.mask)
}

// Whether a letter is the ا or ى that ends a word of two or more letters.
pub spec fn has_last_alef_at(alphabet: Alphabet, scheme: Scheme, letters: [Seen], at: Int) -> Bool {
  1 <= at < letters.size
    and not alphabet.parts_words(letters[at - 1].shape)
    and not alphabet.parts_words(letters[at].shape)
    and (at + 1 == letters.size or alphabet.parts_words(letters[at + 1].shape))
    and (is_seen_as(alphabet, scheme, letters[at], '\u{627}')
      or is_seen_as(alphabet, scheme, letters[at], '\u{649}'))
}

// Where a word's last alef has to be, for a fathatan to move from a letter.
pub spec fn alef_for(seat: Seat, from: Int) -> Int {
  if seat is :before_alef { from } else { from + 1 }
}

// The letter from which a fathatan may move to another.
pub spec fn source_for(seat: Seat, to: Int) -> Int {
  if seat is :before_alef { to + 1 } else { to - 1 }
}

// The marks that are typed on a letter, but count on the one beside it.
pub spec fn moved_from(
  alphabet: Alphabet,
  scheme: Scheme,
  seat: Seat,
  letters: [Seen],
  at: Int,
) -> u8 {
  if scheme.accepts_either_fathatan
      and has_last_alef_at(alphabet, scheme, letters, alef_for(seat, at)) {
    letters[at].vowels & fathatan_bit(alphabet)
  } else {
    0
  }
}

pub spec fn with_moves(letter: Seen, lost: u8, gained: u8) -> Seen {
  Seen { ..letter, vowels: (letter.vowels & ~lost) | gained }
}

// The letters that are marked in one reading, for those that were typed.
pub spec fn counted(alphabet: Alphabet, scheme: Scheme, seat: Seat, letters: [Seen]) -> [Seen] {
  opaque

  claim result.size == letters.size
  claim every at in 0..letters.size {
    result[at] == counted_at(alphabet, scheme, seat, letters, at)
  }

  claim if not scheme.accepts_either_fathatan or fathatan_bit(alphabet) == 0 { result == letters }

  range_list(0, letters.size).map(at => counted_at(alphabet, scheme, seat, letters, at))
}

pub spec fn counted_at(
  alphabet: Alphabet,
  scheme: Scheme,
  seat: Seat,
  letters: [Seen],
  at: Int,
) -> Seen {
  require 0 <= at < letters.size

  with_moves(
    letters[at],
    moved_from(alphabet, scheme, seat, letters, at),
    moved_from(alphabet, scheme, seat, letters, source_for(seat, at)),
  )
}

// One reading applies throughout both texts.
pub spec fn reading_of(alphabet: Alphabet, seat: Seat, typed: Texts) -> Texts {
  Texts {
    model: counted(alphabet, typed.scheme, seat, typed.model),
    answer: counted(alphabet, typed.scheme, seat, typed.answer),
    scheme: typed.scheme,
  }
}

pub spec fn word_reading_of(alphabet: Alphabet, seat: Seat, typed: Texts) -> WordTexts {
  reading = reading_of(alphabet, seat, typed)
  WordTexts {
    model: words_of(alphabet, reading.model),
    answer: words_of(alphabet, reading.answer),
    scheme: typed.scheme,
  }
}

// An answer gets the cheaper of the two readings, and a tie goes to the first. With the setting
// off, both are just the texts as they were typed.
pub spec fn cheaper_reading(alphabet: Alphabet, typed: Texts) -> Texts {
  first = reading_of(alphabet, :before_alef, typed)
  second = reading_of(alphabet, :on_alef, typed)
  if second.least_cost(origin(), second.end()) < first.least_cost(origin(), first.end()) {
    second
  } else {
    first
  }
}

pub spec fn cheaper_word_reading(alphabet: Alphabet, typed: Texts) -> WordTexts {
  first = word_reading_of(alphabet, :before_alef, typed)
  second = word_reading_of(alphabet, :on_alef, typed)
  if second.least_cost(origin()) < first.least_cost(origin()) { second } else { first }
}
