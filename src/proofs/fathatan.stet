// Lemmas about where a fathatan counts.

import ../alphabet { Alphabet }
import ../codes { Code, dots_of, shape_bits, shape_of, vowels_of }
import ../fathatan { Seat }
import ../fathatan_rules { alef_for, counted, moved_from, source_for }
import ../levels { Scheme }
import ../packing { Packed }
import ../rules { Seen, seen }
import ../word_rules { ends_in_word, words_of }

spec fn code_with_moves(code: Code, lost: u8, gained: u8) -> Code {
  (code & ~u16(lost)) | u16(gained)
}

// What has moved from a letter, once the alefs before `done` have been dealt with.
spec fn moved_so_far(
  alphabet: Alphabet,
  scheme: Scheme,
  seat: Seat,
  typed: Packed,
  done: Int,
  at: Int,
) -> u8 {
  if alef_for(seat, at) < done {
    moved_from(alphabet, scheme, seat, seen(typed, scheme), at)
  } else {
    0
  }
}

pub spec fn are_moved_up_to(
  alphabet: Alphabet,
  scheme: Scheme,
  seat: Seat,
  typed: Packed,
  now: [Code],
  done: Int,
) -> Bool {
  now.size == typed.codes.size and every at, code in now {
    code == code_with_moves(
      typed.codes[at],
      moved_so_far(alphabet, scheme, seat, typed, done, at),
      moved_so_far(alphabet, scheme, seat, typed, done, source_for(seat, at)),
    )
  }
}

// Moving a code's marks makes just the same change to the letter that a level sees.
pub proof fn moves_are_seen(
  alphabet: Alphabet,
  scheme: Scheme,
  seat: Seat,
  typed: Packed,
  now: [Code],
  done: Int,
) {
  require are_moved_up_to(alphabet, scheme, seat, typed, now, done)

  claim every at, letter in seen(typed, scheme) {
    shape_of(now[at]) == letter.shape
      and dots_of(now[at]) == dots_of(typed.codes[at])
      and shape_of(typed.codes[at]) == letter.shape
      and shape_of(now[at] & scheme.mask) == letter.shape
      and dots_of(now[at] & scheme.mask) == letter.dots
      and vowels_of(now[at] & scheme.mask)
        == (letter.vowels & ~moved_so_far(alphabet, scheme, seat, typed, done, at))
          | moved_so_far(alphabet, scheme, seat, typed, done, source_for(seat, at))
  } by {
    moves_pass_the_mask(
      typed.codes[at],
      scheme.mask,
      moved_so_far(alphabet, scheme, seat, typed, done, at),
      moved_so_far(alphabet, scheme, seat, typed, done, source_for(seat, at)),
    )
  }
}

proof fn moves_pass_the_mask(code: Code, mask: u16, lost: u8, gained: u8) {
  require mask & shape_bits == shape_bits, gained & vowels_of(mask) == gained

  spec before = code & mask
  spec after = code_with_moves(code, lost, gained) & mask

  claim shape_of(code_with_moves(code, lost, gained)) == shape_of(before)
  claim dots_of(code_with_moves(code, lost, gained)) == dots_of(code)
    and shape_of(code) == shape_of(before)
  claim shape_of(after) == shape_of(before) and dots_of(after) == dots_of(before)
  claim vowels_of(after) == (vowels_of(before) & ~lost) | gained
}

// A fathatan never leaves its word, and no other word affects where it counts.
pub proof fn words_are_counted_apart(
  alphabet: Alphabet,
  scheme: Scheme,
  seat: Seat,
  letters: [Seen],
) {
  claim words_of(alphabet, counted(alphabet, scheme, seat, letters))
    == words_of(alphabet, letters).map(word => counted(alphabet, scheme, seat, word))

  decreases letters.size

  if letters.size > 0 {
    start = min(last_word_start(alphabet, letters), letters.size - 1)
    before = letters[..start]
    rest = letters[start..]
    prove letters == before + rest
    parts_are_counted_apart(alphabet, scheme, seat, before, rest)
    words_are_counted_apart(alphabet, scheme, seat, before)
    if ends_in_word(alphabet, letters) {
      one_more_word(alphabet, before, rest)
      one_more_word(
        alphabet,
        counted(alphabet, scheme, seat, before),
        counted(alphabet, scheme, seat, rest),
      )
    }
  }
}

// The position after the last space or punctuation.
spec fn last_word_start(alphabet: Alphabet, letters: [Seen]) -> Int {
  claim 0 <= result <= letters.size and not ends_in_word(alphabet, letters[..result])
  claim every at in result..letters.size { not alphabet.parts_words(letters[at].shape) }

  if not ends_in_word(alphabet, letters) { return letters.size }
  last_word_start(alphabet, letters[..letters.size - 1])
}

proof fn parts_are_counted_apart(
  alphabet: Alphabet,
  scheme: Scheme,
  seat: Seat,
  a: [Seen],
  b: [Seen],
) {
  require b.size > 0, not ends_in_word(alphabet, a) or alphabet.parts_words(b[0].shape)

  claim counted(alphabet, scheme, seat, a + b)
    == counted(alphabet, scheme, seat, a) + counted(alphabet, scheme, seat, b)
}

pub proof fn one_more_word(alphabet: Alphabet, before: [Seen], word: [Seen]) {
  require not ends_in_word(alphabet, before), word.size > 0
  require every letter in word { not alphabet.parts_words(letter.shape) }

  claim words_of(alphabet, before + word) == words_of(alphabet, before) + [word]

  if word.size > 1 { one_more_word(alphabet, before, word[..word.size - 1]) }
}
