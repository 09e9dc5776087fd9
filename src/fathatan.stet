// Lets a level accept the fathatan on either side of a word's last alef, by moving it to the letter
// before in both texts.

import ./alphabet { Alphabet }
import ./codes { Code, difference, shape_of, vowel_bits, vowels_of }
import ./levels { Scheme }
import ./packing { Packed, pack }

const fathatan: Char = '\u{64b}'

// Packs a text with each mark on the letter where a level counts it.
pub fn pack_for(alphabet: Alphabet, scheme: Scheme, text: Str) -> Packed {
  var packed = pack(alphabet, text)
  if not scheme.accepts_either_fathatan { return packed }
  :mark(bit) = alphabet.role(fathatan) else return packed
  for at in 1..packed.codes.size {
    if vowels_of(packed.codes[at]) & bit != 0 and is_last_alef(alphabet, scheme, packed.codes, at) {
      packed.move_mark_back(at, bit)
    }
  }

  packed
}

// Whether a letter is an alef that ends a word of two or more letters.
fn is_last_alef(alphabet: Alphabet, scheme: Scheme, letters: [Code], at: Size) -> Bool {
  is_in_word(alphabet, letters, at - 1)
    and is_in_word(alphabet, letters, at)
    and not is_in_word(alphabet, letters, at + 1)
    and (looks_like(alphabet, scheme, letters[at], 'ا')
      or looks_like(alphabet, scheme, letters[at], 'ى'))
}

fn is_in_word(alphabet: Alphabet, letters: [Code], at: Int) -> Bool {
  letters.get(at) is some(code) and not alphabet.parts_words(shape_of(code))
}

// A level that hides dots can't tell ي from ى. If a fathatan moved from just one of them, those
// hidden dots would cost two vowels.
fn looks_like(alphabet: Alphabet, scheme: Scheme, code: Code, char: Char) -> Bool {
  alphabet.role(char) is :letter(letter)
    and difference(letter, code, scheme.mask & ~vowel_bits) == 0
}
