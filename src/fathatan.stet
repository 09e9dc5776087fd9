// Lets a level accept the fathatan on either side of a word's last alef, by moving it to the letter
// before in both texts.

import ./alphabet { Alphabet }
import ./codes { Code, difference, dots_of, shape_of, vowel_bits, vowels_of }
import ./fathatan_rules { counted, counted_at, fathatan_bit, has_last_alef_at, moved_from }
import ./levels { Scheme }
import ./packing { Packed, Unit, pack }
import ./proofs/fathatan as moving { are_moved_up_to, moves_are_seen }
import ./rules { seen, seen_at }

const fathatan: Char = '\u{64b}'

// Packs a text with each mark on the letter where a level counts it.
pub fn pack_for(alphabet: Alphabet, scheme: Scheme, text: Str, unit: Unit = :letter) -> Packed {
  spec typed = pack(alphabet, text, unit)

  claim seen(result, scheme) == counted(alphabet, scheme, seen(typed, scheme))
  claim result.codes.size == typed.codes.size
  claim result.offsets == typed.offsets and result.unknown == typed.unknown
  claim scheme.accepts_either_fathatan or identical(result, typed)

  var packed = pack(alphabet, text, unit)
  if scheme.accepts_either_fathatan and alphabet.role(fathatan) is :mark(bit) {
    move_fathatans(alphabet, scheme, bit, edit packed)
  }

  packed
}

fn move_fathatans(alphabet: Alphabet, scheme: Scheme, bit: u8, edit packed: Packed) {
  spec typed = seen(old packed, scheme)
  proved require scheme.accepts_either_fathatan and bit == fathatan_bit(alphabet)

  claim seen(packed, scheme) == counted(alphabet, scheme, typed)

  for at in 1..packed.codes.size {
    invariant are_moved_up_to(alphabet, scheme, old packed, packed.codes, at)

    proof moves_are_seen(alphabet, scheme, old packed, packed.codes, at)
    prove is_last_alef(alphabet, scheme, packed.codes, at)
      == has_last_alef_at(alphabet, scheme, typed, at)

    found = vowels_of(packed.codes[at] & scheme.mask) & bit
    prove found == typed[at].vowels & bit
    if found != 0 and is_last_alef(alphabet, scheme, packed.codes, at) {
      packed.move_mark_back(at, found)
    }
  }

  proof moves_are_seen(alphabet, scheme, old packed, packed.codes, typed.size)
  prove every at in 0..typed.size {
    seen_at(packed, scheme, at) == counted_at(alphabet, scheme, typed, at)
  }
}

// Whether a letter is an alef that ends a word of two or more letters.
fn is_last_alef(alphabet: Alphabet, scheme: Scheme, letters: [Code], at: Size) -> Bool {
  is_in_word(alphabet, letters, at - 1)
    and is_in_word(alphabet, letters, at)
    and not is_in_word(alphabet, letters, at + 1)
    and (looks_like(alphabet, scheme, letters[at], 'ا')
      or looks_like(alphabet, scheme, letters[at], 'ى'))
}

fn is_in_word(alphabet: Alphabet, letters: [Code], at: Int) -> Bool {
  letters.get(at) is some(code) and not alphabet.parts_words(shape_of(code))
}

// A level that hides dots can't tell ي from ى. If a fathatan moved from just one of them, those
// hidden dots would cost two vowels.
fn looks_like(alphabet: Alphabet, scheme: Scheme, code: Code, char: Char) -> Bool {
  claim result
    == (alphabet.role(char) is :letter(letter)
      and shape_of(code & scheme.mask) == shape_of(letter & scheme.mask)
      and dots_of(code & scheme.mask) == dots_of(letter & scheme.mask))

  alphabet.role(char) is :letter(letter)
    and difference(letter, code, scheme.mask & ~vowel_bits) == 0
}
