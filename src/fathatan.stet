// Lets a level accept the fathatan on either side of a word's last alef, by moving it to the same
// side in both texts.
//
// A slip at the end of a word can leave just one of the texts with a last alef, so that moving the
// fathatan parts two that were typed alike. That's why an answer is marked with each side in turn.

part proofs/fathatan/moving

import ./alphabet { Alphabet }
import ./codes { Code, difference, dots_of, shape_bits, shape_of, vowel_bits, vowels_of }
import ./fathatan_rules {
  alef_for, counted, fathatan_bit, has_last_alef_at, moved_from, source_for,
}
import ./levels { Scheme }
import ./packing { Packed }
import ./passage { Passage }
import ./rubric { Rubric }
import ./rules { seen }

const fathatan: Char = '\u{64b}'

// Where a fathatan at the end of a word counts, in one reading of the texts.
pub type Seat = before_alef | on_alef

// Returns the mistakes that `find` finds between two texts. At a level that accepts either
// fathatan, those are the mistakes of the cheaper reading, or of the first if the two tie.
pub fn in_cheaper_reading<Found: Owned>(
  rubric: Rubric,
  model: Passage,
  answer: Passage,
  cost_of: fn([Found]) -> Int,
  find: fn(Passage, Passage) -> List<Found>,
) -> List<Found> {
  if not rubric.scheme.accepts_either_fathatan { return find(model, answer) }
  first = find(seated(rubric, :before_alef, model), seated(rubric, :before_alef, answer))
  second = find(seated(rubric, :on_alef, model), seated(rubric, :on_alef, answer))
  if cost_of(second) < cost_of(first) { second } else { first }
}

// Returns a text with each fathatan at the end of a word on the letter where it counts.
fn seated(rubric: Rubric, seat: Seat, typed: Passage) -> Passage {
  proved require rubric.scheme.accepts_either_fathatan

  claim seen(result.packed, rubric.scheme)
    == counted(rubric.alphabet, rubric.scheme, seat, seen(typed.packed, rubric.scheme))
  claim result.packed.offsets == typed.packed.offsets and result.size == typed.size
  claim result.packed.codes.size == typed.packed.codes.size
    and every at, code in typed.packed.codes {
      rubric.alphabet.base(result.packed.codes[at]) == rubric.alphabet.base(code)
    }

  var passage = copy typed
  if rubric.alphabet.role(fathatan) is :mark(bit) {
    move_fathatans(rubric.alphabet, rubric.scheme, seat, bit, edit passage.packed)
  }

  passage
}

fn move_fathatans(alphabet: Alphabet, scheme: Scheme, seat: Seat, bit: u8, edit packed: Packed) {
  spec typed = seen(old packed, scheme)
  proved require scheme.accepts_either_fathatan and bit == fathatan_bit(alphabet)

  claim seen(packed, scheme) == counted(alphabet, scheme, seat, typed)
  claim packed.codes.size == typed.size and every at, code in old packed.codes {
    shape_of(packed.codes[at]) == shape_of(code) and dots_of(packed.codes[at]) == dots_of(code)
  }

  for at in 1..packed.codes.size {
    invariant are_moved_up_to(alphabet, scheme, seat, old packed, packed.codes, at)

    proof moves_are_seen(alphabet, scheme, seat, old packed, packed.codes, at)
    prove is_last_alef(alphabet, scheme, packed.codes, at)
      == has_last_alef_at(alphabet, scheme, typed, at)

    (from, to) = if seat == :before_alef { (at, at - 1) } else { (at - 1, at) }
    found = vowels_of(packed.codes[from] & scheme.mask) & bit
    prove if has_last_alef_at(alphabet, scheme, typed, at) { found == typed[from].vowels & bit }
    if found != 0 and is_last_alef(alphabet, scheme, packed.codes, at) {
      packed.move_mark(from, to, found)
    }
  }

  proof moves_are_seen(alphabet, scheme, seat, old packed, packed.codes, typed.size)
}

// Whether a letter is an alef that ends a word of two or more letters.
fn is_last_alef(alphabet: Alphabet, scheme: Scheme, letters: [Code], at: Size) -> Bool {
  is_in_word(alphabet, letters, at - 1)
    and is_in_word(alphabet, letters, at)
    and not is_in_word(alphabet, letters, at + 1)
    and (looks_like(alphabet, scheme, letters[at], 'ا')
      or looks_like(alphabet, scheme, letters[at], 'ى'))
}

fn is_in_word(alphabet: Alphabet, letters: [Code], at: Int) -> Bool {
  letters.get(at) is some(code) and not alphabet.parts_words(shape_of(code))
}

// A level that hides dots can't tell ي from ى. If a fathatan moved from just one of them, those
// hidden dots would cost two vowels.
fn looks_like(alphabet: Alphabet, scheme: Scheme, code: Code, char: Char) -> Bool {
  claim result
    == (alphabet.role(char) is :letter(letter)
      and shape_of(code & scheme.mask) == shape_of(letter & scheme.mask)
      and dots_of(code & scheme.mask) == dots_of(letter & scheme.mask))

  alphabet.role(char) is :letter(letter)
    and difference(letter, code, scheme.mask & ~vowel_bits) == 0
}
