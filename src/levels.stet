// What a level looks at, and what it charges.

import ./alphabet { Alphabet }
import ./codes { Code, Kind, classify, difference, dots_bits, has_bit, shape_bits, vowel_bits }

// To make a kind of mistake free, hide it.
pub type Cost = u8 where it >= 1

// `only` takes the table's names for marks, and `only([])` hides them all. Marks that are missing
// from the table count only under `all`.
pub type Vowels = all | only(List<Text>)

pub data Level {
  // For a letter or a space that's missing, extra or of the wrong shape.
  letter_cost: Cost = 4,
  dots_cost: Cost = 2,
  vowel_cost: Cost = 1,
  checks_dots: Bool = true,
  vowels: Vowels = :all,
  // Whether a fathatan may be on either the ا or ى that ends a word, or the letter before.
  accepts_either_fathatan: Bool = false,
}

pub data NoSuchMark { name: Text }

NoSuchMark is Shown {
  fn text(self) -> Text {
    "the level checks \"{@name}\", but the table has no mark of that name"
  }
}

// A level, as it applies to the codes of one table.
pub data Scheme {
  mask: u16,
  checks_unknown_marks: Bool,
  accepts_either_fathatan: Bool,
  letter_cost: Cost,
  dots_cost: Cost,
  vowel_cost: Cost,
} where mask & shape_bits == shape_bits

internal spec fn Vowels.checks(self, mark_name: Str) -> Bool {
  :only(names) = self else return true
  any name in names { name == mark_name }
}

// A table's marks have the bits of a code's vowels, in order.
internal spec fn Vowels.checks_bit(self, alphabet: Alphabet, at: Int) -> Bool {
  if alphabet.marks.get(at) is some(mark) { @checks(mark.name) } else { self is :all }
}

pub fn Scheme.new(level: Level, alphabet: Alphabet) -> Scheme fails NoSuchMark {
  // A level is refused just when it names a mark that the table lacks.
  claim fails
    == (level.vowels is :only(names) and any name in names {
      every mark in alphabet.marks { mark.name != name }
    })

  // The mask shows each of the table's marks just when the level checks it.
  claim if succeeds {
    every mark in alphabet.marks {
      alphabet.role(mark.char) is :mark(bit)
        and (result.mask & u16(bit) != 0) == level.vowels.checks(mark.name)
    }
  }

  claim if succeeds {
    every at in 0..8 {
      has_bit(codes.vowels_of(result.mask), at) == level.vowels.checks_bit(alphabet, at)
    }
  }

  claim if succeeds {
    result.mask & shape_bits == shape_bits
      and result.mask & dots_bits == (if level.checks_dots { dots_bits } else { 0 })
      and result.checks_unknown_marks == (level.vowels is :all)
      and result.accepts_either_fathatan == level.accepts_either_fathatan
      and result.letter_cost == level.letter_cost
      and result.dots_cost == level.dots_cost
      and result.vowel_cost == level.vowel_cost
  }

  Scheme {
    mask: mask_of(level.checks_dots, checked_marks(level.vowels, alphabet)),
    checks_unknown_marks: level.vowels is :all,
    accepts_either_fathatan: level.accepts_either_fathatan,
    letter_cost: level.letter_cost,
    dots_cost: level.dots_cost,
    vowel_cost: level.vowel_cost,
  }
}

fn checked_marks(vowels: Vowels, alphabet: Alphabet) -> u8 fails NoSuchMark {
  claim if succeeds {
    every at in 0..8 { has_bit(result, at) == vowels.checks_bit(alphabet, at) }
  }

  :only(names) = vowels else return u8(vowel_bits)
  var bits: u8 = 0
  for done, name in names {
    invariant every at in 0..8 {
      has_bit(bits, at)
        == (at < alphabet.marks.size
          and any earlier in names[..done] { earlier == alphabet.marks[at].name })
    }

    bits |= alphabet.mark_bit(name) else fail NoSuchMark { name }
  }

  bits
}

fn mask_of(checks_dots: Bool, marks: u8) -> u16 {
  shape_bits | (if checks_dots { dots_bits } else { 0 }) | u16(marks)
}

pub fn Scheme.cost(self, kind: Kind) -> Cost {
  // Trying a letter never costs more than leaving it out.
  claim result <= @letter_cost
  claim if kind is :shape | :missing | :extra { result == @letter_cost }
  claim if kind is :dots { result == min(@dots_cost, @letter_cost) }
  claim if kind is :vowels { result == min(@vowel_cost, @letter_cost) }
  claim if kind is :dots_and_vowels { result == min(@dots_cost + @vowel_cost, @letter_cost) }

  full_cost: Int = match kind {
    :shape | :missing | :extra => @letter_cost
    :dots => @dots_cost
    :vowels => @vowel_cost
    :dots_and_vowels => Int(@dots_cost) + @vowel_cost
  }

  Cost(min(full_cost, Int(@letter_cost)))
}

// The XOR and the mask find just what a teacher would, by looking at each field in turn.
pub proof fn masks_reveal_the_kind(expected: Code, written: Code, checks_dots: Bool, marks: u8) {
  spec kind = classify(difference(expected, written, mask_of(checks_dots, marks)))
  spec wrong_shape = codes.shape_of(expected) != codes.shape_of(written)
  spec wrong_dots = checks_dots and codes.dots_of(expected) != codes.dots_of(written)
  spec wrong_vowels = codes.vowels_of(expected) & marks != codes.vowels_of(written) & marks

  claim (kind is none) == not (wrong_shape or wrong_dots or wrong_vowels)
  claim (kind is some(:shape)) == wrong_shape
  claim (kind is some(:dots)) == (not wrong_shape and wrong_dots and not wrong_vowels)
  claim (kind is some(:vowels)) == (not wrong_shape and not wrong_dots and wrong_vowels)
  claim (kind is some(:dots_and_vowels)) == (not wrong_shape and wrong_dots and wrong_vowels)
}

// Whatever a student does to the hidden bits of a letter, it's judged as it was before.
pub proof fn hidden_bits_are_free(expected: Code, written: Code, mask: u16, slip: u16) {
  require slip & mask == 0

  claim classify(difference(expected, written ^ slip, mask))
    == classify(difference(expected, written, mask))
  claim classify(difference(expected, expected ^ slip, mask)) is none
}
