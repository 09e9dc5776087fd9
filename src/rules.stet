// The rules of marking, in the terms that the claims use. None of this is ever built or run.

import ./codes { Kind, dots_of, shape_of, vowels_of }
import ./levels { Scheme }
import ./packing { Packed }

// A letter as one level sees it. Whatever the level hides is left out.
pub spec data Seen {
  shape: Int,
  dots: Int,
  vowels: u8,
  unknown_base: Char?,
  unknown_marks: List<Char>,
}

pub spec fn seen_at(packed: Packed, scheme: Scheme, at: Int) -> Seen {
  require 0 <= at < packed.codes.size

  code = packed.codes[at] & scheme.mask
  Seen {
    shape: shape_of(code),
    dots: dots_of(code),
    vowels: vowels_of(code),
    unknown_base: packed.unknown_base(at),
    unknown_marks: if scheme.checks_unknown_marks { packed.unknown_marks(at) } else { [] },
  }
}

pub spec fn seen(packed: Packed, scheme: Scheme) -> [Seen] {
  opaque

  claim result.size == packed.codes.size
  claim every at in 0..result.size { result[at] == seen_at(packed, scheme, at) }

  range_list(0, packed.codes.size).map(at => seen_at(packed, scheme, at))
}

// What a teacher calls it when one letter is written for another.
pub spec fn kind_between(expected: Seen, written: Seen) -> Kind? {
  opaque

  claim (result is none) == (expected == written)
  claim result is not some(:missing | :extra)

  if expected.shape != written.shape or expected.unknown_base != written.unknown_base {
    return :shape
  }

  wrong_dots = expected.dots != written.dots
  if expected.vowels != written.vowels or expected.unknown_marks != written.unknown_marks {
    return if wrong_dots { :dots_and_vowels } else { :vowels }
  }

  if wrong_dots { :dots } else { none }
}

// A model and an answer, as one level sees them.
pub spec data Texts { model: List<Seen>, answer: List<Seen>, scheme: Scheme }

pub spec fn texts_of(model: Packed, answer: Packed, scheme: Scheme) -> Texts {
  Texts { model: seen(model, scheme), answer: seen(answer, scheme), scheme }
}
