// A written letter and its marks in 16 bits, and what an XOR of two of them reveals.
//
//   bits 15 to 11   the base shape
//   bits 10 to 8    the dots, as one of the eight ways in which that shape can be dotted
//   bits 7 to 0     the vowel marks, one bit each, so the order of typing leaves no trace

must not panic

pub type Code = u16

pub const shape_bits: u16 = 0xf800
pub const dots_bits: u16 = 0x0700
pub const vowel_bits: u16 = 0x00ff

pub const shape_count = 32
pub const dots_count = 8
pub const mark_count = 8

pub type Shape = Int where 0 <= it < shape_count
pub type Dots = Int where 0 <= it < dots_count

// Dots are numbered within a shape, so a letter of the wrong shape is just a mistake of `shape`,
// whatever its other fields hold.
pub type Kind = shape | dots | vowels | dots_and_vowels | missing | extra

pub fn code_of(shape: Shape, dots: Dots, vowels: u8) -> Code {
  // No field spills into another.
  claim shape_of(result) == shape and dots_of(result) == dots and vowels_of(result) == vowels

  u16((shape << 11) | (dots << 8) | Int(vowels))
}

pub fn shape_of(code: Code) -> Shape { Int(code >> 11) }
pub fn dots_of(code: Code) -> Dots { Int((code & dots_bits) >> 8) }
pub fn vowels_of(code: Code) -> u8 { u8(code & vowel_bits) }

pub spec fn has_bit(bits: u8, at: Int) -> Bool { 0 <= at < 8 and (bits >> at) & 1 == 1 }

// Returns the bits in which two letters differ, of those that the mask shows.
pub fn difference(expected: Code, written: Code, mask: u16) -> u16 { (expected ^ written) & mask }

// Names the mistake that a difference stands for, or returns none if there isn't one.
pub fn classify(difference: u16) -> Kind? {
  if difference & shape_bits != 0 { return :shape }
  match (difference & dots_bits != 0, difference & vowel_bits != 0) {
    (true, true) => :dots_and_vowels
    (true, false) => :dots
    (false, true) => :vowels
    (false, false) => none
  }
}

// Returns how many letters at the start of two texts are the same under the mask. It compares four
// at a time, in one machine word.
pub inline fn matching_run(model: [Code], answer: [Code], mask: u16) -> Size {
  claim result <= min(model.size, answer.size)
  claim every i in 0..result { model[i] & mask == answer[i] & mask }
  claim result == min(model.size, answer.size) or model[result] & mask != answer[result] & mask

  size = min(model.size, answer.size)
  var at = 0
  while at + 4 <= size {
    matched = matching_of_four(model[at..at + 4], answer[at..at + 4], mask)
    at += matched
    if matched < 4 { return at }
  }

  while at < size and difference(model[at], answer[at], mask) == 0 { at += 1 }
  at
}

inline fn matching_of_four(model: [Code], answer: [Code], mask: u16) -> Int {
  require model.size == 4, answer.size == 4

  claim 0 <= result <= 4
  claim every i in 0..4 {
    if i < result { model[i] & mask == answer[i] & mask }
  }

  claim every i in 0..4 {
    if i == result { model[i] & mask != answer[i] & mask }
  }

  wide_mask = side_by_side(mask, mask, mask, mask)
  wide_model = side_by_side(model[0], model[1], model[2], model[3])
  wide_answer = side_by_side(answer[0], answer[1], answer[2], answer[3])
  differences = (wide_model ^ wide_answer) & wide_mask
  if differences == 0 { 4 } else { differences.trailing_zeros() / 16 }
}

// Puts four codes in 64 bits. For four neighbors in a list, this compiles to a single load.
inline fn side_by_side(a: u16, b: u16, c: u16, d: u16) -> u64 {
  u64(a) | (u64(b) << 16) | (u64(c) << 32) | (u64(d) << 48)
}
