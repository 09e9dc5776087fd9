// Packs a text into one code for each written letter.

import unicode
import ./alphabet { Alphabet, Role, number_of, space_shape, unknown_shape }
import ./codes { Code, code_of }

// A character that's missing from the table, and its byte offset in the text.
pub data Unknown { char: Char, offset: Size }

// The character may be invisible, or unsafe to print, so this gives its number.
Unknown is Shown {
  fn text(self) -> Text { "{number_of(@char)} at byte {@offset}" }
}

// The part of a letter that its code can't hold, since it's missing from the table. The marks are
// sorted and have no repeats, so the order of typing leaves no trace here either.
pub data Overflow { base: Char? = none, marks: List<Char> = [] }

pub type Packed {
  // One for each letter, and one for each run of spaces between two letters.
  pub readonly codes: List<Code> = [],
  // The byte offset in the text at which each of those starts.
  pub readonly offsets: List<Size> = [],
  // Each character that's missing from the table, in the order of the text.
  pub readonly unknown: List<Unknown> = [],
  // The key is a position in `codes`.
  pub readonly overflows: Map<Size, Overflow> = Map(),
}

pub spec fn Packed.unknown_base(self, at: Int) -> Char? {
  if 0 <= at < @codes.size and @overflows.get(at) is some(overflow) { overflow.base } else { none }
}

pub spec fn Packed.unknown_marks(self, at: Int) -> [Char] {
  if 0 <= at < @codes.size and @overflows.get(at) is some(overflow) { overflow.marks } else { [] }
}

// A character that's missing from the table, and the position of the letter that it's part of.
data Stray { position: Size, char: Char, offset: Size, is_mark: Bool }

type Packer {
  packed: Packed = Packed {},
  strays: List<Stray> = [],
  // A space isn't packed until a letter follows it, so it never takes a mark or ends the text.
  space_offset: Size? = none,
  // Marks that came before any letter, which go on the first.
  early_marks: u8 = 0,
}

pub fn pack(alphabet: Alphabet, text: Str) -> Packed {
  var packer = Packer {}
  packer.packed.codes.reserve(text.size / 2)
  packer.packed.offsets.reserve(text.size / 2)
  for (offset, char) in unicode.char_indices(text) {
    role = alphabet.role(char)
    if role is :alias {
      for part in alphabet.meaning(char) { packer.add(part, alphabet.role(part), offset) }
    } else {
      packer.add(char, role, offset)
    }
  }

  packer.finish(alphabet)
}

inline fn Packer.add(edit self, char: Char, role: Role, offset: Size) {
  match role {
    :letter(code) => @add_letter(code, offset)
    :mark(bit) => if edit @packed.codes.last() is some(code) {
      code |= u16(bit)
    } else {
      @early_marks |= bit
    }
    :space => if @space_offset is none and not @packed.codes.is_empty() { @space_offset = offset }
    :ignored => {}
    :unknown => @add_stray(char, offset)
    :alias => panic("an alias is expanded before it's added")
  }
}

inline fn Packer.add_letter(edit self, code: Code, offset: Size) {
  if @space_offset.take() is some(space_offset) {
    @packed.codes.push(code_of(space_shape, 0, 0))
    @packed.offsets.push(space_offset)
  }

  @packed.codes.push(code)
  @packed.offsets.push(offset)
}

// An unknown mark stays on its letter. As a letter of its own, it would take the marks that were
// typed after it, and their order would count.
fn Packer.add_stray(edit self, char: Char, offset: Size) {
  is_mark = unicode.category(char) is :nonspacing_mark | :spacing_mark | :enclosing_mark
  if not is_mark { @add_letter(code_of(unknown_shape, 0, 0), offset) }
  @strays.push(Stray { position: max(@packed.codes.size - 1, 0), char, offset, is_mark })
}

fn Packer.finish(take self, alphabet: Alphabet) -> Packed {
  var packed = take @packed
  if packed.codes.is_empty() {
    // There's no letter to put marks on, but the unknown ones are still reported.
    packed.unknown = @strays.map(stray => Unknown { char: stray.char, offset: stray.offset })
    return packed
  }

  packed.codes[0] |= u16(@early_marks)
  for strays in @strays.chunks_by(stray => stray.position) { packed.keep(alphabet, strays) }
  packed
}

// Keeps and reports the strays of one letter, apart from those that turn out to spell a letter of
// the table, as ا and a combining hamza spell أ.
fn Packed.keep(edit self, alphabet: Alphabet, strays: [Stray]) {
  position = strays[0].position
  edit code = @codes[position]
  var overflow = Overflow {
    base: strays.first_where(stray => not stray.is_mark)?.char,
    marks: strays.filter(stray => stray.is_mark).map(stray => stray.char).sorted(),
  }

  overflow.marks.dedup()
  base = overflow.base else alphabet.base_of(code) else panic("a base is in the table, or a stray")
  for at, mark in overflow.marks {
    if unicode.compose_chars(base, mark) is some(char) and alphabet.role(char) is :letter(letter) {
      code = letter | (code & codes.vowel_bits)
      overflow.base = none
      _ = overflow.marks.remove(at)
      break
    }
  }

  for stray in strays {
    is_kept = if stray.is_mark { overflow.marks.has(stray.char) } else { overflow.base is not none }
    if is_kept {
      @unknown.push(Unknown { char: stray.char, offset: stray.offset })
    }
  }

  if overflow != Overflow {} { @overflows[position] = overflow }
}
