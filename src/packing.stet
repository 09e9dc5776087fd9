// Packs a text into one code for each written letter.

part proofs/packing

import unicode
import ./alphabet { Alphabet, Role, number_of, space_shape, unknown_shape }
import ./codes { Code, code_of }
import ./packing_rules {
  Glyph, Outsider, Scan, byte_count, held, is_combining, is_rising, outsiders, scan_of, reported,
  with_char,
}

// What a text is to be marked by. That decides what becomes of a mark at the very start, or after a
// space. By letter, it goes on the first letter, or on the one before the space. By word, that
// would charge a word for what was typed outside it, so it's left out, even from `unknown`.
pub type Unit = letter | word

// A character that's missing from the table, and its byte offset in the text.
pub data Unknown { char: Char, offset: Size }

// The character may be invisible, or unsafe to print, so this gives its number.
Unknown is Shown {
  fn text(self) -> Text { "{number_of(@char)} at byte {@offset}" }
}

// The part of a letter that its code can't hold, since it's missing from the table. The marks are
// sorted and have no repeats, so the order of typing leaves no trace here either.
pub data Overflow { base: Char? = none, marks: List<Char> = [] }

pub type Packed {
  // One for each letter, and one for each run of spaces between two letters.
  pub readonly codes: List<Code> = [],
  // The byte offset in the text at which each of those starts.
  pub readonly offsets: List<Size> = [],
  // The characters that are missing from the table, in the order of the text. Packing by letter,
  // as `imla.pack` does, lists them all. Packing by word omits the marks that it leaves out.
  pub readonly unknown: List<Unknown> = [],
  // The key is a position in `codes`.
  pub readonly overflows: Map<Size, Overflow> = Map(),
}

internal spec fn Packed.unknown_base(self, at: Int) -> Char? {
  if 0 <= at < @codes.size and @overflows.get(at) is some(overflow) { overflow.base } else { none }
}

internal spec fn Packed.unknown_marks(self, at: Int) -> [Char] {
  if 0 <= at < @codes.size and @overflows.get(at) is some(overflow) { overflow.marks } else { [] }
}

internal spec fn Packed.glyph(self, at: Int) -> Glyph {
  Glyph { code: @codes.get(at) else 0, base: @unknown_base(at), marks: @unknown_marks(at) }
}

internal spec fn Packed.reports(self) -> [(Char, Int)] {
  @unknown.map(unknown => (unknown.char, Int(unknown.offset)))
}

internal spec fn Packed.spells(self, glyphs: [Glyph]) -> Bool {
  @codes.size == glyphs.size and every at, glyph in glyphs { @glyph(at) == glyph }
}

// Takes one of the table's marks off a letter, and puts it on another.
internal fn Packed.move_mark(edit self, from: Size, to: Size, bit: u8) {
  @codes[from] &= ~u16(bit)
  @codes[to] |= u16(bit)
}

// A character that's missing from the table, and the position of the letter that it's part of. A
// loose one is a mark that was typed apart from that letter.
data Stray { position: Size, char: Char, offset: Size, is_mark: Bool, is_loose: Bool }

type Packer {
  unit: Unit,
  packed: Packed = Packed {},
  strays: List<Stray> = [],
  // A space isn't packed until a letter follows it, so it never takes a mark or ends the text.
  space_offset: Size? = none,
  // Marks that came before any letter, which go on the first.
  early_marks: u8 = 0,
  // Whether there's a letter, and only marks have come since.
  is_on_letter: Bool = false,
  // What the rules make of the same characters.
  alphabet: ProofOnly<Alphabet>,
  scan: ProofOnly<Scan>,
}

pub fn pack(alphabet: Alphabet, text: Str, unit: Unit = :letter) -> Packed {
  spec glyphs = scan_of(alphabet, text.char_list(), unit).glyphs(alphabet)

  // The letters and the unknown characters are just those that packing_rules.stet gives.
  claim result.spells(glyphs)
  claim unit is :word or result.reports() == reported(glyphs, outsiders(alphabet, text.char_list()))

  var packer = Packer { unit, alphabet: proof_only(alphabet), scan: proof_only(Scan { unit }) }

  packer.packed.codes.reserve(text.size / 2)
  packer.packed.offsets.reserve(text.size / 2)
  var offset: Size = 0
  spec var done = List<Char>()
  for char in text.chars {
    invariant done + _rest.char_list() == text.char_list() and offset == byte_count(done)
    invariant packer.follows(alphabet, scan_of(alphabet, done, unit))
    invariant unit is :word or packer.outsiders() == outsiders(alphabet, done)

    role = alphabet.role(char)
    if role is :alias {
      for at, part in alphabet.meaning(char) {
        spec keys = alphabet.keys_of(char)[..at]

        invariant packer.follows(alphabet, scan_of(alphabet, done, unit).after_keys(alphabet, keys))
        invariant unit is :word or packer.outsiders() == outsiders(alphabet, done)

        packer.add(part, alphabet.role(part), offset)
      }
    } else {
      packer.add(char, role, offset)
    }

    offset += char.utf8_size()
    spec done = done + [char]
  }

  packer.finish(alphabet)
}

inline fn Packer.add(edit self, char: Char, role: Role, offset: Size) {
  proved require @follows(@alphabet, @scan) and role == @alphabet.role(char)

  claim @follows(old @alphabet, (old @scan).after_key(old @alphabet, char))
  claim @outsiders()
    == (old self).outsiders()
      + if role is :unknown and not (old @scan).leaves_out(old @alphabet, char) {
        [Outsider { char, offset, position: @scan.earlier.size }]
      } else {
        []
      }

  @scan = proof_only(@scan.after_key(@alphabet, char))
  match role {
    :letter(code) => @add_letter(code, offset)
    :mark(_) if @leaves_marks_out() => {}
    :mark(bit) => if edit @packed.codes.last() is some(code) {
      code |= u16(bit)
    } else {
      @early_marks |= bit
    }
    :space => {
      if @space_offset is none and not @packed.codes.is_empty() { @space_offset = offset }
      @is_on_letter = false
    }
    :ignored => if not is_unicode_mark(char) { @is_on_letter = false }
    :unknown if @leaves_marks_out() and is_unicode_mark(char) => {}
    :unknown => @add_stray(char, offset)
    :alias => panic("an alias is expanded before it's added")
  }
}

inline fn Packer.leaves_marks_out(self) -> Bool {
  @unit == :word and (@packed.codes.is_empty() or @space_offset is not none)
}

inline fn Packer.add_letter(edit self, code: Code, offset: Size) {
  if @space_offset.take() is some(space_offset) {
    @packed.codes.push(code_of(space_shape, 0, 0))
    @packed.offsets.push(space_offset)
  }

  @packed.codes.push(code)
  @packed.offsets.push(offset)
  @is_on_letter = true
}

fn is_unicode_mark(char: Char) -> Bool {
  claim result == is_combining(char)

  unicode.category(char) is :nonspacing_mark | :spacing_mark | :enclosing_mark
}

// An unknown mark stays on its letter. As a letter of its own, it would take the marks that were
// typed after it, and their order would count.
fn Packer.add_stray(edit self, char: Char, offset: Size) {
  is_mark = is_unicode_mark(char)
  if not is_mark { @add_letter(code_of(unknown_shape, 0, 0), offset) }
  position = max(@packed.codes.size - 1, 0)
  @strays.push(Stray { position, char, offset, is_mark, is_loose: not @is_on_letter })
}

fn Packer.finish(take self, alphabet: Alphabet) -> Packed {
  spec glyphs = (old @scan).glyphs(alphabet)
  spec all = (old self).outsiders()
  proved require @follows(alphabet, @scan)

  claim result.spells(glyphs)
  claim result.reports() == reported(glyphs, all)

  spec drafts = @scan.earlier + [@scan.last]
  Packer { packed: unfinished, strays, early_marks, .. } = take self
  var packed = unfinished
  if packed.codes.is_empty() {
    // There's no letter to put marks on, but the unknown ones are still reported.
    packed.unknown = strays.map(stray => Unknown { char: stray.char, offset: stray.offset })
    return packed
  }

  packed.codes[0] |= u16(early_marks)
  prove every at, draft in drafts {
    draft == Glyph { ..gathered(strays, at), code: packed.codes[at] }
  }

  prove every at, draft in drafts { glyphs[at] == draft.composed(alphabet) }
  var start = 0
  while start < strays.size {
    spec next = strays.get(start)?.position else drafts.size

    invariant 0 <= start <= strays.size and packed.codes.size == drafts.size
    invariant every stray in strays[..start] { stray.position < next }
    invariant every at in 0..next { packed.glyph(at) == glyphs[at] }
    invariant every at in next..drafts.size {
      packed.codes[at] == drafts[at].code and not packed.overflows.has(at)
    }

    invariant packed.reports() == reported(glyphs, all[..start])

    var end = start + 1
    while end < strays.size and strays[end].position == strays[start].position {
      invariant start < end <= strays.size and every i in start..end { strays[i].position == next }

      end += 1
    }

    proof run_is_all(strays, start, end)
    packed.keep(alphabet, strays[start..end])
    proof reported_adds(glyphs, all[..start], all[start..end], glyphs[next])
    start = end
  }

  packed
}

// Keeps and reports the strays of one letter, apart from those that turn out to spell a letter of
// the table, as ا and a combining hamza spell أ. A loose mark spells none: ي and a hamza on a
// tatweel aren't ئ.
fn Packed.keep(edit self, alphabet: Alphabet, strays: [Stray]) {
  spec own = strays[0].position
  spec glyph =
    Glyph { ..gathered(strays, own), code: (old @codes).get(own) else 0 }.composed(alphabet)
  proved require strays.size > 0 and own < @codes.size and not @overflows.has(own)
  proved require are_sound(strays) and every stray in strays { stray.position == own }

  claim @codes.size == old @codes.size and @glyph(own) == glyph
  claim every at in 0..@codes.size {
    at == own or (@codes[at] == old @codes[at] and @overflows.get(at) == (old @overflows).get(at))
  }

  claim @reports() == (old self).reports() + held(glyph, strays.map(stray => stray.outsider()))

  position = strays[0].position
  edit code = @codes[position]
  var overflow = Overflow {
    base: strays.first_where(stray => not stray.is_mark)?.char,
    marks: strays.filter(stray => stray.is_mark).map(stray => stray.char).sorted(),
  }

  overflow.marks.dedup()
  spec draft = Glyph { ..gathered(strays, own), code }
  proof gathers_all(strays, own, overflow.marks)
  prove overflow.base == draft.base and overflow.marks == draft.marks
  base = overflow.base else alphabet.base_of(code) else panic("a base is in the table, or a stray")
  for at, mark in overflow.marks {
    invariant every earlier in 0..at { draft.spelled_with(alphabet, draft.marks[earlier]) is none }

    if unicode.compose_chars(base, mark) is some(char)
        and alphabet.role(char) is :letter(letter)
        and not strays.any(stray => stray.is_loose and stray.char == mark) {
      code = letter | (code & codes.vowel_bits)
      overflow.base = none
      _ = overflow.marks.remove(at)
      break
    }
  }

  prove glyph == Glyph { code, base: overflow.base, marks: overflow.marks }
  for done, stray in strays {
    invariant @reports()
      == (old self).reports() + held(glyph, strays[..done].map(earlier => earlier.outsider()))

    is_kept = if stray.is_mark { overflow.marks.has(stray.char) } else { overflow.base is not none }
    if is_kept {
      @unknown.push(Unknown { char: stray.char, offset: stray.offset })
    }
  }

  if overflow != Overflow {} { @overflows[position] = overflow }
}
