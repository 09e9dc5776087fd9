// The rules of packing, which scan a text a character at a time, in the terms that the claims use.
// A program doesn't call any of this.

import unicode
import ./alphabet { Alphabet, space_shape }
import ./codes { Code, code_of, vowel_bits }
import ./packing { Unit }

// A written letter: its code, and those of its parts that are missing from the table.
pub spec data Glyph {
  code: Code = 0,
  base: Char? = none,
  marks: List<Char> = [],
  // Until it's composed, those of the marks that were typed apart from it.
  loose: List<Char> = [],
}

// What has been scanned so far. Until there's a letter, `last` just collects marks.
pub spec data Scan {
  unit: Unit = :letter,
  earlier: List<Glyph> = [],
  last: Glyph = Glyph {},
  has_letter: Bool = false,
  is_after_space: Bool = false,
  // Whether there's a letter, and only marks have come since.
  is_on_letter: Bool = false,
}

pub spec fn is_combining(char: Char) -> Bool {
  opaque

  unicode.category(char) is :nonspacing_mark | :spacing_mark | :enclosing_mark
}

pub spec fn is_rising(chars: [Char]) -> Bool {
  every i in 0..chars.size {
    every j in 0..i { chars[j] < chars[i] }
  }
}

// Adds a character to a sorted list, unless it's there already.
pub spec fn with_char(chars: [Char], char: Char) -> [Char] {
  opaque

  claim every other: Char { result.has(other) == (other == char or chars.has(other)) }
  claim if is_rising(chars) { is_rising(result) }

  last = chars.last() else return [char]
  if last == char { return chars }
  if last < char { chars + [char] } else { with_char(chars[..chars.size - 1], char) + [last] }
}

pub spec fn Scan.is_tidy(self) -> Bool {
  is_rising(@last.marks) and is_rising(@last.loose) and (@has_letter or @earlier.is_empty())
}

pub spec fn Scan.after_letter(self, code: Code, base: Char?) -> Scan {
  if not @has_letter {
    first = Glyph { ..@last, code: code | @last.code, base }
    return Scan { unit: @unit, last: first, has_letter: true, is_on_letter: true }
  }

  space: List<Glyph> = if @is_after_space {
    [Glyph { code: code_of(space_shape, 0, 0) }]
  } else {
    []
  }

  Scan {
    unit: @unit,
    earlier: @earlier + [@last] + space,
    last: Glyph { code, base },
    has_letter: true,
    is_on_letter: true,
  }
}

pub spec fn is_mark_key(alphabet: Alphabet, key: Char) -> Bool {
  alphabet.role(key) is :mark(_) or (alphabet.role(key) is :unknown and is_combining(key))
}

pub spec fn is_letter_key(alphabet: Alphabet, key: Char) -> Bool {
  alphabet.role(key) is :letter(_) or (alphabet.role(key) is :unknown and not is_combining(key))
}

// By word, a mark is left out at the very start, and after a space.
pub spec fn Scan.leaves_out(self, alphabet: Alphabet, key: Char) -> Bool {
  @unit is :word and (not @has_letter or @is_after_space) and is_mark_key(alphabet, key)
}

// A key is a character that was typed, or one of those that an alias stands for.
pub spec fn Scan.after_key(self, alphabet: Alphabet, key: Char) -> Scan {
  opaque

  if @leaves_out(alphabet, key) { return self }
  match alphabet.role(key) {
    :letter(code) => @after_letter(code, none)
    :mark(bit) => Scan { ..self, last: Glyph { ..@last, code: @last.code | u16(bit) } }
    :space => Scan { ..self, is_after_space: @has_letter, is_on_letter: false }
    :ignored => Scan { ..self, is_on_letter: @is_on_letter and is_combining(key) }
    :alias => self
    :unknown if is_combining(key) => {
      loose = if @is_on_letter { @last.loose } else { with_char(@last.loose, key) }
      Scan { ..self, last: Glyph { ..@last, marks: with_char(@last.marks, key), loose } }
    }
    :unknown => @after_letter(0, key)
  }
}

pub spec fn Scan.after_keys(self, alphabet: Alphabet, keys: [Char]) -> Scan {
  claim if @is_tidy() { result.is_tidy() }
  claim result.unit == @unit
  claim result.has_letter == (@has_letter or any key in keys { is_letter_key(alphabet, key) })

  key = keys.last() else return self
  @after_keys(alphabet, keys[..keys.size - 1]).after_key(alphabet, key)
}

pub spec fn scan_of(alphabet: Alphabet, chars: [Char], unit: Unit) -> Scan {
  claim result.is_tidy() and result.unit == unit
  claim result.has_letter == any char in chars {
    any key in alphabet.keys_of(char) { is_letter_key(alphabet, key) }
  }

  char = chars.last() else return Scan { unit }
  scan_of(alphabet, chars[..chars.size - 1], unit).after_keys(alphabet, alphabet.keys_of(char))
}

// A character that's missing from the table, and the position of the letter that it's part of.
pub spec data Outsider { char: Char, offset: Int, position: Int }

pub spec fn byte_count(chars: [Char]) -> Int { chars.sum(char => char.utf8_size()) }

pub spec fn outsiders(alphabet: Alphabet, chars: [Char]) -> [Outsider] {
  char = chars.last() else return []
  before = chars[..chars.size - 1]
  if alphabet.role(char) is not :unknown { return outsiders(alphabet, before) }
  position = scan_of(alphabet, chars, :letter).earlier.size
  outsiders(alphabet, before) + [Outsider { char, offset: byte_count(before), position }]
}

// The table's letter that Unicode makes of a glyph's base and a mark, if there is one.
pub spec fn Glyph.spelled_with(self, alphabet: Alphabet, mark: Char) -> Code? {
  if @loose.has(mark) { return none }
  char = try unicode.compose_chars(try (@base else alphabet.base(@code)), mark)
  if alphabet.role(char) is :letter(code) { code } else { none }
}

// The first of its unknown marks that spells one of the table's letters makes it that letter.
pub spec fn Glyph.composed(self, alphabet: Alphabet) -> Glyph {
  as_typed = Glyph { ..self, loose: [] }
  at = @marks.find_where(mark => @spelled_with(alphabet, mark) is not none) else return as_typed
  letter = @spelled_with(alphabet, @marks[at]) else return as_typed
  Glyph { code: letter | (@code & vowel_bits), marks: @marks.without(at) }
}

pub spec fn Glyph.holds(self, char: Char) -> Bool {
  if is_combining(char) { @marks.has(char) } else { @base == char }
}

// A letter as it was typed, before it's composed.
pub spec fn Scan.draft(self, at: Int) -> Glyph { @earlier.get(at) else @last }

// The letters and spaces of the finished text.
pub spec fn Scan.glyphs(self, alphabet: Alphabet) -> [Glyph] {
  if @has_letter { (@earlier + [@last]).map(glyph => glyph.composed(alphabet)) } else { [] }
}

// Each outsider is reported, unless it has become part of one of the table's letters.
pub spec fn reported(glyphs: [Glyph], all: [Outsider]) -> [(Char, Int)] {
  all
    .filter(one => glyphs.get(one.position)?.holds(one.char) else true)
    .map(one => (one.char, one.offset))
}

// The same, for the outsiders of one letter.
pub spec fn held(glyph: Glyph, all: [Outsider]) -> [(Char, Int)] {
  all.filter(one => glyph.holds(one.char)).map(one => (one.char, one.offset))
}
