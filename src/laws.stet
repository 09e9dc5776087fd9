// SPEC.md's rules, proved of whole texts. None of this is ever built or run.

part proofs/laws

import ./alphabet { Alphabet }
import ./packing { pack }
import ./reading {
  Glyph, Outsider, Reading, byte_count, is_combining, is_rising, outsiders, read, reported,
  with_char,
}

// One of the table's marks, a combining mark that it lacks, or an alias for some marks.
pub spec fn is_mark(alphabet: Alphabet, char: Char) -> Bool {
  every key in alphabet.keys_of(char) { is_mark_key(alphabet, key) }
}

pub spec fn is_mark_key(alphabet: Alphabet, key: Char) -> Bool {
  alphabet.role(key) is :mark(_) or (alphabet.role(key) is :unknown and is_combining(key))
}

// Two ways to type a text. They differ in one run of marks, which may be in any order, and in which
// any mark may be repeated.
pub spec data Retyping {
  before: List<Char>,
  marks: List<Char>,
  retyped: List<Char>,
  after: List<Char>,
}

pub spec fn Retyping.turns(self, alphabet: Alphabet, text: Str, into: Str) -> Bool {
  text.char_list() == @before + @marks + @after
    and into.char_list() == @before + @retyped + @after
    and (every mark in @marks { is_mark(alphabet, mark) and @retyped.has(mark) })
    and (every mark in @retyped { @marks.has(mark) })
}

// The order in which marks were typed on a letter leaves no trace in the packed letters.
pub proof fn mark_order_leaves_no_trace(alphabet: Alphabet, a: Str, b: Str, change: Retyping) {
  require change.turns(alphabet, a, b)

  claim if pack(alphabet, a) returns first and pack(alphabet, b) returns second {
    first.codes == second.codes
      and every at in 0..first.codes.size { first.glyph(at) == second.glyph(at) }
  }

  retyping_reads_alike(alphabet, change.before, change.marks, change.retyped, change.after)
}

// Whether a character is the base or the mark of a pair that spells one of the table's letters, as
// ا and a combining hamza spell أ.
pub spec fn helps_spell(alphabet: Alphabet, glyph: Glyph, char: Char) -> Bool {
  any mark in glyph.marks {
    glyph.spelled_with(alphabet, mark) is not none and (char == mark or glyph.base == char)
  }
}

// A character that's missing from the table is reported at its offset, and is kept on its letter if
// the text has any letters. Otherwise it has become part of one of the table's.
pub proof fn unknown_is_kept_and_reported(alphabet: Alphabet, text: Str, at: Int) {
  spec chars = text.char_list()

  require 0 <= at < chars.size and alphabet.role(chars[at]) is :unknown

  spec char = chars[at]
  spec offset = byte_count(chars[..at])
  spec position = read(alphabet, chars[..at + 1]).earlier.size
  spec draft = read(alphabet, chars).draft(position)

  claim if pack(alphabet, text) returns packed and not helps_spell(alphabet, draft, char) {
    packed.reports().has((char, offset))
      and (packed.codes.is_empty() or packed.glyph(position).holds(char))
  }

  outsider_is_listed(alphabet, chars, at)
  composing_keeps_the_rest(alphabet, draft, char)
  glyphs = read(alphabet, chars).glyphs(alphabet)
  prove glyphs.is_empty() or glyphs.get(position) == draft.composed(alphabet)
  held_is_reported(glyphs, outsiders(alphabet, chars), Outsider { char, offset, position })
}
