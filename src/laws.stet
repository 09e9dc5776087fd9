// Rules that must always hold, proved of whole texts. A program doesn't call any of this.
//
// This file has those for the order of marks, ignored characters, hidden differences and unknown
// characters. A law that takes a Unit holds both by letter and by word. word_laws.stet has those
// that are only about words, and fathatan_laws.stet has those for the fathatan.

part word_laws, fathatan_laws
part proofs/scanning, proofs/mark_order, proofs/ignored_characters, proofs/unknown_characters
part proofs/hidden_differences, proofs/words, proofs/spaces
part proofs/fathatan/either_place, proofs/fathatan/setting, proofs/fathatan/within_words

import ./alphabet { Alphabet, space_shape }
import ./codes { code_of, dots_of, has_bit, shape_of, vowels_of }
import ./fathatan { Seat }
import ./fathatan_rules {
  cheaper_reading, cheaper_word_reading, counted, counted_at, fathatan_bit, has_last_alef_at,
  moved_from, source_for, word_reading_of,
}
import ./levels { Level, Scheme }
import ./marking { Dictation }
import ./packing { Packed, Unit, pack }
import ./packing_rules {
  Glyph, Outsider, Scan, byte_count, is_combining, is_mark_key, is_rising, outsiders, scan_of,
  reported, with_char,
}
import ./proofs/word_distance { best_step, no_step_is_cheaper, one_change_costs_at_most_one }
import ./rules { Place, Seen, Texts, origin, seen, seen_at, texts_of }
import ./word_marking { WordDictation }
import ./word_rules { WordChange, WordTexts, ends_in_word, words_of }

// What a caller does to mark an answer, by letter or by word.
fn score(alphabet: Alphabet, level: Level, unit: Unit, model: Str, answer: Str) -> Int {
  claim if succeeds {
    Scheme(level, alphabet) returns _
      and pack(alphabet, model, unit) returns _
      and pack(alphabet, answer, unit) returns _
  }

  claim if succeeds {
    typed =
      texts_of(pack(alphabet, model, unit), pack(alphabet, answer, unit), Scheme(level, alphabet))
    result == score_of(alphabet, unit, typed)
  }

  match unit {
    :letter => Dictation(alphabet, model, level).mark(answer).score
    :word => WordDictation(alphabet, model, level).mark(answer).score
  }
}

// The score that the rules give two texts.
spec fn score_of(alphabet: Alphabet, unit: Unit, typed: Texts) -> Int {
  if unit is :word { return cheaper_word_reading(alphabet, typed).score() }
  texts = cheaper_reading(alphabet, typed)
  max(texts.model.size * texts.gap() - texts.least_cost(origin(), texts.end()), 0)
}

// One of the table's marks, a combining mark that it lacks, or an alias for some marks.
pub spec fn is_mark(alphabet: Alphabet, char: Char) -> Bool {
  every key in alphabet.keys_of(char) { is_mark_key(alphabet, key) }
}

// Two ways to type a text. They differ in one run of marks, which may be in any order, and in which
// any mark may be repeated.
pub spec data Retyping {
  before: List<Char>,
  marks: List<Char>,
  retyped: List<Char>,
  after: List<Char>,
}

pub spec fn Retyping.turns(self, alphabet: Alphabet, text: Str, into: Str) -> Bool {
  text.char_list() == @before + @marks + @after
    and into.char_list() == @before + @retyped + @after
    and (every mark in @marks { is_mark(alphabet, mark) and @retyped.has(mark) })
    and (every mark in @retyped { @marks.has(mark) })
}

// The order in which marks were typed on a letter leaves no trace in the packed letters.
pub proof fn mark_order_leaves_no_trace(alphabet: Alphabet, a: Str, b: Str, change: Retyping) {
  require change.turns(alphabet, a, b)

  claim if pack(alphabet, a) returns first and pack(alphabet, b) returns second {
    first.codes == second.codes
      and every at in 0..first.codes.size { first.glyph(at) == second.glyph(at) }
  }

  retyping_scans_alike(alphabet, :letter, change.before, change.marks, change.retyped, change.after)
}

// The order in which I typed the marks on a letter never changes my score, and nor does the order
// in which my teacher did.
pub proof fn mark_order_never_changes_a_score(
  alphabet: Alphabet,
  level: Level,
  unit: Unit,
  a: Str,
  b: Str,
  change: Retyping,
  other: Str,
) {
  require change.turns(alphabet, a, b)

  claim if score(alphabet, level, unit, other, a) returns first
      and score(alphabet, level, unit, other, b) returns second {
    first == second
  }

  claim if score(alphabet, level, unit, a, other) returns first
      and score(alphabet, level, unit, b, other) returns second {
    first == second
  }

  retyping_scans_alike(alphabet, unit, change.before, change.marks, change.retyped, change.after)
  if Scheme(level, alphabet) returns scheme
      and pack(alphabet, a, unit) returns first
      and pack(alphabet, b, unit) returns second {
    alike_is_seen_alike(alphabet, level, scheme, first, second)
  }
}

// Characters that are put into a text at one place.
pub spec data Insertion { before: List<Char>, added: List<Char>, after: List<Char> }

// Whether it makes one text into the other by adding just ignored characters, anywhere but before a
// mark. There, they could part a letter from its hamza.
pub spec fn Insertion.pads(self, alphabet: Alphabet, text: Str, into: Str) -> Bool {
  text.char_list() == @before + @after
    and into.char_list() == @before + @added + @after
    and (every char in @added { alphabet.role(char) is :ignored })
    and (@after.is_empty() or not (is_mark(alphabet, @after[0]) or is_combining(@after[0])))
}

// Putting characters that the table ignores between the letters of my answer, or of the model,
// never changes my score.
pub proof fn ignored_characters_never_change_a_score(
  alphabet: Alphabet,
  level: Level,
  unit: Unit,
  a: Str,
  b: Str,
  change: Insertion,
  other: Str,
) {
  require change.pads(alphabet, a, b)

  claim if score(alphabet, level, unit, other, a) returns first
      and score(alphabet, level, unit, other, b) returns second {
    first == second
  }

  claim if score(alphabet, level, unit, a, other) returns first
      and score(alphabet, level, unit, b, other) returns second {
    first == second
  }

  padding_scans_alike(alphabet, unit, change.before, change.added, change.after)
  if Scheme(level, alphabet) returns scheme
      and pack(alphabet, a, unit) returns first
      and pack(alphabet, b, unit) returns second {
    alike_is_seen_alike(alphabet, level, scheme, first, second)
  }
}

// Whether two letters differ only in what a level hides.
pub spec fn look_alike(alphabet: Alphabet, level: Level, a: Glyph, b: Glyph) -> Bool {
  shape_of(a.code) == shape_of(b.code)
    and a.base == b.base
    and (not level.checks_dots or dots_of(a.code) == dots_of(b.code))
    and (level.vowels is :only(_) or a.marks == b.marks)
    and every at in 0..8 {
      not level.vowels.checks_bit(alphabet, at)
        or has_bit(vowels_of(a.code), at) == has_bit(vowels_of(b.code), at)
    }
}

// A difference that my level hides costs me nothing, however many other mistakes I made.
pub proof fn hidden_differences_are_free(
  alphabet: Alphabet,
  level: Level,
  unit: Unit,
  model: Str,
  a: Str,
  b: Str,
) {
  spec letters = scan_of(alphabet, a.char_list(), unit).glyphs(alphabet)
  spec others = scan_of(alphabet, b.char_list(), unit).glyphs(alphabet)

  require letters.size == others.size
  require every at in 0..letters.size { look_alike(alphabet, level, letters[at], others[at]) }

  claim if score(alphabet, level, unit, model, a) returns first
      and score(alphabet, level, unit, model, b) returns second {
    first == second
  }

  if Scheme(level, alphabet) returns scheme
      and pack(alphabet, a, unit) returns first
      and pack(alphabet, b, unit) returns second {
    alike_is_seen_alike(alphabet, level, scheme, first, second)
  }
}

// Whether a character is the base or the mark of a pair that spells one of the table's letters, as
// ا and a combining hamza spell أ.
pub spec fn helps_spell(alphabet: Alphabet, glyph: Glyph, char: Char) -> Bool {
  any mark in glyph.marks {
    glyph.spelled_with(alphabet, mark) is not none and (char == mark or glyph.base == char)
  }
}

// A character that's missing from the table is reported at its offset, and is kept on its letter if
// the text has any letters. Otherwise it has become part of one of the table's.
pub proof fn unknown_is_kept_and_reported(alphabet: Alphabet, text: Str, at: Int) {
  spec chars = text.char_list()

  require 0 <= at < chars.size and alphabet.role(chars[at]) is :unknown

  spec char = chars[at]
  spec offset = byte_count(chars[..at])
  spec position = scan_of(alphabet, chars[..at + 1], :letter).earlier.size
  spec draft = scan_of(alphabet, chars, :letter).draft(position)

  claim if pack(alphabet, text) returns packed and not helps_spell(alphabet, draft, char) {
    packed.reports().has((char, offset))
      and (packed.codes.is_empty() or packed.glyph(position).holds(char))
  }

  outsider_is_listed(alphabet, chars, at)
  composing_keeps_the_rest(alphabet, draft, char)
  glyphs = scan_of(alphabet, chars, :letter).glyphs(alphabet)
  held_is_reported(glyphs, outsiders(alphabet, chars), Outsider { char, offset, position })
}
