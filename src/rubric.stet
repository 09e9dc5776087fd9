// The table and the level that a dictation is marked under, by letter or by word.

import ./alphabet { Alphabet }
import ./levels { Level, NoSuchMark, Scheme }
import ./packing { Overflow, Packed }
import ./rules { Seen, seen }

pub data Rubric { alphabet: Alphabet, scheme: Scheme }

pub fn Rubric.new(take alphabet: Alphabet, level: Level) -> Rubric fails NoSuchMark {
  scheme = Scheme(level, alphabet)
  Rubric { alphabet, scheme }
}

// A letter as the table spells it, with just the marks that the level checks. A space is one too.
pub data Letter { base: Char, marks: List<Char> = [] }

pub fn Rubric.letter(self, packed: Packed, position: Size) -> Letter {
  claim @shows(result, packed, seen(packed, @scheme), position)

  code = packed.codes[position]
  overflow = packed.overflows.get(position) else Overflow {}
  base = overflow.base else @alphabet.base_of(code) else panic("an unknown base has an overflow")
  var marks = @alphabet.marks_of(code & @scheme.mask)
  if @scheme.checks_unknown_marks { marks.extend(overflow.marks) }
  Letter { base, marks }
}

// Whether a Letter has a packed letter's base, and just the marks that are counted on it.
pub spec fn Rubric.shows(self, letter: Letter, packed: Packed, counted: [Seen], at: Int) -> Bool {
  if not (0 <= at < min(packed.codes.size, counted.size)) { return false }
  (counted[at].unknown_base else @alphabet.base(packed.codes[at])) == letter.base
    and letter.marks
      == @alphabet.marks_in(counted[at].vowels, @alphabet.marks.size) + counted[at].unknown_marks
}
