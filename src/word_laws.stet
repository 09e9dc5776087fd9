// The rules that are only about words, proved of whole texts. A program doesn't call any of this.

part of laws

// Changing, adding or leaving out one word of my answer never costs me more than one word's worth.
pub proof fn one_word_costs_at_most_one(
  alphabet: Alphabet,
  level: Level,
  model: Str,
  a: Str,
  b: Str,
  change: WordChange,
) {
  claim if Scheme(level, alphabet) returns scheme
      and change.turns(
        words_of(alphabet, seen(pack(alphabet, a, :word), scheme)),
        words_of(alphabet, seen(pack(alphabet, b, :word), scheme)),
      )
      and score(alphabet, level, :word, model, a) returns first
      and score(alphabet, level, :word, model, b) returns second {
    second >= first - level.letter_cost
  }

  if Scheme(level, alphabet) returns scheme
      and pack(alphabet, model, :word) returns expected
      and pack(alphabet, a, :word) returns first
      and pack(alphabet, b, :word) returns second {
    before = texts_of(expected, first, scheme)
    after = texts_of(expected, second, scheme)
    if change.turns(words_of(alphabet, before.answer), words_of(alphabet, after.answer)) {
      one_word_in_a_reading(alphabet, :before_alef, before, after, change)
      one_word_in_a_reading(alphabet, :on_alef, before, after, change)
    }
  }
}

// Two ways to type a text. They differ in the letters and marks of one word, which has a space or
// an end of the text on each side. Either spelling may be empty, or be nothing but marks.
pub spec data Respelling {
  before: List<Char>,
  word: List<Char>,
  retyped: List<Char>,
  after: List<Char>,
}

pub spec fn Respelling.turns(self, alphabet: Alphabet, text: Str, into: Str) -> Bool {
  text.char_list() == @before + @word + @after
    and into.char_list() == @before + @retyped + @after
    and (@before.is_empty() or alphabet.role(@before[@before.size - 1]) is :space)
    and (@after.is_empty() or alphabet.role(@after[0]) is :space)
    and is_unbroken(alphabet, @word)
    and is_unbroken(alphabet, @retyped)
}

// Whether some characters, read by themselves, have no space or punctuation among their letters.
pub spec fn is_unbroken(alphabet: Alphabet, chars: [Char]) -> Bool {
  every glyph in scan_of(alphabet, chars, :word).glyphs(alphabet) {
    not alphabet.parts_words(shape_of(glyph.code))
  }
}

// Whatever letters and marks I type for one word, it never costs me more than one word's worth.
pub proof fn one_typed_word_costs_at_most_one(
  alphabet: Alphabet,
  level: Level,
  model: Str,
  a: Str,
  b: Str,
  change: Respelling,
) {
  require change.turns(alphabet, a, b)

  claim if score(alphabet, level, :word, model, a) returns first
      and score(alphabet, level, :word, model, b) returns second {
    second >= first - level.letter_cost
  }

  if Scheme(level, alphabet) returns scheme
      and pack(alphabet, a, :word) returns first
      and pack(alphabet, b, :word) returns second {
    packed_words_are_read(alphabet, scheme, a.char_list(), first)
    packed_words_are_read(alphabet, scheme, b.char_list(), second)
    respelling_changes_one_word(alphabet, scheme, a, b, change)
    one_word_costs_at_most_one(alphabet, level, model, a, b, change.in_words(alphabet, scheme))
  }
}
