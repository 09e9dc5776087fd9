// Marks answers against a model text by the word.

import ./alphabet { Alphabet }
import ./codes { Kind }
import ./comparing { Point }
import ./levels { Level, NoSuchMark }
import ./marking { Dictation, EmptyModel, Marking }
import ./packing { Packed, Unknown, pack }
import ./word_aligning { Step, align_words }
import ./words { Word, WordComparison, find_words }

pub type WordKind = shape | dots | vowels | dots_and_vowels | missing | extra | split | joined

pub data WordMistake {
  kind: WordKind,
  cost: Int,
  // As the table spells them, with just the marks that the level checks. Two words have one space
  // between them, and a text that lacks the word has nothing.
  expected: Text,
  written: Text,
  // The model's words in it, with their dots and without their marks.
  to_practise: List<Text>,
  // The byte at which the mistake starts in each text. In one that lacks it, that of the next word,
  // or else the text's size.
  model_offset: Size,
  answer_offset: Size,
}

pub data WordMarking {
  score: Int,
  // What a blank answer loses: the cost of a letter for every word of the model.
  out_of: Int,
  // In the order of the text.
  mistakes: List<WordMistake>,
  unknown_in_model: List<Unknown>,
  unknown_in_answer: List<Unknown>,
  // The same answer marked by letter, from which a gradebook takes its confusions.
  by_letter: Marking,
} where 0 <= score <= out_of and out_of > 0

// Returns the score out of another total, rounded down, as Marking.scaled_to does.
pub fn WordMarking.scaled_to(self, total: u32) -> Int { marking.scaled(@score, @out_of, total) }

// The model is blank, or all punctuation, so there would be nothing to mark an answer out of.
pub data NoWords {}

NoWords is Shown {
  fn text(self) -> Text { "the model text has no words" }
}

// A model text at one level, to be marked by word.
pub type WordDictation { internal readonly letters: Dictation }

pub fn WordDictation.new(
  take alphabet: Alphabet,
  model_text: Str,
  level: Level = Level {},
) -> WordDictation fails NoWords | NoSuchMark {
  letters = Dictation(alphabet, model_text, level) catch EmptyModel(_) { fail NoWords {} }
  if find_words(letters.alphabet, letters.model, letters.scheme).is_empty() { fail NoWords {} }
  WordDictation { letters }
}

// Returns the model's characters that are missing from the table, as Dictation.unknown does.
pub fn WordDictation.unknown(self) -> [Unknown] { @letters.unknown() }

// A text that's been packed and parted into words, and its size in bytes.
data Side { packed: read Packed, words: [Word], size: Size }

fn Side.offset(self, word: Size) -> Size {
  if @words.get(word) is some(found) { @packed.offsets[found.start] } else { @size }
}

pub fn WordDictation.mark(self, answer_text: Str) -> WordMarking {
  packed = pack(@letters.alphabet, answer_text)
  comparison = WordComparison(@letters.alphabet, @letters.model, packed, @letters.scheme)
  model = Side { packed: @letters.model, words: comparison.model, size: @letters.model_size }
  answer = Side { packed, words: comparison.answer, size: answer_text.size }

  var mistakes = List<WordMistake>()
  for step in align_words(comparison) {
    kind = kind_of(comparison, step) else continue
    mistakes.push(@describe(kind, step, model, answer))
    for passed in 0..step.extras() {
      from = Point { model: step.to.model, answer: step.from.answer + 1 + passed }
      to = Point { ..from, answer: from.answer + 1 }
      extra = Step { move: :extra, from, to, cost: comparison.gap() }
      mistakes.push(@describe(:extra, extra, model, answer))
    }
  }

  out_of = model.words.size * comparison.gap()
  WordMarking {
    score: max(out_of - mistakes.sum(mistake => mistake.cost), 0),
    out_of,
    mistakes,
    unknown_in_model: @letters.model.unknown,
    unknown_in_answer: packed.unknown,
    by_letter: @letters.mark(answer_text),
  }
}

// Returns none for a word that's right.
fn kind_of(comparison: WordComparison, step: Step) -> WordKind? {
  match step.move {
    :paired => word_kind(try comparison.kind_at(step.from))
    :missing => :missing
    :extra => :extra
    :split => :split
    :joined => :joined
  }
}

table word_kind(kind: Kind) -> WordKind {
  :shape           => :shape
  :dots            => :dots
  :vowels          => :vowels
  :dots_and_vowels => :dots_and_vowels
  :missing         => :missing
  :extra           => :extra
}

fn WordDictation.describe(
  self,
  kind: WordKind,
  step: Step,
  model: Side,
  answer: Side,
) -> WordMistake {
  WordMistake {
    kind,
    cost: step.cost,
    expected: @spelling(model.packed, step.expected(model.words)),
    written: @spelling(answer.packed, step.written(answer.words)),
    to_practise: step.expected(model.words).map(word => @bare_spelling(word)),
    model_offset: model.offset(step.from.model),
    answer_offset: answer.offset(step.from.answer),
  }
}

fn WordDictation.spelling(self, packed: Packed, spelled: [Word]) -> Text {
  var text = ""
  for i, word in spelled {
    if i > 0 { text.push(' ') }
    for at in word.start..word.end() {
      letter = @letters.letter(packed, at)
      text.push_char(letter.base)
      for mark in letter.marks { text.push_char(mark) }
    }
  }

  text
}

fn WordDictation.bare_spelling(self, word: Word) -> Text {
  var text = ""
  for at in word.start..word.end() { text.push_char(@letters.letter(@letters.model, at).base) }
  text
}
