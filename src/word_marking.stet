// Marks answers against a model text by the word.

import ./alphabet { Alphabet }
import ./codes { Kind }
import ./comparing { Point }
import ./fathatan { in_cheaper_reading }
import ./fathatan_rules { cheaper_word_reading }
import ./levels { Level, NoSuchMark, Scheme }
import ./marking { Marking, mark_by_letter }
import ./packing { Unknown, pack }
import ./passage { Passage, WordPassage }
import ./proofs/word_distance { only_a_match_is_free }
import ./rubric { Rubric }
import ./rules { origin, seen, texts_of }
import ./word_aligning { Step, align_words, lead_to }
import ./word_rules { WordTexts, kind_between_words, word_texts_of, words_of }
import ./words { Word, WordComparison, have_same_outline, marks_move_no_word }

pub type WordKind = shape | dots | vowels | dots_and_vowels | missing | extra | split | joined

pub data WordMistake {
  kind: WordKind,
  cost: Int,
  // As the table spells them, with just the marks that the level checks. Two words have one space
  // between them, and a text that lacks the word has nothing.
  expected: Text,
  written: Text,
  // The model's words in it, with their dots and without their marks.
  to_practise: List<Text>,
  // The byte at which the mistake starts in each text. In one that lacks it, that of the next word,
  // or else the text's size.
  model_offset: Size,
  answer_offset: Size,
}

pub data WordMarking {
  score: Int,
  // What a blank answer loses: the cost of a letter for every word of the model.
  out_of: Int,
  // In the order of the text.
  mistakes: List<WordMistake>,
  unknown_in_model: List<Unknown>,
  unknown_in_answer: List<Unknown>,
  // The same answer marked by letter, from which a gradebook takes its confusions.
  by_letter: Marking,
} where 0 <= score <= out_of and out_of > 0

// Returns the score out of another total, rounded down, as Marking.scaled_to does.
pub fn WordMarking.scaled_to(self, total: u32) -> Int {
  claim result == @score * total / @out_of
  claim 0 <= result <= total
  claim if total > 0 { (result == total) == (@score == @out_of) }

  marking.scaled(@score, @out_of, total)
}

// The model is blank, or all punctuation, so there would be nothing to mark an answer out of.
pub data NoWords {}

NoWords is Shown {
  fn text(self) -> Text { "the model text has no words" }
}

// A model text at one level, to be marked by word.
pub type WordDictation {
  internal readonly rubric: Rubric,
  internal readonly model: WordPassage,
  // The same text, packed by letter, for each marking's `by_letter`.
  internal readonly model_by_letter: Passage,
}
  claim @model.is_parted(@rubric)

pub fn WordDictation.new(
  take alphabet: Alphabet,
  model_text: Str,
  level: Level = Level {},
) -> WordDictation fails NoWords | NoSuchMark {
  spec table = old alphabet

  // Any model with a word is accepted, at any level that marking by letter accepts.
  claim succeeds
    == (Scheme(level, table) returns scheme
      and not words_of(table, seen(pack(table, model_text, :word), scheme)).is_empty())
  claim if succeeds {
    identical(result.rubric.alphabet, table)
      and result.rubric.scheme == Scheme(level, table)
      and identical(result.model.letters, Passage(table, model_text, :word))
      and identical(result.model_by_letter, Passage(table, model_text, :letter))
  }

  // A word has a letter, so there's something to mark out of by letter too.
  claim if succeeds { not result.model_by_letter.packed.codes.is_empty() }

  rubric = Rubric(alphabet, level)
  model = WordPassage(rubric, model_text)
  if model.words.is_empty() { fail NoWords {} }
  model_by_letter = Passage(rubric.alphabet, model_text, :letter)
  WordDictation { rubric, model, model_by_letter }
}

// Returns the model's characters that are missing from the table, as Dictation.unknown does.
pub fn WordDictation.unknown(self) -> [Unknown] { @model_by_letter.packed.unknown }

pub fn WordDictation.mark(self, answer_text: Str) -> WordMarking {
  spec typed =
    texts_of(@model.letters.packed, pack(@rubric.alphabet, answer_text, :word), @rubric.scheme)
  spec texts = cheaper_word_reading(@rubric.alphabet, typed)

  // The mistakes are those of one explanation, all of them, and each has its own words to practise.
  claim lists_all(result.mistakes.map(mistake => gist(mistake)), texts, @names())

  // I'm charged for the cheapest way to explain my answer.
  claim result.mistakes.sum(mistake => mistake.cost) == texts.least_cost(origin())

  // I get full marks just when my words are the model's, apart from what the level hides.
  claim (result.score == result.out_of) == (texts.model == texts.answer)
  claim (result.score == result.out_of) == result.mistakes.is_empty()

  claim result.out_of == texts.model.size * texts.gap()
  claim result.score == max(result.out_of - texts.least_cost(origin()), 0)
  claim result.unknown_in_model == @model_by_letter.packed.unknown
  claim result.unknown_in_answer == pack(@rubric.alphabet, answer_text).unknown
  claim result.by_letter == mark_by_letter(@rubric, @model_by_letter, answer_text)

  answer = WordPassage(@rubric, answer_text)
  slips = in_cheaper_reading(
    @rubric,
    @model.letters,
    answer.letters,
    total_cost,
    (expected, written) => { @slips_between(expected, written) },
  )

  prove lists_all(slips.map(slip => slip.gist(@names())), texts, @names())
    and are_cheapest(slips, texts)
  mistakes = slips.map(slip => @describe(slip, answer))
  prove mistakes.map(mistake => gist(mistake)) == slips.map(slip => slip.gist(@names()))
  proof only_a_match_is_free(texts, origin())

  // Packing by word leaves some unknown marks out, so the ones to report are those by letter.
  by_letter = mark_by_letter(@rubric, @model_by_letter, answer_text)
  out_of = @model.words.size * @rubric.scheme.letter_cost
  WordMarking {
    score: max(out_of - total_cost(slips), 0),
    out_of,
    mistakes,
    unknown_in_model: by_letter.unknown_in_model,
    unknown_in_answer: by_letter.unknown_in_answer,
    by_letter,
  }
}

// A mistake that's been found, but not yet spelled out. Its step counts words, which a fathatan
// never moves, so it can be found in either reading and described from the texts as they were
// typed.
data Slip { kind: WordKind, step: Step }

fn total_cost(slips: [Slip]) -> Int { slips.sum(slip => slip.step.cost) }

// Takes the model and an answer, with each fathatan where it counts.
fn WordDictation.slips_between(self, model: Passage, answer: Passage) -> List<Slip> {
  spec texts = word_texts_of(@rubric.alphabet, model.packed, answer.packed, @rubric.scheme)
  spec names = @names()
  proved require have_same_outline(@rubric.scheme, @model.letters.packed, model.packed)

  claim lists_all(result.map(slip => slip.gist(names)), texts, names)
    and are_cheapest(result, texts)
  claim texts.model.size == names.size

  proof marks_move_no_word(@rubric.alphabet, @rubric.scheme, @model.letters.packed, model.packed)
  comparison = WordComparison(@rubric.alphabet, model.packed, answer.packed, @rubric.scheme)
  steps = align_words(comparison)
  var slips = List<Slip>()
  for done, step in steps {
    invariant slips.map(slip => slip.gist(names))
      == steps[..done].flat_map(earlier => gists_in(earlier, texts, names))
    invariant slips.sum(slip => slip.step.cost)
      == steps[..done].sum(earlier => earlier.full_cost(texts))
    invariant every slip in slips { slip.step.cost > 0 }

    slips.extend(@slips_in(step, comparison))
  }

  slips
}

spec fn are_cheapest(slips: [Slip], texts: WordTexts) -> Bool {
  slips.sum(slip => slip.step.cost) == texts.least_cost(origin())
    and every slip in slips { slip.step.cost > 0 }
}

// Whether some mistakes are those of one explanation, given a name for each word of the model.
spec fn lists_all(mistakes: [Gist], texts: WordTexts, names: [List<Char>]) -> Bool {
  any steps: List<Step> {
    lead_to(texts, steps, texts.end())
      and mistakes == steps.flat_map(step => gists_in(step, texts, names))
  }
}

// A mistake, without its offsets and the spellings that it shows.
spec data Gist { kind: WordKind, cost: Int, to_practise: List<List<Char>> }

spec fn gist(mistake: WordMistake) -> Gist {
  Gist {
    kind: mistake.kind,
    cost: mistake.cost,
    to_practise: mistake.to_practise.map(word => word.char_list()),
  }
}

spec fn Slip.gist(self, names: [List<Char>]) -> Gist {
  (from, to) = (@step.from.model, @step.to.model)
  Gist {
    kind: @kind,
    cost: @step.cost,
    to_practise: if from <= to <= names.size { names[from..to] } else { [] },
  }
}

// What the rules list for a step, given a name for each word of the model.
spec fn gists_in(step: Step, texts: WordTexts, names: [List<Char>]) -> [Gist] {
  opaque

  if not step.fits(texts) or names.size != texts.model.size { return [] }
  at = step.from
  found: WordKind? = match step.move {
    :paired => match kind_between_words(texts.model[at.model], texts.answer[at.answer]) {
      none => none
      some(:dots) => :dots
      some(:vowels) => :vowels
      some(:dots_and_vowels) => :dots_and_vowels
      else => :shape
    }
    :missing => :missing
    :extra => :extra
    :split => :split
    :joined => :joined
  }

  kind = found else return []
  [Gist { kind, cost: step.cost, to_practise: names[at.model..step.to.model] }]
    + range_list(0, step.extras())
      .map(_ => Gist { kind: :extra, cost: texts.gap(), to_practise: [] })
}

// The letters of one of the model's words, with their dots and without their marks.
spec fn WordDictation.name_of(self, word: Word) -> [Char] {
  packed = @model.letters.packed
  range_list(word.start, word.start + word.size)
    .filter_map(at => packed.unknown_base(at) else @rubric.alphabet.base(try packed.codes.get(at)))
}

spec fn WordDictation.names(self) -> [List<Char>] { @model.words.map(word => @name_of(word)) }

fn WordDictation.slips_in(self, step: Step, comparison: WordComparison) -> List<Slip> {
  spec names = @names()
  proved require step.fits(comparison.texts) and comparison.model == @model.words

  claim result.map(slip => slip.gist(names)) == gists_in(step, comparison.texts, names)
  claim result.sum(slip => slip.step.cost) == step.full_cost(comparison.texts)
  claim every slip in result { slip.step.cost > 0 }

  kind = kind_of(comparison, step) else return []
  var slips: List<Slip> = [Slip { kind, step }]
  for passed in 0..step.extras() {
    invariant slips.size == passed + 1
    invariant slips.sum(slip => slip.step.cost) == step.cost + passed * comparison.texts.gap()
    invariant every at in 1..slips.size {
      slips[at].gist(names) == Gist { kind: :extra, cost: comparison.texts.gap(), to_practise: [] }
    }

    from = Point { model: step.to.model, answer: step.from.answer + 1 + passed }
    to = Point { ..from, answer: from.answer + 1 }
    slips.push(Slip { kind: :extra, step: Step { move: :extra, from, to, cost: comparison.gap() } })
  }

  slips
}

// Returns none for a word that's right.
fn kind_of(comparison: WordComparison, step: Step) -> WordKind? {
  match step.move {
    :paired => word_kind(try comparison.kind_at(step.from))
    :missing => :missing
    :extra => :extra
    :split => :split
    :joined => :joined
  }
}

table word_kind(kind: Kind) -> WordKind {
  :shape           => :shape
  :dots            => :dots
  :vowels          => :vowels
  :dots_and_vowels => :dots_and_vowels
  :missing         => :missing
  :extra           => :extra
}

fn WordDictation.describe(self, slip: Slip, answer: WordPassage) -> WordMistake {
  claim gist(result) == slip.gist(@names())

  Slip { kind, step } = slip
  expected = step.expected(@model.words)
  WordMistake {
    kind,
    cost: step.cost,
    expected: @spelling(@model.letters, expected),
    written: @spelling(answer.letters, step.written(answer.words)),
    to_practise: expected.map(word => @bare_spelling(word)),
    model_offset: @model.offset(step.from.model),
    answer_offset: answer.offset(step.from.answer),
  }
}

fn WordDictation.spelling(self, passage: Passage, spelled: [Word]) -> Text {
  var text = ""
  for i, word in spelled {
    if i > 0 { text.push(' ') }
    for at in word.start..word.end() {
      letter = @rubric.letter(passage.packed, at)
      text.push_char(letter.base)
      for mark in letter.marks { text.push_char(mark) }
    }
  }

  text
}

fn WordDictation.bare_spelling(self, word: Word) -> Text {
  claim result.char_list() == @name_of(word)

  var text = ""
  for at in word.start..word.end() {
    text.push_char(@rubric.letter(@model.letters.packed, at).base)
  }

  text
}
