// Marks answers against a model text by the word.

import ./alphabet { Alphabet }
import ./codes { Kind }
import ./comparing { Point }
import ./fathatan { Seat, seated }
import ./fathatan_rules { cheaper_word_reading, word_reading_of }
import ./levels { Level, NoSuchMark, Scheme }
import ./marking { Dictation, EmptyModel, Marking }
import ./packing { Packed, Unknown, pack }
import ./passage { Passage }
import ./proofs/word_distance { only_a_match_is_free }
import ./rules { origin, seen, texts_of }
import ./word_aligning { Step, align_words, lead_to }
import ./word_rules { WordTexts, kind_between_words, word_texts_of, words_of }
import ./words { Word, WordComparison, find_words, marks_move_no_word }

pub type WordKind = shape | dots | vowels | dots_and_vowels | missing | extra | split | joined

pub data WordMistake {
  kind: WordKind,
  cost: Int,
  // As the table spells them, with just the marks that the level checks. Two words have one space
  // between them, and a text that lacks the word has nothing.
  expected: Text,
  written: Text,
  // The model's words in it, with their dots and without their marks.
  to_practise: List<Text>,
  // The byte at which the mistake starts in each text. In one that lacks it, that of the next word,
  // or else the text's size.
  model_offset: Size,
  answer_offset: Size,
}

pub data WordMarking {
  score: Int,
  // What a blank answer loses: the cost of a letter for every word of the model.
  out_of: Int,
  // In the order of the text.
  mistakes: List<WordMistake>,
  unknown_in_model: List<Unknown>,
  unknown_in_answer: List<Unknown>,
  // The same answer marked by letter, from which a gradebook takes its confusions.
  by_letter: Marking,
} where 0 <= score <= out_of and out_of > 0

// Returns the score out of another total, rounded down, as Marking.scaled_to does.
pub fn WordMarking.scaled_to(self, total: u32) -> Int {
  claim result == @score * total / @out_of
  claim 0 <= result <= total
  claim if total > 0 { (result == total) == (@score == @out_of) }

  marking.scaled(@score, @out_of, total)
}

// The model is blank, or all punctuation, so there would be nothing to mark an answer out of.
pub data NoWords {}

NoWords is Shown {
  fn text(self) -> Text { "the model text has no words" }
}

// A model text at one level, to be marked by word.
pub type WordDictation {
  internal readonly letters: Dictation,
  // Unlike the model in `letters`, it's packed by word.
  internal readonly model: Packed,
}

pub fn WordDictation.new(
  take alphabet: Alphabet,
  model_text: Str,
  level: Level = Level {},
) -> WordDictation fails NoWords | NoSuchMark {
  spec table = old alphabet

  // Any model with a word is accepted, at any level that marking by letter accepts.
  claim succeeds
    == (Scheme(level, table) returns scheme
      and not words_of(table, seen(pack(table, model_text, :word), scheme)).is_empty())
  claim if succeeds {
    identical(result.letters.rubric.alphabet, table)
      and result.letters.rubric.scheme == Scheme(level, table)
      and identical(result.letters.model.packed, pack(table, model_text))
      and identical(result.model, pack(table, model_text, :word))
      and result.letters.model.size == model_text.size
  }

  scheme = Scheme(level, alphabet)
  model = pack(alphabet, model_text, :word)
  if find_words(alphabet, model, scheme).is_empty() { fail NoWords {} }
  letters = Dictation(alphabet, model_text, level) catch EmptyModel(_) { fail NoWords {} }
  WordDictation { letters, model }
}

// Returns the model's characters that are missing from the table, as Dictation.unknown does.
pub fn WordDictation.unknown(self) -> [Unknown] { @letters.unknown() }

// A text that's been packed and parted into words, and its size in bytes.
data Side { packed: read Packed, words: [Word], size: Size }

fn Side.offset(self, word: Size) -> Size {
  if @words.get(word) is some(found) { @packed.offsets[found.start] } else { @size }
}

pub fn WordDictation.mark(self, answer_text: Str) -> WordMarking {
  spec typed =
    texts_of(@model, pack(@letters.rubric.alphabet, answer_text, :word), @letters.rubric.scheme)
  spec texts = cheaper_word_reading(@letters.rubric.alphabet, typed)
  spec names =
    find_words(@letters.rubric.alphabet, @model, @letters.rubric.scheme).map(word => @name_of(word))

  // The mistakes are those of one explanation, all of them, and each has its own words to practise.
  claim lists_all(result.mistakes, texts, names)

  // I'm charged for the cheapest way to explain my answer.
  claim result.mistakes.sum(mistake => mistake.cost) == texts.least_cost(origin())

  // I get full marks just when my words are the model's, apart from what the level hides.
  claim (result.score == result.out_of) == (texts.model == texts.answer)
  claim (result.score == result.out_of) == result.mistakes.is_empty()

  claim result.out_of == texts.model.size * texts.gap()
  claim result.score == max(result.out_of - texts.least_cost(origin()), 0)
  claim result.unknown_in_model == @letters.model.packed.unknown
  claim result.unknown_in_answer == pack(@letters.rubric.alphabet, answer_text).unknown
  claim result.by_letter == @letters.mark(answer_text)

  answer = pack(@letters.rubric.alphabet, answer_text, :word)
  mistakes = if @letters.rubric.scheme.accepts_either_fathatan {
    first = @mistakes_when(:before_alef, answer, answer_text.size)
    second = @mistakes_when(:on_alef, answer, answer_text.size)
    if total_cost(second) < total_cost(first) { second } else { first }
  } else {
    @mistakes_between(@model, answer, answer, answer_text.size)
  }

  proof only_a_match_is_free(texts, origin())

  // Packing by word leaves some unknown marks out, so the ones to report are those by letter.
  by_letter = @letters.mark(answer_text)
  out_of = find_words(@letters.rubric.alphabet, @model, @letters.rubric.scheme).size
    * @letters.rubric.scheme.letter_cost
  WordMarking {
    score: max(out_of - total_cost(mistakes), 0),
    out_of,
    mistakes,
    unknown_in_model: by_letter.unknown_in_model,
    unknown_in_answer: by_letter.unknown_in_answer,
    by_letter,
  }
}

fn total_cost(mistakes: [WordMistake]) -> Int { mistakes.sum(mistake => mistake.cost) }

// Returns the mistakes in one reading of the fathatans.
fn WordDictation.mistakes_when(
  self,
  seat: Seat,
  answer: Packed,
  answer_size: Size,
) -> List<WordMistake> {
  spec texts = word_reading_of(
    @letters.rubric.alphabet,
    seat,
    texts_of(@model, answer, @letters.rubric.scheme),
  )
  spec names =
    find_words(@letters.rubric.alphabet, @model, @letters.rubric.scheme).map(word => @name_of(word))
  proved require @letters.rubric.scheme.accepts_either_fathatan

  claim lists_all(result, texts, names) and are_cheapest(result, texts)
  claim texts.model.size == names.size

  counted_model =
    seated(@letters.rubric, seat, Passage { packed: @model, size: @letters.model.size }).packed
  counted_answer =
    seated(@letters.rubric, seat, Passage { packed: answer, size: answer_size }).packed
  proof marks_move_no_word(@letters.rubric.alphabet, @letters.rubric.scheme, @model, counted_model)
  @mistakes_between(counted_model, counted_answer, answer, answer_size)
}

// It compares the texts as they're counted, but spells their words as they were typed.
fn WordDictation.mistakes_between(
  self,
  counted_model: Packed,
  counted_answer: Packed,
  typed_answer: Packed,
  answer_size: Size,
) -> List<WordMistake> {
  spec texts =
    word_texts_of(@letters.rubric.alphabet, counted_model, counted_answer, @letters.rubric.scheme)
  spec names = find_words(@letters.rubric.alphabet, counted_model, @letters.rubric.scheme)
    .map(word => @name_of(word))

  claim lists_all(result, texts, names) and are_cheapest(result, texts)

  comparison =
    WordComparison(@letters.rubric.alphabet, counted_model, counted_answer, @letters.rubric.scheme)
  model = Side { packed: @model, words: comparison.model, size: @letters.model.size }
  answer = Side { packed: typed_answer, words: comparison.answer, size: answer_size }

  steps = align_words(comparison)
  var mistakes = List<WordMistake>()
  for done, step in steps {
    invariant mistakes.map(mistake => gist(mistake))
      == steps[..done].flat_map(earlier => gists_in(earlier, texts, names))
    invariant mistakes.sum(mistake => mistake.cost)
      == steps[..done].sum(earlier => earlier.full_cost(texts))
    invariant every mistake in mistakes { mistake.cost > 0 }

    mistakes.extend(@mistakes_in(step, comparison, model, answer))
  }

  mistakes
}

spec fn are_cheapest(mistakes: [WordMistake], texts: WordTexts) -> Bool {
  mistakes.sum(mistake => mistake.cost) == texts.least_cost(origin())
    and every mistake in mistakes { mistake.cost > 0 }
}

// Whether some mistakes are those of one explanation, given a name for each word of the model.
spec fn lists_all(mistakes: [WordMistake], texts: WordTexts, names: [List<Char>]) -> Bool {
  any steps: List<Step> {
    lead_to(texts, steps, texts.end())
      and mistakes.map(mistake => gist(mistake))
        == steps.flat_map(step => gists_in(step, texts, names))
  }
}

// A mistake, without its offsets and the spellings that it shows.
spec data Gist { kind: WordKind, cost: Int, to_practise: List<List<Char>> }

spec fn gist(mistake: WordMistake) -> Gist {
  Gist {
    kind: mistake.kind,
    cost: mistake.cost,
    to_practise: mistake.to_practise.map(word => word.char_list()),
  }
}

// What the rules list for a step, given a name for each word of the model.
spec fn gists_in(step: Step, texts: WordTexts, names: [List<Char>]) -> [Gist] {
  opaque

  if not step.fits(texts) or names.size != texts.model.size { return [] }
  at = step.from
  found: WordKind? = match step.move {
    :paired => match kind_between_words(texts.model[at.model], texts.answer[at.answer]) {
      none => none
      some(:dots) => :dots
      some(:vowels) => :vowels
      some(:dots_and_vowels) => :dots_and_vowels
      else => :shape
    }
    :missing => :missing
    :extra => :extra
    :split => :split
    :joined => :joined
  }

  kind = found else return []
  [Gist { kind, cost: step.cost, to_practise: names[at.model..step.to.model] }]
    + range_list(0, step.extras())
      .map(_ => Gist { kind: :extra, cost: texts.gap(), to_practise: [] })
}

// The letters of one of the model's words, with their dots and without their marks.
spec fn WordDictation.name_of(self, word: Word) -> [Char] {
  range_list(word.start, word.start + word.size).filter_map(at => {
    @model.unknown_base(at) else @letters.rubric.alphabet.base(try @model.codes.get(at))
  })
}

fn WordDictation.mistakes_in(
  self,
  step: Step,
  comparison: WordComparison,
  model: Side,
  answer: Side,
) -> List<WordMistake> {
  proved require step.fits(comparison.texts) and model.words == comparison.model

  claim result.map(mistake => gist(mistake))
    == gists_in(step, comparison.texts, model.words.map(word => @name_of(word)))
  claim result.sum(mistake => mistake.cost) == step.full_cost(comparison.texts)
  claim every mistake in result { mistake.cost > 0 }

  kind = kind_of(comparison, step) else return []
  var mistakes: List<WordMistake> = [@describe(kind, step, model, answer)]
  for passed in 0..step.extras() {
    invariant mistakes.size == passed + 1
    invariant mistakes.sum(mistake => mistake.cost) == step.cost + passed * comparison.texts.gap()
    invariant every at in 1..mistakes.size {
      gist(mistakes[at]) == Gist { kind: :extra, cost: comparison.texts.gap(), to_practise: [] }
    }

    from = Point { model: step.to.model, answer: step.from.answer + 1 + passed }
    to = Point { ..from, answer: from.answer + 1 }
    extra = Step { move: :extra, from, to, cost: comparison.gap() }
    mistakes.push(@describe(:extra, extra, model, answer))
  }

  mistakes
}

// Returns none for a word that's right.
fn kind_of(comparison: WordComparison, step: Step) -> WordKind? {
  match step.move {
    :paired => word_kind(try comparison.kind_at(step.from))
    :missing => :missing
    :extra => :extra
    :split => :split
    :joined => :joined
  }
}

table word_kind(kind: Kind) -> WordKind {
  :shape           => :shape
  :dots            => :dots
  :vowels          => :vowels
  :dots_and_vowels => :dots_and_vowels
  :missing         => :missing
  :extra           => :extra
}

fn WordDictation.describe(
  self,
  kind: WordKind,
  step: Step,
  model: Side,
  answer: Side,
) -> WordMistake {
  claim gist(result) == Gist {
    kind,
    cost: step.cost,
    to_practise: model.words[step.from.model..step.to.model].map(word => @name_of(word)),
  }

  WordMistake {
    kind,
    cost: step.cost,
    expected: @spelling(model.packed, step.expected(model.words)),
    written: @spelling(answer.packed, step.written(answer.words)),
    to_practise: step.expected(model.words).map(word => @bare_spelling(word)),
    model_offset: model.offset(step.from.model),
    answer_offset: answer.offset(step.from.answer),
  }
}

fn WordDictation.spelling(self, packed: Packed, spelled: [Word]) -> Text {
  var text = ""
  for i, word in spelled {
    if i > 0 { text.push(' ') }
    for at in word.start..word.end() {
      letter = @letters.rubric.letter(packed, at)
      text.push_char(letter.base)
      for mark in letter.marks { text.push_char(mark) }
    }
  }

  text
}

fn WordDictation.bare_spelling(self, word: Word) -> Text {
  claim result.char_list() == @name_of(word)

  var text = ""
  for at in word.start..word.end() { text.push_char(@letters.rubric.letter(@model, at).base) }
  text
}
