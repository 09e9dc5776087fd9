// Finds the words of a packed text, and compares those of an answer with the model's.

import ./alphabet { Alphabet }
import ./codes { Kind, shape_of }
import ./comparing { Comparison, Point }
import ./levels { Scheme }
import ./packing { Packed }
import ./rules { Seen, seen }
import ./word_rules {
  WordTexts, ends_in_word, have_same_shapes, kind_between_words, make_up, word_texts_of, words_of,
}

// A run of a packed text's letters, with no space or punctuation in it.
pub data Word { start: Size, size: Size }

pub fn Word.end(self) -> Size { @start + @size }

// Whether some runs of a text's letters spell some words.
pub spec fn spell(runs: [Word], letters: [Seen], spelled: [List<Seen>]) -> Bool {
  runs.size == spelled.size and every at, run in runs {
    run.size > 0
      and run.start + run.size <= letters.size
      and spelled[at] == letters[run.start..run.start + run.size]
  }
}

spec fn cover(runs: [Word], at: Int) -> Bool {
  any run in runs { run.start <= at < run.start + run.size }
}

// The start and the size of each word, which only the letters' shapes decide.
spec fn runs_of(alphabet: Alphabet, shapes: [Int]) -> [(Int, Int)] {
  shape = shapes.last() else return []
  at = shapes.size - 1
  earlier = runs_of(alphabet, shapes[..at])
  if alphabet.parts_words(shape) { return earlier }
  if earlier.last() is some((start, size)) and start + size == at {
    return earlier[..earlier.size - 1] + [(start, size + 1)]
  }

  earlier + [(at, 1)]
}

spec fn bounds(words: [Word]) -> [(Int, Int)] {
  words.map(word => (Int(word.start), Int(word.size)))
}

spec fn shapes_of(letters: [Seen]) -> [Int] { letters.map(letter => Int(letter.shape)) }

// Whether two texts have the same shapes, whatever their dots and marks are.
pub spec fn have_same_outline(scheme: Scheme, a: Packed, b: Packed) -> Bool {
  a.codes.size == b.codes.size
    and every at, letter in seen(a, scheme) { letter.shape == seen(b, scheme)[at].shape }
}

// Texts with the same shapes have their words in the same places.
pub proof fn marks_move_no_word(alphabet: Alphabet, scheme: Scheme, a: Packed, b: Packed) {
  require have_same_outline(scheme, a, b)

  claim if find_words(alphabet, a, scheme) returns first
      and find_words(alphabet, b, scheme) returns second {
    first == second
  }
}

pub fn find_words(alphabet: Alphabet, packed: Packed, scheme: Scheme) -> List<Word> {
  spec letters = seen(packed, scheme)

  claim spell(result, letters, words_of(alphabet, letters))
  claim bounds(result) == runs_of(alphabet, shapes_of(letters))

  // They're in order, and hold just the letters that aren't spaces or punctuation.
  claim every at in 1..result.size {
    result[at - 1].start + result[at - 1].size < result[at].start
  }

  claim every at, letter in letters { cover(result, at) == not alphabet.parts_words(letter.shape) }

  var words = List<Word>()
  for at, code in packed.codes {
    invariant spell(words, letters, words_of(alphabet, letters[..at]))
    invariant bounds(words) == runs_of(alphabet, shapes_of(letters)[..at])
    invariant every word in words { word.start + word.size <= at }
    invariant ends_in_word(alphabet, letters[..at])
      == (words.last() is some(word) and word.start + word.size == at)

    if alphabet.parts_words(shape_of(code & scheme.mask)) { continue }
    if edit words.last() is some(word) and word.end() == at {
      word.size += 1
    } else {
      words.push(Word { start: at, size: 1 })
    }
  }

  words
}

// Its methods take a Point that counts words, and not letters.
pub type WordComparison {
  pub readonly letters: Comparison,
  pub readonly model: List<Word>,
  pub readonly answer: List<Word>,
  pub readonly texts: ProofOnly<WordTexts>,
}
  claim @texts.scheme == @letters.scheme
  claim spell(@model, @letters.texts.model, @texts.model)
  claim spell(@answer, @letters.texts.answer, @texts.answer)

pub fn WordComparison.new(
  alphabet: Alphabet,
  model: Packed,
  answer: Packed,
  scheme: Scheme,
) -> WordComparison {
  claim result.texts == word_texts_of(alphabet, model, answer, scheme)
  claim result.model == find_words(alphabet, model, scheme)

  WordComparison {
    letters: Comparison(model, answer, scheme),
    model: find_words(alphabet, model, scheme),
    answer: find_words(alphabet, answer, scheme),
    texts: proof_only(word_texts_of(alphabet, model, answer, scheme)),
  }
}

pub fn WordComparison.end(self) -> Point { Point { model: @model.size, answer: @answer.size } }

// Returns the mistake in writing the answer's next word for the model's, if it is one.
pub fn WordComparison.kind_at(self, at: Point) -> Kind? {
  require at.model < @model.size, at.answer < @answer.size

  claim result == kind_between_words(@texts.model[at.model], @texts.answer[at.answer])

  expected = @model[at.model]
  written = @answer[at.answer]
  if expected.size != written.size { return :shape }
  kind_over(@letters, Point { model: expected.start, answer: written.start }, expected.size)
}

// For each word of the answer, returns the first later one that together with it has the shapes of
// a word of the model, if there is one.
pub fn WordComparison.second_halves(self, model: Size) -> List<Size?> {
  require model < @model.size

  claim result.size == @answer.size
  claim every at, found in result { is_second_half(@texts, model, at, found) }

  whole = @model[model]

  spec letters = @texts.model[model]

  var halves = List<Size?>.filled(@answer.size, none)

  // For each size, the nearest later word of that size that ends as the whole does.
  var endings = List<Size?>.filled(whole.size, none)
  for at, half in reverse @answer {
    invariant every first in at..@answer.size {
      is_second_half(@texts, model, first, halves[first])
    }

    invariant every size, found in endings {
      (if found is some(ending) {
        at <= ending < @answer.size and is_ending(letters, size, @texts.answer[ending])
      })
        and every other in at..(found else @answer.size) {
          not is_ending(letters, size, @texts.answer[other])
        }
    }

    spec spelled = @texts.answer[at]

    prove every other in @texts.answer {
      make_up(spelled, other, letters)
        == (half.size < whole.size
          and have_same_shapes(letters[..half.size], spelled)
          and is_ending(letters, whole.size - half.size, other))
    }

    if half.size >= whole.size { continue }
    rest = whole.size - half.size
    if @has_shapes_at(whole.start, half) { halves[at] = endings[rest] }
    if @has_shapes_at(whole.start + rest, half) { endings[half.size] = at }
  }

  halves
}

// Whether this is the first word of the answer that completes a word of the model after its first
// half, or is none because no word does.
pub spec fn is_second_half(texts: WordTexts, model: Int, first: Int, found: Size?) -> Bool {
  require 0 <= model < texts.model.size and 0 <= first < texts.answer.size

  whole = texts.model[model]
  (if found is some(second) {
    first < second < texts.answer.size and make_up(texts.answer[first], texts.answer[second], whole)
  })
    and every other in first + 1..(found else texts.answer.size) {
      not make_up(texts.answer[first], texts.answer[other], whole)
    }
}

// Whether a word has the shapes of so many letters at the end of another.
spec fn is_ending(whole: [Seen], size: Int, part: [Seen]) -> Bool {
  opaque

  0 <= size <= whole.size and have_same_shapes(whole[whole.size - size..], part)
}

// Whether a word of the answer has the shapes of the model's letters from a position on.
fn WordComparison.has_shapes_at(self, model: Size, written: Word) -> Bool {
  proved require model + written.size <= @letters.texts.model.size
  proved require written.start + written.size <= @letters.texts.answer.size

  kind_over(@letters, Point { model, answer: written.start }, written.size) != :shape
}

// If the answer's next word has the shapes of the model's next two, returns what that join costs.
pub fn WordComparison.join_cost(self, at: Point) -> Int? {
  require at.model < @model.size, at.answer < @answer.size

  claim result
    == if @texts.model.get(at.model + 1) is some(next) {
      word_rules.join_cost(@texts.scheme, @texts.model[at.model], next, @texts.answer[at.answer])
    } else {
      none
    }

  first = @model[at.model]
  second = try @model.get(at.model + 1)
  whole = @answer[at.answer]
  if whole.size != first.size + second.size { return none }

  middle = whole.start + first.size
  in_first = kind_over(@letters, Point { model: first.start, answer: whole.start }, first.size)
  in_second = kind_over(@letters, Point { model: second.start, answer: middle }, second.size)
  if in_first == :shape or in_second == :shape { return none }
  @gap() + min(@cost(in_first), @cost(in_second))
}

// Returns the one mistake that covers all of those in a run of letters, if there are any.
fn kind_over(letters: Comparison, from: Point, size: Size) -> Kind? {
  proved require from.model + size <= letters.texts.model.size
  proved require from.answer + size <= letters.texts.answer.size

  spec expected = letters.texts.model[from.model..from.model + size]
  spec written = letters.texts.answer[from.answer..from.answer + size]

  claim result == kind_between_words(expected, written)

  var found: Kind? = none
  for i in 0..size {
    invariant found is not some(:shape | :missing | :extra)
    invariant have_same_shapes(expected[..i], written[..i])
    invariant (found is some(:dots | :dots_and_vowels))
      == any at in 0..i { expected[at].dots != written[at].dots }
    invariant (found is some(:vowels | :dots_and_vowels)) == any at in 0..i {
      expected[at].vowels != written[at].vowels
        or expected[at].unknown_marks != written[at].unknown_marks
    }

    kind = letters.kind_at(Point { model: from.model + i, answer: from.answer + i }) else continue
    if kind == :shape { return :shape }
    found = if found is none or found == kind { kind } else { :dots_and_vowels }
  }

  found
}

// One word's worth.
pub fn WordComparison.gap(self) -> Int { @letters.scheme.letter_cost }

// What a word is charged for a kind of mistake, or for none.
pub fn WordComparison.cost(self, kind: Kind?) -> Int {
  if kind is some(mistake) { @letters.scheme.cost(mistake) } else { 0 }
}

// Returns what marking by letter would take off for writing some of the answer's words for some of
// the model's. It's asked of most pairs of words, and they're short, so it fills in the plain grid,
// which is far quicker for them than starting a search.
pub fn WordComparison.letter_loss(self, expected: [Word], written: [Word]) -> Int {
  gap = @gap()
  columns = positions(written)
  var row = List.filled_by(columns.size + 1, count => count * gap)
  for model in positions(expected) {
    var diagonal = row[0]
    row[0] += gap
    for i, answer in columns {
      changed = diagonal + @cost(@letters.kind_at(Point { model, answer }))
      diagonal = row[i + 1]
      row[i + 1] = min(changed, min(row[i], diagonal) + gap)
    }
  }

  row[columns.size]
}

// Returns the positions of some words' letters. Whatever ends a word stands for the space before
// the next, since neither has the shape of any letter of a word.
fn positions(words: [Word]) -> List<Size> {
  var found = List<Size>()
  for i, word in words {
    if i > 0 { found.push(words[i - 1].end()) }
    for at in word.start..word.end() { found.push(at) }
  }

  found
}
