// The rules of marking by word, in the terms that the claims use. A program doesn't call any of
// this.

import ./alphabet { Alphabet }
import ./codes { Kind }
import ./levels { Scheme }
import ./packing { Packed }
import ./rules { Place, Seen, origin, seen }

// Whether the last of some letters is part of a word.
pub spec fn ends_in_word(alphabet: Alphabet, letters: [Seen]) -> Bool {
  letters.last() is some(last) and not alphabet.parts_words(last.shape)
}

// The runs of letters between spaces and punctuation.
pub spec fn words_of(alphabet: Alphabet, letters: [Seen]) -> [List<Seen>] {
  claim every word in result { not word.is_empty() }
  claim result.is_empty() == every letter in letters { alphabet.parts_words(letter.shape) }

  last = letters.last() else return []
  before = letters[..letters.size - 1]
  earlier = words_of(alphabet, before)
  if not ends_in_word(alphabet, letters) { return earlier }
  if not ends_in_word(alphabet, before) { return earlier + [[last]] }
  earlier[..earlier.size - 1] + [earlier[earlier.size - 1] + [last]]
}

pub spec fn have_same_shapes(a: [Seen], b: [Seen]) -> Bool {
  a.size == b.size and every at in 0..a.size {
    a[at].shape == b[at].shape and a[at].unknown_base == b[at].unknown_base
  }
}

// What a teacher calls it when one word is written for another.
pub spec fn kind_between_words(expected: [Seen], written: [Seen]) -> Kind? {
  opaque

  claim (result is none) == (expected == written)
  claim (result is some(:shape)) == not have_same_shapes(expected, written)
  claim result is not some(:missing | :extra)

  if not have_same_shapes(expected, written) { return :shape }
  wrong_dots = any at in 0..expected.size { expected[at].dots != written[at].dots }
  wrong_vowels = any at in 0..expected.size {
    expected[at].vowels != written[at].vowels
      or expected[at].unknown_marks != written[at].unknown_marks
  }

  if wrong_vowels {
    return if wrong_dots { :dots_and_vowels } else { :vowels }
  }

  if wrong_dots { :dots } else { none }
}

// Whether two words together have the shapes of a third.
pub spec fn make_up(first: [Seen], second: [Seen], whole: [Seen]) -> Bool {
  opaque

  whole.size == first.size + second.size
    and have_same_shapes(whole[..first.size], first)
    and have_same_shapes(whole[first.size..], second)
}

// The words of a model and of an answer, as one level sees them. A Place in them counts words.
pub spec data WordTexts { model: List<List<Seen>>, answer: List<List<Seen>>, scheme: Scheme }

pub spec fn word_texts_of(
  alphabet: Alphabet,
  model: Packed,
  answer: Packed,
  scheme: Scheme,
) -> WordTexts {
  WordTexts {
    model: words_of(alphabet, seen(model, scheme)),
    answer: words_of(alphabet, seen(answer, scheme)),
    scheme,
  }
}

// One word's worth.
pub spec fn WordTexts.gap(self) -> Int { @scheme.letter_cost }

// What it costs to write one word for another.
pub spec fn change_cost(scheme: Scheme, expected: [Seen], written: [Seen]) -> Int {
  opaque

  claim 0 <= result <= scheme.letter_cost
  claim (result == 0) == (expected == written)

  if kind_between_words(expected, written) is some(kind) { scheme.cost(kind) } else { 0 }
}

// What it costs to write two words as one, if that has their shapes.
pub spec fn join_cost(scheme: Scheme, first: [Seen], second: [Seen], whole: [Seen]) -> Int? {
  opaque

  claim if result is some(cost) { cost >= scheme.letter_cost }

  if whole.size != first.size + second.size or not make_up(first, second, whole) { return none }
  scheme.letter_cost + min(
    change_cost(scheme, first, whole[..first.size]),
    change_cost(scheme, second, whole[first.size..]),
  )
}

pub spec fn WordTexts.end(self) -> Place { Place { model: @model.size, answer: @answer.size } }

pub spec fn WordTexts.have(self, at: Place) -> Bool {
  0 <= at.model <= @model.size and 0 <= at.answer <= @answer.size
}

// What one step of an explanation costs, if a step can lead from one place to the other.
pub spec fn WordTexts.step_cost(self, from: Place, to: Place) -> Int? {
  if not @have(from) or not @have(to) { return none }
  expected = to.model - from.model
  written = to.answer - from.answer
  if (expected == 1 and written == 0) or (expected == 0 and written == 1) { return @gap() }
  if expected < 1 or written < 1 { return none }

  first = @answer[from.answer]
  if expected == 1 and written == 1 { return change_cost(@scheme, @model[from.model], first) }
  if expected == 2 and written == 1 {
    return join_cost(@scheme, @model[from.model], @model[from.model + 1], first)
  }

  // A split costs one word, and so does each extra word between its halves.
  if expected == 1 and make_up(first, @answer[to.answer - 1], @model[from.model]) {
    return (written - 1) * @gap()
  }

  none
}

// Every place that a step might lead to.
pub spec fn WordTexts.places_after(self, from: Place) -> [Place] {
  [from.moved(0, 1), from.moved(2, 1)]
    + range_list(from.answer, @answer.size + 1)
      .map(answer => Place { model: from.model + 1, answer })
}

pub spec fn WordTexts.words_left(self, from: Place) -> Int {
  max(@model.size - from.model, 0) + max(@answer.size - from.answer, 0)
}

// The cost of the cheapest way to explain the rest of both texts, found by trying every step.
pub spec fn WordTexts.least_cost(self, from: Place) -> Int {
  opaque

  decreases (@words_left(from), 1, 0)
  claim result >= 0

  @least_by_way_of(from, @places_after(from)) else 0
}

pub spec fn WordTexts.least_by_way_of(self, from: Place, places: [Place]) -> Int? {
  decreases (@words_left(from), 0, places.size)
  claim (result else 0) >= 0

  to = try places.last()
  others = @least_by_way_of(from, places[..places.size - 1])
  cost = @step_cost(from, to) else return others
  total = cost + @least_cost(to)
  min(total, others else total)
}

pub spec fn WordTexts.score(self) -> Int {
  opaque

  max(@model.size * @gap() - @least_cost(origin()), 0)
}

// One word is changed, added or left out, at some position in a text.
pub spec data WordChange { at: Int, removed: Int, added: Int }

pub spec fn WordChange.turns(self, text: [List<Seen>], into: [List<Seen>]) -> Bool {
  0 <= @removed <= 1
    and 0 <= @added <= 1
    and 0 <= @at <= text.size - @removed
    and into.size == text.size - @removed + @added
    and text[..@at] == into[..@at]
    and text[@at + @removed..] == into[@at + @added..]
}
