// Finds the words of a packed text, and compares those of an answer with the model's.

import ./alphabet { Alphabet }
import ./codes { Kind, shape_of }
import ./comparing { Comparison, Point }
import ./packing { Packed }

// A run of a packed text's letters, with no space or punctuation in it.
pub data Word { start: Size, size: Size }

pub fn Word.end(self) -> Size { @start + @size }

pub fn find_words(alphabet: Alphabet, packed: Packed) -> List<Word> {
  var words = List<Word>()
  for at, code in packed.codes {
    if alphabet.parts_words(shape_of(code)) { continue }
    if edit words.last() is some(word) and word.end() == at {
      word.size += 1
    } else {
      words.push(Word { start: at, size: 1 })
    }
  }

  words
}

// Its methods take a Point that counts words, and not letters.
pub type WordComparison {
  pub readonly letters: Comparison,
  pub readonly model: [Word],
  pub readonly answer: [Word],
}

pub fn WordComparison.new(
  take letters: Comparison,
  model: [Word],
  answer: [Word],
) -> WordComparison {
  WordComparison { letters, model, answer }
}

pub fn WordComparison.end(self) -> Point { Point { model: @model.size, answer: @answer.size } }

// Returns the mistake in writing the answer's next word for the model's, if it is one.
pub fn WordComparison.kind_at(self, at: Point) -> Kind? {
  expected = @model[at.model]
  written = @answer[at.answer]
  if expected.size != written.size { return :shape }
  kind_over(@letters, Point { model: expected.start, answer: written.start }, expected.size)
}

// For each word of the answer, returns the first later one that together with it has the shapes of
// a word of the model, if there is one.
pub fn WordComparison.second_halves(self, model: Size) -> List<Size?> {
  whole = @model[model]
  var halves = List<Size?>.filled(@answer.size, none)

  // For each size, the nearest later word of that size that ends as the whole does.
  var endings = List<Size?>.filled(whole.size, none)
  for at, half in reverse @answer {
    if half.size >= whole.size { continue }
    rest = whole.size - half.size
    if @has_shapes_at(whole.start, half) { halves[at] = endings[rest] }
    if @has_shapes_at(whole.start + rest, half) { endings[half.size] = at }
  }

  halves
}

// Whether a word of the answer has the shapes of the model's letters from a position on.
fn WordComparison.has_shapes_at(self, model: Size, written: Word) -> Bool {
  kind_over(@letters, Point { model, answer: written.start }, written.size) != :shape
}

// If the answer's next word has the shapes of the model's next two, returns what that join costs.
pub fn WordComparison.join_cost(self, at: Point) -> Int? {
  first = @model[at.model]
  second = try @model.get(at.model + 1)
  whole = @answer[at.answer]
  if whole.size != first.size + second.size { return none }

  middle = whole.start + first.size
  in_first = kind_over(@letters, Point { model: first.start, answer: whole.start }, first.size)
  in_second = kind_over(@letters, Point { model: second.start, answer: middle }, second.size)
  if in_first == :shape or in_second == :shape { return none }
  @gap() + min(@cost(in_first), @cost(in_second))
}

// Returns the one mistake that covers all of those in a run of letters, if there are any.
fn kind_over(letters: Comparison, from: Point, size: Size) -> Kind? {
  var found: Kind? = none
  for i in 0..size {
    kind = letters.kind_at(Point { model: from.model + i, answer: from.answer + i }) else continue
    if kind == :shape { return :shape }
    found = if found is none or found == kind { kind } else { :dots_and_vowels }
  }

  found
}

// One word's worth.
pub fn WordComparison.gap(self) -> Int { @letters.scheme.letter_cost }

// What a word is charged for a kind of mistake, or for none.
pub fn WordComparison.cost(self, kind: Kind?) -> Int {
  if kind is some(mistake) { @letters.scheme.cost(mistake) } else { 0 }
}

// Returns what marking by letter would take off for writing some of the answer's words for some of
// the model's. It's asked of most pairs of words, and they're short, so it fills in the plain grid,
// which is far quicker for them than starting a search.
pub fn WordComparison.letter_loss(self, expected: [Word], written: [Word]) -> Int {
  gap = @gap()
  columns = positions(written)
  var row = List.filled_by(columns.size + 1, count => count * gap)
  for model in positions(expected) {
    var diagonal = row[0]
    row[0] += gap
    for i, answer in columns {
      changed = diagonal + @cost(@letters.kind_at(Point { model, answer }))
      diagonal = row[i + 1]
      row[i + 1] = min(changed, min(row[i], diagonal) + gap)
    }
  }

  row[columns.size]
}

// Returns the positions of some words' letters. Whatever ends a word stands for the space before
// the next, since neither has the shape of any letter of a word.
fn positions(words: [Word]) -> List<Size> {
  var found = List<Size>()
  for i, word in words {
    if i > 0 { found.push(words[i - 1].end()) }
    for at in word.start..word.end() { found.push(at) }
  }

  found
}
