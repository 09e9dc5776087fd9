// A model or an answer, in the form in which it's marked.

import ./alphabet { Alphabet }
import ./packing { Packed, Unit, pack }
import ./rubric { Rubric }
import ./words { Word, find_words }

// A packed text, and the size in bytes of the text that it was packed from.
pub data Passage { packed: Packed, size: Size }

pub fn Passage.new(alphabet: Alphabet, text: Str, unit: Unit) -> Passage {
  claim identical(result.packed, pack(alphabet, text, unit)) and result.size == text.size

  Passage { packed: pack(alphabet, text, unit), size: text.size }
}

// Returns the byte at which a letter starts. Past the last letter, that's the end of the text.
pub fn Passage.offset(self, letter: Size) -> Size { @packed.offsets.get(letter) else @size }

// A text that's been packed by word, and parted into its words.
pub data WordPassage { letters: Passage, words: List<Word> }

pub fn WordPassage.new(rubric: Rubric, text: Str) -> WordPassage {
  claim identical(result.letters, Passage(rubric.alphabet, text, :word))
    and result.is_parted(rubric)

  letters = Passage(rubric.alphabet, text, :word)
  words = find_words(rubric.alphabet, letters.packed, rubric.scheme)
  WordPassage { letters, words }
}

// Whether its words are those of its letters.
pub spec fn WordPassage.is_parted(self, rubric: Rubric) -> Bool {
  find_words(rubric.alphabet, @letters.packed, rubric.scheme) == @words
}

// Returns the byte at which a word starts. Past the last word, that's the end of the text.
pub fn WordPassage.offset(self, word: Size) -> Size {
  if @words.get(word) is some(found) { @letters.offset(found.start) } else { @letters.size }
}
