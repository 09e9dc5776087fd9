// Lemmas about how letters make up words.

part of laws

// The position after the last space or punctuation.
spec fn last_word_start(alphabet: Alphabet, letters: [Seen]) -> Int {
  claim 0 <= result <= letters.size and not ends_in_word(alphabet, letters[..result])
  claim every at in result..letters.size { not alphabet.parts_words(letters[at].shape) }

  if not ends_in_word(alphabet, letters) { return letters.size }
  last_word_start(alphabet, letters[..letters.size - 1])
}

proof fn one_more_word(alphabet: Alphabet, before: [Seen], word: [Seen]) {
  require not ends_in_word(alphabet, before), word.size > 0
  require every letter in word { not alphabet.parts_words(letter.shape) }

  claim words_of(alphabet, before + word) == words_of(alphabet, before) + [word]

  if word.size > 1 { one_more_word(alphabet, before, word[..word.size - 1]) }
}

proof fn words_are_parted(alphabet: Alphabet, a: [Seen], space: Seen, b: [Seen]) {
  require alphabet.parts_words(space.shape)

  claim words_of(alphabet, a + [space] + b) == words_of(alphabet, a) + words_of(alphabet, b)

  if b.size > 0 { words_are_parted(alphabet, a, space, b[..b.size - 1]) }
}
