// Lemmas that show that a fathatan stays in its word.

part of laws

// A fathatan never leaves its word, and no other word affects where it counts.
proof fn words_are_counted_apart(alphabet: Alphabet, scheme: Scheme, seat: Seat, letters: [Seen]) {
  claim words_of(alphabet, counted(alphabet, scheme, seat, letters))
    == words_of(alphabet, letters).map(word => counted(alphabet, scheme, seat, word))

  decreases letters.size

  if letters.size > 0 {
    start = min(last_word_start(alphabet, letters), letters.size - 1)
    before = letters[..start]
    rest = letters[start..]
    prove letters == before + rest
    parts_are_counted_apart(alphabet, scheme, seat, before, rest)
    words_are_counted_apart(alphabet, scheme, seat, before)
    if ends_in_word(alphabet, letters) {
      one_more_word(alphabet, before, rest)
      one_more_word(
        alphabet,
        counted(alphabet, scheme, seat, before),
        counted(alphabet, scheme, seat, rest),
      )
    }
  }
}

proof fn parts_are_counted_apart(
  alphabet: Alphabet,
  scheme: Scheme,
  seat: Seat,
  a: [Seen],
  b: [Seen],
) {
  require b.size > 0, not ends_in_word(alphabet, a) or alphabet.parts_words(b[0].shape)

  claim counted(alphabet, scheme, seat, a + b)
    == counted(alphabet, scheme, seat, a) + counted(alphabet, scheme, seat, b)
}

proof fn one_word_in_a_reading(
  alphabet: Alphabet,
  seat: Seat,
  a: Texts,
  b: Texts,
  change: WordChange,
) {
  require a.model == b.model and a.scheme == b.scheme
  require change.turns(words_of(alphabet, a.answer), words_of(alphabet, b.answer))

  spec before = word_reading_of(alphabet, seat, a)
  spec after = word_reading_of(alphabet, seat, b)

  claim after.least_cost(origin()) <= before.least_cost(origin()) + before.gap()
  claim before.model.size == words_of(alphabet, a.model).size and after.model == before.model

  words_are_counted_apart(alphabet, a.scheme, seat, a.model)
  words_are_counted_apart(alphabet, a.scheme, seat, a.answer)
  words_are_counted_apart(alphabet, a.scheme, seat, b.answer)
  prove change.turns(before.answer, after.answer)
  one_change_costs_at_most_one(before, after, change, origin())
}
