// Lemmas that compare a level that accepts either fathatan with one that doesn't.

part of laws

// Whether two schemes differ at most in whether they accept either fathatan.
spec fn charge_alike(a: Scheme, b: Scheme) -> Bool {
  a == Scheme { ..b, accepts_either_fathatan: a.accepts_either_fathatan }
}

proof fn levels_charge_alike(alphabet: Alphabet, level: Level, on: Scheme, off: Scheme) {
  require Scheme(level, alphabet) returns made and made == on
  require Scheme(Level { ..level, accepts_either_fathatan: false }, alphabet) returns made
    and made == off

  claim charge_alike(on, off) and not off.accepts_either_fathatan
}

proof fn letters_cost_alike(a: Texts, b: Texts, from: Place) {
  require a.model == b.model and a.answer == b.answer and charge_alike(a.scheme, b.scheme)
  decreases max(a.model.size - from.model, 0) + max(a.answer.size - from.answer, 0)

  claim a.least_cost(from, a.end()) == b.least_cost(from, a.end())

  if from.model < a.model.size { letters_cost_alike(a, b, from.moved(1, 0)) }
  if from.answer < a.answer.size { letters_cost_alike(a, b, from.moved(0, 1)) }
  if from.model < a.model.size and from.answer < a.answer.size {
    letters_cost_alike(a, b, from.moved(1, 1))
  }
}

proof fn words_cost_no_more(a: WordTexts, b: WordTexts, from: Place) {
  require a.model == b.model and a.answer == b.answer and charge_alike(a.scheme, b.scheme)
  require a.have(from)
  decreases a.words_left(from)

  claim a.least_cost(from) <= b.least_cost(from)

  if from != a.end() {
    to = best_step(b, from)

    // The best step under one scheme is a step of the same cost under the other.
    no_step_is_cheaper(a, from, to)
    words_cost_no_more(a, b, to)
  }
}

proof fn nothing_moves(alphabet: Alphabet, scheme: Scheme, seat: Seat, letters: [Seen]) {
  require keeps_to(alphabet, scheme, seat, letters)

  claim counted(alphabet, scheme, seat, letters) == letters

  prove every at: Int { moved_from(alphabet, scheme, seat, letters, at) == 0 }
}

// The reading in which the texts' fathatans are already where they count is the texts as typed.
proof fn one_reading_is_as_typed(alphabet: Alphabet, seat: Seat, on: Texts, off: Texts) {
  require on.model == off.model and on.answer == off.answer
  require charge_alike(on.scheme, off.scheme) and not off.scheme.accepts_either_fathatan

  claim if keeps_to(alphabet, on.scheme, seat, on.model)
      and keeps_to(alphabet, on.scheme, seat, on.answer) {
    cheaper = cheaper_reading(alphabet, on)
    cheaper.least_cost(origin(), cheaper.end()) <= off.least_cost(origin(), off.end())
      and cheaper_word_reading(alphabet, on).score() >= cheaper_word_reading(alphabet, off).score()
  }

  if keeps_to(alphabet, on.scheme, seat, on.model)
      and keeps_to(alphabet, on.scheme, seat, on.answer) {
    nothing_moves(alphabet, on.scheme, seat, on.model)
    nothing_moves(alphabet, on.scheme, seat, on.answer)
    letters_cost_alike(on, off, origin())
    words_are_counted_apart(alphabet, on.scheme, :before_alef, on.model)
    words_are_counted_apart(alphabet, on.scheme, :on_alef, on.model)
    words_cost_no_more(
      word_reading_of(alphabet, seat, on),
      word_reading_of(alphabet, seat, off),
      origin(),
    )
  }
}
