// Lemmas for finding the cheapest explanation by word.

part of word_aligning

// The first later word of the answer that makes up the model's next word with the answer's next.
spec fn second_half_at(texts: WordTexts, at: Place) -> Int? {
  opaque

  claim if result is some(second) {
    texts.have(at)
      and at.model < texts.model.size
      and at.answer < second < texts.answer.size
      and make_up(texts.answer[at.answer], texts.answer[second], texts.model[at.model])
  }

  claim if texts.have(at) and at.model < texts.model.size {
    every other in at.answer + 1..(result else texts.answer.size) {
      not make_up(texts.answer[at.answer], texts.answer[other], texts.model[at.model])
    }
  }

  whole = try texts.model.get(at.model)
  first = try texts.answer.get(at.answer)
  at.answer
    + 1
    + (try texts.answer[at.answer + 1..].find_where(word => make_up(first, word, whole)))
}

// Where a move leads, if it can be made.
spec fn target(texts: WordTexts, at: Place, move: Move) -> Place {
  match move {
    :paired => at.moved(1, 1)
    :missing => at.moved(1, 0)
    :extra => at.moved(0, 1)
    :joined => at.moved(2, 1)
    :split => if second_half_at(texts, at) is some(half) {
      Place { model: at.model + 1, answer: half + 1 }
    } else {
      at
    }
  }
}

spec fn is_best_move(texts: WordTexts, at: Place, move: Move) -> Bool {
  opaque

  is_best_step(texts, at, target(texts, at, move))
}

// Whether a row has the right prices, from some word of the answer on.
spec fn Row.is_priced(self, texts: WordTexts, model: Int, from: Int) -> Bool {
  @prices.size == texts.answer.size + 1 and every answer in max(from, 0)..@prices.size {
    @prices[answer].cost == texts.least_cost(Place { model, answer })
  }
}

// Whether a row has the right moves, from some word of the answer on.
spec fn Row.is_solved(self, texts: WordTexts, model: Int, from: Int) -> Bool {
  @moves.size == texts.answer.size + 1 and every answer in max(from, 0)..@moves.size {
    at = Place { model, answer }
    at == texts.end() or is_best_move(texts, at, @moves[answer])
  }
}

// No way to explain an answer costs less than the one that `align_words` finds.
pub proof fn no_explanation_is_cheaper(texts: WordTexts, steps: [Step], end: Place) {
  require lead_to(texts, steps, end)

  claim if end == texts.end() {
    texts.least_cost(origin()) <= steps.sum(step => step.full_cost(texts))
  }

  claim texts.least_cost(origin())
    <= steps.sum(step => step.full_cost(texts)) + texts.least_cost(end)

  nothing_left_is_free(texts)
  if steps.last() is some(last) {
    no_explanation_is_cheaper(texts, steps[..steps.size - 1], place(last.from))
    no_step_is_cheaper(texts, place(last.from), end)
  }
}

// It's enough to try the nearest second half, since a later one would only make this one extra.
proof fn some_move_is_best(texts: WordTexts, at: Place) {
  require texts.have(at)

  claim at == texts.end()
    or is_best_move(texts, at, :paired)
    or is_best_move(texts, at, :missing)
    or is_best_move(texts, at, :extra)
    or is_best_move(texts, at, :split)
    or is_best_move(texts, at, :joined)

  to = best_step(texts, at)
  if at != texts.end() and to.answer >= at.answer + 2 {
    nearest = target(texts, at, :split)
    no_step_is_cheaper(texts, at, nearest)
    words_can_be_passed(texts, nearest, to)
  }
}
