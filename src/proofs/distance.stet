// Facts about the edit distance, `least_cost`.

import ../aligning { Edit }
import ../rules { Place, Texts, after, origin, place }

// No way to explain an answer costs less than `least_cost`.
pub proof fn no_explanation_is_cheaper(texts: Texts, edits: [Edit], to: Place) {
  require texts.explained_by(edits, to)

  claim texts.span(origin(), to) and texts.least_cost(origin(), to) <= texts.cost_of(edits)

  if edits.last() is some(last) {
    no_explanation_is_cheaper(texts, edits[..edits.size - 1], place(last.at))
    matches_are_free(texts, after(last), to)

    // The last edit, and the matches after it, are each one more leg of the way.
    detour(texts, origin(), place(last.at), after(last))
    detour(texts, origin(), after(last), to)
  }
}

pub proof fn one_step(texts: Texts, at: Place) {
  claim texts.least_cost(at, at) == 0
  claim texts.least_cost(at, at.moved(1, 0)) == texts.gap()
  claim texts.least_cost(at, at.moved(0, 1)) == texts.gap()
  claim texts.least_cost(at, at.moved(1, 1)) == texts.change_cost(at)
}

pub proof fn matches_are_free(texts: Texts, from: Place, to: Place) {
  require texts.agree(from, to)
  decreases to.model - from.model

  claim texts.least_cost(from, to) == 0

  if from != to { matches_are_free(texts, from.moved(1, 1), to) }
}

// Going by way of a third place is never cheaper.
pub proof fn detour(texts: Texts, from: Place, via: Place, to: Place) {
  require texts.span(from, via), texts.span(via, to)
  decreases via.model - from.model + via.answer - from.answer

  claim texts.least_cost(from, to) <= texts.least_cost(from, via) + texts.least_cost(via, to)

  if from.model < via.model { detour(texts, from.moved(1, 0), via, to) }
  if from.answer < via.answer { detour(texts, from.moved(0, 1), via, to) }
  if from.model < via.model and from.answer < via.answer {
    detour(texts, from.moved(1, 1), via, to)
  }
}

// Each letter that one stretch has over the other costs a gap.
pub proof fn gaps_are_needed(texts: Texts, from: Place, to: Place) {
  require texts.span(from, to)
  decreases to.model - from.model + to.answer - from.answer

  spec surplus = (to.model - from.model) - (to.answer - from.answer)

  claim texts.least_cost(from, to) >= texts.gap() * max(surplus, -surplus)

  if from.model < to.model { gaps_are_needed(texts, from.moved(1, 0), to) }
  if from.answer < to.answer { gaps_are_needed(texts, from.moved(0, 1), to) }
  if from.model < to.model and from.answer < to.answer {
    gaps_are_needed(texts, from.moved(1, 1), to)
  }
}

// Skipping a letter of either text adds a gap at most.
proof fn skipping_one(texts: Texts, from: Place, to: Place) {
  require texts.span(from, to)
  decreases to.model - from.model + to.answer - from.answer

  spec most = texts.least_cost(from, to) + texts.gap()

  claim if from.model < to.model { texts.least_cost(from.moved(1, 0), to) <= most }
  claim if from.answer < to.answer { texts.least_cost(from.moved(0, 1), to) <= most }

  if from.model < to.model { skipping_one(texts, from.moved(1, 0), to) }
  if from.answer < to.answer { skipping_one(texts, from.moved(0, 1), to) }
}

// Further along a diagonal, the rest never costs more. That's why the search only has to keep each
// diagonal's furthest point.
pub proof fn further_is_better(texts: Texts, from: Place, further: Place, to: Place) {
  require texts.span(from, further), texts.span(further, to)
  require further.model - from.model == further.answer - from.answer
  decreases further.model - from.model

  claim texts.least_cost(further, to) <= texts.least_cost(from, to)

  if from != further {
    further_is_better(texts, from.moved(1, 1), further, to)
    skipping_one(texts, from.moved(1, 0), to)
    skipping_one(texts, from.moved(0, 1), to)
  }
}
