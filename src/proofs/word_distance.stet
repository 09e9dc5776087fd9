// Facts about the cost of the cheapest explanation by word, `least_cost`.

import ../rules { Place }
import ../word_rules { WordChange, WordTexts }

// Whether a cheapest explanation of the rest of the texts can start with a step.
pub spec fn is_best_step(texts: WordTexts, from: Place, to: Place) -> Bool {
  texts.step_cost(from, to) is some(cost) and texts.least_cost(from) == cost + texts.least_cost(to)
}

pub proof fn no_step_is_cheaper(texts: WordTexts, from: Place, to: Place) {
  claim if texts.step_cost(from, to) is some(cost) {
    texts.least_cost(from) <= cost + texts.least_cost(to)
  }

  if texts.step_cost(from, to) is not none {
    prove to.model != from.model + 1 or texts.places_after(from)[2 + to.answer - from.answer] == to
    every_place_is_tried(texts, from, texts.places_after(from))
  }
}

proof fn every_place_is_tried(texts: WordTexts, from: Place, places: [Place]) {
  claim every to in places {
    if texts.step_cost(from, to) is some(cost) {
      texts.least_by_way_of(from, places) is some(least) and least <= cost + texts.least_cost(to)
    }
  }

  claim if texts.least_by_way_of(from, places) is some(least) {
    any to in places {
      texts.step_cost(from, to) is some(cost) and least == cost + texts.least_cost(to)
    }
  }

  if places.size > 0 { every_place_is_tried(texts, from, places[..places.size - 1]) }
}

// Returns where the first step of a cheapest explanation leads.
pub spec fn best_step(texts: WordTexts, from: Place) -> Place {
  opaque

  claim if texts.have(from) and from != texts.end() { is_best_step(texts, from, result) }

  proof every_place_is_tried(texts, from, texts.places_after(from))
  prove if texts.have(from) and from != texts.end() {
    texts.step_cost(
      from,
      texts.places_after(from)[if from.model < texts.model.size { 2 } else { 0 }],
    ) is not none
  }

  texts.places_after(from).first_where(to => is_best_step(texts, from, to)) else from
}

pub proof fn nothing_left_is_free(texts: WordTexts) { claim texts.least_cost(texts.end()) == 0 }

// Any words can be explained as wrong, missing or extra, for one word's worth each.
pub proof fn words_can_be_passed(texts: WordTexts, from: Place, to: Place) {
  require texts.have(from)
    and texts.have(to)
    and from.model <= to.model
    and from.answer <= to.answer
  decreases texts.words_left(from)

  spec count = max(to.model - from.model, to.answer - from.answer)

  claim texts.least_cost(from) <= count * texts.gap() + texts.least_cost(to)

  if from != to {
    next = from.moved(min(to.model - from.model, 1), min(to.answer - from.answer, 1))
    no_step_is_cheaper(texts, from, next)
    words_can_be_passed(texts, next, to)
  }
}

// An answer costs nothing just when it has the model's words.
pub proof fn only_a_match_is_free(texts: WordTexts, from: Place) {
  require texts.have(from)
  decreases texts.words_left(from)

  claim (texts.least_cost(from) == 0) == (texts.model[from.model..] == texts.answer[from.answer..])

  nothing_left_is_free(texts)
  to = best_step(texts, from)
  prove from == texts.end() or texts.least_cost(from) > 0 or to == from.moved(1, 1)
  if texts.have(from.moved(1, 1)) {
    no_step_is_cheaper(texts, from, from.moved(1, 1))
    only_a_match_is_free(texts, from.moved(1, 1))
  }
}

spec fn differ_by(a: WordTexts, b: WordTexts, change: WordChange) -> Bool {
  a.model == b.model and a.scheme == b.scheme and change.turns(a.answer, b.answer)
}

// Past the change, the same steps explain both answers.
proof fn the_rest_costs_no_more(a: WordTexts, b: WordTexts, change: WordChange, from: Place) {
  require differ_by(a, b, change) and a.have(from) and from.answer >= change.at + change.removed
  decreases a.words_left(from)

  spec shift = change.added - change.removed

  claim b.least_cost(from.moved(0, shift)) <= a.least_cost(from)

  if from != a.end() {
    to = best_step(a, from)
    no_step_is_cheaper(b, from.moved(0, shift), to.moved(0, shift))
    the_rest_costs_no_more(a, b, change, to)
  }
}

// The cheapest explanation of one answer serves for the other, but for the step that meets the
// change.
pub proof fn one_change_costs_at_most_one(
  a: WordTexts,
  b: WordTexts,
  change: WordChange,
  from: Place,
) {
  require a.model == b.model and a.scheme == b.scheme and change.turns(a.answer, b.answer)
  require a.have(from) and from.answer <= change.at
  decreases a.words_left(from)

  claim b.least_cost(from) <= a.least_cost(from) + a.gap()

  to = best_step(a, from)
  shifted = to.moved(0, change.added - change.removed)
  if from.answer == change.at and change.removed == 0 {
    // A word that's added between two steps is extra.
    words_can_be_passed(b, from, from.moved(0, change.added))
    the_rest_costs_no_more(a, b, change, from)
  } else if to.answer <= change.at {
    // A step before the change is a step for both answers.
    prove b.step_cost(from, to) == a.step_cost(from, to)

    // So it's one way for the second to start.
    no_step_is_cheaper(b, from, to)
    one_change_costs_at_most_one(a, b, change, to)
  } else if from.answer < change.at and to.answer > change.at + change.removed {
    // A change between the halves of a split leaves it a split.
    prove b.step_cost(from, shifted) == (shifted.answer - from.answer - 1) * a.gap()
    no_step_is_cheaper(b, from, shifted)
    the_rest_costs_no_more(a, b, change, to)
  } else {
    // Otherwise, the step's words are now just wrong, missing or extra.
    words_can_be_passed(b, from, shifted)
    the_rest_costs_no_more(a, b, change, to)
  }
}
