// Facts about the cost of the cheapest explanation by word, `least_cost`.

import ../rules { Place }
import ../word_rules { WordTexts }

// Whether a cheapest explanation of the rest of the texts can start with a step.
pub spec fn is_best_step(texts: WordTexts, from: Place, to: Place) -> Bool {
  texts.step_cost(from, to) is some(cost) and texts.least_cost(from) == cost + texts.least_cost(to)
}

pub proof fn no_step_is_cheaper(texts: WordTexts, from: Place, to: Place) {
  claim if texts.step_cost(from, to) is some(cost) {
    texts.least_cost(from) <= cost + texts.least_cost(to)
  }

  if texts.step_cost(from, to) is not none {
    prove to.model != from.model + 1 or texts.places_after(from)[2 + to.answer - from.answer] == to
    prove texts.places_after(from).has(to)
    every_place_is_tried(texts, from, texts.places_after(from))
  }
}

proof fn every_place_is_tried(texts: WordTexts, from: Place, places: [Place]) {
  claim every to in places {
    if texts.step_cost(from, to) is some(cost) {
      texts.least_by_way_of(from, places) is some(least) and least <= cost + texts.least_cost(to)
    }
  }

  claim if texts.least_by_way_of(from, places) is some(least) {
    any to in places {
      texts.step_cost(from, to) is some(cost) and least == cost + texts.least_cost(to)
    }
  }

  if places.size > 0 { every_place_is_tried(texts, from, places[..places.size - 1]) }
}

// Returns where the first step of a cheapest explanation leads.
pub spec fn best_step(texts: WordTexts, from: Place) -> Place {
  opaque

  claim if texts.have(from) and from != texts.end() { is_best_step(texts, from, result) }

  proof every_place_is_tried(texts, from, texts.places_after(from))
  prove if texts.have(from) and from != texts.end() {
    texts.step_cost(
      from,
      texts.places_after(from)[if from.model < texts.model.size { 2 } else { 0 }],
    ) is not none
  }

  texts.places_after(from).first_where(to => is_best_step(texts, from, to)) else from
}

pub proof fn nothing_left_is_free(texts: WordTexts) {
  claim texts.least_cost(texts.end()) == 0

  every_place_is_tried(texts, texts.end(), texts.places_after(texts.end()))
}

pub proof fn extras_can_be_passed(texts: WordTexts, from: Place, count: Int) {
  require texts.have(from) and 0 <= count <= texts.answer.size - from.answer
  decreases count

  claim texts.least_cost(from) <= count * texts.gap() + texts.least_cost(from.moved(0, count))

  if count > 0 {
    no_step_is_cheaper(texts, from, from.moved(0, 1))
    extras_can_be_passed(texts, from.moved(0, 1), count - 1)
  }
}

// An answer costs nothing just when it has the model's words.
pub proof fn only_a_match_is_free(texts: WordTexts, from: Place) {
  require texts.have(from)
  decreases texts.words_left(from)

  claim (texts.least_cost(from) == 0) == (texts.model[from.model..] == texts.answer[from.answer..])

  nothing_left_is_free(texts)
  to = best_step(texts, from)
  prove from == texts.end() or texts.least_cost(from) > 0 or to == from.moved(1, 1)
  if texts.have(from.moved(1, 1)) {
    no_step_is_cheaper(texts, from, from.moved(1, 1))
    only_a_match_is_free(texts, from.moved(1, 1))
  }
}
