// Finds the cheapest way to explain an answer by word.
//
// It fills in the usual edit-distance grid, from the end of both texts. The search for letters
// won't do here, since it can't choose among explanations that cost the same.

part proofs/word_aligning

import ./comparing { Point }
import ./proofs/word_distance {
  best_step, words_can_be_passed, is_best_step, no_step_is_cheaper, nothing_left_is_free,
}
import ./rules { Place, origin, place }
import ./word_rules { WordTexts, make_up }
import ./words { Word, WordComparison }

// `paired` is one word written for another, whether it's right or wrong.
pub type Move = paired | missing | extra | split | joined

// A part of an explanation. Its points count words, and its cost leaves out any extra words in it.
pub data Step { move: Move, from: Point, to: Point, cost: Int }

// Returns how many extra words come between the halves of a split. If none could, adding one there
// would cost two words' worth: its own, and that of a half that was left over.
pub fn Step.extras(self) -> Int {
  if @move == :split { @to.answer - @from.answer - 2 } else { 0 }
}

// Returns how many of the model's words a step finds fault with.
fn Step.wrong_words(self) -> Int {
  if @cost > 0 { @to.model - @from.model } else { 0 }
}

// Returns the model's words in a step.
pub fn Step.expected(self, model: [Word]) -> [Word] { model[@from.model..@to.model] }

// Returns the answer's words in a step, without any extra ones between the halves of a split.
pub fn Step.written(self, answer: [Word]) -> List<Word> {
  if @move == :split { return [answer[@from.answer], answer[@to.answer - 1]] }
  copy answer[@from.answer..@to.answer]
}

// Whether a step is one that the rules allow, with the move and the cost that they give it.
pub spec fn Step.fits(self, texts: WordTexts) -> Bool {
  expected = @to.model - @from.model
  written = @to.answer - @from.answer
  texts.step_cost(place(@from), place(@to)) == @full_cost(texts) and match @move {
    :paired => expected == 1 and written == 1
    :missing => expected == 1 and written == 0
    :extra => expected == 0 and written == 1
    :split => expected == 1 and written >= 2
    :joined => expected == 2 and written == 1
  }
}

pub spec fn Step.full_cost(self, texts: WordTexts) -> Int { @cost + @extras() * texts.gap() }

// Whether some steps fit, and each starts where the one before it ended.
pub spec fn lead_to(texts: WordTexts, steps: [Step], end: Place) -> Bool {
  (every at, step in steps {
    step.fits(texts) and place(step.from) == reached(steps[..at])
  }) and reached(steps) == end
}

pub spec fn reached(steps: [Step]) -> Place {
  if steps.last() is some(last) { place(last.to) } else { origin() }
}

// What it takes to explain the rest of both texts from some point.
data Price {
  cost: Int = 0,
  // The splits that have extra words in them, which are only for when nothing else is as cheap.
  wide_splits: Int = 0,
  // The model's words that are in its mistakes, and so would be listed to practise.
  wrong_words: Int = 0,
  // How much less the mistakes would lose by letter than if every word were missing or extra.
  saving: Int = 0,
}

// The lowest is best.
fn Price.rank(self) -> (Int, Int, Int, Int) { (@cost, @wide_splits, @wrong_words, -@saving) }

// For one word of the model, the best move at each word of the answer, and the price from there on.
data Row { moves: List<Move> = [], prices: List<Price> = [] }

// Returns steps that lead through both texts, including those for the words that are right.
pub fn align_words(words: WordComparison) -> List<Step> {
  spec texts = words.texts

  claim lead_to(texts, result, texts.end())
  claim result.sum(step => step.full_cost(texts)) == texts.least_cost(origin())

  proof nothing_left_is_free(texts)
  rows = best_moves(words)
  var steps = List<Step>(), at = Point { model: 0, answer: 0 }
  while at != words.end() {
    invariant texts.have(place(at)) and lead_to(texts, steps, place(at))
    invariant steps.sum(step => step.full_cost(texts)) + texts.least_cost(place(at))
      == texts.least_cost(origin())

    move = rows[at.model].moves[at.answer]
    second_half = if move == :split { words.second_halves(at.model)[at.answer] } else { none }
    prove is_best_move(texts, place(at), move)
    step =
      step_at(words, at, move, second_half) else panic("a move is only chosen where it can be made")
    steps.push(step)
    at = step.to
  }

  steps
}

fn step_at(words: WordComparison, from: Point, move: Move, second_half: Size?) -> Step? {
  spec to = target(words.texts, place(from), move)

  proved require words.texts.have(place(from))
  proved require move != :split or second_half == second_half_at(words.texts, place(from))

  claim (result is none) == (words.texts.step_cost(place(from), to) is none)
  claim if result is some(step) {
    step.fits(words.texts) and step.move == move and step.from == from and place(step.to) == to
  }

  has_model = from.model < words.model.size
  has_answer = from.answer < words.answer.size
  gap = words.gap()
  (model, answer, cost) = match move {
    :paired if has_model and has_answer => (1, 1, words.cost(words.kind_at(from)))
    :missing if has_model => (1, 0, gap)
    :extra if has_answer => (0, 1, gap)
    :split => (1, (try second_half) + 1 - from.answer, gap)
    :joined if has_model and has_answer => (2, 1, try words.join_cost(from))
    else => return none
  }

  Step { move, from, to: Point { model: from.model + model, answer: from.answer + answer }, cost }
}

fn best_moves(words: WordComparison) -> List<Row> {
  spec texts = words.texts

  claim result.size == texts.model.size + 1
  claim every model, row in result { row.is_solved(texts, model, 0) }

  proof nothing_left_is_free(texts)
  end = words.end()
  var rows = List.filled(end.model + 1, Row {})
  for model in reverse 0..end.model + 1 {
    // Every row that's done keeps its moves.
    invariant every later in model..rows.size { rows[later].is_solved(texts, later, 0) }

    // Just the last two keep their prices, since a join reaches two rows on.
    invariant every later in model..min(model + 2, rows.size) {
      rows[later].is_priced(texts, later, 0)
    }

    rows[model].moves = List.filled(end.answer + 1, Move.paired)
    rows[model].prices = List.filled(end.answer + 1, Price {})
    halves: List<Size?> = if model < end.model { words.second_halves(model) } else { [] }
    for answer in reverse 0..end.answer + 1 {
      invariant rows[model].is_solved(texts, model, answer)
        and rows[model].is_priced(texts, model, answer)
      invariant every left in 0..answer { rows[model].prices[left].cost == 0 }

      second_half = if answer < halves.size { halves[answer] } else { none }
      best = best_choice(words, Point { model, answer }, second_half, rows) else continue
      rows[model].moves[answer] = best.step.move
      rows[model].prices[answer] = best.price
    }

    // No later step reaches that row, so the grid keeps just a byte for each pair of words.
    if model + 2 <= end.model { rows[model + 2].prices = [] }
  }

  rows
}

// A step, and the price of the best explanation that starts with it.
data Choice { step: Step, price: Price }

// Returns none at the end of both texts.
fn best_choice(words: WordComparison, at: Point, second_half: Size?, rows: [Row]) -> Choice? {
  spec texts = words.texts

  proved require texts.have(place(at)) and second_half == second_half_at(texts, place(at))
  proved require rows.size == texts.model.size + 1
    and rows[at.model].is_priced(texts, at.model, at.answer + 1)
  proved require every later in at.model + 1..min(at.model + 3, rows.size) {
    rows[later].is_priced(texts, later, 0)
  }

  claim (result is none) == (place(at) == texts.end())
  claim if result is some(choice) {
    choice.price.cost == texts.least_cost(place(at))
      and is_best_move(texts, place(at), choice.step.move)
  }

  proof some_move_is_best(texts, place(at))
  var best: Choice? = none
  for tried, move in Move.all {
    invariant if best is some(choice) {
      to = target(texts, place(at), choice.step.move)
      texts.step_cost(place(at), to) is some(cost)
        and choice.price.cost == cost + texts.least_cost(to)
        and choice.price.cost >= texts.least_cost(place(at))
    }

    invariant every earlier in Move.all[..tried] {
      if is_best_move(texts, place(at), earlier) {
        best is some(choice) and choice.price.cost == texts.least_cost(place(at))
      }
    }

    step = step_at(words, at, move, second_half) else continue
    proof no_step_is_cheaper(texts, place(at), place(step.to))
    rest = rows[step.to.model].prices[step.to.answer]
    price = Price {
      cost: step.cost + step.extras() * words.gap() + rest.cost,
      wide_splits: Int(step.extras() > 0) + rest.wide_splits,
      wrong_words: step.wrong_words() + rest.wrong_words,
      saving: saving_of(words, step) + rest.saving,
    }

    choice = Choice { step, price }
    if best is some(rival) and not choice.beats(rival, words.end()) { continue }
    best = choice
  }

  best
}

fn Choice.beats(self, rival: Choice, end: Point) -> Bool {
  if @price != rival.price { return @price.rank() < rival.price.rank() }

  // As for letters, a match comes first, and then a step that evens up what's left of the texts.
  (@step.cost > 0, surplus(@step.to, end)) < (rival.step.cost > 0, surplus(rival.step.to, end))
}

fn surplus(at: Point, end: Point) -> Int {
  ((end.model - at.model) - (end.answer - at.answer)).abs()
}

fn saving_of(words: WordComparison, step: Step) -> Int {
  if step.move is :missing | :extra { return 0 }
  expected = step.expected(words.model)
  written = step.written(words.answer)
  letters = expected.sum(word => word.size) + written.sum(word => word.size)
  letters * words.gap() - words.letter_loss(expected, written)
}
