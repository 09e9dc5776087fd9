// Checks the package against a plain marker, which is written from the rules alone. It has no codes
// or masks, and never reads a text: it's given the letters that the text is typed from.

import imla { Dictation, Kind, Level, Marking }
import random
import ./cases { Case, Written, alphabet, any_case, any_dotting, marks, shapes, typed }

fn shape_of(base: Char) -> Int? { shapes.find_where(row => row.char_list().has(base)) }

fn is_checked(mark: Char, level: Level) -> Bool {
  :only(names) = level.vowels else return true
  marks.any(((name, char)) => char == mark and names.has(name))
}

fn plain_cost(expected: Written, written: Written, level: Level) -> Int {
  if shape_of(expected.base) != shape_of(written.base) { return level.letter_cost }
  var cost = 0
  if level.checks_dots and expected.base != written.base { cost += level.dots_cost }
  if marks.any(((_, mark)) => {
    is_checked(mark, level) and expected.marks.has(mark) != written.marks.has(mark)
  }) {
    cost += level.vowel_cost
  }

  min(cost, Int(level.letter_cost))
}

fn plain_penalty(model: [Written], answer: [Written], level: Level) -> Int {
  gap = Int(level.letter_cost)
  var above = List.filled_by(answer.size + 1, count => count * gap)
  for expected in model {
    var row: List<Int> = [above[0] + gap]
    for i, written in answer {
      row.push(
        min(above[i] + plain_cost(expected, written, level), min(above[i + 1], row[i]) + gap)
      )
    }

    above = row
  }

  above[answer.size]
}

fn mark(case: Case, edit rng: random.Rng) -> Marking {
  model = typed(case.model, edit rng)
  Dictation(alphabet, model.text, case.level).mark(typed(case.answer, edit rng).text)
}

fn verdict(marking: Marking) -> (Int, List<Kind>) {
  (marking.score, marking.mistakes.map(mistake => mistake.kind))
}

test "the score is the plain marker's" (seed: u64) {
  var rng = random.new(seed)
  case = any_case(edit rng)
  marking = mark(case, edit rng)
  penalty = plain_penalty(case.model, case.answer, case.level)
  expect marking.mistakes.sum(mistake => Int(mistake.cost)) == penalty
  expect marking.out_of == plain_penalty(case.model, [], case.level)
  expect marking.score == max(marking.out_of - penalty, 0)
}

test "typing the marks in another order, or by other keys, changes no score and no mistake" (
  seed: u64,
) {
  var rng = random.new(seed)
  case = any_case(edit rng)
  first = mark(case, edit rng)
  second = mark(case, edit rng)
  expect verdict(first) == verdict(second)
  expect first.mistakes.map(m => (m.expected, m.written))
    == second.mistakes.map(m => (m.expected, m.written))
}

test "changing what the level hides changes no score and no mistake" (seed: u64) {
  var rng = random.new(seed)
  var case = any_case(edit rng)
  before = mark(case, edit rng)
  for edit letter in case.answer {
    shape = shape_of(letter.base) else continue
    if not case.level.checks_dots { letter.base = any_dotting(shapes[shape], edit rng) }
    letter.marks.retain(char => is_checked(char, case.level))
    for (_, char) in marks {
      if not is_checked(char, case.level) and rng.below(2) == 0 { letter.marks.add(char) }
    }
  }

  expect verdict(mark(case, edit rng)) == verdict(before)
}

test "any text at all gets full marks against itself" (text: Text) {
  marking = Dictation(alphabet, "ب{text}").mark("ب{text}")
  expect marking.mistakes == [] and marking.unknown_in_answer == marking.unknown_in_model
}
