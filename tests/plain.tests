// Checks the package against a plain marker, which is written from the rules alone. It has no codes
// or masks, and never reads a text: it's given the letters that the text is typed from.

import imla { Alphabet, Dictation, Kind, Level, Marking }
import random

const alphabet = Alphabet.parse(imla.standard_table) catch e { panic("{e}") }

// Each row is a shape. The last two aren't in the table.
const shapes: List<Text> = ["بتث", "دذ", "اأ", "x", "😀"]

// The last two aren't in the table either.
const marks: List<(Text, Char)> = [
  ("fatha", '\u{64e}'),
  ("kasratan", '\u{64d}'),
  ("shadda", '\u{651}'),
  ("", '\u{670}'),
  ("", '\u{6e2}'),
]

data Written { base: Char, marks: Set<Char> }

fn shape_of(base: Char) -> Int? { shapes.find_where(row => row.char_list().has(base)) }

fn is_checked(mark: Char, level: Level) -> Bool {
  :only(names) = level.vowels else return true
  marks.any(((name, char)) => char == mark and names.has(name))
}

fn plain_cost(expected: Written, written: Written, level: Level) -> Int {
  if shape_of(expected.base) != shape_of(written.base) { return level.letter_cost }
  var cost = 0
  if level.checks_dots and expected.base != written.base { cost += level.dots_cost }
  if marks.any(((_, mark)) => {
    is_checked(mark, level) and expected.marks.has(mark) != written.marks.has(mark)
  }) {
    cost += level.vowel_cost
  }

  min(cost, Int(level.letter_cost))
}

fn plain_penalty(model: [Written], answer: [Written], level: Level) -> Int {
  gap = Int(level.letter_cost)
  var above = List.filled_by(answer.size + 1, count => count * gap)
  for expected in model {
    var row: List<Int> = [above[0] + gap]
    for i, written in answer {
      row.push(
        min(above[i] + plain_cost(expected, written, level), min(above[i + 1], row[i]) + gap)
      )
    }

    above = row
  }

  above[answer.size]
}

fn any_dotting(row: Str, edit rng: random.Rng) -> Char {
  letters = row.char_list()
  letters[rng.below(letters.size)]
}

fn any_letter(edit rng: random.Rng, is_all_known: Bool) -> Written {
  unknown_count = if is_all_known { 2 } else { 0 }
  var chosen = Set<Char>()
  for _ in 0..rng.below(4) { chosen.add(marks[rng.below(marks.size - unknown_count)].1) }
  row = shapes[rng.below(shapes.size - unknown_count)]
  Written { base: any_dotting(row, edit rng), marks: chosen }
}

fn any_level(edit rng: random.Rng) -> Level {
  var names = List<Text>()
  for (name, _) in marks[..3] {
    if rng.below(2) == 0 { names.push(name) }
  }

  Level {
    letter_cost: u8(1 + rng.below(8)),
    dots_cost: u8(1 + rng.below(5)),
    vowel_cost: u8(1 + rng.below(3)),
    checks_dots: rng.below(3) > 0,
    vowels: if rng.below(2) == 0 { :all } else { :only(names) },
  }
}

// Types each letter's marks in a random order. Half the time, a hamza is typed as one of them.
fn typed(letters: [Written], edit rng: random.Rng) -> Text {
  var text = ""
  for letter in letters {
    var keys = letter.marks.keys()
    if letter.base == 'أ' and rng.below(2) == 0 {
      text.push_char('ا')
      keys.push('\u{654}')
    } else {
      text.push_char(letter.base)
    }

    rng.shuffle(edit keys)
    for key in keys { text.push_char(key) }
  }

  text
}

data Case { model: List<Written>, answer: List<Written>, level: Level }

fn any_case(edit rng: random.Rng) -> Case {
  is_all_known = rng.below(2) == 0
  var model = List<Written>()
  for _ in 0..1 + rng.below(40) { model.push(any_letter(edit rng, is_all_known)) }
  var answer = copy model
  for _ in 0..rng.below(15) {
    at = rng.below(answer.size + 1)
    if rng.below(3) > 0 and at < answer.size { _ = answer.remove(at) }
    if rng.below(3) > 0 { answer.insert(at, any_letter(edit rng, is_all_known)) }
  }

  if rng.below(2) == 0 and model.size > 1 { model.insert(model.size / 2, space()) }
  if rng.below(2) == 0 and answer.size > 1 { answer.insert(answer.size / 2, space()) }
  Case { model, answer, level: any_level(edit rng) }
}

fn space() -> Written { Written { base: ' ', marks: Set() } }

fn mark(case: Case, edit rng: random.Rng) -> Marking {
  Dictation(alphabet, typed(case.model, edit rng), case.level).mark(typed(case.answer, edit rng))
}

fn verdict(marking: Marking) -> (Int, List<Kind>) {
  (marking.score, marking.mistakes.map(mistake => mistake.kind))
}

test "the score is the plain marker's" (seed: u64) {
  var rng = random.new(seed)
  case = any_case(edit rng)
  marking = mark(case, edit rng)
  penalty = plain_penalty(case.model, case.answer, case.level)
  expect marking.mistakes.sum(mistake => Int(mistake.cost)) == penalty
  expect marking.out_of == plain_penalty(case.model, [], case.level)
  expect marking.score == max(marking.out_of - penalty, 0)
}

test "typing the marks in another order changes no score and no mistake" (seed: u64) {
  var rng = random.new(seed)
  case = any_case(edit rng)
  first = mark(case, edit rng)
  second = mark(case, edit rng)
  expect verdict(first) == verdict(second)
  expect first.mistakes.map(m => (m.expected, m.written))
    == second.mistakes.map(m => (m.expected, m.written))
}

test "changing what the level hides changes no score and no mistake" (seed: u64) {
  var rng = random.new(seed)
  var case = any_case(edit rng)
  before = mark(case, edit rng)
  for edit letter in case.answer {
    shape = shape_of(letter.base) else continue
    if not case.level.checks_dots { letter.base = any_dotting(shapes[shape], edit rng) }
    letter.marks.retain(char => is_checked(char, case.level))
    for (_, char) in marks {
      if not is_checked(char, case.level) and rng.below(2) == 0 { letter.marks.add(char) }
    }
  }

  expect verdict(mark(case, edit rng)) == verdict(before)
}

test "any text at all gets full marks against itself" (text: Text) {
  marking = Dictation(alphabet, "ب{text}").mark("ب{text}")
  expect marking.mistakes == [] and marking.unknown_in_answer == marking.unknown_in_model
}
