// Checks the package against a plain marker, which is written from the rules alone. It has no codes
// or masks, and never reads a text: it's given the letters that the text is typed from.

import imla { Confusion, Dictation, Gradebook, Kind, Letter, Level, Marking, Mistake, Tally }
import random
import ../src/samples { fathatan }
import ./cases { Case, Typed, Written, alphabet, any_case, any_dotting, marks, shapes, typed }

pub fn shape_of(base: Char) -> Int? { shapes.find_where(row => row.char_list().has(base)) }

fn is_checked(mark: Char, level: Level) -> Bool {
  :only(names) = level.vowels else return true
  marks.any(((name, char)) => char == mark and names.has(name))
}

// Returns a word with its fathatan on the letter where it counts, in the first reading or the
// second.
pub fn counted_word(take word: List<Written>, level: Level, is_second: Bool) -> List<Written> {
  if not level.accepts_either_fathatan or word.size < 2 { return word }
  last = word.size - 1
  (from, to) = if is_second { (last - 1, last) } else { (last, last - 1) }
  alefs = if level.checks_dots { "اى" } else { "اأىي" }
  if alefs.char_list().has(word[last].base) and word[from].marks.has(fathatan) {
    word[from].marks.retain(char => char != fathatan)
    word[to].marks.add(fathatan)
  }

  word
}

fn counted_text(letters: [Written], level: Level, is_second: Bool) -> List<Written> {
  space: List<Written> = [Written { base: ' ' }]
  letters
    .split_where(letter => letter.base == ' ')
    .map(word => counted_word(word, level, is_second))
    .join(space)
}

// Returns the letters that are marked, for those that are typed.
fn counted(case: Case) -> Case {
  readings = [false, true].map(is_second => Case {
    ..case,
    model: counted_text(case.model, case.level, is_second),
    answer: counted_text(case.answer, case.level, is_second),
  })

  penalties = readings.map(reading => plain_penalty(reading.model, reading.answer, case.level))
  readings[Int(penalties[1] < penalties[0])]
}

fn plain_cost(expected: Written, written: Written, level: Level) -> Int {
  if shape_of(expected.base) != shape_of(written.base) { return level.letter_cost }
  var cost = 0
  if level.checks_dots and expected.base != written.base { cost += level.dots_cost }
  if marks.any(((_, mark)) => {
    is_checked(mark, level) and expected.marks.has(mark) != written.marks.has(mark)
  }) {
    cost += level.vowel_cost
  }

  min(cost, Int(level.letter_cost))
}

// The list of marks has the table's in its own order, and then the others by their numbers.
pub fn shown(letter: Written, level: Level) -> Letter {
  chars = marks.map(mark => mark.1)
  Letter {
    base: letter.base,
    marks: chars.filter(char => letter.marks.has(char) and is_checked(char, level)),
  }
}

pub fn plain_kind(expected: Written, written: Written, level: Level) -> Kind? {
  if shape_of(expected.base) != shape_of(written.base) { return :shape }
  has_wrong_dots = level.checks_dots and expected.base != written.base
  if shown(expected, level).marks != shown(written, level).marks {
    return if has_wrong_dots { :dots_and_vowels } else { :vowels }
  }

  if has_wrong_dots { :dots } else { none }
}

pub fn plain_penalty(model: [Written], answer: [Written], level: Level) -> Int {
  gap = Int(level.letter_cost)
  var above = List.filled_by(answer.size + 1, count => count * gap)
  for expected in model {
    var row: List<Int> = [above[0] + gap]
    for i, written in answer {
      row.push(
        min(above[i] + plain_cost(expected, written, level), min(above[i + 1], row[i]) + gap)
      )
    }

    above = row
  }

  above[answer.size]
}

fn verdict(marking: Marking) -> (Int, List<Kind>) {
  (marking.score, marking.mistakes.map(mistake => mistake.kind))
}

test "the score is the plain marker's" (seed: u64) {
  var rng = random.new(seed)
  case = any_case(edit rng)
  marking = case.mark(edit rng)
  reading = counted(case)
  penalty = plain_penalty(reading.model, reading.answer, case.level)
  expect marking.mistakes.sum(mistake => Int(mistake.cost)) == penalty
  expect marking.out_of == plain_penalty(case.model, [], case.level)
  expect marking.score == max(marking.out_of - penalty, 0)
}

// Returns the mistake of a kind that a teacher would list at two letters, if it can be made there.
fn plain_mistake(kind: Kind, case: Case, texts: (Typed, Typed), at: (Int, Int)) -> Mistake? {
  var mistake = Mistake {
    kind,
    cost: case.level.letter_cost,
    expected: none,
    written: none,
    model_offset: texts.0.offsets.get(at.0) else texts.0.text.size,
    answer_offset: texts.1.offsets.get(at.1) else texts.1.text.size,
  }

  if kind != :extra {
    mistake.expected = shown(try case.model.get(at.0), case.level)
  }

  if kind != :missing {
    mistake.written = shown(try case.answer.get(at.1), case.level)
  }

  if kind is :missing | :extra { return mistake }

  if plain_kind(case.model[at.0], case.answer[at.1], case.level) != kind { return none }
  mistake.cost = u8(plain_cost(case.model[at.0], case.answer[at.1], case.level))
  mistake
}

test "each mistake is real and rightly described, and the letters between them match" (seed: u64) {
  var rng = random.new(seed)
  as_typed = any_case(edit rng)
  texts = (typed(as_typed.model, edit rng), typed(as_typed.answer, edit rng))
  case = counted(as_typed)
  var model = 0, answer = 0
  for mistake in Dictation(alphabet, texts.0.text, case.level).mark(texts.1.text).mistakes {
    while plain_mistake(mistake.kind, case, texts, (model, answer)) != mistake {
      expect model < case.model.size and answer < case.answer.size
      expect plain_kind(case.model[model], case.answer[answer], case.level) is none
      model += 1
      answer += 1
    }

    model += Int(mistake.kind != :extra)
    answer += Int(mistake.kind != :missing)
  }

  expect case.model.size - model == case.answer.size - answer
  for i, expected in case.model[model..] {
    expect plain_kind(expected, case.answer[answer + i], case.level) is none
  }
}

test "both texts' unknown characters are reported, at any level" (seed: u64) {
  var rng = random.new(seed)
  case = any_case(edit rng)
  model = typed(case.model, edit rng)
  answer = typed(case.answer, edit rng)
  dictation = Dictation(alphabet, model.text, case.level)
  marking = dictation.mark(answer.text)
  expect dictation.unknown() == model.unknown and marking.unknown_in_model == model.unknown
  expect marking.unknown_in_answer == answer.unknown
}

fn plain_confusions(mistake: Mistake) -> List<Confusion> {
  letters = [mistake.expected, mistake.written]
  bases = letters.map(letter => if letter is some(present) { "{present.base}" } else { "" })
  if mistake.kind is :shape | :missing | :extra {
    return [Confusion { kind: mistake.kind, expected: bases[0], written: bases[1] }]
  }

  var found = List<Confusion>(), sides: List<Text> = ["", ""]
  if mistake.kind != :vowels {
    found.push(Confusion { kind: :dots, expected: bases[0], written: bases[1] })
  }

  for (_, char) in marks {
    is_on = letters.map(letter => letter is some(present) and present.marks.has(char))
    if is_on[0] != is_on[1] { sides[Int(is_on[1])].push_char(char) }
  }

  if sides != ["", ""] {
    found.push(Confusion { kind: :vowels, expected: sides[0], written: sides[1] })
  }

  found
}

// Counts each item, and lists the commonest first, and those that tie as they first came.
pub fn plain_ranking<T: Equal + Copy + Owned>(items: [T]) -> List<(T, Int)> {
  var ranked = List<(T, Int)>()
  for count in reverse 1..items.size + 1 {
    for item in items {
      if items.count(other => other == item) == count { ranked.push_unique((item, count)) }
    }
  }

  ranked
}

test "a student's report is a plain count of their own mistakes" (seed: u64) {
  var rng = random.new(seed), book = Gradebook(), work = Map<Text, List<Marking>>()
  for _ in 0..6 {
    student = ["Lina", "lina", "Lina "][rng.below(3)]
    case = any_case(edit rng)
    marking = case.mark(edit rng)
    for _ in 0..1 + rng.below(2) {
      book.record(student, marking)
      work.get_or_insert(student, []).push(marking)
    }
  }

  expect book.students() == work.keys()
  for student, markings in work {
    made = markings.flat_map(marking => marking.mistakes).flat_map(plain_confusions)
    expect book.report(student) == imla.Report {
      dictations: markings.size,
      score: markings.sum(marking => marking.score),
      out_of: markings.sum(marking => marking.out_of),
      confusions: plain_ranking(made).map(((confusion, count)) => Tally { confusion, count }),
    }
  }
}

test "typing the marks in another order, or by other keys, changes no score and no mistake" (
  seed: u64,
) {
  var rng = random.new(seed)
  case = any_case(edit rng)
  first = case.mark(edit rng)
  second = case.mark(edit rng)
  expect verdict(first) == verdict(second)
  expect first.mistakes.map(m => (m.expected, m.written))
    == second.mistakes.map(m => (m.expected, m.written))
}

pub fn change_what_is_hidden(edit letters: List<Written>, level: Level, edit rng: random.Rng) {
  for edit letter in letters {
    shape = shape_of(letter.base) else continue
    if not level.checks_dots { letter.base = any_dotting(shapes[shape], edit rng) }
    letter.marks.retain(char => is_checked(char, level))
    for (_, char) in marks {
      if not is_checked(char, level) and rng.below(2) == 0 { letter.marks.add(char) }
    }
  }
}

test "changing what the level hides changes no score and no mistake" (seed: u64) {
  var rng = random.new(seed)
  var case = any_case(edit rng)
  before = case.mark(edit rng)
  change_what_is_hidden(edit case.answer, case.level, edit rng)
  expect verdict(case.mark(edit rng)) == verdict(before)
}

test "any text at all gets full marks against itself" (text: Text) {
  marking = Dictation(alphabet, "ب{text}").mark("ب{text}")
  expect marking.mistakes == [] and marking.unknown_in_answer == marking.unknown_in_model
}
