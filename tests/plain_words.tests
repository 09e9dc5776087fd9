// Checks marking by word against a plain marker that lists every best explanation. It's given the
// words that a text is typed from, and shares no code with the package.

import imla {
  Dictation, Gradebook, Level, WordDictation, WordKind, WordMarking, WordMistake, WordTally,
}
import random
import ../src/samples { fathatan }
import ./cases { Typed, Written, alphabet }
import ./plain {
  change_what_is_hidden, counted_word, plain_kind, plain_penalty, plain_ranking, shape_of, shown,
}
import ./word_cases { Word, WordCase, any_word_case, typed_words }

fn has_shapes(expected: [Written], written: [Written]) -> Bool {
  expected.map(letter => shape_of(letter.base)) == written.map(letter => shape_of(letter.base))
}

// The kind and the cost of writing one word for another.
fn judged(expected: [Written], written: [Written], level: Level) -> (WordKind?, Int) {
  if not has_shapes(expected, written) { return (:shape, level.letter_cost) }
  kinds = List.filled_by(expected.size, i => plain_kind(expected[i], written[i], level))
  has_dots = kinds.any(kind => kind is some(:dots | :dots_and_vowels))
  has_vowels = kinds.any(kind => kind is some(:vowels | :dots_and_vowels))
  kind: WordKind? = match (has_dots, has_vowels) {
    (true, true) => :dots_and_vowels
    (true, false) => :dots
    (false, true) => :vowels
    (false, false) => none
  }

  cost = Int(has_dots) * level.dots_cost + Int(has_vowels) * level.vowel_cost
  (kind, min(cost, Int(level.letter_cost)))
}

// A mistake, the positions of its words, and how many words of each text come before it.
data Slip { kind: WordKind, cost: Int, expected: List<Int>, written: List<Int>, at: (Int, Int) }

data Explanation { slips: List<Slip> = [], wide_splits: Int = 0 }

// Returns each way to start explaining the texts from two words on, and where it leads.
fn openings(case: WordCase, i: Int, j: Int) -> List<(Explanation, Int, Int)> {
  WordCase { model, answer, level } = case
  gap = Int(level.letter_cost)
  slip = Slip { kind: :shape, cost: gap, expected: [], written: [], at: (i, j) }
  var found = List<(Explanation, Int, Int)>()
  if i < model.size {
    found.push((Explanation { slips: [Slip { ..slip, kind: :missing, expected: [i] }] }, i + 1, j))
  }

  if j < answer.size {
    found.push((Explanation { slips: [Slip { ..slip, kind: :extra, written: [j] }] }, i, j + 1))
  }

  if i == model.size or j == answer.size { return found }
  both = Slip { ..slip, expected: [i], written: [j] }
  (kind, cost) = judged(model[i], answer[j], level)
  paired: List<Slip> = if kind is some(wrong) { [Slip { ..both, kind: wrong, cost }] } else { [] }
  found.push((Explanation { slips: paired }, i + 1, j + 1))

  if i + 1 < model.size and has_shapes(model[i] + model[i + 1], answer[j]) {
    first = judged(model[i], answer[j][..model[i].size], level).1
    second = judged(model[i + 1], answer[j][model[i].size..], level).1
    joined = Slip { ..both, kind: :joined, cost: gap + min(first, second), expected: [i, i + 1] }

    found.push((Explanation { slips: [joined] }, i + 2, j + 1))
  }

  later = answer[j + 1..]
  if later.find_where(word => has_shapes(model[i], answer[j] + word)) is some(passed) {
    var slips: List<Slip> = [Slip { ..both, kind: :split, written: [j, j + 1 + passed] }]
    for k in j + 1..j + 1 + passed {
      slips.push(Slip { ..slip, kind: :extra, written: [k], at: (i + 1, k) })
    }

    found.push((Explanation { slips, wide_splits: Int(passed > 0) }, i + 1, j + passed + 2))
  }

  found
}

// Returns all of the explanations that tie for the best.
fn best_explanations(case: WordCase) -> List<Explanation> {
  var best = Map<(Int, Int), List<Explanation>>()
  for i in reverse 0..case.model.size + 1 {
    for j in reverse 0..case.answer.size + 1 {
      var all = List<Explanation>()
      for (opening, model, answer) in openings(case, i, j) {
        for rest in best.get((model, answer)) else panic("it's later in the texts") {
          all.push(Explanation {
            slips: opening.slips + rest.slips,
            wide_splits: opening.wide_splits + rest.wide_splits,
          })
        }
      }

      if all.is_empty() { all.push(Explanation {}) }
      lowest = all.map(one => rank(one, case)).min()
      best[(i, j)] = all.filter(one => rank(one, case) == lowest)
    }
  }

  best.get((0, 0)) else panic("it was just found")
}

fn picked(words: [Word], positions: [Int]) -> List<Word> { positions.map(at => words[at]) }

fn rank(explanation: Explanation, case: WordCase) -> (Int, Int, Int, Int) {
  space: Word = [Written { base: ' ' }]
  loss = explanation.slips.sum(slip => {
    expected = picked(case.model, slip.expected).join(space)
    plain_penalty(expected, picked(case.answer, slip.written).join(space), case.level)
  })

  blamed = explanation.slips.sum(slip => slip.expected.size)
  (explanation.slips.sum(slip => slip.cost), explanation.wide_splits, blamed, loss)
}

fn spelled(words: [Word], level: Level) -> Text {
  words
    .map(word => {
      word
        .flat_map(letter => [letter.base] + shown(letter, level).marks)
        .map(char => "{char}")
        .join("")
    })
    .join(" ")
}

// The words are spelled as they were typed.
fn listed(slip: Slip, case: WordCase, model: Typed, answer: Typed) -> WordMistake {
  expected = picked(case.model, slip.expected)
  WordMistake {
    kind: slip.kind,
    cost: slip.cost,
    expected: spelled(expected, case.level),
    written: spelled(picked(case.answer, slip.written), case.level),
    to_practise: expected.map(word => word.map(letter => "{letter.base}").join("")),
    model_offset: model.offsets.get(slip.at.0) else model.text.size,
    answer_offset: answer.offsets.get(slip.at.1) else answer.text.size,
  }
}

// Returns the words that are marked, for those that are typed.
fn counted(case: WordCase) -> WordCase {
  readings = [false, true].map(is_second => WordCase {
    ..case,
    model: case.model.map(word => counted_word(word, case.level, is_second)),
    answer: case.answer.map(word => counted_word(word, case.level, is_second)),
  })

  costs = readings.map(reading => best_explanations(reading)[0].slips.sum(slip => slip.cost))
  readings[Int(costs[1] < costs[0])]
}

test "a marking by word lists one of the plain marker's best explanations" (seed: u64) {
  var rng = random.new(seed)
  case = any_word_case(edit rng)
  model = typed_words(case.model, edit rng)
  answer = typed_words(case.answer, edit rng)
  dictation = WordDictation(alphabet, model.text, case.level)
  marking = dictation.mark(answer.text)
  best = best_explanations(counted(case))
  expect best
    .map(one => one.slips.map(slip => listed(slip, case, model, answer)))
    .has(marking.mistakes)
  expect marking.out_of == case.model.size * case.level.letter_cost
  expect marking.score == max(marking.out_of - best[0].slips.sum(slip => slip.cost), 0)
  expect dictation.unknown() == model.unknown and marking.unknown_in_model == model.unknown
  expect marking.unknown_in_answer == answer.unknown
}

fn verdict(marking: WordMarking) -> (Int, List<(WordKind, Int, Text)>) {
  (marking.score, marking.mistakes.map(mistake => (mistake.kind, mistake.cost, mistake.expected)))
}

test "the order of marks, punctuation and what the level hides change no score and no mistake" (
  seed: u64,
) {
  var rng = random.new(seed)
  var case = any_word_case(edit rng)
  before = case.mark(edit rng)
  for edit word in case.answer { change_what_is_hidden(edit word, case.level, edit rng) }
  expect verdict(case.mark(edit rng)) == verdict(before)
}

// Wherever a word has a fathatan on or before its last alef, puts it on either letter, or on both.
fn place_fathatans(edit words: List<Word>, edit rng: random.Rng) {
  for edit word in words {
    if word.size < 2 or word[word.size - 1].base is not 'ا' | 'ى' { continue }
    if not word.last_items(2).any(letter => letter.marks.has(fathatan)) { continue }
    for edit letter in word[word.size - 2..] { letter.marks.retain(char => char != fathatan) }
    for _ in 0..2 { word[word.size - 1 - rng.below(2)].marks.add(fathatan) }
  }
}

test "where either place is accepted, the fathatan's place changes no score and no mistake" (
  seed: u64,
) {
  var rng = random.new(seed)
  var case = any_word_case(edit rng)
  case.level.accepts_either_fathatan = true
  before = case.mark(edit rng)
  place_fathatans(edit case.model, edit rng)
  place_fathatans(edit case.answer, edit rng)

  // The spellings show it where it was typed.
  verdicts = [before, case.mark(edit rng)].map(marking => {
    (score, mistakes) = verdict(marking)
    (score, mistakes.map(((kind, cost, word)) => (kind, cost, word.replace("{fathatan}", ""))))
  })

  expect verdicts[0] == verdicts[1]
}

fn plain_tallies(wrong: [Text]) -> List<WordTally> {
  plain_ranking(wrong).map(((word, count)) => WordTally { word, count })
}

test "the reports are a plain count of each student's own words" (seed: u64) {
  var rng = random.new(seed), book = Gradebook(), by_letter = Gradebook()
  var totals = List<(Text, Int, Int)>(), wrong = List<(Text, Text)>()
  cases = List.filled_by(3, _ => any_word_case(edit rng))
  for _ in 0..8 {
    student: Text = ["Lina", "lina", "Omar"][rng.below(3)]
    case = cases[rng.below(cases.size)]
    model = typed_words(case.model, edit rng).text
    answer = typed_words(case.answer, edit rng).text
    letters = Dictation(alphabet, model, case.level).mark(answer)
    by_letter.record(student, letters)
    if rng.below(4) == 0 {
      book.record(student, letters)
      totals.push((student, letters.score, letters.out_of))
      continue
    }

    marking = WordDictation(alphabet, model, case.level).mark(answer)
    book.record_by_word(student, marking)
    totals.push((student, marking.score, marking.out_of))
    for word in marking.mistakes.flat_map(mistake => mistake.to_practise) {
      wrong.push((student, word))
    }
  }

  expect book.students() == by_letter.students()
  for student in book.students() {
    own = totals.filter(total => total.0 == student)
    expect book.report(student) == imla.Report {
      dictations: own.size,
      score: own.sum(total => total.1),
      out_of: own.sum(total => total.2),
      confusions: by_letter.report(student)?.confusions else panic("the student is in both books"),
      words: plain_tallies(wrong.filter(one => one.0 == student).map(one => one.1)),
    }
  }

  expect book.class_report() == plain_tallies(Set.of(wrong).map(one => one.1))
}
