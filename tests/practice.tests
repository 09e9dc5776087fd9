// The words to practise, on cases that were worked by hand.

import imla { Gradebook, Level, Report, WordDictation, WordTally }
import random
import ./helpers { by_letter, by_word, total }
import ../src/samples { standard }

fn report(book: Gradebook, student: Str) -> Report {
  book.report(student) else panic("{student} was recorded")
}

fn counts(words: [WordTally]) -> List<(Text, Int)> { words.map(tally => (tally.word, tally.count)) }

fn report_after(model: Str, answer: Str, level: Level = Level {}) -> Report {
  var book = Gradebook()
  book.record_by_word("Lina", by_word(model, answer, level))
  report(book, "Lina")
}

test "a split word is to be practised, and so are both words of a join" {
  expect counts(report_after("وقرأ إن شاء الله", "و قرا إنشاء الله").words)
    == [("وقرأ", 1), ("إن", 1), ("شاء", 1)]
}

test "a right word between a missing one and an extra one isn't to be practised" {
  (model, answer) = ("جلس الولد في الحديقة", "جلس في تلك الحديقة")
  marked = by_word(model, answer)
  expect total(marked) == (8, 16)
  expect marked.mistakes.map(m => (m.kind, m.expected, m.written, m.model_offset, m.answer_offset))
    == [(:missing, "الولد", "", 7, 7), (:extra, "", "تلك", 23, 12)]
  expect counts(report_after(model, answer).words) == [("الولد", 1)]
}

test "if I leave out one word and add another anywhere, I practise just the one that I left out" (
  seed: u64,
) {
  var rng = random.new(seed)

  // No two have the same shapes, or join into a third.
  var words: List<Text> = ["جلس", "الولد", "في", "الحديقة", "تلك", "مع", "صديقه", "الصغير"]
  rng.shuffle(edit words)
  model = words[..2 + rng.below(6)]
  var answer = copy model
  left_out = answer.remove(rng.below(answer.size))
  answer.insert(rng.below(answer.size + 1), words[7])
  expect counts(report_after(model.join(" "), answer.join(" ")).words) == [(left_out, 1)]
}

test "a word is spelled as the table spells it, with its dots and without its marks" {
  model = "لأَن \u{fef7}نْ لا\u{654}\u{670}ن"
  level = each(Level {}, Level { checks_dots: false, vowels: :only([]) })
  expect counts(report_after(model, "", level).words) == [("لأن", 3)]
}

test "punctuation makes confusions, but no words to practise" {
  recorded = report_after("نعم، لا", "نعم لا")
  expect recorded.score == 8 and recorded.words == []
  expect recorded.confusions.map(tally => "{tally.confusion}")
    == ["missing: expected ،, wrote nothing"]
}

test "a student's words are counted by mistakes, and the class's by students" {
  model = "هذا بيت وهذا باب هذا"
  dictation = WordDictation(standard, model)
  var book = Gradebook()
  expect book.class_report() == []
  for (student, answer, score) in [
    ("Lina", "هاذا بيت وهذا باب هاذا", 12),
    ("Omar", "هذا بنت وهذا ناب هذا", 14),
    ("Sara", "هذا بيت وهذا تاب هذا جدا", 14),
  ] {
    marking = dictation.mark(answer)
    expect total(marking) == (score, 20)
    book.record_by_word(student, marking)
  }

  second_try = by_letter(model, "هذا بنت وهذا ناب هذا")
  expect total(second_try) == (74, 80)
  book.record("Omar", second_try)

  lina = report(book, "Lina")
  expect counts(lina.words) == [("هذا", 2)]
  expect lina.confusions.map(tally => "{tally.count} {tally.confusion}")
    == ["2 extra: expected nothing, wrote ا"]

  omar = report(book, "Omar")
  expect (omar.dictations, omar.score, omar.out_of) == (2, 88, 100)
  expect counts(omar.words) == [("بيت", 1), ("باب", 1)]
  expect counts(report(book, "Sara").words) == [("باب", 1)]
  expect counts(book.class_report()) == [("باب", 2), ("هذا", 1), ("بيت", 1)]
}
