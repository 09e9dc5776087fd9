// The fathatan on either side of a word's last alef, on cases that were worked by hand.

import imla {
  Alphabet, Confusion, Dictation, Gradebook, Kind, Letter, Level, Marking, Tally, Unknown,
  WordDictation,
}

const alphabet = Alphabet.parse(imla.standard_table) catch e { panic("{e}") }
const either = Level { accepts_either_fathatan: true }

// The marks are named, since it's hard to see which letter one is on. `an` is the fathatan.
const an: Str = "\u{64b}"
const shadda: Str = "\u{651}"
const hamza: Str = "\u{654}"

fn mark(model: Str, answer: Str, level: Level = either) -> Marking {
  Dictation(alphabet, model, level).mark(answer)
}

fn by_letter(model: Str, answer: Str, level: Level = either) -> (Int, Int) {
  marked = mark(model, answer, level)
  (marked.score, marked.out_of)
}

fn by_word(model: Str, answer: Str, level: Level = either) -> (Int, Int) {
  marked = WordDictation(alphabet, model, level).mark(answer)
  (marked.score, marked.out_of)
}

fn spellings(model: Str, answer: Str, level: Level = either) -> List<(Text, Text)> {
  WordDictation(alphabet, model, level).mark(answer).mistakes.map(m => (m.expected, m.written))
}

fn kinds(marked: Marking) -> List<Kind> { marked.mistakes.map(mistake => mistake.kind) }

test "either place is right in either text, but only with the setting on" {
  before = "قرأ كتاب{an}ا جديد{an}ا."
  on = "قرأ كتابا{an} جديدا{an}."
  (model, answer) = each((before, on), (on, before))
  expect by_letter(model, answer) == (64, 64) and by_word(model, answer) == (12, 12)
  expect by_letter(model, answer, Level {}) == (60, 64)
  expect by_word(model, answer, Level {}) == (10, 12)
}

test "it moves from an alef maqsura too, and counts once if it's on both letters" {
  expect by_letter("هد{an}ى", each("هدى{an}", "هد{an}ى{an}")) == (12, 12)
}

test "either place is right before a round bracket" {
  expect by_letter("(شكر{an}ا)", "(شكرا{an})") == (24, 24)
}

test "it moves to the lam of a one-character lam and alef" {
  expect by_letter("مثل{an}ا", "مث\u{fefb}{an}") == (16, 16)
}

test "leaving it out is a mistake on the letter where it counts" {
  model = "شكرا{an} جزيلا{an}"
  answer = "شكرا جزيلا"
  marked = mark(model, answer)
  expect by_letter(model, answer) == (38, 40) and kinds(marked) == [:vowels, :vowels]
  expect marked.mistakes.map(m => (m.model_offset, m.answer_offset)) == [(4, 4), (17, 15)]
  expect marked.mistakes[0].expected == Letter { base: 'ر', marks: ['\u{64b}'] }
  expect marked.mistakes[1].expected == Letter { base: 'ل', marks: ['\u{64b}'] }

  var book = Gradebook()
  book.record("Lina", marked)
  expect book.report("Lina")?.confusions
    == [Tally { confusion: Confusion { kind: :vowels, expected: an, written: "" }, count: 2 }]

  expect by_word(model, answer) == (6, 8)
  expect spellings(model, answer)[0] == ("شكرا{an}", "شكرا")

  only_shadda = Level { ..either, vowels: :only(["shadda"]) }
  expect by_letter(model, answer, only_shadda) == (40, 40)
  expect by_word(model, answer, only_shadda) == (8, 8)
}

test "other marks stay where they were typed" {
  model = "جد{shadda}{an}ا"
  expect by_letter(model, "جد{shadda}ا{an}") == (12, 12)
  expect by_letter(model, "جدا{shadda}{an}") == (10, 12)
}

test "it stays on another last letter, and on an alef that doesn't end its word" {
  expect by_letter("مدرسة{an}", "مدرس{an}ة") == (18, 20)
  expect by_letter("ب{an}اب", "با{an}ب") == (10, 12)
}

test "it stays on an alef that's a word by itself" {
  expect by_letter("ب{an}، ا", "ب، ا{an}") == (14, 16)
  expect by_letter("ب{an} ا", "ب ا{an}") == (10, 12)
  expect by_letter("ب،{an}ا", "ب،ا{an}") == (10, 12)
  expect by_letter("ا{an}", "ا") == (3, 4)
}

test "a stray space or sign before the alef doesn't cost the fathatan too" {
  answer = "كتاب" + each(" ", "،") + "ا{an}"
  expect by_letter("كتاب{an}ا", answer) == (16, 20) and kinds(mark("كتاب{an}ا", answer)) == [:extra]
}

test "nor does a missing space after it" {
  model = "شكرا{an} جزيلا{an}"
  answer = each("شكرا{an}جزيلا{an}", "شكر{an}اجزيلا{an}")
  expect by_letter(model, answer) == (36, 40) and kinds(mark(model, answer)) == [:missing]
}

test "nor do wrong dots on the last letter" {
  (model, answer) = each(
    ("خطأ{an}", "خطا{an}"),
    ("خطأ{an}", "خط{an}ا"),
    ("هدى{an}", "هدي{an}"),
    ("هد{an}ى", "هدي{an}"),
  )

  expect by_letter(model, answer) == (10, 12) and kinds(mark(model, answer)) == [:dots]
  expect by_word(model, answer) == (2, 4) and spellings(model, answer) == [(model, answer)]
  expect mark(model, answer).mistakes[0].written?.marks == ['\u{64b}']
}

test "where neither reading excuses a slip at a word's end, it still costs vowels" {
  expect by_letter("شيئ{an}ا", "شيئ{an}") == (12, 16)
  expect by_letter("شيئ{an}ا", "شيئ{an}", Level { ..either, checks_dots: false }) == (11, 16)

  // Each word needs a different reading, and one applies throughout.
  expect by_letter("خطأ{an} شيئ{an}ا", "خطا{an} شيئ{an}") == (25, 32)
}

test "by word, the teacher's word is spelled as it was typed, even where dots are hidden" {
  model = each("خطأ{an}", "خط{an}أ", "خط{an}أ{an}")
  expect spellings(model, "خطأ", Level { ..either, checks_dots: false }) == [(model, "خطأ")]
}

fn mark_with(table: Str, model: Str, answer: Str) -> Marking {
  Dictation(Alphabet.parse(table), model, either).mark(answer)
}

test "the table has to list the fathatan as a mark, by any name" {
  listed = mark_with("shape ا\nshape ب\nmark an U+064B", "باب{an}ا", "بابا{an}")
  expect listed.score == 16 and listed.out_of == 16

  unlisted = mark_with("shape ا\nshape ب", "باب{an}ا", "بابا{an}")
  expect unlisted.score == 14 and unlisted.out_of == 16
  expect unlisted.unknown_in_model == [Unknown { char: '\u{64b}', offset: 6 }]
  expect unlisted.unknown_in_answer == [Unknown { char: '\u{64b}', offset: 8 }]

  misnamed = "shape ا\nshape ب\nmark fathatan U+064E\nsame U+064B U+064E"
  expect mark_with(misnamed, "باب{an}ا", "بابا{an}").score == 14
}

test "the table has to list the last letter as a letter" {
  table = "shape ا\nshape ب\nshape ي\nmark an U+064B\n" + each("", "same ى ي", "punctuation ى")
  expect kinds(mark_with(table, "ب{an}ى", "بى{an}")) == [:vowels, :vowels]
}

test "it moves by one letter, even if that's another alef" {
  expect by_letter("با{an}ا", "باا{an}") == (12, 12)
  expect by_letter("ب{an}اا", "باا{an}") == (10, 12)
}

test "an unknown character is a letter of its word, and an ignored one isn't" {
  expect by_letter("پ{an}ا", "پا{an}") == (8, 8)
  expect by_letter("ب{an}ا]", "با{an}]") == (10, 12)
  expect by_letter("ب{an}ا", "ب\u{640}ا\u{200b}{an}\u{200f}") == (8, 8)
  expect by_letter("ب{an}اب", "با{an}\u{200b}ب") == (10, 12)
}

test "it stays on another letter of an alef's shape, at a level that checks dots" {
  last = each("أ", "ا{hamza}", "ي", "ئ")
  expect by_letter("ب{an}{last}", "ب{last}{an}") == (6, 8)
}

test "hidden dots on the last letter still cost nothing" {
  no_dots = Level { ..either, checks_dots: false }
  (right, wrong) = each(("ا", "أ"), ("أ", "ا"), ("ى", "ي"), ("ي", "ى"))
  model = each("هد{an}{right}", "هد{right}{an}")
  expect by_letter(model, "هد{wrong}{an}", no_dots) == (12, 12)
  expect by_word(model, "هد{wrong}{an}", no_dots) == (4, 4)
}
