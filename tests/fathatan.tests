// The fathatan on either side of a word's last alef, on cases that were worked by hand.

import imla {
  Alphabet, Confusion, Dictation, Gradebook, Kind, Letter, Level, Marking, Tally, Unknown,
  WordDictation,
}
import ../src/samples { fathatan, hamza_above, shadda, standard }

const either = Level { accepts_either_fathatan: true }

fn mark(model: Str, answer: Str, level: Level = either) -> Marking {
  Dictation(standard, model, level).mark(answer)
}

fn by_letter(model: Str, answer: Str, level: Level = either) -> (Int, Int) {
  marked = mark(model, answer, level)
  (marked.score, marked.out_of)
}

fn by_word(model: Str, answer: Str, level: Level = either) -> (Int, Int) {
  marked = WordDictation(standard, model, level).mark(answer)
  (marked.score, marked.out_of)
}

fn spellings(model: Str, answer: Str, level: Level = either) -> List<(Text, Text)> {
  WordDictation(standard, model, level).mark(answer).mistakes.map(m => (m.expected, m.written))
}

fn kinds(marked: Marking) -> List<Kind> { marked.mistakes.map(mistake => mistake.kind) }

test "either place is right in either text, but only with the setting on" {
  before = "قرأ كتاب{fathatan}ا جديد{fathatan}ا."
  on = "قرأ كتابا{fathatan} جديدا{fathatan}."
  (model, answer) = each((before, on), (on, before))
  expect by_letter(model, answer) == (64, 64) and by_word(model, answer) == (12, 12)
  expect by_letter(model, answer, Level {}) == (60, 64)
  expect by_word(model, answer, Level {}) == (10, 12)
}

test "it moves from an alef maqsura too, and counts once if it's on both letters" {
  expect by_letter("هد{fathatan}ى", each("هدى{fathatan}", "هد{fathatan}ى{fathatan}")) == (12, 12)
}

test "either place is right before a round bracket" {
  expect by_letter("(شكر{fathatan}ا)", "(شكرا{fathatan})") == (24, 24)
}

test "it moves to the lam of a one-character lam and alef" {
  expect by_letter("مثل{fathatan}ا", "مث\u{fefb}{fathatan}") == (16, 16)
}

test "leaving it out is a mistake on the letter where it counts" {
  model = "شكرا{fathatan} جزيلا{fathatan}"
  answer = "شكرا جزيلا"
  marked = mark(model, answer)
  expect by_letter(model, answer) == (38, 40) and kinds(marked) == [:vowels, :vowels]
  expect marked.mistakes.map(m => (m.model_offset, m.answer_offset)) == [(4, 4), (17, 15)]
  expect marked.mistakes[0].expected == Letter { base: 'ر', marks: [fathatan] }
  expect marked.mistakes[1].expected == Letter { base: 'ل', marks: [fathatan] }

  var book = Gradebook()
  book.record("Lina", marked)
  expect book.report("Lina")?.confusions == [
    Tally { confusion: Confusion { kind: :vowels, expected: "{fathatan}", written: "" }, count: 2 },
  ]

  expect by_word(model, answer) == (6, 8)
  expect spellings(model, answer)[0] == ("شكرا{fathatan}", "شكرا")

  only_shadda = Level { ..either, vowels: :only(["shadda"]) }
  expect by_letter(model, answer, only_shadda) == (40, 40)
  expect by_word(model, answer, only_shadda) == (8, 8)
}

test "other marks stay where they were typed" {
  model = "جد{shadda}{fathatan}ا"
  expect by_letter(model, "جد{shadda}ا{fathatan}") == (12, 12)
  expect by_letter(model, "جدا{shadda}{fathatan}") == (10, 12)
}

test "it stays on another last letter, and on an alef that doesn't end its word" {
  expect by_letter("مدرسة{fathatan}", "مدرس{fathatan}ة") == (18, 20)
  expect by_letter("ب{fathatan}اب", "با{fathatan}ب") == (10, 12)
}

test "it stays on an alef that's a word by itself" {
  expect by_letter("ب{fathatan}، ا", "ب، ا{fathatan}") == (14, 16)
  expect by_letter("ب{fathatan} ا", "ب ا{fathatan}") == (10, 12)
  expect by_letter("ب،{fathatan}ا", "ب،ا{fathatan}") == (10, 12)
  expect by_letter("ا{fathatan}", "ا") == (3, 4)
}

test "a stray space or sign before the alef doesn't cost the fathatan too" {
  answer = "كتاب" + each(" ", "،") + "ا{fathatan}"
  expect by_letter("كتاب{fathatan}ا", answer) == (16, 20)
    and kinds(mark("كتاب{fathatan}ا", answer)) == [:extra]
}

test "nor does a missing space after it" {
  model = "شكرا{fathatan} جزيلا{fathatan}"
  answer = each("شكرا{fathatan}جزيلا{fathatan}", "شكر{fathatan}اجزيلا{fathatan}")
  expect by_letter(model, answer) == (36, 40) and kinds(mark(model, answer)) == [:missing]
}

test "nor do wrong dots on the last letter" {
  (model, answer) = each(
    ("خطأ{fathatan}", "خطا{fathatan}"),
    ("خطأ{fathatan}", "خط{fathatan}ا"),
    ("هدى{fathatan}", "هدي{fathatan}"),
    ("هد{fathatan}ى", "هدي{fathatan}"),
  )

  expect by_letter(model, answer) == (10, 12) and kinds(mark(model, answer)) == [:dots]
  expect by_word(model, answer) == (2, 4) and spellings(model, answer) == [(model, answer)]
  expect mark(model, answer).mistakes[0].written?.marks == [fathatan]
}

test "where neither reading excuses a slip at a word's end, it still costs vowels" {
  expect by_letter("شيئ{fathatan}ا", "شيئ{fathatan}") == (12, 16)
  expect by_letter("شيئ{fathatan}ا", "شيئ{fathatan}", Level { ..either, checks_dots: false })
    == (11, 16)

  // Each word needs a different reading, and one applies throughout.
  expect by_letter("خطأ{fathatan} شيئ{fathatan}ا", "خطا{fathatan} شيئ{fathatan}") == (25, 32)
}

test "by word, the teacher's word is spelled as it was typed, even where dots are hidden" {
  model = each("خطأ{fathatan}", "خط{fathatan}أ", "خط{fathatan}أ{fathatan}")
  expect spellings(model, "خطأ", Level { ..either, checks_dots: false }) == [(model, "خطأ")]
}

fn mark_with(table: Str, model: Str, answer: Str) -> Marking {
  Dictation(Alphabet.parse(table), model, either).mark(answer)
}

test "the table has to list the fathatan as a mark, by any name" {
  listed = mark_with("shape ا\nshape ب\nmark an U+064B", "باب{fathatan}ا", "بابا{fathatan}")
  expect listed.score == 16 and listed.out_of == 16

  unlisted = mark_with("shape ا\nshape ب", "باب{fathatan}ا", "بابا{fathatan}")
  expect unlisted.score == 14 and unlisted.out_of == 16
  expect unlisted.unknown_in_model == [Unknown { char: fathatan, offset: 6 }]
  expect unlisted.unknown_in_answer == [Unknown { char: fathatan, offset: 8 }]

  misnamed = "shape ا\nshape ب\nmark fathatan U+064E\nsame U+064B U+064E"
  expect mark_with(misnamed, "باب{fathatan}ا", "بابا{fathatan}").score == 14
}

test "the table has to list the last letter as a letter" {
  table = "shape ا\nshape ب\nshape ي\nmark an U+064B\n" + each("", "same ى ي", "punctuation ى")
  expect kinds(mark_with(table, "ب{fathatan}ى", "بى{fathatan}")) == [:vowels, :vowels]
}

test "it moves by one letter, even if that's another alef" {
  expect by_letter("با{fathatan}ا", "باا{fathatan}") == (12, 12)
  expect by_letter("ب{fathatan}اا", "باا{fathatan}") == (10, 12)
}

test "an unknown character is a letter of its word, and an ignored one isn't" {
  expect by_letter("پ{fathatan}ا", "پا{fathatan}") == (8, 8)
  expect by_letter("ب{fathatan}ا]", "با{fathatan}]") == (10, 12)
  expect by_letter("ب{fathatan}ا", "ب\u{640}ا\u{200b}{fathatan}\u{200f}") == (8, 8)
  expect by_letter("ب{fathatan}اب", "با{fathatan}\u{200b}ب") == (10, 12)
}

test "it stays on another letter of an alef's shape, at a level that checks dots" {
  last = each("أ", "ا{hamza_above}", "ي", "ئ")
  expect by_letter("ب{fathatan}{last}", "ب{last}{fathatan}") == (6, 8)
}

test "hidden dots on the last letter still cost nothing" {
  no_dots = Level { ..either, checks_dots: false }
  (right, wrong) = each(("ا", "أ"), ("أ", "ا"), ("ى", "ي"), ("ي", "ى"))
  model = each("هد{fathatan}{right}", "هد{right}{fathatan}")
  expect by_letter(model, "هد{wrong}{fathatan}", no_dots) == (12, 12)
  expect by_word(model, "هد{wrong}{fathatan}", no_dots) == (4, 4)
}
