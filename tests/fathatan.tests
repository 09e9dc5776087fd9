// The fathatan on either side of a word's last alef, on cases that were worked by hand.

import imla { Alphabet, Confusion, Dictation, Gradebook, Letter, Level, Marking, Tally, Unknown }
import ./helpers { by_letter, by_word, kinds, located, spellings, total }
import ../src/samples { fathatan, hamza_above, shadda }

const either = Level { accepts_either_fathatan: true }

test "either place is right in either text, but only with the setting on" {
  before = "قرأ كتاب{fathatan}ا جديد{fathatan}ا."
  on = "قرأ كتابا{fathatan} جديدا{fathatan}."
  (model, answer) = each((before, on), (on, before))
  expect total(by_letter(model, answer, either)) == (64, 64)
  expect total(by_word(model, answer, either)) == (12, 12)
  expect total(by_letter(model, answer)) == (60, 64)
  expect total(by_word(model, answer)) == (10, 12)
}

test "it moves from an alef maqsura too, and counts once if it's on both letters" {
  expect total(by_letter("هد{fathatan}ى", each("هدى{fathatan}", "هد{fathatan}ى{fathatan}"), either))
    == (12, 12)
}

test "either place is right before a round bracket" {
  expect total(by_letter("(شكر{fathatan}ا)", "(شكرا{fathatan})", either)) == (24, 24)
}

test "it moves to the lam of a one-character lam and alef" {
  expect total(by_letter("مثل{fathatan}ا", "مث\u{fefb}{fathatan}", either)) == (16, 16)
}

test "leaving it out is a mistake on the letter where it counts" {
  model = "شكرا{fathatan} جزيلا{fathatan}"
  answer = "شكرا جزيلا"
  marked = by_letter(model, answer, either)
  expect total(marked) == (38, 40) and kinds(marked) == [:vowels, :vowels]
  expect marked.mistakes.map(m => (m.model_offset, m.answer_offset)) == [(4, 4), (17, 15)]
  expect marked.mistakes[0].expected == Letter { base: 'ر', marks: [fathatan] }
  expect marked.mistakes[1].expected == Letter { base: 'ل', marks: [fathatan] }

  var book = Gradebook()
  book.record("Lina", marked)
  expect book.report("Lina")?.confusions == [
    Tally { confusion: Confusion { kind: :vowels, expected: "{fathatan}", written: "" }, count: 2 },
  ]

  expect total(by_word(model, answer, either)) == (6, 8)
  expect spellings(by_word(model, answer, either))[0] == ("شكرا{fathatan}", "شكرا")

  only_shadda = Level { ..either, vowels: :only(["shadda"]) }
  expect total(by_letter(model, answer, only_shadda)) == (40, 40)
  expect total(by_word(model, answer, only_shadda)) == (8, 8)
}

test "other marks stay where they were typed" {
  model = "جد{shadda}{fathatan}ا"
  expect total(by_letter(model, "جد{shadda}ا{fathatan}", either)) == (12, 12)
  expect total(by_letter(model, "جدا{shadda}{fathatan}", either)) == (10, 12)
}

test "it stays on another last letter, and on an alef that doesn't end its word" {
  expect total(by_letter("مدرسة{fathatan}", "مدرس{fathatan}ة", either)) == (18, 20)
  expect total(by_letter("ب{fathatan}اب", "با{fathatan}ب", either)) == (10, 12)
}

test "it stays on an alef that's a word by itself" {
  expect total(by_letter("ب{fathatan}، ا", "ب، ا{fathatan}", either)) == (14, 16)
  expect total(by_letter("ب{fathatan} ا", "ب ا{fathatan}", either)) == (10, 12)
  expect total(by_letter("ب،{fathatan}ا", "ب،ا{fathatan}", either)) == (10, 12)
  expect total(by_letter("ا{fathatan}", "ا", either)) == (3, 4)
}

test "a stray space or sign before the alef doesn't cost the fathatan too" {
  answer = "كتاب" + each(" ", "،") + "ا{fathatan}"
  marked = by_letter("كتاب{fathatan}ا", answer, either)
  expect total(marked) == (16, 20) and kinds(marked) == [:extra]
}

test "nor does a missing space after it" {
  model = "شكرا{fathatan} جزيلا{fathatan}"
  answer = each("شكرا{fathatan}جزيلا{fathatan}", "شكر{fathatan}اجزيلا{fathatan}")
  marked = by_letter(model, answer, either)
  expect total(marked) == (36, 40) and kinds(marked) == [:missing]
}

test "nor do wrong dots on the last letter" {
  (model, answer) = each(
    ("خطأ{fathatan}", "خطا{fathatan}"),
    ("خطأ{fathatan}", "خط{fathatan}ا"),
    ("هدى{fathatan}", "هدي{fathatan}"),
    ("هد{fathatan}ى", "هدي{fathatan}"),
  )

  marked = by_word(model, answer, either)
  expect total(marked) == (2, 4) and spellings(marked) == [(model, answer)]

  letters = by_letter(model, answer, either)
  expect total(letters) == (10, 12) and kinds(letters) == [:dots]
  expect letters.mistakes[0].written?.marks == [fathatan]
}

test "where neither reading excuses a slip at a word's end, it still costs vowels" {
  expect total(by_letter("شيئ{fathatan}ا", "شيئ{fathatan}", either)) == (12, 16)
  expect total(by_letter("شيئ{fathatan}ا", "شيئ{fathatan}", Level { ..either, checks_dots: false }))
    == (11, 16)

  // Each word needs a different reading, and one applies throughout.
  expect total(by_letter("خطأ{fathatan} شيئ{fathatan}ا", "خطا{fathatan} شيئ{fathatan}", either))
    == (25, 32)
}

test "by word, the teacher's word is spelled as it was typed, even where dots are hidden" {
  model = each("خطأ{fathatan}", "خط{fathatan}أ", "خط{fathatan}أ{fathatan}")
  expect spellings(by_word(model, "خطأ", Level { ..either, checks_dots: false }))
    == [(model, "خطأ")]
}

test "marking by letter and by word each choose their own reading" {
  model = "خطأ{fathatan} شيئ{fathatan}ا جزء{fathatan}ا بدء{fathatan}ا"
  answer = "خطا{fathatan} شيئ{fathatan} جزء{fathatan} بدء{fathatan}"
  letters = by_letter(model, answer, either)
  expect total(letters) == (56, 72)
  expect kinds(letters) == [:vowels, :dots_and_vowels, :missing, :missing, :missing]
  expect letters.mistakes.map(m => m.expected?.base) == ['ط', 'أ', 'ا', 'ا', 'ا']

  marked = by_word(model, answer, either)
  expect total(marked) == (2, 16)
  expect marked.mistakes.map(m => m.kind) == [:dots, :shape, :shape, :shape]

  var book = Gradebook()
  book.record_by_word("Lina", marked)
  report = book.report("Lina") else panic("Lina was just recorded")
  expect (report.score, report.out_of) == (2, 16)
  expect report.confusions.map(tally => "{tally.count} {tally.confusion}") == [
    "3 missing: expected ا, wrote nothing",
    "1 vowels: expected nothing, wrote ◌{fathatan}",
    "1 dots: expected أ, wrote ا",
    "1 vowels: expected ◌{fathatan}, wrote nothing",
  ]
}

test "the cheaper reading is listed even where both score 0" {
  marked = by_word("خطأ{fathatan}", "خطا{fathatan} كبير جدا", either)
  expect total(marked) == (0, 4)
  expect located(marked) == [(:dots, 2, 0, 0), (:extra, 4, 8, 9), (:extra, 4, 8, 18)]
}

test "a last word that one text lacks is at the very end of that text" {
  longer = "قرأ كتاب{fathatan}ا جديد{fathatan}ا."
  shorter = "قرأ كتابا{fathatan}. "
  cut_short = by_word(longer, shorter, either)
  expect total(cut_short) == (8, 12) and located(cut_short) == [(:missing, 4, 20, 21)]

  run_on = by_word(shorter, longer, either)
  expect total(run_on) == (4, 8) and located(run_on) == [(:extra, 4, 21, 20)]
  expect run_on.mistakes[0].to_practise == []
}

fn mark_with(table: Str, model: Str, answer: Str) -> Marking {
  Dictation(Alphabet.parse(table), model, either).mark(answer)
}

test "the table has to list the fathatan as a mark, by any name" {
  listed = mark_with("shape ا\nshape ب\nmark an U+064B", "باب{fathatan}ا", "بابا{fathatan}")
  expect total(listed) == (16, 16)

  unlisted = mark_with("shape ا\nshape ب", "باب{fathatan}ا", "بابا{fathatan}")
  expect total(unlisted) == (14, 16)
  expect unlisted.unknown_in_model == [Unknown { char: fathatan, offset: 6 }]
  expect unlisted.unknown_in_answer == [Unknown { char: fathatan, offset: 8 }]

  misnamed = "shape ا\nshape ب\nmark fathatan U+064E\nsame U+064B U+064E"
  expect mark_with(misnamed, "باب{fathatan}ا", "بابا{fathatan}").score == 14
}

test "the table has to list the last letter as a letter" {
  table = "shape ا\nshape ب\nshape ي\nmark an U+064B\n" + each("", "same ى ي", "punctuation ى")
  expect kinds(mark_with(table, "ب{fathatan}ى", "بى{fathatan}")) == [:vowels, :vowels]
}

test "it moves by one letter, even if that's another alef" {
  expect total(by_letter("با{fathatan}ا", "باا{fathatan}", either)) == (12, 12)
  expect total(by_letter("ب{fathatan}اا", "باا{fathatan}", either)) == (10, 12)
}

test "an unknown character is a letter of its word, and an ignored one isn't" {
  expect total(by_letter("پ{fathatan}ا", "پا{fathatan}", either)) == (8, 8)
  expect total(by_letter("ب{fathatan}ا]", "با{fathatan}]", either)) == (10, 12)
  expect total(by_letter("ب{fathatan}ا", "ب\u{640}ا\u{200b}{fathatan}\u{200f}", either)) == (8, 8)
  expect total(by_letter("ب{fathatan}اب", "با{fathatan}\u{200b}ب", either)) == (10, 12)
}

test "it stays on another letter of an alef's shape, at a level that checks dots" {
  last = each("أ", "ا{hamza_above}", "ي", "ئ")
  expect total(by_letter("ب{fathatan}{last}", "ب{last}{fathatan}", either)) == (6, 8)
}

test "hidden dots on the last letter still cost nothing" {
  no_dots = Level { ..either, checks_dots: false }
  (right, wrong) = each(("ا", "أ"), ("أ", "ا"), ("ى", "ي"), ("ي", "ى"))
  model = each("هد{fathatan}{right}", "هد{right}{fathatan}")
  expect total(by_letter(model, "هد{wrong}{fathatan}", no_dots)) == (12, 12)
  expect total(by_word(model, "هد{wrong}{fathatan}", no_dots)) == (4, 4)
}
