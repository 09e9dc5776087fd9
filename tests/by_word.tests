// Marking by word, on cases that were worked by hand.

import imla { Alphabet, Dictation, Level, Unknown, WordDictation }
import random
import ./helpers { by_letter, by_word, located, spellings, total }
import ../src/samples { fathatan, hamza_above, standard }

const no_vowels = Level { vowels: :only([]) }

test "a sentence with ten of its eleven words misspelt gets 7 of 20" {
  model = "ذهب الطالب إلى المدرسة صباحا، وقرأ كتابا جديدا عن تاريخ الأردن."
  answer = "دهب الطلب الى المدرسه صباحن، وقرا كتابن جديدن عن تاريج الاردن."
  marked = by_word(model, answer)
  expect total(marked) == (16, 44) and marked.scaled_to(20) == 7
  expect marked.mistakes.map(m => m.kind)
    == [:dots, :shape, :dots, :dots, :shape, :dots, :shape, :shape, :dots, :dots]
  expect located(marked)[4] == (:shape, 4, 42, 40) and spellings(marked)[4] == ("صباحا", "صباحن")
  expect total(by_letter(model, answer)) == (224, 252)
}

test "dots and vowels are each charged once for a word, unless the level hides them" {
  model = "مَدْرَسَةٌ كَبِيرَةٌ"
  answer = "مدرسه كبيرة"
  marked = by_word(model, answer)
  expect total(marked) == (4, 8)
  expect located(marked) == [(:dots_and_vowels, 3, 0, 0), (:vowels, 1, 21, 11)]
  expect spellings(marked) == [("مَدْرَسَةٌ", "مدرسه"), ("كَبِيرَةٌ", "كبيرة")]

  gentler = by_word(model, answer, no_vowels)
  expect gentler.score == 6 and spellings(gentler) == [("مدرسة", "مدرسه")]
  expect by_word(model, answer, Level { ..no_vowels, checks_dots: false }).score == 8
  expect by_word(model, answer, Level { dots_cost: 3, vowel_cost: 3 }).mistakes[0].cost == 4
}

test "a misspelt word is paired with the word that it's most like" {
  marked = by_word("ذهب الطالب إلى المدرسة", "الطلب إلى المدرسة اليوم")
  expect total(marked) == (4, 16)
  expect located(marked) == [(:missing, 4, 0, 0), (:shape, 4, 7, 0), (:extra, 4, 41, 33)]
  expect spellings(marked) == [("ذهب", ""), ("الطالب", "الطلب"), ("", "اليوم")]
  expect spellings(by_word("الطالب ذهب", "الطلب")) == [("الطالب", "الطلب"), ("ذهب", "")]
}

test "a tie that's left goes the way that it does for letters" {
  (model, answer) = each(("بب", "ب"), ("ب", "بب"), ("بد", "ك"), ("ب", "كم"), ("بد", "كم"))
  spaced = [model, answer].map(text => text.chars.map(char => "{char}").join(" "))
  of_letters = by_letter(model, answer).mistakes

  // A letter has two bytes, and with its space it has three.
  expect by_word(spaced[0], spaced[1]).mistakes
      .map(m => (m.kind.name, m.model_offset.ceil_div(3), m.answer_offset.ceil_div(3)))
    == of_letters.map(m => (m.kind.name, m.model_offset / 2, m.answer_offset / 2))
}

test "of two words that are swapped, just one is faulted" {
  expect spellings(by_word("ب د", "د ب")) == [("ب", ""), ("", "ب")]
}

test "a split and a join each cost one word" {
  marked = by_word("وقرأ إن شاء الله", "و قرا إنشاء الله")
  expect total(marked) == (8, 16)
  expect located(marked) == [(:split, 4, 0, 0), (:joined, 4, 9, 10)]
  expect spellings(marked) == [("وقرأ", "و قرا"), ("إن شاء", "إنشاء")]
}

test "in a tie, a join counts as two of the model's words" {
  // A join and an extra word would cost the same, and lose less by letter.
  expect spellings(by_word("إن شاء", "إنشاء إن")) == [("", "إنشاء"), ("شاء", "")]
}

test "a join also costs the smaller of its two words' own mistakes" {
  marked = by_word("مَا زَالَ هنا", "مارال هنا")
  expect total(marked) == (7, 12) and located(marked) == [(:joined, 5, 0, 0)]
  expect by_word("مَا زَالَ هنا", "مارال هنا", no_vowels).score == 8
}

test "the two words of a split or a join may have punctuation between them" {
  expect spellings(by_word("وقرأ", "و، قرأ")) == [("وقرأ", "و قرأ")]
  expect spellings(by_word("نعم، لا", "نعملا")) == [("نعم لا", "نعملا")]
}

test "words that don't have the shapes between them aren't a split or a join" {
  expect by_word("وقرأ", each("و قرد", "د قرأ")).mistakes.map(m => m.kind) == [:extra, :shape]
  expect by_word("ما زال", each("مازاد", "لازال")).mistakes.map(m => m.kind) == [:missing, :shape]
}

const yes_no: Str = "نعم\u{60c} لا."

test "spaces and punctuation aren't marked, and nor are marks on punctuation" {
  expect total(by_word(yes_no, "نعم \u{60c}لا")) == (8, 8)
  expect total(by_letter(yes_no, "نعم \u{60c}لا")) == (20, 32)

  marked = by_word(yes_no, "!\u{64e}نعم؟\u{670}لا")
  expect total(marked) == (8, 8)
  expect marked.unknown_in_answer == [Unknown { char: '\u{670}', offset: 11 }]
}

test "a sign that the table lacks is part of its word, and is reported" {
  marked = by_word(yes_no, "نعم/ لا.")
  expect total(marked) == (4, 8) and located(marked) == [(:shape, 4, 0, 0)]
  expect spellings(marked) == [("نعم", "نعم/")]
  expect marked.unknown_in_answer == [Unknown { char: '/', offset: 6 }]

  extended = Alphabet.parse("{imla.standard_table}\nsame U+002F U+060C")
  accepted = WordDictation(extended, yes_no).mark("نعم/ لا.")
  expect total(accepted) == (8, 8) and accepted.unknown_in_answer == []
}

test "quotation marks are no part of their word, and all kinds of them are alike" {
  model = "قال: \u{ab}نعم\u{bb}"
  marked = by_word(model, "قال نعم")
  expect total(marked) == (8, 8) and total(by_letter(model, "قال نعم")) == (28, 40)
  expect marked.unknown_in_model == [] and marked.unknown_in_answer == []

  straight = "قال: \"نعم\""
  expect total(by_word(model, straight)) == (8, 8) and total(by_letter(model, straight)) == (40, 40)
  expect by_word(model, straight).unknown_in_answer == []
}

test "a Latin comma and question mark stand for the Arabic ones" {
  model = "نعم\u{60c} لا\u{61f}"
  marked = by_word(model, "نعم, لا?")
  expect total(marked) == (8, 8) and total(by_letter(model, "نعم, لا?")) == (32, 32)
  expect marked.unknown_in_model == [] and marked.unknown_in_answer == []
}

test "a narrow no-break space is a space" {
  expect total(by_word("ذهب عمر", "ذهب\u{202f}عمر")) == (8, 8)
  expect total(by_letter("ذهب عمر", "ذهب\u{202f}عمر")) == (28, 28)
}

test "square brackets are still part of their word, and are reported" {
  marked = by_word("[نعم]", "نعم")
  expect total(marked) == (0, 4)
  expect marked.unknown_in_model
    == [Unknown { char: '[', offset: 0 }, Unknown { char: ']', offset: 7 }]
}

test "square brackets that stand for round ones are no part of their word" {
  extended = Alphabet.parse("{imla.standard_table}\nsame [ (\nsame ] )")
  (answer, letters_score) = each(("نعم", 12), ("(نعم)", 20))
  marked = WordDictation(extended, "[نعم]").mark(answer)
  letters = Dictation(extended, "[نعم]").mark(answer)
  expect total(marked) == (4, 4) and total(letters) == (letters_score, 20)
  expect marked.unknown_in_model == [] and marked.unknown_in_answer == []
  expect letters.unknown_in_model == [] and letters.unknown_in_answer == []
}

test "a hyphen splits a word, and digits are the unknown letters of one" {
  marked = by_word("وقرأ عام ١٩٤٦", "و-قرأ عام 1946")
  expect total(marked) == (4, 12) and located(marked) == [(:split, 4, 0, 0), (:shape, 4, 16, 17)]
  expect marked.mistakes[0].written == "و قرأ"
  expect marked.mistakes.flat_map(m => m.to_practise) == ["وقرأ", "١٩٤٦"]
  expect marked.unknown_in_model.size == 4 and marked.unknown_in_answer.size == 4
}

const went: Str = "ذ\u{64e}ه\u{64e}ب\u{64e}"
const omar: Str = "ع\u{64f}م\u{64e}ر\u{64f}"

test "a mark after a space doesn't cost the word before" {
  model = "{went} {omar}"
  answer = "{went} \u{64f}م\u{64e}ر\u{64f}"
  marked = by_word(model, answer, each(Level {}, Level { vowel_cost: 4 }))
  expect total(marked) == (4, 8) and located(marked) == [(:shape, 4, 13, 15)]
  expect marked.mistakes[0].to_practise == ["عمر"]
  expect total(by_letter(model, answer)) == (23, 28) and marked.by_letter.mistakes.size == 2
}

test "a mark at the very start doesn't cost the word after" {
  marked = by_word("{went} {omar}", "\u{64e} {omar}")
  expect total(marked) == (4, 8) and located(marked) == [(:missing, 4, 0, 3)]
}

test "an unknown mark after a space is free, and is still reported" {
  plain = "{went} {omar}"
  with_mark = "{went} \u{670}{omar}"
  reported: List<Unknown> = [Unknown { char: '\u{670}', offset: 13 }]
  expect total(by_word(plain, with_mark)) == (8, 8) and total(by_word(with_mark, plain)) == (8, 8)
  expect by_word(plain, with_mark).unknown_in_answer == reported
  expect by_word(with_mark, plain).unknown_in_model == reported
}

test "a hamza after a space doesn't part the word before from its own hamza" {
  expect total(by_word("قرأ عمر", "قرا\u{654} \u{654}عمر")) == (8, 8)
}

test "by word, that hamza and the word's own are still reported, as they are by letter" {
  (model, answer) = ("قرأ عمر", "قرا{hamza_above} {hamza_above}عمر")
  reported = [6, 9].map(offset => Unknown { char: hamza_above, offset })
  letters = by_letter(model, answer)
  expect total(letters) == (25, 28) and letters.unknown_in_answer == reported
  expect by_word(model, answer).unknown_in_answer == reported
}

test "a mark after a space doesn't stand in for one that the word before lacks" {
  expect spellings(by_word("ب\u{64e} د", each("ب \u{64e}د", "\u{64e}ب د"))) == [("ب\u{64e}", "ب")]
  expect spellings(by_word("ب \u{64e}", "ب\u{64e}")) == [("ب", "ب\u{64e}")]
}

test "a model needs a word, and a level needs the table's marks" {
  expect WordDictation(standard, each("...", "", " \u{64e}")) fails imla.NoWords {}
  expect "{imla.NoWords {}}" == "the model text has no words"
  expect total(by_letter("...", "...")) == (12, 12)
  expect WordDictation(standard, "ب", Level { vowels: :only(["x"]) }) fails imla.NoSuchMark { .. }
}

const only_signs: Str = "\u{ab}\u{61f}\u{bb}"

test "a model of just punctuation is accepted by letter, and refused by word" {
  expect Dictation(standard, only_signs) returns _
  expect WordDictation(standard, only_signs) fails imla.NoWords {}
}

test "a misnamed mark is the reason for a refusal, even if the model has no words" {
  level = Level { vowels: :only(["shada"]) }
  model = each("", only_signs)
  expect Dictation(standard, model, level) fails imla.NoSuchMark { name: "shada" }
  expect WordDictation(standard, model, level) fails imla.NoSuchMark { name: "shada" }
}

test "an answer with no words scores 0, and no answer scores less" {
  expect total(by_word("في البيت", each("", "؟!", "the quick brown fox"))) == (0, 8)
}

test "an extra word between the halves of a split costs one word, and no more" {
  expect total(by_word("وقرأ كتابا جديدا عنا", "و قرأ كتابا جديدا عنا")) == (12, 16)

  marked = by_word("وقرأ كتابا جديدا عنا", "و ثم قرأ كتابا جديدا عنا")
  expect total(marked) == (8, 16) and located(marked) == [(:split, 4, 0, 0), (:extra, 4, 9, 3)]
  expect spellings(marked) == [("وقرأ", "و قرأ"), ("", "ثم")]
}

test "a split has no extra word in it if another explanation costs as little" {
  // A split, an extra word and a missing one would cost the same, and lose less by letter.
  expect spellings(by_word("المدرسة في", "المد ثم رسة"))
    == [("المدرسة", "المد"), ("", "ثم"), ("في", "رسة")]
}

test "a split with an extra word in it is the last resort, even if it would blame fewer words" {
  // A missing word, a right one, and كم split around an extra word would cost the same.
  expect spellings(by_word("ل كل كم", "كل ك ل م")) == [("ل", "كل"), ("كل", "ك ل"), ("كم", "م")]
}

test "with dots hidden, a word that's left out can't be told from a neighbor with its shapes" {
  marked = by_word("ثم تم الدرس", "تم الدرس", Level { checks_dots: false })
  expect total(marked) == (8, 12) and spellings(marked) == [("تم", "")]
}

test "a word in three parts, or in two with other shapes, can cost more than one word" {
  expect total(by_word("ذهب للمدرسة اليوم", "ذهب ل المدرسة اليوم")) == (4, 12)
  expect total(by_word("كتب وبالقلم الولد درسه", "كتب و ب القلم الولد درسه")) == (4, 16)
}

test "changing, adding or leaving out one word never costs more than one word's worth" (seed: u64) {
  var rng = random.new(seed)

  // Many of these split or join into others.
  pool = ["ب", "ت", "د", "بد", "تَد", "دب", "بدب", "بذد"]
  model = List.filled_by(1 + rng.below(4), _ => pool[rng.below(pool.size)])
  answer = List.filled_by(rng.below(5), _ => pool[rng.below(pool.size)])
  level = Level { letter_cost: u8(1 + rng.below(5)), dots_cost: u8(1 + rng.below(5)) }
  dictation = WordDictation(standard, model.join(" "), level)
  most = lost(dictation, answer) + level.letter_cost
  for at in 0..=answer.size {
    before = answer[..at]
    after = answer[min(at + 1, answer.size)..]
    expect lost(dictation, before + after) <= most
    for word in pool {
      expect lost(dictation, before + [word] + after) <= most
      expect lost(dictation, before + [word] + answer[at..]) <= most
    }
  }
}

test "whatever letters and marks I type for one word, no other word is faulted" (seed: u64) {
  var rng = random.new(seed)
  keys = "اوx\u{640}\u{200f}{fathatan}\u{64e}\u{651}\u{654}\u{670}".char_list()
  words: List<Text> = ["قرا\u{654}", went, "شكرا", "ف\u{650}ي"]
  var answer = copy words
  at = rng.below(words.size)
  answer[at] = List.filled_by(rng.below(5), _ => "{keys[rng.below(keys.size)]}").join("")
  between = [" ", "،", ") ", " \u{ab}"][rng.below(4)]
  level = Level { vowel_cost: 4, accepts_either_fathatan: rng.below(2) == 0 }
  marked = by_word(words.join(" "), answer.join(between), level)
  expect total(marked) == (12, 16)
  expect marked.mistakes.flat_map(m => m.to_practise) == [["قرأ", "ذهب", "شكرا", "في"][at]]
}

// Unlike the score, this doesn't stop at 0.
fn lost(dictation: WordDictation, answer: [Str]) -> Int {
  dictation.mark(answer.join(" ")).mistakes.sum(mistake => mistake.cost)
}
