import ./src/samples { dagger_alef, damma, fatha, fathatan, hamza_above, kasra, shadda, standard }
import ./tests/helpers { by_letter, kinds, total }

const beginner = Level { vowels: :only([]) }

test "an answer with each kind of mistake, worked by hand" {
  marked = by_letter("كَتَبَ دَرْسًا", "كُثَتُ رْصًاو")
  expect kinds(marked) == [:vowels, :dots, :dots_and_vowels, :missing, :shape, :extra]
  expect marked.out_of == 8 * 4 and marked.score == 32 - (1 + 2 + 3 + 4 + 4 + 4)
  expect marked.mistakes[2] == Mistake {
    kind: :dots_and_vowels,
    cost: 3,
    expected: Letter { base: 'ب', marks: ['\u{64e}'] },
    written: Letter { base: 'ت', marks: ['\u{64f}'] },
    model_offset: 8,
    answer_offset: 8,
  }

  expect marked.mistakes[3].written is none and marked.mistakes[5].expected is none
  expect marked.mistakes[3..].map(m => (m.model_offset, m.answer_offset))
    == [(13, 13), (21, 17), (27, 23)]
}

test "the order of marks doesn't matter" {
  marked = by_letter("ر{shadda}{fatha}{dagger_alef}", "ر{dagger_alef}{fatha}{shadda}")
  expect marked.score == marked.out_of
}

test "a level charges only for what it checks" {
  model = "م{damma}د{fatha}ر{shadda}{kasra}سة"
  answer = "م{kasra}درسه"
  expect kinds(by_letter(model, answer)) == [:vowels, :vowels, :vowels, :dots]
  expect kinds(by_letter(model, answer, Level { vowels: :only(["shadda"]) })) == [:vowels, :dots]
  expect kinds(by_letter(model, answer, beginner)) == [:dots]
  expect kinds(by_letter(model, answer, Level { ..beginner, checks_dots: false })) == []
}

test "a hidden mark is free even where there's no letter to hold it" {
  expect kinds(by_letter("ب د", "{fatha} ب {kasra} د {dagger_alef}", beginner)) == []
}

test "unknown characters are reported for both texts, even if they cost nothing" {
  marked = by_letter("ه{dagger_alef}ذا 7", "هذا 7", beginner)
  expect marked.mistakes == []
  expect marked.unknown_in_model
    == [Unknown { char: '\u{670}', offset: 2 }, Unknown { char: '7', offset: 9 }]
  expect marked.unknown_in_answer == [Unknown { char: '7', offset: 7 }]
  expect Dictation(standard, "ب7").unknown() == [Unknown { char: '7', offset: 2 }]
}

test "a hamza on a tatweel doesn't turn the letter before it into another" {
  // The Quran's spelling of شيئا, and an answer that leaves out its ي.
  marked = by_letter("شي\u{640}{hamza_above}ا", "شئا", beginner)
  expect marked.score < marked.out_of
  expect marked.unknown_in_model == [Unknown { char: '\u{654}', offset: 6 }]
}

test "a mark belongs to the letter that it's typed after" {
  expect kinds(by_letter("كتاب{fathatan}ا", "كتابا{fathatan}")) == [:vowels, :vowels]
  expect kinds(by_letter("ل{fatha}ا", "\u{fefb}{fatha}")) == [:vowels, :vowels]
  expect kinds(by_letter("لا{fatha}", "\u{fefb}{fatha}")) == []
}

test "a hamza that's listed as a mark only matches أ if the table says that they're the same" {
  apart = Alphabet.parse("shape ا أ\nmark hamza U+0654")
  alike = Alphabet.parse("shape ا\nmark hamza U+0654\nsame أ ا U+0654")
  expect kinds(Dictation(apart, "أ").mark("ا{hamza_above}")) == [:dots_and_vowels]
  expect kinds(Dictation(alike, "أ").mark("ا{hamza_above}")) == []
}

test "a mistake shows the unknown character that was written" {
  expect by_letter("ب", "پ{fatha}{dagger_alef}").mistakes[0].written
    == Letter { base: 'پ', marks: ['\u{64e}', '\u{670}'] }
}

// Each mistake's kind, and its bytes in the model and in the answer.
fn located(marked: Marking) -> List<(Kind, Int, Int)> {
  marked.mistakes.map(m => (m.kind, m.model_offset, m.answer_offset))
}

test "a right answer that's pasted with invisible characters gets full marks" {
  answer = each("\u{202b}ذهب الولد\u{202c}", "\u{202b} ذهب \u{200b} الولد \u{202c}")
  expect by_letter("ذهب الولد", answer)
    == Marking { score: 36, out_of: 36, mistakes: [], unknown_in_model: [], unknown_in_answer: [] }
}

test "invisible characters are passed over in both texts, but count in the offsets" {
  marked = by_letter("\u{2067}مدرسة\u{2069}", "مد\u{200b}رسه")
  expect total(marked) == (18, 20) and located(marked) == [(:dots, 11, 11)]
  expect marked.unknown_in_model == [] and marked.unknown_in_answer == []
}

test "a zero-width space doesn't part two words" {
  marked = by_letter("ذهب الولد", "ذهب\u{200b}الولد")
  expect total(marked) == (32, 36) and located(marked) == [(:missing, 6, 9)]
  expect marked.mistakes[0].expected == Letter { base: ' ' }
}

test "an invisible character is still unknown to a table that lacks it" {
  marked = Dictation(Alphabet.parse("shape ب ت"), "ب").mark("ب\u{200b}")
  expect total(marked) == (0, 4) and kinds(marked) == [:extra]
  expect marked.unknown_in_answer == [Unknown { char: '\u{200b}', offset: 2 }]
}

test "the standard table marks alike when it's saved with CR or CR LF" {
  alphabet = Alphabet.parse(standard_table.replace("\n", each("\r", "\r\n")))
  marked = Dictation(alphabet, "مدرسة").mark("مدرسه")
  expect total(marked) == (18, 20) and kinds(marked) == [:dots]
  expect marked.unknown_in_model == [] and marked.unknown_in_answer == []
}

test "a blank answer scores 0, and no answer scores less" {
  expect by_letter("في البيت", each("", " \n", "{fatha}", "the quick brown fox jumps")).score == 0
}

test "a scaled score rounds down" {
  marked = by_letter("ب".repeat(100), "ب".repeat(100) + "{fatha}")
  expect marked.score == 399 and marked.scaled_to(20) == 19 and marked.scaled_to(1000) == 997
}

test "a model needs a letter" {
  expect Dictation(standard, each("", " ", "{fatha}")) fails EmptyModel {}
}

test "a caller can pack letters and mask them itself" {
  packed = pack(standard, "بَتُ").codes
  expect packed == [0b00011_000_00000010, 0b00011_001_00000100]
  expect classify(packed[0], packed[1], shape_bits | dots_bits | vowel_bits) == :dots_and_vowels
  expect classify(packed[0], packed[1], shape_bits | dots_bits) == :dots
  expect classify(packed[0], packed[1], shape_bits) is none
}
