// Marks texts that are too large for the unoptimized tests, and whose scores are known by counting.

import imla { Alphabet, Dictation, Level, WordDictation }

const fathatan: Char = '\u{64b}'

// It has 20 letters and spaces, and 4 words.
const sentence: Str = "ذَهَبَ عُمَرُ إِلَى الْمَدْرَسَةِ "

type Unit = by_letter | by_word

fn lost(unit: Unit, model: Str, answer: Str, level: Level) -> Int {
  alphabet = Alphabet.parse(imla.standard_table)
  match unit {
    :by_letter => Dictation(alphabet, model, level).mark(answer).mistakes.sum(m => Int(m.cost))
    :by_word => WordDictation(alphabet, model, level).mark(answer).mistakes.sum(m => m.cost)
  }
}

fn check(unit: Unit, title: Str, model: Str, answer: Str, expected: Int, level: Level = Level {}) {
  penalty = lost(unit, model, answer, level)
  if penalty != expected { panic("{title}: lost {penalty}, and not {expected}") }
}

fn main() {
  page = sentence.repeat(50)
  page_with_slip = sentence.repeat(49) + sentence.replace("ة", "ه")
  check(:by_letter, "a million letters", page.repeat(1000), page_with_slip.repeat(1000), 1000 * 2)
  check(
    :by_letter,
    "pasted",
    page.repeat(1000),
    page.replace(" ", "\u{202c} \u{202b}").repeat(1000),
    0,
  )
  check(:by_letter, "half of them written", page.repeat(20), page.repeat(10), 10_000 * 4)
  check(:by_letter, "the wrong file", page, "x".repeat(20_000), 20_000 * 4)
  check(:by_letter, "a heap of marks", "ب", "ب" + "\u{670}\u{6e2}".repeat(200_000), 1)

  start = Clock.monotonic()
  check(:by_word, "200 unrelated words", page, "كَتَبَتْ لِينَا دَرْسَهَا هُنَا ".repeat(50), 200 * 4)
  if Clock.monotonic() - start > 1s { panic("200 unrelated words took over a second") }

  check(:by_word, "2,000 words", page.repeat(10), page_with_slip.repeat(10), 10 * 2)
  check(:by_word, "every word split", "بيت ".repeat(500), "بي ت ".repeat(500), 500 * 4)
  check(:by_word, "every pair joined", "إن شاء ".repeat(500), "إنشاء ".repeat(500), 500 * 4)
  check(:by_word, "one long word", page, "x".repeat(20_000), 200 * 4)

  either = Level { accepts_either_fathatan: true }
  before_alef = "كتاب{fathatan}ا هد{fathatan}ى "
  on_alef = "كتابا{fathatan} هدى{fathatan} "
  check(
    :by_letter,
    "200,000 fathatans",
    before_alef.repeat(100_000),
    on_alef.repeat(100_000),
    0,
    either,
  )
  check(:by_word, "2,000 fathatans", on_alef.repeat(1000), before_alef.repeat(1000), 0, either)

  // Only the second reading excuses these.
  (right, wrong) = ("خطأ{fathatan} ", "خطا{fathatan} ")
  check(
    :by_letter,
    "1,000 last alefs",
    (page + right).repeat(1000),
    (page + wrong).repeat(1000),
    2000,
    either,
  )
  check(:by_word, "500 last alefs", right.repeat(500), wrong.repeat(500), 1000, either)
}
