// Marks texts that are too large for the unoptimized tests, and whose scores are known by counting.

import imla { Alphabet, Dictation, Level, WordDictation }

const fathatan: Char = '\u{64b}'

// It has 20 letters and spaces, and 4 words.
const sentence: Str = "ذَهَبَ عُمَرُ إِلَى الْمَدْرَسَةِ "

fn check(title: Str, model: Str, answer: Str, expected_penalty: Int, level: Level = Level {}) {
  marking = Dictation(Alphabet.parse(imla.standard_table), model, level).mark(answer)
  penalty = marking.mistakes.sum(mistake => Int(mistake.cost))
  if penalty != expected_penalty { panic("{title}: lost {penalty}, and not {expected_penalty}") }
}

fn check_by_word(
  title: Str,
  model: Str,
  answer: Str,
  expected_penalty: Int,
  level: Level = Level {},
) {
  marking = WordDictation(Alphabet.parse(imla.standard_table), model, level).mark(answer)
  penalty = marking.mistakes.sum(mistake => mistake.cost)
  if penalty != expected_penalty { panic("{title}: lost {penalty}, and not {expected_penalty}") }
}

fn main() {
  page = sentence.repeat(50)
  page_with_slip = sentence.repeat(49) + sentence.replace("ة", "ه")
  check("a million letters", page.repeat(1000), page_with_slip.repeat(1000), 1000 * 2)
  check("pasted", page.repeat(1000), page.replace(" ", "\u{202c} \u{202b}").repeat(1000), 0)
  check("half of them written", page.repeat(20), page.repeat(10), 10_000 * 4)
  check("the wrong file", page, "x".repeat(20_000), 20_000 * 4)
  check("a heap of marks", "ب", "ب" + "\u{670}\u{6e2}".repeat(200_000), 1)

  start = Clock.monotonic()
  check_by_word("200 unrelated words", page, "كَتَبَتْ لِينَا دَرْسَهَا هُنَا ".repeat(50), 200 * 4)
  if Clock.monotonic() - start > 1s { panic("200 unrelated words took over a second") }

  check_by_word("2,000 words", page.repeat(10), page_with_slip.repeat(10), 10 * 2)
  check_by_word("every word split", "بيت ".repeat(500), "بي ت ".repeat(500), 500 * 4)
  check_by_word("every pair joined", "إن شاء ".repeat(500), "إنشاء ".repeat(500), 500 * 4)
  check_by_word("one long word", page, "x".repeat(20_000), 200 * 4)

  either = Level { accepts_either_fathatan: true }
  before_alef = "كتاب{fathatan}ا هد{fathatan}ى "
  on_alef = "كتابا{fathatan} هدى{fathatan} "
  check("200,000 fathatans", before_alef.repeat(100_000), on_alef.repeat(100_000), 0, either)
  check_by_word("2,000 fathatans", on_alef.repeat(1000), before_alef.repeat(1000), 0, either)

  // Only the second reading excuses these.
  (right, wrong) = ("خطأ{fathatan} ", "خطا{fathatan} ")
  check("1,000 last alefs", (page + right).repeat(1000), (page + wrong).repeat(1000), 2000, either)
  check_by_word("500 last alefs", right.repeat(500), wrong.repeat(500), 1000, either)
}
