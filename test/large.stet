// Marks texts that are too large for the unoptimized tests, and whose scores are known by counting.

import imla { Alphabet, Dictation, Level }

// It has 20 letters and spaces.
const sentence: Str = "ذَهَبَ عُمَرُ إِلَى الْمَدْرَسَةِ "

fn check(title: Str, model: Str, answer: Str, expected_penalty: Int) {
  marking = Dictation(Alphabet.parse(imla.standard_table), model, Level {}).mark(answer)
  penalty = marking.mistakes.sum(mistake => Int(mistake.cost))
  if penalty != expected_penalty { panic("{title}: lost {penalty}, and not {expected_penalty}") }
}

fn main() {
  page = sentence.repeat(50)
  page_with_slip = sentence.repeat(49) + sentence.replace("ة", "ه")
  check("a million letters", page.repeat(1000), page_with_slip.repeat(1000), 1000 * 2)
  check("pasted", page.repeat(1000), page.replace(" ", "\u{202c} \u{202b}").repeat(1000), 0)
  check("half of them written", page.repeat(20), page.repeat(10), 10_000 * 4)
  check("the wrong file", page, "x".repeat(20_000), 20_000 * 4)
  check("a heap of marks", "ب", "ب" + "\u{670}\u{6e2}".repeat(200_000), 1)
}
