// Checks that the memory for marking grows only with the lengths of the texts, at any costs. By
// word there's also a byte for each pair of words, which is far less at these sizes.

import imla { Alphabet, Dictation, Level, WordDictation }
import tasks

const bytes_per_letter = 2000

// Each has 20 letters and spaces.
const sentence: Str = "ذَهَبَ عُمَرُ إِلَى الْمَدْرَسَةِ "
const bare_sentence: Str = "ذهب عمر إلى المدرسة "

const levels: List<Level> = [
  Level {},
  Level { accepts_either_fathatan: true },
  Level { letter_cost: 1 },
  Level { letter_cost: 100, dots_cost: 50, vowel_cost: 25 },
  Level { letter_cost: 255, dots_cost: 127, vowel_cost: 1 },
]

fn fits(model: Str, answer: Str, level: Level) -> Bool {
  alphabet = Alphabet.parse(imla.standard_table)
  letters = imla.pack(alphabet, model).codes.size + imla.pack(alphabet, answer).codes.size
  dictation = Dictation(alphabet, model, level)
  by_word = WordDictation(alphabet, model, level)
  limits = tasks.Limits { memory: letters * bytes_per_letter }
  {
    _ = tasks.isolated(limits: limits, () => dictation.mark(answer).score)
    _ = tasks.isolated(limits: limits, () => by_word.mark(answer).score)
  } catch tasks.StopReport(_) {
    return false
  }

  true
}

fn main() -> u8 {
  page = sentence.repeat(50)
  cases: List<(Text, Text, Text)> = [
    ("the wrong file", page, "x".repeat(20_000)),
    ("many copies, with no vowels", page, bare_sentence.repeat(500)),
    ("a tenth written, with no vowels", page.repeat(10), bare_sentence.repeat(50)),
    ("another text of the same length", page.repeat(3), "كَتَبَتْ لِينَا دَرْسَهَا هُنَا ".repeat(150)),
    ("a key held down", "بَ".repeat(1000), "ب".repeat(10_000)),
  ]

  var status: u8 = 0
  for (title, model, answer) in cases {
    for level in levels {
      if fits(model, answer, level) { continue }
      Log.line("{title}: stopped at a letter cost of {level.letter_cost}")
      status = 1
    }
  }

  status
}
