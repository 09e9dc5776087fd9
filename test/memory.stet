// Checks that a long, bad answer is marked in modest memory.

import imla { Alphabet, Dictation, Level }
import tasks

// It has 20 letters and spaces.
const sentence: Str = "ذَهَبَ عُمَرُ إِلَى الْمَدْرَسَةِ "

fn check(model: Str, answer: Str, level: Level) {
  dictation = Dictation(Alphabet.parse(imla.standard_table), model, level)
  _ = tasks.isolated(limits: tasks.Limits { memory: 64 << 20 }, () => dictation.mark(answer).score)
}

fn main() {
  in_percent = Level { letter_cost: 100, dots_cost: 50, vowel_cost: 25 }
  check(sentence.repeat(50), "x".repeat(20_000), in_percent)
}
