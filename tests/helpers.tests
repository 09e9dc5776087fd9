// Marks an answer under the standard table, and picks out what the tests compare.

import imla { Dictation, Kind, Level, WordDictation, WordKind }
import ../src/marking { Marking }
import ../src/samples { standard }
import ../src/word_marking { WordMarking }

pub fn by_letter(model: Str, answer: Str, level: Level = Level {}) -> Marking {
  Dictation(standard, model, level).mark(answer)
}

pub fn by_word(model: Str, answer: Str, level: Level = Level {}) -> WordMarking {
  WordDictation(standard, model, level).mark(answer)
}

trait Scored { total(self) -> (Int, Int) }

Marking is Scored {
  fn total(self) -> (Int, Int) { (@score, @out_of) }
}

WordMarking is Scored {
  fn total(self) -> (Int, Int) { (@score, @out_of) }
}

// The score of a marking by letter or by word, and what it's out of.
pub fn total(marked: any Scored) -> (Int, Int) { marked.total() }

pub fn kinds(marked: Marking) -> List<Kind> { marked.mistakes.map(mistake => mistake.kind) }

// Each mistake's words in the model and in the answer.
pub fn spellings(marked: WordMarking) -> List<(Text, Text)> {
  marked.mistakes.map(mistake => (mistake.expected, mistake.written))
}

// Each mistake's kind and cost, and its bytes in the model and in the answer.
pub fn located(marked: WordMarking) -> List<(WordKind, Int, Int, Int)> {
  marked.mistakes.map(m => (m.kind, m.cost, m.model_offset, m.answer_offset))
}
