import random
import ./levels { Level, Scheme }
import ./packing { pack }
import ./samples { dagger_alef, damma, fatha, standard }
import ../tests/helpers { by_letter }

fn words_in(text: Str) -> List<(Int, Int)> {
  scheme = Scheme(Level {}, standard)
  find_words(standard, pack(standard, text), scheme).map(word => (word.start, word.size))
}

test "spaces and punctuation part words, and nothing else does" {
  expect words_in("في البيت") == [(0, 2), (3, 5)]
  expect words_in("! نعم،لا ...") == [(2, 3), (6, 2)]
  expect words_in("نعم/ 7 ذهب\u{200b}ت") == [(0, 4), (5, 1), (7, 4)]
  expect words_in(each("", "...", ".{fatha} ؟{dagger_alef}")) == []
}

// Compares two texts, and asks a question of their words.
fn ask<T: Owned>(model: Str, answer: Str, level: Level, question: fn(WordComparison) -> T) -> T {
  expected = pack(standard, model)
  written = pack(standard, answer)
  question(WordComparison(standard, expected, written, Scheme(level, standard)))
}

fn kind_of(model: Str, answer: Str) -> Kind? {
  ask(model, answer, Level {}, words => words.kind_at(Point { model: 0, answer: 0 }))
}

test "a word has one kind of mistake, however many of its letters are wrong" {
  expect kind_of("بيت", "بيت") is none
  expect kind_of("بيت", "نيث") == :dots
  expect kind_of("ب{fatha}يت{damma}", "بي{dagger_alef}ت") == :vowels
  expect kind_of("ب{fatha}يت", each("ب{fatha}يث{damma}", "بيث", "تيث")) == :dots_and_vowels
  expect kind_of("بيت", each("تيد", "بي", "بيتا")) == :shape
  expect kind_of("ب7", "ب8") == :shape
}

test "the loss by letter is what marking by letter takes off, with one space between words" (
  seed: u64,
  costs: [levels.Cost; 3],
) {
  var rng = random.new(seed)
  level = Level { letter_cost: costs[0], dots_cost: costs[1], vowel_cost: costs[2] }
  pieces = ["ب", "ت", "د", "ب{fatha}", "x", "y{dagger_alef}"]
  spellings = List.filled_by(3, _ => {
    List.filled_by(1 + rng.below(6), _ => pieces[rng.below(pieces.size)]).join("")
  })

  two = "{spellings[1]} {spellings[2]}"
  for (model, answer) in [(spellings[0], spellings[1]), (spellings[0], two), (two, spellings[0])] {
    punctuated = [model, answer].map(text => text.replace(" ", "،{fatha} "))
    loss = ask(
      punctuated[0],
      punctuated[1],
      level,
      words => words.letter_loss(words.model, words.answer),
    )
    expect loss == by_letter(model, answer, level).mistakes.sum(m => Int(m.cost))
  }
}
