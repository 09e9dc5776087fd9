// Makes up short dictations as lists of words, and types them with spaces and punctuation.

import imla { Level, WordDictation, WordMarking }
import random
import ./cases {
  Typed, Written, alphabet, any_dotting, any_letter, any_level, shapes, typed_by_word,
}
import ./plain { shape_of }

pub type Word = List<Written>

pub data WordCase { model: List<Word>, answer: List<Word>, level: Level }

// With so few letters in a word, many explanations tie.
fn any_word(edit rng: random.Rng) -> Word {
  var word = Word()
  while word.is_empty() {
    is_all_known = rng.below(4) > 0
    word = List.filled_by(1 + rng.below(3), _ => any_letter(edit rng, is_all_known))
    word.retain(letter => letter.base != ' ')
  }

  word
}

pub fn any_word_case(edit rng: random.Rng) -> WordCase {
  var model = List.filled_by(1 + rng.below(4), _ => any_word(edit rng))
  if rng.below(2) == 0 { model.push(model[rng.below(model.size)]) }
  var answer = copy model
  for _ in 0..rng.below(7) {
    if answer.is_empty() { break }
    slip(edit answer, edit rng)
  }

  WordCase { model, answer: answer.first_items(6), level: any_level(edit rng) }
}

fn slip(edit words: List<Word>, edit rng: random.Rng) {
  at = rng.below(words.size)
  place = rng.below(words[at].size)
  match rng.below(8) {
    0 => _ = words.remove(at)
    1 => words.insert(at, any_word(edit rng))
    2 => words[at].insert(place, any_word(edit rng)[0])
    3 => words[at][place].marks = any_word(edit rng)[0].marks
    4 => if shape_of(words[at][place].base) is some(shape) {
      words[at][place].base = any_dotting(shapes[shape], edit rng)
    }
    5 => if at > 0 {
      second = words.remove(at)
      words[at - 1].append(second)
    }
    else => if place > 0 {
      second = words[at].split_off(place)
      words.insert(at + 1, second)
      if rng.below(3) == 0 { words.insert(at + 1, any_word(edit rng)) }
    }
  }
}

// A text whose offsets are those of its words. Its punctuation may have marks on it.
pub fn typed_words(words: [Word], edit rng: random.Rng) -> Typed {
  var letters = List<Written>(), starts = List<Int>()
  for at, word in words {
    between =
      ["", "!", " ", " ", "،", ". ", " ؛ :"][if at == 0 { rng.below(2) } else { 1 + rng.below(6) }]
    for base in between.chars {
      letters.push(Written {
        base,
        marks: if base == ' ' { Set() } else { any_word(edit rng)[0].marks },
      })
    }

    starts.push(letters.size)
    letters.extend(word)
  }

  if rng.below(2) == 0 { letters.push(Written { base: '؟' }) }
  text = typed_by_word(letters, edit rng)
  Typed { ..text, offsets: starts.map(start => text.offsets[start]) }
}

// Types both texts, in a new way each time, and marks the answer.
pub fn WordCase.mark(self, edit rng: random.Rng) -> WordMarking {
  model = typed_words(@model, edit rng)
  WordDictation(alphabet, model.text, @level).mark(typed_words(@answer, edit rng).text)
}
