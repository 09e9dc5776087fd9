// Times the marking of answers, from an ordinary dictation up to texts that no class would write.

import imla { Alphabet, Dictation, Gradebook, WordDictation }
import random

const letters: List<Char> = "ابتثجحخدذرزسشصضطظعغفقكلمنهوي".char_list()
const vowels: List<Char> = "\u{64e}\u{64f}\u{650}\u{652}".char_list()

// Each piece is a letter with its vowel, and one in five ends a word.
fn any_piece(edit rng: random.Rng) -> Text {
  piece = "{letters[rng.below(letters.size)]}{vowels[rng.below(vowels.size)]}"
  if rng.below(5) == 0 { piece + " " } else { piece }
}

fn any_pieces(count: Size, edit rng: random.Rng) -> List<Text> {
  List.filled_by(count, _ => any_piece(edit rng))
}

// Drops, changes or adds to about one piece in `spacing`.
fn with_slips(pieces: [Text], spacing: Int, edit rng: random.Rng) -> Text {
  var text = ""
  for piece in pieces {
    match rng.below(3 * spacing) {
      0 => {}
      1 => text.add(any_piece(edit rng))
      2 => text.add(piece + any_piece(edit rng))
      else => text.add(piece)
    }
  }

  text
}

type Unit = by_letter | by_word

fn time(unit: Unit, title: Str, model: Str, answers: [Text]) {
  alphabet = Alphabet.parse(imla.standard_table)
  dictation = Dictation(alphabet, model)
  word_dictation = WordDictation(alphabet, model)
  var book = Gradebook(), mistakes = 0
  start = Clock.monotonic()
  for answer in answers {
    match unit {
      :by_letter => {
        marking = dictation.mark(answer)
        mistakes += marking.mistakes.size
        book.record("student", marking)
      }
      :by_word => {
        marking = word_dictation.mark(answer)
        mistakes += marking.mistakes.size
        book.record_by_word("student", marking)
      }
    }
  }

  each_time = (Clock.monotonic() - start) / answers.size
  Console.print("{title}: {each_time} an answer, with {mistakes / answers.size} mistakes")
}

fn main() {
  var rng = random.new(1)
  page = any_pieces(1000, edit rng)
  model = page.join("")
  time(:by_letter, "1,000 letters, all right", model, List.filled(5000, model))
  time(
    :by_letter,
    "1,000 letters, 3% wrong",
    model,
    List.filled_by(5000, _ => with_slips(page, 33, edit rng)),
  )
  time(
    :by_letter,
    "1,000 letters, 20% wrong",
    model,
    List.filled_by(500, _ => with_slips(page, 5, edit rng)),
  )
  time(
    :by_letter,
    "1,000 letters, half written",
    model,
    List.filled_by(500, _ => with_slips(page[..500], 33, edit rng)),
  )
  time(:by_letter, "1,000 letters, no vowels", model, List.filled(100, vowels_removed(model)))
  time(
    :by_letter,
    "1,000 letters, unrelated",
    model,
    List.filled_by(50, _ => any_pieces(1000, edit rng).join("")),
  )
  time(:by_letter, "1,000 letters, 100 KB of Latin", model, ["x".repeat(100_000)])

  book = any_pieces(100_000, edit rng)
  time(:by_letter, "100,000 letters, 3% wrong", book.join(""), [with_slips(book, 33, edit rng)])
  time(:by_letter, "10,000 letters, unrelated", book[..10_000].join(""), [
    book[10_000..20_000].join(""),
  ])

  time(:by_word, "200 words, all right", model, List.filled(50, model))
  time(:by_word, "200 words, 3% of letters wrong", model, [with_slips(page, 33, edit rng)])
  time(:by_word, "200 words, unrelated", model, [book[..1000].join("")])
  time(:by_word, "2,000 words, unrelated", book[..10_000].join(""), [book[10_000..20_000].join("")])
}

fn vowels_removed(text: Str) -> Text {
  var bare = ""
  for char in text.chars {
    if not vowels.has(char) { bare.push_char(char) }
  }

  bare
}
