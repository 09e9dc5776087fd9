// Checks tables/standard.txt, entry by entry, against what a teacher would say about Arabic.

import imla { Alphabet, Dictation, Kind, Level }
import random
import unicode
import ./cases { Typed, any_case, ignored, typed }
import ./helpers { by_letter, by_word, kinds, total }
import ../src/samples { fathatan, standard }

// Each letter that has dots, a hamza or a madda, and what's left when those are rubbed out.
const undotted: Map<Char, Char> = Map.of_pairs([
  ('أ', 'ا'),
  ('إ', 'ا'),
  ('آ', 'ا'),
  ('ٱ', 'ا'),
  ('ب', 'ٮ'),
  ('ت', 'ٮ'),
  ('ث', 'ٮ'),
  ('ن', 'ٮ'),
  ('ج', 'ح'),
  ('خ', 'ح'),
  ('ذ', 'د'),
  ('ز', 'ر'),
  ('ش', 'س'),
  ('ض', 'ص'),
  ('ظ', 'ط'),
  ('غ', 'ع'),
  ('ف', 'ڡ'),
  ('ق', 'ڡ'),
  ('ة', 'ه'),
  ('ؤ', 'و'),
  ('ي', 'ى'),
  ('ئ', 'ى'),
])

const punctuation: List<Char> = ".،؛:؟!\"()-".char_list()
const letters: List<Char> = "ءآأؤإئابةتثجحخدذرزسشصضطظعغفقكلمنهوىيٱ".char_list() + punctuation

// Other ways to type some of the punctuation, and the sign that each is read as.
const variants: List<(Char, Char)> = [
  ('\u{ab}', '"'),
  ('\u{bb}', '"'),
  ('\u{201c}', '"'),
  ('\u{201d}', '"'),
  (',', '\u{60c}'),
  (';', '\u{61b}'),
  ('?', '\u{61f}'),
]

// In Unicode's order, which isn't the table's.
const marks: List<(Text, Char)> = [
  ("fathatan", fathatan),
  ("dammatan", '\u{64c}'),
  ("kasratan", '\u{64d}'),
  ("fatha", '\u{64e}'),
  ("damma", '\u{64f}'),
  ("kasra", '\u{650}'),
  ("shadda", '\u{651}'),
  ("sukun", '\u{652}'),
]

const spaces: List<Char> = " \t\n\r\u{a0}\u{202f}".char_list()
const ligatures: List<Char> = "\u{fef5}\u{fef7}\u{fef9}\u{fefb}".char_list()

fn shape_of(letter: Char) -> Char { undotted.get(letter) else letter }

test "mixing up two letters is a mistake of dots only if they're alike without their dots" {
  for expected in letters {
    dictation = Dictation(standard, "{expected}")
    for written in letters.filter(letter => letter != expected) {
      kind: Kind = if shape_of(expected) == shape_of(written) { :dots } else { :shape }
      expect kinds(dictation.mark("{written}")) == [kind]
    }
  }
}

test "a level checks just the marks that it names, for any choice of names" {
  for choice in 0..1 << marks.size {
    var names = List<Text>()
    for i, (name, _) in marks {
      if (choice >> i) & 1 == 1 { names.push(name) }
    }

    dictation = Dictation(standard, "ب", Level { vowels: :only(names) })
    for (name, mark) in marks {
      shown = dictation.mark("ب{mark}").mistakes.map(mistake => mistake.written?.marks else [])
      expect shown == if names.has(name) { [[mark]] } else { [] }
    }
  }
}

test "each space parts two words, and each ignored character leaves no trace" {
  for space in spaces { expect kinds(by_letter("ب د", "ب{space}د")) == [] }
  for char in ignored { expect kinds(by_letter("بد", "ب{char}د")) == [] }
}

// Puts an ignored character before some of a text's letters and spaces, and at both its ends.
fn pasted(original: Typed, edit rng: random.Rng) -> Text {
  var text = copy original.text
  places = [0] + original.offsets.filter(_ => rng.below(2) == 0) + [text.size]
  for place in reverse places { text.insert(place, "{ignored[rng.below(ignored.size)]}") }
  text
}

test "invisible characters between the letters of either text never change a score" (seed: u64) {
  var rng = random.new(seed)
  case = any_case(edit rng)
  model = typed(case.model, edit rng)
  answer = typed(case.answer, edit rng)
  before = by_letter(model.text, answer.text, case.level)
  after = by_letter(pasted(model, edit rng), pasted(answer, edit rng), case.level)
  expect total(after) == total(before)
}

test "a teacher who adds a character that's already passed over is told so" {
  for char in ignored {
    table_text = "{imla.standard_table}\nignore {char}"
    expect Alphabet.parse(table_text) fails imla.BadTable { problem: :listed_twice(_), .. }
  }
}

test "so is one who adds the Latin comma, at that line" {
  table_text = "{imla.standard_table}same U+002C U+060C"
  line = table_text.lines().size
  expect Alphabet.parse(table_text) fails imla.BadTable { line: at, problem: :listed_twice(',') }
    and at == line
}

test "each ligature stands for the letters that Unicode says it does" {
  for ligature in ligatures {
    expect kinds(by_letter(unicode.nfkc("{ligature}"), "{ligature}")) == []
  }
}

test "each other way to type a sign is read as that sign" {
  for (variant, sign) in variants { expect kinds(by_letter("{sign}", "{variant}")) == [] }
}

// Puts a run of any signs and spaces between some words, and perhaps at either end.
fn with_signs(words: [Str], edit rng: random.Rng) -> Text {
  signs = punctuation + variants.map(variant => variant.0) + spaces
  var text = ""
  for at in 0..=words.size {
    fewest = Int(0 < at < words.size)
    for _ in 0..fewest + rng.below(3) { text.push_char(signs[rng.below(signs.size)]) }
    if at < words.size { text.add(words[at]) }
  }

  text
}

test "right words get full marks by word, whatever ordinary signs touch them" (seed: u64) {
  var rng = random.new(seed)
  model = with_signs(["قال", "شكر{fathatan}ا", "هدى{fathatan}"], edit rng)
  answer = with_signs(["قال", "شكرا{fathatan}", "هد{fathatan}ى"], edit rng)
  marking = by_word(model, answer, Level { accepts_either_fathatan: true })
  expect total(marking) == (12, 12)
  expect marking.unknown_in_model == [] and marking.unknown_in_answer == []
}

test "there's room for three more signs" {
  expect Alphabet.parse("{imla.standard_table}\npunctuation [ ] /") returns _
  expect Alphabet.parse("{imla.standard_table}\npunctuation [ ] / *") fails imla.BadTable {
    problem: :too_many_shapes,
    ..,
  }
}

test "the table has those characters, and no others" {
  aliases = ligatures + variants.map(variant => variant.0)
  listed = letters + marks.map(mark => mark.1) + spaces + ignored + aliases
  var known = List<Char>()
  for number in 0..u32(0x10000) {
    char = Char.of(number) else continue
    if imla.pack(standard, "{char}").unknown.is_empty() { known.push(char) }
  }

  expect known == listed.sorted()
}
