// Follows README.md's advice for a hamza or a madda that's listed as a mark, as a teacher would.

import imla { Alphabet, WordDictation }
import unicode

const readme: Str = embed "../README.md"

// Returns the `same` lines that the advice gives for a mark, such as "U+0654".
fn advice_for(mark: Str) -> List<Text> {
  quoted = readme.lines().flat_map(line => line.split('`').list())
  quoted.filter(text => text.starts_with("same ") and text.ends_with(mark)).map(text => "{text}")
}

// Lists some marks in place of the sukun and those after it. Each line of the advice then takes its
// character off its `shape` line, or takes the place of its `same` line.
fn advised_table(marks: [Str]) -> Text {
  var lines = imla.standard_table.lines().map(line => "{line}")
  sukun = lines.find_where(line => line.starts_with("mark sukun")) else panic("it has a sukun")
  for i, mark in marks { lines[sukun + i] = "mark m{i} {mark}" }
  for advice in marks.flat_map(mark => advice_for(mark)) {
    char = unicode.words(advice)[1]
    lines.retain(line => not line.starts_with("same {char} "))
    for edit line in lines {
      if line.starts_with("shape ") { line = line.replace(" {char}", "") }
    }

    lines.push(advice)
  }

  lines.join("\n")
}

test "with the hamza as a mark, each letter that has one matches its decomposed spelling" {
  alphabet = Alphabet.parse(advised_table(["U+0654"]))
  model = "قرأ سؤال شاطئ"
  answer = "قرا\u{654} سو\u{654}ال شاطي\u{654}"
  marked = WordDictation(alphabet, model).mark(answer)
  expect marked.score == marked.out_of and marked.by_letter.score == marked.by_letter.out_of
  expect marked.unknown_in_model == [] and marked.unknown_in_answer == []
}

test "for any of the three marks, every character of the table still matches its decomposition" {
  all: List<Str> = ["U+0653", "U+0654", "U+0655"]
  chosen = all.filter(_ => each(true, false))
  alphabet = Alphabet.parse(advised_table(chosen))
  for char in "ءآأؤإئابةتثجحخدذرزسشصضطظعغفقكلمنهوىيٱ\u{fef5}\u{fef7}\u{fef9}\u{fefb}".chars {
    marked = WordDictation(alphabet, "{char}").mark(unicode.nfkd("{char}"))
    expect marked.mistakes == [] and marked.by_letter.mistakes == []
    expect marked.unknown_in_model == [] and marked.unknown_in_answer == []
  }
}

test "the word to practise then lacks its hamza, as README.md warns" {
  marked = WordDictation(Alphabet.parse(advised_table(["U+0654"])), "قرأ").mark("قرا")
  expect marked.mistakes.map(m => (m.kind, m.expected, m.to_practise))
    == [(:vowels, "قرا\u{654}", ["قرا"])]
}
