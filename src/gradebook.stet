// Adds up each student's marks and confusions, over any number of dictations.

import unicode
import ./alphabet { number_of }
import ./codes { Kind }
import ./marking { Letter, Marking, Mistake }

// What was written for what. For `vowels`, those are the marks that only one side has, whichever
// letter they were on. Otherwise they're bare letters. Either may be empty. The kind is never
// `dots_and_vowels`, since such a mistake counts as two confusions.
pub data Confusion { kind: Kind, expected: Text, written: Text }

Confusion is Shown {
  fn text(self) -> Text {
    "{@kind.name}: expected {readable(@expected, @kind)}, wrote {readable(@written, @kind)}"
  }
}

pub data Tally { confusion: Confusion, count: Int }

pub data Report {
  dictations: Int,
  score: Int,
  out_of: Int,
  // The commonest first. Of two that tie, the one that was made first.
  confusions: List<Tally>,
}

type Account {
  dictations: Int = 0,
  score: Int = 0,
  out_of: Int = 0,
  counts: Map<Confusion, Int> = Map(),
}

// A student is any text that the caller chooses, such as a roll number. It's compared byte by byte.
pub type Gradebook { accounts: Map<Text, Account> }

pub fn Gradebook.new() -> Gradebook { Gradebook { accounts: Map() } }

pub fn Gradebook.record(edit self, student: Str, marking: Marking) {
  // Nobody is blamed for another student's work.
  claim every other: Text {
    other == student or identical(@accounts.get(other), (old @accounts).get(other))
  }

  @accounts.get_or_insert(student, Account {}).add(marking)
}

// Returns the students, in the order in which they were first recorded.
pub fn Gradebook.students(self) -> List<Text> { @accounts.keys() }

// Returns none if nothing has been recorded for the student.
pub fn Gradebook.report(self, student: Str) -> Report? {
  account = try @accounts.get(student)
  var confusions = account.counts.map((confusion, count) => Tally { confusion, count })
  confusions.sort_by(tally => -tally.count)
  Report {
    dictations: account.dictations,
    score: account.score,
    out_of: account.out_of,
    confusions,
  }
}

fn Account.add(edit self, marking: Marking) {
  @dictations += 1
  @score += marking.score
  @out_of += marking.out_of
  for mistake in marking.mistakes {
    match mistake.kind {
      :shape | :dots | :missing | :extra => @counts.increment(of_letters(mistake, mistake.kind))
      :vowels => @counts.increment(of_vowels(mistake))
      :dots_and_vowels => {
        @counts.increment(of_letters(mistake, :dots))
        @counts.increment(of_vowels(mistake))
      }
    }
  }
}

fn of_letters(mistake: Mistake, kind: Kind) -> Confusion {
  Confusion { kind, expected: bare(mistake.expected), written: bare(mistake.written) }
}

fn bare(letter: Letter?) -> Text {
  if letter is some(present) { "{present.base}" } else { "" }
}

fn of_vowels(mistake: Mistake) -> Confusion {
  expected = mistake.expected else panic("a mistake of vowels has both letters")
  written = mistake.written else panic("a mistake of vowels has both letters")
  Confusion {
    kind: :vowels,
    expected: marks_only_on(expected, written),
    written: marks_only_on(written, expected),
  }
}

fn marks_only_on(letter: Letter, other: Letter) -> Text {
  var text = ""
  for mark in letter.marks {
    if not other.marks.has(mark) { text.push_char(mark) }
  }

  text
}

// Puts marks on a dotted circle, and gives the number of a character that wouldn't show.
fn readable(side: Str, kind: Kind) -> Text {
  if side.is_empty() { return "nothing" }
  if side == " " { return "a space" }
  shown = side.chars.map(char => {
    is_visible = unicode.is_printable(char) and not unicode.is_default_ignorable(char)
    if is_visible and not char.is_space() { "{char}" } else { number_of(char) }
  })

  if kind == :vowels { "◌" + shown.join("") } else { shown.join("") }
}
