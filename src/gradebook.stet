// Adds up each student's marks, confusions and words to practise, over any number of dictations.

import unicode
import ./alphabet { number_of }
import ./codes { Kind }
import ./marking { Marking, Mistake }
import ./rubric { Letter }
import ./word_marking { WordMarking }

// What was written for what. For `vowels`, those are the marks that only one side has, whichever
// letter they were on. Otherwise they're bare letters. Either may be empty. The kind is never
// `dots_and_vowels`, since such a mistake counts as two confusions.
pub data Confusion { kind: Kind, expected: Text, written: Text }

Confusion is Shown {
  fn text(self) -> Text {
    "{@kind.name}: expected {readable(@expected, @kind)}, wrote {readable(@written, @kind)}"
  }
}

pub data Tally { confusion: Confusion, count: Int }

// A word to practise, with its dots and without its marks. In a student's report, the count is how
// often it was wrong. In the class's, it's how many students got it wrong.
pub data WordTally { word: Text, count: Int }

pub data Report {
  dictations: Int,
  score: Int,
  out_of: Int,
  // The commonest first. Of two that tie, the one that was made first.
  confusions: List<Tally>,
  // The words to practise, ranked in the same way. Markings by letter add none.
  words: List<WordTally> = [],
}

type Account {
  dictations: Int = 0,
  score: Int = 0,
  out_of: Int = 0,
  confusions: Map<Confusion, Int> = Map(),
  words: Map<Text, Int> = Map(),
}

// A student is any text that the caller chooses, such as a roll number. It's compared byte by byte.
pub type Gradebook {
  accounts: Map<Text, Account>,
  // The words that anyone has got wrong, in the order in which they were first recorded.
  words: Set<Text> = Set(),
}
  claim every _, account in @accounts {
    every word, _ in account.words { @words.has(word) }
  }
  claim every word in @words {
    any _, account in @accounts { account.words.has(word) }
  }

pub fn Gradebook.new() -> Gradebook { Gradebook { accounts: Map() } }

// Whether a mistake is an instance of a confusion.
spec fn shows(mistake: Mistake, confusion: Confusion) -> Bool {
  expected = confusion.expected.char_list()
  written = confusion.written.char_list()
  if confusion.kind is :vowels {
    return mistake.kind is :vowels | :dots_and_vowels
      and mistake.expected is some(right)
      and mistake.written is some(wrong)
      and expected == right.marks.filter(mark => not wrong.marks.has(mark))
      and written == wrong.marks.filter(mark => not right.marks.has(mark))
  }

  confusion.kind == (if mistake.kind is :dots_and_vowels { :dots } else { mistake.kind })
    and expected == bases(mistake.expected)
    and written == bases(mistake.written)
}

spec fn bases(letter: Letter?) -> [Char] {
  if letter is some(present) { [present.base] } else { [] }
}

spec fn Account.count(self, confusion: Confusion) -> Int { @confusions.get(confusion) else 0 }

// Whether this is an earlier account, with one dictation's totals added, and all the confusions in
// its mistakes by letter.
spec fn Account.follows(
  self,
  before: Account,
  score: Int,
  out_of: Int,
  mistakes: [Mistake],
) -> Bool {
  @dictations == before.dictations + 1
    and @score == before.score + score
    and @out_of == before.out_of + out_of
    and every confusion: Confusion {
      made = mistakes.count(mistake => shows(mistake, confusion))
      @count(confusion) == min(before.count(confusion) + made, Int.max_value())
    }
}

// A student's account, which is empty until something is recorded.
spec fn Gradebook.account_of(self, student: Str) -> Account {
  @accounts.get(student) else Account {}
}

// A student's words to practise, and how often each was wrong.
spec fn Gradebook.words_to_practise(self, student: Str) -> Map<Text, Int> {
  @account_of(student).words
}

pub fn Gradebook.record(edit self, student: Str, marking: Marking) {
  spec before = (old self).account_of(student)

  // All of my work is counted, once.
  claim @accounts.get(student) is some(account)
    and account.follows(before, marking.score, marking.out_of, marking.mistakes)

  // Nobody is blamed for another student's work.
  claim every other: Text {
    other == student or identical(@accounts.get(other), (old @accounts).get(other))
  }

  // It adds no words to practise.
  claim identical(@words_to_practise(student), before.words)

  @accounts.get_or_insert(student, Account {}).add(marking.score, marking.out_of, marking.mistakes)
}

// Adds the totals by word, the confusions by letter, and each word of the model that's in a
// mistake.
pub fn Gradebook.record_by_word(edit self, student: Str, marking: WordMarking) {
  spec before = (old self).account_of(student)

  claim @accounts.get(student) is some(account)
    and account.follows(before, marking.score, marking.out_of, marking.by_letter.mistakes)

  // My words to practise are the words that I got wrong, all of them.
  claim is_counted(
    @words_to_practise(student),
    before.words,
    marking.mistakes.flat_map(mistake => mistake.to_practise),
  )

  // And they're nobody else's.
  claim every other: Text {
    other == student or identical(@accounts.get(other), (old @accounts).get(other))
  }

  wrong = marking.mistakes.flat_map(mistake => mistake.to_practise)
  edit account = @accounts.get_or_insert(student, Account {})
  account.add(marking.score, marking.out_of, marking.by_letter.mistakes)
  count_each(edit account.words, wrong)
  @words.extend(wrong)
}

fn count_each(edit counts: Map<Text, Int>, wrong: [Text]) {
  claim is_counted(counts, old counts, wrong)

  for done, word in wrong {
    invariant is_counted(counts, old counts, wrong[..done])

    counts.increment(word)
  }
}

// Whether some counts are earlier ones, with each of some words counted once more.
spec fn is_counted(counts: Map<Text, Int>, before: Map<Text, Int>, wrong: [Text]) -> Bool {
  every word: Text {
    if wrong.has(word) {
      counts.get(word) == min((before.get(word) else 0) + wrong.count_of(word), Int.max_value())
    } else {
      counts.get(word) == before.get(word)
    }
  }
}

// Returns the students, in the order in which they were first recorded.
pub fn Gradebook.students(self) -> List<Text> { @accounts.keys() }

// Returns none if nothing has been recorded for the student.
pub fn Gradebook.report(self, student: Str) -> Report? {
  claim (result is not none) == @accounts.has(student)

  // It has the student's totals, and each of their confusions once, with its count, and the
  // commonest comes first.
  claim if result is some(report) and @accounts.get(student) is some(own) {
    report.dictations == own.dictations
      and report.score == own.score
      and report.out_of == own.out_of
      and is_ranking(report.confusions, own.confusions.entry_list()
        .map(entry => Tally { confusion: entry.key, count: entry.value }))
  }

  // Likewise, it has each of their words once, with its count, and no other word.
  claim if result is some(report) {
    is_ranking(report.words, @words_to_practise(student)
      .entry_list()
      .map(entry => WordTally { word: entry.key, count: entry.value }))
  }

  account = try @accounts.get(student)
  Report {
    dictations: account.dictations,
    score: account.score,
    out_of: account.out_of,
    confusions: ranked(account.confusions.map((confusion, count) => Tally { confusion, count })),
    words: ranked(account.words.map((word, count) => WordTally { word, count })),
  }
}

// Returns every student's words to practise, with how many different students got each wrong. The
// highest count is first, and of two that tie, the one that was recorded first.
pub fn Gradebook.class_report(self) -> List<WordTally> {
  claim is_ranking(result, @words.keys()
    .map(word => WordTally { word, count: @students_with(word) }))

  ranked(@words.map(word => WordTally { word, count: @students_with(word) }))
}

fn Gradebook.students_with(self, word: Str) -> Int {
  claim result == @accounts.values().count(account => account.words.has(word))

  @accounts.count((_, account) => account.words.has(word))
}

// A tally of either kind, for ranking.
trait Counted { times(self) -> Int }

Tally is Counted {
  fn times(self) -> Int { @count }
}

WordTally is Counted {
  fn times(self) -> Int { @count }
}

// Whether a list has just some tallies, with the highest count first.
spec fn is_ranking<T: Counted + Equal>(listed: [T], tallies: [T]) -> Bool {
  is_permutation(listed, tallies)
    and every at in 1..listed.size { listed[at - 1].times() >= listed[at].times() }
}

// The sort is stable, so tallies that tie stay in the order in which they were first recorded.
fn ranked<T: Counted + Owned>(take tallies: List<T>) -> List<T> {
  var listed = take tallies
  listed.sort_by(tally => -tally.times())
  listed
}

fn Account.add(edit self, score: Int, out_of: Int, mistakes: [Mistake]) {
  claim @follows(old self, score, out_of, mistakes) and identical(@words, old @words)

  @dictations += 1
  @score += score
  @out_of += out_of
  for at, mistake in mistakes {
    invariant every confusion: Confusion {
      made = mistakes[..at].count(earlier => shows(earlier, confusion))
      @count(confusion) == min((old self).count(confusion) + made, Int.max_value())
    }

    match mistake.kind {
      :shape | :dots | :missing | :extra => @confusions.increment(of_letters(mistake, mistake.kind))
      :vowels => @confusions.increment(of_vowels(mistake))
      :dots_and_vowels => {
        @confusions.increment(of_letters(mistake, :dots))
        @confusions.increment(of_vowels(mistake))
      }
    }
  }
}

fn of_letters(mistake: Mistake, kind: Kind) -> Confusion {
  claim every confusion: Confusion {
    (confusion == result)
      == (confusion.kind == kind
        and confusion.expected.char_list() == bases(mistake.expected)
        and confusion.written.char_list() == bases(mistake.written))
  } by {
    chars_decide_equality(confusion, result)
  }

  Confusion { kind, expected: bare(mistake.expected), written: bare(mistake.written) }
}

fn bare(letter: Letter?) -> Text {
  claim result.char_list() == bases(letter)

  if letter is some(present) { "{present.base}" } else { "" }
}

fn of_vowels(mistake: Mistake) -> Confusion {
  proved require mistake.kind is :vowels | :dots_and_vowels

  claim every confusion: Confusion {
    (confusion == result) == (confusion.kind is :vowels and shows(mistake, confusion))
  } by {
    chars_decide_equality(confusion, result)
  }

  expected = mistake.expected else panic("a mistake of vowels has both letters")
  written = mistake.written else panic("a mistake of vowels has both letters")
  Confusion {
    kind: :vowels,
    expected: marks_only_on(expected, written),
    written: marks_only_on(written, expected),
  }
}

fn marks_only_on(letter: Letter, other: Letter) -> Text {
  claim result.char_list() == letter.marks.filter(mark => not other.marks.has(mark))

  var text = ""
  for mark in letter.marks {
    if not other.marks.has(mark) { text.push_char(mark) }
  }

  text
}

proof fn chars_decide_equality(a: Confusion, b: Confusion) {
  claim (a.expected == b.expected) == (a.expected.char_list() == b.expected.char_list())
  claim (a.written == b.written) == (a.written.char_list() == b.written.char_list())

  utf8_back(a.expected, b.expected)
  utf8_back(a.written, b.written)
}

// Puts marks on a dotted circle, and gives the number of a character that wouldn't show.
fn readable(side: Str, kind: Kind) -> Text {
  if side.is_empty() { return "nothing" }
  if side == " " { return "a space" }
  shown = side.chars.map(char => {
    is_visible = unicode.is_printable(char) and not unicode.is_default_ignorable(char)
    if is_visible and not char.is_space() { "{char}" } else { number_of(char) }
  })

  if kind == :vowels { "◌" + shown.join("") } else { shown.join("") }
}
