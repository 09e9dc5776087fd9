import ./levels { Level }
import ./marking { Dictation }
import ./samples { damma, fatha, kasra, shadda, standard }
import ../tests/helpers { by_letter }

fn confusions(model: Str, answer: Str, level: Level = Level {}) -> List<Text> {
  var book = Gradebook()
  book.record("Lina", by_letter(model, answer, level))
  report = book.report("Lina") else panic("Lina was just recorded")
  report.confusions.map(tally => "{tally.count} {tally.confusion}")
}

test "the commonest confusion comes first, and ties stay in the order they were made" {
  expect confusions("ضة ثة", "ده ته") == [
    "2 dots: expected ة, wrote ه",
    "1 shape: expected ض, wrote د",
    "1 dots: expected ث, wrote ت",
  ]
}

test "a vowel confusion is the same on any letter, and leaves out the marks that were right" {
  expect confusions("ب{kasra}د{shadda}{kasra}", "ب{fatha}د{fatha}{shadda}")
    == ["2 vowels: expected ◌{kasra}, wrote ◌{fatha}"]
}

test "wrong dots and a wrong vowel on one letter are two confusions" {
  expect confusions("ب{damma}", "ت")
    == ["1 dots: expected ب, wrote ت", "1 vowels: expected ◌{damma}, wrote nothing"]
}

test "a hidden mark is in no confusion" {
  expect confusions("ب{shadda}{damma}", "ب{fatha}", Level { vowels: :only(["shadda"]) })
    == ["1 vowels: expected ◌{shadda}, wrote nothing"]
}

test "spaces and control characters are shown by name" {
  expect confusions("ما زال", "مازال\u{1b}")
    == ["1 missing: expected a space, wrote nothing", "1 extra: expected nothing, wrote U+001B"]
}

type Student = lina | omar | yusuf
type Answer = right | dots | both | blank

test "each report has all of that student's work, and nobody else's" (
  work: List<(Student, Answer)>,
) {
  dictation = Dictation(standard, "ب{fatha}")
  var book = Gradebook()
  for (student, answer) in work {
    text: Text = match answer {
      :right => "ب{fatha}"
      :dots => "ت{fatha}"
      :both => "ت"
      :blank => ""
    }

    book.record(student.name, dictation.mark(text))
  }

  for student in Student.all {
    own = work.filter(item => item.0 == student).map(item => item.1)
    expect book.students().has(student.name) == not own.is_empty()
    report = book.report(student.name) else {
      expect own.is_empty()
      continue
    }

    expect report.dictations == own.size and report.out_of == 4 * own.size
    expect report.score == own.sum(a => match a {
      :right => 4
      :dots => 2
      :both => 1
      :blank => 0
    })

    expect count_of(report, :dots) == own.count(answer => answer is :dots | :both)
    expect count_of(report, :vowels) == own.count(answer => answer is :both)
    expect count_of(report, :missing) == own.count(answer => answer is :blank)
    expect report.confusions.map(tally => -tally.count).is_sorted()
  }
}

fn count_of(report: Report, kind: Kind) -> Int {
  report.confusions.filter(tally => tally.confusion.kind == kind).sum(tally => tally.count)
}
