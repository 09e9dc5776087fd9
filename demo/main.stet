// Marks three students' answers to one dictation, at two levels.

import imla { Alphabet, Dictation, Gradebook, Level }

const model: Str = "ذَهَبَتْ فَاطِمَةُ إِلَى الْمَدْرَسَةِ فِي عَمَّانَ."

const answers: List<(Text, Text)> = [
  ("Lina", "ذهبت فاطمة إلى المدرسة في عمّان."),
  ("Omar", "دَهَبَتْ فَاطِمَهُ اِلَى الْمَدْرَسَهِ فِي عَمَانَ."),
  ("Sara", "ذَهَبَتْ فَتِمَةُ إِلَى الْمَدْرَسَةُ فِی عَمَّانُ."),
]

fn mark_class(alphabet: Alphabet, level: Level) {
  dictation = Dictation(alphabet, model, level)
  var book = Gradebook()
  for (student, answer) in answers {
    marking = dictation.mark(answer)
    book.record(student, marking)
    Console.print("  {student}: {marking.scaled_to(100)}%")
    for unknown in marking.unknown_in_answer { Console.print("    not in the table: {unknown}") }

    report = book.report(student) else panic("the student was just recorded")
    for tally in report.confusions.first_items(3) {
      Console.print("    {tally.count} x {tally.confusion}")
    }
  }
}

fn main() {
  alphabet = Alphabet.parse(imla.standard_table)

  Console.print("Beginners, for whom the only mark that counts is the shadda")
  mark_class(alphabet, Level { vowels: :only(["shadda"]) })

  Console.print("Advanced students, for whom every mark counts")
  mark_class(alphabet, Level { vowel_cost: 2 })
}
