# imla

A Stet package that marks Arabic dictation (إملاء). It packs each letter's base shape, dots and vowel marks into 16 bits, aligns an answer with the model text, and says what kind each mistake is. A level decides which differences count, and what they cost.

Add it with `stet add PATH_TO_THIS_FOLDER school/imla`, and then:

```stet
import school/imla { Alphabet, Dictation, Gradebook, Level }

fn main() {
  alphabet = Alphabet.parse(imla.standard_table)  // Or the text of your own table.
  beginner = Level { vowels: :only(["shadda"]) }
  dictation = Dictation(alphabet, "مَدْرَسَةٌ كَبِيرَةٌ", beginner)

  marking = dictation.mark("مدرسه كبیره")
  Console.print("{marking.score} of {marking.out_of}, or {marking.scaled_to(20)} of 20")
  for unknown in marking.unknown_in_model { Console.print("unknown in the model: {unknown}") }
  for unknown in marking.unknown_in_answer { Console.print("unknown in the answer: {unknown}") }

  var book = Gradebook()
  book.record("Lina", marking)
  if book.report("Lina") is some(report) {
    for tally in report.confusions.first_items(3) {
      Console.print("{tally.count} x {tally.confusion}")
    }
  }
}
```
```text
36 of 44, or 16 of 20
unknown in the answer: U+06CC at byte 15
2 x dots: expected ة, wrote ه
1 x shape: expected ي, wrote ی
```

Lina's keyboard typed a Persian yeh, which the table doesn't have. To accept it, add the line `same U+06CC U+064A`. demo/main.stet marks a small class at two levels.

## The teacher's table
Start from tables/standard.txt. Write a character as itself, or as a number such as `U+0628`. A line that starts with `#` is a comment. A bad table is refused, with its line number.

| Line | Meaning |
|-|-|
| `shape LETTER…` | Letters that share a base shape and differ in their dots. There's room for 30 shapes, of 8 letters each. |
| `mark NAME CHARACTER` | A vowel mark, and the name that levels use for it. There's room for 8. |
| `space CHARACTER…` | Any run of these is one space. Those at either end of a text don't count. |
| `ignore CHARACTER…` | These are passed over, like the tatweel. |
| `same CHARACTER OTHER…` | The first stands for the others, which are letters or marks from earlier lines. |

Any other character is kept, compared as itself, and listed in the Marking with its byte offset.

## Levels and marks
| Field of Level | Default | Meaning |
|-|-|-|
| `letter_cost` | 4 | A letter or a space is missing, extra or of the wrong shape. No letter costs more than this. |
| `dots_cost` | 2 | The shape is right, and the dots aren't. |
| `vowel_cost` | 1 | The shape is right, and one or more of its marks aren't. |
| `checks_dots` | `true` | `false` hides the dots. |
| `vowels` | `:all` | `:only(["shadda"])` hides every other mark, and `:only([])` hides them all. |

Costs are from 1 to 255. A dictation is out of `letter_cost` for each letter and space of the model. The score is that, less the cheapest set of mistakes that explains the answer, and is never below 0. Each of `marking.mistakes` has its kind, its cost, both letters, and where they are in both texts.

To work with the codes yourself, use `imla.pack` and `imla.classify`, with the masks `shape_bits` (the top 5), `dots_bits` (the next 3) and `vowel_bits` (the low 8).

## Speed
Matching stretches are compared four letters to a 64-bit word, so the time depends mostly on how many mistakes there are. bench/main.stet gave these on one core of a cloud server. Build it with `stet build bench/main.stet`.

| A model of 1,000 letters, and an answer that | Takes |
|-|-:|
| is right | 0.01 ms |
| has 3% of its letters wrong | 0.05 ms |
| has 20% wrong | 2 ms |
| leaves out every vowel, at a level that checks them | 3 ms |
| is an unrelated text | 30 ms |
| is 100 KB of Latin letters | 4 s |

At worst, the time grows with the product of the two lengths. The package sets no limit on them, so a server should limit the size of an answer.

## What's proved
- A code's shape, dots and vowels never spill into each other.
- For any two codes, the XOR and the mask give the same kind of mistake as looking at each field would. Changing bits that the mask hides never changes that verdict.
- Comparing codes four at a time stops exactly at the first that differs under the mask.
- No mistake on one letter costs more than leaving the letter out.
- The score is the total less the costs of the listed mistakes, or 0 if they cost more. It's full exactly when none are listed, and scaling never rounds it up to full.
- Recording one student's work changes no other student's record.

## What's only tested
- Reading the table, finding a level's marks in it, and packing a text. That includes the rules that the order of marks doesn't matter, and that unknown characters are kept, compared and reported.
- That the listed mistakes are real, are all there and are the cheapest explanation, and so that a hidden difference costs nothing in a whole text. Scores are compared with a plain marker's (tests/plain.tests), on generated texts and levels.
- Adding up a student's totals and confusions.

Outside src/codes.stet, indexes and sums that the compiler can't prove safe are checked at run time.
