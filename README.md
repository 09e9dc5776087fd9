# imla

imla is a Stet package that marks Arabic dictation (إملاء). You give it the teacher's text, which is called the model, and each student's answer. It gives the answer a score and lists its mistakes, telling a wrong letter apart from wrong dots or a wrong vowel. That lets a teacher mark beginners more gently on vowels than on letters.

It can mark by letter or by word. Its gradebook shows what each student confuses most often, and which words they should practise.

## How to mark a class's dictation
Add the package to your project with `stet add PATH_TO_THIS_FOLDER school/imla`. This program then marks three answers:

```stet
import school/imla { Alphabet, Dictation, Gradebook, Level }

const answers: List<(Text, Text)> = [
  ("Lina", "مدرسة كبيرة"),
  ("Omar", "مدرسه كبيره"),
  ("Sara", "مدرسة كب\u{6cc}رة"),
]

fn main() {
  alphabet = Alphabet.parse(imla.standard_table)
  beginner = Level { vowels: :only(["shadda"]) }
  dictation = Dictation(alphabet, "مَدْرَسَةٌ كَبِيرَةٌ", beginner)
  for unknown in dictation.unknown() { Console.print("The model has an unknown {unknown}") }

  var book = Gradebook()
  for (student, answer) in answers {
    marking = dictation.mark(answer)
    book.record(student, marking)
    Console.print("{student}: {marking.score} of {marking.out_of}, or {marking.scaled_to(20)} of 20")
    for unknown in marking.unknown_in_answer { Console.print("  unknown: {unknown}") }
    if book.report(student) is some(report) {
      for tally in report.confusions { Console.print("  {tally.count} x {tally.confusion}") }
    }
  }
}
```
```text
Lina: 44 of 44, or 20 of 20
Omar: 40 of 44, or 18 of 20
  2 x dots: expected ة, wrote ه
Sara: 40 of 44, or 18 of 20
  unknown: U+06CC at byte 15
  1 x shape: expected ي, wrote ی
```

The program has four steps:

1. It reads a **table**, which says which letters share a shape and which characters are marks. You can use the standard one, or your own.
2. It chooses a **level**, which says what counts and what it costs. This one hides every mark but the shadda, so Lina loses nothing for leaving out her vowels.
3. It makes one **dictation** for the whole class, and marks each answer with it.
4. It records each marking in a **gradebook**, which adds up a student's work over any number of dictations.

Sara's keyboard typed a Persian yeh. The table doesn't have it, so it's reported as unknown. To accept it, add the line `same U+06CC U+064A` to the table.

To mark whole words, use a `WordDictation`, as [Marking by word](#marking-by-word) shows. Read the [limits](#limits) before you rely on the scores.

## What's proved
Stet's prover has checked these rules for every table that has been read, every level and all texts. They describe a marking that finishes. With `accepts_either_fathatan` on, mistakes and costs are those of the letters once the fathatan has moved.

These hold both by letter and by word:

- **The order of marks never changes a score.** A run of marks can be retyped in another order, or with repeats, in the answer or in the model. That includes marks that the table lacks, and `same` characters that stand only for marks.
- **A hidden difference costs nothing.** Two answers whose letters differ only in dots or marks that the level hides get the same score, whatever else is wrong with them. A hamza or a madda that makes one of the table's letters is part of that letter, and isn't a mark for this rule.
- **Ignored characters between letters never change a score.** They can go anywhere in either text, except just before a mark.
- **An unknown character is reported** with its byte offset, unless it combines with another into one of the table's letters, as a hamza does with ا. By letter, it's also kept on its letter if the text has any. Marking by word reports the same characters as marking by letter.
- **The listed mistakes are real, and are all there.** Each has the right kind and cost, and all the other letters or words match. By letter, each shows just the marks that the level checks.
- **They're the cheapest explanation of the answer.** No mistake on one letter costs more than leaving the letter out.
- **The score is the total less their costs,** or 0 if they cost more. It's full exactly when the answer has the model's letters or words, in all that the level shows. Scaling never rounds it up to full.
- **A model is refused just when it has no letters,** or by word no words, or when its level names a mark that the table lacks. A level checks just the marks that it names.

These hold by word:

- **The words are the runs of letters between spaces and punctuation.**
- **Changing, adding or leaving out one word of an answer never costs more than one word's worth.** For a word with a space or an end of the text on each side, that's proved of whatever letters and marks are typed for it, even marks alone. For one that touches punctuation, it's proved as long as the other words are read as before.

These hold for the fathatan:

- **It moves just as [described below](#the-fathatan-on-either-side-of-the-alef), and nothing else does.** An answer gets the cheaper reading, or the first if they tie. With the setting off, nothing moves.
- **With the setting on, its place never changes a score.** In either text, it can be on a word's last ا or ى, on the letter before or on both.
- **If both texts keep to the same one of the two places, the setting never lowers a score,** whatever slips the answer has.
- **Leaving it out is still a mistake,** if the level checks it. For full marks by letter, the answer needs one on the same letter as the model or beside it. For full marks by word, it needs one in that word.

These hold for the gradebook:

- **Recording a marking changes only that student's record.** It adds the marking's totals, and each confusion of marking by letter once.
- **A student's words to practise are the model's words in their mistakes by word,** all of them. A marking by letter adds none.
- **A report lists each confusion and word once, with the highest count first.** A student's has their totals and their own counts. The class's has just the words that some student got wrong, with how many did.

These hold for tables and packed letters:

- **Every table that's accepted has at least one letter** that isn't punctuation. Letters on one `shape` line share a shape and differ in their dots, and no other line has that shape.
- **Packing follows the rules** for marks, spaces, `ignore` and `same`, as src/packing_rules.stet states them. The order of marks leaves no trace in the packed letters.
- **A code's shape, dots and vowels never spill into each other.** The XOR and the mask give the same kind of mistake as looking at each field would, and comparing four codes at a time stops exactly at the first that differs.

The rules about whole texts are in src/laws.stet, src/word_laws.stet and src/fathatan_laws.stet, and their lemmas are in src/proofs/. The others are claims on the functions and types that they describe. The proofs take Unicode's data on which characters are marks, and which pairs combine, from Stet's `unicode` package, and don't check it.

## What's only tested
- That marking finishes, and doesn't panic, is only tested. Outside src/codes.stet, indexes and sums that the compiler can't prove safe are checked at run time. test/large.stet tries a million letters, and 2,000 words by word. It also checks that 200 unrelated words take under a second, and test/memory.stet checks the memory that marking takes.
- Reading a table's lines and refusing a bad table are only tested, including which characters are punctuation or ignored. Generated tables are read back, and must mean the same and be refused at the same line with any line ends. tests/standard.tests checks the standard one entry by entry.
- The byte at which each letter starts is only tested, and so are a mistake's offsets, and the spellings `expected` and `written` in a mistake by word.
- Which of two equally cheap explanations is listed is only tested. By word, that can decide which words are to be practised. So is the order of students, and of equally common confusions and words.
- That retyping a word which touches punctuation leaves its neighbours as they were is only tested.
- That a hamza or a madda combines with its letter just where Unicode would combine them is only tested. So is the advice below on listing one as a mark, which tests/advice.tests follows.
- The wording of messages is only tested, as are the thin wrappers `imla.pack`, `imla.classify`, `Dictation.unknown` and `WordDictation.unknown`.

The claims use terms that are defined in src/rules.stet, src/packing_rules.stet, src/word_rules.stet and src/fathatan_rules.stet, so the proofs would share a mistake there. To catch one, tests/plain.tests and tests/plain_words.tests compare whole markings and reports with those of plain markers that use none of those terms, on generated texts and levels.

## The teacher's table
Start from tables/standard.txt. Write a character as itself, or as a number such as `U+0628`. A line ends at LF, CR or CR LF, and these may be mixed. A line that starts with `#` is a comment, but later in a line `#` is an ordinary character.

| Line | Meaning |
|-|-|
| `shape LETTER…` | These letters share a base shape, and differ in their dots. |
| `punctuation CHARACTER…` | Each is read as if it had a `shape` line of its own, but it's no part of a word. |
| `mark NAME CHARACTER` | This is a vowel mark, with the name that levels use for it. |
| `space CHARACTER…` | Any run of these is one space. Those at either end of a text don't count. |
| `ignore CHARACTER…` | These are passed over, like the tatweel. |
| `same CHARACTER OTHER…` | The first stands for the others, which are letters or marks from earlier lines. |

Any other character is unknown. It's kept, compared as itself, and listed in the marking with its byte offset.

A bad table is refused, with its line number. One with no `shape` line, even if it has punctuation, is refused at line 1 with the problem `:no_letters`, unless it has a bad line to report.

The standard table's punctuation is `.`, `،`, `؛`, `:`, `؟`, `!`, `"`, `(`, `)` and `-`. The quotation marks U+00AB, U+00BB, U+201C and U+201D each stand for `"`, and the Latin comma, semicolon and question mark stand for the Arabic ones. U+00A0 and U+202F, the no-break spaces, are spaces.

The standard table ignores the invisible characters that usually come with pasted text: U+00AD, U+061C, U+200B to U+200F, U+202A to U+202E, U+2060, U+2066 to U+2069 and U+FEFF. None of them is a space. A table of your own only ignores those that it lists.

## Levels and scores
| Field of Level | Default | Meaning |
|-|-|-|
| `letter_cost` | 4 | A letter or a space is missing, extra or of the wrong shape. No letter costs more than this. |
| `dots_cost` | 2 | The shape is right, and the dots aren't. |
| `vowel_cost` | 1 | The shape is right, and one or more of its marks aren't. |
| `checks_dots` | `true` | `false` hides the dots. |
| `vowels` | `:all` | `:only(["shadda"])` hides every other mark, and `:only([])` hides them all. |
| `accepts_either_fathatan` | `false` | `true` accepts the fathatan on either side of a word's last alef. |

By letter, a dictation is out of `letter_cost` for each letter and space of the model, so a blank answer scores 0. The score is that total, less the cheapest set of mistakes that explains the answer, and is never below 0. `scaled_to` gives it out of any other total, and rounds down. Each of `marking.mistakes` has its kind, its cost, both letters, and where they are in both texts.

A level that names a mark that the table lacks is refused with `NoSuchMark`. Otherwise, a model with no letters is refused with `EmptyModel`.

## Marking by word
Use a `WordDictation` in place of a `Dictation`, at any level:

```stet
import school/imla { Alphabet, Gradebook, Level, WordDictation }

fn main() {
  dictation = WordDictation(Alphabet.parse(imla.standard_table), "وقرأ إن شاء الله", Level {})
  var book = Gradebook()
  for (student, answer) in [("Lina", "و قرا إنشاء الله"), ("Omar", "وقرا إن شاء الاه")] {
    marking = dictation.mark(answer)
    Console.print("{student}: {marking.score} of {marking.out_of}, or {marking.scaled_to(20)} of 20")
    for slip in marking.mistakes {
      Console.print("  {slip.kind.name} costs {slip.cost}: {slip.written} for {slip.expected}")
    }

    book.record_by_word(student, marking)
  }

  if book.report("Omar") is some(report) {
    for tally in report.words { Console.print("Omar should practise {tally.word}") }
  }

  for tally in book.class_report().first_items(2) {
    Console.print("{tally.count} of the class got {tally.word} wrong")
  }
}
```
```text
Lina: 8 of 16, or 10 of 20
  split costs 4: و قرا for وقرأ
  joined costs 4: إنشاء for إن شاء
Omar: 10 of 16, or 12 of 20
  dots costs 2: وقرا for وقرأ
  shape costs 4: الاه for الله
Omar should practise وقرأ
Omar should practise الله
2 of the class got وقرأ wrong
1 of the class got إن wrong
```

Spaces and punctuation part words, and aren't marked. Nor is a mark with no letter of its own word before it, in either text: one on punctuation, after a space or at the very start. An unknown one is still reported. A model with no words is refused with `NoWords`. Each word of the model is worth `letter_cost`, and the score is that total less the cheapest explanation of the answer, and never below 0.

| Kind | Meaning | Costs |
|-|-|-|
| `dots`, `vowels`, `dots_and_vowels` | The word's letters have the right shapes. | `dots_cost` once and `vowel_cost` once, up to one word |
| `shape` | The letters differ in shape or in number. | One word |
| `missing`, `extra` | A word is left out, or added. | One word |
| `split` | One word is written as two, which together have its shapes. Any word between them is `extra`. | One word |
| `joined` | Two words are written as one, which has their shapes. | One word, plus the smaller of what each word's own dots and vowels would cost |

Each mistake has both spellings, with just the marks that the level checks, and the byte at which it starts in each text. Of equally cheap explanations, one with the fewest of the model's words in its mistakes is listed, and of those, the one whose mistakes would lose least by letter. But a split with words between its halves is always the last resort.

`record_by_word` adds the marking's totals, the same confusions as marking by letter would, and each word of the model that's in a mistake, with its dots and without its marks. `report.words` says how often a student got each word wrong, and `class_report` says how many students did. Both put the highest count first, and ties in the order in which they were first recorded.

## The fathatan on either side of the alef
Books print both كتابًا, with the fathatan before the alef, and كتاباً, with it on the alef. To accept both:

```stet
import school/imla { Alphabet, Dictation, Level }

fn main() {
  alphabet = Alphabet.parse(imla.standard_table)
  for level in [Level {}, Level { accepts_either_fathatan: true }] {
    marking = Dictation(alphabet, "كتابًا", level).mark("كتاباً")
    Console.print("{marking.score} of {marking.out_of}")
  }
}
```
```text
18 of 20
20 of 20
```

Where a word of two or more letters ends in ا or ى, there are then two readings:

1. A fathatan on that last letter counts on the letter before.
2. A fathatan on the letter before counts on that last letter.

An answer gets the cheaper reading, and a tie goes to the first. One reading applies throughout both the model and the answer, and marking by letter and by word each choose their own. So خطاً for خطأً loses just its dots, as it does with the setting off.

- A fathatan on both letters counts once. Other marks stay where they were typed, and so does a fathatan elsewhere.
- Mistakes by letter and confusions show the fathatan where it counts in their reading. By word, both spellings show it where it was typed. Bytes always refer to the texts as they were typed.
- The table must list U+064B as a mark, by any name, and that last letter as a letter. Otherwise nothing moves, and the level is still accepted.
- A word ends only at a space, at the table's punctuation or at the end of the text.
- A level that hides dots can't tell ا from أ, or ى from ي. So there any last letter with the shape of ا or ى counts as the alef, and hidden dots still cost nothing.

## Packed letters
Each letter is packed with its marks into a code of 16 bits. To work with the codes yourself, use `imla.pack` and `imla.classify`. The masks `shape_bits`, `dots_bits` and `vowel_bits` pick out the top 5 bits, the next 3 and the low 8.

## Limits
### Tables and levels
- A table has room for 30 shapes of 8 letters each, and for 8 marks. Each sign of punctuation takes one of the shapes.
- The standard table uses all 8 marks and 27 of the shapes, which leaves room for three more signs. A `same` line takes no room, so `same [ (` and `same ] )` cost none of it.
- A level's costs are from 1 to 255.
- A code doesn't hold what's missing from the table, so two unknown letters look alike until you compare their `overflows` too.

### Marks
Nothing warns of the first two of these.

- A mark belongs to the letter that it's typed after. So كتاباً (the fathatan after the alef) differs from كتابًا (before it), and a mark after the one-character ﻻ goes on the alef, even if it was meant for the lam. `accepts_either_fathatan` lifts this just for a fathatan at the end of a word.
- A combining hamza or madda that the table lists as a `mark` stays a mark, so ا with that mark differs from the one-character أ or آ. The last section says how to make them alike.
- A hamza or a madda that makes one of the table's letters is part of that letter, so it isn't reordered or hidden as a mark is. أ with a madda differs from آ with a hamza, and ى with a hamza differs from ئ even where dots are hidden. NOTES.md has these cases.
- An ignored character just before a combining hamza or madda parts it from its letter. It's then reported, and can lower the score.

### Words
- A sign that the table lacks, such as a square bracket or a long dash, is part of its word. So by word, نعم for [نعم] gets 0 of 4.
- A word that's written in three parts, or in two with other shapes, isn't a split, and can cost more than one word. So ذهب ل المدرسة اليوم for ذهب للمدرسة اليوم gets 4 of 12, while leaving the word out gets 8.
- With dots hidden, when one of two neighbouring words with the same shapes is left out, either may be listed. So تم الدرس for ثم تم الدرس may list تم to practise.

### The fathatan
- Where neither reading excuses a slip at a word's end, it may still cost vowels, so typing a wrong character there can cost more than leaving it out. With dots hidden, شيئً for شيئًا gets 11 of 16, though it only lacks its alef and gets 12 with dots checked. The same can happen when two slips in one answer would each need a different reading.
- An alef isn't the last letter of its word if an unknown character follows it, such as a square bracket.

### Time and memory
The package sets no limit on the lengths of the texts, so a server should limit the size of an answer.

By letter, matching stretches are compared four letters at a time, in 64 bits, so the time depends mostly on how many mistakes there are. bench/main.stet gave these on one core of a cloud server. Build it with `stet build bench/main.stet`.

| A model of 1,000 letters, and an answer that | Takes |
|-|-:|
| is right | 0.01 ms |
| has 3% of its letters wrong | 0.05 ms |
| has 20% wrong | 2 ms |
| leaves out every vowel, at a level that checks them | 3 ms |
| is an unrelated text | 30 ms |
| is 100 KB of Latin letters | 4 s |

At worst, the time grows with the product of the two lengths. Memory is about 1 KB for each letter of the two texts when the answer is that bad, at any costs.

By word, the time always grows with the product of the two lengths. A dictation of 200 words takes 8 ms if it's right, and 30 ms against an unrelated text of that size. Two unrelated texts of 9,000 words take 45 s. It needs a byte more memory for each pair of a model's word and an answer's.

With `accepts_either_fathatan` on, marking takes about twice as long, by letter and by word.

## A hamza or a madda as a mark
A teacher may want a level to be able to hide a hamza or a madda, as it can a vowel. The table then has to list it as a mark. The standard table has all 8 marks, so the new `mark` line has to take the place of one, such as the sukun's, which is then unknown. Then, with that mark's row below:

1. Take each of its letters off their `shape` lines.
2. Add its new lines at the end of the table.
3. Replace the lam and alef line that starts with the same number.

| Mark | Letters | New lines | Lam and alef line |
|-|-|-|-|
| The hamza, U+0654 | أ, ؤ and ئ | `same أ U+0627 U+0654`, `same ؤ U+0648 U+0654` and `same ئ U+064A U+0654` | `same U+FEF7 U+0644 U+0627 U+0654` |
| The hamza below, U+0655 | إ | `same إ U+0627 U+0655` | `same U+FEF9 U+0644 U+0627 U+0655` |
| The madda, U+0653 | آ | `same آ U+0627 U+0653` | `same U+FEF5 U+0644 U+0627 U+0653` |

**The words to practise then lose that mark,** as they do all others. So a student who writes قرا for قرأ is told to practise قرا, which is their own misspelling. The mistake's `expected` still has the hamza, if the level checks it. Leaving the hamza out is then a mistake of vowels, and not of dots.
