# imla

A Stet package that marks Arabic dictation (إملاء). It packs each letter's base shape, dots and vowel marks into 16 bits, aligns an answer with the model text, and says what kind each mistake is. A level decides which differences count, and what they cost. It marks by letter, or by word.

Add it with `stet add PATH_TO_THIS_FOLDER school/imla`, and then:

```stet
import school/imla { Alphabet, Dictation, Gradebook, Level }

fn main() {
  alphabet = Alphabet.parse(imla.standard_table)  // Or the text of your own table.
  beginner = Level { vowels: :only(["shadda"]) }
  dictation = Dictation(alphabet, "مَدْرَسَةٌ كَبِيرَةٌ", beginner)

  marking = dictation.mark("مدرسه كبیره")
  Console.print("{marking.score} of {marking.out_of}, or {marking.scaled_to(20)} of 20")
  for unknown in marking.unknown_in_model { Console.print("unknown in the model: {unknown}") }
  for unknown in marking.unknown_in_answer { Console.print("unknown in the answer: {unknown}") }

  var book = Gradebook()
  book.record("Lina", marking)
  if book.report("Lina") is some(report) {
    for tally in report.confusions.first_items(3) {
      Console.print("{tally.count} x {tally.confusion}")
    }
  }
}
```
```text
36 of 44, or 16 of 20
unknown in the answer: U+06CC at byte 15
2 x dots: expected ة, wrote ه
1 x shape: expected ي, wrote ی
```

Lina's keyboard typed a Persian yeh, which the table doesn't have. To accept it, add the line `same U+06CC U+064A`. demo/main.stet marks a small class at two levels.

## Marking by word
Use a `WordDictation` in place of a `Dictation`, at any level:

```stet
import school/imla { Alphabet, Gradebook, Level, WordDictation }

fn main() {
  dictation = WordDictation(Alphabet.parse(imla.standard_table), "وقرأ إن شاء الله", Level {})
  var book = Gradebook()
  for (student, answer) in [("Lina", "و قرا إنشاء الله"), ("Omar", "وقرا إن شاء الاه")] {
    marking = dictation.mark(answer)
    Console.print("{student}: {marking.score} of {marking.out_of}, or {marking.scaled_to(20)} of 20")
    for slip in marking.mistakes {
      Console.print("  {slip.kind.name} costs {slip.cost}: {slip.written} for {slip.expected}")
    }

    book.record_by_word(student, marking)
  }

  if book.report("Omar") is some(report) {
    for tally in report.words { Console.print("Omar should practise {tally.word}") }
  }

  for tally in book.class_report().first_items(2) {
    Console.print("{tally.count} of the class got {tally.word} wrong")
  }
}
```
```text
Lina: 8 of 16, or 10 of 20
  split costs 4: و قرا for وقرأ
  joined costs 4: إنشاء for إن شاء
Omar: 10 of 16, or 12 of 20
  dots costs 2: وقرا for وقرأ
  shape costs 4: الاه for الله
Omar should practise وقرأ
Omar should practise الله
2 of the class got وقرأ wrong
1 of the class got إن wrong
```

Spaces and punctuation part words, and aren't marked. Nor is a mark with no letter of its own word before it, in either text: one on punctuation, after a space or at the very start. An unknown one is still reported. A model with no words is refused with `NoWords`. Each word of the model is worth `letter_cost`, and the score is that total less the cheapest explanation of the answer, and never below 0.

| Kind | Meaning | Costs |
|-|-|-|
| `dots`, `vowels`, `dots_and_vowels` | The word's letters have the right shapes. | `dots_cost` once and `vowel_cost` once, up to one word |
| `shape` | The letters differ in shape or in number. | One word |
| `missing`, `extra` | A word is left out, or added. | One word |
| `split` | One word is written as two, which together have its shapes. Any word between them is `extra`. | One word |
| `joined` | Two words are written as one, which has their shapes. | One word, plus the smaller of what each word's own dots and vowels would cost |

Each mistake has both spellings, with just the marks that the level checks, and the byte at which it starts in each text. Of equally cheap explanations, one with the fewest of the model's words in its mistakes is listed, and of those, the one whose mistakes would lose least by letter. But a split with words between its halves is always the last resort.

`record_by_word` adds the marking's totals, the same confusions as marking by letter would, and each word of the model that's in a mistake, with its dots and without its marks. `report.words` says how often a student got each word wrong, and `class_report` says how many students did. Both put the highest count first, and ties in the order first recorded.

Marking by word has two limits:

- A word that's written in three parts, or in two with other shapes, isn't a split, and can cost more than one word. So ذهب ل المدرسة اليوم for ذهب للمدرسة اليوم gets 4 of 12, while leaving the word out gets 8.
- With dots hidden, when one of two neighbouring words with the same shapes is left out, either may be listed. So تم الدرس for ثم تم الدرس may list تم to practise.

## The teacher's table
Start from tables/standard.txt. Write a character as itself, or as a number such as `U+0628`. A line ends at LF, CR or CR LF, and these may be mixed. A line that starts with `#` is a comment, but later in a line `#` is an ordinary character. A bad table is refused, with its line number. One with no `shape` line, even if it has punctuation, is refused at line 1 with the problem `:no_letters`, unless it has a bad line to report.

| Line | Meaning |
|-|-|
| `shape LETTER…` | Letters that share a base shape and differ in their dots. There's room for 30 shapes, of 8 letters each. |
| `punctuation CHARACTER…` | Each is read as if it had a `shape` line of its own, so it takes one of the 30, but it's no part of a word. |
| `mark NAME CHARACTER` | A vowel mark, and the name that levels use for it. There's room for 8. |
| `space CHARACTER…` | Any run of these is one space. Those at either end of a text don't count. |
| `ignore CHARACTER…` | These are passed over, like the tatweel. |
| `same CHARACTER OTHER…` | The first stands for the others, which are letters or marks from earlier lines. |

Any other character is kept, compared as itself, and listed in the Marking with its byte offset.

The standard table's punctuation is `.`, `،`, `؛`, `:`, `؟`, `!`, `"`, `(`, `)` and `-`. The quotation marks U+00AB, U+00BB, U+201C and U+201D each stand for `"`, and the Latin comma, semicolon and question mark stand for the Arabic ones. U+00A0 and U+202F, the no-break spaces, are spaces.

Any other sign, such as a square bracket or a long dash, is unknown and is part of its word. So by word, نعم for [نعم] gets 0 of 4. The table uses 27 of its 30 shapes, which leaves room for three more signs of punctuation. A `same` line takes no room, so `same [ (` and `same ] )` cost none of it.

The standard table ignores the invisible characters that usually come with pasted text: U+00AD, U+061C, U+200B to U+200F, U+202A to U+202E, U+2060, U+2066 to U+2069 and U+FEFF. None of them is a space. A table of your own only ignores those that it lists.

## Levels and marks
| Field of Level | Default | Meaning |
|-|-|-|
| `letter_cost` | 4 | A letter or a space is missing, extra or of the wrong shape. No letter costs more than this. |
| `dots_cost` | 2 | The shape is right, and the dots aren't. |
| `vowel_cost` | 1 | The shape is right, and one or more of its marks aren't. |
| `checks_dots` | `true` | `false` hides the dots. |
| `vowels` | `:all` | `:only(["shadda"])` hides every other mark, and `:only([])` hides them all. |
| `accepts_either_fathatan` | `false` | `true` accepts the fathatan on either side of a word's last alef. |

Costs are from 1 to 255. By letter, a dictation is out of `letter_cost` for each letter and space of the model. The score is that, less the cheapest set of mistakes that explains the answer, and is never below 0. Each of `marking.mistakes` has its kind, its cost, both letters, and where they are in both texts.

To work with the codes yourself, use `imla.pack` and `imla.classify`, with the masks `shape_bits` (the top 5), `dots_bits` (the next 3) and `vowel_bits` (the low 8). A code doesn't hold what's missing from the table, so two unknown letters look alike until you compare their `overflows` too.

## The fathatan on either side of the alef
Books print both كتابًا, with the fathatan before the alef, and كتاباً, with it on the alef. To accept both:

```stet
import school/imla { Alphabet, Dictation, Level }

fn main() {
  alphabet = Alphabet.parse(imla.standard_table)
  for level in [Level {}, Level { accepts_either_fathatan: true }] {
    marking = Dictation(alphabet, "كتابًا", level).mark("كتاباً")
    Console.print("{marking.score} of {marking.out_of}")
  }
}
```
```text
18 of 20
20 of 20
```

Where a word of two or more letters ends in ا or ى, there are then two readings:

1. A fathatan on that last letter counts on the letter before.
2. A fathatan on the letter before counts on that last letter.

An answer gets the cheaper reading, and a tie goes to the first. One reading applies throughout both the model and the answer, and marking by letter and by word each choose their own. So خطاً for خطأً loses just its dots, as it does with the setting off.

- A fathatan on both letters counts once. Other marks stay where they were typed, and so does a fathatan elsewhere.
- Mistakes by letter and confusions show the fathatan where it counts in their reading. By word, both spellings show it where it was typed. Bytes always refer to the texts as they were typed.
- The table must list U+064B as a mark, by any name, and that last letter as a letter. Otherwise nothing moves, and the level is still accepted.
- A word ends at a space, at the table's punctuation or at the end of the text. An unknown character, such as a square bracket, doesn't end one.
- A level that hides dots can't tell ا from أ, or ى from ي. So there any last letter with the shape of ا or ى counts as the alef, and hidden dots still cost nothing.

**Where neither reading excuses a slip at a word's end, it may still cost vowels.** With dots hidden, شيئً for شيئًا gets 11 of 16, though it only lacks its alef and gets 12 with dots checked. The same can happen when two slips in one answer would each need a different reading.

## Two limits that nothing warns of
- A combining hamza or madda that the table lists as a `mark` stays a mark, so ا with that mark differs from the one-character أ or آ. The next section says how to make them alike.
- A mark belongs to the letter that it's typed after. So كتاباً (the fathatan after the alef) differs from كتابًا (before it), and a mark after the one-character ﻻ goes on the alef, even if it was meant for the lam. `accepts_either_fathatan` lifts this just for a fathatan at the end of a word.

## A hamza or a madda as a mark
The standard table has all 8 marks, so the new `mark` line has to take the place of one, such as the sukun's, which is then unknown. Then, with that mark's row below:

1. Take each of its letters off their `shape` lines.
2. Add its new lines at the end of the table.
3. Replace the lam and alef line that starts with the same number.

| Mark | Letters | New lines | Lam and alef line |
|-|-|-|-|
| The hamza, U+0654 | أ, ؤ and ئ | `same أ U+0627 U+0654`, `same ؤ U+0648 U+0654` and `same ئ U+064A U+0654` | `same U+FEF7 U+0644 U+0627 U+0654` |
| The hamza below, U+0655 | إ | `same إ U+0627 U+0655` | `same U+FEF9 U+0644 U+0627 U+0655` |
| The madda, U+0653 | آ | `same آ U+0627 U+0653` | `same U+FEF5 U+0644 U+0627 U+0653` |

**The words to practise then lose that mark,** as they do all others. So a student who writes قرا for قرأ is told to practise قرا, which is their own misspelling. The mistake's `expected` still has the hamza, if the level checks it. Leaving the hamza out is then a mistake of vowels, and not of dots.

## Speed
By letter, matching stretches are compared four letters to a 64-bit word, so the time depends mostly on how many mistakes there are. bench/main.stet gave these on one core of a cloud server. Build it with `stet build bench/main.stet`.

| A model of 1,000 letters, and an answer that | Takes |
|-|-:|
| is right | 0.01 ms |
| has 3% of its letters wrong | 0.05 ms |
| has 20% wrong | 2 ms |
| leaves out every vowel, at a level that checks them | 3 ms |
| is an unrelated text | 30 ms |
| is 100 KB of Latin letters | 4 s |

At worst, the time grows with the product of the two lengths. Memory is about 1 KB for each letter of the two texts when the answer is that bad, at any costs.

By word, the time always grows with the product of the two lengths. A dictation of 200 words takes 8 ms if it's right, and 30 ms against an unrelated text of that size. Two unrelated texts of 9,000 words take 45 s. It needs a byte more memory for each pair of a model's word and an answer's.

With `accepts_either_fathatan` on, marking takes about twice as long, by letter and by word.

The package sets no limit on the lengths, so a server should limit the size of an answer.

## What's proved
These hold for any table that has been read, any level and any texts. That marking finishes without a panic is only tested.

With `accepts_either_fathatan` on, mistakes and costs are those of the letters once the fathatan has moved, in the cheaper reading. A slip at the end of a word can make it move in just one of the texts, so where neither reading excuses that, typing a wrong character can cost more than leaving it out.

By letter:

- **The order of marks never changes a score.** Retyping a run of marks in another order, or with repeats, in the answer or in the model, gives the same letters and the same score. That includes marks that the table lacks, and `same` characters that stand only for marks.
- **A hidden difference costs nothing.** Two answers whose letters differ only in dots or marks that the level hides get the same score, whatever else is wrong with them. A level checks just the marks that it names, and is refused just when it names one that the table lacks.
- **An unknown character is kept and reported.** It's listed with its byte offset, and stays on its letter if the text has any. The one exception is a character that combines with another into a letter of the table, as a hamza does with ا.
- **Ignored characters between letters never change a score.** Any run of the table's `ignore` characters can go anywhere in the answer or the model, except just before a mark. There it could part a letter from its combining hamza or madda, which is then reported and can cost marks. Which characters the standard table ignores is only tested.
- **Packing follows the rules** for marks, spaces, `ignore` and `same`, as src/packing_rules.stet states them. Letters on one `shape` line share a shape and differ in their dots, and no other line has that shape.
- **Every table that's accepted has at least one letter** that isn't punctuation.
- **The listed mistakes are real, and are all there.** Each has the right kind and cost, and its letters show just the marks that the level checks. All the other letters match.
- **They're the cheapest explanation of the answer,** and no mistake on one letter costs more than leaving the letter out.
- **The score** is the total less the costs of those mistakes, or 0 if they cost more. It's full exactly when the answer matches the model in all that the level shows, and scaling never rounds it up to full.
- **Recording a marking** adds its totals and each of its confusions once to that student's record, and changes no other. A report has the record's totals and every one of its confusions with its count, the commonest first.
- **A code's shape, dots and vowels never spill into each other.** The XOR and the mask give the same kind of mistake as looking at each field would, and comparing four codes at a time stops exactly at the first that differs.

A hamza or a madda that makes one of the table's letters is part of that letter, and the first two rules don't treat it as a mark. So أ with a madda differs from آ with a hamza, and ى with a hamza differs from ئ even where dots are hidden. NOTES.md has these cases.

The first four are in src/laws.stet, and src/rules.stet defines the terms of marking. The proofs take Unicode's data (which characters are marks, and which pairs combine) from Stet's `unicode` package, and don't check it.

By word:

- **Changing, adding or leaving out one word of an answer never costs more than one word's worth.** For a word with a space or an end of the text on each side, that's proved of whatever letters and marks are typed for it, even marks alone. For one that touches punctuation, it's proved as long as the other words are read as before, and that they are is only tested.
- **The order of marks, hidden differences and ignored characters never change a score,** with the same exceptions as by letter.
- **The listed mistakes are real, and are all there.** Each has the right kind and cost, and all the other words match. The words are the runs of letters between spaces and punctuation.
- **They're the cheapest explanation of the answer.** The score is the total less their costs, or 0 if they cost more. It's full exactly when the answer has the model's words, in all that the level shows, and scaling never rounds it up to full. The unknown characters are those that marking by letter reports.
- **A model is refused just when it has no words,** or its level names a mark that the table lacks.
- **A student's words to practise are the model's words in their mistakes, all of them, and nobody else's.** Recording a marking by word counts each of them, adds its totals and the confusions of marking by letter, and changes no other student's record. A marking by letter adds no words.
- **The reports list those words once each, the highest count first.** A student's has how often each was wrong. The class's has just the words that some student got wrong, with how many did.

The first is in src/word_laws.stet, the second is in src/laws.stet, and src/word_rules.stet defines the terms.

For the fathatan, by letter and by word:

- **It moves just as described above, and nothing else does.** An answer gets the cheaper reading, or the first if they tie. With `accepts_either_fathatan` off, nothing moves.
- **With the setting on, its place never changes a score.** In the answer or in the model, it can be on a word's last ا or ى, on the letter before or on both. An alef isn't last if an unknown character follows it, such as a square bracket.
- **If both texts keep to the same one of the two places, the setting never lowers a score.** That's so if neither has a fathatan on a last alef, or neither has one on the letter before a last alef, whatever slips the answer has.
- **Leaving it out is still a mistake.** Say that the model has a fathatan that the level checks. For full marks by letter, the answer needs one on that letter or beside it. For full marks by word, it needs one in that word.

The first is claimed in src/fathatan.stet, the others are in src/fathatan_laws.stet, and src/fathatan_rules.stet defines the terms.

## What's only tested
- Reading the lines of a table's text, and refusing a bad table. That includes which characters are punctuation. Generated tables are read back, and must mean the same and be refused at the same line with any line ends. The standard one is checked entry by entry (tests/standard.tests).
- The advice for a hamza or a madda that's a mark (tests/advice.tests follows it).
- The byte offset at which each letter starts, and so a mistake's offsets.
- Which of two equally cheap explanations is listed, and the order of students and of equally common confusions and words. By word, that choice can decide which words are to be practised.
- The spellings `expected` and `written` in a mistake by word.
- The wording of messages, and the thin wrappers `imla.pack`, `imla.classify`, `Dictation.unknown` and `WordDictation.unknown`.
- That marking finishes, and doesn't panic. test/large.stet tries a million letters, and 2,000 words by word. It also checks that 200 unrelated words take under a second.
- How much memory marking takes (test/memory.stet).
- That a hamza or a madda only combines with its letter where Unicode would combine them.

The proofs would share a mistake in src/packing_rules.stet, src/rules.stet, src/word_rules.stet or src/fathatan_rules.stet. So whole markings and reports are also compared with those of plain markers that use none of them (tests/plain.tests and tests/plain_words.tests), on generated texts and levels.

Outside src/codes.stet, indexes and sums that the compiler can't prove safe are checked at run time.
