# Reviews

## 2027-01-08, at 6724e57
One small bug was found. The cases use the standard table and the default level, unless they say otherwise.

### What I tried
All of it went through a caller that isn't committed.
- 80,000 markings by letter and by word, against a marker that I wrote in Python from the tickets and NOTES.md. They used three tables, costs from 1 to 255, hidden dots and marks, and the fathatan setting on and off. The texts had ligatures, tatweels, loose marks, punctuation, and invisible and unknown characters. Scores, byte offsets, spellings, unknown characters and the choice among ties by word all agreed.
- 600 markings in one gradebook. Each student's words and the class's had the right counts and order.
- Odd tables: bad numbers, odd line ends, the standard one twice over, and one cut short. None caused a panic.
- Large texts and many ties. By word, 200 unrelated words took 22 ms, 2,000 took 2 s, and a 100 KB answer took 3 s. By letter, a right answer of a million letters took 15 ms, and 2,000 unrelated words at a letter cost of 255 took 6 s.

### Bug: one changed word can cost more than one word, and a right word is listed to practise
- **Input:** By word, the model is ذَهَبَ عُمَرُ. The answer is the same without the ع, so its second word starts with a damma: U+0630 U+064E U+0647 U+064E U+0628 U+064E U+0020 U+064F U+0645 U+064E U+0631 U+064F.
- **Right answer:** 4 of 8, with just عمر to practise. Only one word was changed, and the first was typed perfectly. Rules 10 and 12 in NOTES.md must always hold.
- **What it did:** 3 of 8, with a mistake of vowels in the first word as well as one of shape in the second. ذهب is in the student's words to practise, and in the class's. With `vowel_cost: 4` it gets 0 of 8. Leaving the second word out altogether gets 4 of 8 at both levels.

NOTES.md also says that a mark typed after a space goes on the letter before it. By word, that rule and rule 10 can't both hold as written.

### For the owner to decide
Each of these follows a rule in a ticket, README.md or NOTES.md, but could hurt a student. The first three are with `accepts_either_fathatan` on, and by letter unless they say otherwise.

1. **A slip in the dots or hamza of a last letter also costs a fathatan that's typed just where the teacher typed it.** خطاً for خطأً, and هديً for هدىً, each get 8 of 12, with two mistakes of vowels besides the dots. They get 10 with the setting off, and 9 if the student leaves the fathatan out as well. By word they get 1 of 4, and 2 with the setting off. Nothing warns of this.
2. **Hiding dots can lower a score.** This comes of NOTES.md's first open question, where the program departs from the ticket. Nothing in a marking warns of it.
   - شيئً for شيئًا, which only lacks its alef, gets 12 of 16 with dots checked. With them hidden it gets 10, for two more mistakes of vowels.
   - With dots hidden, خطًأ for خطأً gets 12 of 12. And by word, a student who writes خطأ is shown the model's word misspelt, as خطًأ.
3. **The setting does nothing before a quotation mark, a bracket or a Latin comma,** which the standard table lacks. «كتاباً» for «كتابًا» gets 26 of 28, or 3 of 4 by word, though the student made no slip. With `punctuation « »` it gets 28. And for the model شكراً with an Arabic comma, a Latin comma gets 14 of 20, while none gets 16. That's NOTES.md's second open question. The characters are reported.
4. **By word, an unknown sign or space spoils the words that it touches.** قال نعم for قال: «نعم» gets 4 of 8, and the word to practise has its quotation marks. ذهب عمر with U+202F, the narrow no-break space, gets 0 of 8. The characters are reported.
5. **The limits that the owner has already accepted still stand.** A fatha after the one-character ﻻ gets 6 of 8 against لَا. Against أ, an ا with a combining hamza gets 1 of 4 if the table lists that hamza as a mark, or if U+200F comes between them. With dots hidden, ى with a hamza gets 3 of 4 against ئ.

## 2027-01-08, a second review, at dd5d5c3
No new bug was found. The code hasn't changed, so the bug above is still there. The cases use the standard table and the default level, unless they say otherwise.

### What I tried
All of it went through separate projects that took the package by `stet add`, and aren't committed.
- README.md's three examples pass `stet release` there, and print what it shows.
- 34,000 answers by word, each with one known slip: a word left out, added, split, joined or misspelt. With dots checked, each got one mistake, cost at most one word, and gave just the right words to practise.
- 10,000 pairs of texts in Unicode's composed and decomposed forms. Both forms got the same scores and mistakes.
- 60 bad answers to models of 300 and 1,500 words. Applying the listed mistakes to the model, at their bytes, rebuilt each answer.
- Nine shapes of answer to a model of 1,000 letters, by letter at five sets of costs and by word, such as no vowels, ten copies and a key held down. The slowest was 100 KB of Latin letters, at 5 to 10 s.
- 40,000 markings of 2,000 students in one gradebook. The class report of 20,000 words was right, and took 1.3 s. 200 tasks that shared one dictation got the same markings as a loop did.
- Common misspellings, README.md's advice on tables, and tables with direction marks and odd spaces.

### For the owner to decide
Each of these follows a rule in a ticket, README.md or NOTES.md, but could hurt a student. Nothing warns of the first five.

1. **A tie can put a perfectly typed word among the words to practise.** The scores are right, but a student would say that rule 12 is broken.
   - The model is جلس الولد في الحديقة, and the answer is جلس في تلك الحديقة, with one word left out and one added. It's listed as two mistakes of shape, so في is to be practised as well as الولد. That's the rule that the explanation which loses least by letter wins. It did this in 519 of 868 answers that left out a word and added one after the next.
   - With dots hidden, the model is ثم تم الدرس and the answer is تم الدرس. The word listed as missing, and to practise, is تم. The word that was left out, ثم, isn't listed, though it is with dots checked.
2. **By word, trying a word can cost two or three times as much as leaving it out.** A split only counts if it has two parts with just the word's shapes.
   - For ذهب للمدرسة اليوم, the beginner's ذهب ل المدرسة اليوم gets 4 of 12. Leaving the word out gets 8.
   - For كتب وبالقلم الولد درسه, writing و ب القلم apart gets 4 of 16, with every letter right. Leaving the word out gets 12.
3. **README.md's advice for a hamza that's a `mark` has three snags.** I put `mark hamza U+0654` in place of the sukun's line, and followed it.
   - The word to practise loses its hamza, since that's now a mark. A student who writes قرا for قرأ is told to practise قرا, which is their own misspelling.
   - The advice leaves out ؤ and ئ. So سؤال, typed with و and a combining hamza, gets 13 of 16, with nothing unknown and the confusion "expected ؤ, wrote و".
   - Before either of those, the table is refused at `same U+FEF7 U+0644 U+0623`, which has to be rewritten too. The advice doesn't say so.
4. **With `accepts_either_fathatan` on, a missing space also costs a fathatan that's typed just where the teacher typed it.** By letter, شكراًجزيلاً for شكراً جزيلاً gets 34 of 40. It gets 36 with the setting off, or with that fathatan before its alef. This is like the first review's item 1.
5. **A tie by letter can hide a common confusion.** مدرستن for مدرسة is recorded as an extra ت, and ن for ة. A teacher would call it ت for ة, and an extra ن, which costs the same.
6. **The standard table has room for just seven more punctuation signs.** That limits the cure for the first review's items 3 and 4: `punctuation « » ( ) " , -` fits, and an eighth sign is refused. A `same` line takes no room.
