# Reviews

## 2027-01-08, at 6724e57
One small bug was found. The cases use the standard table and the default level, unless they say otherwise.

### What I tried
All of it went through a caller that isn't committed.
- 80,000 markings by letter and by word, against a marker that I wrote in Python from the tickets and NOTES.md. They used three tables, costs from 1 to 255, hidden dots and marks, and the fathatan setting on and off. The texts had ligatures, tatweels, loose marks, punctuation, and invisible and unknown characters. Scores, byte offsets, spellings, unknown characters and the choice among ties by word all agreed.
- 600 markings in one gradebook. Each student's words and the class's had the right counts and order.
- Odd tables: bad numbers, odd line ends, the standard one twice over, and one cut short. None caused a panic.
- Large texts and many ties. By word, 200 unrelated words took 22 ms, 2,000 took 2 s, and a 100 KB answer took 3 s. By letter, a right answer of a million letters took 15 ms, and 2,000 unrelated words at a letter cost of 255 took 6 s.

### Bug: one changed word can cost more than one word, and a right word is listed to practise
- **Input:** By word, the model is ذَهَبَ عُمَرُ. The answer is the same without the ع, so its second word starts with a damma: U+0630 U+064E U+0647 U+064E U+0628 U+064E U+0020 U+064F U+0645 U+064E U+0631 U+064F.
- **Right answer:** 4 of 8, with just عمر to practise. Only one word was changed, and the first was typed perfectly. Rules 10 and 12 in NOTES.md must always hold.
- **What it did:** 3 of 8, with a mistake of vowels in the first word as well as one of shape in the second. ذهب is in the student's words to practise, and in the class's. With `vowel_cost: 4` it gets 0 of 8. Leaving the second word out altogether gets 4 of 8 at both levels.

NOTES.md also says that a mark typed after a space goes on the letter before it. By word, that rule and rule 10 can't both hold as written.

### For the owner to decide
Each of these follows a rule in a ticket, README.md or NOTES.md, but could hurt a student. The first three are with `accepts_either_fathatan` on, and by letter unless they say otherwise.

1. **A slip in the dots or hamza of a last letter also costs a fathatan that's typed just where the teacher typed it.** خطاً for خطأً, and هديً for هدىً, each get 8 of 12, with two mistakes of vowels besides the dots. They get 10 with the setting off, and 9 if the student leaves the fathatan out as well. By word they get 1 of 4, and 2 with the setting off. Nothing warns of this.
2. **Hiding dots can lower a score.** This comes of NOTES.md's first open question, where the program departs from the ticket. Nothing in a marking warns of it.
   - شيئً for شيئًا, which only lacks its alef, gets 12 of 16 with dots checked. With them hidden it gets 10, for two more mistakes of vowels.
   - With dots hidden, خطًأ for خطأً gets 12 of 12. And by word, a student who writes خطأ is shown the model's word misspelt, as خطًأ.
3. **The setting does nothing before a quotation mark, a bracket or a Latin comma,** which the standard table lacks. «كتاباً» for «كتابًا» gets 26 of 28, or 3 of 4 by word, though the student made no slip. With `punctuation « »` it gets 28. And for the model شكراً with an Arabic comma, a Latin comma gets 14 of 20, while none gets 16. That's NOTES.md's second open question. The characters are reported.
4. **By word, an unknown sign or space spoils the words that it touches.** قال نعم for قال: «نعم» gets 4 of 8, and the word to practise has its quotation marks. ذهب عمر with U+202F, the narrow no-break space, gets 0 of 8. The characters are reported.
5. **The limits that the owner has already accepted still stand.** A fatha after the one-character ﻻ gets 6 of 8 against لَا. Against أ, an ا with a combining hamza gets 1 of 4 if the table lists that hamza as a mark, or if U+200F comes between them. With dots hidden, ى with a hamza gets 3 of 4 against ئ.
