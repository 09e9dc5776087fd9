# Notes

## Open questions
None.

## Rules that must always hold
1. The order in which I typed the marks on a letter never changes my score.
2. A difference that my level hides costs me nothing.
3. A character that's missing from the teacher's table is kept and reported, never silently dropped.
4. I get full marks only if I made no mistake that my level shows, and each mistake is called what it is, such as shape, dots or vowels. By word, spaces and punctuation aren't marked.
5. I'm charged for the cheapest way to explain my answer, so one slip doesn't spoil the letters after it, and trying a letter never costs more than leaving it out.
6. My confusions count my own mistakes, all of them, and nobody else's.
7. Under the standard table, an invisible character that it passes over never changes my score by coming between the letters of my answer or of the model.
8. A table means the same, and is refused at the same line, whichever line ends it was saved with.
9. Every table that's accepted has at least one letter that isn't punctuation.
10. By word, changing, adding or leaving out one word of my answer never costs me more than one word's worth, whatever letters and marks I type for it.
11. By word too, the order of my marks and whatever my level hides never change my score.
12. My words to practise are the words that I got wrong, all of them, and nobody else's.
13. At a level that accepts the fathatan on either side of a last alef, which of the two places I chose never changes my score, and nor does which my teacher chose.
14. Leaving the fathatan out is still a mistake, at a level that checks it.

## Other rules
- Each letter and space of the model, or by word each word, is worth the cost of one letter, so a blank answer scores 0. A caller can scale that to any total.
- SPEC.md's "four letters per word" means four 16-bit letters in a 64-bit machine word.
- A character that's missing from the table is compared as itself, so it's free if both texts have it in the same place. Otherwise it costs a letter, or a vowel if it's a combining mark.
- The standard table passes over U+00AD, U+200B, U+2060, U+202A to U+202E and U+2066 to U+2069, just as it does the joiners. None of them is a space. They're unknown to a table that lacks them.
- The table decides whether a hamza or a madda counts as dots. The standard one puts ا أ إ آ on one shape, so mixing them up is a mistake of dots.
- A mark belongs to the letter that it's typed after. So by default كتاباً for كتابًا is two vowel mistakes, and a mark after the one-character ﻻ goes on the alef.
- With a level's `accepts_either_fathatan`, where a word of two or more letters ends in ا or ى, an answer gets the cheaper of two readings. In the first, a fathatan on that last letter counts on the letter before. In the second, one on the letter before counts on the last. One reading applies throughout both texts. A fathatan on both letters counts once, and no other mark moves.
- The readings are compared by what their mistakes cost, even where both would score 0. A tie goes to the first, even if by word the second would fault fewer words. Marking by letter and by word each choose their own, and the confusions follow the one by letter.
- Where dots are hidden, any last letter with the shape of ا or ى counts as the alef.
- Where neither reading excuses a slip at a word's end, it may still cost vowels. Rule 5 is about the letters once the fathatan has moved.
- A fathatan only moves if the table lists U+064B as a mark, by any name, and that ا or ى as a letter. Otherwise the level is still accepted.
- A fathatan moves after the text is read into letters. So a `same` character counts as what it stands for, ا with a combining hamza is أ, and an unknown character counts as a letter of its word. `imla.pack` has no level, and moves nothing.
- A mark that's typed twice on a letter counts once. Two different vowels on one letter are both kept.
- By letter, a mark that's typed after a space goes on the letter before it, and one at the very start goes on the first letter. A text with only marks is blank.
- A letter and a combining mark that the table lacks, such as a hamza or a madda, are read as the table's letter that Unicode makes of them, if only other marks come between them. Neither is then reported as unknown. If two marks could do that, the one with the lower number does.
- A hamza that makes none of the table's letters, as on ى, is an unknown mark. So is one that's typed on a tatweel, after a space, after an invisible character that's passed over, or before the first letter, even if it's also typed on its letter.
- In the Quran's شيـٔا, the hamza on the tatweel is an unknown mark on the ي. It's reported, and the usual spelling شيئا has an extra letter against it.
- These spellings look alike but differ, and each is reported as unknown:
  - With both a hamza and a madda, as in the Quran's الأٓخر, ا and the two marks read as آ with a hamza. Against the one-character أ with a madda, that costs 3, or 2 with vowels hidden.
  - ى with a hamza looks like ئ, but costs 3, or 1 with dots hidden.
  - With `same أ ا` in the table, ا with a combining hamza still costs 1. `ignore U+0654` makes it free.
- A combining hamza or madda that the table lists as a `mark` stays a mark, so a level can hide it, and ا with that mark differs from the one-character أ or آ.
- A combining mark that's missing from the table is hidden at any level that lists its marks with `only`. It's still reported.
- A letter of the wrong shape is one mistake, whatever its dots and vowels are.
- By letter, a space before a punctuation mark counts like any other.
- Each character of a `punctuation` line takes one of the table's 30 shapes.
- Spaces and punctuation part words. An unknown character, such as a square bracket, is part of its word.
- By word, in both texts, a mark with no letter of its own word before it isn't marked, or shown in a spelling. That covers one on punctuation, after a space or at the very start. A hamza there doesn't stop a word's own hamza from combining with its letter.
- A marking by word reports the same unknown characters as marking by letter would, including marks that it doesn't mark.
- By word, dots and vowels are each charged once for a word, up to one word's worth together. A word that's missing, extra, split or of the wrong shape costs one word. A join costs one word, plus the smaller of what its two words' own dots and vowels would cost.
- The two words of a split or a join may have punctuation between them. They're spelled with one space.
- Extra words may come between the halves of a split, and are listed after it. Such a split is listed only where every explanation without one costs more. The second half is the first later word that has the rest of the shapes.
- A model with no letters is refused, and so is a level that names a mark that the table lacks. By word, so is a model with no words.
- By word, of two explanations that cost the same, the one with fewer splits that have words between their halves is listed. Next comes the one with fewer of the model's words in its mistakes, where a join has two, and only then the one whose mistakes would lose less by letter. That's the whole cost of their letters' mistakes, even where a long word for a short one would lose more than the short one is worth.
- Otherwise, if two explanations cost the same, either may be listed, but the same letters always get the same one.
- A scaled score rounds down.
- A vowel confusion names only the marks that differ, and is the same confusion on any letter. Wrong dots and a wrong vowel on one letter are two confusions.
- Confusions that are equally common are listed in the order in which they were first made.
- A marking by word adds the same confusions as marking by letter would, so those include spaces and punctuation.
- A word to practise is a word of the model that's in a mistake, with its dots, even if the level hides them, and without marks. Markings by letter add none.
- A student's words are ranked by how often each was wrong, and the class's by how many students got each wrong. Ties are in the order first recorded, for that student or for the whole class.
- A gradebook tells students apart by the exact text that it's given, and counts a marking each time that it's recorded.
- Recording a hand-made mistake of vowels that lacks either letter is the caller's error, and may panic.
