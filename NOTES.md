# Notes

## Open questions
None.

## Rules that must always hold
These hold by letter and by word, unless they say otherwise.

1. The order in which I typed the marks on a letter never changes my score.
2. A difference that my level hides costs me nothing.
3. A character that's missing from the teacher's table is kept and reported, never silently dropped.
4. I get full marks only if I made no mistake that my level shows, and each mistake is called what it is, such as shape, dots or vowels. By word, spaces and punctuation aren't marked.
5. I'm charged for the cheapest way to explain my answer, once any fathatan has moved to where it counts. So one slip doesn't spoil the letters after it, and trying a letter never costs more than leaving it out.
6. By word, changing, adding or leaving out one word of my answer never costs me more than one word's worth, whatever letters and marks I type for it.
7. My confusions and my words to practise come from my own mistakes, all of them, and nobody else's.
8. At a level that accepts the fathatan on either side of a last alef, which of the two places I chose never changes my score, and nor does which my teacher chose. Leaving it out is still a mistake, at any level that checks it.
9. Under the standard table, an invisible character that it passes over never changes my score by coming between the letters of my answer or of the model.
10. A table means the same, and is refused at the same line, whichever line ends it was saved with.
11. Every table that's accepted has at least one letter that isn't punctuation.

## Other rules
### Marks and unknown characters
- A mark that's typed twice on a letter counts once. Two different vowels on one letter are both kept.
- By letter, a mark that's typed after a space goes on the letter before it, and one at the very start goes on the first letter. A text with only marks is blank.
- A mark that isn't marked by word, since it has no letter of its own word before it, isn't shown in a spelling either. If it's a hamza, it doesn't stop a word's own hamza from combining with its letter.
- An unknown character that the two texts don't have in the same place costs a letter, or a vowel if it's a combining mark. Any level that lists its marks with `only` hides such a mark, which is still reported.

### The hamza and the madda
- The table decides whether a hamza or a madda counts as dots. The standard one puts ا أ إ آ on one shape, so mixing them up is a mistake of dots.
- A letter and a combining mark that the table lacks, such as a hamza or a madda, are read as the table's letter that Unicode makes of them, if only other marks come between them. Neither is then reported as unknown. If two marks could do that, the one with the lower number does.
- Any other combining hamza that the table lacks is an unknown mark. That covers one that makes none of the table's letters, as on ى. It also covers one that's typed on a tatweel, after a space, after an invisible character that's passed over, or before the first letter, even if it's also typed on its letter. So in the Quran's شيـٔا it's an unknown mark on the ي, and the usual spelling شيئا has an extra letter against it.
- These spellings look alike but differ, and each is reported as unknown:
  - With both a hamza and a madda, as in the Quran's الأٓخر, ا and the two marks read as آ with a hamza. Against the one-character أ with a madda, that costs 3, or 2 with vowels hidden.
  - ى with a hamza looks like ئ, but costs 3, or 1 with dots hidden.
  - With `same أ ا` in the table, ا with a combining hamza still costs 1. `ignore U+0654` makes it free.

### The fathatan
- It moves after the text is read into letters. So a `same` character counts as what it stands for, ا with a combining hamza is أ, and an unknown character counts as a letter of its word.
- Its two readings are compared by what their mistakes cost, even where both would score 0, and not by how many words they fault.

### Mistakes and ties
- A letter of the wrong shape is one mistake, whatever its dots and vowels are.
- The two words of a split or a join may have punctuation between them. They're spelled with one space.
- The second half of a split is the first later word that has the rest of the shapes. Any extra words between the halves are listed after the split.
- In a tie by word, the explanation with fewer splits that have words between their halves comes first. Where the model's words in the mistakes are counted, a join has two. What the mistakes would lose by letter is the whole cost of their letters' mistakes, even where a long word for a short one would lose more than the short one is worth.
- Where no rule breaks a tie, either explanation may be listed, but the same letters always get the same one.

### The gradebook
- A vowel confusion names only the marks that differ, and is the same confusion on any letter. Wrong dots and a wrong vowel on one letter are two confusions.
- Confusions that are equally common are listed in the order in which they were first made.
- A word to practise has its dots even if the level hides them.
- A gradebook tells students apart by the exact text that it's given, and counts a marking each time that it's recorded.
- Recording a hand-made mistake of vowels that lacks either letter is the caller's error, and may panic.
