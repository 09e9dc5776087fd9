# Notes

## Open questions
- **What does a character that's missing from the table cost?** SPEC.md only says that it's kept and reported. Here it's compared as itself, so it's free if both texts have it in the same place. Otherwise it costs a letter, or a vowel if it's a combining mark.
- **Is a hamza a dot?** SPEC.md names three fields, and none for the hamza or the madda. The table decides. The standard one puts ا أ إ آ on one shape, so mixing them up is a mistake of dots.
- **What if a table lists the combining hamza or madda as a `mark`, and also has أ or آ as letters?** Here the mark then stays a mark, so that a level can hide it, and ا with that mark differs from the one-character letter. To make them alike, the table can have `same أ ا U+0654` in place of the letter. Without that, nothing warns of the difference.
- **Should every Unicode spelling of a letter count alike?** Here these don't, though each is reported as unknown:
  - With both a hamza and a madda, as in the Quran's الأٓخر, ا and the two marks read as آ with a hamza. Against the one-character أ with a madda, that costs 3, or 2 with vowels hidden. To make them alike in any order, a hidden mark would have to change أ into آ, or the reverse.
  - ى with a hamza looks like ئ, but costs 3, or 1 with dots hidden.
  - With `same أ ا` in the table, ا with a combining hamza still costs 1. `ignore U+0654` makes it free.
- **Is a hamza on a tatweel a letter?** The Quran writes شيئا as شيـٔا. Here that hamza is an unknown mark on the ي, so it's reported, and the usual spelling has an extra letter. It could instead be read as ء or ئ.
- **May a mark sit on either of two letters?** Here it may not. A fathatan on the alef (كتاباً for كتابًا) is two vowel mistakes, and so is a lam's mark that's typed after the one-character ﻻ, since it goes on the alef. Nothing warns of either.
- **Should the standard table pass over more invisible characters?** Pasted text can have U+200B, U+202A to U+202E or U+2066 to U+2069. Here each is reported, and costs a letter.
- **What scale are marks on?** SPEC.md gives none. Here each letter and space of the model is worth the cost of one letter, so a blank answer scores 0. A caller can scale that to any total.
- **"Four letters per word"** is read as four 16-bit letters in a 64-bit machine word.

## Rules that must always hold
1. The order in which I typed the marks on a letter never changes my score.
2. A difference that my level hides costs me nothing.
3. A character that's missing from the teacher's table is kept and reported, never silently dropped.
4. I get full marks only if I made no mistake that my level shows, and each mistake is called what it is: shape, dots or vowels.
5. I'm charged for the cheapest way to explain my answer, so one slip doesn't spoil the letters after it, and trying a letter never costs more than leaving it out.
6. My confusions count my own mistakes, all of them, and nobody else's.

## Other rules
- A mark that's typed twice on a letter counts once. Two different vowels on one letter are both kept.
- A mark that's typed after a space goes on the letter before it, and one at the very start goes on the first letter. A text with only marks is blank.
- A letter and a combining mark that the table lacks, such as a hamza or a madda, are read as the table's letter that Unicode makes of them, if only other marks come between them. Neither is then reported as unknown. If two marks could do that, the one with the lower number does.
- A hamza that makes none of the table's letters, as on ى, is an unknown mark. So is one that's typed on a tatweel, after a space or before the first letter, even if it's also typed on its letter.
- A combining mark that's missing from the table is hidden at any level that lists its marks with `only`. It's still reported.
- A letter of the wrong shape is one mistake, whatever its dots and vowels are.
- A space before a punctuation mark counts like any other.
- A table with no entries is accepted, and every character is then unknown.
- A model with no letters is refused, and so is a level that names a mark that the table lacks.
- If two explanations cost the same, either may be listed, but the same letters always get the same one.
- A scaled score rounds down.
- A vowel confusion names only the marks that differ, and is the same confusion on any letter. Wrong dots and a wrong vowel on one letter are two confusions.
- Confusions that are equally common are listed in the order in which they were first made.
- A gradebook tells students apart by the exact text that it's given, and counts a marking each time that it's recorded. It panics on a hand-made mistake of vowels that lacks either letter.
