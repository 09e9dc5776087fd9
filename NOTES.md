# Notes

## Open questions
- **What does a character that's missing from the table cost?** SPEC.md only says that it's kept and reported. Here it's compared as itself, so it's free if both texts have it in the same place. Otherwise it costs a letter, or a vowel if it's a combining mark.
- **Is a hamza a dot?** SPEC.md names three fields, and none for the hamza or the madda. The table decides. The standard one puts ا أ إ آ on one shape, so mixing them up is a mistake of dots.
- **What scale are marks on?** SPEC.md gives none. Here each letter and space of the model is worth the cost of one letter, so a blank answer scores 0. A caller can scale that to any total.
- **"Four letters per word"** is read as four 16-bit letters in a 64-bit machine word.

## Rules that must always hold
1. The order in which I typed the marks on a letter never changes my score.
2. A difference that my level hides costs me nothing.
3. A character that's missing from the teacher's table is kept and reported, never silently dropped.
4. I get full marks only if I made no mistake that my level shows, and each mistake is called what it is: shape, dots or vowels.
5. I'm charged for the cheapest way to explain my answer, so one slip doesn't spoil the letters after it, and trying a letter never costs more than leaving it out.
6. My confusions count my own mistakes, all of them, and nobody else's.
