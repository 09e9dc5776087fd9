# imla

Marks Arabic dictation (إملاء). SPEC.md says what it's for, and NOTES.md has its rules.
