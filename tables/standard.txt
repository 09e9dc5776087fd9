# A table for Modern Standard Arabic. Copy it, and change what your institute marks differently.
# A character is written as itself, or by its number, as in U+0628.

# The letters on one line share a base shape. To mix them up is a mistake of dots.
shape ا أ إ آ ٱ
shape ب ت ث ن
shape ح ج خ
shape د ذ
shape ر ز
shape س ش
shape ص ض
shape ط ظ
shape ع غ
shape ف ق
shape ك
shape ل
shape م
shape ه ة
shape و ؤ
shape ى ي ئ
shape ء

# Each of these has a shape of its own, but is no part of a word.
punctuation . ، ؛ : ؟ ! " ( ) -

# The vowel marks, with the names that a level calls them by.
mark shadda   U+0651
mark fatha    U+064E
mark damma    U+064F
mark kasra    U+0650
mark sukun    U+0652
mark fathatan U+064B
mark dammatan U+064C
mark kasratan U+064D

# Any run of these is one space between words: space, tab, line ends and the no-break spaces.
space U+0020 U+0009 U+000A U+000D U+00A0 U+202F

# These are passed over: the tatweel, the direction marks, the joiners and the byte-order mark.
ignore U+0640 U+200E U+200F U+061C U+200C U+200D U+FEFF

# So are these invisible characters, which come with pasted text: the soft hyphen, the zero-width
# space and the word joiner, and then those that begin or end a run of text in one direction.
ignore U+00AD U+200B U+2060
ignore U+202A U+202B U+202C U+202D U+202E U+2066 U+2067 U+2068 U+2069

# The first character stands for the rest. Some keyboards type a lam and an alef as one character.
same U+FEFB U+0644 U+0627
same U+FEF7 U+0644 U+0623
same U+FEF9 U+0644 U+0625
same U+FEF5 U+0644 U+0622

# Angled and curly quotation marks stand for the straight one.
same U+00AB "
same U+00BB "
same U+201C "
same U+201D "

# The Latin comma, semicolon and question mark stand for the Arabic ones.
same , U+060C
same ; U+061B
same ? U+061F
