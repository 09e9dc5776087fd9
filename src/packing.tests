import ./samples {
  dagger_alef, damma, fatha, hamza_above, hamza_below, shadda, small_meem, standard,
}

fn codes_of(text: Str) -> List<Code> { pack(standard, text).codes }

test "a letter and its marks are one code" {
  packed = pack(standard, "ب{fatha}ت{shadda}{damma} ا")
  expect packed.codes
    == [code_of(3, 0, 0b10), code_of(3, 1, 0b101), code_of(1, 0, 0), code_of(2, 0, 0)]
  expect packed.offsets == [0, 4, 10, 11]
  expect packed.unknown == [] and packed.overflows.is_empty()
}

test "these pack alike" {
  (a, b) = each(
    ("  ب \r\n\t ت\n", "ب ت"),
    ("\u{feff}بـــ{fatha}\u{200f}ت", "ب{fatha}ت"),
    ("ب{fatha}{fatha}", "ب{fatha}"),
    ("ب {fatha} ت", "ب{fatha} ت"),
    ("{fatha} بت", "ب{fatha}ت"),
    ("\u{fef7}{fatha}", "لأ{fatha}"),
    ("ا{fatha}{hamza_above}", "أ{fatha}"),
    ("ي{hamza_above}ا{hamza_below}ا\u{653}", "ئإآ"),
    (" \n", ""),
  )

  expect codes_of(a) == codes_of(b)
  expect pack(standard, a).unknown == []
}

test "an alias may stand for marks, with or without a letter" {
  lines = "shape ب\nmark a {fatha}\nmark w {shadda}\nsame 1 ب {fatha}\nsame 2 {shadda} {fatha}"
  packed = pack(Alphabet.parse(lines), "1ب2")
  expect packed.codes == [code_of(2, 0, 0b01), code_of(2, 0, 0b11)]
  expect packed.offsets == [0, 1] and packed.unknown == []
}

test "the order of marks leaves no trace, even if the table lacks some" (picks: List<u8>) {
  marks = [fatha, damma, shadda, hamza_above, hamza_below, dagger_alef, small_meem]
  typed = picks.map(pick => "{marks[Int(pick) % marks.size]}")
  base = each("ب", "ا", "x", "")
  a = pack(standard, "{base}{typed.join("")}د")
  b = pack(standard, "{base}{typed.sorted().join("")}د")
  expect a.codes == b.codes and a.overflows == b.overflows
}

test "what's missing from the table is kept and reported" {
  packed = pack(standard, "ه{dagger_alef}{fatha}x{damma}😀")
  expect packed.codes == [code_of(15, 0, 0b10), code_of(0, 0, 0b100), code_of(0, 0, 0)]
  expect packed.overflows.entry_list().map(entry => (entry.key, entry.value)) == [
    (0, Overflow { marks: ['\u{670}'] }),
    (1, Overflow { base: 'x' }),
    (2, Overflow { base: '😀' }),
  ]

  expect packed.unknown == [
    Unknown { char: '\u{670}', offset: 2 },
    Unknown { char: 'x', offset: 6 },
    Unknown { char: '😀', offset: 9 },
  ]
}

test "an unknown mark is reported even with no letter to sit on" {
  expect pack(standard, " {dagger_alef}").unknown == [Unknown { char: '\u{670}', offset: 1 }]
}

test "a letter of the table can be spelled with a base that the table lacks" {
  packed = pack(Alphabet.parse("shape ئ"), "ي{hamza_above}")
  expect packed.codes == [code_of(2, 0, 0)] and packed.unknown == []
}

test "a hamza that the table lists as a mark stays a mark" {
  packed = pack(Alphabet.parse("shape ا أ\nmark hamza {hamza_above}"), "ا{hamza_above}أ")
  expect packed.codes == [code_of(2, 0, 1), code_of(2, 1, 0)]
}

test "a hamza that spells none of the table's letters is kept and reported" {
  packed = pack(standard, "ى{hamza_above}ا{hamza_below}{hamza_above}")
  expect packed.codes == codes_of("ىأ")
  expect packed.unknown
    == [Unknown { char: '\u{654}', offset: 2 }, Unknown { char: '\u{655}', offset: 6 }]
}

test "a hamza on a tatweel isn't lost as a repeat of its letter's own" {
  packed = pack(standard, "ي{hamza_above}\u{640}{hamza_above}")
  expect packed.codes == codes_of("ي") and packed.unknown.map(unknown => unknown.offset) == [2, 6]
}

test "each character that a table lacks is reported, in any text" (text: Text) {
  alphabet = Alphabet.parse("shape 0 1\nmark quote '\nspace U+0020")
  var expected = List<Unknown>()
  for (offset, char) in unicode.char_indices(text) {
    if char is not '0' | '1' | '\'' | ' ' { expected.push(Unknown { char, offset }) }
  }

  expect pack(alphabet, text).unknown == expected
}

// Unicode's own NFC is the judge here, so this shares nothing with packing_rules.stet. A text has
// just one hamza or madda, since NFC would go by the order of two, which mustn't count.
test "a mark goes unreported just when Unicode makes it part of one of the table's letters" (
  picks: [u8; 4],
) {
  alphabet = Alphabet.parse(
    "shape ا أ إ آ\nshape ى ي ئ\nshape ؤ\nmark a {fatha}\nspace U+0020 U+00A0\n"
      + "ignore U+0640 U+200D {damma}"
  )

  keys = "اىيوx \u{a0}\u{640}\u{200d}{fatha}{damma}{dagger_alef}".char_list()
  others = picks.map(pick => "{keys[Int(pick) % keys.size]}")
  for mark in [hamza_above, hamza_below, '\u{653}'] {
    for at in 0..=others.size {
      text = others[..at].join("") + "{mark}" + others[at..].join("")
      composed = unicode.nfc(text)
      lacking = composed.chars.filter(char => alphabet.role(char) is :unknown)
      packed = pack(alphabet, text)
      expect packed.unknown.map(unknown => unknown.char).sorted() == lacking.sorted()
      expect packed.codes == pack(alphabet, composed).codes
    }
  }
}
