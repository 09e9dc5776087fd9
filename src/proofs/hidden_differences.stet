// Lemmas about what a level sees of a letter, and what it hides.

part of laws

// What a level sees of a glyph.
spec fn seen_glyph(scheme: Scheme, glyph: Glyph) -> Seen {
  Seen {
    shape: shape_of(glyph.code & scheme.mask),
    dots: dots_of(glyph.code & scheme.mask),
    vowels: vowels_of(glyph.code & scheme.mask),
    unknown_base: glyph.base,
    unknown_marks: if scheme.checks_unknown_marks { glyph.marks } else { [] },
  }
}

// Whether some letters are what a level sees of some glyphs.
spec fn are_seen(scheme: Scheme, glyphs: [Glyph], letters: [Seen]) -> Bool {
  letters.size == glyphs.size
    and every at, glyph in glyphs { letters[at] == seen_glyph(scheme, glyph) }
}

proof fn alike_is_seen_alike(
  alphabet: Alphabet,
  level: Level,
  scheme: Scheme,
  a: Packed,
  b: Packed,
) {
  require Scheme(level, alphabet) returns made and made == scheme
  require a.codes.size == b.codes.size
  require every at in 0..a.codes.size { look_alike(alphabet, level, a.glyph(at), b.glyph(at)) }

  claim seen(a, scheme) == seen(b, scheme)

  prove every at in 0..a.codes.size { seen_at(a, scheme, at) == seen_at(b, scheme, at) } by {
    masked_alike(a.codes[at], b.codes[at], scheme.mask)
  }
}

proof fn masked_alike(a: u16, b: u16, mask: u16) {
  require shape_of(a) == shape_of(b), mask & codes.dots_bits == 0 or dots_of(a) == dots_of(b)
  require every at in 0..8 {
    not has_bit(vowels_of(mask), at) or has_bit(vowels_of(a), at) == has_bit(vowels_of(b), at)
  }

  claim a & mask == b & mask
}
