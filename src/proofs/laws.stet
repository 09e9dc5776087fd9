// Lemmas for the laws.

part of laws

spec fn are_mark_keys(alphabet: Alphabet, keys: [Char]) -> Bool {
  every key in keys { is_mark_key(alphabet, key) }
}

spec fn expanded(alphabet: Alphabet, chars: [Char]) -> [Char] {
  claim every key: Char {
    result.has(key) == any char in chars { alphabet.keys_of(char).has(key) }
  }

  char = chars.last() else return []
  expanded(alphabet, chars[..chars.size - 1]) + alphabet.keys_of(char)
}

proof fn keys_join(alphabet: Alphabet, start: Scan, a: [Char], b: [Char]) {
  claim start.after_keys(alphabet, a + b) == start.after_keys(alphabet, a).after_keys(alphabet, b)

  if b.size > 0 { keys_join(alphabet, start, a, b[..b.size - 1]) }
}

proof fn scan_goes_on(alphabet: Alphabet, unit: Unit, a: [Char], b: [Char]) {
  claim scan_of(alphabet, a + b, unit)
    == scan_of(alphabet, a, unit).after_keys(alphabet, expanded(alphabet, b))

  if b.last() is some(char) {
    scan_goes_on(alphabet, unit, a, b[..b.size - 1])
    keys_join(
      alphabet,
      scan_of(alphabet, a, unit),
      expanded(alphabet, b[..b.size - 1]),
      alphabet.keys_of(char),
    )
  }
}

proof fn two_marks_swap(alphabet: Alphabet, start: Scan, a: Char, b: Char) {
  require start.is_tidy(), is_mark_key(alphabet, a), is_mark_key(alphabet, b)

  claim start.after_key(alphabet, a).after_key(alphabet, b)
    == start.after_key(alphabet, b).after_key(alphabet, a)
  claim start.after_key(alphabet, a).after_key(alphabet, a) == start.after_key(alphabet, a)

  bits_swap(start.last.code, bit_of(alphabet, a), bit_of(alphabet, b))
  chars_swap(start.last.marks, a, b)
  chars_swap(start.last.loose, a, b)
}

proof fn chars_swap(marks: [Char], a: Char, b: Char) {
  require is_rising(marks)

  claim with_char(with_char(marks, a), b) == with_char(with_char(marks, b), a)
  claim with_char(with_char(marks, a), a) == with_char(marks, a)

  same_members_sorted(
    with_char(with_char(marks, a), b),
    with_char(with_char(marks, b), a),
    (x, y) => x < y,
  )
}

proof fn a_mark_moves(alphabet: Alphabet, start: Scan, keys: [Char], key: Char) {
  require start.is_tidy(), are_mark_keys(alphabet, keys), is_mark_key(alphabet, key)

  spec moved = start.after_keys(alphabet, keys).after_key(alphabet, key)

  claim moved == start.after_key(alphabet, key).after_keys(alphabet, keys)
  claim if keys.has(key) { moved == start.after_keys(alphabet, keys) }

  if keys.last() is some(last) {
    a_mark_moves(alphabet, start, keys[..keys.size - 1], key)
    two_marks_swap(alphabet, start.after_keys(alphabet, keys[..keys.size - 1]), last, key)
  }
}

proof fn runs_of_marks_swap(alphabet: Alphabet, start: Scan, a: [Char], b: [Char]) {
  require start.is_tidy(), are_mark_keys(alphabet, a), are_mark_keys(alphabet, b)

  spec both = start.after_keys(alphabet, a).after_keys(alphabet, b)

  claim both == start.after_keys(alphabet, b).after_keys(alphabet, a)
  claim if every key in b { a.has(key) } { both == start.after_keys(alphabet, a) }

  if b.last() is some(last) {
    runs_of_marks_swap(alphabet, start, a, b[..b.size - 1])
    a_mark_moves(alphabet, start.after_keys(alphabet, b[..b.size - 1]), a, last)
  }
}

proof fn retyping_scans_alike(
  alphabet: Alphabet,
  unit: Unit,
  before: [Char],
  a: [Char],
  b: [Char],
  after: [Char],
) {
  require every mark in a { is_mark(alphabet, mark) and b.has(mark) }
  require every mark in b { a.has(mark) }

  claim scan_of(alphabet, before + a + after, unit) == scan_of(alphabet, before + b + after, unit)

  runs_of_marks_swap(
    alphabet,
    scan_of(alphabet, before, unit),
    expanded(alphabet, a),
    expanded(alphabet, b),
  )
  runs_of_marks_swap(
    alphabet,
    scan_of(alphabet, before, unit),
    expanded(alphabet, b),
    expanded(alphabet, a),
  )

  // Both texts are read alike up to the end of the marks.
  scan_goes_on(alphabet, unit, before, a)
  scan_goes_on(alphabet, unit, before, b)

  // So they're read alike from there on.
  scan_goes_on(alphabet, unit, before + a, after)
  scan_goes_on(alphabet, unit, before + b, after)  // The same step, for the other text.
}

// Whether two scans differ at most in whether the next mark would be typed on its letter.
spec fn have_same_letters(a: Scan, b: Scan) -> Bool {
  a == Scan { ..b, is_on_letter: a.is_on_letter }
}

proof fn padding_adds_no_letter(alphabet: Alphabet, unit: Unit, before: [Char], added: [Char]) {
  require every char in added { alphabet.role(char) is :ignored }

  claim have_same_letters(scan_of(alphabet, before, unit), scan_of(alphabet, before + added, unit))

  if added.size > 0 {
    padding_adds_no_letter(alphabet, unit, before, added[..added.size - 1])
  }
}

proof fn scans_meet(alphabet: Alphabet, a: Scan, b: Scan, keys: [Char]) {
  require have_same_letters(a, b)
  require every key in keys { alphabet.role(key) is :letter(_) | :mark(_) }

  claim have_same_letters(a.after_keys(alphabet, keys), b.after_keys(alphabet, keys))
  claim are_mark_keys(alphabet, keys)
    or a.after_keys(alphabet, keys) == b.after_keys(alphabet, keys)

  if keys.size > 0 { scans_meet(alphabet, a, b, keys[..keys.size - 1]) }
}

proof fn padding_scans_alike(
  alphabet: Alphabet,
  unit: Unit,
  before: [Char],
  added: [Char],
  after: [Char],
) {
  require every char in added { alphabet.role(char) is :ignored }
  require after.is_empty() or not (is_mark(alphabet, after[0]) or is_combining(after[0]))

  spec plain = scan_of(alphabet, before + after, unit)
  spec padded = scan_of(alphabet, before + added + after, unit)

  claim have_same_letters(plain, padded) and (after.is_empty() or plain == padded)

  padding_adds_no_letter(alphabet, unit, before, added)
  if after.size > 1 {
    padding_scans_alike(alphabet, unit, before, added, after[..after.size - 1])
  } else if after.size == 1 and alphabet.role(after[0]) is :alias {
    scans_meet(
      alphabet,
      scan_of(alphabet, before, unit),
      scan_of(alphabet, before + added, unit),
      alphabet.keys_of(after[0]),
    )
  }
}

spec fn has_kept(scan: Scan, position: Int, char: Char) -> Bool {
  0 <= position <= scan.earlier.size
    and scan.draft(position).holds(char)
    and (scan.has_letter or (is_combining(char) and scan.earlier.is_empty()))
}

proof fn keys_drop_nothing(
  alphabet: Alphabet,
  start: Scan,
  keys: [Char],
  position: Int,
  char: Char,
) {
  require has_kept(start, position, char)

  claim has_kept(start.after_keys(alphabet, keys), position, char)

  if keys.size > 0 {
    keys_drop_nothing(alphabet, start, keys[..keys.size - 1], position, char)
  }
}

proof fn outsider_is_listed(alphabet: Alphabet, chars: [Char], at: Int) {
  require 0 <= at < chars.size and alphabet.role(chars[at]) is :unknown

  spec position = scan_of(alphabet, chars[..at + 1], :letter).earlier.size

  claim outsiders(alphabet, chars)
    .has(Outsider { char: chars[at], offset: byte_count(chars[..at]), position })
  claim has_kept(scan_of(alphabet, chars, :letter), position, chars[at])

  before = chars[..chars.size - 1]
  if at < before.size {
    outsider_is_listed(alphabet, before, at)
    keys_drop_nothing(
      alphabet,
      scan_of(alphabet, before, :letter),
      alphabet.keys_of(chars[before.size]),
      position,
      chars[at],
    )
  }
}

proof fn composing_keeps_the_rest(alphabet: Alphabet, glyph: Glyph, char: Char) {
  require glyph.holds(char)

  claim glyph.composed(alphabet).holds(char) or helps_spell(alphabet, glyph, char)
}

proof fn held_is_reported(glyphs: [Glyph], all: [Outsider], one: Outsider) {
  require all.has(one)

  claim if glyphs.get(one.position)?.holds(one.char) else true {
    reported(glyphs, all).has((one.char, one.offset))
  }
}

spec fn bit_of(alphabet: Alphabet, key: Char) -> u16 {
  if alphabet.role(key) is :mark(bit) { u16(bit) } else { 0 }
}

proof fn bits_swap(code: u16, a: u16, b: u16) {
  claim (code | a) | b == (code | b) | a and (code | a) | a == code | a
}

proof fn alike_is_seen_alike(
  alphabet: Alphabet,
  level: Level,
  scheme: Scheme,
  a: Packed,
  b: Packed,
) {
  require Scheme(level, alphabet) returns made and made == scheme
  require a.codes.size == b.codes.size
  require every at in 0..a.codes.size { look_alike(alphabet, level, a.glyph(at), b.glyph(at)) }

  claim seen(a, scheme) == seen(b, scheme)

  prove every at in 0..a.codes.size { seen_at(a, scheme, at) == seen_at(b, scheme, at) } by {
    masked_alike(a.codes[at], b.codes[at], scheme.mask)
  }
}

proof fn masked_alike(a: u16, b: u16, mask: u16) {
  require shape_of(a) == shape_of(b), mask & codes.dots_bits == 0 or dots_of(a) == dots_of(b)
  require every at in 0..8 {
    not has_bit(vowels_of(mask), at) or has_bit(vowels_of(a), at) == has_bit(vowels_of(b), at)
  }

  claim a & mask == b & mask
}

// Whether some letters are what a level sees of some glyphs.
spec fn are_seen(scheme: Scheme, glyphs: [Glyph], letters: [Seen]) -> Bool {
  letters.size == glyphs.size
    and every at, glyph in glyphs { letters[at] == seen_glyph(scheme, glyph) }
}

proof fn places_count_alike(
  alphabet: Alphabet,
  scheme: Scheme,
  seat: Seat,
  a: [Glyph],
  b: [Glyph],
  first: [Seen],
  second: [Seen],
) {
  require scheme.accepts_either_fathatan, differ_in_place(alphabet, a, b)
  require are_seen(scheme, a, first), are_seen(scheme, b, second)

  claim counted(alphabet, scheme, seat, first) == counted(alphabet, scheme, seat, second)

  // The texts have the same letters, so their words end in the same alefs.
  prove every at in 0..a.size {
    first[at].shape == shape_of(a[at].code)
      and second[at].shape == first[at].shape
      and second[at].dots == first[at].dots
  }

  prove every at in 0..a.size + 1 {
    has_last_alef_at(alphabet, scheme, first, at) == has_last_alef_at(alphabet, scheme, second, at)
  }

  prove every at in 0..a.size + 1 {
    if ends_in_alef(alphabet, a, at) { has_last_alef_at(alphabet, scheme, first, at) }
  }

  prove every at in 0..a.size {
    counted_at(alphabet, scheme, seat, first, at) == counted_at(alphabet, scheme, seat, second, at)
  } by {
    if ends_in_alef(alphabet, a, at) or ends_in_alef(alphabet, a, at + 1) {
      alef = if ends_in_alef(alphabet, a, at) { at } else { at + 1 }
      from = if seat is :before_alef { alef } else { alef - 1 }
      to = if seat is :before_alef { alef - 1 } else { alef }
      pairs_count_alike(
        a[to].code,
        a[from].code,
        b[to].code,
        b[from].code,
        scheme.mask,
        fathatan_bit(alphabet),
      )
      a_pair_is_counted(alphabet, scheme, seat, first, from, to)
      a_pair_is_counted(alphabet, scheme, seat, second, from, to)
    } else {
      prove first[at] == second[at]
      prove moved_from(alphabet, scheme, seat, first, source_for(seat, at))
        == moved_from(alphabet, scheme, seat, second, source_for(seat, at))
    }
  }
}

// At the end of a word, a fathatan leaves one of the two letters, and arrives at the other.
proof fn a_pair_is_counted(
  alphabet: Alphabet,
  scheme: Scheme,
  seat: Seat,
  letters: [Seen],
  from: Int,
  to: Int,
) {
  require scheme.accepts_either_fathatan and from == source_for(seat, to)
  require has_last_alef_at(alphabet, scheme, letters, max(from, to))

  spec moved = letters[from].vowels & fathatan_bit(alphabet)

  claim counted_at(alphabet, scheme, seat, letters, from).vowels == letters[from].vowels & ~moved
  claim counted_at(alphabet, scheme, seat, letters, to).vowels == letters[to].vowels | moved

  prove moved_from(alphabet, scheme, seat, letters, from) == moved
}

// The codes are those of a word's last two letters, in each of two texts. The fathatan moves from
// the second of each pair to the first.
proof fn pairs_count_alike(a: u16, a_from: u16, b: u16, b_from: u16, mask: u16, bit: u8) {
  require a | u16(bit) == b | u16(bit), a_from | u16(bit) == b_from | u16(bit)
  require (a | a_from) & u16(bit) == (b | b_from) & u16(bit)

  spec in_a = vowels_of(a_from & mask) & bit
  spec in_b = vowels_of(b_from & mask) & bit

  claim vowels_of(a & mask) | in_a == vowels_of(b & mask) | in_b
  claim vowels_of(a_from & mask) & ~in_a == vowels_of(b_from & mask) & ~in_b
}

proof fn fathatan_stays_near(
  alphabet: Alphabet,
  scheme: Scheme,
  seat: Seat,
  a: [Seen],
  b: [Seen],
  at: Int,
) {
  claim if has_fathatan(alphabet, a, at)
      and counted(alphabet, scheme, seat, a) == counted(alphabet, scheme, seat, b) {
    has_fathatan(alphabet, b, at - 1)
      or has_fathatan(alphabet, b, at)
      or has_fathatan(alphabet, b, at + 1)
  }

  if has_fathatan(alphabet, a, at)
      and counted(alphabet, scheme, seat, a) == counted(alphabet, scheme, seat, b) {
    beside = if seat is :before_alef { at - 1 } else { at + 1 }
    place = if moved_from(alphabet, scheme, seat, a, at) != 0 { beside } else { at }
    prove counted_at(alphabet, scheme, seat, a, place)
      == counted_at(alphabet, scheme, seat, b, place)
    prove counted_at(alphabet, scheme, seat, a, place).vowels & fathatan_bit(alphabet) != 0
  }
}

proof fn one_word_in_a_reading(
  alphabet: Alphabet,
  seat: Seat,
  a: Texts,
  b: Texts,
  change: WordChange,
) {
  require a.model == b.model and a.scheme == b.scheme
  require change.turns(words_of(alphabet, a.answer), words_of(alphabet, b.answer))

  spec before = word_reading_of(alphabet, seat, a)
  spec after = word_reading_of(alphabet, seat, b)

  claim after.least_cost(origin()) <= before.least_cost(origin()) + before.gap()
  claim before.model.size == words_of(alphabet, a.model).size and after.model == before.model

  words_are_counted_apart(alphabet, a.scheme, seat, a.model)
  words_are_counted_apart(alphabet, a.scheme, seat, a.answer)
  words_are_counted_apart(alphabet, a.scheme, seat, b.answer)
  prove change.turns(before.answer, after.answer)
  one_change_costs_at_most_one(before, after, change, origin())
}

// Whether two schemes differ at most in whether they accept either fathatan.
spec fn charge_alike(a: Scheme, b: Scheme) -> Bool {
  a == Scheme { ..b, accepts_either_fathatan: a.accepts_either_fathatan }
}

proof fn levels_charge_alike(alphabet: Alphabet, level: Level, on: Scheme, off: Scheme) {
  require Scheme(level, alphabet) returns made and made == on
  require Scheme(Level { ..level, accepts_either_fathatan: false }, alphabet) returns made
    and made == off

  claim charge_alike(on, off) and not off.accepts_either_fathatan
}

proof fn letters_cost_alike(a: Texts, b: Texts, from: Place) {
  require a.model == b.model and a.answer == b.answer and charge_alike(a.scheme, b.scheme)
  decreases max(a.model.size - from.model, 0) + max(a.answer.size - from.answer, 0)

  claim a.least_cost(from, a.end()) == b.least_cost(from, a.end())

  if from.model < a.model.size { letters_cost_alike(a, b, from.moved(1, 0)) }
  if from.answer < a.answer.size { letters_cost_alike(a, b, from.moved(0, 1)) }
  if from.model < a.model.size and from.answer < a.answer.size {
    letters_cost_alike(a, b, from.moved(1, 1))
  }
}

proof fn words_cost_no_more(a: WordTexts, b: WordTexts, from: Place) {
  require a.model == b.model and a.answer == b.answer and charge_alike(a.scheme, b.scheme)
  require a.have(from)
  decreases a.words_left(from)

  claim a.least_cost(from) <= b.least_cost(from)

  if from != a.end() {
    to = best_step(b, from)

    // The best step under one scheme is a step of the same cost under the other.
    no_step_is_cheaper(a, from, to)
    words_cost_no_more(a, b, to)
  }
}

proof fn nothing_moves(alphabet: Alphabet, scheme: Scheme, seat: Seat, letters: [Seen]) {
  require keeps_to(alphabet, scheme, seat, letters)

  claim counted(alphabet, scheme, seat, letters) == letters

  prove every at: Int { moved_from(alphabet, scheme, seat, letters, at) == 0 }
}

// The reading in which the texts' fathatans are already where they count is the texts as typed.
proof fn one_reading_is_as_typed(alphabet: Alphabet, seat: Seat, on: Texts, off: Texts) {
  require on.model == off.model and on.answer == off.answer
  require charge_alike(on.scheme, off.scheme) and not off.scheme.accepts_either_fathatan

  claim if keeps_to(alphabet, on.scheme, seat, on.model)
      and keeps_to(alphabet, on.scheme, seat, on.answer) {
    cheaper = cheaper_reading(alphabet, on)
    cheaper.least_cost(origin(), cheaper.end()) <= off.least_cost(origin(), off.end())
      and cheaper_word_reading(alphabet, on).score() >= cheaper_word_reading(alphabet, off).score()
  }

  if keeps_to(alphabet, on.scheme, seat, on.model)
      and keeps_to(alphabet, on.scheme, seat, on.answer) {
    nothing_moves(alphabet, on.scheme, seat, on.model)
    nothing_moves(alphabet, on.scheme, seat, on.answer)
    letters_cost_alike(on, off, origin())
    words_are_counted_apart(alphabet, on.scheme, :before_alef, on.model)
    words_are_counted_apart(alphabet, on.scheme, :on_alef, on.model)
    words_cost_no_more(
      word_reading_of(alphabet, seat, on),
      word_reading_of(alphabet, seat, off),
      origin(),
    )
  }
}
