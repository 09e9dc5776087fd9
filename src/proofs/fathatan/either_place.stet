// Lemmas that show that the fathatan's place doesn't count, but that leaving it out does.

part of laws

proof fn places_count_alike(
  alphabet: Alphabet,
  scheme: Scheme,
  seat: Seat,
  a: [Glyph],
  b: [Glyph],
  first: [Seen],
  second: [Seen],
) {
  require scheme.accepts_either_fathatan, differ_in_place(alphabet, a, b)
  require are_seen(scheme, a, first), are_seen(scheme, b, second)

  claim counted(alphabet, scheme, seat, first) == counted(alphabet, scheme, seat, second)

  // The texts have the same letters, so their words end in the same alefs.
  prove every at in 0..a.size {
    first[at].shape == shape_of(a[at].code)
      and second[at].shape == first[at].shape
      and second[at].dots == first[at].dots
  }

  prove every at in 0..a.size + 1 {
    has_last_alef_at(alphabet, scheme, first, at) == has_last_alef_at(alphabet, scheme, second, at)
  }

  prove every at in 0..a.size + 1 {
    if ends_in_alef(alphabet, a, at) { has_last_alef_at(alphabet, scheme, first, at) }
  }

  prove every at in 0..a.size {
    counted_at(alphabet, scheme, seat, first, at) == counted_at(alphabet, scheme, seat, second, at)
  } by {
    if ends_in_alef(alphabet, a, at) or ends_in_alef(alphabet, a, at + 1) {
      alef = if ends_in_alef(alphabet, a, at) { at } else { at + 1 }
      from = if seat is :before_alef { alef } else { alef - 1 }
      to = if seat is :before_alef { alef - 1 } else { alef }
      pairs_count_alike(
        a[to].code,
        a[from].code,
        b[to].code,
        b[from].code,
        scheme.mask,
        fathatan_bit(alphabet),
      )
      a_pair_is_counted(alphabet, scheme, seat, first, from, to)
      a_pair_is_counted(alphabet, scheme, seat, second, from, to)
    } else {
      prove first[at] == second[at]
      prove moved_from(alphabet, scheme, seat, first, source_for(seat, at))
        == moved_from(alphabet, scheme, seat, second, source_for(seat, at))
    }
  }
}

// At the end of a word, a fathatan leaves one of the two letters, and arrives at the other.
proof fn a_pair_is_counted(
  alphabet: Alphabet,
  scheme: Scheme,
  seat: Seat,
  letters: [Seen],
  from: Int,
  to: Int,
) {
  require scheme.accepts_either_fathatan and from == source_for(seat, to)
  require has_last_alef_at(alphabet, scheme, letters, max(from, to))

  spec moved = letters[from].vowels & fathatan_bit(alphabet)

  claim counted_at(alphabet, scheme, seat, letters, from).vowels == letters[from].vowels & ~moved
  claim counted_at(alphabet, scheme, seat, letters, to).vowels == letters[to].vowels | moved

  prove moved_from(alphabet, scheme, seat, letters, from) == moved
}

// The codes are those of a word's last two letters, in each of two texts. The fathatan moves from
// the second of each pair to the first.
proof fn pairs_count_alike(a: u16, a_from: u16, b: u16, b_from: u16, mask: u16, bit: u8) {
  require a | u16(bit) == b | u16(bit), a_from | u16(bit) == b_from | u16(bit)
  require (a | a_from) & u16(bit) == (b | b_from) & u16(bit)

  spec in_a = vowels_of(a_from & mask) & bit
  spec in_b = vowels_of(b_from & mask) & bit

  claim vowels_of(a & mask) | in_a == vowels_of(b & mask) | in_b
  claim vowels_of(a_from & mask) & ~in_a == vowels_of(b_from & mask) & ~in_b
}

proof fn fathatan_stays_near(
  alphabet: Alphabet,
  scheme: Scheme,
  seat: Seat,
  a: [Seen],
  b: [Seen],
  at: Int,
) {
  claim if has_fathatan(alphabet, a, at)
      and counted(alphabet, scheme, seat, a) == counted(alphabet, scheme, seat, b) {
    has_fathatan(alphabet, b, at - 1)
      or has_fathatan(alphabet, b, at)
      or has_fathatan(alphabet, b, at + 1)
  }

  if has_fathatan(alphabet, a, at)
      and counted(alphabet, scheme, seat, a) == counted(alphabet, scheme, seat, b) {
    beside = if seat is :before_alef { at - 1 } else { at + 1 }
    place = if moved_from(alphabet, scheme, seat, a, at) != 0 { beside } else { at }
    prove counted_at(alphabet, scheme, seat, a, place)
      == counted_at(alphabet, scheme, seat, b, place)
    prove counted_at(alphabet, scheme, seat, a, place).vowels & fathatan_bit(alphabet) != 0
  }
}
