// Lemmas that show that `move_fathatans` puts each fathatan where the rules say that it counts.

part of fathatan

spec fn code_with_moves(code: Code, lost: u8, gained: u8) -> Code {
  (code & ~u16(lost)) | u16(gained)
}

// What has moved from a letter, once the alefs before `done` have been dealt with.
spec fn moved_so_far(
  alphabet: Alphabet,
  scheme: Scheme,
  seat: Seat,
  typed: Packed,
  done: Int,
  at: Int,
) -> u8 {
  if alef_for(seat, at) < done {
    moved_from(alphabet, scheme, seat, seen(typed, scheme), at)
  } else {
    0
  }
}

spec fn are_moved_up_to(
  alphabet: Alphabet,
  scheme: Scheme,
  seat: Seat,
  typed: Packed,
  now: [Code],
  done: Int,
) -> Bool {
  now.size == typed.codes.size and every at, code in now {
    code == code_with_moves(
      typed.codes[at],
      moved_so_far(alphabet, scheme, seat, typed, done, at),
      moved_so_far(alphabet, scheme, seat, typed, done, source_for(seat, at)),
    )
  }
}

// Moving a code's marks makes just the same change to the letter that a level sees.
proof fn moves_are_seen(
  alphabet: Alphabet,
  scheme: Scheme,
  seat: Seat,
  typed: Packed,
  now: [Code],
  done: Int,
) {
  require are_moved_up_to(alphabet, scheme, seat, typed, now, done)

  claim every at, letter in seen(typed, scheme) {
    shape_of(now[at]) == letter.shape
      and dots_of(now[at]) == dots_of(typed.codes[at])
      and shape_of(typed.codes[at]) == letter.shape
      and shape_of(now[at] & scheme.mask) == letter.shape
      and dots_of(now[at] & scheme.mask) == letter.dots
      and vowels_of(now[at] & scheme.mask)
        == (letter.vowels & ~moved_so_far(alphabet, scheme, seat, typed, done, at))
          | moved_so_far(alphabet, scheme, seat, typed, done, source_for(seat, at))
  } by {
    moves_pass_the_mask(
      typed.codes[at],
      scheme.mask,
      moved_so_far(alphabet, scheme, seat, typed, done, at),
      moved_so_far(alphabet, scheme, seat, typed, done, source_for(seat, at)),
    )
  }
}

proof fn moves_pass_the_mask(code: Code, mask: u16, lost: u8, gained: u8) {
  require mask & shape_bits == shape_bits, gained & vowels_of(mask) == gained

  spec before = code & mask
  spec after = code_with_moves(code, lost, gained) & mask

  claim shape_of(code_with_moves(code, lost, gained)) == shape_of(before)
  claim dots_of(code_with_moves(code, lost, gained)) == dots_of(code)
    and shape_of(code) == shape_of(before)
  claim shape_of(after) == shape_of(before) and dots_of(after) == dots_of(before)
  claim vowels_of(after) == (vowels_of(before) & ~lost) | gained
}
