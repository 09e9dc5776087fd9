test "the layout, worked by hand" {
  expect code_of(3, 2, 0b1000_0001) == 0b00011_010_10000001
  expect code_of(31, 7, 255) == 0xffff
}

test "a mask reveals the kind of mistake" {
  letter = code_of(3, 1, 1)
  expect classify(difference(letter, letter, 0xffff)) is none
  expect classify(difference(letter, code_of(3, 1, 2), 0xffff)) == :vowels
  expect classify(difference(letter, code_of(3, 2, 1), 0xffff)) == :dots
  expect classify(difference(letter, code_of(3, 2, 2), 0xffff)) == :dots_and_vowels
  expect classify(difference(letter, code_of(4, 2, 2), 0xffff)) == :shape
  expect classify(difference(letter, code_of(3, 2, 2), shape_bits | dots_bits)) == :dots
  expect classify(difference(letter, code_of(3, 2, 2), shape_bits)) is none
}

test "a run ends at the first bit that shows, in any lane of a word or in the tail" {
  model = List.filled_by(11, i => u16(i * 5003))
  for at in 0..model.size {
    for bit in 0..16 {
      flipped = u16(1) << bit
      var answer = copy model
      answer[at] ^= flipped
      expect matching_run(model, answer, 0xffff) == at
      expect matching_run(model, answer, ~flipped) == model.size
    }

    expect matching_run(model[..at], model, 0xffff) == at
    expect matching_run(model, model[..at], 0xffff) == at
  }
}
