// Compares the letters of an answer with those of the model, as one level sees them.

import ./codes { Code, Kind, classify, difference, matching_run, shape_bits, vowel_bits }
import ./levels { Scheme }
import ./packing { Packed }
import ./rules { Seen, Texts, kind_between, place, seen, texts_of }

// How many letters of each text have been passed.
pub data Point { model: Size, answer: Size }

// A letter's overflow, in a form that's quick to compare. Each set of marks has a number.
data Tag { base: Char? = none, marks: Size = 0 }

pub type Comparison {
  model: [Code],
  answer: [Code],
  pub readonly scheme: Scheme,
  // There's a tag for every letter of both texts, or none at all if neither has an overflow.
  model_tags: List<Tag> = [],
  answer_tags: List<Tag> = [],
  // The letters that the codes and tags stand for. The claims below tie them together.
  pub readonly texts: ProofOnly<Texts>,
  // The number of each set of unknown marks in the tags.
  numbers: ProofOnly<Map<List<Char>, Size>>,
}
  claim @texts.scheme == @scheme and are_distinct(@numbers)
  claim @texts.model.size == @model.size and @texts.answer.size == @answer.size
  claim @model_tags.is_empty()
    or (@model_tags.size == @model.size and @answer_tags.size == @answer.size)
  claim every at, letter in @texts.model { has_code(letter, @model[at] & @scheme.mask) }
  claim every at, letter in @texts.answer { has_code(letter, @answer[at] & @scheme.mask) }
  claim every at, letter in @texts.model {
    has_tag(letter, @model_tags.get(at) else Tag {}, @numbers)
  }
  claim @model.is_empty() or every at, letter in @texts.answer {
    has_tag(letter, if @model_tags.is_empty() { Tag {} } else { @answer_tags[at] }, @numbers)
  }

spec fn has_code(letter: Seen, code: Code) -> Bool {
  letter.shape == codes.shape_of(code)
    and letter.dots == codes.dots_of(code)
    and letter.vowels == codes.vowels_of(code)
}

spec fn has_tag(letter: Seen, tag: Tag, numbers: Map<List<Char>, Size>) -> Bool {
  tag.base == letter.unknown_base
    and if letter.unknown_marks.is_empty() {
      tag.marks == 0
    } else {
      numbers.get(letter.unknown_marks) == tag.marks
    }
}

spec fn are_distinct(numbers: Map<List<Char>, Size>) -> Bool {
  every marks, number in numbers {
    1 <= number <= numbers.size
      and every other, other_number in numbers { other == marks or other_number != number }
  }
}

pub fn Comparison.new(model: Packed, answer: Packed, scheme: Scheme) -> Comparison {
  claim result.texts == texts_of(model, answer, scheme)

  var numbers = Map<List<Char>, Size>(), model_tags = List<Tag>(), answer_tags = List<Tag>()
  if not model.overflows.is_empty() or not answer.overflows.is_empty() {
    model_tags = tags_of(model, scheme, edit numbers)
    answer_tags = tags_of(answer, scheme, edit numbers)
  }

  Comparison {
    model: model.codes,
    answer: answer.codes,
    scheme,
    model_tags,
    answer_tags,
    texts: proof_only(texts_of(model, answer, scheme)),
    numbers: proof_only(numbers),
  }
}

fn tags_of(packed: Packed, scheme: Scheme, edit numbers: Map<List<Char>, Size>) -> List<Tag> {
  proved require are_distinct(numbers)

  claim are_distinct(numbers)
  claim every marks, number in old numbers { numbers.get(marks) == number }
  claim result.size == packed.codes.size
  claim every at, letter in seen(packed, scheme) { has_tag(letter, result[at], numbers) }

  var tags = List.filled(packed.codes.size, Tag {})
  for position, overflow in packed.overflows {
    invariant are_distinct(numbers)
    invariant every marks, number in old numbers { numbers.get(marks) == number }
    invariant every at, letter in seen(packed, scheme) {
      if _rest.has(at) { tags[at] == Tag {} } else { has_tag(letter, tags[at], numbers) }
    }

    tags[position].base = overflow.base
    if scheme.checks_unknown_marks and not overflow.marks.is_empty() {
      next_number = numbers.size + 1
      tags[position].marks = numbers.get_or_insert(overflow.marks, next_number)
    }
  }

  tags
}

pub fn Comparison.end(self) -> Point {
  claim place(result) == @texts.end()

  Point { model: @model.size, answer: @answer.size }
}

// Returns the mistake in writing the answer's next letter for the model's, if it is one.
pub inline fn Comparison.kind_at(self, at: Point) -> Kind? {
  claim result == kind_between(@texts.model[at.model], @texts.answer[at.answer])

  var bits = difference(@model[at.model], @answer[at.answer], @scheme.mask)
  if not @model_tags.is_empty() {
    expected = @model_tags[at.model]
    written = @answer_tags[at.answer]
    if expected.base != written.base { bits |= shape_bits }
    if expected.marks != written.marks { bits |= vowel_bits }
  }

  spec first = @texts.model[at.model]
  spec second = @texts.answer[at.answer]

  proof bits_name_the_kind(first, second, @model[at.model], @answer[at.answer], @scheme.mask, bits)
  classify(bits)
}

proof fn bits_name_the_kind(a: Seen, b: Seen, expected: Code, written: Code, mask: u16, bits: u16) {
  require has_code(a, expected & mask), has_code(b, written & mask)
  require bits
    == difference(expected, written, mask)
      | (if a.unknown_base != b.unknown_base { shape_bits } else { 0 })
      | (if a.unknown_marks != b.unknown_marks { vowel_bits } else { 0 })

  claim classify(bits) == kind_between(a, b)

  prove (bits & shape_bits != 0) == (a.shape != b.shape or a.unknown_base != b.unknown_base)
  prove (bits & codes.dots_bits != 0) == (a.dots != b.dots)
  prove (bits & vowel_bits != 0) == (a.vowels != b.vowels or a.unknown_marks != b.unknown_marks)
}

// Passes the letters that match, and stops at the first mistake or at a limit.
pub inline fn Comparison.slide(self, from: Point, limit: Point) -> Point {
  require from.model <= limit.model <= @model.size, from.answer <= limit.answer <= @answer.size

  claim @texts.agree(place(from), place(result)) and @texts.span(place(result), place(limit))
  claim result.model == limit.model
    or result.answer == limit.answer
    or @texts.model[result.model] != @texts.answer[result.answer]

  run = if @model_tags.is_empty() {
    matching_run(@model[from.model..limit.model], @answer[from.answer..limit.answer], @scheme.mask)
  } else {
    @tagged_run(from, min(limit.model - from.model, limit.answer - from.answer))
  }

  Point { model: from.model + run, answer: from.answer + run }
}

// Unknown characters all have one code, so a run of codes may go on far past where the tags first
// differ. Going a block at a time limits how much of that work is wasted.
fn Comparison.tagged_run(self, from: Point, most: Size) -> Size {
  proved require not @model_tags.is_empty()
  proved require from.model + most <= @model.size and from.answer + most <= @answer.size

  claim result <= most
  claim every i in 0..result {
    @texts.model[from.model + i] == @texts.answer[from.answer + i]
  }

  claim result == most or @texts.model[from.model + result] != @texts.answer[from.answer + result]

  block = 16
  for start in 0..most by block {
    model = from.model + start
    answer = from.answer + start
    size = min(block, most - start)
    run = matching_run(@model[model..model + size], @answer[answer..answer + size], @scheme.mask)
    for i in 0..run {
      if @model_tags[model + i] != @answer_tags[answer + i] { return start + i }
    }

    if run < size { return start + run }
  }

  most
}
