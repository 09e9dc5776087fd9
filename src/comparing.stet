// Compares the letters of an answer with those of the model, as one level sees them.

import ./codes { Code, Kind, classify, difference, matching_run, shape_bits, vowel_bits }
import ./levels { Scheme }
import ./packing { Packed }

// How many letters of each text have been passed.
pub data Point { model: Size, answer: Size }

// A letter's overflow, in a form that's quick to compare. Each set of marks has a number.
data Tag { base: Char? = none, marks: Size = 0 }

pub type Comparison {
  model: [Code],
  answer: [Code],
  pub readonly scheme: Scheme,
  // There's a tag for every letter of both texts, or none at all if neither has an overflow.
  model_tags: List<Tag> = [],
  answer_tags: List<Tag> = [],
}

pub fn Comparison.new(model: Packed, answer: Packed, scheme: Scheme) -> Comparison {
  var comparison = Comparison { model: model.codes, answer: answer.codes, scheme }
  if model.overflows.is_empty() and answer.overflows.is_empty() { return comparison }

  var numbers = Map<List<Char>, Size>()
  comparison.model_tags = tags_of(model, scheme, edit numbers)
  comparison.answer_tags = tags_of(answer, scheme, edit numbers)
  comparison
}

fn tags_of(packed: Packed, scheme: Scheme, edit numbers: Map<List<Char>, Size>) -> List<Tag> {
  var tags = List.filled(packed.codes.size, Tag {})
  for position, overflow in packed.overflows {
    tags[position].base = overflow.base
    if scheme.checks_unknown_marks and not overflow.marks.is_empty() {
      next_number = numbers.size + 1
      tags[position].marks = numbers.get_or_insert(overflow.marks, next_number)
    }
  }

  tags
}

pub fn Comparison.end(self) -> Point { Point { model: @model.size, answer: @answer.size } }

// Returns the mistake in writing the answer's next letter for the model's, if it is one.
pub inline fn Comparison.kind_at(self, at: Point) -> Kind? {
  var bits = difference(@model[at.model], @answer[at.answer], @scheme.mask)
  if not @model_tags.is_empty() {
    expected = @model_tags[at.model]
    written = @answer_tags[at.answer]
    if expected.base != written.base { bits |= shape_bits }
    if expected.marks != written.marks { bits |= vowel_bits }
  }

  classify(bits)
}

// Passes the letters that match, and stops at the first mistake or at a limit.
pub inline fn Comparison.slide(self, from: Point, limit: Point) -> Point {
  run = if @model_tags.is_empty() {
    matching_run(@model[from.model..limit.model], @answer[from.answer..limit.answer], @scheme.mask)
  } else {
    @tagged_run(from, min(limit.model - from.model, limit.answer - from.answer))
  }

  Point { model: from.model + run, answer: from.answer + run }
}

// Unknown characters all have one code, so a run of codes may go on far past where the tags first
// differ. Going a block at a time limits how much of that work is wasted.
fn Comparison.tagged_run(self, from: Point, most: Size) -> Size {
  block = 16
  for start in 0..most by block {
    model = from.model + start
    answer = from.answer + start
    size = min(block, most - start)
    run = matching_run(@model[model..model + size], @answer[answer..answer + size], @scheme.mask)
    for i in 0..run {
      if @model_tags[model + i] != @answer_tags[answer + i] { return start + i }
    }

    if run < size { return start + run }
  }

  most
}
