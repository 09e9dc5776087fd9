// The rules of marking, in the terms that the claims use. A program doesn't call any of this.

import ./aligning { Edit }
import ./codes { Kind, Shape, dots_of, shape_of, vowels_of }
import ./comparing { Point }
import ./levels { Scheme }
import ./packing { Packed }

// A letter as one level sees it. Whatever the level hides is left out.
pub spec data Seen {
  shape: Shape,
  dots: Int,
  vowels: u8,
  unknown_base: Char?,
  unknown_marks: List<Char>,
}

pub spec fn seen_at(packed: Packed, scheme: Scheme, at: Int) -> Seen {
  require 0 <= at < packed.codes.size

  code = packed.codes[at] & scheme.mask
  Seen {
    shape: shape_of(code),
    dots: dots_of(code),
    vowels: vowels_of(code),
    unknown_base: packed.unknown_base(at),
    unknown_marks: if scheme.checks_unknown_marks { packed.unknown_marks(at) } else { [] },
  }
}

pub spec fn seen(packed: Packed, scheme: Scheme) -> [Seen] {
  opaque

  claim result.size == packed.codes.size
  claim every at in 0..result.size { result[at] == seen_at(packed, scheme, at) }

  range_list(0, packed.codes.size).map(at => seen_at(packed, scheme, at))
}

// What a teacher calls it when one letter is written for another.
pub spec fn kind_between(expected: Seen, written: Seen) -> Kind? {
  opaque

  claim (result is none) == (expected == written)
  claim result is not some(:missing | :extra)

  if expected.shape != written.shape or expected.unknown_base != written.unknown_base {
    return :shape
  }

  wrong_dots = expected.dots != written.dots
  if expected.vowels != written.vowels or expected.unknown_marks != written.unknown_marks {
    return if wrong_dots { :dots_and_vowels } else { :vowels }
  }

  if wrong_dots { :dots } else { none }
}

// A model and an answer, as one level sees them.
pub spec data Texts { model: List<Seen>, answer: List<Seen>, scheme: Scheme }

pub spec fn texts_of(model: Packed, answer: Packed, scheme: Scheme) -> Texts {
  Texts { model: seen(model, scheme), answer: seen(answer, scheme), scheme }
}

// A Point, with no limit on its numbers.
pub spec data Place { model: Int, answer: Int }

pub spec fn place(point: Point) -> Place { Place { model: point.model, answer: point.answer } }

pub spec fn origin() -> Place { Place { model: 0, answer: 0 } }

pub spec fn Texts.end(self) -> Place { Place { model: @model.size, answer: @answer.size } }

// Whether two places are in the texts, and in order.
pub spec fn Texts.span(self, from: Place, to: Place) -> Bool {
  0 <= from.model <= to.model <= @model.size and 0 <= from.answer <= to.answer <= @answer.size
}

// Whether the texts have the same letters between two places.
pub spec fn Texts.agree(self, from: Place, to: Place) -> Bool {
  @span(from, to)
    and to.model - from.model == to.answer - from.answer
    and every at in from.model..to.model { @model[at] == @answer[at - from.model + from.answer] }
}

pub spec fn after(found: Edit) -> Place {
  Place {
    model: found.at.model + (if found.kind is :extra { 0 } else { 1 }),
    answer: found.at.answer + (if found.kind is :missing { 0 } else { 1 }),
  }
}

// Whether an edit's letters are there, and differ in the way that it says.
pub spec fn Texts.have(self, found: Edit) -> Bool {
  @span(place(found.at), after(found))
    and (found.kind is :missing | :extra
      or kind_between(@model[found.at.model], @answer[found.at.answer]) == found.kind)
}

// Whether the edits are real, and are all the differences between the texts up to a place.
pub spec fn Texts.explained_by(self, edits: [Edit], to: Place) -> Bool {
  last = edits.last() else return @agree(origin(), to)
  @explained_by(edits[..edits.size - 1], place(last.at)) and @have(last) and @agree(after(last), to)
}

pub spec fn Texts.gap(self) -> Int { @scheme.letter_cost }

// What it costs to write the answer's next letter for the model's.
pub spec fn Texts.change_cost(self, at: Place) -> Int {
  opaque

  claim 0 <= result <= @gap()

  expected = @model.get(at.model) else return @gap()
  written = @answer.get(at.answer) else return @gap()
  if kind_between(expected, written) is some(kind) { @scheme.cost(kind) } else { 0 }
}

pub spec fn Place.moved(self, model: Int, answer: Int) -> Place {
  Place { model: @model + model, answer: @answer + answer }
}

// The textbook edit distance between two places, which tries every choice.
pub spec fn Texts.least_cost(self, from: Place, to: Place) -> Int {
  opaque

  decreases max(to.model - from.model, 0) + max(to.answer - from.answer, 0)
  claim result >= 0

  if from.model >= to.model and from.answer >= to.answer { return 0 }
  if from.model >= to.model { return @gap() + @least_cost(from.moved(0, 1), to) }
  if from.answer >= to.answer { return @gap() + @least_cost(from.moved(1, 0), to) }
  min(
    @change_cost(from) + @least_cost(from.moved(1, 1), to),
    @gap() + min(@least_cost(from.moved(1, 0), to), @least_cost(from.moved(0, 1), to)),
  )
}

pub spec fn Texts.cost_of(self, edits: [Edit]) -> Int { edits.sum(one => @scheme.cost(one.kind)) }
