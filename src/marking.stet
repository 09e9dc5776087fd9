// Marks answers against a model text.

import ./aligning { Edit, align }
import ./alphabet { Alphabet }
import ./codes { Kind }
import ./comparing { Comparison }
import ./fathatan { in_cheaper_reading }
import ./fathatan_rules { cheaper_reading }
import ./levels { Cost, Level, NoSuchMark, Scheme }
import ./packing { Unknown, pack }
import ./passage { Passage }
import ./rubric { Letter, Rubric }
import ./rules { Texts, origin, texts_of }

pub data Mistake {
  kind: Kind,
  cost: Cost,
  // None if the letter is extra.
  expected: Letter?,
  // None if the letter is missing.
  written: Letter?,
  // The byte at which the letter starts in each text. In one that lacks it, that of the next
  // letter, or else the text's size.
  model_offset: Size,
  answer_offset: Size,
}

pub data Marking {
  score: Int,
  // What a blank answer loses: the cost of every letter and space of the model.
  out_of: Int,
  // In the order of the text.
  mistakes: List<Mistake>,
  unknown_in_model: List<Unknown>,
  unknown_in_answer: List<Unknown>,
} where 0 <= score <= out_of and out_of > 0

// Returns the score out of another total, such as 20 or 100. It rounds down, so that an answer with
// a mistake never gets full marks.
pub fn Marking.scaled_to(self, total: u32) -> Int {
  claim result == @score * total / @out_of
  claim 0 <= result <= total
  claim if total > 0 { (result == total) == (@score == @out_of) }

  scaled(@score, @out_of, total)
}

internal fn scaled(score: Int, out_of: Int, total: u32) -> Int {
  Int(i128(score) * i128(total) / i128(out_of))
}

// There would be nothing to mark an answer out of.
pub data EmptyModel {}

EmptyModel is Shown {
  fn text(self) -> Text { "the model text has no letters" }
}

// A model text at one level, packed once for a whole class.
pub type Dictation { internal readonly rubric: Rubric, internal readonly model: Passage }

pub fn Dictation.new(take alphabet: Alphabet, model_text: Str, level: Level = Level {}) -> Dictation
    fails EmptyModel | NoSuchMark {
  spec table = old alphabet

  // Any model with a letter is accepted, at any level whose marks are in the table.
  claim succeeds
    == (Scheme(level, table) returns _ and not pack(table, model_text).codes.is_empty())
  claim if succeeds {
    identical(result.rubric.alphabet, table)
      and result.rubric.scheme == Scheme(level, table)
      and identical(result.model, Passage(table, model_text, :letter))
  }

  rubric = Rubric(alphabet, level)
  model = Passage(rubric.alphabet, model_text, :letter)
  if model.packed.codes.is_empty() { fail EmptyModel {} }
  Dictation { rubric, model }
}

// Returns the model's characters that are missing from the table, so that a teacher can add them
// before anyone is marked. Each Marking has them too.
pub fn Dictation.unknown(self) -> [Unknown] { @model.packed.unknown }

pub fn Dictation.mark(self, answer_text: Str) -> Marking {
  claim result == mark_by_letter(@rubric, @model, answer_text)

  mark_by_letter(@rubric, @model, answer_text)
}

// A marking by word includes one of these too.
internal fn mark_by_letter(rubric: Rubric, model: Passage, answer_text: Str) -> Marking {
  spec typed = Passage(rubric.alphabet, answer_text, :letter)
  spec texts = cheaper_reading(rubric.alphabet, texts_of(model.packed, typed.packed, rubric.scheme))

  // Each mistake that's listed is one that the level shows, and all the other letters match.
  claim lists_all(rubric, result.mistakes, texts, model, typed)

  // I'm charged for the cheapest way to explain my answer.
  claim result.mistakes.sum(mistake => mistake.cost) == texts.least_cost(origin(), texts.end())

  // I get full marks just when my answer is the model, apart from what the level hides.
  claim (result.score == result.out_of) == (texts.model == texts.answer)

  claim result.unknown_in_model == model.packed.unknown
  claim result.unknown_in_answer == typed.packed.unknown
  claim result.out_of == model.packed.codes.size * rubric.scheme.letter_cost
  claim result.score == max(result.out_of - result.mistakes.sum(mistake => mistake.cost), 0)
  claim (result.score == result.out_of) == result.mistakes.is_empty()

  answer = Passage(rubric.alphabet, answer_text, :letter)
  mistakes = in_cheaper_reading(rubric, model, answer, total_cost, (expected, written) => {
    spec reading = texts_of(expected.packed, written.packed, rubric.scheme)

    found = mistakes_between(rubric, expected, written)

    // Moving a fathatan changes no letter's base or offset.
    prove lists_all(rubric, found, reading, model, answer)
    found
  })

  out_of = model.packed.codes.size * rubric.scheme.letter_cost
  Marking {
    score: max(out_of - total_cost(mistakes), 0),
    out_of,
    mistakes,
    unknown_in_model: model.packed.unknown,
    unknown_in_answer: answer.packed.unknown,
  }
}

fn total_cost(mistakes: [Mistake]) -> Int { mistakes.sum(mistake => Int(mistake.cost)) }

fn mistakes_between(rubric: Rubric, model: Passage, answer: Passage) -> List<Mistake> {
  spec texts = texts_of(model.packed, answer.packed, rubric.scheme)

  claim lists_all(rubric, result, texts, model, answer) and are_cheapest(result, texts)

  edits = align(Comparison(model.packed, answer.packed, rubric.scheme))
  edits.map(found => describe(rubric, found, model, answer))
}

spec fn are_cheapest(mistakes: [Mistake], texts: Texts) -> Bool {
  mistakes.sum(mistake => mistake.cost) == texts.least_cost(origin(), texts.end())
    and mistakes.is_empty() == (texts.model == texts.answer)
}

// Whether some mistakes are those of one explanation of the texts.
spec fn lists_all(
  rubric: Rubric,
  mistakes: [Mistake],
  texts: Texts,
  model: Passage,
  answer: Passage,
) -> Bool {
  any edits: List<Edit> {
    texts.explained_by(edits, texts.end())
      and edits.size == mistakes.size
      and every at, found in edits { describes(rubric, mistakes[at], found, texts, model, answer) }
  }
}

// Whether a Mistake has an edit's kind, cost, letters and offsets.
spec fn describes(
  rubric: Rubric,
  mistake: Mistake,
  found: Edit,
  texts: Texts,
  model: Passage,
  answer: Passage,
) -> Bool {
  at = found.at
  mistake.kind == found.kind
    and mistake.cost == rubric.scheme.cost(found.kind)
    and (if mistake.expected is some(letter) {
      found.kind is not :extra and rubric.shows(letter, model.packed, texts.model, at.model)
    } else {
      found.kind is :extra
    })
    and (if mistake.written is some(letter) {
      found.kind is not :missing and rubric.shows(letter, answer.packed, texts.answer, at.answer)
    } else {
      found.kind is :missing
    })
    and mistake.model_offset == (model.packed.offsets.get(at.model) else model.size)
    and mistake.answer_offset == (answer.packed.offsets.get(at.answer) else answer.size)
}

fn describe(rubric: Rubric, found: Edit, model: Passage, answer: Passage) -> Mistake {
  spec texts = texts_of(model.packed, answer.packed, rubric.scheme)

  claim describes(rubric, result, found, texts, model, answer)

  Edit { kind, at } = found
  Mistake {
    kind,
    cost: rubric.scheme.cost(kind),
    expected: if kind == :extra { none } else { rubric.letter(model.packed, at.model) },
    written: if kind == :missing { none } else { rubric.letter(answer.packed, at.answer) },
    model_offset: model.offset(at.model),
    answer_offset: answer.offset(at.answer),
  }
}
