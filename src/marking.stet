// Marks answers against a model text.

import ./aligning { Edit, align }
import ./alphabet { Alphabet }
import ./codes { Kind }
import ./comparing { Comparison }
import ./fathatan { Seat, seated }
import ./fathatan_rules { cheaper_reading, reading_of }
import ./levels { Cost, Level, NoSuchMark, Scheme }
import ./packing { Overflow, Packed, Unknown, pack }
import ./rules { Seen, Texts, origin, seen, texts_of }

// A letter as the table spells it, with just the marks that the level checks. A space is one too.
pub data Letter { base: Char, marks: List<Char> = [] }

pub data Mistake {
  kind: Kind,
  cost: Cost,
  // None if the letter is extra.
  expected: Letter?,
  // None if the letter is missing.
  written: Letter?,
  // The byte at which the letter starts in each text. In one that lacks it, that of the next
  // letter, or else the text's size.
  model_offset: Size,
  answer_offset: Size,
}

pub data Marking {
  score: Int,
  // What a blank answer loses: the cost of every letter and space of the model.
  out_of: Int,
  // In the order of the text.
  mistakes: List<Mistake>,
  unknown_in_model: List<Unknown>,
  unknown_in_answer: List<Unknown>,
} where 0 <= score <= out_of and out_of > 0

// Returns the score out of another total, such as 20 or 100. It rounds down, so that an answer with
// a mistake never gets full marks.
pub fn Marking.scaled_to(self, total: u32) -> Int {
  claim result == @score * total / @out_of
  claim 0 <= result <= total
  claim if total > 0 { (result == total) == (@score == @out_of) }

  scaled(@score, @out_of, total)
}

internal fn scaled(score: Int, out_of: Int, total: u32) -> Int {
  Int(i128(score) * i128(total) / i128(out_of))
}

// There would be nothing to mark an answer out of.
pub data EmptyModel {}

EmptyModel is Shown {
  fn text(self) -> Text { "the model text has no letters" }
}

// A model text at one level, packed once for a whole class.
pub type Dictation {
  internal readonly alphabet: Alphabet,
  internal readonly scheme: Scheme,
  internal readonly model: Packed,
  internal readonly model_size: Size,
}

pub fn Dictation.new(take alphabet: Alphabet, model_text: Str, level: Level = Level {}) -> Dictation
    fails EmptyModel | NoSuchMark {
  spec table = old alphabet

  // Any model with a letter is accepted, at any level whose marks are in the table.
  claim succeeds
    == (Scheme(level, table) returns _ and not pack(table, model_text).codes.is_empty())
  claim if succeeds {
    identical(result.alphabet, table)
      and result.scheme == Scheme(level, table)
      and identical(result.model, pack(table, model_text))
      and result.model_size == model_text.size
  }

  scheme = Scheme(level, alphabet)
  model = pack(alphabet, model_text)
  if model.codes.is_empty() { fail EmptyModel {} }
  Dictation { alphabet, scheme, model, model_size: model_text.size }
}

// Returns the model's characters that are missing from the table, so that a teacher can add them
// before anyone is marked. Each Marking has them too.
pub fn Dictation.unknown(self) -> [Unknown] { @model.unknown }

pub fn Dictation.mark(self, answer_text: Str) -> Marking {
  spec packed = pack(@alphabet, answer_text)
  spec texts = cheaper_reading(@alphabet, texts_of(@model, packed, @scheme))

  // Each mistake that's listed is one that the level shows, and all the other letters match.
  claim @lists_all(result.mistakes, texts, @model, packed, answer_text.size)

  // I'm charged for the cheapest way to explain my answer.
  claim result.mistakes.sum(mistake => mistake.cost) == texts.least_cost(origin(), texts.end())

  // I get full marks just when my answer is the model, apart from what the level hides.
  claim (result.score == result.out_of) == (texts.model == texts.answer)

  claim result.unknown_in_model == @model.unknown and result.unknown_in_answer == packed.unknown
  claim result.out_of == @model.codes.size * @scheme.letter_cost
  claim result.score == max(result.out_of - result.mistakes.sum(mistake => mistake.cost), 0)
  claim (result.score == result.out_of) == result.mistakes.is_empty()

  answer = pack(@alphabet, answer_text)
  mistakes = if @scheme.accepts_either_fathatan {
    first = @mistakes_when(:before_alef, answer, answer_text.size)
    second = @mistakes_when(:on_alef, answer, answer_text.size)
    if total_cost(second) < total_cost(first) { second } else { first }
  } else {
    @mistakes_between(@model, answer, answer_text.size)
  }

  out_of = @model.codes.size * @scheme.letter_cost
  Marking {
    score: max(out_of - total_cost(mistakes), 0),
    out_of,
    mistakes,
    unknown_in_model: @model.unknown,
    unknown_in_answer: answer.unknown,
  }
}

fn total_cost(mistakes: [Mistake]) -> Int { mistakes.sum(mistake => Int(mistake.cost)) }

// Returns the mistakes in one reading of the fathatans.
fn Dictation.mistakes_when(self, seat: Seat, answer: Packed, answer_size: Size) -> List<Mistake> {
  spec texts = reading_of(@alphabet, seat, texts_of(@model, answer, @scheme))
  proved require @scheme.accepts_either_fathatan

  claim @lists_all(result, texts, @model, answer, answer_size) and are_cheapest(result, texts)

  @mistakes_between(
    seated(@alphabet, @scheme, seat, @model),
    seated(@alphabet, @scheme, seat, answer),
    answer_size,
  )
}

fn Dictation.mistakes_between(
  self,
  model: Packed,
  answer: Packed,
  answer_size: Size,
) -> List<Mistake> {
  spec texts = texts_of(model, answer, @scheme)

  claim @lists_all(result, texts, model, answer, answer_size) and are_cheapest(result, texts)

  edits = align(Comparison(model, answer, @scheme))
  edits.map(found => @describe(found, model, answer, answer_size))
}

spec fn are_cheapest(mistakes: [Mistake], texts: Texts) -> Bool {
  mistakes.sum(mistake => mistake.cost) == texts.least_cost(origin(), texts.end())
    and mistakes.is_empty() == (texts.model == texts.answer)
}

// Whether some mistakes are those of one explanation of the texts.
spec fn Dictation.lists_all(
  self,
  mistakes: [Mistake],
  texts: Texts,
  model: Packed,
  answer: Packed,
  answer_size: Int,
) -> Bool {
  any edits: List<Edit> {
    texts.explained_by(edits, texts.end())
      and edits.size == mistakes.size
      and every at, found in edits {
        @describes(mistakes[at], found, texts, model, answer, answer_size)
      }
  }
}

// Whether a Mistake has an edit's kind, cost, letters and offsets.
spec fn Dictation.describes(
  self,
  mistake: Mistake,
  found: Edit,
  texts: Texts,
  model: Packed,
  answer: Packed,
  answer_size: Int,
) -> Bool {
  at = found.at
  mistake.kind == found.kind
    and mistake.cost == @scheme.cost(found.kind)
    and (if mistake.expected is some(letter) {
      found.kind is not :extra and @shows(letter, model, texts.model, at.model)
    } else {
      found.kind is :extra
    })
    and (if mistake.written is some(letter) {
      found.kind is not :missing and @shows(letter, answer, texts.answer, at.answer)
    } else {
      found.kind is :missing
    })
    and mistake.model_offset == (model.offsets.get(at.model) else @model_size)
    and mistake.answer_offset == (answer.offsets.get(at.answer) else answer_size)
}

// Whether a Letter has a packed letter's base, and just the marks that are counted on it.
spec fn Dictation.shows(self, letter: Letter, packed: Packed, counted: [Seen], at: Int) -> Bool {
  if not (0 <= at < min(packed.codes.size, counted.size)) { return false }
  (counted[at].unknown_base else @alphabet.base(packed.codes[at])) == letter.base
    and letter.marks
      == @alphabet.marks_in(counted[at].vowels, @alphabet.marks.size) + counted[at].unknown_marks
}

fn Dictation.describe(
  self,
  found: Edit,
  model: Packed,
  answer: Packed,
  answer_size: Size,
) -> Mistake {
  claim @describes(result, found, texts_of(model, answer, @scheme), model, answer, answer_size)

  Edit { kind, at } = found
  Mistake {
    kind,
    cost: @scheme.cost(kind),
    expected: if kind == :extra { none } else { @letter(model, at.model) },
    written: if kind == :missing { none } else { @letter(answer, at.answer) },
    model_offset: model.offsets.get(at.model) else @model_size,
    answer_offset: answer.offsets.get(at.answer) else answer_size,
  }
}

internal fn Dictation.letter(self, packed: Packed, position: Size) -> Letter {
  claim @shows(result, packed, seen(packed, @scheme), position)

  code = packed.codes[position]
  overflow = packed.overflows.get(position) else Overflow {}
  base = overflow.base else @alphabet.base_of(code) else panic("an unknown base has an overflow")
  var marks = @alphabet.marks_of(code & @scheme.mask)
  if @scheme.checks_unknown_marks { marks.extend(overflow.marks) }
  Letter { base, marks }
}
