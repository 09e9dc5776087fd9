// Makes up dictations as lists of letters, and types them in all the ways that a keyboard could.

import imla { Alphabet, Dictation, Level, Marking, Unknown }
import random
import ../src/samples { fathatan, hamza_above }

// Each row is a shape. The last two aren't in the table.
pub const shapes: List<Text> = ["بتث", "دذ", "اأ", "ىي", "ل", "x", "😀"]

// The last two aren't in the table either.
pub const marks: List<(Text, Char)> = [
  ("shadda", '\u{651}'),
  ("fatha", '\u{64e}'),
  ("damma", '\u{64f}'),
  ("kasra", '\u{650}'),
  ("sukun", '\u{652}'),
  ("fathatan", fathatan),
  ("dammatan", '\u{64c}'),
  ("kasratan", '\u{64d}'),
  ("", '\u{670}'),
  ("", '\u{6e2}'),
]

const unknown: List<Char> = ['x', '😀', '\u{670}', '\u{6e2}']
const spaces: List<Char> = " \t\n\u{a0}".char_list()

// What a text may have that a teacher wouldn't count: the tatweel, and invisible characters.
pub const ignored: List<Char> = [
  "\u{640}",
  "\u{ad}\u{200b}\u{200c}\u{200d}\u{2060}\u{feff}",  // These say where to join or to break.
  "\u{61c}\u{200e}\u{200f}",  // The rest are all of Unicode's controls of direction.
  "\u{202a}\u{202b}\u{202c}\u{202d}\u{202e}",
  "\u{2066}\u{2067}\u{2068}\u{2069}",
].join("").char_list()

// These stand for a letter, a mark, two marks, a letter with a mark, and two letters.
const aliases: List<(Char, List<Char>)> = [
  ('پ', ['ب']),
  ('\u{618}', ['\u{64e}']),
  ('\u{fc60}', ['\u{64e}', '\u{651}']),
  ('\u{fd3d}', ['ا', fathatan]),
  ('\u{fedf}', ['ل', 'د']),
]

fn extended_table() -> Text {
  lines =
    aliases.map(((alias, meaning)) => { "same {alias} " + meaning.map(char => "{char}").join(" ") })

  imla.standard_table + "\n" + lines.join("\n")
}

pub const alphabet = Alphabet.parse(extended_table()) catch e { panic("{e}") }

pub data Written { base: Char, marks: Set<Char> = Set() }

pub data Case { model: List<Written>, answer: List<Written>, level: Level }

fn any_of(chars: [Char], edit rng: random.Rng) -> Char { chars[rng.below(chars.size)] }

pub fn any_dotting(row: Str, edit rng: random.Rng) -> Char { any_of(row.char_list(), edit rng) }

pub fn any_letter(edit rng: random.Rng, is_all_known: Bool) -> Written {
  if rng.below(6) == 0 { return Written { base: ' ' } }
  unknown_count = if is_all_known { 2 } else { 0 }
  var chosen = Set<Char>()
  for _ in 0..rng.below(4) {
    // The first two are common, so that letters often agree.
    variety = if rng.below(2) == 0 { 2 } else { marks.size - unknown_count }
    chosen.add(marks[rng.below(variety)].1)
  }

  // So is a fathatan on the letters that it might move from.
  if rng.below(5) == 0 {
    chosen.add(fathatan)
    return Written { base: any_dotting("اأىي", edit rng), marks: chosen }
  }

  row = shapes[rng.below(shapes.size - unknown_count)]
  Written { base: any_dotting(row, edit rng), marks: chosen }
}

pub fn any_level(edit rng: random.Rng) -> Level {
  var names = List<Text>()
  for (name, _) in marks[..8] {
    if rng.below(2) == 0 { names.push(name) }
  }

  rng.shuffle(edit names)
  Level {
    letter_cost: u8(1 + rng.below(8)),
    dots_cost: u8(1 + rng.below(5)),
    vowel_cost: u8(1 + rng.below(3)),
    checks_dots: rng.below(3) > 0,
    vowels: if rng.below(2) == 0 { :all } else { :only(names) },
    accepts_either_fathatan: rng.below(2) == 0,
  }
}

pub fn any_case(edit rng: random.Rng) -> Case {
  is_all_known = rng.below(2) == 0
  var model = List<Written>()
  while model.is_empty() {
    model = tidied(List.filled_by(1 + rng.below(40), _ => any_letter(edit rng, is_all_known)))
  }

  var answer = copy model
  for _ in 0..rng.below(15) {
    at = rng.below(answer.size + 1)
    letter = any_letter(edit rng, is_all_known)
    if rng.below(4) == 0 and at < answer.size and answer[at].base != ' ' {
      answer[at].marks = letter.marks
      continue
    }

    if rng.below(3) > 0 and at < answer.size { _ = answer.remove(at) }
    if rng.below(3) > 0 { answer.insert(at, letter) }
  }

  Case { model, answer: tidied(answer), level: any_level(edit rng) }
}

// Keeps just the spaces that part two words. `typed` adds others, which mustn't count.
fn tidied(letters: [Written]) -> List<Written> {
  words = letters.split_where(letter => letter.base == ' ').filter(word => not word.is_empty())
  var kept = List<Written>()
  for word in words {
    if not kept.is_empty() { kept.push(Written { base: ' ' }) }
    kept.extend(word)
  }

  kept
}

// A text, the byte at which each of its letters starts, and the characters that the table lacks.
pub data Typed { text: Text = "", offsets: List<Int> = [], unknown: List<Unknown> = [] }

fn is_mark(key: Char) -> Bool { marks.any(mark => mark.1 == key) }

// Types a text that's to be marked by letter.
pub fn typed(letters: [Written], edit rng: random.Rng) -> Typed {
  text_of(letters, keys_by_letter(letters, edit rng), edit rng)
}

pub fn typed_by_word(letters: [Written], edit rng: random.Rng) -> Typed {
  text_of(letters, keys_by_word(letters, edit rng), edit rng)
}

// Writes out the keys for some letters, with an alias for some, and ignored characters among them.
fn text_of(letters: [Written], keys: [Char], edit rng: random.Rng) -> Typed {
  var out = Typed {}, at = 0
  while at < keys.size {
    is_before_hamza = keys[at..].first_where(key => not is_mark(key)) == hamza_above
    if not is_before_hamza and rng.below(8) == 0 { out.text.push_char(any_of(ignored, edit rng)) }
    var char = keys[at], count = 1
    for (alias, meaning) in aliases {
      if keys[at..].first_items(meaning.size) == meaning and rng.below(2) == 0 {
        char = alias
        count = meaning.size
      }
    }

    for key in keys[at..at + count] {
      // A letter starts at its base, and a space at the first of its run.
      next = letters.get(out.offsets.size)?.base
      is_base = not spaces.has(key) and key != hamza_above and not is_mark(key)
      if is_base or (spaces.has(key) and next == ' ') { out.offsets.push(out.text.size) }
    }

    if unknown.has(char) { out.unknown.push(Unknown { char, offset: out.text.size }) }
    out.text.push_char(char)
    at += count
  }

  out
}

// Some of a letter's marks come among the spaces that follow it, and the first letter's may come
// before it.
fn keys_by_letter(letters: [Written], edit rng: random.Rng) -> List<Char> {
  var keys = any_spaces(0, edit rng)
  for at, letter in letters {
    if letter.base == ' ' { continue }
    var strokes = any_strokes(letter, edit rng)
    if at == 0 {
      rng.shuffle(edit strokes.rest)
      keys.append(strokes.rest.split_off(rng.below(strokes.rest.size + 1)))
      rng.shuffle(edit keys)
    }

    strokes.rest.append(spaces_after(letters, at, edit rng))
    rng.shuffle(edit strokes.rest)
    keys.append(strokes.keys(edit rng))
  }

  keys
}

// A letter's marks stay next to it, and any marks at all may come at the start or after a space.
fn keys_by_word(letters: [Written], edit rng: random.Rng) -> List<Char> {
  var keys = any_spaces(0, edit rng)
  add_any_marks(edit keys, 0, edit rng)
  for at, letter in letters {
    if letter.base == ' ' { continue }
    var strokes = any_strokes(letter, edit rng)
    var gap = spaces_after(letters, at, edit rng)
    rng.shuffle(edit strokes.rest)
    if not gap.is_empty() { add_any_marks(edit gap, 1, edit rng) }
    strokes.rest.append(gap)
    keys.append(strokes.keys(edit rng))
  }

  keys
}

// The key for a letter, the keys that follow it, and whether its hamza is still to be typed.
data Strokes { base: Char, rest: List<Char>, needs_hamza: Bool }

// A mark may be typed twice. Half the time, أ is typed as an alef and a hamza.
fn any_strokes(letter: Written, edit rng: random.Rng) -> Strokes {
  needs_hamza = letter.base == 'أ' and rng.below(2) == 0
  var rest = letter.marks.keys()
  if not rest.is_empty() and rng.below(4) == 0 { rest.push(any_of(rest, edit rng)) }
  Strokes { base: if needs_hamza { 'ا' } else { letter.base }, rest, needs_hamza }
}

// A hamza has only other marks between it and its alef.
fn Strokes.keys(self, edit rng: random.Rng) -> List<Char> {
  var keys = [@base] + @rest
  if @needs_hamza {
    run = @rest.find_where(key => not is_mark(key)) else @rest.size
    keys.insert(1 + rng.below(run + 1), hamza_above)
  }

  keys
}

fn spaces_after(letters: [Written], at: Int, edit rng: random.Rng) -> List<Char> {
  next = letters.get(at + 1) else return any_spaces(0, edit rng)
  if next.base == ' ' { any_spaces(1, edit rng) } else { [] }
}

// Puts up to two marks among some keys, from a position on.
fn add_any_marks(edit keys: List<Char>, from: Int, edit rng: random.Rng) {
  for _ in 0..rng.below(3) {
    at = from + rng.below(keys.size - from + 1)
    keys.insert(at, marks[rng.below(marks.size)].1)
  }
}

fn any_spaces(fewest: Int, edit rng: random.Rng) -> List<Char> {
  List.filled_by(fewest + rng.below(3), _ => any_of(spaces, edit rng))
}

// Types both texts, in a new way each time, and marks the answer.
pub fn Case.mark(self, edit rng: random.Rng) -> Marking {
  model = typed(@model, edit rng)
  Dictation(alphabet, model.text, @level).mark(typed(@answer, edit rng).text)
}
