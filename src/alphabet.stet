// Reads the teacher's table of letter shapes and marks. README.md describes its lines.

import unicode
import ./codes { Code, code_of, has_bit }

// Two shapes are reserved, and the table's own are numbered from the next.
pub const unknown_shape = 0
pub const space_shape = 1
const first_shape = 2

// Characters below this, which include Arabic, are looked up in an array.
const near_chars = 0x800

// What the table says about a character.
pub type Role = letter(Code) | mark(bit: u8) | space | ignored | alias | unknown

pub data Mark { name: Text, char: Char }

type Roles {
  near: List<Role> = List.filled(near_chars, Role.unknown),
  far: Map<Char, Role> = Map(),
}

// A teacher's table, checked and ready to pack text with.
pub type Alphabet {
  roles: Roles = Roles {},
  aliases: Map<Char, List<Char>> = Map(),
  // The shapes that are punctuation.
  punctuation: Set<Int> = Set(),
  // The letters of each shape, and the `mark` lines, in the table's order.
  internal readonly shapes: List<List<Char>> = [],
  internal readonly marks: List<Mark> = [],
}
  claim @roles.near.size == near_chars
  claim first_shape + @shapes.size <= codes.shape_count and @marks.size <= codes.mark_count
  claim every letters in @shapes { not letters.is_empty() }

  // Letters on one line share a shape and differ in their dots, and no other line has that shape.
  claim every line, letters in @shapes {
    every dots, char in letters {
      @roles.get(char) is :letter(code)
        and codes.shape_of(code) == first_shape + line
        and codes.dots_of(code) == dots
        and codes.vowels_of(code) == 0
    }
  }

  claim every _, meaning in @aliases {
    every char in meaning { @roles.get(char) is :letter(_) | :mark(_) }
  }

  // Each mark has a bit and a name of its own.
  claim every at, mark in @marks { @roles.get(mark.char) is :mark(bit) and bit == 1 << at }
  claim every at, mark in @marks {
    every before in 0..at { @marks[before].name != mark.name }
  }

pub data BadTable { line: Int, problem: TableProblem }

pub type TableProblem =
  | unknown_keyword(Text)
  | incomplete
  | not_one_character(Text)
  | listed_twice(Char)
  | name_used_twice(Text)
  | not_defined_above(Char)
  | too_many_shapes
  | too_many_letters
  | too_many_marks
  | no_letters

BadTable is Shown {
  fn text(self) -> Text {
    reason: Text = match @problem {
      :unknown_keyword(word) => "\"{word}\" isn't shape, punctuation, mark, space, ignore or same"
      :incomplete => "the line has the wrong number of words"
      :not_one_character(word) => "\"{word}\" isn't one character, or a number such as U+0628"
      :listed_twice(char) => "{number_of(char)} is already in the table"
      :name_used_twice(name) => "there's already a mark called \"{name}\""
      :not_defined_above(char) => "{number_of(char)} isn't a letter or a mark on an earlier line"
      :too_many_shapes => "a table has room for {codes.shape_count - first_shape} shapes"
      :too_many_letters => "a shape has room for {codes.dots_count} letters"
      :too_many_marks => "a table has room for {codes.mark_count} marks"
      :no_letters => "the table has no letters"
    }

    "line {@line} of the table: {reason}"
  }
}

// Returns a character's number as a table writes it, such as U+0628.
pub fn number_of(char: Char) -> Text { "U+{Int(char).hex(4).upper_ascii()}" }

pub fn Alphabet.parse(text: Str) -> Alphabet fails BadTable {
  // Every table that's accepted has at least one letter that isn't punctuation.
  claim if succeeds {
    any char: Char {
      result.role(char) is :letter(code) and not result.parts_words(codes.shape_of(code))
    }
  }

  var alphabet = Alphabet {}

  // `lines` doesn't end a line at a bare CR.
  lf_text = text.replace("\r\n", "\n").replace("\r", "\n")
  for index, line in lf_text.trim_prefix("\u{feff}").lines() {
    words = unicode.words(line)
    if words.is_empty() or words[0].starts_with("#") { continue }
    alphabet.add_line(words[0], words[1..]) catch problem {
      fail BadTable { line: index + 1, problem }
    }
  }

  for line in 0..alphabet.shapes.size {
    prove alphabet.role(alphabet.shapes[line][0]) is :letter(_)
    if not alphabet.parts_words(first_shape + line) { return alphabet }
  }

  fail BadTable { line: 1, problem: :no_letters }
}

fn Alphabet.add_line(edit self, keyword: Str, words: [Str]) fails TableProblem {
  match (keyword, words.size) {
    ("shape", 1..) => @add_shape(parse_chars(words))
    ("punctuation", 1..) => for char in parse_chars(words) { @add_punctuation(char) }
    ("mark", 2) => @add_mark(words[0], parse_char(words[1]))
    ("space", 1..) => for char in parse_chars(words) { @roles.define(char, :space) }
    ("ignore", 1..) => for char in parse_chars(words) { @roles.define(char, :ignored) }
    ("same", 2..) => @add_alias(parse_char(words[0]), parse_chars(words[1..]))
    ("shape" | "punctuation" | "mark" | "space" | "ignore" | "same", _) => fail :incomplete
    else => fail :unknown_keyword(keyword)
  }
}

fn Alphabet.add_shape(edit self, letters: [Char]) fails TableProblem {
  proved require not letters.is_empty()

  shape = codes.Shape.of(first_shape + @shapes.size) else fail :too_many_shapes
  if letters.size > codes.dots_count { fail :too_many_letters }
  for dots, char in letters { @roles.define(char, :letter(code_of(shape, dots, 0))) }
  @shapes.push(copy letters)
}

fn Alphabet.add_punctuation(edit self, char: Char) fails TableProblem {
  shape = first_shape + @shapes.size
  @add_shape([char])
  @punctuation.add(shape)
}

fn Alphabet.add_mark(edit self, name: Str, char: Char) fails TableProblem {
  if @marks.size >= codes.mark_count { fail :too_many_marks }
  if @mark_bit(name) is not none { fail :name_used_twice(name) }
  @roles.define(char, :mark(u8(1) << @marks.size))
  @marks.push(Mark { name, char })
}

// An alias can't stand for another, so expanding one always ends.
fn Alphabet.add_alias(edit self, alias: Char, meaning: [Char]) fails TableProblem {
  for char in meaning {
    if @role(char) is not :letter(_) | :mark(_) { fail :not_defined_above(char) }
  }

  @roles.define(alias, :alias)
  @aliases[alias] = copy meaning
}

fn Roles.define(edit self, char: Char, role: Role) fails TableProblem {
  proved require @near.size == near_chars

  claim @near.size == near_chars
  claim fails == ((old self).get(char) is not :unknown)
  claim every other: Char {
    @get(other) == if succeeds and other == char { role } else { (old self).get(other) }
  }

  if @get(char) is not :unknown { fail :listed_twice(char) }
  if Int(char) < near_chars { @near[Int(char)] = role } else { @far[char] = role }
}

inline fn Roles.get(self, char: Char) -> Role {
  if Int(char) < near_chars { @near[Int(char)] } else { @far.get(char) else :unknown }
}

fn parse_chars(words: [Str]) -> List<Char> fails TableProblem {
  words.map(word => parse_char(word))
}

fn parse_char(word: Str) -> Char fails TableProblem {
  if word.char_list() is [char] { return char }
  numbered_char(word) else fail :not_one_character(word)
}

fn numbered_char(word: Str) -> Char? {
  digits = try word.strip_prefix("U+")
  Char.of(try u32.of(try digits.parse_digits(16)))
}

internal inline fn Alphabet.role(self, char: Char) -> Role { @roles.get(char) }

// Whether a shape is that of a space or of punctuation.
internal fn Alphabet.parts_words(self, shape: Int) -> Bool {
  shape == space_shape or @punctuation.has(shape)
}

// What typing a character comes to.
internal spec fn Alphabet.keys_of(self, char: Char) -> [Char] {
  claim if @role(char) is :alias {
    every key in result { @role(key) is :letter(_) | :mark(_) }
  }

  if @role(char) is :alias { @aliases.get(char) else [] } else { [char] }
}

// Returns the letters and marks that an alias stands for.
internal fn Alphabet.meaning(self, alias: Char) -> [Char] {
  claim if @role(alias) is :alias { result == @keys_of(alias) }

  @aliases.get(alias) else panic("an alias is defined together with its meaning")
}

internal fn Alphabet.mark_bit(self, name: Str) -> u8? {
  u8(1) << (try @marks.find_where(mark => mark.name == name))
}

internal spec fn Alphabet.base(self, code: Code) -> Char? {
  if codes.shape_of(code) == space_shape { return ' ' }
  (try @shapes.get(codes.shape_of(code) - first_shape)).get(codes.dots_of(code))
}

// Returns the character that a code's shape and dots stand for, or none if it isn't in the table.
internal fn Alphabet.base_of(self, code: Code) -> Char? {
  claim result == @base(code)

  shape = codes.shape_of(code)
  if shape == unknown_shape { return none }
  if shape == space_shape { ' ' } else { @shapes[shape - first_shape][codes.dots_of(code)] }
}

// The characters of those among the table's first marks whose bits are set.
internal spec fn Alphabet.marks_in(self, vowels: u8, count: Int) -> [Char] {
  if not (0 < count <= @marks.size) { return [] }
  @marks_in(vowels, count - 1)
    + if has_bit(vowels, count - 1) { [@marks[count - 1].char] } else { [] }
}

// Returns a code's marks, in the table's order.
internal fn Alphabet.marks_of(self, code: Code) -> List<Char> {
  claim result == @marks_in(codes.vowels_of(code), @marks.size)

  var chars = List<Char>()
  for position, mark in @marks {
    invariant chars == @marks_in(codes.vowels_of(code), position)

    if (code >> position) & 1 == 1 { chars.push(mark.char) }
  }

  chars
}
