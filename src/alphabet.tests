import random
import ./samples { standard }

test "letters on one line share a shape, and differ in their dots" {
  alphabet = Alphabet.parse("# two shapes\nshape ب ت\n\nshape U+062F\nmark a U+064E\nmark u U+064F")
  expect alphabet.role('ب') == :letter(code_of(2, 0, 0))
  expect alphabet.role('ت') == :letter(code_of(2, 1, 0))
  expect alphabet.role('د') == :letter(code_of(3, 0, 0))
  expect alphabet.role('\u{64f}') == :mark(2) and alphabet.mark_bit("u") == 2
  expect alphabet.role('ث') == :unknown and alphabet.role('😀') == :unknown
  expect alphabet.marks_of(code_of(2, 0, 3)) == ['\u{64e}', '\u{64f}']
}

test "the standard table gives each Arabic letter a code of its own" {
  for char in "ءآأؤإئابةتثجحخدذرزسشصضطظعغفقكلمنهوىي".chars {
    expect standard.role(char) is :letter(code) and standard.base_of(code) == char
  }

  expect standard.role('\n') == :space and standard.role('\u{200f}') == :ignored
  expect standard.role('\u{fefb}') == :alias and standard.meaning('\u{fefb}') == ['ل', 'ا']
}

// Writes each character as itself or by its number.
fn written(chars: [Char], edit rng: random.Rng) -> Text {
  var words = List<Text>()
  for char in chars {
    words.push(if rng.below(2) == 0 { "{char}" } else { number_of(char) })
  }

  words.join(" ")
}

test "any table that fits is read as it's written, with its lines in any order" (seed: u64) {
  var rng = random.new(seed), chars = List<Char>()

  // Half of these are in the array of near characters, and half are past it.
  for number in u32(0x700)..0x900 { chars.push(Char.of(number) else panic("it's no surrogate")) }
  rng.shuffle(edit chars)

  var keywords = List.filled(30, "shape") + List.filled(8, "mark") + ["space", "ignore", "same"]
  rng.shuffle(edit keywords)

  var text = "", roles = Map<Char, Role>(), meanings = Map<Char, List<Char>>()
  var shapes = 0, names = Map<Text, u8>(), defined = List<Char>()
  for keyword in keywords {
    count = if keyword == "mark" or keyword == "same" { 1 } else { 1 + rng.below(8) }
    listed = chars.split_off(chars.size - count)
    var words = written(listed, edit rng)
    match keyword {
      "shape" => {
        for dots, char in listed { roles[char] = :letter(u16((2 + shapes) * 2048 + dots * 256)) }
        shapes += 1
        defined.extend(listed)
      }
      "mark" => {
        name = "m{names.size}"
        bit = u8(1) << names.size
        names[name] = bit
        roles[listed[0]] = :mark(bit)
        words = "{name} {words}"
        defined.extend(listed)
      }
      "same" => {
        if defined.is_empty() { continue }
        meaning = List.filled_by(1 + rng.below(5), _ => defined[rng.below(defined.size)])
        words.add(" " + written(meaning, edit rng))
        roles[listed[0]] = :alias
        meanings[listed[0]] = meaning
      }
      else => for char in listed {
        roles[char] = if keyword == "space" { :space } else { :ignored }
      }
    }

    text.add("{keyword} {words}\n")
  }

  alphabet = Alphabet.parse(text)
  for char, role in roles { expect alphabet.role(char) == role }
  for char, meaning in meanings { expect alphabet.meaning(char) == meaning }
  for name, bit in names { expect alphabet.mark_bit(name) == bit }
  expect chars.all(char => alphabet.role(char) == :unknown)
}

test "a table may have a byte-order mark and CR LF, as Notepad saves it" {
  expect Alphabet.parse("\u{feff}shape ب\r\nspace U+0020\r\n").role(' ') == :space
}

fn refusal(text: Str) -> BadTable? {
  _ = Alphabet.parse(text) catch e { return e }
  none
}

fn problem(text: Str) -> TableProblem? { refusal(text)?.problem }

test problem {
  "letter ب"                    => :unknown_keyword("letter")
  "shape"                       => :incomplete
  "punctuation"                 => :incomplete
  "punctuation .."              => :not_one_character("..")
  "mark fatha"                  => :incomplete
  "mark fatha a b"              => :incomplete
  "same ب"                      => :incomplete
  "shape بت"                    => :not_one_character("بت")
  "shape U+D800"                => :not_one_character("U+D800")
  "shape U+FFFFFFFFFFFFFFFFF"   => :not_one_character("U+FFFFFFFFFFFFFFFFF")
  "shape ب\nignore U+0628"      => :listed_twice('ب')
  "shape 😀 😀"                 => :listed_twice('😀')
  "mark a x\nmark a y"          => :name_used_twice("a")
  "same x x"                    => :not_defined_above('x')
  "shape a\nsame b a\nsame c b" => :not_defined_above('b')
}

test "a table that doesn't fit in 16 bits is refused, and one that just fits isn't" {
  shapes = List.filled_by(31, i => "shape U+{(0x700 + i).hex(4)}")
  marks = List.filled_by(9, i => "mark m{i} {i}")
  expect problem(shapes[..30].join("\n")) is none and problem(shapes.join("\n")) == :too_many_shapes
  expect problem("shape ب\n" + marks[..8].join("\n")) is none
  expect problem(marks.join("\n")) == :too_many_marks
  expect problem("shape 1 2 3 4 5 6 7 8") is none
  expect problem("shape 1 2 3 4 5 6 7 8 9") == :too_many_letters
}

test "a table with no letters is refused at its first line" {
  text = each("", "# mine\n# shape ب\n", "mark fatha U+064E\nspace U+0020")
  expect refusal(text) is some(e) and "{e}" == "line 1 of the table: the table has no letters"
  expect problem(text) == :no_letters
}

test "each sign of punctuation is read as a shape line of its own, but parts words" {
  alphabet = Alphabet.parse("punctuation . U+0021\nshape ب ت\nsame , .")
  as_shapes = Alphabet.parse("shape .\nshape !\nshape ب ت\nsame , .")
  expect alphabet == Alphabet { ..as_shapes, punctuation: Set.of([2, 3]) }
  expect [unknown_shape, space_shape, 2, 3, 4].map(shape => alphabet.parts_words(shape))
    == [false, true, true, true, false]
}

test "the standard table's punctuation is its ten signs" {
  expect standard.punctuation.map(shape => standard.shapes[shape - first_shape]).join([])
    == ".،؛:؟!\"()-".char_list()
}

test "punctuation isn't enough for a table, can't be listed twice, and needs room" {
  expect refusal("punctuation . !") == BadTable { line: 1, problem: :no_letters }
  expect refusal("shape ب .\npunctuation .") == BadTable { line: 2, problem: :listed_twice('.') }

  shapes = List.filled_by(29, i => "shape U+{(0x700 + i).hex(4)}").join("\n")
  expect problem("{shapes}\npunctuation .") is none
  expect problem("{shapes}\npunctuation . !") == :too_many_shapes
}

test "a bad line is reported before the lack of letters" {
  expect refusal("space U+0020\nmark fatha") == BadTable { line: 2, problem: :incomplete }
}

test "a refusal says which line to mend" {
  expect refusal("shape ب\n\nshape ت ب") is some(e)
    and "{e}" == "line 3 of the table: U+0628 is already in the table"
}

test "a refusal counts each kind of line end once" {
  expect refusal("# mine\rshape ب\r\nshape ت\nbogus\r")
    == BadTable { line: 4, problem: :unknown_keyword("bogus") }
}

// Ends each line in any of the three ways, or the last perhaps in none.
fn saved(lines: [Text], edit rng: random.Rng) -> Text {
  var text = ""
  for at, line in lines {
    text.add(line)
    if at == lines.size - 1 and rng.below(2) == 0 { break }

    // An LF that came straight after a CR would be part of the same line end.
    text.add(["\r", "\r\n", "\n"][rng.below(if text.ends_with("\r") { 2 } else { 3 })])
  }

  text
}

test "a table means the same, and is refused at the same line, with any line ends" (seed: u64) {
  var rng = random.new(seed)
  var lines: List<Text> = ["shape ب ت", "shape د", "mark a U+064E", "space U+000D", "ignore x"]
  lines.append(List.filled_by(rng.below(12), _ => ["", "", " \t", "# shape ر"][rng.below(4)]))
  rng.shuffle(edit lines)
  lines.push("same y ب د")
  start = ["", "\u{feff}"][rng.below(2)]
  expect Alphabet.parse(start + saved(lines, edit rng)) == Alphabet.parse(lines.join("\n"))

  at = rng.below(lines.size + 1)
  lines.insert(at, "shape")
  expect refusal(start + saved(lines, edit rng)) == BadTable { line: at + 1, problem: :incomplete }
}

fn reason(found: TableProblem) -> Text {
  "{BadTable { line: 1, problem: found }}".trim_prefix("line 1 of the table: ")
}

test reason {
  :unknown_keyword("dot")  => "\"dot\" isn't shape, punctuation, mark, space, ignore or same"
  :incomplete              => "the line has the wrong number of words"
  :not_one_character("ab") => "\"ab\" isn't one character, or a number such as U+0628"
  :name_used_twice("a")    => "there's already a mark called \"a\""
  :not_defined_above('x')  => "U+0078 isn't a letter or a mark on an earlier line"
  :too_many_shapes         => "a table has room for 30 shapes"
  :too_many_letters        => "a shape has room for 8 letters"
  :too_many_marks          => "a table has room for 8 marks"
}
