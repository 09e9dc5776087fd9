import ./samples { standard }

test "letters on one line share a shape, and differ in their dots" {
  alphabet = Alphabet.parse("# two shapes\nshape ب ت\n\nshape U+062F\nmark a U+064E\nmark u U+064F")
  expect alphabet.role('ب') == :letter(code_of(2, 0, 0))
  expect alphabet.role('ت') == :letter(code_of(2, 1, 0))
  expect alphabet.role('د') == :letter(code_of(3, 0, 0))
  expect alphabet.role('\u{64f}') == :mark(2) and alphabet.mark_bit("u") == 2
  expect alphabet.role('ث') == :unknown and alphabet.role('😀') == :unknown
  expect alphabet.marks_of(code_of(2, 0, 3)) == ['\u{64e}', '\u{64f}']
}

test "the standard table gives each Arabic letter a code of its own" {
  alphabet = standard()
  for char in "ءآأؤإئابةتثجحخدذرزسشصضطظعغفقكلمنهوىي".chars {
    expect alphabet.role(char) is :letter(code) and alphabet.base_of(code) == char
  }

  expect alphabet.role('\n') == :space and alphabet.role('\u{200f}') == :ignored
  expect alphabet.role('\u{fefb}') == :alias and alphabet.meaning('\u{fefb}') == ['ل', 'ا']
}

test "a table may have a byte-order mark and CR LF, as Notepad saves it" {
  expect Alphabet.parse("\u{feff}shape ب\r\nspace U+0020\r\n").role(' ') == :space
}

fn refusal(text: Str) -> BadTable? {
  _ = Alphabet.parse(text) catch e { return e }
  none
}

fn problem(text: Str) -> TableProblem? { refusal(text)?.problem }

test problem {
  "letter ب"                    => :unknown_keyword("letter")
  "shape"                       => :incomplete
  "mark fatha"                  => :incomplete
  "mark fatha a b"              => :incomplete
  "same ب"                      => :incomplete
  "shape بت"                    => :not_one_character("بت")
  "shape U+D800"                => :not_one_character("U+D800")
  "shape U+FFFFFFFFFFFFFFFFF"   => :not_one_character("U+FFFFFFFFFFFFFFFFF")
  "shape ب\nignore U+0628"      => :listed_twice('ب')
  "shape 😀 😀"                 => :listed_twice('😀')
  "mark a x\nmark a y"          => :name_used_twice("a")
  "same x x"                    => :not_defined_above('x')
  "shape a\nsame b a\nsame c b" => :not_defined_above('b')
}

test "a table that doesn't fit in 16 bits is refused, and one that just fits isn't" {
  shapes = List.filled_by(31, i => "shape U+{(0x700 + i).hex(4)}")
  marks = List.filled_by(9, i => "mark m{i} {i}")
  expect problem(shapes[..30].join("\n")) is none and problem(shapes.join("\n")) == :too_many_shapes
  expect problem(marks[..8].join("\n")) is none and problem(marks.join("\n")) == :too_many_marks
  expect problem("shape 1 2 3 4 5 6 7 8") is none
  expect problem("shape 1 2 3 4 5 6 7 8 9") == :too_many_letters
}

test "a refusal says which line to mend" {
  expect refusal("shape ب\n\nshape ت ب") is some(e)
    and "{e}" == "line 3 of the table: U+0628 is already in the table"
}
