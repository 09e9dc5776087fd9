// How the packer's state stands for a Scan.

part of packing

// The parts that some strays give the letter at a position.
spec fn gathered(strays: [Stray], position: Int) -> Glyph {
  claim is_rising(result.marks)
  claim if every stray in strays { stray.position != position } { result == Glyph {} }

  stray = strays.last() else return Glyph {}
  glyph = gathered(strays[..strays.size - 1], position)
  if stray.position != position { return glyph }
  if stray.is_mark {
    loose = if stray.is_loose { with_char(glyph.loose, stray.char) } else { glyph.loose }
    return Glyph { ..glyph, marks: with_char(glyph.marks, stray.char), loose }
  }

  Glyph { ..glyph, base: glyph.base else stray.char }
}

spec fn Packer.glyph(self, at: Int) -> Glyph {
  code = (@packed.codes.get(at) else 0) | (if at == 0 { u16(@early_marks) } else { 0 })
  Glyph { ..gathered(@strays, at), code }
}

spec fn Packer.stands_for(self, scan: Scan) -> Bool {
  size = scan.earlier.size
  @packed.codes.size == (if scan.has_letter { size + 1 } else { 0 })
    and (scan.has_letter or (size == 0 and scan.last.base is none))
    and scan.is_after_space == (@space_offset is not none)
    and (scan.has_letter or not scan.is_after_space)
    and scan.unit == @unit
    and scan.is_on_letter == @is_on_letter
    and scan.last == @glyph(size)
    and (every at in 0..size { scan.earlier[at] == @glyph(at) })
    and (every stray in @strays { stray.position <= size })
    and @packed.unknown.is_empty()
    and @packed.overflows.is_empty()
}

spec fn Packer.follows(self, alphabet: Alphabet, scan: Scan) -> Bool {
  identical(@alphabet, alphabet) and @scan == scan and @stands_for(scan) and are_sound(@strays)
}

spec fn Packer.outsiders(self) -> [Outsider] { @strays.map(stray => stray.outsider()) }

spec fn are_in_order(strays: [Stray]) -> Bool {
  every i in 0..strays.size {
    every j in 0..i { strays[j].position <= strays[i].position }
  }
}

spec fn Stray.outsider(self) -> Outsider {
  Outsider { char: @char, offset: @offset, position: @position }
}

// Each stray is of the kind that it says, and a letter has one base at most.
spec fn are_sound(strays: [Stray]) -> Bool {
  are_in_order(strays) and every stray in strays {
    stray.is_mark == is_combining(stray.char)
      and (stray.is_mark or gathered(strays, stray.position).base == stray.char)
  }
}

proof fn reported_adds(glyphs: [Glyph], before: [Outsider], run: [Outsider], glyph: Glyph) {
  require every one in run { glyphs.get(one.position) == glyph }

  claim reported(glyphs, before + run) == reported(glyphs, before) + held(glyph, run)
}

// Only the strays at a position are gathered there.
proof fn run_is_all(strays: [Stray], start: Int, end: Int) {
  require 0 <= start < end <= strays.size

  spec position = strays[start].position

  require every i, stray in strays { (start <= i < end) == (stray.position == position) }

  claim gathered(strays[start..end], position) == gathered(strays, position)

  decreases strays.size

  if end < strays.size {
    run_is_all(strays[..strays.size - 1], start, end)
  } else if end > start + 1 {
    run_is_all(strays[..end - 1], start, end - 1)
  }
}

proof fn gathers_all(strays: [Stray], position: Int, marks: [Char]) {
  require every stray in strays { stray.position == position }
  require is_rising(marks)
  require every char: Char {
    marks.has(char) == any stray in strays { stray.is_mark and stray.char == char }
  }

  claim gathered(strays, position).marks == marks
  claim every char: Char {
    gathered(strays, position).loose.has(char)
      == any stray in strays { stray.is_mark and stray.is_loose and stray.char == char }
  }

  gathers_each(strays, position)
  same_members_sorted(gathered(strays, position).marks, marks, (a, b) => a < b)
}

proof fn gathers_each(strays: [Stray], position: Int) {
  require every stray in strays { stray.position == position }

  claim every char: Char {
    gathered(strays, position).marks.has(char)
      == any stray in strays { stray.is_mark and stray.char == char }
  }

  claim every char: Char {
    gathered(strays, position).loose.has(char)
      == any stray in strays { stray.is_mark and stray.is_loose and stray.char == char }
  }

  claim if every stray in strays { stray.is_mark } { gathered(strays, position).base is none }

  if strays.size > 0 { gathers_each(strays[..strays.size - 1], position) }
}
