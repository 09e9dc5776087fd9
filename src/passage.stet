// A model or an answer, in the form in which it's marked.

import ./alphabet { Alphabet }
import ./packing { Packed, Unit, pack }

// A packed text, and the size in bytes of the text that it was packed from.
pub data Passage { packed: Packed, size: Size }

pub fn Passage.new(alphabet: Alphabet, text: Str, unit: Unit) -> Passage {
  claim identical(result.packed, pack(alphabet, text, unit)) and result.size == text.size

  Passage { packed: pack(alphabet, text, unit), size: text.size }
}

// Returns the byte at which a letter starts. Past the last letter, that's the end of the text.
pub fn Passage.offset(self, letter: Size) -> Size { @packed.offsets.get(letter) else @size }
