// What the tests share.

import ./alphabet { Alphabet }

const standard_table: Str = embed "../tables/standard.txt"

pub fn standard() -> Alphabet {
  Alphabet.parse(standard_table) catch e { panic("{e}") }
}

pub const fatha: Str = "\u{64e}"
pub const damma: Str = "\u{64f}"
pub const kasra: Str = "\u{650}"
pub const shadda: Str = "\u{651}"

// The standard table doesn't list these marks.
pub const hamza_above: Str = "\u{654}"
pub const hamza_below: Str = "\u{655}"
pub const dagger_alef: Str = "\u{670}"
pub const small_meem: Str = "\u{6e2}"
