// The table and the marks that the tests share.

import ./alphabet { Alphabet }

const standard_table: Str = embed "../tables/standard.txt"

pub const standard = Alphabet.parse(standard_table) catch e { panic("{e}") }

// The marks are named, since it's hard to see which letter one is on.
pub const fatha: Char = '\u{64e}'
pub const damma: Char = '\u{64f}'
pub const kasra: Char = '\u{650}'
pub const shadda: Char = '\u{651}'
pub const fathatan: Char = '\u{64b}'

// The standard table doesn't list these marks.
pub const hamza_above: Char = '\u{654}'
pub const hamza_below: Char = '\u{655}'
pub const dagger_alef: Char = '\u{670}'
pub const small_meem: Char = '\u{6e2}'
