import ./samples { standard }

fn mask(level: Level) -> u16 { Scheme(level, standard).mask }

test mask {
  Level {}                     => 0xffff
  Level { checks_dots: false } => 0xf8ff
  Level { vowels: :only([]) }  => 0xff00
  Level { vowels: :only(["sukun", "shadda", "sukun"]) } => 0xff11
}

test "a misspelled mark is refused, since it would otherwise be hidden" {
  expect mask(Level { vowels: :only(["shada"]) }) fails NoSuchMark { name: "shada" }
}

test "vowels cost less than dots, and dots less than letters" {
  scheme = Scheme(Level {}, standard)
  kinds: List<Kind> = [:vowels, :dots, :dots_and_vowels, :shape, :missing, :extra]
  expect kinds.map(kind => Int(scheme.cost(kind))) == [1, 2, 3, 4, 4, 4]
}

test "two mistakes on one letter cost no more than the letter" {
  scheme = Scheme(Level { letter_cost: 255, dots_cost: 200, vowel_cost: 200 }, standard)
  expect scheme.cost(:dots_and_vowels) == 255
}
