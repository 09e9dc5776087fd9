import ./levels { Level }
import ./packing { pack }
import ./samples { dagger_alef, fatha, small_meem, standard }

const start = Point { model: 0, answer: 0 }

// Returns where the first mistake is, and its kind.
fn first_mistake(model: Str, answer: Str, level: Level = Level {}) -> (Int, Kind)? {
  packed_model = pack(standard, model)
  packed_answer = pack(standard, answer)
  comparison = Comparison(packed_model, packed_answer, Scheme(level, standard))
  stop = comparison.slide(start, comparison.end())
  if stop == comparison.end() { return none }
  if stop.model == comparison.end().model { return (stop.model, :extra) }
  if stop.answer == comparison.end().answer { return (stop.model, :missing) }
  (stop.model, comparison.kind_at(stop) else panic("a slide stops at a mistake"))
}

test "a slide stops at the first mistake that the level shows" {
  expect first_mistake("مدرسة", "مدرسة") is none
  expect first_mistake("مدرسة", "مدرصة") == (3, :shape)
  expect first_mistake("م{fatha}درسة", "مدرسه") == (0, :vowels)
  expect first_mistake("م{fatha}درسة", "مدرسه", Level { vowels: :only([]) }) == (4, :dots)
}

test "a slide stops where the shorter text ends" {
  expect first_mistake("", "مدرسة") == (0, :extra)
  expect first_mistake("مدرسة", "") == (0, :missing)
  expect first_mistake("مxرسة", "مxر") == (3, :missing)
}

test "an unknown character matches itself, and nothing else" {
  before = "ب".repeat(each(0, 3, 15, 16, 17, 40))
  at = before.char_count()
  expect first_mistake("{before}xد", "{before}xد") is none
  expect first_mistake("{before}xد", "{before}yد") == (at, :shape)
  expect first_mistake("{before}xد", "{before}xذ") == (at + 1, :dots)
  expect first_mistake("{before}x", "{before}x{fatha}") == (at, :vowels)
  expect first_mistake("{before}د", "{before}x") == (at, :shape)
}

test "an unknown mark is a vowel, which only a level that checks all of them sees" {
  expect first_mistake("ه{dagger_alef}{small_meem}", "ه{small_meem}{dagger_alef}") is none
  expect first_mistake("ه{dagger_alef}", "ه{small_meem}") == (0, :vowels)
  expect first_mistake("ه{dagger_alef}", "ه") == (0, :vowels)
  expect first_mistake("ه{dagger_alef}", "ه", Level { vowels: :only(["shadda"]) }) is none
}
