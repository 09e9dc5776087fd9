import random
import ./levels { Level, Scheme }
import ./packing { pack }
import ./samples { dagger_alef, fatha, shadda, standard }

fn edits_of(model: Str, answer: Str) -> List<(Kind, Int, Int)> {
  packed_model = pack(standard, model)
  packed_answer = pack(standard, answer)
  edits = align(Comparison(packed_model, packed_answer, Scheme(Level {}, standard)))
  edits.map(each_edit => (each_edit.kind, each_edit.at.model, each_edit.at.answer))
}

test "one slip doesn't spoil the letters after it" {
  expect edits_of("المدرسة", "المدرسة") == []
  expect edits_of("المدرسة", "لمدرسة") == [(:missing, 0, 0)]
  expect edits_of("المدرسة", "المادرسة") == [(:extra, 3, 3)]
  expect edits_of("المدرسة", "امدرصه") == [(:missing, 1, 1), (:shape, 5, 4), (:dots, 6, 5)]
}

test "of two letters, the one that's left out is the one that's less like what was written" {
  expect edits_of("بد", "ذ") == [(:missing, 0, 0), (:dots, 1, 0)]
  expect edits_of("دب", "ذ") == [(:dots, 0, 0), (:missing, 1, 1)]
}

test "either text may be empty" {
  expect edits_of("", "") == []
  expect edits_of("بد", "") == [(:missing, 0, 0), (:missing, 1, 0)]
  expect edits_of("", "بد") == [(:extra, 0, 0), (:extra, 0, 1)]
}

// The textbook version, which fills in the whole grid.
fn least_cost(comparison: Comparison) -> Int {
  end = comparison.end()
  gap = Int(comparison.scheme.letter_cost)
  var above = List.filled_by(end.answer + 1, answer => answer * gap)
  for model in 0..end.model {
    var row: List<Int> = [above[0] + gap]
    for answer in 0..end.answer {
      kind = comparison.kind_at(Point { model, answer })
      change = if kind is some(mistake) { Int(comparison.scheme.cost(mistake)) } else { 0 }
      row.push(min(above[answer] + change, min(above[answer + 1], row[answer]) + gap))
    }

    above = row
  }

  above[end.answer]
}

// Checks that the edits lead from start to end with only matches between them, at the least cost.
fn check_alignment(model: Str, answer: Str, level: Level, trail_step: Size) {
  packed_model = pack(standard, model)
  packed_answer = pack(standard, answer)
  comparison = Comparison(packed_model, packed_answer, Scheme(level, standard))
  var at = Point { model: 0, answer: 0 }, cost = 0
  for Edit { kind, at: next } in align(comparison, trail_step) {
    expect comparison.slide(at, next) == next
    if kind is not :missing | :extra { expect comparison.kind_at(next) == kind }
    at = Point {
      model: next.model + Int(kind != :extra),
      answer: next.answer + Int(kind != :missing),
    }

    cost += comparison.scheme.cost(kind)
  }

  expect comparison.slide(at, comparison.end()) == comparison.end()
  expect cost == least_cost(comparison)
}

test "every pair of short texts gets a cheapest alignment" {
  var texts: List<Text> = [""]
  for i in 0..21 {
    for letter in ["ب", "ب{fatha}", "ت", "د"] { texts.push(texts[i] + letter) }
  }

  for model in texts {
    for answer in texts { check_alignment(model, answer, Level {}, 1) }
  }
}

test "longer texts get a cheapest alignment, at any costs and however sparse the trail" (
  seed: u64,
  costs: [levels.Cost; 3],
) {
  var rng = random.new(seed)
  pieces = ["ب", "ت", "د", "ب", " ", "{fatha}", "{shadda}", "x", "y", "{dagger_alef}"]
  variety = 2 + rng.below(pieces.size - 1)
  model = List.filled_by(rng.below(80), _ => pieces[rng.below(variety)])
  var answer = copy model
  for _ in 0..rng.below(60) {
    at = rng.below(answer.size + 1)
    if rng.below(3) > 0 and at < answer.size { _ = answer.remove(at) }
    if rng.below(3) > 0 { answer.insert(at, pieces[rng.below(variety)]) }
  }

  priced = Level { letter_cost: costs[0], dots_cost: costs[1], vowel_cost: costs[2] }
  for level in [Level {}, priced] {
    for trail_step in [1, 7, default_trail_step] {
      check_alignment(model.join(""), answer.join(""), level, trail_step)
    }
  }
}
