// Finds the cheapest edits that turn the model into an answer.
//
// It's a wavefront search. On each diagonal of the usual edit-distance grid, only the furthest
// point reached so far matters, and matching letters are passed for free, four at a time. So the
// work grows with the square of the mistakes, and hardly with the length of the text.
//
// Time stands for cost, plus that of the gaps that are still needed to reach the last diagonal (as
// in A*). A gap toward that diagonal then takes no time, and one away from it takes twice its cost.
// That keeps an answer that stops halfway cheap to mark.
//
// Remembering every step would take too much memory for a long, bad answer. So the longer the trail
// gets, the fewer steps it keeps, and the short stretches between those are searched again.

part proofs/aligning

import ./codes { Kind }
import ./comparing { Comparison, Point }
import ./rules { Place, Texts, place }

// A mistake, and the point just before it.
pub data Edit { kind: Kind, at: Point }

// The distance between waypoints grows by one edit each time that the trail gains this many.
const default_trail_step = 4096

pub fn align(comparison: Comparison, trail_step: Size = default_trail_step) -> List<Edit> {
  require trail_step > 0

  claim comparison.texts.explained_by(result, comparison.texts.end())
  claim if comparison.texts.model == comparison.texts.answer { result.is_empty() }

  var edits = List<Edit>()
  explain(comparison, Point { model: 0, answer: 0 }, comparison.end(), trail_step, edit edits)
  edits
}

// Adds the cheapest edits that lead from one point to another.
fn explain(
  comparison: Comparison,
  start: Point,
  to: Point,
  trail_step: Size,
  edit edits: List<Edit>,
) {
  spec texts = comparison.texts
  proved require texts.explained_by(edits, place(start))

  claim texts.explained_by(edits, place(to))
  claim if texts.agree(place(start), place(to)) { edits == old edits }

  from = comparison.slide(start, to)
  proof matches_need_no_edit(texts, edits, place(start), place(from))
  match (to.model - from.model, to.answer - from.answer) {
    (0, _) => for answer in from.answer..to.answer {
      invariant texts.explained_by(edits, Place { model: from.model, answer })

      edits.push(Edit { kind: :extra, at: Point { ..from, answer } })
    }
    (_, 0) => for model in from.model..to.model {
      invariant texts.explained_by(edits, Place { model, answer: from.answer })

      edits.push(Edit { kind: :missing, at: Point { ..from, model } })
    }
    (1, 1) => edits.push(Edit { kind: mistake_at(comparison, from), at: from })
    else => {
      var previous = from
      for waypoint in waypoints(comparison, from, to, trail_step) {
        invariant texts.explained_by(edits, place(previous))

        // allow(may-not-terminate): each stretch is smaller than the whole, and has only a small
        // share of its edits, so this goes just a few calls deep.
        explain(comparison, previous, waypoint, trail_step, edit edits)
        previous = waypoint
      }
    }
  }
}

inline fn mistake_at(comparison: Comparison, at: Point) -> Kind {
  comparison.kind_at(at) else panic("a slide stops at a mistake")
}

// A point on some path, and the position in the trail of the one before it.
data Waypoint { point: Point, previous: Int }

const no_waypoint = -1

// The end of a path: how far it is into the model, its last waypoint, and its edits since then.
data Head { model: Int, waypoint: Int, edits: Int }

// A diagonal's furthest head. A fresh one hasn't yet slid, or tried its three edits.
data Lane { head: Head, is_fresh: Bool }

data Arrival { diagonal: Int, head: Head }

type Search {
  to: Point,
  // A point's diagonal is its answer minus its model plus this, which numbers them from 0.
  shift: Int,
  goal: Int,
  lanes: List<Lane>,
  // No lane outside these is fresh.
  lowest: Int,
  highest: Int,
  // A ring, with a slot for each tick up to the longest that an edit takes.
  arrivals: List<List<Arrival>>,
  now: Int = 0,
  trail: List<Waypoint> = [],
  trail_step: Size,
  stride: Int = 1,
}

// Returns points along a cheapest path, the last of which is `to`. The first is just one edit after
// `from`, so each stretch between them is smaller than the whole.
fn waypoints(comparison: Comparison, from: Point, to: Point, trail_step: Size) -> List<Point> {
  claim result.last() == to

  var search = Search(from, to, comparison.scheme.letter_cost, trail_step)
  loop {
    search.spread(comparison)
    if search.lanes[search.goal].head.model == to.model { return search.path() }
    search.tick()
  }
}

fn Search.new(from: Point, to: Point, gap_cost: u8, trail_step: Size) -> Search {
  rows = to.model - from.model
  columns = to.answer - from.answer
  unreached = Lane { head: Head { model: -1, waypoint: no_waypoint, edits: 0 }, is_fresh: false }
  var search = Search {
    to,
    shift: to.model - from.answer,
    goal: columns,
    lanes: List.filled(rows + columns + 1, unreached),
    lowest: rows,
    highest: rows,
    arrivals: List.filled(2 * Int(gap_cost) + 1, List<Arrival>()),
    trail_step,
  }

  _ = search.lanes[rows].offer(Head { model: from.model, waypoint: no_waypoint, edits: 0 })
  search
}

// Keeps a head if it has come further than the lane's own, and returns whether it has.
inline fn Lane.offer(edit self, head: Head) -> Bool {
  if head.model <= @head.model { return false }
  self = Lane { head, is_fresh: true }
  true
}

// Moves on by one unit of cost, and takes in the heads that are then due.
fn Search.tick(edit self) {
  @now = @slot_after(1)
  for arrival in @arrivals[@now] {
    if @lanes[arrival.diagonal].offer(arrival.head) {
      @lowest = min(@lowest, arrival.diagonal)
      @highest = max(@highest, arrival.diagonal)
    }
  }

  @arrivals[@now].clear()
}

inline fn Search.slot_after(self, delay: Int) -> Int {
  slot = @now + delay
  if slot < @arrivals.size { slot } else { slot - @arrivals.size }
}

// Advances each fresh lane. It goes from the outside in, since a gap toward the goal takes no time.
fn Search.spread(edit self, comparison: Comparison) {
  for diagonal in @lowest..@goal { @advance(comparison, diagonal) }
  for diagonal in reverse @goal..max(@highest, @goal) + 1 { @advance(comparison, diagonal) }
  @lowest = @goal
  @highest = @goal
}

inline fn Search.advance(edit self, comparison: Comparison, diagonal: Int) {
  if not @lanes[diagonal].is_fresh { return }
  var head = @lanes[diagonal].head
  start = Point { model: head.model, answer: head.model + diagonal - @shift }
  if head.edits >= @stride or (head.edits == 1 and head.waypoint == no_waypoint) {
    head.waypoint = @record(Waypoint { point: start, previous: head.waypoint })
    head.edits = 0
  }

  stop = comparison.slide(start, @to)
  head.model = stop.model
  @lanes[diagonal] = Lane { head, is_fresh: false }

  same_letter = Head { ..head, edits: head.edits + 1 }
  next_letter = Head { ..same_letter, model: head.model + 1 }
  away = 2 * Int(comparison.scheme.letter_cost)
  has_model = stop.model < @to.model
  has_answer = stop.answer < @to.answer
  if has_model and has_answer {
    @send(diagonal, next_letter, comparison.scheme.cost(mistake_at(comparison, stop)))
  }

  if has_model {
    @send(diagonal - 1, next_letter, if diagonal > @goal { 0 } else { away })
  }

  if has_answer {
    @send(diagonal + 1, same_letter, if diagonal < @goal { 0 } else { away })
  }
}

inline fn Search.send(edit self, diagonal: Int, head: Head, delay: Int) {
  if delay == 0 {
    _ = @lanes[diagonal].offer(head)
  } else if head.model > @lanes[diagonal].head.model {
    slot = @slot_after(delay)
    @arrivals[slot].push(Arrival { diagonal, head })
  }
}

inline fn Search.record(edit self, waypoint: Waypoint) -> Int {
  @trail.push(waypoint)
  if @trail.size == @stride * @trail_step { @stride += 1 }
  @trail.size - 1
}

fn Search.path(self) -> List<Point> {
  var points: List<Point> = [@to], at = @lanes[@goal].head.waypoint
  while at != no_waypoint {
    points.push(@trail[at].point)
    at = @trail[at].previous
  }

  points.reverse()
  points
}
