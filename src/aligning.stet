// Finds the cheapest edits that turn the model into an answer.
//
// It's a wavefront search. On each diagonal of the usual edit-distance grid, only the furthest
// point reached so far matters, and matching letters are passed for free, four at a time. So the
// work grows with the square of the mistakes, and hardly with the length of the text.
//
// Time stands for cost, plus that of the gaps that are still needed to reach the last diagonal (as
// in A*). A gap toward that diagonal then takes no time, and one away from it takes twice its cost.
// That keeps an answer that stops halfway cheap to mark.
//
// Remembering every step would take too much memory for a long, bad answer. So the longer the trail
// gets, the fewer steps it keeps, and the short stretches between those are searched again.

part proofs/aligning

import ./codes { Kind }
import ./comparing { Comparison, Point }
import ./proofs/distance { detour, further_is_better, gaps_are_needed, matches_are_free, one_step }
import ./rules { Place, Texts, origin, place }

// A mistake, and the point just before it.
pub data Edit { kind: Kind, at: Point }

// The distance between waypoints grows by one edit each time that the trail gains this many.
const default_trail_step = 4096

// A search is swept each time that it has sent this many heads for each of its lanes.
const sweep_step = 8

pub fn align(comparison: Comparison, trail_step: Size = default_trail_step) -> List<Edit> {
  require trail_step > 0

  spec texts = comparison.texts

  claim texts.explained_by(result, texts.end())
  claim texts.cost_of(result) == texts.least_cost(origin(), texts.end())
  claim if texts.model == texts.answer { result.is_empty() }

  var edits = List<Edit>()
  explain(comparison, Point { model: 0, answer: 0 }, comparison.end(), trail_step, edit edits)
  proof distance.no_explanation_is_cheaper(texts, edits, texts.end())
  edits
}

// Adds the cheapest edits that lead from one point to another.
fn explain(
  comparison: Comparison,
  start: Point,
  to: Point,
  trail_step: Size,
  edit edits: List<Edit>,
) {
  spec texts = comparison.texts
  proved require texts.explained_by(edits, place(start))

  claim texts.explained_by(edits, place(to))
  claim texts.cost_of(edits) <= texts.cost_of(old edits) + texts.least_cost(place(start), place(to))
  claim if texts.agree(place(start), place(to)) { edits == old edits }

  from = comparison.slide(start, to)
  proof further_is_better(texts, place(start), place(from), place(to))
  proof gaps_are_needed(texts, place(from), place(to))
  proof one_step(texts, place(from))
  spec spent = texts.cost_of(edits)
  match (to.model - from.model, to.answer - from.answer) {
    (0, _) => for answer in from.answer..to.answer {
      invariant texts.explained_by(edits, Place { model: from.model, answer })
      invariant texts.cost_of(edits) == spent + texts.gap() * (answer - from.answer)

      edits.push(Edit { kind: :extra, at: Point { ..from, answer } })
    }
    (_, 0) => for model in from.model..to.model {
      invariant texts.explained_by(edits, Place { model, answer: from.answer })
      invariant texts.cost_of(edits) == spent + texts.gap() * (model - from.model)

      edits.push(Edit { kind: :missing, at: Point { ..from, model } })
    }
    (1, 1) => edits.push(Edit { kind: mistake_at(comparison, from), at: from })
    else => {
      var previous = from
      points = waypoints(comparison, from, to, trail_step)
      for done, waypoint in points {
        invariant place(previous) == last_place(place(from), points[..done])
        invariant texts.cost_of(edits) <= spent + route_cost(texts, place(from), points[..done])

        // allow(may-not-terminate): each stretch is smaller than the whole, and has only a small
        // share of its edits, so this goes just a few calls deep.
        explain(comparison, previous, waypoint, trail_step, edit edits)
        previous = waypoint
      }
    }
  }
}

inline fn mistake_at(comparison: Comparison, at: Point) -> Kind {
  comparison.kind_at(at) else panic("a slide stops at a mistake")
}

// A point on some path, and the position in the trail of the one before it.
data Waypoint { point: Point, previous: Int }

const no_waypoint = -1

// The end of a path: how far it is into the model, its last waypoint, and its edits since then.
data Head { model: Int, waypoint: Int, edits: Int }

// A diagonal's furthest head. A fresh one hasn't yet slid, or tried its three edits.
data Lane { head: Head, is_fresh: Bool }

data Arrival { diagonal: Int, head: Head }

type Search {
  to: Point,
  // A point's diagonal is its answer minus its model plus this, which numbers them from 0.
  shift: Int,
  goal: Int,
  lanes: List<Lane>,
  // No lane outside these is fresh.
  lowest: Int,
  highest: Int,
  // A ring, with a slot for each tick up to the longest that an edit takes.
  arrivals: List<List<Arrival>>,
  now: Int = 0,
  // How many heads have gone into the ring since it was last swept.
  sent: Int = 0,
  trail: List<Waypoint> = [],
  trail_step: Size,
  stride: Int = 1,
  course: ProofOnly<Course>,
  clock: ProofOnly<Time>,
}

// Returns points along a cheapest path, the last of which is `to`. The first is just one edit after
// `from`, so each stretch between them is smaller than the whole.
fn waypoints(comparison: Comparison, from: Point, to: Point, trail_step: Size) -> List<Point> {
  spec texts = comparison.texts
  proved require texts.span(place(from), place(to))

  claim result.last() == to
  claim route_cost(texts, place(from), result) <= texts.least_cost(place(from), place(to))

  var search = Search(comparison, from, to, trail_step)
  spec var lead = Target { diagonal: to.model - from.model, model: from.model, delay: 0 }
  loop {
    // Some point of a cheapest path is always on time. proofs/aligning.stet has the argument.
    invariant search.is_ready() and search.is_led_by(lead)

    search.spread(comparison)
    if search.lanes[search.goal].head.model == to.model {
      proof the_route_is_cheapest(search, lead)
      return search.path()
    }

    spec next = search.next_lead(lead)
    search.tick()
    if search.sent > sweep_step * search.lanes.size { search.sweep() }
    spec lead = Target { ..next, delay: next.delay - 1 }
  }
}

fn Search.new(comparison: Comparison, from: Point, to: Point, trail_step: Size) -> Search {
  spec course = Course { texts: comparison.texts, from: place(from), to: place(to) }
  proved require comparison.texts.span(place(from), place(to))

  claim result.course == course and result.is_ready()
  claim result.is_led_by(Target { diagonal: to.model - from.model, model: from.model, delay: 0 })

  rows = to.model - from.model
  columns = to.answer - from.answer
  unreached = Lane { head: Head { model: -1, waypoint: no_waypoint, edits: 0 }, is_fresh: false }
  var search = Search {
    to,
    shift: to.model - from.answer,
    goal: columns,
    lanes: List.filled(rows + columns + 1, unreached),
    lowest: rows,
    highest: rows,
    arrivals: List.filled(2 * Int(comparison.scheme.letter_cost) + 1, List<Arrival>()),
    trail_step,
    course: proof_only(course),
    clock: proof_only(Time { value: course.toll(rows) }),
  }

  _ = search.lanes[rows].offer(Head { model: from.model, waypoint: no_waypoint, edits: 0 })
  search
}

// Keeps a head if it has come further than the lane's own, and returns whether it has.
inline fn Lane.offer(edit self, head: Head) -> Bool {
  if head.model <= @head.model { return false }
  self = Lane { head, is_fresh: true }
  true
}

// Moves on by one unit of cost, and takes in the heads that are then due.
fn Search.tick(edit self) {
  proved require @is_ready()

  claim @is_ready() and @course == old @course and @clock.value == old @clock.value + 1
  claim every target: Target {
    not (old self).will_reach(target) or @will_reach(Target { ..target, delay: target.delay - 1 })
  }

  @now = @slot_after(1)
  @clock = proof_only(Time { value: @clock.value + 1 })
  for done, arrival in @arrivals[@now] {
    invariant every diagonal, lane in @lanes {
      lane.is_sound(@course, @trail, diagonal, @clock.value)
        and lane.follows((old @lanes)[diagonal])
    }

    invariant every come in @arrivals[@now][..done] {
      @lanes[come.diagonal].head.model >= come.head.model
    }

    if @lanes[arrival.diagonal].offer(arrival.head) {
      @lowest = min(@lowest, arrival.diagonal)
      @highest = max(@highest, arrival.diagonal)
    }
  }

  @arrivals[@now].clear()
  prove every target: Target {
    if (old self).will_reach(target) {
      @will_reach(target) and @will_reach(Target { ..target, delay: target.delay - 1 })
    }
  }
}

// Rebuilds the ring without its spare room, and without the heads that have been overtaken on their
// way. That leaves a few for each lane, however many slots the level's costs give the ring.
fn Search.sweep(edit self) {
  proved require @is_ready()

  claim @is_ready() and @builds_on(old self)

  @arrivals = @arrivals.map(due => due.filter(arrival => arrival.is_ahead(@lanes)))
  @sent = 0
}

inline fn Arrival.is_ahead(self, lanes: [Lane]) -> Bool {
  @head.model > lanes[@diagonal].head.model
}

inline fn Search.slot_after(self, delay: Int) -> Int {
  slot = @now + delay
  if slot < @arrivals.size { slot } else { slot - @arrivals.size }
}

// Advances each fresh lane. It goes from the outside in, since a gap toward the goal takes no time.
fn Search.spread(edit self, comparison: Comparison) {
  proved require @is_ready() and @course.texts == comparison.texts

  claim @is_ready() and @is_fresh_only_in(0, -1) and @builds_on(old self)

  highest = max(@highest, @goal)
  for diagonal in @lowest..@goal {
    // No progress is lost, and the lanes that have been passed stay done.
    invariant @is_sound() and @is_thorough() and @builds_on(old self)
    invariant @is_fresh_only_in(min(diagonal, @goal), highest)

    @advance(comparison, diagonal)
  }

  for diagonal in reverse @goal..highest + 1 {
    invariant @is_fresh_only_in(@goal, diagonal - 1)

    @advance(comparison, diagonal)
  }

  spec advanced = self
  @lowest = @goal
  @highest = @goal
  proof nothing_is_forgotten(advanced, self)
}

inline fn Search.advance(edit self, comparison: Comparison, diagonal: Int) {
  proved require @is_sound() and @is_thorough() and @course.texts == comparison.texts

  claim @is_sound() and @is_thorough() and @builds_on(old self)

  // Only the next lane toward the goal can have become fresh.
  claim every other, lane in @lanes {
    not lane.is_fresh
      or (other != diagonal and (old @lanes)[other].is_fresh)
      or diagonal + 1 == other <= @goal
      or diagonal - 1 == other >= @goal
  }

  if not @lanes[diagonal].is_fresh { return }
  var head = @lanes[diagonal].head
  start = Point { model: head.model, answer: head.model + diagonal - @shift }
  if head.edits >= @stride or (head.edits == 1 and head.waypoint == no_waypoint) {
    waypoint = Waypoint { point: start, previous: head.waypoint }
    head.waypoint = @record(waypoint)
    head.edits = 0
    proof a_waypoint_is_free(
      @course,
      old @trail,
      diagonal,
      (old @lanes)[diagonal].head,
      waypoint,
      head,
    )
  }

  stop = comparison.slide(start, @to)
  proof matches_are_free(comparison.texts, place(start), place(stop))
  proof a_head_moves(@course, @trail, diagonal, head, diagonal, Head { ..head, model: stop.model })
  head.model = stop.model
  @lanes[diagonal] = Lane { head, is_fresh: false }
  proof nothing_is_forgotten(old self, self)
  prove @is_sound()

  same_letter = Head { ..head, edits: head.edits + 1 }
  next_letter = Head { ..same_letter, model: head.model + 1 }
  away = 2 * Int(comparison.scheme.letter_cost)
  has_model = stop.model < @to.model
  has_answer = stop.answer < @to.answer
  proof one_step(comparison.texts, place(stop))
  if has_model and has_answer {
    // Like each gap below, the change is paid for by its delay.
    proof a_head_moves(@course, @trail, diagonal, head, diagonal, next_letter)
    @send(diagonal, next_letter, comparison.scheme.cost(mistake_at(comparison, stop)))
  }

  if has_model {
    proof a_head_moves(@course, @trail, diagonal, head, diagonal - 1, next_letter)
    @send(diagonal - 1, next_letter, if diagonal > @goal { 0 } else { away })
  }

  if has_answer {
    proof a_head_moves(@course, @trail, diagonal, head, diagonal + 1, same_letter)
    @send(diagonal + 1, same_letter, if diagonal < @goal { 0 } else { away })
  }

  prove @has_tried(diagonal, stop.model)
}

inline fn Search.send(edit self, diagonal: Int, head: Head, delay: Int) {
  proved require @is_sound() and 0 <= delay < @arrivals.size
  proved require @course.is_paid(@trail, diagonal, head, @clock.value + delay)

  claim @is_sound() and @builds_on(old self) and @trail == old @trail
  claim @will_reach(Target { diagonal, model: head.model, delay })
  claim every other, lane in @lanes {
    lane == (old @lanes)[other] or (lane.is_fresh and other == diagonal and delay == 0)
  }

  if delay == 0 {
    _ = @lanes[diagonal].offer(head)
  } else if head.model > @lanes[diagonal].head.model {
    slot = @slot_after(delay)
    @arrivals[slot].push(Arrival { diagonal, head })
    @sent += 1
  }
}

inline fn Search.record(edit self, waypoint: Waypoint) -> Int {
  proved require @is_sound() and no_waypoint <= waypoint.previous < @trail.size

  claim @is_sound() and @trail == old @trail + [waypoint] and result == old @trail.size

  @trail.push(waypoint)
  if @trail.size == @stride * @trail_step { @stride += 1 }
  @trail.size - 1
}

fn Search.path(self) -> List<Point> {
  proved require @is_sound()

  claim result == route(@trail, @lanes[@goal].head.waypoint) + [@to]

  var points: List<Point> = [@to], at = @lanes[@goal].head.waypoint
  while at != no_waypoint {
    invariant route(@trail, at) + points.reversed()
      == route(@trail, @lanes[@goal].head.waypoint) + [@to]

    points.push(@trail[at].point)
    at = @trail[at].previous
  }

  points.reverse()
  points
}
