// Lemmas for the aligner's claims.

part of aligning

// Why the search finds a cheapest path:
// - Each head is paid for. Its path so far, and the gaps that it still needs, cost no more than the
//   time at which it reaches its lane.
// - Some point of a cheapest path, the lead, is always on time. It's been reached or it soon will
//   be, since each lane that has been advanced has sent on all three of its edits.
// So the clock never passes the least cost, and the head that reaches the end has cost no more.

// The stretch that a search is for.
spec data Course { texts: Texts, from: Place, to: Place }

// The sum of a search's ticks, counted from the cost of the gaps that it needs at the start.
spec data Time { value: Int }

spec fn Course.goal(self) -> Int { @to.answer - @from.answer }

spec fn Course.place(self, diagonal: Int, model: Int) -> Place {
  Place { model, answer: model + diagonal - (@to.model - @from.answer) }
}

spec fn Course.has(self, at: Place) -> Bool { @texts.span(@from, at) and @texts.span(at, @to) }

// The cost of the gaps from a diagonal to the last.
spec fn Course.toll(self, diagonal: Int) -> Int {
  opaque

  @texts.gap() * max(diagonal - @goal(), @goal() - diagonal)
}

proof fn tolls_step(course: Course, diagonal: Int) {
  spec toll = course.toll(diagonal)
  spec gap = course.texts.gap()

  claim course.toll(diagonal - 1) == if diagonal > course.goal() { toll - gap } else { toll + gap }
  claim course.toll(diagonal + 1) == if diagonal < course.goal() { toll - gap } else { toll + gap }
  claim course.toll(course.goal()) == 0
}

// The least time that it takes from a point to the end.
spec fn Course.time_left(self, diagonal: Int, model: Int) -> Int {
  @texts.least_cost(@place(diagonal, model), @to) - @toll(diagonal)
}

// The points of a path, up to and including one of the trail's waypoints.
spec fn route(trail: [Waypoint], at: Int) -> [Point] {
  if not (0 <= at < trail.size) { return [] }
  route(trail[..at], trail[at].previous) + [trail[at].point]
}

spec fn last_place(from: Place, points: [Point]) -> Place {
  if points.last() is some(point) { place(point) } else { from }
}

// The least cost of going through some points in turn.
spec fn route_cost(texts: Texts, from: Place, points: [Point]) -> Int {
  last = points.last() else return 0
  before = points[..points.size - 1]
  route_cost(texts, from, before) + texts.least_cost(last_place(from, before), place(last))
}

// Whether a head is on the course, and could have got there by a time.
spec fn Course.is_paid(self, trail: [Waypoint], diagonal: Int, head: Head, time: Int) -> Bool {
  @holds(trail, diagonal, head) and @due(trail, diagonal, head) <= time
}

spec fn Course.holds(self, trail: [Waypoint], diagonal: Int, head: Head) -> Bool {
  opaque

  claim if result {
    @has(@place(diagonal, head.model)) and no_waypoint <= head.waypoint < trail.size
  }

  at = @place(diagonal, head.model)
  no_waypoint <= head.waypoint < trail.size
    and @has(at)
    and @texts.span(last_place(@from, route(trail, head.waypoint)), at)
}

spec fn Course.due(self, trail: [Waypoint], diagonal: Int, head: Head) -> Int {
  opaque

  points = route(trail, head.waypoint)
  route_cost(@texts, @from, points)
    + @texts.least_cost(last_place(@from, points), @place(diagonal, head.model))
    + @toll(diagonal)
}

proof fn a_waypoint_is_free(
  course: Course,
  trail: [Waypoint],
  diagonal: Int,
  head: Head,
  added: Waypoint,
  next: Head,
) {
  require course.holds(trail, diagonal, head), added.previous == head.waypoint
  require place(added.point) == course.place(diagonal, head.model)
  require next.model == head.model, next.waypoint == trail.size

  claim course.holds(trail + [added], diagonal, next)
  claim course.due(trail + [added], diagonal, next) == course.due(trail, diagonal, head)
}

proof fn a_head_moves(
  course: Course,
  trail: [Waypoint],
  diagonal: Int,
  head: Head,
  next_diagonal: Int,
  next: Head,
) {
  spec from = course.place(diagonal, head.model)
  spec to = course.place(next_diagonal, next.model)

  require course.holds(trail, diagonal, head), next.waypoint == head.waypoint
  require course.texts.span(from, to), course.has(to)

  claim course.holds(trail, next_diagonal, next)
  claim course.due(trail, next_diagonal, next) - course.toll(next_diagonal)
    <= course.due(trail, diagonal, head) - course.toll(diagonal) + course.texts.least_cost(from, to)

  detour(course.texts, last_place(course.from, route(trail, head.waypoint)), from, to)
}

// How many ticks it is until a slot's heads arrive.
spec fn Search.wait(self, slot: Int) -> Int {
  if slot >= @now { slot - @now } else { slot + @arrivals.size - @now }
}

spec fn Search.is_sound(self) -> Bool {
  course = @course
  course.to == place(@to)
    and course.texts.span(course.from, course.to)
    and @shift == course.to.model - course.from.answer
    and @goal == course.goal()
    and @lanes.size == course.to.model - course.from.model + course.goal() + 1
    and @arrivals.size == 2 * course.texts.gap() + 1
    and 0 <= @now < @arrivals.size
    and @arrivals[@now].is_empty()
    and (every at, waypoint in @trail { no_waypoint <= waypoint.previous < at })
    and (every diagonal, lane in @lanes { lane.is_sound(course, @trail, diagonal, @clock.value) })
    and every slot, due in @arrivals {
      every arrival in due {
        course.is_paid(@trail, arrival.diagonal, arrival.head, @clock.value + @wait(slot))
      }
    }
}

spec fn Lane.is_sound(self, course: Course, trail: [Waypoint], diagonal: Int, time: Int) -> Bool {
  if @head.model < 0 { not @is_fresh } else { course.is_paid(trail, diagonal, @head, time) }
}

spec fn Search.is_fresh_only_in(self, low: Int, high: Int) -> Bool {
  every diagonal, lane in @lanes { low <= diagonal <= high or not lane.is_fresh }
}

// A point on a diagonal, and a number of ticks from now.
spec data Target { diagonal: Int, model: Int, delay: Int }

// Whether a head will have come at least that far by then.
spec fn Search.will_reach(self, target: Target) -> Bool {
  opaque

  (0 <= target.diagonal < @lanes.size and @lanes[target.diagonal].head.model >= target.model)
    or any slot, due in @arrivals {
      @wait(slot) <= target.delay and any arrival in due {
        arrival.diagonal == target.diagonal and arrival.head.model >= target.model
      }
    }
}

// Whether each edit that's possible at a point has been sent on.
spec fn Search.has_tried(self, diagonal: Int, model: Int) -> Bool {
  course = @course
  at = course.place(diagonal, model)
  away = 2 * course.texts.gap()
  has_model = at.model < course.to.model
  has_answer = at.answer < course.to.answer
  changed = Target { diagonal, model: model + 1, delay: course.texts.change_cost(at) }
  missing = Target {
    diagonal: diagonal - 1,
    model: model + 1,
    delay: if diagonal > course.goal() { 0 } else { away },
  }

  extra = Target {
    diagonal: diagonal + 1,
    model,
    delay: if diagonal < course.goal() { 0 } else { away },
  }

  (not (has_model and has_answer) or @will_reach(changed))
    and (not has_model or @will_reach(missing))
    and (not has_answer or @will_reach(extra))
}

spec fn Search.is_thorough(self) -> Bool {
  every diagonal, lane in @lanes {
    lane.is_fresh or lane.head.model < 0 or @has_tried(diagonal, lane.head.model)
  }
}

spec fn Search.is_ready(self) -> Bool {
  @is_sound() and @is_thorough() and @is_fresh_only_in(@lowest, @highest)
}

spec fn Lane.follows(self, before: Lane) -> Bool {
  self == before or (@is_fresh and @head.model > before.head.model)
}

// Whether a search is a later state of another, in the same tick.
spec fn Search.builds_on(self, before: Search) -> Bool {
  @course == before.course
    and @clock == before.clock
    and every target: Target { not before.will_reach(target) or @will_reach(target) }
}

proof fn nothing_is_forgotten(before: Search, search: Search) {
  require search.now == before.now, search.lanes.size == before.lanes.size
  require search.arrivals.size == before.arrivals.size
  require every at, lane in before.lanes { search.lanes[at].head.model >= lane.head.model }
  require every slot, due in before.arrivals {
    every arrival in due { search.arrivals[slot].has(arrival) }
  }

  claim every target: Target { not before.will_reach(target) or search.will_reach(target) }
}

// Whether a head will reach a point in time to finish at the least cost.
spec fn Search.is_led_by(self, lead: Target) -> Bool {
  course = @course
  @will_reach(lead)
    and course.has(course.place(lead.diagonal, lead.model))
    and lead.delay >= 0
    and @clock.value + lead.delay + course.time_left(lead.diagonal, lead.model)
      <= course.texts.least_cost(course.from, course.to)
}

proof fn what_is_due_has_come(search: Search, target: Target) {
  require search.is_sound(), search.will_reach(target), target.delay <= 0

  claim 0 <= target.diagonal < search.lanes.size
  claim search.lanes[target.diagonal].head.model >= target.model
}

// When every lane has been advanced and none is at the end, there's a lead that's still on its way.
spec fn Search.next_lead(self, lead: Target) -> Target {
  opaque

  require @is_sound(), @is_thorough(), @is_fresh_only_in(0, -1), @is_led_by(lead)
  require @lanes[@goal].head.model != @to.model
  decreases (if lead.delay > 0 { 0 } else { 1 + max(lead.diagonal - @goal, @goal - lead.diagonal) })
  claim @is_led_by(result) and result.delay > 0

  if lead.delay > 0 { return lead }
  course = @course
  texts = course.texts
  diagonal = lead.diagonal
  proof what_is_due_has_come(self, lead)
  model = @lanes[diagonal].head.model
  at = course.place(diagonal, model)
  prove course.has(at) and at != course.to and @has_tried(diagonal, model)
  proof further_is_better(texts, course.place(diagonal, lead.model), at, course.to)
  proof tolls_step(course, diagonal)
  unfold texts.least_cost(at, course.to)
  least = texts.least_cost(at, course.to)
  away = 2 * texts.gap()
  if at.model < course.to.model
      and least == texts.gap() + texts.least_cost(at.moved(1, 0), course.to) {
    return @next_lead(Target {
      diagonal: diagonal - 1,
      model: model + 1,
      delay: if diagonal > @goal { 0 } else { away },
    })
  }

  if at.answer < course.to.answer
      and least == texts.gap() + texts.least_cost(at.moved(0, 1), course.to) {
    return @next_lead(Target {
      diagonal: diagonal + 1,
      model,
      delay: if diagonal < @goal { 0 } else { away },
    })
  }

  changed = Target { diagonal, model: model + 1, delay: texts.change_cost(at) }
  if changed.delay == 0 { proof what_is_due_has_come(self, changed) }
  changed
}

// The head that has reached the end came by a cheapest route.
proof fn the_route_is_cheapest(search: Search, lead: Target) {
  spec course = search.course

  require search.is_sound(), search.is_led_by(lead)

  spec head = search.lanes[search.goal].head

  require head.model == search.to.model

  claim route_cost(course.texts, course.from, route(search.trail, head.waypoint) + [search.to])
    <= course.texts.least_cost(course.from, course.to)

  gaps_are_needed(course.texts, course.place(lead.diagonal, lead.model), course.to)
}
