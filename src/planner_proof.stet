// Why the search finds the quickest routes. None of this runs.
part of planner

// The search's variables at one point.
spec data Progress { reached: Times, arrows: Plan, candidates: [Candidate] }

spec fn Candidate.choice(self) -> Arrow? {
  corridor = try @corridor
  Arrow { direction: corridor.direction, to: corridor.to }
}

spec fn holds(candidates: [Candidate], candidate: Candidate) -> Bool {
  any each in candidates { identical(each, candidate) }
}

spec fn has_candidate(candidates: [Candidate], place: Str, choice: Arrow?, seconds: Int) -> Bool {
  any each in candidates {
    each.place == place and each.choice() == choice and each.seconds == seconds
  }
}

// Its place does take that long, by places that have been reached.
spec fn is_real(terrain: Terrain, reached: Times, candidate: Candidate) -> Bool {
  takes(terrain, reached, candidate.place, candidate.choice(), candidate.seconds)
    and (if candidate.corridor is some(corridor) { corridor.from == candidate.place })
}

// The places that have been reached have their best times, and no candidate is quicker than any of
// them. Each way for another place to join them is a candidate.
spec fn is_underway(
  terrain: Terrain,
  reached: Times,
  arrows: Plan,
  candidates: [Candidate],
) -> Bool {
  has_times(terrain, reached, arrows)
    and (every candidate in candidates { is_real(terrain, reached, candidate) })
    and (every candidate in candidates {
      every _, seconds in reached { seconds <= candidate.seconds }
    })
    and every place: Text, choice: Arrow?, seconds: Int {
      if takes(terrain, reached, place, choice, seconds) {
        is_accounted_for(reached, arrows, candidates, place, choice, seconds)
      }
    }
}

spec fn is_accounted_for(
  reached: Times,
  arrows: Plan,
  candidates: [Candidate],
  place: Str,
  choice: Arrow?,
  seconds: Int,
) -> Bool {
  if reached.has(place) {
    is_no_better(reached, arrows, place, choice, seconds)
  } else {
    has_candidate(candidates, place, choice, seconds)
  }
}

proof fn is_ordering(candidates: [Candidate]) { claim is_strict_weak_order(candidates, is_before) }

// `best` was the first of the candidates, and `rest` is the others.
spec fn is_popped(candidates: [Candidate], best: Candidate, rest: [Candidate]) -> Bool {
  holds(candidates, best)
    and (every each in candidates { not is_before(each, best) })
    and (every each in candidates { identical(each, best) or holds(rest, each) })
    and every each in rest { holds(candidates, each) }
}

spec fn is_entrance(terrain: Terrain, place: Str, corridor: Corridor) -> Bool {
  corridor.to == place
    and terrain.layout.corridors.get((corridor.from, corridor.direction)) == corridor
    and is_usable(terrain, corridor.from, Arrow { direction: corridor.direction, to: corridor.to })
}

spec fn are_entrances(terrain: Terrain, place: Str, corridors: [read Corridor]) -> Bool {
  (every corridor in corridors { is_entrance(terrain, place, corridor) })
    and every _, corridor in terrain.layout.corridors {
      if is_entrance(terrain, place, corridor) { corridors.has(corridor) }
    }
}

spec fn only_adds_real(
  terrain: Terrain,
  reached: Times,
  earlier: [Candidate],
  candidates: [Candidate],
) -> Bool {
  (every each in earlier { holds(candidates, each) }) and every each in candidates {
    holds(earlier, each) or (is_real(terrain, reached, each) and not reached.has(each.place))
  }
}

// Any time that this corridor's junction gets by it is a candidate.
spec fn is_offered(
  terrain: Terrain,
  reached: Times,
  corridor: Corridor,
  candidates: [Candidate],
) -> Bool {
  if reached.has(corridor.from) { return true }
  arrow = Arrow { direction: corridor.direction, to: corridor.to }
  if terrain.conditions.responding.has(corridor.from) {
    if seconds_along(terrain, reached, corridor.from, arrow) is some(seconds) {
      has_candidate(candidates, corridor.from, arrow, seconds)
    }
  } else if seconds_past_silent(terrain, reached, corridor.from) is some(seconds) {
    has_candidate(candidates, corridor.from, none, seconds)
  } else {
    true
  }
}

// The candidates now have all that reaching `place` made possible, and nothing false.
spec fn is_extended(
  terrain: Terrain,
  reached: Times,
  place: Str,
  earlier: [Candidate],
  candidates: [Candidate],
) -> Bool {
  only_adds_real(terrain, reached, earlier, candidates)
    and every _, corridor in terrain.layout.corridors {
      if is_entrance(terrain, place, corridor) {
        is_offered(terrain, reached, corridor, candidates)
      }
    }
}

// `reached` is `earlier`, with one more place.
spec fn adds_place(earlier: Times, reached: Times, place: Str, seconds: Int) -> Bool {
  not earlier.has(place)
    and reached.get(place) == seconds
    and every other: Text { other == place or reached.get(other) == earlier.get(other) }
}

// Reaching a place changes no time that was known. A new time comes by a corridor into that place,
// and so is longer than its own.
proof fn times_grow(
  terrain: Terrain,
  earlier: Times,
  reached: Times,
  added: Text,
  least: Int,
  place: Text,
  choice: Arrow?,
  seconds: Int,
) {
  require adds_place(earlier, reached, added, least)
  claim if takes(terrain, earlier, place, choice, seconds) {
    takes(terrain, reached, place, choice, seconds)
  }

  claim if takes(terrain, reached, place, choice, seconds)
      and not takes(terrain, earlier, place, choice, seconds) {
    seconds > least
  }
}

proof fn new_time_is_offered(
  terrain: Terrain,
  earlier: Times,
  reached: Times,
  added: Text,
  least: Int,
  rest: [Candidate],
  candidates: [Candidate],
  place: Text,
  choice: Arrow?,
  seconds: Int,
) {
  require adds_place(earlier, reached, added, least)
  require is_extended(terrain, reached, added, rest, candidates)
  claim if takes(terrain, reached, place, choice, seconds)
      and not takes(terrain, earlier, place, choice, seconds)
      and not reached.has(place) {
    has_candidate(candidates, place, choice, seconds)
  }
}

// The best candidate can't be beaten later, since every later one is at least as slow.
proof fn reaching_keeps_underway(
  terrain: Terrain,
  before: Progress,
  best: Candidate,
  rest: [Candidate],
  after: Progress,
) {
  require is_underway(terrain, before.reached, before.arrows, before.candidates),
    is_popped(before.candidates, best, rest)
  require adds_place(before.reached, after.reached, best.place, best.seconds)
  require after.arrows.get(best.place) == best.choice()
  require every other: Text {
    other == best.place or after.arrows.get(other) == before.arrows.get(other)
  }

  require is_extended(terrain, after.reached, best.place, rest, after.candidates)
  claim is_underway(terrain, after.reached, after.arrows, after.candidates)

  prove every place: Text, choice: Arrow?, seconds: Int {
    if takes(terrain, before.reached, place, choice, seconds) {
      takes(terrain, after.reached, place, choice, seconds)
    }
  } by {
    times_grow(
      terrain, before.reached, after.reached, best.place, best.seconds, place, choice, seconds,
    )
  }

  prove has_times(terrain, after.reached, after.arrows)
  prove every candidate in after.candidates { is_real(terrain, after.reached, candidate) }
  prove every _, seconds in after.reached { seconds <= best.seconds }
  prove every candidate in after.candidates { best.seconds <= candidate.seconds } by {
    times_grow(
      terrain,
      before.reached,
      after.reached,
      best.place,
      best.seconds,
      candidate.place,
      candidate.choice(),
      candidate.seconds,
    )
  }

  prove every place: Text, choice: Arrow?, seconds: Int {
    if takes(terrain, after.reached, place, choice, seconds) {
      is_accounted_for(after.reached, after.arrows, after.candidates, place, choice, seconds)
    }
  } by {
    times_grow(
      terrain, before.reached, after.reached, best.place, best.seconds, place, choice, seconds,
    )
    new_time_is_offered(
      terrain, before.reached, after.reached, best.place, best.seconds, rest, after.candidates,
      place, choice, seconds,
    )
    cases takes(terrain, before.reached, place, choice, seconds)
  }
}
