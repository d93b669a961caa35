// Joins two journeys into one that stops over on the way.

part of journeys

// A journey, with the times at which it gets to its stopover and leaves again.
pub data StopoverJourney { journey: Journey, arrives_at_stopover: Int, leaves_stopover: Int }

pub type InvalidStopover = negative_stay | at_start | at_destination

InvalidStopover is Shown {
  fn text(self) -> Text {
    match self {
      :negative_stay => "the stay is negative"
      :at_start => "the stopover is the start"
      :at_destination => "the stopover is the destination"
    }
  }
}

// Returns the best two halves that give the whole stay at `via` and can be caught, or none if
// there's no way. `from` and `to` may be the same. The best second half arrives first, then leaves
// last, and then has the fewest changes. Among those that tie, the first half decides in the same
// way. So they're two earliest arrivals, unless the stay is shorter than the change time.
pub fn Network.stop_over(
  self,
  from: Node,
  via: Node,
  to: Node,
  ready: Int,
  stay: Int,
) -> StopoverJourney? fails UnknownNode<Node> | InvalidStopover {
  spec are_listed = @change_times.has(from) and @change_times.has(via) and @change_times.has(to)
  claim succeeds == (are_listed and stay >= 0 and via != from and via != to)
  claim if fails UnknownNode { node } {
    not are_listed
      and node
        == if not @change_times.has(from) {
          from
        } else if not @change_times.has(via) {
          via
        } else {
          to
        }
  }

  claim if fails :negative_stay { are_listed and stay < 0 }
  claim if fails :at_start { are_listed and stay >= 0 and via == from }
  claim if fails :at_destination { are_listed and stay >= 0 and via == to }

  // It's the two earliest arrivals if they join up, as they do unless the stay is short.
  claim if succeeds
      and @earliest_arrival(from, via, ready) returns some(first)
      and first.arrives.checked_add(stay) is some(stay_ends)
      and @earliest_arrival(via, to, stay_ends) returns some(second)
      and (stay >= @change_times[via] or @leads_to(first, second)) {
    result is some(found) and found.is_made_of(first, second)
  }

  // Nobody is sent on a connection that they'd miss, or has their stay cut short.
  claim if succeeds and result is some(found) {
    @is_journey(from, to, found.journey)
      and found.leaves_stopover >= found.arrives_at_stopover + stay
  }

  claim if succeeds { @is_earliest_stopover(from, via, to, ready, stay, result) }

  (origin, stopover, target) = (@stop_of(from), @stop_of(via), @stop_of(to))
  if stay < 0 { fail InvalidStopover.negative_stay }
  if stopover == origin { fail InvalidStopover.at_start }
  if stopover == target { fail InvalidStopover.at_destination }

  first = try @earliest_arrival(from, via, ready)
  proof time_runs_forward(self, from, via)
  second = try @earliest_arrival(via, to, try first.arrives.checked_add(stay))
  proof halves_make_a_journey(self, from, via, to, ready, stay)
  if @can_follow(first, second, stopover) { return join(first, second) }
  @stop_over_briefly(origin, stopover, target, ready, stay, first, soonest: second.arrives)
}

// Finds the best halves for a stay that's shorter than the change time. `first` is the earliest
// arrival at the stopover, and it's no use looking for a way on that arrives before `soonest`.
fn Network.stop_over_briefly(
  self,
  origin: Size,
  stopover: Size,
  target: Size,
  ready: Int,
  stay: Int,
  first: Journey,
  soonest: Int,
) -> StopoverJourney? {
  proved require @is_brief_stopover(origin, stopover, target, ready, stay, first)
  proved require first.arrives + stay <= soonest
  spec from = @change_times.key_at(origin)
  spec via = @change_times.key_at(stopover)
  spec to = @change_times.key_at(target)
  claim @is_earliest_stopover(from, via, to, ready, stay, result)

  @look_ahead(ready, deadline => {
    if deadline < soonest { return none }
    @stop_over_by(origin, stopover, target, ready, stay, first, deadline)
  })
}

// Does the same, but finds nothing that arrives after the deadline. Until `first` could be changed
// from, the only way on is by the vehicle that one came on, and any that one can come on will do.
fn Network.stop_over_by(
  self,
  origin: Size,
  stopover: Size,
  target: Size,
  ready: Int,
  stay: Int,
  first: Journey,
  deadline: Int,
) -> StopoverJourney? {
  proved require @is_brief_stopover(origin, stopover, target, ready, stay, first)
  proved require first.arrives + stay <= deadline
  spec from = @change_times.key_at(origin)
  spec via = @change_times.key_at(stopover)
  spec to = @change_times.key_at(target)
  claim if result is not none or deadline == Int.max_value() {
    @is_earliest_stopover(from, via, to, ready, stay, result)
  }

  stay_ends = first.arrives + stay
  changed = i128(first.arrives) + @change_times.value_at(stopover)
  var inbound = Search.new(self, origin, Int(min(changed, deadline)), watched: stopover)
  inbound.leave_from_each(ready)
  ways_in = inbound.ways_to_carry_on(stopover, stay)

  barred = @barred_between(stopover, stay_ends, min(changed, i128(deadline) + 1), ways_in)

  // No second half that could be caught is barred.
  proof every_arrival_is_watched(inbound, stopover)
  prove every a: Journey {
    every b: Journey {
      if @are_halves(from, via, to, ready, stay, a, b) and b.arrives <= deadline {
        @links(stopover, target, b) and b.departs >= stay_ends and not barred.has(b.legs[0])
      }
    }
  } by {
    prove @links(origin, stopover, a) and first.arrives <= a.arrives
    if b.departs < changed {
      prove @stays_aboard(a.legs[a.legs.size - 1], b.legs[0])
      prove has_step_by(inbound.steps, a.legs[a.legs.size - 1])
      prove ways_in.has(b.legs[0])
    }
  }

  arrives = try @arrival_by(stopover, target, stay_ends, deadline, barred)
  var onward = Search.new(self, stopover, arrives, barred)
  second = try onward.next_journey(target, stay_ends)
  if @can_follow(first, second, stopover) { return join(first, second) }

  prove every next, at in ways_in { @is_at(@connections[next].from, stopover) } by {
    staying_is_real(self, inbound.steps[at].connection, next)
  }

  // Other vehicles may go on just as well, and then the way in decides.
  var tied = Search.new(self, stopover, arrives, barred)
  tied.leave_from(second.departs, preferred: inbound.by_best_way_in(ways_in, second.departs))
  proof best_is_first(tied, target)
  way_on = tied.trace_back(tied.best[target]?.step else never)
  way_in = inbound.trace_back(ways_in[way_on.legs[0]])
  prove @are_halves(from, via, to, ready, stay, way_in, way_on)
  join(way_in, way_on)
}

// Returns the connections that carry on at one time, starting with the one whose way in is best.
// `ways_in` is in the order of its steps, which settles those that arrive together: after
// `leave_from_each`, an earlier step set out later, or as late with no more changes.
fn Search.by_best_way_in(self, ways_in: Map<Size, Size>, departs: Int) -> List<Size> {
  proved require every next, at in ways_in { next < @network.connections.size and at < @steps.size }
  claim every next in result {
    ways_in.has(next) and @network.connections[next].departs == departs
  }

  var ways = List<(Size, Int)>()
  for next, at in ways_in {
    if @network.connections[next].departs == departs { ways.push((next, @steps[at].arrives)) }
  }

  ways.sort_by_int(((_, arrives)) => arrives)
  ways.map(((next, _)) => next)
}

// Returns the connections with which a vehicle carries on from a stop, after waiting there for a
// whole stay. Each has the step that came in on that vehicle.
fn Search.ways_to_carry_on(self, stopover: Size, stay: Int) -> Map<Size, Size> {
  proved require @is_sound()
  claim every next, at in result {
    at < @steps.size and @network.waits_at(stopover, stay, @steps[at], next)
  }

  claim every step in @steps {
    every next: Size {
      if @network.waits_at(stopover, stay, step, next) { result.has(next) }
    }
  }

  var ways_in = Map<Size, Size>()
  for at, step in @steps {
    if step.stop == stopover
        and @network.next_in_run(step.connection) is some(next)
        and @network.connections[next].departs >= i128(step.arrives) + stay {
      ways_in[next] = at
    }
  }

  ways_in
}

// Returns what leaves a stop from `start` until just before `end`, and has no way in.
fn Network.barred_between(
  self,
  stopover: Size,
  start: Int,
  end: i128,
  ways_in: Map<Size, Size>,
) -> Set<Size> {
  proved require stopover < @boards.size
  claim every connection in result {
    @leaves_between(connection, stopover, start, end) and not ways_in.has(connection)
  }

  claim every connection: Size {
    if @leaves_between(connection, stopover, start, end) {
      result.has(connection) or ways_in.has(connection)
    }
  } by {
    prove is_on_a_board(connection, @connections[connection], @change_times, @boards)
  }

  board = @boards[stopover][..]
  first = first_leaving_from(board, start, none)
  var barred = Set<Size>()
  for at in first..board.size {
    invariant every done in first..at {
      barred.has(board[done].connection) or ways_in.has(board[done].connection)
    }

    departure = board[at]
    if departure.departs >= end { break }
    if not ways_in.has(departure.connection) { barred.add(departure.connection) }
  }

  barred
}

// Whether a journey from a stop can be caught after one that ends there.
fn Network.can_follow(self, first: Journey, second: Journey, stopover: Size) -> Bool {
  proved require stopover < @change_times.size and first.legs.size > 0 and second.legs.size > 0

  second.departs >= i128(first.arrives) + @change_times.value_at(stopover)
    or @is_next_in_run(first.legs[first.legs.size - 1], second.legs[0])
}

fn join(first: Journey, second: Journey) -> StopoverJourney {
  claim result.is_made_of(first, second)

  StopoverJourney {
    journey: Journey {
      departs: first.departs,
      arrives: second.arrives,
      legs: first.legs + second.legs,
    },
    arrives_at_stopover: first.arrives,
    leaves_stopover: second.departs,
  }
}
