// Joins two journeys into one that stops over on the way.

part of journeys

// A journey, with the times at which it gets to its stopover and leaves again.
pub data StopoverJourney { journey: Journey, arrives_at_stopover: Int, leaves_stopover: Int }

pub type InvalidStopover = negative_stay | at_start | at_destination

InvalidStopover is Shown {
  fn text(self) -> Text {
    match self {
      :negative_stay => "the stay is negative"
      :at_start => "the stopover is the start"
      :at_destination => "the stopover is the destination"
    }
  }
}

// Returns the earliest arrival at `via`, joined to the earliest arrival from there once the stay is
// over, or none if there's no way. `from` and `to` may be the same. If the stay is shorter than the
// change time, the second of those may leave too soon to be caught. Then it returns the two halves
// that arrive first, of those that give the whole stay and can be caught.
pub fn Network.stop_over(
  self,
  from: Node,
  via: Node,
  to: Node,
  ready: Int,
  stay: Int,
) -> StopoverJourney? fails UnknownNode<Node> | InvalidStopover {
  (origin, stop, target) = (@stop_of(from), @stop_of(via), @stop_of(to))
  if stay < 0 { fail InvalidStopover.negative_stay }
  if stop == origin { fail InvalidStopover.at_start }
  if stop == target { fail InvalidStopover.at_destination }

  first = try @earliest_arrival(from, via, ready)
  second = try @earliest_arrival(via, to, try first.arrives.checked_add(stay))
  if @can_follow(first, second, stop) { return join(first, second) }
  @stop_over_briefly(origin, stop, target, ready, stay, first)
}

// Finds the best way on after a stay that's shorter than the change time. `first` is the earliest
// arrival at the stop. Until it could be changed from, the only way on is by the vehicle that one
// came on, and any vehicle that one can come on will do.
fn Network.stop_over_briefly(
  self,
  origin: Size,
  stop: Size,
  target: Size,
  ready: Int,
  stay: Int,
  first: Journey,
) -> StopoverJourney? {
  stay_ends = first.arrives + stay
  changed = i128(first.arrives) + @change_times.value_at(stop)
  var inbound = Search.new(self, origin, Int(min(changed, Int.max_value())), watched: stop)
  inbound.leave_from_each(ready)
  ways_in = inbound.ways_to_carry_on(stop, stay)

  barred = @barred_between(stop, stay_ends, changed, ways_in)
  var onward = Search.new(self, stop, try @first_arrival(stop, target, stay_ends, barred), barred)
  second = try onward.next_journey(target, stay_ends)
  if @can_follow(first, second, stop) { return join(first, second) }
  join(inbound.trace_back(ways_in[second.legs[0]]), second)
}

// Returns the connections with which a vehicle carries on from a stop, after waiting there for a
// whole stay. Each has the step that came in on that vehicle.
fn Search.ways_to_carry_on(self, stop: Size, stay: Int) -> Map<Size, Size> {
  var ways_in = Map<Size, Size>()
  for at, step in @steps {
    if step.stop == stop
        and @network.next_in_run(step.connection) is some(next)
        and @network.connections[next].departs >= i128(step.arrives) + stay {
      ways_in[next] = at
    }
  }

  ways_in
}

// Returns what leaves a stop from `start` until just before `end`, and has no way in.
fn Network.barred_between(
  self,
  stop: Size,
  start: Int,
  end: i128,
  ways_in: Map<Size, Size>,
) -> Set<Size> {
  board = @boards[stop][..]
  var barred = Set<Size>()
  for departure in board[first_leaving_from(board, start, none)..] {
    if departure.departs >= end { break }
    if not ways_in.has(departure.connection) { barred.add(departure.connection) }
  }

  barred
}

// Whether a journey from a stop can be caught after one that ends there.
fn Network.can_follow(self, first: Journey, second: Journey, stop: Size) -> Bool {
  second.departs >= i128(first.arrives) + @change_times.value_at(stop)
    or @is_next_in_run(first.legs[first.legs.size - 1], second.legs[0])
}

fn join(first: Journey, second: Journey) -> StopoverJourney {
  StopoverJourney {
    journey: Journey {
      departs: first.departs,
      arrives: second.arrives,
      legs: first.legs + second.legs,
    },
    arrives_at_stopover: first.arrives,
    leaves_stopover: second.departs,
  }
}
