// Joins two journeys into one that stops over on the way.

part of journeys

// A journey, with the times at which it gets to its stopover and leaves again.
pub data StopoverJourney { journey: Journey, arrives_at_stopover: Int, leaves_stopover: Int }

pub type InvalidStopover = negative_stay | at_start | at_destination

InvalidStopover is Shown {
  fn text(self) -> Text {
    match self {
      :negative_stay => "the stay is negative"
      :at_start => "the stopover is the start"
      :at_destination => "the stopover is the destination"
    }
  }
}

// Returns the earliest arrival at `via`, joined to the earliest arrival from there once the stay is
// over, or none if there's no way. `from` and `to` may be the same.
pub fn Network.stop_over(
  self,
  from: Node,
  via: Node,
  to: Node,
  ready: Int,
  stay: Int,
) -> StopoverJourney? fails UnknownNode<Node> | InvalidStopover {
  (origin, stop, target) = (@stop_of(from), @stop_of(via), @stop_of(to))
  if stay < 0 { fail InvalidStopover.negative_stay }
  if stop == origin { fail InvalidStopover.at_start }
  if stop == target { fail InvalidStopover.at_destination }

  first = try @earliest_arrival(from, via, ready)
  second = try @earliest_arrival(via, to, try first.arrives.checked_add(stay))
  if @can_follow(first, second, stop) { return join(first, second) }

  // The stay is shorter than the change time, and `second` leaves too soon to be caught. Until the
  // change time is up, the only way on is by the same vehicle.
  stay_ends = first.arrives + stay
  barred = @barred_between(
    stop,
    stay_ends,
    i128(first.arrives) + @change_times.value_at(stop),
    first.legs[first.legs.size - 1],
  )
  var search = Search.new(self, stop, try @first_arrival(stop, target, stay_ends, barred), barred)
  join(first, try search.next_journey(target, stay_ends))
}

// Returns what leaves a stop from `start` until just before `end`, unless it carries on from
// `inbound`.
fn Network.barred_between(self, stop: Size, start: Int, end: i128, inbound: Size) -> Set<Size> {
  board = @boards[stop][..]
  var barred = Set<Size>()
  for departure in board[first_leaving_from(board, start, none)..] {
    if departure.departs >= end { break }
    if not @is_next_in_run(inbound, departure.connection) { barred.add(departure.connection) }
  }

  barred
}

// Whether a journey from a stop can be caught after one that ends there.
fn Network.can_follow(self, first: Journey, second: Journey, stop: Size) -> Bool {
  second.departs >= i128(first.arrives) + @change_times.value_at(stop)
    or @is_next_in_run(first.legs[first.legs.size - 1], second.legs[0])
}

fn join(first: Journey, second: Journey) -> StopoverJourney {
  StopoverJourney {
    journey: Journey {
      departs: first.departs,
      arrives: second.arrives,
      legs: first.legs + second.legs,
    },
    arrives_at_stopover: first.arrives,
    leaves_stopover: second.departs,
  }
}
