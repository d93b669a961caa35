// Joins two journeys into one that stops over on the way.

part of journeys

// A journey, with the times at which it gets to its stopover and leaves again.
pub data StopoverJourney { journey: Journey, arrives_at_stopover: Int, leaves_stopover: Int }

pub type InvalidStopover = negative_stay | at_start | at_destination

InvalidStopover is Shown {
  fn text(self) -> Text {
    match self {
      :negative_stay => "the stay is negative"
      :at_start => "the stopover is the start"
      :at_destination => "the stopover is the destination"
    }
  }
}

// Returns the best two halves that give the whole stay at `via` and can be caught, or none if
// there's no way. `from` and `to` may be the same. The best second half arrives first, then leaves
// last, and then has the fewest changes. Among those that tie, the first half decides in the same
// way. So they're two earliest arrivals, unless the stay is shorter than the change time. Then it's
// proved that nothing arrives sooner, but the choice among those that tie is only tested.
pub fn Network.stop_over(
  self,
  from: Node,
  via: Node,
  to: Node,
  ready: Int,
  stay: Int,
) -> StopoverJourney? fails UnknownNode<Node> | InvalidStopover {
  spec are_listed = @change_times.has(from) and @change_times.has(via) and @change_times.has(to)
  claim succeeds == (are_listed and stay >= 0 and via != from and via != to)
  claim if fails UnknownNode { node } {
    not are_listed
      and node
        == if not @change_times.has(from) {
          from
        } else if not @change_times.has(via) {
          via
        } else {
          to
        }
  }

  claim if fails :negative_stay { are_listed and stay < 0 }
  claim if fails :at_start { are_listed and stay >= 0 and via == from }
  claim if fails :at_destination { are_listed and stay >= 0 and via == to }

  // It's the two earliest arrivals if they join up, as they do unless the stay is short.
  claim if succeeds
      and @earliest_arrival(from, via, ready) returns some(first)
      and first.arrives.checked_add(stay) is some(stay_ends)
      and @earliest_arrival(via, to, stay_ends) returns some(second)
      and (stay >= @change_times[via] or @leads_to(first, second)) {
    result is some(found) and found.is_made_of(first, second)
  }

  // Nobody is sent on a connection that they'd miss, or has their stay cut short.
  claim if succeeds and result is some(found) {
    @is_journey(from, to, found.journey)
      and found.leaves_stopover >= found.arrives_at_stopover + stay
  }

  claim if succeeds { @is_earliest_stopover(from, via, to, ready, stay, result) }

  (origin, stopover, target) = (@stop_of(from), @stop_of(via), @stop_of(to))
  if stay < 0 { fail InvalidStopover.negative_stay }
  if stopover == origin { fail InvalidStopover.at_start }
  if stopover == target { fail InvalidStopover.at_destination }

  first = try @earliest_arrival(from, via, ready)
  proof time_runs_forward(self, from, via)
  second = try @earliest_arrival(via, to, try first.arrives.checked_add(stay))
  proof halves_make_a_journey(self, from, via, to, ready, stay)
  if @can_follow(first, second, stopover) { return join(first, second) }
  short_stay = ShortStay { network: self, origin, stopover, target, ready, stay, first }
  short_stay.plan(soonest: second.arrives)
}

// Whether a journey from a stopover can be caught after one that ends there.
fn Network.can_follow(self, first: Journey, second: Journey, stopover: Size) -> Bool {
  proved require stopover < @change_times.size and first.legs.size > 0 and second.legs.size > 0

  second.departs >= i128(first.arrives) + @change_times.value_at(stopover)
    or @is_next_in_run(first.legs[first.legs.size - 1], second.legs[0])
}

fn join(first: Journey, second: Journey) -> StopoverJourney {
  claim result.is_made_of(first, second)

  StopoverJourney {
    journey: Journey {
      departs: first.departs,
      arrives: second.arrives,
      legs: first.legs + second.legs,
    },
    arrives_at_stopover: first.arrives,
    leaves_stopover: second.departs,
  }
}
