// The search behind every query. It spreads out from one stop, breadth first and a ride at a time,
// and takes each connection at most once. It doesn't visit them in order of time, so ties and
// connections that take no time need no special care.
//
// A search can be resumed with an earlier start, since being ready sooner only adds choices. That's
// how a whole profile costs no more than one pass over its connections.
//
// At each stop it drops an arrival that's no earlier than one that it has, so of those that tie, it
// keeps the first that it finds. The exception is a stop that it's told to watch, where it keeps
// them all. Only short_stay.stet watches one, and it adds two more ways to resume a search.

part of journeys

type Search<Node: Key + Copy + Owned> {
  network: read Network<Node>,
  origin: Size,
  // Connections that arrive after this are ignored.
  deadline: Int,
  // This stop is never given a best arrival, so every arrival there gets a step.
  watched: Size?,
  // The journeys that leave the origin at this time or later have been searched.
  ready: i128,
  // Each arrival that was the earliest at its stop when it was found, or is at the watched stop.
  // This is also the queue.
  steps: List<Step>,
  // How many of the steps have had their onward connections taken.
  followed: Size,
  // For each stop, the earliest arrival so far.
  best: List<Best?>,
  // For each stop, the time from which all that leaves it has been taken. These are i128s because
  // an arrival plus a change time may not fit in an Int.
  taken_from: List<i128>,
  // Where that time falls on each stop's board, once anything has been taken there.
  taken_at: List<Size?>,
  // The slots of the connections in runs that have been taken. So has the rest of each one's run.
  ridden: SlotSet,
  // Each connection that's been seen on a board, whether or not it could be boarded.
  seen: ProofOnly<List<Size>>,
  // Each connection that's been taken, whether or not it led to a better arrival.
  taken: ProofOnly<List<Size>>,
}

// An arrival by one ride, which began with `boarded` and ended with `connection`. `previous` is the
// step that led to it, or none for a first ride. `rides` and `legs` count from the origin.
data Step {
  boarded: Size,
  connection: Size,
  stop: Size,
  arrives: Int,
  previous: Size?,
  rides: ProofOnly<Int>,
  legs: ProofOnly<Int>,
}

data Best { arrives: Int, step: Size }

fn Search.new(
  network: Network<Node>,
  origin: Size,
  deadline: Int,
  watched: Size? = none,
) -> Search<Node> {
  proved require origin < network.boards.size
  proved require if watched is some(stop) { stop < network.boards.size }
  claim result.is_settled() and identical(result.network, network) and result.watched == watched
  claim result.origin == origin and result.deadline == deadline and result.ready == deadline + 1
  claim every best in result.best { best is none }
  claim result.taken.size == 0

  Search {
    network,
    origin,
    deadline,
    watched,
    ready: i128(deadline) + 1,
    steps: [],
    followed: 0,
    best: List<Best?>.filled(network.boards.size, none),
    taken_from: List.filled(network.boards.size, i128(deadline) + 1),
    taken_at: List<Size?>.filled(network.boards.size, none),
    ridden: SlotSet.new(network.hops.size),
    seen: proof_only([]),
    taken: proof_only([]),
  }
}

// Moves the start back through the origin's departures, as far as `limit`, until the target is
// reached sooner than before. So successive calls give the worthwhile journeys, latest first.
fn Search.next_journey(edit self, target: Size, limit: Int) -> Journey? {
  proved require @is_settled() and target < @best.size and target != @origin
  proved require @watched is none
  claim @is_settled() and @has_same_goal(old self) and @ready >= min(limit, old @ready)
  claim if result is none { @bound(target) == (old self).bound(target) }
  claim if result is some(journey) {
    @network.is_worthwhile(
      @network.change_times.key_at(@origin),
      @network.change_times.key_at(target),
      journey,
    )
  }

  claim if result is some(journey) {
    @network.links(@origin, target, journey)
      and limit <= journey.departs < old @ready
      and @ready == journey.departs
      and journey.arrives < (old self).bound(target)
      and @bound(target) == journey.arrives
  }

  claim every other: Journey {
    if @network.links(@origin, target, other)
        and other.departs >= limit
        and other.arrives < (old self).bound(target) {
      result is some(journey) and other.departs <= journey.departs
    }
  }

  claim if result is some(journey) {
    @network.is_most_direct(
      @network.change_times.key_at(@origin),
      @network.change_times.key_at(target),
      journey,
    )
  }

  claim if result is some(journey) { journey.legs.size <= @taken.size - old @taken.size }

  proof without_runs_changes_are_legs(@network, @origin, target)
  before = @best[target]?.arrives
  while @previous_departure() is some(departs) and departs >= limit {
    invariant @is_settled() and @has_same_goal(old self) and @ready <= old @ready
    invariant @bound(target) == (old self).bound(target) and @ready >= min(limit, old @ready)
    decreases @ready - Int.min_value()

    proof nothing_is_missed(self, target)
    spec earlier = self
    @leave_from(departs)
    if @best[target] is some(best) and some(best.arrives) != before {
      proof nothing_is_missed(self, target)
      proof best_has_fewest_changes(self, earlier.steps.size, target, best)

      // The journey's legs were all taken for this departure.
      prove @steps[best.step].legs <= @taken.size - earlier.taken.size
      return Journey { departs, arrives: best.arrives, legs: @legs_to(best.step) }
    }
  }

  proof nothing_is_missed(self, target)
  none
}

// Returns the last time that something leaves the origin, before the times that have been searched.
fn Search.previous_departure(self) -> Int? {
  proved require @is_sound()
  claim if result is some(departs) {
    departs < @ready and any departure in @network.boards[@origin] { departure.departs == departs }
  }

  claim every connection in @network.connections {
    if @network.is_at(connection.from, @origin) and connection.departs < @ready {
      result is some(departs) and connection.departs <= departs
    }
  }

  board = @network.boards[@origin][..]
  count = board.partition_point(departure => departure.departs < @ready)
  if count == 0 { none } else { board[count - 1].departs }
}

// Returns the journey from the origin to a step.
fn Search.trace_back(self, last: Size) -> Journey {
  proved require @is_sound() and last < @steps.size
  claim result == @journey_to(last)

  legs = @legs_to(last)
  Journey { departs: @network.connections[legs[0]].departs, arrives: @steps[last].arrives, legs }
}

// Returns the connections that lead from the origin to a step.
fn Search.legs_to(self, last: Size) -> List<Size> {
  proved require @is_sound() and last < @steps.size
  claim result == @journey_to(last).legs

  spec all = @legs_through(last, @extra_legs_in(last))
  proof legs_are_real(self, last, @extra_legs_in(last))
  var legs = List<Size>(), at = last
  loop {
    invariant at <= last and @legs_through(at, @extra_legs_in(at)).is_prefix_of(all)
    invariant legs.size + @steps[at].legs == all.size
    invariant every i, leg in legs { leg == all[all.size - 1 - i] }
    decreases at

    step = @steps[at]
    proof legs_are_real(self, at, @extra_legs_in(at))
    proof a_ride_stays_aboard(@network, step.boarded, step.connection, 0)
    legs.push(step.connection)
    if @network.slot_of(step.boarded) is some(on)
        and @network.slot_of(step.connection) is some(off) {
      for slot in reverse on..off {
        invariant @legs_through(at, slot - on).is_prefix_of(all)
        invariant legs.size + step.legs == all.size + off - slot + 1
        invariant every i, leg in legs { leg == all[all.size - 1 - i] }

        proof legs_are_real(self, at, slot - on)
        proof slot_is_true(@network, step.boarded)
        legs.push(@network.hops[slot].connection)
      }
    }

    prove @legs_through(at, 0).is_prefix_of(all)
    at = step.previous else break
  }

  legs.reverse()
  legs
}

// Extends the search to every journey that leaves the origin at `ready` or later.
fn Search.leave_from(edit self, ready: Int) {
  proved require @is_settled() and ready < @ready
  claim @is_settled() and @has_same_goal(old self) and @ready == ready
  claim @only_adds_to(old self) and @has_room_for_legs(old self, 0)
  claim @is_breadth_first(old @steps.size)

  spec resumed = self
  @ready = ready
  @take_departures(@origin, ready, none)
  @follow_steps(proof_only(resumed))
}

// Takes all that can be caught after each step in the queue, in the order that they were found.
// `resumed` is the search as it was before those steps' first rides.
fn Search.follow_steps(edit self, resumed: ProofOnly<Search<Node>>) {
  proved require @is_sound() and @is_thorough() and @taken_from[@origin] <= @ready
  proved require resumed.is_at_rest() and @has_same_goal(resumed)
  proved require @only_adds_after(resumed, none) and @followed == resumed.steps.size
  claim @is_at_rest() and @has_same_goal(old self) and @ready == old @ready
  claim @only_adds_to(old self) and @has_room_for_legs(resumed, 0)
  claim @is_breadth_first(resumed.steps.size)
  claim every at in old @steps.size..@steps.size { @steps[at].previous is not none }

  spec start = resumed.steps.size
  proof first_rides_are_breadth_first(resumed, self)
  while @followed < @steps.size {
    // Once the queue is empty, these bring the search to rest.
    invariant @is_sound() and @is_thorough() and @taken_from[@origin] <= @ready
    invariant @only_adds_to(old self) and @has_room_for_legs(resumed, 0)

    // Steps are followed in order of their rides, so each arrival is first found with the fewest.
    invariant is_in_layers(@steps, start, @followed)

    // Whatever can be caught after a followed step has been reached, with at most one more ride.
    invariant @is_breadth_first(start)
    decreases @network.connections.size - @followed

    step = @steps[@followed]
    change_time = @network.change_times.value_at(step.stop)
    spec earlier = self
    @take_departures(step.stop, i128(step.arrives) + change_time, @followed)

    // The steps before this one still reach all that they did.
    proof still_reached(earlier, self, start)
    proof what_is_taken_is_reached(
      self,
      start,
      step.stop,
      step.arrives + change_time,
      step.rides + 1,
    )
    @followed += 1
  }
}

// Boards each connection that leaves a stop at `ready` or later, unless it was taken before. This,
// `get_on` and `ride_from` are inline because calls to them make a large search 10 to 15% slower.
inline fn Search.take_departures(edit self, stop: Size, ready: i128, previous: Size?) {
  proved require @is_sound() and @is_thorough() and stop < @best.size
  proved require if previous is some(at) {
    at < @steps.size
      and @steps[at].stop == stop
      and ready == @steps[at].arrives + @network.change_times.value_at(stop)
  } else {
    stop == @origin
  }

  claim @is_sound() and @is_thorough() and @has_same_goal(old self) and @ready == old @ready
  claim @followed == old @followed and @only_adds_after(old self, previous)
  claim @only_boards_from(old @steps.size, ready)
  claim @taken_from == (old @taken_from).with_item_at(stop, min(ready, old @taken_from[stop]))

  // The record has an entry for each departure that the search has moved past.
  claim @seen.size + @unseen() == old @seen.size + (old self).unseen()

  taken_from = @taken_from[stop]
  if ready >= taken_from { return }

  board = @network.boards[stop][..]
  first = first_leaving_from(board, ready, @taken_at[stop])
  proof earlier_ones_come_first(board, ready)
  proof earlier_ones_come_first(board, taken_from)
  prove first == leaving_before(board, ready)
  for at in first..board.size {
    invariant at <= leaving_before(board, taken_from)
    invariant @seen.size == old @seen.size + at - first
    invariant @seen.all_distinct(connection => connection)
    invariant every connection in @seen {
      (old @seen).has(connection) or any done in first..at { board[done].connection == connection }
    }

    invariant @is_sound() and @takes_each_once() and @rides_to_the_end()
    invariant every done in first..at { @has_boarded(board[done]) }
    invariant @only_boards_from(old @steps.size, ready)

    departure = board[at]
    if departure.departs >= taken_from { break }
    prove describes(departure, stop, @network.change_times, @network.connections)
    prove not @seen.has(departure.connection)
    spec earlier = self
    @get_on(departure, @network.slot_on_board(stop, at), previous)
    proof additions_add_up(old self, earlier, self, previous)
  }

  proof still_boarded(old self, self)
  @taken_from[stop] = ready
  @taken_at[stop] = first
  proof only_one_stop_changes(@network.boards, old @taken_from, @taken_from, stop, @best.size)
}

// Returns where a time falls on a board. `later` is where some later time does, if that's known.
// Walking back from there only reads departures that are about to be taken, so it beats bisecting.
fn first_leaving_from(board: [Departure], ready: i128, later: Size?) -> Size {
  proved require board.sorted((a, b) => a.departs < b.departs)
  proved require if later is some(end) {
    end <= board.size and every at in end..board.size { board[at].departs >= ready }
  }

  claim result <= board.size
  claim every at, departure in board { (departure.departs < ready) == (at < result) }

  var first = later else return board.partition_point(departure => departure.departs < ready)
  while first > 0 and board[first - 1].departs >= ready { first -= 1 }
  first
}

// Boards a departure, if that's allowed and it arrives in time.
inline fn Search.get_on(edit self, departure: Departure, slot: Size?, previous: Size?) {
  proved require @is_sound() and @takes_each_once() and @rides_to_the_end()
  proved require @network.ends_at(departure.connection, departure.to, departure.arrives)
  proved require slot == @network.slot_of(departure.connection)
    and not @seen.has(departure.connection)
  proved require if @network.can_board(departure.connection) {
    @can_catch(departure.connection, previous)
  }

  claim @is_sound() and @takes_each_once() and @rides_to_the_end()
  claim @only_adds_after(old self, previous) and @has_boarded(departure)
  claim @seen == old @seen + [departure.connection]
  claim @only_boards(old @steps.size, departure.connection)

  Departure { connection, to, departs: _, arrives } = departure
  proof slot_is_true(@network, connection)
  @seen = proof_only(@seen + [connection])
  if arrives > @deadline or not @network.can_board(connection) { return }
  if slot is some(first) {
    @ride_from(first, previous)
  } else {
    @arrive(connection, connection, to, arrives, previous)
  }
}

// Gets on a run and stays aboard, as far as the deadline or the part that was taken before.
inline fn Search.ride_from(edit self, first: Size, previous: Size?) {
  proved require @is_sound() and @takes_each_once() and @rides_to_the_end()
  proved require first < @network.hops.size
    and @can_catch(@network.hops[first].connection, previous)
  claim @is_sound() and @takes_each_once() and @rides_to_the_end()
  claim @only_adds_after(old self, previous) and @has_ridden(first)
  claim @only_boards(old @steps.size, @network.hops[first].connection)

  if @ridden.has(first) { return }
  boarded = @network.hops[first]
  for slot in first..@network.hops.size {
    invariant @is_sound() and @takes_each_once() and @only_adds_after(old self, previous)
    invariant @taken.size == old @taken.size + slot - first
    invariant @only_boards(old @steps.size, boarded.connection)
    invariant every each in 0..@network.hops.size {
      @ridden.has(each) == ((old @ridden).has(each) or first <= each < slot)
    }

    invariant every done in first..slot {
      @network.hops[done].run == boarded.run and @has_arrived_by(@network.hops[done])
    }

    hop = @network.hops[slot]
    if hop.run != boarded.run or hop.arrives > @deadline or @ridden.has(slot) { break }
    proof slots_are_in_order(@network, first, slot)
    prove not @taken.has(hop.connection)
    @ridden.add(slot)
    @arrive(boarded.connection, hop.connection, hop.to, hop.arrives, previous)
  }
}

// Ends a ride at a stop, if that's allowed and the stop has no best arrival that's as early.
fn Search.arrive(
  edit self,
  boarded: Size,
  connection: Size,
  stop: Size,
  arrives: Int,
  previous: Size?,
) {
  proved require @is_sound() and @can_catch(boarded, previous)
  proved require @network.carries(boarded, connection)
    and @network.ends_at(connection, stop, arrives)
  proved require arrives <= @deadline
    and @legs_after(previous, boarded, connection) <= @taken.size + 1
  proved require @takes_each_once() and @is_due(connection) and not @taken.has(connection)
  claim @is_sound() and @takes_each_once() and @taken == old @taken + [connection]
  claim @has_arrived(connection, stop, arrives) and @only_improves(old self)
  claim every at in old @steps.size..@steps.size {
    @steps[at].previous == previous
      and @steps[at].boarded == boarded
      and @steps[at].legs == (old self).legs_after(previous, boarded, connection)
  }

  @taken = proof_only(@taken + [connection])
  proof pigeonhole_in_range(@taken, each => each, 0, @network.connections.size)
  if @best[stop] is some(best) and best.arrives <= arrives { return }
  if not @network.can_get_off(connection) { return }
  if @watched != stop { @best[stop] = Best { arrives, step: @steps.size } }
  spec legs = @legs_after(previous, boarded, connection)
  spec rides = if previous is some(before) { @steps[before].rides + 1 } else { 1 }
  @steps.push(Step {
    boarded,
    connection,
    stop,
    arrives,
    previous,
    rides: proof_only(rides),
    legs: proof_only(legs),
  })
}

// Returns the worthwhile journeys to another stop that fit between two times, in order. No two of
// them can share a connection, so their legs take no more room than the timetable.
fn Network.worthwhile_journeys(
  self,
  origin: Size,
  target: Size,
  ready: Int,
  deadline: Int,
) -> List<Journey> {
  proved require origin < @boards.size and target < @boards.size and origin != target
  spec from = @change_times.key_at(origin)
  spec to = @change_times.key_at(target)
  claim every journey in result {
    @is_worthwhile(from, to, journey) and journey.departs >= ready and journey.arrives <= deadline
  }

  claim every journey in result { @is_most_direct(from, to, journey) }
  claim result.strictly_sorted((a, b) => a.departs < b.departs)
  claim every other: Journey {
    if @is_journey(from, to, other) and other.departs >= ready and other.arrives <= deadline {
      has_one_as_good(result, other)
    }
  }

  claim result.size <= @connections.size
  claim result.sum(journey => journey.legs.size) <= @connections.size

  var search = Search.new(self, origin, deadline), found = List<Journey>()
  while search.next_journey(target, ready) is some(journey) {
    decreases search.ready - Int.min_value()
    invariant found.size <= search.taken.size
    invariant found.sum(each => each.legs.size) <= search.taken.size
    invariant every each in found {
      @is_worthwhile(from, to, each) and each.departs >= ready and each.arrives <= deadline
    }

    invariant every each in found { each.departs >= search.ready }
    invariant found.strictly_sorted((a, b) => a.departs > b.departs)
    invariant every other: Journey {
      if @is_journey(from, to, other)
          and other.departs >= ready
          and search.bound(target) <= other.arrives <= deadline {
        has_one_as_good(found, other)
      }
    }

    found.push(journey)
  }

  found.reverse()
  found
}

// Returns the earliest arrival at another stop.
fn Network.first_arrival(self, origin: Size, target: Size, ready: Int) -> Int? {
  proved require origin < @boards.size and target < @boards.size
  claim @is_first_arrival(origin, target, ready, Int.max_value(), result)

  @look_ahead(ready, deadline => @arrival_by(origin, target, ready, deadline))
}

// Tries later and later deadlines, until something is found by one. A search with no deadline would
// read the rest of the timetable, so each of these only lets in twice as many connections.
fn Network.look_ahead<Node: Key + Copy + Owned, T>(self, ready: Int, find_by: fn(Int) -> T?) -> T? {
  ahead = @departure_times[@departure_times.partition_point(time => time < ready)..]

  // Setting up a search visits every stop, so there's no gain in looking at fewer connections.
  var count = @boards.size + 1
  while count < ahead.size {
    // The deadline stops short of this one, since any number of others may leave with it.
    left_out = ahead[count]
    if left_out > ready and find_by(left_out - 1) is some(found) { return found }
    count *= 2
  }

  find_by(Int.max_value())
}

// Returns the earliest arrival at another stop, if that's by the deadline.
fn Network.arrival_by(self, origin: Size, target: Size, ready: Int, deadline: Int) -> Int? {
  proved require origin < @boards.size and target < @boards.size
  claim @is_first_arrival(origin, target, ready, deadline, result)

  proof time_runs_forward(self, @change_times.key_at(origin), @change_times.key_at(target))
  if deadline < ready { return none }

  var search = Search.new(self, origin, deadline)
  search.leave_from(ready)
  proof best_is_first(search, target)
  search.best[target]?.arrives
}
