// The search behind every query. It spreads out from one stop, breadth first, and takes each
// connection at most once. It doesn't visit them in order of time, so ties and connections that
// take no time need no special care.
//
// A search can be resumed with an earlier start, since being ready sooner only adds choices. That's
// how a whole profile costs no more than one pass over its connections.

part of journeys

type Search<Node: Key + Copy + Owned> {
  network: read Network<Node>,
  origin: Size,
  // Connections that arrive after this are ignored.
  deadline: Int,
  // The journeys that leave the origin at this time or later have been searched.
  ready: i128,
  // Each arrival that was the earliest at its stop when it was found. This is also the queue.
  steps: List<Step>,
  // How many of the steps have had their onward connections taken.
  followed: Size,
  // For each stop, the earliest arrival so far.
  best: List<Best?>,
  // For each stop, the time from which all that leaves it has been taken. These are i128s because
  // an arrival plus a change time may not fit in an Int.
  taken_from: List<i128>,
}

// An arrival by one connection. `previous` is the step that led to it, or none for a first leg.
data Step { connection: Size, stop: Size, arrives: Int, previous: Size? }

data Best { arrives: Int, step: Size }

fn Search.new(network: Network<Node>, origin: Size, deadline: Int) -> Search<Node> {
  Search {
    network,
    origin,
    deadline,
    ready: i128(deadline) + 1,
    steps: [],
    followed: 0,
    best: List<Best?>.filled(network.boards.size, none),
    taken_from: List.filled(network.boards.size, i128(deadline) + 1),
  }
}

// Moves the start back through the origin's departures, as far as `limit`, until the target is
// reached sooner than before. So successive calls give the worthwhile journeys, latest first.
fn Search.next_journey(edit self, target: Size, limit: Int) -> Journey? {
  before = @best[target]
  while @previous_departure() is some(departs) and departs >= limit {
    @leave_from(departs)
    if @best[target] is some(best) and some(best) != before {
      return Journey { departs, arrives: best.arrives, legs: @legs_to(best.step) }
    }
  }

  none
}

// Returns the last time that something leaves the origin, before the times that have been searched.
fn Search.previous_departure(self) -> Int? {
  board = @network.boards[@origin][..]
  count = board.partition_point(departure => departure.departs < @ready)
  if count == 0 { none } else { board[count - 1].departs }
}

// Returns the connections that lead from the origin to a step.
fn Search.legs_to(self, last: Size) -> List<Size> {
  var legs: List<Size> = [@steps[last].connection], at = last
  while @steps[at].previous is some(previous) {
    legs.push(@steps[previous].connection)
    at = previous
  }

  legs.reverse()
  legs
}

// Extends the search to every journey that leaves the origin at `ready` or later.
fn Search.leave_from(edit self, ready: Int) {
  require ready < @ready

  @ready = ready
  @take_departures(@origin, ready, none)
  while @followed < @steps.size {
    step = @steps[@followed]
    change_time = @network.change_times.value_at(step.stop)
    @take_departures(step.stop, i128(step.arrives) + change_time, @followed)
    @followed += 1
  }
}

// Takes each connection that leaves a stop at `ready` or later, unless it was taken before.
fn Search.take_departures(edit self, stop: Size, ready: i128, previous: Size?) {
  taken_from = @taken_from[stop]
  if ready >= taken_from { return }

  board = @network.boards[stop][..]
  for at in board.partition_point(departure => departure.departs < ready)..board.size {
    Departure { connection, to, departs, arrives } = board[at]
    if departs >= taken_from { break }
    if arrives > @deadline or (@best[to] is some(best) and best.arrives <= arrives) { continue }
    @best[to] = Best { arrives, step: @steps.size }
    @steps.push(Step { connection, stop: to, arrives, previous })
  }

  @taken_from[stop] = ready
}

// Returns the worthwhile journeys to another stop that fit between two times, in order. No two of
// them can share a connection, so their legs take no more room than the timetable.
fn Network.worthwhile_journeys(
  self,
  origin: Size,
  target: Size,
  ready: Int,
  deadline: Int,
) -> List<Journey> {
  var search = Search.new(self, origin, deadline), found = List<Journey>()
  while search.next_journey(target, ready) is some(journey) { found.push(journey) }
  found.reverse()
  found
}

// Returns the earliest arrival at another stop. A search with no deadline would read the rest of
// the timetable, so this one looks twice as far ahead each time, until it finds something.
fn Network.first_arrival(self, origin: Size, target: Size, ready: Int) -> Int? {
  ahead = @departure_times[@departure_times.partition_point(time => time < ready)..]

  // Setting up a search visits every stop, so there's no gain in looking at fewer connections.
  var count = @boards.size + 1
  while count < ahead.size {
    if @arrival_by(origin, target, ready, ahead[count]) is some(arrives) { return arrives }
    count *= 2
  }

  @arrival_by(origin, target, ready, Int.max_value())
}

// Returns the earliest arrival at another stop, if that's by the deadline.
fn Network.arrival_by(self, origin: Size, target: Size, ready: Int, deadline: Int) -> Int? {
  if deadline < ready { return none }

  var search = Search.new(self, origin, deadline)
  search.leave_from(ready)
  search.best[target]?.arrives
}
