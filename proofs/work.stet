// Why a search takes each connection at most once, and its journeys fit in the timetable's room.

part of journeys

// Whether no connection has been taken twice. None will be, either, since each that has is due.
spec fn Search.takes_each_once(self) -> Bool {
  @taken.all_distinct(connection => connection)
    and every connection in @taken { @is_due(connection) }
}

// Whether a connection has had its one chance to be taken. That's when it's first ridden if it's in
// a run, and otherwise when it's seen on its board.
spec fn Search.is_due(self, connection: Size) -> Bool {
  connection < @network.connections.size
    and if @network.slot_of(connection) is some(slot) {
      @ridden.has(slot)
    } else {
      @seen.has(connection)
    }
}

// Whether no departure has been seen twice. None will be, either, since a stop's departures are
// only ever taken from before its `taken_from`.
spec fn Search.sees_each_once(self) -> Bool {
  @seen.all_distinct(connection => connection)
    and every connection in @seen { is_passed(@network, @taken_from, connection) }
}

// Whether a connection leaves no earlier than its stop's `taken_from`.
spec fn is_passed<Node: Key + Copy + Owned>(
  network: Network<Node>,
  taken_from: [i128],
  index: Int,
) -> Bool {
  connection = network.connections.get(index) else return false
  stop = network.change_times.position(connection.from) else return false
  stop < taken_from.size and connection.departs >= taken_from[stop]
}

// How many connections the search has yet to see.
spec fn Search.unseen(self) -> Int { unseen_at(@network.boards, @taken_from, @taken_from.size) }

// The same, for the stops before `end`.
spec fn unseen_at(boards: [List<Departure>], taken_from: [i128], end: Int) -> Int {
  decreases end
  claim result >= 0

  if end <= 0 or end > boards.size or end > taken_from.size { return 0 }
  unseen_at(boards, taken_from, end - 1) + leaving_before(boards[end - 1], taken_from[end - 1])
}

spec fn leaving_before(board: [Departure], time: Int) -> Int {
  board.count(departure => departure.departs < time)
}

// Moving one stop's `taken_from` only changes what's unseen there.
proof fn only_one_stop_changes(
  boards: [List<Departure>],
  before: [i128],
  after: [i128],
  stop: Int,
  end: Int,
) {
  require 0 <= stop < boards.size, 0 <= end <= boards.size
  require before.size == boards.size, after.size == boards.size
  require every other in 0..boards.size { other == stop or before[other] == after[other] }
  decreases end
  claim unseen_at(boards, before, end) - unseen_at(boards, after, end)
    == if stop < end {
      leaving_before(boards[stop], before[stop]) - leaving_before(boards[stop], after[stop])
    } else {
      0
    }

  if end > 0 { only_one_stop_changes(boards, before, after, stop, end - 1) }
}

// On a board, what leaves before a time comes first.
proof fn earlier_ones_come_first(board: [Departure], time: Int) {
  require board.sorted((a, b) => a.departs < b.departs)
  decreases board.size
  claim every at, departure in board {
    (departure.departs < time) == (at < leaving_before(board, time))
  }

  if board.size > 0 { earlier_ones_come_first(board[..board.size - 1], time) }
}

// Whether every best arrival that has changed since `earlier` is better, and is by a step that's
// been added since.
spec fn Search.only_improves(self, earlier: Search<Node>) -> Bool {
  earlier.steps.is_prefix_of(@steps)
    and @best.size == earlier.best.size
    and (every stop in 0..@best.size { @bound(stop) <= earlier.bound(stop) })
    and every stop, best in @best {
      best == earlier.best[stop] or (best is some(found) and found.step >= earlier.steps.size)
    }
}

// The same, and whatever was ridden still is.
spec fn Search.only_adds_to(self, earlier: Search<Node>) -> Bool {
  @only_improves(earlier)
    and @taken.size >= earlier.taken.size
    and every slot in 0..@network.hops.size {
      if earlier.ridden.has(slot) { @ridden.has(slot) }
    }
}

// The same, and each new step is one ride on from `previous`.
spec fn Search.only_adds_after(self, earlier: Search<Node>, previous: Size?) -> Bool {
  @only_adds_to(earlier)
    and @has_room_for_legs(earlier, legs_before(earlier.steps, previous))
    and every at in earlier.steps.size..@steps.size { @steps[at].previous == previous }
}

proof fn additions_add_up<Node: Key + Copy + Owned>(
  first: Search<Node>,
  second: Search<Node>,
  third: Search<Node>,
  previous: Size?,
) {
  require second.only_adds_after(first, previous), third.only_adds_after(second, previous)
  require third.has_same_goal(second), if previous is some(at) { at < first.steps.size }
  claim third.only_adds_after(first, previous)
}

// Whether the steps since `earlier` have no more legs than have been taken since, plus `given`.
spec fn Search.has_room_for_legs(self, earlier: Search<Node>, given: Int) -> Bool {
  every at in earlier.steps.size..@steps.size {
    @steps[at].legs <= given + @taken.size - earlier.taken.size
  }
}

spec fn legs_before(steps: [Step], previous: Size?) -> Int {
  if previous is some(at) and at < steps.size { steps[at].legs } else { 0 }
}

// How many legs there are from the origin after one more ride.
spec fn Search.legs_after(self, previous: Size?, boarded: Size, connection: Size) -> Int {
  legs_before(@steps, previous) + @network.extra_legs_between(boarded, connection) + 1
}
