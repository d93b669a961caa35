// Why a search takes each connection at most once, and its journeys fit in the timetable's room.

part of journeys

// Whether no connection has been taken twice. None will be, either, since a stop's departures are
// only ever taken from before its `taken_from`.
spec fn Search.takes_each_once(self) -> Bool {
  @taken.all_distinct(connection => connection)
    and every connection in @taken { is_passed(@network, @taken_from, connection) }
}

// Whether a connection leaves no earlier than its stop's `taken_from`.
spec fn is_passed<Node: Key + Copy + Owned>(
  network: Network<Node>,
  taken_from: [i128],
  index: Int,
) -> Bool {
  connection = network.connections.get(index) else return false
  stop = network.change_times.position(connection.from) else return false
  stop < taken_from.size and connection.departs >= taken_from[stop]
}

// How many connections the search has yet to take.
spec fn Search.untaken(self) -> Int { untaken_at(@network.boards, @taken_from, @taken_from.size) }

// The same, for the stops before `end`.
spec fn untaken_at(boards: [List<Departure>], taken_from: [i128], end: Int) -> Int {
  decreases end
  claim result >= 0

  if end <= 0 or end > boards.size or end > taken_from.size { return 0 }
  untaken_at(boards, taken_from, end - 1) + leaving_before(boards[end - 1], taken_from[end - 1])
}

spec fn leaving_before(board: [Departure], time: Int) -> Int {
  board.count(departure => departure.departs < time)
}

// Moving one stop's `taken_from` only changes what's untaken there.
proof fn only_one_stop_changes(
  boards: [List<Departure>],
  before: [i128],
  after: [i128],
  stop: Int,
  end: Int,
) {
  require 0 <= stop < boards.size, 0 <= end <= boards.size
  require before.size == boards.size, after.size == boards.size
  require every other in 0..boards.size { other == stop or before[other] == after[other] }
  decreases end
  claim untaken_at(boards, before, end) - untaken_at(boards, after, end)
    == if stop < end {
      leaving_before(boards[stop], before[stop]) - leaving_before(boards[stop], after[stop])
    } else {
      0
    }

  if end > 0 { only_one_stop_changes(boards, before, after, stop, end - 1) }
}

// On a board, what leaves before a time comes first.
proof fn earlier_ones_come_first(board: [Departure], time: Int) {
  require board.sorted((a, b) => a.departs < b.departs)
  decreases board.size
  claim every at, departure in board {
    (departure.departs < time) == (at < leaving_before(board, time))
  }

  if board.size > 0 { earlier_ones_come_first(board[..board.size - 1], time) }
}

// Whether the steps from `start` on only lead back to each other.
spec fn stand_alone(steps: [Step], start: Int) -> Bool {
  every at, step in steps {
    if at >= start and step.previous is some(previous) { previous >= start }
  }
}

// Whether every best arrival that has changed since `earlier` is by a step that's been added since.
spec fn Search.only_adds_to(self, earlier: Search<Node>) -> Bool {
  earlier.steps.is_prefix_of(@steps)
    and @best.size == earlier.best.size
    and every stop, best in @best {
      best == earlier.best[stop] or (best is some(found) and found.step >= earlier.steps.size)
    }
}
