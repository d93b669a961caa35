// What large.stet and long_after.stet share.
import journeys { Connection }

pub type Stopwatch { started: MonotonicTime }

pub fn Stopwatch.start() -> Stopwatch { Stopwatch { started: Clock.monotonic() } }

pub fn Stopwatch.elapsed(self) -> Duration { Clock.monotonic() - @started }

pub fn confirm_speed(took: Duration, limit: Duration) {
  if took > limit {
    panic("that was too slow: it took {took}, and the limit is {limit}")
  }
}

pub fn confirm(holds: Bool, what: Str) {
  if not holds { panic("wrong answer: {what}") }
}

// Gives a change time to each of the nodes below `count`.
pub fn change_times_by(count: Size, time_at: fn(Int) -> Int) -> Map<Int, Int> {
  Map.of_pairs(List.filled_by(count, node => (Int(node), time_at(node))))
}

// A line goes from node 0 to this one, and a run sets out along it once in each headway.
pub const line_end = 10
pub const headway = 100

// Returns a line's connections and its runs. Each connection takes 1, and the next in its run
// leaves `gap` after it does.
pub fn line(run_count: Size, gap: Int) -> (List<Connection<Int>>, List<List<Int>>) {
  connections = List.filled_by(run_count * line_end, at => {
    (run, from) = (at / line_end, at % line_end)
    departs = run * headway + from * gap
    Connection<Int> { from, to: from + 1, departs, arrives: departs + 1 }
  })

  runs = List.filled_by(run_count, run => List.filled_by(line_end, at => run * line_end + at))
  (connections, runs)
}
