// A model that lists every journey in a small network. It's written from the spec, and calls
// nothing in the package.
import journeys { Connection }

// `times` are the times that connections and queries use, in order.
pub data World {
  change_times: Map<Int, Int>,
  connections: List<Connection<Int>>,
  times: List<Int>,
  runs: List<List<Int>> = [],
  no_boarding: List<Int> = [],
  no_getting_off: List<Int> = [],
}

pub data Trip { to: Int, departs: Int, arrives: Int, legs: List<Size>, changes: Int = 0 }

fn Trip.last_leg(self) -> Size { @legs[@legs.size - 1] }

pub fn World.is_very_next(self, earlier: Int, later: Int) -> Bool {
  @runs.any(run => run.find(earlier) is some(place) and run.get(place + 1) == later)
}

// Lists every way to leave a node that uses no connection twice.
pub fn World.trips_from(self, from: Int) -> List<Trip> {
  var trips = List<Trip>(), done = 0
  for leg, first in @connections {
    if first.from == from and not @no_boarding.has(leg) {
      trips.push(Trip { to: first.to, departs: first.departs, arrives: first.arrives, legs: [leg] })
    }
  }

  while done < trips.size {
    trip = trips[done]
    done += 1
    for leg, next in @connections {
      if next.from != trip.to or trip.legs.has(leg) { continue }
      is_change = not @is_very_next(trip.last_leg(), leg)
      if is_change and (@no_getting_off.has(trip.last_leg()) or @no_boarding.has(leg)) { continue }
      if is_change and next.departs < i128(trip.arrives) + @change_times[trip.to] { continue }
      trips.push(Trip {
        to: next.to,
        departs: trip.departs,
        arrives: next.arrives,
        legs: trip.legs + [leg],
        changes: trip.changes + if is_change { 1 } else { 0 },
      })
    }
  }

  trips.filter(trip => not @no_getting_off.has(trip.last_leg()))
}

// Lists the trips between two nodes. To get from a node to itself, staying put is one of them.
pub fn World.trips_between(self, from: Int, to: Int) -> List<Trip> {
  trips = @trips_from(from).filter(trip => trip.to == to)
  if from != to { return trips }
  trips + @times.map(time => Trip { to, departs: time, arrives: time, legs: [] })
}

pub fn beats(a: Trip, b: Trip) -> Bool {
  (a.departs >= b.departs and a.arrives < b.arrives)
    or (a.departs > b.departs and a.arrives <= b.arrives)
}

// Whether one trip can be taken after another, with a whole stay in between.
pub fn World.fits_after(self, first: Trip, second: Trip, stay: Int) -> Bool {
  wait = i128(second.departs) - first.arrives
  wait >= stay
    and (wait >= @change_times[first.to] or @is_very_next(first.last_leg(), second.legs[0]))
}

// A half is better if it arrives first, then if it leaves last, and then if it has fewer changes.
pub fn Trip.rank(self) -> (Int, i128, Int) { (@arrives, -i128(@departs), @changes) }
