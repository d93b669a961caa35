// Laws about the package, in the spec's own words. This file is only here for its proofs.

// This covers the whole package. If it's in journeys.stet, `stet prove` lists the invariants of
// `Network.new` as not proved, although it does prove them.
must terminate

import ./journeys { Journey, Network }

// Being ready later never gives an earlier arrival, or a way where there was none.
pub proof fn later_is_never_earlier(
  network: Network<Text>,
  from: Text,
  to: Text,
  early: Int,
  late: Int,
) {
  require early <= late
  claim if network.earliest_arrival(from, to, late) returns some(second) {
    network.earliest_arrival(from, to, early) is some(first) and first.arrives <= second.arrives
  }
}

// Whoever is ready by the latest departure makes the deadline, and nobody else does.
pub proof fn latest_departure_is_the_last_chance(
  network: Network<Text>,
  from: Text,
  to: Text,
  ready: Int,
  deadline: Int,
) {
  require network.change_times.has(from), network.change_times.has(to)
  claim (network.earliest_arrival(from, to, ready) is some(early) and early.arrives <= deadline)
    == (network.latest_departure(from, to, deadline) is some(late) and ready <= late.departs)
}

// A profile omits any journey for which another leaves no earlier and arrives sooner.
pub proof fn profile_omits_the_overtaken(
  network: Network<Text>,
  from: Text,
  to: Text,
  first: Int,
  last: Int,
  other: Journey,
) {
  require network.is_journey(from, to, other)
  claim if network.profile(from, to, first, last) returns listed {
    every journey in listed {
      not (other.departs >= journey.departs and other.arrives < journey.arrives)
    }
  }
}
