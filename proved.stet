// Laws about the package, in the spec's own words. This file is only here for its proofs.

// These cover the whole package. They're here because no importer reads this file. Each importer's
// release would have to meet a `must not panic` in journeys.stet, and it doesn't manage the proofs
// of the search's indexes, which rest on claims.
must not panic
must terminate

import ./journeys { Journey, Network }

// Being ready later never gives an earlier arrival, or a way where there was none.
pub proof fn later_is_never_earlier<Node: Key + Copy + Owned>(
  network: Network<Node>,
  from: Node,
  to: Node,
  early: Int,
  late: Int,
) {
  require early <= late
  claim if network.earliest_arrival(from, to, late) returns some(second) {
    network.earliest_arrival(from, to, early) is some(first) and first.arrives <= second.arrives
  }
}

// Neither a longer stay nor being ready later gets one past a stopover earlier, or gives a way
// where there was none.
pub proof fn longer_is_never_earlier<Node: Key + Copy + Owned>(
  network: Network<Node>,
  from: Node,
  via: Node,
  to: Node,
  early: Int,
  late: Int,
  short: Int,
  long: Int,
) {
  require early <= late, 0 <= short <= long
  claim if network.stop_over(from, via, to, late, long) returns some(second) {
    network.stop_over(from, via, to, early, short) is some(first)
      and first.journey.arrives <= second.journey.arrives
  }

  prove every first: Journey {
    every second: Journey {
      if network.are_halves(from, via, to, late, long, first, second) {
        network.are_halves(from, via, to, early, short, first, second)
      }
    }
  }
}

// Whoever is ready by the latest departure makes the deadline, and nobody else does.
pub proof fn latest_departure_is_the_last_chance<Node: Key + Copy + Owned>(
  network: Network<Node>,
  from: Node,
  to: Node,
  ready: Int,
  deadline: Int,
) {
  require network.change_times.has(from), network.change_times.has(to)
  claim (network.earliest_arrival(from, to, ready) is some(early) and early.arrives <= deadline)
    == (network.latest_departure(from, to, deadline) is some(late) and ready <= late.departs)
}

// A profile omits any journey for which another leaves no earlier and arrives sooner.
pub proof fn profile_omits_the_overtaken<Node: Key + Copy + Owned>(
  network: Network<Node>,
  from: Node,
  to: Node,
  first: Int,
  last: Int,
  other: Journey,
) {
  require network.is_journey(from, to, other)
  claim if network.profile(from, to, first, last) returns listed {
    every journey in listed {
      not (other.departs >= journey.departs and other.arrives < journey.arrives)
    }
  }
}

// Whether one network is another with more runs listed.
pub spec fn has_more_runs<Node: Key + Copy + Owned>(
  more: Network<Node>,
  fewer: Network<Node>,
) -> Bool {
  identical(more.change_times, fewer.change_times)
    and identical(more.connections, fewer.connections)
    and (every at in 0..fewer.connections.size {
      more.can_board(at) == fewer.can_board(at) and more.can_get_off(at) == fewer.can_get_off(at)
    })
    and every run in fewer.runs { more.runs.has(run) }
}

// Listing a run never makes an arrival later, or a node unreachable.
pub proof fn a_run_never_hurts<Node: Key + Copy + Owned>(
  more: Network<Node>,
  fewer: Network<Node>,
  from: Node,
  via: Node,
  to: Node,
  ready: Int,
  deadline: Int,
  stay: Int,
) {
  require has_more_runs(more, fewer)
  claim if fewer.earliest_arrival(from, to, ready) returns some(before) {
    more.earliest_arrival(from, to, ready) is some(after) and after.arrives <= before.arrives
  }

  claim if fewer.reachable(from, ready, deadline) returns reached
      and reached.get(to) is some(before) {
    more.reachable(from, ready, deadline).get(to) is some(after) and after <= before
  }

  claim if fewer.stop_over(from, via, to, ready, stay) returns some(before) {
    more.stop_over(from, via, to, ready, stay) is some(after)
      and after.journey.arrives <= before.journey.arrives
  }

  prove every earlier: Size {
    every later: Size {
      if fewer.stays_aboard(earlier, later) { more.stays_aboard(earlier, later) }
    }
  }

  prove every journey: Journey {
    if fewer.is_journey(from, to, journey) { more.is_journey(from, to, journey) }
  }

  prove every first: Journey {
    every second: Journey {
      if fewer.are_halves(from, via, to, ready, stay, first, second) {
        more.are_halves(from, via, to, ready, stay, first, second)
      }
    }
  }
}

// Generic code is only proved for the types that it's called with. These calls have every claim in
// the package proved for each kind of node below.
fn use_everything<Node: Key + Copy + Owned>(given: Network<Node>, from: Node, to: Node, time: Int) {
  network = Network.new(given.change_times, given.connections)
  _ = network.earliest_arrival(from, to, time)
  _ = network.latest_departure(from, to, time)
  _ = network.profile(from, to, time, time)
  _ = network.quickest(from, to, time)
  _ = network.reachable(from, time)
  _ = network.stop_over(from, to, from, time, time)
  with_runs = Network.with_runs(given.change_times, given.connections, given.runs, [time], [time])
  _ = with_runs.changes(Journey { departs: time, arrives: time, legs: [] })

  // These steps prove nothing here. They only have the laws above proved for this kind of node.
  proof {
    later_is_never_earlier(network, from, to, time, time)
    longer_is_never_earlier(network, from, to, from, time, time, 0, 0)
    a_run_never_hurts(network, network, from, to, to, time, time, time)
    profile_omits_the_overtaken(network, to, to, 0, 0, Journey { departs: 0, arrives: 0, legs: [] })
    if network.change_times.has(to) { latest_departure_is_the_last_chance(network, to, to, 0, 0) }
  }
}

pub data Berth { port: Text, number: u8 }
pub type Station = ground(Text) | satellite(Int) | relay

pub fn with_ints(network: Network<Int>, node: Int) { use_everything(network, node, node, 0) }
pub fn with_texts(network: Network<Text>, node: Text) { use_everything(network, node, node, 0) }
pub fn with_records(network: Network<Berth>, node: Berth) { use_everything(network, node, node, 0) }

pub fn with_variants(network: Network<Station>, node: Station) {
  use_everything(network, node, node, 0)
}

pub fn with_tuples(network: Network<(Int, Text)>, node: (Int, Text)) {
  use_everything(network, node, node, 0)
}

pub fn with_lists(network: Network<List<Int>>, node: List<Int>) {
  use_everything(network, node, node, 0)
}

pub fn with_optionals(network: Network<Int?>, node: Int?) { use_everything(network, node, node, 0) }
