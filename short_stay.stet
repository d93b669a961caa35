// Plans a stopover whose stay is shorter than the change time, when the earliest way on can't be
// caught.
//
// There are then two kinds of way on. Once the change time after the earliest way in is up, one can
// change onto anything. Until then, one can only carry on with the vehicle that one came on, and
// any vehicle that waits for the whole stay will do, even if it isn't the first to get there.
//
// `plan_by` has a stage for each question:
// 1. `find_ways_in`: which vehicles could one come in on, and carry on with?
// 2. `soonest_arrival`: how soon does either kind of way on get to the target?
// 3. `best_way_on`: which way on is best, of those that arrive then?
// 4. `way_in_for`: which way in goes with it?
//
// The claims prove that the halves can be caught, and that no others arrive sooner. The rule for
// ties is only tested. It holds because a search keeps the first that it finds of the journeys that
// arrive together, and they're tried in the rule's own order:
// - The way on that leaves last. Stage 3 tries changes first, since they all leave after the
//   vehicles do, and it goes back through each kind from its last departure.
// - Then the one with the fewest changes. Stage 3 boards together the vehicles that leave together,
//   and a search goes a ride at a time. For a change that's all, since its way in is the earliest.
// - Then the vehicle that came in first. Stage 1 sorts them that way, and among journeys with as
//   many rides, a search keeps to the order in which they were boarded.
// - Then the way in that leaves last, and then the one with the fewest changes. Stage 1's search
//   finds them in that order, since it too goes back one departure at a time, and its sorts are
//   stable.

part of journeys

// What was asked. `first` is the earliest arrival at the stopover.
type ShortStay<Node: Key + Copy + Owned> {
  network: read Network<Node>,
  origin: Size,
  stopover: Size,
  target: Size,
  ready: Int,
  stay: Int,
  first: read Journey,
}
  claim @origin < @network.boards.size and @origin != @stopover
  claim @target < @network.boards.size and @target != @stopover
  claim @stopover < @network.boards.size and 0 <= @stay < @network.change_times.value_at(@stopover)
  claim @network.is_earliest_journey(@origin, @stopover, @ready, @first)

// A vehicle that waits at the stopover for the whole stay, and then makes the connection `next`.
// `step` is the one that came in on it, in the search for ways in.
data Vehicle { step: Size, arrives: Int, departs: Int, next: Size }

// The vehicles that leave too soon to be changed onto, in order of when they leave and then of when
// they came in, with the search that found them.
data WaysIn<Node: Key + Copy + Owned> { search: Search<Node>, vehicles: List<Vehicle> }

// Returns the time from which one can change onto anything at the stopover.
fn ShortStay.change_ends(self) -> i128 {
  i128(@first.arrives) + @network.change_times.value_at(@stopover)
}

// Returns the best halves. It's no use looking for a way on that arrives before `soonest`.
fn ShortStay.plan(self, soonest: Int) -> StopoverJourney? {
  proved require @first.arrives <= soonest
  claim @is_earliest(result)

  @network.look_ahead(@ready, deadline => {
    if deadline < soonest { return none }
    @plan_by(deadline)
  })
}

// Returns the best halves, if they arrive by the deadline.
fn ShortStay.plan_by(self, deadline: Int) -> StopoverJourney? {
  proved require @first.arrives <= deadline
  claim if result is not none or deadline == Int.max_value() { @is_earliest(result) }

  ways_in = @find_ways_in(deadline)
  arrives = try @soonest_arrival(ways_in.vehicles, deadline)
  way_on = try @best_way_on(ways_in.vehicles, arrives)
  join(@way_in_for(way_on, ways_in), way_on)
}

// Stage 1. A later way in may be the only one whose vehicle goes on, so the search watches the
// stopover. It needn't look past the change time, since whatever comes in after that leaves late
// enough to be changed onto.
fn ShortStay.find_ways_in(self, deadline: Int) -> WaysIn<Node> {
  proved require @first.arrives <= deadline
  claim @are_real(result)

  // No second half that could be caught is lost.
  claim every way_in: Journey {
    every way_on: Journey {
      if @are_halves(way_in, way_on) and way_on.arrives <= deadline {
        @is_way_on(result.vehicles, way_on)
      }
    }
  }

  var search = Search.new(@network, @origin, Int(min(@change_ends(), deadline)), watched: @stopover)
  search.leave_from_each(@ready)
  var vehicles = @waiting_vehicles(search.steps)
  vehicles.sort_by_int(vehicle => vehicle.arrives)
  vehicles.sort_by_int(vehicle => vehicle.departs)
  proof waiting_vehicles_can_be_boarded(self, search, vehicles)
  proof no_way_on_is_lost(self, search, vehicles, deadline)
  WaysIn { search, vehicles }
}

// Returns the vehicles that come in by some steps, wait for the whole stay, and then leave too soon
// to be changed onto.
fn ShortStay.waiting_vehicles(self, steps: [Step]) -> List<Vehicle> {
  claim @all_wait(result, steps) and @has_all_that_wait(result, steps)

  var vehicles = List<Vehicle>()
  for at, step in steps {
    if step.stop != @stopover { continue }
    next = @network.next_in_run(step.connection) else continue
    departs = @network.connections[next].departs
    if i128(step.arrives) + @stay <= departs < @change_ends() and @network.can_board(next) {
      vehicles.push(Vehicle { step: at, arrives: step.arrives, departs, next })
    }
  }

  vehicles
}

// Stage 2. Only the time matters here, so the search tries all the ways on of each kind at once.
fn ShortStay.soonest_arrival(self, vehicles: [Vehicle], deadline: Int) -> Int? {
  proved require @network.can_all_be_boarded(@stopover, vehicles)
  claim every way_on: Journey {
    if @is_way_on(vehicles, way_on) and way_on.arrives <= deadline {
      result is some(arrives) and arrives <= way_on.arrives
    }
  }

  claim if result is some(arrives) {
    arrives <= deadline
      and any way_on: Journey { @is_way_on(vehicles, way_on) and way_on.arrives == arrives }
  }

  var search = Search.new(@network, @stopover, deadline)
  if @change_ends() <= deadline { search.leave_from(Int(@change_ends())) }
  search.leave_by(vehicles)
  proof nothing_is_missed(search, @target)
  proof best_is_a_way_on(self, search, vehicles)
  search.best[@target]?.arrives
}

// Stage 3. Nothing gets to the target before `arrives`, so whatever gets there by then ties. This
// tries the departures from the last one back, and returns the first journey that it finds.
fn ShortStay.best_way_on(self, vehicles: [Vehicle], arrives: Int) -> Journey? {
  proved require @network.can_all_be_boarded(@stopover, vehicles)
  claim if result is some(way_on) { @is_way_on(vehicles, way_on) and way_on.arrives <= arrives }
  claim every way_on: Journey {
    if @is_way_on(vehicles, way_on) and way_on.arrives <= arrives { result is not none }
  }

  var search = Search.new(@network, @stopover, arrives)
  if @change_ends() <= arrives
      and search.next_journey(@target, Int(@change_ends())) is some(by_change) {
    return by_change
  }

  groups = vehicles.chunks_by(vehicle => vehicle.departs)
  prove every vehicle in vehicles {
    any group in groups { group.has(vehicle) }
  }

  for at, together in reverse groups {
    invariant @only_goes_on(search, vehicles) and search.best[@target] is none
    invariant every done in at..groups.size {
      every vehicle in groups[done] { search.has_got_on(vehicle.next) }
    }

    search.leave_by(together)
    proof best_is_a_way_on(self, search, vehicles)
    if search.best[@target] is some(best) { return search.trace_back(best.step) }
  }

  proof nothing_is_missed(search, @target)
  none
}

// Stage 4. A change can follow the earliest way in, and carrying on has to follow its own vehicle.
fn ShortStay.way_in_for(self, way_on: Journey, ways_in: WaysIn<Node>) -> Journey {
  proved require @are_real(ways_in) and @is_way_on(ways_in.vehicles, way_on)
  claim @are_halves(result, way_on)

  if way_on.departs >= @change_ends() { return @first }
  vehicle = ways_in.vehicles.first_where(each => each.next == way_on.legs[0]) else never
  ways_in.search.trace_back(vehicle.step)
}

// Moves the start back through all of the origin's departures, as far as `limit`.
fn Search.leave_from_each(edit self, limit: Int) {
  proved require @is_settled() and limit <= @ready
  claim @is_settled() and @has_same_goal(old self) and limit <= @ready
  claim @has_tried_all_from(limit)

  while @previous_departure() is some(departs) and departs >= limit {
    decreases @ready - Int.min_value()

    @leave_from(departs)
  }
}

// Extends the search to the journeys that begin with some vehicles, which are boarded in order.
fn Search.leave_by(edit self, vehicles: [Vehicle]) {
  proved require @is_at_rest() and @network.can_all_be_boarded(@origin, vehicles)
  claim @is_at_rest() and @has_same_goal(old self) and @ready == old @ready
  claim @only_adds_to(old self) and every vehicle in vehicles { @has_got_on(vehicle.next) }
  claim every at in old @steps.size..@steps.size {
    @steps[at].previous is not none or has_next(vehicles, @steps[at].boarded)
  }

  spec resumed = self
  for vehicle in vehicles {
    proof slot_is_true(@network, vehicle.next)
    @ride_from(@network.slot_of(vehicle.next) else never, none)
  }

  @follow_steps(proof_only(resumed))
}
